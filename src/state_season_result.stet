// Ties a season's result to the saved requests, choices and history.
part of state

// The lists that confirming a season would give now. `past` is what `history` returns.
pub fn State.season_proposal(self, season_id: Str, past: History) -> Lists {
  proved require @is_recorded_in(past)
  claim @is_fair_season(result, season_id)
  claim every id, list in result {
    if @requests_for(id).all_distinct(it => it) {
      list.candidates().all_distinct(it => it.person_id)
    }
  }

  season = @seasons.get(season_id) else panic("it has just been found")
  contests = Map.of(season.period_ids, id => (id, @contest(id, past)))
  input = Matching { contests, choices: @all_choices(season_id), limit: season.limit }
  lists = input.decide()
  prove every id, contest in input.contests {
    @is_contest_for(contest, id) and season.period_ids.has(id)
  }

  prove every id in season.period_ids {
    every person_id in @requests_for(id) {
      input.choices_of(person_id) == @chosen(season_id, person_id)
    }
  } by {
    prove @has_asked_in(season_id, person_id, id)
  }

  prove every id, list in lists { @is_fair_list_in(lists, season_id, id, list) } by {
    fitting_is_fair(self, season_id, input, lists, id, list)
  }

  prove every id, list in lists {
    if @requests_for(id).all_distinct(it => it) {
      list.candidates().all_distinct(it => it.person_id)
    }
  } by {
    fair_list_has_nobody_twice(self, season_id, lists, id, list)
  }

  lists
}

fn State.contest(self, period_id: Str, past: History) -> Contest {
  proved require @is_recorded_in(past)
  claim @is_contest_for(result, period_id)
    and result.candidates.all_distinct(it => it.request_order)

  period = @periods.get(period_id) else panic("a canceled period leaves its season")
  year = period.plan.first_day.year
  Contest {
    places: period.plan.places,
    candidates: ranking.rank(@requests_for(period_id), past, period.holiday_id, year),
  }
}

// ## What the result has to be

pub spec fn State.is_fair_season(self, lists: Lists, season_id: Str) -> Bool {
  opaque

  season = @seasons.row(season_id) else return false
  (every id: Text { lists.has(id) == season.period_ids.has(id) })
    and every id, list in lists { @is_fair_list_in(lists, season_id, id, list) }
}

// A list has just those who asked and aren't granted their limit of higher choices. Each has their
// own figures, with those higher choices, and its places go to the top.
spec fn State.is_fair_list_in(
  self,
  lists: Lists,
  season_id: Str,
  period_id: Str,
  list: Allocation,
) -> Bool {
  season = @seasons.row(season_id) else return false
  list.places == @periods.row(period_id)?.plan.places
    and list.spares_taken.is_empty()
    and (every id in @requests_for(period_id) {
      @higher_granted(lists, season_id, id, period_id) >= season.limit
        or any entry in list.entries { entry.candidate.person_id == id }
    })
    and every index, entry in list.entries {
      @is_request_for(entry.candidate, period_id)
        and entry.candidate.higher_choices
          == @higher_granted(lists, season_id, entry.candidate.person_id, period_id)
        and entry.candidate.higher_choices < season.limit
        and if index < list.places { entry.status is :granted } else { entry.status is :waiting }
    }
}

spec fn State.higher_granted(
  self,
  lists: Lists,
  season_id: Str,
  person_id: Str,
  period_id: Str,
) -> Int {
  granted_above(lists, person_id, @chosen(season_id, person_id), period_id)
}

spec fn State.is_request_for(self, candidate: ranking.Candidate, period_id: Str) -> Bool {
  period = @periods.row(period_id) else return false
  @requests_for(period_id).get(candidate.request_order) == candidate.person_id
    and ranking.has_figures_of(
      candidate,
      @outcomes_of(candidate.person_id),
      period.holiday_id,
      period.plan.first_day.year,
    )
}

spec fn State.is_contest_for(self, contest: Contest, period_id: Str) -> Bool {
  contest.places == @periods.row(period_id)?.plan.places
    and (every it in contest.candidates { @is_request_for(it, period_id) })
    and every id in @requests_for(period_id) {
      any it in contest.candidates { it.person_id == id }
    }
}

proof fn fitting_is_fair(
  db: State,
  season_id: Text,
  input: Matching,
  lists: Lists,
  id: Text,
  list: Allocation,
) {
  require input.fits(lists), identical(lists.get(id), some(list))
  require db.seasons.row(season_id)?.limit == input.limit
  require input.contests.get(id) is some(contest) and db.is_contest_for(contest, id)
  require every person_id in db.requests_for(id) {
    input.choices_of(person_id) == db.chosen(season_id, person_id)
  }

  claim db.is_fair_list_in(lists, season_id, id, list)

  matching.who_is_listed(input, list, id, it => input.higher_in(lists, it, id))
}

proof fn fair_list_has_nobody_twice(
  db: State,
  season_id: Text,
  lists: Lists,
  id: Text,
  list: Allocation,
) {
  require db.is_fair_list_in(lists, season_id, id, list)
  claim if db.requests_for(id).all_distinct(it => it) {
    list.candidates().all_distinct(it => it.person_id)
  }

  prove ranking.is_ranked(list.candidates())
}

// ## What must never happen

// Someone only misses a holiday that they asked for if they got their limit of higher choices, or
// if its places all went to people who are ranked above them.
pub proof fn nobody_misses_out_without_cause(
  db: State,
  season_id: Text,
  lists: Lists,
  person_id: Text,
  id: Text,
) {
  require db.is_fair_season(lists, season_id), db.has_asked_in(season_id, person_id, id)

  spec list = lists[id]
  claim matching.grants(list, person_id)
    or (db.seasons.row(season_id) is some(season)
      and db.higher_granted(lists, season_id, person_id, id) >= season.limit)
    or (db.periods.row(id) is some(period) and is_outranked(list, person_id, period.plan.places))

  prove db.is_fair_list_in(lists, season_id, id, list)
  if list.entries.find_where(entry => entry.candidate.person_id == person_id) is some(at)
      and at >= list.places {
    those_with_places_are_above(list, at)
    prove is_outranked(list, person_id, list.places)
  }
}

spec fn is_outranked(list: Allocation, person_id: Str, places: Size) -> Bool {
  any at in places..list.entries.size {
    list.entries[at].candidate.person_id == person_id and every i in 0..places {
      list.entries[i].status is :granted
        and ranking.has_better_claim(list.entries[i].candidate, list.entries[at].candidate)
    }
  }
}

proof fn those_with_places_are_above(list: Allocation, at: Int) {
  require 0 <= at < list.entries.size
  claim every i in 0..at {
    ranking.has_better_claim(list.entries[i].candidate, list.entries[at].candidate)
  }

  prove ranking.is_ranked(list.entries.map(entry => entry.candidate))
}

pub proof fn nobody_is_granted_more_than_the_limit(
  db: State,
  season_id: Text,
  season: Season,
  lists: Lists,
  person_id: Text,
) {
  require db.seasons.row(season_id) == season, db.is_fair_season(lists, season_id)
  claim matching.granted_among(lists, person_id, season.period_ids) <= season.limit

  choices = db.chosen(season_id, person_id)
  prove every id in season.period_ids {
    if matching.is_granted_in(lists, id, person_id) {
      choices.has(id) and granted_above(lists, person_id, choices, id) < season.limit
    }
  } by {
    prove db.is_fair_list_in(lists, season_id, id, lists[id])
  }

  matching.stays_within(lists, person_id, choices, season.limit, choices.size)
  counts_no_more(season.period_ids, choices, id => matching.is_granted_in(lists, id, person_id))
}

proof fn counts_no_more(ids: [Text], others: [Text], is_counted: fn(Text) -> Bool) {
  require ids.all_distinct(id => id),
    every id in ids {
      if is_counted(id) { others.has(id) }
    }

  claim ids.count(is_counted) <= others.count(is_counted)

  pigeonhole(ids.filter(is_counted), id => id, others.filter(is_counted))
}

// Refusals and grants are only counted from outcomes, and a request that's set aside leaves none.
pub proof fn setting_aside_leaves_no_outcome(
  before: State,
  after: State,
  season_id: Text,
  lists: Lists,
  person_id: Text,
  row: (Text, Period),
) {
  require before.is_fair_season(lists, season_id),
    identical(after.allocation(row.0), lists.get(row.0))
  require before.seasons.row(season_id) is some(season)
    and before.higher_granted(lists, season_id, person_id, row.0) >= season.limit
  claim after.listed_outcomes(person_id, row).is_empty()
}

// Whether `after` has saved lists that are a fair result for a season.
pub spec fn State.is_fairly_confirmed_in(self, after: State, season_id: Str) -> Bool {
  opaque

  any lists: Lists { @is_fair_season(lists, season_id) and after.has_saved(lists) }
}

spec fn State.has_saved(self, lists: Lists) -> Bool {
  every id, list in lists { identical(@allocation(id), some(list)) }
}

pub proof fn saving_a_fair_result(
  before: State,
  after: State,
  season_id: Text,
  season: Season,
  lists: Lists,
) {
  require before.seasons.row(season_id) == season, before.is_fair_season(lists, season_id)
  require after.is_with_lists(before, season.period_ids, lists)
  claim before.is_fairly_confirmed_in(after, season_id)

  prove after.has_saved(lists)
}
