// Gathers each person's outcomes from the saved lists, and ranks a period's requests by them.
part of state

// The list that confirming a period by itself would give now. `past` is what `history` returns.
pub fn State.proposal(self, period_id: Str, period: Period, past: History) -> Allocation {
  proved require @is_recorded_in(past), @season_id_of(period_id) is none
  claim @is_fair_ranking(result, period_id, period)
  claim if @requests_for(period_id).all_distinct(it => it) {
    result.candidates().all_distinct(it => it.person_id)
  }

  year = period.plan.first_day.year
  ranked = ranking.rank(@requests_for(period_id), past, period.holiday_id, year)
  Allocation(period.plan.places, ranked)
}

// A list has just those who asked, each with the figures of their own outcomes for the period's
// holiday and year, and its places go to the top. Any Allocation is in the order of its figures.
pub spec fn State.is_fair_ranking(self, list: Allocation, period_id: Str, period: Period) -> Bool {
  requests = @requests_for(period_id)
  list.places == period.plan.places
    and list.spares_taken.is_empty()
    and list.entries.size == requests.size
    and (every id in requests {
      any entry in list.entries { entry.candidate.person_id == id }
    })
    and every index, entry in list.entries {
      theirs = @outcomes_of(entry.candidate.person_id)
      requests.get(entry.candidate.request_order) == entry.candidate.person_id
        and entry.candidate.higher_choices == 0
        and ranking.has_figures_of(
          entry.candidate, theirs, period.holiday_id, period.plan.first_day.year,
        )
        and if index < list.places { entry.status is :granted } else { entry.status is :waiting }
    }
}

// This is worked out afresh, so there are no counts to correct when a place is passed on.
pub fn State.history(self) -> History {
  claim @is_recorded_in(result)

  var everyone: History = Map()
  periods = @periods.all().to_list()
  for done, (id, period) in periods {
    invariant every person_id: Text {
      outcomes_in(everyone, person_id)
        == periods[..done].flat_map(row => @listed_outcomes(person_id, row))
    }

    @add_listed_outcomes(edit everyone, id, period)
  }

  years = @copied_years()
  for done, (holiday_id, year) in years {
    invariant every person_id: Text {
      outcomes_in(everyone, person_id)
        == periods.flat_map(row => @listed_outcomes(person_id, row))
          + years[..done].flat_map(key => @copied_outcomes(person_id, key))
    }

    @add_copied_outcomes(edit everyone, holiday_id, year)
  }

  everyone
}

fn State.add_listed_outcomes(self, edit everyone: History, id: Text, period: Period) {
  claim every person_id: Text {
    outcomes_in(everyone, person_id)
      == outcomes_in(old everyone, person_id) + @listed_outcomes(person_id, (id, period))
  }

  list = @allocation(id) else return
  for done, entry in list.entries {
    invariant every person_id: Text {
      outcomes_in(everyone, person_id)
        == outcomes_in(old everyone, person_id)
          + outcomes_on(list.entries[..done], person_id, id, period)
    }

    add_outcome(edit everyone, entry.candidate.person_id, Outcome {
      holiday_id: period.holiday_id,
      first_day: period.plan.first_day,
      status: entry.status,
      source: :request(id),
    })
  }

  for done, spare in list.spares_taken {
    invariant every person_id: Text {
      outcomes_in(everyone, person_id)
        == outcomes_in(old everyone, person_id)
          + outcomes_on(list.entries, person_id, id, period)
          + spare_outcomes(list.spares_taken[..done], person_id, id, period)
    }

    add_outcome(edit everyone, spare.person_id, Outcome {
      holiday_id: period.holiday_id,
      first_day: period.plan.first_day,
      status: spare.standing().counts_as(),
      source: :spare_place(id),
    })
  }
}

fn State.add_copied_outcomes(self, edit everyone: History, holiday_id: Text, year: Int) {
  claim every person_id: Text {
    outcomes_in(everyone, person_id)
      == outcomes_in(old everyone, person_id) + @copied_outcomes(person_id, (holiday_id, year))
  }

  copied = @copied_result(holiday_id, year) else return

  // Any day will do, since a holiday has no period in a year that was copied in.
  first_day = time.Date.of(year, 1, 1) else panic("the year was checked when it was copied in")
  add_for_each(edit everyone, copied.granted_ids, Outcome {
    holiday_id,
    first_day,
    status: :granted,
  })

  add_for_each(edit everyone, copied.refused_ids, Outcome {
    holiday_id,
    first_day,
    status: :waiting,
  })
}

fn add_for_each(edit everyone: History, ids: [Text], outcome: Outcome) {
  claim every person_id: Text {
    outcomes_in(everyone, person_id)
      == outcomes_in(old everyone, person_id) + for_each_mention(ids, person_id, outcome)
  }

  for done, id in ids {
    invariant every person_id: Text {
      outcomes_in(everyone, person_id)
        == outcomes_in(old everyone, person_id) + for_each_mention(ids[..done], person_id, outcome)
    }

    add_outcome(edit everyone, id, outcome)
  }
}

fn add_outcome(edit everyone: History, id: Str, take outcome: Outcome) {
  claim outcomes_in(everyone, id) == outcomes_in(old everyone, id) + [old outcome]
  claim every other_id: Text {
    other_id == id or outcomes_in(everyone, other_id) == outcomes_in(old everyone, other_id)
  }

  everyone.get_or_insert(id, []).push(outcome)
}

// ## What the history has to be

pub spec fn State.is_recorded_in(self, past: History) -> Bool {
  every person_id: Text { outcomes_in(past, person_id) == @outcomes_of(person_id) }
}

// Someone has an outcome for each confirmed list and copied year that they're on, and no others.
pub spec fn State.outcomes_of(self, person_id: Str) -> [Outcome] {
  @periods.entries().flat_map(row => @listed_outcomes(person_id, row))
    + @copied_keys().flat_map(key => @copied_outcomes(person_id, key))
}

spec fn State.copied_keys(self) -> [(Text, Int)] { @copied.entries().map(row => row.0) }

spec fn State.listed_outcomes(self, person_id: Str, row: (Text, Period)) -> [Outcome] {
  (id, period) = row
  list = @allocation(id) else return []
  outcomes_on(list.entries, person_id, id, period)
    + spare_outcomes(list.spares_taken, person_id, id, period)
}

spec fn outcomes_on(entries: [Entry], person_id: Str, id: Text, period: Period) -> [Outcome] {
  entries.filter(entry => entry.candidate.person_id == person_id).map(entry => Outcome {
    holiday_id: period.holiday_id,
    first_day: period.plan.first_day,
    status: entry.status,
    source: :request(id),
  })
}

// Whoever gave a spare place back, it counts as a place that they returned themselves.
spec fn spare_outcomes(
  spares_taken: [SparePlace],
  person_id: Str,
  id: Text,
  period: Period,
) -> [Outcome] {
  spares_taken.filter(it => it.person_id == person_id).map(it => Outcome {
    holiday_id: period.holiday_id,
    first_day: period.plan.first_day,
    status: if it.status is :granted { :granted } else { :returned },
    source: :spare_place(id),
  })
}

spec fn State.copied_outcomes(self, person_id: Str, key: (Text, Int)) -> [Outcome] {
  (holiday_id, year) = key
  copied = @copied_result(holiday_id, year) else return []
  first_day = time.Date.of(year, 1, 1) else return []
  for_each_mention(copied.granted_ids, person_id, Outcome {
    holiday_id,
    first_day,
    status: :granted,
  })
    + for_each_mention(copied.refused_ids, person_id, Outcome {
      holiday_id,
      first_day,
      status: :waiting,
    })
}

spec fn for_each_mention(ids: [Text], person_id: Str, outcome: Outcome) -> [Outcome] {
  ids.filter(id => id == person_id).map(_ => outcome)
}

// ## What must never happen

// Nobody is owed more turns at a holiday than there are periods and copied years of that very
// holiday in which they were refused. So not asking earns nothing, and nor does another holiday.
pub proof fn priority_is_only_earned_by_refusals(db: State, person_id: Text, holiday_id: Text) {
  require db.has_nobody_twice()
  claim history.refusal_count(db.outcomes_of(person_id), holiday_id)
    <= db.periods.entries()
        .count(row => row.1.holiday_id == holiday_id and db.was_refused_on(person_id, row.0))
      + db.copied_keys().count(key => key.0 == holiday_id and db.was_refused_in(person_id, key))

  prove every row in db.periods.entries() {
    db.listed_outcomes(person_id, row).count(it => is_refusal_of(it, holiday_id))
      <= Int(row.1.holiday_id == holiday_id and db.was_refused_on(person_id, row.0))
  } by {
    one_refusal_per_list(db, person_id, holiday_id, row)
  }

  count_by_pieces(
    db.periods.entries(),
    row => db.listed_outcomes(person_id, row),
    it => is_refusal_of(it, holiday_id),
    row => row.1.holiday_id == holiday_id and db.was_refused_on(person_id, row.0),
  )
  prove every key in db.copied_keys() {
    db.copied_outcomes(person_id, key).count(it => is_refusal_of(it, holiday_id))
      <= Int(key.0 == holiday_id and db.was_refused_in(person_id, key))
  } by {
    one_refusal_per_year(db, person_id, holiday_id, key)
  }

  count_by_pieces(
    db.copied_keys(),
    key => db.copied_outcomes(person_id, key),
    it => is_refusal_of(it, holiday_id),
    key => key.0 == holiday_id and db.was_refused_in(person_id, key),
  )
}

spec fn State.was_refused_on(self, person_id: Str, period_id: Str) -> Bool {
  list = @allocation(period_id) else return false
  any entry in list.entries {
    entry.candidate.person_id == person_id
      and entry.status is :waiting | :stood_down | :offered | :taken_back | :struck_off
  }
}

spec fn State.was_refused_in(self, person_id: Str, key: (Text, Int)) -> Bool {
  @copied_result(key.0, key.1) is some(copied) and copied.refused_ids.has(person_id)
}

spec fn is_refusal_of(outcome: Outcome, holiday_id: Str) -> Bool {
  outcome.holiday_id == holiday_id
    and outcome.status is :waiting | :stood_down | :offered | :taken_back | :struck_off
}

proof fn one_refusal_per_list(db: State, person_id: Text, holiday_id: Text, row: (Text, Period)) {
  require db.has_nobody_twice()
  claim db.listed_outcomes(person_id, row).count(it => is_refusal_of(it, holiday_id))
    <= Int(row.1.holiday_id == holiday_id and db.was_refused_on(person_id, row.0))

  if db.allocation(row.0) is some(list) {
    at_most_once(list.entries, entry => entry.candidate.person_id, person_id)
  }
}

proof fn one_refusal_per_year(db: State, person_id: Text, holiday_id: Text, key: (Text, Int)) {
  require db.has_nobody_twice()
  claim db.copied_outcomes(person_id, key).count(it => is_refusal_of(it, holiday_id))
    <= Int(key.0 == holiday_id and db.was_refused_in(person_id, key))

  if db.copied_result(key.0, key.1) is some(copied) {
    at_most_once(copied.refused_ids, id => id, person_id)
  }
}

proof fn at_most_once<T: Exact>(items: [T], id_of: fn(T) -> Text, id: Text) {
  require items.all_distinct(id_of)
  claim items.filter(item => id_of(item) == id).size <= 1

  if items.size > 0 { at_most_once(items[..items.size - 1], id_of, id) }
}

proof fn count_by_pieces<T: Exact>(
  rows: [T],
  piece: fn(T) -> [Outcome],
  is_counted: fn(Outcome) -> Bool,
  has_one: fn(T) -> Bool,
) {
  require every row in rows { piece(row).count(is_counted) <= Int(has_one(row)) }
  claim rows.flat_map(piece).count(is_counted) <= rows.count(has_one)

  if rows.size > 0 {
    count_by_pieces(rows[..rows.size - 1], piece, is_counted, has_one)
  }
}
