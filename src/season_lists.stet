// All of a season's lists, which a supervisor reads and confirms as one.
import calls { Seen }
import server/backend { Now, Tx }
import ../share/plan { Limit }
import ./access
import ./lists
import ./lists { RankedList }
import ./matching { Lists }
import ./notices { about_season }
import ./roles { Supervisor }
import ./state { Season, State }

// All that a supervisor agrees to by confirming. The page sends it back as it was shown.
pub data Sheet {
  season_id: Text,
  limit: Limit,
  lists: List<RankedList>,
  choices: Map<Text, List<Text>>,  // each person's period ids, with the highest first
}

// As with one list, the `names` aren't part of what's confirmed.
pub data SeasonReview { sheet: Sheet, names: Map<Text, Text>, obstacle: Text? }

export query review(supervisor: Supervisor, db: State, now: Now, id: Text) -> SeasonReview {
  claim if succeeds {
    result.sheet.season_id == id
      and db.seasons.row(id) is some(listed)
      and if db.is_season_confirmed(listed) {
        is_saved(db, result.sheet)
      } else {
        is_current(db, result.sheet)
      }
  }

  season = db.season(id)
  (current, choices) = access.whole_season(db, supervisor, id)
  sheet = sheet_of(db, id, season, current, choices)
  SeasonReview {
    sheet,
    names: lists.names_for(db, choices.keys() + sheet.lists.flat_map(lists.spare_taker_ids)),
    obstacle: obstacle_to_confirming(db, season, now),
  }
}

export mutation confirm(_: Supervisor, edit db: State, edit tx: Tx, seen: Seen<Sheet>) {
  // What's saved is the very lists that were shown.
  claim if succeeds { is_saved(db, seen.value) }

  id = seen.value.season_id
  season = db.season(id)
  proposed = checked_lists(db, seen, season, tx.now)
  save(edit db, edit tx, season, proposed)
  asker_ids = seen.value.choices.keys()
  notices.queue_unless_known(edit db, edit tx, asker_ids, about_season(id, season), :season_decided)
  proof state.saving_a_fair_result(old db, db, id, season, proposed)
  proof saving_what_is_shown(old db, db, seen.value, season, proposed)
}

// A season is only refused if one of its lists would be, or if something that was shown differs.
fn checked_lists(db: State, seen: Seen<Sheet>, season: Season, now: Moment) -> Lists {
  proved require db.seasons.row(seen.value.season_id) == season
  claim succeeds == (are_all_due(db, season, now) and is_current(db, seen.value))
  claim if succeeds {
    are_all_due(db, season, now)
      and shows(db, seen.value, season, result)
      and db.is_fair_season(result, seen.value.season_id)
  }

  claim if succeeds {
    every id, list in result {
      if db.requests_for(id).all_distinct(it => it) {
        list.candidates().all_distinct(it => it.person_id)
      }
    }
  }

  id = seen.value.season_id
  if obstacle_to_confirming(db, season, now) is some(obstacle) { fail calls.invalid(obstacle) }
  proposed = db.season_proposal(id, db.history())
  check_unchanged(db, seen, season, proposed, db.all_choices(id))
  proposed
}

fn check_unchanged(
  db: State,
  seen: Seen<Sheet>,
  season: Season,
  proposed: Lists,
  choices: Map<Text, List<Text>>,
) {
  claim succeeds
    == (seen.value.limit == season.limit
      and seen.value.choices == choices
      and shows(db, seen.value, season, proposed))

  seen.check_unchanged(
    sheet_of(db, seen.value.season_id, season, proposed, choices),
    "This season has changed since it was shown. Read it again before you confirm.",
  )
}

fn save(edit db: State, edit tx: Tx, season: Season, proposed: Lists) {
  claim db.is_with_lists(old db, season.period_ids, proposed)
  claim db.has_only_logged_for(old db, tx.user_id) and db.has_events_of(old db)

  for done, period_id in season.period_ids {
    invariant db.is_with_lists(old db, season.period_ids[..done], proposed)
    invariant db.has_only_logged_for(old db, tx.user_id) and db.has_events_of(old db)

    db.set_allocation(period_id, proposed[period_id])
    db.add_event(edit tx, period_id, :confirmed)
  }
}

fn sheet_of(
  db: State,
  id: Str,
  season: Season,
  current: Lists,
  choices: Map<Text, List<Text>>,
) -> Sheet {
  claim succeeds == every period_id in season.period_ids { db.periods.has(period_id) }
  claim if succeeds {
    result.season_id == id
      and result.limit == season.limit
      and identical(result.choices, choices)
      and shows(db, result, season, current)
  }

  // It has nothing else in it that could stop a confirmation.
  claim every shown: Sheet {
    if succeeds and shows(db, shown, season, current) { shown.lists == result.lists }
  }

  Sheet {
    season_id: id,
    limit: season.limit,
    lists: season.period_ids.map(period_id => lists.ranked_list(db, period_id, current[period_id])),
    choices,
  }
}

fn obstacle_to_confirming(db: State, season: Season, now: Moment) -> Text? {
  claim if succeeds { (result is none) == are_all_due(db, season, now) }
  claim if are_all_due(db, season, now) { succeeds }

  if db.is_season_confirmed(season) { return "{season.name} has already been confirmed." }
  for id in season.period_ids {
    period = db.period(id)
    if now >= period.starts {
      return "{db.title_of(period)} has begun, so this season can't be confirmed. Cancel that holiday and copy in what really happened, move it to later dates, or dissolve the season."
    }

    if now < period.closes {
      return "You can confirm this season once all of its requests have closed."
    }
  }

  for id in season.period_ids {
    if lists.obstacle_to_confirming(db, id, now) is some(obstacle) { return obstacle }
  }

  none
}

spec fn are_all_due(db: State, season: Season, now: Moment) -> Bool {
  not season.period_ids.is_empty()
    and every id in season.period_ids { lists.may_be_confirmed(db, id, now) }
}

spec fn is_current(db: State, shown: Sheet) -> Bool {
  season = db.seasons.row(shown.season_id) else return false
  shown.limit == season.limit
    and shown.choices == db.all_choices(shown.season_id)
    and shows(db, shown, season, db.season_proposal(shown.season_id, db.history()))
}

spec fn is_saved(db: State, shown: Sheet) -> Bool {
  opaque

  season = db.seasons.row(shown.season_id) else return false
  shown.lists.size == season.period_ids.size and every i, list in shown.lists {
    list.period_id == season.period_ids[i]
      and db.allocation(list.period_id) is some(saved)
      and lists.shows(db, list, saved)
  }
}

spec fn shows(db: State, shown: Sheet, season: Season, current: Lists) -> Bool {
  opaque

  shown.lists.size == season.period_ids.size and every i, list in shown.lists {
    list.period_id == season.period_ids[i]
      and current.get(list.period_id) is some(ranked)
      and lists.shows(db, list, ranked)
  }
}

proof fn saving_what_is_shown(
  before: State,
  after: State,
  shown: Sheet,
  season: Season,
  saved: Lists,
) {
  require shows(before, shown, season, saved), after.is_with_lists(before, season.period_ids, saved)
  require after.seasons.row(shown.season_id) == season
  require identical(after.periods, before.periods), identical(after.holidays, before.holidays)
  claim is_saved(after, shown)
}
