// All of a season's lists, which a supervisor reads and confirms as one.
import calls { Seen }
import server/backend { Now, Tx }
import ../share/plan { Limit }
import ./access
import ./lists
import ./lists { RankedList }
import ./matching { Lists }
import ./notices
import ./roles { Supervisor }
import ./state { Season, State }

// All that a supervisor agrees to by confirming. The page sends it back as it was shown.
pub data Sheet {
  season_id: Text,
  limit: Limit,
  lists: List<RankedList>,
  choices: Map<Text, List<Text>>,  // each person's period ids, with the highest first
}

// As with one list, the `names` aren't part of what's confirmed.
pub data SeasonReview { sheet: Sheet, names: Map<Text, Text>, obstacle: Text? }

export query review(supervisor: Supervisor, db: State, now: Now, id: Text) -> SeasonReview {
  season = db.season(id)
  (current, choices) = access.whole_season(db, supervisor, id)
  SeasonReview {
    sheet: sheet_of(db, id, season, current, choices),
    names: Map.of(choices.keys(), person_id => (person_id, Text(db.name_of(person_id)))),
    obstacle: obstacle_to_confirming(db, season, now),
  }
}

export mutation confirm(_: Supervisor, edit db: State, edit tx: Tx, seen: Seen<Sheet>) {
  id = seen.value.season_id
  season = db.season(id)
  if obstacle_to_confirming(db, season, tx.now) is some(obstacle) { fail calls.invalid(obstacle) }
  (proposed, choices) = (db.season_proposal(id, db.history()), db.all_choices(id))
  seen.check_unchanged(
    sheet_of(db, id, season, proposed, choices),
    "This season has changed since it was shown. Read it again before you confirm.",
  )

  save(edit db, edit tx, season, proposed)
  notices.tell(db, edit tx, choices.keys(), id, :season_decided)
}

fn save(edit db: State, edit tx: Tx, season: Season, proposed: Lists) {
  for period_id in season.period_ids {
    db.set_allocation(period_id, proposed[period_id])
    db.add_event(edit tx, period_id, :confirmed)
  }
}

fn sheet_of(
  db: State,
  id: Str,
  season: Season,
  current: Lists,
  choices: Map<Text, List<Text>>,
) -> Sheet {
  Sheet {
    season_id: id,
    limit: season.limit,
    lists: season.period_ids.map(period_id => lists.ranked_list(db, period_id, current[period_id])),
    choices,
  }
}

fn obstacle_to_confirming(db: State, season: Season, now: Moment) -> Text? {
  if db.is_decided(season) { return "{season.name} has already been confirmed." }
  for id in season.period_ids {
    period = db.period(id)
    if now >= period.starts {
      return "{db.title_of(period)} has begun, so this season can't be confirmed. Cancel that holiday and copy in what really happened, move it to later dates, or dissolve the season."
    }

    if now < period.closes {
      return "You can confirm this season once all of its requests have closed."
    }
  }

  for id in season.period_ids {
    if lists.obstacle_to_confirming(db, id, now) is some(obstacle) { return obstacle }
  }

  none
}
