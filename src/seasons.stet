// How a supervisor makes, changes and dissolves seasons.
import calls { Edit }
import time
import unicode
import server/backend { Tx }
import ../share/plan { Limit, SeasonName }
import ./notices { about_season }
import ./roles { Supervisor }
import ./state { Period, Season, State }

// Returns the new season's id.
export mutation add(
  _: Supervisor,
  edit db: State,
  edit tx: Tx,
  period_ids: List<Text>,
  name: SeasonName,
  limit: Limit,
) -> Text {
  if period_ids.size < 2 { fail calls.invalid("Choose at least two holidays.") }
  var holiday_ids = Set<Text>()
  for period_id in period_ids {
    period = db.period(period_id)
    if tx.now >= period.closes or db.is_confirmed(period_id) {
      fail calls.invalid("Requests for {db.title_of(period)} have closed.")
    }

    if db.season_id_of(period_id) is some(other_id) {
      fail calls.invalid("{db.title_of(period)} is already in {db.season(other_id).name}.")
    }

    if holiday_ids.has(period.holiday_id) {
      fail calls.invalid("A season can only have one {db.holiday_name(period.holiday_id)}.")
    }

    holiday_ids.add(period.holiday_id)
  }

  check_close_in_time(db, period_ids)
  id = tx.new_id()
  season = Season {
    name: SeasonName.of(unicode.trim(name)) else fail calls.invalid("Name the season."),
    limit,
    period_ids: period_ids.sorted_by(it => starting_key(db, db.period(it))),
  }

  db.seasons.insert(id, season)
  about = about_season(id, season)
  notices.queue_unless_known(edit db, edit tx, db.team_ids(), about, :season_made)
  id
}

fn starting_key(db: State, period: Period) -> (time.Date, Text) {
  (period.plan.first_day, unicode.lower(db.holiday_name(period.holiday_id)))
}

export mutation set_limit(
  _: Supervisor,
  edit db: State,
  edit tx: Tx,
  id: Text,
  change: Edit<Limit>,
) -> Limit {
  season = unconfirmed_season(db, id)
  limit = change.over(season.limit)
  if limit != season.limit {
    db.seasons.put(id, Season { ..season, limit })
    about = about_season(id, season)
    notices.queue_unless_known(edit db, edit tx, db.team_ids(), about, :new_limit)
  }

  limit
}

// The requests stay, and each list is then decided alone.
export mutation dissolve(_: Supervisor, edit db: State, edit tx: Tx, id: Text) {
  end(edit db, edit tx, id, unconfirmed_season(db, id))
}

// Call this once a period has been removed.
pub fn drop_period(edit db: State, edit tx: Tx, period_id: Str) {
  id = db.season_id_of(period_id) else return
  season = db.season(id)
  period_ids = season.period_ids.filter(it => db.periods.has(it))
  if period_ids.size < 2 {
    end(edit db, edit tx, id, season)
  } else {
    db.seasons.put(id, Season { ..season, period_ids })
  }
}

fn end(edit db: State, edit tx: Tx, id: Str, season: Season) {
  notices.queue_unless_known(edit db, edit tx, db.team_ids(), about_season(id, season), :dissolved)
  db.remove_season(id)
}

// Call this once a period has been changed.
pub fn check_still_fits(db: State, period_id: Str) {
  claim if db.season_id_of(period_id) is none { succeeds }

  id = db.season_id_of(period_id) else return
  check_close_in_time(db, db.season(id).period_ids)
}

// Otherwise there'd be no moment at which all of its lists could be confirmed.
fn check_close_in_time(db: State, period_ids: [Text]) {
  periods = period_ids.map(id => db.period(id))
  first = periods.min_by(period => period.starts) else return
  last = periods.max_by(period => period.closes) else return
  if first.starts <= last.closes {
    fail calls.invalid(
      "{db.title_of(first)} would begin before {db.title_of(last)} has closed. A season's holidays all have to close before any of them begins."
    )
  }
}

fn unconfirmed_season(db: State, id: Str) -> Season {
  season = db.season(id)
  if db.is_season_confirmed(season) {
    fail calls.invalid("{season.name} has been confirmed, so it can't be changed or dissolved.")
  }

  season
}
