// The periods, as everyone on the team sees them.
import server/backend { Now, User }
import ../share/plan { Limit, Plan }
import ./access { Overview }
import ./state { Period, State }

// A period is `overdue` if it began without being confirmed, until it's canceled or moved.
pub type Stage = open | closed | overdue | confirmed | under_way | over

pub data SeasonTerms { key id: Text, name: Text, limit: Limit, allows_reordering: Bool }

pub data Listing {
  key id: Text,
  title: Text,
  holiday: Text,
  plan: Plan,
  zone_name: Text,
  closes: Moment,
  stage: Stage,
  season: SeasonTerms?,
  overview: Overview,
}

// Gives the earliest first.
export query list(user: User, db: State, now: Now) -> List<Listing> {
  listings(db, user, now, db.periods.all().keys())
}

export query in_season(user: User, db: State, now: Now, id: Text) -> List<Listing> {
  listings(db, user, now, db.season(id).period_ids)
}

fn listings(db: State, user: User, now: Moment, ids: [Text]) -> List<Listing> {
  overviews = access.overviews(db, user, ids)
  List
    .filled_by(ids.size, i => listing(db, now, ids[i], overviews[i]))
    .sorted_by(it => it.plan.first_day)
}

export query one(user: User, db: State, now: Now, id: Text) -> Listing {
  listing(db, now, id, access.overviews(db, user, [id])[0])
}

fn listing(db: State, now: Moment, id: Str, overview: Overview) -> Listing {
  period = db.period(id)
  Listing {
    id,
    title: db.title_of(period),
    holiday: db.holiday_name(period.holiday_id),
    plan: period.plan,
    zone_name: period.zone_name,
    closes: period.closes,
    stage: stage_of(period, db.is_confirmed(id), now),
    season: db.season_id_of(id).map(season_id => terms_of(db, season_id, now)),
    overview,
  }
}

fn terms_of(db: State, id: Str, now: Moment) -> SeasonTerms {
  season = db.seasons.get(id) else panic("it has just been found")
  SeasonTerms {
    id,
    name: season.name,
    limit: season.limit,
    allows_reordering: db.allows_reordering(season, now),
  }
}

fn stage_of(period: Period, is_confirmed: Bool, now: Moment) -> Stage {
  if not is_confirmed {
    return if now < period.closes {
      :open
    } else if now < period.starts {
      :closed
    } else {
      :overdue
    }
  }

  if now < period.starts { :confirmed } else if now < period.ends { :under_way } else { :over }
}
