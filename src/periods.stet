// The periods, as everyone on the team sees them.
import server/backend { Now, User }
import ../share/plan { Plan }
import ./access { Overview }
import ./state { Period, State }

// A period is `overdue` if it began without being confirmed, until it's canceled or moved.
pub type Stage = open | closed | overdue | confirmed | under_way | over

pub data Listing {
  key id: Text,
  title: Text,
  holiday: Text,
  plan: Plan,
  zone_name: Text,
  closes: Moment,
  stage: Stage,
  overview: Overview,
}

// Gives the earliest first.
export query list(user: User, db: State, now: Now) -> List<Listing> {
  ids = db.periods.all().keys()
  overviews = access.overviews(db, user, ids)
  List
    .filled_by(ids.size, i => listing(db, now, ids[i], overviews[i]))
    .sorted_by(it => it.plan.first_day)
}

export query one(user: User, db: State, now: Now, id: Text) -> Listing {
  listing(db, now, id, access.overviews(db, user, [id])[0])
}

fn listing(db: State, now: Moment, id: Str, overview: Overview) -> Listing {
  period = db.period(id)
  Listing {
    id,
    title: db.title_of(period),
    holiday: db.holiday_name(period.holiday_id),
    plan: period.plan,
    zone_name: period.zone_name,
    closes: period.closes,
    stage: stage_of(period, db.is_confirmed(id), now),
    overview,
  }
}

fn stage_of(period: Period, is_confirmed: Bool, now: Moment) -> Stage {
  if not is_confirmed {
    return if now < period.closes {
      :open
    } else if now < period.starts {
      :closed
    } else {
      :overdue
    }
  }

  if now < period.starts { :confirmed } else if now < period.ends { :under_way } else { :over }
}
