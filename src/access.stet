// Who may see and do what. Queries can only read the private tables through this file.
import server/backend { User }
import ./allocation { Allocation }
import ./roles { Supervisor }
import ./state { State }

// All that someone may know of a period's list, whoever they are.
pub data Overview {
  places: Size,
  asked: Size,
  has_asked: Bool,
  away: List<Text>,  // These names are in alphabetical order, and only given once it's confirmed.
}

pub fn overview(db: State, user: User, period_id: Str) -> Overview {
  list = current_list(db, period_id)
  away = list.entries.filter(entry => db.is_confirmed(period_id) and entry.status.is_away())
  Overview {
    places: list.places,
    asked: list.entries.size,
    has_asked: list.index_of(user.id) is not none,
    away: away.map(entry => Text(db.name_of(entry.candidate.person_id))).sorted(),
  }
}

// Only the server library can make a Supervisor, so a query for staff can't call this.
pub fn whole_list(db: State, _: Supervisor, period_id: Str) -> Allocation {
  current_list(db, period_id)
}

// The confirmed list, or else the one that's proposed.
fn current_list(db: State, period_id: Str) -> Allocation {
  db.allocation(period_id) else db.proposal(period_id, db.period(period_id))
}
