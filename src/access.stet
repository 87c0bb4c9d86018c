// Who may see and do what. Queries can only read the private tables through this file.
import server/backend { User }
import ./allocation { Allocation }
import ./roles { Supervisor }
import ./state { State }

// All that someone may know of a period's list, whoever they are.
pub data Overview { asked: Size, has_asked: Bool }

pub fn overview(db: State, user: User, period_id: Str) -> Overview {
  requests = db.requests_for(period_id)
  Overview { asked: requests.size, has_asked: requests.has(user.id) }
}

// Only the server library can make a Supervisor, so a query for staff can't call this.
pub fn whole_list(db: State, _: Supervisor, period_id: Str) -> Allocation {
  current_list(db, period_id)
}

// The confirmed list, or else the one that's proposed.
fn current_list(db: State, period_id: Str) -> Allocation {
  db.allocation(period_id) else db.proposal(period_id, db.period(period_id))
}
