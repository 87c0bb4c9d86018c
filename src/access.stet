// Who may see and do what. Queries can only read the private tables through this file.
import server/backend { User }
import ./state { State }

// All that someone may know of a period's list, whoever they are.
pub data Overview { asked: Size, has_asked: Bool }

pub fn overview(db: State, user: User, period_id: Str) -> Overview {
  requests = db.requests_for(period_id)
  Overview { asked: requests.size, has_asked: requests.has(user.id) }
}
