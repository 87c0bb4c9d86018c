// The periods that people can ask for.
import server/backend { User }
import ../share/plan { Plan }
import ./state { State }

pub data Listing { key id: Text, plan: Plan }

export query list(_: User, db: State) -> List<Listing> {
  db.periods.all().map(row => Listing { id: row.key(), plan: row.value().plan })
}
