// The server's routes.
import server/backend
import server/http
import ./account
import ./account_mail
import ./deliveries
import ./periods
import ./lists
import ./older_notices
import ./people
import ./activity
import ./earlier_years
import ./holidays
import ./places
import ./planning
import ./records
import ./requests
import ./reset
import ./season_lists
import ./seasons
import ./state { database }

pub fn config() -> http.Config {
  http.Config {
    logged_params: ["id"],  // The log shows each mutation's id, so it mustn't be a secret.
  }
}

// A file's add_routes serves its queries and mutations.
pub fn add(edit router: backend.Router) {
  account.add_routes(edit router)
  activity.add_routes(edit router)
  earlier_years.add_routes(edit router)
  holidays.add_routes(edit router)
  lists.add_routes(edit router)
  people.add_routes(edit router)
  periods.add_routes(edit router)
  places.add_routes(edit router)
  planning.add_routes(edit router)
  records.add_routes(edit router)
  requests.add_routes(edit router)
  reset.add_routes(edit router)
  season_lists.add_routes(edit router)
  seasons.add_routes(edit router)
  backend.add_sign_out(edit router, database)
  router.background(() => account_mail.send_links(database))
  router.background(() => deliveries.send_all())
  router.background(() => older_notices.move_all())
}

// Says who sent each request.
pub fn identify(request: backend.Credentials) -> backend.Identity {
  backend.identify(request, database.members())
}
