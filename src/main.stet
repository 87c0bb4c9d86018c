// Starts the server, which embeds the built page. Its settings are HOST, PORT, HOSTS, DATA,
// STET_BEHIND_PROXY, ADMIN_EMAIL, ADMIN_PASSWORD and those in mail_settings.stet.

import cores
import settings
import system
import server/backend
import server/built_page
import server/compression
import server/config
import server/earlier_pages
import server/http
import server/private_rows
import server/saved_state
import ./access
import ./deliveries
import ./invitations
import ./lists
import ./people
import ./places
import ./requests
import ./routes
import ./season_lists
import ./state { database }

// Only these can read who asked and who was refused. Those in access.stet decide what a caller may
// see, and the rest make or check a change, and return nothing.
claim never uses private_rows.read_as except [
  access.choices_to_mail,
  access.copied_result,
  access.events,
  access.outcomes_of,
  access.overviews,
  access.set_aside_for,
  access.status_to_mail,
  access.whole_history,
  access.whole_list,
  access.whole_season,
  access.year_change,
  lists.confirm,
  places.accept,
  places.add_one,
  places.give_up,
  places.release_all,
  places.take_spare,
  requests.ask,
  requests.reorder,
  requests.withdraw,
  season_lists.confirm,
  state.State.invariants,
  state.State.remove_leavers_requests,
  state.State.rules,
  state.State.set_copied_result,
]

// No other mutation can confirm a list, since `save_moves` only saves one that's confirmed already.
claim never uses state.State.set_allocation except [
  lists.confirm,
  places.save_moves,
  season_lists.confirm,
]

claim never uses access.status_to_mail except [deliveries.send_all]
claim never uses access.choices_to_mail except [deliveries.send_all]

// Someone's waiting mail shows what they asked for.
claim never uses state.State.notices_for except [deliveries.send_all]

fn main() {
  system.private_file_modes()  // so that this machine's other users can't read what it saves
  host = settings.host("HOST") else "127.0.0.1"
  port = settings.port("PORT") else 8080
  routes.config().validate(host)  // so that a bad setting stops it before it upgrades the data
  var page = built_page.load()
  with saved_state.Store = database.open(state.store_options) {
    // After a deploy, a returning visitor then downloads only what has changed in the scripts.
    earlier_pages.remember(edit page, database.upload_folder().path)
    people.add_first_supervisor()
    invitations.end_those_left_by_earlier_releases()

    // Up to four cores serve requests. They share what's provided above, and each has its own
    // copy of anything that's created inside this call (stet doc SERVICE.cores).
    cores.each(config.core_count(port), _ => {
      http.serve(
        host,
        port,
        routes.config(),
        routes.identify,
        backend.error_response,
        store: database.upkeep(),
        router => {
          routes.add(edit router)

          router.public_page("GET /*", page)
          router.health("/healthz", () => true)
        },
        order: compression.Gzipped(),
      )
    })
  }
}
