import server/access_test { Customer }
import server/scenarios { anonymous }
import server/two_worlds
import ./account { first_supervisor }
import ./main { play }
import ./people { id_of, invited }

// This fails if a user can see or change what's another's, or use what's only for staff. It finds
// each export by itself, and the list has those that are meant for everyone.
test "each route keeps users apart" with scenarios {
  set_time_limit(5m)
  access_test.run(play, set_up_users, [
    :shared("/_calls/reset/*"),
    :shared("/_calls/activity/list"),
    :shared("/_calls/periods/*"),
    :shared("/_calls/requests/*"),
  ])
}

// The test above lets a `:shared` route send anything. This one plays a scene twice, changing only
// a secret, and fails if any route then sends an outsider something different.
test "only a supervisor can tell what someone's email address is" with scenarios {
  set_time_limit(5m)
  two_worlds.run(play, worlds => {
    (supervisor, bo) = (first_supervisor(), invited("bo"))
    _ = worlds.secretly_either(
      owner: supervisor,
      outsiders: [bo, anonymous()],
      () => supervisor.post_call(Server.people.invite("Ann", "ann@example.com", :staff)),
      () => supervisor.post_call(Server.people.invite("Ann", "amy@example.com", :staff)),
    )
  })
}

// This is called for each of two users, on one server. If the test can't make an export work, it
// prints a line to add here.
fn set_up_users(name: Str) -> Customer {
  (user, signed_out, supervisor) = (invited(name), invited("old-{name}"), first_supervisor())
  expect signed_out.post("/_calls/sign_out", "").status() == 204
  leaver = invited("left-{name}", :supervisor)
  Customer {
    people: [user],
    staff: [copy supervisor],  // They may see every user's data.
    staff_only: [
      "/_calls/earlier_years/*", "/_calls/holidays/*", "/_calls/lists/*", "/_calls/people/*",
      "/_calls/places/add_one", "/_calls/planning/*", "/_calls/records/team",
    ],
    refused: [(signed_out, "/_calls/account/me")],
    leavers: [(copy leaver, supervisor.new_call(Server.people.remove(id_of(leaver))))],
  }
}
