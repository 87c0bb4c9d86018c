import calls { Edit, Seen }
import time
import server/access_test { Customer }
import server/saved_state
import server/scenarios { TestClient, anonymous, wait }
import server/two_worlds
import ../share/plan { HolidayName }
import ./earlier_years
import ./lists { RankedList }
import ./main { play }
import ./people
import ./periods { Stage }
import ./places
import ./planning
import ./requests
import ./sample_books { Winter, winter }
import ./scenes {
  ask_for, choose, confirm_list, confirm_season, copy_in, first_supervisor, giving_up, id_of,
  invited, list_period, make_season, plan_from, shown_sheet, take_one, wait_for_closing,
}
import ./season_lists { Sheet }
import ./seasons
import ./state { open_book }

// This fails if a user can see or change what's another's, or use what's only for staff. It finds
// each export by itself, and the list has those that are meant for everyone.
test "each route keeps users apart" with scenarios {
  set_time_limit(5m)
  access_test.run(play, set_up_users, [
    :shared("/_calls/reset/*"),
    :shared("/_calls/activity/list"),
    :shared("/_calls/periods/*"),
    :shared("/_calls/places/take_spare"),
    :shared("/_calls/requests/*"),
    :untested("/_calls/season_lists/confirm"),  // It can't try this, so the next test does.
  ])
}

test "only someone who is still a supervisor can confirm a season" with scenarios {
  play(() => {
    Winter { sue, ann, thanksgiving, christmas, .. } = winter()
    (demoted, removed) = (invited("Tom", :supervisor), invited("Una", :supervisor))
    id = make_season(sue, [thanksgiving, christmas])
    choose(ann, id, [christmas, thanksgiving])
    wait_for_closing()
    confirming = Server.season_lists.confirm(Seen.of(shown_sheet(demoted, id)))
    sue.send(Server.people.set_role(id_of(demoted), :staff))
    sue.send(Server.people.remove(id_of(removed)))
    expect [ann, demoted, removed, anonymous()].map(it => it.post_call(confirming).status())
      == [403, 403, 401, 401]
    sue.send(confirming)
  })
}

// The test above lets a `:shared` route send anything. This one plays a scene twice, changing only
// a secret, and fails if any route then sends an outsider something different.
test "only a supervisor can tell what someone's email address is" with scenarios {
  set_time_limit(5m)
  two_worlds.run(play, worlds => {
    (supervisor, bo) = (first_supervisor(), invited("bo"))
    id = list_period(supervisor, "Christmas", "2027-12-24")
    _ = worlds.secretly_either(
      owner: supervisor,
      outsiders: [bo, anonymous()],
      () => supervisor.post_call(Server.people.invite("Ann", "ann@example.com", :staff)),
      () => supervisor.post_call(Server.people.invite("Ann", "amy@example.com", :staff)),
    )
    try_writes(bo, id)
  })
}

test "staff can't tell which colleague asked, was refused or stopped waiting" with scenarios {
  set_time_limit(5m)
  stage = each(Stage.open, Stage.closed, Stage.confirmed)
  two_worlds.run(play, worlds => {
    (sue, ann, bo, cy) = (first_supervisor(), invited("Ann"), invited("Bo"), invited("Cy"))
    id = list_period(sue, "Christmas", "2027-12-24")
    ask_for(id, [ann])
    _ = worlds.secretly_either(
      owner: sue,
      outsiders: [ann, anonymous()],
      () => miss_out(sue, bo, id, stage),
      () => miss_out(sue, cy, id, stage),
    )
    try_writes(ann, id)
  })
}

test "staff can't tell which colleague has an offer, or had one taken away" with scenarios {
  set_time_limit(5m)
  is_taken = each(false, true)
  two_worlds.run(play, worlds => {
    (sue, ann, bo, cy) = (first_supervisor(), invited("Ann"), invited("Bo"), invited("Cy"))
    id = list_period(sue, "Carnival", "2027-03-04")
    ask_for(id, [sue, ann])
    _ = worlds.secretly_either(
      owner: sue,
      outsiders: [ann],
      () => get_offer(sue, bo, id, is_taken),
      () => get_offer(sue, cy, id, is_taken),
    )
    try_writes(ann, id)
  })
}

fn get_offer(
  supervisor: TestClient,
  person: TestClient,
  id: Str,
  is_taken: Bool,
) -> scenarios.Reply {
  ask_for(id, [person])
  wait_for_closing()
  confirm_list(supervisor, id)
  supervisor.send(giving_up(id, supervisor))  // The outsider now has an offer to accept.
  reply = supervisor.post_call(Server.places.add_one(id, Seen.of(1)))
  if is_taken { supervisor.send(giving_up(id, person, :offered)) }
  reply
}

test "staff can't tell which colleague took a spare place and gave it back" with scenarios {
  set_time_limit(5m)
  two_worlds.run(play, worlds => {
    (sue, ann, bo, cy) = (first_supervisor(), invited("Ann"), invited("Bo"), invited("Cy"))
    id = list_period(sue, "Christmas", "2027-12-24")
    wait_for_closing()
    confirm_list(sue, id)
    _ = worlds.secretly_either(
      owner: sue,
      outsiders: [ann],
      () => take_and_give_back(bo, id),
      () => take_and_give_back(cy, id),
    )
    try_writes(ann, id)
  })
}

fn take_and_give_back(person: TestClient, id: Str) -> scenarios.Reply {
  take_one(person, id)
  person.post_call(giving_up(id, person))
}

test "staff can't tell which colleague asked in a season, or in what order" with scenarios {
  set_time_limit(5m)
  is_confirmed = each(false, true)
  two_worlds.run(play, worlds => {
    Winter { sue, ann, bo, thanksgiving, christmas, new_year } = winter()
    (cy, id) = (invited("Cy"), make_season(sue, [thanksgiving, christmas, new_year]))
    choose(ann, id, [christmas, new_year])
    choose(sue, id, [thanksgiving])
    choose(invited("Dee"), id, [new_year])
    choose(invited("Eve"), id, [christmas])
    _ = worlds.secretly_either(
      owner: sue,
      outsiders: [ann],
      () => choose_and_close(sue, bo, id, [christmas, thanksgiving, new_year], is_confirmed),
      () => choose_and_close(sue, cy, id, [new_year, christmas, thanksgiving], is_confirmed),
    )
    try_writes(ann, christmas, id)
  })
}

// They miss all three, so nobody else's result depends on who they are or how they chose.
fn choose_and_close(
  supervisor: TestClient,
  person: TestClient,
  id: Str,
  period_ids: List<Text>,
  is_confirmed: Bool,
) -> scenarios.Reply {
  for period_id in period_ids { ask_for(period_id, [person]) }
  reply = person.post_call(Server.requests.reorder(id, period_ids))
  if not is_confirmed { return reply }
  wait_for_closing()
  supervisor.post_call(Server.season_lists.confirm(Seen.of(shown_sheet(supervisor, id))))
}

// two_worlds can't make up arguments for these by itself.
fn try_writes(outsider: TestClient, id: Str, season_id: Str = "") {
  plan = plan_from("2027-12-24")
  asking = Server.requests.ask(id, Seen.of(plan))
  _ = outsider.post_call(asking)
  _ = outsider.post_call(Server.periods.one(id))
  _ = outsider.post_call(Server.requests.withdraw(id))
  _ = outsider.post_call(asking)

  _ = outsider.post_call(Server.earlier_years.add("Christmas", 2026, [], [id_of(outsider)]))
  _ = outsider.post_call(Server.lists.confirm(Seen.of(RankedList {
    period_id: id,
    plan,
    lines: [],
  })))

  _ = outsider.post_call(Server.places.accept(id))
  _ = outsider.post_call(Server.places.take_spare(id))
  _ = outsider.post_call(Server.places.add_one(id, Seen.of(1)))
  _ = outsider.post_call(Server.planning.add("UTC", plan, "Christmas"))
  _ = outsider.post_call(Server.planning.update(id, Edit.of(plan, plan)))
  _ = outsider.post_call(Server.planning.cancel(id, Seen.of(plan)))

  _ = outsider.post_call(Server.periods.in_season(season_id))
  _ = outsider.post_call(Server.requests.reorder(season_id, [id]))
  _ = outsider.post_call(Server.seasons.add([id], "Winter", 1))
  _ = outsider.post_call(Server.seasons.set_limit(season_id, Edit.of(1, 2)))
  _ = outsider.post_call(Server.season_lists.confirm(Seen.of(Sheet {
    season_id,
    limit: 1,
    lists: [],
    choices: Map(),
  })))
}

fn miss_out(supervisor: TestClient, person: TestClient, id: Str, stage: Stage) -> scenarios.Reply {
  reply = person.post_call(Server.requests.ask(id, Seen.of(plan_from("2027-12-24"))))
  if stage is :open { return reply }
  wait_for_closing()
  if stage is :closed { return reply }
  confirm_list(supervisor, id)
  person.post_call(giving_up(id, person, :waiting))
}

test "staff can't tell which colleague was refused in an earlier year" with scenarios {
  set_time_limit(5m)
  two_worlds.run(play, worlds => {
    (sue, ann) = (first_supervisor(), invited("Ann"))
    (bo_id, cy_id) = (id_of(invited("Bo")), id_of(invited("Cy")))
    id = list_period(sue, "Christmas", "2027-12-24")
    _ = worlds.secretly_either(
      owner: sue,
      outsiders: [ann],
      () => sue.post_call(Server.earlier_years.add("Christmas", 2026, [], [bo_id])),
      () => sue.post_call(Server.earlier_years.add("Christmas", 2026, [], [cy_id])),
    )
    try_writes(ann, id)
  })
}

test "a place that a supervisor gave back in an older book counts as it did, and names them" {
  var db = open_book(), tx = saved_state.fake_tx("sue", Moment.epoch())
  db.names.put("sue", "Sue")
  proposed = db.proposal("period", db.period("period"), db.history())

  // An earlier release saved this as if Ann had done it, and only its log says otherwise.
  list = proposed.without(0, "ann", :in_good_time) else panic("she has a place")
  db.set_allocation("period", list)
  db.add_event(edit tx, "period", :gave_back("ann"))

  expect history.refusals(db.history().get("ann") else [], "holiday").is_empty()
  mine = position(db, "period", list, 0)
  expect mine.taken_by.map(name => mine.status.taken_message(name)) == "Sue gave back your place"
}

fn tomorrow() -> Text { "{time.date(Clock.now() + 24h)}" }

// Gives someone a record and a place, which they return.
fn take_a_turn(supervisor: TestClient, person: TestClient, holiday: HolidayName) {
  copy_in(supervisor, holiday, 2026, refused: [person])
  id = list_period(supervisor, holiday, "2027-12-24", closing_day: tomorrow())
  ask_for(id, [person])
  wait(48h)
  confirm_list(supervisor, id)
  person.send(giving_up(id, person))
}

// Has the supervisor return a place at short notice, which the person accepts.
fn take_an_offer(supervisor: TestClient, person: TestClient, holiday: HolidayName) {
  id = list_period(supervisor, holiday, "{time.date(Clock.now() + 72h)}", closing_day: tomorrow())
  ask_for(id, [supervisor, person])
  wait(48h)
  confirm_list(supervisor, id)
  supervisor.send(giving_up(id, supervisor))
  person.send(Server.places.accept(id))
}

// Gives someone choices in a season that's confirmed, and in one that isn't.
fn take_part_in_seasons(supervisor: TestClient, person: TestClient, holidays: [HolidayName]) {
  for year in [2028, 2029] {
    period_ids =
      holidays.map(it => list_period(supervisor, it, "{year}-07-01", closing_day: tomorrow()))
    id = make_season(supervisor, period_ids)
    choose(person, id, period_ids)
    if year == 2028 {
      wait(48h)
      confirm_season(supervisor, id)
    }
  }
}

// This is called for each of two users, on one server. If the test can't make an export work, it
// prints a line to add here.
fn set_up_users(name: Str) -> Customer {
  (user, signed_out, supervisor) = (invited(name), invited("old-{name}"), first_supervisor())
  expect signed_out.post("/_calls/sign_out", "").status() == 204
  leaver = invited("left-{name}", :supervisor)
  take_a_turn(supervisor, user, if name == access_test.names[0] { "Christmas" } else { "Hanukkah" })
  take_an_offer(supervisor, user, if name == access_test.names[0] { "Easter" } else { "Passover" })
  take_part_in_seasons(
    supervisor,
    user,
    if name == access_test.names[0] { ["Holi", "Diwali"] } else { ["Eid", "Nowruz"] },
  )
  Customer {
    people: [user],
    staff: [copy supervisor],  // They may see every user's data.
    staff_only: [
      "/_calls/earlier_years/*", "/_calls/holidays/*", "/_calls/lists/*", "/_calls/people/*",
      "/_calls/places/add_one", "/_calls/planning/*", "/_calls/records/team",
      "/_calls/season_lists/*", "/_calls/seasons/*",
    ],
    refused: [(signed_out, "/_calls/account/me")],
    leavers: [(copy leaver, supervisor.new_call(Server.people.remove(id_of(leaver))))],
  }
}
