import calls { Edit }
import tasks
import test_tabs { css }
import server/scenarios { TestClient, checkpoint, kill, last_as_reply, set_peer, start, wait }
import ../share/plan { Plan }
import ./account
import ./main { play }
import ./people
import ./periods
import ./planning
import ./requests
import ./sample_books { Winter, winter }
import ./scenes {
  ask_for, cancel_period, choose, confirm_list, confirm_season, copy_in, end_outage,
  first_supervisor, giving_up, id_of, invited, list_period, make_season, plan_from, priorities,
  results, shown_sheet, signed_in, subjects, summary, wait_for_closing, wait_until,
}
import ./seasons

with scenarios

fn stages(person: TestClient, id: Str) -> Text {
  person.send(Server.periods.in_season(id)).map(it => it.stage.name).join(" ")
}

// Ann and Bo asked for both before the season was made, and then put Christmas first.
fn both_want_christmas(book: Winter) -> Text {
  Winter { sue, ann, bo, thanksgiving, christmas, .. } = book
  for id in [thanksgiving, christmas] { ask_for(id, [ann, bo]) }
  id = make_season(sue, [thanksgiving, christmas])
  for person in [bo, ann] {
    person.send(Server.requests.reorder(id, [christmas, thanksgiving]))
  }

  id
}

const anns_results = "Christmas granted, Thanksgiving set aside after Christmas 2027"

test "a season is confirmed as shown, with one mail each, and setting aside earns no refusal" {
  play(() => {
    book = winter()
    Winter { sue, ann, bo, .. } = book
    (id, _) = (both_want_christmas(book), invited("Cy"))
    next_christmas = list_period(sue, "Christmas", "2028-12-24")
    next_thanksgiving = list_period(sue, "Thanksgiving", "2028-11-23")
    for next in [next_christmas, next_thanksgiving] { ask_for(next, [ann, bo]) }
    expect confirm_season(sue, id) fails e and e.message.contains("once all of its requests")

    wait_for_closing()
    (since, shown) = (checkpoint(), shown_sheet(sue, id))
    expect ann.send(Server.season_lists.review(id)) fails e and e.kind is :forbidden
    expect ann.send(Server.season_lists.confirm(Seen.of(shown))) fails e and e.kind is :forbidden
    confirm_season(sue, id)
    expect shown_sheet(sue, id) == shown and stages(ann, id) == "confirmed confirmed"
    expect results(ann, id) == anns_results
    expect results(bo, id) == "Christmas waiting, Thanksgiving granted"
    expect priorities(sue, next_christmas) == "Bo 2027, Ann"
    expect priorities(sue, next_thanksgiving) == "Ann, Bo"

    expect subjects(since, "ann") == ["Winter: your results"] and subjects(since, "cy").is_empty()
    expect subjects(since, "bo") == ["Winter: your results"]
    (christmas, thanksgiving) = (
      "Christmas 2027, from Friday, December 24, 2027 to Sunday, December 26, 2027",
      "Thanksgiving 2027, from Thursday, November 25, 2027 to Saturday, November 27, 2027",
    )
    expect last_as_reply(since.outgoing_calls("MAIL ann@example.com")).body.lines() == [
      "1. {christmas}: it's yours.",
      "2. {thanksgiving}: set aside, since you got your limit of higher choices.",
      "The link shows where you stand, and why.",
      "",
      "https://app.example/seasons/{id}",
    ]
    expect last_as_reply(since.outgoing_calls("MAIL bo@example.com")).body.lines()[..2]
      == ["1. {christmas}: you're on the waiting list.", "2. {thanksgiving}: it's yours."]
  })
}

data Four { id: Text, cy: TestClient, dee: TestClient }

// Cy takes Christmas from Ann, who takes Thanksgiving from Bo, who takes New Year from Dee.
fn chain_of_four(book: Winter) -> Four {
  Winter { sue, ann, bo, thanksgiving, christmas, new_year } = book
  (id, cy, dee) =
    (make_season(sue, [thanksgiving, christmas, new_year]), invited("Cy"), invited("Dee"))
  copy_in(sue, "Christmas", 2026, refused: [cy])
  copy_in(sue, "Thanksgiving", 2026, refused: [ann])
  choose(ann, id, [christmas, thanksgiving])
  choose(bo, id, [thanksgiving, new_year])
  ask_for(christmas, [cy])
  ask_for(new_year, [dee])
  wait_for_closing()
  Four { id, cy, dee }
}

test "a withdrawal stops the whole confirmation, and what's then confirmed outlives a restart" {
  play(() => {
    book = winter()
    Winter { sue, ann, bo, thanksgiving, christmas, new_year } = book
    Four { id, cy, dee } = chain_of_four(book)
    expect [christmas, thanksgiving, new_year].map(it => summary(sue, it))
      == ["Cy granted, Ann waiting", "Ann granted, Bo waiting", "Bo granted, Dee waiting"]

    shown = shown_sheet(sue, id)
    cy.send(Server.requests.withdraw(christmas))
    expect sue.send(Server.season_lists.confirm(Seen.of(shown))) fails e
      and e.message.contains("changed since it was shown")
    expect stages(sue, id) == "closed closed closed"

    confirm_season(sue, id)
    (sheet, anns) = (shown_sheet(sue, id), ann.send(Server.periods.list()))
    kill()
    start([])
    expect shown_sheet(sue, id) == sheet and ann.send(Server.periods.list()) == anns
    expect [ann, bo, dee].map(person => results(person, id)) == [
      anns_results,
      "Thanksgiving granted, New Year set aside after Thanksgiving 2027",
      "New Year granted",
    ]
  })
}

test "a change that leaves everyone's result alone still stops the confirmation" {
  play(() => {
    Winter { sue, ann, bo, thanksgiving, christmas, new_year } = winter()
    easter = list_period(sue, "Easter", "2028-04-14")
    id = make_season(sue, [thanksgiving, christmas, new_year, easter])
    choose(ann, id, [christmas, thanksgiving, new_year])
    shown = shown_sheet(sue, id)
    plan = plan_from("2028-04-14")
    match each(0..4) {
      0 => ann.send(Server.requests.reorder(id, [christmas, new_year, thanksgiving]))
      1 => ann.send(Server.requests.withdraw(new_year))
      2 => cancel_period(sue, easter)
      else =>
        _ = sue.send(Server.planning.update(easter, Edit.of(plan, Plan { ..plan, note: "Eggs" })))
    }

    wait_for_closing()
    expect sue.send(Server.season_lists.confirm(Seen.of(shown))) fails e
      and e.code == "changed_elsewhere"
    expect not stages(bo, id).contains("confirmed")
  })
}

test "a new limit stops the confirmation, and someone's new name doesn't" {
  play(() => {
    Winter { sue, ann, thanksgiving, christmas, .. } = winter()
    id = make_season(sue, [thanksgiving, christmas])
    ask_for(christmas, [ann])
    wait_for_closing()
    stale = shown_sheet(sue, id)
    _ = sue.send(Server.seasons.set_limit(id, Edit.of(1, 2)))
    expect sue.send(Server.season_lists.confirm(Seen.of(stale))) fails e
      and e.code == "changed_elsewhere"

    shown = shown_sheet(sue, id)
    _ = ann.send(Server.account.rename(Edit.of("Ann", "Annie")))
    sue.send(Server.season_lists.confirm(Seen.of(shown)))
  })
}

test "once it's confirmed, a place goes to whoever is waiting, and the choices and reasons stay" {
  play(() => {
    book = winter()
    Winter { sue, thanksgiving, christmas, .. } = book
    id = both_want_christmas(book)
    wait_for_closing()
    confirm_season(sue, id)
    expect confirm_season(sue, id) fails e and e.message == "Winter has already been confirmed."
    expect sue.send(Server.seasons.dissolve(id)) fails e and e.message.contains("been confirmed")
    expect sue.send(Server.seasons.set_limit(id, Edit.of(1, 2))) fails e
      and e.message.contains("been confirmed")

    wait_until("2027-10-01T09:00:00")
    (ann, bo) = (signed_in("ann"), signed_in("bo"))  // Their sessions have ended by now.
    ann.send(giving_up(christmas, ann))
    expect results(bo, id) == "Christmas promoted, Thanksgiving granted"
    bo.send(giving_up(thanksgiving, bo))
    expect results(ann, id) == "Christmas returned, Thanksgiving set aside after Christmas 2027"
    overview = ann.send(Server.periods.one(thanksgiving)).overview
    expect overview.placed.is_empty() and overview.waiting.is_empty()
  })
}

test "a period that has begun stops its season, until it's canceled or the season is dissolved" {
  play(() => {
    Winter { sue, ann, bo, thanksgiving, christmas, new_year } = winter()
    id = make_season(sue, [thanksgiving, christmas, new_year])
    for person in [ann, bo] { choose(person, id, [new_year, thanksgiving, christmas]) }
    wait_until("2027-11-25T00:00:00")
    office = first_supervisor()
    expect confirm_season(office, id) fails e
      and e.message.starts_with("Thanksgiving 2027 has begun, so this season can't be confirmed.")

    if each(true, false) {
      cancel_period(office, thanksgiving)
      confirm_season(office, id)
      expect results(signed_in("ann"), id)
        == "New Year granted, Christmas set aside after New Year 2028"
      expect results(signed_in("bo"), id) == "New Year waiting, Christmas granted"
    } else {
      office.send(Server.seasons.dissolve(id))
      for period_id in [christmas, new_year] {
        confirm_list(office, period_id)
        expect summary(office, period_id) == "Ann granted, Bo waiting"
      }
    }
  })
}

test "an earlier period of one of its holidays has to be decided first" {
  play(() => {
    Winter { sue, thanksgiving, christmas, .. } = winter()
    id = make_season(sue, [thanksgiving, list_period(sue, "Christmas", "2028-12-24")])
    wait_for_closing()
    expect confirm_season(sue, id) fails e and e.message.contains("cancel Christmas 2027 first")
    confirm_list(sue, christmas)
    confirm_season(sue, id)
  })
}

test "two seasons that each have to be confirmed first are freed by dissolving one" {
  play(() => {
    sue = first_supervisor()
    easter = list_period(sue, "Easter", "2027-03-26")
    christmas = list_period(sue, "Christmas", "2027-12-24")
    next_easter = list_period(sue, "Easter", "2028-04-14")
    first = make_season(sue, [easter, list_period(sue, "Christmas", "2028-12-24")])
    second = make_season(sue, [christmas, next_easter])
    wait_for_closing()
    expect confirm_season(sue, first) fails e
      and e.message == "Confirm or cancel Christmas 2027 first, since its refusals count here."
    expect confirm_season(sue, second) fails e
      and e.message == "Confirm or cancel Easter 2027 first, since its refusals count here."

    sue.send(Server.seasons.dissolve(second))
    confirm_list(sue, christmas)
    confirm_season(sue, first)
    confirm_list(sue, next_easter)
    expect sue.send(Server.periods.list()).all(it => it.stage is :confirmed)
  })
}

test "someone who leaves comes off a season, and no longer holds anyone back" {
  play(() => {
    book = winter()
    id = both_want_christmas(book)
    book.sue.send(Server.people.remove(id_of(book.ann)))
    expect shown_sheet(book.sue, id).choices.keys() == [id_of(book.bo)]
    expect results(book.bo, id) == anns_results
  })
}

test "when a supervisor confirms as someone withdraws and another dissolves, it's all or nothing" {
  play(() => {
    book = winter()
    Winter { sue, ann, thanksgiving, christmas, .. } = book
    (id, tom) = (both_want_christmas(book), invited("Tom", :supervisor))
    wait_for_closing()
    confirming = Server.season_lists.confirm(Seen.of(shown_sheet(sue, id)))
    simulate(only: [], () => {
      replies = tasks.map_index(3, i => match i {
        0 => sue.post_call(confirming)
        1 => tom.post_call(Server.seasons.dissolve(id))
        else => ann.post_call(Server.requests.withdraw(thanksgiving))
      })

      is_confirmed = replies[0].status() == 200
      expect replies[1..].all(reply => (reply.status() == 200) != is_confirmed)
      for period_id in [thanksgiving, christmas] {
        expect (sue.send(Server.periods.one(period_id)).stage is :confirmed) == is_confirmed
      }
    })
  })
}

test "a crash or a failing disk never leaves a season partly confirmed" {
  set_time_limit(5m)
  play(() => {
    book = winter()
    (id, same_call) = (both_want_christmas(book), book.sue.with_header("idempotency-key", "k1"))
    wait_for_closing()
    confirming = Server.season_lists.confirm(Seen.of(shown_sheet(book.sue, id)))
    _ = simulate(() => same_call.post_call(confirming))
    expect stages(book.ann, id) is "closed closed" | "confirmed confirmed"
    same_call.send(confirming)
    expect stages(book.ann, id) == "confirmed confirmed" and results(book.ann, id) == anns_results
  })
}

test "a season's mail that's held up has the latest results, and says who took a place" {
  play(() => {
    book = winter()
    id = both_want_christmas(book)
    wait_for_closing()
    set_peer("smtp", :down)
    confirm_season(book.sue, id)
    book.sue.send(giving_up(book.christmas, book.ann))
    since = end_outage()
    expect since.outgoing_calls("MAIL ann@example.com").count(
      call => last_as_reply([call]).body.contains("2027: Supervisor gave back your place.")
    ) == 1
  })
}

// ## Through the page

test "a supervisor reads a season on one screen and confirms it, and staff see only their own"
    with test_tabs {
  play(() => {
    book = winter()
    Four { id, cy, dee } = chain_of_four(book)
    office = book.sue.open_tab("/")
    office.click("Review Christmas 2027")
    expect office.texts(css(".gaps dd")) == ["Dee", "None"]
    expect office.texts(css("tr:has(.chosen) .name, .chosen li")) == [
      "Ann", "Christmas Would be refused", "Thanksgiving Would be granted",
      "Bo", "Thanksgiving Would be refused", "New Year Would be granted",
      "Cy", "Christmas Would be granted",
      "Dee", "New Year Would be refused",
    ]
    expect office.texts(css(".season-list h2, .season-list .name")).join(" ")
      == "Thanksgiving 2027 Ann Bo Christmas 2027 Cy Ann New Year 2028 Bo Dee"

    tab = dee.open_tab("/seasons/{id}")
    expect tab.texts(css(".choices:not(.others) :is(h3, .verdict)"))
      == ["New Year 2028", "You'd miss out as things stand"]
    expect not ["Ann", "Bo", "Cy", "The whole season"].any(text => tab.screen().contains(text))

    office.click("Confirm this season")
    expect office.has_text(
      css("dialog"),
      "3 will be granted, 3 refused and 0 set aside, and 1 person will get nothing.",
    )
    cy.send(Server.requests.withdraw(book.christmas))
    wait(each(0s, 10s))
    office.click("Confirm")
    expect office.has_text(css("body"), "has changed since")
    expect stages(dee, id) == "closed closed closed"
    expect office.texts(css(".gaps dd")) == ["Nobody who asked", "None"]

    office.click("Confirm this season")
    expect office.has_text(css("dialog"), "3 will be granted, 0 refused and 2 set aside")
    office.click("Confirm")
    expect office.texts(css(".chosen li")) == [
      "Christmas Granted",
      "Thanksgiving Set aside",
      "Thanksgiving Granted",
      "New Year Set aside",
      "New Year Granted",
    ]
    expect not office.is_visible("Confirm this season")
      and not office.is_visible("Change the limit")
  })
}

test "a supervisor sees empty places and higher choices, and what to do once a period has begun"
    with test_tabs {
  play(() => {
    Winter { sue, ann, christmas, new_year, .. } = winter()
    carnival = list_period(sue, "Carnival", "2027-03-04", places: 3)
    id = make_season(sue, [carnival, christmas, new_year], limit: 2)
    choose(ann, id, [christmas, carnival, new_year])
    wait_until("2027-03-04T00:00:00")
    office = sue.open_tab("/seasons/{id}")
    expect office.texts(css(".gaps dd"))[1] == "2 for Carnival 2027, 1 for New Year 2028"
    expect office.texts(css(".tally"))[1] == "1 (1 higher choice)"
    expect office.is_visible("Every request is set aside.")
    expect office.is_disabled("Confirm this season")
    expect office.texts(css(".obstacle")) == [
      "Carnival 2027 has begun, so this season can't be confirmed. Cancel that holiday and copy in what really happened, move it to later dates, or dissolve the season.",
    ]

    office.visit("/periods/{carnival}")
    expect office.has_text(css(".whole-list"), "Cancel it and copy in what really happened")
    office.click("Cancel this holiday")
    office.click("Cancel it")
    office.visit("/periods/{christmas}")
    expect not office.is_visible("Confirm this list")
    office.click("Review Winter")
    office.click("Confirm this season")
    office.click("Confirm")
    expect results(ann, id) == "Christmas granted, New Year granted after Christmas 2027"
  })
}
