import test_tabs { css }
import server/scenarios { TestClient }
import ./lists
import ./main { play }
import ./requests
import ./scenes {
  ask_for, confirm_list, day, first_supervisor, invited, list_of, list_period, plan_from, summary,
  wait_for_closing,
}

with scenarios

fn refusal(supervisor: TestClient, plan: Plan, zone_name: Str = "UTC") -> Text {
  _ = supervisor.send(Server.planning.add(zone_name, plan, "Christmas")) catch e {
    return e.message
  }

  "accepted"
}

test "dates that make no sense are refused, and leave no holiday behind" {
  play(() => {
    (sue, plan) = (first_supervisor(), plan_from("2027-12-24"))
    expect refusal(sue, Plan { ..plan, last_day: day("2027-12-23") })
      == "The last day can't be before the first."
    expect refusal(sue, Plan { ..plan, closing_day: day("2027-12-24") })
      == "Requests have to close before the first day."
    expect refusal(sue, Plan { ..plan, closing_day: day("2027-02-28") })
      == "That time has passed, so nobody could ask."
    expect refusal(sue, Plan { ..plan, last_day: day("9999-12-31") }) == "That's too far ahead."
    expect refusal(sue, plan, "Mars/Olympus") == "Your device's time zone isn't known here."
    expect sue.send(Server.holidays.list()).is_empty()
  })
}

test "a holiday is known by its name, and can't be listed twice for one day" {
  play(() => {
    sue = first_supervisor()
    _ = list_period(sue, "Christmas", "2027-12-24")
    _ = list_period(sue, " christmas ", "2028-12-24")
    _ = list_period(sue, "Hanukkah", "2027-12-25")
    expect sue.send(Server.holidays.list()).map(it => Text(it.name)) == ["Christmas", "Hanukkah"]
    for first_day in ["2027-12-22", "2027-12-26"] {
      expect refusal(sue, plan_from(first_day))
        == "Christmas is already listed for some of those days."
    }
  })
}

test "staff can't list a period" {
  play(() => {
    expect list_period(invited("Ann"), "Christmas", "2027-12-24") fails e and e.kind is :forbidden
  })
}

test "a supervisor opens requests again with more places, and the requests stay" with test_tabs {
  play(() => {
    sue = first_supervisor()
    id = list_period(sue, "Christmas", "2027-12-24")
    ask_for(id, [invited("Ann")])
    wait_for_closing()
    tab = sue.open_tab("/periods/{id}")
    tab.click("Edit")
    tab.type("How many may be away", "2")
    tab.type("Closing date", "2027-03-01")
    tab.click("Save")
    expect tab.is_visible("That time has passed, so nobody could ask.")
    tab.type("Closing date", "2027-04-01")
    tab.click("Save")
    ask_for(id, [invited("Bo")])
    expect summary(sue, id) == "Ann granted, Bo granted"
  })
}

test "a changed plan stops whatever was decided from the old one" {
  play(() => {
    (sue, ann, plan) = (first_supervisor(), invited("Ann"), plan_from("2027-12-24"))
    (id, moved) = (list_period(sue, "Christmas", "2027-12-24"), plan_from("2027-12-27"))
    _ = sue.send(Server.planning.update(id, Edit.of(plan, moved)))
    expect ann.send(Server.requests.ask(id, Seen.of(plan))) fails e
      and e.code == "changed_elsewhere"
    expect sue.send(Server.planning.cancel(id, Seen.of(plan))) fails e
      and e.code == "changed_elsewhere"

    wait_for_closing()
    shown = list_of(sue, id)
    _ = sue.send(Server.planning.update(id, Edit.of(moved, Plan { ..moved, places: 2 })))
    expect sue.send(Server.lists.confirm(Seen.of(shown))) fails e and e.code == "changed_elsewhere"
  })
}

test "a canceled period earns nobody priority" with test_tabs {
  play(() => {
    (sue, team) = (first_supervisor(), [invited("Ann"), invited("Bo")])
    years = [2027, 2028].map(year => list_period(sue, "Christmas", "{year}-12-24"))
    for id in years { ask_for(id, team) }
    tab = sue.open_tab("/periods/{years[0]}")
    tab.click("Cancel this holiday")
    tab.click("Cancel it")
    expect tab.texts(css("h3")) == ["Christmas 2028"]
    expect summary(sue, years[1]) == "Ann granted, Bo waiting"
    expect ask_for(years[0], team) fails e and e.message.contains("may have been canceled")
  })
}

test "staff can't change or cancel a period, and nobody can once it's confirmed" {
  play(() => {
    (sue, ann, plan) = (first_supervisor(), invited("Ann"), plan_from("2027-12-24"))
    id = list_period(sue, "Christmas", "2027-12-24")
    changing = Server.planning.update(id, Edit.of(plan, plan_from("2027-12-27")))
    canceling = Server.planning.cancel(id, Seen.of(plan))
    expect ann.send(changing) fails e and e.kind is :forbidden
    expect ann.send(canceling) fails e and e.kind is :forbidden

    wait_for_closing()
    confirm_list(sue, id)
    expect sue.send(changing) fails e and e.message.contains("has been confirmed")
    expect sue.send(canceling) fails e and e.message.contains("has been confirmed")
  })
}

test "a period can't be moved onto another of the same holiday" {
  play(() => {
    sue = first_supervisor()
    years = [2027, 2028].map(year => list_period(sue, "Christmas", "{year}-12-24"))
    moving = Edit.of(plan_from("2028-12-24"), plan_from("2027-12-25"))
    expect sue.send(Server.planning.update(years[1], moving)) fails e
      and e.message.contains("already listed")
  })
}
