import calls { Edit }
import tasks
import test_tabs { css }
import server/scenarios { kill, start, wait }
import ./account
import ./activity
import ./main { play }
import ./periods
import ./planning
import ./requests
import ./sample_books { Easter, TwoYears, two_years_of }
import ./scenes {
  ask_for, confirm_list, copy_in, first_supervisor, invited, list_of, list_period, priorities,
  summary, wait_for_closing, wait_until,
}

with scenarios

test "three people who always ask for one place take turns" {
  play(() => {
    (sue, team) = (first_supervisor(), ["Ann", "Bo", "Cy"].map(name => invited(name)))
    years = [2027, 2028, 2029, 2030].map(year => list_period(sue, "Christmas", "{year}-12-24"))
    for id in years { ask_for(id, team) }
    wait_for_closing()
    for id in years { confirm_list(sue, id) }

    expect years.map(id => summary(sue, id)) == [
      "Ann granted, Bo waiting, Cy waiting",
      "Bo granted, Cy waiting, Ann waiting",
      "Cy granted, Ann waiting, Bo waiting",
      "Ann granted, Bo waiting, Cy waiting",
    ]
  })
}

test "not asking earns no priority, and loses none" {
  play(() => {
    (sue, ann, bo, cy) = (first_supervisor(), invited("Ann"), invited("Bo"), invited("Cy"))
    years = [2027, 2028, 2029].map(year => list_period(sue, "Christmas", "{year}-12-24"))
    ask_for(years[0], [ann, bo])
    ask_for(years[1], [ann])
    ask_for(years[2], [ann, cy, bo])
    wait_for_closing()
    for id in years { confirm_list(sue, id) }
    expect summary(sue, years[2]) == "Bo granted, Ann waiting, Cy waiting"
  })
}

test "a break that runs into January is ranked by the year that it starts in" {
  play(() => {
    (sue, team) = (first_supervisor(), [invited("Ann"), invited("Bo")])
    christmas = list_period(sue, "Christmas", "2027-12-24")
    new_year = list_period(sue, "New Year", "2027-12-31")
    for id in [christmas, new_year] { ask_for(id, team) }
    wait_for_closing()
    confirm_list(sue, christmas)
    expect summary(sue, new_year) == "Bo granted, Ann waiting"
  })
}

test "a list can't be confirmed if confirming another has reordered it" {
  play(() => {
    (sue, team) = (first_supervisor(), [invited("Ann"), invited("Bo")])
    easter = list_period(sue, "Easter", "2027-03-26")
    christmas = list_period(sue, "Christmas", "2027-12-24")
    for id in [easter, christmas] { ask_for(id, team) }
    wait_for_closing()

    shown = list_of(sue, christmas)
    confirm_list(sue, easter)
    expect sue.send(Server.lists.confirm(Seen.of(shown))) fails e
      and e.message.contains("changed since it was shown")
    confirm_list(sue, christmas)
    expect summary(sue, christmas) == "Bo granted, Ann waiting"
    expect list_of(sue, easter).lines.all(line => line.granted.is_empty())
  })
}

test "someone who would miss out can't hold up the list by changing their name" {
  play(() => {
    (sue, bo) = (first_supervisor(), invited("Bo"))
    id = list_period(sue, "Christmas", "2027-12-24")
    ask_for(id, [invited("Ann"), bo])
    wait_for_closing()

    shown = list_of(sue, id)
    _ = bo.send(Server.account.rename(Edit.of("Bo", "Bo ")))
    sue.send(Server.lists.confirm(Seen.of(shown)))
    expect sue.send(Server.periods.one(id)).overview.away == ["Ann"]
  })
}

test "a list isn't confirmed early, by staff, or in an order of the supervisor's own" {
  play(() => {
    (sue, ann) = (first_supervisor(), invited("Ann"))
    id = list_period(sue, "Christmas", "2027-12-24")
    ask_for(id, [ann, sue])
    expect confirm_list(sue, id) fails e and e.message.contains("once requests have closed")

    wait_for_closing()
    var list = list_of(sue, id)
    expect ann.send(Server.lists.review(id)) fails e and e.kind is :forbidden
    expect ann.send(Server.lists.confirm(Seen.of(list))) fails e and e.kind is :forbidden
    list.lines.reverse()
    expect sue.send(Server.lists.confirm(Seen.of(list))) fails e and e.code == "changed_elsewhere"
  })
}

test "a holiday's periods are decided in the order of their dates" {
  play(() => {
    sue = first_supervisor()
    later = list_period(sue, "Christmas", "2029-12-24")
    earlier = list_period(sue, "Christmas", "2028-12-24")
    wait_for_closing()
    expect confirm_list(sue, later) fails e and e.message.contains("cancel Christmas 2028 first")
    confirm_list(sue, earlier)

    expect list_period(sue, "Christmas", "2027-12-24", closing_day: "2027-10-01") fails e
      and e.message == "A later Christmas has already been confirmed."
  })
}

test "when two supervisors confirm as someone withdraws, only one of the three succeeds" {
  play(() => {
    (sue, tom, ann) = (first_supervisor(), invited("Tom", :supervisor), invited("Ann"))
    id = list_period(sue, "Christmas", "2027-12-24")
    ask_for(id, [ann, tom])
    wait_for_closing()
    confirming = Server.lists.confirm(Seen.of(list_of(sue, id)))
    simulate(only: [], () => {
      replies = tasks.map_index(3, i => match i {
        0 => sue.post_call(confirming)
        1 => tom.post_call(confirming)
        else => ann.post_call(Server.requests.withdraw(id))
      })

      expect replies.count(reply => reply.status() == 200) == 1
    })
  })
}

test "a confirmation outlives a restart, and can be sent again after it" {
  play(() => {
    sue = first_supervisor()
    id = list_period(sue, "Christmas", "2027-12-24")
    ask_for(id, [invited("Ann"), invited("Bo")])
    wait_for_closing()
    (same_call, seen) = (sue.with_header("idempotency-key", "k1"), Seen.of(list_of(sue, id)))
    same_call.send(Server.lists.confirm(seen))
    kill()
    start([])
    expect confirm_list(sue, id) fails e and e.message.contains("already been confirmed")
    same_call.send(Server.lists.confirm(seen))
    expect summary(sue, id) == "Ann granted, Bo waiting"
  })
}

// Ann and Bo have asked for March 4 to 6, and for next year's. It's now the eve.
fn closed_carnival() -> TwoYears {
  book = two_years_of("Carnival", "03-04")
  wait_until("2027-03-03T12:00:00")
  book
}

test "a list can be confirmed in the last second before its period begins" {
  play(() => {
    TwoYears { id, sue, ann, .. } = closed_carnival()
    shown = list_of(sue, id)
    wait_until("2027-03-03T23:59:59")
    sue.send(Server.lists.confirm(Seen.of(shown)))
    expect ann.send(Server.periods.one(id)).overview.away == ["Ann"]
  })
}

test "once its period has begun a list isn't confirmed, and what happened is copied in" {
  play(() => {
    TwoYears { id, next_id, sue, ann, bo } = closed_carnival()
    shown = list_of(sue, id)
    wait_until("2027-03-04T00:00:00")
    expect sue.send(Server.lists.confirm(Seen.of(shown))) fails e and e.message == too_late
    expect sue.send(Server.activity.list(id)).is_empty() and priorities(sue, next_id) == "Ann, Bo"

    sue.send(Server.planning.cancel(id, Seen.of(shown.plan)))
    copy_in(sue, "Carnival", 2027, granted: [ann], refused: [bo])
    expect priorities(sue, next_id) == "Bo 2027, Ann"
  })
}

const too_late = "Carnival 2027 has begun, so its list can't be confirmed. Cancel it and copy in what really happened, or move it to later dates."

// ## Through the page

test "a supervisor reads the ranking and confirms it, and the team sees who is away"
    with test_tabs {
  play(() => {
    (sue, ann, bo, cy) = (first_supervisor(), invited("Ann"), invited("Bo"), invited("Cy"))
    last_time = list_period(sue, "Christmas", "2027-12-24")
    easter = list_period(sue, "Easter", "2028-04-14")
    id = list_period(sue, "Christmas", "2028-12-24", places: 2)
    ask_for(last_time, [ann, cy])
    ask_for(easter, [ann])
    ask_for(id, [ann, bo, cy])
    wait_for_closing()
    for earlier in [last_time, easter] { confirm_list(sue, earlier) }

    (office, tab) = (sue.open_tab("/periods/{id}"), ann.open_tab("/periods/{id}"))
    expect office.texts(css("tbody .rank, tbody .name, .tally, tbody .status"))
        .chunks(5)
        .map(row => row.join(" | "))
      == [
        "1 | Cy | 1 (2027) | 0 | Would be granted",
        "2 | Bo | 0 | 0 | Would be granted",
        "3 | Ann | 0 | 1 (Easter) | Would be refused",
      ]
    expect not tab.is_visible("The whole list") and tab.count(css(".away")) == 0

    office.click("Confirm this list")
    expect office.has_text(css("dialog"), "2 will be granted and 1 refused.")
    office.click("Confirm")
    expect office.texts(css("tbody .status")) == ["Granted", "Granted", "Refused"]
    wait(5s)
    expect tab.texts(css(".away .name")) == ["Bo", "Cy"]
  })
}

test "a list that changes while the supervisor is deciding isn't confirmed" with test_tabs {
  play(() => {
    (sue, ann) = (first_supervisor(), invited("Ann"))
    id = list_period(sue, "Christmas", "2027-12-24")
    ask_for(id, [ann, invited("Bo")])
    wait_for_closing()
    office = sue.open_tab("/periods/{id}")
    office.click("Confirm this list")
    ann.send(Server.requests.withdraw(id))
    wait(each(0s, 10s))
    office.click("Confirm")
    expect office.has_text(css("body"), "has changed since")
    expect sue.send(Server.periods.one(id)).stage is :closed

    office.click("Confirm this list")
    office.click("Confirm")
    expect office.texts(css(".away .name")) == ["Bo"]
  })
}

test "no screen promises to confirm an overdue list, until it's moved to later dates"
    with test_tabs {
  play(() => {
    TwoYears { id, next_id, sue, ann, .. } = closed_carnival()
    wait_until("2027-03-04T00:00:00")
    (office, tab) = (sue.open_tab("/"), ann.open_tab("/"))
    expect office.texts(css("h2, h3, .stage")) == [
      "For you to cancel or move", "Carnival 2027", "Not confirmed in time",
      "For you to confirm", "Carnival 2028", "To be confirmed",
    ]
    expect tab.texts(css(".verdict"))[0] == "You asked, but nothing was decided"
    tab.visit("/periods/{id}")
    expect tab.has_text(css(".outlook"), "the list can't be confirmed")
    expect confirm_list(sue, next_id) fails e
      and e.message.starts_with("Move or cancel Carnival 2027")

    office.click("Review Carnival 2027")
    expect office.is_visible(too_late) and not office.is_visible("Confirm this list")
    expect office.texts(css("tbody .status")) == ["Not decided", "Not decided"]
    office.click("Edit")
    office.type("First day", "2027-04-04")
    office.type("Last day", "2027-04-06")
    office.click("Save")
    office.click("Confirm this list")
    office.click("Confirm")
    expect office.texts(css(".away .name")) == ["Ann"]
  })
}

test "a confirmed period is under way from its first day through its last" with test_tabs {
  play(() => {
    sue = first_supervisor()
    id = list_period(sue, "Carnival", "2027-03-04")
    wait_for_closing()
    confirm_list(sue, id)

    // It's now 13:00 on March 2, and the period is March 4 to 6.
    for (delay, stage) in [
      (34h, "Confirmed"),
      (2h, "Under way"),
      (70h, "Under way"),
      (2h, "Over"),
    ] {
      wait(delay)
      tab = sue.open_tab("/periods/{id}")
      expect tab.texts(css(".stage")) == [stage]
      tab.close()
    }

    expect sue.open_tab("/").is_visible("Past holidays (1)")
  })
}
