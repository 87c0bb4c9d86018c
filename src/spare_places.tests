// Scenes of the places that nobody is waiting for.
import calls { Seen }
import tasks
import test_tabs { css }
import server/scenarios {
  TestClient, anonymous, checkpoint, kill, last_as_reply, start, stored_rows, wait,
}
import ../share/status { Status }
import ./activity
import ./lists
import ./main { play }
import ./people
import ./periods
import ./places
import ./records
import ./requests
import ./sample_books { Spares, Winter, spare_christmas, winter }
import ./scenes {
  ask_for, choices, choose, confirm_list, confirm_season, copy_in, first_supervisor, giving_up,
  granted_this_year, id_of, invited, list_of, list_period, make_season, priorities, signed_in,
  spares_taken, subjects, summary, supervisor_named_sue, take_one, wait_for_closing, wait_until,
}

with scenarios, test_tabs

// Gives the reason that they're refused, and checks that nothing was saved.
fn refusal_of_spare(person: TestClient, id: Str) -> Text {
  saved = [stored_rows("allocations"), stored_rows("events"), stored_rows("requests")]
  expect not saved.all(rows => rows.is_empty())
  take_one(person, id) catch e {
    expect [stored_rows("allocations"), stored_rows("events"), stored_rows("requests")] == saved
    return e.message
  }

  "accepted"
}

const has_gone = "That place has gone. Christmas 2027 has none spare."

test "spare places go to those who take them, with no mail and no change for anyone else" {
  play(() => {
    Spares { id, sue, ann, fay, gus } = spare_christmas(2)
    anns = ann.send(Server.periods.one(id)).overview.mine
    expect fay.send(Server.periods.one(id)).overview.spare_count == 2
    wait(1m)
    since = checkpoint()
    for person in [gus, fay] { take_one(person, id) }
    for name in ["admin", "ann", "fay", "gus"] { expect subjects(since, name).is_empty() }
    if each(false, true) {
      kill()
      start([])
    }

    for person in [sue, ann, fay, gus] {
      overview = person.send(Server.periods.one(id)).overview
      expect overview.away == ["Ann", "Fay", "Gus"]
        and overview.spare_count == 0
        and overview.asked == 1
    }

    expect summary(sue, id) == "Ann granted" and spares_taken(sue, id) == "Gus granted, Fay granted"
    expect sue.send(Server.activity.list(id)).map(it => it.text)
      == ["Sue confirmed the list.", "Gus took a spare place.", "Fay took a spare place."]
    expect fay.send(Server.activity.list(id)).map(it => it.text)[1..] == ["Fay took a spare place."]
    expect ann.send(Server.periods.one(id)).overview.mine == anns
  })
}

test "a spare place clears that holiday's refusals, and counts against someone on other lists" {
  play(() => {
    (sue, fay, bo) = (first_supervisor(), invited("Fay"), invited("Bo"))
    copy_in(sue, "Summer", 2026, refused: [fay])
    summer = list_period(sue, "Summer", "2027-08-02")
    christmas = list_period(sue, "Christmas", "2027-12-24")
    ask_for(christmas, [fay, bo])
    wait_for_closing()
    confirm_list(sue, summer)
    shown = list_of(sue, christmas)
    expect summary(sue, christmas) == "Fay granted, Bo waiting"
    expect fay.send(Server.periods.one(summer)).overview.my_refusals == 1

    take_one(fay, summer)
    expect fay.send(Server.periods.one(summer)).overview.my_refusals == 0
    expect sue.send(Server.lists.confirm(Seen.of(shown))) fails e
      and e.message.contains("has changed since it was shown")
    expect summary(sue, christmas) == "Bo granted, Fay waiting"
    expect fay.open_tab("/periods/{christmas}")
      .is_visible("You have 1 other holiday granted in 2027 (Summer).")
  })
}

test "a spare place only clears the refusals of earlier dates, and only while it's held" {
  play(() => {
    (sue, ann, bo) = (first_supervisor(), invited("Ann"), invited("Bo"))
    copy_in(sue, "Summer", 2026, refused: [ann, bo])
    july = list_period(sue, "Summer", "2027-07-05")
    august = list_period(sue, "Summer", "2027-08-02")
    next_id = list_period(sue, "Summer", "2028-08-02")
    ask_for(july, [bo])
    bo.send(Server.requests.withdraw(july))
    for id in [august, next_id] { ask_for(id, [ann, bo]) }
    wait_for_closing()
    for id in [july, august] { confirm_list(sue, id) }
    expect priorities(sue, next_id) == "Bo 2026 2027, Ann"

    take_one(bo, july)
    expect priorities(sue, next_id) == "Bo 2027, Ann"
    sue.send(giving_up(july, bo))
    expect priorities(sue, next_id) == "Bo 2026 2027, Ann"
  })
}

test "when two people take the last spare place at once, one is away and the other is told" {
  play(() => {
    Spares { id, ann, fay, gus, .. } = spare_christmas(1)
    (people, names) = ([copy fay, copy gus], ["Fay", "Gus"])
    simulate(only: [], () => {
      replies = tasks.map_index(2, i => people[i].post_call(Server.places.take_spare(id)))
      expect replies.count(reply => reply.status() == 200) == 1
      (winner, loser) = if replies[0].status() == 200 { (0, 1) } else { (1, 0) }
      expect ann.send(Server.periods.one(id)).overview.away == ["Ann", names[winner]]
      expect replies[loser].contains(has_gone)
      expect people[loser].send(Server.records.mine()).holidays.is_empty()
    })
  })
}

test "someone who takes a spare place twice over has one" {
  play(() => {
    Spares { id, sue, fay, .. } = spare_christmas(2)
    simulate(only: [], () => {
      replies = tasks.map_index(2, _ => fay.post_call(Server.places.take_spare(id)))
      expect replies.count(reply => reply.status() == 200) == 1
      expect spares_taken(sue, id) == "Fay granted"
      expect fay.send(Server.periods.one(id)).overview.spare_count == 1
    })
  })
}

test "a place can't be taken before its list is confirmed, or while it's on offer" {
  play(() => {
    (sue, ann, bo, fay) = (first_supervisor(), invited("Ann"), invited("Bo"), invited("Fay"))
    id = list_period(sue, "Easter", "2027-03-26")
    empty_id = list_period(sue, "Christmas", "2027-12-24")
    ask_for(id, [ann, bo])
    expect refusal_of_spare(fay, empty_id) == "Christmas 2027 hasn't been confirmed yet."
    wait_for_closing()
    expect refusal_of_spare(fay, empty_id) == "Christmas 2027 hasn't been confirmed yet."

    confirm_list(sue, id)
    wait_until("2027-03-25T00:00:00")
    ann.send(giving_up(id, ann))
    expect refusal_of_spare(fay, id) == "That place has gone. Easter 2027 has none spare."
    expect refusal_of_spare(bo, id) == "You're already on the list for Easter 2027."
    expect summary(sue, id) == "Ann returned, Bo offered"
  })
}

test "a spare place isn't for someone who is away, for a visitor, or to take for someone else" {
  play(() => {
    Spares { id, sue, ann, fay, .. } = spare_christmas(1)
    expect refusal_of_spare(ann, id) == "You already have a place for Christmas 2027."
    expect anonymous().post_call(Server.places.take_spare(id)).status() == 401
    for_fay = `{"id": "` + id + `", "person_id": "` + id_of(fay) + `"}`
    expect sue.with_header("idempotency-key", "k1")
        .post("/_calls/places/take_spare", for_fay)
        .status()
      == 400
    expect spares_taken(sue, id) == "" and sue.send(Server.activity.list(id)).size == 1
  })
}

const had_one =
  "You've already had a place, an offer or a turn for Christmas 2027, so you can't take one."

test "a returned place is only spare once nobody is waiting, and not for those who gave it up" {
  play(() => {
    (sue, team) = (first_supervisor(), ["Ann", "Bo", "Fay"].map(name => invited(name)))
    id = list_period(sue, "Christmas", "2027-12-24")
    ask_for(id, team[..2])
    wait_for_closing()
    confirm_list(sue, id)
    wait_until("2027-10-10T09:00:00")
    (ann, bo, fay) = (signed_in("ann"), signed_in("bo"), signed_in("fay"))
    ann.send(giving_up(id, ann))
    expect refusal_of_spare(fay, id) == has_gone
    expect fay.send(Server.periods.one(id)).overview.away == ["Bo"]

    bo.send(giving_up(id, bo, :promoted))
    expect refusal_of_spare(ann, id) == had_one and refusal_of_spare(bo, id) == had_one
    take_one(fay, id)
    expect ann.send(Server.periods.one(id)).overview.away == ["Fay"]
  })
}

test "giving back your own spare place earns no priority and loses none, and it's spare again" {
  play(() => {
    Spares { id, sue, ann, fay, gus } = spare_christmas(1)
    copy_in(sue, "Christmas", 2026, refused: [fay])
    next_id = list_period(sue, "Christmas", "2028-12-24", closing_day: "2028-03-02")
    ask_for(next_id, [ann, gus, fay])

    for person in [fay, gus] {
      take_one(person, id)
      expect ann.send(giving_up(id, person)) fails e and e.kind is :forbidden
      person.send(giving_up(id, person))
      expect refusal_of_spare(person, id) == had_one
      expect person.send(giving_up(id, person)) fails e and e.message.contains("already been")
    }

    expect priorities(sue, next_id) == "Fay 2026, Ann, Gus" and granted_this_year(sue, "Fay") == 0
    expect spares_taken(sue, id) == "Fay returned, Gus returned"
    overview = ann.send(Server.periods.one(id)).overview
    expect overview.away == ["Ann"] and overview.spare_count == 1
  })
}

test "someone whose spare place a supervisor gives back is told who did it, and not refused" {
  play(() => {
    Spares { id, sue, fay, gus, .. } = spare_christmas(1)
    take_one(fay, id)
    wait(1m)
    since = checkpoint()
    sue.send(giving_up(id, fay))
    expect subjects(since, "fay") == ["Christmas 2027: your place has been given back"]
    expect last_as_reply(since.outgoing_calls("MAIL fay@example.com")).body.lines()[0]
      == "Sue gave back your place."
    expect fay.open_tab("/record").texts(css(".badge, .marks .status"))
      == ["Nothing to carry over", "Spare place given back by Sue"]
    expect fay.open_tab("/periods/{id}").texts(css(".verdict, .outlook")) == [
      "Sue gave back your spare place",
      "This counts as neither granted nor refused, and your earlier refusals still stand.",
    ]
    expect refusal_of_spare(fay, id) == had_one
    take_one(gus, id)
    expect spares_taken(sue, id) == "Fay taken_back, Gus granted"
  })
}

test "a spare place that someone else gives back earns no priority, and earlier refusals stand" {
  play(() => {
    sue = supervisor_named_sue()
    (ann, bo, gus, hal) = (invited("Ann"), invited("Bo"), invited("Gus"), invited("Hal"))
    copy_in(sue, "Christmas", 2026, refused: [bo])
    id = list_period(sue, "Christmas", "2027-12-24", places: 3)
    wait_for_closing()
    confirm_list(sue, id)
    for person in [bo, gus, hal] { take_one(person, id) }
    for person in [bo, gus] { sue.send(giving_up(id, person)) }
    hal_id = id_of(hal)
    sue.send(Server.people.remove(hal_id))
    sue.send(Server.people.bring_back(hal_id))

    // An earlier release saved just this.
    expect spares_taken(sue, id) == "Bo taken_back, Gus taken_back, Hal taken_back"
    next_id = list_period(sue, "Christmas", "2028-12-24", closing_day: "2028-03-02")
    ask_for(next_id, [ann, gus, signed_in("hal"), bo])
    expect priorities(sue, next_id) == "Bo 2026, Ann, Gus, Hal"
  })
}

test "losing a spare place is no refusal for someone who was set aside, but losing their own is" {
  play(() => {
    (sue, ann) = (supervisor_named_sue(), invited("Ann"))
    easter = list_period(sue, "Easter", "2027-03-26")
    christmas = list_period(sue, "Christmas", "2027-12-24")
    id = make_season(sue, [easter, christmas])
    choose(ann, id, [easter, christmas])
    wait_for_closing()
    confirm_season(sue, id)
    take_one(ann, christmas)
    for period_id in [easter, christmas] { sue.send(giving_up(period_id, ann)) }
    expect ann.send(Server.records.mine()).holidays.map(it => "{it.holiday.name} {it.refusals}")
      == ["Easter 1", "Christmas 0"]
    expect sue.open_tab("/seasons/{id}").texts(css(".chosen li"))
      == ["Easter Refused, place taken back", "Christmas Spare place taken back"]
  })
}

test "someone who leaves gives up their spare place, unless its period has begun" {
  play(() => {
    Spares { id, sue, fay, gus, .. } = spare_christmas(2)
    for person in [fay, gus] { take_one(person, id) }
    gus_id = id_of(gus)
    sue.send(Server.people.remove(id_of(fay)))
    expect sue.send(Server.periods.one(id)).overview.spare_count == 1

    wait_until("2027-12-24T00:00:00")
    office = first_supervisor()
    expect office.send(Server.places.give_up(id, gus_id, Seen.of(Status.granted))) fails e
      and e.message.contains("has begun")
    office.send(Server.people.remove(gus_id))
    expect spares_taken(office, id) == "Fay taken_back, Gus granted"
  })
}

// ## Through the page

test "both screens say how many places are spare, and someone takes one and gives it back" {
  play(() => {
    Spares { id, ann, fay, gus, .. } = spare_christmas(2)
    address: Text = each("/", "/periods/{id}")
    (tab, anns, parts) =
      (fay.open_tab(address), ann.open_tab(address), css(".demand, .spare, .verdict"))
    expect tab.texts(css(".spare")) == ["2 spare places"] and anns.is_visible("2 spare places")
    expect not anns.is_visible("Take a place: Christmas 2027")
    tab.click("Take a place: Christmas 2027")
    tab.click("Not now")
    take_one(gus, id)
    wait(5s)
    expect tab.texts(css(".spare")) == ["1 spare place"]

    tab.click("Take a place: Christmas 2027")
    tab.set_network(each(:ok, :lost_reply(1)))
    tab.click("Take it")
    wait(45s)
    expect tab.texts(parts).sorted()
      == ["1 asked for 3 places", "A spare place is yours", "No spare places"]
    expect tab.texts(css(".seat")) == ["1", "You", "✓"] and tab.count(css(".seat.free")) == 0
    expect anns.texts(css(".seat, .spare")) == ["You", "✓", "✓", "No spare places"]

    tab.click("Give back: Christmas 2027")
    expect tab.has_text(css("dialog"), "for someone else to take. This can't be undone.")
    tab.click("Give it back")
    expect tab.texts(parts).sorted()
      == ["1 asked for 3 places", "1 spare place", "You gave back your spare place"]
    expect tab.count(css(".period button, .position button")) == 0
    tab.visit("/record")
    expect tab.texts(css(".badge, .marks .status"))
      == ["Nothing to carry over", "Gave back a spare place"]
  })
}

test "someone who is still deciding when the last spare place goes is told that it has gone" {
  play(() => {
    Spares { id, sue, fay, gus, .. } = spare_christmas(1)
    tab = fay.open_tab(each("/", "/periods/{id}"))
    tab.click("Take a place: Christmas 2027")
    take_one(gus, id)
    wait(each(0s, 10s))
    tab.click("Take it")
    expect tab.has_text(css("body"), has_gone)
    expect tab.is_visible("No spare places") and not tab.is_visible("Take a place: Christmas 2027")
    expect spares_taken(sue, id) == "Gus granted"
  })
}

test "a spare place can be taken in the last hour with nothing to accept, but not once it has begun" {
  play(() => {
    id = spare_christmas(2).id
    wait_until("2027-12-23T23:00:00")
    (fay, gus) = (signed_in("fay"), signed_in("gus"))
    tab = fay.open_tab("/")
    tab.click("Take a place: Christmas 2027")
    tab.click("Take it")
    expect tab.texts(css("a.pin-mine")) == ["Christmas"] and not tab.is_visible("For you to answer")
    tab.visit("/periods/{id}")
    expect tab.texts(css(".position h2, .outlook, .away .name"))
      == ["You took a spare place", "Having Christmas clears your refusals of it.", "Ann", "Fay"]
    tab.close()

    wait_until("2027-12-24T00:00:00")
    expect not gus.open_tab(each("/", "/periods/{id}")).screen().contains("spare")
    expect not gus.open_tab("/").is_visible("Take a place: Christmas 2027")
    expect refusal_of_spare(gus, id) == "Christmas 2027 has begun, so its places can't change."
  })
}

test "no place is shown as spare before its list is confirmed" {
  play(() => {
    Winter { ann, .. } = winter()
    if each(false, true) { wait_for_closing() }
    tab = ann.open_tab("/")
    expect tab.count(css(".spare")) == 0 and not tab.is_visible("Take a place: Christmas 2027")
  })
}

test "someone whose request was set aside takes that spare place, and keeps their higher choice" {
  play(() => {
    Winter { sue, ann, thanksgiving, christmas, .. } = winter()
    id = make_season(sue, [thanksgiving, christmas])
    choose(ann, id, [christmas, thanksgiving])
    wait_for_closing()
    confirm_season(sue, id)
    tab = ann.open_tab("/seasons/{id}")
    expect tab.texts(css(".verdict")) == ["It's yours", "Set aside for a higher choice"]

    tab.click("Take a place: Thanksgiving 2027")
    tab.click("Take it")
    expect tab.texts(css(".verdict")) == ["It's yours", "A spare place is yours"]
    expect choices(ann, id) == "Christmas, Thanksgiving"
    tab.visit("/periods/{thanksgiving}")
    expect tab.texts(css(".position h2, .demand, .reasons small")) == [
      "You took a spare place",
      "1 asked for 1 place, 1 set aside",
      "You were granted Christmas 2027, which you put higher. That's the limit of 1, so this was set aside.",
    ]

    tab.visit("/record")
    expect tab.texts(css(".record h2, .marks a, .marks span"))
      == ["Thanksgiving", "2027", "Took a spare place", "Christmas", "2027", "Granted"]
  })
}

test "a supervisor's list has those who took a spare place last, and in the order that they did" {
  play(() => {
    Spares { id, sue, fay, gus, .. } = spare_christmas(2)
    for person in [gus, fay] { take_one(person, id) }
    if each(false, true) {
      kill()
      start([])
    }

    (office, parts) = (sue.open_tab("/periods/{id}"), css("tbody :is(.rank, .name, .status)"))
    expect office.texts(parts).chunks(3).map(row => row.join(" "))
      == ["1 Ann Granted", "– Gus Took a spare place", "– Fay Took a spare place"]

    office.click("Give back for Gus")
    expect office.has_text(css("dialog"), "for someone else to take. They'll be told")
    office.click("Give it back")
    take_one(sue, id)
    wait(5s)
    office.click("Give back for Sue")
    expect not office.has_text(css("dialog"), "refusal")
    office.click("Give it back")
    expect office.texts(parts).chunks(3).map(row => row.join(" "))[1..] == [
      "– Gus Spare place taken back",
      "– Fay Took a spare place",
      "– Sue Gave back a spare place",
    ]
    expect office.texts(css(".activity p"))[1..] == [
      "Gus took a spare place.",
      "Fay took a spare place.",
      "Sue gave back Gus's place.",
      "Sue took a spare place.",
      "Sue gave their place back.",
    ]
  })
}

test "a season's screen counts the spare places that were taken, even by someone who never asked" {
  play(() => {
    Winter { sue, ann, bo, thanksgiving, christmas, new_year } = winter()
    easter = list_period(sue, "Easter", "2028-04-14")
    id = make_season(sue, [thanksgiving, christmas, new_year, easter])
    choose(ann, id, [christmas, thanksgiving])
    choose(bo, id, [christmas])
    wait_for_closing()
    confirm_season(sue, id)
    office = sue.open_tab("/seasons/{id}")
    expect office.texts(css(".gaps dd"))
      == ["Bo", "1 for Thanksgiving 2027, 1 for New Year 2028, 1 for Easter 2028"]

    take_one(ann, thanksgiving)
    take_one(bo, new_year)
    take_one(invited("Fay"), easter)
    wait(5s)
    expect office.texts(css(".gaps dd")) == ["Nobody who asked", "None"]
    expect office.texts(css(".chosen li"))
      == ["Christmas Granted", "Thanksgiving Took a spare place", "Christmas Refused"]
    expect office.texts(css(".season-list h2, .season-list .name")).join(" ")
      == "Thanksgiving 2027 Ann Christmas 2027 Ann Bo New Year 2028 Bo Easter 2028 Fay"
  })
}
