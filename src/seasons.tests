import calls
import test_tabs { css }
import server/scenarios { TestClient, becomes_true, checkpoint, last_as_reply, wait }
import ../share/plan { Plan }
import ./main { play }
import ./periods
import ./planning
import ./requests
import ./sample_books { Winter, winter }
import ./scenes {
  ask_for, cancel_period, choices, choose, confirm_list, confirm_season, copy_in, day, list_of,
  list_period, make_season, pick, plan_from, results, subjects, summary, wait_for_closing,
  wait_until,
}

with scenarios, test_tabs

fn refusal(supervisor: TestClient, period_ids: List<Text>) -> Text {
  _ = make_season(supervisor, period_ids) catch e { return e.message }
  "accepted"
}

test "a season that breaks a rule is refused, and nothing is saved or mailed" {
  play(() => {
    Winter { sue, ann, thanksgiving, christmas, new_year, .. } = winter()
    next_christmas = list_period(sue, "Christmas", "2028-12-24")
    easter = list_period(sue, "Easter", "2028-04-14")
    _ = make_season(sue, [new_year, easter])
    wait(1m)

    since = checkpoint()
    expect make_season(ann, [thanksgiving, christmas]) fails e and e.kind is :forbidden
    expect refusal(sue, []) == "Choose at least two holidays."
    expect refusal(sue, [christmas]) == "Choose at least two holidays."
    expect refusal(sue, [christmas, christmas]) == "A season can only have one Christmas."
    expect refusal(sue, [christmas, next_christmas]) == "A season can only have one Christmas."
    expect refusal(sue, [christmas, new_year]) == "New Year 2028 is already in Winter."
    expect refusal(sue, [christmas, "nothing"]).contains("isn't listed")
    expect subjects(since, "bo").is_empty()
    expect refusal(sue, [thanksgiving, christmas]) == "accepted"
  })
}

test "a limit of 0 is refused" {
  play(() => {
    Winter { sue, thanksgiving, christmas, .. } = winter()
    with_limit = [0, 1].map(limit => {
      body = "\{\"period_ids\":[\"{thanksgiving}\",\"{christmas}\"],\"name\":\"Winter\",\"limit\":{limit}}"
      sue.post("/_calls/seasons/add", body).status()
    })

    expect with_limit == [400, 200]
  })
}

test "a period can't join a season from its closing time on" {
  play(() => {
    Winter { sue, christmas, .. } = winter()
    later = list_period(sue, "Halloween", "2027-10-31", closing_day: "2027-04-01")
    wait_until("2027-03-02T12:00:00")
    expect refusal(sue, [later, christmas]) == "Requests for Christmas 2027 have closed."
  })
}

fn move(supervisor: TestClient, id: Str, plan: Plan) -> Text {
  _ = supervisor.send(
    Server.planning.update(id, Edit.of(list_of(supervisor, id).plan, plan))
  ) catch e {
    return e.message
  }

  "accepted"
}

test "no period of a season begins before all have closed, however that would come about" {
  play(() => {
    Winter { sue, thanksgiving, christmas, .. } = winter()
    too_late = "Thanksgiving 2027 would begin before Christmas 2027 has closed."
    closing_in_december = plan_from("2027-12-24", closing_day: "2027-12-01")
    expect move(sue, christmas, closing_in_december) == "accepted"
    expect refusal(sue, [thanksgiving, christmas]).starts_with(too_late)

    closing_in_november = plan_from("2027-12-24", closing_day: "2027-11-24")
    expect move(sue, christmas, closing_in_november) == "accepted"
    id = make_season(sue, [thanksgiving, christmas])
    at_midnight = Plan {
      ..closing_in_november,
      closing_day: day("2027-11-25"),
      closing_time: time.TimeOfDay.of(0, 0, 0) else panic("that's a time"),
    }

    expect move(sue, christmas, closing_in_december).starts_with(too_late)
    expect move(sue, christmas, at_midnight).starts_with(too_late)
    expect move(sue, thanksgiving, plan_from("2027-11-24")).starts_with(too_late)
    expect list_of(sue, christmas).plan == closing_in_november

    sue.send(Server.seasons.dissolve(id))
    expect move(sue, christmas, closing_in_december) == "accepted"
  })
}

test "the team hears when a season is made, given a new limit or dissolved, and requests stay" {
  play(() => {
    Winter { sue, ann, bo, thanksgiving, christmas, .. } = winter()
    ask_for(christmas, [ann, bo])
    wait(1m)
    since = checkpoint()
    id = make_season(sue, [christmas, thanksgiving])
    wait(1m)
    expect last_as_reply(since.outgoing_calls("MAIL ann@example.com")).body.lines() == [
      "These are decided as one: Thanksgiving 2027, Christmas 2027.",
      "Confirming them grants each person at most 1.",
      "If you ask for several, put them in order at the link before the first of them closes. Any that you've already asked for start in date order.",
      "",
      "https://app.example/seasons/{id}",
    ]

    expect ann.send(Server.seasons.set_limit(id, Edit.of(1, 2))) fails e and e.kind is :forbidden
    expect ann.send(Server.seasons.dissolve(id)) fails e and e.kind is :forbidden
    expect sue.send(Server.seasons.set_limit(id, Edit.of(1, 1))) == 1
    expect sue.send(Server.seasons.set_limit(id, Edit.of(1, 2))) == 2
    expect sue.send(Server.seasons.set_limit(id, Edit.of(1, 3))) fails e
      and e.code == "changed_elsewhere"
    wait(1m)
    expect last_as_reply(since.outgoing_calls("MAIL ann@example.com")).body.contains("at most 2.")

    sue.send(Server.seasons.dissolve(id))
    expect subjects(since, "ann")
      == ["Winter: put your choices in order", "Winter: the limit has changed", "Winter: dissolved"]
    expect subjects(since, "admin").is_empty()
    expect summary(sue, christmas) == "Ann granted, Bo waiting"
  })
}

test "a canceled period leaves its season, and a season with one left dissolves" {
  play(() => {
    Winter { sue, thanksgiving, christmas, new_year, .. } = winter()
    easter = list_period(sue, "Easter", "2028-04-14")
    id = make_season(sue, [thanksgiving, christmas, new_year])
    wait(1m)
    since = checkpoint()
    cancel_period(sue, thanksgiving)
    expect subjects(since, "ann") == ["Thanksgiving 2027: canceled"]
    expect refusal(sue, [new_year, easter]) == "New Year 2028 is already in Winter."

    cancel_period(sue, christmas)
    expect subjects(since, "ann")[1..].sorted() == ["Christmas 2027: canceled", "Winter: dissolved"]
    expect sue.send(Server.seasons.dissolve(id)) fails e and e.kind is :not_found
    expect refusal(sue, [new_year, easter]) == "accepted"
  })
}

// ## The result as things stand

test "the result follows people's choices, and reordering doesn't change who asked first" {
  play(() => {
    Winter { sue, ann, bo, thanksgiving, christmas, .. } = winter()
    for id in [christmas, thanksgiving] { ask_for(id, [ann, bo]) }
    id = make_season(sue, [christmas, thanksgiving])
    expect results(ann, id) == "Thanksgiving granted, Christmas set aside after Thanksgiving 2027"
    expect results(bo, id) == "Thanksgiving waiting, Christmas granted"

    for person in [bo, ann] {
      person.send(Server.requests.reorder(id, [christmas, thanksgiving]))
    }

    expect results(ann, id) == "Christmas granted, Thanksgiving set aside after Christmas 2027"
    expect results(bo, id) == "Christmas waiting, Thanksgiving granted"
    expect summary(sue, christmas) == "Ann granted, Bo waiting"
    expect summary(sue, thanksgiving) == "Bo granted"

    overview = bo.send(Server.periods.one(thanksgiving)).overview
    expect (overview.asked, overview.ranked) == (2, 1) and overview.away.is_empty()
    expect ann.send(Server.periods.list()).map(it => it.overview.mine?.status)
      == [none, some(:granted), none]
  })
}

test "a higher choice counts as a holiday granted whatever its year, and a lower one never does" {
  play(() => {
    Winter { sue, ann, bo, christmas, new_year, .. } = winter()
    id = make_season(sue, [christmas, new_year], limit: 2)
    for person in [ann, bo] { choose(person, id, [christmas, new_year]) }
    expect results(ann, id) == "Christmas granted, New Year waiting after Christmas 2027"
    expect results(bo, id) == "Christmas waiting, New Year granted"
    reasons = ann.send(Server.periods.one(new_year)).overview.mine?.reasons
    expect reasons?.by_grants.ahead == 1 and reasons?.by_request_order.behind == 0

    copy_in(sue, "New Year", 2027, refused: [ann])
    expect results(ann, id) == "Christmas granted, New Year granted after Christmas 2027"
    _ = sue.send(Server.seasons.set_limit(id, Edit.of(2, 1)))
    expect results(ann, id) == "Christmas granted, New Year set aside after Christmas 2027"
    expect results(bo, id) == "Christmas waiting, New Year granted"
  })
}

test "a list can't be confirmed alone until its season is dissolved" {
  play(() => {
    Winter { sue, ann, bo, thanksgiving, christmas, .. } = winter()
    id = make_season(sue, [christmas, thanksgiving])
    for person in [ann, bo] { choose(person, id, [thanksgiving, christmas]) }
    wait_for_closing()
    expect confirm_list(sue, christmas) fails e
      and e.message == "Christmas 2027 is part of Winter, which is confirmed as one."
    expect sue.send(Server.periods.one(christmas)).stage is :closed

    sue.send(Server.seasons.dissolve(id))
    confirm_list(sue, christmas)
    expect summary(sue, christmas) == "Ann granted, Bo waiting"
  })
}

// ## Through the page

test "someone reorders by keyboard or by taps, and sees their result follow" {
  play(() => {
    Winter { sue, ann, bo, thanksgiving, christmas, new_year } = winter()
    for id in [christmas, thanksgiving] { ask_for(id, [ann, bo]) }
    id = make_season(sue, [christmas, thanksgiving, new_year])
    tab = ann.open_tab("/")
    expect tab.texts(css(".season-link"))
      == ["Your 1st choice in Winter", "Your 2nd choice in Winter", "Part of Winter"]
    expect tab.texts(css("a.pin-asked")) == ["Thanksgiving", "Christmas"]
    tab.click("Order your choices in Winter")
    expect tab.texts(css(choice_parts)) == [
      "1", "Thanksgiving 2027", "You'd get it as things stand",
      "2", "Christmas 2027", "Set aside as things stand",
      "New Year 2028", "You haven't asked",
    ]

    tab.click("Ask for New Year 2028")
    tab.press_in("Move Christmas 2027", "space")
    tab.press("arrowup")
    tab.press("space")
    expect tab.is_focused("Move Christmas 2027")
    expect tab.texts(css(choice_parts)) == [
      "1", "Christmas 2027", "You'd get it as things stand",
      "2", "Thanksgiving 2027", "Set aside as things stand",
      "3", "New Year 2028", "Set aside as things stand",
    ]

    tab.click("Move New Year 2028")
    tab.click("Christmas 2027")
    expect choices(ann, id) == "New Year, Christmas, Thanksgiving"
    tab.click("Withdraw from Thanksgiving 2027")
    tab.click("Withdraw my request")
    expect choices(ann, id) == "New Year, Christmas"
  })
}

test "a move that comes too late goes back, and the order can then only be read" {
  play(() => {
    Winter { sue, ann, thanksgiving, christmas, .. } = winter()
    id = make_season(sue, [christmas, thanksgiving])
    choose(ann, id, [thanksgiving, christmas])
    wait_until("2027-03-02T11:59:57")
    tab = ann.open_tab("/seasons/{id}")
    tab.press_in("Move Christmas 2027", "space")
    tab.press("arrowup")
    tab.set_network(:offline)
    tab.press("space")
    expect tab.texts(css(".choice h3")) == ["Christmas 2027", "Thanksgiving 2027"]
    wait(4s)
    tab.set_network(:ok)
    expect becomes_true(20s, () => tab.has_text(css("body"), "too late to reorder"))
    wait(1m)
    expect tab.texts(css(".choice h3")) == ["Thanksgiving 2027", "Christmas 2027"]
    expect not tab.is_visible("Move Christmas 2027")
  })
}

test "the reasons say which choice it was, and name the higher ones that counted or set it aside" {
  play(() => {
    Winter { sue, ann, bo, christmas, new_year, .. } = winter()
    id = make_season(sue, [christmas, new_year], limit: 2)
    for person in [ann, bo] { choose(person, id, [christmas, new_year]) }
    (tab, parts) =
      (ann.open_tab("/periods/{new_year}"), css(".position h2, .reasons p, .reasons small"))
    expect tab.texts(parts) == [
      "You're 2nd of 2",
      "This is your 2nd choice of 2 in Winter.",
      "You'd be granted Christmas 2027, which you put higher. That counts here as 1 more holiday granted.",
      "You have no refusals of New Year to carry over.",
      "That makes no difference here.",
      "You have no other holidays granted in 2028, plus 1 higher choice.",
      "Of those level with you on refusals, 1 person with fewer is ahead of you.",
    ]

    tab.close()
    copy_in(sue, "New Year", 2027, refused: [ann])
    _ = sue.send(Server.seasons.set_limit(id, Edit.of(2, 1)))
    wait_for_closing()
    confirm_season(sue, id)
    later = ann.open_tab("/periods/{new_year}")
    expect later.texts(parts) == [
      "Your request is set aside",
      "This was your 2nd choice of 2 in Winter.",
      "You were granted Christmas 2027, which you put higher. That's the limit of 1, so this is set aside.",
    ]
    expect later.texts(css(".verdict, .demand"))
      == ["Set aside for a higher choice", "2 asked for 1 place, 1 set aside"]
    expect later.count(css(".position button")) == 0
    expect ann.send(Server.periods.one(new_year)).overview.my_refusals == 1
    expect bo.open_tab("/periods/{new_year}").texts(parts)[..3] == [
      "You're 1st of 1",
      "This was your 2nd choice of 2 in Winter.",
      "No higher choice counts against it.",
    ]
  })
}

const choice_parts = ".choice .rank, .choice h3, .choice .verdict"

test "a supervisor makes a season, changes its limit and dissolves it, and staff have no buttons" {
  play(() => {
    Winter { sue, ann, christmas, .. } = winter()
    (office, tab) = (sue.open_tab("/"), ann.open_tab("/"))
    expect not tab.is_visible("Make a season")
    office.click("Make a season")
    office.type("Name", " Midwinter ")
    pick(office, "Holidays to decide as one", "Christmas 2027 (Fri Dec 24 – Sun Dec 26)")
    office.click("Make it")
    expect office.is_visible("Choose at least two holidays.")
    pick(office, "Holidays to decide as one", "New Year 2028 (Sat Jan 1 – Mon Jan 3)")
    office.type("Most that one person is granted", "0")
    office.click("Make it")
    expect sue.send(Server.periods.one(christmas)).season is none

    office.type("Most that one person is granted", "1")
    office.click("Make it")
    expect office.texts(css("h1")) == ["Midwinter"] and office.has_text(css(".terms"), "at most 1.")
    office.click("Change the limit")
    office.type("Most that one person is granted", "2")
    office.click("Save")
    wait(5s)
    expect tab.texts(css(".season p")) == [
      "Christmas and New Year are decided as one. Confirming them grants each person at most 2.",
    ]
    tab.click("Midwinter")
    expect not tab.is_visible("Change the limit")

    office.click("Dissolve this season")
    office.click("Dissolve it")
    expect office.address() == "/" and office.count(css(".season, .season-link")) == 0
    wait(5s)
    expect tab.is_visible("There's no such season. It may have been dissolved.")
  })
}

test "the largest limit there is can still be shown and lowered" {
  play(() => {
    Winter { sue, ann, thanksgiving, christmas, .. } = winter()
    id = make_season(sue, [thanksgiving, christmas], limit: Int.max_value())
    choose(ann, id, [thanksgiving, christmas])
    expect ann.open_tab("/").texts(css(".verdict"))[..2]
      == ["You'd get it as things stand", "You'd get it as things stand"]
    office = sue.open_tab("/seasons/{id}")
    office.click("Change the limit")
    office.type("Most that one person is granted", "1")
    office.click("Save")
    expect office.has_text(css(".terms"), "at most 1.")
  })
}
