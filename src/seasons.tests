import calls { Seen }
import test_tabs
import server/scenarios { TestClient, checkpoint, last_as_reply, wait }
import ../share/plan { Plan }
import ./account { first_supervisor }
import ./earlier_years { copy_in }
import ./lists { confirm_list, list_of, summary, wait_for_closing }
import ./main { play }
import ./notices { subjects }
import ./people { invited }
import ./places { wait_until }
import ./planning { day, list_period, plan_from }
import ./periods
import ./requests { ask_for, choose }

with scenarios, test_tabs

// The three periods each have one place, and close together on March 2.
pub data Winter {
  sue: TestClient,
  ann: TestClient,
  bo: TestClient,
  thanksgiving: Text,
  christmas: Text,
  new_year: Text,
}

// They're listed out of date order, so that their ids can't stand in for it.
pub fn winter() -> Winter {
  (sue, ann, bo) = (first_supervisor(), invited("Ann"), invited("Bo"))
  christmas = list_period(sue, "Christmas", "2027-12-24")
  new_year = list_period(sue, "New Year", "2028-01-01")
  thanksgiving = list_period(sue, "Thanksgiving", "2027-11-25")
  Winter { sue, ann, bo, thanksgiving, christmas, new_year }
}

pub fn make_season(supervisor: TestClient, period_ids: List<Text>, limit: Limit = 1) -> Text {
  supervisor.send(Server.seasons.add(period_ids, "Winter", limit))
}

pub fn cancel_period(supervisor: TestClient, id: Str) {
  supervisor.send(Server.planning.cancel(id, Seen.of(list_of(supervisor, id).plan)))
}

fn refusal(supervisor: TestClient, period_ids: List<Text>) -> Text {
  _ = make_season(supervisor, period_ids) catch e { return e.message }
  "accepted"
}

test "a season that breaks a rule is refused, and nothing is saved or mailed" {
  play(() => {
    Winter { sue, ann, thanksgiving, christmas, new_year, .. } = winter()
    next_christmas = list_period(sue, "Christmas", "2028-12-24")
    easter = list_period(sue, "Easter", "2028-04-14")
    _ = make_season(sue, [new_year, easter])
    wait(1m)

    since = checkpoint()
    expect make_season(ann, [thanksgiving, christmas]) fails e and e.kind is :forbidden
    expect refusal(sue, []) == "Choose at least two holidays."
    expect refusal(sue, [christmas]) == "Choose at least two holidays."
    expect refusal(sue, [christmas, christmas]) == "A season can only have one Christmas."
    expect refusal(sue, [christmas, next_christmas]) == "A season can only have one Christmas."
    expect refusal(sue, [christmas, new_year]) == "New Year 2028 is already in Winter."
    expect refusal(sue, [christmas, "nothing"]).contains("isn't listed")
    expect subjects(since, "bo").is_empty()
    expect refusal(sue, [thanksgiving, christmas]) == "accepted"
  })
}

test "a limit of 0 is refused" {
  play(() => {
    Winter { sue, thanksgiving, christmas, .. } = winter()
    with_limit = [0, 1].map(limit => {
      body = "\{\"period_ids\":[\"{thanksgiving}\",\"{christmas}\"],\"name\":\"Winter\",\"limit\":{limit}}"
      sue.post("/_calls/seasons/add", body).status()
    })

    expect with_limit == [400, 200]
  })
}

test "a period can't join a season from its closing time on" {
  play(() => {
    Winter { sue, christmas, .. } = winter()
    later = sue.send(
      Server.planning.add("UTC", plan_from("2027-10-31", closing_day: "2027-04-01"), "Halloween")
    )
    wait_until("2027-03-02T12:00:00")
    expect refusal(sue, [later, christmas]) == "Requests for Christmas 2027 have closed."
  })
}

fn move(supervisor: TestClient, id: Str, plan: Plan) -> Text {
  _ = supervisor.send(
    Server.planning.update(id, Edit.of(list_of(supervisor, id).plan, plan))
  ) catch e {
    return e.message
  }

  "accepted"
}

test "no period of a season begins before all have closed, however that would come about" {
  play(() => {
    Winter { sue, thanksgiving, christmas, .. } = winter()
    too_late = "Thanksgiving 2027 would begin before Christmas 2027 has closed."
    closing_in_december = plan_from("2027-12-24", closing_day: "2027-12-01")
    expect move(sue, christmas, closing_in_december) == "accepted"
    expect refusal(sue, [thanksgiving, christmas]).starts_with(too_late)

    closing_in_november = plan_from("2027-12-24", closing_day: "2027-11-24")
    expect move(sue, christmas, closing_in_november) == "accepted"
    id = make_season(sue, [thanksgiving, christmas])
    at_midnight = Plan {
      ..closing_in_november,
      closing_day: day("2027-11-25"),
      closing_time: time.TimeOfDay.of(0, 0, 0) else panic("that's a time"),
    }

    expect move(sue, christmas, closing_in_december).starts_with(too_late)
    expect move(sue, christmas, at_midnight).starts_with(too_late)
    expect move(sue, thanksgiving, plan_from("2027-11-24")).starts_with(too_late)
    expect list_of(sue, christmas).plan == closing_in_november

    sue.send(Server.seasons.dissolve(id))
    expect move(sue, christmas, closing_in_december) == "accepted"
  })
}

test "the team hears when a season is made, given a new limit or dissolved, and requests stay" {
  play(() => {
    Winter { sue, ann, bo, thanksgiving, christmas, .. } = winter()
    ask_for(christmas, [ann, bo])
    wait(1m)
    since = checkpoint()
    id = make_season(sue, [christmas, thanksgiving])
    wait(1m)
    expect last_as_reply(since.outgoing_calls("MAIL ann@example.com")).body.lines() == [
      "These are decided as one: Thanksgiving 2027, Christmas 2027.",
      "Confirming them grants each person at most 1.",
      "If you ask for several, put them in order at the link before the first of them closes. Any that you've already asked for start in date order.",
      "",
      "https://app.example/seasons/{id}",
    ]

    expect ann.send(Server.seasons.set_limit(id, Edit.of(1, 2))) fails e and e.kind is :forbidden
    expect ann.send(Server.seasons.dissolve(id)) fails e and e.kind is :forbidden
    expect sue.send(Server.seasons.set_limit(id, Edit.of(1, 1))) == 1
    expect sue.send(Server.seasons.set_limit(id, Edit.of(1, 2))) == 2
    expect sue.send(Server.seasons.set_limit(id, Edit.of(1, 3))) fails e
      and e.code == "changed_elsewhere"
    wait(1m)
    expect last_as_reply(since.outgoing_calls("MAIL ann@example.com")).body.contains("at most 2.")

    sue.send(Server.seasons.dissolve(id))
    expect subjects(since, "ann")
      == ["Winter: put your choices in order", "Winter: the limit has changed", "Winter: dissolved"]
    expect subjects(since, "admin").is_empty()
    expect summary(sue, christmas) == "Ann granted, Bo waiting"
  })
}

test "a canceled period leaves its season, and a season with one left dissolves" {
  play(() => {
    Winter { sue, thanksgiving, christmas, new_year, .. } = winter()
    easter = list_period(sue, "Easter", "2028-04-14")
    id = make_season(sue, [thanksgiving, christmas, new_year])
    wait(1m)
    since = checkpoint()
    cancel_period(sue, thanksgiving)
    expect subjects(since, "ann") == ["Thanksgiving 2027: canceled"]
    expect refusal(sue, [new_year, easter]) == "New Year 2028 is already in Winter."

    cancel_period(sue, christmas)
    expect subjects(since, "ann")[1..].sorted() == ["Christmas 2027: canceled", "Winter: dissolved"]
    expect sue.send(Server.seasons.dissolve(id)) fails e and e.kind is :not_found
    expect refusal(sue, [new_year, easter]) == "accepted"
  })
}

// ## The result as things stand

// Gives what they're shown of each choice, as in "Christmas granted, New Year set aside after
// Christmas 2027".
pub fn results(person: TestClient, season_id: Str) -> Text {
  person.send(Server.periods.in_season(season_id))
    .filter(it => it.overview.choice is not none)
    .sorted_by(it => it.overview.choice?.number else 0)
    .map(it => {
      above = (it.overview.choice?.granted_above else []).map(title => " after {title}").join("")
      "{it.holiday} {it.overview.mine?.status.name else "set aside"}{above}"
    })
    .join(", ")
}

test "the result follows people's choices, and reordering doesn't change who asked first" {
  play(() => {
    Winter { sue, ann, bo, thanksgiving, christmas, .. } = winter()
    for id in [christmas, thanksgiving] { ask_for(id, [ann, bo]) }
    id = make_season(sue, [christmas, thanksgiving])
    expect results(ann, id) == "Thanksgiving granted, Christmas set aside after Thanksgiving 2027"
    expect results(bo, id) == "Thanksgiving waiting, Christmas granted"

    for person in [bo, ann] {
      person.send(Server.requests.reorder(id, [christmas, thanksgiving]))
    }

    expect results(ann, id) == "Christmas granted, Thanksgiving set aside after Christmas 2027"
    expect results(bo, id) == "Christmas waiting, Thanksgiving granted"
    expect summary(sue, christmas) == "Ann granted, Bo waiting"
    expect summary(sue, thanksgiving) == "Bo granted"

    overview = bo.send(Server.periods.one(thanksgiving)).overview
    expect (overview.asked, overview.ranked) == (2, 1) and overview.away.is_empty()
    expect ann.send(Server.periods.list()).map(it => it.overview.mine?.status)
      == [none, some(:granted), none]
  })
}

test "a higher choice counts as a holiday granted whatever its year, and a lower one never does" {
  play(() => {
    Winter { sue, ann, bo, christmas, new_year, .. } = winter()
    id = make_season(sue, [christmas, new_year], limit: 2)
    for person in [ann, bo] { choose(person, id, [christmas, new_year]) }
    expect results(ann, id) == "Christmas granted, New Year waiting after Christmas 2027"
    expect results(bo, id) == "Christmas waiting, New Year granted"
    reasons = ann.send(Server.periods.one(new_year)).overview.mine?.reasons
    expect reasons?.by_grants.ahead == 1 and reasons?.by_request_order.behind == 0

    copy_in(sue, "New Year", 2027, refused: [ann])
    expect results(ann, id) == "Christmas granted, New Year granted after Christmas 2027"
    _ = sue.send(Server.seasons.set_limit(id, Edit.of(2, 1)))
    expect results(ann, id) == "Christmas granted, New Year set aside after Christmas 2027"
    expect results(bo, id) == "Christmas waiting, New Year granted"
  })
}

test "a list can't be confirmed alone until its season is dissolved" {
  play(() => {
    Winter { sue, ann, bo, thanksgiving, christmas, .. } = winter()
    id = make_season(sue, [christmas, thanksgiving])
    for person in [ann, bo] { choose(person, id, [thanksgiving, christmas]) }
    wait_for_closing()
    expect confirm_list(sue, christmas) fails e
      and e.message == "Christmas 2027 is part of Winter, which is confirmed as one."
    expect sue.send(Server.periods.one(christmas)).stage is :closed

    sue.send(Server.seasons.dissolve(id))
    confirm_list(sue, christmas)
    expect summary(sue, christmas) == "Ann granted, Bo waiting"
  })
}
