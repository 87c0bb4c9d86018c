import calls { Edit }
import tasks
import test_tabs { css }
import server/scenarios { anonymous, wait }
import ./holidays
import ./main { play }
import ./people
import ./periods
import ./planning
import ./sample_books { Winter, winter }
import ./scenes {
  ask_for, cancel_period, choices, choose, copy_in, first_supervisor, id_of, invited, list_of,
  list_period, make_season, plan_from, results, summary, wait_until,
}
import ./seasons

with scenarios, test_tabs

test "someone asks and withdraws, and a colleague's count follows" {
  play(() => {
    _ = list_period(first_supervisor(), "Christmas", "2027-12-24", places: 2)
    (ann, bo) = (invited("Ann").open_tab("/"), invited("Bo").open_tab("/"))
    bo.click("Ask for Christmas 2027")
    ann.click("Ask for Christmas 2027")
    wait(5s)
    expect bo.texts(css(".demand")) == ["2 asked for 2 places"]
    ann.click("Withdraw from Christmas 2027")
    ann.click("Withdraw my request")
    expect ann.texts(css(".demand")) == ["1 asked for 2 places"]
    expect ann.is_visible("Ask for Christmas 2027")
      and bo.is_visible("Withdraw from Christmas 2027")
  })
}

test "a request counts once, whatever the network does" {
  play(() => {
    (id, ann) = (list_period(first_supervisor(), "Christmas", "2027-12-24"), invited("Ann"))
    tab = ann.open_tab("/")
    tab.set_network(each(:lost_request(1), :lost_reply(1), :repeat(5s)))
    tab.click("Ask for Christmas 2027")
    wait(45s)
    expect tab.texts(css(".demand")) == ["1 asked for 1 place"]
    ask_for(id, [copy ann])
    expect ann.send(Server.periods.one(id)).overview.asked == 1
  })
}

test "nobody's request is lost when several ask at once" {
  play(() => {
    id = list_period(first_supervisor(), "Christmas", "2027-12-24")
    team = ["Ann", "Bo", "Cy", "Di"].map(name => invited(name))
    asking = Server.requests.ask(id, Seen.of(plan_from("2027-12-24")))
    _ = tasks.map_index(team.size, i => team[i].post_call(asking))
    expect team[0].send(Server.periods.one(id)).overview.asked == 4
  })
}

test "a request that's sent as someone is removed from the team doesn't stay" {
  play(() => {
    (sue, ann) = (first_supervisor(), invited("Ann"))
    id = list_period(sue, "Christmas", "2027-12-24")
    asking = Server.requests.ask(id, Seen.of(plan_from("2027-12-24")))
    removing = Server.people.remove(id_of(ann))
    simulate(only: [], () => {
      _ = tasks.map_index(2, i => if i == 0 {
        sue.post_call(removing)
      } else {
        ann.post_call(asking)
      })

      expect sue.send(Server.periods.one(id)).overview.asked == 0
    })
  })
}

test "once requests close nobody can ask, but they can still withdraw" {
  play(() => {
    id = list_period(first_supervisor(), "Christmas", "2027-12-24")
    (ann, bo) = (invited("Ann"), invited("Bo"))
    wait(26h + 58m)
    ask_for(id, [copy ann])
    wait(2m)
    expect not bo.open_tab("/").is_visible("Ask for Christmas 2027")
    expect ask_for(id, [bo]) fails e and e.message == "Requests for Christmas 2027 have closed."
    ann.send(Server.requests.withdraw(id))
    expect ann.send(Server.periods.one(id)).overview.asked == 0
  })
}

test "a visitor can't look or ask" {
  play(() => {
    id = list_period(first_supervisor(), "Christmas", "2027-12-24")
    asking = Server.requests.ask(id, Seen.of(plan_from("2027-12-24")))
    expect anonymous().send(asking) fails e and e.kind is :signed_out
    expect anonymous().send(Server.periods.list()) fails e and e.kind is :signed_out
  })
}

test "someone can't take a holiday whose list is late, and then withdraw to keep their priority" {
  play(() => {
    (sue, ann, bo) = (first_supervisor(), invited("Ann"), invited("Bo"))
    copy_in(sue, "Carnival", 2026, refused: [ann, bo])
    id = list_period(sue, "Carnival", "2027-03-04")
    ask_for(id, [ann, bo])
    wait(200h)
    expect ann.send(Server.requests.withdraw(id)) fails e and e.message.contains("has begun")
    expect not ann.open_tab("/").is_visible("Withdraw from Carnival 2027")

    // Nor does her leaving put Bo first for a holiday that he spent at work.
    sue.send(Server.people.remove(id_of(ann)))
    expect summary(sue, id) == "Ann granted, Bo waiting"
  })
}

test "someone who left after a period began gets no place if it's moved to later dates" {
  play(() => {
    (sue, ann) = (first_supervisor(), invited("Ann"))
    id = list_period(sue, "Carnival", "2027-03-04")
    ask_for(id, [ann, invited("Bo")])
    wait(72h)
    sue.send(Server.people.remove(id_of(ann)))
    moving = Edit.of(plan_from("2027-03-04"), plan_from("2027-04-04"))
    _ = sue.send(Server.planning.update(id, moving))
    expect summary(sue, id) == "Bo granted"
  })
}

// ## Choices in a season

test "earlier requests start in date order and then by name, and a new one goes last" {
  play(() => {
    Winter { sue, ann, thanksgiving, christmas, new_year, .. } = winter()
    advent = list_period(sue, "advent's end", "2027-12-24")
    for id in [new_year, christmas, advent] { ask_for(id, [ann]) }
    id = make_season(sue, [new_year, christmas, advent, thanksgiving])
    expect choices(ann, id) == "advent's end, Christmas, New Year"

    ask_for(thanksgiving, [ann])
    ask_for(advent, [ann])  // She has asked already.
    expect choices(ann, id) == "advent's end, Christmas, New Year, Thanksgiving"
    ann.send(Server.requests.withdraw(christmas))
    expect choices(ann, id) == "advent's end, New Year, Thanksgiving"
    ask_for(christmas, [ann])
    expect choices(ann, id) == "advent's end, New Year, Thanksgiving, Christmas"
  })
}

test "moving, renaming or canceling a holiday reorders nobody, and a new season starts afresh" {
  play(() => {
    Winter { sue, ann, bo, thanksgiving, christmas, new_year } = winter()
    yule = list_period(sue, "Yule", "2027-12-24")
    for id in [thanksgiving, christmas, yule, new_year] { ask_for(id, [ann, bo]) }
    id = make_season(sue, [thanksgiving, christmas, yule, new_year])
    choose(bo, id, [new_year, yule, thanksgiving, christmas])

    yule_id = sue.send(Server.holidays.list()).first_where(it => it.name == "Yule")?.id else ""
    _ = sue.send(Server.holidays.rename(yule_id, Edit.of("Yule", "Advent")))
    moving = Edit.of(list_of(sue, thanksgiving).plan, plan_from("2027-12-28"))
    _ = sue.send(Server.planning.update(thanksgiving, moving))
    cancel_period(sue, new_year)
    expect choices(ann, id) == "Thanksgiving, Christmas, Advent"
    expect choices(bo, id) == "Advent, Thanksgiving, Christmas"

    sue.send(Server.seasons.dissolve(id))
    expect choices(bo, make_season(sue, [thanksgiving, christmas, yule]))
      == "Advent, Christmas, Thanksgiving"
  })
}

test "an order has to be your own, have each request once, and come before the first closing" {
  play(() => {
    Winter { sue, ann, thanksgiving, christmas, .. } = winter()
    easter = list_period(sue, "Easter", "2028-04-14", closing_day: "2027-04-01")
    id = make_season(sue, [thanksgiving, christmas, easter])
    choose(ann, id, [thanksgiving, christmas])
    expect sue.send(Server.requests.reorder(id, [christmas, thanksgiving])) fails e
      and e.message.contains("each of your requests once")

    wrong_orders: List<List<Text>> = [
      [christmas],
      [christmas, christmas],
      [christmas, thanksgiving, christmas],
      [christmas, easter],
    ]
    for order in wrong_orders {
      expect ann.send(Server.requests.reorder(id, order)) fails e
        and e.message.contains("each of your requests once")
    }

    expect choices(ann, id) == "Thanksgiving, Christmas" and choices(sue, id) == ""
    wait_until("2027-03-02T11:59:59")
    ann.send(Server.requests.reorder(id, [christmas, thanksgiving]))
    wait_until("2027-03-02T12:00:00")
    expect ann.send(Server.requests.reorder(id, [thanksgiving, christmas])) fails e
      and e.message.contains("too late to reorder")

    ask_for(easter, [ann])
    expect choices(ann, id) == "Christmas, Thanksgiving, Easter"
  })
}

test "reordering opens again when the period that had closed is reopened" {
  play(() => {
    (sue, ann) = (first_supervisor(), invited("Ann"))
    thanksgiving = list_period(sue, "Thanksgiving", "2027-11-25")
    christmas = list_period(sue, "Christmas", "2027-12-24", closing_day: "2027-04-01")
    id = make_season(sue, [thanksgiving, christmas])
    choose(ann, id, [thanksgiving, christmas])
    wait_until("2027-03-02T12:00:00")
    reordering = Server.requests.reorder(id, [christmas, thanksgiving])
    expect ann.send(reordering) fails e and e.message.contains("too late to reorder")

    reopened = plan_from("2027-11-25", closing_day: "2027-04-01")
    _ = sue.send(Server.planning.update(thanksgiving, Edit.of(plan_from("2027-11-25"), reopened)))
    ann.send(reordering)
    expect results(ann, id) == "Christmas granted, Thanksgiving set aside after Christmas 2027"
  })
}
