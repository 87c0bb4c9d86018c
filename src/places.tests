import calls { Edit }
import tasks
import test_tabs { css }
import server/scenarios { wait }
import ./account
import ./main { play }
import ./people
import ./periods
import ./requests
import ./sample_books { Carnival, Easter, TwoYears, confirmed_carnival, easter_at, two_years_of }
import ./scenes {
  ask_for, confirm_list, first_supervisor, giving_up, granted_this_year, id_of, named_lines,
  priorities, signed_in, summary, wait_for_closing, wait_until,
}

with scenarios, test_tabs

test "returned leave goes to the next person ranked, who sees it arrive" {
  play(() => {
    Carnival { id, sue, ann, cy, di, .. } = confirmed_carnival()
    (anns, cys, dis) =
      (ann.open_tab("/"), cy.open_tab("/periods/{id}"), di.open_tab("/periods/{id}"))
    anns.click("Give back: Carnival 2027")
    anns.set_network(each(:ok, :lost_reply(1)))
    anns.click("Give it back")
    wait(45s)
    expect summary(sue, id) == "Ann returned, Bo granted, Cy promoted, Di waiting"
    expect anns.is_visible("You gave it back") and not anns.is_visible("Give back: Carnival 2027")
    expect cys.is_visible("A place came free, and it's yours")
    expect dis.is_visible("You're 1st on the waiting list")
    expect dis.texts(css(".away .name")) == ["Bo", "Cy"]
      and dis.texts(css(".seat")) == ["2", "3", "You"]
  })
}

test "next year, only someone who never had a place to use is owed a turn" {
  play(() => {
    Carnival { id, next_id, sue, ann, cy, .. } = confirmed_carnival()
    cy.send(giving_up(id, cy, :waiting))
    ann.send(giving_up(id, ann))
    expect summary(sue, id) == "Ann returned, Bo granted, Cy stood_down, Di promoted"
    expect named_lines(sue, next_id).map(((name, line)) => "{name} {line.refused_in.size}")
      == ["Cy 1", "Ann 0", "Bo 0", "Di 0"]
  })
}

test "two places that are returned at once go to two people" {
  play(() => {
    Carnival { id, sue, ann, bo, .. } = confirmed_carnival()
    (people, returns) = ([copy ann, copy bo], [giving_up(id, ann), giving_up(id, bo)])
    _ = simulate(only: [], () => tasks.map_index(2, i => people[i].post_call(returns[i])))
    expect summary(sue, id) == "Ann returned, Bo returned, Cy promoted, Di promoted"
  })
}

test "a place is passed on once, even if the server crashes or its disk fails" {
  set_time_limit(2m)
  play(() => {
    Carnival { id, sue, ann, .. } = confirmed_carnival()
    (same_call, returning) = (ann.with_header("idempotency-key", "k1"), giving_up(id, ann))
    _ = simulate(() => same_call.post_call(returning))
    same_call.send(returning)
    expect ann.send(returning) fails e and e.message == "That has already been given up."
    expect summary(sue, id) == "Ann returned, Bo granted, Cy promoted, Di waiting"
  })
}

test "a screen that's behind can't lose someone a place that they haven't seen" {
  play(() => {
    Carnival { id, sue, ann, bo, cy, .. } = confirmed_carnival()
    expect bo.send(Server.requests.withdraw(id)) fails e
      and e.message.contains("has been confirmed")
    ann.send(giving_up(id, ann))
    expect cy.send(giving_up(id, cy, :waiting)) fails e and e.message.contains("just come free")
    expect summary(sue, id) == "Ann returned, Bo granted, Cy promoted, Di waiting"
  })
}

test "a supervisor can give back a place for someone and add another, and staff can't" {
  play(() => {
    Carnival { id, sue, ann, cy, .. } = confirmed_carnival()
    expect cy.send(giving_up(id, ann)) fails e and e.kind is :forbidden
    expect cy.send(Server.places.add_one(id, Seen.of(2))) fails e and e.kind is :forbidden

    office = sue.open_tab("/periods/{id}")
    office.click("Add a place")
    office.click("Add it")
    expect sue.send(Server.places.add_one(id, Seen.of(2))) fails e
      and e.message.contains("just added")
    office.click("Give back for Ann")
    expect office.has_text(
      css("dialog"),
      "It counts as a refusal. They'll be told that you did this",
    )
    office.click("Give it back")
    expect office.texts(css("tbody .status"))
      == ["Refused, place taken back", "Granted", "Granted later", "Granted later"]
    expect office.is_visible("4 asked for 3 places") and not office.is_visible("Add a place")
    expect sue.send(Server.places.add_one(id, Seen.of(3))) fails e
      and e.message.contains("Nobody is waiting")
  })
}

test "places only move between the confirmation and the first day" {
  play(() => {
    Carnival { id, next_id, sue, ann, di, .. } = confirmed_carnival()
    expect ann.send(giving_up(next_id, ann)) fails e and e.message.contains("hasn't been confirmed")
    wait(60h)
    expect not ann.open_tab("/").is_visible("Give back: Carnival 2027")
    expect di.open_tab("/").is_visible("You missed out")
    expect ann.send(giving_up(id, ann)) fails e and e.message.contains("has begun")
    expect sue.send(Server.places.add_one(id, Seen.of(2))) fails e
      and e.message.contains("has begun")
  })
}

test "someone who leaves is passed over, gives up their place, and drops out of open lists" {
  play(() => {
    Carnival { id, next_id, sue, ann, bo, cy, .. } = confirmed_carnival()
    for leaver in [cy, ann] { sue.send(Server.people.remove(id_of(leaver))) }
    expect summary(sue, next_id) == "Bo granted, Di waiting"

    // Bo's holiday has begun, so it stays on their record.
    wait(60h)
    sue.send(Server.people.remove(id_of(bo)))
    expect summary(sue, id) == "Ann taken_back, Bo granted, Cy struck_off, Di promoted"
  })
}

test "a place that arrives while someone is deciding to stop waiting isn't lost" {
  play(() => {
    Carnival { id, sue, ann, cy, .. } = confirmed_carnival()
    tab = cy.open_tab("/periods/{id}")
    tab.click("Stop waiting: Carnival 2027")
    ann.send(giving_up(id, ann))
    wait(each(0s, 10s))
    tab.click("Give it up")
    expect summary(sue, id) == "Ann returned, Bo granted, Cy promoted, Di waiting"
    expect tab.is_visible("A place came free, and it's yours")
  })
}

test "when someone stops waiting, those behind them move up" {
  play(() => {
    Carnival { id, cy, di, .. } = confirmed_carnival()
    cy.send(giving_up(id, cy, :waiting))
    expect di.open_tab("/periods/{id}").is_visible("You're 1st on the waiting list")
  })
}

test "a supervisor can tell whose place they're giving back when two people have one name" {
  play(() => {
    Carnival { id, sue, bo, .. } = confirmed_carnival()
    _ = bo.send(Server.account.rename(Edit.of("Bo", "Ann")))
    office = sue.open_tab("/periods/{id}")
    office.click("Give back for Ann (bo@example.com)")
    office.click("Give it back")
    expect bo.send(Server.periods.one(id)).overview.mine?.status == :taken_back
  })
}

test "answering no gives up nothing" {
  play(() => {
    Carnival { id, next_id, sue, ann, cy, .. } = confirmed_carnival()
    (anns, cys, office) = (ann.open_tab("/"), cy.open_tab("/"), sue.open_tab("/periods/{next_id}"))
    anns.click("Give back: Carnival 2027")
    anns.click("Keep it")
    anns.click("Withdraw from Carnival 2028")
    anns.click("Keep it")
    cys.click("Stop waiting: Carnival 2027")
    cys.click("Keep waiting")
    office.click("Cancel this holiday")
    office.click("Keep it")
    expect summary(sue, id) == "Ann granted, Bo granted, Cy waiting, Di waiting"
    expect summary(sue, next_id) == "Cy granted, Di waiting, Ann waiting, Bo waiting"
  })
}

// ## Places that someone else takes away

// Ann has the place for 2027, with Bo and then Sue waiting. All three have asked for 2028.
fn confirmed_christmas() -> TwoYears {
  book = two_years_of("Christmas", "12-24")
  for id in [book.id, book.next_id] { ask_for(id, [book.sue]) }
  wait_for_closing()
  confirm_list(book.sue, book.id)
  book
}

test "those whom a supervisor takes off a list are owed the holiday, and told who did it" {
  play(() => {
    TwoYears { id, next_id, sue, ann, bo } = confirmed_christmas()
    sue.send(giving_up(id, bo, :waiting))
    sue.send(giving_up(id, ann))
    expect priorities(sue, next_id) == "Ann 2027, Bo 2027, Sue"
    expect ["Ann", "Bo", "Sue"].map(name => granted_this_year(sue, name))
      == [some(0), some(0), some(1)]
    expect ann.open_tab("/periods/{id}").texts(css(".verdict, .outlook")) == [
      "Sue gave back your place",
      "This refusal moves you up the list the next time you ask for Christmas.",
    ]
    expect bo.open_tab("/").is_visible("Sue took you off the list")
  })
}

test "a supervisor is asked before giving up a turn or an offer, and each stays a refusal" {
  play(() => {
    Easter { id, sue, ann, bo, cy } = easter_at("2027-03-25T09:00:00")
    ann.send(giving_up(id, ann))
    (office, question) = (sue.open_tab("/periods/{id}"), css("dialog :is(h2, p, button)"))
    office.click("Stop waiting for Cy")
    expect office.texts(question) == [
      "Give up Cy's turn on the waiting list for Easter 2027?",
      "It still counts as a refusal. They'll be told that you did this, and it can't be undone.",
      "Keep waiting",
      "Give it up",
    ]
    office.click("Give it up")
    office.click("Give up offer for Bo")
    expect office.texts(question) == [
      "Give up Bo's offer for Easter 2027?",
      "It's offered to the next person waiting, if there is one, and still counts as a refusal. They'll be told that you did this, and it can't be undone.",
      "Keep it",
      "Give it up",
    ]
    office.click("Give it up")

    expect office.texts(css("tbody .status"))
      == ["Gave it back", "Refused, taken off the list", "Refused, taken off the list"]
    expect office.texts(css(".spare")) == ["1 spare place"]
    for person in [bo, cy] {
      expect person.open_tab("/record").texts(css(".badge, .marks .status"))
        == ["1 refusal to carry over", "Refused, taken off by Sue"]
    }
  })
}

test "someone who gives their own place back isn't owed it" {
  play(() => {
    TwoYears { id, next_id, sue, ann, .. } = confirmed_christmas()
    ann.send(giving_up(id, ann))
    expect priorities(sue, next_id) == "Sue 2027, Ann, Bo"
  })
}

test "someone who is removed from the team and brought back is owed the place that they lost" {
  play(() => {
    TwoYears { id, ann, .. } = confirmed_christmas()
    ann_id = id_of(ann)
    wait_until("2027-04-10T09:00:00")
    sue = first_supervisor()
    sue.send(Server.people.remove(ann_id))
    sue.send(Server.people.bring_back(ann_id))
    expect sue.send(Server.periods.one(id)).overview.away == ["Bo"]
    expect signed_in("ann").open_tab("/record").texts(css(".badge, .marks .status"))
      == ["1 refusal to carry over", "Refused, given back by Sue"]
  })
}
