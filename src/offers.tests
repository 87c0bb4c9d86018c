// Scenes of the places that come at short notice.
import calls { Seen }
import tasks
import test_tabs { css }
import server/scenarios { wait }
import ./activity
import ./main { play }
import ./people
import ./periods
import ./places
import ./records
import ./sample_books { Easter, TwoYears, easter_at, two_years_of }
import ./scenes {
  confirm_list, copy_in, giving_up, granted_this_year, id_of, list_period, priorities, summary,
  wait_for_closing, wait_until,
}

with scenarios, test_tabs

// Ann and Bo were both refused Carnival 2026. She gives back March 3 to 5 at 23:58 on the eve.
fn late_return() -> TwoYears {
  book = two_years_of("Carnival", "03-03")
  TwoYears { id, sue, ann, bo, .. } = book
  copy_in(sue, "Carnival", 2026, refused: [ann, bo])
  wait_for_closing()
  confirm_list(sue, id)
  wait_until("2027-03-02T23:58:00")
  ann.send(giving_up(id, ann))
  book
}

test "a place that comes on the eve costs no refusals if it's never accepted" {
  play(() => {
    TwoYears { id, next_id, sue, ann, .. } = late_return()
    for moment in ["2027-03-02T23:59:00", "2027-03-04T12:00:00", "2027-03-06T00:00:00"] {
      wait_until(moment)
      expect priorities(sue, next_id) == "Bo 2026 2027, Ann 2026"
      expect ann.send(Server.periods.one(id)).overview.away.is_empty()
    }
  })
}

test "whoever has an offer is asked to accept it, and has the holiday once they do" {
  play(() => {
    TwoYears { id, next_id, sue, bo, .. } = late_return()
    wait_until("2027-03-04T12:00:00")
    (tab, office) = (bo.open_tab(each("/", "/periods/{id}")), sue.open_tab("/periods/{id}"))
    expect tab.is_visible("A place came free. Accept it by the end of Fri Mar 5 (UTC)")
    expect not tab.is_visible("Give up offer: Carnival 2027")
    expect office.texts(css("tbody .status")) == ["Gave it back", "Offered, not accepted"]
    expect office.count(css(".away, .seat.free")) == 0
      and not office.is_visible("Accept: Carnival 2027")
    expect sue.send(Server.places.accept(id)) fails e
      and e.message == "You have no offer to accept."

    tab.click("Accept: Carnival 2027")
    tab.click("Not now")
    expect granted_this_year(sue, "Bo") == 0
    tab.click("Accept: Carnival 2027")
    tab.click("Accept it")
    wait(5s)
    expect tab.is_visible("A place came free, and it's yours")
    expect office.texts(css(".away .name")) == ["Bo"] and granted_this_year(sue, "Bo") == 1
    expect office.texts(css(".activity p"))[2..]
      == ["A place was offered to Bo.", "Bo accepted the offer."]
    expect priorities(sue, next_id) == "Ann 2026, Bo"
  })
}

test "an offer can be accepted until the last day is over" {
  play(() => {
    TwoYears { id, bo, .. } = late_return()
    if each(true, false) {
      wait_until("2027-03-05T23:59:59")
      bo.send(Server.places.accept(id))
    } else {
      wait_until("2027-03-06T00:00:00")
      expect bo.send(Server.places.accept(id)) fails e and e.message.contains("too late to accept")
      tab = bo.open_tab("/periods/{id}")
      expect tab.texts(css(".verdict, .outlook")) == [
        "You were offered a place, and didn't accept",
        "This refusal moves you up the list the next time you ask for Carnival.",
      ]
      expect not tab.is_visible("Accept: Carnival 2027")
    }
  })
}

test "a place is an offer from exactly 48 hours before, however it comes" {
  (moment, bos) = each(("2027-03-23T23:59:59", "promoted"), ("2027-03-24T00:00:00", "offered"))
  play(() => {
    Easter { id, sue, ann, .. } = easter_at(moment)
    match each(0..3) {
      0 => ann.send(giving_up(id, ann))
      1 => sue.send(Server.people.remove(id_of(ann)))
      else => sue.send(Server.places.add_one(id, Seen.of(1)))
    }

    expect summary(sue, id).ends_with("Bo {bos}, Cy waiting")
  })
}

test "an offer that's given up keeps its refusal, and is offered to the next person" {
  play(() => {
    Easter { id, sue, ann, bo, .. } = easter_at("2027-03-24T00:00:00")
    ann.send(giving_up(id, ann))
    tab = bo.open_tab("/")
    expect tab.texts(css("a.pin-asked")) == ["Easter"]
    tab.click("Give up offer: Easter 2027")
    tab.click("Give it up")
    expect summary(sue, id) == "Ann returned, Bo stood_down, Cy offered"
    expect bo.send(Server.records.mine()).holidays.map(it => it.refusals) == [1]
    expect bo.send(Server.activity.list(id)).map(it => it.text)[1..]
      == ["A place was offered to Bo.", "Bo gave up their offer."]
  })
}

test "an offer is at the top of the first screen until it's answered or over" {
  play(() => {
    Easter { id, sue, ann, bo, cy } = easter_at("2027-03-24T00:00:00")
    _ = list_period(sue, "Yule", "2027-12-24", closing_day: "2027-10-01")
    ann.send(giving_up(id, ann))
    sue.send(Server.places.add_one(id, Seen.of(1)))
    (tab, parts) = (bo.open_tab("/"), css("h2, h3, .year li:first-child small"))
    expect tab.texts(parts)
      == ["For you to answer", "Easter 2027", "Mar", "Open for requests", "Yule 2027"]

    tab.click("Accept: Easter 2027")
    tab.click("Accept it")
    expect tab.texts(parts) == ["Mar", "Open for requests", "Yule 2027", "Decided", "Easter 2027"]
    tab.close()

    wait_until("2027-03-28T23:00:00")
    expect cy.open_tab("/").texts(parts)[0] == "For you to answer"
    wait(1h)
    expect not cy.open_tab("/").is_visible("For you to answer")
  })
}

test "a place that's added beside an offer is another offer" {
  play(() => {
    Easter { id, sue, ann, cy, .. } = easter_at("2027-03-24T00:00:00")
    ann.send(giving_up(id, ann))
    sue.send(Server.places.add_one(id, Seen.of(1)))
    expect summary(sue, id) == "Ann returned, Bo offered, Cy offered"
    cy.send(Server.places.accept(id))
    expect summary(sue, id) == "Ann returned, Bo offered, Cy promoted"
  })
}

test "when an offer is accepted as a supervisor gives it up, only one of them succeeds" {
  play(() => {
    Easter { id, sue, ann, bo, .. } = easter_at("2027-03-24T00:00:00")
    ann.send(giving_up(id, ann))
    (people, answers) =
      ([copy bo, copy sue], [Server.places.accept(id), giving_up(id, bo, :offered)])
    simulate(only: [], () => {
      replies = tasks.map_index(2, i => people[i].post_call(answers[i]))
      expect replies.count(reply => reply.status() == 200) == 1
      expect summary(sue, id)
        == if replies[0].status() == 200 {
          "Ann returned, Bo promoted, Cy waiting"
        } else {
          "Ann returned, Bo struck_off, Cy offered"
        }
    })
  })
}
