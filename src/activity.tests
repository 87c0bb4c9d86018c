import calls { Seen }
import test_tabs { css }
import server/scenarios
import ./main { play }
import ./places
import ./sample_books { Carnival, confirmed_carnival }
import ./scenes { giving_up }

test "a supervisor sees all that has happened to a list, and staff see what concerns them"
    with scenarios, test_tabs {
  play(() => {
    Carnival { id, sue, ann, cy, di, .. } = confirmed_carnival()
    cy.send(giving_up(id, cy, :waiting))
    sue.send(Server.places.add_one(id, Seen.of(2)))
    sue.send(giving_up(id, ann))
    di.send(giving_up(id, di, :promoted))

    expect sue.open_tab("/periods/{id}").texts(css(".activity p")) == [
      "Supervisor confirmed the list.",
      "Cy left the waiting list.",
      "Supervisor added a place.",
      "A place went to Di.",
      "Supervisor gave back Ann's place.",
      "Di gave their place back.",
    ]
    expect ann.open_tab("/periods/{id}").texts(css(".activity p")) == [
      "Supervisor confirmed the list.",
      "Supervisor added a place.",
      "Supervisor gave back Ann's place.",
    ]
  })
}

test "someone whom a supervisor takes off the waiting list can see who did it" with scenarios {
  play(() => {
    Carnival { id, sue, cy, .. } = confirmed_carnival()
    sue.send(giving_up(id, cy, :waiting))
    expect cy.send(Server.activity.list(id)).last()?.text
      == "Supervisor took Cy off the waiting list."
  })
}
