import calls { Edit }
import test_tabs { css }
import server/scenarios { anonymous, checkpoint }
import ./account
import ./main { play }
import ./people
import ./reset
import ./scenes {
  ask_for, copy_in, first_supervisor, id_of, invited, list_period, mailed_code, signed_in,
}

test "a supervisor invites another, demotes them, removes them and brings them back"
    with scenarios, test_tabs {
  play(() => {
    (office, since) = (first_supervisor().open_tab("/people"), checkpoint())
    office.click("Invite someone")
    office.type("Their name", "Ann")
    office.type("Their email", "ann@example.com")
    office.type("Their role", "Supervisor")
    office.click("Invite")
    anonymous().send(Server.reset.set_password(mailed_code("ann", since), "a-password"))

    ann = signed_in("ann")
    expect ann.send(Server.people.list()).size == 2
    office.click("Change ann@example.com")
    office.click("Make staff")
    expect ann.send(Server.people.list()) fails e and e.kind is :forbidden

    office.click("Change ann@example.com")
    office.click("Remove from the team")
    office.click("Remove")
    expect ann.send(Server.account.me()) fails e and e.kind is :signed_out

    office.click("Change ann@example.com")
    office.click("Bring back")
    expect signed_in("ann").send(Server.account.me()).name == "Ann"
  })
}

test "staff can't invite, promote or remove anyone" with scenarios {
  play(() => {
    (ann, bo) = (invited("Ann"), invited("Bo"))
    expect ann.send(Server.people.invite("Cy", "cy@example.com", :staff)) fails e
      and e.kind is :forbidden
    expect ann.send(Server.people.set_role(id_of(ann), :supervisor)) fails e
      and e.kind is :forbidden
    expect ann.send(Server.people.remove(id_of(bo))) fails e and e.kind is :forbidden
  })
}

test "a supervisor can remove another, even the first, but not themselves" with scenarios {
  play(() => {
    (ann, first) = (invited("Ann", :supervisor), first_supervisor())
    ann.send(Server.people.remove(id_of(first)))
    expect first.send(Server.people.list()) fails e and e.kind is :signed_out
    expect ann.send(Server.people.remove(id_of(ann))) fails e and e.kind is :forbidden
  })
}

test "someone who was invited by mistake can't get in once they're removed" with scenarios {
  play(() => {
    (supervisor, since) = (first_supervisor(), checkpoint())
    supervisor.send(Server.people.invite("Ann", "ann@example.com", :staff))
    code = mailed_code("ann", since)
    supervisor.send(Server.people.remove(supervisor.send(Server.people.list())[1].id))
    expect anonymous().send(Server.reset.set_password(code, "a-password")) fails _
  })
}

table ChosenName | typed: Str        | reads_as: Str {
  ann            | "Ann Lee"         | "Ann Lee"
  shouted        | "ANN LEE"         | "Ann Lee"
  spaced         | " Ann  Lee"       | "Ann Lee"
  hidden         | "Ann\u{200b} Lee" | "Ann Lee"
  bo             | "Bo Lee"          | "Bo Lee"
  cy             | "Cy Lee"          | "Cy Lee"
}

test "wherever a supervisor is shown several people, namesakes have their addresses" (
  a: ChosenName,
  b: ChosenName,
  c: ChosenName,
) with scenarios, test_tabs {
  set_time_limit(2m)
  play(() => {
    (sue, chosen, team) = (first_supervisor(), [a, b, c], List.filled_by(3, i => invited("p{i}")))
    for i, name in chosen {
      _ = team[i].send(Server.account.rename(Edit.of("p{i}", name.typed)))
    }

    id = list_period(sue, "Christmas", "2027-12-24")
    ask_for(id, team)
    copy_in(sue, "Christmas", 2026, refused: team)

    for path in ["/periods/{id}", "/book", "/book/earlier-years"] {
      tab = sue.open_tab(path)
      for i, name in chosen {
        has_namesake = chosen.count(other => other.reads_as == name.reads_as) > 1
        expect tab.has_text(css("tbody"), "(p{i}@example.com)") == has_namesake
      }

      tab.close()
    }
  })
}
