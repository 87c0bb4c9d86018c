import server/scenarios { TestClient, anonymous, checkpoint, wait }
import ./account { first_supervisor, mailed_code, signed_in }
import ./earlier_years
import ./main { play }
import ./people { id_of, invited }
import ./records
import ./reset
import ./roles { Role }

with scenarios

// Returns the code in the link that they're mailed.
fn invite(sender: TestClient, name: Str, role: Role = :staff) -> Text {
  since = checkpoint()
  sender.send(Server.people.invite(name, "{name}@example.com", role))
  mailed_code(name, since)
}

fn lets_in(code: Str) -> Bool {
  anonymous().send(Server.reset.set_password(code, "a-password")) catch e {
    expect e.code == "bad-link"
    return false
  }

  true
}

// Asks for a password reset, once the last mail is too old to hold that up.
fn is_mailed_a_reset(name: Str) -> Bool {
  wait(11m)
  since = checkpoint()
  anonymous().send(Server.reset.send_link("{name}@example.com"))
  wait(1m)
  not since.outgoing_calls("MAIL {name}@example.com").is_empty()
}

fn id_named(name: Str) -> Text {
  everyone = first_supervisor().send(Server.people.list())
  everyone.first_where(it => it.name == name)?.id else panic("they've been invited")
}

test "removing a supervisor ends their invitations for good, and nobody else's" {
  play(() => {
    (sue, tom) = (first_supervisor(), invited("Tom", :supervisor))
    expect lets_in(invite(tom, "bo"))
    (homes, cys, dis) = (invite(tom, "home", :supervisor), invite(tom, "cy"), invite(sue, "di"))
    sue.send(Server.earlier_years.add("Christmas", 2026, [], [id_named("cy")]))
    tom_id = id_of(tom)
    sue.send(Server.people.remove(tom_id))
    expect not lets_in(homes) and not lets_in(cys)
    expect not is_mailed_a_reset("home") and not is_mailed_a_reset("cy")
    expect lets_in(dis) and signed_in("bo").send(Server.account.me()).name == "bo"

    sue.send(Server.people.bring_back(tom_id))
    expect not lets_in(homes) and not lets_in(cys)
    expect not is_mailed_a_reset("home") and not is_mailed_a_reset("cy")

    expect lets_in(invite(sue, "cy"))
    expect signed_in("cy")
        .send(Server.records.mine()).holidays
        .map(it => "{it.holiday.name} {it.refusals}")
      == ["Christmas 1"]
  })
}

test "making a supervisor staff ends the invitations that they were the last to send" {
  play(() => {
    (sue, tom) = (first_supervisor(), invited("Tom", :supervisor))
    (cys, dis) = (invite(tom, "cy"), invite(tom, "di"))
    newer = invite(sue, "di")
    sue.send(Server.people.set_role(id_of(tom), :staff))
    expect not lets_in(cys) and not lets_in(dis) and lets_in(newer)
  })
}
