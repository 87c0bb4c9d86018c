import tasks
import test_tabs { css }
import server/password_reset
import server/saved_state
import server/scenarios {
  Checkpoint, TestClient, anonymous, checkpoint, kill, set_peer, start, wait,
}
import ./account
import ./earlier_years
import ./main { play, play_with }
import ./people
import ./records
import ./reset
import ./roles { Role }
import ./scenes { first_supervisor, id_of, invited, mailed_code, signed_in }

with scenarios

// Returns the code in the link that they're mailed.
fn invite(sender: TestClient, name: Str, role: Role = :staff) -> Text {
  since = checkpoint()
  sender.send(Server.people.invite(name, "{name}@example.com", role))
  mailed_code(name, since)
}

fn lets_in(code: Str) -> Bool {
  anonymous().send(Server.reset.set_password(code, "a-password")) catch e {
    expect e.code == "bad-link"
    return false
  }

  true
}

// Asks for a password reset, once the last mail is too old to hold that up.
fn is_mailed_a_reset(name: Str) -> Bool {
  wait(11m)
  since = checkpoint()
  anonymous().send(Server.reset.send_link("{name}@example.com"))
  wait(1m)
  not since.outgoing_calls("MAIL {name}@example.com").is_empty()
}

fn id_named(name: Str) -> Text {
  everyone = first_supervisor().send(Server.people.list())
  everyone.first_where(it => it.name == name)?.id else panic("they've been invited")
}

test "removing a supervisor ends their invitations for good, and nobody else's" {
  play(() => {
    (sue, tom) = (first_supervisor(), invited("Tom", :supervisor))
    expect lets_in(invite(tom, "bo"))
    (homes, cys, dis) = (invite(tom, "home", :supervisor), invite(tom, "cy"), invite(sue, "di"))
    sue.send(Server.earlier_years.add("Christmas", 2026, [], [id_named("cy")]))
    tom_id = id_of(tom)
    sue.send(Server.people.remove(tom_id))
    expect not lets_in(homes) and not lets_in(cys)
    expect not is_mailed_a_reset("home") and not is_mailed_a_reset("cy")
    expect lets_in(dis) and signed_in("bo").send(Server.account.me()).name == "bo"

    sue.send(Server.people.bring_back(tom_id))
    expect not lets_in(homes) and not lets_in(cys)
    expect not is_mailed_a_reset("home") and not is_mailed_a_reset("cy")

    expect lets_in(invite(sue, "cy"))
    expect signed_in("cy")
        .send(Server.records.mine()).holidays
        .map(it => "{it.holiday.name} {it.refusals}")
      == ["Christmas 1"]
  })
}

test "making a supervisor staff ends the invitations that they were the last to send" {
  play(() => {
    (sue, tom) = (first_supervisor(), invited("Tom", :supervisor))
    (cys, dis) = (invite(tom, "cy"), invite(tom, "di"))
    newer = invite(sue, "di")
    sue.send(Server.people.set_role(id_of(tom), :staff))
    expect not lets_in(cys) and not lets_in(dis) and lets_in(newer)
  })
}

test "People shows who needs a new invitation, and any supervisor sends it" with test_tabs {
  play(() => {
    (tom, una) = (invited("Tom", :supervisor), invited("Una", :supervisor))
    (_, _) = (invite(tom, "cy", :supervisor), invite(una, "di"))
    (office, badges) = (una.open_tab("/people"), css("tbody .badge"))
    expect office.texts(badges) == ["Invited", "Invited"]
    office.click("Change tom@example.com")
    office.click("Remove from the team")
    expect office.has_text(css("dialog"), "Invitations that they sent will stop working.")
    office.click("Remove")
    expect office.texts(badges) == ["Needs a new invitation", "Invited", "Left"]

    since = checkpoint()
    office.click("Change cy@example.com")
    office.click("Invite again")
    expect office.texts(badges) == ["Invited", "Invited", "Left"]
    expect lets_in(mailed_code("cy", since))
    expect signed_in("cy").send(Server.account.me()).is_supervisor
  })
}

test "an invitation ends even while the invited person is removed" {
  play(() => {
    (sue, tom, since) = (first_supervisor(), invited("Tom", :supervisor), checkpoint())
    set_peer("smtp", :down)
    tom.send(Server.people.invite("cy", "cy@example.com", :supervisor))
    for id in [id_named("cy"), id_of(tom)] { sue.send(Server.people.remove(id)) }
    sue.send(Server.people.bring_back(id_named("cy")))
    set_peer("smtp", :ok)
    expect not can_join("cy", since)
  })
}

fn main_on_older_book() -> u8 {
  save_older_book() catch _ { panic("the book couldn't be saved") }
  main.main()
}

// Invites Cy as an earlier release did, with no sender saved.
fn save_older_book() {
  with saved_state.Store = database.open(state.store_options) {
    rank = Role.supervisor.rank()
    members.add_admin_from_env_with(
      "ADMIN_EMAIL",
      "ADMIN_PASSWORD",
      database,
      rank,
      (draft, sue) => {
        cy = password_reset.invite(
          edit draft.tx,
          "cy@example.com",
          members.allowed_by_app(),
          database,
        )
        draft.state.names.put(sue.id, "Sue")
        draft.state.names.put(cy.id, "cy")
      },
    )

    if Env.get("REMOVED") is not none {
      database.change(rules.no_caller(), (_, tx) => {
        tom = members.add_account(edit tx, "tom@example.com", members.no_password(), database)
        members.set_role(edit tx, tom.id, rank, members.allowed_by_app(), database)
        members.disable(edit tx, tom.id, members.allowed_by_app(), database)
      })
    }

    database.close()
  }
}

test "an invitation with no saved sender ends when any supervisor is removed or made staff" {
  (role, is_removed) = (each(Role.all), each(true, false))
  play_with(main_on_older_book, () => {
    since = checkpoint()
    (sue, id) = (first_supervisor(), id_of(invited("Tom", role)))
    sue.send(if is_removed { Server.people.remove(id) } else { Server.people.set_role(id, :staff) })
    expect can_join("cy", since) == (role is :staff)
  })
}

test "so does one in a book whose supervisor was removed by an earlier release" {
  play_with(main_on_older_book, () => {
    since = checkpoint()
    expect is_mailed_a_reset("cy")
    code = mailed_code("cy", since)
    start(["REMOVED=1"])
    expect anonymous().send(Server.reset.set_password(code, "a-password")) fails e
      and e.message.contains("That invitation has ended")
    expect anonymous().send(Server.account.sign_in("cy@example.com", "a-password")) fails _
  })
}

test "a supervisor's invitation with no saved sender can be replaced by one as staff" {
  play_with(main_on_older_book, () => {
    sue = first_supervisor()
    sue.send(Server.people.set_role(id_named("cy"), :supervisor))
    wait(1m)
    expect lets_in(invite(sue, "cy", :staff))
  })
}

// Tries each link that they've been mailed, and then one from a password reset.
fn can_join(name: Str, since: Checkpoint) -> Bool {
  any_link_lets_in(name, since) or (is_mailed_a_reset(name) and any_link_lets_in(name, since))
}

fn any_link_lets_in(name: Str, since: Checkpoint) -> Bool {
  since.outgoing_calls("MAIL {name}@example.com")
    .any(mail => lets_in(mail.body.lines()[0].cut('#').1 else panic("it starts with a link")))
}

table Sender {
  tom
  una
}

table Guest {
  cy
  di
}

type Step =
  | invite(Sender, Guest, Role)
  | remove(Sender)
  | make_staff(Sender)
  | restore(Sender)
  | give_role(Guest, Role)
  | ask_for_reset(Guest)
  | restart

type Steps = List<Step> where 2 <= it.size <= 6

test "someone can join just if whoever invited them last has been a supervisor ever since" (
  steps: Steps,
  is_relay_down: Bool,
) {
  set_time_limit(2m)
  play(() => {
    sue = first_supervisor()
    sender_ids = Sender.all.map(it => id_of(invited(it.name, :supervisor)))
    since = checkpoint()
    if is_relay_down { set_peer("smtp", :down) }

    // Each guest's sender, for as long as their invitation should work.
    var sponsors = Map<Guest, Sender>(), in_office = Set.of(Sender.all)
    opening: List<Step> = [:invite(:tom, :cy, :supervisor), :invite(:una, :di, :staff)]
    for step in opening + steps {
      match step {
        :invite(sender, guest, role) => if in_office.has(sender) {
          signed_in(sender.name)
            .send(Server.people.invite(guest.name, "{guest.name}@example.com", role))
          sponsors[guest] = sender
        }
        :remove(sender) | :make_staff(sender) => {
          id = sender_ids[Int(sender)]
          sue.send(
            if step is :remove(_) {
              Server.people.remove(id)
            } else {
              Server.people.set_role(id, :staff)
            }
          )
          _ = in_office.swap_remove(sender)
          sponsors.retain((_, sponsor) => sponsor != sender)
        }
        :restore(sender) => {
          sue.send(Server.people.bring_back(sender_ids[Int(sender)]))
          sue.send(Server.people.set_role(sender_ids[Int(sender)], :supervisor))
          _ = in_office.add(sender)
        }
        :give_role(guest, role) => sue.send(Server.people.set_role(id_named(guest.name), role))
        :ask_for_reset(guest) => _ = is_mailed_a_reset(guest.name)
        :restart => {
          kill()
          start([])
        }
      }

      wait(1s)
    }

    set_peer("smtp", :ok, optional: true)
    wait(2h, jumps: 10)
    for guest in Guest.all { expect can_join(guest.name, since) == sponsors.has(guest) }
  })
}

test "an invitation that's sent just as its sender is removed or made staff lets nobody in" {
  set_time_limit(2m)
  play(() => {
    (sue, tom) = (first_supervisor(), invited("Tom", :supervisor))
    (people, since) = ([copy tom, copy sue], checkpoint())
    moves = [
      Server.people.invite("home", "home@example.com", :supervisor),
      each(Server.people.remove(id_of(tom)), Server.people.set_role(id_of(tom), :staff)),
    ]
    simulate(only: [], () => {
      replies = tasks.map_index(2, i => people[i].post_call(moves[i]))
      expect replies[0].status() < 500 and replies[1].status() == 200
      wait(1m)
      expect not any_link_lets_in("home", since)
    })
  })
}
