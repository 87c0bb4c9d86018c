import calls { Edit }
import tasks
import test_tabs { css }
import server/scenarios { TestClient, kill, start, wait }
import ./account
import ./lists
import ./main { play }
import ./people
import ./planning
import ./scenes {
  ask_for, confirm_list, copy_in, first_supervisor, id_of, invited, list_of, list_period, pick,
  plan_from, summary, supervisor_named_sue, wait_for_closing,
}

with scenarios, test_tabs

test "a supervisor copies in a year, corrects it and removes it, and the ranking follows" {
  play(() => {
    sue = first_supervisor()
    id = list_period(sue, "Christmas", "2027-12-24")
    ask_for(id, ["Ann", "Bo", "Cy"].map(name => invited(name)))

    tab = sue.open_tab("/book/earlier-years")
    tab.click("Copy in a year")
    tab.type(css("#holiday"), "christmas")
    tab.type("Year it began in", "2026")
    pick(tab, "Who had it", "Ann")
    pick(tab, "Who asked and was refused", "Cy")
    tab.click("Save")
    expect tab.texts(css("td"))[..4] == ["Christmas", "2026", "Ann", "Cy"]
    expect summary(sue, id) == "Cy granted, Ann waiting, Bo waiting"

    tab.click("Correct Christmas 2026")
    pick(tab, "Who asked and was refused", "Bo")
    tab.click("Save")
    expect summary(sue, id) == "Bo granted, Cy waiting, Ann waiting"

    tab.click("Remove Christmas 2026")
    tab.click("Remove it")
    expect summary(sue, id) == "Ann granted, Bo waiting, Cy waiting"
  })
}

test "no year or person counts twice, and staff can't give themselves a refusal" {
  play(() => {
    (sue, ann) = (first_supervisor(), invited("Ann"))
    _ = list_period(sue, "Christmas", "2027-12-24")
    copy_in(sue, "Easter", 2027, refused: [ann])
    expect copy_in(sue, "Easter", 2027, [ann]) fails e
      and e.message == "Easter 2027 is already in the book."
    expect copy_in(sue, "Christmas", 2027, [ann]) fails e
      and e.message.contains("already in the book")
    expect list_period(sue, "Easter", "2027-03-26") fails e and e.message.contains("copied in")
    expect copy_in(sue, "Easter", 2028, [ann]) fails e and e.message == "That year hasn't come yet."
    expect copy_in(sue, "Easter", 2026, [ann], [ann]) fails e and e.message == "Ann is there twice."
    expect copy_in(sue, "Easter", 2026) fails e and e.message == "Choose at least one person."
    expect sue.send(Server.earlier_years.add("Easter", 2026, ["nobody"], [])) fails e
      and e.message.contains("isn't on the team")
    expect copy_in(ann, "Easter", 2026, refused: [ann]) fails e and e.kind is :forbidden
  })
}

test "an earlier year stops a confirmation that didn't count it, and can't alter one that did" {
  play(() => {
    (sue, ann, bo) = (first_supervisor(), invited("Ann"), invited("Bo"))
    id = list_period(sue, "Christmas", "2027-12-24")
    ask_for(id, [ann, bo])
    wait_for_closing()
    stale = list_of(sue, id)
    copy_in(sue, "New Year", 2027, granted: [ann])
    expect sue.send(Server.lists.confirm(Seen.of(stale))) fails e and e.code == "changed_elsewhere"

    confirm_list(sue, id)
    sue.send(Server.earlier_years.remove(Seen.of(sue.send(Server.earlier_years.list())[0])))
    expect summary(sue, id) == "Bo granted, Ann waiting"
    expect list_of(sue, id).lines[1].granted == ["New Year"]
  })
}

test "someone is reminded of their refusals before they ask, for that holiday alone" {
  play(() => {
    (sue, ann) = (first_supervisor(), invited("Ann"))
    _ = list_period(sue, "Easter", "2027-03-26")
    _ = list_period(sue, "Christmas", "2027-12-24")
    for year in 2025..=2026 { copy_in(sue, "Christmas", year, refused: [ann]) }
    expect ann.open_tab("/").texts(css(".verdict"))
      == ["You haven't asked", "You have 2 refusals in your favor"]
  })
}

test "two people with one name are told apart by their addresses" {
  play(() => {
    (sue, _) = (first_supervisor(), invited("Ann"))
    sue.send(Server.people.invite("Ann", "annie@example.com", :staff))
    tab = sue.open_tab("/book/earlier-years")
    tab.click("Copy in a year")
    tab.type("Who had it", "Ann")
    expect tab.texts(css("[role=option]")) == ["Ann (ann@example.com)", "Ann (annie@example.com)"]
  })
}

test "a screen that's behind can't undo another supervisor's correction" {
  play(() => {
    (sue, ann) = (first_supervisor(), invited("Ann"))
    copy_in(sue, "Easter", 2026, granted: [ann])
    seen = Seen.of(sue.send(Server.earlier_years.list())[0])
    invited("Tom", :supervisor).send(Server.earlier_years.correct(seen, [], [id_of(ann)]))
    expect sue.send(Server.earlier_years.correct(seen, [id_of(ann)], [])) fails e
      and e.code == "changed_elsewhere"
    expect sue.send(Server.earlier_years.remove(seen)) fails e and e.code == "changed_elsewhere"
  })
}

// Skips to January 2028, and signs the supervisor in again.
fn supervisor_next_year() -> TestClient {
  kill()
  wait(7500h)
  start([])
  first_supervisor()
}

test "a list that's overdue isn't ranked by the year after it" {
  play(() => {
    (ann, bo) = (invited("Ann"), invited("Bo"))
    id = list_period(first_supervisor(), "New Year", "2027-12-31")
    ask_for(id, [ann, bo])
    copying = Server.earlier_years.add("New Year", 2028, [id_of(ann)], [id_of(bo)])

    sue = supervisor_next_year()
    expect sue.send(copying) fails e and e.message.contains("Move or cancel New Year 2027 first")
    expect summary(sue, id) == "Ann granted, Bo waiting"
    sue.send(Server.planning.cancel(id, Seen.of(plan_from("2027-12-31"))))
    sue.send(copying)
  })
}

test "a period can't be moved to before a year that's copied in" {
  play(() => {
    id = list_period(first_supervisor(), "Easter", "2029-03-30")
    sue = supervisor_next_year()
    copy_in(sue, "Easter", 2028, refused: [sue])
    moving = Edit.of(plan_from("2029-03-30"), plan_from("2027-03-26"))
    expect sue.send(Server.planning.update(id, moving)) fails e
      and e.message == "A later Easter has already been copied in."
  })
}

// ## The log

fn only_year(supervisor: TestClient) -> Seen<EarlierYear> {
  Seen.of(supervisor.send(Server.earlier_years.list())[0])
}

test "another supervisor can read who added, corrected and removed a year, once it's gone" {
  play(() => {
    (sue, tom, ann) = (supervisor_named_sue(), invited("Tom", :supervisor), invited("Ann"))
    copy_in(sue, "Christmas", 2026, refused: [sue])
    wait(1h)
    sue.send(Server.earlier_years.correct(only_year(sue), [], [id_of(sue), id_of(ann)]))
    wait(1h)
    sue.send(Server.earlier_years.remove(only_year(sue)))
    expect copy_in(sue, "Christmas", 2028, refused: [sue]) fails e and e.kind is :invalid
    kill()
    start([])

    tab = tom.open_tab("/book/earlier-years")
    expect tab.texts(css(".changes .author, .changes .deed, .changes .version > *")) == [
      "Sue",
      "Removed Christmas 2026",
      "Had it: Nobody",
      "Refused: Sue, Ann",
      "Not in the book",
      "Sue",
      "Corrected Christmas 2026",
      "Had it: Nobody",
      "Refused: Sue",
      "Had it: Nobody",
      "Refused: Sue, Ann",
      "Sue",
      "Copied in Christmas 2026",
      "Not in the book",
      "Had it: Nobody",
      "Refused: Sue",
    ]
    for i, time in ["11:00", "10:00", "9:00"] {
      expect tab.texts(css(".changes .when"))[i].starts_with("Mar 1, 2027, {time}")
    }

    expect not ann.open_tab("/book/earlier-years").screen().contains("Christmas")
    expect ann.send(Server.earlier_years.log(Query {})) fails e and e.kind is :forbidden
  })
}

test "a long log is in pages, and its author can't hide behind a colleague's name" {
  play(() => {
    (sue, tom) = (supervisor_named_sue(), invited("Tom", :supervisor))
    for year in 2000..=2026 { copy_in(sue, "Easter", year, granted: [tom]) }
    _ = sue.send(Server.account.rename(Edit.of("Sue", "Tom")))
    tab = tom.open_tab("/book/earlier-years")
    expect tab.texts(css(".author, .deed"))[..2]
      == ["Tom (admin@example.com)", "Copied in Easter 2026"]
    tab.click(css(".changes [aria-label='Next page']"))
    expect tab.texts(css(".deed")) == ["Copied in Easter 2001", "Copied in Easter 2000"]
  })
}

test "when two supervisors correct a year at once, the log has just the one that was saved" {
  play(() => {
    team = [supervisor_named_sue(), invited("Tom", :supervisor)]
    copy_in(team[0], "Easter", 2026, granted: team)
    corrections = team.map(it => Server.earlier_years.correct(only_year(it), [], [id_of(it)]))
    simulate(only: [], () => {
      _ = tasks.map_index(2, i => team[i].post_call(corrections[i]))
      entries = team[0].send(Server.earlier_years.log(Query {})).rows
      expect entries.size == 2 and only_year(team[0]).value.refused == [copy entries[0].by]
    })
  })
}
