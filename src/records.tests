import calls { Edit }
import test_tabs { css }
import server/scenarios
import ./earlier_years
import ./main { play }
import ./people
import ./sample_books { Carnival, Winter, confirmed_carnival, winter }
import ./scenes { choose, confirm_season, copy_in, id_of, invited, make_season, wait_for_closing }

with scenarios, test_tabs

// Adds two earlier years of Carnival and one of Easter.
fn carnival_with_a_past() -> Carnival {
  carnival = confirmed_carnival()
  Carnival { sue, ann, cy, di, .. } = carnival
  copy_in(sue, "Carnival", 2025, granted: [ann], refused: [cy, di])
  copy_in(sue, "Carnival", 2026, granted: [di], refused: [ann, cy])
  copy_in(sue, "Easter", 2027, granted: [ann, cy], refused: [di])
  carnival
}

test "someone's record has each year that they asked, and what it's worth now" {
  play(() => {
    tab = carnival_with_a_past().di.open_tab("/record")
    expect tab.texts(css(".record h2, .record .badge"))
      == ["Carnival", "1 refusal to carry over", "Easter", "1 refusal to carry over"]
    expect tab.texts(css(".marks li > *")).join(" ")
      == "2027 Refused 2026 Granted Copied in 2025 Refused Copied in 2027 Refused Copied in"
    expect invited("Ed").open_tab("/record").is_visible("Nothing to remember yet")
  })
}

test "the book has the refusals and grants of everyone who is still on the team" {
  play(() => {
    sue = carnival_with_a_past().sue
    sue.send(Server.people.remove(id_of(invited("Ed"))))
    tab = sue.open_tab("/book")
    expect tab.texts(css("th")) == ["Name", "Carnival", "Easter", "Granted in 2027"]
    expect tab.texts(css("td a, .figure")).chunks(4).map(row => row.join(" "))
      == ["Ann 0 0 2", "Bo 0 0 1", "Cy 3 0 1", "Di 1 1 0", "Supervisor 0 0 0"]
    tab.click(css("a", text: "Cy"))
    expect tab.texts(css("h1, .record .badge"))
      == ["Cy's record", "3 refusals to carry over", "Nothing to carry over"]
  })
}

test "staff can't read a colleague's record, or the book" {
  play(() => {
    (ann, bo) = (invited("Ann"), invited("Bo"))
    expect ann.send(Server.records.of_person(id_of(bo))) fails e and e.kind is :forbidden
    expect ann.send(Server.records.team()) fails e and e.kind is :forbidden
  })
}

test "a renamed holiday keeps its refusals, and can't take another's name" {
  play(() => {
    Carnival { sue, cy, .. } = carnival_with_a_past()
    id = sue.send(Server.holidays.list())[0].id
    expect cy.send(Server.holidays.rename(id, Edit.of("Carnival", "Mine"))) fails e
      and e.kind is :forbidden

    tab = sue.open_tab("/book")
    tab.click("Rename a holiday")
    tab.click("Rename Carnival")
    tab.type("New name", "easter")
    tab.click("Save")
    expect tab.is_visible("Another holiday has that name.")
    tab.type("New name", "Mardi Gras")
    tab.click("Save")
    expect cy.open_tab("/record").texts(css(".record h2, .record .badge"))[..2]
      == ["Mardi Gras", "3 refusals to carry over"]
  })
}

test "a name is free again once nothing is listed under it" {
  play(() => {
    sue = carnival_with_a_past().sue
    easter = sue.send(Server.earlier_years.list()).first_where(it => it.holiday == "Easter")
      else panic("it's there")
    sue.send(Server.earlier_years.remove(calls.Seen.of(easter)))
    id = sue.send(Server.holidays.list())[0].id
    expect sue.send(Server.holidays.rename(id, Edit.of("Carnival", "Easter"))) == "Easter"
  })
}

test "a record shows what was set aside, which neither earns nor clears a refusal" {
  play(() => {
    Winter { sue, ann, bo, thanksgiving, christmas, .. } = winter()
    id = make_season(sue, [thanksgiving, christmas])
    copy_in(sue, "Christmas", 2026, refused: [ann])
    copy_in(sue, "Thanksgiving", 2026, refused: [bo])
    choose(ann, id, [thanksgiving, christmas])
    choose(bo, id, [christmas, thanksgiving])
    wait_for_closing()
    expect not ann.open_tab("/record").screen().contains("Set aside")

    confirm_season(sue, id)
    parts = css(".record h2, .record .badge, .marks a, .marks span")
    expect ann.open_tab("/record").texts(parts) == [
      "Christmas",
      "1 refusal to carry over",
      "2027",
      "Set aside for a higher choice",
      "2026",
      "Refused",
      "Thanksgiving",
      "Nothing to carry over",
      "2027",
      "Granted",
    ]
    expect sue.open_tab("/book/people/{id_of(bo)}").texts(parts) == [
      "Thanksgiving",
      "1 refusal to carry over",
      "2027",
      "Set aside for a higher choice",
      "2026",
      "Refused",
      "Christmas",
      "Nothing to carry over",
      "2027",
      "Granted",
    ]
    expect sue.send(Server.records.mine()).holidays.is_empty()
  })
}
