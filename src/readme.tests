// The round that README.md has a newcomer try.
import test_tabs { BrowserTab, css }
import server/scenarios { anonymous, checkpoint, wait }
import ./main { play }
import ./reset
import ./scenes { first_supervisor, mailed_code, pick, signed_in }

with scenarios, test_tabs

// Returns their first screen, once they've joined.
fn invite_by_form(office: BrowserTab, name: Str) -> BrowserTab {
  since = checkpoint()
  office.click("Invite someone")
  office.type("Their name", name)
  office.type("Their email", "{name.lower_ascii()}@example.com")
  office.click("Invite")
  anonymous().send(Server.reset.set_password(mailed_code(name, since), "a-password"))
  signed_in(name.lower_ascii()).open_tab("/")
}

test "README.md's round runs as it's shown" {
  play(() => {
    (office, verdict) = (first_supervisor().open_tab("/"), css(".verdict"))
    office.click("People")
    (ann, bo) = (invite_by_form(office, "Ann"), invite_by_form(office, "Bo"))

    office.click("The book")
    office.click("Earlier years")
    office.click("Copy in a year")
    office.type(css("#holiday"), "Christmas")
    office.type("Year it began in", "2026")
    pick(office, "Who had it", "Ann")
    pick(office, "Who asked and was refused", "Bo")
    office.click("Save")

    office.click("Holidays")
    office.click("List a holiday")
    office.type("Holiday", "Christmas")
    office.type("First day", "2027-12-24")
    office.type("Last day", "2027-12-26")
    office.type("How many may be away", "1")
    office.type("Closing date", "2027-03-01")
    office.type("Closing time", "09:05")
    office.click("Open requests")
    wait(5s)

    ann.click("Ask for Christmas 2027")
    bo.click("Ask for Christmas 2027")
    wait(5s)
    expect ann.texts(verdict) == ["You'd miss out as things stand"]
    expect bo.texts(verdict) == ["You'd get it as things stand"]

    wait(6m)
    office.click("Holidays")
    office.click("Review Christmas 2027")
    office.click("Confirm this list")
    office.click("Confirm")
    wait(5s)
    expect bo.texts(verdict) == ["It's yours"]
    expect ann.texts(verdict) == ["You're 1st on the waiting list"]

    bo.click("Give back: Christmas 2027")
    bo.click("Give it back")
    wait(5s)
    expect ann.texts(verdict) == ["A place came free, and it's yours"]
  })
}
