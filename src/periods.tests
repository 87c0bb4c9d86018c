import test_tabs { BrowserTab, css, open_blank_tab }
import server/scenarios { wait }
import ./main { play }
import ./planning
import ./sample_books { Carnival, confirmed_carnival }
import ./scenes { ask_for, first_supervisor, invited, list_period, plan_from, sign_in_by_form }

with scenarios, test_tabs

test "a new book has no holidays, and staff aren't offered to list one" {
  play(() => {
    tab = invited("Ann").open_tab("/")
    expect tab.is_visible("No holidays are coming up") and not tab.is_visible("List a holiday")
  })
}

fn fill_in_christmas(tab: BrowserTab) {
  tab.click("List a holiday")
  tab.type("Holiday", "Christmas")
  tab.type("First day", "2027-12-24")
  tab.type("Last day", "2027-12-27")
  tab.type("How many may be away", "2")
  tab.type("Closing date", "2027-10-01")
  tab.type("Closing time", "17:00")
}

test "a supervisor lists a holiday, and is told of a mistake on the way" {
  play(() => {
    tab = first_supervisor().open_tab("/")
    fill_in_christmas(tab)
    expect tab.is_visible("This is a new holiday, so nobody has priority for it yet.")
    tab.type("Last day", "2027-12-20")
    tab.click("Open requests")
    expect tab.is_visible("The last day can't be before the first.")
    tab.type("Last day", "2027-12-27")
    tab.click("Open requests")
    expect tab.texts(css("h1")) == ["Christmas 2027"]
    expect tab.has_text(css(".closing"), "Oct 1, 2027, 5:00")
    expect invited("Ann").open_tab("/").texts(css(".dates")) == ["Fri Dec 24 – Mon Dec 27"]

    tab.visit("/")
    fill_in_christmas(tab)
    expect tab.is_visible("Earlier refusals of this holiday will count.")
  })
}

test "periods are in date order, and close by the clock where they were listed" {
  play(() => {
    sue = first_supervisor()
    _ = list_period(sue, "Christmas", "2027-12-24")
    _ = list_period(sue, "Easter", "2027-03-26")
    _ = sue.send(Server.planning.add("Asia/Tokyo", plan_from("2027-08-13"), "Obon"))

    // Noon in Tokyo is 03:00 UTC, which is 18 hours after the scene starts.
    wait(17h + 58m)
    tab = sue.open_tab("/")
    expect tab.texts(css("h2, h3"))
      == ["Open for requests", "Easter 2027", "Obon 2027", "Christmas 2027"]
    wait(4m)
    expect tab.texts(css("h2, h3")) == [
      "For you to confirm",
      "Obon 2027",
      "Open for requests",
      "Easter 2027",
      "Christmas 2027",
    ]
  })
}

test "a period takes the time zone of the device that lists it" {
  play(() => {
    tab = open_blank_tab()
    tab.set_time_zone("Asia/Tokyo")
    tab.visit("/")
    sign_in_by_form(tab, "admin", "a-password")
    fill_in_christmas(tab)
    tab.click("Open requests")
    expect first_supervisor().send(Server.periods.list())[0].zone_name == "Asia/Tokyo"
  })
}

test "free places are drawn, and counted when there are many" {
  play(() => {
    _ = list_period(first_supervisor(), "Christmas", "2027-12-24", places: 20)
    tab = invited("Ann").open_tab("/")
    tab.click("Ask for Christmas 2027")
    expect tab.texts(css(".seat.mine, .more")) == ["You", "+12"]
      and tab.count(css(".seat.free")) == 7
  })
}

test "the year shows each period under its month, and which are the reader's" {
  play(() => {
    Carnival { sue, ann, cy, .. } = confirmed_carnival()
    _ = list_period(sue, "Tet", "2028-01-26", closing_day: "2027-11-01")
    (anns, cys) = (ann.open_tab("/"), cy.open_tab("/"))
    expect anns.texts(css(".year li > *")).join(" ")
      == "Mar Carnival Apr May Jun Jul Aug Sep Oct Nov Dec Jan Tet Feb"
    expect anns.texts(css("a.pin-mine")) == ["Carnival"] and anns.count(css("a.pin-asked")) == 0
    expect cys.texts(css("a.pin-asked")) == ["Carnival"] and cys.count(css("a.pin-mine")) == 0
  })
}

test "someone far down a long list still has a seat in the drawing" {
  play(() => {
    id = list_period(first_supervisor(), "Christmas", "2027-12-24")
    team = List.filled_by(11, i => invited("Person{i}"))
    ask_for(id, team)
    expect team[10].open_tab("/").texts(css(".beyond > *")).join(" ") == "2 3 4 5 6 7 8 9 You +1"
  })
}
