// The steps that scenes share. sample_books.tests has the books that several of them start from,
// and main.tests has `play`.
import calls { Edit, ExportCall, Seen }
import test_tabs { BrowserTab, css }
import time
import server/scenarios {
  Checkpoint, TestClient, anonymous, as_user, becomes_true, checkpoint, last_as_reply, set_peer,
  wait,
}
import ../share/plan { HolidayName, Limit, Plan }
import ../share/status { Status }
import ./account
import ./earlier_years { Year }
import ./lists { Line, RankedList, Review }
import ./people
import ./periods
import ./places
import ./planning
import ./records
import ./requests
import ./reset
import ./roles { Role }
import ./season_lists { Sheet }
import ./seasons

// ## People

// The settings in `play` add this account.
pub fn first_supervisor() -> TestClient { signed_in("admin") }

pub fn supervisor_named_sue() -> TestClient {
  sue = first_supervisor()
  _ = sue.send(Server.account.rename(Edit.of("Supervisor", "Sue")))
  sue
}

// Invites someone, who chooses a password and signs in.
pub fn invited(name: Str, role: Role = :staff) -> TestClient {
  (supervisor, since) = (first_supervisor(), checkpoint())
  supervisor.send(Server.people.invite(name, "{name.lower_ascii()}@example.com", role))
  anonymous().send(Server.reset.set_password(mailed_code(name, since), "a-password"))
  signed_in(name.lower_ascii())
}

pub fn id_of(person: TestClient) -> Text { person.send(Server.account.me()).id }

pub fn signed_in(name: Str) -> TestClient {
  signing_in = Server.account.sign_in("{name}@example.com", "a-password")
  as_user(name).with_login(anonymous().post_call(signing_in))
}

// ## Time

pub fn day(text: Str) -> time.Date { time.Date.parse(text) else panic("not a date") }

// Takes a time in UTC, as in "2027-03-02T23:58:00".
pub fn wait_until(utc: Str) {
  wait((time.parse("{utc}Z") else panic("not a time")) - Clock.now())
}

// A scene starts on 2027-03-01 at 09:00 UTC, so requests close after 27 hours.
const usual_closing_day = "2027-03-02"

pub fn wait_for_closing() { wait(28h) }

// ## Periods and earlier years

// Three days off, with requests closing at noon.
pub fn plan_from(first_day: Str, places: Int = 1, closing_day: Str = usual_closing_day) -> Plan {
  Plan {
    first_day: day(first_day),
    last_day: day(first_day).plus_days(2) else panic("too late"),
    places,
    closing_day: day(closing_day),
    closing_time: time.TimeOfDay.of(12, 0, 0) else panic("not a time"),
  }
}

pub fn list_period(
  supervisor: TestClient,
  holiday: HolidayName,
  first_day: Str,
  places: Int = 1,
  closing_day: Str = usual_closing_day,
) -> Text {
  supervisor.send(Server.planning.add("UTC", plan_from(first_day, places, closing_day), holiday))
}

pub fn cancel_period(supervisor: TestClient, id: Str) {
  supervisor.send(Server.planning.cancel(id, Seen.of(list_of(supervisor, id).plan)))
}

pub fn copy_in(
  supervisor: TestClient,
  holiday: HolidayName,
  year: Year,
  granted: [TestClient] = [],
  refused: [TestClient] = [],
) {
  supervisor.send(
    Server.earlier_years.add(
      holiday,
      year,
      granted.map(it => id_of(it)),
      refused.map(it => id_of(it)),
    )
  )
}

// ## Lists and places

// Has each of them ask, in order.
pub fn ask_for(id: Str, people: [TestClient]) {
  for person in people {
    person.send(Server.requests.ask(id, Seen.of(person.send(Server.periods.one(id)).plan)))
  }
}

pub fn confirm_list(supervisor: TestClient, id: Str) {
  supervisor.send(Server.lists.confirm(Seen.of(list_of(supervisor, id))))
}

pub fn giving_up(id: Str, person: TestClient, status: Status = :granted) -> ExportCall<()> {
  Server.places.give_up(id, id_of(person), Seen.of(status))
}

pub fn take_one(person: TestClient, id: Str) { person.send(Server.places.take_spare(id)) }

pub fn list_of(supervisor: TestClient, id: Str) -> RankedList {
  supervisor.send(Server.lists.review(id)).list
}

pub fn named_lines(supervisor: TestClient, id: Str) -> List<(Text, Line)> {
  Review { list, names, .. } = supervisor.send(Server.lists.review(id))
  list.lines.map(
    line => (copy (names.get(line.person_id) else panic("everyone is named")), copy line)
  )
}

// Gives the list as in "Ann granted, Bo waiting".
pub fn summary(supervisor: TestClient, id: Str) -> Text {
  named_lines(supervisor, id).map(((name, line)) => "{name} {line.status.name}").join(", ")
}

// Gives those who took a spare place in the same way.
pub fn spares_taken(supervisor: TestClient, id: Str) -> Text {
  Review { list, names, .. } = supervisor.send(Server.lists.review(id))
  list.spares_taken.map(it => "{names[it.person_id]} {it.status.name}").join(", ")
}

// Gives a list's order and the refusals behind it, as in "Bo 2026 2027, Ann".
pub fn priorities(supervisor: TestClient, id: Str) -> Text {
  named_lines(supervisor, id)
    .map(((name, line)) => name + line.refused_in.map(year => " {year}").join(""))
    .join(", ")
}

pub fn granted_this_year(supervisor: TestClient, name: Str) -> Int? {
  supervisor.send(Server.records.team()).rows.first_where(row => row.name == name)?.granted
}

// ## Seasons

pub fn make_season(supervisor: TestClient, period_ids: List<Text>, limit: Limit = 1) -> Text {
  supervisor.send(Server.seasons.add(period_ids, "Winter", limit))
}

// Has them ask for each period, and then put those in that order.
pub fn choose(person: TestClient, season_id: Str, period_ids: List<Text>) {
  for id in period_ids { ask_for(id, [person]) }
  person.send(Server.requests.reorder(season_id, period_ids))
}

pub fn confirm_season(supervisor: TestClient, id: Str) {
  supervisor.send(Server.season_lists.confirm(Seen.of(shown_sheet(supervisor, id))))
}

pub fn shown_sheet(supervisor: TestClient, id: Str) -> Sheet {
  supervisor.send(Server.season_lists.review(id)).sheet
}

pub fn choices(person: TestClient, season_id: Str) -> Text {
  person.send(Server.periods.in_season(season_id))
    .filter(it => it.overview.choice is not none)
    .sorted_by(it => it.overview.choice?.number else 0)
    .map(it => it.holiday)
    .join(", ")
}

// Gives what they're shown of each choice, as in "Christmas granted, New Year set aside after
// Christmas 2027".
pub fn results(person: TestClient, season_id: Str) -> Text {
  person.send(Server.periods.in_season(season_id))
    .filter(it => it.overview.choice is not none)
    .sorted_by(it => it.overview.choice?.number else 0)
    .map(it => {
      above = (it.overview.choice?.granted_above else []).map(title => " after {title}").join("")
      "{it.holiday} {it.overview.mine?.status.name else "set aside"}{above}"
    })
    .join(", ")
}

// ## Mail

pub fn subjects(since: Checkpoint, name: Str) -> List<Text> {
  wait(1m)
  since.outgoing_calls("MAIL {name}@example.com")
    .map(call => last_as_reply([call]).header("subject"))
}

// Returns the code in the newest mail to them, which starts with a link that ends in it.
pub fn mailed_code(name: Str, since: Checkpoint) -> Text {
  to_them: Text = "MAIL {name.lower_ascii()}@example.com"
  expect becomes_true(20s, () => not since.outgoing_calls(to_them).is_empty())
  line = copy last_as_reply(since.outgoing_calls(to_them)).body.lines()[0]
  Text(line.cut('#').1 else line)
}

// Brings the relay back. Returns the point at which it did, once there has been time to try every
// mail again.
pub fn end_outage() -> Checkpoint {
  since = checkpoint()
  set_peer("smtp", :ok)
  wait(15m)
  since
}

// ## Forms

pub fn sign_in_by_form(tab: BrowserTab, name: Str, password: Str) {
  tab.type("Email", "{name}@example.com")
  tab.type("Password", password)
  tab.click("Sign in")
}

// Types an option's first word in a combobox, and picks that option.
pub fn pick(tab: BrowserTab, label: Str, option: Str) {
  tab.type(label, option.cut(' ').0)
  tab.click(css("[role=option]", text: option))
}
