// These tests break each rule on purpose. The mutations never do, so nothing else would notice if
// one were weakened.
import system
import ./scenes { day, plan_from }
import ./scheduling

fn christmas() -> Period {
  scheduling.period_for("holiday", plan_from("2027-12-24"), "UTC") catch _ {
    panic("those dates are sound")
  }
}

pub fn open_book() -> State {
  var book = State {}
  book.holidays.put("holiday", Holiday { name: "Christmas" })
  book.periods.put("period", christmas())
  book.set_requests("period", ["ann", "bo", "cy"])
  book
}

// Returns the name of the rule that an edit breaks, or "" if it's allowed. Sue is a supervisor.
fn broken_rule(
  before: State,
  user_id: Str,
  now: Moment = Moment.epoch(),
  make_edit: fn(edit State),
) -> Text {
  role = if user_id == "sue" { Role.supervisor } else { Role.staff }
  var after = copy before, tx = saved_state.fake_tx(user_id, now, role.rank())
  make_edit(edit after)
  saved_state.run_rules(before, after, edit tx)
  "{(tx.broken_rule else return "").text()}"
}

test "only a supervisor can set someone else's name" {
  expect broken_rule(open_book(), each("ann", "sue"), db => db.names.put("ann", "Ann")) == ""
  expect broken_rule(open_book(), "bo", db => db.names.put("ann", "Ann")).contains("else's name")
}

fn with_invitation(id: Str, invitation: Invitation) -> State {
  var book = State {}
  book.invitations.put(id, invitation)
  book
}

test "an invitation is saved under the supervisor who sent it, and only another revives it" {
  (ended, rule) = (with_invitation("cy", :ended), "saved under the supervisor")
  for (user_id, sender_id) in [("sue", "tom"), ("ann", "ann"), ("cy", "sue")] {
    expect broken_rule(ended, user_id, db => db.invitations.put("cy", :sent_by(sender_id)))
      .contains(rule)
  }

  expect broken_rule(ended, each("cy", "sue"), db => db.invitations.remove("cy")).contains(rule)
  sent = with_invitation("cy", :sent_by("tom"))
  expect broken_rule(sent, "sue", db => db.invitations.remove("cy")).contains(rule)
  expect broken_rule(sent, "cy", db => db.invitations.remove("cy")) == ""
}

type Lapse = nothing | removed | made_staff | joined

test "an invitation ends with its sender's time as a supervisor, and nobody then joins on it" {
  var tx = saved_state.fake_tx("sue", Moment.epoch(), Role.supervisor.rank())
  (lapse, has_ended, allowed) = (each(Lapse.all), each(true, false), members.allowed_by_app())
  tom = members.add_account(edit tx, "tom", members.no_password(), database).id
  cy = members.add_account(edit tx, "cy", members.no_password(), database).id
  role = if lapse is :made_staff { Role.staff } else { Role.supervisor }
  members.set_role(edit tx, tom, role.rank(), allowed, database)
  if lapse is :removed { members.disable(edit tx, tom, allowed, database) }
  if lapse is :joined {
    with Fs, Disk, FileInfo, FileControl = system.FakeDisk.new(),
        saved_state.Store = database.open() {
      password = members.hash_password("a-password", database)
      members.set_password(edit tx, cy, password, allowed, database)
    }
  }

  book = with_invitation(cy, if has_ended { :ended } else { :sent_by(tom) })
  saved_state.run_rules(book, book, edit tx)
  is_wrong = if has_ended { lapse is :joined } else { lapse is :removed | :made_staff }
  expect (tx.broken_rule is not none) == is_wrong
}

test "only a supervisor can change what's listed" {
  expect broken_rule(open_book(), "sue", db => db.periods.remove("period")) == ""
  expect broken_rule(open_book(), "ann", db => db.periods.remove("period"))
    .contains("what's listed")
  expect broken_rule(open_book(), "ann", db => copy_in(edit db, 1960)).contains("what's listed")
  expect broken_rule(open_book(), "ann", db => db.holidays.remove("holiday"))
    .contains("what's listed")
}

test "no person or holiday is ever left without a name" {
  var book = open_book()
  book.names.put("ann", "Ann")
  expect broken_rule(book, each("ann", "sue"), db => db.names.remove("ann"))
    .contains("without a name")
  expect broken_rule(book, "sue", db => db.holidays.remove("holiday")).contains("without a name")
}

fn setting_requests(user_id: Str, requests: List<Text>, now: Moment = Moment.epoch()) -> Text {
  broken_rule(open_book(), user_id, now, db => db.set_requests("period", requests))
}

test "people ask for themselves, before the closing time" {
  with_di: List<Text> = ["ann", "bo", "cy", "di"]
  expect setting_requests("di", with_di, christmas().closes - 1ms) == ""
  expect setting_requests("di", with_di, christmas().closes).contains("before the closing time")
  expect setting_requests(each("ann", "sue"), with_di).contains("ask for themselves")
}

test "only you can withdraw your request, unless the period is canceled" {
  expect setting_requests("ann", ["bo", "cy"]) == ""
  expect setting_requests(each("cy", "sue"), ["bo", "cy"]).contains("only you can withdraw")
  expect broken_rule(open_book(), "sue", db => db.requests.remove("period"))
    .contains("only you can withdraw")
  expect broken_rule(open_book(), "sue", db => db.remove_period("period")) == ""
}

test "nobody comes off a list once its period has begun, unless that's canceled" {
  starts = christmas().starts
  expect setting_requests("ann", ["bo", "cy"], starts - 1ms) == ""
  expect setting_requests("ann", ["bo", "cy"], starts).contains("has begun")
  expect broken_rule(open_book(), "sue", starts, db => db.remove_period("period")) == ""
}

test "requests stay in the order that they were made" {
  expect setting_requests(each("cy", "sue"), ["bo", "ann", "cy"]).contains("stay in the order")
  expect setting_requests("cy", ["cy", "ann", "bo"]).contains("stay in the order")
  expect setting_requests("di", ["ann", "bo", "di", "cy"]).contains("stay in the order")
}

test "nobody asks twice for one period" {
  expect setting_requests("ann", ["ann", "bo", "cy", "ann"]).contains("asks twice")
}

test "nobody is on a list twice" {
  var book = open_book()
  book.set_requests("period", ["ann", "bo", "ann"])
  expect broken_rule(book, "sue", christmas().closes, confirm).contains("on a list twice")
}

fn confirm(edit db: State) {
  db.set_allocation("period", db.proposal("period", christmas(), db.history()))
}

// Ann has the one place, and Bo and Cy are waiting.
fn confirmed_book() -> State {
  var book = open_book()
  confirm(edit book)
  book
}

fn reversed_list() -> Allocation {
  Allocation(1, ranking.rank(["cy", "bo", "ann"], Map(), "holiday", 2027))
}

test "a supervisor confirms a list as it's ranked, once it has closed and before it begins" {
  (closes, rule) = (christmas().closes, "a supervisor confirms a list")
  expect broken_rule(open_book(), "sue", closes, confirm) == ""
  expect broken_rule(open_book(), "ann", closes, confirm).contains(rule)
  expect broken_rule(open_book(), "sue", closes - 1ms, confirm).contains(rule)
  expect broken_rule(open_book(), "sue", christmas().starts - 1ms, confirm) == ""
  expect broken_rule(open_book(), "sue", christmas().starts, confirm).contains(rule)
  expect broken_rule(open_book(), "sue", closes, db => db.set_allocation("period", reversed_list()))
    .contains(rule)
}

test "a confirmed list keeps its dates, its order and its reasons" {
  (book, rule) = (confirmed_book(), "a confirmed list keeps")
  expect broken_rule(book, "sue", db => db.periods.remove("period")).contains(rule)
  expect broken_rule(book, "sue", db => db.set_requests("period", []))
    .contains("only you can withdraw")
  expect broken_rule(book, "ann", db => db.remove_request("period", "ann")).contains(rule)
  expect broken_rule(book, "sue", db => db.allocations.remove("period")).contains(rule)
  expect broken_rule(book, "sue", db => db.set_allocation("period", reversed_list())).contains(rule)
}

fn give_back_anns(edit db: State) {
  move_places(edit db, list => list.without(0, "ann", :in_good_time))
}

fn take_anns(edit db: State) {
  move_places(edit db, list => list.without(0, "sue", :in_good_time))
}

fn add_place(edit db: State) {
  move_places(edit db, list => list.with_another_place(:in_good_time))
}

fn move_places(edit db: State, move: fn(Allocation) -> Allocation?) {
  list = db.allocation("period") else panic("it's confirmed")
  db.set_allocation("period", move(list) else panic("the list allows that"))
}

fn offer_anns(edit db: State) {
  move_places(edit db, list => list.without(0, "ann", :short_notice))
}

fn accept_bos(edit db: State) { move_places(edit db, list => list.with_offer_accepted(1)) }

// Ann has given her place back, Bo has an offer and Cy is waiting.
fn book_with_offer() -> State {
  var book = confirmed_book()
  offer_anns(edit book)
  book
}

test "once a period has begun, its places only change by an offer being accepted before it ends" {
  Period { starts, ends, .. } = christmas()
  expect broken_rule(confirmed_book(), "ann", starts - 1ms, offer_anns) == ""
  expect broken_rule(confirmed_book(), each("ann", "sue"), starts, offer_anns).contains("has begun")
  expect broken_rule(book_with_offer(), "bo", starts, db => {
    move_places(edit db, list => list.without(1, "bo", :short_notice))
  }).contains("has begun")

  expect broken_rule(book_with_offer(), "bo", ends - 1ms, accept_bos) == ""
  expect broken_rule(book_with_offer(), "bo", ends, accept_bos).contains("before it ends")
}

test "a place that comes at short notice is only yours if you accept it" {
  (cutoff, rule) = (christmas().starts - 48h, "only yours if you accept")
  expect broken_rule(confirmed_book(), "ann", cutoff - 1ms, give_back_anns) == ""
  expect broken_rule(confirmed_book(), "ann", cutoff, give_back_anns).contains(rule)
  expect broken_rule(confirmed_book(), "sue", cutoff, add_place).contains(rule)
  expect broken_rule(book_with_offer(), "bo", cutoff, accept_bos) == ""
  expect broken_rule(book_with_offer(), each("ann", "sue"), cutoff, accept_bos).contains(rule)
}

test "staff can only give up their own place, and can't add one" {
  expect broken_rule(confirmed_book(), "sue", take_anns) == ""
  expect broken_rule(confirmed_book(), "sue", add_place) == ""
  expect broken_rule(confirmed_book(), "bo", give_back_anns).contains("their own place")
  expect broken_rule(confirmed_book(), each("ann", "bo"), take_anns).contains("their own place")
  expect broken_rule(confirmed_book(), "bo", add_place).contains("can't add one")
}

test "not even a supervisor can take a place away, or undo giving one up" {
  (original, rule) = (
    confirmed_book().allocation("period") else panic("it's confirmed"),
    "a place is never taken away",
  )
  var book = confirmed_book()
  moved = match each(0..3) {
    0 => original.with_another_place(:in_good_time)
    1 => original.without(0, "ann", :in_good_time)    // Ann gives her place back.
    else => original.without(2, "cy", :in_good_time)  // Cy stops waiting.
  }

  book.set_allocation("period", moved else panic("each of those is allowed"))
  expect broken_rule(book, "sue", db => db.set_allocation("period", original)).contains(rule)
}

test "if someone else takes your place, you count as refused" {
  expect broken_rule(confirmed_book(), "ann", give_back_anns) == ""
  expect broken_rule(confirmed_book(), "sue", give_back_anns).contains("count as refused")
}

test "an empty place can't be added or taken away" {
  ranked = ranking.rank(["ann", "bo", "cy"], Map(), "holiday", 2027)
  var book = open_book()
  book.set_allocation("period", Allocation(4, ranked))
  changed = Allocation(each(3, 5), ranked)
  expect broken_rule(book, "sue", db => db.set_allocation("period", changed))
    .contains("a place is never taken away")
}

// Ann, Bo and Cy have places, and two are spare.
fn book_with_spares() -> State {
  var book = open_book()
  ranked = ranking.rank(["ann", "bo", "cy"], Map(), "holiday", 2027)
  book.set_allocation("period", Allocation(5, ranked))
  book
}

fn take_fays(edit db: State) { move_places(edit db, list => list.with_spare_taken("fay")) }

test "you take a spare place for yourself, before its period begins, and change nobody else's" {
  (starts, rule) = (christmas().starts, "you take a spare place for yourself")
  expect broken_rule(book_with_spares(), "fay", starts - 1ms, take_fays) == ""
  expect broken_rule(book_with_spares(), "fay", starts, take_fays).contains(rule)
  expect broken_rule(book_with_spares(), each("ann", "gus", "sue"), take_fays).contains(rule)
  expect broken_rule(book_with_spares(), "sue", db => {
    take_anns(edit db)
    move_places(edit db, list => list.with_spare_taken("sue"))
  }).contains(rule)

  var book = book_with_spares()
  take_fays(edit book)
  expect broken_rule(book, each("fay", "sue"), db => db = book_with_spares()).contains(rule)
}

fn giving_back_fays(user_id: Str, as_if_by: Str, now: Moment = Moment.epoch()) -> Text {
  var book = book_with_spares()
  take_fays(edit book)
  broken_rule(book, user_id, now, db => {
    move_places(edit db, list => list.without_spare(0, as_if_by))
  })
}

test "a spare place is only given back in time, by you or a supervisor, and says which" {
  (starts, rule, user_id) = (christmas().starts, "only given back in time", each("fay", "sue"))
  expect giving_back_fays(user_id, user_id, starts - 1ms) == ""
  expect giving_back_fays(user_id, user_id, starts).contains(rule)
  for (caller, as_if_by) in [("ann", "ann"), ("ann", "fay"), ("sue", "fay"), ("fay", "sue")] {
    expect giving_back_fays(caller, as_if_by).contains(rule)
  }
}

test "those who took a spare place keep their order, and giving one back isn't undone" {
  var book = book_with_spares(), swapped = book_with_spares()
  for id in ["fay", "gus"] { move_places(edit book, list => list.with_spare_taken(id)) }
  for id in ["gus", "fay"] { move_places(edit swapped, list => list.with_spare_taken(id)) }
  expect broken_rule(book, "sue", db => db = copy swapped).contains("only given back")

  var returned = copy book
  move_places(edit returned, list => list.without_spare(0, "fay"))
  expect broken_rule(returned, each("fay", "sue"), db => db = copy book).contains("only given back")
}

test "what has happened to a list is never erased" {
  var book = confirmed_book(), tx = saved_state.fake_tx("sue", Moment.epoch())
  book.add_event(edit tx, "period", :confirmed)
  expect broken_rule(book, "sue", db => db.events.clear()).contains("never erased")
}

test "what happens to a list is recorded under whoever did it" {
  var anns_tx = saved_state.fake_tx("ann", Moment.epoch())
  user_id = each("ann", "sue")
  broken = broken_rule(
    confirmed_book(),
    user_id,
    db => db.add_event(edit anns_tx, "period", :gave_back("ann")),
  )
  expect if user_id == "ann" { broken == "" } else { broken.contains("whoever did it") }
}

test "nothing that anyone does drops mail that's waiting" {
  var book = open_book()
  notice = Notice { id: "1", news: :listed, about_id: "period", title: "Christmas 2027" }
  book.add_notice("ann", notice)
  expect broken_rule(book, "sue", db => db.add_notice("ann", Notice { ..notice, id: "2" })) == ""
  expect broken_rule(book, "", db => db.remove_notice("ann", notice)) == ""
  expect broken_rule(book, each("ann", "sue"), db => db.remove_notice("ann", notice))
    .contains("drops mail")
}

test "a year that hasn't come can't be copied in" {
  expect broken_rule(State {}, "sue", christmas().closes, db => copy_in(edit db, 2027)) == ""
  expect broken_rule(State {}, "sue", christmas().closes, db => copy_in(edit db, 2028))
    .contains("hasn't come")
}

test "an unconfirmed period never comes before a copied year of its holiday" {
  (now, rule) = (day("2028-01-01").start_of_day(), "comes before a copied year")
  expect broken_rule(confirmed_book(), "sue", now, db => copy_in(edit db, 2028, now)) == ""
  expect broken_rule(open_book(), "sue", now, db => copy_in(edit db, 2028, now)).contains(rule)

  var book = open_book()
  copy_in(edit book, 2026)
  expect listing(book, Period {
    ..christmas(),
    plan: plan_from("2025-12-24", closing_day: "2025-12-01"),
  }).contains(rule)
}

test "each change to an earlier year is logged" {
  var book = open_book()
  now = christmas().closes
  copy_in(edit book, 2026, now - 1h)
  expect broken_rule(book, "sue", now, db => set_year(edit db, 2026, none, now)) == ""
  expect broken_rule(book, "sue", now, db => {
    if each(true, false) { copy_in(edit db, 2025) }  // Another year's entry won't do.
    db.copied.remove(("holiday", 2026))
  }).contains("is logged")
}

test "the earlier years' log says who changed what and when, and is never altered" {
  var book = open_book()
  (now, rule) = (christmas().closes, "never altered")
  copy_in(edit book, 2026)
  expect broken_rule(book, "sue", now, db => db.year_changes.clear()).contains(rule)

  copied = book.copied_result("holiday", 2026)
  honest = YearChange {
    at: now,
    by_id: "sue",
    holiday_id: "holiday",
    year: 2026,
    before: copied,
    after: none,
  }

  entry = each(
    honest,
    YearChange { ..honest, by_id: "tom" },
    YearChange { ..honest, at: now - 1h },
    YearChange { ..honest, before: none },
    YearChange { ..honest, after: copied },
  )
  broken = broken_rule(book, "sue", now, db => {
    db.copied.remove(("holiday", 2026))
    db.year_changes.put("new", Private(team, entry))
  })

  expect if entry == honest { broken == "" } else { broken.contains(rule) }

  // Not even a true entry may replace an old one.
  expect broken_rule(book, "sue", now, db => {
    db.copied.remove(("holiday", 2026))
    db.year_changes.put("new", Private(team, honest))
    db.year_changes.put(book.year_change_ids()[0], Private(team, honest))
  }).contains(rule)
}

// ## Invariants

fn period_from(first_day: Str, holiday_id: Str = "holiday") -> Period {
  Period { ..christmas(), holiday_id, plan: plan_from(first_day) }
}

fn listing(book: State, period: Period) -> Text {
  broken_rule(book, "sue", db => db.periods.put("another", period))
}

test "a period closes before its first day, and doesn't end before that" {
  var period = period_from("2028-12-24")
  period.plan.last_day = day("2028-12-24")
  expect listing(open_book(), period) == ""
  if each(true, false) {
    period.plan.last_day = day("2028-12-23")
  } else {
    period.plan.closing_day = day("2028-12-24")
  }

  expect listing(open_book(), period).contains("closes before its first day")
}

// Christmas is from the 24th to the 26th, and each of these lasts three days too.
test "two periods of one holiday share no day" {
  expect listing(open_book(), period_from(each("2027-12-21", "2027-12-27"))) == ""
  expect listing(open_book(), period_from("2027-12-24", "another holiday")) == ""
  expect listing(open_book(), period_from(each("2027-12-22", "2027-12-24", "2027-12-26")))
    .contains("share no day")
}

test "a holiday's periods are confirmed in date order" {
  expect listing(confirmed_book(), period_from("2028-12-24")) == ""
  expect listing(confirmed_book(), period_from("2027-12-01", "another holiday")) == ""
  expect listing(confirmed_book(), period_from("2027-12-01")).contains("in date order")

  var book = open_book()
  book.periods.put("earlier", period_from("2027-12-01"))
  expect broken_rule(book, "sue", christmas().closes, confirm).contains("in date order")
}

// Has Sue change a year's result, at `now`.
fn set_year(edit db: State, year: Int, copied: CopiedResult?, now: Moment) {
  var tx = saved_state.fake_tx("sue", now)
  db.set_copied_result(edit tx, "holiday", year, copied)
}

fn copy_in(edit db: State, year: Int, now: Moment = christmas().closes) {
  set_year(edit db, year, CopiedResult { granted_ids: ["ann"], refused_ids: ["bo"] }, now)
}

test "nobody is in a copied year twice" {
  (copied, now) = (
    CopiedResult { granted_ids: ["ann"], refused_ids: ["bo", each("ann", "bo")] },
    christmas().closes,
  )
  expect broken_rule(open_book(), "sue", now, db => set_year(edit db, 2026, copied, now))
    .contains("copied year twice")
}

test "a holiday's year is never both listed and copied in" {
  (now, rule) = (christmas().closes, "both listed and copied in")
  expect broken_rule(open_book(), "sue", now, db => copy_in(edit db, 2026)) == ""
  expect broken_rule(open_book(), "sue", now, db => copy_in(edit db, 2027)).contains(rule)

  var book = open_book()
  copy_in(edit book, 2028)
  expect listing(book, period_from("2028-12-24", "another holiday")) == ""
  expect listing(book, period_from("2028-12-24")).contains(rule)
}

// ## Seasons

fn season_of(period_ids: List<Text>, limit: Limit = 1) -> Season {
  Season { name: "Winter", limit, period_ids }
}

// Ann, Bo and Cy have asked for all three periods, which are of different holidays.
fn book_of_three() -> State {
  var book = open_book()
  for id in ["second", "third"] {
    book.periods.put(id, Period { ..christmas(), holiday_id: id })
    book.set_requests(id, ["ann", "bo", "cy"])
  }

  book
}

fn book_with_season() -> State {
  var book = book_of_three()
  book.seasons.put("season", season_of(["period", "second", "third"]))
  book
}

fn setting_season(
  book: State,
  season: Season,
  user_id: Str = "sue",
  now: Moment = Moment.epoch(),
) -> Text {
  broken_rule(book, user_id, now, db => db.seasons.put("season", season))
}

test "only a supervisor makes a season, and only of open periods" {
  (season, closes) = (season_of(["period", "second"]), christmas().closes)
  expect setting_season(book_of_three(), season, now: closes - 1ms) == ""
  expect setting_season(book_of_three(), season, now: closes).contains("made of open periods")
  expect setting_season(book_of_three(), season, "ann").contains("what's listed")
}

test "a season only loses canceled periods, and keeps the rest in order" {
  expect setting_season(book_with_season(), season_of(["period", "second", "third"], 2)) == ""
  for period_ids in [["period", "second"].list(), ["second", "period", "third"].list()] {
    expect setting_season(book_with_season(), season_of(period_ids.map(id => Text(id))))
      .contains("only loses canceled")
  }

  expect broken_rule(book_with_season(), "sue", db => {
    db.remove_period("third")
    db.seasons.put("season", season_of(["period", "second"]))
  }) == ""
}

test "a season has two or more holidays of its own, which all close before any begins" {
  rule = "holidays of its own"
  expect setting_season(book_of_three(), season_of(["period"])).contains(rule)
  expect broken_rule(book_with_season(), "sue", db => match each(0..4) {
    0 => db.remove_period("third")
    1 => db.seasons.put("another", season_of(["second", "third"]))
    2 => db.periods.put("third", period_from("2028-12-24"))
    else => db.periods.put("third", Period { ..db.period("third"), closes: christmas().starts })
  }).contains(rule)
}

test "only you can reorder your choices, until the season's first period closes" {
  var book = book_with_season()
  (closes, rule) = (christmas().closes, "only you can reorder")
  book.periods.put("third", Period { ..book.period("third"), closes: closes + 24h })
  book.set_choices("season", "ann", ["second", "period", "third"])
  expect broken_rule(book, "ann", closes - 1ms, put_anns_third_first) == ""
  expect broken_rule(book, "ann", closes, put_anns_third_first).contains(rule)
  expect broken_rule(book, each("bo", "sue"), put_anns_third_first).contains(rule)
  expect broken_rule(book, "sue", db => db.orders.clear()).contains(rule)
  expect broken_rule(book, "sue", db => db.remove_season("season")) == ""
}

fn put_anns_third_first(edit db: State) {
  db.set_choices("season", "ann", ["third", "second", "period"])
}

fn confirm_season(edit db: State) {
  for id, list in db.season_proposal("season", db.history()) { db.set_allocation(id, list) }
}

test "a season is confirmed whole and as it's ranked, and is then fixed" {
  closes = christmas().closes
  expect broken_rule(book_with_season(), "sue", closes, confirm_season) == ""
  expect broken_rule(book_with_season(), "sue", closes, db => {
    confirm_season(edit db)
    db.allocations.remove(each("period", "third"))
  }).contains("whole or not at all")

  expect broken_rule(book_with_season(), "sue", closes, db => {
    confirm_season(edit db)
    db.set_allocation("third", reversed_list())
  }).contains("as it's ranked")

  var book = book_with_season()
  confirm_season(edit book)
  expect setting_season(book, season_of(["period", "second", "third"], 2)).contains("is fixed")
  expect broken_rule(book, "sue", db => db.remove_season("season")).contains("is fixed")
  expect broken_rule(book, "ann", put_anns_third_first).contains("only you can reorder")
}
