import test_tabs
import server/saved_state
import server/scenarios
import ./main { play }
import ./periods
import ./scenes { ask_for, copy_in, first_supervisor, invited, list_period, summary }
import ./state { CopiedResult, open_book }

with scenarios

test "a holiday that's listed from a phone, with a curly apostrophe, keeps its refusals" {
  play(() => {
    (sue, ann, bo) = (first_supervisor(), invited("Ann"), invited("Bo"))
    copy_in(sue, "New Year's Eve", 2026, granted: [ann], refused: [bo])
    id = list_period(sue, "New Year’s Eve", "2027-12-31")
    ask_for(id, [ann, bo])
    expect summary(sue, id) == "Bo granted, Ann waiting"
  })
}

// The ways that keyboards and pasting give what a reader takes for one character.
table Gap    | text: Str {
  space      | " "
  two_spaces | "  "
  no_break   | "\u{a0}"
  wide       | "\u{3000}"
}

table Apostrophe | text: Str {
  straight       | "'"
  curly          | "’"
  opening        | "‘"
  letter         | "ʼ"
  acute          | "´"
  grave          | "`"
}

table Dash | text: Str {
  minus    | "-"
  hyphen   | "\u{2010}"
  no_break | "\u{2011}"
  short    | "–"
  long     | "—"
}

table Unseen  | text: Str {
  nothing     | ""
  zero_width  | "\u{200b}"
  direction   | "\u{200e}"
  soft_hyphen | "\u{ad}"
}

data Typing { is_upper: Bool, gap: Gap, apostrophe: Apostrophe, dash: Dash, unseen: Unseen }

fn Typing.new_year(self, is_one_day: Bool = false) -> HolidayName {
  days: Text = if is_one_day { "12" } else { "1{@dash.text}2" }
  name: Text = "New{@gap.text}Year{@apostrophe.text}s{@unseen.text} {days}{@gap.text}{@unseen.text}"
  if @is_upper { unicode.upper(name) } else { name }
}

test "two names are one holiday just when they read the same, wherever they're typed" (
  first: Typing,
  second: Typing,
  is_same: Bool,
) with test_tabs {
  set_time_limit(2m)
  play(() => {
    (sue, name) = (first_supervisor(), second.new_year(is_one_day: not is_same))
    copy_in(sue, "Easter", 2026, refused: [sue])
    easter_id = sue.send(Server.holidays.list())[0].id
    copy_in(sue, first.new_year(), 2026, refused: [sue])

    tab = sue.open_tab("/")
    tab.click("List a holiday")
    tab.type("Holiday", name)
    expect tab.is_visible("Earlier refusals of this holiday will count.") == is_same
    tab.close()

    renaming = sue.post_call(Server.holidays.rename(easter_id, Edit.of("Easter", name)))
    expect renaming.status() == if is_same { 400 } else { 200 }

    // Either way, just one holiday has that name now, and she was refused it in 2026.
    copy_in(sue, name, 2025, refused: [sue])
    id = list_period(sue, name, "2027-12-31")
    expect sue.send(Server.periods.one(id)).overview.my_refusals == 2
  })
}

test "two holidays that read the same in an older book are each found by their own spelling" {
  var db = open_book(), tx = saved_state.fake_tx("sue", Moment.epoch())
  spellings: List<HolidayName> = ["New Year's", "New Year’s"]
  for id, name in spellings {
    db.holidays.put("{id}", state.Holiday { name })
    db.set_copied_result(edit tx, "{id}", 2026, CopiedResult {
      granted_ids: ["ann"],
      refused_ids: [],
    })
  }

  expect id_named(db, "new year's") == "0" and id_named(db, "new year’s") == "1"
}
