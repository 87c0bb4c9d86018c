// Results from before the team used this book, which a supervisor copies in. Without them, whoever
// missed out last year would start level with whoever didn't.
import calls { Seen }
import fields
import time
import extra/data_table { Query, ServerPage }
import server/backend { Tx }
import ../share/plan { HolidayName }
import ./access
import ./holidays
import ./roles { Supervisor }
import ./state { CopiedResult, State }

pub type Year = Int where 1900 <= it <= 9999, "Enter a year with four digits."

pub data Colleague { id: Text, name: Text }

pub data EarlierYear {
  holiday_id: Text,
  holiday: Text,
  year: Int,
  granted: List<Colleague>,
  refused: List<Colleague>,
}

// What a year said, before or after a change.
pub data Version { granted: List<Colleague>, refused: List<Colleague> }

// `before` is none if the year was being added, and `after` is none if it was being removed.
pub data LogEntry {
  id: Text,
  at: Moment,
  by: Colleague,
  title: Text,
  before: Version?,
  after: Version?,
}

pub Version is fields.Fields
pub LogEntry is fields.Fields
pub Colleague is fields.Fields
pub EarlierYear is fields.Fields

export query list(supervisor: Supervisor, db: State) -> List<EarlierYear> {
  db.copied_years().map(((holiday_id, year)) => shown(db, supervisor, holiday_id, year))
}

// Gives the newest first. It's in pages, since it only ever grows.
export query log(supervisor: Supervisor, db: State, query: Query) -> ServerPage<LogEntry> {
  page = query.page_of(db.year_change_ids())
  ServerPage {
    rows: page.rows.map(id => log_entry(db, supervisor, id)),
    total: page.total,
    query: page.query,
  }
}

export mutation add(
  _: Supervisor,
  edit db: State,
  edit tx: Tx,
  holiday: HolidayName,
  year: Year,
  granted: List<Text>,
  refused: List<Text>,
) {
  if year > time.date(tx.now).year {
    fail calls.invalid("That year hasn't come yet.", field: "year")
  }

  holiday_id = holidays.find_or_add(edit db, edit tx, holiday)
  is_listed = db.periods.all().values().any(period => {
    period.holiday_id == holiday_id and period.plan.first_day.year == year
  })

  if is_listed or db.is_copied(holiday_id, year) {
    fail calls.invalid(
      "{db.holiday_name(holiday_id)} {year} is already in the book.",
      field: "year",
    )
  }

  for id in db.periods.all().keys() {
    if db.is_unconfirmed_before(id, holiday_id, year) {
      title = db.title_of(db.period(id))
      fail calls.invalid(
        "Move or cancel {title} first, or this year would count toward it.",
        field: "year",
      )
    }
  }

  db.set_copied_result(edit tx, holiday_id, year, checked_result(db, granted, refused))
}

export mutation correct(
  supervisor: Supervisor,
  edit db: State,
  edit tx: Tx,
  seen: Seen<EarlierYear>,
  granted: List<Text>,
  refused: List<Text>,
) {
  EarlierYear { holiday_id, year, .. } = seen.value
  seen.check_unchanged(
    shown(db, supervisor, holiday_id, year),
    "Someone else has changed this year. Close this form, and open it again.",
  )
  db.set_copied_result(edit tx, holiday_id, year, checked_result(db, granted, refused))
}

export mutation remove(
  supervisor: Supervisor,
  edit db: State,
  edit tx: Tx,
  seen: Seen<EarlierYear>,
) {
  EarlierYear { holiday_id, year, .. } = seen.value
  seen.check_unchanged(shown(db, supervisor, holiday_id, year))
  db.set_copied_result(edit tx, holiday_id, year, none)
}

fn checked_result(db: State, granted: List<Text>, refused: List<Text>) -> CopiedResult {
  claim if succeeds {
    result.granted_ids == granted and result.refused_ids == refused
  }

  claim if succeeds { (granted + refused).all_distinct(id => id) }

  everyone = granted + refused
  if everyone.is_empty() { fail calls.invalid("Choose at least one person.") }
  for id in everyone {
    if not db.names.has(id) { fail calls.invalid("One of those people isn't on the team.") }
    if everyone.count(other => other == id) > 1 {
      fail calls.invalid("{db.name_of(id)} is there twice.")
    }
  }

  CopiedResult { granted_ids: granted, refused_ids: refused }
}

fn shown(db: State, supervisor: Supervisor, holiday_id: Str, year: Int) -> EarlierYear {
  Version { granted, refused } =
    version_of(db, access.copied_result(db, supervisor, holiday_id, year))
  EarlierYear { holiday_id, holiday: db.holiday_name(holiday_id), year, granted, refused }
}

fn log_entry(db: State, supervisor: Supervisor, id: Str) -> LogEntry {
  change = access.year_change(db, supervisor, id)
  LogEntry {
    id,
    at: change.at,
    by: colleague(db, change.by_id),
    title: "{db.holiday_name(change.holiday_id)} {change.year}",
    before: change.before.map(copied => version_of(db, copied)),
    after: change.after.map(copied => version_of(db, copied)),
  }
}

fn version_of(db: State, copied: CopiedResult) -> Version {
  Version {
    granted: copied.granted_ids.map(id => colleague(db, id)),
    refused: copied.refused_ids.map(id => colleague(db, id)),
  }
}

fn colleague(db: State, id: Str) -> Colleague { Colleague { id, name: db.name_of(id) } }
