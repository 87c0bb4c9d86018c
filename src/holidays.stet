// The holidays that come round each year.
import calls { Edit }
import unicode
import server/backend { Tx }
import ../share/names { reading_key }
import ../share/plan { HolidayName }
import ./roles { Supervisor }
import ./state { State }

pub data Holiday { key id: Text, name: HolidayName }

export query list(_: Supervisor, db: State) -> List<Holiday> { in_use(db) }

export mutation rename(
  _: Supervisor,
  edit db: State,
  id: Text,
  name: Edit<HolidayName>,
) -> HolidayName {
  saved = db.holidays.get(id) else fail calls.not_found()
  renamed = named(name.over(saved.name))
  if id_named(db, renamed.name) is some(other_id) and other_id != id {
    fail calls.invalid("Another holiday has that name.")
  }

  db.holidays.put(id, renamed)
  renamed.name
}

// These are in the order of the calendar. One whose periods were all canceled is left out.
pub fn in_use(db: State) -> List<Holiday> {
  periods = db.periods.all().values().sorted_by(period => period.plan.first_day.day_of_year())
  ids = Set.of(periods.map(period => period.holiday_id) + db.copied_years().map(it => it.0))
  ids.map(id => Holiday { id, name: db.holiday_name(id) })
}

// Returns the id of the holiday whose name reads the same as this, and adds one if there's none.
pub fn find_or_add(edit db: State, edit tx: Tx, name: HolidayName) -> Text {
  if id_named(db, name) is some(known_id) { return known_id }
  id = tx.new_id()
  db.holidays.insert(id, named(name))
  id
}

// A book from an earlier release may have two that read the same. Each keeps its own spelling.
fn id_named(db: State, name: Str) -> Text? {
  alike = in_use(db).filter(it => reading_key(it.name) == reading_key(name))
  exact = alike.find_where(it => unicode.name_key(it.name) == unicode.name_key(name))
  alike.get(exact else 0)?.id
}

fn named(typed: Str) -> state.Holiday {
  name = HolidayName.of(unicode.trim(typed)) else fail calls.invalid("Name the holiday.")
  state.Holiday { name }
}
