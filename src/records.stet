// What the book remembers of each person.
import fields
import time
import server/backend { Now, User }
import ../share/status { Status }
import ./access
import ./history
import ./history { Outcome }
import ./holidays
import ./holidays { Holiday }
import ./roles { Supervisor }
import ./state { State }

// `status` is what it counts as, and is none for a request that was set aside. `period_id` is none
// for a year that was copied in. `taken_by` names whoever else gave it up.
pub data Mark {
  first_day: time.Date,
  status: Status?,
  period_id: Text?,
  taken_by: Text?,
  is_spare: Bool,
}

pub data HolidayRecord { holiday: Holiday, refusals: Size, marks: List<Mark> }
pub data Record { name: Text, holidays: List<HolidayRecord> }

export query mine(user: User, db: State) -> Record { record_of(db, user, user.id) }

export query of_person(user: User, db: State, id: Text) -> Record { record_of(db, user, id) }

// The holidays that they're owed most come first.
fn record_of(db: State, user: User, person_id: Str) -> Record {
  outcomes = access.outcomes_of(db, user, person_id)
  set_aside_ids = access.set_aside_for(db, user, person_id)
  asked_for = holidays.in_use(db)
    .map(it => holiday_record(db, user, person_id, it, outcomes, set_aside_ids))
    .filter(it => not it.marks.is_empty())
  Record { name: db.name_of(person_id), holidays: asked_for.sorted_by(it => -it.refusals) }
}

fn holiday_record(
  db: State,
  user: User,
  person_id: Str,
  holiday: Holiday,
  outcomes: [Outcome],
  set_aside_ids: [Text],
) -> HolidayRecord {
  var marks = outcomes.filter(it => it.holiday_id == holiday.id).map(it => Mark {
    first_day: it.first_day,
    status: it.status,
    period_id: it.source.period_id(),
    taken_by: if it.status.is_given_up() and it.source.period_id() is some(id) {
      db.taker_in(access.events(db, user, id), person_id)
    } else {
      none
    },
    is_spare: it.source is :spare_place(_),
  })

  for id in set_aside_ids {
    period = db.period(id)
    if period.holiday_id != holiday.id { continue }
    marks.push(Mark {
      first_day: period.plan.first_day,
      status: none,
      period_id: id,
      taken_by: none,
      is_spare: false,
    })
  }

  marks.sort_by(mark => mark.first_day)
  HolidayRecord { holiday, refusals: history.refusals(outcomes, holiday.id).size, marks }
}

// `refusals` has a count for each of the book's `holidays`.
pub data TeamRow { id: Text, name: Text, granted: Int, refusals: List<Int> }
pub data TeamBook { year: Int, holidays: List<Holiday>, rows: List<TeamRow> }

pub TeamRow is fields.Fields

export query team(supervisor: Supervisor, db: State, now: Now) -> TeamBook {
  (year, listed) = (time.date(now).year, holidays.in_use(db))
  past = access.whole_history(db, supervisor)
  rows = db.team_ids().map(id => {
    outcomes = past.get(id) else []
    TeamRow {
      id,
      name: db.name_of(id),
      granted: history.grants(outcomes, year).size,
      refusals: listed.map(holiday => Int(history.refusals(outcomes, holiday.id).size)),
    }
  })

  TeamBook { year, holidays: listed, rows }
}
