// A period's whole list, which a supervisor reads and confirms.
import calls { Seen }
import fields
import server/backend { Now, Tx }
import ../share/plan { Plan }
import ../share/status { Status }
import ./access
import ./notices
import ./roles { Supervisor }
import ./state { State }

// Until the list is confirmed, `status` is what confirming it would make it.
pub data Line {
  key person_id: Text,
  position: Int,
  name: Text,
  refused_in: List<Int>,
  granted: List<Text>,
  status: Status,
}

pub Line is fields.Fields

// All that a supervisor agrees to by confirming. The page sends it back as it was shown.
pub data RankedList { period_id: Text, plan: Plan, lines: List<Line> }

// `obstacle` says why the list can't be confirmed now.
pub data Review { list: RankedList, obstacle: Text? }

export query review(supervisor: Supervisor, db: State, now: Now, id: Text) -> Review {
  Review { list: ranked_list(db, supervisor, id), obstacle: obstacle_to_confirming(db, id, now) }
}

export mutation confirm(
  supervisor: Supervisor,
  edit db: State,
  edit tx: Tx,
  seen: Seen<RankedList>,
) {
  claim before State.set_allocation { Seen.check_unchanged returned _ }

  id = seen.value.period_id
  if obstacle_to_confirming(db, id, tx.now) is some(obstacle) { fail calls.invalid(obstacle) }
  seen.check_unchanged(
    ranked_list(db, supervisor, id),
    "This list has changed since it was shown. Read it again before you confirm.",
  )

  db.set_allocation(id, db.proposal(id, db.period(id), db.history()))
  db.add_event(edit tx, id, :confirmed)
  notices.tell(db, edit tx, db.requests_for(id), id, :decided)
}

fn ranked_list(db: State, supervisor: Supervisor, id: Str) -> RankedList {
  var lines = List<Line>()
  for index, entry in access.whole_list(db, supervisor, id).entries {
    candidate = entry.candidate
    lines.push(Line {
      person_id: candidate.person_id,
      position: index + 1,
      name: db.name_of(candidate.person_id),
      refused_in: candidate.refused_in,
      granted: db.holiday_names(candidate.granted_ids),
      status: entry.status,
    })
  }

  RankedList { period_id: id, plan: db.period(id).plan, lines }
}

fn obstacle_to_confirming(db: State, id: Str, now: Moment) -> Text? {
  claim succeeds == db.periods.has(id)
  claim if succeeds { (result is none) == may_be_confirmed(db, id, now) }

  period = db.period(id)
  if db.is_confirmed(id) { return "{db.title_of(period)} has already been confirmed." }
  if now < period.closes {
    return "You can confirm this list once requests have closed."
  }

  for (other_id, other) in db.periods.all().to_list() {
    is_earlier =
      other.holiday_id == period.holiday_id and other.plan.first_day < period.plan.first_day
    if is_earlier and not db.is_confirmed(other_id) {
      return "Confirm or cancel {db.title_of(other)} first, since its refusals count here."
    }
  }

  none
}

spec fn may_be_confirmed(db: State, id: Str, now: Moment) -> Bool {
  period = db.periods.row(id) else return false
  not db.is_confirmed(id) and now >= period.closes and every other_id: Text {
    if db.periods.row(other_id) is some(other)
        and other.holiday_id == period.holiday_id
        and other.plan.first_day < period.plan.first_day {
      db.is_confirmed(other_id)
    }
  }
}
