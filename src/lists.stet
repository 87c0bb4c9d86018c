// A period's whole list, which a supervisor reads and confirms.
import calls { Seen }
import json { Json }
import server/backend { Now, Tx }
import ../share/plan { Plan }
import ../share/standing { SparePlace }
import ../share/status { Status }
import ./access
import ./allocation { Allocation, Entry }
import ./notices { about_period }
import ./roles { Supervisor }
import ./state { State }

// Until the list is confirmed, `status` is what confirming it would make it.
pub data Line {
  key person_id: Text,
  position: Int,
  refused_in: List<Int>,
  granted: List<Text>,
  higher_choices: Size,
  status: Status,
}

// All that a supervisor agrees to by confirming. The page sends it back as it was shown.
pub data RankedList {
  period_id: Text,
  plan: Plan,
  lines: List<Line>,
  spares_taken: List<SparePlace> = [],
}

pub RankedList is Json { spares_taken as "latecomers" }

// `obstacle` says why the list can't be confirmed now. The `names`, by id, aren't part of the list,
// or anyone on it could hold it up by changing theirs.
pub data Review { list: RankedList, names: Map<Text, Text>, obstacle: Text? }

export query review(supervisor: Supervisor, db: State, now: Now, id: Text) -> Review {
  // Each line is for the person at that position, and comes with their own name.
  claim if succeeds {
    result.list.period_id == id
      and if db.allocation(id) is some(saved) {
        shows(db, result.list, saved)
      } else {
        is_current(db, result.list)
      }
  }

  claim if succeeds {
    every line in result.list.lines {
      db.names.row(line.person_id) is some(theirs)
        and result.names.get(line.person_id) is some(sent)
        and sent == theirs
    }
  }

  claim if succeeds {
    every it in result.list.spares_taken {
      db.names.row(it.person_id) is some(theirs)
        and result.names.get(it.person_id) is some(sent)
        and sent == theirs
    }
  }

  list = ranked_list(db, id, access.whole_list(db, supervisor, id))
  names = names_for(db, list.lines.map(line => line.person_id) + spare_taker_ids(list))
  Review { list, names, obstacle: obstacle_to_confirming_alone(db, id, now) }
}

pub fn spare_taker_ids(list: RankedList) -> List<Text> { list.spares_taken.map(it => it.person_id) }

pub fn names_for(db: State, person_ids: [Text]) -> Map<Text, Text> {
  claim every id in person_ids {
    db.names.row(id) is some(theirs) and result.get(id) is some(sent) and sent == theirs
  }

  Map.of(person_ids, id => (id, Text(db.name_of(id))))
}

export mutation confirm(_: Supervisor, edit db: State, edit tx: Tx, seen: Seen<RankedList>) {
  claim before State.set_allocation { Seen.check_unchanged returned _ }

  // What's saved is the very list that was shown.
  claim if succeeds {
    db.allocation(seen.value.period_id) is some(saved) and shows(db, seen.value, saved)
  }

  // A list that may be confirmed is only refused if its plan, people, figures or results differ.
  claim succeeds
    == (may_be_confirmed(old db, seen.value.period_id, old tx.now)
      and (old db).season_id_of(seen.value.period_id) is none
      and is_current(old db, seen.value))

  id = seen.value.period_id
  if obstacle_to_confirming_alone(db, id, tx.now) is some(obstacle) { fail calls.invalid(obstacle) }
  list = db.proposal(id, db.period(id), db.history())
  seen.check_unchanged(
    ranked_list(db, id, list),
    "This list has changed since it was shown. Read it again before you confirm.",
  )

  db.set_allocation(id, list)
  db.add_event(edit tx, id, :confirmed)
  notices.queue_unless_known(edit db, edit tx, db.requests_for(id), about_period(db, id), :decided)
}

spec fn is_current(db: State, shown: RankedList) -> Bool {
  period = db.periods.row(shown.period_id) else return false
  if db.season_id_of(shown.period_id) is some(season_id) {
    return db.season_proposal(season_id, db.history()).get(shown.period_id) is some(list)
      and shows(db, shown, list)
  }

  shows(db, shown, db.proposal(shown.period_id, period, db.history()))
}

pub spec fn shows(db: State, shown: RankedList, list: Allocation) -> Bool {
  db.periods.row(shown.period_id)?.plan == shown.plan
    and shown.spares_taken == list.spares_taken
    and shown.lines.size == list.entries.size
    and every index, line in shown.lines {
      Entry { candidate, status } = list.entries[index]
      line.position == index + 1
        and line.person_id == candidate.person_id
        and line.status == status
        and line.refused_in == candidate.refused_in
        and line.higher_choices == candidate.higher_choices
        and line.granted.size == candidate.granted_ids.size
        and every i, holiday_id in candidate.granted_ids {
          db.holidays.row(holiday_id) is some(holiday) and holiday.name == line.granted[i]
        }
    }
}

pub fn ranked_list(db: State, id: Str, list: Allocation) -> RankedList {
  claim succeeds == db.periods.has(id)
  claim if succeeds { result.period_id == id and shows(db, result, list) }

  // It has nothing else in it that could stop a confirmation.
  claim every shown: RankedList {
    if succeeds and shown.period_id == id and shows(db, shown, list) { shown == result }
  }

  var lines = List<Line>()
  for index, entry in list.entries {
    candidate = entry.candidate
    lines.push(Line {
      person_id: candidate.person_id,
      position: index + 1,
      refused_in: candidate.refused_in,
      granted: db.holiday_names(candidate.granted_ids),
      higher_choices: candidate.higher_choices,
      status: entry.status,
    })
  }

  RankedList { period_id: id, plan: db.period(id).plan, lines, spares_taken: list.spares_taken }
}

fn obstacle_to_confirming_alone(db: State, id: Str, now: Moment) -> Text? {
  claim if succeeds {
    (result is none) == (may_be_confirmed(db, id, now) and db.season_id_of(id) is none)
  }

  claim if may_be_confirmed(db, id, now) { succeeds }

  if db.season_id_of(id) is some(season_id)
      and not db.is_confirmed(id)
      and not db.has_begun(id, now) {
    return "{db.title_of(db.period(id))} is part of {db.season(season_id).name}, which is confirmed as one."
  }

  obstacle_to_confirming(db, id, now)
}

pub fn obstacle_to_confirming(db: State, id: Str, now: Moment) -> Text? {
  claim succeeds == db.periods.has(id)
  claim if succeeds { (result is none) == may_be_confirmed(db, id, now) }

  period = db.period(id)
  if db.is_confirmed(id) { return "{db.title_of(period)} has already been confirmed." }
  if now >= period.starts {
    return "{db.title_of(period)} has begun, so its list can't be confirmed. Cancel it and copy in what really happened, or move it to later dates."
  }

  if now < period.closes {
    return "You can confirm this list once requests have closed."
  }

  for (other_id, other) in db.periods.all().to_list() {
    is_earlier =
      other.holiday_id == period.holiday_id and other.plan.first_day < period.plan.first_day
    if is_earlier and not db.is_confirmed(other_id) {
      remedy = if now < other.starts { "Confirm" } else { "Move" }
      return "{remedy} or cancel {db.title_of(other)} first, since its refusals count here."
    }
  }

  none
}

pub spec fn may_be_confirmed(db: State, id: Str, now: Moment) -> Bool {
  period = db.periods.row(id) else return false
  not db.is_confirmed(id) and period.closes <= now < period.starts and every other_id: Text {
    if db.periods.row(other_id) is some(other)
        and other.holiday_id == period.holiday_id
        and other.plan.first_day < period.plan.first_day {
      db.is_confirmed(other_id)
    }
  }
}
