// How a supervisor lists, changes and cancels periods.
import calls { Edit, Seen }
import server/backend { Tx }
import ../share/plan { HolidayName, Plan }
import ./holidays
import ./notices { about_period }
import ./roles { Supervisor }
import ./scheduling
import ./seasons
import ./state { Period, State }

// `zone_name` is the time zone of the supervisor's device. Returns the new period's id.
export mutation add(
  _: Supervisor,
  edit db: State,
  edit tx: Tx,
  zone_name: Text,
  plan: Plan,
  holiday: HolidayName,
) -> Text {
  period = scheduling.period_for(holidays.find_or_add(edit db, edit tx, holiday), plan, zone_name)
  id = tx.new_id()
  scheduling.check_can_be_asked_for(period, tx.now)
  scheduling.check_fits(db, id, period)
  db.periods.insert(id, period)
  notices.queue_unless_known(edit db, edit tx, db.team_ids(), about_period(db, id), :listed)
  id
}

// The requests stay. Moving the closing time into the future opens a closed period again.
export mutation update(
  _: Supervisor,
  edit db: State,
  edit tx: Tx,
  id: Text,
  change: Edit<Plan>,
) -> Plan {
  saved = unconfirmed_period(db, id)
  period = scheduling.period_for(saved.holiday_id, change.over(saved.plan), saved.zone_name)
  if period.closes != saved.closes { scheduling.check_can_be_asked_for(period, tx.now) }
  scheduling.check_fits(db, id, period)
  db.periods.put(id, period)
  seasons.check_still_fits(db, id)

  // Someone who left after it had begun is still on its list, and can't use the new dates.
  if saved.starts <= tx.now < period.starts { db.remove_leavers_requests(id, tx.members) }

  if (period.closes, period.starts, period.ends) != (saved.closes, saved.starts, saved.ends) {
    notices.queue_unless_known(edit db, edit tx, db.team_ids(), about_period(db, id), :rescheduled)
  }

  period.plan
}

// Nobody is refused by a cancellation, so it earns nobody priority.
export mutation cancel(_: Supervisor, edit db: State, edit tx: Tx, id: Text, seen: Seen<Plan>) {
  seen.check_unchanged(unconfirmed_period(db, id).plan)
  notices.queue_unless_known(edit db, edit tx, db.team_ids(), about_period(db, id), :canceled)
  db.remove_period(id)
  seasons.drop_period(edit db, edit tx, id)
}

fn unconfirmed_period(db: State, id: Str) -> Period {
  period = db.period(id)
  if db.is_confirmed(id) {
    fail calls.invalid(
      "{db.title_of(period)} has been confirmed, so it can't be changed or canceled."
    )
  }

  period
}
