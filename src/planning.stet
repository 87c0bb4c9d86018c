// How a supervisor lists periods.
import server/backend { Tx }
import ../share/plan { HolidayName, Plan }
import ./holidays
import ./roles { Supervisor }
import ./scheduling
import ./state { State }

// `zone_name` is the time zone of the supervisor's device. Returns the new period's id.
export mutation add(
  _: Supervisor,
  edit db: State,
  edit tx: Tx,
  zone_name: Text,
  plan: Plan,
  holiday: HolidayName,
) -> Text {
  period = scheduling.period_for(holidays.find_or_add(edit db, edit tx, holiday), plan, zone_name)
  id = tx.new_id()
  scheduling.check_can_be_asked_for(period, tx.now)
  scheduling.check_fits(db, id, period)
  db.periods.insert(id, period)
  id
}
