// Turns a supervisor's plan into a period, or says what's wrong with its dates.
import calls
import tzdata
import zone { LocalTime }
import ../share/plan { Plan }
import ./state { Period, State }

pub fn period_for(holiday_id: Str, plan: Plan, zone_name: Str) -> Period {
  claim if succeeds {
    result.holiday_id == holiday_id and result.plan == plan and result.zone_name == zone_name
  }

  claim if succeeds { result.closes < result.starts }

  if plan.last_day < plan.first_day {
    fail calls.invalid("The last day can't be before the first.", field: "last_day")
  }

  if plan.closing_day >= plan.first_day { fail closes_too_late() }

  local =
    tzdata.load(zone_name) else fail calls.invalid("Your device's time zone isn't known here.")
  day_after =
    plan.last_day.plus_days(1) else fail calls.invalid("That's too far ahead.", field: "last_day")

  // If the clocks change at the closing time, people get the later of its two meanings.
  closes = match local.to_moment(LocalTime { date: plan.closing_day, time: plan.closing_time }) {
    :unique(moment) | :ambiguous(_, moment) | :skipped(_, moment) => moment
  }

  // That can push it into the first day, where the clocks skip the hour before midnight.
  starts = local.start_of_day(plan.first_day)
  if closes >= starts { fail closes_too_late() }
  Period { holiday_id, plan, zone_name, closes, starts, ends: local.start_of_day(day_after) }
}

fn closes_too_late() -> calls.CallError {
  calls.invalid("Requests have to close before the first day.", field: "closing_day")
}

pub fn check_can_be_asked_for(period: Period, now: Moment) {
  if period.closes <= now {
    fail calls.invalid("That time has passed, so nobody could ask.", field: "closing_day")
  }
}

// If a holiday were listed twice for the same days, missing it once would earn two refusals. And
// its periods have to be decided in order, since each one's result ranks the next.
pub fn check_fits(db: State, id: Str, period: Period) {
  require not db.is_confirmed(id)
  claim succeeds
    == (not db.is_copied(period.holiday_id, period.plan.first_day.year)
      and not precedes_a_copied_year(db, period)
      and every other_id: Text { not is_in_the_way(db, other_id, id, period) })

  name = db.holiday_name(period.holiday_id)
  year = period.plan.first_day.year
  if db.is_copied(period.holiday_id, year) {
    fail calls.invalid("{name} {year} has been copied in as an earlier year.", field: "first_day")
  }

  if precedes_a_copied_year(db, period) {
    fail calls.invalid("A later {name} has already been copied in.", field: "first_day")
  }

  for (other_id, other) in db.periods.all().to_list() {
    // This shows the prover which period a refusal is for.
    prove db.periods.row(other_id) == other
      and is_in_the_way(db, other_id, id, period)
        == (other_id != id and clashes(db, other_id, other, period))
    if other_id == id or other.holiday_id != period.holiday_id { continue }
    if other.plan.first_day <= period.plan.last_day
        and period.plan.first_day <= other.plan.last_day {
      fail calls.invalid("{name} is already listed for some of those days.", field: "first_day")
    }

    if other.plan.first_day > period.plan.first_day and db.is_confirmed(other_id) {
      fail calls.invalid("A later {name} has already been confirmed.", field: "first_day")
    }
  }
}

fn precedes_a_copied_year(db: State, period: Period) -> Bool {
  db.copied_years().any(((holiday_id, year)) => {
    holiday_id == period.holiday_id and year > period.plan.first_day.year
  })
}

spec fn is_in_the_way(db: State, other_id: Str, id: Str, period: Period) -> Bool {
  other_id != id
    and db.periods.row(other_id) is some(other)
    and clashes(db, other_id, other, period)
}

spec fn clashes(db: State, other_id: Str, other: Period, period: Period) -> Bool {
  shares_a_day =
    other.plan.first_day <= period.plan.last_day and period.plan.first_day <= other.plan.last_day
  is_later = other.plan.first_day > period.plan.first_day
  other.holiday_id == period.holiday_id
    and (shares_a_day or (is_later and db.is_confirmed(other_id)))
}
