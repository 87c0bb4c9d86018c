import time
import ./scenes { plan_from }

// Gives the closing time, the start and the end of three days off, in UTC.
fn moments(zone_name: Str, first_day: Str, closing_day: Str, hour: Int, minute: Int) -> List<Text> {
  closing_time = time.TimeOfDay.of(hour, minute, 0) else panic("not a time")
  plan = Plan { ..plan_from(first_day, closing_day: closing_day), closing_time }
  period = period_for("holiday", plan, zone_name)
  [period.closes, period.starts, period.ends].map(it => zone.format("%b %d %H:%M", it))
}

test "a period closes, starts and ends by the clock where it was listed" {
  expect moments("Asia/Tokyo", "2027-08-13", "2027-07-01", 17, 0)
    == ["Jul 01 08:00", "Aug 12 15:00", "Aug 15 15:00"]
}

test "a closing time that the clocks skip or repeat has the later of its meanings" {
  expect moments("Europe/Berlin", "2027-03-29", "2027-03-28", 2, 30)
    == ["Mar 28 01:30", "Mar 28 22:00", "Mar 31 22:00"]
  expect moments("Europe/Berlin", "2027-11-01", "2027-10-31", 2, 30)
    == ["Oct 31 01:30", "Oct 31 23:00", "Nov 03 23:00"]
}

// Nuuk's clocks go from 23:00 on March 27 straight to midnight.
test "a skipped closing time can't leave requests open into the first day" {
  expect moments("America/Nuuk", "2027-03-28", "2027-03-27", 22, 59)
    == ["Mar 28 00:59", "Mar 28 01:00", "Mar 31 01:00"]
  expect moments("America/Nuuk", "2027-03-28", "2027-03-27", 23, each(30, 0)) fails e
    and e.message == "Requests have to close before the first day."
}
