// The books that several scenes start from.
import server/scenarios { TestClient }
import ../share/plan { HolidayName }
import ./scenes {
  ask_for, confirm_list, first_supervisor, invited, list_period, supervisor_named_sue,
  wait_for_closing, wait_until,
}

pub data TwoYears { id: Text, next_id: Text, sue: TestClient, ann: TestClient, bo: TestClient }

// Ann and then Bo have asked for a holiday's one place in 2027 and in 2028. It starts on the same
// day in both, as in "12-24".
pub fn two_years_of(holiday: HolidayName, month_and_day: Str) -> TwoYears {
  (sue, ann, bo) = (supervisor_named_sue(), invited("Ann"), invited("Bo"))
  id = list_period(sue, holiday, "2027-{month_and_day}")
  next_id = list_period(sue, holiday, "2028-{month_and_day}")
  for period_id in [id, next_id] { ask_for(period_id, [ann, bo]) }
  TwoYears { id, next_id, sue, ann, bo }
}

pub data Carnival {
  id: Text,
  next_id: Text,
  sue: TestClient,
  ann: TestClient,
  bo: TestClient,
  cy: TestClient,
  di: TestClient,
}

// Ann and Bo have the two places from March 5, and Cy and Di are waiting. All four have also asked
// for next year's.
pub fn confirmed_carnival() -> Carnival {
  (sue, ann, bo, cy, di) =
    (first_supervisor(), invited("Ann"), invited("Bo"), invited("Cy"), invited("Di"))
  id = list_period(sue, "Carnival", "2027-03-05", places: 2)
  next_id = list_period(sue, "Carnival", "2028-03-04")
  for period_id in [id, next_id] { ask_for(period_id, [ann, bo, cy, di]) }
  wait_for_closing()
  confirm_list(sue, id)
  Carnival { id, next_id, sue, ann, bo, cy, di }
}

pub data Easter { id: Text, sue: TestClient, ann: TestClient, bo: TestClient, cy: TestClient }

// Ann has the place for March 26 to 28, Bo and Cy are waiting, and the time is `utc`.
pub fn easter_at(utc: Str) -> Easter {
  (sue, ann, bo, cy) = (supervisor_named_sue(), invited("Ann"), invited("Bo"), invited("Cy"))
  id = list_period(sue, "Easter", "2027-03-26")
  ask_for(id, [ann, bo, cy])
  wait_for_closing()
  confirm_list(sue, id)
  wait_until(utc)
  Easter { id, sue, ann, bo, cy }
}

pub data Spares { id: Text, sue: TestClient, ann: TestClient, fay: TestClient, gus: TestClient }

// Only Ann asked for Christmas 2027, and it's confirmed with `count` places to spare.
pub fn spare_christmas(count: Int) -> Spares {
  (sue, ann, fay, gus) = (supervisor_named_sue(), invited("Ann"), invited("Fay"), invited("Gus"))
  id = list_period(sue, "Christmas", "2027-12-24", places: count + 1)
  ask_for(id, [ann])
  wait_for_closing()
  confirm_list(sue, id)
  Spares { id, sue, ann, fay, gus }
}

// The three periods each have one place, and close together on March 2.
pub data Winter {
  sue: TestClient,
  ann: TestClient,
  bo: TestClient,
  thanksgiving: Text,
  christmas: Text,
  new_year: Text,
}

// They're listed out of date order, so that their ids can't stand in for it.
pub fn winter() -> Winter {
  (sue, ann, bo) = (first_supervisor(), invited("Ann"), invited("Bo"))
  christmas = list_period(sue, "Christmas", "2027-12-24")
  new_year = list_period(sue, "New Year", "2028-01-01")
  thanksgiving = list_period(sue, "Thanksgiving", "2027-11-25")
  Winter { sue, ann, bo, thanksgiving, christmas, new_year }
}
