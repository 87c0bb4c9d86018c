pub fn outcome(holiday_id: Str, year: Int, status: Status) -> Outcome {
  Outcome { holiday_id, first_day: time.Date.of(year, 6, 1) else panic("not a year"), status }
}

// Takes one status for each Christmas from 2020 on.
fn refused_years(statuses: [Status]) -> List<Int> {
  outcomes = List.filled_by(statuses.size, i => outcome("christmas", 2020 + i, statuses[i]))
  refusals(outcomes, "christmas").map(it => Int(it.first_day.year))
}

test "refusals add up until the holiday is granted" {
  expect refused_years([]).is_empty()
  expect refused_years([:waiting, :stood_down, :offered]) == [2020, 2021, 2022]
  expect refused_years([:waiting, each(Status.granted, Status.promoted), :waiting]) == [2022]
}

test "a place or a turn that someone else gave up is a refusal" {
  expect refused_years([:waiting, :taken_back, :struck_off]) == [2020, 2021, 2022]
}

test "a place that was given back neither clears refusals nor adds one" {
  expect refused_years([:waiting, :returned, :waiting]) == [2020, 2022]
}

test "another holiday neither adds refusals nor clears them" {
  refused = outcome("christmas", 2024, :waiting)
  outcomes = [copy refused, outcome("easter", 2025, :granted), outcome("easter", 2026, :waiting)]
  expect refusals(outcomes, "christmas") == [refused]
}

test "refusals go by the dates, and not by the order that they were saved in" {
  outcomes = [outcome("christmas", 2026, :granted), outcome("christmas", 2025, :waiting)]
  expect refusals(outcomes, "christmas").is_empty()
}

test "only places that were kept count as granted, and only in their own year" {
  outcomes = Status.all.map(status => outcome(status.name, 2027, status))
  expect grants(outcomes, 2027).map(it => it.status) == [Status.granted, Status.promoted]
  expect grants(outcomes, each(2026, 2028)).is_empty()
}
