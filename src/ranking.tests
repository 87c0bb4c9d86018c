import ./history { outcome }

fn christmas_order(requests: [Text], past: History) -> Text {
  rank(requests, past, "christmas", 2027).map(it => it.person_id).join(" ")
}

test "more refusals come first, however many holidays they've been granted" {
  var past: History = Map()
  past["bo"] = [outcome("christmas", 2026, :waiting)]
  past["cy"] = [
    outcome("christmas", 2025, :waiting),
    outcome("christmas", 2026, :waiting),
    outcome("easter", 2027, :granted),
  ]
  expect christmas_order(["ann", "bo", "cy"], past) == "cy bo ann"
}

test "with equal refusals, fewer holidays granted that year come first" {
  var past: History = Map()
  past["ann"] = [outcome("easter", 2027, :granted)]
  past["bo"] = [outcome("easter", 2026, :granted), outcome("summer", 2026, :granted)]
  expect christmas_order(["ann", "bo"], past) == "bo ann"
}

test "a full tie goes to whoever asked first, and a refusal elsewhere doesn't break it" {
  var past: History = Map()
  past["ann"] = [outcome("easter", 2027, :waiting)]
  expect christmas_order(["cy", "ann", "bo"], past) == "cy ann bo"
  expect christmas_order([], past) == ""
}
