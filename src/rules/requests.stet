// The rules for asking and withdrawing.
part of state

fn check_request_rules(before: State, after: State, edit tx: saved_state.Tx) {
  is_supervisor = roles.is_supervisor(tx.role)
  kept_asking = tx.keeps_rule(
    "people ask for themselves, before the closing time",
    only_asks_for(tx.user_id, tx.now, before, after),
  )
  proved require kept_asking

  kept_withdrawing = tx.keeps_rule(
    "only you can withdraw your request, unless you've left or the period is canceled",
    keeps_requests_except(tx.user_id, is_supervisor, tx.members, before, after),
  )
  proved require kept_withdrawing

  kept_queue = tx.keeps_rule(
    "requests stay in the order that they were made",
    keeps_request_order(before, after),
  )
  proved require kept_queue

  kept_begun = tx.keeps_rule(
    "nobody comes off a list once its period has begun, unless that's canceled",
    only_drops_requests_in_time(tx.now, before, after),
  )
  proved require kept_begun
}

fn only_asks_for(person_id: Str, now: Moment, before: State, after: State) -> Bool {
  after.requests.all_changes(before.requests, (period_id, old_row, new_row) => {
    earlier = requests_in(old_row)
    is_open = after.periods.get(period_id) is some(period) and now < period.closes
    requests_in(new_row).all(id => earlier.has(id) or (id == person_id and is_open))
  })
}

fn keeps_requests_except(
  person_id: Str,
  is_supervisor: Bool,
  accounts: members.Members,
  before: State,
  after: State,
) -> Bool {
  after.requests.all_changes(before.requests, (period_id, old_row, new_row) => {
    remaining = requests_in(new_row)
    requests_in(old_row).all(id => {
      remaining.has(id)
        or id == person_id
        or (is_supervisor and (not after.periods.has(period_id) or has_left(accounts, id)))
    })
  })
}

// A new request goes after those that remain, so nobody can move up in a tie.
fn keeps_request_order(before: State, after: State) -> Bool {
  after.requests.all_changes(before.requests, (_, old_row, new_row) => {
    is_same_queue(requests_in(old_row), requests_in(new_row))
  })
}

fn is_same_queue(earlier: [Text], later: [Text]) -> Bool {
  remaining = earlier.filter(id => later.has(id))
  remaining.size <= later.size and later[..remaining.size] == remaining
}

// Otherwise someone could take the holiday and drop off the list that its result is copied from.
fn only_drops_requests_in_time(now: Moment, before: State, after: State) -> Bool {
  after.requests.all_changes(before.requests, (period_id, old_row, new_row) => {
    remaining = requests_in(new_row)
    not after.has_begun(period_id, now) or requests_in(old_row).all(id => remaining.has(id))
  })
}
