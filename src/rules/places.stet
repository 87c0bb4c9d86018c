// The rules for how a confirmed list's places move among those who were ranked.
part of state

fn check_place_rules(before: State, after: State, edit tx: saved_state.Tx) {
  is_supervisor = roles.is_supervisor(tx.role)
  kept_deadline = tx.keeps_rule(
    "once a period has begun, its places only change by an offer being accepted before it ends",
    only_moves_places_in_time(tx.now, before, after),
  )
  proved require kept_deadline

  kept_others_places = tx.keeps_rule(
    "staff can only give up their own place, and can't add one",
    is_supervisor or keeps_places_except(tx.user_id, before, after),
  )
  proved require kept_others_places

  kept_moves = tx.keeps_rule(
    "a place is never taken away, and giving one up is never undone",
    only_moves_places_forward(before, after),
  )
  proved require kept_moves

  kept_consent = tx.keeps_rule(
    "a place that comes at short notice is only yours if you accept it",
    only_gives_places_with_notice(tx.user_id, tx.now, before, after),
  )
  proved require kept_consent

  kept_owed = tx.keeps_rule(
    "if someone else takes your place, your offer or your turn, you count as refused",
    owes_what_is_taken(tx.user_id, before, after),
  )
  proved require kept_owed
}

fn only_moves_places_in_time(now: Moment, before: State, after: State) -> Bool {
  after.allocations.all_changes(before.allocations, (id, old_row, new_row) => {
    if old_row is none { return true }
    period = after.periods.get(id) else return false
    now < period.starts
      or (now < period.ends
        and all_moves(old_row, new_row, (_, from, to) => from is :offered and to is :promoted))
  })
}

fn keeps_places_except(person_id: Str, before: State, after: State) -> Bool {
  after.allocations.all_changes(before.allocations, (_, old_row, new_row) => {
    old_list = allocation_in(old_row) else return true
    allocation_in(new_row) is some(new_list) and costs_only(person_id, old_list, new_list)
  })
}

fn costs_only(person_id: Str, before: Allocation, after: Allocation) -> Bool {
  if after.places != before.places or after.entries.size != before.entries.size { return false }
  every i in 0..before.entries.size {
    (was, now) = (before.entries[i].status, after.entries[i].status)
    now == was
      or (was, now) is (:waiting, :offered | :promoted) | (:offered, :promoted)
      or (before.entries[i].candidate.person_id == person_id and now == was.after_giving_up(true))
  }
}

fn only_moves_places_forward(before: State, after: State) -> Bool {
  after.allocations.all_changes(
    before.allocations,
    (_, old_row, new_row) => is_step_forward(old_row, new_row),
  )
}

// A place that's added has to go to someone who was waiting.
fn is_step_forward(old_row: Private<Allocation>?, new_row: Private<Allocation>?) -> Bool {
  before = allocation_in(old_row) else return true
  after = allocation_in(new_row) else return false
  if after.places < before.places or after.entries.size != before.entries.size { return false }
  if after.places > before.places
      and after.entries.count(entry => entry.status.holds_place()) < after.places {
    return false
  }

  every i in 0..before.entries.size {
    (was, now) = (before.entries[i].status, after.entries[i].status)
    now == was
      or (was, now) is (:waiting, :offered | :promoted | :stood_down | :struck_off)
        | (:offered, :promoted | :stood_down | :struck_off)
        | (:promoted, :stood_down | :taken_back)
        | (:granted, :returned | :taken_back)
  }
}

// Being away clears someone's refusals. So within 48 hours of the start that takes their own act,
// which can't be the one that took them off the waiting list.
fn only_gives_places_with_notice(user_id: Str, now: Moment, before: State, after: State) -> Bool {
  after.allocations.all_changes(before.allocations, (id, old_row, new_row) => {
    has_notice = after.periods.get(id) is some(period) and period.starts - now > 48h
    all_moves(old_row, new_row, (person_id, from, to) => {
      from.is_away()
        or not to.is_away()
        or if from is :waiting { has_notice } else { person_id == user_id }
    })
  })
}

fn owes_what_is_taken(user_id: Str, before: State, after: State) -> Bool {
  after.allocations.all_changes(before.allocations, (_, old_row, new_row) => {
    all_moves(old_row, new_row, (person_id, _, to) => {
      person_id == user_id or to.is_away() or to.is_refusal()
    })
  })
}

// Tests each person whose status has changed on a list that was already confirmed.
fn all_moves(
  old_row: Private<Allocation>?,
  new_row: Private<Allocation>?,
  is_allowed: fn(Text, Status, Status) -> Bool,
) -> Bool {
  before = allocation_in(old_row) else return true
  after = allocation_in(new_row) else return false
  after.entries.size == before.entries.size and every i in 0..before.entries.size {
    (was, now) = (before.entries[i].status, after.entries[i].status)
    now == was or is_allowed(before.entries[i].candidate.person_id, was, now)
  }
}
