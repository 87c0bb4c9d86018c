// The rules that every change has to follow, whichever mutation or job made it. If one is broken,
// nothing is saved. The mutations check first, so that they can say what's wrong.
part of state

pub State is saved_state.Stored {
  keeps_members = true
  keeps_jobs = true
  staff_role = Role.supervisor.rank()  // This is who an export that takes a `Supervisor` lets in.

  fn rules(before: State, after: State, edit tx: saved_state.Tx) {
    // A new table won't compile until it's listed here.
    State { names, holidays, periods, requests, allocations, events, copied } = after
    is_supervisor = roles.is_supervisor(tx.role)

    only_own_name = names.all_changes(before.names, (id, _, _) => id == tx.user_id)
    tx.guard_rule("only a supervisor can set someone else's name", only_own_name or is_supervisor)

    is_book_unchanged = holidays.all_changes(before.holidays, (_, _, _) => false)
      and periods.all_changes(before.periods, (_, _, _) => false)
      and copied.all_changes(before.copied, (_, _, _) => false)
    kept_book = tx.keeps_rule(
      "only a supervisor can change what's listed",
      is_supervisor or is_book_unchanged,
    )
    proved require kept_book

    is_asked_in_person = requests.all_changes(before.requests, (id, old_row, new_row) => {
      earlier = requests_in(old_row)
      is_open = periods.get(id) is some(period) and tx.now < period.closes
      requests_in(new_row)
        .all(person_id => earlier.has(person_id) or (person_id == tx.user_id and is_open))
    })

    kept_asking =
      tx.keeps_rule("people ask for themselves, before the closing time", is_asked_in_person)
    proved require kept_asking

    are_others_in_place = requests.all_changes(before.requests, (_, old_row, new_row) => {
      requests_in(old_row).filter(id => id != tx.user_id)
        == requests_in(new_row).filter(id => id != tx.user_id)
    })

    tx.guard_rule(
      "staff can't remove or reorder other people's requests",
      is_supervisor or are_others_in_place,
    )

    is_asked_once = requests.all_changes(before.requests, (_, _, row) => {
      Set.of(requests_in(row)).size == requests_in(row).size
    })

    tx.guard_rule("nobody asks twice for one period", is_asked_once)

    is_as_ranked = allocations.all_changes(before.allocations, (id, old_row, new_row) => {
      if old_row is not none { return true }
      period = before.periods.get(id) else return false
      is_supervisor
        and tx.now >= period.closes
        and allocation_in(new_row) == before.proposal(id, period, before.history())
    })

    tx.guard_rule("a supervisor confirms a list as it's ranked, once it has closed", is_as_ranked)

    is_settled = periods.all_changes(before.periods, (id, _, _) => not after.is_confirmed(id))
      and requests.all_changes(before.requests, (id, _, _) => not after.is_confirmed(id))
      and allocations.all_changes(before.allocations, (_, old_row, new_row) => {
        old_row is none or candidates_in(old_row) == candidates_in(new_row)
      })

    tx.guard_rule("a confirmed list keeps its dates, its order and its reasons", is_settled)

    is_in_time = allocations.all_changes(before.allocations, (id, old_row, _) => {
      old_row is none or (periods.get(id) is some(period) and tx.now < period.starts)
    })

    tx.guard_rule("places don't move once a period has begun", is_in_time)

    is_own_place = allocations.all_changes(before.allocations, (_, old_row, new_row) => {
      old_list = allocation_in(old_row) else return true
      new_list = allocation_in(new_row) else return false
      is_supervisor or costs_only(tx.user_id, old_list, new_list)
    })

    tx.guard_rule("staff can only give up their own place, and can't add one", is_own_place)

    is_log_fixed = events.all_old_rows(before.events, _ => false)
    tx.guard_rule("what has happened to a list is never erased", is_log_fixed)
  }
}

fn candidates_in(row: Private<Allocation>?) -> List<ranking.Candidate>? {
  (try allocation_in(row)).entries.map(entry => entry.candidate)
}

fn costs_only(person_id: Str, before: Allocation, after: Allocation) -> Bool {
  if after.places != before.places or after.entries.size != before.entries.size { return false }
  every i in 0..before.entries.size {
    (was, now) = (before.entries[i].status, after.entries[i].status)
    now == was
      or (was is :waiting and now is :promoted)
      or (before.entries[i].candidate.person_id == person_id and now == was.after_giving_up())
  }
}
