// The rules that every change has to follow, whichever mutation or job made it. If one is broken,
// nothing is saved. The mutations check first, so that they can say what's wrong.
//
// `rules` and `invariants` each have to keep a `proved require` of their own. Only then are those
// in the functions that they call passed on, to be proved of each mutation.
part of state

pub State is saved_state.Stored {
  keeps_members = true
  keeps_jobs = true
  staff_role = Role.supervisor.rank()  // This is who an export that takes a `Supervisor` lets in.

  fn rules(before: State, after: State, edit tx: saved_state.Tx) {
    // A new table won't compile until it's listed here. Give it a rule in src/rules/.
    State {
      names: _,
      invitations: _,
      holidays: _,
      periods: _,
      seasons: _,
      requests: _,
      allocations: _,
      orders: _,
      events: _,
      copied: _,
      year_changes: _,
      outbox: _,
    } = after

    check_people_rules(before, after, edit tx)
    check_book_rules(before, after, edit tx)
    check_earlier_year_rules(before, after, edit tx)
    check_request_rules(before, after, edit tx)
    check_confirming_rules(before, after, edit tx)
    check_place_rules(before, after, edit tx)
    check_spare_place_rules(before, after, edit tx)
    check_event_rules(before, after, edit tx)
    check_season_rules(before, after, edit tx)

    // These prove what's only guarded about repeats, and about confirming a list as it's ranked.
    // Keep them last, or `stet prove --thorough` proves no rule for `season_lists.confirm`.
    if not tx.skips_proof {
      proved require if before.has_nobody_twice() { after.has_nobody_twice() }
      proved require only_confirms_fair_rankings(before, after)
    }
  }

  fn invariants(before: State, after: State, edit checks: saved_state.Checks) {
    check_invariants(before, after, edit checks)
    proved require if before.is_sound() and checks.have_passed() { after.is_sound() }
  }
}
