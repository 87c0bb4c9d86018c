// The rules that every change has to follow, whichever mutation or job made it. If one is broken,
// nothing is saved. The mutations check first, so that they can say what's wrong.
part of state

pub State is saved_state.Stored {
  keeps_members = true
  keeps_jobs = true
  staff_role = Role.supervisor.rank()  // This is who an export that takes a `Supervisor` lets in.

  fn rules(before: State, after: State, edit tx: saved_state.Tx) {
    // A new table won't compile until it's listed here.
    State { names, holidays, periods } = after
    is_supervisor = roles.is_supervisor(tx.role)

    only_own_name = names.all_changes(before.names, (id, _, _) => id == tx.user_id)
    tx.guard_rule("only a supervisor can set someone else's name", only_own_name or is_supervisor)

    is_book_unchanged = holidays.all_changes(before.holidays, (_, _, _) => false)
      and periods.all_changes(before.periods, (_, _, _) => false)
    kept_book = tx.keeps_rule(
      "only a supervisor can change what's listed",
      is_supervisor or is_book_unchanged,
    )
    proved require kept_book
  }
}
