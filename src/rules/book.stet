// The rules for who may change what's listed, and for the names that the lists rely on.
part of state

fn check_book_rules(before: State, after: State, edit tx: saved_state.Tx) {
  is_supervisor = roles.is_supervisor(tx.role)
  kept_book = tx.keeps_rule(
    "only a supervisor can change what's listed",
    is_supervisor or is_book_unchanged(before, after),
  )
  proved require kept_book

  // The saved lists only have their ids, and couldn't be shown without them.
  kept_everything_named = tx.keeps_rule(
    "no person or holiday is ever left without a name",
    after.names.all_changes(before.names, (_, _, name) => name is not none)
      and after.holidays.all_changes(before.holidays, (_, _, holiday) => holiday is not none),
  )
  proved require kept_everything_named
}

fn is_book_unchanged(before: State, after: State) -> Bool {
  after.holidays.all_changes(before.holidays, (_, _, _) => false)
    and after.periods.all_changes(before.periods, (_, _, _) => false)
    and after.seasons.all_changes(before.seasons, (_, _, _) => false)
    and after.copied.all_changes(before.copied, (_, _, _) => false)
    and after.year_changes.all_changes(before.year_changes, (_, _, _) => false)
}
