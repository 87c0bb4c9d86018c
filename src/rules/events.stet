// The rules for a list's log.
part of state

fn check_event_rules(before: State, after: State, edit tx: saved_state.Tx) {
  kept_events = tx.keeps_rule(
    "what has happened to a list is never erased",
    after.events.all_old_rows(before.events, _ => false),
  )
  proved require kept_events

  kept_authors = tx.keeps_rule(
    "what happens to a list is recorded under whoever did it",
    after.events.all_changes(
      before.events,
      (_, _, row) => row is some(saved) and opened(saved)?.by_id == tx.user_id,
    ),
  )
  proved require kept_authors
}
