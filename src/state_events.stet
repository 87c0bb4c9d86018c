// Each confirmed list's log.
part of state

pub fn State.events_for(self, period_id: Str) -> List<Event> {
  @events.all().under(period_id).values().filter_map(row => copy opened(row))
}

pub fn State.add_event(edit self, edit tx: saved_state.Tx, period_id: Str, what: EventKind) {
  @events.insert((period_id, tx.new_id()), Private(team, Event {
    at: tx.now,
    by_id: tx.user_id,
    what,
  }))
}

// The name of whoever gave up someone's place, offer or turn, unless they did that themselves.
// `events` is the log of the list that they were on.
pub fn State.taker_in(self, events: [Event], person_id: Str) -> Text? {
  loss = try events.last_where(event => {
    event.what is :gave_back(id) | :gave_up_offer(id) | :stopped_waiting(id) and id == person_id
  })

  if loss.by_id == person_id { none } else { Text(@name_of(loss.by_id)) }
}
