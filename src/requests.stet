// Asking for a period, and thinking better of it.
import calls { Seen }
import server/backend { Tx }
import ../share/plan { Plan }
import ./state { State }

// `seen` keeps someone from asking for dates that they haven't been shown. Asking again changes
// nothing, so it can't cost them their place in a tie.
export mutation ask(edit db: State, edit tx: Tx, id: Text, seen: Seen<Plan>) {
  spec earlier = (old db).requests_for(id)
  claim succeeds
    == (db.periods.row(id) is some(listed)
      and tx.now < listed.closes
      and not db.is_confirmed(id)
      and seen.value == listed.plan)
  claim if succeeds {
    db.requests_for(id) == if earlier.has(tx.user_id) { earlier } else { earlier + [tx.user_id] }
  }

  claim every other_id: Text {
    other_id == id or db.requests_for(other_id) == (old db).requests_for(other_id)
  }

  period = db.period(id)

  // A confirmed period could look open if the clock were set back.
  if tx.now >= period.closes or db.is_confirmed(id) {
    fail calls.invalid("Requests for {db.title_of(period)} have closed.")
  }

  seen.check_unchanged(period.plan)

  var requests = db.requests_for(id)
  if requests.has(tx.user_id) { return }
  requests.push(tx.user_id)
  db.set_requests(id, requests)
}

export mutation withdraw(edit db: State, edit tx: Tx, id: Text) {
  claim succeeds == (db.periods.has(id) and db.allows_withdrawing(id, tx.now))
  claim if succeeds { not db.requests_for(id).has(tx.user_id) }
  claim every other_id: Text {
    other_id == id or db.requests_for(other_id) == (old db).requests_for(other_id)
  }

  period = db.period(id)
  if db.is_confirmed(id) {
    fail calls.invalid("{db.title_of(period)} has been confirmed. See where you stand first.")
  }

  if tx.now >= period.starts {
    fail calls.invalid("{db.title_of(period)} has begun, so it's too late to withdraw.")
  }

  db.remove_request(id, tx.user_id)
}
