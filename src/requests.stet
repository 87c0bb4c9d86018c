// Asking for a period, putting requests in order, and thinking better of one.
import calls { Seen }
import server/backend { Tx }
import ../share/plan { Plan }
import ./state { DistinctIds, State }

// `seen` keeps someone from asking for dates that they haven't been shown. Asking again changes
// nothing, so it can't cost them their place in a tie.
export mutation ask(edit db: State, edit tx: Tx, id: Text, seen: Seen<Plan>) {
  spec earlier = (old db).requests_for(id)
  claim succeeds
    == (db.periods.row(id) is some(listed)
      and tx.now < listed.closes
      and not db.is_confirmed(id)
      and seen.value == listed.plan)
  claim if succeeds {
    db.requests_for(id) == if earlier.has(tx.user_id) { earlier } else { earlier + [tx.user_id] }
  }

  claim every other_id: Text {
    other_id == id or db.requests_for(other_id) == (old db).requests_for(other_id)
  }

  // A new request is their last choice.
  claim if succeeds and not earlier.has(tx.user_id) and db.season_id_of(id) is some(season) {
    db.chosen(season, tx.user_id) == (old db).chosen(season, tx.user_id) + [id]
  }

  period = db.period(id)

  // A confirmed period could look open if the clock were set back.
  if tx.now >= period.closes or db.is_confirmed(id) {
    fail calls.invalid("Requests for {db.title_of(period)} have closed.")
  }

  seen.check_unchanged(period.plan)

  var requests = db.requests_for(id)
  if requests.has(tx.user_id) { return }
  requests.push(tx.user_id)
  season_id = db.season_id_of(id) else {
    db.set_requests(id, requests)
    return
  }

  choices = db.choices_of(season_id, tx.user_id) + [id]
  db.set_requests(id, requests)
  db.set_choices(season_id, tx.user_id, choices)
  proof state.order_is_kept(
    db,
    season_id,
    tx.user_id,
    (old db).chosen(season_id, tx.user_id) + [id],
  )
}

// This takes no person, since nobody can reorder for someone else. The highest choice is first.
export mutation reorder(edit db: State, edit tx: Tx, season_id: Text, period_ids: List<Text>) {
  claim succeeds
    == (db.seasons.row(season_id) is some(listed)
      and (old db).allows_reordering(listed, tx.now)
      and period_ids.all_distinct(id => id)
      and every id: Text {
        period_ids.has(id) == (old db).has_asked_in(season_id, tx.user_id, id)
      })

  claim if succeeds { db.chosen(season_id, tx.user_id) == period_ids }

  // So it doesn't change who asked first.
  claim every id: Text { db.requests_for(id) == (old db).requests_for(id) }

  season = db.season(season_id)
  if not db.allows_reordering(season, tx.now) {
    fail calls.invalid(
      "The first holiday of {season.name} has closed, so it's too late to reorder."
    )
  }

  choices = db.choices_of(season_id, tx.user_id)
  if not period_ids.all(id => choices.has(id)) or not choices.all(id => period_ids.has(id)) {
    fail not_their_requests()
  }

  db.set_choices(season_id, tx.user_id, DistinctIds.of(period_ids) else fail not_their_requests())
  proof state.order_is_kept(db, season_id, tx.user_id, period_ids)
}

fn not_their_requests() -> calls.CallError {
  calls.invalid("An order has to have each of your requests once. Look at yours again.")
}

export mutation withdraw(edit db: State, edit tx: Tx, id: Text) {
  claim succeeds == (db.periods.has(id) and db.allows_withdrawing(id, tx.now))
  claim if succeeds { not db.requests_for(id).has(tx.user_id) }
  claim every other_id: Text {
    other_id == id or db.requests_for(other_id) == (old db).requests_for(other_id)
  }

  period = db.period(id)
  if db.is_confirmed(id) {
    fail calls.invalid("{db.title_of(period)} has been confirmed. See where you stand first.")
  }

  if tx.now >= period.starts {
    fail calls.invalid("{db.title_of(period)} has begun, so it's too late to withdraw.")
  }

  db.remove_request(id, tx.user_id)
}
