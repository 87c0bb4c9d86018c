// How places move once a list is confirmed.
import calls { Seen }
import server/backend { Tx, User }
import ../share/status { Status }
import ./access
import ./allocation { Allocation }
import ./notices
import ./roles { Supervisor }
import ./state { State }

// Gives back someone's place, or takes them off the waiting list. `seen` keeps a person who only
// meant to stop waiting from giving back a place that has just reached them.
export mutation give_up(
  user: User,
  edit db: State,
  edit tx: Tx,
  id: Text,
  person_id: Text,
  seen: Seen<Status>,
) {
  access.check_may_act_for(user, person_id)
  list = movable_list(db, id, tx.now)
  index = list.index_of(person_id) else fail calls.invalid("There's no request to give up.")
  changed = list.without(index) else fail calls.invalid("That has already been given up.")
  seen.check_unchanged(
    list.entries[index].status,
    "A place has just come free. Look again before you give it up.",
  )
  save_moves(edit db, edit tx, id, list, changed)
}

// `seen` is the number of places, so two supervisors with the same idea add only one.
export mutation add_one(_: Supervisor, edit db: State, edit tx: Tx, id: Text, seen: Seen<Size>) {
  list = movable_list(db, id, tx.now)
  seen.check_unchanged(list.places, "Someone has just added a place.")
  changed = list.with_another_place() else fail calls.invalid("Nobody is waiting for a place.")
  db.add_event(edit tx, id, :added_place)
  save_moves(edit db, edit tx, id, list, changed)
}

// Takes someone who has left off every list that can still change, so that no place is wasted.
pub fn release_all(edit db: State, edit tx: Tx, person_id: Str) {
  require state.has_left(tx.members, person_id)

  db.remove_undecided_requests(person_id)
  for id in db.periods.all().keys() {
    invariant db.has_lists_of(old db)

    release(edit db, edit tx, id, person_id)
  }
}

fn release(edit db: State, edit tx: Tx, id: Str, person_id: Str) {
  claim db.has_lists_of(old db)

  if tx.now >= db.period(id).starts { return }
  list = db.allocation(id) else return
  index = list.index_of(person_id) else return
  changed = list.without(index) else return
  save_moves(edit db, edit tx, id, list, changed)
}

// If a place could be given back later, someone could take the holiday and keep their priority.
fn movable_list(db: State, id: Str, now: Moment) -> Allocation {
  period = db.period(id)
  list =
    db.allocation(id) else fail calls.invalid("{db.title_of(period)} hasn't been confirmed yet.")
  if now >= period.starts {
    fail calls.invalid("{db.title_of(period)} has begun, so its places can't change.")
  }

  list
}

// Saves a list, and records what has happened to each person whose status has changed.
fn save_moves(edit db: State, edit tx: Tx, id: Str, before: Allocation, after: Allocation) {
  proved require db.is_confirmed(id)

  db.set_allocation(id, after)
  for index, entry in after.entries {
    (person_id, was) = (entry.candidate.person_id, before.entries[index].status)
    if entry.status == was { continue }
    notices.tell(db, edit tx, [person_id], id, :decided)
    db.add_event(edit tx, id, match (was, entry.status) {
      (_, :promoted) => :got_place(person_id)
      (:waiting, _) => :stopped_waiting(person_id)
      else => :gave_back(person_id)
    })
  }
}
