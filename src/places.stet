// How places move once a list is confirmed.
import calls { Seen }
import server/backend { Tx, User }
import ../share/status { Status }
import ./access
import ./allocation { Allocation, Timing }
import ./notices { about_period }
import ./roles { Supervisor }
import ./state { Period, State }

// A place that comes this close to its period's start may be no use, so it's only offered.
const short_notice = 48h

// Gives back someone's place or offer, or takes them off the waiting list. `seen` keeps a person
// who only meant to stop waiting from giving back a place that has just reached them.
export mutation give_up(
  user: User,
  edit db: State,
  edit tx: Tx,
  id: Text,
  person_id: Text,
  seen: Seen<Status>,
) {
  spec was = status_on((old db).allocation(id), person_id)
  claim succeeds
    == ((person_id == user.id or roles.is_supervisor(user.role))
      and is_yet_to_begin(old db, id, old tx.now)
      and was == seen.value
      and seen.value is :granted | :promoted | :offered | :waiting)
  claim if succeeds {
    db.allocation(id) == after_giving_up(old db, id, person_id, tx.user_id, old tx.now)
  }

  access.check_may_act_for(user, person_id)
  list = movable_list(db, id, tx.now)
  status = list.status_of(person_id) else fail calls.invalid("There's no request to give up.")
  changed = list.without_person(person_id, tx.user_id, timing_of(db.period(id), tx.now))
    else fail calls.invalid("That has already been given up.")
  news = if seen.value is :offered {
    "That offer has just been accepted."
  } else {
    "A place has just come free."
  }

  seen.check_unchanged(status, "{news} Look again before you give it up.")
  save_moves(edit db, edit tx, id, list, changed)
}

// This takes no person, since nobody can accept for someone else.
export mutation accept(edit db: State, edit tx: Tx, id: Text) {
  spec saved = (old db).allocation(id)
  claim succeeds
    == (status_on(saved, tx.user_id) is some(:offered)
      and db.periods.row(id) is some(listed)
      and tx.now < listed.ends)
  claim if succeeds { db.allocation(id) == after_accepting(saved, tx.user_id) }

  period = db.period(id)
  list = db.allocation(id) else fail no_offer()
  index = list.index_of(tx.user_id) else fail no_offer()
  changed = list.with_offer_accepted(index) else fail no_offer()
  if tx.now >= period.ends {
    fail calls.invalid("{db.title_of(period)} is over, so it's too late to accept.")
  }

  save_moves(edit db, edit tx, id, list, changed)
}

fn no_offer() -> calls.CallError { calls.invalid("You have no offer to accept.") }

// This takes no person, since nobody can take a spare place for someone else.
export mutation take_spare(edit db: State, edit tx: Tx, id: Text) {
  spec after = (old db).allocation(id)?.with_spare_taken((old tx).user_id)
  claim succeeds == (is_yet_to_begin(old db, id, old tx.now) and after is not none)
  claim if succeeds { db.allocation(id) == after }

  list = movable_list(db, id, tx.now)
  changed = list.with_spare_taken(tx.user_id)
    else fail calls.invalid(why_no_spare(list.status_of(tx.user_id), db.title_of(db.period(id))))
  save_moves(edit db, edit tx, id, list, changed)
}

fn why_no_spare(status: Status?, title: Str) -> Text {
  match status {
    none => "That place has gone. {title} has none spare."
    some(:granted | :promoted) => "You already have a place for {title}."
    some(:offered | :waiting) => "You're already on the list for {title}."
    some(_) => "You've already had a place, an offer or a turn for {title}, so you can't take one."
  }
}

// `seen` is the number of places, so two supervisors with the same idea add only one.
export mutation add_one(_: Supervisor, edit db: State, edit tx: Tx, id: Text, seen: Seen<Size>) {
  spec saved = (old db).allocation(id)
  claim succeeds
    == (is_yet_to_begin(old db, id, old tx.now)
      and saved is some(was)
      and was.places == seen.value
      and any entry in was.entries { entry.status is :waiting })
  claim if succeeds {
    db.allocation(id) == saved?.with_another_place(timing_at(old db, id, old tx.now))
  }

  list = movable_list(db, id, tx.now)
  seen.check_unchanged(list.places, "Someone has just added a place.")
  changed = list.with_another_place(timing_of(db.period(id), tx.now))
    else fail calls.invalid("Nobody is waiting for a place.")
  db.add_event(edit tx, id, :added_place)
  save_moves(edit db, edit tx, id, list, changed)
}

fn timing_of(period: Period, now: Moment) -> Timing {
  if period.starts - now <= short_notice { :short_notice } else { :in_good_time }
}

spec fn timing_at(db: State, id: Str, now: Moment) -> Timing {
  has_notice = db.periods.row(id) is some(period) and period.starts - now > 48h
  if has_notice { :in_good_time } else { :short_notice }
}

spec fn is_yet_to_begin(db: State, id: Str, now: Moment) -> Bool {
  db.periods.row(id) is some(period) and now < period.starts
}

spec fn status_on(saved: Allocation?, person_id: Str) -> Status? {
  list = try saved
  if list.index_of(person_id) is some(index) { return list.entries.get(index)?.status }
  list.spares_taken.first_where(it => it.person_id == person_id)?.status
}

spec fn after_giving_up(
  db: State,
  id: Str,
  person_id: Str,
  by_id: Str,
  now: Moment,
) -> Allocation? {
  list = try db.allocation(id)
  if list.index_of(person_id) is some(index) {
    return list.without(index, by_id, timing_at(db, id, now))
  }

  list.without_spare(try list.spares_taken.find_where(it => it.person_id == person_id), by_id)
}

spec fn after_accepting(saved: Allocation?, person_id: Str) -> Allocation? {
  list = try saved
  list.with_offer_accepted(try list.index_of(person_id))
}

// Takes someone who has left off every list that can still change, so that no place is wasted.
pub fn release_all(edit db: State, edit tx: Tx, person_id: Str) {
  require state.has_left(tx.members, person_id)
  claim if (old db).has_nobody_twice() { db.has_nobody_twice() }
  claim db.has_only_logged_for(old db, tx.user_id)
  claim db.has_spares_of(old db, tx.user_id, old tx.now)
  claim every id: Text { db.has_moved_fairly(old db, id, tx.user_id, old tx.now) }
  claim if succeeds { has_released(db, old db, person_id, tx.user_id, old tx.now) }

  db.withdraw_everywhere(person_id, tx.now)
  ids = db.periods.all().keys()
  for done, id in ids {
    invariant db.has_lists_of(old db)
    invariant db.has_spares_of(old db, tx.user_id, old tx.now)
    invariant db.has_only_logged_for(old db, tx.user_id)
    invariant every other_id: Text {
      db.has_moved_fairly(old db, other_id, tx.user_id, old tx.now)
        and (ids[..done].has(other_id) or db.has_same_list(old db, other_id))
    }

    invariant every other_id: Text {
      identical(
        db.allocation(other_id),
        if ids[..done].has(other_id) {
          after_leaving(old db, other_id, person_id, tx.user_id, old tx.now)
        } else {
          (old db).allocation(other_id)
        },
      )
    }

    release(edit db, edit tx, id, person_id)
  }
}

pub spec fn has_released(
  db: State,
  before: State,
  person_id: Str,
  by_id: Str,
  now: Moment,
) -> Bool {
  every id: Text {
    db.allocation(id) == after_leaving(before, id, person_id, by_id, now)
      and if db.allows_withdrawing(id, now) { not db.requests_for(id).has(person_id) }
  }
}

spec fn after_leaving(db: State, id: Str, person_id: Str, by_id: Str, now: Moment) -> Allocation? {
  if is_yet_to_begin(db, id, now) and after_giving_up(db, id, person_id, by_id, now) is some(list) {
    list
  } else {
    db.allocation(id)
  }
}

fn release(edit db: State, edit tx: Tx, id: Str, person_id: Str) {
  claim db.has_lists_of(old db)
  claim db.has_spares_of(old db, tx.user_id, old tx.now)
  claim db.has_only_logged_for(old db, tx.user_id)
  claim if succeeds {
    identical(db.allocation(id), after_leaving(old db, id, person_id, tx.user_id, old tx.now))
  }

  claim db.has_moved_fairly(old db, id, tx.user_id, old tx.now)
  claim every other_id: Text { other_id == id or db.has_same_list(old db, other_id) }

  if tx.now >= db.period(id).starts { return }
  list = db.allocation(id) else return
  changed = list.without_person(person_id, tx.user_id, timing_of(db.period(id), tx.now)) else return
  save_moves(edit db, edit tx, id, list, changed)
}

// If a place could be given back later, someone could take the holiday and keep their priority.
fn movable_list(db: State, id: Str, now: Moment) -> Allocation {
  period = db.period(id)
  list =
    db.allocation(id) else fail calls.invalid("{db.title_of(period)} hasn't been confirmed yet.")
  if now >= period.starts {
    fail calls.invalid("{db.title_of(period)} has begun, so its places can't change.")
  }

  list
}

// Saves a list, and records what has happened to each person whose status has changed.
fn save_moves(edit db: State, edit tx: Tx, id: Str, before: Allocation, after: Allocation) {
  proved require db.is_confirmed(id)
  claim db.is_with_list(old db, id, after)
  claim db.has_only_logged_for(old db, tx.user_id)

  db.set_allocation(id, after)
  for index, entry in after.entries {
    invariant db.has_only_logged_for(old db, tx.user_id)

    (person_id, was) = (entry.candidate.person_id, before.entries[index].status)
    if entry.status == was { continue }

    // A supervisor who frees a place may not see that they're next in line for it.
    if was is :waiting and entry.status.holds_place() {
      notices.queue(edit db, edit tx, person_id, about_period(db, id), :decided)
    } else {
      notices.queue_unless_known(edit db, edit tx, [person_id], about_period(db, id), :decided)
    }

    db.add_event(edit tx, id, match (was, entry.status) {
      (_, :offered) => :got_offer(person_id)
      (:offered, :promoted) => :accepted_offer(person_id)
      (_, :promoted) => :got_place(person_id)
      (:offered, _) => :gave_up_offer(person_id)
      (:waiting, _) => :stopped_waiting(person_id)
      else => :gave_back(person_id)
    })
  }

  for index, spare in after.spares_taken {
    invariant db.has_only_logged_for(old db, tx.user_id)

    if index >= before.spares_taken.size {
      db.add_event(edit tx, id, :took_spare(spare.person_id))
    } else if spare != before.spares_taken[index] {
      about = about_period(db, id)
      notices.queue_unless_known(edit db, edit tx, [spare.person_id], about, :decided)
      db.add_event(edit tx, id, :gave_back(spare.person_id))
    }
  }
}
