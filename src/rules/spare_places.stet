// The rules for taking a spare place and giving it back.
part of state

fn check_spare_place_rules(before: State, after: State, edit tx: saved_state.Tx) {
  is_supervisor = roles.is_supervisor(tx.role)
  kept_taking = tx.keeps_rule(
    "you take a spare place for yourself, before its period begins, and change nobody else's",
    only_takes_spare_places_for(tx.user_id, tx.now, before, after),
  )
  proved require kept_taking

  kept_giving_back = tx.keeps_rule(
    "a spare place is only given back in time, by you or a supervisor, and says which",
    only_gives_back_spare_places_for(tx.user_id, is_supervisor, tx.now, before, after),
  )
  proved require kept_giving_back
}

// Allocation's own claims say that the place was spare, and that they weren't on the list.
fn only_takes_spare_places_for(person_id: Text, now: Moment, before: State, after: State) -> Bool {
  after.allocations.all_changes(before.allocations, (id, old_row, new_row) => {
    old_list = allocation_in(old_row) else return true
    new_list = allocation_in(new_row) else return false
    new_list.spares_taken.size == old_list.spares_taken.size
      or (not after.has_begun(id, now)
        and new_list.places == old_list.places
        and new_list.entries == old_list.entries
        and new_list.spares_taken
          == old_list.spares_taken + [SparePlace { person_id, status: :granted }])
  })
}

// Spare places stay in their order, and giving back isn't undone.
fn only_gives_back_spare_places_for(
  user_id: Str,
  is_supervisor: Bool,
  now: Moment,
  before: State,
  after: State,
) -> Bool {
  after.allocations.all_changes(before.allocations, (id, old_row, new_row) => {
    if old_row is none { return true }
    (earlier, later) = (spares_in(old_row), spares_in(new_row))
    are_only_given_back_by(user_id, is_supervisor, after.has_begun(id, now), earlier, later)
  })
}

fn are_only_given_back_by(
  user_id: Str,
  is_supervisor: Bool,
  has_begun: Bool,
  earlier: [SparePlace],
  later: [SparePlace],
) -> Bool {
  earlier.size <= later.size and every i in 0..earlier.size {
    later[i] == earlier[i]
      or (not has_begun
        and later[i].person_id == earlier[i].person_id
        and earlier[i].status is :granted
        and if later[i].person_id == user_id {
          later[i].status is :returned
        } else {
          is_supervisor and later[i].status is :taken_back
        })
  }
}
