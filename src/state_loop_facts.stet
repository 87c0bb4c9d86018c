// What a loop over the lists has to keep, so that the rules in src/rules/ can be proved of it. Each
// compares the book with an earlier one, and goes in the loop's invariants.
part of state

// The same lists are confirmed, with the same people and places, and nothing has been undone. This
// is for rules/confirming.stet and rules/places.stet.
pub spec fn State.has_lists_of(self, other: State) -> Bool {
  every id: Text {
    identical(candidates_in(@allocations.row(id)), candidates_in(other.allocations.row(id)))
      and @is_confirmed(id) == other.is_confirmed(id)
      and @allocation(id)?.places == other.allocation(id)?.places
      and is_step_forward(other.allocations.row(id), @allocations.row(id))
  }
}

// One list has only moved in time, with enough notice, and with a refusal for whoever lost
// something to someone else. This is for rules/places.stet.
pub spec fn State.has_moved_fairly(self, other: State, id: Str, by_id: Str, now: Moment) -> Bool {
  (old_row, new_row) = (other.allocations.row(id), @allocations.row(id))
  @has_same_list(other, id)
    or (@periods.row(id) is some(period)
      and now < period.starts
      and all_moves(old_row, new_row, (person_id, from, to) => {
        if to.is_away() {
          from is :waiting and period.starts - now > 48h
        } else {
          person_id == by_id or to.is_refusal()
        }
      }))
}

pub spec fn State.has_same_list(self, other: State, id: Str) -> Bool {
  identical(@allocations.row(id), other.allocations.row(id))
}

// No spare place has been taken, and any that was given back was in time and says by whom. This is
// for rules/spare_places.stet.
pub spec fn State.has_spares_of(self, other: State, supervisor_id: Str, now: Moment) -> Bool {
  every id: Text {
    (earlier, later) = (spares_in(other.allocations.row(id)), spares_in(@allocations.row(id)))
    later.size == earlier.size
      and are_only_given_back_by(supervisor_id, true, @has_begun(id, now), earlier, later)
  }
}

// Every new event is under this author. This is for rules/events.stet.
pub spec fn State.has_only_logged_for(self, earlier: State, author_id: Str) -> Bool {
  every key: (Text, Text) {
    identical(@events.row(key), earlier.events.row(key))
      or (@events.row(key) is some(saved) and opened(saved)?.by_id == author_id)
  }
}

// No event has been changed or erased. This is for rules/events.stet too.
pub spec fn State.has_events_of(self, earlier: State) -> Bool {
  every key: (Text, Text) {
    earlier.events.row(key) is none or identical(@events.row(key), earlier.events.row(key))
  }
}
