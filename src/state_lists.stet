// The confirmed lists.
part of state

pub fn State.is_confirmed(self, period_id: Str) -> Bool { @allocations.has(period_id) }

// This is none until the period's list is confirmed.
pub fn State.allocation(self, period_id: Str) -> Allocation? {
  allocation_in(@allocations.get(period_id))
}

fn allocation_in(row: Private<Allocation>?) -> Allocation? { opened(try row) }

fn candidates_in(row: Private<Allocation>?) -> List<ranking.Candidate>? {
  allocation_in(row)?.candidates()
}

fn spares_in(row: Private<Allocation>?) -> List<SparePlace> {
  allocation_in(row)?.spares_taken else []
}

pub fn State.set_allocation(edit self, period_id: Str, take list: Allocation) {
  @allocations.put(period_id, Private(team, list))
}

// Whether its confirmed lists are those of `other`, after a `set_allocation`.
pub spec fn State.is_with_list(self, other: State, period_id: Str, list: Allocation) -> Bool {
  @allocations.differs_only_at(other.allocations, period_id)
    and identical(@allocation(period_id), some(list))
}

// The same for several lists.
pub spec fn State.is_with_lists(self, other: State, period_ids: [Text], lists: Lists) -> Bool {
  every id: Text {
    if period_ids.has(id) {
      lists.has(id) and identical(@allocation(id), lists.get(id))
    } else {
      identical(@allocations.row(id), other.allocations.row(id))
    }
  }
}
