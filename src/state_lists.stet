// The way in and out of the private tables. A claim in main.stet says who may come this way.
part of state

// A ranking needs everyone's rows at once, so they belong to the team and not to one person.
const team = "team"

fn opened<T>(row: Private<T>) -> read T? {
  from row

  row.read(private_rows.read_as(team))
}

// The ids of those who have asked for a period, in the order that they did.
pub fn State.requests_for(self, period_id: Str) -> List<Text> {
  requests_in(@requests.get(period_id))
}

fn requests_in(row: Private<Requests>?) -> List<Text> {
  opened(row else return [])?.person_ids else []
}

pub fn State.set_requests(edit self, period_id: Str, take person_ids: List<Text>) {
  @requests.put(period_id, Private(team, Requests { person_ids }))
}

pub fn State.remove_request(edit self, period_id: Str, person_id: Str) {
  @set_requests(period_id, @requests_for(period_id).filter(id => id != person_id))
}

pub fn State.allows_withdrawing(self, period_id: Str, now: Moment) -> Bool {
  not @is_confirmed(period_id) and not @has_begun(period_id, now)
}

pub fn State.remove_leavers_requests(edit self, period_id: Str, accounts: members.Members) {
  spec earlier = (old self).requests_for(period_id)
  claim @requests_for(period_id) == earlier.filter(id => not has_left(accounts, id))
  claim every id in earlier { @requests_for(period_id).has(id) or has_left(accounts, id) }
  claim is_same_queue(earlier, @requests_for(period_id))
  claim @requests.differs_only_at(old @requests, period_id)
  claim if (old self).has_nobody_twice() { @has_nobody_twice() }

  proof withdrawing_keeps_the_queue(@requests_for(period_id), id => not has_left(accounts, id))
  @set_requests(period_id, @requests_for(period_id).filter(id => not has_left(accounts, id)))
}

pub fn State.withdraw_everywhere(edit self, person_id: Str, now: Moment) {
  claim every id: Text {
    if @allows_withdrawing(id, now) {
      @requests_for(id) == (old self).requests_for(id).filter(it => it != person_id)
    } else {
      @requests.row(id) == (old @requests).row(id)
    }
  }

  claim every id: Text {
    is_same_queue((old self).requests_for(id), @requests_for(id))
  } by {
    withdrawing_keeps_the_queue((old self).requests_for(id), it => it != person_id)
  }

  period_ids = @requests.all().keys()
  for done, period_id in period_ids {
    invariant every id: Text {
      if period_ids[..done].has(id) and @allows_withdrawing(id, now) {
        @requests_for(id) == (old self).requests_for(id).filter(it => it != person_id)
      } else {
        @requests.row(id) == (old @requests).row(id)
      }
    }

    if @allows_withdrawing(period_id, now) { @remove_request(period_id, person_id) }
  }
}

proof fn withdrawing_keeps_the_queue(earlier: [Text], stays: fn(Text) -> Bool) {
  claim is_same_queue(earlier, earlier.filter(stays))

  filter_same(earlier, id => earlier.filter(stays).has(id), stays)
}

pub fn State.remove_period(edit self, period_id: Str) {
  @periods.remove(period_id)
  @requests.remove(period_id)
}

pub fn State.is_confirmed(self, period_id: Str) -> Bool { @allocations.has(period_id) }

// This is none until the period's list is confirmed.
pub fn State.allocation(self, period_id: Str) -> Allocation? {
  allocation_in(@allocations.get(period_id))
}

fn allocation_in(row: Private<Allocation>?) -> Allocation? { opened(try row) }

fn candidates_in(row: Private<Allocation>?) -> List<ranking.Candidate>? {
  allocation_in(row)?.candidates()
}

fn spares_in(row: Private<Allocation>?) -> List<SparePlace> {
  allocation_in(row)?.spares_taken else []
}

pub fn State.set_allocation(edit self, period_id: Str, take list: Allocation) {
  @allocations.put(period_id, Private(team, list))
}

// Whether its confirmed lists are those of `other`, after a `set_allocation`.
pub spec fn State.is_with_list(self, other: State, period_id: Str, list: Allocation) -> Bool {
  @allocations.differs_only_at(other.allocations, period_id)
    and identical(@allocation(period_id), some(list))
}

// The same for several lists.
pub spec fn State.is_with_lists(self, other: State, period_ids: [Text], lists: Lists) -> Bool {
  every id: Text {
    if period_ids.has(id) {
      lists.has(id) and identical(@allocation(id), lists.get(id))
    } else {
      identical(@allocations.row(id), other.allocations.row(id))
    }
  }
}

pub fn State.events_for(self, period_id: Str) -> List<Event> {
  @events.all().under(period_id).values().filter_map(row => copy opened(row))
}

pub fn State.add_event(edit self, edit tx: saved_state.Tx, period_id: Str, what: EventKind) {
  @events.insert((period_id, tx.new_id()), Private(team, Event {
    at: tx.now,
    by_id: tx.user_id,
    what,
  }))
}

pub fn State.copied_years(self) -> List<(Text, Int)> { @copied.all().keys() }

pub fn State.is_copied(self, holiday_id: Str, year: Int) -> Bool { @copied.has((holiday_id, year)) }

pub fn State.copied_result(self, holiday_id: Str, year: Int) -> CopiedResult? {
  copied_in(@copied.get((holiday_id, year)))
}

fn copied_in(row: Private<CopiedResult>?) -> CopiedResult? { opened(try row) }

// Adds or corrects a year, or removes it if `copied` is none, and logs that.
pub fn State.set_copied_result(
  edit self,
  edit tx: saved_state.Tx,
  holiday_id: Str,
  year: Int,
  copied: CopiedResult?,
) {
  claim @has_logged_since(old self, holiday_id, year)

  id = tx.new_id()
  @year_changes.insert(id, Private(team, YearChange {
    at: tx.now,
    by_id: tx.user_id,
    holiday_id,
    year,
    before: @copied_result(holiday_id, year),
    after: copied,
  }))

  if copied is some(row) {
    @copied.put((holiday_id, year), Private(team, row))
  } else {
    @copied.remove((holiday_id, year))
  }

  prove @year_changes.all().keys().has(id)
}

// Gives the newest first.
pub fn State.year_change_ids(self) -> List<Text> { @year_changes.all().reversed().keys() }

pub fn State.year_change(self, id: Str) -> YearChange? { year_change_in(@year_changes.get(id)) }

fn year_change_in(row: Private<YearChange>?) -> YearChange? { opened(try row) }
