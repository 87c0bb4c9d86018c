// Who has asked for each period.
part of state

// The ids of those who have asked for a period, in the order that they did.
pub fn State.requests_for(self, period_id: Str) -> List<Text> {
  requests_in(@requests.get(period_id))
}

fn requests_in(row: Private<Requests>?) -> List<Text> {
  opened(row else return [])?.person_ids else []
}

pub fn State.set_requests(edit self, period_id: Str, take person_ids: List<Text>) {
  @requests.put(period_id, Private(team, Requests { person_ids }))
}

pub fn State.remove_request(edit self, period_id: Str, person_id: Str) {
  @set_requests(period_id, @requests_for(period_id).filter(id => id != person_id))
}

pub fn State.allows_withdrawing(self, period_id: Str, now: Moment) -> Bool {
  not @is_confirmed(period_id) and not @has_begun(period_id, now)
}

pub fn State.remove_leavers_requests(edit self, period_id: Str, accounts: members.Members) {
  spec earlier = (old self).requests_for(period_id)
  claim @requests_for(period_id) == earlier.filter(id => not has_left(accounts, id))
  claim every id in earlier { @requests_for(period_id).has(id) or has_left(accounts, id) }
  claim is_same_queue(earlier, @requests_for(period_id))
  claim @requests.differs_only_at(old @requests, period_id)
  claim if (old self).has_nobody_twice() { @has_nobody_twice() }

  proof withdrawing_keeps_the_queue(@requests_for(period_id), id => not has_left(accounts, id))
  @set_requests(period_id, @requests_for(period_id).filter(id => not has_left(accounts, id)))
}

pub fn State.withdraw_everywhere(edit self, person_id: Str, now: Moment) {
  claim every id: Text {
    if @allows_withdrawing(id, now) {
      @requests_for(id) == (old self).requests_for(id).filter(it => it != person_id)
    } else {
      @requests.row(id) == (old @requests).row(id)
    }
  }

  claim every id: Text {
    is_same_queue((old self).requests_for(id), @requests_for(id))
  } by {
    withdrawing_keeps_the_queue((old self).requests_for(id), it => it != person_id)
  }

  period_ids = @requests.all().keys()
  for done, period_id in period_ids {
    invariant every id: Text {
      if period_ids[..done].has(id) and @allows_withdrawing(id, now) {
        @requests_for(id) == (old self).requests_for(id).filter(it => it != person_id)
      } else {
        @requests.row(id) == (old @requests).row(id)
      }
    }

    if @allows_withdrawing(period_id, now) { @remove_request(period_id, person_id) }
  }
}

proof fn withdrawing_keeps_the_queue(earlier: [Text], stays: fn(Text) -> Bool) {
  claim is_same_queue(earlier, earlier.filter(stays))

  filter_same(earlier, id => earlier.filter(stays).has(id), stays)
}
