// The way in and out of the private tables. A claim in main.stet says who may come this way.
part of state

// A ranking needs everyone's rows at once, so they belong to the team and not to one person.
const team = "team"

fn opened<T>(row: Private<T>) -> read T? {
  from row

  row.read(private_rows.read_as(team))
}

// The ids of those who have asked for a period, in the order that they did.
pub fn State.requests_for(self, period_id: Str) -> List<Text> {
  requests_in(@requests.get(period_id))
}

fn requests_in(row: Private<Requests>?) -> List<Text> {
  opened(row else return [])?.person_ids else []
}

pub fn State.set_requests(edit self, period_id: Str, take person_ids: List<Text>) {
  @requests.put(period_id, Private(team, Requests { person_ids }))
}

pub fn State.remove_period(edit self, period_id: Str) {
  @periods.remove(period_id)
  @requests.remove(period_id)
}

pub fn State.is_confirmed(self, period_id: Str) -> Bool { @allocations.has(period_id) }

// This is none until the period's list is confirmed.
pub fn State.allocation(self, period_id: Str) -> Allocation? {
  allocation_in(@allocations.get(period_id))
}

fn allocation_in(row: Private<Allocation>?) -> Allocation? { opened(try row) }

pub fn State.set_allocation(edit self, period_id: Str, take list: Allocation) {
  @allocations.put(period_id, Private(team, list))
}

// The list that confirming a period would give now.
pub fn State.proposal(self, period_id: Str, period: Period) -> Allocation {
  year = period.plan.first_day.year
  ranked = ranking.rank(@requests_for(period_id), @history(), period.holiday_id, year)
  Allocation(period.plan.places, ranked)
}

// This is worked out afresh, so there are no counts to correct when a place is passed on.
pub fn State.history(self) -> History {
  var everyone: History = Map()
  for row in @periods.all() {
    (period, list) = (row.value(), @allocation(row.key()) else continue)
    for entry in list.entries {
      everyone.get_or_insert(entry.candidate.person_id, []).push(Outcome {
        holiday_id: period.holiday_id,
        first_day: period.plan.first_day,
        status: entry.status,
      })
    }
  }

  everyone
}
