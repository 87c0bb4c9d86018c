// The way in and out of the private tables. A claim in main.stet says who may come this way.
part of state

// A ranking needs everyone's rows at once, so they belong to the team and not to one person.
const team = "team"

fn opened<T>(row: Private<T>) -> read T? {
  from row

  row.read(private_rows.read_as(team))
}

// The ids of those who have asked for a period, in the order that they did.
pub fn State.requests_for(self, period_id: Str) -> List<Text> {
  requests_in(@requests.get(period_id))
}

fn requests_in(row: Private<Requests>?) -> List<Text> {
  opened(row else return [])?.person_ids else []
}

pub fn State.set_requests(edit self, period_id: Str, take person_ids: List<Text>) {
  @requests.put(period_id, Private(team, Requests { person_ids }))
}
