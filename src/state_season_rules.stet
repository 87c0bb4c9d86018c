// What every change has to keep about seasons. `rules` and `invariants` call these.
part of state

// A season starts with open periods. It then only loses those that are canceled, and keeps the rest
// in their order, since people's choices start from that.
fn only_shapes_undecided_seasons(now: Moment, before: State, after: State) -> Bool {
  after.seasons.all_changes(before.seasons, (_, old_row, new_row) => match (old_row, new_row) {
    (none, none) => true
    (none, some(made)) => made.period_ids.all(id => {
      after.periods.get(id) is some(period) and now < period.closes and not after.is_confirmed(id)
    })
    (some(was), none) => not before.is_decided(was)
    (some(was), some(kept)) => not before.is_decided(was)
      and (kept.period_ids == was.period_ids
        or kept.period_ids == was.period_ids.filter(id => after.periods.has(id)))
  })
}

fn only_confirms_whole_seasons(before: State, after: State) -> Bool {
  after.allocations.all_changes(before.allocations, (id, old_row, _) => {
    if old_row is not none { return true }
    season_id = before.season_id_of(id) else return true
    before.seasons.get(season_id) is some(season) and after.is_decided(season)
  })
}

// It's confirmed whole, so its first period answers for all of them, and it's only worked out once.
fn is_season_confirmed_as_ranked(
  season_id: Str,
  period_id: Str,
  before: State,
  after: State,
) -> Bool {
  season = before.seasons.get(season_id) else return false
  if season.period_ids.first() != period_id { return true }
  before.season_proposal(season_id, before.history())
    .all((id, list) => after.allocation(id) == list)
}

// Once the season's first period has closed, an order can only have a new request added at its end.
fn only_reorders_for(user_id: Str, now: Moment, before: State, after: State) -> Bool {
  after.orders.all_changes(before.orders, ((season_id, person_id), _, new_row) => {
    season = after.seasons.get(season_id) else return new_row is none
    person_id == user_id
      and not before.is_decided(season)
      and (before.allows_reordering(season, now)
        or starts_with(order_in(new_row), before.choices_of(season_id, person_id)))
  })
}

fn starts_with(ids: [Text], first: [Text]) -> Bool {
  first.size <= ids.size and ids[..first.size] == first
}

fn keeps_seasons_sound(before: State, after: State) -> Bool {
  after.seasons.all_changes(before.seasons, (id, _, _) => after.is_sound_season(id))
    and after.periods.all_changes(before.periods, (period_id, _, _) => {
      after.is_sound_season(after.season_id_of(period_id) else return true)
    })
}

fn State.is_sound_season(self, id: Str) -> Bool {
  season = @seasons.get(id) else return true
  periods = season.period_ids.filter_map(period_id => @periods.get(period_id))
  periods.size >= 2
    and Set.of(periods.map(period => period.holiday_id)).size == season.period_ids.size
    and periods.all(a => periods.all(b => a.closes < b.starts))
    and @seasons.all().to_list().all(((other_id, other)) => {
      other_id == id or not other.period_ids.any(period_id => season.period_ids.has(period_id))
    })
}
