// The rules for making and changing a season, and for people's choices in it.
part of state

fn check_season_rules(before: State, after: State, edit tx: saved_state.Tx) {
  kept_seasons = tx.keeps_rule(
    "a season is made of open periods, only loses canceled ones, and is fixed once confirmed",
    only_shapes_unconfirmed_seasons(tx.now, before, after),
  )
  proved require kept_seasons

  kept_choices = tx.keeps_rule(
    "only you can reorder your choices, until the season's first period closes",
    only_reorders_for(tx.user_id, tx.now, before, after),
  )
  proved require kept_choices
}

// A season starts with open periods. It then only loses those that are canceled, and keeps the rest
// in their order, since people's choices start from that.
fn only_shapes_unconfirmed_seasons(now: Moment, before: State, after: State) -> Bool {
  after.seasons.all_changes(before.seasons, (_, old_row, new_row) => match (old_row, new_row) {
    (none, none) => true
    (none, some(made)) => made.period_ids.all(id => {
      after.periods.get(id) is some(period) and now < period.closes and not after.is_confirmed(id)
    })
    (some(was), none) => not before.is_season_confirmed(was)
    (some(was), some(kept)) => not before.is_season_confirmed(was)
      and (kept.period_ids == was.period_ids
        or kept.period_ids == was.period_ids.filter(id => after.periods.has(id)))
  })
}

// Once the season's first period has closed, an order can only have a new request added at its end.
fn only_reorders_for(user_id: Str, now: Moment, before: State, after: State) -> Bool {
  after.orders.all_changes(before.orders, ((season_id, person_id), _, new_row) => {
    season = after.seasons.get(season_id) else return new_row is none
    person_id == user_id
      and not before.is_season_confirmed(season)
      and (before.allows_reordering(season, now)
        or starts_with(order_in(new_row), before.choices_of(season_id, person_id)))
  })
}

fn starts_with(ids: [Text], first: [Text]) -> Bool {
  first.size <= ids.size and ids[..first.size] == first
}
