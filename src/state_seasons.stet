// Which periods are decided as one, and the order that each person wants them in.
part of state

// This panics if a period were in two seasons, which is how the proofs know that it isn't.
pub fn State.season(self, id: Str) -> Season {
  season = @seasons.get(id)
    else fail calls.not_found("There's no such season. It may have been dissolved.")
  if season.period_ids.any(period_id => @season_id_of(period_id) != id) {
    panic("a period is only in one season")
  }

  season
}

pub fn State.season_id_of(self, period_id: Str) -> Text? {
  claim if result is some(id) {
    @seasons.row(id) is some(season) and season.period_ids.has(period_id)
  } else {
    every id: Text {
      not (@seasons.row(id) is some(season) and season.period_ids.has(period_id))
    }
  }

  for (id, season) in @seasons.all().to_list() {
    if season.period_ids.has(period_id) { return id }
  }

  none
}

pub fn State.is_season_confirmed(self, season: Season) -> Bool {
  season.period_ids.all(id => @is_confirmed(id))
}

pub fn State.remove_season(edit self, id: Str) {
  @seasons.remove(id)
  @remove_orders(id)
}

fn State.remove_orders(edit self, season_id: Str) {
  claim @has_only_lost_orders(old self, season_id)

  for key in @orders.all().under(season_id).keys() {
    invariant @has_only_lost_orders(old self, season_id)

    @orders.remove(key)
  }
}

spec fn State.has_only_lost_orders(self, earlier: State, season_id: Str) -> Bool {
  every key: (Text, Text) {
    identical(@orders.row(key), earlier.orders.row(key))
      or (key.0 == season_id and @orders.row(key) is none)
  }
}

// ## Choices

// Someone's requests in a season, with the highest first. Who has asked is only saved with each
// period, so nothing that removes a request has to touch anyone's order.
pub fn State.choices_of(self, season_id: Str, person_id: Str) -> List<Text> {
  claim result == @chosen(season_id, person_id)

  season = @seasons.get(season_id) else return []
  asked = season.period_ids.filter(id => @requests_for(id).has(person_id))
  order = order_in(@orders.get((season_id, person_id)))

  // A request that isn't in their order predates the season.
  order.filter(id => asked.has(id)) + asked.filter(id => not order.has(id))
}

pub spec fn State.chosen(self, season_id: Str, person_id: Str) -> [Text] {
  claim result.all_distinct(id => id)
  claim every id: Text { result.has(id) == @has_asked_in(season_id, person_id, id) }

  season = @seasons.row(season_id) else return []
  arranged(
    season.period_ids.filter(id => @requests_for(id).has(person_id)),
    order_in(@orders.row((season_id, person_id))),
  )
}

pub spec fn State.has_asked_in(self, season_id: Str, person_id: Str, period_id: Str) -> Bool {
  @seasons.row(season_id) is some(season)
    and season.period_ids.has(period_id)
    and @requests_for(period_id).has(person_id)
}

spec fn arranged(asked: [Text], order: [Text]) -> [Text] {
  claim every id: Text { result.has(id) == asked.has(id) }
  claim if asked.all_distinct(id => id) and order.all_distinct(id => id) {
    result.all_distinct(id => id)
  }

  order.filter(id => asked.has(id)) + asked.filter(id => not order.has(id))
}

// An order that has just their requests is their choices.
pub proof fn order_is_kept(db: State, season_id: Text, person_id: Text, order: [Text]) {
  require db.has_order(season_id, person_id, order)
  require every id: Text { order.has(id) == db.has_asked_in(season_id, person_id, id) }
  claim db.chosen(season_id, person_id) == order

  if db.seasons.row(season_id) is some(season) {
    asked = season.period_ids.filter(id => db.requests_for(id).has(person_id))
    prove order.filter(id => asked.has(id)) == order
    prove asked.filter(id => not order.has(id)).is_empty()
  } else {
    prove order.is_empty()
  }
}

pub spec fn State.has_order(self, season_id: Str, person_id: Str, order: [Text]) -> Bool {
  order_in(@orders.row((season_id, person_id))) == order
}

// All that anyone else can do to someone's choices is remove some, as by canceling a period.
pub proof fn losing_requests_reorders_nothing(
  asked: List<Text>,
  order: List<Text>,
  stays: fn(Text) -> Bool,
) {
  claim arranged(asked.filter(stays), order) == arranged(asked, order).filter(stays)

  filter_twice(order, id => asked.has(id), stays)
  filter_same(order, id => asked.filter(stays).has(id), id => asked.has(id) and stays(id))
  filter_twice(asked, stays, id => not order.has(id))
  filter_twice(asked, id => not order.has(id), stays)
  filter_same(asked, id => stays(id) and not order.has(id), id => not order.has(id) and stays(id))
}

proof fn filter_twice(ids: [Text], first: fn(Text) -> Bool, second: fn(Text) -> Bool) {
  claim ids.filter(first).filter(second) == ids.filter(id => first(id) and second(id))

  if ids.size > 0 { filter_twice(ids[..ids.size - 1], first, second) }
}

fn order_in(row: Private<Order>?) -> DistinctIds { opened(row else return [])?.period_ids else [] }

pub fn State.set_choices(edit self, season_id: Str, person_id: Str, take period_ids: DistinctIds) {
  @orders.put((season_id, person_id), Private(team, Order { period_ids }))
}

pub fn State.allows_reordering(self, season: Season, now: Moment) -> Bool {
  not @is_season_confirmed(season)
    and season.period_ids.all(id => @periods.get(id) is some(period) and now < period.closes)
}

// Everyone who has asked for any of a season's periods, with their choices.
pub fn State.all_choices(self, season_id: Str) -> Map<Text, List<Text>> {
  claim every person_id, choices in result { choices == @chosen(season_id, person_id) }
  claim every person_id: Text {
    every id: Text {
      if @has_asked_in(season_id, person_id, id) { result.has(person_id) }
    }
  }

  season = @seasons.get(season_id) else return Map()
  var choices = Map<Text, List<Text>>()
  askers = season.period_ids.flat_map(id => @requests_for(id))
  for done, person_id in askers {
    invariant every id, theirs in choices { theirs == @chosen(season_id, id) }
    invariant every id in askers[..done] { choices.has(id) }

    if not choices.has(person_id) { choices[person_id] = @choices_of(season_id, person_id) }
  }

  choices
}
