// Which periods are decided as one, and the order that each person wants them in.
part of state

// This panics if a period were in two seasons, which is how the proofs know that it isn't.
pub fn State.season(self, id: Str) -> Season {
  season = @seasons.get(id)
    else fail calls.not_found("There's no such season. It may have been dissolved.")
  if season.period_ids.any(period_id => @season_id_of(period_id) != id) {
    panic("a period is only in one season")
  }

  season
}

pub fn State.season_id_of(self, period_id: Str) -> Text? {
  claim if result is some(id) {
    @seasons.row(id) is some(season) and season.period_ids.has(period_id)
  } else {
    every id: Text {
      not (@seasons.row(id) is some(season) and season.period_ids.has(period_id))
    }
  }

  for (id, season) in @seasons.all().to_list() {
    if season.period_ids.has(period_id) { return id }
  }

  none
}

pub fn State.is_decided(self, season: Season) -> Bool {
  season.period_ids.all(id => @is_confirmed(id))
}

pub fn State.remove_season(edit self, id: Str) {
  @seasons.remove(id)
  for key in @orders.all().under(id).keys() { @orders.remove(key) }
}

// ## Choices

// Someone's requests in a season, with the highest first. Who has asked is only saved with each
// period, so nothing that removes a request has to touch anyone's order.
pub fn State.choices_of(self, season_id: Str, person_id: Str) -> List<Text> {
  season = @seasons.get(season_id) else return []
  order = order_in(@orders.get((season_id, person_id)))
  season.period_ids
    .filter(id => @requests_for(id).has(person_id))
    .sorted_by(id => order.find(id) else order.size)
}

fn order_in(row: Private<Order>?) -> List<Text> { opened(row else return [])?.period_ids else [] }

pub fn State.set_choices(edit self, season_id: Str, person_id: Str, take period_ids: List<Text>) {
  @orders.put((season_id, person_id), Private(team, Order { period_ids }))
}

pub fn State.allows_reordering(self, season: Season, now: Moment) -> Bool {
  not @is_decided(season)
    and season.period_ids.all(id => @periods.get(id) is some(period) and now < period.closes)
}

// Everyone who has asked for any of a season's periods, with their choices.
pub fn State.all_choices(self, season_id: Str) -> Map<Text, List<Text>> {
  season = @seasons.get(season_id) else return Map()
  var choices = Map<Text, List<Text>>()
  for person_id in season.period_ids.flat_map(id => @requests_for(id)) {
    if not choices.has(person_id) { choices[person_id] = @choices_of(season_id, person_id) }
  }

  choices
}

// ## The result

// The lists that confirming a season would give now. `past` is what `history` returns.
pub fn State.season_proposal(self, season_id: Str, past: History) -> Lists {
  proved require @is_recorded_in(past)

  season = @seasons.get(season_id) else return Map()
  contests = Map.of(season.period_ids, id => (id, @contest(id, past)))
  Matching { contests, choices: @all_choices(season_id), limit: season.limit }.decide()
}

fn State.contest(self, period_id: Str, past: History) -> Contest {
  period = @periods.get(period_id) else panic("a canceled period leaves its season")
  year = period.plan.first_day.year
  Contest {
    places: period.plan.places,
    candidates: ranking.rank(@requests_for(period_id), past, period.holiday_id, year),
  }
}
