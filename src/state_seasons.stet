// Which periods are decided as one.
part of state

// This panics if a period were in two seasons, which is how the proofs know that it isn't.
pub fn State.season(self, id: Str) -> Season {
  season = @seasons.get(id)
    else fail calls.not_found("There's no such season. It may have been dissolved.")
  if season.period_ids.any(period_id => @season_id_of(period_id) != id) {
    panic("a period is only in one season")
  }

  season
}

pub fn State.season_id_of(self, period_id: Str) -> Text? {
  claim if result is some(id) {
    @seasons.row(id) is some(season) and season.period_ids.has(period_id)
  } else {
    every id: Text {
      not (@seasons.row(id) is some(season) and season.period_ids.has(period_id))
    }
  }

  for (id, season) in @seasons.all().to_list() {
    if season.period_ids.has(period_id) { return id }
  }

  none
}

pub fn State.is_decided(self, season: Season) -> Bool {
  season.period_ids.all(id => @is_confirmed(id))
}

pub fn State.remove_season(edit self, id: Str) { @seasons.remove(id) }
