// The rules for confirming a list or a season, and for what's then fixed. In these, a list's
// `old_row` is none if it's being confirmed.
part of state

fn check_confirming_rules(before: State, after: State, edit tx: saved_state.Tx) {
  is_supervisor = roles.is_supervisor(tx.role)
  kept_confirming = tx.keeps_rule(
    "a supervisor confirms a list, once it has closed and before its period begins",
    only_confirms_when_allowed(is_supervisor, tx.now, before, after),
  )
  proved require kept_confirming

  kept_whole = tx.keeps_rule(
    "a season is confirmed whole or not at all",
    only_confirms_whole_seasons(before, after),
  )
  proved require kept_whole

  tx.guard_rule(
    "a supervisor confirms a list as it's ranked",
    is_confirmed_as_ranked(before, after),
  )

  kept_results = tx.keeps_rule(
    "a confirmed list keeps its dates, its order and its reasons",
    keeps_confirmed_lists(before, after),
  )
  proved require kept_results
}

fn only_confirms_when_allowed(
  is_supervisor: Bool,
  now: Moment,
  before: State,
  after: State,
) -> Bool {
  after.allocations.all_changes(before.allocations, (id, old_row, _) => {
    old_row is not none
      or (is_supervisor
        and after.periods.get(id) is some(period)
        and period.closes <= now < period.starts)
  })
}

fn only_confirms_whole_seasons(before: State, after: State) -> Bool {
  after.allocations.all_changes(before.allocations, (id, old_row, _) => {
    if old_row is not none { return true }
    season_id = before.season_id_of(id) else return true
    before.seasons.get(season_id) is some(season) and after.is_season_confirmed(season)
  })
}

fn is_confirmed_as_ranked(before: State, after: State) -> Bool {
  after.allocations.all_changes(before.allocations, (id, old_row, new_row) => {
    if old_row is not none { return true }
    if before.season_id_of(id) is some(season_id) {
      return is_season_confirmed_as_ranked(season_id, id, before, after)
    }

    period = before.periods.get(id) else return false
    allocation_in(new_row) == before.proposal(id, period, before.history())
  })
}

// It's confirmed whole, so its first period answers for all of them, and it's only worked out once.
fn is_season_confirmed_as_ranked(
  season_id: Str,
  period_id: Str,
  before: State,
  after: State,
) -> Bool {
  season = before.seasons.get(season_id) else return false
  if season.period_ids.first() != period_id { return true }
  before.season_proposal(season_id, before.history())
    .all((id, list) => after.allocation(id) == list)
}

// `State.rules` has this proved of every change.
spec fn only_confirms_fair_rankings(before: State, after: State) -> Bool {
  every id: Text {
    if after.is_confirmed(id) and not before.is_confirmed(id) {
      if before.season_id_of(id) is some(season_id) {
        before.is_fairly_confirmed_in(after, season_id)
      } else {
        after.allocation(id) is some(list)
          and before.periods.row(id) is some(period)
          and before.is_fair_ranking(list, id, period)
      }
    }
  }
}

fn keeps_confirmed_lists(before: State, after: State) -> Bool {
  after.periods.all_changes(
    before.periods,
    (id, old_period, _) => old_period is none or not after.is_confirmed(id),
  )
    and after.requests.all_changes(before.requests, (id, _, _) => not after.is_confirmed(id))
    and after.allocations.all_changes(before.allocations, (_, old_row, new_row) => {
      old_row is none or candidates_in(old_row) == candidates_in(new_row)
    })
}
