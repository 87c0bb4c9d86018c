// What's true of the saved rows themselves, which the history relies on. A new release also tests
// it on the rows that it starts with.
part of state

fn check_invariants(before: State, after: State, edit checks: saved_state.Checks) {
  kept_days = checks.keeps_rule(
    "a period closes before its first day, and doesn't end before that",
    keeps_days_in_order(before, after),
  )
  proved require kept_days

  kept_apart =
    checks.keeps_rule("two periods of one holiday share no day", keeps_periods_apart(before, after))
  proved require kept_apart

  kept_order = checks.keeps_rule(
    "a holiday's periods are confirmed in date order",
    keeps_confirming_in_order(before, after),
  )
  proved require kept_order

  kept_years = checks.keeps_rule(
    "a holiday's year is never both listed and copied in",
    keeps_each_year_once(before, after),
  )
  proved require kept_years

  checks.guard_rule("nobody asks twice for one period", has_no_repeated_request(before, after))
  checks.guard_rule("nobody is on a list twice", has_no_repeat_on_lists(before, after))
  checks.guard_rule("nobody is in a copied year twice", has_no_repeat_in_copies(before, after))

  checks.guard_rule(
    "a season has two or more holidays of its own, which all close before any begins",
    keeps_seasons_sound(before, after),
  )

  // A start has an empty `before`, so this walks all of the rows. `invariants` then has each change
  // proved to keep them sound.
  is_whole_book_sound = before.periods.size() > 0 or after.passes_full_check()
  checks.guard_rule("the whole book is sound", is_whole_book_sound)
}

pub spec fn State.is_sound(self) -> Bool {
  @has_periods_apart() and @is_confirmed_in_order() and @has_each_year_once()
}

pub proof fn empty_book_is_sound() { claim State {}.is_sound() }

fn State.passes_full_check(self) -> Bool {
  claim if result { @is_sound() }

  for id in @periods.all().keys() {
    if not @is_apart_from_the_rest(id) or not @is_in_turn(id) or @is_also_copied(id) {
      return false
    }
  }

  true
}

// ## Two periods of one holiday share no day

spec fn State.has_periods_apart(self) -> Bool {
  every a_id: Text {
    every b_id: Text { not @share_a_day(a_id, b_id) }
  }
}

fn keeps_periods_apart(before: State, after: State) -> Bool {
  after.periods.all_changes(before.periods, (id, _, _) => after.is_apart_from_the_rest(id))
}

fn State.is_apart_from_the_rest(self, id: Str) -> Bool {
  claim result == every other_id: Text { not @share_a_day(id, other_id) }

  @periods.all().keys().all(other_id => not @share_a_day(id, other_id))
}

fn State.share_a_day(self, a_id: Str, b_id: Str) -> Bool {
  a_id != b_id
    and @periods.get(a_id) is some(a)
    and @periods.get(b_id) is some(b)
    and a.holiday_id == b.holiday_id
    and a.plan.first_day <= b.plan.last_day
    and b.plan.first_day <= a.plan.last_day
}

fn keeps_days_in_order(before: State, after: State) -> Bool {
  after.periods.all_new_values(
    before.periods,
    period => period.plan,
    plan => plan.closing_day < plan.first_day and plan.first_day <= plan.last_day,
  )
}

// ## They're confirmed in date order

spec fn State.is_confirmed_in_order(self) -> Bool {
  every earlier_id: Text {
    every later_id: Text { not @is_passed_over(earlier_id, later_id) }
  }
}

fn keeps_confirming_in_order(before: State, after: State) -> Bool {
  after.periods.all_changes(before.periods, (id, _, _) => after.is_in_turn(id))
    and after.allocations.all_changes(before.allocations, (id, _, _) => {
      after.is_confirmed(id) == before.is_confirmed(id) or after.is_in_turn(id)
    })
}

fn State.is_in_turn(self, id: Str) -> Bool {
  claim result == every other_id: Text {
    not @is_passed_over(id, other_id) and not @is_passed_over(other_id, id)
  }

  @periods.all()
    .keys()
    .all(other_id => not @is_passed_over(id, other_id) and not @is_passed_over(other_id, id))
}

// Whether the first period isn't confirmed, though the second is a later one that is.
fn State.is_passed_over(self, earlier_id: Str, later_id: Str) -> Bool {
  @is_confirmed(later_id)
    and not @is_confirmed(earlier_id)
    and @periods.get(earlier_id) is some(earlier)
    and @periods.get(later_id) is some(later)
    and earlier.holiday_id == later.holiday_id
    and earlier.plan.first_day < later.plan.first_day
}

// ## A holiday's year is never both listed and copied in

spec fn State.has_each_year_once(self) -> Bool {
  every id: Text { not @is_also_copied(id) }
}

fn State.is_also_copied(self, id: Str) -> Bool {
  @periods.get(id) is some(period) and @copied.has((period.holiday_id, period.plan.first_day.year))
}

fn keeps_each_year_once(before: State, after: State) -> Bool {
  after.periods.all_changes(before.periods, (id, _, _) => not after.is_also_copied(id))
    and after.copied.all_changes(before.copied, ((holiday_id, year), old_row, _) => {
      old_row is not none or after.periods.all().to_list().all(((_, period)) => {
        period.holiday_id != holiday_id or period.plan.first_day.year != year
      })
    })
}

// ## Nobody is on one list twice

pub spec fn State.has_nobody_twice(self) -> Bool {
  (every id: Text { requests_in(@requests.row(id)).all_distinct(it => it) })
    and (every id: Text {
      if candidates_in(@allocations.row(id)) is some(ranked) {
        ranked.all_distinct(it => it.person_id)
      }
    })
    and (every key: (Text, Int) {
      if copied_in(@copied.row(key)) is some(year) {
        (year.granted_ids + year.refused_ids).all_distinct(it => it)
      }
    })
}

pub proof fn empty_book_has_nobody_twice() { claim State {}.has_nobody_twice() }

fn has_no_repeated_request(before: State, after: State) -> Bool {
  after.requests.all_changes(before.requests, (_, _, row) => {
    Set.of(requests_in(row)).size == requests_in(row).size
  })
}

fn has_no_repeat_on_lists(before: State, after: State) -> Bool {
  after.allocations.all_changes(before.allocations, (_, _, row) => {
    ranked = candidates_in(row) else return true
    Set.of(ranked.map(it => it.person_id)).size == ranked.size
  })
}

fn has_no_repeat_in_copies(before: State, after: State) -> Bool {
  after.copied.all_changes(before.copied, (_, _, row) => {
    year = copied_in(row) else return true
    everyone = year.granted_ids + year.refused_ids
    Set.of(everyone).size == everyone.size
  })
}

// ## A season has holidays of its own, which all close before any begins

fn keeps_seasons_sound(before: State, after: State) -> Bool {
  after.seasons.all_changes(before.seasons, (id, _, _) => after.is_sound_season(id))
    and after.periods.all_changes(before.periods, (period_id, _, _) => {
      after.is_sound_season(after.season_id_of(period_id) else return true)
    })
}

fn State.is_sound_season(self, id: Str) -> Bool {
  season = @seasons.get(id) else return true
  periods = season.period_ids.filter_map(period_id => @periods.get(period_id))
  periods.size >= 2
    and Set.of(periods.map(period => period.holiday_id)).size == season.period_ids.size
    and periods.all(a => periods.all(b => a.closes < b.starts))
    and @seasons.all().to_list().all(((other_id, other)) => {
      other_id == id or not other.period_ids.any(period_id => season.period_ids.has(period_id))
    })
}
