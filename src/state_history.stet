// Gathers each person's outcomes from the saved lists, and ranks a period's requests by them.
part of state

// The list that confirming a period would give now. `past` is what `history` returns.
pub fn State.proposal(self, period_id: Str, period: Period, past: History) -> Allocation {
  claim if @requests_for(period_id).all_distinct(it => it) {
    result.candidates().all_distinct(it => it.person_id)
  }

  year = period.plan.first_day.year
  ranked = ranking.rank(@requests_for(period_id), past, period.holiday_id, year)
  Allocation(period.plan.places, ranked)
}

// This is worked out afresh, so there are no counts to correct when a place is passed on.
pub fn State.history(self) -> History {
  claim @is_recorded_in(result)

  var everyone: History = Map()
  periods = @periods.all().to_list()
  for done, (id, period) in periods {
    invariant every person_id: Text {
      outcomes_in(everyone, person_id)
        == periods[..done].flat_map(row => @listed_outcomes(person_id, row))
    }

    @add_listed_outcomes(edit everyone, id, period)
  }

  years = @copied_years()
  for done, (holiday_id, year) in years {
    invariant every person_id: Text {
      outcomes_in(everyone, person_id)
        == periods.flat_map(row => @listed_outcomes(person_id, row))
          + years[..done].flat_map(key => @copied_outcomes(person_id, key))
    }

    @add_copied_outcomes(edit everyone, holiday_id, year)
  }

  everyone
}

fn State.add_listed_outcomes(self, edit everyone: History, id: Text, period: Period) {
  claim every person_id: Text {
    outcomes_in(everyone, person_id)
      == outcomes_in(old everyone, person_id) + @listed_outcomes(person_id, (id, period))
  }

  list = @allocation(id) else return
  for done, entry in list.entries {
    invariant every person_id: Text {
      outcomes_in(everyone, person_id)
        == outcomes_in(old everyone, person_id)
          + outcomes_on(list.entries[..done], person_id, id, period)
    }

    add_outcome(edit everyone, entry.candidate.person_id, Outcome {
      holiday_id: period.holiday_id,
      first_day: period.plan.first_day,
      status: entry.status,
      period_id: id,
    })
  }
}

fn State.add_copied_outcomes(self, edit everyone: History, holiday_id: Text, year: Int) {
  claim every person_id: Text {
    outcomes_in(everyone, person_id)
      == outcomes_in(old everyone, person_id) + @copied_outcomes(person_id, (holiday_id, year))
  }

  copied = @copied_result(holiday_id, year) else return

  // Any day will do, since a holiday has no period in a year that was copied in.
  first_day = time.Date.of(year, 1, 1) else panic("the year was checked when it was copied in")
  add_for_each(edit everyone, copied.granted_ids, Outcome {
    holiday_id,
    first_day,
    status: :granted,
  })

  add_for_each(edit everyone, copied.refused_ids, Outcome {
    holiday_id,
    first_day,
    status: :waiting,
  })
}

fn add_for_each(edit everyone: History, ids: [Text], outcome: Outcome) {
  claim every person_id: Text {
    outcomes_in(everyone, person_id)
      == outcomes_in(old everyone, person_id) + for_each_mention(ids, person_id, outcome)
  }

  for done, id in ids {
    invariant every person_id: Text {
      outcomes_in(everyone, person_id)
        == outcomes_in(old everyone, person_id) + for_each_mention(ids[..done], person_id, outcome)
    }

    add_outcome(edit everyone, id, outcome)
  }
}

fn add_outcome(edit everyone: History, id: Str, take outcome: Outcome) {
  claim outcomes_in(everyone, id) == outcomes_in(old everyone, id) + [old outcome]
  claim every other_id: Text {
    other_id == id or outcomes_in(everyone, other_id) == outcomes_in(old everyone, other_id)
  }

  everyone.get_or_insert(id, []).push(outcome)
}

// ## What the history has to be

pub spec fn State.is_recorded_in(self, past: History) -> Bool {
  every person_id: Text { outcomes_in(past, person_id) == @outcomes_of(person_id) }
}

// Someone has an outcome for each confirmed list and copied year that they're on, and no others.
pub spec fn State.outcomes_of(self, person_id: Str) -> [Outcome] {
  @periods.entries().flat_map(row => @listed_outcomes(person_id, row))
    + @copied.entries().map(row => row.0).flat_map(key => @copied_outcomes(person_id, key))
}

spec fn State.listed_outcomes(self, person_id: Str, row: (Text, Period)) -> [Outcome] {
  (id, period) = row
  list = @allocation(id) else return []
  outcomes_on(list.entries, person_id, id, period)
}

spec fn outcomes_on(entries: [Entry], person_id: Str, id: Text, period: Period) -> [Outcome] {
  entries.filter(entry => entry.candidate.person_id == person_id).map(entry => Outcome {
    holiday_id: period.holiday_id,
    first_day: period.plan.first_day,
    status: entry.status,
    period_id: id,
  })
}

spec fn State.copied_outcomes(self, person_id: Str, key: (Text, Int)) -> [Outcome] {
  (holiday_id, year) = key
  copied = @copied_result(holiday_id, year) else return []
  first_day = time.Date.of(year, 1, 1) else return []
  for_each_mention(copied.granted_ids, person_id, Outcome {
    holiday_id,
    first_day,
    status: :granted,
  })
    + for_each_mention(copied.refused_ids, person_id, Outcome {
      holiday_id,
      first_day,
      status: :waiting,
    })
}

spec fn for_each_mention(ids: [Text], person_id: Str, outcome: Outcome) -> [Outcome] {
  ids.filter(id => id == person_id).map(_ => outcome)
}
