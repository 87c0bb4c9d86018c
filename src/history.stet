// What one person's earlier requests are worth to them now.
import time
import ../share/status { Status }

// What came of one request or spare place. Someone who neither asked nor took one has no outcome.
pub data Outcome {
  holiday_id: Text,
  first_day: time.Date,
  status: Status,
  source: Source = :copied_in,
}

// A case that holds a Text has the period's id.
pub type Source = copied_in | request(Text) | spare_place(Text)

pub fn Source.period_id(self) -> Text? {
  match self {
    :copied_in => none
    :request(id) | :spare_place(id) => id
  }
}

// Everyone's outcomes, by their id. They needn't be in any order.
pub type History = Map<Text, List<Outcome>>

pub spec fn outcomes_in(past: History, person_id: Str) -> [Outcome] { past.get(person_id) else [] }

// The times that they've been refused this holiday since they last got it.
pub fn refusals(outcomes: [Outcome], holiday_id: Str) -> List<Outcome> {
  // The ranking goes by the size, so each counts exactly once.
  claim result == outcomes.filter(outcome => is_owed(outcome, outcomes, holiday_id))
  claim result.size == refusal_count(outcomes, holiday_id)

  // Nobody is owed more turns at a holiday than they've asked for.
  claim result.size <= outcomes.count(outcome => outcome.holiday_id == holiday_id)

  times_away = outcomes.filter(it => it.status.is_away() and it.holiday_id == holiday_id)
  outcomes.filter(outcome => {
    outcome.holiday_id == holiday_id
      and outcome.status.is_refusal()
      and not times_away.any(it => it.first_day > outcome.first_day)
  })
}

pub spec fn refusal_count(outcomes: [Outcome], holiday_id: Str) -> Int {
  outcomes.count(outcome => is_owed(outcome, outcomes, holiday_id))
}

// Whether this is a refusal of the holiday, and they haven't had that holiday since.
pub spec fn is_owed(outcome: Outcome, outcomes: [Outcome], holiday_id: Str) -> Bool {
  outcome.holiday_id == holiday_id
    and outcome.status is :waiting | :stood_down | :offered | :taken_back | :struck_off
    and every other in outcomes {
      if other.holiday_id == holiday_id and other.status is :granted | :promoted {
        other.first_day <= outcome.first_day
      }
    }
}

pub fn is_granted_after(outcomes: [Outcome], holiday_id: Str, day: time.Date) -> Bool {
  outcomes.any(it => it.status.is_away() and it.holiday_id == holiday_id and it.first_day > day)
}

// The holidays that they've been granted in a year, and haven't given back.
pub fn grants(outcomes: [Outcome], year: Int) -> List<Outcome> {
  claim result == outcomes.filter(outcome => is_grant_in(outcome, year))
  claim result.size == grant_count(outcomes, year)

  outcomes.filter(outcome => outcome.status.is_away() and outcome.first_day.year == year)
}

pub spec fn grant_count(outcomes: [Outcome], year: Int) -> Int {
  outcomes.count(outcome => is_grant_in(outcome, year))
}

pub spec fn is_grant_in(outcome: Outcome, year: Int) -> Bool {
  outcome.first_day.year == year and outcome.status is :granted | :promoted
}

// An offer that wasn't accepted, or anything they asked for that someone else took away, clears
// none of their refusals and isn't a grant. It's owed to them, unless they've had that holiday
// since.
pub proof fn missing_out_costs_nothing(
  others: [Outcome],
  missed: Outcome,
  holiday_id: Text,
  year: Int,
) {
  require missed.status is :offered | :taken_back | :struck_off

  spec outcomes = others + [missed]
  claim every other in others {
    is_owed(other, outcomes, holiday_id) == is_owed(other, others, holiday_id)
  }

  claim grant_count(outcomes, year) == grant_count(others, year)
  claim is_owed(missed, outcomes, missed.holiday_id)
    or is_granted_after(others, missed.holiday_id, missed.first_day)
}

// Nobody can move up or down a later list by a spare place that's given back.
pub proof fn giving_back_leaves_no_trace(
  others: [Outcome],
  returned: Outcome,
  holiday_id: Text,
  year: Int,
) {
  require returned.status is :returned

  spec outcomes = others + [returned]
  claim refusal_count(outcomes, holiday_id) == refusal_count(others, holiday_id)
  claim grant_count(outcomes, year) == grant_count(others, year)
}
