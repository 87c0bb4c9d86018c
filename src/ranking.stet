// Puts a period's requests in order.
import ./history
import ./history { History, Outcome, outcomes_in }

// Someone who asked, with all that their position depends on.
pub data Candidate {
  person_id: Text,
  refused_in: List<Int>,     // the year of each refusal since they last got this holiday
  granted_ids: List<Text>,   // the holidays that they've been granted in the period's year
  request_order: Size,       // 0 for whoever asked first
  higher_choices: Size = 0,  // how many of their higher choices in its season they're granted
}

// A higher choice counts as one more holiday granted, whatever its year.
pub fn Candidate.grants(self) -> Int { @granted_ids.size + @higher_choices }

// `requests` has the ids of those who asked, in the order that they did.
pub fn rank(requests: [Text], past: History, holiday_id: Str, year: Int) -> List<Candidate> {
  claim result.size == requests.size
  claim every order in 0..requests.size {
    result.has(candidate(requests[order], order, past, holiday_id, year))
  }

  claim every id in requests {
    any ranked in result { ranked.person_id == id }
  }

  claim every ranked in result {
    has_figures_of(ranked, outcomes_in(past, ranked.person_id), holiday_id, year)
  }

  claim is_ranked(result)

  // Someone who didn't ask never takes a position from someone who did.
  claim every ranked in result {
    ranked.request_order < requests.size and ranked.person_id == requests[ranked.request_order]
  }

  claim if requests.all_distinct(id => id) { result.all_distinct(ranked => ranked.person_id) }

  claim every ranked in result { ranked.higher_choices == 0 }
  claim result.all_distinct(ranked => ranked.request_order)

  in_order(List.filled_by(requests.size, order => {
    candidate(requests[order], order, past, holiday_id, year)
  }))
}

pub fn in_order(take candidates: List<Candidate>) -> List<Candidate> {
  proved require candidates.all_distinct(it => it.request_order)
  claim is_ranked(result) and is_permutation(result, old candidates)

  candidates.sort_by(sort_key)
  candidates
}

// Each has a better claim than everyone below them, so no two are level.
pub spec fn is_ranked(candidates: [Candidate]) -> Bool {
  every j in 0..candidates.size {
    every i in 0..j { has_better_claim(candidates[i], candidates[j]) }
  }
}

// A position says how many have a better claim, and how many a worse one.
pub proof fn counts_around(ranked: [Candidate], index: Int, mine: Candidate) {
  require is_ranked(ranked), 0 <= index < ranked.size, ranked[index] == mine
  claim ranked.count(it => has_better_claim(it, mine)) == index
  claim ranked.count(it => has_better_claim(mine, it)) == ranked.size - 1 - index
}

pub fn is_in_order(candidates: [Candidate]) -> Bool {
  claim result == is_ranked(candidates)

  every i in 1..candidates.size { sort_key(candidates[i - 1]) < sort_key(candidates[i]) }
}

fn sort_key(candidate: Candidate) -> (Int, Int, Size) {
  (-candidate.refused_in.size, candidate.grants(), candidate.request_order)
}

pub spec fn has_better_claim(a: Candidate, b: Candidate) -> Bool {
  if a.refused_in.size != b.refused_in.size { return a.refused_in.size > b.refused_in.size }
  a_grants = a.granted_ids.size + a.higher_choices
  b_grants = b.granted_ids.size + b.higher_choices
  if a_grants != b_grants { return a_grants < b_grants }
  a.request_order < b.request_order
}

pub spec fn has_figures_of(
  ranked: Candidate,
  outcomes: [Outcome],
  holiday_id: Str,
  year: Int,
) -> Bool {
  ranked.refused_in.size == history.refusal_count(outcomes, holiday_id)
    and ranked.granted_ids.size == history.grant_count(outcomes, year)
}

fn candidate(
  person_id: Str,
  request_order: Size,
  past: History,
  holiday_id: Str,
  year: Int,
) -> Candidate {
  claim result.person_id == person_id and result.request_order == request_order
  claim result.higher_choices == 0
  claim has_figures_of(result, outcomes_in(past, person_id), holiday_id, year)

  outcomes = past.get(person_id) else []
  Candidate {
    person_id,
    refused_in: history.refusals(outcomes, holiday_id).map(it => Int(it.first_day.year)).sorted(),
    granted_ids: history.grants(outcomes, year).map(it => it.holiday_id),
    request_order,
  }
}
