// Puts a period's requests in order.
import ./history
import ./history { History }

// Someone who asked, with all that their position depends on.
pub data Candidate {
  person_id: Text,
  refused_in: List<Int>,    // the year of each refusal since they last got this holiday
  granted_ids: List<Text>,  // the holidays that they've been granted in the period's year
  request_order: Size,      // 0 for whoever asked first
}

// `requests` has the ids of those who asked, in the order that they did.
pub fn rank(requests: [Text], past: History, holiday_id: Str, year: Int) -> List<Candidate> {
  claim result.size == requests.size
  claim every order in 0..requests.size {
    result.has(candidate(requests[order], order, past, holiday_id, year))
  }

  claim every j in 0..result.size {
    every i in 0..j { not has_better_claim(result[j], result[i]) }
  }

  // Someone who didn't ask never takes a position from someone who did.
  claim every ranked in result { requests.has(ranked.person_id) }

  var candidates = List.filled_by(requests.size, order => {
    candidate(requests[order], order, past, holiday_id, year)
  })

  candidates.sort_by(it => (-it.refused_in.size, it.granted_ids.size, it.request_order))
  candidates
}

spec fn has_better_claim(a: Candidate, b: Candidate) -> Bool {
  if a.refused_in.size != b.refused_in.size { return a.refused_in.size > b.refused_in.size }
  if a.granted_ids.size != b.granted_ids.size { return a.granted_ids.size < b.granted_ids.size }
  a.request_order < b.request_order
}

fn candidate(
  person_id: Str,
  request_order: Size,
  past: History,
  holiday_id: Str,
  year: Int,
) -> Candidate {
  claim result.person_id == person_id and result.request_order == request_order
  claim if past.get(person_id) is some(theirs) {
    result.refused_in.size == history.refusals(theirs, holiday_id).size
      and result.granted_ids.size == history.grants(theirs, year).size
  } else {
    result.refused_in.is_empty() and result.granted_ids.is_empty()
  }

  outcomes = past.get(person_id) else []
  Candidate {
    person_id,
    refused_in: history.refusals(outcomes, holiday_id).map(it => Int(it.first_day.year)).sorted(),
    granted_ids: history.grants(outcomes, year).map(it => it.holiday_id),
    request_order,
  }
}
