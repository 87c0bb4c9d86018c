// Decides all of a season's lists at once.
//
// Someone's rank on one list depends on which of their higher choices they're granted, and so on
// the other lists. This starts by supposing that everyone is granted all that they chose, up to the
// limit, and ranks each list that way. Whoever misses a place then has fewer higher choices against
// their lower ones, so it ranks again, until nothing changes. Those counts only ever fall, and
// never below those of any result that fits. So it stops at the one that everyone likes best.
part matching_proofs

import ../share/plan { Limit }
import ./allocation { Allocation }
import ./ranking
import ./ranking { Candidate, has_better_claim }

// A period's requests, with the figures that they'd be ranked by if it were in no season.
pub data Contest { places: Size, candidates: List<Candidate> }

pub data Matching {
  contests: Map<Text, Contest>,    // by the period's id
  choices: Map<Text, List<Text>>,  // each person's period ids, with the highest first
  limit: Limit,
}

// By the period's id. A request that's set aside isn't on its list.
pub type Lists = Map<Text, Allocation>

// For each person, how many they're taken to be granted of their first 0, 1, 2, … choices.
type Counts = Map<Text, List<Size>>

pub fn Matching.decide(self) -> Lists {
  proved require @is_well_formed()
  claim @fits(result)
  claim every other: Lists {
    if @fits(other) { @is_liked_as_well(result, other) }
  }

  var counts: Counts =
    Map.of(@choices.keys(), id => (id, hopeful_counts(@choices[id].size, @limit)))
  prove @is_above_all_that_fit(counts) by { starts_above(self, counts) }
  loop {
    invariant @is_above_all_that_fit(counts)

    lists = @lists_for(counts)
    next = @next_counts(counts, lists)
    if next == counts {
      proof settled_counts_are_true(self, counts, lists, next)
      return lists
    }

    proof stays_above(self, counts, lists, next)
    counts = next
  }
}

fn hopeful_counts(choice_count: Size, limit: Limit) -> List<Size> {
  claim result.size == choice_count + 1 and every n, count in result { count == min(n, limit) }

  List.filled_by(choice_count + 1, n => min(n, limit))
}

fn Matching.lists_for(self, counts: Counts) -> Lists {
  proved require @is_well_formed()
  claim @are_ranked_by(result, counts)

  var lists: Lists = Map()
  for id, _ in @contests {
    invariant every other: Text {
      lists.has(other) == (@contests.has(other) and not _rest.has(other))
    }

    invariant every other, list in lists { @is_supposed(list, other, counts) }

    lists[id] = @list_for(id, counts)
  }

  lists
}

fn Matching.list_for(self, period_id: Str, counts: Counts) -> Allocation {
  proved require @is_well_formed()
  claim @is_supposed(result, period_id, counts)

  contest = @contests[period_id]
  contenders = contest.candidates
    .map(it => Candidate { ..it, higher_choices: @count_above(it.person_id, period_id, counts) })
    .filter(it => it.higher_choices < @limit)
  Allocation(contest.places, ranking.in_order(contenders))
}

fn Matching.count_above(self, person_id: Str, period_id: Str, counts: Counts) -> Size {
  claim result == @supposed(counts, person_id, period_id)

  choice = @choices[person_id].find(period_id) else panic("every request is one of their choices")
  counts[person_id][choice]
}

fn Matching.next_counts(self, counts: Counts, lists: Lists) -> Counts {
  claim @are_recounted(result, counts, lists)

  var next: Counts = Map()
  for id, choices in @choices {
    invariant every other, theirs in @choices {
      _rest.has(other)
        or (next.get(other) is some(after)
          and is_recount(after, other, theirs, counts.get(other) else [], lists))
    }

    next[id] = recount(id, choices, counts[id], lists)
  }

  next
}

// This adds to the last round's counts, and doesn't count afresh. A choice that was set aside in
// that round may yet be granted, so counting afresh would let the ones below it compete too soon.
fn recount(person_id: Str, choices: [Text], counts: [Size], lists: Lists) -> List<Size> {
  claim is_recount(result, person_id, choices, counts, lists)

  List.filled_by(choices.size + 1, n => {
    if n == 0 {
      0
    } else {
      counts[n - 1] + Int(is_granted(lists, choices[n - 1], person_id))
    }
  })
}

fn is_granted(lists: Lists, period_id: Str, person_id: Str) -> Bool {
  lists.get(period_id) is some(list)
    and list.entries.any(it => it.status is :granted and it.candidate.person_id == person_id)
}

// ## What the result has to be

pub spec fn Matching.is_well_formed(self) -> Bool {
  (every _, contest in @contests { contest.candidates.all_distinct(it => it.request_order) })
    and every _, choices in @choices { choices.all_distinct(id => id) }
}

// Each list is ranked by the higher choices that people are granted on the others.
pub spec fn Matching.fits(self, lists: Lists) -> Bool {
  (every id: Text { lists.has(id) == @contests.has(id) }) and every id, list in lists {
    @is_list_for(list, id, person_id => @higher_in(lists, person_id, id))
  }
}

// It has just those who are under the limit, and its places go to the top. `higher` gives how many
// higher choices someone is granted. Any Allocation is in the order of its figures.
pub spec fn Matching.is_list_for(
  self,
  list: Allocation,
  period_id: Str,
  higher: fn(Text) -> Size,
) -> Bool {
  contest = @contests.get(period_id) else return false
  contenders = contest.candidates
    .map(it => Candidate { ..it, higher_choices: higher(it.person_id) })
    .filter(it => it.higher_choices < @limit)
  list.places == contest.places
    and list.spares_taken.is_empty()
    and is_permutation(list.entries.map(entry => entry.candidate), contenders)
    and every index, entry in list.entries {
      if index < list.places { entry.status is :granted } else { entry.status is :waiting }
    }
}

// Everyone is granted at least as many of their first few choices, however many that is.
pub spec fn Matching.is_liked_as_well(self, lists: Lists, other: Lists) -> Bool {
  every person_id, choices in @choices {
    every n in 0..=choices.size {
      granted_among(lists, person_id, choices[..n]) >= granted_among(other, person_id, choices[..n])
    }
  }
}

pub spec fn Matching.choices_of(self, person_id: Str) -> List<Text> {
  @choices.get(person_id) else []
}

pub spec fn Matching.higher_in(self, lists: Lists, person_id: Str, period_id: Str) -> Size {
  granted_above(lists, person_id, @choices_of(person_id), period_id)
}

pub spec fn granted_above(lists: Lists, person_id: Str, choices: [Text], period_id: Str) -> Int {
  granted_among(lists, person_id, choices[..choices.find(period_id) else 0])
}

pub spec fn granted_among(lists: Lists, person_id: Str, period_ids: [Text]) -> Int {
  period_ids.count(id => is_granted_in(lists, id, person_id))
}

pub spec fn is_granted_in(lists: Lists, period_id: Str, person_id: Str) -> Bool {
  lists.get(period_id) is some(list) and grants(list, person_id)
}

pub spec fn grants(list: Allocation, person_id: Str) -> Bool {
  any entry in list.entries {
    entry.candidate.person_id == person_id and entry.status is :granted
  }
}
