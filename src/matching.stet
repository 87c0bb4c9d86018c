// Decides all of a season's lists at once.
//
// Someone's rank on one list depends on which of their higher choices they're granted, and so on
// the other lists. This starts by supposing that everyone is granted all that they chose, up to the
// limit, and ranks each list that way. Whoever misses a place then has fewer higher choices against
// their lower ones, so it ranks again, until nothing changes. Those counts only ever fall, and
// never below those of any result that fits. So it stops at the one that everyone likes best.
import ../share/plan { Limit }
import ./allocation { Allocation }
import ./ranking
import ./ranking { Candidate }

// A period's requests, with the figures that they'd be ranked by if it were in no season.
pub data Contest { places: Size, candidates: List<Candidate> }

pub data Matching {
  contests: Map<Text, Contest>,    // by the period's id
  choices: Map<Text, List<Text>>,  // each person's period ids, with the highest first
  limit: Limit,
}

// By the period's id. A request that's set aside isn't on its list.
pub type Lists = Map<Text, Allocation>

// For each person, how many they're taken to be granted of their first 0, 1, 2, … choices.
type Counts = Map<Text, List<Size>>

pub fn Matching.decide(self) -> Lists {
  var counts: Counts = Map.of(@choices.keys(), person_id => {
    (person_id, List.filled_by(@choices[person_id].size + 1, n => min(n, @limit)))
  })

  loop {
    lists = Map.of(@contests.keys(), id => (id, @list_for(id, counts)))
    next = Map.of(@choices.keys(), id => (id, recount(id, @choices[id], counts[id], lists)))
    if next == counts { return lists }
    counts = next
  }
}

fn Matching.list_for(self, period_id: Str, counts: Counts) -> Allocation {
  contest = @contests[period_id]
  contenders = contest.candidates
    .map(it => Candidate { ..it, higher_choices: @count_above(it.person_id, period_id, counts) })
    .filter(it => it.higher_choices < @limit)
  Allocation(contest.places, ranking.in_order(contenders))
}

fn Matching.count_above(self, person_id: Str, period_id: Str, counts: Counts) -> Size {
  choice = @choices[person_id].find(period_id) else panic("every request is one of their choices")
  counts[person_id][choice]
}

// This adds to the last round's counts, and doesn't count afresh. A choice that was set aside in
// that round may yet be granted, so counting afresh would let the ones below it compete too soon.
fn recount(person_id: Str, choices: [Text], counts: [Size], lists: Lists) -> List<Size> {
  List.filled_by(choices.size + 1, n => {
    if n == 0 {
      0
    } else {
      counts[n - 1] + Int(is_granted(lists, choices[n - 1], person_id))
    }
  })
}

pub fn is_granted(lists: Lists, period_id: Str, person_id: Str) -> Bool {
  lists.get(period_id) is some(list)
    and list.entries.any(it => it.status is :granted and it.candidate.person_id == person_id)
}
