// Why someone is where they are in a ranking, without naming anyone else.
import ./ranking { Candidate, has_better_claim }

// How many people one step of the ranking put on each side of someone.
pub data Split { ahead: Size, behind: Size }

// Each step only divides those whom the steps before it left level.
pub data Reasons { by_refusals: Split, by_grants: Split, by_request_order: Split }

// Whether they account for everyone above and below the person at `index`, in a list of `size`.
pub spec fn Reasons.add_up_to(self, index: Int, size: Int) -> Bool {
  @ahead() == index and @behind() == size - 1 - index
}

pub spec fn Reasons.ahead(self) -> Int {
  @by_refusals.ahead + @by_grants.ahead + @by_request_order.ahead
}

pub spec fn Reasons.behind(self) -> Int {
  @by_refusals.behind + @by_grants.behind + @by_request_order.behind
}

pub fn explain(mine: Candidate, ranked: [Candidate]) -> Reasons {
  claim every index in 0..ranked.size {
    if ranking.is_ranked(ranked) and ranked[index] == mine { result.add_up_to(index, ranked.size) }
  }

  // Each person is counted under the first step that tells them from `mine`.
  claim result.by_refusals.divides(mine, ranked, :refusals)
  claim result.by_grants.divides(mine, ranked, :grants)
  claim result.by_request_order.divides(mine, ranked, :request_order)

  (refusals, grants) = (mine.refused_in.size, mine.grants())
  level = ranked.filter(it => it.refused_in.size == refusals)
  tied = level.filter(it => it.grants() == grants)
  reasons = Reasons {
    by_refusals: Split {
      ahead: ranked.count(it => it.refused_in.size > refusals),
      behind: ranked.count(it => it.refused_in.size < refusals),
    },
    by_grants: Split {
      ahead: level.count(it => it.grants() < grants),
      behind: level.count(it => it.grants() > grants),
    },
    by_request_order: Split {
      ahead: tied.count(it => it.request_order < mine.request_order),
      behind: tied.count(it => it.request_order > mine.request_order),
    },
  }

  prove reasons.ahead() == ranked.count(it => has_better_claim(it, mine))
  prove reasons.behind() == ranked.count(it => has_better_claim(mine, it))
  prove every index in 0..ranked.size {
    if ranking.is_ranked(ranked) and ranked[index] == mine { reasons.add_up_to(index, ranked.size) }
  } by {
    ranking.counts_around(ranked, index, mine)
  }

  reasons
}

pub type Step = refusals | grants | request_order

pub spec fn Split.divides(self, mine: Candidate, ranked: [Candidate], step: Step) -> Bool {
  @ahead == ranked.count(it => deciding_step(it, mine) == step and has_better_claim(it, mine))
    and @behind
      == ranked.count(it => deciding_step(it, mine) == step and has_better_claim(mine, it))
}

spec fn deciding_step(a: Candidate, b: Candidate) -> Step {
  if a.refused_in.size != b.refused_in.size { return :refusals }
  if a.grants() != b.grants() { :grants } else { :request_order }
}
