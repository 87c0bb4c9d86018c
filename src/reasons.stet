// Why someone is where they are in a ranking, without naming anyone else.
import ./ranking { Candidate }

// How many people one step of the ranking put on each side of someone.
pub data Split { ahead: Size, behind: Size }

// Each step only divides those whom the steps before it left level.
pub data Reasons { by_refusals: Split, by_grants: Split, by_request_order: Split }

pub fn explain(mine: Candidate, ranked: [Candidate]) -> Reasons {
  (refusals, grants) = (mine.refused_in.size, mine.granted_ids.size)
  level = ranked.filter(it => it.refused_in.size == refusals)
  tied = level.filter(it => it.granted_ids.size == grants)
  Reasons {
    by_refusals: Split {
      ahead: ranked.count(it => it.refused_in.size > refusals),
      behind: ranked.count(it => it.refused_in.size < refusals),
    },
    by_grants: Split {
      ahead: level.count(it => it.granted_ids.size < grants),
      behind: level.count(it => it.granted_ids.size > grants),
    },
    by_request_order: Split {
      ahead: tied.count(it => it.request_order < mine.request_order),
      behind: tied.count(it => it.request_order > mine.request_order),
    },
  }
}
