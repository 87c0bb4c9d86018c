// Why `decide` stops at a result that fits, and at the best of those.
part of matching

spec fn count_at(counts: Counts, person_id: Str, n: Int) -> Size {
  counts.get(person_id)?.get(n) else 0
}

// How many higher choices a round supposes that someone is granted.
spec fn Matching.supposed(self, counts: Counts, person_id: Str, period_id: Str) -> Size {
  choice = @choices_of(person_id).find(period_id) else return 0
  count_at(counts, person_id, choice)
}

spec fn is_recount(
  next: [Size],
  person_id: Str,
  choices: [Text],
  counts: [Size],
  lists: Lists,
) -> Bool {
  next.size == choices.size + 1 and next[0] == 0 and every n in 0..choices.size {
    n < counts.size and next[n + 1] == counts[n] + Int(is_granted_in(lists, choices[n], person_id))
  }
}

spec fn Matching.is_supposed(self, list: Allocation, period_id: Str, counts: Counts) -> Bool {
  @is_list_for(list, period_id, person_id => @supposed(counts, person_id, period_id))
}

spec fn Matching.are_ranked_by(self, lists: Lists, counts: Counts) -> Bool {
  (every id: Text { lists.has(id) == @contests.has(id) })
    and every id, list in lists { @is_supposed(list, id, counts) }
}

spec fn Matching.are_recounted(self, next: Counts, counts: Counts, lists: Lists) -> Bool {
  every person_id, choices in @choices {
    next.get(person_id) is some(after)
      and is_recount(after, person_id, choices, counts.get(person_id) else [], lists)
  }
}

spec fn Matching.is_round(self, counts: Counts, lists: Lists, next: Counts) -> Bool {
  @are_ranked_by(lists, counts) and @are_recounted(next, counts, lists)
}

spec fn Matching.is_above(self, counts: Counts, other: Lists) -> Bool {
  every person_id, choices in @choices {
    every n in 0..=choices.size {
      count_at(counts, person_id, n) >= granted_among(other, person_id, choices[..n])
    }
  }
}

spec fn Matching.is_above_all_that_fit(self, counts: Counts) -> Bool {
  every other: Lists {
    if @fits(other) { @is_above(counts, other) }
  }
}

// ## The first round

proof fn nobody_passes_the_limit(season: Matching, lists: Lists, person_id: Text, n: Int) {
  require season.is_well_formed(), season.fits(lists), 0 <= n <= season.choices_of(person_id).size
  claim granted_among(lists, person_id, season.choices_of(person_id)[..n]) <= season.limit

  if n == 0 { return }
  nobody_passes_the_limit(season, lists, person_id, n - 1)
  choices = season.choices_of(person_id)
  id = choices[n - 1]
  prove choices.find(id) == n - 1
  if lists.get(id) is some(list) {
    who_is_granted(season, list, id, it => season.higher_in(lists, it, id), person_id)
  }
}

proof fn starts_above(season: Matching, counts: Counts) {
  require season.is_well_formed()
  require every person_id, choices in season.choices {
    counts.get(person_id) is some(theirs)
      and theirs.size == choices.size + 1
      and every n, count in theirs { count == min(n, season.limit) }
  }

  claim season.is_above_all_that_fit(counts)

  prove every other: Lists {
    if season.fits(other) { season.is_above(counts, other) }
  } by {
    prove every person_id, choices in season.choices {
      every n in 0..=choices.size {
        granted_among(other, person_id, choices[..n]) <= season.limit
      }
    } by {
      nobody_passes_the_limit(season, other, person_id, n)
    }
  }
}

// ## Each round after that

spec fn Matching.rivals_ahead(
  self,
  contest: Contest,
  mine: Candidate,
  higher: fn(Text) -> Size,
) -> Int {
  contest.candidates.count(it => {
    higher(it.person_id) < @limit
      and has_better_claim(
        Candidate { ..it, higher_choices: higher(it.person_id) },
        Candidate { ..mine, higher_choices: higher(mine.person_id) },
      )
  })
}

proof fn who_is_granted(
  season: Matching,
  list: Allocation,
  id: Text,
  higher: fn(Text) -> Size,
  person_id: Text,
) {
  require season.is_list_for(list, id, higher)

  spec contest = season.contests[id]
  claim grants(list, person_id)
    == (higher(person_id) < season.limit and any mine in contest.candidates {
      mine.person_id == person_id and season.rivals_ahead(contest, mine, higher) < contest.places
    })

  ranked = list.entries.map(entry => entry.candidate)
  prove every index, it in ranked {
    ranked.count(other => has_better_claim(other, it)) == index
  } by {
    ranking.counts_around(ranked, index, it)
  }

  prove every mine in contest.candidates {
    season.rivals_ahead(contest, mine, higher)
      == ranked.count(it => has_better_claim(it, Candidate {
        ..mine,
        higher_choices: higher(mine.person_id),
      }))
  }

  prove every mine in contest.candidates {
    if higher(mine.person_id) < season.limit {
      ranked.has(Candidate { ..mine, higher_choices: higher(mine.person_id) })
    }
  }

  prove every it in ranked {
    it.higher_choices < season.limit and any mine in contest.candidates {
      it == Candidate { ..mine, higher_choices: higher(mine.person_id) }
    }
  }
}

// Counting more against someone's rivals never costs them their place.
proof fn keeps_place(
  season: Matching,
  id: Text,
  person_id: Text,
  list: Allocation,
  higher: fn(Text) -> Size,
  other: Allocation,
  fewer: fn(Text) -> Size,
) {
  require season.is_list_for(list, id, higher), season.is_list_for(other, id, fewer)
  require every it: Text { fewer(it) <= higher(it) }
  claim if fewer(person_id) == higher(person_id) and grants(other, person_id) {
    grants(list, person_id)
  }

  who_is_granted(season, list, id, higher, person_id)
  who_is_granted(season, other, id, fewer, person_id)
  contest = season.contests[id]
  prove every mine in contest.candidates {
    if fewer(mine.person_id) == higher(mine.person_id) {
      season.rivals_ahead(contest, mine, higher) <= season.rivals_ahead(contest, mine, fewer)
    }
  }
}

proof fn stays_above(season: Matching, counts: Counts, lists: Lists, next: Counts) {
  require season.is_well_formed(), season.is_round(counts, lists, next)
  require season.is_above_all_that_fit(counts)
  claim season.is_above_all_that_fit(next)

  prove every other: Lists {
    if season.fits(other) { season.is_above(next, other) }
  } by {
    prove every person_id, choices in season.choices {
      every n in 0..=choices.size {
        count_at(next, person_id, n) >= granted_among(other, person_id, choices[..n])
      }
    } by {
      count_stays_above(season, counts, lists, next, other, person_id, n)
    }
  }
}

proof fn count_stays_above(
  season: Matching,
  counts: Counts,
  lists: Lists,
  next: Counts,
  other: Lists,
  person_id: Text,
  n: Int,
) {
  require season.is_well_formed(), season.is_round(counts, lists, next)
  require season.fits(other), season.is_above(counts, other)
  require season.choices.has(person_id), 0 <= n <= season.choices[person_id].size
  claim count_at(next, person_id, n)
    >= granted_among(other, person_id, season.choices[person_id][..n])

  if n == 0 { return }
  choices = season.choices[person_id]
  id = choices[n - 1]
  prove choices.find(id) == n - 1
  if other.get(id) is some(theirs) {
    keeps_place(
      season,
      id,
      person_id,
      lists[id],
      it => season.supposed(counts, it, id),
      theirs,
      it => season.higher_in(other, it, id),
    )
  }
}

// ## The last round

proof fn settled_counts_are_true(season: Matching, counts: Counts, lists: Lists, next: Counts) {
  require season.is_round(counts, lists, next), next == counts, season.is_above_all_that_fit(counts)
  claim season.fits(lists)
  claim every other: Lists {
    if season.fits(other) { season.is_liked_as_well(lists, other) }
  }

  prove every person_id, choices in season.choices {
    every n in 0..=choices.size {
      count_at(counts, person_id, n) == granted_among(lists, person_id, choices[..n])
    }
  } by {
    adds_up(counts[person_id], person_id, choices, lists, n)
  }

  prove every id, list in lists {
    season.is_list_for(list, id, it => season.higher_in(lists, it, id))
  } by {
    same_list(
      season,
      list,
      id,
      it => season.supposed(counts, it, id),
      it => season.higher_in(lists, it, id),
    )
  }
}

proof fn adds_up(counts: [Size], person_id: Text, choices: [Text], lists: Lists, n: Int) {
  require is_recount(counts, person_id, choices, counts, lists), 0 <= n <= choices.size
  claim counts[n] == granted_among(lists, person_id, choices[..n])

  if n > 0 { adds_up(counts, person_id, choices, lists, n - 1) }
}

proof fn same_list(
  season: Matching,
  list: Allocation,
  id: Text,
  a: fn(Text) -> Size,
  b: fn(Text) -> Size,
) {
  require season.is_list_for(list, id, a), every it: Text { a(it) == b(it) }
  claim season.is_list_for(list, id, b)
}

// ## For the proofs about the saved data

pub proof fn who_is_listed(season: Matching, list: Allocation, id: Text, higher: fn(Text) -> Size) {
  require season.is_list_for(list, id, higher)

  spec contest = season.contests[id]
  claim every mine in contest.candidates {
    higher(mine.person_id) >= season.limit
      or any entry in list.entries { entry.candidate.person_id == mine.person_id }
  }

  claim every entry in list.entries {
    entry.candidate.higher_choices < season.limit and any mine in contest.candidates {
      entry.candidate == Candidate { ..mine, higher_choices: higher(mine.person_id) }
    }
  }

  ranked = list.entries.map(entry => entry.candidate)
  prove every mine in contest.candidates {
    if higher(mine.person_id) < season.limit {
      ranked.has(Candidate { ..mine, higher_choices: higher(mine.person_id) })
    }
  }

  prove every entry in list.entries { ranked.has(entry.candidate) }
}

pub proof fn stays_within(lists: Lists, person_id: Text, choices: [Text], limit: Limit, n: Int) {
  require choices.all_distinct(id => id), 0 <= n <= choices.size
  require every id in choices {
    if is_granted_in(lists, id, person_id) { granted_above(lists, person_id, choices, id) < limit }
  }

  claim granted_among(lists, person_id, choices[..n]) <= limit

  if n == 0 { return }
  stays_within(lists, person_id, choices, limit, n - 1)
  prove choices.find(choices[n - 1]) == n - 1
}
