// Compares `decide` with trying every result there could be against the two rules in NOTES.md.
import random

// One request. A person's wishes are in the order of their choices.
pub data Wish { person: Int, period: Int, refusals: Int, grants: Int, asked: Int }

pub data Puzzle { wishes: List<Wish>, places: List<Size>, limit: Limit }

// A result is a set of wishes, with a bit for each one that's granted.
pub fn is_in(result: Int, wish: Int) -> Bool { (result >> wish) & 1 == 1 }

pub fn Puzzle.higher_granted(self, result: Int, wish: Int) -> Int {
  var count = 0
  for earlier in 0..wish {
    if @wishes[earlier].person == @wishes[wish].person and is_in(result, earlier) { count += 1 }
  }

  count
}

// The wishes for a period that aren't set aside, best first.
pub fn Puzzle.ranking(self, result: Int, period: Int) -> List<Int> {
  List
    .filled_by(@wishes.size, i => Int(i))
    .filter(i => @wishes[i].period == period and @higher_granted(result, i) < @limit)
    .sorted_by(
      i => (-@wishes[i].refusals, @wishes[i].grants + @higher_granted(result, i), @wishes[i].asked)
    )
}

fn Puzzle.fits(self, result: Int) -> Bool {
  var granted = 0
  for period, places in @places {
    for position, wish in @ranking(result, period) {
      if position < places { granted |= 1 << wish }
    }
  }

  granted == result
}

fn Puzzle.fitting_results(self) -> List<Int> {
  List.filled_by(1 << @wishes.size, result => Int(result)).filter(result => @fits(result))
}

// Everyone gets at least as many of their first few choices, however many that is.
pub fn Puzzle.best_result(self) -> Int {
  results = @fitting_results()
  best = results.filter(result => every other in results {
    every wish in 0..@wishes.size {
      @higher_granted(result, wish) + Int(is_in(result, wish))
        >= @higher_granted(other, wish) + Int(is_in(other, wish))
    }
  })

  expect best.size == 1
  best[0]
}

fn Puzzle.matching(self) -> Matching {
  var season = Matching { contests: Map(), choices: Map(), limit: @limit }
  for wish in @wishes {
    season.choices.get_or_insert("{wish.person}", []).push("{wish.period}")
  }

  for period, places in @places {
    season.contests["{period}"] = Contest {
      places,
      candidates: @wishes.filter(it => it.period == period).map(it => Candidate {
        person_id: "{it.person}",
        refused_in: List.filled(it.refusals, 2026),
        granted_ids: List.filled(it.grants, Text("easter")),
        request_order: it.asked,
      }),
    }
  }

  season
}

fn Puzzle.expect_agreement(self) {
  (lists, best) = (@matching().decide(), @best_result())
  for period, places in @places {
    expect lists["{period}"].places == places
    expect lists["{period}"].entries.map(entry => {
      (
        copy entry.candidate.person_id,
        Int(entry.candidate.higher_choices),
        entry.status is :granted,
      )
    })
      == @ranking(best, period).map(wish => {
        (Text("{@wishes[wish].person}"), @higher_granted(best, wish), is_in(best, wish))
      })
  }
}

// Up to ten wishes, since there are 2^10 results to try.
fn puzzle_from(seed: Int) -> Puzzle {
  var rng = random.new(u64.wrap(seed)), wishes = List<Wish>()
  (people, periods) = (2 + rng.below(3), 2 + rng.below(3))
  for person in 0..people {
    var choices = List.filled_by(periods, i => Int(i))
    rng.shuffle(edit choices)
    for period in choices {
      if wishes.size == 10 or rng.below(6) == 0 { continue }
      (refusals, grants) = (rng.below(2), rng.below(3))
      wishes.push(Wish { person, period, refusals, grants, asked: rng.below(9) * people + person })
    }
  }

  Puzzle {
    wishes,
    places: List.filled_by(periods, _ => 1 + rng.below(4) / 3),
    limit: 1 + rng.below(3),
  }
}

test "a season's result fits the rules, and everyone likes it at least as well as any that does" {
  set_time_limit(2m)
  var with_several = 0
  for seed in 0..1000 {
    puzzle = puzzle_from(seed)
    puzzle.expect_agreement()
    if puzzle.fitting_results().size > 1 { with_several += 1 }
  }

  expect with_several >= 20  // Otherwise this would say little about choosing among results.
}

fn wish(person: Int, period: Int, refusals: Int = 0) -> Wish {
  Wish { person, period, refusals, grants: 0, asked: person }
}

fn winners(puzzle: Puzzle) -> List<Text> {
  puzzle.expect_agreement()
  puzzle.matching().decide().values().map(list => {
    list.entries.filter(it => it.status is :granted).map(it => it.candidate.person_id).join(" ")
  })
}

test "two people who are each owed the other's first choice both get their own" {
  wishes: List<Wish> = [wish(0, 0), wish(0, 1, refusals: 1), wish(1, 1), wish(1, 0, refusals: 1)]
  puzzle = Puzzle { wishes, places: [1, 1], limit: 1 }
  expect puzzle.fitting_results().size == 2
  expect winners(puzzle) == ["0", "1"]
}

test "losing a higher choice wins back a lower one that it had counted against" {
  // 0 is owed the first period, but only needs it once 2 has taken the third from them.
  wishes: List<Wish> = [
    wish(0, 2),
    wish(0, 0, refusals: 1),
    wish(1, 0),
    wish(1, 1),
    wish(2, 2, refusals: 1),
    wish(3, 1),
  ]
  expect winners(Puzzle { wishes, places: [1, 1, 1], limit: each(1, 2) }) == ["0", "1", "2"]
}

test "a season that nobody asked for has empty lists, and a huge limit sets nothing aside" {
  expect winners(Puzzle { wishes: [], places: [1, 1], limit: 1 }) == ["", ""]
  expect winners(Puzzle {
    wishes: [wish(0, 0), wish(0, 1)],
    places: [1, 1],
    limit: Int.max_value(),
  }) == ["0", "0"]
}
