import test_tabs { css }
import server/scenarios
import ../share/status { Status }
import ./history { History, outcome }
import ./main { play }
import ./periods
import ./scenes {
  ask_for, confirm_list, first_supervisor, giving_up, invited, list_of, list_period,
  wait_for_closing,
}

test "the reasons account for everyone ahead and behind" (events: List<(u8, Bool, u8, Status)>) {
  var past: History = Map()
  for (person, is_christmas, year, status) in events {
    holiday = if is_christmas { "christmas" } else { "easter" }
    past.get_or_insert("{person % 6}", []).push(outcome(holiday, 2025 + Int(year % 3), status))
  }

  ranked = ranking.rank(["3", "0", "4", "1", "2"], past, "christmas", 2027)
  for index, candidate in ranked {
    reasons = explain(candidate, ranked)
    splits = [reasons.by_refusals, reasons.by_grants, reasons.by_request_order]
    expect splits.sum(it => it.ahead) == index and splits.sum(it => it.behind) == 4 - index
  }
}

test "each person reads their own position and the reasons for it" with scenarios, test_tabs {
  play(() => {
    sue = first_supervisor()
    (ann, bo, cy, di, ed) =
      (invited("Ann"), invited("Bo"), invited("Cy"), invited("Di"), invited("Ed"))
    last_time = list_period(sue, "Christmas", "2027-12-24")
    easter = list_period(sue, "Easter", "2028-04-14", places: 3)
    id = list_period(sue, "Christmas", "2028-12-24", places: 2)
    ask_for(last_time, [ann, ed])
    ask_for(easter, [ann, bo, cy])
    ask_for(id, [ann, bo, cy, di, ed])
    wait_for_closing()
    for earlier in [last_time, easter] { confirm_list(sue, earlier) }

    // The order is Ed, Di, Ann, Bo and Cy.
    (bos, eds) = (bo.open_tab("/periods/{id}"), ed.open_tab("/periods/{id}"))
    expect bos.is_visible("You're 4th of 5") and bos.is_visible("You'd miss out as things stand")
    expect bos.texts(css(".reasons p, .reasons small")) == [
      "You have no refusals of Christmas to carry over.",
      "1 person with more refusals is ahead of you.",
      "You have 1 other holiday granted in 2028 (Easter).",
      "Of those level with you on refusals, 1 person with fewer is ahead of you.",
      "You're level with 2 others on both counts.",
      "1 person who asked earlier is ahead of you, and 1 person who asked later is behind you.",
    ]
    expect bos.texts(css(".queue .within .seat")) == ["1", "2"]
    expect bos.texts(css(".queue .beyond .seat")) == ["3", "You", "5"]

    expect eds.is_visible("You're 1st of 5") and eds.is_visible("You'd get it as things stand")
    expect eds.texts(css(".reasons p, .reasons small")) == [
      "You have 1 refusal of Christmas to carry over (2027).",
      "4 people with fewer refusals are behind you.",
      "You have no other holidays granted in 2028.",
      "That makes no difference here.",
    ]

    confirm_list(sue, id)
    bos.reload()
    expect bos.is_visible("You had no refusals of Christmas to carry over.")
    expect bos.is_visible("This refusal moves you up the list the next time you ask for Christmas.")
    bos.visit("/")
    expect bos.texts(css(".verdict"))
      == ["You didn't ask", "It's yours", "You're 2nd on the waiting list"]
    expect bos.count(css(".seat.free")) == 0
  })
}

test "a refusal that has been made up for doesn't promise another turn" with scenarios, test_tabs {
  play(() => {
    (sue, ann, bo) = (first_supervisor(), invited("Ann"), invited("Bo"))
    years = [2027, 2028].map(year => list_period(sue, "Christmas", "{year}-12-24"))
    for id in years { ask_for(id, [ann, bo]) }
    wait_for_closing()
    for id in years { confirm_list(sue, id) }
    expect bo.open_tab("/periods/{years[0]}").texts(css(".outlook"))
      == ["You've been granted Christmas since, which cleared your refusals up to then."]
  })
}

type Wish = stays_out | asks | asks_and_gives_up
type Wishes = List<Wish> where 3 <= it.size <= 5

test "a year's screen promises priority just when the next list counts that year" (
  bos_wishes: Wishes,
) with scenarios, test_tabs {
  set_time_limit(5m)
  play(() => {
    (sue, ann, bo) = (first_supervisor(), invited("Ann"), invited("Bo"))
    ids = List.filled_by(bos_wishes.size, i => list_period(sue, "Christmas", "{2027 + i}-12-24"))
    for i, wish in bos_wishes {
      ask_for(ids[i], [sue, ann])
      if wish is not :stays_out { ask_for(ids[i], [bo]) }
    }

    next_id = list_period(sue, "Christmas", "2040-12-24")
    ask_for(next_id, [bo])
    wait_for_closing()
    for i, id in ids {
      confirm_list(sue, id)
      mine = bo.send(Server.periods.one(id)).overview.mine else continue
      if bos_wishes[i] is :asks_and_gives_up { bo.send(giving_up(id, bo, mine.status)) }
    }

    (counted, tab) = (list_of(sue, next_id).lines[0].refused_in, bo.open_tab("/"))
    for i, id in ids {
      tab.visit("/periods/{id}")
      expect tab.has_text(css(".outlook"), "moves you up") == counted.has(2027 + i)
    }
  })
}
