// The rules that every change has to follow, whichever mutation or job made it. If one is broken,
// nothing is saved. The mutations check first, so that they can say what's wrong.
part of state

pub State is saved_state.Stored {
  keeps_members = true
  keeps_jobs = true
  staff_role = Role.supervisor.rank()  // This is who an export that takes a `Supervisor` lets in.

  fn rules(before: State, after: State, edit tx: saved_state.Tx) {
    // A new table won't compile until it's listed here. Give it a rule.
    State {
      names: _,
      invitations,
      holidays: _,
      periods: _,
      seasons: _,
      requests: _,
      allocations: _,
      orders: _,
      events,
      copied: _,
      year_changes,
      outbox,
    } = after

    (user_id, now, is_supervisor) = (copy tx.user_id, tx.now, roles.is_supervisor(tx.role))

    kept_names = tx.keeps_rule(
      "only a supervisor can set someone else's name",
      is_supervisor or after.names.all_changes(before.names, (id, _, _) => id == user_id),
    )
    proved require kept_names

    kept_senders = tx.keeps_rule(
      "an invitation is saved under the supervisor who sent it, and only another revives it",
      invitations.all_changes(before.invitations, (id, old_row, new_row) => match new_row {
        some(:sent_by(sender_id)) => is_supervisor and sender_id == user_id
        some(:ended) => true
        none => id == user_id and old_row is not some(:ended)
      }),
    )
    proved require kept_senders

    tx.guard_rule(
      "an invitation ends with its sender's time as a supervisor, and nobody then joins on it",
      are_invitations_sound(invitations, tx.members),
    )

    kept_book = tx.keeps_rule(
      "only a supervisor can change what's listed",
      is_supervisor or is_book_unchanged(before, after),
    )
    proved require kept_book

    // The saved lists only have their ids, and couldn't be shown without them.
    kept_named = tx.keeps_rule(
      "no person or holiday is ever left without a name",
      after.names.all_changes(before.names, (_, _, name) => name is not none)
        and after.holidays.all_changes(before.holidays, (_, _, holiday) => holiday is not none),
    )
    proved require kept_named

    kept_past = tx.keeps_rule(
      "a year that hasn't come can't be copied in",
      after.copied.all_changes(
        before.copied,
        ((_, year), old_row, _) => old_row is not none or year <= time.date(now).year,
      ),
    )
    proved require kept_past

    kept_sequence = tx.keeps_rule(
      "an undecided period never comes before a copied year of its holiday",
      keeps_copied_years_first(before, after),
    )
    proved require kept_sequence

    kept_asking = tx.keeps_rule(
      "people ask for themselves, before the closing time",
      only_asks_for(user_id, now, before, after),
    )
    proved require kept_asking

    kept_requests = tx.keeps_rule(
      "only you can withdraw your request, unless you've left or the period is canceled",
      keeps_requests_except(user_id, is_supervisor, tx.members, before, after),
    )
    proved require kept_requests

    kept_queue = tx.keeps_rule(
      "requests stay in the order that they were made",
      keeps_request_order(before, after),
    )
    proved require kept_queue

    kept_begun = tx.keeps_rule(
      "nobody comes off a list once its period has begun, unless that's canceled",
      only_drops_requests_in_time(now, before, after),
    )
    proved require kept_begun

    kept_confirming = tx.keeps_rule(
      "a supervisor confirms a list, once it has closed and before its period begins",
      only_confirms_when_allowed(is_supervisor, now, before, after),
    )
    proved require kept_confirming

    kept_whole = tx.keeps_rule(
      "a season is confirmed whole or not at all",
      only_confirms_whole_seasons(before, after),
    )
    proved require kept_whole

    tx.guard_rule(
      "a supervisor confirms a list as it's ranked",
      is_confirmed_as_ranked(before, after),
    )

    kept_results = tx.keeps_rule(
      "a confirmed list keeps its dates, its order and its reasons",
      keeps_confirmed_lists(before, after),
    )
    proved require kept_results

    kept_deadline = tx.keeps_rule(
      "once a period has begun, its places only change by an offer being accepted before it ends",
      only_moves_places_in_time(now, before, after),
    )
    proved require kept_deadline

    kept_places = tx.keeps_rule(
      "staff can only give up their own place, and can't add one",
      is_supervisor or keeps_places_except(user_id, before, after),
    )
    proved require kept_places

    kept_moves = tx.keeps_rule(
      "a place is never taken away, and giving one up is never undone",
      only_moves_places_forward(before, after),
    )
    proved require kept_moves

    kept_consent = tx.keeps_rule(
      "a place that comes at short notice is only yours if you accept it",
      only_gives_places_with_notice(user_id, now, before, after),
    )
    proved require kept_consent

    kept_owed = tx.keeps_rule(
      "if someone else takes your place, your offer or your turn, you count as refused",
      owes_what_is_taken(user_id, before, after),
    )
    proved require kept_owed

    kept_taking = tx.keeps_rule(
      "you take a spare place for yourself, before its period begins, and change nobody else's",
      only_takes_spare_places_for(user_id, now, before, after),
    )
    proved require kept_taking

    kept_taken = tx.keeps_rule(
      "a spare place is only given back in time, by you or a supervisor, and says which",
      keeps_spare_places_except(user_id, is_supervisor, now, before, after),
    )
    proved require kept_taken

    kept_events = tx.keeps_rule(
      "what has happened to a list is never erased",
      events.all_old_rows(before.events, _ => false),
    )
    proved require kept_events

    kept_authors = tx.keeps_rule(
      "what happens to a list is recorded under whoever did it",
      events.all_changes(
        before.events,
        (_, _, row) => row is some(saved) and opened(saved)?.by_id == user_id,
      ),
    )
    proved require kept_authors

    kept_traced = tx.keeps_rule(
      "each change to an earlier year is logged",
      logs_each_year_change(before, after),
    )
    proved require kept_traced

    kept_truthful = tx.keeps_rule(
      "the earlier years' log says who changed what and when, and is never altered",
      year_changes.all_changes(before.year_changes, (_, old_row, new_row) => {
        old_row is none and is_true_entry(new_row, user_id, now, before, after)
      }),
    )
    proved require kept_truthful

    kept_seasons = tx.keeps_rule(
      "a season is made of open periods, only loses canceled ones, and is fixed once confirmed",
      only_shapes_undecided_seasons(now, before, after),
    )
    proved require kept_seasons

    kept_choices = tx.keeps_rule(
      "only you can reorder your choices, until the season's first period closes",
      only_reorders_for(user_id, now, before, after),
    )
    proved require kept_choices

    tx.guard_rule(
      "nothing that anyone does drops mail that's waiting",
      user_id == "" or outbox.all_changes(before.outbox, (_, _, notice) => notice is not none),
    )

    // These prove what's only guarded about repeats, and about confirming a list as it's ranked.
    if not tx.skips_proof {
      proved require if before.has_nobody_twice() { after.has_nobody_twice() }
      proved require only_confirms_fair_rankings(before, after)
    }
  }

  // Those about periods are spelled out in state_invariants.stet.
  fn invariants(before: State, after: State, edit checks: saved_state.Checks) {
    kept_days = checks.keeps_rule(
      "a period closes before its first day, and doesn't end before that",
      keeps_days_in_order(before, after),
    )
    proved require kept_days

    kept_apart = checks.keeps_rule(
      "two periods of one holiday share no day",
      keeps_periods_apart(before, after),
    )
    proved require kept_apart

    kept_order = checks.keeps_rule(
      "a holiday's periods are confirmed in date order",
      keeps_confirming_in_order(before, after),
    )
    proved require kept_order

    kept_years = checks.keeps_rule(
      "a holiday's year is never both listed and copied in",
      keeps_each_year_once(before, after),
    )
    proved require kept_years

    checks.guard_rule("nobody asks twice for one period", has_no_repeated_request(before, after))
    checks.guard_rule("nobody is on a list twice", has_no_repeat_on_lists(before, after))
    checks.guard_rule("nobody is in a copied year twice", has_no_repeat_in_copies(before, after))

    checks.guard_rule(
      "a season has two or more holidays of its own, which all close before any begins",
      keeps_seasons_sound(before, after),
    )

    // A start has an empty `before`, so this walks all of the rows. Each change is then proved to
    // keep them sound.
    is_whole_book_sound = before.periods.size() > 0 or after.passes_full_check()
    checks.guard_rule("the whole book is sound", is_whole_book_sound)
    proved require if before.is_sound() and checks.have_passed() { after.is_sound() }
  }
}

// This walks every row, since a change to the accounts alone could break it.
fn are_invitations_sound(invitations: Invitations, accounts: members.Members) -> Bool {
  invitations.all().to_list().all(((id, invitation)) => match invitation {
    :sent_by(sender_id) => accounts.get(sender_id) is some(sender)
      and roles.is_supervisor(sender.role)
      and not sender.disabled
    :ended => accounts.get(id)?.invited == true
  })
}

fn is_book_unchanged(before: State, after: State) -> Bool {
  after.holidays.all_changes(before.holidays, (_, _, _) => false)
    and after.periods.all_changes(before.periods, (_, _, _) => false)
    and after.seasons.all_changes(before.seasons, (_, _, _) => false)
    and after.copied.all_changes(before.copied, (_, _, _) => false)
    and after.year_changes.all_changes(before.year_changes, (_, _, _) => false)
}

// Otherwise it would be ranked by what came after it. This isn't among the invariants, since a book
// from an earlier release may break it, and still has to start.
fn keeps_copied_years_first(before: State, after: State) -> Bool {
  after.periods.all_changes(before.periods, (id, _, _) => {
    after.copied_years()
      .all(((holiday_id, year)) => not after.is_undecided_before(id, holiday_id, year))
  })
    and after.copied.all_changes(before.copied, ((holiday_id, year), old_row, _) => {
      old_row is not none
        or after.periods.all().keys().all(id => not after.is_undecided_before(id, holiday_id, year))
    })
}

pub fn State.is_undecided_before(self, period_id: Str, holiday_id: Str, year: Int) -> Bool {
  not @is_confirmed(period_id)
    and @periods.get(period_id) is some(period)
    and period.holiday_id == holiday_id
    and period.plan.first_day.year < year
}

// ## The log of the earlier years

fn logs_each_year_change(before: State, after: State) -> Bool {
  after.copied.all_changes(before.copied, ((holiday_id, year), _, _) => {
    after.has_logged_since(before, holiday_id, year)
  })
}

fn State.has_logged_since(self, earlier: State, holiday_id: Str, year: Int) -> Bool {
  @year_changes.all().keys().any(id => {
    not earlier.year_changes.has(id)
      and @year_change(id) is some(change)
      and change.holiday_id == holiday_id
      and change.year == year
  })
}

fn is_true_entry(
  row: Private<YearChange>?,
  user_id: Str,
  now: Moment,
  before: State,
  after: State,
) -> Bool {
  change = year_change_in(row) else return false
  change.by_id == user_id
    and change.at == now
    and change.before == before.copied_result(change.holiday_id, change.year)
    and change.after == after.copied_result(change.holiday_id, change.year)
}

// ## Requests

fn only_asks_for(person_id: Str, now: Moment, before: State, after: State) -> Bool {
  after.requests.all_changes(before.requests, (period_id, old_row, new_row) => {
    earlier = requests_in(old_row)
    is_open = after.periods.get(period_id) is some(period) and now < period.closes
    requests_in(new_row).all(id => earlier.has(id) or (id == person_id and is_open))
  })
}

fn keeps_requests_except(
  person_id: Str,
  is_supervisor: Bool,
  accounts: members.Members,
  before: State,
  after: State,
) -> Bool {
  after.requests.all_changes(before.requests, (period_id, old_row, new_row) => {
    remaining = requests_in(new_row)
    requests_in(old_row).all(id => {
      remaining.has(id)
        or id == person_id
        or (is_supervisor and (not after.periods.has(period_id) or has_left(accounts, id)))
    })
  })
}

pub fn has_left(accounts: members.Members, person_id: Str) -> Bool {
  accounts.get(person_id) is some(member) and member.disabled
}

// Otherwise someone could take the holiday and drop off the list that its result is copied from.
fn only_drops_requests_in_time(now: Moment, before: State, after: State) -> Bool {
  after.requests.all_changes(before.requests, (period_id, old_row, new_row) => {
    remaining = requests_in(new_row)
    not after.has_begun(period_id, now) or requests_in(old_row).all(id => remaining.has(id))
  })
}

// A new request goes after those that remain, so nobody can move up in a tie.
fn keeps_request_order(before: State, after: State) -> Bool {
  after.requests.all_changes(before.requests, (_, old_row, new_row) => {
    is_same_queue(requests_in(old_row), requests_in(new_row))
  })
}

fn is_same_queue(earlier: [Text], later: [Text]) -> Bool {
  remaining = earlier.filter(id => later.has(id))
  remaining.size <= later.size and later[..remaining.size] == remaining
}

proof fn withdrawing_keeps_the_queue(earlier: [Text], stays: fn(Text) -> Bool) {
  claim is_same_queue(earlier, earlier.filter(stays))

  filter_same(earlier, id => earlier.filter(stays).has(id), stays)
}

// ## Confirmed lists
// In these, `old_row` is none for a list that's being confirmed.

fn only_confirms_when_allowed(
  is_supervisor: Bool,
  now: Moment,
  before: State,
  after: State,
) -> Bool {
  after.allocations.all_changes(before.allocations, (id, old_row, _) => {
    old_row is not none
      or (is_supervisor
        and after.periods.get(id) is some(period)
        and period.closes <= now < period.starts)
  })
}

fn is_confirmed_as_ranked(before: State, after: State) -> Bool {
  after.allocations.all_changes(before.allocations, (id, old_row, new_row) => {
    if old_row is not none { return true }
    if before.season_id_of(id) is some(season_id) {
      return is_season_confirmed_as_ranked(season_id, id, before, after)
    }

    period = before.periods.get(id) else return false
    allocation_in(new_row) == before.proposal(id, period, before.history())
  })
}

spec fn only_confirms_fair_rankings(before: State, after: State) -> Bool {
  every id: Text {
    if after.is_confirmed(id) and not before.is_confirmed(id) {
      if before.season_id_of(id) is some(season_id) {
        before.is_fairly_confirmed_in(after, season_id)
      } else {
        after.allocation(id) is some(list)
          and before.periods.row(id) is some(period)
          and before.is_fair_ranking(list, id, period)
      }
    }
  }
}

fn keeps_confirmed_lists(before: State, after: State) -> Bool {
  after.periods.all_changes(
    before.periods,
    (id, old_period, _) => old_period is none or not after.is_confirmed(id),
  )
    and after.requests.all_changes(before.requests, (id, _, _) => not after.is_confirmed(id))
    and after.allocations.all_changes(before.allocations, (_, old_row, new_row) => {
      old_row is none or candidates_in(old_row) == candidates_in(new_row)
    })
}

fn only_moves_places_in_time(now: Moment, before: State, after: State) -> Bool {
  after.allocations.all_changes(before.allocations, (id, old_row, new_row) => {
    if old_row is none { return true }
    period = after.periods.get(id) else return false
    now < period.starts
      or (now < period.ends
        and all_moves(old_row, new_row, (_, from, to) => from is :offered and to is :promoted))
  })
}

// Being away clears someone's refusals. So within 48 hours of the start that takes their own act,
// which can't be the one that took them off the waiting list.
fn only_gives_places_with_notice(user_id: Str, now: Moment, before: State, after: State) -> Bool {
  after.allocations.all_changes(before.allocations, (id, old_row, new_row) => {
    has_notice = after.periods.get(id) is some(period) and period.starts - now > 48h
    all_moves(old_row, new_row, (person_id, from, to) => {
      from.is_away()
        or not to.is_away()
        or if from is :waiting { has_notice } else { person_id == user_id }
    })
  })
}

fn owes_what_is_taken(user_id: Str, before: State, after: State) -> Bool {
  after.allocations.all_changes(before.allocations, (_, old_row, new_row) => {
    all_moves(old_row, new_row, (person_id, _, to) => {
      person_id == user_id or to.is_away() or to.is_refusal()
    })
  })
}

// Tests each person whose status has changed on a list that was already confirmed.
fn all_moves(
  old_row: Private<Allocation>?,
  new_row: Private<Allocation>?,
  is_allowed: fn(Text, Status, Status) -> Bool,
) -> Bool {
  before = allocation_in(old_row) else return true
  after = allocation_in(new_row) else return false
  after.entries.size == before.entries.size and every i in 0..before.entries.size {
    (was, now) = (before.entries[i].status, after.entries[i].status)
    now == was or is_allowed(before.entries[i].candidate.person_id, was, now)
  }
}

fn keeps_places_except(person_id: Str, before: State, after: State) -> Bool {
  after.allocations.all_changes(before.allocations, (_, old_row, new_row) => {
    old_list = allocation_in(old_row) else return true
    allocation_in(new_row) is some(new_list) and costs_only(person_id, old_list, new_list)
  })
}

fn only_moves_places_forward(before: State, after: State) -> Bool {
  after.allocations.all_changes(
    before.allocations,
    (_, old_row, new_row) => is_step_forward(old_row, new_row),
  )
}

// A place that's added has to go to someone who was waiting.
fn is_step_forward(old_row: Private<Allocation>?, new_row: Private<Allocation>?) -> Bool {
  before = allocation_in(old_row) else return true
  after = allocation_in(new_row) else return false
  if after.places < before.places or after.entries.size != before.entries.size { return false }
  if after.places > before.places
      and after.entries.count(entry => entry.status.holds_place()) < after.places {
    return false
  }

  every i in 0..before.entries.size {
    (was, now) = (before.entries[i].status, after.entries[i].status)
    now == was
      or (was, now) is (:waiting, :offered | :promoted | :stood_down | :struck_off)
        | (:offered, :promoted | :stood_down | :struck_off)
        | (:promoted, :stood_down | :taken_back)
        | (:granted, :returned | :taken_back)
  }
}

// Allocation's own claims say that the place was spare, and that they weren't on the list.
fn only_takes_spare_places_for(person_id: Text, now: Moment, before: State, after: State) -> Bool {
  after.allocations.all_changes(before.allocations, (id, old_row, new_row) => {
    old_list = allocation_in(old_row) else return true
    new_list = allocation_in(new_row) else return false
    new_list.spares_taken.size == old_list.spares_taken.size
      or (not after.has_begun(id, now)
        and new_list.places == old_list.places
        and new_list.entries == old_list.entries
        and new_list.spares_taken
          == old_list.spares_taken + [SparePlace { person_id, status: :granted }])
  })
}

// Latecomers stay in their order, and giving back isn't undone.
fn keeps_spare_places_except(
  user_id: Str,
  is_supervisor: Bool,
  now: Moment,
  before: State,
  after: State,
) -> Bool {
  after.allocations.all_changes(before.allocations, (id, old_row, new_row) => {
    if old_row is none { return true }
    (earlier, later) = (spares_in(old_row), spares_in(new_row))
    are_kept_except(user_id, is_supervisor, after.has_begun(id, now), earlier, later)
  })
}

fn are_kept_except(
  user_id: Str,
  is_supervisor: Bool,
  has_begun: Bool,
  earlier: [SparePlace],
  later: [SparePlace],
) -> Bool {
  earlier.size <= later.size and every i in 0..earlier.size {
    later[i] == earlier[i]
      or (not has_begun
        and later[i].person_id == earlier[i].person_id
        and earlier[i].status is :granted
        and if later[i].person_id == user_id {
          later[i].status is :returned
        } else {
          is_supervisor and later[i].status is :taken_back
        })
  }
}

fn spares_in(row: Private<Allocation>?) -> List<SparePlace> {
  allocation_in(row)?.spares_taken else []
}

// A loop that moves places keeps this, for the proofs of the rules above.
pub spec fn State.has_lists_of(self, other: State) -> Bool {
  every id: Text {
    identical(candidates_in(@allocations.row(id)), candidates_in(other.allocations.row(id)))
      and @is_confirmed(id) == other.is_confirmed(id)
      and @allocation(id)?.places == other.allocation(id)?.places
      and is_step_forward(other.allocations.row(id), @allocations.row(id))
  }
}

// So does this, for the rules about spare places.
pub spec fn State.has_spares_of(self, other: State, supervisor_id: Str, now: Moment) -> Bool {
  every id: Text {
    (earlier, later) = (spares_in(other.allocations.row(id)), spares_in(@allocations.row(id)))
    later.size == earlier.size
      and are_kept_except(supervisor_id, true, @has_begun(id, now), earlier, later)
  }
}

// And this for each list, for the rules about when places move and what that counts as.
pub spec fn State.has_moved_fairly(self, other: State, id: Str, by_id: Str, now: Moment) -> Bool {
  (old_row, new_row) = (other.allocations.row(id), @allocations.row(id))
  @has_same_list(other, id)
    or (@periods.row(id) is some(period)
      and now < period.starts
      and all_moves(old_row, new_row, (person_id, from, to) => {
        if to.is_away() {
          from is :waiting and period.starts - now > 48h
        } else {
          person_id == by_id or to.is_refusal()
        }
      }))
}

pub spec fn State.has_same_list(self, other: State, id: Str) -> Bool {
  identical(@allocations.row(id), other.allocations.row(id))
}

// And this, for the rule about the log's authors.
pub spec fn State.has_only_logged_for(self, earlier: State, author_id: Str) -> Bool {
  every key: (Text, Text) {
    identical(@events.row(key), earlier.events.row(key))
      or (@events.row(key) is some(saved) and opened(saved)?.by_id == author_id)
  }
}

// And this, for the rule that the log is never erased.
pub spec fn State.has_events_of(self, earlier: State) -> Bool {
  every key: (Text, Text) {
    earlier.events.row(key) is none or identical(@events.row(key), earlier.events.row(key))
  }
}

fn candidates_in(row: Private<Allocation>?) -> List<ranking.Candidate>? {
  allocation_in(row)?.candidates()
}

fn costs_only(person_id: Str, before: Allocation, after: Allocation) -> Bool {
  if after.places != before.places or after.entries.size != before.entries.size { return false }
  every i in 0..before.entries.size {
    (was, now) = (before.entries[i].status, after.entries[i].status)
    now == was
      or (was, now) is (:waiting, :offered | :promoted) | (:offered, :promoted)
      or (before.entries[i].candidate.person_id == person_id and now == was.after_giving_up(true))
  }
}

// ## Nobody is on one list twice

pub spec fn State.has_nobody_twice(self) -> Bool {
  (every id: Text { requests_in(@requests.row(id)).all_distinct(it => it) })
    and (every id: Text {
      if candidates_in(@allocations.row(id)) is some(ranked) {
        ranked.all_distinct(it => it.person_id)
      }
    })
    and (every key: (Text, Int) {
      if copied_in(@copied.row(key)) is some(year) {
        (year.granted_ids + year.refused_ids).all_distinct(it => it)
      }
    })
}

pub proof fn empty_book_has_nobody_twice() { claim State {}.has_nobody_twice() }

fn has_no_repeated_request(before: State, after: State) -> Bool {
  after.requests.all_changes(before.requests, (_, _, row) => {
    Set.of(requests_in(row)).size == requests_in(row).size
  })
}

fn has_no_repeat_on_lists(before: State, after: State) -> Bool {
  after.allocations.all_changes(before.allocations, (_, _, row) => {
    ranked = candidates_in(row) else return true
    Set.of(ranked.map(it => it.person_id)).size == ranked.size
  })
}

fn has_no_repeat_in_copies(before: State, after: State) -> Bool {
  after.copied.all_changes(before.copied, (_, _, row) => {
    year = copied_in(row) else return true
    everyone = year.granted_ids + year.refused_ids
    Set.of(everyone).size == everyone.size
  })
}
