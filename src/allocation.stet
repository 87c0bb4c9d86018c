// A confirmed list, and how its places move along it.
//
// A release proves this file's guards by its claims, which it can't do if the page loads it. So a
// type that's sent to the page belongs in share/.
must not panic

import server/store
import ../share/standing { SparePlace }
import ../share/status { Status }
import ./ranking { Candidate }

pub data Entry { candidate: Candidate, status: Status }

// How long before its period a place comes free. At short notice it's only offered.
pub type Timing = in_good_time | short_notice

pub type Allocation {
  pub readonly places: Size,
  pub readonly entries: List<Entry>,
  pub readonly spares_taken: List<SparePlace> = [],  // in order, with those that were given back
}
  claim is_fair(@places, @entries)
  claim held_count(@entries) + away_count(@spares_taken) <= @places
  claim are_new(@spares_taken, @entries)
  // So the reasons that are saved with a list always explain its order.
  claim ranking.is_in_order(@entries.map(entry => entry.candidate))

pub Allocation is store.Row { spares_taken as "latecomers" }

// No more are away or have an offer than there are places, and nobody waits while a place is free
// or while someone ranked below them holds one.
fn is_fair(places: Int, entries: [Entry]) -> Bool {
  claim result
    == (held_count(entries) <= places and every i in 0..entries.size {
      if entries[i].status is :waiting {
        held_count(entries) == places
          and every j in i..entries.size { not entries[j].status.holds_place() }
      }
    })

  next = next_in_line(entries) else return held_count(entries) <= places
  last_held = entries.find_last_where(entry => entry.status.holds_place()) else -1
  held_count(entries) == places and last_held < next
}

// Nobody who took a spare place is ranked, or took two.
fn are_new(spares_taken: [SparePlace], entries: [Entry]) -> Bool {
  every j in 0..spares_taken.size {
    (every i in 0..j { spares_taken[i].person_id != spares_taken[j].person_id })
      and entries.all(entry => entry.candidate.person_id != spares_taken[j].person_id)
  }
}

// This names the statuses itself, so that it doesn't rest on `holds_place`.
pub proof fn places_and_offers_never_exceed_the_places(list: Allocation) {
  claim list.entries.count(entry => entry.status is :granted | :promoted | :offered)
      + list.spares_taken.count(it => it.status is :granted | :promoted | :offered)
    <= list.places
}

pub proof fn nobody_waits_behind_a_spare_place(list: Allocation) {
  claim if any entry in list.entries { entry.status is :waiting } {
    every it in list.spares_taken { it.status is :returned | :taken_back }
  }
}

fn held_count(entries: [Entry]) -> Size { entries.count(entry => entry.status.holds_place()) }

fn away_count(spares_taken: [SparePlace]) -> Size { spares_taken.count(it => it.is_held()) }

fn next_in_line(entries: [Entry]) -> Size? { entries.find_where(entry => entry.status is :waiting) }

// Gives the places to the top of the ranking.
pub fn Allocation.new(places: Size, ranked: [Candidate]) -> Allocation {
  proved require ranking.is_ranked(ranked)
  claim result.places == places and result.entries.size == ranked.size
  claim result.candidates() == ranked and result.spares_taken.is_empty()
  claim every i in 0..ranked.size {
    result.entries[i].candidate == ranked[i]
      and if i < places {
        result.entries[i].status is :granted
      } else {
        result.entries[i].status is :waiting
      }
  }

  var entries = List<Entry>()
  for i, candidate in ranked {
    entries.push(Entry { candidate, status: if i < places { :granted } else { :waiting } })
  }

  Allocation { places, entries }
}

pub fn Allocation.candidates(self) -> List<Candidate> { @entries.map(entry => entry.candidate) }

pub fn Allocation.index_of(self, person_id: Str) -> Size? {
  claim if result is some(index) {
    index < @entries.size and @entries[index].candidate.person_id == person_id
  } else {
    every entry in @entries { entry.candidate.person_id != person_id }
  }

  @entries.find_where(entry => entry.candidate.person_id == person_id)
}

pub fn Allocation.spare_of(self, person_id: Str) -> SparePlace? {
  @spares_taken.first_where(it => it.person_id == person_id)
}

// This is none if they weren't ranked, and haven't taken a spare place.
pub fn Allocation.status_of(self, person_id: Str) -> Status? {
  if @index_of(person_id) is some(index) { return @entries[index].status }
  @spare_of(person_id)?.status
}

// How many places nobody has, is offered or is waiting for.
pub fn Allocation.spare_count(self) -> Size {
  claim result
    == @places
      - @entries.count(entry => entry.status is :granted | :promoted | :offered)
      - @spares_taken.count(it => it.status is :granted)
  claim if any entry in @entries { entry.status is :waiting } { result == 0 }

  @places - held_count(@entries) - away_count(@spares_taken)
}

pub fn Allocation.indexes_where(self, is_wanted: fn(Status) -> Bool) -> List<Size> {
  var indexes = List<Size>()
  for index, entry in @entries {
    if is_wanted(entry.status) { indexes.push(index) }
  }

  indexes
}

// The list once `by_id` has given up the place, the offer or the turn of the person at `index`.
// It's none if they have none of those.
pub fn Allocation.without(self, index: Size, by_id: Str, timing: Timing) -> Allocation? {
  require index < @entries.size
  claim if result is some(after) { identical(after.candidates(), @candidates()) }
  claim (result is none)
    == (@entries[index].status is :returned | :stood_down | :taken_back | :struck_off)
  claim if result is some(after) {
    after.places == @places
      and identical(after.spares_taken, @spares_taken)
      and after.entries.size == @entries.size
      and after.entries[index].candidate == @entries[index].candidate
      and after.entries[index].status
        == @entries[index].status.after_giving_up(by_id == @entries[index].candidate.person_id)
      and every i in 0..@entries.size {
        i == index
          or after.entries[i]
            == entry_after(@entries, i, @entries[index].status.holds_place(), timing)
      }
  }

  var entries = copy @entries
  is_own = by_id == @entries[index].candidate.person_id
  entries[index].status = try @entries[index].status.after_giving_up(is_own)
  if @entries[index].status.holds_place() { pass_on(edit entries, timing) }
  Allocation { ..self, entries }
}

// The list with one more place. It's none if nobody is waiting for that.
pub fn Allocation.with_another_place(self, timing: Timing) -> Allocation? {
  claim if result is some(after) { identical(after.candidates(), @candidates()) }
  claim (result is none) == every entry in @entries { entry.status is not :waiting }
  claim if result is some(after) {
    after.places == @places + 1
      and identical(after.spares_taken, @spares_taken)
      and after.entries.count(entry => entry.status.holds_place()) == after.places
      and after.entries.size == @entries.size
      and every i in 0..@entries.size { after.entries[i] == entry_after(@entries, i, true, timing) }
  }

  if next_in_line(@entries) is none { return none }
  var entries = copy @entries
  pass_on(edit entries, timing)
  Allocation { ..self, places: @places + 1, entries }
}

// The list once the person at `index` has accepted their offer. It's none if they have no offer.
pub fn Allocation.with_offer_accepted(self, index: Size) -> Allocation? {
  require index < @entries.size
  claim if result is some(after) { identical(after.candidates(), @candidates()) }
  claim (result is none) == (@entries[index].status is not :offered)
  claim if result is some(after) {
    after.places == @places
      and identical(after.spares_taken, @spares_taken)
      and after.entries.size == @entries.size
      and after.entries[index] == Entry { ..@entries[index], status: :promoted }
      and every i in 0..@entries.size { i == index or after.entries[i] == @entries[i] }
  }

  if @entries[index].status is not :offered { return none }
  var entries = copy @entries
  entries[index].status = :promoted
  Allocation { ..self, entries }
}

// The list once someone has taken a spare place. It's none if there isn't one, or if they're on the
// list already, even with something that they've given up.
pub fn Allocation.with_spare_taken(self, person_id: Text) -> Allocation? {
  claim (result is not none)
    == (@spare_count() > 0
      and (every entry in @entries { entry.candidate.person_id != person_id })
      and every it in @spares_taken { it.person_id != person_id })
  claim if result is some(after) {
    after.places == @places
      and identical(after.entries, @entries)
      and after.spares_taken == @spares_taken + [SparePlace { person_id, status: :granted }]
      and after.spare_count() == @spare_count() - 1
  }

  if @spare_count() == 0 or @status_of(person_id) is not none { return none }
  Allocation { ..self, spares_taken: @spares_taken + [SparePlace { person_id, status: :granted }] }
}

// The list once `by_id` has given back the spare place at `index`. It's none if that has been done
// already. Nobody can be waiting, so the place is spare again.
pub fn Allocation.without_spare(self, index: Size, by_id: Str) -> Allocation? {
  require index < @spares_taken.size
  claim (result is none) == (@spares_taken[index].status is not :granted)
  claim if result is some(after) {
    after.places == @places
      and identical(after.entries, @entries)
      and after.spares_taken.size == @spares_taken.size
      and after.spares_taken[index].person_id == @spares_taken[index].person_id
      and after.spares_taken[index].status
        == if by_id == @spares_taken[index].person_id { Status.returned } else { Status.taken_back }
      and after.spare_count() == @spare_count() + 1
      and every i in 0..@spares_taken.size {
        i == index or after.spares_taken[i] == @spares_taken[i]
      }
  }

  spare = @spares_taken[index]
  if not spare.is_held() { return none }
  var spares_taken = copy @spares_taken
  spares_taken[index] = SparePlace {
    ..spare,
    status: if by_id == spare.person_id { :returned } else { :taken_back },
  }

  Allocation { ..self, spares_taken }
}

// The list once `by_id` has given up whatever someone has on it. It's none if they have nothing.
pub fn Allocation.without_person(self, person_id: Str, by_id: Str, timing: Timing) -> Allocation? {
  claim (result is not none)
    == (@status_of(person_id) is some(:granted | :promoted | :offered | :waiting))

  if @index_of(person_id) is some(index) { return @without(index, by_id, timing) }
  @without_spare(try @spares_taken.find_where(it => it.person_id == person_id), by_id)
}

fn pass_on(edit entries: List<Entry>, timing: Timing) {
  next = next_in_line(entries) else return
  entries[next].status = if timing is :short_notice { :offered } else { :promoted }
}

// A free place goes to the highest ranked of those who are waiting, and nobody else is touched.
spec fn entry_after(entries: [Entry], index: Int, is_place_free: Bool, timing: Timing) -> Entry {
  require 0 <= index < entries.size

  is_next = entries[index].status is :waiting
    and every i in 0..index { entries[i].status is not :waiting }
  if is_place_free and is_next {
    Entry { ..entries[index], status: if timing is :in_good_time { :promoted } else { :offered } }
  } else {
    entries[index]
  }
}
