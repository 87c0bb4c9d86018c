// Who may see and do what. Queries can only read the private tables through this file.
import calls
import json { Json }
import server/backend { User }
import ../share/status { Status }
import ./allocation { Allocation, Entry }
import ./history { History, Outcome }
import ./matching { Lists }
import ./reasons { Reasons }
import ./roles { Supervisor }
import ./state { CopiedResult, Event, State, YearChange }

pub fn check_may_act_for(user: User, person_id: Str) {
  claim succeeds == (person_id == user.id or user.role >= roles.Role.supervisor.rank())

  if person_id != user.id and not roles.is_supervisor(user.role) {
    fail calls.forbidden("That's only for them or a supervisor.")
  }
}

// All that someone may know of a period's list, whoever they are.
pub data Overview {
  places: Size,
  asked: Size,
  ranked: Size,            // The rest of those who asked are set aside.
  my_refusals: Size,       // what they carry for this holiday today, whether or not they've asked
  is_granted_since: Bool,  // whether they've been granted a later period of this holiday
  mine: Position?,
  my_spare: MySparePlace?,
  choice: Choice?,
  placed: List<Size>,  // the indexes in the list that have a place or an offer
  waiting: List<Size>,
  spare_count: Size,  // The places that are neither spare nor in `placed` were taken as spare ones.
  away: List<Text>,   // These names are in alphabetical order, and only given once it's confirmed.
}

pub Overview is Json { spare_count as "free" }

// Which of someone's choices in its season a request is. Their highest is number 1. `granted_above`
// has the titles of the higher ones that count against it, or that set it aside if it has no
// position.
pub data Choice { number: Int, out_of: Size, granted_above: List<Text> }

pub data Position {
  person_id: Text,
  index: Size,
  status: Status,
  taken_by: Text?,  // the name of whoever else gave up their place, offer or turn
  refused_in: List<Int>,
  granted: List<Text>,
  reasons: Reasons,
  waiting_ahead: Size,
}

// The reader's own SparePlace, with the name of whoever else gave it back.
pub data MySparePlace { person_id: Text, status: Status, taken_by: Text? }

// This takes several periods, so that the history and each season are only worked out once.
pub fn overviews(db: State, user: User, period_ids: [Text]) -> List<Overview> {
  past = db.history()
  seasons = seasons_of(db, period_ids, past)
  period_ids.map(id => overview(db, user, id, past, seasons))
}

fn overview(db: State, user: User, period_id: Str, past: History, seasons: Seasons) -> Overview {
  proved require db.is_recorded_in(past), are_current(db, seasons)

  // Everyone on the list is given their own position and result, with reasons that add up to it.
  claim if succeeds and current_list(db, period_id, past, seasons) returns current {
    result.ranked == current.entries.size
      and result.asked == db.requests_for(period_id).size
      and result.spare_count == current.spare_count()
      and result.my_spare?.status == current.spare_of(user.id)?.status
      and if result.mine is some(mine) {
        mine.index < current.entries.size
          and current.entries[mine.index].candidate.person_id == user.id
          and mine.status == current.entries[mine.index].status
          and mine.reasons.add_up_to(mine.index, result.ranked)
      } else {
        every entry in current.entries { entry.candidate.person_id != user.id }
      }
  }

  // Nobody is named unless they're away on a confirmed list.
  claim if succeeds {
    every name in result.away {
      db.allocation(period_id) is some(saved) and is_away_on(db, saved, name)
    }
  }

  claim if succeeds and db.periods.row(period_id) is some(period) {
    result.my_refusals == history.refusal_count(db.outcomes_of(user.id), period.holiday_id)
  }

  list = current_list(db, period_id, past, seasons)
  period = db.period(period_id)
  outcomes = past.get(user.id) else []
  Overview {
    places: list.places,
    asked: db.requests_for(period_id).size,
    ranked: list.entries.size,
    my_refusals: history.refusals(outcomes, period.holiday_id).size,
    is_granted_since: history.is_granted_after(outcomes, period.holiday_id, period.plan.first_day),
    mine: list.index_of(user.id).map(index => position(db, period_id, list, index)),
    my_spare: list.spare_of(user.id).map(it => MySparePlace {
      person_id: it.person_id,
      status: it.status,
      taken_by: taker(db, period_id, it.person_id, it.status),
    }),
    choice: choice(db, user.id, period_id, seasons),
    placed: list.indexes_where(status => status.holds_place()),
    waiting: list.indexes_where(status => status is :waiting),
    spare_count: list.spare_count(),
    away: if db.is_confirmed(period_id) { names_away(db, list) } else { [] },
  }
}

fn names_away(db: State, list: Allocation) -> List<Text> {
  claim every name in result { is_away_on(db, list, name) }

  ids = list.entries.filter(it => it.status.is_away()).map(it => it.candidate.person_id)
    + list.spares_taken.filter(it => it.is_held()).map(it => it.person_id)
  ids.map(id => Text(db.name_of(id))).sorted()
}

spec fn is_away_on(db: State, list: Allocation, name: Str) -> Bool {
  (any entry in list.entries {
    entry.status is :granted | :promoted
      and db.names.row(entry.candidate.person_id) is some(theirs)
      and theirs == name
  })
    or any it in list.spares_taken {
      it.status is :granted and db.names.row(it.person_id) is some(theirs) and theirs == name
    }
}

fn choice(db: State, person_id: Str, period_id: Str, seasons: Seasons) -> Choice? {
  season_id = try db.season_id_of(period_id)
  choices = db.choices_of(season_id, person_id)
  index = try choices.find(period_id)

  // Places move after confirming, but a list's order and its plan don't. So this never changes.
  granted = choices[..index].filter(id => {
    seasons[season_id][id].index_of(person_id) is some(at) and at < db.period(id).plan.places
  })

  Choice {
    number: index + 1,
    out_of: choices.size,
    granted_above: granted.map(id => db.title_of(db.period(id))),
  }
}

fn position(db: State, period_id: Str, list: Allocation, index: Size) -> Position {
  claim result.index == index and result.reasons.add_up_to(index, list.entries.size)
  claim result.person_id == list.entries[index].candidate.person_id
    and result.status == list.entries[index].status
    and result.refused_in == list.entries[index].candidate.refused_in
    and result.granted.size == list.entries[index].candidate.granted_ids.size

  Entry { candidate, status } = list.entries[index]
  Position {
    person_id: candidate.person_id,
    index,
    status,
    taken_by: taker(db, period_id, candidate.person_id, status),
    refused_in: candidate.refused_in,
    granted: db.holiday_names(candidate.granted_ids),
    reasons: reasons.explain(candidate, list.candidates()),
    waiting_ahead: list.entries[..index].count(entry => entry.status is :waiting),
  }
}

fn taker(db: State, period_id: Str, person_id: Str, status: Status) -> Text? {
  if not status.is_given_up() { return none }
  db.taker_in(db.events_for(period_id), person_id)
}

pub fn outcomes_of(db: State, user: User, person_id: Str) -> List<Outcome> {
  claim if succeeds { person_id == user.id or roles.is_supervisor(user.role) }
  claim if succeeds { result == db.outcomes_of(person_id) }

  check_may_act_for(user, person_id)
  if not db.names.has(person_id) { fail calls.not_found() }
  db.history().get(person_id) else []
}

// The periods of confirmed seasons in which someone's request was set aside, unless they then took
// a spare place. These aren't outcomes, so no ranking can count them.
pub fn set_aside_for(db: State, user: User, person_id: Str) -> List<Text> {
  claim if succeeds { person_id == user.id or roles.is_supervisor(user.role) }

  check_may_act_for(user, person_id)
  db.seasons.all().values().flat_map(season => season.period_ids).filter(id => {
    db.allocation(id) is some(list)
      and list.status_of(person_id) is none
      and db.requests_for(id).has(person_id)
  })
}

// Staff are only told of what happened to the whole list, or to them.
pub fn events(db: State, user: User, period_id: Str) -> List<Event> {
  claim every event in result {
    if subject_of(event) is some(id) { id == user.id or user.role >= roles.Role.supervisor.rank() }
  }

  // Nothing that was done to someone is kept from them.
  claim every event in db.events_for(period_id) {
    if subject_of(event) is some(id) and id == user.id { result.has(event) }
  }

  db.events_for(period_id).filter(event => match event.what {
    :confirmed | :added_place => true
    :got_place(id)
      | :gave_back(id)
      | :stopped_waiting(id)
      | :got_offer(id)
      | :accepted_offer(id)
      | :gave_up_offer(id)
      | :took_spare(id) => id == user.id or roles.is_supervisor(user.role)
  })
}

spec fn subject_of(event: Event) -> Text? {
  match event.what {
    :confirmed | :added_place => none
    :got_place(id) | :gave_back(id) | :stopped_waiting(id) => id
    :got_offer(id) | :accepted_offer(id) | :gave_up_offer(id) | :took_spare(id) => id
  }
}

// ## For supervisors
// Only the server library can make a Supervisor, so a query for staff can't call these.

// Unlike `current_list`, this works the list out afresh. `lists.review` claims to show the very
// list that confirming would save, and all that's known of a `Seasons` is that its lists are fair.
pub fn whole_list(db: State, _: Supervisor, period_id: Str) -> Allocation {
  if db.is_confirmed(period_id) { return saved_list(db, period_id) }
  if db.season_id_of(period_id) is some(season_id) {
    return db.season_proposal(season_id, db.history())[period_id]
  }

  db.proposal(period_id, db.period(period_id), db.history())
}

// A season's confirmed or proposed lists, and everyone's choices.
pub fn whole_season(db: State, _: Supervisor, season_id: Str) -> (Lists, Map<Text, List<Text>>) {
  (season_lists(db, season_id, db.history()), db.all_choices(season_id))
}

pub fn whole_history(db: State, _: Supervisor) -> History { db.history() }

pub fn copied_result(db: State, _: Supervisor, holiday_id: Str, year: Int) -> CopiedResult {
  db.copied_result(holiday_id, year) else fail calls.not_found("That year has been removed.")
}

pub fn year_change(db: State, _: Supervisor, id: Str) -> YearChange {
  db.year_change(id) else panic("a log entry is never removed")
}

// ## For mail

// Someone's result, and who took their place or their turn. This is only for a mail to that same
// person, as a claim in main.stet says.
pub fn status_to_mail(db: State, person_id: Str, period_id: Str) -> (Status, Text?)? {
  claim if result is some((status, _)) {
    db.allocation(period_id) is some(saved)
      and ((any entry in saved.entries {
        entry.candidate.person_id == person_id and entry.status == status
      }) or any it in saved.spares_taken { it.person_id == person_id and it.status == status })
  }

  list = try db.allocation(period_id)
  theirs = try list.status_of(person_id)
  (theirs, taker(db, period_id, person_id, theirs))
}

// This too is only for a mail to that same person.
pub fn choices_to_mail(db: State, person_id: Str, season_id: Str) -> List<Text> {
  db.choices_of(season_id, person_id)
}

// ## The lists as they stand

// The confirmed list, or else the one that's proposed.
fn current_list(db: State, period_id: Str, past: History, seasons: Seasons) -> Allocation {
  proved require db.is_recorded_in(past), are_current(db, seasons)
  claim if succeeds {
    if db.allocation(period_id) is some(saved) {
      result == saved
    } else if db.season_id_of(period_id) is some(season_id) {
      seasons.get(season_id) is some(lists)
        and db.is_fair_season(lists, season_id)
        and lists.get(period_id) == result
    } else {
      db.periods.row(period_id) is some(period) and db.is_fair_ranking(result, period_id, period)
    }
  }

  if db.is_confirmed(period_id) { return saved_list(db, period_id) }
  if db.season_id_of(period_id) is some(season_id) { return seasons[season_id][period_id] }
  db.proposal(period_id, db.period(period_id), past)
}

fn saved_list(db: State, period_id: Str) -> Allocation {
  db.allocation(period_id) else panic("every saved list belongs to the team")
}

// Each season's confirmed or proposed lists, by its id.
type Seasons = Map<Text, Lists>

fn seasons_of(db: State, period_ids: [Text], past: History) -> Seasons {
  proved require db.is_recorded_in(past)
  claim if succeeds { are_current(db, result) }

  var seasons: Seasons = Map()
  for id in period_ids.filter_map(period_id => db.season_id_of(period_id)) {
    invariant are_current(db, seasons)

    if not seasons.has(id) { seasons[id] = season_lists(db, id, past) }
  }

  seasons
}

fn season_lists(db: State, season_id: Str, past: History) -> Lists {
  proved require db.is_recorded_in(past)
  claim if succeeds { are_lists_of(db, season_id, result) }
  claim if succeeds
      and db.seasons.row(season_id) is some(listed)
      and not db.is_season_confirmed(listed) {
    identical(result, db.season_proposal(season_id, past))
  }

  season = db.season(season_id)
  if not db.is_season_confirmed(season) { return db.season_proposal(season_id, past) }
  Map.of(season.period_ids, id => (id, saved_list(db, id)))
}

spec fn are_current(db: State, seasons: Seasons) -> Bool {
  every id, lists in seasons { are_lists_of(db, id, lists) }
}

spec fn are_lists_of(db: State, season_id: Str, lists: Lists) -> Bool {
  season = db.seasons.row(season_id) else return false
  if db.is_season_confirmed(season) {
    every id in season.period_ids { identical(lists.get(id), db.allocation(id)) }
  } else {
    db.is_fair_season(lists, season_id)
  }
}
