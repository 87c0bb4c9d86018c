// What the server saves. Rows are held in memory, and each change is synced to a log on disk before
// the reply is sent.
part rules/book
part rules/confirming
part rules/earlier_years
part rules/events
part rules/people
part rules/places
part rules/requests
part rules/seasons
part rules/spare_places
part state_earlier_years
part state_events
part state_history
part state_invariants
part state_lists
part state_loop_facts
part state_outbox
part state_requests
part state_rules
part state_season_result
part state_seasons

import calls
import json { Json }
import time
import server/members
import server/private_rows { Private }
import server/saved_state
import server/store
import ../share/names { reading_key }
import ../share/plan { HolidayName, Limit, Plan, SeasonName }
import ../share/standing { SparePlace }
import ../share/status { Status }
import ./allocation { Allocation, Entry }
import ./history { History, Outcome, outcomes_in }
import ./matching { Contest, Lists, Matching, granted_above }
import ./ranking
import ./roles { Role }

pub type UserName = Text
  where not it.is_blank() and it.char_count() <= 100, "Enter a name of up to 100 characters."

// Something that comes round again, such as Christmas. Refusals are remembered for each holiday.
pub data Holiday { name: HolidayName }

// One stretch of dates for a holiday. The three moments are the plan's dates in the period's zone.
pub data Period {
  holiday_id: Text,
  plan: Plan,
  zone_name: Text,
  closes: Moment,
  starts: Moment,
  ends: Moment,
}

pub type DistinctIds = List<Text>
  where every j in 0..it.size {
    every i in 0..j { it[i] != it[j] }
  }

// Periods that are decided as one. They're in the order that people's choices start in.
pub data Season { name: SeasonName, limit: Limit, period_ids: DistinctIds }

data Requests { person_ids: List<Text> }

// The order that someone last left their requests in. Some may since have gone.
data Order { period_ids: DistinctIds }

// A case that holds a Text has the id of the person whom it happened to.
pub type EventKind =
  | confirmed
  | added_place
  | got_place(Text)
  | gave_back(Text)
  | stopped_waiting(Text)
  | got_offer(Text)
  | accepted_offer(Text)
  | gave_up_offer(Text)
  | took_spare(Text)

pub data Event { at: Moment, by_id: Text, what: EventKind }

// What came of a holiday in a year before the team used this book.
pub data CopiedResult { granted_ids: List<Text>, refused_ids: List<Text> }

// `before` is none if the year was being added, and `after` is none if it was being removed.
pub data YearChange {
  at: Moment,
  by_id: Text,
  holiday_id: Text,
  year: Int,
  before: CopiedResult?,
  after: CopiedResult?,
}

// An invitation that hasn't been accepted. `sent_by` has the id of whoever sent it last.
pub type Invitation = sent_by(Text) | ended

// By the invited person's id. One from an earlier release has no row until it ends or is sent
// again.
pub type Invitations = store.Table<Text, Invitation>

pub type State {
  // By user id. Show these to others, and not email addresses.
  pub names: store.Table<Text, UserName> = store.Table(),
  pub invitations: Invitations = store.Table(),
  pub holidays: store.Table<Text, Holiday> = store.Table(),
  pub periods: store.Table<Text, Period> = store.Table(),
  pub seasons: store.Table<Text, Season> = store.Table(),

  // Who asked for each period and what came of it, by the period's id.
  requests: store.Table<Text, Private<Requests>> = store.Table(),
  allocations: store.Table<Text, Private<Allocation>> = store.Table(),

  // By the season's id and the person's.
  orders: store.Table<(Text, Text), Private<Order>> = store.Table(),

  // By the period's id and the event's own.
  events: store.Table<(Text, Text), Private<Event>> = store.Table(),

  // By the holiday's id and the year.
  copied: store.Table<(Text, Int), Private<CopiedResult>> = store.Table(),

  // The log of `copied`, by ids that are in the order of the changes.
  year_changes: store.Table<Text, Private<YearChange>> = store.Table(),

  // By the person's id, the period's or the season's, and the name of the news.
  outbox: store.Table<(Text, Text, Text), Notice> = store.Table(),
}

pub State is store.Tables

pub const database = saved_state.Database<State>.new()

// A ranking needs everyone's private rows at once, so they belong to the team and not to one
// person.
const team = "team"

// The only way to look inside a private row. A claim in main.stet says who may come this way.
fn opened<T>(row: Private<T>) -> read T? {
  from row

  row.read(private_rows.read_as(team))
}

// Users sign in with an email address that they've shown is theirs. Their session is in a cookie.
pub const store_options: saved_state.Options = saved_state.Options {
  members: members.Options {
    token_transport: :cookie,
    names: :confirmed_emails,
    top_role: Role.supervisor.rank(),  // so that a supervisor who leaves can be removed by another
  },
}

pub fn State.team_ids(self) -> List<Text> { @names.all().keys() }

pub fn State.name_of(self, person_id: Str) -> UserName {
  @names.get(person_id) else panic("every account is given a name")
}

pub fn has_left(accounts: members.Members, person_id: Str) -> Bool {
  accounts.get(person_id) is some(member) and member.disabled
}

pub fn State.holiday_name(self, holiday_id: Str) -> HolidayName {
  @holidays.get(holiday_id)?.name else panic("a holiday is never removed")
}

pub fn State.holiday_names(self, ids: [Text]) -> List<Text> {
  ids.map(id => Text(@holiday_name(id)))
}

pub fn State.period(self, id: Str) -> Period {
  @periods.get(id)
    else fail calls.not_found("That holiday isn't listed. It may have been canceled.")
}

pub fn State.remove_period(edit self, period_id: Str) {
  @periods.remove(period_id)
  @requests.remove(period_id)
}

pub fn State.has_begun(self, period_id: Str, now: Moment) -> Bool {
  @periods.get(period_id) is some(period) and now >= period.starts
}

pub fn State.is_unconfirmed_before(self, period_id: Str, holiday_id: Str, year: Int) -> Bool {
  not @is_confirmed(period_id)
    and @periods.get(period_id) is some(period)
    and period.holiday_id == holiday_id
    and period.plan.first_day.year < year
}

pub fn State.title_of(self, period: Period) -> Text {
  "{@holiday_name(period.holiday_id)} {period.plan.first_day.year}"
}
