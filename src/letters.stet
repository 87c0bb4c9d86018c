// The words of each mail. They're chosen as it's sent, so a late one has the latest result.
import time
import zone
import ../share/status { Status }
import ./access
import ./state { Notice, Period, Season, State }

pub data Letter { headline: Text, body: Text }

// This is none if there's no longer anything to say, as when the period has since been canceled.
pub fn write(db: State, person_id: Str, notice: Notice, now: Moment) -> Letter? {
  id = notice.about_id
  match notice.news {
    :listed => {
      period = try db.periods.get(id)
      is_open = takes_requests(db, id, period, now)
      Letter {
        headline: if is_open { "open for requests" } else { "requests have closed" },
        body: schedule(notice.title, period, is_open),
      }
    }
    :rescheduled => {
      period = try db.periods.get(id)
      Letter {
        headline: "the dates have changed",
        body: schedule(notice.title, period, takes_requests(db, id, period, now)),
      }
    }
    :canceled => Letter {
      headline: "canceled",
      body: "If you had asked, this won't count as a refusal.",
    }
    :decided => result_letter(db, person_id, notice, now)
    :season_made => new_season_letter(db, try db.seasons.get(id), now)
    :new_limit => Letter {
      headline: "the limit has changed",
      body: terms(db, try db.seasons.get(id)),
    }
    :dissolved => Letter {
      headline: "dissolved",
      body: "Each of its holidays is now decided alone. Your requests stay, but their order no longer counts.",
    }
    :season_decided => season_results_letter(db, person_id, id, now)
  }
}

// ## Periods

fn takes_requests(db: State, id: Str, period: Period, now: Moment) -> Bool {
  now < period.closes and not db.is_confirmed(id)
}

fn schedule(title: Str, period: Period, is_open: Bool) -> Text {
  plan = period.plan
  opening = if is_open { "The closing time is" } else { "Requests closed at" }
  closing_time = "{plan.closing_time.hour.zero_pad(2)}:{plan.closing_time.minute.zero_pad(2)}"
  closing = "{closing_time} on {long_date(plan.closing_day)} ({period.zone_name})"
  "{title} is {dates_of(period)}.\n{opening} {closing}."
}

fn dates_of(period: Period) -> Text {
  "from {long_date(period.plan.first_day)} to {long_date(period.plan.last_day)}"
}

fn long_date(day: time.Date) -> Text { zone.format("%A, %B %-d, %Y", day.start_of_day()) }

// ## Seasons

fn new_season_letter(db: State, season: Season, now: Moment) -> Letter {
  if not db.allows_reordering(season, now) {
    return Letter {
      headline: "choices have closed",
      body: "{terms(db, season)}\nThe first of them has closed, so choices can no longer be reordered.",
    }
  }

  Letter {
    headline: "put your choices in order",
    body: "{terms(db, season)}\nIf you ask for several, put them in order at the link before the first of them closes. Any that you've already asked for start in date order.",
  }
}

fn terms(db: State, season: Season) -> Text {
  titles = season.period_ids.filter_map(id => db.periods.get(id)).map(period => db.title_of(period))
  "These are decided as one: {titles.join(", ")}.\nConfirming them grants each person at most {season.limit}."
}

// ## Results

const see_why = "The link shows where you stand, and why."

fn result_letter(db: State, person_id: Str, notice: Notice, now: Moment) -> Letter? {
  period = try db.periods.get(notice.about_id)
  (status, taken_by) = try access.status_to_mail(db, person_id, notice.about_id)
  dates = "{notice.title} is {dates_of(period)}."
  loss = taken_by.map(taker => "{status.taken_message(taker)}.\n") else ""
  Letter {
    headline: headline_for(status, now >= period.ends),
    body: if status is :offered {
      "{dates}\n{offer_terms(period, now)}"
    } else {
      "{loss}{dates} {see_why}"
    },
  }
}

fn offer_terms(period: Period, now: Moment) -> Text {
  if now >= period.ends {
    return "A place was offered to you at short notice. It wasn't accepted, so you count as refused."
  }

  deadline = "the end of {long_date(period.plan.last_day)} ({period.zone_name})"
  "A place is held for you. To have it, accept it at the link by {deadline}. Until you do, you aren't away, and you count as refused."
}

fn season_results_letter(db: State, person_id: Str, season_id: Str, now: Moment) -> Letter? {
  var body = ""
  for index, id in access.choices_to_mail(db, person_id, season_id) {
    body.add("{index + 1}. {try result_line(db, person_id, id, now)}.\n")
  }

  Letter { headline: "your results", body: "{body}{see_why}" }
}

fn result_line(db: State, person_id: Str, period_id: Str, now: Moment) -> Text? {
  period = try db.periods.get(period_id)
  result: Text = match access.status_to_mail(db, person_id, period_id) {
    none => "set aside, since you got your limit of higher choices"
    some((status, some(taker))) => status.taken_message(taker)
    some((status, none)) => headline_for(status, now >= period.ends)
  }

  "{db.title_of(period)}, {dates_of(period)}: {result}"
}

// If the relay was down until the period was over, it's too late to ask them to accept.
pub table headline_for(status: Status, is_over: Bool) -> Str {
  :granted                   | _     => "it's yours"
  :promoted                  | _     => "a place came free, and it's yours"
  :offered                   | false => "a place came free, and you can accept it"
  :offered                   | true  => "your offer has lapsed"
  :waiting                   | _     => "you're on the waiting list"
  :stood_down or :struck_off | _     => "you're no longer on the list"
  :returned or :taken_back   | _     => "your place has been given back"
}
