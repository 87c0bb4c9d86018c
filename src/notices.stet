// The mail that tells people about a period or a season. A notice is queued in the change that
// causes it, so a crash can't lose it. Its words are chosen as it's sent, so a late one has the
// latest result.
import error
import json { Json }
import smtp
import time
import zone
import server/backend { Tx }
import server/jobs
import server/mail
import ../share/status { Status }
import ./access
import ./mail_settings
import ./state { database, Period, State }

pub type News =
  | listed
  | rescheduled
  | canceled
  | decided
  | season_made
  | new_limit
  | dissolved
  | season_decided

fn News.is_of_a_season(self) -> Bool {
  self is :season_made | :new_limit | :dissolved | :season_decided
}

// `about_id` is the period's id or the season's.
data Notice { news: News, person_id: Text, about_id: Text, title: Text }

pub News is Json

Notice is Json {
  is_saved = true
  about_id as "period_id"
}

data Notices {}

Notices is jobs.Queue {
  name = "notices"
  Value = Notice
}

// Whoever made the change already knows of it, so they aren't told.
pub fn tell(db: State, edit tx: Tx, person_ids: [Text], period_id: Str, news: News) {
  for person_id in person_ids {
    if person_id != tx.user_id { always_tell(db, edit tx, person_id, period_id, news) }
  }
}

pub fn always_tell(db: State, edit tx: Tx, person_id: Str, period_id: Str, news: News) {
  title = db.title_of(db.period(period_id))
  Notices {}.add(edit tx, period_id, Notice { news, person_id, about_id: period_id, title })
}

pub fn tell_everyone(db: State, edit tx: Tx, period_id: Str, news: News) {
  tell(db, edit tx, db.names.all().keys(), period_id, news)
}

pub fn tell_of_season(edit tx: Tx, person_ids: [Text], season_id: Str, name: Str, news: News) {
  for person_id in person_ids {
    if person_id == tx.user_id { continue }
    Notices {}.add(edit tx, season_id, Notice { news, person_id, about_id: season_id, title: name })
  }
}

// Sends the notices until the server stops.
pub fn send_all() {
  Notices {}.run_calls(database, :one_peer, job => send(job.value))
}

fn send(notice: Notice) {
  member = database.members().get(notice.person_id) else return
  if member.disabled or member.invited { return }

  letter = write(database.state(), notice, Clock.now()) else return
  address =
    smtp.Address.parse_international(member.name) else fail jobs.give_up(error.other("bad address"))
  (mailer, site_url) = (mail_settings.mailer(), mail_settings.site_url())
  link: Href = if notice.news is :canceled | :dissolved {
    site_url
  } else if notice.news.is_of_a_season() {
    "{site_url}/seasons/{notice.about_id}"
  } else {
    "{site_url}/periods/{notice.about_id}"
  }

  jobs.require_sent(mail.try_send_smtp(mailer.relay, "", smtp.Mail {
    sender: smtp.Mailbox { name: "Whose Turn", address: mailer.sender },
    to: [smtp.Mailbox { name: "", address }],
    subject: "{notice.title}: {letter.headline}",
    text: "{letter.body}\n\n{link}\n",
  }))
}

data Letter { headline: Text, body: Text }

fn write(db: State, notice: Notice, now: Moment) -> Letter? {
  if notice.news is :canceled {
    return Letter { headline: "canceled", body: "If you had asked, this won't count as a refusal." }
  }

  if notice.news.is_of_a_season() { return season_letter(db, notice, now) }
  period = try db.periods.get(notice.about_id)
  plan = period.plan
  dates = "{notice.title} is from {long_date(plan.first_day)} to {long_date(plan.last_day)}."
  if notice.news is :decided {
    (status, taken_by) = try access.status_to_mail(db, notice.person_id, notice.about_id)
    if status is :offered { return offer_letter(period, dates, now) }
    loss = taken_by.map(taker => "{status.taken_message(taker)}.\n") else ""
    return Letter {
      headline: headline_for(status),
      body: "{loss}{dates} The link shows where you stand, and why.",
    }
  }

  closing_time = "{plan.closing_time.hour.zero_pad(2)}:{plan.closing_time.minute.zero_pad(2)}"
  Letter {
    headline: if notice.news is :listed { "open for requests" } else { "the dates have changed" },
    body: "{dates}\nThe closing time is {closing_time} on {long_date(plan.closing_day)} ({period.zone_name}).",
  }
}

fn season_letter(db: State, notice: Notice, now: Moment) -> Letter? {
  if notice.news is :dissolved {
    return Letter {
      headline: "dissolved",
      body: "Each of its holidays is now decided alone. Your requests stay, but their order no longer counts.",
    }
  }

  if notice.news is :season_decided {
    var body = ""
    for index, id in access.choices_to_mail(db, notice.person_id, notice.about_id) {
      body.add("{index + 1}. {try result_line(db, notice.person_id, id, now)}.\n")
    }

    return Letter {
      headline: "your results",
      body: "{body}The link shows where you stand, and why.",
    }
  }

  season = try db.seasons.get(notice.about_id)
  titles = season.period_ids.filter_map(id => db.periods.get(id)).map(period => db.title_of(period))
  terms = "These are decided as one: {titles.join(", ")}.\nConfirming them grants each person at most {season.limit}."
  if notice.news is :new_limit {
    return Letter { headline: "the limit has changed", body: terms }
  }

  Letter {
    headline: "put your choices in order",
    body: "{terms}\nIf you ask for several, put them in order at the link before the first of them closes. Any that you've already asked for start in date order.",
  }
}

fn result_line(db: State, person_id: Str, period_id: Str, now: Moment) -> Text? {
  period = try db.periods.get(period_id)
  result: Text = match access.status_to_mail(db, person_id, period_id) {
    none => "set aside, since you got your limit of higher choices"
    some((status, some(taker))) => status.taken_message(taker)
    some((:offered, _)) => offer_letter(period, "", now).headline
    some((status, _)) => headline_for(status)
  }

  "{db.title_of(period)}, from {long_date(period.plan.first_day)} to {long_date(period.plan.last_day)}: {result}"
}

// If the relay was down for long enough, it's too late to ask them to accept.
fn offer_letter(period: Period, dates: Str, now: Moment) -> Letter {
  if now >= period.ends {
    return Letter {
      headline: "your offer has lapsed",
      body: "{dates}\nA place was offered to you at short notice. It wasn't accepted, so you count as refused.",
    }
  }

  deadline = "the end of {long_date(period.plan.last_day)} ({period.zone_name})"
  Letter {
    headline: headline_for(:offered),
    body: "{dates}\nA place is held for you. To have it, accept it at the link by {deadline}. Until you do, you aren't away, and you count as refused.",
  }
}

table headline_for(status: Status) -> Str {
  :granted                   => "it's yours"
  :promoted                  => "a place came free, and it's yours"
  :offered                   => "a place came free, and you can accept it"
  :waiting                   => "you're on the waiting list"
  :stood_down or :struck_off => "you're no longer on the list"
  :returned or :taken_back   => "your place has been given back"
}

fn long_date(day: time.Date) -> Text { zone.format("%A, %B %-d, %Y", day.start_of_day()) }
