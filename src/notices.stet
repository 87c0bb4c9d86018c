// The mail that tells people about a period. A notice is queued in the change that causes it, so a
// crash can't lose it. Its words are chosen as it's sent, so a late one has the latest result.
import error
import json { Json }
import smtp
import time
import zone
import server/backend { Tx }
import server/jobs
import server/mail
import ../share/status { Status }
import ./access
import ./mail_settings
import ./state { database, Period, State }

pub type News = listed | rescheduled | canceled | decided

data Notice { news: News, person_id: Text, period_id: Text, title: Text }

pub News is Json
Notice is Json { is_saved = true }

data Notices {}

Notices is jobs.Queue {
  name = "notices"
  Value = Notice
}

// Whoever made the change already knows of it, so they aren't told.
pub fn tell(db: State, edit tx: Tx, person_ids: [Text], period_id: Str, news: News) {
  for person_id in person_ids {
    if person_id != tx.user_id { always_tell(db, edit tx, person_id, period_id, news) }
  }
}

pub fn always_tell(db: State, edit tx: Tx, person_id: Str, period_id: Str, news: News) {
  title = db.title_of(db.period(period_id))
  Notices {}.add(edit tx, period_id, Notice { news, person_id, period_id, title })
}

pub fn tell_everyone(db: State, edit tx: Tx, period_id: Str, news: News) {
  tell(db, edit tx, db.names.all().keys(), period_id, news)
}

// Sends the notices until the server stops.
pub fn send_all() {
  Notices {}.run_calls(database, :one_peer, job => send(job.value))
}

fn send(notice: Notice) {
  member = database.members().get(notice.person_id) else return
  if member.disabled or member.invited { return }

  letter = write(database.state(), notice, Clock.now()) else return
  address =
    smtp.Address.parse_international(member.name) else fail jobs.give_up(error.other("bad address"))
  (mailer, site_url) = (mail_settings.mailer(), mail_settings.site_url())
  link: Href = if notice.news is :canceled {
    site_url
  } else {
    "{site_url}/periods/{notice.period_id}"
  }

  jobs.require_sent(mail.try_send_smtp(mailer.relay, "", smtp.Mail {
    sender: smtp.Mailbox { name: "Whose Turn", address: mailer.sender },
    to: [smtp.Mailbox { name: "", address }],
    subject: "{notice.title}: {letter.headline}",
    text: "{letter.body}\n\n{link}\n",
  }))
}

data Letter { headline: Text, body: Text }

fn write(db: State, notice: Notice, now: Moment) -> Letter? {
  if notice.news is :canceled {
    return Letter { headline: "canceled", body: "If you had asked, this won't count as a refusal." }
  }

  period = try db.periods.get(notice.period_id)
  plan = period.plan
  dates = "{notice.title} is from {long_date(plan.first_day)} to {long_date(plan.last_day)}."
  if notice.news is :decided {
    (status, taken_by) = try access.status_to_mail(db, notice.person_id, notice.period_id)
    if status is :offered { return offer_letter(period, dates, now) }
    loss = taken_by.map(taker => "{status.taken_message(taker)}.\n") else ""
    return Letter {
      headline: headline_for(status),
      body: "{loss}{dates} The link shows where you stand, and why.",
    }
  }

  closing_time = "{plan.closing_time.hour.zero_pad(2)}:{plan.closing_time.minute.zero_pad(2)}"
  Letter {
    headline: if notice.news is :listed { "open for requests" } else { "the dates have changed" },
    body: "{dates}\nThe closing time is {closing_time} on {long_date(plan.closing_day)} ({period.zone_name}).",
  }
}

// If the relay was down for long enough, it's too late to ask them to accept.
fn offer_letter(period: Period, dates: Str, now: Moment) -> Letter {
  if now >= period.ends {
    return Letter {
      headline: "your offer has lapsed",
      body: "{dates}\nA place was offered to you at short notice. It wasn't accepted, so you count as refused.",
    }
  }

  deadline = "the end of {long_date(period.plan.last_day)} ({period.zone_name})"
  Letter {
    headline: headline_for(:offered),
    body: "{dates}\nA place is held for you. To have it, accept it at the link by {deadline}. Until you do, you aren't away, and you count as refused.",
  }
}

table headline_for(status: Status) -> Str {
  :granted                   => "it's yours"
  :promoted                  => "a place came free, and it's yours"
  :offered                   => "a place came free, and you can accept it"
  :waiting                   => "you're on the waiting list"
  :stood_down or :struck_off => "you're no longer on the list"
  :returned or :taken_back   => "your place has been given back"
}

fn long_date(day: time.Date) -> Text { zone.format("%A, %B %-d, %Y", day.start_of_day()) }
