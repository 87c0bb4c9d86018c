// The mail that tells people about a period or a season. A notice is put in their outbox by the
// change that causes it, so a crash can't lose it. Its words are chosen as it's sent, so a late one
// has the latest result.
import error
import logging
import smtp
import time
import zone
import server/backend { Tx }
import server/jobs
import server/mail
import ../share/status { Status }
import ./access
import ./mail_settings
import ./state { database, News, Notice, Period, State }

// Someone has one job while anything is waiting for them, so their mails go one at a time. Its
// owner and its value are their id.
data Deliveries {}

Deliveries is jobs.Queue { name = "deliveries" }

pub fn tell(edit db: State, edit tx: Tx, person_ids: [Text], period_id: Str, news: News) {
  tell_others(edit db, edit tx, person_ids, period_id, db.title_of(db.period(period_id)), news)
}

pub fn always_tell(edit db: State, edit tx: Tx, person_id: Str, period_id: Str, news: News) {
  queue(edit db, edit tx, person_id, period_id, db.title_of(db.period(period_id)), news)
}

pub fn tell_everyone(edit db: State, edit tx: Tx, period_id: Str, news: News) {
  tell(edit db, edit tx, db.names.all().keys(), period_id, news)
}

// Whoever made the change already knows of it. They're only told if their last mail would otherwise
// be a late one, which says that it has ended.
pub fn tell_others(
  edit db: State,
  edit tx: Tx,
  person_ids: [Text],
  about_id: Str,
  title: Str,
  news: News,
) {
  for person_id in person_ids {
    if person_id != tx.user_id or db.has_unsent_ending(person_id, title) {
      queue(edit db, edit tx, person_id, about_id, title, news)
    }
  }
}

pub fn queue(edit db: State, edit tx: Tx, person_id: Str, about_id: Str, title: Str, news: News) {
  db.add_notice(person_id, Notice { id: tx.new_id(), news, about_id, title })
  if Deliveries {}.count_for(tx, person_id) == 0 {
    Deliveries {}.add(edit tx, person_id, person_id)
  } else {
    Deliveries {}.retry_now_for(edit tx, person_id)  // The relay may be back.
  }
}

// Sends the notices until the server stops. It waits for a mailbox that's refused too, since a
// relay may answer in that way when it's over a limit or wrongly set up.
pub fn send_all() {
  Deliveries {}.run(
    database,
    :one_peer,
    job => send_next(job.value),
    (db, tx, person_id, done) => {
      for notice in done { db.remove_notice(person_id, notice) }
      if not db.notices_for(person_id).is_empty() {
        Deliveries {}.add(edit tx, person_id, person_id)
      }
    },
    jobs.Options { give_up: :not_ever, max_concurrent_per_owner: 1 },
  )
}

// Sends someone one mail, and returns the notices that are done with.
fn send_next(person_id: Str) -> List<Notice> {
  waiting = database.state().notices_for(person_id)
  member = database.members().get(person_id) else return waiting
  if member.disabled or member.invited { return waiting }

  address =
    smtp.Address.parse_international(member.name) else fail jobs.give_up(error.other("bad address"))

  // A message that's refused is only dropped if the relay takes a later one. That shows that the
  // fault was its own, and it would otherwise hold up their mail for good.
  var refusal: mail.SendResult? = none
  for index, notice in waiting {
    letter = write(database.state(), person_id, notice, Clock.now()) else continue
    sent = send(address, notice, letter)
    if sent is :rejected(receipt) and receipt.stage is :end_of_data {
      refusal = sent
      continue
    }

    jobs.require_sent(mail.verdict(sent))
    if refusal is not none {
      logging.warn("a mail was dropped, since the relay refuses its words")
    }

    return waiting[..index + 1].list()
  }

  if refusal is some(sent) { jobs.require_sent(mail.verdict(sent)) }
  waiting
}

fn send(address: smtp.Address, notice: Notice, letter: Letter) -> mail.SendResult {
  (mailer, site_url) = (mail_settings.mailer(), mail_settings.site_url())
  link: Href = if notice.news.is_an_ending() {
    site_url
  } else if is_of_a_season(notice.news) {
    "{site_url}/seasons/{notice.about_id}"
  } else {
    "{site_url}/periods/{notice.about_id}"
  }

  message = smtp.Mail {
    sender: smtp.Mailbox { name: "Whose Turn", address: mailer.sender },
    to: [smtp.Mailbox { name: "", address }],
    subject: "{notice.title}: {letter.headline}",
    text: "{letter.body}\n\n{link}\n",
  }

  mail.send(mailer.relay, message, mail.Options {})
}

fn is_of_a_season(news: News) -> Bool {
  news is :season_made | :new_limit | :dissolved | :season_decided
}

data Letter { headline: Text, body: Text }

fn write(db: State, person_id: Str, notice: Notice, now: Moment) -> Letter? {
  if notice.news is :canceled {
    return Letter { headline: "canceled", body: "If you had asked, this won't count as a refusal." }
  }

  if is_of_a_season(notice.news) { return season_letter(db, person_id, notice, now) }
  period = try db.periods.get(notice.about_id)
  plan = period.plan
  dates = "{notice.title} is from {long_date(plan.first_day)} to {long_date(plan.last_day)}."
  if notice.news is :decided {
    (status, taken_by) = try access.status_to_mail(db, person_id, notice.about_id)
    if status is :offered { return offer_letter(period, dates, now) }
    loss = taken_by.map(taker => "{status.taken_message(taker)}.\n") else ""
    return Letter {
      headline: headline_for(status),
      body: "{loss}{dates} The link shows where you stand, and why.",
    }
  }

  closing_time = "{plan.closing_time.hour.zero_pad(2)}:{plan.closing_time.minute.zero_pad(2)}"
  closing = "{closing_time} on {long_date(plan.closing_day)} ({period.zone_name})"
  (headline, opening) = if now < period.closes and not db.is_confirmed(notice.about_id) {
    ("open for requests", "The closing time is")
  } else {
    ("requests have closed", "Requests closed at")
  }

  Letter {
    headline: if notice.news is :listed { headline } else { "the dates have changed" },
    body: "{dates}\n{opening} {closing}.",
  }
}

fn season_letter(db: State, person_id: Str, notice: Notice, now: Moment) -> Letter? {
  if notice.news is :dissolved {
    return Letter {
      headline: "dissolved",
      body: "Each of its holidays is now decided alone. Your requests stay, but their order no longer counts.",
    }
  }

  if notice.news is :season_decided {
    var body = ""
    for index, id in access.choices_to_mail(db, person_id, notice.about_id) {
      body.add("{index + 1}. {try result_line(db, person_id, id, now)}.\n")
    }

    return Letter {
      headline: "your results",
      body: "{body}The link shows where you stand, and why.",
    }
  }

  season = try db.seasons.get(notice.about_id)
  titles = season.period_ids.filter_map(id => db.periods.get(id)).map(period => db.title_of(period))
  terms = "These are decided as one: {titles.join(", ")}.\nConfirming them grants each person at most {season.limit}."
  if notice.news is :new_limit {
    return Letter { headline: "the limit has changed", body: terms }
  }

  if not db.allows_reordering(season, now) {
    return Letter {
      headline: "choices have closed",
      body: "{terms}\nThe first of them has closed, so choices can no longer be reordered.",
    }
  }

  Letter {
    headline: "put your choices in order",
    body: "{terms}\nIf you ask for several, put them in order at the link before the first of them closes. Any that you've already asked for start in date order.",
  }
}

fn result_line(db: State, person_id: Str, period_id: Str, now: Moment) -> Text? {
  period = try db.periods.get(period_id)
  result: Text = match access.status_to_mail(db, person_id, period_id) {
    none => "set aside, since you got your limit of higher choices"
    some((status, some(taker))) => status.taken_message(taker)
    some((:offered, _)) => offer_letter(period, "", now).headline
    some((status, _)) => headline_for(status)
  }

  "{db.title_of(period)}, from {long_date(period.plan.first_day)} to {long_date(period.plan.last_day)}: {result}"
}

// If the relay was down for long enough, it's too late to ask them to accept.
fn offer_letter(period: Period, dates: Str, now: Moment) -> Letter {
  if now >= period.ends {
    return Letter {
      headline: "your offer has lapsed",
      body: "{dates}\nA place was offered to you at short notice. It wasn't accepted, so you count as refused.",
    }
  }

  deadline = "the end of {long_date(period.plan.last_day)} ({period.zone_name})"
  Letter {
    headline: headline_for(:offered),
    body: "{dates}\nA place is held for you. To have it, accept it at the link by {deadline}. Until you do, you aren't away, and you count as refused.",
  }
}

table headline_for(status: Status) -> Str {
  :granted                   => "it's yours"
  :promoted                  => "a place came free, and it's yours"
  :offered                   => "a place came free, and you can accept it"
  :waiting                   => "you're on the waiting list"
  :stood_down or :struck_off => "you're no longer on the list"
  :returned or :taken_back   => "your place has been given back"
}

fn long_date(day: time.Date) -> Text { zone.format("%A, %B %-d, %Y", day.start_of_day()) }
