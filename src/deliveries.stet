// Sends the notices in each person's outbox, one mail at a time.
import error
import logging
import smtp
import server/backend { Tx }
import server/jobs
import server/mail
import ./letters
import ./letters { Letter }
import ./mail_settings
import ./state { database, Notice }

// Someone has one job while anything is waiting for them, so their mails go one at a time. Its
// owner and its value are their id.
data Deliveries {}

Deliveries is jobs.Queue { name = "deliveries" }

// Call this in the change that adds to their outbox.
pub fn start_for(edit tx: Tx, person_id: Str) {
  if Deliveries {}.count_for(tx, person_id) == 0 {
    Deliveries {}.add(edit tx, person_id, person_id)
  } else {
    Deliveries {}.retry_now_for(edit tx, person_id)  // The relay may be back.
  }
}

// Sends the notices until the server stops. It waits for a mailbox that's refused too, since a
// relay may answer in that way when it's over a limit or wrongly set up.
pub fn send_all() {
  Deliveries {}.run(
    database,
    :one_peer,
    job => send_next(job.value),
    (db, tx, person_id, done) => {
      for notice in done { db.remove_notice(person_id, notice) }
      if not db.notices_for(person_id).is_empty() {
        Deliveries {}.add(edit tx, person_id, person_id)
      }
    },
    jobs.Options { give_up: :not_ever, max_concurrent_per_owner: 1 },
  )
}

// Sends someone one mail, and returns the notices that are done with.
fn send_next(person_id: Str) -> List<Notice> {
  waiting = database.state().notices_for(person_id)
  member = database.members().get(person_id) else return waiting
  if member.disabled or member.invited { return waiting }

  address =
    smtp.Address.parse_international(member.name) else fail jobs.give_up(error.other("bad address"))

  // A message that's refused is only dropped if the relay takes a later one. That shows that the
  // fault was its own, and it would otherwise hold up their mail for good.
  var refusal: mail.SendResult? = none
  for index, notice in waiting {
    letter = letters.write(database.state(), person_id, notice, Clock.now()) else continue
    sent = send(address, notice, letter)
    if sent is :rejected(receipt) and receipt.stage is :end_of_data {
      refusal = sent
      continue
    }

    jobs.require_sent(mail.verdict(sent))
    if refusal is not none {
      logging.warn("a mail was dropped, since the relay refuses its words")
    }

    return waiting[..index + 1].list()
  }

  if refusal is some(sent) { jobs.require_sent(mail.verdict(sent)) }
  waiting
}

fn send(address: smtp.Address, notice: Notice, letter: Letter) -> mail.SendResult {
  (mailer, site_url) = (mail_settings.mailer(), mail_settings.site_url())
  link: Href = match notice.news {
    :canceled | :dissolved => site_url
    :listed | :rescheduled | :decided => "{site_url}/periods/{notice.about_id}"
    :season_made | :new_limit | :season_decided => "{site_url}/seasons/{notice.about_id}"
  }

  message = smtp.Mail {
    sender: smtp.Mailbox { name: "Whose Turn", address: mailer.sender },
    to: [smtp.Mailbox { name: "", address }],
    subject: "{notice.title}: {letter.headline}",
    text: "{letter.body}\n\n{link}\n",
  }

  mail.send(mailer.relay, message, mail.Options {})
}
