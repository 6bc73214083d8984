// Mail for those whom someone else's change affects: managers when a week is given back, and a
// doctor when they're booked, or their week is released or marked as missed. A letter is queued in
// the change that causes it.
import error
import json { Json }
import smtp
import time { Date }
import server/backend { Tx }
import server/jobs
import server/mail
import ../share/weeks { Week, long_date }
import ./access
import ./history { listed }
import ./mail_settings { Mailer }
import ./state { database }

data Letter { to_id: Text, subject: Text, text: Text, is_for_managers: Bool = false }

Letter is Json { is_saved = true }

data Letters {}

Letters is jobs.Queue {
  name = "letters"
  Value = Letter
}

pub fn tell_managers_given_back(edit tx: Tx, doctor: Str, weeks: [Week]) {
  for member in tx.members.list().items {
    if not access.gets_managers_mail(member) { continue }
    queue(edit tx, Letter {
      to_id: member.id,
      subject: "No doctor for {listed(weeks)}",
      text: "{doctor} has given back {listed(weeks)}. Other doctors can now step in.",
      is_for_managers: true,
    })
  }
}

pub fn tell_doctor_released(edit tx: Tx, doctor_id: Str, weeks: [Week]) {
  tell_doctor(edit tx, doctor_id, "The practice manager has released you from {listed(weeks)}.")
}

pub fn tell_doctor_missed(edit tx: Tx, doctor_id: Str, hard: Week, also_lost: Week?) {
  var news: Text = "The practice manager has marked {hard.dates()} as missed."
  if also_lost is some(popular) {
    news.add(" You've lost your popular week, {popular.dates()}, as well.")
  }

  tell_doctor(edit tx, doctor_id, news)
}

pub fn tell_doctor_booked(edit tx: Tx, doctor_id: Str, week: Week, first_day: Date) {
  tell_doctor(
    edit tx,
    doctor_id,
    "The practice manager has booked you as the stand-in for {week.dates()}, from {long_date(first_day)}.",
  )
}

fn tell_doctor(edit tx: Tx, doctor_id: Str, news: Str) {
  queue(edit tx, Letter {
    to_id: doctor_id,
    subject: "Your weeks on the island have changed",
    text: "{news} If that's a surprise, please get in touch with the practice.",
  })
}

fn queue(edit tx: Tx, letter: Letter) { Letters {}.add(edit tx, letter.to_id, letter) }

// Runs until the server stops. If mail isn't set up, account_mail.stet logs why, and letters wait.
pub fn send_all() {
  mailer = mail_settings.mailer() catch _ { return }
  site_url = mail_settings.site_url() catch _ { return }

  // Even a refusal is tried again, since it may only mean a full mailbox or a spent quota.
  options = jobs.Options { waits: jobs.doubling(1s, 1h), give_up: :not_ever }
  Letters {}.run_calls(database, :one_peer, job => send(mailer, site_url, job), options: options)
}

fn send(mailer: Mailer, site_url: Href, job: jobs.Job<Letter>) {
  member = database.members().get(job.value.to_id) else return

  // They may have left while the letter waited.
  if job.value.is_for_managers and not access.gets_managers_mail(member) { return }
  address = smtp.Address.parse_international(member.name)
    else fail jobs.give_up(error.other("that isn't an email address"))
  link: Href = "{site_url}/weeks"
  message = smtp.Mail {
    sender: smtp.Mailbox { name: "", address: mailer.sender },
    to: [smtp.Mailbox { name: "", address }],
    subject: job.value.subject,
    text: "{job.value.text}\n\n{link}\n",
  }

  jobs.require_sent(mail.try_send_smtp(mailer.relay, job.idempotency_key, message))
}
