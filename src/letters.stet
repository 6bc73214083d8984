// Mail for those whom someone else's change affects. Managers hear when a week is given back or a
// call is answered. A doctor hears of a call for cover, and when they're booked, given another
// first day, released or marked as having missed a week. A letter is queued in the change that
// causes it.
import error
import json { Json }
import smtp
import time { Date }
import server/backend { Tx }
import server/jobs
import server/mail
import ../share/weeks { Week, long_date }
import ./access
import ./history { listed }
import ./island_time { week_at }
import ./mail_settings { Mailer }
import ./state { Call, database, State }

// A letter with a `call_id` is only sent while that call for cover is open.
data Letter {
  to_id: Text,
  subject: Text,
  text: Text,
  is_for_managers: Bool = false,
  call_id: Text? = none,
}

Letter is Json { is_saved = true }

data Letters {}

Letters is jobs.Queue {
  name = "letters"
  Value = Letter
}

pub fn tell_managers_given_back(edit tx: Tx, doctor: Str, weeks: [Week]) {
  tell_managers(
    edit tx,
    "No doctor for {listed(weeks)}",
    "{doctor} has given back {listed(weeks)}. Other doctors can now step in.",
  )
}

pub fn tell_managers_answered(edit tx: Tx, doctor: Str, week: Week, first_day: Date) {
  tell_managers(
    edit tx,
    "A stand-in for {week.dates()}",
    "{doctor} has answered the call, and will stand in for {week.dates()}, from {long_date(first_day)}.",
  )
}

fn tell_managers(edit tx: Tx, subject: Str, text: Str) {
  for member in tx.members.list().items {
    if not access.gets_managers_mail(member) { continue }
    queue(edit tx, Letter { to_id: member.id, subject, text, is_for_managers: true })
  }
}

// This leaves out the week's note, which could name someone.
pub fn tell_doctors_of_call(db: State, edit tx: Tx, week: Week, call: Call) {
  for member in tx.members.list().items {
    if not access.may_stand_in(member) or db.has_held(member.id, week) { continue }
    queue(edit tx, Letter {
      to_id: member.id,
      subject: "Can you cover {week.dates()}?",
      text: "The island needs a stand-in for {week.dates()}. The first doctor to answer gets the week.",
      call_id: call.id,
    })
  }
}

pub fn tell_doctor_released(edit tx: Tx, doctor_id: Str, weeks: [Week]) {
  tell_doctor(edit tx, doctor_id, "The practice manager has released you from {listed(weeks)}.")
}

pub fn tell_doctor_missed(edit tx: Tx, doctor_id: Str, hard: Week, also_lost: Week?) {
  var news: Text = "The practice manager has marked {hard.dates()} as missed."
  if also_lost is some(popular) {
    news.add(" You've lost your popular week, {popular.dates()}, as well.")
  }

  tell_doctor(edit tx, doctor_id, news)
}

pub fn tell_doctor_booked(edit tx: Tx, doctor_id: Str, week: Week, first_day: Date) {
  tell_doctor(
    edit tx,
    doctor_id,
    "The practice manager has booked you as the stand-in for {week.dates()}, from {long_date(first_day)}.",
  )
}

pub fn tell_doctor_day_changed(
  edit tx: Tx,
  doctor_id: Str,
  week: Week,
  former: Date,
  first_day: Date,
) {
  tell_doctor(
    edit tx,
    doctor_id,
    "The practice manager has changed your first day for {week.dates()}. It's now {long_date(first_day)}, instead of {long_date(former)}.",
  )
}

fn tell_doctor(edit tx: Tx, doctor_id: Str, news: Str) {
  queue(edit tx, Letter {
    to_id: doctor_id,
    subject: "Your weeks on the island have changed",
    text: "{news} If that's a surprise, please get in touch with the practice.",
  })
}

fn queue(edit tx: Tx, letter: Letter) { Letters {}.add(edit tx, letter.to_id, letter) }

// Runs until the server stops. If mail isn't set up, account_mail.stet logs why, and letters wait.
pub fn send_all() {
  mailer = mail_settings.mailer() catch _ { return }
  site_url = mail_settings.site_url() catch _ { return }

  // Even a refusal is tried again, since it may only mean a full mailbox or a spent quota.
  options = jobs.Options { waits: jobs.doubling(1s, 1h), give_up: :not_ever }
  Letters {}.run_calls(database, :one_peer, job => send(mailer, site_url, job), options: options)
}

fn send(mailer: Mailer, site_url: Href, job: jobs.Job<Letter>) {
  member = database.members().get(job.value.to_id) else return

  // They may have left while the letter waited.
  if job.value.is_for_managers and not access.gets_managers_mail(member) { return }
  if job.value.call_id is some(id) and not (access.may_stand_in(member) and is_open(id)) { return }
  address = smtp.Address.parse_international(member.name)
    else fail jobs.give_up(error.other("that isn't an email address"))
  link: Href = "{site_url}/weeks"
  message = smtp.Mail {
    sender: smtp.Mailbox { name: "", address: mailer.sender },
    to: [smtp.Mailbox { name: "", address }],
    subject: job.value.subject,
    text: "{job.value.text}\n\n{link}\n",
  }

  jobs.require_sent(mail.try_send_smtp(mailer.relay, job.idempotency_key, message))
}

fn is_open(call_id: Str) -> Bool {
  this_week = week_at(Clock.now())
  database.state().cover_calls.all().from(this_week).values().any(call => call.id == call_id)
}
