// Mail for those whom someone else's change affects. Managers hear when a week is given back or a
// call is answered. A doctor hears of a call for cover, and when they're booked, given another
// first day, released or marked as having missed a week. A letter is queued in the change that
// causes it.
import error
import json { Json }
import smtp
import time { Date }
import server/backend { Tx }
import server/jobs
import server/mail
import server/rules
import server/store
import ../share/weeks { Week, long_date }
import ./access
import ./history { listed }
import ./island_time { date_and_time_at, week_at }
import ./mail_settings { Mailer }
import ./state { Call, database, State }

// A letter with a `call_id` is only sent while that call for cover is open. `changed_at` is set
// when it's queued, and so is only missing from one that an earlier version left.
data Letter {
  to_id: Text,
  subject: Text,
  text: Text,
  is_for_managers: Bool = false,
  call_id: Text? = none,
  changed_at: Moment? = none,
}

Letter is Json { is_saved = true }

data Letters {}

Letters is jobs.Queue {
  name = "letters"
  Value = Letter
}

// Jobs run in any order, so only a person's oldest letter is a job, and the rest wait here. They
// have names and addresses in them, so no other module can read them.
pub type Outbox {
  waiting: store.Table<(Text, Int), Letter> = store.Table(),  // by who it's to, and its number
  next_number: Int = 0,
}

pub Outbox is store.Tables

pub fn Outbox.new() -> Outbox { Outbox {} }

pub fn tell_managers_given_back(edit outbox: Outbox, edit tx: Tx, doctor: Str, weeks: [Week]) {
  tell_managers(
    edit outbox,
    edit tx,
    "No doctor for {listed(weeks)}",
    "{doctor} has given back {listed(weeks)}. Other doctors can now step in.",
  )
}

pub fn tell_managers_answered(
  edit outbox: Outbox,
  edit tx: Tx,
  doctor: Str,
  week: Week,
  first_day: Date,
) {
  tell_managers(
    edit outbox,
    edit tx,
    "A stand-in for {week.dates()}",
    "{doctor} has answered the call, and will stand in for {week.dates()}, from {long_date(first_day)}.",
  )
}

fn tell_managers(edit outbox: Outbox, edit tx: Tx, subject: Str, text: Str) {
  for member in tx.members.list().items {
    if not access.gets_managers_mail(member) { continue }
    queue(edit outbox, edit tx, Letter { to_id: member.id, subject, text, is_for_managers: true })
  }
}

// This leaves out the week's note, which could name someone.
pub fn tell_doctors_of_call(edit db: State, edit tx: Tx, week: Week, call: Call) {
  for member in tx.members.list().items {
    if not access.may_stand_in(member) or db.has_held(member.id, week) { continue }
    queue(edit db.outbox, edit tx, Letter {
      to_id: member.id,
      subject: "Can you cover {week.dates()}?",
      text: "The island needs a stand-in for {week.dates()}. The first doctor to answer gets the week.",
      call_id: call.id,
    })
  }
}

pub fn tell_doctor_released(edit outbox: Outbox, edit tx: Tx, doctor_id: Str, weeks: [Week]) {
  tell_doctor(
    edit outbox,
    edit tx,
    doctor_id,
    "The practice manager has released you from {listed(weeks)}.",
  )
}

pub fn tell_doctor_missed(
  edit outbox: Outbox,
  edit tx: Tx,
  doctor_id: Str,
  hard: Week,
  also_lost: Week?,
) {
  var news: Text = "The practice manager has marked {hard.dates()} as missed."
  if also_lost is some(popular) {
    news.add(" You've lost your popular week, {popular.dates()}, as well.")
  }

  tell_doctor(edit outbox, edit tx, doctor_id, news)
}

pub fn tell_doctor_booked(
  edit outbox: Outbox,
  edit tx: Tx,
  doctor_id: Str,
  week: Week,
  first_day: Date,
) {
  tell_doctor(
    edit outbox,
    edit tx,
    doctor_id,
    "The practice manager has booked you as the stand-in for {week.dates()}, from {long_date(first_day)}.",
  )
}

pub fn tell_doctor_day_changed(
  edit outbox: Outbox,
  edit tx: Tx,
  doctor_id: Str,
  week: Week,
  former: Date,
  first_day: Date,
  was_spare: Bool,
  is_spare: Bool,
) {
  unlocking = match (was_spare, is_spare) {
    (true, false) => " The week no longer unlocks a popular one, since that's after Thursday."
    (false, true) => " The week now unlocks a popular one."
    else => ""
  }

  tell_doctor(
    edit outbox,
    edit tx,
    doctor_id,
    "The practice manager has changed your first day for {week.dates()}. It's now {long_date(first_day)}, instead of {long_date(former)}.{unlocking}",
  )
}

fn tell_doctor(edit outbox: Outbox, edit tx: Tx, doctor_id: Str, news: Str) {
  queue(edit outbox, edit tx, Letter {
    to_id: doctor_id,
    subject: "Your weeks on the island have changed",
    text: "{news} If that's a surprise, please get in touch with the practice.",
  })
}

fn queue(edit outbox: Outbox, edit tx: Tx, letter: Letter) {
  dated = Letter { ..letter, changed_at: letter.changed_at else tx.now }
  outbox.waiting.put((letter.to_id, outbox.next_number), dated)
  outbox.next_number += 1
  start_next(edit outbox, edit tx, letter.to_id)
}

// Makes a job of this person's oldest letter, unless they still have one.
fn start_next(edit outbox: Outbox, edit tx: Tx, to_id: Str) {
  if Letters {}.count_for(tx, to_id) > 0 { return }
  [(key, oldest)] = outbox.waiting.all().under(to_id).limit(1).to_list() else return
  outbox.waiting.remove(key)
  Letters {}.add(edit tx, to_id, oldest)
}

// An earlier version made a job of every letter at once. This puts any that it left in order.
pub fn line_up_old_letters() {
  database.change(rules.no_caller(), (db, tx) => {
    for member in tx.members.list().items {
      if Letters {}.count_for(tx, member.id) < 2 { continue }
      var left = List<jobs.Job<Letter>>()

      // allow(mass-assignment): a job's letter was written by this server.
      while Letters {}.first_for(tx, member.id) is some(job) {
        Letters {}.cancel(edit tx, job)
        left.push(job)
      }

      for job in left.sorted_by(it => it.added_at) {
        queue(edit db.outbox, edit tx, Letter { ..job.value, changed_at: job.added_at })
      }
    }
  })
}

// Runs until the server stops. If mail isn't set up, account_mail.stet logs why, and letters wait.
pub fn send_all() {
  mailer = mail_settings.mailer() catch _ { return }
  site_url = mail_settings.site_url() catch _ { return }

  // Even a refusal is tried again, since it may only mean a full mailbox or a spent quota.
  options = jobs.Options { waits: jobs.doubling(1s, 1h), give_up: :not_ever }

  // allow(mass-assignment): a job's letter was written by this server.
  Letters {}.run(
    database,
    :one_peer,
    job => send(mailer, site_url, job),
    (db, tx, sent, _) => start_next(edit db.outbox, edit tx, sent.to_id),
    options: options,
  )
}

fn send(mailer: Mailer, site_url: Href, job: jobs.Job<Letter>) {
  member = database.members().get(job.value.to_id) else return

  // They may have left while the letter waited.
  if job.value.is_for_managers and not access.gets_managers_mail(member) { return }
  if job.value.call_id is some(id) and not (access.may_stand_in(member) and is_call_open(id)) {
    return
  }

  address = smtp.Address.parse_international(member.name)
    else fail jobs.give_up(error.other("that isn't an email address"))
  link: Href = "{site_url}/weeks"

  // Mail can be overtaken after it leaves, so both its text and its Date give the change's time.
  changed_at = job.value.changed_at else job.added_at
  stamp: Text = "This change was made on {date_and_time_at(changed_at)}."
  message = smtp.Mail {
    sender: smtp.Mailbox { name: "", address: mailer.sender },
    to: [smtp.Mailbox { name: "", address }],
    subject: job.value.subject,
    text: "{job.value.text}\n\n{stamp}\n\n{link}\n",
  }

  jobs.require_sent(
    mail.try_send_smtp(mailer.relay, job.idempotency_key, message, date: changed_at)
  )
}

fn is_call_open(call_id: Str) -> Bool {
  this_week = week_at(Clock.now())
  database.state().cover_calls.all().from(this_week).values().any(call => call.id == call_id)
}
