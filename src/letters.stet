// The words of each letter, and who it's for. Managers hear when a week is given back or a call is
// answered. A doctor hears of a call for cover, and when they're booked, given another first day,
// released or marked as having missed a week. outbox.stet keeps a letter until it's sent.
import time { Date }
import server/backend { Tx }
import ../share/unlocking { Worth }
import ../share/weeks { Week, long_date }
import ./access
import ./history { listed }
import ./outbox { Letter, Outbox }
import ./state { Call }

// A stand-in's week, from one first day to another. `worth` is what it was worth to them before.
pub data DayChange { week: Week, former: Date, first_day: Date, worth: Worth }

pub fn tell_managers_given_back(edit outbox: Outbox, edit tx: Tx, doctor: Str, weeks: [Week]) {
  tell_managers(
    edit outbox,
    edit tx,
    "No doctor for {listed(weeks)}",
    "{doctor} has given back {listed(weeks)}. Other doctors can now step in.",
  )
}

pub fn tell_managers_answered(
  edit outbox: Outbox,
  edit tx: Tx,
  doctor: Str,
  week: Week,
  first_day: Date,
) {
  tell_managers(
    edit outbox,
    edit tx,
    "A stand-in for {week.dates()}",
    "{doctor} has answered the call, and will stand in for {week.dates()}, from {long_date(first_day)}.",
  )
}

fn tell_managers(edit outbox: Outbox, edit tx: Tx, subject: Str, text: Str) {
  for member in tx.members.list().items {
    if not access.gets_managers_mail(member) { continue }
    outbox.add(edit tx, Letter { to_id: member.id, subject, text, is_for_managers: true })
  }
}

// This leaves out the week's note, which could name someone.
pub fn tell_doctors_of_call(
  edit outbox: Outbox,
  edit tx: Tx,
  doctor_ids: [Text],
  week: Week,
  call: Call,
) {
  for to_id in doctor_ids {
    outbox.add(edit tx, Letter {
      to_id,
      subject: "Can you cover {week.dates()}?",
      text: "The island needs a stand-in for {week.dates()}. The first doctor to answer gets the week.",
      call_id: call.id,
    })
  }
}

pub fn tell_doctor_released(edit outbox: Outbox, edit tx: Tx, doctor_id: Str, weeks: [Week]) {
  tell_doctor(
    edit outbox,
    edit tx,
    doctor_id,
    "The practice manager has released you from {listed(weeks)}.",
  )
}

pub fn tell_doctor_missed(
  edit outbox: Outbox,
  edit tx: Tx,
  doctor_id: Str,
  hard: Week,
  also_lost: Week?,
) {
  var news: Text = "The practice manager has marked {hard.dates()} as missed."
  if also_lost is some(popular) {
    news.add(" You've lost your popular week, {popular.dates()}, as well.")
  }

  tell_doctor(edit outbox, edit tx, doctor_id, news)
}

pub fn tell_doctor_booked(
  edit outbox: Outbox,
  edit tx: Tx,
  doctor_id: Str,
  week: Week,
  first_day: Date,
) {
  tell_doctor(
    edit outbox,
    edit tx,
    doctor_id,
    "The practice manager has booked you as the stand-in for {week.dates()}, from {long_date(first_day)}.",
  )
}

pub fn tell_doctor_day_changed(
  edit outbox: Outbox,
  edit tx: Tx,
  doctor_id: Str,
  change: DayChange,
) {
  DayChange { week, former, first_day, worth } = change
  news = match (worth.unlocks(), worth.starting(first_day).unlocks()) {
    (true, false) => " The week no longer unlocks a popular one, since that's after Thursday."
    (false, true) => " The week now unlocks a popular one."
    else => ""
  }

  tell_doctor(
    edit outbox,
    edit tx,
    doctor_id,
    "The practice manager has changed your first day for {week.dates()}. It's now {long_date(first_day)}, instead of {long_date(former)}.{news}",
  )
}

fn tell_doctor(edit outbox: Outbox, edit tx: Tx, doctor_id: Str, news: Str) {
  outbox.add(edit tx, Letter {
    to_id: doctor_id,
    subject: "Your weeks on the island have changed",
    text: "{news} If that's a surprise, please get in touch with the practice.",
  })
}
