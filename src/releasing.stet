// Freeing a week: a doctor gives it back, or a manager releases it or marks it as missed.
import calls { Seen }
import server/backend { Staff, Tx, User }
import ../share/weeks { Week }
import ./access
import ./history
import ./island_time { week_at }
import ./letters
import ./rota
import ./state { Booking, State, weeks_to_mark }

// What freeing a week does to the other week of its pair.
pub type Effect =
  | nothing
  | releases(Week)  // Its popular week goes too.
  | excuses(Week)   // Its popular week has begun, and so stays.
  | spares(Week)    // Its hard week stays, and can unlock another.

// A held week, as someone saw it when they were warned. If the effect has changed since, the call
// is refused, so nobody loses a popular week without having been told.
pub data Holding { week: Week, doctor_id: Text, effect: Effect }

pub fn holding(week: Week, booking: Booking, this_week: Week) -> Holding {
  effect: Effect = match booking.pairing {
    :supports(popular) => if popular > this_week { :releases(popular) } else { :excuses(popular) }
    :earned_by(hard) => :spares(hard)
    :alone | :excused | :excused_from(_) => :nothing
  }

  Holding { week, doctor_id: booking.doctor_id, effect }
}

fn Holding.weeks_freed(self) -> List<Week> {
  if @effect is :releases(popular) { [@week, popular] } else { [@week] }
}

// Whether a change did all that its warning said, and nothing else to any week. This doesn't call
// `holding`, so a mistake there can't change the promise along with the code.
spec fn came_true(warned: Holding, before: State, after: State) -> Bool {
  as_warned = every week: Week {
    (was, now) = (before.bookings.row(week), after.bookings.row(week))
    was_theirs = was?.doctor_id == warned.doctor_id
    if week == warned.week or warned.effect == :releases(week) {
      was_theirs and now is none
    } else if warned.effect == :excuses(week) {
      was_theirs
        and now == Booking { doctor_id: warned.doctor_id, pairing: :excused_from(warned.week) }
    } else if warned.effect == :spares(week) {
      was_theirs
    } else {
      now == was
    }
  }

  as_warned and if warned.effect is :spares(hard) { rota.is_spare(after, warned.doctor_id, hard) }
}

// Freeing a week doesn't reopen its call for cover.
spec fn keeps_calls(before: State, after: State) -> Bool {
  every week: Week { after.cover_calls.row(week) == before.cover_calls.row(week) }
}

pub spec fn is_up_to_date(warned: Holding, db: State, this_week: Week) -> Bool {
  db.bookings.row(warned.week) is some(held) and warned == holding(warned.week, held, this_week)
}

// Neither the week nor a popular week that it supports may have begun.
pub spec fn can_give_back(warned: Holding, this_week: Week) -> Bool {
  warned.week > this_week and warned.effect is not :excuses(_)
}

// A held hard week, in the eight weeks after it ends.
pub spec fn can_be_missed(db: State, week: Week, this_week: Week) -> Bool {
  db.postings.row(week)?.kind == some(:hard)
    and db.bookings.row(week) is not none
    and 1 <= Int(this_week) - Int(week) <= 8
}

export mutation give_back(user: User, edit db: State, edit tx: Tx, seen: Seen<Holding>) {
  claim succeeds
    == (is_up_to_date(seen.value, old db, week_at(old tx.now))
      and seen.value.doctor_id == user.id
      and can_give_back(seen.value, week_at(old tx.now)))
  claim if succeeds and (old db).is_valid() { came_true(seen.value, old db, db) }
  claim keeps_calls(old db, db)

  (week, this_week) = (seen.value.week, week_at(tx.now))
  booking = access.own_booking(db, user, week)
  if rota.why_kept(week, booking, this_week) is some(reason) { fail calls.invalid(reason) }
  check_warned(seen, holding(week, booking, this_week))
  rota.release(edit db, week, this_week)
  freed = seen.value.weeks_freed()
  history.record(edit db, edit tx, user.id, :gave_back, freed)
  doctor = access.name_and_address(db, tx.members, user, user.id)
  letters.tell_managers_given_back(edit db.outbox, edit tx, doctor, freed)
}

// For a doctor who can't come. Unlike giving back, this works in the week itself.
export mutation release(_: Staff, edit db: State, edit tx: Tx, seen: Seen<Holding>) {
  claim succeeds
    == (is_up_to_date(seen.value, old db, week_at(old tx.now))
      and seen.value.week >= week_at(old tx.now))
  claim if succeeds and (old db).is_valid() { came_true(seen.value, old db, db) }
  claim keeps_calls(old db, db)

  (week, this_week) = (seen.value.week, week_at(tx.now))
  booking = db.bookings.get(week) else fail calls.invalid("Nobody holds {week.dates()} now.")
  if week < this_week {
    fail calls.invalid("{week.dates()} has ended, so it can't be released.")
  }

  check_warned(seen, holding(week, booking, this_week))
  rota.release(edit db, week, this_week)
  freed = seen.value.weeks_freed()
  history.record(edit db, edit tx, booking.doctor_id, :released, freed)
  letters.tell_doctor_released(edit db.outbox, edit tx, booking.doctor_id, freed)
}

// For a doctor who didn't come. Its pair is dealt with as for a release.
export mutation mark_missed(_: Staff, edit db: State, edit tx: Tx, seen: Seen<Holding>) {
  claim succeeds
    == (is_up_to_date(seen.value, old db, week_at(old tx.now))
      and can_be_missed(old db, seen.value.week, week_at(old tx.now)))
  claim if succeeds and (old db).is_valid() { came_true(seen.value, old db, db) }
  claim keeps_calls(old db, db)

  // The week unlocks nothing for anyone, and no popular week still rests on it.
  claim every id: Text {
    if succeeds { not rota.is_spare(db, id, seen.value.week) }
  }

  claim every popular: Week {
    if succeeds and (old db).is_valid() {
      db.bookings.row(popular)?.pairing != some(:earned_by(seen.value.week))
    }
  }

  (week, this_week) = (seen.value.week, week_at(tx.now))
  booking = db.bookings.get(week) else fail calls.invalid("Nobody holds {week.dates()} now.")
  if not rota.is_missable(db, week, this_week) {
    fail calls.invalid(
      "Only a hard week can be marked as missed, in the {weeks_to_mark} weeks after it ends."
    )
  }

  check_warned(seen, holding(week, booking, this_week))
  rota.release(edit db, week, this_week)
  freed = seen.value.weeks_freed()
  history.record(edit db, edit tx, booking.doctor_id, :missed, freed)
  letters.tell_doctor_missed(edit db.outbox, edit tx, booking.doctor_id, week, freed.get(1))
}

fn check_warned(seen: Seen<Holding>, current: Holding) {
  seen.check_unchanged(current, "This booking has changed since you saw it. Please look again.")
}
