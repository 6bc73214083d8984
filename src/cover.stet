// Finding a stand-in at short notice, and changing their first day.
import calls { Seen }
import time { Date }
import server/backend { Staff, Tx, User }
import ../share/weeks { Kind, Week }
import ./access
import ./history
import ./island_time { day_at, week_at }
import ./letters { DayChange }
import ./posting { marking_of }
import ./reserving { Offer, check_offer, check_told, is_as_posted }
import ./rota
import ./state { Booking, Call, database, State }

// `label` has their name and address. `used_for` is the popular week for which they've used up the
// week that's to be filled. The form makes a Worth of it, with the mark that it shows itself.
pub data Candidate { id: Text, label: Text, used_for: Week? }

// A stand-in's week, as a manager saw it.
pub data Arrival { week: Week, doctor_id: Text, first_day: Date }

// The doctors who could be booked, by name.
export query candidates(staff: Staff, week: Week) -> List<Candidate> {
  (db, accounts) = (database.state(), database.members())
  accounts.list().items
    .filter(member => access.may_stand_in(member))
    .map(member => Candidate {
      id: member.id,
      label: access.name_and_address(db, accounts, User.of_staff(staff), member.id),
      used_for: rota.used_for(db, member.id, week),
    })
    .sorted_by(candidate => candidate.label.lower_ascii())
}

// For a doctor who has agreed by phone. `is_used_up` is whether the manager was told that they've
// used this week up.
export mutation book(
  _: Staff,
  edit db: State,
  edit tx: Tx,
  seen: Seen<Offer>,
  doctor_id: Text,
  first_day: Date,
  is_used_up: Bool = false,
) {
  claim succeeds
    == ((old tx).members.get(doctor_id) is some(doctor)
      and access.may_stand_in(doctor)
      and is_as_posted(old db, seen.value)
      and is_used_up == rota.is_used_up(old db, doctor_id, seen.value.week)
      and rota.needs_cover(old db, seen.value.week, week_at(old tx.now))
      and rota.can_start_on(first_day, seen.value.week, day_at(old tx.now)))
  claim if succeeds {
    db.bookings.row(seen.value.week) == Booking { doctor_id, first_day }
  }

  claim db.bookings.differs_only_at(old db.bookings, seen.value.week)

  if not (tx.members.get(doctor_id) is some(member) and access.may_stand_in(member)) {
    fail calls.invalid("Choose a doctor who has joined, and isn't disabled.")
  }

  week = seen.value.week
  check_offer(db, seen)
  check_told(db, doctor_id, week, is_used_up)
  rota.stand_in(edit db, doctor_id, week, first_day, week_at(tx.now), day_at(tx.now))
  history.record(edit db, edit tx, doctor_id, :booked, [week], first_day: first_day)
  letters.tell_doctor_booked(edit db.outbox, edit tx, doctor_id, week, first_day)
}

// The manager is warned about a popular week, so this takes the mark that they saw.
export mutation call(_: Staff, edit db: State, edit tx: Tx, week: Week, seen: Seen<Kind>) {
  claim succeeds
    == (rota.needs_cover(old db, week, week_at(old tx.now))
      and (old db).postings.row(week)?.kind == some(seen.value)
      and (old db).cover_calls.row(week) is none)
  claim if succeeds { db.has_open_call(week, week_at(old tx.now)) }
  claim db.cover_calls.differs_only_at(old db.cover_calls, week)

  rota.check_needs_cover(db, week, week_at(tx.now))
  seen.check_unchanged(marking_of(db, week).kind)
  if db.cover_calls.has(week) {
    fail calls.invalid("There's already a call for cover for {week.dates()}.")
  }

  opened = Call { id: tx.new_id() }
  db.cover_calls.insert(week, opened)
  doctor_ids = access.doctors_to_call(db, tx.members, week)
  letters.tell_doctors_of_call(edit db.outbox, edit tx, doctor_ids, week, opened)
}

export mutation cancel(_: Staff, edit db: State, edit tx: Tx, week: Week) {
  claim succeeds == (old db).has_open_call(week, week_at(old tx.now))
  claim if succeeds { db.cover_calls.row(week) is none }
  claim db.cover_calls.differs_only_at(old db.cover_calls, week)

  check_called(db, week, week_at(tx.now))
  db.cover_calls.remove(week)
}

export mutation answer(
  user: User,
  edit db: State,
  edit tx: Tx,
  seen: Seen<Offer>,
  first_day: Date,
) {
  claim succeeds
    == (access.may_reserve(old tx, user)
      and (old db).cover_calls.row(seen.value.week) is not none
      and not (old db).has_held(user.id, seen.value.week)
      and is_as_posted(old db, seen.value)
      and rota.needs_cover(old db, seen.value.week, week_at(old tx.now))
      and rota.can_start_on(first_day, seen.value.week, day_at(old tx.now)))
  claim if succeeds {
    db.bookings.row(seen.value.week) == Booking { doctor_id: user.id, first_day }
  }

  claim db.bookings.differs_only_at(old db.bookings, seen.value.week)

  (week, this_week) = (seen.value.week, week_at(tx.now))
  access.check_is_doctor(tx, user)
  rota.check_needs_cover(db, week, this_week)
  access.check_may_answer(db, user, week)
  check_called(db, week, this_week)
  check_offer(db, seen)
  rota.stand_in(edit db, user.id, week, first_day, this_week, day_at(tx.now))
  history.record(edit db, edit tx, user.id, :answered, [week], first_day: first_day)
  doctor = access.name_and_address(db, tx.members, user, user.id)
  letters.tell_managers_answered(edit db.outbox, edit tx, doctor, week, first_day)
}

// For a stand-in who is delayed, or can come sooner.
export mutation change_first_day(
  _: Staff,
  edit db: State,
  edit tx: Tx,
  seen: Seen<Arrival>,
  first_day: Date,
) {
  spec was = (old db).bookings.row(seen.value.week)
  claim succeeds
    == (was?.doctor_id == seen.value.doctor_id
      and was?.first_day == seen.value.first_day
      and rota.can_change_day(old db, seen.value.week, first_day, day_at(old tx.now)))

  // The stand-in keeps the week and its pair, and no other week changes.
  claim if succeeds {
    was is some(held) and db.bookings.row(seen.value.week) == Booking { ..held, first_day }
  }

  claim db.bookings.differs_only_at(old db.bookings, seen.value.week)

  week = seen.value.week
  (booking, former) = rota.stand_in_of(db, week)
  seen.check_unchanged(Arrival { week, doctor_id: booking.doctor_id, first_day: former })
  change = DayChange { week, former, first_day, worth: rota.worth(db, booking.doctor_id, week) }
  rota.change_first_day(edit db, week, first_day, day_at(tx.now))
  history.record(
    edit db,
    edit tx,
    booking.doctor_id,
    :changed_day(former),
    [week],
    first_day: first_day,
  )
  letters.tell_doctor_day_changed(edit db.outbox, edit tx, booking.doctor_id, change)
}

fn check_called(db: State, week: Week, this_week: Week) {
  if db.has_open_call(week, this_week) { return }
  fail calls.invalid("There's no call for cover for {week.dates()} now.")
}
