// What a doctor does to get a week.
import calls { Seen }
import server/backend { Tx, User }
import ../share/time_limits { is_soon_enough }
import ../share/weeks { Kind, Week }
import ./access
import ./history
import ./island_time { week_at }
import ./rota
import ./state { Booking, State }

// A week as the doctor saw it. If the manager has since changed it, they're asked to look again.
pub data Offer { week: Week, kind: Kind, note: Text }

// The hard week to pair a popular one with. If it `is_new`, it's reserved in the same step. The
// page has to say so, or one that's out of date could reserve a week that has been given back.
// `note` is as the doctor saw it, and only has to be up to date if the week is new.
pub data HardChoice { key week: Week, is_new: Bool, note: Text }

// The next four say when a doctor's call is accepted. board.stet claims that the calendar shows
// the same.
pub spec fn is_as_posted(db: State, offer: Offer) -> Bool {
  db.postings.row(offer.week) is some(posting)
    and posting.kind == offer.kind
    and posting.note == offer.note
}

pub spec fn can_reserve_alone(db: State, week: Week, this_week: Week) -> Bool {
  rota.is_reservable(db, week, :ordinary, this_week)
    or rota.is_reservable(db, week, :hard, this_week)
}

pub spec fn can_pair_with(
  db: State,
  doctor_id: Str,
  popular: Week,
  hard: HardChoice,
  this_week: Week,
) -> Bool {
  is_soon_enough(hard.week, popular)
    and if hard.is_new {
      rota.is_reservable(db, hard.week, :hard, this_week)
        and not rota.is_used_up(db, doctor_id, hard.week)
        and is_as_posted(db, Offer { week: hard.week, kind: :hard, note: hard.note })
    } else {
      rota.is_spare(db, doctor_id, hard.week)
    }
}

pub spec fn can_move(db: State, doctor_id: Str, popular: Week, this_week: Week) -> Bool {
  db.bookings.row(popular) is some(held)
    and held.doctor_id == doctor_id
    and held.pairing is :earned_by(present)
    and present > this_week
}

spec fn holds_pair(db: State, doctor_id: Str, popular: Week, hard: Week) -> Bool {
  db.bookings.row(popular) == Booking { doctor_id, pairing: :earned_by(hard) }
    and db.bookings.row(hard)?.doctor_id == doctor_id
    and db.bookings.row(hard)?.pairing == some(:supports(popular))
}

// `is_used_up` is whether the doctor was told that they've used this week up.
export mutation reserve(
  user: User,
  edit db: State,
  edit tx: Tx,
  seen: Seen<Offer>,
  is_used_up: Bool = false,
) {
  claim succeeds
    == (access.may_reserve(old tx, user)
      and is_as_posted(old db, seen.value)
      and is_used_up == rota.is_used_up(old db, user.id, seen.value.week)
      and can_reserve_alone(old db, seen.value.week, week_at(old tx.now)))
  claim if succeeds {
    db.bookings.row(seen.value.week) == Booking { doctor_id: user.id }
  }

  claim db.bookings.differs_only_at(old db.bookings, seen.value.week)

  access.check_is_doctor(tx, user)
  check_offer(db, seen)
  check_told(db, user.id, seen.value.week, is_used_up)
  rota.reserve(edit db, user.id, seen.value.week, week_at(tx.now))
  history.record(edit db, edit tx, user.id, :reserved, [seen.value.week])
}

// If either week can't be had, neither is reserved.
export mutation reserve_popular(
  user: User,
  edit db: State,
  edit tx: Tx,
  seen: Seen<Offer>,
  hard: HardChoice,
) {
  claim succeeds
    == (access.may_reserve(old tx, user)
      and is_as_posted(old db, seen.value)
      and rota.is_reservable(old db, seen.value.week, :popular, week_at(old tx.now))
      and can_pair_with(old db, user.id, seen.value.week, hard, week_at(old tx.now)))
  claim if succeeds { holds_pair(db, user.id, seen.value.week, hard.week) }
  claim every other: Week {
    if other != seen.value.week and other != hard.week {
      db.bookings.row(other) == (old db).bookings.row(other)
    }
  }

  access.check_is_doctor(tx, user)
  check_offer(db, seen)
  this_week = week_at(tx.now)
  if hard.is_new { reserve_hard(edit db, user.id, hard, this_week) }
  rota.reserve_popular(edit db, user.id, seen.value.week, hard.week, this_week)
  gained: List<Week> = if hard.is_new { [seen.value.week, hard.week] } else { [seen.value.week] }
  history.record(edit db, edit tx, user.id, :reserved, gained)
}

export mutation change_hard_week(
  user: User,
  edit db: State,
  edit tx: Tx,
  popular: Week,
  hard: HardChoice,
) {
  claim succeeds
    == (access.may_reserve(old tx, user)
      and can_move(old db, user.id, popular, week_at(old tx.now))
      and can_pair_with(old db, user.id, popular, hard, week_at(old tx.now)))
  claim if succeeds { holds_pair(db, user.id, popular, hard.week) }

  // The doctor keeps the former hard week, and gains no week but the one that they chose.
  claim every other: Week {
    if other != hard.week {
      db.bookings.row(other)?.doctor_id == (old db).bookings.row(other)?.doctor_id
    }
  }

  access.check_is_doctor(tx, user)
  this_week = week_at(tx.now)
  if hard.is_new {
    reserve_hard(edit db, user.id, hard, this_week)
    history.record(edit db, edit tx, user.id, :reserved, [hard.week])
  }

  rota.change_hard_week(edit db, user.id, popular, hard.week, this_week)
  history.record(edit db, edit tx, user.id, :paired, [popular, hard.week])
}

fn reserve_hard(edit db: State, doctor_id: Str, hard: HardChoice, this_week: Week) {
  rota.reserve(edit db, doctor_id, hard.week, this_week)
  if db.postings.get(hard.week)?.note != hard.note {
    fail calls.invalid("{hard.week.dates()} has changed since you saw it. Please look again.")
  }
}

pub fn check_told(db: State, doctor_id: Str, week: Week, is_used_up: Bool) {
  if is_used_up == (rota.used_for(db, doctor_id, week) is not none) { return }
  fail calls.invalid("What {week.dates()} unlocks has changed since you saw it. Please look again.")
}

pub fn check_offer(db: State, seen: Seen<Offer>) {
  week = seen.value.week
  posting = db.postings.get(week) else fail calls.invalid("{week.dates()} is no longer on offer.")
  seen.check_unchanged(Offer { week, kind: posting.kind, note: posting.note })
}
