// The changes that can be made to who holds which week. Each is given the doctor and the date, and
// access.stet has already decided who may ask. The rules in state.stet would all hold if every
// change were refused, so these claim exactly when one is made.
import calls
import time { Date }
import ../share/time_limits { is_short_notice, is_soon_enough, pairing_limit }
import ../share/unlocking { Idle, IdleWeek, Worth, is_long_enough }
import ../share/weeks { Kind, Week, week_of }
import ./state { Booking, Pairing, State, weeks_to_mark }

pub spec fn is_reservable(db: State, week: Week, kind: Kind, this_week: Week) -> Bool {
  db.postings.row(week)?.kind == some(kind) and db.bookings.row(week) is none and week > this_week
}

// Whether this is a hard week of the doctor's that supports nothing yet, and could. It may be in
// the past.
pub fn is_spare(db: State, doctor_id: Str, week: Week) -> Bool {
  claim result
    == (db.postings.row(week)?.kind == some(:hard)
      and db.bookings.row(week) is some(held)
      and held.doctor_id == doctor_id
      and held.pairing is :alone
      and not (held.first_day is some(day) and day.weekday() is 5..=7)
      and not is_used_up(db, doctor_id, week))

  booking = db.bookings.get(week) else return false
  kind = db.postings.get(week)?.kind

  // Every screen asks this of all of a doctor's weeks, so it doesn't have `worth` read them again.
  kind == some(:hard)
    and booking.doctor_id == doctor_id
    and booking.pairing is :alone
    and Worth {
      kind,
      first_day: booking.first_day,
      used_for: used_for(db, doctor_id, week),
    }.unlocks()
}

// What a week that's theirs, or is free, is worth to this doctor.
pub fn worth(db: State, doctor_id: Str, week: Week) -> Worth {
  Worth {
    kind: db.postings.get(week)?.kind,
    first_day: db.bookings.get(week)?.first_day,
    used_for: used_for(db, doctor_id, week),
  }
}

pub spec fn is_worth(db: State, doctor_id: Str, week: Week, shown: Worth) -> Bool {
  shown.kind == db.postings.row(week)?.kind
    and shown.first_day == db.bookings.row(week)?.first_day
    and (shown.used_for is not none) == is_used_up(db, doctor_id, week)
}

// Whether a popular week of the doctor's stood when this hard week was released, and still does.
pub spec fn is_used_up(db: State, doctor_id: Str, hard: Week) -> Bool {
  any popular: Week { stands_for(db, doctor_id, popular, hard) }
}

spec fn stands_for(db: State, doctor_id: Str, popular: Week, hard: Week) -> Bool {
  db.bookings.row(popular) is some(held)
    and held.doctor_id == doctor_id
    and held.pairing == :excused_from(hard)
}

// The popular week that has used up this hard week for the doctor, if any has.
pub fn used_for(db: State, doctor_id: Str, hard: Week) -> Week? {
  claim (result is not none) == is_used_up(db, doctor_id, hard)
  claim if result is some(popular) { stands_for(db, doctor_id, popular, hard) }
  claim every popular: Week {
    if stands_for(db, doctor_id, popular, hard) { result is some(first) and first <= popular }
  }

  db.paid_for(doctor_id, hard)
    .first_where(popular => db.bookings.get(popular)?.pairing == some(:excused_from(hard)))
}

// All the weeks that a doctor holds or has worked, in order.
pub fn weeks_of(db: State, doctor_id: Str) -> List<Week> {
  claim every week: Week {
    result.has(week) == (db.bookings.row(week)?.doctor_id == doctor_id)
  }

  claim result.strictly_sorted((a, b) => a < b)

  db.bookings.all_with_key(it => it.doctor, doctor_id).keys()
}

pub fn later_weeks(db: State, doctor_id: Str, this_week: Week) -> List<Week> {
  claim every week: Week {
    result.has(week) == (week > this_week and db.bookings.row(week)?.doctor_id == doctor_id)
  }

  weeks_of(db, doctor_id).filter(week => week > this_week)
}

// The doctor's popular weeks that have begun, and whose hard weeks haven't.
pub fn weeks_owed_for(db: State, doctor_id: Str, this_week: Week) -> List<Week> {
  claim every week: Week {
    result.has(week) == is_owed_for(db, doctor_id, week, this_week)
  }

  weeks_of(db, doctor_id).filter(week => is_owed_for(db, doctor_id, week, this_week))
}

fn is_owed_for(db: State, doctor_id: Str, week: Week, this_week: Week) -> Bool {
  db.bookings.get(week) is some(held)
    and held.doctor_id == doctor_id
    and held.pairing is :earned_by(hard)
    and week <= this_week < hard
}

pub fn spare_weeks(db: State, doctor_id: Str) -> List<Week> {
  claim every week: Week { result.has(week) == is_spare(db, doctor_id, week) }
  claim result.strictly_sorted((a, b) => a < b)

  weeks_of(db, doctor_id).filter(week => is_spare(db, doctor_id, week))
}

// The doctor's hard weeks that support a popular one, past or to come.
pub fn spent_weeks(db: State, doctor_id: Str) -> List<Week> {
  claim every week: Week { result.has(week) == is_spent(db, doctor_id, week) }
  claim result.strictly_sorted((a, b) => a < b)

  weeks_of(db, doctor_id).filter(week => is_spent(db, doctor_id, week))
}

pub fn is_spent(db: State, doctor_id: Str, week: Week) -> Bool {
  db.bookings.get(week) is some(held)
    and held.doctor_id == doctor_id
    and held.pairing is :supports(_)
}

// The rest of the doctor's hard weeks, which are neither spare nor spent.
pub fn idle_weeks(db: State, doctor_id: Str, from: Week = 0) -> List<Week> {
  claim every week: Week {
    result.has(week) == (week >= from and is_idle(db, doctor_id, week))
  }

  claim result.strictly_sorted((a, b) => a < b)

  weeks_of(db, doctor_id).filter(week => week >= from and is_idle(db, doctor_id, week))
}

// For one of `idle_weeks`.
pub fn with_reason(db: State, doctor_id: Str, week: Week) -> IdleWeek {
  why = worth(db, doctor_id, week).why_idle() else panic("a hard week is alone, or supports one")
  IdleWeek { week, why }
}

pub fn is_idle(db: State, doctor_id: Str, week: Week) -> Bool {
  db.postings.get(week)?.kind == some(:hard)
    and db.bookings.get(week)?.doctor_id == doctor_id
    and not is_spent(db, doctor_id, week)
    and not is_spare(db, doctor_id, week)
}

pub spec fn is_true_reason(db: State, doctor_id: Str, idle: IdleWeek) -> Bool {
  match idle.why {
    :used_up(popular) => stands_for(db, doctor_id, popular, idle.week)
    :starts_late => not is_used_up(db, doctor_id, idle.week)
      and db.bookings.row(idle.week)?.first_day is some(day)
      and day.weekday() is 5..=7
  }
}

// Returns the week's mark, or says why it can't be reserved.
fn check_reservable(db: State, doctor_id: Str, week: Week, this_week: Week) -> Kind {
  posting = db.postings.get(week) else fail calls.invalid("{week.dates()} is no longer on offer.")
  if db.bookings.get(week) is some(held) {
    if held.doctor_id == doctor_id { fail calls.invalid("You already hold {week.dates()}.") }
    fail calls.invalid("Another doctor has just reserved {week.dates()}.")
  }

  if week <= this_week {
    fail calls.invalid("It's too late to reserve {week.dates()}.")
  }

  posting.kind
}

fn check_spare(db: State, doctor_id: Str, hard: Week) {
  if is_spare(db, doctor_id, hard) { return }
  held = db.bookings.get(hard)
  is_theirs = held?.doctor_id == doctor_id
  if is_theirs and held?.pairing is some(:supports(popular)) {
    fail calls.invalid(
      "{hard.dates()} already supports {popular.dates()}. Choose another hard week."
    )
  }

  // They're told that they've used a week up even if they don't hold it, or it's no longer hard.
  if used_for(db, doctor_id, hard) is some(popular) {
    fail calls.invalid(Idle.used_up(popular).explain(hard))
  }

  if is_theirs and worth(db, doctor_id, hard).why_idle() is some(why) {
    fail calls.invalid(why.explain(hard))
  }

  fail calls.invalid("{hard.dates()} isn't one of your hard weeks.")
}

fn check_soon_enough(hard: Week, popular: Week) {
  if is_soon_enough(hard, popular) { return }
  fail calls.invalid("{hard.dates()} is too late for {popular.dates()}. {pairing_limit}")
}

// Reserves an ordinary week or a hard one.
pub fn reserve(edit db: State, doctor_id: Str, week: Week, this_week: Week) {
  claim succeeds
    == (is_reservable(old db, week, :ordinary, this_week)
      or is_reservable(old db, week, :hard, this_week))
  claim if succeeds { db.bookings.row(week) == Booking { doctor_id } }
  claim db.bookings.differs_only_at(old db.bookings, week)

  if check_reservable(db, doctor_id, week, this_week) is :popular {
    fail calls.invalid("A popular week has to be paired with a hard-to-fill one.")
  }

  fill(edit db, week, Booking { doctor_id })
}

// However a week gets its doctor, that ends its call for cover.
fn fill(edit db: State, week: Week, booking: Booking) {
  db.bookings.put(week, booking)
  db.cover_calls.remove(week)
}

pub fn reserve_popular(edit db: State, doctor_id: Str, popular: Week, hard: Week, this_week: Week) {
  claim succeeds
    == (is_reservable(old db, popular, :popular, this_week)
      and is_spare(old db, doctor_id, hard)
      and is_soon_enough(hard, popular))
  claim if succeeds {
    db.bookings.row(popular) == Booking { doctor_id, pairing: :earned_by(hard) }
  }

  claim every other: Week {
    other == popular or other == hard or db.bookings.row(other) == (old db).bookings.row(other)
  }

  if check_reservable(db, doctor_id, popular, this_week) is not :popular {
    fail calls.invalid("Only a popular week is paired with a hard one.")
  }

  check_spare(db, doctor_id, hard)
  check_soon_enough(hard, popular)
  pair(edit db, doctor_id, popular, hard)
}

// Pairs a popular week with another hard week, so that the first one can be given back.
pub fn change_hard_week(
  edit db: State,
  doctor_id: Str,
  popular: Week,
  hard: Week,
  this_week: Week,
) {
  claim if succeeds {
    db.bookings.row(popular) == Booking { doctor_id, pairing: :earned_by(hard) }
  }

  claim succeeds
    == (is_spare(old db, doctor_id, hard)
      and is_soon_enough(hard, popular)
      and (old db).bookings.row(popular) is some(held)
      and held.doctor_id == doctor_id
      and held.pairing is :earned_by(present)
      and present > this_week)
  claim every week: Week {
    db.bookings.row(week)?.doctor_id == (old db).bookings.row(week)?.doctor_id
  }

  booking = db.bookings.get(popular) else fail not_paired(popular)
  if booking.doctor_id != doctor_id { fail not_paired(popular) }
  :earned_by(former) = booking.pairing else fail not_paired(popular)
  if former <= this_week {
    fail calls.invalid("{former.dates()} has begun, so this pair is settled.")
  }

  check_spare(db, doctor_id, hard)
  check_soon_enough(hard, popular)
  set_pairing(edit db, former, :alone)
  pair(edit db, doctor_id, popular, hard)
}

fn not_paired(week: Week) -> calls.CallError {
  calls.invalid("{week.dates()} isn't one of your paired popular weeks.")
}

fn pair(edit db: State, doctor_id: Str, popular: Week, hard: Week) {
  fill(edit db, popular, Booking { doctor_id, pairing: :earned_by(hard) })
  set_pairing(edit db, hard, :supports(popular))
}

// A posted week with no doctor, which is this week or one of the next two.
pub spec fn needs_cover(db: State, week: Week, this_week: Week) -> Bool {
  db.postings.row(week) is not none
    and db.bookings.row(week) is none
    and Int(week) - Int(this_week) is 0 | 1 | 2
}

pub spec fn can_start_on(day: Date, week: Week, today: Date) -> Bool {
  week_of(day) == week and day >= today
}

pub fn check_needs_cover(db: State, week: Week, this_week: Week) {
  if not db.postings.has(week) { fail calls.invalid("{week.dates()} is no longer on offer.") }
  if db.bookings.has(week) { fail calls.invalid("{week.dates()} already has a doctor.") }
  if not is_short_notice(week, this_week) {
    fail calls.invalid("A stand-in is only for this week, or one of the next two.")
  }
}

// Gives a week of any kind to a stand-in, with no pair.
pub fn stand_in(
  edit db: State,
  doctor_id: Str,
  week: Week,
  first_day: Date,
  this_week: Week,
  today: Date,
) {
  claim succeeds == (needs_cover(old db, week, this_week) and can_start_on(first_day, week, today))
  claim if succeeds { db.bookings.row(week) == Booking { doctor_id, first_day } }
  claim db.bookings.differs_only_at(old db.bookings, week)

  check_needs_cover(db, week, this_week)
  check_can_start(first_day, week, today)
  fill(edit db, week, Booking { doctor_id, first_day })
}

fn check_can_start(first_day: Date, week: Week, today: Date) {
  if week_of(first_day) == week and first_day >= today { return }
  fail calls.invalid("The first day has to be a day of {week.dates()} that hasn't passed.")
}

// A hard week that supports a popular one has to go on starting by Thursday.
pub spec fn can_change_day(db: State, week: Week, day: Date, today: Date) -> Bool {
  db.bookings.row(week) is some(held)
    and held.first_day is some(former)
    and day != former
    and can_start_on(day, week, today)
    and not (held.pairing is :supports(_) and day.weekday() is 5..=7)
}

// Returns the booking of a week that a stand-in holds, and its first day.
pub fn stand_in_of(db: State, week: Week) -> (Booking, Date) {
  booking = db.bookings.get(week) else fail calls.invalid("Nobody holds {week.dates()} now.")
  first_day = booking.first_day
    else fail calls.invalid("{week.dates()} was reserved in the usual way, so it has no first day.")
  (booking, first_day)
}

pub fn change_first_day(edit db: State, week: Week, first_day: Date, today: Date) {
  claim succeeds == can_change_day(old db, week, first_day, today)
  claim if succeeds {
    (old db).bookings.row(week) is some(held)
      and db.bookings.row(week) == Booking { ..held, first_day }
  }

  claim db.bookings.differs_only_at(old db.bookings, week)

  (booking, former) = stand_in_of(db, week)
  check_can_start(first_day, week, today)
  if first_day == former { fail calls.invalid("That's already the first day.") }
  if booking.pairing is :supports(popular) and not is_long_enough(first_day) {
    fail calls.invalid(
      "{week.dates()} supports {popular.dates()}, so its first day can't be after Thursday."
    )
  }

  db.bookings.put(week, Booking { ..booking, first_day })
}

// Returns why its doctor can't give this week back, or none if they can.
pub fn why_kept(week: Week, booking: Booking, this_week: Week) -> Text? {
  claim (result is none)
    == (week > this_week and not (booking.pairing is :supports(earned) and earned <= this_week))

  if week <= this_week {
    return "This week has begun, so it can't be given back. If you can't work it, call the practice."
  }

  if booking.pairing is :supports(popular) and popular <= this_week {
    return "You owe this week for {popular.dates()}. Pair that with another hard week first, or ask the practice manager."
  }

  none
}

// Whether a manager can mark this week as missed.
pub fn is_missable(db: State, week: Week, this_week: Week) -> Bool {
  week < this_week
    and Int(this_week) - Int(week) <= weeks_to_mark
    and db.postings.get(week)?.kind == some(:hard)
    and db.bookings.has(week)
}

// Frees a week. A hard week takes its popular week with it, unless that has begun.
pub fn release(edit db: State, week: Week, this_week: Week) {
  spec pairing = (old db).bookings.row(week)?.pairing
  claim db.bookings.row(week) is none
  claim every other: Week {
    if other != week {
      is_released = pairing == some(:supports(other)) and other > this_week
      db.bookings.row(other)?.doctor_id
        == if is_released { none } else { (old db).bookings.row(other)?.doctor_id }
    }
  }

  // A popular week that's freed uses nothing up.
  claim if (old db).is_valid()
      and (old db).bookings.row(week) is some(held)
      and held.pairing is :earned_by(hard) {
    not is_used_up(db, held.doctor_id, hard)
  }

  booking = db.bookings.get(week) else return
  db.bookings.remove(week)
  match booking.pairing {
    :supports(popular) if popular > this_week => db.bookings.remove(popular)
    :supports(popular) => set_pairing(edit db, popular, :excused_from(week))
    :earned_by(hard) => set_pairing(edit db, hard, :alone)
    :alone | :excused | :excused_from(_) => {}
  }
}

// Frees all of a doctor's weeks after this one, and no others.
pub fn release_later_weeks(edit db: State, doctor_id: Str, this_week: Week) {
  claim if (old db).is_valid() { db.is_valid() }
  claim every week: Week {
    holder = (old db).bookings.row(week)?.doctor_id
    if (old db).is_valid() {
      db.bookings.row(week)?.doctor_id
        == if week > this_week and holder == doctor_id { none } else { holder }
    }
  }

  claim every week: Week {
    (was, now) = ((old db).bookings.row(week)?.pairing, db.bookings.row(week)?.pairing)
    if (old db).is_valid() {
      (now is some(:excused_from(_)) and was != now)
        == is_owed_for(old db, doctor_id, week, this_week)
    }
  }

  later = later_weeks(db, doctor_id, this_week)
  for done, week in later {
    invariant if (old db).is_valid() { db.is_valid() }
    invariant every i in 0..done { db.bookings.row(later[i]) is none }
    invariant every other: Week {
      holder = db.bookings.row(other)?.doctor_id
      if (old db).is_valid() {
        holder == (old db).bookings.row(other)?.doctor_id or (holder is none and later.has(other))
      }
    }

    // `State.rules` needs to know that a week is only excused as its hard week goes.
    invariant every other: Week {
      (was, now) = ((old db).bookings.row(other)?.pairing, db.bookings.row(other)?.pairing)
      if (old db).is_valid() and now is not none and now != was {
        now == some(:alone)
          or (was is some(:earned_by(hard))
            and now == some(:excused_from(hard))
            and db.bookings.row(hard) is none)
      }
    }

    // A week that's owed for can only be excused.
    invariant every other: Week {
      (was, now) = ((old db).bookings.row(other)?.pairing, db.bookings.row(other)?.pairing)
      if (old db).is_valid() and is_owed_for(old db, doctor_id, other, this_week) {
        now == was or now is some(:excused_from(_))
      }
    }

    release(edit db, week, this_week)
  }
}

fn set_pairing(edit db: State, week: Week, pairing: Pairing) {
  _ = db.bookings.update(week, booking => { booking.pairing = pairing })
}
