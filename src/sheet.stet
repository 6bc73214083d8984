// One week's sheet: the week as the calendar lists it, and what the person can do about it.
import calls
import time { Date }
import server/backend { Now, User }
import server/members { Members }
import ../share/time_limits { is_short_notice, is_soon_enough }
import ../share/unlocking { Worth, is_long_enough }
import ../share/weeks { Week, week_of }
import ./access
import ./board { ListedWeek }
import ./cover { Arrival }
import ./island_time { day_at, week_at }
import ./releasing { Holding }
import ./reserving { HardChoice, can_move, can_pair_with }
import ./rota
import ./state { Booking, database, Posting, State }

pub data WeekDetails { listed: ListedWeek, choices: Choices }

pub type Choices = doctor(DoctorsChoices) | manager(ManagersChoices)

pub type DoctorsChoices = free(cover: CoverChoice?, reserving: Reserving) | own(OwnBooking) | taken
pub type ManagersChoices = free(cover: CoverChoice?) | held(ManagedBooking)

// Only someone who could give the week a stand-in gets this.
pub data CoverChoice { first_days: List<Date> }

// How a doctor can have a free week in the usual way.
pub type Reserving =
  | too_late
  | alone(Worth)
  | paired(PairChoice, too_late_to_unlock: List<Week>)  // If it's locked, that's their spare weeks.

// A popular week, and the hard weeks with which this doctor could pair it.
pub data PairChoice { popular: Week, hard_options: List<HardChoice> }

// What a week's own doctor and the managers are both told. `worth` is to that doctor.
pub data HeldWeek { holding: Holding, worth: Worth, has_ended: Bool }

pub data OwnBooking {
  held: HeldWeek,
  why_kept: Text?,        // if it can't be given back
  new_pair: PairChoice?,  // if its pair can still be changed
}

pub data ManagedBooking {
  held: HeldWeek,
  name_and_address: Text,
  is_missable: Bool,
  day_choice: DayChoice?,  // for a stand-in, until the week ends
}

pub data DayChoice { arrival: Arrival, other_first_days: List<Date>, limit: ThursdayLimit? }

// A hard week that supports a popular one has to start by Thursday. The rest is for the advice on
// getting a later day.
pub data ThursdayLimit { popular: Week, can_release_popular: Bool, is_doctor_disabled: Bool }

// The week that has this day. A query that takes `db` can't read the accounts.
export query details(user: User, now: Now, day: Date) -> WeekDetails {
  details_in(database.state(), database.members(), user, now, day)
}

pub fn details_in(db: State, accounts: Members, user: User, now: Now, day: Date) -> WeekDetails {
  claim succeeds == (week_of(day) is some(week) and db.postings.row(week) is not none)
  claim if succeeds {
    result.listed.week == week_of(day)
      and board.is_shown_truly(db, user, result.listed, week_at(now))
  }

  claim if succeeds {
    match result.choices {
      :doctor(choices) =>
        not access.is_manager(user) and suits_doctor(db, user, result.listed, choices, now)
      :manager(choices) =>
        access.is_manager(user) and suits_manager(db, result.listed.week, choices, now)
    }
  }

  not_posted = calls.not_found("That week isn't on offer.")
  wanted = week_of(day) else fail not_posted
  posting = db.postings.get(wanted) else fail not_posted
  (this_week, spare) = (week_at(now), rota.spare_weeks(db, user.id))
  listed = board.listed(db, user, wanted, posting, this_week, spare)
  choices: Choices = if access.is_manager(user) {
    :manager(managers_choices(db, accounts, user, wanted, this_week, now))
  } else {
    :doctor(doctors_choices(db, user, listed, spare, this_week, now))
  }

  WeekDetails { listed, choices }
}

// ## For either

fn cover_choice(week: Week, today: Date) -> CoverChoice {
  CoverChoice { first_days: days_left(week, today) }
}

fn days_left(week: Week, today: Date) -> List<Date> {
  claim every day: Date { result.has(day) == rota.can_start_on(day, week, today) }

  week.monday().through(week.sunday()).filter(day => day >= today)
}

fn held_week(db: State, week: Week, booking: Booking, this_week: Week) -> HeldWeek {
  HeldWeek {
    holding: releasing.holding(week, booking, this_week),
    worth: rota.worth(db, booking.doctor_id, week),
    has_ended: week < this_week,
  }
}

// ## For a doctor

fn doctors_choices(
  db: State,
  user: User,
  listed: ListedWeek,
  spare: [Week],
  this_week: Week,
  now: Now,
) -> DoctorsChoices {
  week = listed.week
  if access.visible_booking(db, user, week) is some(booking) {
    return :own(own_booking(db, user, week, booking, this_week))
  }

  reserving: Reserving = match listed.standing {
    :mine => never
    :taken => return :taken
    :unstaffed => :too_late
    :open => :alone(rota.worth(db, user.id, week))
    :unlocked => :paired(pair_choice(db, user, week, this_week), [])
    :locked => :paired(pair_choice(db, user, week, this_week), spare)
  }

  :free(if listed.has_call { cover_choice(week, day_at(now)) } else { none }, reserving)
}

fn own_booking(db: State, user: User, week: Week, booking: Booking, this_week: Week) -> OwnBooking {
  OwnBooking {
    held: held_week(db, week, booking, this_week),
    why_kept: rota.why_kept(week, booking, this_week),
    new_pair: match booking.pairing {
      :supports(popular) if week > this_week => pair_choice(db, user, popular, this_week)
      :earned_by(hard) if hard > this_week => pair_choice(db, user, week, this_week)
      else => none
    },
  }
}

fn pair_choice(db: State, user: User, popular: Week, this_week: Week) -> PairChoice {
  PairChoice { popular, hard_options: hard_options(db, user, popular, this_week) }
}

fn hard_options(db: State, user: User, popular: Week, this_week: Week) -> List<HardChoice> {
  claim offers_what_pairs(db, user, popular, result, this_week)

  // privacy.stet's proof can follow a `map` over the bookings, but not a `filter_map`.
  db.postings.all()
    .to_list()
    .map(((week, posting)) => hard_option(db, user, popular, week, posting, this_week))
    .filter_map(option => option)
}

fn hard_option(
  db: State,
  user: User,
  popular: Week,
  week: Week,
  posting: Posting,
  this_week: Week,
) -> HardChoice? {
  if not is_soon_enough(week, popular) or rota.used_for(db, user.id, week) is not none {
    return none
  }

  is_new = posting.kind is :hard and week > this_week and not db.bookings.has(week)
  if not is_new and not rota.is_spare(db, user.id, week) { return none }
  HardChoice { week, is_new, note: posting.note }
}

// ## For a manager

fn managers_choices(
  db: State,
  accounts: Members,
  user: User,
  week: Week,
  this_week: Week,
  now: Now,
) -> ManagersChoices {
  booking = access.visible_booking(db, user, week) else return :free(
    if is_short_notice(week, this_week) { cover_choice(week, day_at(now)) } else { none }
  )

  :held(ManagedBooking {
    held: held_week(db, week, booking, this_week),
    name_and_address: access.name_and_address(db, accounts, user, booking.doctor_id),
    is_missable: rota.is_missable(db, week, this_week),
    day_choice: day_choice(accounts, week, booking, this_week, day_at(now)),
  })
}

fn day_choice(
  accounts: Members,
  week: Week,
  booking: Booking,
  this_week: Week,
  today: Date,
) -> DayChoice? {
  former = try booking.first_day
  if week < this_week { return none }
  limit: ThursdayLimit? = match booking.pairing {
    :supports(popular) => ThursdayLimit {
      popular,
      can_release_popular: popular >= this_week,
      is_doctor_disabled: accounts.get(booking.doctor_id)?.disabled == true,
    }
    else => none
  }

  DayChoice {
    arrival: Arrival { week, doctor_id: booking.doctor_id, first_day: former },
    other_first_days: days_left(week, today)
      .filter(day => day != former and (limit is none or is_long_enough(day))),
    limit,
  }
}

// ## What the claims mean
// A sheet offers just what would be accepted.

spec fn suits_doctor(
  db: State,
  user: User,
  listed: ListedWeek,
  choices: DoctorsChoices,
  now: Now,
) -> Bool {
  (week, holder) = (listed.week, db.bookings.row(listed.week)?.doctor_id)
  match choices {
    :free(cover, reserving) => holder is none
      and offers_what_covers(db, week, cover, may_cover: listed.has_call, now)
      and offers_what_reserves(db, user, listed, reserving, week_at(now))
    :own(own) => holder == user.id and offers_what_works(db, user, week, own, week_at(now))
    :taken => holder is not none and holder != user.id
  }
}

spec fn suits_manager(db: State, week: Week, choices: ManagersChoices, now: Now) -> Bool {
  match choices {
    :free(cover) =>
      db.bookings.row(week) is none and offers_what_covers(db, week, cover, may_cover: true, now)
    :held(managed) => is_held_so(db, week, managed.held, week_at(now))
      and managed.is_missable == releasing.can_be_missed(db, week, week_at(now))
      and offers_what_changes_day(db, managed.held.holding, managed.day_choice, now)
  }
}

// Whether a held week has a warning that would be accepted, and its true worth.
spec fn is_held_so(db: State, week: Week, shown: HeldWeek, this_week: Week) -> Bool {
  shown.holding.week == week
    and releasing.is_up_to_date(shown.holding, db, this_week)
    and rota.is_worth(db, shown.holding.doctor_id, week, shown.worth)
    and shown.has_ended == (week < this_week)
}

spec fn offers_what_covers(
  db: State,
  week: Week,
  cover: CoverChoice?,
  may_cover: Bool,
  now: Now,
) -> Bool {
  (cover is not none) == (may_cover and rota.needs_cover(db, week, week_at(now)))
    and every day: Date {
      if cover is some(shown) {
        shown.first_days.has(day) == rota.can_start_on(day, week, day_at(now))
      }
    }
}

spec fn offers_what_reserves(
  db: State,
  user: User,
  listed: ListedWeek,
  reserving: Reserving,
  this_week: Week,
) -> Bool {
  match reserving {
    :too_late => listed.standing is :unstaffed
    :alone(worth) => listed.standing is :open and rota.is_worth(db, user.id, listed.week, worth)
    :paired(choice, too_late) => listed.standing is :locked | :unlocked
      and choice.popular == listed.week
      and offers_what_pairs(db, user, listed.week, choice.hard_options, this_week)
      and every hard: Week {
        too_late.has(hard) == (listed.standing is :locked and rota.is_spare(db, user.id, hard))
      }
  }
}

// Whether a doctor's own week has just the buttons that would work.
spec fn offers_what_works(
  db: State,
  user: User,
  week: Week,
  own: OwnBooking,
  this_week: Week,
) -> Bool {
  popular = if own.held.holding.effect is :releases(earned) | :excuses(earned) {
    earned
  } else {
    week
  }

  is_held_so(db, week, own.held, this_week)
    and (own.why_kept is none) == releasing.can_give_back(own.held.holding, this_week)
    and (if own.new_pair is some(choice) {
      offers_what_pairs(db, user, choice.popular, choice.hard_options, this_week)
    })
    and if db.is_valid() {
      own.new_pair?.popular
        == if can_move(db, user.id, popular, this_week) { some(popular) } else { none }
    }
}

// Whether the hard weeks on offer are exactly those that would be accepted, each with its note.
spec fn offers_what_pairs(
  db: State,
  user: User,
  popular: Week,
  options: [HardChoice],
  this_week: Week,
) -> Bool {
  are_accepted = every option in options {
    can_pair_with(db, user.id, popular, option, this_week)
      and db.postings.row(option.week)?.note == option.note
  }

  are_all_there = every hard: HardChoice {
    if can_pair_with(db, user.id, popular, hard, this_week) {
      options.any(option => option.week == hard.week and option.is_new == hard.is_new)
    }
  }

  are_accepted and are_all_there
}

spec fn offers_what_changes_day(db: State, held: Holding, choice: DayChoice?, now: Now) -> Bool {
  are_exact = every day: Date {
    (choice is some(shown) and shown.other_first_days.has(day))
      == rota.can_change_day(db, held.week, day, day_at(now))
  }

  shown = choice else return are_exact
  are_exact and match held.effect {
    :releases(popular) | :excuses(popular) => shown.limit is some(limit)
      and limit.popular == popular
      and limit.can_release_popular == (popular >= week_at(now))
    else => shown.limit is none
  }
}
