// The posted weeks, as doctors and managers see them.
import calls
import time { Date }
import server/backend { Now, User }
import server/members { Members }
import server/store
import ../share/time_limits { is_short_notice, is_soon_enough }
import ../share/unlocking { IdleWeek, Worth, is_long_enough }
import ../share/weeks { Kind, Week, week_of }
import ./access
import ./island_time { day_at, week_at }
import ./releasing { Holding }
import ./reserving { HardChoice, Offer, can_move, can_pair_with, can_reserve_alone, is_as_posted }
import ./rota
import ./state { Booking, database, Posting, State, WeekNote }

// Where the person who is looking stands with a week. Only a doctor finds a popular week `locked`
// or `unlocked`. One that's `unstaffed` began with no doctor.
pub type Standing = open | locked | unlocked | unstaffed | mine | taken

pub data ListedWeek {
  key week: Week,
  kind: Kind,
  note: WeekNote,
  standing: Standing,
  doctor: Text?,
  first_day: Date?,  // if a stand-in holds it
  has_call: Bool,    // for cover, which this person can answer or cancel
}

// `spare` has this doctor's hard weeks that support nothing yet, and `spent` those that do. `idle`
// has the rest, until they end. `missable` has the weeks that this manager could mark as missed.
pub data Board {
  is_manager: Bool,
  spare: List<Week>,
  spent: List<Week>,
  idle: List<IdleWeek>,
  missable: List<ListedWeek>,
  weeks: List<ListedWeek>,
}

// `why_kept` is why its doctor can't give it back, if they can't. `movable` is the popular week of
// its pair, if that can still be given another hard week. `releasable` is the popular week that it
// supports, unless that has ended.
pub data HeldWeek {
  holding: Holding,
  why_kept: Text?,
  movable: Week?,
  releasable: Week?,
  worth_to_holder: Worth,
  has_ended: Bool,
  is_missable: Bool,
}

// `hard_options` are for the `movable` week if there is one, and otherwise for this one. If it's
// locked, all the `spare` weeks are too late for it. `holder` has the name and address of its
// doctor, and like `is_holder_disabled` is for managers. `first_days` is empty unless this person
// could give the week a stand-in. `other_days` are those to which they could change its stand-in's
// first day.
pub data WeekDetails {
  is_manager: Bool,
  listed: ListedWeek,
  worth_to_viewer: Worth,
  held: HeldWeek?,
  holder: Text?,
  is_holder_disabled: Bool,
  hard_options: List<HardChoice>,
  spare: List<Week>,
  first_days: List<Date>,
  other_days: List<Date>,
}

// Whether a week is shown as reserving it would turn out. It's `unlocked` if a hard week that the
// doctor already holds would get it, and `locked` if they'd have to reserve one too.
spec fn is_shown_truly(db: State, user: User, shown: ListedWeek, this_week: Week) -> Bool {
  holder = db.bookings.row(shown.week)?.doctor_id
  is_free_popular = rota.is_reservable(db, shown.week, :popular, this_week)
  has_earned_it = any week: Week {
    can_pair_with(db, user.id, shown.week, HardChoice { week, is_new: false, note: "" }, this_week)
  }

  is_doctor = not access.is_manager(user)
  is_called =
    db.cover_calls.row(shown.week) is not none and Int(shown.week) - Int(this_week) is 0 | 1 | 2
  is_as_posted(db, Offer { week: shown.week, kind: shown.kind, note: shown.note })
    and (shown.doctor is none) == (holder is none)
    and shown.first_day == db.bookings.row(shown.week)?.first_day
    and shown.has_call == (is_called and not (is_doctor and db.has_held(user.id, shown.week)))
    and match shown.standing {
      :open => can_reserve_alone(db, shown.week, this_week) or (is_free_popular and not is_doctor)
      :unlocked => is_doctor and is_free_popular and has_earned_it
      :locked => is_doctor and is_free_popular and not has_earned_it
      :unstaffed => holder is none and shown.week <= this_week
      :mine => holder == user.id
      :taken => holder is not none and holder != user.id
    }
}

// Whether a held week has a warning that would be accepted, and just the buttons that would work.
spec fn offers_what_works(db: State, shown: HeldWeek, this_week: Week) -> Bool {
  Holding { week, doctor_id, effect } = shown.holding
  popular = if effect is :releases(earned) | :excuses(earned) { earned } else { week }
  releasing.is_up_to_date(shown.holding, db, this_week)
    and (shown.why_kept is none) == releasing.can_give_back(shown.holding, this_week)
    and rota.is_worth(db, doctor_id, week, shown.worth_to_holder)
    and shown.releasable == match effect {
      :releases(earned) | :excuses(earned) if earned >= this_week => some(earned)
      else => none
    }
    and shown.has_ended == (week < this_week)
    and shown.is_missable == releasing.can_be_missed(db, week, this_week)
    and if db.is_valid() {
      shown.movable
        == if can_move(db, doctor_id, popular, this_week) { some(popular) } else { none }
    }
}

// Whether the hard weeks on offer are exactly those that would be accepted, each with its note.
spec fn offers_what_pairs(
  db: State,
  user: User,
  popular: Week,
  options: [HardChoice],
  this_week: Week,
) -> Bool {
  are_accepted = every option in options {
    can_pair_with(db, user.id, popular, option, this_week)
      and db.postings.row(option.week)?.note == option.note
  }

  are_all_there = every hard: HardChoice {
    if can_pair_with(db, user.id, popular, hard, this_week) {
      options.any(option => option.week == hard.week and option.is_new == hard.is_new)
    }
  }

  are_accepted and are_all_there
}

// This week and those that follow it, in order.
export query upcoming(user: User, db: State, now: Now) -> Board {
  claim succeeds and every shown in result.weeks { is_shown_truly(db, user, shown, week_at(now)) }
  claim succeeds and every week: Week {
    result.weeks.any(shown => shown.week == week)
      == (week >= week_at(now) and db.postings.row(week) is not none)
  }

  claim succeeds
    and every i in 1..result.weeks.size { result.weeks[i - 1].week < result.weeks[i].week }
  claim succeeds and every week: Week { result.spare.has(week) == rota.is_spare(db, user.id, week) }
  claim succeeds and every week: Week { result.spent.has(week) == rota.is_spent(db, user.id, week) }
  claim succeeds and every week: Week {
    result.idle.any(it => it.week == week)
      == (week >= week_at(now) and rota.is_idle(db, user.id, week))
  }

  claim succeeds and every idle in result.idle { rota.is_true_reason(db, user.id, idle) }
  claim succeeds
    and every shown in result.missable { is_shown_truly(db, user, shown, week_at(now)) }
  claim succeeds and every week: Week {
    result.missable.any(shown => shown.week == week)
      == (access.is_manager(user) and releasing.can_be_missed(db, week, week_at(now)))
  }

  (this_week, spare) = (week_at(now), rota.spare_weeks(db, user.id))
  weeks = posted_from(db.postings, this_week)
    .map(((week, posting)) => listed(db, user, week, posting, this_week, spare))

  is_manager = access.is_manager(user)
  missable = if is_manager { missable_weeks(db, user, this_week) } else { [] }
  idle = rota.idle_weeks(db, user.id).filter(it => it.week >= this_week)
  Board { is_manager, spare, spent: rota.spent_weeks(db, user.id), idle, missable, weeks }
}

fn missable_weeks(db: State, user: User, this_week: Week) -> List<ListedWeek> {
  claim every shown in result { is_shown_truly(db, user, shown, this_week) }
  claim every week: Week {
    result.any(shown => shown.week == week) == releasing.can_be_missed(db, week, this_week)
  }

  db.postings.all()
    .to_list()
    .filter(((week, _)) => rota.is_missable(db, week, this_week))
    .map(((week, posting)) => listed(db, user, week, posting, this_week, spare: []))
}

// This isn't given the bookings, so privacy.stet's proof can tell that it doesn't depend on them.
fn posted_from(postings: store.Table<Week, Posting>, first: Week) -> List<(Week, Posting)> {
  postings.all().from(first).to_list()
}

// The week that has this day. A query that takes `db` can't read the accounts.
export query details(user: User, now: Now, day: Date) -> WeekDetails {
  details_in(database.state(), database.members(), user, now, day)
}

pub fn details_in(db: State, accounts: Members, user: User, now: Now, day: Date) -> WeekDetails {
  claim succeeds == (week_of(day) is some(week) and db.postings.row(week) is not none)
  claim if succeeds {
    result.listed.week == week_of(day) and is_shown_truly(db, user, result.listed, week_at(now))
  }

  claim if succeeds {
    rota.is_worth(db, user.id, result.listed.week, result.worth_to_viewer)
  }

  claim if succeeds {
    popular = result.held?.movable else result.listed.week
    offers_what_pairs(db, user, popular, result.hard_options, week_at(now))
  }

  claim every week: Week {
    if succeeds { result.spare.has(week) == rota.is_spare(db, user.id, week) }
  }

  // The first days on offer are exactly those that would be accepted.
  claim every first_day: Date {
    if succeeds {
      result.first_days.has(first_day)
        == ((access.is_manager(user) or result.listed.has_call)
          and rota.needs_cover(db, result.listed.week, week_at(now))
          and rota.can_start_on(first_day, result.listed.week, day_at(now)))
    }
  }

  claim every first_day: Date {
    if succeeds {
      result.other_days.has(first_day)
        == (access.is_manager(user)
          and rota.can_change_day(db, result.listed.week, first_day, day_at(now)))
    }
  }

  // A held week's doctor and the managers get what they need to free it, and nobody else does.
  claim if succeeds {
    holder = db.bookings.row(result.listed.week)?.doctor_id
    match result.held {
      some(shown) => shown.holding.week == result.listed.week
        and (holder == user.id or access.is_manager(user))
        and offers_what_works(db, shown, week_at(now))
      none => holder is none or (holder != user.id and not access.is_manager(user))
    }
  }

  not_posted = calls.not_found("That week isn't on offer.")
  wanted = week_of(day) else fail not_posted
  posting = db.postings.get(wanted) else fail not_posted
  (this_week, spare) = (week_at(now), rota.spare_weeks(db, user.id))
  held_week =
    access.visible_booking(db, user, wanted).map(booking => held(db, wanted, booking, this_week))
  WeekDetails {
    is_manager: access.is_manager(user),
    listed: listed(db, user, wanted, posting, this_week, spare),
    worth_to_viewer: rota.worth(db, user.id, wanted),
    held: held_week,
    holder: holder_for_manager(db, accounts, user, wanted),
    is_holder_disabled: is_holder_disabled(db, accounts, user, wanted),
    hard_options: hard_options(db, user, held_week?.movable else wanted, this_week),
    spare,
    first_days: if can_cover(db, user, wanted, this_week) {
      days_left(wanted, day_at(now))
    } else {
      []
    },
    other_days: if access.is_manager(user) { other_days(db, wanted, day_at(now)) } else { [] },
  }
}

fn can_cover(db: State, user: User, week: Week, this_week: Week) -> Bool {
  is_short_notice(week, this_week)
    and not db.bookings.has(week)
    and (access.is_manager(user) or access.sees_call(db, user, week, this_week))
}

fn days_left(week: Week, today: Date) -> List<Date> {
  claim every day: Date { result.has(day) == rota.can_start_on(day, week, today) }

  week.monday().through(week.sunday()).filter(day => day >= today)
}

fn other_days(db: State, week: Week, today: Date) -> List<Date> {
  claim every day: Date { result.has(day) == rota.can_change_day(db, week, day, today) }

  booking = db.bookings.get(week) else return []
  former = booking.first_day else return []
  days_left(week, today)
    .filter(day => day != former and (booking.pairing is not :supports(_) or is_long_enough(day)))
}

fn holder_for_manager(db: State, accounts: Members, user: User, week: Week) -> Text? {
  if not access.is_manager(user) { return none }
  db.bookings.get(week)
    .map(booking => access.name_and_address(db, accounts, user, booking.doctor_id))
}

fn is_holder_disabled(db: State, accounts: Members, user: User, week: Week) -> Bool {
  access.is_manager(user)
    and db.bookings.get(week) is some(booking)
    and accounts.get(booking.doctor_id)?.disabled == true
}

fn held(db: State, week: Week, booking: Booking, this_week: Week) -> HeldWeek {
  HeldWeek {
    holding: releasing.holding(week, booking, this_week),
    why_kept: rota.why_kept(week, booking, this_week),
    movable: match booking.pairing {
      :supports(popular) if week > this_week => popular
      :earned_by(hard) if hard > this_week => week
      else => none
    },
    releasable: match booking.pairing {
      :supports(popular) if popular >= this_week => popular
      else => none
    },
    worth_to_holder: rota.worth(db, booking.doctor_id, week),
    has_ended: week < this_week,
    is_missable: rota.is_missable(db, week, this_week),
  }
}

// The hard weeks with which this doctor could pair that popular one.
fn hard_options(db: State, user: User, popular: Week, this_week: Week) -> List<HardChoice> {
  claim offers_what_pairs(db, user, popular, result, this_week)

  // privacy.stet's proof can follow a `map` over the bookings, but not a `filter_map`.
  db.postings.all()
    .to_list()
    .map(((week, posting)) => hard_option(db, user, popular, week, posting, this_week))
    .filter_map(option => option)
}

fn hard_option(
  db: State,
  user: User,
  popular: Week,
  week: Week,
  posting: Posting,
  this_week: Week,
) -> HardChoice? {
  if not is_soon_enough(week, popular) or rota.used_for(db, user.id, week) is not none {
    return none
  }

  is_new = posting.kind is :hard and week > this_week and not db.bookings.has(week)
  if not is_new and not rota.is_spare(db, user.id, week) { return none }
  HardChoice { week, is_new, note: posting.note }
}

fn listed(
  db: State,
  user: User,
  week: Week,
  posting: Posting,
  this_week: Week,
  spare: [Week],
) -> ListedWeek {
  holder = db.bookings.get(week)?.doctor_id
  standing: Standing = match holder {
    some(id) => if id == user.id { :mine } else { :taken }
    none if week <= this_week => :unstaffed
    none if posting.kind is not :popular or access.is_manager(user) => :open
    none => if spare.any(hard => is_soon_enough(hard, week)) { :unlocked } else { :locked }
  }

  doctor = holder.map(id => access.name_of(db, user, id))
  ListedWeek {
    week,
    kind: posting.kind,
    note: posting.note,
    standing,
    doctor,
    first_day: db.bookings.get(week)?.first_day,
    has_call: access.sees_call(db, user, week, this_week),
  }
}
