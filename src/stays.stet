// A doctor's own weeks.
import time { Date }
import server/backend { Now, User }
import ../share/unlocking { IdleWeek }
import ../share/weeks { Kind, Week }
import ./access
import ./island_time { week_at }
import ./rota
import ./state { State }

// The names are those of the doctors in the weeks before and after, if they're someone else. Only a
// stand-in has a `first_day`. `next_starts` is the next week's, unless that's its Monday.
pub data Stay {
  key week: Week,
  kind: Kind,
  note: Text,
  first_day: Date?,
  follows: Text?,
  hands_over_to: Text?,
  next_starts: Date?,
  paired_with: Week?,
}

// A hard week, with the popular one that it supports, if any.
pub data Pair { key hard: Week, popular: Week? }

// `pairs` leaves out those whose two weeks have both ended, but `idle` has even a week that has.
pub data Stays {
  this_week: Week,
  pairs: List<Pair>,
  idle: List<IdleWeek>,
  coming: List<Stay>,
  worked: List<Stay>,
  cottage_notes: Text?,
}

export query mine(user: User, db: State, now: Now) -> Stays {
  // A doctor is shown all of their own weeks, and nobody else's.
  claim succeeds and every week: Week {
    is_theirs = db.bookings.row(week)?.doctor_id == user.id
    result.coming.any(it => it.week == week) == (is_theirs and week >= week_at(now))
      and result.worked.any(it => it.week == week) == (is_theirs and week < week_at(now))
  }

  // They're told of each hard week that unlocks nothing, and only offered a choice that they have.
  claim succeeds and every week: Week {
    result.idle.any(it => it.week == week)
      == (db.bookings.row(week)?.doctor_id == user.id
        and db.postings.row(week)?.kind == some(:hard)
        and not rota.is_spare(db, user.id, week)
        and not rota.is_spent(db, user.id, week))
  }

  claim succeeds and every idle in result.idle { rota.is_true_reason(db, user.id, idle) }
  claim succeeds and every pair in result.pairs {
    (pair.popular is none) == rota.is_spare(db, user.id, pair.hard)
  }

  claim succeeds
    and (result.cottage_notes is none) == (result.coming.is_empty() and not access.is_manager(user))

  this_week = week_at(now)
  stays = rota.weeks_of(db, user.id).map(week => stay(db, user, week))
  prove every week: Week {
    stays.any(it => it.week == week) == (db.bookings.row(week)?.doctor_id == user.id)
  }

  idle = rota.idle_weeks(db, user.id)
  pairs = stays
    .filter(it => it.kind is :hard and not idle.has(it.week))
    .map(it => Pair { hard: it.week, popular: it.paired_with })

  Stays {
    this_week,
    pairs: pairs.filter(
      pair => pair.hard >= this_week or (pair.popular else this_week) >= this_week
    ),
    idle: idle.map(week => rota.with_reason(db, user.id, week)),
    coming: stays.filter(it => it.week >= this_week),
    worked: stays.filter(it => it.week < this_week),
    cottage_notes: access.cottage_notes(db, user, this_week),
  }
}

fn stay(db: State, user: User, week: Week) -> Stay {
  posting = db.postings.get(week) else panic("a held week stays posted")
  Stay {
    week,
    kind: posting.kind,
    note: posting.note,
    first_day: db.bookings.get(week)?.first_day,
    follows: colleague(db, user, Week.of(Int(week) - 1)),
    hands_over_to: colleague(db, user, Week.of(Int(week) + 1)),
    next_starts: late_start(db, Week.of(Int(week) + 1)),
    paired_with: db.bookings.get(week)?.partner(),
  }
}

fn late_start(db: State, week: Week?) -> Date? {
  wanted = try week
  first_day = try db.bookings.get(wanted)?.first_day
  if first_day == wanted.monday() { none } else { first_day }
}

fn colleague(db: State, user: User, week: Week?) -> Text? {
  booking = try db.bookings.get(try week)
  if booking.doctor_id == user.id { none } else { access.name_of(db, user, booking.doctor_id) }
}
