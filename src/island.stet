// What islanders see, with no account. Nothing here is told who is asking, or reads a name.
import time { Date }
import server/backend { Now }
import server/store
import ../share/weeks { Week }
import ./island_time { day_at, week_at }
import ./state { Booking, Posting, State, UserName }

// `arrives` is its doctor's first day, while that's still to come.
pub data PublicWeek { key week: Week, has_doctor: Bool, arrives: Date? }

// Every week from this one to the last that's posted, including any between them that aren't.
export query calendar(db: State, now: Now) -> List<PublicWeek> by anyone {
  // A week is shown as having a doctor exactly when one holds it.
  claim succeeds and every shown in result {
    shown.has_doctor == (db.bookings.row(shown.week) is not none)
  }

  // A stand-in is shown as still to arrive exactly until their first day, and anyone else until
  // their Monday.
  claim succeeds and every shown in result {
    match db.bookings.row(shown.week) {
      some(held) => {
        first_day = held.first_day else shown.week.monday()
        shown.arrives == if day_at(now) < first_day { some(first_day) } else { none }
      }
      none => shown.arrives is none
    }
  }

  // It begins with this week and skips none, which the page relies on.
  claim succeeds
    and result.size > 0
    and every i in 0..result.size { Int(result[i].week) == Int(week_at(now)) + i }

  // It ends with the last that's posted, or else with this one.
  claim succeeds and every week: Week {
    if week >= week_at(now) and db.postings.row(week) is not none {
      result.any(shown => shown.week == week)
    }
  }

  claim succeeds
    and result.last() is some(last)
    and (result.size == 1 or db.postings.row(last.week) is not none)

  // So islanders hear of every doctor who is coming.
  claim succeeds and every week: Week {
    if db.is_valid() and week >= week_at(now) and db.bookings.row(week) is not none {
      result.any(shown => shown.week == week and shown.has_doctor)
    }
  }

  today = day_at(now)
  weeks_to_show(db.postings, week_at(now))
    .map(week => public_week(week, db.bookings.get(week), today))
}

fn public_week(week: Week, booking: Booking?, today: Date) -> PublicWeek {
  held = booking else return PublicWeek { week, has_doctor: false, arrives: none }
  first_day = held.first_day else week.monday()
  PublicWeek { week, has_doctor: true, arrives: if first_day > today { first_day } else { none } }
}

fn weeks_to_show(postings: store.Table<Week, Posting>, this_week: Week) -> List<Week> {
  last = last_to_show(postings, this_week)
  var shown = List<Week>()
  for week in this_week..=last {
    invariant shown.size == Int(week) - Int(this_week)
    invariant every i in 0..shown.size { Int(shown[i]) == Int(this_week) + i }

    shown.push(week)
  }

  shown
}

fn last_to_show(postings: store.Table<Week, Posting>, this_week: Week) -> Week {
  claim result == this_week or (result > this_week and postings.row(result) is not none)
  claim every week: Week { week <= result or postings.row(week) is none }

  postings.all().from(this_week).keys().last() else this_week
}

// Nothing calls this. It has the prover show that the calendar is the same whichever doctor holds a
// week from a given day, whatever it's paired with, whether they're a stand-in, and whatever anyone
// is called.
pub fn hides_who(
  edit db: State,
  now: Now,
  week: Week,
  other: Booking,
  id: Text,
  name: UserName,
) -> Bool fails nothing {
  claim result

  held = db.bookings.get(week) else return true
  if (held.first_day else week.monday()) != (other.first_day else week.monday()) { return true }
  before = calendar(db, now) catch _ { return false }
  db.bookings.put(week, other)
  db.set_name(id, name)
  after = calendar(db, now) catch _ { return false }
  before == after
}
