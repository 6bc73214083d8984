// What islanders see, with no account. Nothing here is told who is asking, or reads a name.
import server/backend { Now }
import server/store
import ../share/weeks { Week }
import ./island_time { week_at }
import ./state { Booking, Posting, State, UserName }

pub data PublicWeek { key week: Week, has_doctor: Bool }

// Every week from this one to the last that's posted, including any between them that aren't.
export query calendar(db: State, now: Now) -> List<PublicWeek> by anyone {
  // A week is shown as having a doctor exactly when one holds it.
  claim succeeds and every shown in result {
    shown.has_doctor == (db.bookings.row(shown.week) is not none)
  }

  // It begins with this week and skips none, which the page relies on.
  claim succeeds
    and result.size > 0
    and every i in 0..result.size { Int(result[i].week) == Int(week_at(now)) + i }

  // It ends with the last that's posted, or else with this one.
  claim succeeds and every week: Week {
    if week >= week_at(now) and db.postings.row(week) is not none {
      result.any(shown => shown.week == week)
    }
  }

  claim succeeds
    and result.last() is some(last)
    and (result.size == 1 or db.postings.row(last.week) is not none)

  // So islanders hear of every doctor who is coming.
  claim succeeds and every week: Week {
    if db.is_valid() and week >= week_at(now) and db.bookings.row(week) is not none {
      result.has(PublicWeek { week, has_doctor: true })
    }
  }

  weeks_to_show(db.postings, week_at(now))
    .map(week => PublicWeek { week, has_doctor: db.bookings.has(week) })
}

fn weeks_to_show(postings: store.Table<Week, Posting>, this_week: Week) -> List<Week> {
  last = last_to_show(postings, this_week)
  var shown = List<Week>()
  for week in this_week..=last {
    invariant shown.size == Int(week) - Int(this_week)
    invariant every i in 0..shown.size { Int(shown[i]) == Int(this_week) + i }

    shown.push(week)
  }

  shown
}

fn last_to_show(postings: store.Table<Week, Posting>, this_week: Week) -> Week {
  claim result == this_week or (result > this_week and postings.row(result) is not none)
  claim every week: Week { week <= result or postings.row(week) is none }

  postings.all().from(this_week).keys().last() else this_week
}

// Nothing calls this. It has the prover show that the calendar is the same whichever doctor holds a
// week, whatever it's paired with, and whatever anyone is called.
pub fn hides_who(
  edit db: State,
  now: Now,
  week: Week,
  other: Booking,
  id: Text,
  name: UserName,
) -> Bool fails nothing {
  claim result

  if not db.bookings.has(week) { return true }
  before = calendar(db, now) catch _ { return false }
  db.bookings.put(week, other)
  db.set_name(id, name)
  after = calendar(db, now) catch _ { return false }
  before == after
}
