// What islanders see, with no account. Nothing here is told who is asking, or reads a name.
import server/backend { Now }
import ../share/weeks { Week }
import ./island_time { week_at }
import ./state { Booking, State, UserName }

pub data PublicWeek { key week: Week, has_doctor: Bool }

// Every week from this one to the last that's posted, including any between them that aren't.
export query calendar(db: State, now: Now) -> List<PublicWeek> by anyone {
  // A week is shown as having a doctor exactly when one holds it.
  claim succeeds and every shown in result {
    shown.has_doctor == (db.bookings.row(shown.week) is not none)
  }

  weeks_to_show(db, week_at(now))
    .map(week => PublicWeek { week, has_doctor: db.bookings.has(week) })
}

fn weeks_to_show(db: State, this_week: Week) -> List<Week> {
  last = db.postings.all().from(this_week).keys().last() else this_week
  var shown = List<Week>()
  for week in this_week..=last { shown.push(week) }
  shown
}

// Nothing calls this. It has the prover show that the calendar is the same whichever doctor holds a
// week, whatever it's paired with, and whatever anyone is called.
pub fn hides_who(
  edit db: State,
  now: Now,
  week: Week,
  other: Booking,
  id: Text,
  name: UserName,
) -> Bool fails nothing {
  claim result

  if not db.bookings.has(week) { return true }
  before = calendar(db, now) catch _ { return false }
  db.bookings.put(week, other)
  db.set_name(id, name)
  after = calendar(db, now) catch _ { return false }
  before == after
}
