// What a manager does to the weeks on offer.
import calls { Edit, Seen }
import server/backend { Now, Staff, Tx }
import ../share/time_limits { can_be_posted, weeks_ahead }
import ../share/weeks { Kind, Week }
import ./island_time { week_at }
import ./state { Posting, State, WeekNote }

pub data NewWeek { key week: Week, kind: Kind }
pub data Marking { kind: Kind, note: WeekNote }

// The weeks that could still be posted, in order. `this_week` is none if it has been.
pub data Unposted { this_week: Week?, later: List<Week> }

export query unposted(_: Staff, db: State, now: Now) -> Unposted {
  this_week = week_at(now)
  var free = List<Week>()
  for ahead in 1..=weeks_ahead {
    week = Week.of(Int(this_week) + ahead) else break
    if not db.postings.has(week) { free.push(week) }
  }

  Unposted { this_week: if db.postings.has(this_week) { none } else { this_week }, later: free }
}

// Posts all of these weeks, or none of them.
export mutation post(_: Staff, edit db: State, edit tx: Tx, new_weeks: List<NewWeek>) {
  if new_weeks.is_empty() { fail calls.invalid("Choose at least one week to post.") }
  this_week = week_at(tx.now)
  for new in new_weeks {
    if not can_be_posted(new.week, this_week) {
      fail calls.invalid("You can post weeks from this one until three years from now.")
    }

    if db.postings.has(new.week) {
      fail calls.invalid("{new.week.dates()} has already been posted.")
    }

    db.postings.insert(new.week, Posting { kind: new.kind })
  }
}

export mutation update(_: Staff, edit db: State, week: Week, change: Edit<Marking>) -> Marking {
  claim if succeeds {
    db.postings.row(week) == Posting { kind: result.kind, note: result.note }
  }

  claim db.postings.differs_only_at(old db.postings, week)

  // A new note doesn't end a call for cover.
  claim if succeeds and (old db).postings.row(week)?.kind == some(result.kind) {
    db.cover_calls.row(week) == (old db).cover_calls.row(week)
  }

  saved = marking_of(db, week)
  typed = change.over(saved)
  if typed.kind != saved.kind {
    check_not_held(db, week)
    db.cover_calls.remove(week)
  }

  db.postings.put(week, Posting { kind: typed.kind, note: typed.note })
  typed
}

export mutation withdraw(_: Staff, edit db: State, week: Week, seen: Seen<Marking>) {
  claim succeeds
    == ((old db).postings.row(week) == Posting { kind: seen.value.kind, note: seen.value.note }
      and (old db).bookings.row(week) is none)
  claim if succeeds { db.postings.row(week) is none }
  claim db.postings.differs_only_at(old db.postings, week)

  seen.check_unchanged(marking_of(db, week))
  check_not_held(db, week)
  db.postings.remove(week)
  db.cover_calls.remove(week)
}

pub fn marking_of(db: State, week: Week) -> Marking {
  posting = db.postings.get(week) else fail calls.invalid("{week.dates()} has been withdrawn.")
  Marking { kind: posting.kind, note: posting.note }
}

fn check_not_held(db: State, week: Week) {
  if db.bookings.has(week) {
    fail calls.invalid("A doctor holds {week.dates()}. Release it first.")
  }
}
