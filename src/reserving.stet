// What a doctor does to get a week.
import calls { Seen }
import server/backend { Tx, User }
import ../share/weeks { Kind, Week }
import ./access
import ./history
import ./island_time { week_at }
import ./rota
import ./state { State }

// A week as the doctor saw it. If the manager has since changed it, they're asked to look again.
pub data Offer { week: Week, kind: Kind, note: Text }

// The hard week to pair a popular one with. If it `is_new`, it's reserved in the same step. The
// page has to say so, or one that's out of date could reserve a week that has been given back.
pub data HardChoice { key week: Week, is_new: Bool }

export mutation reserve(user: User, edit db: State, edit tx: Tx, seen: Seen<Offer>) {
  access.check_is_doctor(user)
  check_offer(db, seen)
  rota.reserve(edit db, user.id, seen.value.week, week_at(tx.now))
  history.record(edit db, edit tx, user.id, :reserved, [seen.value.week])
}

// If either week can't be had, neither is reserved.
export mutation reserve_popular(
  user: User,
  edit db: State,
  edit tx: Tx,
  seen: Seen<Offer>,
  hard: HardChoice,
) {
  access.check_is_doctor(user)
  check_offer(db, seen)
  this_week = week_at(tx.now)
  if hard.is_new { rota.reserve(edit db, user.id, hard.week, this_week) }
  rota.reserve_popular(edit db, user.id, seen.value.week, hard.week, this_week)
  gained: List<Week> = if hard.is_new { [seen.value.week, hard.week] } else { [seen.value.week] }
  history.record(edit db, edit tx, user.id, :reserved, gained)
}

export mutation change_hard_week(
  user: User,
  edit db: State,
  edit tx: Tx,
  popular: Week,
  hard: HardChoice,
) {
  access.check_is_doctor(user)
  this_week = week_at(tx.now)
  if hard.is_new {
    rota.reserve(edit db, user.id, hard.week, this_week)
    history.record(edit db, edit tx, user.id, :reserved, [hard.week])
  }

  rota.change_hard_week(edit db, user.id, popular, hard.week, this_week)
  history.record(edit db, edit tx, user.id, :paired, [popular, hard.week])
}

fn check_offer(db: State, seen: Seen<Offer>) {
  week = seen.value.week
  posting = db.postings.get(week) else fail calls.invalid("{week.dates()} is no longer on offer.")
  seen.check_unchanged(Offer { week, kind: posting.kind, note: posting.note })
}
