// Proves that a doctor's queries don't tell them how another doctor's weeks are paired, or anyone's
// address. Nothing calls this code. Each proof asks a query twice, changing only the secret.
import time { Date }
import server/backend { Now, User }
import server/members { Members }
import ../share/weeks { Week }
import ./board
import ./island_time { week_at }
import ./roles { Role }
import ./rota
import ./sheet
import ./state { Booking, Pairing, State }
import ./stays

// A refusal could give a secret away too, so it's compared as well.
type Outcome<T, E> = replied(T) | refused(E)

fn outcome<T, E>(query: fn() -> T fails E) -> Outcome<T, E> {
  :replied(query() catch refusal { return :refused(refusal) })
}

// Returns false, and changes nothing, if the user may know how that week is paired. It doesn't ask
// access.stet, or a mistake there would change the rule along with the code.
fn pair_secretly(edit db: State, user: User, week: Week, pairing: Pairing) -> Bool {
  booking = db.bookings.get(week) else return false
  if booking.doctor_id == user.id or user.role >= Role.manager.rank() { return false }
  db.bookings.put(week, Booking { ..booking, pairing })
  true
}

// The prover can't tell by itself that an index finds the same rows in a table that has changed.
proof fn same_weeks(first: List<Week>, second: List<Week>) {
  require first.strictly_sorted((a, b) => a < b), second.strictly_sorted((a, b) => a < b)
  require every week: Week { first.has(week) == second.has(week) }
  claim identical(first, second)

  // A sorted list is decided by its members.
  same_members_sorted(first, second, (a, b) => a < b)
}

// What a doctor has used up or has spare depends only on their own weeks.
proof fn same_hard_weeks(was: State, db: State, id: Str) {
  require every week: Week { was.postings.row(week) == db.postings.row(week) }
  require every week: Week {
    (before, after) = (was.bookings.row(week), db.bookings.row(week))
    before == after or (before?.doctor_id != id and after?.doctor_id != id)
  }

  claim every hard: Week { rota.used_for(was, id, hard) == rota.used_for(db, id, hard) }
  claim every hard: Week { rota.is_spare(was, id, hard) == rota.is_spare(db, id, hard) }
}

// So does which of them unlock nothing, and why.
proof fn same_idle_weeks(was: State, db: State, id: Str) {
  require every week: Week { was.postings.row(week) == db.postings.row(week) }
  require every week: Week {
    (before, after) = (was.bookings.row(week), db.bookings.row(week))
    before == after or (before?.doctor_id != id and after?.doctor_id != id)
  }

  claim every hard: Week { rota.is_idle(was, id, hard) == rota.is_idle(db, id, hard) }
  claim every hard: Week {
    if rota.is_idle(db, id, hard) { rota.worth(was, id, hard) == rota.worth(db, id, hard) }
  }

  same_hard_weeks(was, db, id)
}

pub fn details_hide_pairs(
  edit db: State,
  accounts: Members,
  user: User,
  now: Now,
  day: Date,
  week: Week,
  other: Pairing,
) -> ProofOnly<Bool> fails nothing {
  claim result

  spec was = db
  before = outcome(() => sheet.details_in(db, accounts, user, now, day))
  if not pair_secretly(edit db, user, week, other) { return proof_only(true) }
  after = outcome(() => sheet.details_in(db, accounts, user, now, day))

  // The last of these steps needs `--thorough`, unless its proof is in proofs/found.
  proof same_hard_weeks(was, db, user.id)
  prove every held: Week {
    was.bookings.row(held)?.doctor_id == db.bookings.row(held)?.doctor_id
  }

  proof same_weeks(rota.spare_weeks(was, user.id), rota.spare_weeks(db, user.id))
  prove if before is :replied(a) and after is :replied(b) { a.listed == b.listed }
  prove if before is :replied(a) and after is :replied(b) { a.choices == b.choices }
  proof_only(identical(before, after))
}

// A doctor's other queries take `db`, and so can't reach the accounts at all.
pub fn details_hide_addresses(
  db: State,
  accounts: Members,
  others: Members,
  user: User,
  now: Now,
  day: Date,
) -> ProofOnly<Bool> fails nothing {
  claim result

  if user.role >= Role.manager.rank() { return proof_only(true) }
  before = outcome(() => sheet.details_in(db, accounts, user, now, day))
  after = outcome(() => sheet.details_in(db, others, user, now, day))
  proof_only(identical(before, after))
}

pub fn board_hides_pairs(
  edit db: State,
  user: User,
  now: Now,
  week: Week,
  other: Pairing,
) -> ProofOnly<Bool> fails nothing {
  claim result

  spec was = db
  before = outcome(() => board.upcoming(user, db, now))
  if not pair_secretly(edit db, user, week, other) { return proof_only(true) }
  after = outcome(() => board.upcoming(user, db, now))
  proof same_hard_weeks(was, db, user.id)
  proof same_weeks(rota.spare_weeks(was, user.id), rota.spare_weeks(db, user.id))
  proof same_weeks(rota.spent_weeks(was, user.id), rota.spent_weeks(db, user.id))
  proof same_idle_weeks(was, db, user.id)
  proof same_weeks(
    rota.idle_weeks(was, user.id, from: week_at(now)),
    rota.idle_weeks(db, user.id, from: week_at(now)),
  )
  prove if before is :replied(a) and after is :replied(b) { a.idle == b.idle }
  proof_only(identical(before, after))
}

pub fn stays_hide_pairs(
  edit db: State,
  user: User,
  now: Now,
  week: Week,
  other: Pairing,
) -> ProofOnly<Bool> fails nothing {
  claim result

  spec was = db
  before = outcome(() => stays.mine(user, db, now))
  if not pair_secretly(edit db, user, week, other) { return proof_only(true) }
  after = outcome(() => stays.mine(user, db, now))
  proof same_hard_weeks(was, db, user.id)
  proof same_weeks(rota.weeks_of(was, user.id), rota.weeks_of(db, user.id))

  // Taken whole, this reply is too much for the prover.
  prove every held: Week {
    was.bookings.row(held)?.doctor_id == db.bookings.row(held)?.doctor_id
  }

  prove every held: Week {
    if db.bookings.row(held)?.doctor_id == user.id {
      was.bookings.row(held) == db.bookings.row(held)
    }
  }

  prove every hard: Week {
    rota.is_spent(was, user.id, hard) == rota.is_spent(db, user.id, hard)
  }

  prove if before is :replied(a) and after is :replied(b) { a.cottage_notes == b.cottage_notes }
  prove if before is :replied(a) and after is :replied(b) { a.coming == b.coming }
  prove if before is :replied(a) and after is :replied(b) { a.worked == b.worked }
  proof same_idle_weeks(was, db, user.id)
  proof same_weeks(rota.idle_weeks(was, user.id), rota.idle_weeks(db, user.id))
  prove if before is :replied(a) and after is :replied(b) { a.idle == b.idle }
  prove if before is :replied(a) and after is :replied(b) { a.pairs == b.pairs }
  proof_only(identical(before, after))
}
