// Finding a stand-in at short notice.
import calls { Seen }
import time { Date }
import server/backend { Staff, Tx, User }
import ./access
import ./history
import ./island_time { day_at, week_at }
import ./letters
import ./reserving { Offer, check_offer, is_as_posted }
import ./rota
import ./state { Booking, database, State }

// `label` has their name and address.
pub data Candidate { id: Text, label: Text }

// The doctors who could be booked, by name.
export query candidates(staff: Staff) -> List<Candidate> {
  (db, accounts) = (database.state(), database.members())
  accounts.list().items
    .filter(member => access.may_stand_in(member))
    .map(member => Candidate {
      id: member.id,
      label: access.name_and_address(db, accounts, User.of_staff(staff), member.id),
    })
    .sorted_by(candidate => candidate.label.lower_ascii())
}

// For a doctor who has agreed by phone.
export mutation book(
  _: Staff,
  edit db: State,
  edit tx: Tx,
  seen: Seen<Offer>,
  doctor_id: Text,
  first_day: Date,
) {
  claim succeeds
    == ((old tx).members.get(doctor_id) is some(doctor)
      and access.may_stand_in(doctor)
      and is_as_posted(old db, seen.value)
      and rota.needs_cover(old db, seen.value.week, week_at(old tx.now))
      and rota.can_start_on(first_day, seen.value.week, day_at(old tx.now)))
  claim if succeeds {
    db.bookings.row(seen.value.week) == Booking { doctor_id, first_day }
  }

  claim db.bookings.differs_only_at(old db.bookings, seen.value.week)

  if not (tx.members.get(doctor_id) is some(member) and access.may_stand_in(member)) {
    fail calls.invalid("Choose a doctor who has joined, and isn't disabled.")
  }

  week = seen.value.week
  check_offer(db, seen)
  rota.stand_in(edit db, doctor_id, week, first_day, week_at(tx.now), day_at(tx.now))
  history.record(edit db, edit tx, doctor_id, :booked, [week], first_day: first_day)
  letters.tell_doctor_booked(edit tx, doctor_id, week, first_day)
}
