// The practice's own details. There's no free text for islanders, since it could name a doctor.
import calls { Edit }
import server/backend { Now, Staff, Tx, User }
import ./access
import ./island_time { week_at }
import ./state { CottageNotes, IslandName, Phone, Practice, State }

pub data PublicDetails { island: IslandName, phone: Phone }
pub data Details { public: PublicDetails, cottage_notes: CottageNotes }

export query public_details(db: State) -> PublicDetails by anyone { shown(db.practice) }

export query details(staff: Staff, db: State, now: Now) -> Details { saved(db, staff, now) }

export mutation update(
  staff: Staff,
  edit db: State,
  edit tx: Tx,
  change: Edit<Details>,
) -> Details {
  typed = change.over(saved(db, staff, tx.now))
  db.practice = Practice { island: typed.public.island, phone: typed.public.phone }
  db.cottage = state.private_cottage(typed.cottage_notes)
  typed
}

fn shown(practice: Practice) -> PublicDetails {
  PublicDetails { island: practice.island, phone: practice.phone }
}

fn saved(db: State, staff: Staff, now: Moment) -> Details {
  notes = access.cottage_notes(db, User.of_staff(staff), week_at(now))
  Details { public: shown(db.practice), cottage_notes: notes else panic("a manager may read them") }
}
