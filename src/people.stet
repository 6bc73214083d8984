// What managers do to other people's accounts, including each other's. Nobody can change their own,
// so a manager is always left.
//
// Nothing here sets a password or an address, since whoever can do that can sign in as anyone, and
// read what's private to them. People choose their own passwords, by a link that's mailed to them.
import calls { Seen }
import fields
import server/backend { After, Now, Staff, Tx, User }
import server/members
import server/password_reset
import ../share/weeks { Week }
import ./access
import ./account { UserName }
import ./account_mail
import ./history
import ./island_time { week_at }
import ./letters
import ./roles
import ./roles { Role }
import ./rota
import ./state { database, State }

// If the role went to whoever joined first, a stranger could take over a new server. If no manager
// can sign in, a new ADMIN_EMAIL adds another, who can then disable the old ones.
pub fn add_first_manager() {
  members.add_admin_from_env_with(
    "ADMIN_EMAIL",
    "ADMIN_PASSWORD",
    database,
    Role.manager.rank(),
    (draft, manager) => { draft.state.set_name(manager.id, "Practice manager") },
  )
}

// Someone who is to be disabled, with the weeks that the manager was told they'd lose, and the
// popular weeks that would then stand with no hard week. `kept` is this week, if they hold it.
pub data Departure { id: Text, weeks: List<Week>, excused: List<Week> = [], kept: Week? = none }

spec fn Departure.names(self, week: Week) -> Bool { @weeks.has(week) or @kept == week }

// `unlocked` is how many more popular weeks they've earned.
pub data Person {
  key id: Text,
  name: UserName,
  email: Text,
  role: Role,
  is_invited: Bool,
  is_disabled: Bool,
  may_change: Bool,
  to_come: Int,
  worked: Int,
  unlocked: Int,
  departure: Departure,
}

pub Person is fields.Fields

export query list(staff: Staff, now: Now) -> List<Person> {
  this_week = week_at(now)
  database.members()
    .list().items
    .map(member => described(database.state(), staff, member, this_week))
}

fn described(db: State, staff: Staff, member: members.Member, this_week: Week) -> Person {
  weeks = rota.weeks_of(db, member.id)
  Person {
    id: member.id,
    name: access.name_of(db, User.of_staff(staff), member.id),
    email: member.name,
    role: roles.with_rank(member.role),
    is_invited: member.invited,
    is_disabled: member.disabled,
    may_change: member.id != staff.id,
    to_come: weeks.count(week => week >= this_week),
    worked: weeks.count(week => week < this_week),
    unlocked: rota.spare_weeks(db, member.id).size,
    departure: departure(db, member.id, this_week),
  }
}

fn departure(db: State, id: Str, this_week: Week) -> Departure {
  Departure {
    id,
    weeks: rota.later_weeks(db, id, this_week),
    excused: rota.weeks_owed_for(db, id, this_week),
    kept: if db.bookings.get(this_week)?.doctor_id == id { this_week } else { none },
  }
}

// Adds a member, and mails them a link. If they haven't used an earlier one, this replaces it.
// Checking the mail settings needs a port, which a transaction can't use. So this returns `After`,
// and Invitation's `save` is the transaction.
export mutation invite(_: Staff, name: UserName, email: Text, role: Role) -> After<Invitation, ()> {
  account_mail.check_can_send()
  After(Invitation { name, email, role })
}

data Invitation { name: UserName, email: Text, role: Role }

Invitation is backend.Change {
  fn save(self, staff: Staff, edit db: State, edit tx: Tx) {
    member = password_reset.invite(edit tx, @email, members.as_staff(staff), database)
    members.set_role(edit tx, member.id, @role.rank(), members.as_staff(staff), database)
    db.set_name(member.id, @name)
  }
}

// Mails a new link. It takes only an id, so that a screen that's behind can't bring back an
// invitation that has been withdrawn, or the role that it used to have.
export mutation invite_again(_: Staff, id: Text) -> After<Reminder, ()> {
  account_mail.check_can_send()
  After(Reminder { id })
}

data Reminder { id: Text }

Reminder is backend.Change {
  fn save(self, staff: Staff, edit _db: State, edit tx: Tx) {
    invitee = tx.members.get(@id) else fail calls.invalid("That invitation has been withdrawn.")
    _ = password_reset.invite(edit tx, invitee.name, members.as_staff(staff), database)
  }
}

// Removes someone who hasn't accepted, which ends their link and frees their address.
export mutation withdraw(staff: Staff, edit db: State, edit tx: Tx, id: Text) {
  members.withdraw_invitation(edit tx, id, members.as_staff(staff), database)
  db.profiles.remove(id)
}

export mutation set_role(staff: Staff, edit db: State, edit tx: Tx, id: Text, role: Role) {
  this_week = week_at(tx.now)
  if role is :manager and rota.weeks_of(db, id).any(week => week >= this_week) {
    fail calls.invalid("A manager can't hold weeks, so release theirs first.")
  }

  members.set_role(edit tx, id, role.rank(), members.as_staff(staff), database)
}

// For someone who has left. Their later weeks are released, so that islanders don't expect them.
export mutation disable(staff: Staff, edit db: State, edit tx: Tx, seen: Seen<Departure>) {
  // The manager was told of all the doctor's weeks after this one, and of no others.
  claim every week: Week {
    if succeeds {
      seen.value.weeks.has(week)
        == (week > week_at(old tx.now) and (old db).bookings.row(week)?.doctor_id == seen.value.id)
    }
  }

  // Islanders aren't left expecting this doctor in any week that the manager wasn't told of.
  claim every week: Week {
    if succeeds and week >= week_at(old tx.now) {
      seen.value.names(week) == ((old db).bookings.row(week)?.doctor_id == seen.value.id)
    }
  }

  // Those weeks go, and every other keeps its doctor.
  claim every week: Week {
    if succeeds and (old db).is_valid() {
      db.bookings.row(week)?.doctor_id
        == if seen.value.weeks.has(week) { none } else { (old db).bookings.row(week)?.doctor_id }
    }
  }

  // The manager was told of exactly the popular weeks that this leaves with no hard week.
  claim every week: Week {
    if succeeds and (old db).is_valid() {
      seen.value.excused.has(week)
        == (db.bookings.row(week)?.pairing is some(:excused_from(_))
          and (old db).bookings.row(week)?.pairing is not some(:excused_from(_)))
    }
  }

  this_week = week_at(tx.now)
  leaving = departure(db, seen.value.id, this_week)
  seen.check_unchanged(leaving, "Their weeks have changed since you saw them. Please look again.")
  members.disable(edit tx, leaving.id, members.as_staff(staff), database)
  if leaving.weeks.is_empty() { return }

  rota.release_later_weeks(edit db, leaving.id, this_week)
  history.record(edit db, edit tx, leaving.id, :released, leaving.weeks)
  letters.tell_doctor_released(edit db.outbox, edit tx, leaving.id, leaving.weeks)
}

export mutation enable(staff: Staff, edit _db: State, edit tx: Tx, id: Text) {
  members.enable(edit tx, id, members.as_staff(staff), database)
}
