// Who may see and do what. Queries and mutations ask these functions, and don't test the user
// themselves.
import calls
import server/backend { Tx, User }
import server/members { Member, Members }
import server/private_rows
import ../share/weeks { Week }
import ./roles { Role }
import ./rota
import ./state { Booking, CottageNotes, State, UserName }

pub fn is_manager(user: User) -> Bool {
  claim result == (user.role >= Role.manager.rank())

  roles.with_rank(user.role) is :manager
}

// Mail for managers names doctors, so it only goes to one who could sign in and see them.
pub fn gets_managers_mail(member: Member) -> Bool {
  roles.with_rank(member.role) is :manager and not member.disabled and not member.invited
}

// Whether this is a doctor who has joined, and isn't disabled.
pub fn may_stand_in(member: Member) -> Bool {
  claim result == (member.role < Role.manager.rank() and not member.disabled and not member.invited)

  roles.with_rank(member.role) is :doctor and not member.disabled and not member.invited
}

// `user` has the role that they had when their request arrived. They may have been made a manager
// while it waited its turn, so this asks the change too.
pub fn may_reserve(tx: Tx, user: User) -> Bool {
  claim result == (max(user.role, tx.members.get(user.id)?.role else 0) < Role.manager.rank())

  not is_manager(user) and roles.with_rank(tx.members.get(user.id)?.role else 0) is :doctor
}

pub fn check_is_doctor(tx: Tx, user: User) {
  if not may_reserve(tx, user) { fail calls.forbidden("Only doctors can reserve weeks.") }
}

// A call for cover is shown to the managers, and to the doctors who can answer it.
pub fn sees_call(db: State, user: User, week: Week, this_week: Week) -> Bool {
  db.has_open_call(week, this_week) and (is_manager(user) or not db.has_held(user.id, week))
}

// The ids of the doctors who could answer a call for this week.
pub fn doctors_to_call(db: State, accounts: Members, week: Week) -> List<Text> {
  accounts.list().items
    .filter(member => may_stand_in(member) and not db.has_held(member.id, week))
    .map(member => member.id)
}

pub fn check_may_answer(db: State, user: User, week: Week) {
  if db.has_held(user.id, week) {
    fail calls.forbidden(
      "You've held {week.dates()} before, so only a manager can make you its stand-in."
    )
  }
}

// This is the only way to read a name, and it takes a User, which only signing in can give.
pub fn name_of(db: State, _asker: User, id: Str) -> UserName {
  stored = db.profiles.get(id) else return "Someone"
  stored.read(private_rows.read_as(id))?.name else panic("a profile is kept under its owner's id")
}

// Only a manager gets someone else's email address.
pub fn address_of(accounts: Members, asker: User, id: Str) -> Text? {
  claim result == if is_manager(asker) or id == asker.id { accounts.get(id)?.name } else { none }

  if id != asker.id and not is_manager(asker) { return none }
  accounts.get(id)?.name
}

// How a doctor is named to a manager. Anyone can take any name, but an address is one person's.
pub fn name_and_address(db: State, accounts: Members, asker: User, id: Str) -> Text {
  name = name_of(db, asker, id)
  address = address_of(accounts, asker, id) else return name
  "{name} ({address})"
}

// These are for managers, and for doctors with a week that hasn't ended.
pub fn cottage_notes(db: State, user: User, this_week: Week) -> CottageNotes? {
  spec has_week_to_come = any week: Week {
    week >= this_week and db.bookings.row(week)?.doctor_id == user.id
  }

  claim (result is not none) == (is_manager(user) or has_week_to_come)

  is_expected = rota.weeks_of(db, user.id).any(week => week >= this_week)
  if not is_expected and not is_manager(user) { return none }
  db.cottage.read(private_rows.read_as(db.cottage.owner))?.notes
}

pub fn own_booking(db: State, user: User, week: Week) -> Booking {
  if db.bookings.get(week) is some(booking) and booking.doctor_id == user.id { return booking }
  fail calls.forbidden("You don't hold {week.dates()}.")
}

// Other doctors see who holds a week, but not how it's paired.
pub fn visible_booking(db: State, user: User, week: Week) -> Booking? {
  claim result
    == if is_manager(user) or db.bookings.row(week)?.doctor_id == user.id {
      db.bookings.row(week)
    } else {
      none
    }

  booking = try db.bookings.get(week)
  if booking.doctor_id == user.id or is_manager(user) { booking } else { none }
}
