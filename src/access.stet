// Who may see and do what. Queries and mutations ask these functions, and don't test the user
// themselves.
import calls
import server/backend { User }
import ../share/weeks { Week }
import ./roles
import ./state { Booking, State }

pub fn is_manager(user: User) -> Bool { roles.with_rank(user.role) is :manager }

pub fn check_is_doctor(user: User) {
  if is_manager(user) { fail calls.forbidden("Only doctors can reserve weeks.") }
}

pub fn own_booking(db: State, user: User, week: Week) -> Booking {
  if db.bookings.get(week) is some(booking) and booking.doctor_id == user.id { return booking }
  fail calls.forbidden("You don't hold {week.dates()}.")
}

// Other doctors see who holds a week, but not how it's paired.
pub fn visible_booking(db: State, user: User, week: Week) -> Booking? {
  booking = try db.bookings.get(week)
  if booking.doctor_id == user.id or is_manager(user) { booking } else { none }
}
