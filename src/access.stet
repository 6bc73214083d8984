// Who may see and do what. Queries and mutations ask these functions, and don't test the user
// themselves.
import calls
import server/backend { User }
import ./roles

pub fn is_manager(user: User) -> Bool { roles.with_rank(user.role) is :manager }

pub fn check_is_doctor(user: User) {
  if is_manager(user) { fail calls.forbidden("Only doctors can reserve weeks.") }
}
