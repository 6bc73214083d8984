// Signing in, and a user's own account. Nobody joins by themselves, since a manager invites them.
import calls { Edit }
import server/backend { Password, Session, User }
import ./access
import ./state { database, State }

pub type UserName = state.UserName

pub data Me { name: UserName, is_manager: Bool }

// Returns none to a visitor.
export query me(user: User?, db: State) -> Me? by anyone {
  signed_in = try user
  Me { name: access.name_of(db, signed_in, signed_in.id), is_manager: access.is_manager(signed_in) }
}

export query my_name(user: User, db: State) -> UserName { access.name_of(db, user, user.id) }

export mutation rename(user: User, edit db: State, name: Edit<UserName>) -> UserName {
  typed = name.over(access.name_of(db, user, user.id))
  db.set_name(user.id, typed)
  typed
}

export mutation sign_in(edit session: Session, email: Text, password: Password) by anyone {
  safe to repeat

  backend.sign_in(edit session, email, password, database)
}

export mutation change_password(
  edit session: Session,
  user: User,
  old_password: Password,
  new_password: Password,
) {
  backend.change_password(edit session, user, old_password, new_password, database, (_, _) => {})
}
