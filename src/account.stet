// Signing in, and a user's own account.
import calls
import server/backend { Password, Session, User }
import ./access
import ./state { database, State }

pub type UserName = state.UserName

pub fn name_of(db: State, user_id: Str) -> UserName { db.names.get(user_id) else "Unknown" }

pub data Me { name: Text, is_coordinator: Bool, is_admin: Bool }

export query me(user: User, db: State) -> Me {
  Me {
    name: name_of(db, user.id),
    is_coordinator: access.is_coordinator(user),
    is_admin: access.is_admin(user),
  }
}

// No page calls this, but whoever does is told why they can't join.
export mutation join(
  edit session: Session,
  name: UserName,
  email: Text,
  password: Password,
  code: Text?,
) by anyone {
  safe to repeat

  _ = (session, name, email, password, code)
  fail calls.forbidden("You need an invitation to join.")
}

export mutation sign_in(edit session: Session, email: Text, password: Password) by anyone {
  safe to repeat

  backend.sign_in(edit session, email, password, database)
}

export mutation change_password(
  edit session: Session,
  user: User,
  old_password: Password,
  new_password: Password,
) {
  backend.change_password(edit session, user, old_password, new_password, database, (_, _) => {})
}
