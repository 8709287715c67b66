// Signing in, and a user's own account.
import calls
import server/backend { Password, Session, User }
import ./access
import ./state { database, State, UserName }

pub fn name_of(db: State, user_id: Str) -> Text { db.names.get(user_id) else "" }

export query my_name(user: User, db: State) -> Text { name_of(db, user.id) }

export query is_staff(user: User) -> Bool { access.is_organizer(user.role) }
export query is_admin(user: User) -> Bool { access.is_admin(user.role) }

// People are only invited, since someone with two spare accounts could nominate them beside one
// real colleague, and work that colleague's ratings out. The page never calls this.
export mutation join(
  edit _session: Session,
  name: UserName,
  email: Text,
  password: Password,
  code: Text?,
) by anyone {
  safe to repeat

  _ = (name, email, password, code)  // Without these, a caller would hear that they're unknown.
  fail calls.forbidden("You need an invitation to join.")
}

export mutation sign_in(edit session: Session, email: Text, password: Password) by anyone {
  safe to repeat

  backend.sign_in(edit session, email, password, database)
}

export mutation change_password(
  edit session: Session,
  user: User,
  old_password: Password,
  new_password: Password,
) {
  backend.change_password(edit session, user, old_password, new_password, database, (_, _) => {})
}
