// Signing in, and a person's own account. Nobody joins by themselves: see people.stet.
import server/backend { Password, Session, User }
import ./roles
import ./roles { Role }
import ./state { database, State }

pub data Me { name: Text, role: Role }

// Gives none to a visitor.
export query me(user: User?, db: State) -> Me? by anyone {
  known = try user
  Me { name: db.people.get(known.id)?.profile.name else "", role: roles.with_rank(known.role) }
}

export query my_email(user: User) -> Text { database.members().get(user.id)?.name else "" }

export mutation sign_in(edit session: Session, email: Text, password: Password) by anyone {
  safe to repeat

  backend.sign_in(edit session, email, password, database)
}

export mutation change_password(
  edit session: Session,
  user: User,
  old_password: Password,
  new_password: Password,
) {
  backend.change_password(edit session, user, old_password, new_password, database, (_, _) => {})
}
