// Signing in, and a user's own account. Everyone joins by invitation, in people.stet.
import server/backend { Now, Password, Session, User }
import ./access
import ./state { database, State }

pub fn name_of(db: State, user_id: Str) -> Text { db.names.get(user_id) else "" }

pub data Me { name: Text, may_read_book: Bool, may_record: Bool }

// Gives none to a visitor.
export query me(user: User?, db: State, now: Now) -> Me? by anyone {
  signed_in = try user
  Me {
    name: name_of(db, signed_in.id),
    may_read_book: access.find_insider(db, signed_in, now) is not none,
    may_record: access.may_record(signed_in.role),
  }
}

export query my_name(user: User, db: State) -> Text { name_of(db, user.id) }

export query is_admin(user: User) -> Bool { access.is_admin(user.role) }

export mutation sign_in(edit session: Session, email: Text, password: Password) by anyone {
  safe to repeat

  backend.sign_in(edit session, email, password, database)
}

export mutation change_password(
  edit session: Session,
  user: User,
  old_password: Password,
  new_password: Password,
) {
  backend.change_password(edit session, user, old_password, new_password, database, (_, _) => {})
}
