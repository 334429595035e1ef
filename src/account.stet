// Signing in, and a user's own account.
import calls { Edit }
import server/backend { Password, Session, User }
import ./roles
import ./state { database, State }

pub type UserName = state.UserName

pub fn name_of(db: State, user_id: Str) -> Text { db.names.get(user_id) else "" }

pub data Me { name: UserName, is_manager: Bool }

export query me(user: User, db: State) -> Me {
  name = db.names.get(user.id) else panic("every account is given a name")
  Me { name, is_manager: roles.is_manager(user.role) }
}

export mutation rename(user: User, edit db: State, name: Edit<UserName>) -> UserName {
  new_name = name.over(me(user, db).name)
  db.names.put(user.id, new_name)
  new_name
}

// The only way in is a manager's invitation (people.stet). The page never calls this, and it's here
// to tell anyone who does.
export mutation join(
  edit _session: Session,
  name: UserName,
  email: Text,
  password: Password,
  code: Text?,
) by anyone {
  safe to repeat

  // These name the request's fields, so without them a caller would get some other error.
  _ = (name, email, password, code)
  fail calls.forbidden("You need an invitation to join.")
}

export mutation sign_in(edit session: Session, email: Text, password: Password) by anyone {
  safe to repeat

  backend.sign_in(edit session, email, password, database)
}

export mutation change_password(
  edit session: Session,
  user: User,
  old_password: Password,
  new_password: Password,
) {
  backend.change_password(edit session, user, old_password, new_password, database, (_, _) => {})
}
