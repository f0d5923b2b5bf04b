// Signing in, and a user's own account.
import calls { Edit }
import server/backend { Password, Session, User }
import ./access
import ./roles
import ./state { database, Name, State }

pub fn name_of(db: State, user_id: Str) -> Text { db.names.get(user_id) else "" }

fn own_name(db: State, user: User) -> Name {
  db.names.get(user.id) else panic("every account is given a name")
}

pub data OwnDepartment { key id: Text, name: Text }
pub data Me { name: Name, is_director: Bool, departments: List<OwnDepartment> }

export query me(user: User, db: State) -> Me {
  departments =
    access.own_departments(db, user).map(((id, it)) => OwnDepartment { id, name: it.name })
  Me { name: own_name(db, user), is_director: roles.is_director(user.role), departments }
}

export mutation rename(user: User, edit db: State, change: Edit<Name>) -> Name {
  name = change.over(own_name(db, user))
  db.names.put(user.id, name)
  name
}

// Nobody joins without an invitation (people.stet), so this only refuses, and no page calls it. It
// takes a session and the fields so that a caller is told that, and not to sign in or send less.
export mutation join(
  edit session: Session,
  name: Name,
  email: Text,
  password: Password,
  code: Text?,
) by anyone {
  _ = (session, name, email, password, code)
  fail calls.forbidden("You need an invitation to join.")
}

export mutation sign_in(edit session: Session, email: Text, password: Password) by anyone {
  safe to repeat

  backend.sign_in(edit session, email, password, database)
}

export mutation change_password(
  edit session: Session,
  user: User,
  old_password: Password,
  new_password: Password,
) {
  backend.change_password(edit session, user, old_password, new_password, database, (_, _) => {})
}
