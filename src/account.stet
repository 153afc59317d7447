// Signing in, and a user's own account. The only way to get one is an invitation, in people.stet.
import calls { Edit }
import server/backend { Password, Session, Staff, User }
import ./access
import ./roles { Role }
import ./state { database, State }

pub type UserName = state.UserName

pub fn name_of(db: State, user_id: Str) -> Text { db.names.get(user_id) else "" }

fn own_name(db: State, user: User) -> UserName {
  db.names.get(user.id) else panic("every account is saved with a name")
}

// Who is signed in, and which parts of the app the page should offer them.
pub data Me { name: UserName, areas: List<Text>, is_officer: Bool, is_admin: Bool }

export query me(user: User, db: State) -> Me {
  Me {
    name: own_name(db, user),
    areas: access.own_area_names(db, user),
    is_officer: user.role >= Role.officer.rank(),
    is_admin: user.role >= Role.admin.rank(),
  }
}

// The first admin starts out as "Admin", and an invitation may have a name misspelled.
export mutation rename(user: User, edit db: State, name: Edit<UserName>) -> UserName {
  new_name = name.over(own_name(db, user))
  db.names.put(user.id, new_name)
  new_name
}

// An officers' screen that has nothing to load awaits this, so that a worker is turned away before
// filling it in.
export query check_is_officer(_: Staff) {}

export mutation sign_in(edit session: Session, email: Text, password: Password) by anyone {
  safe to repeat

  backend.sign_in(edit session, email, password, database)
}

export mutation change_password(
  edit session: Session,
  user: User,
  old_password: Password,
  new_password: Password,
) {
  backend.change_password(edit session, user, old_password, new_password, database, (_, _) => {})
}
