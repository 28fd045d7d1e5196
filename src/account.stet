// Signing in, and a user's own account. People only join by an invitation, from people.stet.
import calls { Edit }
import server/backend { Password, Session, User }
import ./access
import ./roles { Role }
import ./state { database, State }

pub type UserName = state.UserName

pub fn name_of(db: State, user_id: Str) -> Text { db.names.get(user_id) else "" }

pub data Me { name: Text, role: Role, is_underwriter: Bool }

export query me(user: User, db: State) -> Me {
  role = roles.with_rank(user.role)
  Me { name: name_of(db, user.id), role, is_underwriter: access.is_underwriter(user) }
}

// This is true until a start has been given the settings for the first lead.
export query has_no_accounts(_user: User?, db: State) -> Bool by anyone { db.names.size() == 0 }

// Agents see an underwriter's name on each note, and the first lead starts without one.
export mutation rename(user: User, edit db: State, name: Edit<UserName>) -> UserName {
  new_name = name.over(db.names.get(user.id) else panic("every account has a name"))
  db.names.put(user.id, new_name)
  new_name
}

// The advice is confidential, so this refuses everyone. The page never calls it, and it's only here
// to tell anyone who does why they can't join.
// allow(unread): A request has to fit these parameters to get this refusal, and not a 400.
export mutation join(
  edit _session: Session,
  name: UserName,
  email: Text,
  password: Password,
  code: Text?,
) by anyone {
  safe to repeat

  fail calls.forbidden("You need an invitation to join.")
}

export mutation sign_in(edit session: Session, email: Text, password: Password) by anyone {
  safe to repeat

  backend.sign_in(edit session, email, password, database)
}

export mutation change_password(
  edit session: Session,
  user: User,
  old_password: Password,
  new_password: Password,
) {
  backend.change_password(edit session, user, old_password, new_password, database, (_, _) => {})
}
