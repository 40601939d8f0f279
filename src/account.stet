// Signing in, and a user's own account. Everyone has to be invited, since jobs hold customers'
// addresses and phone numbers.
import calls
import server/backend { Password, Session, User }
import ./access
import ./state { database, State }

pub type UserName = state.UserName

pub fn name_of(db: State, user_id: Str) -> Text { db.names.get(user_id) else "" }

// The page goes by these answers, and doesn't compare roles itself.
pub data Me { id: Text, name: Text, is_in_office: Bool, may_dispatch: Bool, is_admin: Bool }

export query me(user: User, db: State) -> Me {
  Me {
    id: user.id,
    name: name_of(db, user.id),
    is_in_office: access.is_in_office(user),
    may_dispatch: access.may_dispatch(user),
    is_admin: access.is_admin(user.role),
  }
}

// The page never calls this. It only tells anyone who does why they can't join.
export mutation join(
  edit _: Session,
  name: UserName,
  email: Text,
  password: Password,
  code: Text?,
) by anyone {
  safe to repeat

  // These stay, since the server would otherwise refuse a call for its fields, in other words.
  _ = (name, email, password, code)
  fail calls.forbidden("You need an invitation to join.")
}

export mutation sign_in(edit session: Session, email: Text, password: Password) by anyone {
  safe to repeat

  backend.sign_in(edit session, email, password, database)
}

export mutation change_password(
  edit session: Session,
  user: User,
  old_password: Password,
  new_password: Password,
) {
  backend.change_password(edit session, user, old_password, new_password, database, (_, _) => {})
}
