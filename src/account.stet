// Signing in, and a user's own account.
import calls
import server/backend { Password, Session, User }
import ./roles
import ./rows
import ./state { database, State }

pub type UserName = rows.UserName

pub fn name_of(db: State, user_id: Str) -> Text { db.names.get(user_id) else "" }

// The page goes by this to choose what to offer. The server checks each call for itself.
pub data Me { name: Text, is_staff: Bool, is_supervisor: Bool }

export query me(user: User, db: State) -> Me {
  Me {
    name: name_of(db, user.id),
    is_staff: roles.is_staff(user.role),
    is_supervisor: roles.is_supervisor(user.role),
  }
}

// Nobody creates their own account, and the page never calls this. It only tells anyone who asks
// that they have to be invited, which `people.invite` does.
// allow(unread): the parameters' names are the fields that such a request has.
export mutation join(
  edit session: Session,
  name: UserName,
  email: Text,
  password: Password,
  code: Text?,
) by anyone {
  safe to repeat

  fail calls.forbidden("You need an invitation to join.")
}

export mutation sign_in(edit session: Session, email: Text, password: Password) by anyone {
  safe to repeat

  backend.sign_in(edit session, email, password, database)
}

export mutation change_password(
  edit session: Session,
  user: User,
  old_password: Password,
  new_password: Password,
) {
  backend.change_password(edit session, user, old_password, new_password, database, (_, _) => {})
}
