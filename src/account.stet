// Signing in, and a user's own account. Accounts come only from invitations, in people.stet.
import calls
import time
import server/backend { Now, Password, Session, User }
import ./access
import ./districts
import ./state { database, State }

pub type UserName = state.UserName

pub fn name_of(db: State, user_id: Str) -> Text { db.names.get(user_id) else "" }

// A manager has no district. `today` is the date in the region, wherever the user is.
pub data Me { name: Text, is_manager: Bool, district: districts.District?, today: time.Date }

export query me(user: User, db: State, now: Now) -> Me {
  Me {
    name: name_of(db, user.id),
    is_manager: access.is_manager(user),
    district: districts.of_engineer(db, user.id),
    today: db.today(now),
  }
}

// The page never calls this. It only tells a stranger who tries to sign up why they can't.
export mutation join(
  edit _: Session,
  name: UserName,
  email: Text,
  password: Password,
  code: Text?,
) by anyone {
  safe to repeat

  _ = (name, email, password, code)  // Without these, the refusal would be about an unknown field.
  fail calls.forbidden("You need an invitation to join.")
}

export mutation sign_in(edit session: Session, email: Text, password: Password) by anyone {
  safe to repeat

  backend.sign_in(edit session, email, password, database)
}

export mutation change_password(
  edit session: Session,
  user: User,
  old_password: Password,
  new_password: Password,
) {
  backend.change_password(edit session, user, old_password, new_password, database, (_, _) => {})
}
