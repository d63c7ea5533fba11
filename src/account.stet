// Joining, signing in, and a user's own account.
import calls { Edit }
import error
import server/backend { Password, Session, Tx, User }
import ../share/joining { anyone_may_join }
import ./account_mail
import ./history
import ./names
import ./roles
import ./state { database, State }

pub type UserName = state.UserName

pub fn name_of(db: State, user_id: Str) -> Text { db.names.get(user_id) else "" }

export query my_name(user: User, db: State) -> UserName {
  db.names.get(user.id) else panic("every account is added with a name")
}

// The history goes by name, and the first manager starts without one.
export mutation rename(
  user: User,
  edit db: State,
  edit tx: Tx,
  change: Edit<UserName>,
) -> UserName {
  was = my_name(user, db)
  name = change.over(was)
  if name == was { return name }
  names.set(edit db, tx.user_id, name)
  if names.is_free(db, tx.user_id, was) { _ = names.hold(edit db, tx.user_id, was) }
  history.record_author_renamed(user, edit db, edit tx, was)
  name
}

export query is_manager(user: User) -> Bool { roles.is_manager(user.role) }

// The page calls this twice: the first call mails a code, and the second brings it. Without that, a
// stranger could take someone's address, and be given their records by staff who go by it. The
// function that's passed last runs in the transaction that adds the user. It can refuse them or
// save rows.
export mutation join(
  edit session: Session,
  name: UserName,
  email: Text,
  password: Password,
  code: Text?,
) by anyone {
  safe to repeat

  if not anyone_may_join { fail calls.forbidden("You need an invitation to join.") }
  account_mail.check_can_send()
  backend.sign_up_with_code(edit session, email, password, code, database, (draft, user) => {
    names.set(edit draft.state, user.id, name) catch _ { fail error.conflict(code: "name_taken") }
  })
}

export mutation sign_in(edit session: Session, email: Text, password: Password) by anyone {
  safe to repeat

  backend.sign_in(edit session, email, password, database)
}

export mutation change_password(
  edit session: Session,
  user: User,
  old_password: Password,
  new_password: Password,
) {
  backend.change_password(edit session, user, old_password, new_password, database, (_, _) => {})
}
