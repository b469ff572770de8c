// Joining, signing in, and a user's own account.
import calls { Edit }
import server/backend { Password, Session, Tx, User }
import ../share/direction
import ../share/joining { anyone_may_join }
import ./access
import ./account_mail
import ./roles
import ./roles { Role }
import ./state { database, State }

pub type UserName = state.UserName

// A name is saved in the change that adds its account, and removed only with that.
pub fn name_of(db: State, user_id: Str) -> UserName {
  db.names.get(user_id) else panic("every account is saved with a name")
}

pub fn check_new_name(name: Str) {
  if direction.has_controls(name) {
    fail calls.invalid("That name {direction.why_refused}", field: "name")
  }
}

pub data Profile { name: UserName, role: Role }

// This is all that someone may see while they wait to be let in.
export query me(user: User, db: State) -> Profile {
  Profile { name: name_of(db, user.id), role: roles.with_rank(user.role) }
}

export mutation rename(edit db: State, edit tx: Tx, name: Edit<UserName>) -> UserName {
  access.check_may_rename_self(tx)
  change_name(edit db, tx.user_id, name)
}

pub fn change_name(edit db: State, user_id: Str, name: Edit<UserName>) -> UserName {
  new_name = name.over(name_of(db, user_id))
  check_new_name(new_name)
  db.names.put(user_id, new_name)
  new_name
}

// The page calls this twice: the first call mails a code, and the second brings it. Without that, a
// stranger could take someone's address, and be given their records by an instructor who goes by
// it. The function that's passed last runs in the transaction that adds the user. It can refuse
// them or save rows.
export mutation join(
  edit session: Session,
  name: UserName,
  email: Text,
  password: Password,
  code: Text?,
) by anyone {
  safe to repeat

  if not anyone_may_join { fail calls.forbidden("You need an invitation to join.") }
  check_new_name(name)
  account_mail.check_can_send()
  backend.sign_up_with_code(edit session, email, password, code, database, (draft, user) => {
    draft.state.names.insert(user.id, name)
  })
}

export mutation sign_in(edit session: Session, email: Text, password: Password) by anyone {
  safe to repeat

  backend.sign_in(edit session, email, password, database)
}

export mutation change_password(
  edit session: Session,
  user: User,
  old_password: Password,
  new_password: Password,
) {
  backend.change_password(edit session, user, old_password, new_password, database, (_, _) => {})
}
