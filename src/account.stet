// Joining, signing in, and a user's own account.
import calls
import error
import unicode
import server/backend { Password, Session, User }
import ./account_mail
import ./naming
import ./roles { Role }
import ./state { database, State }

pub type UserName = state.UserName

pub fn name_of(db: State, user_id: Str) -> Text { db.names.get(user_id) else "" }

pub fn give_name(edit db: State, user_id: Text, name: UserName) {
  if why_refused(db, user_id, name) is some(why) {
    fail error.with_field(error.bad_request(why), "name")
  }

  db.names.put(user_id, name)
}

// An account may keep the name that it has, even one from before these checks that would fail them.
// That's also why they aren't in the type UserName, which saved names have to fit. The rule in
// rules.stet checks this function, so the two are written apart.
fn why_refused(db: State, user_id: Text, name: UserName) -> error.Sentence? {
  // Keeping a name goes by `name_key`, and having another's by `key_of`. naming.stet says why.
  own = db.names.get(user_id)
  if own is some(it) and unicode.name_key(it) == unicode.name_key(name) { return none }

  key = naming.key_of(name)
  if key.is_empty() { return "Enter a name that can be seen." }
  if naming.has_direction_control(name) {
    return "A name can't have characters that set the direction of text."
  }

  own_count = if own is some(it) and naming.key_of(it) == key { 1 } else { 0 }
  if key == naming.key_of(state.admin_name) or db.names.count_by(it => it.name, key) > own_count {
    return "That name is taken. Choose another."
  }

  none
}

export query my_name(user: User, db: State) -> Text { name_of(db, user.id) }

export query is_editor(user: User) -> Bool { state.is_editor(user) }
export query is_admin(user: User) -> Bool { user.role >= Role.admin.rank() }

// The page calls this twice: the first call mails a code, and the second brings it. Without that, a
// stranger could take someone's address, and be given a role by an admin who goes by it. The
// function that's passed last runs in the transaction that adds the user. It can refuse them or
// save rows.
export mutation join(
  edit session: Session,
  name: UserName,
  email: Text,
  password: Password,
  code: Text?,
) by anyone {
  safe to repeat

  account_mail.check_can_send()
  backend.sign_up_with_code(edit session, email, password, code, database, (draft, user) => {
    give_name(edit draft.state, user.id, name)
  })
}

export mutation sign_in(edit session: Session, email: Text, password: Password) by anyone {
  safe to repeat

  backend.sign_in(edit session, email, password, database)
}

export mutation change_password(
  edit session: Session,
  user: User,
  old_password: Password,
  new_password: Password,
) {
  backend.change_password(edit session, user, old_password, new_password, database, (_, _) => {})
}
