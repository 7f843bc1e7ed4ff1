// Joining, signing in, and a user's own account.
import calls
import error
import server/backend { Password, Session, User }
import ./account_mail
import ./roles { Role }
import ./sameness { key_of }
import ./state { database, State }

pub type UserName = state.UserName

const taken_message: error.Sentence =
  "Someone already has that name. Add an initial, or choose another."

pub fn name_of(db: State, user_id: Str) -> Text { db.names.get(user_id) else "" }

pub fn is_taken(db: State, name: Str) -> Bool { db.names.count_by(it => it.key, key_of(name)) > 0 }

// A note says whom to send a game by name alone, so names have to differ.
fn check_not_taken(db: State, name: Str) {
  if is_taken(db, name) { fail calls.invalid("{taken_message}", field: "name") }
}

// Anyone may keep or respell the name that they have, even if they have a namesake.
pub fn set_name(edit db: State, user_id: Str, name: UserName) {
  has_it = db.names.get(user_id) is some(saved) and key_of(saved) == key_of(name)
  if not has_it { check_not_taken(db, name) }
  db.names.put(user_id, name)
}

export query my_name(user: User, db: State) -> Text { name_of(db, user.id) }

export query is_organizer(user: User) -> Bool { user.role >= Role.organizer.rank() }
export query is_admin(user: User) -> Bool { user.role >= Role.admin.rank() }

// The page calls this twice: the first call mails a code, and the second brings it. Without that, a
// stranger could join under someone's address, and organizers would take them for its owner. The
// name is saved in the transaction that adds the account, so a name that's taken refuses both.
export mutation join(
  edit session: Session,
  name: UserName,
  email: Text,
  password: Password,
  code: Text?,
) by anyone {
  safe to repeat

  account_mail.check_can_send()
  if code is none { check_not_taken(database.state(), name) }  // This saves waiting for a mail.
  backend.sign_up_with_code(edit session, email, password, code, database, (draft, user) => {
    set_name(edit draft.state, user.id, name) catch _ {
      fail error.with_field(error.bad_request(taken_message), "name")
    }
  })
}

export mutation sign_in(edit session: Session, email: Text, password: Password) by anyone {
  safe to repeat

  backend.sign_in(edit session, email, password, database)
}

export mutation change_password(
  edit session: Session,
  user: User,
  old_password: Password,
  new_password: Password,
) {
  backend.change_password(edit session, user, old_password, new_password, database, (_, _) => {})
}
