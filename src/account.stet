// Joining, signing in, and a user's own account.
import calls { Edit }
import server/backend { Password, Session, Tx, User }
import ../share/joining { anyone_may_join }
import ../share/names { Fault }
import ./access
import ./account_mail
import ./kept_names
import ./roles { Role }
import ./state { database, State }

pub type UserName = state.UserName

pub fn name_of(db: State, user_id: Str) -> Text { db.names.get(user_id) else "" }

fn own_name(db: State, user_id: Str) -> UserName {
  db.names.get(user_id) else panic("every account has a name")
}

// Call this on any name that's about to be given. A form shows the reason at its field "name".
pub fn check_name(name: Str) {
  if names.fault(name) is some(fault) { fail calls.invalid(reason(fault), field: "name") }
}

table reason(fault: Fault) -> Str {
  :no_letter         => "Enter a name that has a letter or a digit."
  :control_character => "A name can't have a line break, another control character, or a character that overrides the direction of text."
}

export query my_name(user: User, db: State) -> UserName { own_name(db, user.id) }

export mutation change_name(
  _: User,
  edit db: State,
  edit tx: Tx,
  change: Edit<UserName>,
) -> UserName {
  claim if succeeds { db.names.row(tx.user_id) == result }
  claim db.names.differs_only_at(old db.names, tx.user_id)

  // Seats, ballots and seals all go by ids, in the tables that this leaves alone.
  claim if fails {
    identical(db, old db)
  } else {
    identical(db, State {
      ..old db,
      names: db.names,
      former_names: db.former_names,
      seated_names: db.seated_names,
    })
  }

  former = own_name(db, tx.user_id)
  name = change.over(former)
  check_name(name)
  kept_names.keep(:former, edit db.former_names, db.cases, tx.user_id, former)
  kept_names.keep(:seated, edit db.seated_names, db.cases, tx.user_id, former)
  db.names.put(tx.user_id, name)
  name
}

export query is_clerk(user: User) -> Bool { access.is_clerk(user) }
export query is_admin(user: User) -> Bool { user.role >= Role.admin.rank() }

// The page calls this twice: the first call mails a code, and the second brings it. Without that, a
// stranger could take someone's address, and be given their records by staff who go by it. The
// function that's passed last runs in the transaction that adds the user. It can refuse them or
// save rows.
export mutation join(
  edit session: Session,
  name: UserName,
  email: Text,
  password: Password,
  code: Text?,
) by anyone {
  safe to repeat

  if not anyone_may_join { fail calls.forbidden("You need an invitation to join.") }
  check_name(name)
  account_mail.check_can_send()
  backend.sign_up_with_code(edit session, email, password, code, database, (draft, user) => {
    draft.state.names.insert(user.id, name)
  })
}

export mutation sign_in(edit session: Session, email: Text, password: Password) by anyone {
  safe to repeat

  backend.sign_in(edit session, email, password, database)
}

export mutation change_password(
  edit session: Session,
  user: User,
  old_password: Password,
  new_password: Password,
) {
  backend.change_password(edit session, user, old_password, new_password, database, (_, _) => {})
}
