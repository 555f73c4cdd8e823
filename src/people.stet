// What clerks and admins do to other people's accounts. A clerk can invite judges, and only an
// admin can do the rest, so that no other clerk can keep a judge from voting by locking them out.
// Nobody can change their own account, so an admin is always left.
//
// Nothing here sets a password or an address, since whoever can do that can sign in as anyone, and
// read what's private to them. People choose their own passwords, by a link that's mailed to them.
import calls
import fields
import unicode
import server/backend { After, Staff, Tx }
import server/members
import server/password_reset
import ../share/names
import ./account
import ./account { UserName }
import ./account_mail
import ./lockouts
import ./record
import ./roles
import ./roles { Role }
import ./state { database, State }

// If the role went to whoever joined first, a stranger could take over a new server. If no admin
// can sign in, a new ADMIN_EMAIL adds another, who can then disable the old ones.
pub fn add_first_admin() {
  members.add_admin_from_env_with(
    "ADMIN_EMAIL",
    "ADMIN_PASSWORD",
    database,
    Role.admin.rank(),
    (draft, admin) => { draft.state.names.insert(admin.id, "Admin") },
  )
}

pub data Person {
  key id: Text,
  name: Text,
  email: Text,
  role: Role,
  is_invited: Bool,
  is_disabled: Bool,
  may_change: Bool,
}

pub Person is fields.Fields

export query list(staff: Staff) -> List<Person> {
  database.members().list().items.map(member => Person {
    id: member.id,
    name: account.name_of(database.state(), member.id),
    email: member.name,
    role: roles.with_rank(member.role),
    is_invited: member.invited,
    is_disabled: member.disabled,
    may_change: staff.role >= Role.admin.rank() and member.id != staff.id,
  })
}

pub data Candidate { id: Text, name: Text, email: Text }

// The people whom this clerk could seat on a panel, including any who have only been invited.
export query candidates(staff: Staff) -> List<Candidate> {
  others = database.members().list().items.filter(it => it.id != staff.id and not it.disabled)
  found = others.map(member => Candidate {
    id: member.id,
    name: account.name_of(database.state(), member.id),
    email: member.name,
  })

  found.sorted_by(candidate => candidate.name[..])
}

// Adds a member, and mails them a link. Until they've used it, inviting them again sends a new one.
// Checking the mail settings needs a port, which a transaction can't use. So this returns `After`,
// and Invitation's `save` is the transaction.
export mutation invite(_: Staff, name: UserName, email: Text, role: Role) -> After<Invitation, ()> {
  account_mail.check_can_send()
  After(Invitation { name, email, role })
}

data Invitation { name: UserName, email: Text, role: Role }

Invitation is backend.Change {
  fn save(self, staff: Staff, edit db: State, edit tx: Tx) {
    claim if succeeds { @role is :judge or staff.role >= Role.admin.rank() }

    if @role is not :judge { roles.check_at_least(staff.role, :admin) }
    account.check_name(@name)
    member = password_reset.invite(edit tx, @email, members.as_staff(staff), database)
    members.set_role(edit tx, member.id, @role.rank(), members.as_staff(staff), database)

    // Their name may be on a case. Refusing only when it is would tell this clerk of that case.
    given = db.names.get(member.id) else return db.names.insert(member.id, @name)

    // An older name with no letter or digit can't be given again, so any other will do.
    can_be_matched = names.fault(as_shown(given)) is none
    if can_be_matched and as_shown(given) != as_shown(@name) {
      fail calls.invalid(
        "They've already been invited, as {names.in_line(as_shown(given))}. Use that name to send a new link.",
        field: "name",
      )
    }
  }
}

// A page doesn't show a name's extra spaces or control characters, or how its accents were typed.
fn as_shown(name: Str) -> Text { unicode.words(unicode.nfc(names.alone(name))).join(" ") }

// Removes someone who hasn't accepted, which ends their link and frees their address. Their name
// stays, since it may be on a panel.
export mutation withdraw(staff: Staff, edit db: State, edit tx: Tx, id: Text) {
  claim if succeeds { staff.role >= Role.admin.rank() }
  claim if succeeds { record.adds_lockout(old db, db, id, tx.now) }

  roles.check_at_least(staff.role, :admin)
  members.withdraw_invitation(edit tx, id, members.as_staff(staff), database)
  lockouts.note(edit db, id, tx.now)
}

export mutation set_role(staff: Staff, edit _db: State, edit tx: Tx, id: Text, role: Role) {
  claim if succeeds { staff.role >= Role.admin.rank() }

  roles.check_at_least(staff.role, :admin)
  members.set_role(edit tx, id, role.rank(), members.as_staff(staff), database)
}

// For someone who has left. They're signed out and can't sign in, and their rows stay.
export mutation set_disabled(
  staff: Staff,
  edit db: State,
  edit tx: Tx,
  id: Text,
  is_disabled: Bool,
) {
  claim if succeeds { staff.role >= Role.admin.rank() }
  claim if succeeds and is_disabled { record.adds_lockout(old db, db, id, tx.now) }
  claim is_disabled or identical(db, old db)

  roles.check_at_least(staff.role, :admin)
  if is_disabled {
    members.disable(edit tx, id, members.as_staff(staff), database)
    lockouts.note(edit db, id, tx.now)
  } else {
    members.enable(edit tx, id, members.as_staff(staff), database)
  }
}
