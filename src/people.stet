// What clerks and admins do to other people's accounts. Each can change those of a lower rank, and
// admins can also demote or disable each other. Nobody can change their own, so an admin is always
// left.
//
// Nothing here sets a password or an address, since whoever can do that can sign in as anyone, and
// read what's private to them. People choose their own passwords, by a link that's mailed to them.
import calls
import fields
import server/backend { After, Staff, Tx, User }
import server/members
import server/password_reset
import ./access
import ./account
import ./account { UserName }
import ./account_mail
import ./roles
import ./roles { Role }
import ./state { database, State }

// If the role went to whoever joined first, a stranger could take over a new server. If no admin
// can sign in, a new ADMIN_EMAIL adds another, who can then disable the old ones.
pub fn add_first_admin() {
  members.add_admin_from_env_with(
    "ADMIN_EMAIL",
    "ADMIN_PASSWORD",
    database,
    Role.admin.rank(),
    (draft, admin) => { draft.state.names.insert(admin.id, "Admin") },
  )
}

pub data Person {
  key id: Text,
  name: Text,
  email: Text,
  role: Role,
  is_stand: Bool,
  is_invited: Bool,
  is_disabled: Bool,
  may_change: Bool,
}

pub Person is fields.Fields

export query list(staff: Staff) -> List<Person> {
  database.members().list().items.map(member => Person {
    id: member.id,
    name: account.name_of(database.state(), member.id),
    email: member.name,
    role: roles.with_rank(member.role),
    is_stand: database.state().stands.has(member.id),
    is_invited: member.invited,
    is_disabled: member.disabled,
    may_change: member.role < staff.role
      or (member.role == staff.role and staff.role >= Role.admin.rank() and member.id != staff.id),
  })
}

// Adds a member, and mails them a link. Until they've used it, inviting them again sends a new one.
// Checking the mail settings needs a port, which a transaction can't use. So this returns `After`,
// and Invitation's `save` is the transaction.
export mutation invite(_: Staff, name: UserName, email: Text, role: Role) -> After<Invitation, ()> {
  account_mail.check_can_send()
  After(Invitation { name, email, role })
}

data Invitation { name: UserName, email: Text, role: Role }

Invitation is backend.Change {
  fn save(self, staff: Staff, edit db: State, edit tx: Tx) {
    claim before members.set_role(_, id, rank) { rank == 0 or not (old db).stands.has(id) }

    if @role is not :customer { roles.check_at_least(staff.role, :admin) }
    member = password_reset.invite(edit tx, @email, members.as_staff(staff), database)
    check_may_have_role(db, member.id, @role)
    members.set_role(edit tx, member.id, @role.rank(), members.as_staff(staff), database)
    db.names.put(member.id, @name)
  }
}

// Removes someone who hasn't accepted, which ends their link and frees their address.
export mutation withdraw(staff: Staff, edit db: State, edit tx: Tx, id: Text) {
  members.withdraw_invitation(edit tx, id, members.as_staff(staff), database)
  if db.stands.has(id) {
    roles.check_at_least(staff.role, :admin)
    db.stands.remove(id)
  }

  db.names.remove(id)
}

export mutation set_role(staff: Staff, edit db: State, edit tx: Tx, id: Text, role: Role) {
  claim before members.set_role(_, given_to, rank) {
    rank == 0 or not (old db).stands.has(given_to)
  }

  roles.check_at_least(staff.role, :admin)
  check_may_have_role(db, id, role)
  members.set_role(edit tx, id, role.rank(), members.as_staff(staff), database)
}

fn check_may_have_role(db: State, id: Str, role: Role) {
  if role is not :customer and db.stands.has(id) {
    fail calls.invalid("A stand can't be a clerk or an admin. Make it a customer first.")
  }
}

// A stand is an unattended tablet, at which anyone can take a paper ticket.
export mutation set_stand(staff: Staff, edit db: State, edit tx: Tx, id: Text, is_stand: Bool) {
  claim if succeeds and is_stand {
    (old tx).members.get(id) is some(it) and it.role < Role.clerk.rank()
  }

  roles.check_at_least(staff.role, :admin)
  member = tx.members.get(id) else fail calls.not_found()
  if not is_stand {
    db.stands.remove(id)
    tx.withhold_stored_responses(id)  // They have codes in them.
    return
  }

  if member.role >= Role.clerk.rank() {
    fail calls.invalid("Only a customer's account can be a stand.")
  }

  if db.open_ticket_of(id) is some(held) {
    fail calls.invalid("They hold ticket {held.number}, so they can't be a stand yet.")
  }

  db.stands.put(id, ())
}

// For someone who has left. They're signed out and can't sign in, and their rows stay.
export mutation set_disabled(
  staff: Staff,
  edit db: State,
  edit tx: Tx,
  id: Text,
  is_disabled: Bool,
) {
  // While someone holds a ticket, only an admin can disable them.
  claim before members.disable(_, disabled_id) {
    staff.role >= Role.admin.rank() or not access.has_ticket(old db, disabled_id)
  }

  if is_disabled {
    access.check_may_disable(db, User.of_staff(staff), id)
    members.disable(edit tx, id, members.as_staff(staff), database)
  } else {
    members.enable(edit tx, id, members.as_staff(staff), database)
  }
}
