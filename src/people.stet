// What organizers and admins do to other people's accounts.
//
// Nothing here sets a password or an address, since whoever can do that can sign in as anyone, and
// read what's private to them. People choose their own passwords, by a link that's mailed to them.
import calls
import server/backend { After, Staff, Tx }
import server/members
import server/password_reset
import ./access
import ./account
import ./account_mail
import ./profiles { Details }
import ./roles { Role }
import ./state { database, State, UserName }

// If the role went to whoever joined first, a stranger could take over a new server. If no admin
// can sign in, a new ADMIN_EMAIL adds another, who can then disable the old ones.
pub fn add_first_admin() {
  members.add_admin_from_env_with(
    "ADMIN_EMAIL",
    "ADMIN_PASSWORD",
    database,
    Role.admin.rank(),
    (draft, admin) => { draft.state.names.insert(admin.id, "Admin") },
  )
}

pub data Person {
  key id: Text,
  name: Text,
  email: Text,
  role: Role,
  details: Details,
  manager_name: Text?,
  is_invited: Bool,
  is_disabled: Bool,
  may_change: Bool,
}

export query list(organizer: Staff) -> List<Person> { current(organizer) }

pub fn current(organizer: Staff) -> List<Person> {
  // The accounts are read first, so that one that has just been added already has its name.
  accounts = database.members().list().items
  everyone(organizer, accounts, database.state())
}

pub fn everyone(organizer: Staff, accounts: [members.Member], db: State) -> List<Person> {
  accounts.map(member => Person {
    id: member.id,
    name: account.name_of(db, member.id),
    email: member.name,
    role: roles.with_rank(member.role),
    details: profiles.details_of(db, member.id),
    manager_name: db.manager_of(member.id).map(id => account.name_of(db, id)),
    is_invited: member.invited,
    is_disabled: member.disabled,
    may_change: access.may_change_account(organizer, member),
  })
}

// Adds a member, and mails them a link. Until they've used it, inviting them again sends a new one.
// Checking the mail settings needs a port, which a transaction can't use. So this returns `After`,
// and Invitation's `save` is the transaction.
export mutation invite(_: Staff, name: UserName, email: Text, role: Role) -> After<Invitation, ()> {
  account_mail.check_can_send()
  After(Invitation { name, email, role })
}

data Invitation { name: UserName, email: Text, role: Role }

Invitation is backend.Change {
  fn save(self, organizer: Staff, edit db: State, edit tx: Tx) {
    if @role is not :member { access.check_may_give_roles(organizer) }
    member = password_reset.invite(edit tx, @email, members.as_staff(organizer), database)
    members.set_role(edit tx, member.id, @role.rank(), members.as_staff(organizer), database)
    db.names.put(member.id, @name)
  }
}

// Mails a new link to someone who hasn't accepted, and ends their old one. That's their only way in
// once the old one has ended, since they get no reset link.
export mutation invite_again(_: Staff, id: Text) -> After<Renewal, ()> {
  account_mail.check_can_send()
  After(Renewal { id })
}

data Renewal { id: Text }

Renewal is backend.Change {
  fn save(self, organizer: Staff, edit db: State, edit tx: Tx) {
    claim identical(db, old db)
    claim never uses members.set_role

    member = tx.members.get(@id) else fail calls.not_found("That invitation has been withdrawn.")
    name = account.name_of(db, @id)
    if not member.invited { fail calls.invalid("{name} has already accepted.") }
    if member.disabled { fail calls.invalid("{name}'s account is disabled.") }
    _ = password_reset.invite(edit tx, member.name, members.as_staff(organizer), database)
  }
}

// Removes someone who hasn't accepted, which ends their link and frees their address. Their name
// stays, since they may have been nominated.
export mutation withdraw(organizer: Staff, edit db: State, edit tx: Tx, id: Text) {
  members.withdraw_invitation(edit tx, id, members.as_staff(organizer), database)
  profiles.set_has_left(edit db, id, true)
}

export mutation set_role(organizer: Staff, edit _db: State, edit tx: Tx, id: Text, role: Role) {
  access.check_may_give_roles(organizer)
  members.set_role(edit tx, id, role.rank(), members.as_staff(organizer), database)
}

// For someone who has left. They're signed out and can't sign in, and their rows stay.
export mutation set_disabled(
  organizer: Staff,
  edit db: State,
  edit tx: Tx,
  id: Text,
  is_disabled: Bool,
) {
  if is_disabled {
    members.disable(edit tx, id, members.as_staff(organizer), database)
  } else {
    members.enable(edit tx, id, members.as_staff(organizer), database)
  }

  profiles.set_has_left(edit db, id, is_disabled)
}
