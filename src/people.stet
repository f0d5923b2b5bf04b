// What directors do to other people's accounts. They can demote or disable each other, but nobody
// can change their own account, so a director is always left.
//
// Nothing here sets a password or an address, since whoever can do that can sign in as anyone, and
// read what's private to them. People choose their own passwords, by a link that's mailed to them.
import calls
import fields
import server/backend { After, Staff, Tx }
import server/members
import server/password_reset
import ./account
import ./account_mail
import ./departments
import ./roles { Role }
import ./state { database, Name, SentInvitation, State }

// Nobody could invite the first director, so the settings add them. If no director can sign in, a
// new ADMIN_EMAIL adds another, who can then disable the old ones.
pub fn add_first_director() {
  members.add_admin_from_env_with(
    "ADMIN_EMAIL",
    "ADMIN_PASSWORD",
    database,
    Role.director.rank(),
    (draft, director) => { draft.state.names.insert(director.id, "Finance director") },
  )
}

pub data Person {
  key id: Text,
  name: Text,
  email: Text,
  role: Role,
  is_invited: Bool,
  is_disabled: Bool,
  may_change: Bool,
}

pub Person is fields.Fields

export query list(staff: Staff) -> List<Person> {
  database.members().list().items.map(member => Person {
    id: member.id,
    name: account.name_of(database.state(), member.id),
    email: member.name,
    role: roles.with_rank(member.role),
    is_invited: member.invited,
    is_disabled: member.disabled,
    may_change: member.id != staff.id,
  })
}

// Adds a member, and mails them a link. Until they've used it, inviting them again sends a new one.
// Checking the mail settings needs a port, which a transaction can't use. So this returns `After`,
// and Invitation's `save` is the transaction.
export mutation invite(_: Staff, name: Name, email: Text, role: Role) -> After<Invitation, ()> {
  account_mail.check_can_send()
  After(Invitation { name, email, role })
}

data Invitation { name: Name, email: Text, role: Role }

Invitation is backend.Change {
  fn save(self, staff: Staff, edit db: State, edit tx: Tx) {
    member = send_link(staff, edit db, edit tx, @email)
    members.set_role(edit tx, member.id, @role.rank(), members.as_staff(staff), database)
    db.names.put(member.id, @name)
  }
}

// Mails a new link. This takes only an id, so an old screen can't bring back an account or a role.
export mutation invite_again(_: Staff, id: Text) -> After<NewLink, ()> {
  account_mail.check_can_send()
  After(NewLink { id })
}

data NewLink { id: Text }

NewLink is backend.Change {
  fn save(self, staff: Staff, edit db: State, edit tx: Tx) {
    member = tx.members.get(@id) else fail calls.not_found("That invitation has been withdrawn.")
    if not member.invited {
      fail calls.invalid("They've already accepted their invitation.")
    }

    if member.disabled { fail calls.invalid("Enable their account first.") }
    _ = send_link(staff, edit db, edit tx, member.name)
  }
}

// An invitation belongs to whoever sent its latest link.
fn send_link(staff: Staff, edit db: State, edit tx: Tx, email: Str) -> members.Member {
  member = password_reset.invite(edit tx, email, members.as_staff(staff), database)
  db.invitations.put(member.id, SentInvitation { sender_id: tx.user_id })
  member
}

// Removes someone who hasn't accepted, which ends their link and frees their address.
export mutation withdraw(staff: Staff, edit db: State, edit tx: Tx, id: Text) {
  members.withdraw_invitation(edit tx, id, members.as_staff(staff), database)
  db.names.remove(id)
  db.invitations.remove(id)
  departments.remove_head(edit db, id)
}

export mutation set_role(staff: Staff, edit db: State, edit tx: Tx, id: Text, role: Role) {
  members.set_role(edit tx, id, role.rank(), members.as_staff(staff), database)
  if role != :director { revoke_invitations(staff, edit db, edit tx, id) }
}

// For someone who has left. They're signed out and can't sign in, and their rows stay.
export mutation set_disabled(
  staff: Staff,
  edit db: State,
  edit tx: Tx,
  id: Text,
  is_disabled: Bool,
) {
  if is_disabled {
    members.disable(edit tx, id, members.as_staff(staff), database)
    revoke_invitations(staff, edit db, edit tx, id)
  } else {
    members.enable(edit tx, id, members.as_staff(staff), database)
  }
}

// Otherwise a director who is removed could come back, by having invited an address of their own.
fn revoke_invitations(staff: Staff, edit db: State, edit tx: Tx, sender_id: Str) {
  for (id, sent) in db.invitations.all().to_list() {
    if sent.sender_id != sender_id { continue }
    members.disable(edit tx, id, members.as_staff(staff), database)
    db.invitations.put(id, SentInvitation { ..sent, is_revoked: true })
  }
}
