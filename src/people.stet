// What admins do to other people's accounts. They can demote or disable each other, but nobody can
// change their own, so an admin is always left. Only an admin counts as `Staff`.
//
// Nothing here sets a password or an address, since whoever can do that can sign in as anyone, and
// read what's private to them. People choose their own passwords, by a link that's mailed to them.
import calls { Seen }
import server/backend { After, Staff, Tx }
import server/members
import server/password_reset
import ./account
import ./account { UserName }
import ./account_mail
import ./departments
import ./roles
import ./roles { Role }
import ./state { database, State }

// The first admin has nobody to invite them, so they come from the settings. If no admin can sign
// in, a new ADMIN_EMAIL adds another, who can then disable the old ones.
pub fn add_first_admin() {
  members.add_admin_from_env_with(
    "ADMIN_EMAIL",
    "ADMIN_PASSWORD",
    database,
    Role.admin.rank(),
    (draft, admin) => { draft.state.names.insert(admin.id, "Admin") },
  )
}

pub data Person {
  key id: Text,
  name: Text,
  email: Text,
  role: Role,
  is_invited: Bool,
  is_disabled: Bool,
  may_change: Bool,
}

export query list(staff: Staff) -> List<Person> {
  database.members().list().items.map(member => Person {
    id: member.id,
    name: account.name_of(database.state(), member.id),
    email: member.name,
    role: roles.with_rank(member.role),
    is_invited: member.invited,
    is_disabled: member.disabled,
    may_change: member.id != staff.id,
  })
}

// Adds a member, and mails them a link. Until they've used it, inviting them again sends a new one.
// Checking the mail settings needs a port, which a transaction can't use. So this returns `After`,
// and Invitation's `save` is the transaction.
export mutation invite(_: Staff, name: UserName, email: Text, role: Role) -> After<Invitation, ()> {
  run in background

  account_mail.check_can_send()
  After(Invitation { name, email, role })
}

data Invitation { name: UserName, email: Text, role: Role }

Invitation is backend.Change {
  fn save(self, staff: Staff, edit db: State, edit tx: Tx) {
    member = password_reset.invite(edit tx, @email, members.as_staff(staff), database)

    // The form doesn't show what an earlier invitation says, so it mustn't replace that.
    if db.names.get(member.id) is some(name) and (name != @name or member.role != @role.rank()) {
      fail calls.invalid(
        "That address has been invited with another name or role. To send a new link, enter them as they're listed. To change the name, withdraw the invitation first."
      )
    }

    members.set_role(edit tx, member.id, @role.rank(), members.as_staff(staff), database)
    db.names.put(member.id, @name)
  }
}

// Removes someone who hasn't accepted, which ends their link and frees their address.
export mutation withdraw(staff: Staff, edit db: State, edit tx: Tx, id: Text) {
  run in background

  members.withdraw_invitation(edit tx, id, members.as_staff(staff), database)
  db.names.remove(id)
  departments.remove_editor(edit db, id)
}

// Someone's role as an admin saw it, when they chose another.
pub data SeenRole { key id: Text, role: Role }

export mutation set_role(
  staff: Staff,
  edit _db: State,
  edit tx: Tx,
  seen: Seen<SeenRole>,
  role: Role,
) {
  run in background

  id = seen.value.id
  member = tx.members.get(id) else fail calls.not_found("That account has been removed.")
  seen.check_unchanged(SeenRole { id, role: roles.with_rank(member.role) })
  members.set_role(edit tx, id, role.rank(), members.as_staff(staff), database)
}

// For someone who has left. They're signed out and can't sign in, and what they wrote stays.
// They stop being an editor too, so that readers aren't told to ask them.
export mutation set_disabled(
  staff: Staff,
  edit db: State,
  edit tx: Tx,
  id: Text,
  is_disabled: Bool,
) {
  run in background

  if is_disabled {
    members.disable(edit tx, id, members.as_staff(staff), database)
    departments.remove_editor(edit db, id)
  } else {
    members.enable(edit tx, id, members.as_staff(staff), database)
  }
}
