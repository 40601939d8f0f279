// What dispatchers and admins do to other people's accounts. Each can change those of a lower rank,
// and admins can also demote or disable each other. Nobody can change their own, so an admin is
// always left. Only an admin enables anyone but a rider. Someone who is disabled or demoted loses
// the invitations that they've sent, which could otherwise let them back in.
//
// Nothing here sets a password or an address, since whoever can do that can sign in as anyone, and
// read what's private to them. People choose their own passwords, by a link that's mailed to them.
import calls
import fields
import server/backend { After, Staff, Tx }
import server/members
import server/password_reset
import ./access
import ./account
import ./account { UserName }
import ./account_mail
import ./roles
import ./roles { Role }
import ./state { database, State }

// If the role went to whoever joined first, a stranger could take over a new server. If no admin
// can sign in, a new ADMIN_EMAIL adds another, who can then disable the old ones.
pub fn add_first_admin() {
  members.add_admin_from_env_with(
    "ADMIN_EMAIL",
    "ADMIN_PASSWORD",
    database,
    Role.admin.rank(),
    (draft, admin) => { draft.state.names.insert(admin.id, "Admin") },
  )
}

pub data Person {
  key id: Text,
  name: Text,
  email: Text,
  role: Role,
  is_invited: Bool,
  is_disabled: Bool,
  may_change: Bool,
  may_withdraw: Bool,
}

pub Person is fields.Fields

export query list(staff: Staff) -> List<Person> {
  database.members().list().items.map(member => Person {
    id: member.id,
    name: account.name_of(database.state(), member.id),
    email: member.name,
    role: roles.with_rank(member.role),
    is_invited: member.invited,
    is_disabled: member.disabled,
    may_change: access.may_change(staff, member),
    may_withdraw: member.invited and access.may_withdraw(staff, member),
  })
}

// Adds a member, and mails them a link. Until they've used it, inviting them again sends a new one.
// Checking the mail settings needs a port, which a transaction can't use. So this returns `After`,
// and Invitation's `save` is the transaction.
export mutation invite(_: Staff, name: UserName, email: Text, role: Role) -> After<Invitation, ()> {
  account_mail.check_can_send()
  After(Invitation { name, email, role })
}

data Invitation { name: UserName, email: Text, role: Role }

Invitation is backend.Change {
  fn save(self, staff: Staff, edit db: State, edit tx: Tx) {
    member = password_reset.invite(edit tx, @email, members.as_staff(staff), database)

    // A new member is a rider, but someone who is invited again has the role that they were given.
    is_just_a_rider = @role is :rider and member.role == Role.rider.rank()
    if not is_just_a_rider { give_role(staff, edit db, edit tx, member.id, @role) }
    db.names.put(member.id, @name)
    db.inviters.put(member.id, tx.user_id)
  }
}

export mutation withdraw(staff: Staff, edit db: State, edit tx: Tx, id: Text) {
  if tx.members.get(id) is some(invitee) and not access.may_withdraw(staff, invitee) {
    fail calls.forbidden("Only an admin can withdraw the invitation of anyone but a rider.")
  }

  remove_invitee(staff, edit db, edit tx, id)
}

// Removes someone who hasn't accepted, which ends their link and frees their address.
fn remove_invitee(staff: Staff, edit db: State, edit tx: Tx, id: Str) {
  members.withdraw_invitation(edit tx, id, members.as_staff(staff), database)
  db.names.remove(id)
  db.inviters.remove(id)
}

fn withdraw_all_from(staff: Staff, edit db: State, edit tx: Tx, sender_id: Str) {
  claim if succeeds {
    every id: Text {
      if (old db.inviters).row(id) == sender_id
          and (old tx.members).get(id) is some(it)
          and it.invited {
        members.withdraw_invitation(id: id) returned _
      }
    }
  }

  ids = db.inviters.all().keys().filter(id => {
    db.inviters.get(id) == sender_id and tx.members.get(id)?.invited == true
  })

  for done, id in ids {
    invariant every earlier in ids[..done] { members.withdraw_invitation(id: earlier) returned _ }

    remove_invitee(staff, edit db, edit tx, id)
  }
}

export mutation set_role(staff: Staff, edit db: State, edit tx: Tx, id: Text, role: Role) {
  give_role(staff, edit db, edit tx, id, role)
}

// This is the only way to change a role.
pub fn give_role(staff: Staff, edit db: State, edit tx: Tx, id: Str, role: Role) {
  claim if old tx.role < Role.admin.rank() { members.set_role never called }
  claim if succeeds and (old tx.members).get(id) is some(was) and role.rank() < was.role {
    withdraw_all_from(sender_id: id) returned _
  }

  if not access.is_admin(tx.role) {
    fail calls.forbidden("Only an admin can change a role, or invite anyone but a rider.")
  }

  is_lower = tx.members.get(id) is some(member) and role.rank() < member.role
  members.set_role(edit tx, id, role.rank(), members.as_staff(staff), database)
  if is_lower { withdraw_all_from(staff, edit db, edit tx, id) }
}

export mutation set_disabled(
  staff: Staff,
  edit db: State,
  edit tx: Tx,
  id: Text,
  is_disabled: Bool,
) {
  if is_disabled { disable(staff, edit db, edit tx, id) } else { enable(staff, edit tx, id) }
}

// This is the only way to shut someone out. They're signed out and can't sign in, and their rows
// stay.
pub fn disable(staff: Staff, edit db: State, edit tx: Tx, id: Str) {
  claim if succeeds { withdraw_all_from(sender_id: id) returned _ }

  members.disable(edit tx, id, members.as_staff(staff), database)
  withdraw_all_from(staff, edit db, edit tx, id)
}

// This is the only way to let someone back in.
pub fn enable(staff: Staff, edit tx: Tx, id: Str) {
  claim before members.enable(_, enabled_id, _, _) {
    old tx.role >= Role.admin.rank()
      or (old tx.members).get(enabled_id) is some(member) and member.role < Role.office.rank()
  }

  member = tx.members.get(id) else fail calls.not_found()
  if not access.may_enable(tx.role, member) {
    fail calls.forbidden("Only an admin can enable anyone but a rider.")
  }

  members.enable(edit tx, id, members.as_staff(staff), database)
}
