// What managers and admins do to other people's accounts. Each can change those of a lower rank,
// and admins can also demote or disable each other. Nobody can change their own, so an admin is
// always left.
//
// Nothing here sets a password or an address, since whoever can do that can sign in as anyone, and
// read what's private to them. People choose their own passwords, by a link that's mailed to them.
import settings
import server/backend { After, Staff, Tx }
import server/config
import server/members
import server/password_reset
import ./access
import ./account
import ./account { UserName }
import ./account_mail
import ./leads
import ./names
import ./roles
import ./roles { Role }
import ./state { database, Sender, State }

// If the role went to whoever came first, a stranger could take over a new server. If no admin
// can sign in, a new ADMIN_EMAIL adds another, who can then disable the old ones.
pub fn add_first_admin() {
  name = UserName.of("{settings.text("ADMIN_NAME") else "Admin"}")
    else fail config.invalid("ADMIN_NAME", "set it to a name of up to 100 characters")

  members.add_admin_from_env_with(
    "ADMIN_EMAIL",
    "ADMIN_PASSWORD",
    database,
    Role.admin.rank(),
    (draft, admin) => {
      // This admin alone may take a name that's in use, and the rules go by who makes the change.
      is_new_admin = draft.tx.user_id == admin.id
        and access.is_admin(draft.tx.role)
        and not draft.state.names.has(admin.id)
      if not is_new_admin { panic("the library adds an admin in a change of their own") }
      account.set_name(edit draft.state, admin.id, name)
    },
  )
}

pub data Person {
  key id: Text,
  name: Text,
  email: Text,
  role: Role,
  is_invited: Bool,
  is_disabled: Bool,
  may_change: Bool,
}

export query list(staff: Staff) -> List<Person> {
  database.members().list().items.map(member => Person {
    id: member.id,
    name: account.name_of(database.state(), member.id),
    email: member.name,
    role: roles.with_rank(member.role),
    is_invited: member.invited,
    is_disabled: member.disabled,
    may_change: member.role < staff.role
      or (member.role == staff.role and staff.role >= Role.admin.rank() and member.id != staff.id),
  })
}

// Adds a member, and mails them a link. Until they've used it, inviting them again sends a new one.
// Checking the mail settings needs a port, which a transaction can't use. So this returns `After`,
// and Invitation's `save` is the transaction.
export mutation invite(_: Staff, name: UserName, email: Text, role: Role) -> After<Invitation, ()> {
  account_mail.check_can_send()
  After(Invitation { name, email, role })
}

data Invitation { name: UserName, email: Text, role: Role }

Invitation is backend.Change {
  fn save(self, staff: Staff, edit db: State, edit tx: Tx) {
    names.check_readable(@name)
    if @role is not :member { roles.check_at_least(staff.role, :admin) }
    member = password_reset.invite(edit tx, @email, members.as_staff(staff), database)
    members.set_role(edit tx, member.id, @role.rank(), members.as_staff(staff), database)
    account.check_name_is_free(db, member.id, @name)
    account.set_name(edit db, member.id, @name)
    db.senders.put(member.id, Sender { user_id: tx.user_id, rank: tx.role })
  }
}

// Removes someone who hasn't accepted, which ends their link and frees their address.
export mutation withdraw(staff: Staff, edit db: State, edit tx: Tx, id: Text) {
  claim if succeeds { leads.leads_nothing(db, id) }

  _ = remove_invitees(staff, edit db, edit tx, [id])
}

// Those who haven't accepted an invitation that this person was the last to send.
fn invited_by(db: State, tx: Tx, sender_id: Str) -> List<Text> {
  db.senders.all().keys().filter(id => {
    db.senders.get(id)?.user_id == sender_id and tx.members.get(id)?.invited == true
  })
}

// Returns their names.
fn remove_invitees(staff: Staff, edit db: State, edit tx: Tx, ids: [Text]) -> List<Text> {
  claim if succeeds {
    every id in ids { leads.leads_nothing(db, id) }
  }

  removed = ids.map(id => account.name_of(db, id))
  leads.release_from_all(edit db, edit tx, ids)
  for id in ids {
    members.withdraw_invitation(edit tx, id, members.as_staff(staff), database)
    account.set_name(edit db, id, none)
    db.senders.remove(id)
  }

  removed
}

// This and `set_disabled` return the names of those whose invitations were withdrawn.
export mutation set_role(
  staff: Staff,
  edit db: State,
  edit tx: Tx,
  id: Text,
  role: Role,
) -> List<Text> {
  roles.check_at_least(staff.role, :admin)
  is_demotion = tx.members.get(id) is some(member) and role.rank() < member.role
  members.set_role(edit tx, id, role.rank(), members.as_staff(staff), database)
  if not is_demotion { return [] }
  remove_invitees(staff, edit db, edit tx, invited_by(db, tx, id))
}

// For someone who has left. They're signed out and can't sign in, and lead no language.
export mutation set_disabled(
  staff: Staff,
  edit db: State,
  edit tx: Tx,
  id: Text,
  is_disabled: Bool,
) -> List<Text> {
  claim if succeeds and is_disabled { leads.leads_nothing(db, id) }

  if not is_disabled {
    members.enable(edit tx, id, members.as_staff(staff), database)
    return []
  }

  members.disable(edit tx, id, members.as_staff(staff), database)
  leads.release_from_all(edit db, edit tx, [id])
  remove_invitees(staff, edit db, edit tx, invited_by(db, tx, id))
}
