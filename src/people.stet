// What an owner does to other people's accounts. Owners can demote or disable each other, but not
// themselves, so one is always left.
//
// Nothing here sets a password or an address, since whoever can do that can sign in as anyone, and
// read what's private to them. People choose their own passwords, by a link that's mailed to them.
import calls
import server/backend { After, Staff, Tx }
import server/members
import server/password_reset
import ./account_mail
import ./names
import ./roles { Role }
import ./state { database, State, UserName }

// If the role went to whoever joined first, a stranger could take over a new server. If no owner
// can sign in, a new OWNER_EMAIL adds another, who can then disable the old ones.
pub fn add_first_owner() {
  members.add_admin_from_env_with(
    "OWNER_EMAIL",
    "OWNER_PASSWORD",
    database,
    Role.owner.rank,
    (draft, owner) => {
      var name: UserName = "Owner", number = 1
      while names.is_taken(draft.state, draft.tx.members, owner.id, name) {
        number += 1
        name = "Owner {number}"
      }

      draft.state.names.insert(owner.id, name)
    },
  )
}

pub data Account {
  key id: Text,
  name: Text,
  email: Text,
  role: Role,
  is_invited: Bool,
  is_disabled: Bool,
  may_change: Bool,
}

export query list(owner: Staff) -> List<Account> {
  database.members().list().items.map(member => Account {
    id: member.id,
    name: database.state().name_of(member.id),
    email: member.name,
    role: roles.with_rank(member.role),
    is_invited: member.invited,
    is_disabled: member.disabled,
    may_change: member.id != owner.id,
  })
}

// Adds a member, and mails them a link. Until they've used it, inviting them again with the same
// name and role sends a new one.
//
// Checking the mail settings needs a port, which a transaction can't use. So this returns `After`,
// and Invitation's `save` is the transaction.
export mutation invite(_: Staff, name: UserName, email: Text, role: Role) -> After<Invitation, ()> {
  account_mail.check_can_send()
  After(Invitation { name, email, role })
}

data Invitation { name: UserName, email: Text, role: Role }

Invitation is backend.Change {
  fn save(self, owner: Staff, edit db: State, edit tx: Tx) {
    // Everyone who has ever been invited has a name, so this gives a role only to someone new.
    claim before members.set_role(_, id, _, _, _) { not (old db).names.has(id) }

    member = password_reset.invite(edit tx, @email, members.as_staff(owner), database)
    if db.names.get(member.id) is some(name) {
      // If this fails, nothing above is saved, so no mail is sent and their link still works.
      @check_is_for(name, roles.with_rank(member.role))
      return
    }

    members.set_role(edit tx, member.id, @role.rank, members.as_staff(owner), database)
    names.check(db, tx.members, member.id, @name)
    db.names.insert(member.id, @name)
  }
}

fn Invitation.check_is_for(self, name: Str, role: Role) {
  if names.key_of(@name) == names.key_of(name) and @role == role { return }
  article = if role is :stylist { "a" } else { "an" }
  fail calls.invalid(
    "{name} is already invited at that address, as {article} {role.name}. To send a new link, give that name and role."
  )
}

// Removes someone who hasn't accepted, which ends their link and frees their address. Their name
// stays, since someone may have logged an entry with them.
export mutation withdraw(owner: Staff, edit _db: State, edit tx: Tx, id: Text) {
  members.withdraw_invitation(edit tx, id, members.as_staff(owner), database)
}

export mutation set_role(owner: Staff, edit _db: State, edit tx: Tx, id: Text, role: Role) {
  members.set_role(edit tx, id, role.rank, members.as_staff(owner), database)
}

// For someone who has left. They're signed out and can't sign in, and their rows stay.
export mutation set_disabled(
  owner: Staff,
  edit db: State,
  edit tx: Tx,
  id: Text,
  is_disabled: Bool,
) {
  if is_disabled {
    members.disable(edit tx, id, members.as_staff(owner), database)
  } else {
    members.enable(edit tx, id, members.as_staff(owner), database)
    if names.is_taken(db, tx.members, id, db.name_of(id)) {
      fail calls.invalid("Someone at the salon now has their name, and needs to change it first.")
    }
  }
}
