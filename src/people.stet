// What a coordinator does to other people's accounts. Coordinators can demote or disable each
// other. Nobody can change their own account, so a coordinator is always left.
//
// Nothing here sets a password or an address, since whoever can do that can sign in as anyone, and
// read what's private to them. People choose their own passwords, by a link that's mailed to them.
import calls { Edit }
import server/backend { After, Staff, Tx }
import server/members
import server/password_reset
import ./account
import ./account { UserName }
import ./account_mail
import ./roles
import ./roles { Role }
import ./shelters
import ./state { database, State }

// If the role went to whoever joined first, a stranger could take over a new server. If no
// coordinator can sign in, a new ADMIN_EMAIL adds another, who can then disable the old ones.
pub fn add_first_coordinator() {
  members.add_admin_from_env_with(
    "ADMIN_EMAIL",
    "ADMIN_PASSWORD",
    database,
    Role.coordinator.rank(),
    (draft, admin) => { draft.state.names.insert(admin.id, "Coordinator") },
  )
}

pub data Person {
  key id: Text,
  name: Text,
  email: Text,
  role: Role,
  shelter: Int?,
  is_invited: Bool,
  is_disabled: Bool,
  may_change: Bool,
}

export query list(staff: Staff) -> List<Person> {
  database.members().list().items.map(member => Person {
    id: member.id,
    name: account.name_of(database.state(), member.id),
    email: member.name,
    role: roles.with_rank(member.role),
    shelter: database.state().managers.get(member.id),
    is_invited: member.invited,
    is_disabled: member.disabled,
    may_change: member.id != staff.id,
  })
}

// Adds a member, and mails them a link. Until they've used it, inviting them again sends a new one.
// Checking the mail settings needs a port, which a transaction can't use. So this returns `After`,
// and Invitation's `save` is the transaction.
export mutation invite(
  _: Staff,
  name: UserName,
  email: Text,
  role: Role,
  shelter: Int? = none,
) -> After<Invitation, ()> {
  account_mail.check_can_send()
  After(Invitation { name, email, role, shelter })
}

data Invitation { name: UserName, email: Text, role: Role, shelter: Int? }

Invitation is backend.Change {
  fn save(self, staff: Staff, edit db: State, edit tx: Tx) {
    member = password_reset.invite(edit tx, @email, members.as_staff(staff), database)
    members.set_role(edit tx, member.id, @role.rank(), members.as_staff(staff), database)
    db.names.put(member.id, @name)
    db.senders.put(member.id, tx.user_id)
    assign(edit db, member.id, @role, @shelter)
  }
}

// Removes someone who hasn't accepted, which ends their link and frees their address.
export mutation withdraw(staff: Staff, edit db: State, edit tx: Tx, id: Text) {
  remove_invitee(staff, edit db, edit tx, id)
}

fn remove_invitee(staff: Staff, edit db: State, edit tx: Tx, id: Str) {
  members.withdraw_invitation(edit tx, id, members.as_staff(staff), database)
  db.names.remove(id)
  db.managers.remove(id)
  db.senders.remove(id)
}

// For a coordinator who leaves, since any address that they invited may be their own. Returns those
// addresses.
fn withdraw_all_from(staff: Staff, edit db: State, edit tx: Tx, sender_id: Str) -> List<Text> {
  var addresses = List<Text>()
  for (id, sender) in db.senders.all().to_list() {
    if sender != sender_id { continue }
    addresses.push((tx.members.get(id) else panic("an invitee is a member")).name)
    remove_invitee(staff, edit db, edit tx, id)
  }

  addresses.sorted()
}

// Returns the addresses whose invitations were withdrawn, as `set_disabled` does.
export mutation set_role(
  staff: Staff,
  edit db: State,
  edit tx: Tx,
  id: Text,
  role: Role,
) -> List<Text> {
  members.set_role(edit tx, id, role.rank(), members.as_staff(staff), database)
  if role is not :manager { db.managers.remove(id) }
  if role is :coordinator { [] } else { withdraw_all_from(staff, edit db, edit tx, id) }
}

pub data Assignment { shelter: Int? }

export mutation set_shelter(
  _: Staff,
  edit db: State,
  edit tx: Tx,
  id: Text,
  change: Edit<Assignment>,
) -> Assignment {
  member = tx.members.get(id) else fail calls.not_found()
  wanted = change.over(Assignment { shelter: db.managers.get(id) })
  assign(edit db, id, roles.with_rank(member.role), wanted.shelter)
  wanted
}

fn assign(edit db: State, user_id: Str, role: Role, shelter: Int?) {
  id = shelter else {
    db.managers.remove(user_id)
    return
  }

  if role is not :manager { fail calls.invalid("Only a manager can have a shelter.") }
  _ = shelters.find(db, id)
  db.managers.put(user_id, id)
}

// For someone who has left. They're signed out and can't sign in, and their rows stay. Returns
// the addresses whose invitations were withdrawn.
export mutation set_disabled(
  staff: Staff,
  edit db: State,
  edit tx: Tx,
  id: Text,
  is_disabled: Bool,
) -> List<Text> {
  if is_disabled {
    members.disable(edit tx, id, members.as_staff(staff), database)
    withdraw_all_from(staff, edit db, edit tx, id)
  } else {
    members.enable(edit tx, id, members.as_staff(staff), database)
    []
  }
}
