// What managers do to other people's accounts. They can demote or disable each other, but nobody
// can change their own, so a manager is always left.
//
// Nothing here sets a password or an address, since whoever can do that can sign in as anyone, and
// read what's private to them. People choose their own passwords, by a link that's mailed to them.
import calls { Seen }
import fields
import server/backend { After, Staff, Tx, User }
import server/members
import server/password_reset
import ./account { UserName }
import ./account_mail
import ./carriers
import ./roles { Role }
import ./state { database, State }

// If the role went to whoever joined first, a stranger could take over a new server. If no manager
// can sign in, a new ADMIN_EMAIL adds another, who can then disable the old ones.
pub fn add_first_manager() {
  members.add_admin_from_env_with(
    "ADMIN_EMAIL",
    "ADMIN_PASSWORD",
    database,
    Role.manager.rank(),
    (draft, admin) => { draft.state.names.insert(admin.id, "Yard manager") },
  )
}

// A role, and for a carrier's people, which carrier.
pub data Position { role: Role, carrier_id: Text? = none }

pub data Person {
  key id: Text,
  name: Text,
  email: Text,
  position: Position,
  title: Text,  // their role, or else their carrier's name
  is_invited: Bool,
  is_disabled: Bool,
  may_change: Bool,
}

pub Person is fields.Fields

export query list(staff: Staff) -> List<Person> {
  db = database.state()
  database.members().list().items.map(member => {
    role = roles.with_rank(member.role)
    carrier = carriers.employer_of(db, User.of_staff(staff), member.id)
    Person {
      id: member.id,
      name: account.name_of(db, member.id),
      email: member.name,
      position: Position { role, carrier_id: carrier?.id },
      title: carrier?.name else role.title,
      is_invited: member.invited,
      is_disabled: member.disabled,
      may_change: member.id != staff.id,
    }
  })
}

// They only keep a carrier if that's their role.
fn appoint(staff: Staff, edit db: State, edit tx: Tx, id: Str, take position: Position) {
  if position.role != :carrier { position.carrier_id = none }
  if position.role == :carrier and position.carrier_id is none {
    fail calls.invalid("Choose the carrier that they work for.")
  }

  members.set_role(edit tx, id, position.role.rank(), members.as_staff(staff), database)
  db.set_employer(id, position.carrier_id)
}

// Adds a member, and mails them a link. Until they've used it, inviting them again sends a new one.
// Checking the mail settings needs a port, which a transaction can't use. So this returns `After`,
// and Invitation's `save` is the transaction.
export mutation invite(
  _: Staff,
  name: UserName,
  email: Text,
  position: Position,
) -> After<Invitation, ()> {
  account_mail.check_can_send()
  After(Invitation { name, email, position })
}

data Invitation { name: UserName, email: Text, position: Position }

Invitation is backend.Change {
  fn save(self, staff: Staff, edit db: State, edit tx: Tx) {
    member = password_reset.invite(edit tx, @email, members.as_staff(staff), database)
    appoint(staff, edit db, edit tx, member.id, @position)
    db.names.put(member.id, @name)
    db.inviters.put(member.id, staff.id)
  }
}

export mutation withdraw(staff: Staff, edit db: State, edit tx: Tx, id: Text) {
  remove_invitee(staff, edit db, edit tx, id)
}

// Removes someone who hasn't accepted, which ends their link and frees their address.
fn remove_invitee(staff: Staff, edit db: State, edit tx: Tx, id: Str) {
  members.withdraw_invitation(edit tx, id, members.as_staff(staff), database)
  db.names.remove(id)
  db.set_employer(id, none)
  db.inviters.remove(id)
}

// Someone who stops being a manager could otherwise come back by a link that they had sent to
// themselves. Returns the addresses that hadn't accepted, in order.
fn withdraw_all_from(staff: Staff, edit db: State, edit tx: Tx, inviter_id: Str) -> List<Text> {
  var addresses = List<Text>()
  for (id, _) in db.inviters.all().to_list().filter(row => row.1 == inviter_id) {
    db.inviters.remove(id)
    if tx.members.get(id) is some(member) and member.invited {
      remove_invitee(staff, edit db, edit tx, id)
      addresses.push(member.name)
    }
  }

  addresses.sorted()
}

// Returns the addresses whose invitations this withdrew, which it couldn't if it took an Edit.
export mutation set_position(
  staff: Staff,
  edit db: State,
  edit tx: Tx,
  id: Text,
  seen: Seen<Position>,
  position: Position,
) -> List<Text> {
  member = tx.members.get(id) else fail calls.not_found("There's no such person.")
  seen.check_unchanged(Position {
    role: roles.with_rank(member.role),
    carrier_id: db.employer_of(User.of_staff(staff), id),
  })

  appoint(staff, edit db, edit tx, id, position)
  if position.role == :manager { [] } else { withdraw_all_from(staff, edit db, edit tx, id) }
}

// For someone who has left. They're signed out and can't sign in, and their rows stay. Returns the
// addresses whose invitations this withdrew.
export mutation set_disabled(
  staff: Staff,
  edit db: State,
  edit tx: Tx,
  id: Text,
  is_disabled: Bool,
) -> List<Text> {
  if not is_disabled {
    members.enable(edit tx, id, members.as_staff(staff), database)
    return []
  }

  members.disable(edit tx, id, members.as_staff(staff), database)
  withdraw_all_from(staff, edit db, edit tx, id)
}
