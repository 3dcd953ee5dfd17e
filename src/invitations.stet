// A parent invites someone by their email address. Whoever has shown that the address is theirs can
// accept, so there's no link or code that could fall into the wrong hands.
import calls { Seen }
import email { Email }
import server/backend { Tx, User }
import ../share/seats
import ./access
import ./account
import ./history
import ./invitation_mail
import ./state { Family, Invitation, State }

pub type Role = state.Role

// An invitation as the family sees it.
pub data Sent { key email: Text, role: Role }

// An invitation as the person who is invited sees it.
pub data Received { key family_id: Text, family_name: Text, role: Role, sender: Text }

export query sent(user: User, db: State, family_id: Text) -> List<Sent> {
  invitations = access.invitations_from(db, access.viewer(db, user, family_id))
  invitations.map(((address, saved)) => Sent { email: address, role: saved.role })
}

export query received(user: User, db: State) -> List<Received> {
  access.families_inviting(db, user).map(family_id => {
    (family, saved) = access.invitation_to(db, user, family_id)
    shown(db, family_id, family, saved)
  })
}

fn shown(db: State, family_id: Str, family: Family, saved: Invitation) -> Received {
  // Anyone can call themselves anything, but the address has been confirmed.
  person = account.person(db, saved.sender_id)
  sender = "{person.name} ({person.email})"
  Received { family_id, family_name: family.name, role: saved.role, sender }
}

export mutation send(
  user: User,
  edit db: State,
  edit tx: Tx,
  family_id: Text,
  to: Email,
  role: Role,
) {
  viewer = access.parent(db, user, family_id, :invite)
  address = "{to}".lower_ascii()
  if viewer.family.members().any(id => account.person(db, id).email == address) {
    fail calls.invalid("They're already in this family.", field: "to")
  }

  if db.invitations.has((family_id, address)) {
    fail calls.invalid("They've already been invited.", field: "to")
  }

  if role is :parent {
    _ = free_seat(viewer.family)
    if access.invitations_from(db, viewer).any(((_, other)) => other.role is :parent) {
      fail calls.invalid("Another parent has been invited. Withdraw that invitation first.")
    }
  }

  db.invitations.insert((family_id, address), Invitation { role, sender_id: user.id })
  history.record(edit db, edit tx, family_id, "invited {address} as a {role.name}")
  invitation_mail.queue(edit db, edit tx, family_id, address)
}

fn free_seat(family: Family) -> seats.Seat {
  if family.parents.first is none { return :first }
  if family.parents.second is none { return :second }
  fail calls.invalid("This family already has both its parents.")
}

export mutation withdraw(
  user: User,
  edit db: State,
  edit tx: Tx,
  family_id: Text,
  seen: Seen<Sent>,
) {
  _ = access.parent(db, user, family_id, :invite)
  address = seen.value.email
  saved = db.invitations.get((family_id, address))
    else fail calls.not_found("That invitation has already been answered or withdrawn.")
  seen.check_unchanged(Sent { email: address, role: saved.role })
  db.invitations.remove((family_id, address))
  history.record(edit db, edit tx, family_id, "withdrew the invitation to {address}")
}

export mutation accept(user: User, edit db: State, edit tx: Tx, seen: Seen<Received>) {
  family_id = seen.value.family_id
  (family, saved) = access.invitation_to(db, user, family_id)
  seen.check_unchanged(shown(db, family_id, family, saved))
  if family.has_member(user.id) { fail calls.invalid("You're already in this family.") }

  var joined = copy family
  match saved.role {
    :parent => joined.parents.set(free_seat(family), user.id)
    :nanny => joined.nannies.push(user.id)
  }

  db.families.put(family_id, joined)
  history.record(edit db, edit tx, family_id, "joined as a {saved.role.name}")
  db.invitations.remove((family_id, account.person(db, user.id).email))
}

export mutation decline(user: User, edit db: State, seen: Seen<Received>) {
  family_id = seen.value.family_id
  (family, saved) = access.invitation_to(db, user, family_id)
  seen.check_unchanged(shown(db, family_id, family, saved))
  db.invitations.remove((family_id, account.person(db, user.id).email))
}
