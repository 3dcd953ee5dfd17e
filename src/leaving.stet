// Leaving a family, removing a nanny, and deleting a book.
import calls
import server/backend { Tx, User }
import ../share/seats { Seat }
import ./access { Viewer }
import ./account
import ./history
import ./state { Family, Stake, State }

export mutation remove_nanny(
  user: User,
  edit db: State,
  edit tx: Tx,
  family_id: Text,
  nanny_id: Text,
) {
  viewer = access.parent(db, user, family_id, :remove_nanny)
  if viewer.family.has_parent(nanny_id) {
    fail calls.forbidden("A parent can't be removed. They can only leave.")
  }

  if not viewer.family.nannies.has(nanny_id) {
    fail calls.not_found("They aren't in this family any more.")
  }

  drop_nanny(edit db, viewer, nanny_id)
  name = account.person(db, nanny_id).name
  history.record(edit db, edit tx, family_id, "removed {name} from the family")
}

fn drop_nanny(edit db: State, viewer: Viewer, nanny_id: Str) {
  nannies = viewer.family.nannies.filter(id => id != nanny_id)
  db.families.put(viewer.family_id, Family { ..viewer.family, nannies })
}

export mutation leave(user: User, edit db: State, edit tx: Tx, family_id: Text) {
  viewer = access.viewer(db, user, family_id)
  ends_proposals = not access.proposals(db, viewer).is_empty()
  match viewer.seat {
    some(seat) => give_up_seat(edit db, viewer, seat)
    none => drop_nanny(edit db, viewer, user.id)
  }

  deed = if ends_proposals {
    "left the family, which ended every proposal"
  } else {
    "left the family"
  }

  history.record(edit db, edit tx, family_id, deed)
}

fn give_up_seat(edit db: State, viewer: Viewer, seat: Seat) {
  if not viewer.family.parents.has_both() {
    fail calls.invalid("You're the only parent, so you can't leave. You can delete the book.")
  }

  remove_stakes(edit db, viewer, seat)
  withdraw_invitations(edit db, viewer)
  _ = db.proposals.remove_range(:under(viewer.family_id))

  var parents = copy viewer.family.parents
  parents.set(seat, none)
  db.families.put(viewer.family_id, Family { ..viewer.family, parents })
}

// Otherwise whoever takes the seat next would seem to have given the answers.
fn remove_stakes(edit db: State, viewer: Viewer, seat: Seat) {
  spec was = db.questions
  keys = db.questions.all().under(viewer.family_id).keys()
  for done, key in keys {
    invariant every cleared in keys[..done] {
      state.has_nothing_from(db.saved_question(cleared.0, cleared.1), seat)
    }

    // This is how the prover knows that the other parent's stakes are left alone.
    invariant every other: (Text, Text) {
      identical(db.questions.row(other), was.row(other))
        or (other.0 == viewer.family_id
          and db.questions.row(other)?.owner == other.0
          and state.lost_only_stake(was.row(other), db.questions.row(other), seat))
    }

    var question = access.question(db, viewer, key.1)
    question.set_stake(seat, Stake {})
    db.put_question(viewer.family_id, key.1, question)
    prove key.0 == viewer.family_id and db.questions.row(key)?.owner == key.0
    prove state.lost_only_stake(was.row(key), db.questions.row(key), seat)
  }
}

fn withdraw_invitations(edit db: State, viewer: Viewer) {
  spec was = db.invitations
  sent = access.invitations_from(db, viewer)
  for done, (address, invitation) in sent {
    invariant every (seen, saved) in sent[..done] {
      saved.sender_id != viewer.user_id or db.invitations.row((viewer.family_id, seen)) is none
    }

    invariant every key: (Text, Text) {
      identical(db.invitations.row(key), was.row(key))
        or (key.0 == viewer.family_id and db.invitations.row(key) is none)
    }

    if invitation.sender_id == viewer.user_id { db.invitations.remove((viewer.family_id, address)) }
  }
}

export mutation delete_book(user: User, edit db: State, family_id: Text) {
  viewer = access.parent(db, user, family_id, :delete_book)
  if viewer.family.parents.has_both() {
    fail calls.forbidden("A book with two parents can't be deleted. One of you has to leave first.")
  }

  _ = db.questions.remove_range(:under(family_id))
  _ = db.children.remove_range(:under(family_id))
  _ = db.proposals.remove_range(:under(family_id))
  _ = db.invitations.remove_range(:under(family_id))
  _ = db.history.remove_range(:under(family_id))
  db.families.remove(family_id)
}
