// The rules about who is in a family.
part of state

// Invitations go by the address, so it has to stay the one that was confirmed.
fn only_joins(before: State, after: State, user_id: Str) -> Bool {
  after.people.all_changes(before.people, (id, was, _) => id == user_id and was is none)
}

fn parents_invite(before: State, after: State, user_id: Str) -> Bool {
  after.invitations.all_changes(before.invitations, (key, _, now) => {
    if now is some(invitation) {
      invitation.sender_id == user_id and before.has_parent(key.0, user_id)
    } else {
      before.has_parent(key.0, user_id) or before.people.get(user_id)?.email == key.1
    }
  })
}

fn newcomers_were_invited(before: State, after: State, user_id: Str) -> Bool {
  after.families.all_changes(before.families, (id, was, now) => {
    family = now else return true
    earlier = was else return family.has_only(user_id)
    family.only_gained(earlier, user_id, invited_as: before.role_offered(id, user_id))
  })
}

// Otherwise a nanny who was removed could let herself back in.
fn invitations_work_once(before: State, after: State, user_id: Str) -> Bool {
  after.families.all_changes(before.families, (id, was, now) => {
    (some(earlier), some(family)) = (was, now) else return true
    earlier.has_member(user_id)
      or not family.has_member(user_id)
      or after.role_offered(id, user_id) is none
  })
}

// Otherwise someone could join on the word of a person who is no longer a parent.
fn invitations_leave_too(before: State, after: State) -> Bool {
  after.families.all_changes(before.families, (id, was, _) => {
    Seat.all.all(seat => {
      parent = was?.parents.at(seat) else return true
      after.has_parent(id, parent) or not after.has_invitation_from(id, parent)
    })
  })
}

fn State.has_invitation_from(self, family_id: Str, sender_id: Str) -> Bool {
  claim result == any address: Text {
    @invitations.row((family_id, address))?.sender_id == sender_id
  }

  @invitations.keys_in(:under(family_id)).any(key => @invitations.get(key)?.sender_id == sender_id)
}

// Deleting a family removes its parents too, so that takes there being only one.
fn parents_remove_themselves(before: State, after: State, user_id: Str) -> Bool {
  after.families.all_changes(before.families, (_, was, now) => {
    Seat.all.all(seat => {
      parent = was?.parents.at(seat)
      parent is none or parent == user_id or parent == now?.parents.at(seat)
    })
  })
}

fn parents_remove_nannies(before: State, after: State, user_id: Str) -> Bool {
  after.families.all_changes(before.families, (_, was, now) => {
    earlier = was else return true
    earlier.has_parent(user_id)
      or (now is some(family)
        and earlier.nannies.all(id => id == user_id or family.nannies.has(id)))
  })
}

fn parents_keep_settings(before: State, after: State, user_id: Str) -> Bool {
  after.families.all_changes(before.families, (_, was, now) => {
    (some(earlier), some(family)) = (was, now) else return true
    earlier.has_parent(user_id) or (family.name == earlier.name and family.zone == earlier.zone)
  })
}

fn State.role_offered(self, family_id: Str, user_id: Str) -> Role? {
  person = try @people.get(user_id)
  @invitations.get((family_id, person.email))?.role
}

fn Family.has_only(self, parent_id: Str) -> Bool {
  @parents.first == parent_id and @parents.second is none and @nannies.is_empty()
}

// Whether nobody has joined since `earlier`, unless it's this user, in the role they were offered.
fn Family.only_gained(self, earlier: Family, user_id: Str, invited_as: Role? = none) -> Bool {
  Seat.all.all(seat => {
    parent = @parents.at(seat)
    parent is none
      or parent == earlier.parents.at(seat)
      or (parent == user_id and invited_as == :parent)
  }) and @nannies.all(id => earlier.nannies.has(id) or (id == user_id and invited_as == :nanny))
}
