// The rules about the children, which stop one parent from overruling the other.
part of state

fn parents_keep_children(before: State, after: State, user_id: Str) -> Bool {
  after.children.all_changes(before.children, (key, _, now) => {
    before.has_parent(key.0, user_id) and (now is none or now?.owner == key.0)
  })
}

// The nanny picks a child by name, so a new name is as good as a new birthday. rulings.stet proves
// that a later birthday allows nothing sooner.
fn children_need_both_parents(before: State, after: State, user_id: Str) -> Bool {
  after.children.all_changes(before.children, (key, was, now) => {
    family = before.families.get(key.0) else return false
    child = opened(now) else return true
    family.parents.first is none
      or family.parents.second is none
      or (opened(was) is some(earlier)
        and child.name == earlier.name
        and child.born >= earlier.born)
      or (opened(before.proposals.get(key)) is some(proposal)
        and proposal.child == child
        and proposal.by_id != user_id
        and family.has_parent(proposal.by_id))
  })
}

// Otherwise a parent could make one in the other's name, and then agree to it.
fn parents_make_proposals(before: State, after: State, user_id: Str) -> Bool {
  after.proposals.all_changes(before.proposals, (key, _, now) => {
    before.has_parent(key.0, user_id)
      and (now is none or (now?.owner == key.0 and opened(now)?.by_id == user_id))
  })
}

// Otherwise agreeing to an old one could undo a correction, or bring back a child who was removed.
fn changes_end_proposals(before: State, after: State) -> Bool {
  after.children.all_changes(before.children, (key, was, _) => {
    was is none or not after.proposals.has(key)
  })
}

fn proposals_leave_too(before: State, after: State) -> Bool {
  after.families.all_changes(before.families, (id, was, _) => {
    Seat.all.all(seat => {
      parent = was?.parents.at(seat) else return true
      after.has_parent(id, parent) or after.proposals.count_under(id) == 0
    })
  })
}
