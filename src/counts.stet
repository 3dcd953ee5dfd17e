// The numbers on a parent's tabs: To answer, Differences and Family.
part of answers

// How many questions need a parent's attention. For a nanny these are 0.
// `proposals` counts those that wait for the caller to agree.
pub data Counts { awaiting: Int = 0, differences: Int = 0, proposals: Int = 0 }

export query counts(user: User, db: State, family_id: Text) -> Counts {
  claim succeeds == db.has_member(family_id, user.id)
  claim if succeeds and not db.has_parent(family_id, user.id) { result == Counts {} }
  claim if succeeds and awaiting(user, db, family_id) returns listed {
    result.awaiting == listed.size
  }

  viewer = access.viewer(db, user, family_id)
  if viewer.seat is none { return Counts {} }
  all = entries.in_use(db, viewer)
  Counts {
    awaiting: all.count(it => it.mine is none),
    differences: all.count(it => it.is_disputed()),
    proposals: access.proposals(db, viewer).count(((_, saved)) => saved.by_id != user.id),
  }
}
