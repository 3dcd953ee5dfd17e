// Changes to the children that wait for the other parent. No answer goes by one until it's agreed.
import calls { Seen }
import server/backend { Tx, User }
import server/private_rows { Private }
import ../share/spelling
import ./access { Viewer }
import ./account
import ./children { Details }
import ./history
import ./state { State, written }

// `was` is none for a child who isn't in the book yet. `by` is a name.
pub data Proposal {
  key child_id: Text,
  id: Text,
  by: Text,
  is_mine: Bool,
  was: Details?,
  details: Details,
}

// Whether this has the details that the child has now, and the ones that are proposed for them.
spec fn Proposal.is_true_to(self, db: State, user_id: Str, family_id: Str) -> Bool {
  saved = db.saved_proposal(family_id, @child_id) else return false
  child = db.saved_child(family_id, @child_id)
  @id == saved.id
    and @is_mine == (saved.by_id == user_id)
    and (@details.name, @details.born) == (saved.child.name, saved.child.born)
    and (@was?.name, @was?.born) == (child?.name, child?.born)
}

fn shown(db: State, viewer: Viewer, child_id: Str, saved: state.Proposal) -> Proposal {
  Proposal {
    child_id,
    id: saved.id,
    by: account.person(db, saved.by_id).name,
    is_mine: saved.by_id == viewer.user_id,
    was: access.child_if_any(db, viewer, child_id).map(it => children.details_of(it)),
    details: children.details_of(saved.child),
  }
}

export query list(user: User, db: State, family_id: Text) -> List<Proposal> {
  claim succeeds == db.has_member(family_id, user.id)
  claim if succeeds and not db.has_parent(family_id, user.id) { result.is_empty() }
  claim if succeeds { result.all(it => it.is_true_to(db, user.id, family_id)) }
  claim if succeeds and db.has_parent(family_id, user.id) {
    every id: Text {
      db.saved_proposal(family_id, id) is none or result.any(it => it.child_id == id)
    }
  }

  viewer = access.viewer(db, user, family_id)
  access.proposals(db, viewer).map(((child_id, saved)) => shown(db, viewer, child_id, saved))
}

// A child who isn't in the book yet is known by their name, so proposing it again replaces them.
pub fn id_of_newcomer(db: State, viewer: Viewer, name: Str) -> Text? {
  name_key = spelling.key(name)
  for (id, saved) in access.proposals(db, viewer) {
    if not db.children.has((viewer.family_id, id)) and spelling.key(saved.child.name) == name_key {
      return id
    }
  }

  none
}

pub fn make(edit db: State, edit tx: Tx, viewer: Viewer, child_id: Str, child: state.Child) {
  claim db.proposals.differs_only_at((old db).proposals, (viewer.family_id, child_id))
  claim db.proposals.row((viewer.family_id, child_id))?.owner == viewer.family_id
  claim db.saved_proposal(viewer.family_id, child_id) is some(saved)
    and saved.by_id == tx.user_id
    and saved.child == child
  claim state.only_gained_lines((old db).history, db.history, viewer.family_id, tx.user_id)

  end(edit db, edit tx, viewer, child_id, "replaced the proposal")
  proposal = state.Proposal { id: tx.new_id(), by_id: tx.user_id, child }
  db.proposals.put((viewer.family_id, child_id), Private(viewer.family_id, proposal))
  change = worded(access.child_if_any(db, viewer, child_id), child)
  history.record(edit db, edit tx, viewer.family_id, "proposed to {change}")
}

// Ends the child's proposal, if they have one. Call it while the child still has the old details.
// `how` starts its line in the history.
pub fn end(edit db: State, edit tx: Tx, viewer: Viewer, child_id: Str, how: Str) {
  claim state.only_gained_lines((old db).history, db.history, viewer.family_id, tx.user_id)

  saved = access.proposal(db, viewer, child_id) else return
  change = worded(access.child_if_any(db, viewer, child_id), saved.child)
  db.proposals.remove((viewer.family_id, child_id))
  history.record(edit db, edit tx, viewer.family_id, "{how} to {change}")
}

// This follows "proposed to" or "agreed to".
fn worded(was: state.Child?, now: state.Child) -> Text {
  earlier = was else return "add {now.name}, born {written(now.born)}"
  renaming = "rename {earlier.name} to {now.name}"
  redating = "birthday from {written(earlier.born)} to {written(now.born)}"
  if now.born == earlier.born { return renaming }
  if now.name == earlier.name {
    "change {now.name}'s {redating}"
  } else {
    "{renaming} and change their {redating}"
  }
}

// Gives the saved proposal, so long as it's the one that was read.
fn as_read(db: State, viewer: Viewer, seen: Seen<Proposal>) -> state.Proposal {
  child_id = seen.value.child_id
  saved = access.proposal(db, viewer, child_id)
    else fail calls.not_found("That proposal is no longer open.")
  seen.check_unchanged(shown(db, viewer, child_id, saved))
  saved
}

export mutation agree(
  user: User,
  edit db: State,
  edit tx: Tx,
  family_id: Text,
  seen: Seen<Proposal>,
) {
  spec read_by_them = seen.value
  claim if succeeds {
    read_by_them.is_true_to(old db, user.id, family_id) and not read_by_them.is_mine
  }

  claim if succeeds {
    children.Child { id: read_by_them.child_id, details: read_by_them.details }.is_saved_in(
      db, family_id,
    )
  }

  claim if succeeds and db.families.row(family_id) is some(family) {
    read_by_them.was?.born == read_by_them.details.born
      or children.is_possible(read_by_them.details.born, family.today(tx.now))
  }

  viewer = access.parent(db, user, family_id, :decide_proposal)
  (child_id, saved) = (seen.value.child_id, as_read(db, viewer, seen))
  access.check_may_agree(viewer, saved)
  children.check(db, viewer, child_id, saved.child, tx.now)
  record_agreement(
    edit db,
    edit tx,
    family_id,
    access.child_if_any(db, viewer, child_id),
    saved.child,
  )
  db.proposals.remove((family_id, child_id))
  db.children.put((family_id, child_id), Private(family_id, saved.child))
}

fn record_agreement(
  edit db: State,
  edit tx: Tx,
  family_id: Str,
  was: state.Child?,
  now: state.Child,
) {
  claim state.records_agreement((old db).history, db.history, family_id, was, now)
  claim state.only_gained_lines((old db).history, db.history, family_id, tx.user_id)

  history.record(edit db, edit tx, family_id, "agreed to {worded(was, now)}")
}

// Withdraws the caller's own proposal, or declines the other parent's.
export mutation drop(
  user: User,
  edit db: State,
  edit tx: Tx,
  family_id: Text,
  seen: Seen<Proposal>,
) {
  viewer = access.parent(db, user, family_id, :decide_proposal)
  how = if as_read(db, viewer, seen).by_id == user.id {
    "withdrew the proposal"
  } else {
    "declined"
  }

  end(edit db, edit tx, viewer, seen.value.child_id, how)
}
