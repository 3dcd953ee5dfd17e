// The rules about a book's history.
part of state

pub type History = store.Table<(Text, Text), Private<Event>>

fn history_only_grows(before: State, after: State, user_id: Str) -> Bool {
  after.history.all_changes(before.history, (key, was, now) => {
    stored = now else return not after.families.has(key.0)
    was is none and stored.owner == key.0 and opened(now)?.by_id == user_id
  })
}

// That includes someone who is just joining or leaving.
fn members_write_history(before: State, after: State, user_id: Str) -> Bool {
  after.history.all_changes(before.history, (key, _, _) => {
    before.has_member(key.0, user_id) or after.has_member(key.0, user_id)
  })
}

// The lines are written out here as well as in children.stet and proposals.stet, so that one which
// names the wrong child or the wrong date is refused.
fn child_changes_are_recorded(before: State, after: State) -> Bool {
  after.children.all_changes(before.children, ((family_id, _), was, now) => {
    if not after.families.has(family_id) { return true }
    match (opened(was), opened(now)) {
      (none, none) => true
      (none, some(child)) => records_arrival(before.history, after.history, family_id, child)
        or records_agreement(before.history, after.history, family_id, none, child)
      (some(child), none) =>
        has_new_line(before.history, after.history, family_id, "removed {child.name}")
      (some(earlier), some(child)) => records_edit(
        before.history, after.history, family_id, earlier, child,
      ) or records_agreement(before.history, after.history, family_id, earlier, child)
    }
  })
}

pub fn records_arrival(before: History, after: History, family_id: Str, child: Child) -> Bool {
  has_new_line(before, after, family_id, "added {child.name}, born {written(child.born)}")
}

pub fn renaming(was: Child, now: Child) -> Text { "renamed {was.name} to {now.name}" }

pub fn redating(was: Child, now: Child) -> Text {
  "changed {now.name}'s birthday from {written(was.born)} to {written(now.born)}"
}

fn records_edit(before: History, after: History, family_id: Str, was: Child, now: Child) -> Bool {
  (now.name == was.name or has_new_line(before, after, family_id, renaming(was, now)))
    and (now.born == was.born or has_new_line(before, after, family_id, redating(was, now)))
}

pub fn records_agreement(
  before: History,
  after: History,
  family_id: Str,
  was: Child?,
  now: Child,
) -> Bool {
  (name, born) = (now.name, written(now.born))
  deed = match was {
    none => "agreed to add {name}, born {born}"
    some(earlier) if earlier.born == now.born => "agreed to rename {earlier.name} to {name}"
    some(earlier) if earlier.name == name =>
      "agreed to change {name}'s birthday from {written(earlier.born)} to {born}"
    some(earlier) => "agreed to rename {earlier.name} to {name} and change their birthday from {written(earlier.born)} to {born}"
  }

  has_new_line(before, after, family_id, deed)
}

// This starts from the newest line, so it's quick however long the history is.
fn has_new_line(before: History, after: History, family_id: Str, deed: Str) -> Bool {
  claim result == gained_line(before, after, family_id, deed)

  for row in after.all().under(family_id).reversed() {
    invariant every key: (Text, Text) {
      _rest.rows_left().has(key)
        or key.0 != family_id
        or before.row(key) is not none
        or opened(after.row(key))?.deed != deed
    }

    if not before.has(row.key()) and opened(row.value())?.deed == deed { return true }
  }

  false
}
