// A family's children. A birthday decides every answer, so only a parent may set one.
import calls { Edit, Seen }
import time { Date }
import unicode
import server/backend { Tx, User }
import server/private_rows { Private }
import ../share/ages
import ./access { Viewer }
import ./history
import ./state { Name, State }

pub data Details { name: Name, born: Date }
pub data Child { key id: Text, details: Details }

fn shown(id: Str, saved: state.Child) -> Child {
  Child { id, details: Details { name: saved.name, born: saved.born } }
}

// Whether this has the name and the birthday that the family has saved under its id.
pub spec fn Child.is_saved_in(self, db: State, family_id: Str) -> Bool {
  db.saved_child(family_id, @id) == state.Child { name: @details.name, born: @details.born }
}

// Gives the oldest first.
pub fn all(db: State, viewer: Viewer) -> List<Child> {
  claim every child in result { child.is_saved_in(db, viewer.family_id) }
  claim every id: Text {
    db.saved_child(viewer.family_id, id) is none or result.any(it => it.id == id)
  }

  claim every child in result { result[0].details.born <= child.details.born }

  children = access.children(db, viewer).map(((id, saved)) => shown(id, saved))
  children.sorted_by(child => child.details.born)
}

export query list(user: User, db: State, family_id: Text) -> List<Child> {
  all(db, access.viewer(db, user, family_id))
}

export mutation add(user: User, edit db: State, edit tx: Tx, family_id: Text, typed: Details) {
  details = trimmed(typed)
  viewer = access.parent(db, user, family_id, :change_children)
  check_birthday(details.born, viewer.family.today(tx.now))
  save(edit db, viewer, tx.new_id(), details)
  history.record(edit db, edit tx, family_id, "added {details.name}, born {written(details.born)}")
}

export mutation update(
  user: User,
  edit db: State,
  edit tx: Tx,
  family_id: Text,
  id: Text,
  change: Edit<Details>,
) -> Details {
  viewer = access.parent(db, user, family_id, :change_children)
  was = shown(id, access.child(db, viewer, id)).details
  details = trimmed(change.over(was))
  if details.name != was.name {
    history.record(edit db, edit tx, family_id, "renamed {was.name} to {details.name}")
  }

  if details.born != was.born {
    check_birthday(details.born, viewer.family.today(tx.now))
    deed = "changed {details.name}'s birthday from {written(was.born)} to {written(details.born)}"
    history.record(edit db, edit tx, family_id, deed)
  }

  save(edit db, viewer, id, details)
  details
}

export mutation remove(
  user: User,
  edit db: State,
  edit tx: Tx,
  family_id: Text,
  seen: Seen<Child>,
) {
  viewer = access.parent(db, user, family_id, :change_children)
  id = seen.value.id
  child = access.child(db, viewer, id)
  seen.check_unchanged(shown(id, child))
  db.children.remove((family_id, id))
  history.record(edit db, edit tx, family_id, "removed {child.name}")
}

// A phone's keyboard often leaves a space after a name.
fn trimmed(typed: Details) -> Details {
  Details { ..typed, name: Name.of(unicode.trim(typed.name)) else panic("it isn't blank") }
}

fn written(day: Date) -> Text { "{day.day} {time.month_names[day.month - 1]} {day.year}" }

// A year that's mistyped as 0021 or 2001 would allow a small child everything.
fn check_birthday(born: Date, today: Date) {
  if born > today {
    fail calls.invalid("A birthday can't be in the future.", field: "born")
  }

  if ages.months_old(born, today) >= ages.oldest_age + 12 {
    fail calls.invalid("That would make them over 18. Check the year.", field: "born")
  }
}

// The nanny picks a child by name, so no two may share one.
fn save(edit db: State, viewer: Viewer, id: Str, details: Details) {
  name_key = unicode.name_key(details.name)
  if all(db, viewer).any(it => it.id != id and unicode.name_key(it.details.name) == name_key) {
    fail calls.invalid("Another child has that name.", field: "name")
  }

  child = state.Child { name: details.name, born: details.born }
  db.children.put((viewer.family_id, id), Private(viewer.family_id, child))
}
