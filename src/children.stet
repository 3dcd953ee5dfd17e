// A family's children. A birthday decides every answer, so only a parent may set one.
import calls { Edit, Seen }
import time { Date }
import unicode
import server/backend { Tx, User }
import server/private_rows { Private }
import ../share/ages
import ../share/spelling
import ./access { Viewer }
import ./history
import ./state { Name, State, written }

pub data Details { name: Name, born: Date }
pub data Child { key id: Text, details: Details }

fn shown(id: Str, saved: state.Child) -> Child {
  Child { id, details: Details { name: saved.name, born: saved.born } }
}

// Whether this has the name and the birthday that the family has saved under its id.
pub spec fn Child.is_saved_in(self, db: State, family_id: Str) -> Bool {
  db.saved_child(family_id, @id) == state.Child { name: @details.name, born: @details.born }
}

// Gives the oldest first.
pub fn all(db: State, viewer: Viewer) -> List<Child> {
  claim every child in result { child.is_saved_in(db, viewer.family_id) }
  claim every id: Text {
    db.saved_child(viewer.family_id, id) is none or result.any(it => it.id == id)
  }

  claim every child in result { result[0].details.born <= child.details.born }

  children = access.children(db, viewer).map(((id, saved)) => shown(id, saved))
  children.sorted_by(child => child.details.born)
}

export query list(user: User, db: State, family_id: Text) -> List<Child> {
  all(db, access.viewer(db, user, family_id))
}

export mutation add(user: User, edit db: State, edit tx: Tx, family_id: Text, typed: Details) {
  claim if succeeds {
    any new_id: Text {
      (old db).saved_child(family_id, new_id) is none
        and db.saved_child(family_id, new_id)?.born == typed.born
    }
  }

  claim if succeeds and db.families.row(family_id) is some(family) {
    is_possible(typed.born, family.today(tx.now))
  }

  details = trimmed(typed)
  viewer = access.parent(db, user, family_id, :change_children)
  check_birthday(details.born, viewer.family.today(tx.now))
  id = tx.new_id()
  check_name(db, viewer, id, details.name)
  child = state.Child { name: details.name, born: details.born }
  db.children.insert((family_id, id), Private(family_id, child))
  record_arrival(edit db, edit tx, family_id, child)
}

export mutation update(
  user: User,
  edit db: State,
  edit tx: Tx,
  family_id: Text,
  id: Text,
  change: Edit<Details>,
) -> Details {
  claim if succeeds {
    (old db).saved_child(family_id, id) is some(earlier)
      and result.born == change.over(Details { name: earlier.name, born: earlier.born }).born
      and Child { id, details: result }.is_saved_in(db, family_id)
  }

  claim if succeeds and db.families.row(family_id) is some(family) {
    (old db).saved_child(family_id, id)?.born == result.born
      or is_possible(result.born, family.today(tx.now))
  }

  viewer = access.parent(db, user, family_id, :change_children)
  was = access.child(db, viewer, id)
  details = trimmed(change.over(shown(id, was).details))
  if details.born != was.born { check_birthday(details.born, viewer.family.today(tx.now)) }
  check_name(db, viewer, id, details.name)
  child = state.Child { name: details.name, born: details.born }
  record_edit(edit db, edit tx, family_id, was, child)
  db.children.put((family_id, id), Private(family_id, child))
  details
}

fn record_arrival(edit db: State, edit tx: Tx, family_id: Str, child: state.Child) {
  claim state.records_arrival((old db).history, db.history, family_id, child)
  claim state.only_gained_lines((old db).history, db.history, family_id, tx.user_id)

  history.record(edit db, edit tx, family_id, "added {child.name}, born {written(child.born)}")
}

fn record_edit(edit db: State, edit tx: Tx, family_id: Str, was: state.Child, now: state.Child) {
  claim state.records_edit((old db).history, db.history, family_id, was, now)
  claim state.only_gained_lines((old db).history, db.history, family_id, tx.user_id)

  if now.name != was.name {
    history.record(edit db, edit tx, family_id, "renamed {was.name} to {now.name}")
  }

  if now.born != was.born {
    deed = "changed {now.name}'s birthday from {written(was.born)} to {written(now.born)}"
    history.record(edit db, edit tx, family_id, deed)
  }
}

export mutation remove(
  user: User,
  edit db: State,
  edit tx: Tx,
  family_id: Text,
  seen: Seen<Child>,
) {
  viewer = access.parent(db, user, family_id, :change_children)
  id = seen.value.id
  child = access.child(db, viewer, id)
  seen.check_unchanged(shown(id, child))
  db.children.remove((family_id, id))
  history.record(edit db, edit tx, family_id, "removed {child.name}")
}

// A phone's keyboard often leaves a space after a name.
fn trimmed(typed: Details) -> Details {
  Details { ..typed, name: Name.of(unicode.trim(typed.name)) else panic("it isn't blank") }
}

// Whether the child has been born, and hasn't had their 19th birthday.
spec fn is_possible(born: Date, today: Date) -> Bool {
  born <= today and (today.year, today.month, today.day) < (born.year + 19, born.month, born.day)
}

// A year that's mistyped as 0021 or 2001 would allow a small child everything.
fn check_birthday(born: Date, today: Date) {
  claim succeeds == is_possible(born, today)

  if born > today {
    fail calls.invalid("A birthday can't be in the future.", field: "born")
  }

  if ages.months_old(born, today) >= ages.oldest_age + 12 {
    fail calls.invalid("That would make them over 18. Check the year.", field: "born")
  }
}

// The nanny picks a child by name, so no two may share one.
fn check_name(db: State, viewer: Viewer, id: Str, name: Str) {
  name_key = spelling.key(name)
  if all(db, viewer).any(it => it.id != id and spelling.key(it.details.name) == name_key) {
    fail calls.invalid("Another child has that name.", field: "name")
  }
}
