// A family's children. A name and a birthday decide every answer, so while a book has two parents,
// a change that could allow something sooner is only a proposal.
import calls { Edit, Seen }
import time { Date }
import unicode
import server/backend { Tx, User }
import server/private_rows { Private }
import ../share/ages
import ../share/spelling
import ./access { Viewer }
import ./history
import ./proposals
import ./state { Name, State, written }

pub data Details { name: Name, born: Date }
pub data Child { key id: Text, details: Details }

pub fn details_of(saved: state.Child) -> Details { Details { name: saved.name, born: saved.born } }

fn shown(id: Str, saved: state.Child) -> Child { Child { id, details: details_of(saved) } }

// Whether this has the name and the birthday that the family has saved under its id.
pub spec fn Child.is_saved_in(self, db: State, family_id: Str) -> Bool {
  db.saved_child(family_id, @id) == state.Child { name: @details.name, born: @details.born }
}

// Gives the oldest first.
pub fn all(db: State, viewer: Viewer) -> List<Child> {
  claim every child in result { child.is_saved_in(db, viewer.family_id) }
  claim every id: Text {
    db.saved_child(viewer.family_id, id) is none or result.any(it => it.id == id)
  }

  claim every child in result { result[0].details.born <= child.details.born }

  children = access.children(db, viewer).map(((id, saved)) => shown(id, saved))
  children.sorted_by(child => child.details.born)
}

export query list(user: User, db: State, family_id: Text) -> List<Child> {
  all(db, access.viewer(db, user, family_id))
}

export mutation add(user: User, edit db: State, edit tx: Tx, family_id: Text, typed: Details) {
  claim if succeeds {
    any new_id: Text {
      (old db).saved_child(family_id, new_id) is none
        and if db.has_two_parents(family_id) {
          db.saved_proposal(family_id, new_id)?.child.born == typed.born
        } else {
          db.saved_child(family_id, new_id)?.born == typed.born
        }
    }
  }

  claim if succeeds and db.families.row(family_id) is some(family) {
    is_possible(typed.born, family.today(tx.now))
  }

  child = trimmed(typed)
  viewer = access.parent(db, user, family_id, :change_children)
  id = proposals.id_of_newcomer(db, viewer, child.name) else tx.new_id()
  if db.children.has((family_id, id)) { panic("a new child's id is nobody else's") }
  check(db, viewer, id, child, tx.now)
  if viewer.family.parents.has_both() {
    proposals.make(edit db, edit tx, viewer, id, child)
    return
  }

  db.children.insert((family_id, id), Private(family_id, child))
  record_arrival(edit db, edit tx, family_id, child)
}

// Returns the details that now apply, which are the old ones if the change has to wait.
export mutation update(
  user: User,
  edit db: State,
  edit tx: Tx,
  family_id: Text,
  id: Text,
  change: Edit<Details>,
) -> Details {
  claim if succeeds {
    (old db).saved_child(family_id, id) is some(earlier)
      and change.over(Details { name: earlier.name, born: earlier.born }) returns typed
      and (result.born == typed.born
        or (db.has_two_parents(family_id)
          and db.saved_proposal(family_id, id)?.child.born == typed.born))
      and Child { id, details: result }.is_saved_in(db, family_id)
  }

  claim if succeeds and db.families.row(family_id) is some(family) {
    (old db).saved_child(family_id, id)?.born == result.born
      or is_possible(result.born, family.today(tx.now))
  }

  claim state.only_gained_lines((old db).history, db.history, family_id, tx.user_id)

  viewer = access.parent(db, user, family_id, :change_children)
  was = access.child(db, viewer, id)
  child = trimmed(change.over(details_of(was)))
  check(db, viewer, id, child, tx.now)
  if child == was { return details_of(was) }
  is_only_younger = child.name == was.name and child.born > was.born
  if viewer.family.parents.has_both() and not is_only_younger {
    proposals.make(edit db, edit tx, viewer, id, child)
    return details_of(was)
  }

  record_edit(edit db, edit tx, family_id, was, child)
  proposals.end(edit db, edit tx, viewer, id, "ended the proposal")
  db.children.put((family_id, id), Private(family_id, child))
  details_of(child)
}

fn record_arrival(edit db: State, edit tx: Tx, family_id: Str, child: state.Child) {
  claim state.records_arrival((old db).history, db.history, family_id, child)
  claim state.only_gained_lines((old db).history, db.history, family_id, tx.user_id)

  history.record(edit db, edit tx, family_id, "added {child.name}, born {written(child.born)}")
}

fn record_edit(edit db: State, edit tx: Tx, family_id: Str, was: state.Child, now: state.Child) {
  claim now.name == was.name
    or state.gained_line((old db).history, db.history, family_id, state.renaming(was, now))
  claim now.born == was.born
    or state.gained_line((old db).history, db.history, family_id, state.redating(was, now))
  claim state.only_gained_lines((old db).history, db.history, family_id, tx.user_id)

  if now.name != was.name {
    history.record(edit db, edit tx, family_id, "renamed {was.name} to {now.name}")
  }

  if now.born != was.born {
    deed = "changed {now.name}'s birthday from {written(was.born)} to {written(now.born)}"
    history.record(edit db, edit tx, family_id, deed)
  }
}

export mutation remove(
  user: User,
  edit db: State,
  edit tx: Tx,
  family_id: Text,
  seen: Seen<Child>,
) {
  viewer = access.parent(db, user, family_id, :change_children)
  id = seen.value.id
  child = access.child(db, viewer, id)
  seen.check_unchanged(shown(id, child))
  history.record(edit db, edit tx, family_id, "removed {child.name}")
  proposals.end(edit db, edit tx, viewer, id, "ended the proposal")
  remove_mentions(edit db, viewer, id)
  db.children.remove((family_id, id))
  proof state.removal_keeps_the_rules(old db, db, family_id, id, tx.user_id)
}

// Removes every exception and reminder for the child, even from questions that are put away.
fn remove_mentions(edit db: State, viewer: Viewer, child_id: Str) {
  claim state.rows_lost_only_child((old db).questions, db.questions, viewer.family_id, child_id)
  claim if succeeds {
    every id: Text {
      db.saved_question(viewer.family_id, id)?.mentions(child_id) != true
    }
  }

  spec was = db.questions
  keys = db.questions.all().under(viewer.family_id).keys()
  for done, key in keys {
    invariant every cleared in keys[..done] {
      db.saved_question(cleared.0, cleared.1)?.mentions(child_id) != true
    }

    // This is how the prover knows that all else in the answers is left alone.
    invariant state.rows_lost_only_child(was, db.questions, viewer.family_id, child_id)

    question = access.question(db, viewer, key.1)
    if question.mentions(child_id) {
      prove key.0 == viewer.family_id and identical(db.saved_question(key.0, key.1), some(question))
      prove identical(db.questions.row(key), was.row(key))
      db.put_question(viewer.family_id, key.1, question.without_child(child_id))
      prove db.questions.row(key)?.owner == viewer.family_id
      prove db.saved_question(key.0, key.1) is some(left)
        and left.lost_only_child(question, child_id)
        and not left.mentions(child_id)
    }
  }
}

// A phone's keyboard often leaves a space after a name.
fn trimmed(typed: Details) -> state.Child {
  name = Name.of(unicode.trim(typed.name)) else panic("it isn't blank")
  state.Child { name, born: typed.born }
}

// Refuses details that can't be saved under this id. A child who has turned 19 keeps their
// birthday.
pub fn check(db: State, viewer: Viewer, id: Str, child: state.Child, now: Moment) {
  claim if succeeds and db.saved_child(viewer.family_id, id)?.born != child.born {
    is_possible(child.born, viewer.family.today(now))
  }

  if access.child_if_any(db, viewer, id)?.born != child.born {
    check_birthday(child.born, viewer.family.today(now))
  }

  check_name(db, viewer, id, child.name)
}

// Whether the child has been born, and hasn't had their 19th birthday.
pub spec fn is_possible(born: Date, today: Date) -> Bool {
  born <= today and (today.year, today.month, today.day) < (born.year + 19, born.month, born.day)
}

// A year that's mistyped as 0021 or 2001 would allow a small child everything.
fn check_birthday(born: Date, today: Date) {
  claim succeeds == is_possible(born, today)

  if born > today {
    fail calls.invalid("A birthday can't be in the future.", field: "born")
  }

  if ages.months_old(born, today) >= ages.oldest_age + 12 {
    fail calls.invalid("That would make them over 18. Check the year.", field: "born")
  }
}

// The nanny picks a child by name, so no two may share one.
fn check_name(db: State, viewer: Viewer, id: Str, name: Str) {
  name_key = spelling.key(name)
  if all(db, viewer).any(it => it.id != id and spelling.key(it.details.name) == name_key) {
    fail calls.invalid("Another child has that name.", field: "name")
  }
}
