// Who may see and do what. Queries and mutations get their rows from these functions, and don't
// test the user themselves.
import calls
import error
import server/backend { User }
import server/private_rows { Private, Reader }
import server/store
import ../share/exceptions { Answer, NoteText }
import ../share/seats { Seat }
import ./account
import ./starters { Starters }
import ./state { Child, Event, Family, Invitation, Proposal, Question, State }

// A caller who is in a family. Only `viewer` makes one, and it can't be saved, so someone who has
// left has no way back in.
pub check Viewer {
  pub readonly user_id: Text,
  pub readonly family_id: Text,
  pub readonly family: Family,
  pub readonly seat: Seat?,  // This is none for a nanny.
  reader: Reader,
}

// Whether this is that user, in that family as it's saved.
spec fn Viewer.is_for(self, db: State, user: User, family_id: Str) -> Bool {
  @user_id == user.id and @family_id == family_id and @is_current(db)
}

// Whether the rest of its fields agree with its two ids, and with what's saved.
pub spec fn Viewer.is_current(self, db: State) -> Bool {
  identical(db.families.row(@family_id), some(@family))
    and @seat == @family.seat_of(@user_id)
    and @reader.owner == @family_id
}

// A stranger gets the same refusal as for a book that doesn't exist.
pub fn viewer(db: State, user: User, family_id: Str) -> Viewer {
  claim succeeds == (db.families.row(family_id) is some(saved) and saved.has_member(user.id))
  claim if succeeds { result.is_for(db, user, family_id) }

  family = db.families.get(family_id) else fail no_such_book()
  if not family.has_member(user.id) { fail no_such_book() }
  reader = private_rows.read_as(family_id)
  Viewer { user_id: user.id, family_id, seat: family.seat_of(user.id), family, reader }
}

fn no_such_book() -> calls.CallError {
  calls.not_found("That rule book doesn't exist, or you aren't in its family.")
}

pub fn viewers(db: State, user: User) -> List<Viewer> {
  db.families.all_with_key(it => it.member, user.id).keys().map(id => viewer(db, user, id))
}

// What a nanny may not do.
pub table ParentsOnly | words: Str {
  invite              | "send or withdraw an invitation"
  change_children     | "add, edit or remove a child"
  decide_proposal     | "agree to, decline or withdraw a proposal"
  compare             | "see where the parents differ"
  remove_nanny        | "remove a nanny"
  delete_book         | "delete the book"
  read_history        | "read the history"
  change_settings     | "change the family's settings"
  answer              | "answer a question"
}

pub fn parent(db: State, user: User, family_id: Str, wants_to: ParentsOnly) -> Viewer {
  claim succeeds == (db.families.row(family_id) is some(saved) and saved.has_parent(user.id))
  claim if succeeds { result.is_for(db, user, family_id) }

  found = viewer(db, user, family_id)
  if found.seat is none { fail calls.forbidden("Only a parent can {wants_to.words}.") }
  found
}

// Gives the only seat whose answers this user may change.
pub fn seated_parent(db: State, user: User, family_id: Str) -> (Viewer, Seat) {
  claim succeeds == (db.families.row(family_id) is some(saved) and saved.has_parent(user.id))
  claim if succeeds {
    result.0.is_for(db, user, family_id) and result.0.family.parents.at(result.1) == user.id
  }

  found = parent(db, user, family_id, :answer)
  seat = found.seat else panic("a parent has a seat")
  (found, seat)
}

// ## Newcomers

// Only call this once the address has been confirmed, or anyone could find out who is welcome.
pub fn check_may_join(db: State, starters: Starters, address: Str) {
  claim succeeds
    == (starters.addresses is not some(listed)
      or listed.has(address)
      or any family_id: Text { db.invitations.row((family_id, address)) is not none })

  is_invited = not db.invitations.all_with_key(it => it.address, address).keys().is_empty()
  if not is_invited and not starters.includes(address) {
    fail error.forbidden("This server is by invitation. Ask a parent to invite this address.")
  }
}

pub fn may_start_book(db: State, starters: Starters, user: User) -> Bool {
  claim result
    == (starters.addresses is not some(listed)
      or (db.people.row(user.id) is some(person) and listed.has(person.email)))

  starters.includes(account.person(db, user.id).email)
}

// ## Invitations

// Gives each one's address too.
pub fn invitations_from(db: State, asking: Viewer) -> List<(Text, Invitation)> {
  claim every address: Text {
    if db.invitations.row((asking.family_id, address)) is some(saved) {
      result.has((address, saved))
    }
  }

  db.invitations.all().under(asking.family_id).map(row => (row.key().1, row.value()))
}

pub fn families_inviting(db: State, user: User) -> List<Text> {
  address = account.person(db, user.id).email
  db.invitations.all_with_key(it => it.address, address).keys().map(key => key.0)
}

pub fn invitation_to(db: State, user: User, family_id: Str) -> (Family, Invitation) {
  invitation = db.invitations.get((family_id, account.person(db, user.id).email))
    else fail calls.not_found("That invitation is no longer open.")
  (db.families.get(family_id) else panic("a family's invitations go with it"), invitation)
}

// ## The book

fn Viewer.open<T: Copy>(self, stored: Private<T>) -> T {
  stored.read(@reader) else panic("a row is kept under the family that owns it")
}

// Gives each one's id too.
pub fn children(db: State, asking: Viewer) -> List<(Text, Child)> {
  claim every (id, child) in result { db.saved_child(asking.family_id, id) == child }
  claim every id: Text {
    db.saved_child(asking.family_id, id) is none or result.any(it => it.0 == id)
  }

  db.children.all().under(asking.family_id).map(row => (row.key().1, asking.open(row.value())))
}

pub fn child(db: State, asking: Viewer, id: Str) -> Child {
  child_if_any(db, asking, id) else fail calls.not_found("That child isn't in this book.")
}

pub fn child_if_any(db: State, asking: Viewer, id: Str) -> Child? {
  asking.open(try db.children.get((asking.family_id, id)))
}

// Gives each one's child's id too. A nanny is shown none.
pub fn proposals(db: State, asking: Viewer) -> List<(Text, Proposal)> {
  claim every (id, proposal) in result { db.saved_proposal(asking.family_id, id) == proposal }
  claim if asking.seat is none {
    result.is_empty()
  } else {
    every id: Text {
      db.saved_proposal(asking.family_id, id) is none or result.any(it => it.0 == id)
    }
  }

  if asking.seat is none { return [] }
  db.proposals.all().under(asking.family_id).map(row => (row.key().1, asking.open(row.value())))
}

pub fn proposal(db: State, asking: Viewer, child_id: Str) -> Proposal? {
  if asking.seat is none { return none }
  asking.open(try db.proposals.get((asking.family_id, child_id)))
}

pub fn check_may_agree(asking: Viewer, saved: Proposal) {
  if saved.by_id == asking.user_id or not asking.family.has_parent(saved.by_id) {
    fail calls.forbidden("The other parent has to agree to your proposal.")
  }
}

pub fn questions(db: State, asking: Viewer) -> List<(Text, Question)> {
  claim every (id, question) in result { db.saved_question(asking.family_id, id) == question }
  claim every id: Text {
    db.saved_question(asking.family_id, id) is none or result.any(it => it.0 == id)
  }

  db.questions.all().under(asking.family_id).map(row => (row.key().1, asking.open(row.value())))
}

pub fn question(db: State, asking: Viewer, id: Str) -> Question {
  stored = db.questions.get((asking.family_id, id))
    else fail calls.not_found("That question isn't in this book.")
  asking.open(stored)
}

pub fn history(db: State, asking: Viewer, cursor: Str, size: Int) -> store.Page<Event> {
  newest_first = db.history.all().under(asking.family_id).reversed()
  newest_first.page(cursor, size, (_, stored) => some(asking.open(stored)))
}

// Gives the viewer's own answer, and then the other parent's. That one is hidden until they've
// given theirs, so that it can't sway them.
pub fn visible_answers(asking: Viewer, saved: Question) -> (Answer?, Answer?) {
  spec first = saved.answers.first
  spec second = saved.answers.second
  claim result.0 == match asking.seat {
    none => none
    some(:first) => first
    some(:second) => second
  }

  claim if result.0 is none { result.1 is none }
  claim if result.0 is not none {
    result.1 == if asking.seat == :first { second } else { first }
  }

  seat = asking.seat else return (none, none)
  mine = saved.answers.at(seat) else return (none, none)
  (mine, saved.answers.at(seat.other()))
}

// Gives the ids of the children of whom the viewer is reminded. Nobody sees another's reminders.
pub fn visible_reminders(asking: Viewer, saved: Question) -> List<Text> {
  seat = asking.seat else return []
  saved.reminders_for(seat)
}

// Nobody sees another's cleared note, either.
pub fn visible_cleared_note(asking: Viewer, saved: Question) -> NoteText? {
  saved.cleared_notes.at(try asking.seat)
}
