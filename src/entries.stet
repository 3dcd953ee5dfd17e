// A question with what the caller may know of its answers. The screens are all drawn from these.
import server/backend { User }
import ../share/exceptions { Answer, NoteText }
import ../share/rulings { Limits }
import ../share/seats { Seat }
import ./access { Viewer }
import ./account
import ./children { Child }
import ./questions { Question }
import ./state { State }

pub data Note { parent: Text, text: Text }

// The ages that apply to one child, and the notes that are only about them.
pub data ChildRule { child: Child, rule: Limits, notes: List<Note> }

// `rule` has the general ages that apply, and `by_child` has each child who has other ages or a
// note of their own. Until both parents have answered there's none of those, and no `notes`. `mine`
// and `theirs` are only for a parent.
pub data Entry {
  question: Question,
  rule: Limits?,
  notes: List<Note>,
  by_child: List<ChildRule>,
  waiting_for: List<Text>,
  mine: Answer?,
  theirs: Answer?,
  reminders: List<Text>,    // The ids of the children about whom the caller has to decide again.
  cleared_note: NoteText?,  // The note that the caller's answer had, until a rewording cleared it.
}

// Whether this is true to the question that's saved under its id, and has only the answers that
// this user may see.
pub spec fn Entry.is_right_for(self, db: State, user_id: Str, family_id: Str) -> Bool {
  family = db.families.row(family_id) else return false
  saved = db.saved_question(family_id, @question.id) else return false
  @question.shows(saved)
    and @rule == saved.rule()
    and @mine == saved.answer_by(family, user_id)
    and @theirs == (if @mine is none { none } else { saved.answer_by_other(family, user_id) })
    and (@rule is not none or (@notes.is_empty() and @by_child.is_empty()))
    and @reminders == saved.reminders_of(family, user_id)
    and @cleared_note == saved.cleared_note_of(family, user_id)
    and has_each_childs_rule(@by_child, db, family_id, saved)
}

// Whether it has the right ages for each child whose ages aren't the general ones, and has no other
// child unless they have a note.
pub spec fn has_each_childs_rule(
  by_child: [ChildRule],
  db: State,
  family_id: Str,
  saved: state.Question,
) -> Bool {
  opaque

  (every own in by_child {
    own.child.is_saved_in(db, family_id)
      and own.rule == saved.rule_for(own.child.id)
      and (own.rule != saved.rule() or not own.notes.is_empty())
  })
    and every id: Text {
      db.saved_child(family_id, id) is none
        or saved.rule_for(id) == saved.rule()
        or by_child.any(it => it.child.id == id)
    }
}

// Whether each entry gives this child the ages that are saved for them.
pub spec fn are_right_for(book: [Entry], db: State, family_id: Str, child_id: Str) -> Bool {
  every entry in book {
    db.saved_question(family_id, entry.question.id) is some(saved)
      and entry.rule_for(child_id) == saved.rule_for(child_id)
  }
}

// Looking a child up gives their ages, whether or not `by_child` lists them.
pub proof fn finds_each_rule(book: [Entry], db: State, user_id: Str, family_id: Str, child: Child) {
  require child.is_saved_in(db, family_id)
  require every entry in book { entry.is_right_for(db, user_id, family_id) }
  claim are_right_for(book, db, family_id, child.id)
}

// The people whom an entry may name.
pub data Relatives { first_parent: Text, second_parent: Text, children: List<Child> }

pub fn Relatives.new(db: State, viewer: Viewer) -> Relatives {
  claim result.is_saved_in(db, viewer.family_id)

  Relatives {
    first_parent: parent_name(db, viewer, :first),
    second_parent: parent_name(db, viewer, :second),
    children: children.all(db, viewer),
  }
}

spec fn Relatives.is_saved_in(self, db: State, family_id: Str) -> Bool {
  (every child in @children { child.is_saved_in(db, family_id) }) and every id: Text {
    db.saved_child(family_id, id) is none or @children.any(it => it.id == id)
  }
}

fn Relatives.parent(self, seat: Seat) -> Text {
  if seat is :first { @first_parent } else { @second_parent }
}

pub fn Entry.new(viewer: Viewer, relatives: Relatives, id: Str, saved: state.Question) -> Entry {
  (mine, theirs) = access.visible_answers(viewer, saved)
  (notes, by_child) = particulars(relatives, saved)
  Entry {
    question: questions.shown(id, saved),
    rule: saved.rule(),
    notes,
    by_child,
    waiting_for: Seat.all
      .filter(seat => saved.answers.at(seat) is none)
      .map(seat => relatives.parent(seat)),
    mine,
    theirs,
    reminders: access.visible_reminders(viewer, saved),
    cleared_note: access.visible_cleared_note(viewer, saved),
  }
}

proof fn is_made_right(
  db: State,
  viewer: Viewer,
  relatives: Relatives,
  id: Str,
  saved: state.Question,
) {
  require relatives.is_saved_in(db, viewer.family_id)
  claim if viewer.is_current(db) and db.saved_question(viewer.family_id, id) == saved {
    Entry(viewer, relatives, id, saved).is_right_for(db, viewer.user_id, viewer.family_id)
  }

  prove has_each_childs_rule(particulars(relatives, saved).1, db, viewer.family_id, saved)
}

// Notes that differ aren't a disagreement.
pub fn Entry.is_disputed(self) -> Bool {
  (some(mine), some(theirs)) = (@mine, @theirs) else return false
  mine.limits != theirs.limits
    or mine.exceptions.any(it => mine.limits_for(it.child_id) != theirs.limits_for(it.child_id))
    or theirs.exceptions.any(it => mine.limits_for(it.child_id) != theirs.limits_for(it.child_id))
}

pub fn Entry.rule_for(self, child_id: Str) -> Limits? {
  own = @by_child.first_where(it => it.child.id == child_id) else return @rule
  own.rule
}

// An exception that the other parent's later ages outweigh doesn't count.
pub fn Entry.is_different_for(self, child_id: Str) -> Bool { @rule_for(child_id) != @rule }

pub fn Entry.notes_for(self, child_id: Str) -> List<Note> {
  own = @by_child.first_where(it => it.child.id == child_id) else return @notes
  @notes + own.notes
}

// Gives the general notes, and what's particular to each child.
pub fn particulars(relatives: Relatives, saved: state.Question) -> (List<Note>, List<ChildRule>) {
  (some(first), some(second)) = (saved.answers.first, saved.answers.second) else return ([], [])
  if saved.is_put_away { return ([], []) }
  notes = signed(relatives, first.note, second.note)

  // Most questions have no exceptions, and needn't go through the children.
  if first.exceptions.is_empty() and second.exceptions.is_empty() { return (notes, []) }
  (notes, rules_by_child(relatives, first, second))
}

// This goes by the children and not by the exceptions, whose order would tell who made them.
pub fn rules_by_child(relatives: Relatives, first: Answer, second: Answer) -> List<ChildRule> {
  claim if first.exceptions.is_empty() and second.exceptions.is_empty() { result.is_empty() }

  general = rulings.later_ages(first.limits, second.limits)
  relatives.children
    .map(child => ChildRule(relatives, child, first, second))
    .filter(it => it.rule != general or not it.notes.is_empty())
}

pub fn ChildRule.new(
  relatives: Relatives,
  child: Child,
  first: Answer,
  second: Answer,
) -> ChildRule {
  ChildRule {
    rule: rulings.later_ages(first.limits_for(child.id), second.limits_for(child.id)),
    notes: signed(relatives, first.note_for(child.id), second.note_for(child.id)),
    child,
  }
}

fn signed(relatives: Relatives, first: Str, second: Str) -> List<Note> {
  both = [
    Note { parent: relatives.first_parent, text: first },
    Note { parent: relatives.second_parent, text: second },
  ]
  both.filter(it => not it.text.is_blank())
}

pub fn parent_name(db: State, viewer: Viewer, seat: Seat) -> Text {
  id = viewer.family.parents.at(seat) else return "the other parent"
  account.person(db, id).name
}

// Gives the oldest first, including any that have been put away.
pub fn all(db: State, viewer: Viewer) -> List<Entry> {
  // Each is the entry that `one` gives, so privacy.stet's proofs apply to it.
  claim every entry in result {
    db.saved_question(viewer.family_id, entry.question.id) is some(saved)
      and entry == Entry(viewer, Relatives(db, viewer), entry.question.id, saved)
  }

  claim if viewer.is_current(db) {
    every entry in result { entry.is_right_for(db, viewer.user_id, viewer.family_id) }
  }

  claim every id: Text {
    db.saved_question(viewer.family_id, id) is none or result.any(it => it.question.id == id)
  }

  (relatives, book) = (Relatives(db, viewer), access.questions(db, viewer))
  prove every row in book {
    if viewer.is_current(db) {
      Entry(viewer, relatives, row.0, row.1).is_right_for(db, viewer.user_id, viewer.family_id)
    }
  } by {
    is_made_right(db, viewer, relatives, row.0, row.1)
  }

  book.map(((id, saved)) => Entry(viewer, relatives, id, saved))
}

pub fn in_use(db: State, viewer: Viewer) -> List<Entry> {
  claim if viewer.is_current(db) {
    every entry in result {
      entry.is_right_for(db, viewer.user_id, viewer.family_id) and not entry.question.is_put_away
    }
  }

  claim if viewer.is_current(db) {
    every id: Text {
      db.question_in_use(viewer.family_id, id) is none or result.any(it => it.question.id == id)
    }
  }

  all(db, viewer).filter(entry => not entry.question.is_put_away)
}

export query list(user: User, db: State, family_id: Text) -> List<Entry> {
  claim succeeds == db.has_member(family_id, user.id)
  claim if succeeds {
    every entry in result { entry.is_right_for(db, user.id, family_id) }
  }

  claim if succeeds {
    every id: Text {
      db.saved_question(family_id, id) is none or result.any(it => it.question.id == id)
    }
  }

  all(db, access.viewer(db, user, family_id))
}

export query one(user: User, db: State, family_id: Text, id: Text) -> Entry {
  claim succeeds
    == (db.has_member(family_id, user.id) and db.questions.row((family_id, id)) is not none)
  claim if succeeds {
    result.question.id == id and result.is_right_for(db, user.id, family_id)
  }

  viewer = access.viewer(db, user, family_id)
  (relatives, saved) = (Relatives(db, viewer), access.question(db, viewer, id))
  proof is_made_right(db, viewer, relatives, id, saved)
  Entry(viewer, relatives, id, saved)
}
