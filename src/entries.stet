// A question with what the caller may know of its answers. The screens are all drawn from these.
import server/backend { User }
import ../share/exceptions { Answer }
import ../share/rulings { Limits }
import ../share/seats { Seat }
import ./access { Viewer }
import ./account
import ./children { Child }
import ./questions { Question }
import ./state { State }

pub data Note { parent: Text, text: Text }

// The ages that apply to one child, and the notes that are only about them.
pub data ChildRule { child: Child, rule: Limits, notes: List<Note> }

// `rule` has the general ages that apply, and `by_child` has each child who has other ages or a
// note of their own. Until both parents have answered there's none of those, and no `notes`. `mine`
// and `theirs` are only for a parent.
pub data Entry {
  question: Question,
  rule: Limits?,
  notes: List<Note>,
  by_child: List<ChildRule>,
  waiting_for: List<Text>,
  mine: Answer?,
  theirs: Answer?,
  reminders: List<Text>,  // The ids of the children about whom the caller has to decide again.
}

// Whether this is true to the question that's saved under its id, and has only the answers that
// this user may see.
pub spec fn Entry.is_right_for(self, db: State, user_id: Str, family_id: Str) -> Bool {
  family = db.families.row(family_id) else return false
  saved = db.saved_question(family_id, @question.id) else return false
  @question.shows(saved)
    and @rule == saved.rule()
    and @mine == saved.answer_by(family, user_id)
    and @theirs == (if @mine is none { none } else { saved.answer_by_other(family, user_id) })
    and (@rule is not none or (@notes.is_empty() and @by_child.is_empty()))
    and (every id: Text { @reminders.has(id) == saved.reminds(family, user_id, id) })
    and (every own in @by_child {
      own.child.is_saved_in(db, family_id)
        and own.rule == saved.rule_for(own.child.id)
        and (own.rule != @rule or not own.notes.is_empty())
    })
    and every id: Text {
      db.saved_child(family_id, id) is none or @rule_for(id) == saved.rule_for(id)
    }
}

fn Entry.new(db: State, viewer: Viewer, id: Str, saved: state.Question) -> Entry {
  claim result.question.id == id
  claim if viewer.is_current(db) and db.saved_question(viewer.family_id, id) == saved {
    result.is_right_for(db, viewer.user_id, viewer.family_id)
  }

  (mine, theirs) = access.visible_answers(viewer, saved)
  rule = saved.rule()
  Entry {
    question: questions.shown(id, saved),
    rule,
    notes: if rule is none { [] } else { notes_on(db, viewer, saved, none) },
    by_child: rules_by_child(db, viewer, saved),
    waiting_for: Seat.all
      .filter(seat => saved.answers.at(seat) is none)
      .map(seat => parent_name(db, viewer, seat)),
    mine,
    theirs,
    reminders: access.visible_reminders(viewer, saved),
  }
}

// Notes that differ aren't a disagreement.
pub fn Entry.is_disputed(self) -> Bool {
  (some(mine), some(theirs)) = (@mine, @theirs) else return false
  mine.limits != theirs.limits
    or mine.exceptions.any(it => mine.limits_for(it.child_id) != theirs.limits_for(it.child_id))
    or theirs.exceptions.any(it => mine.limits_for(it.child_id) != theirs.limits_for(it.child_id))
}

pub fn Entry.rule_for(self, child_id: Str) -> Limits? {
  own = @by_child.first_where(it => it.child.id == child_id) else return @rule
  own.rule
}

// An exception that the other parent's later ages outweigh doesn't count.
pub fn Entry.is_different_for(self, child_id: Str) -> Bool { @rule_for(child_id) != @rule }

pub fn Entry.notes_for(self, child_id: Str) -> List<Note> {
  own = @by_child.first_where(it => it.child.id == child_id) else return @notes
  @notes + own.notes
}

// This goes by the children and not by the exceptions, whose order would tell who made them.
fn rules_by_child(db: State, viewer: Viewer, saved: state.Question) -> List<ChildRule> {
  if not saved.has_exceptions() { return [] }
  children.all(db, viewer).filter_map(child => child_rule(db, viewer, saved, child))
}

fn child_rule(db: State, viewer: Viewer, saved: state.Question, child: Child) -> ChildRule? {
  rule = try saved.rule_for(child.id)
  notes = notes_on(db, viewer, saved, child.id)
  if rule == saved.rule() and notes.is_empty() { return none }
  ChildRule { child, rule, notes }
}

// With no `child_id`, this gives the general notes.
fn notes_on(db: State, viewer: Viewer, saved: state.Question, child_id: Str?) -> List<Note> {
  Seat.all.filter_map(seat => {
    answer = try saved.answers.at(seat)
    text = if child_id is some(id) { try answer.exception_for(id)?.note } else { answer.note }
    if text.is_blank() { return none }
    Note { parent: parent_name(db, viewer, seat), text }
  })
}

pub fn parent_name(db: State, viewer: Viewer, seat: Seat) -> Text {
  id = viewer.family.parents.at(seat) else return "the other parent"
  account.person(db, id).name
}

// Gives the oldest first, including any that have been put away.
pub fn all(db: State, viewer: Viewer) -> List<Entry> {
  // Each is the entry that `one` gives, so privacy.stet's proofs apply to it.
  claim every entry in result {
    db.saved_question(viewer.family_id, entry.question.id) is some(saved)
      and entry == Entry(db, viewer, entry.question.id, saved)
  }

  claim if viewer.is_current(db) {
    every entry in result { entry.is_right_for(db, viewer.user_id, viewer.family_id) }
  }

  claim every id: Text {
    db.saved_question(viewer.family_id, id) is none or result.any(it => it.question.id == id)
  }

  access.questions(db, viewer).map(((id, saved)) => Entry(db, viewer, id, saved))
}

pub fn in_use(db: State, viewer: Viewer) -> List<Entry> {
  claim if viewer.is_current(db) {
    every entry in result {
      entry.is_right_for(db, viewer.user_id, viewer.family_id) and not entry.question.is_put_away
    }
  }

  claim if viewer.is_current(db) {
    every id: Text {
      db.question_in_use(viewer.family_id, id) is none or result.any(it => it.question.id == id)
    }
  }

  all(db, viewer).filter(entry => not entry.question.is_put_away)
}

export query list(user: User, db: State, family_id: Text) -> List<Entry> {
  claim succeeds == db.has_member(family_id, user.id)
  claim if succeeds {
    every entry in result { entry.is_right_for(db, user.id, family_id) }
  }

  claim if succeeds {
    every id: Text {
      db.saved_question(family_id, id) is none or result.any(it => it.question.id == id)
    }
  }

  all(db, access.viewer(db, user, family_id))
}

export query one(user: User, db: State, family_id: Text, id: Text) -> Entry {
  claim succeeds
    == (db.has_member(family_id, user.id) and db.questions.row((family_id, id)) is not none)
  claim if succeeds {
    result.question.id == id and result.is_right_for(db, user.id, family_id)
  }

  viewer = access.viewer(db, user, family_id)
  Entry(db, viewer, id, access.question(db, viewer, id))
}
