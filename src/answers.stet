// Each parent's own answer to a question.
import calls { Edit, Seen }
import time { Date }
import server/backend { Now, Tx, User }
import ../share/ages
import ../share/exceptions { Answer }
import ../share/rulings { Limits }
import ../share/seats { Seat }
import ./access { Viewer }
import ./account
import ./children { Child }
import ./entries { Entry }
import ./history
import ./questions { Question }
import ./state { State }

// The words that a parent read. An answer is refused if they've changed since.
pub data Asked { id: Text, wording: Text }

export query awaiting(user: User, db: State, family_id: Text) -> List<Entry> {
  claim succeeds == db.has_parent(family_id, user.id)
  claim if succeeds {
    every entry in result { entry.is_right_for(db, user.id, family_id) }
  }

  claim if succeeds and db.families.row(family_id) is some(family) {
    every id: Text {
      result.any(it => it.question.id == id)
        == (db.question_in_use(family_id, id) is some(saved)
          and saved.answer_by(family, user.id) is none)
    }
  }

  entries.in_use(db, access.parent(db, user, family_id, :answer)).filter(it => it.mine is none)
}

// `by_child` has the ids of the children who have an exception, and for whom the parents' ages
// differ. `matters_for` has those of the children who may do less today under one answer.
pub data Difference {
  question: Question,
  mine: Answer,
  theirs: Answer,
  rule: Limits,
  by_child: List<Text>,
  matters_for: List<Text>,
}

// Those that matter to a child today come first.
export query differences(user: User, now: Now, db: State, family_id: Text) -> List<Difference> {
  claim succeeds == db.has_parent(family_id, user.id)
  claim if succeeds {
    every id: Text {
      result.any(it => it.question.id == id)
        == (db.question_in_use(family_id, id) is some(saved) and has_different_ages(saved))
    }
  }

  claim if succeeds and db.families.row(family_id) is some(family) {
    every found in result {
      db.question_in_use(family_id, found.question.id) is some(saved)
        and found.question.shows(saved)
        and found.mine == saved.answer_by(family, user.id)
        and found.theirs == saved.answer_by_other(family, user.id)
        and found.rule == saved.rule()
    }
  }

  claim if succeeds and db.families.row(family_id) is some(family) {
    every found in result {
      every id: Text {
        found.matters_for.has(id)
          == (db.saved_child(family_id, id) is some(child)
            and found.matters_at(id, ages.months_old(child.born, family.today(now))))
      }
    }
  }

  claim if succeeds {
    every found in result {
      every id: Text {
        found.by_child.has(id) == (db.saved_child(family_id, id) is not none and found.is_about(id))
      }
    }
  }

  claim if succeeds {
    every i in 1..result.size {
      result[i].matters_for.is_empty() or not result[i - 1].matters_for.is_empty()
    }
  }

  viewer = access.parent(db, user, family_id, :compare)
  (everyone, today) = (children.all(db, viewer), viewer.family.today(now))
  found = entries.in_use(db, viewer).filter_map(entry => difference(entry, everyone, today))
  found.sorted_by(it => it.matters_for.is_empty())
}

spec fn has_different_ages(saved: state.Question) -> Bool {
  saved.answers.first is some(first)
    and saved.answers.second is some(second)
    and (first.limits != second.limits
      or any child_id: Text { first.limits_for(child_id) != second.limits_for(child_id) })
}

// Whether either parent has an exception for this child, and their ages for the child differ.
spec fn Difference.is_about(self, child_id: Str) -> Bool {
  (@mine.exceptions.any(it => it.child_id == child_id)
      or @theirs.exceptions.any(it => it.child_id == child_id))
    and @mine.limits_for(child_id) != @theirs.limits_for(child_id)
}

// Whether one answer allows this child, at this age, something that the other doesn't.
spec fn Difference.matters_at(self, child_id: Str, months_old: Int) -> Bool {
  (mine, theirs) = (@mine.limits_for(child_id), @theirs.limits_for(child_id))
  mine.with_adult.allows(months_old) != theirs.with_adult.allows(months_old)
    or mine.alone.allows(months_old) != theirs.alone.allows(months_old)
}

fn difference(entry: Entry, everyone: [Child], today: Date) -> Difference? {
  claim if result is some(found) {
    every id: Text {
      found.matters_for.has(id) == everyone.any(
        child => child.id == id and found.matters_at(id, ages.months_old(child.details.born, today))
      )
    }
  }

  claim if result is some(found) {
    every id: Text {
      found.by_child.has(id) == (everyone.any(child => child.id == id) and found.is_about(id))
    }
  }

  if not entry.is_disputed() { return none }
  (mine, theirs) = (try entry.mine, try entry.theirs)
  affected =
    everyone.filter(child => in_effect(mine, child, today) != in_effect(theirs, child, today))
  excepted = everyone.filter(child => {
    (mine.has_exception_for(child.id) or theirs.has_exception_for(child.id))
      and mine.limits_for(child.id) != theirs.limits_for(child.id)
  })

  Difference {
    question: entry.question,
    mine,
    theirs,
    rule: try entry.rule,
    by_child: excepted.map(child => child.id),
    matters_for: affected.map(child => child.id),
  }
}

// "Not yet" and "No" come to the same thing today.
fn in_effect(answer: Answer, child: Child, today: Date) -> rulings.Verdict {
  verdict = rulings.verdict(answer.limits_for(child.id), child.details.born, today)
  if verdict is :not_ever { :not_yet } else { verdict }
}

// How many questions need a parent's attention. For a nanny these are 0.
// `proposals` counts those that wait for the caller to agree.
pub data Counts { awaiting: Int = 0, differences: Int = 0, proposals: Int = 0 }

export query counts(user: User, db: State, family_id: Text) -> Counts {
  claim succeeds == db.has_member(family_id, user.id)
  claim if succeeds and not db.has_parent(family_id, user.id) { result == Counts {} }
  claim if succeeds and awaiting(user, db, family_id) returns listed {
    result.awaiting == listed.size
  }

  viewer = access.viewer(db, user, family_id)
  if viewer.seat is none { return Counts {} }
  all = entries.in_use(db, viewer)
  Counts {
    awaiting: all.count(it => it.mine is none),
    differences: all.count(it => it.is_disputed()),
    proposals: access.proposals(db, viewer).count(((_, saved)) => saved.by_id != user.id),
  }
}

// Gives the caller's answer or changes it, with its exceptions, or with none takes it back.
// `need_none` has the ids of the children who, they say, need no exception.
export mutation give(
  user: User,
  edit db: State,
  edit tx: Tx,
  family_id: Text,
  seen: Seen<Asked>,
  change: Edit<Answer?>,
  need_none: List<Text> = [],
) -> Answer? {
  spec asked = seen.value

  // It's accepted just when a parent has read today's words and their own latest answer, its
  // exceptions are for children in the book, and they've decided about each that they're reminded
  // of.
  claim succeeds
    == ((old db).families.row(family_id) is some(family)
      and family.has_parent(user.id)
      and (old db).question_in_use(family_id, asked.id) is some(earlier)
      and earlier.wording == asked.wording
      and change.over(earlier.answer_by(family, user.id)) returns typed
      and (typed is not some(given)
        or (given.exceptions.all(it => (old db).children.row((family_id, it.child_id)) is not none)
          and every child_id in earlier.reminders_of(family, user.id) {
            need_none.has(child_id) or given.exceptions.any(it => it.child_id == child_id)
          })))

  claim if succeeds and db.families.row(family_id) is some(family) {
    (old db).saved_question(family_id, asked.id) is some(earlier)
      and result == change.over(earlier.answer_by(family, user.id))
      and db.question_in_use(family_id, asked.id) is some(saved)
      and saved.answer_by(family, user.id) == result
  }

  // The history's line has no age and no child in it.
  claim before history.record(_, _, _, deed) {
    deed == "answered “{asked.wording}”"
      or deed == "changed their answer to “{asked.wording}”"
      or deed == "took back their answer to “{asked.wording}”"
  }

  (viewer, seat) = access.seated_parent(db, user, family_id)
  id = seen.value.id
  var question = questions.in_use(db, viewer, id)
  seen.check_unchanged(Asked { id, wording: question.wording }, message: reworded)
  was = question.answers.at(seat)
  answer = change.over(was)
  if answer is some(given) {
    check_exceptions(db, viewer, given)
    check_decided(db, viewer, question.reminders_for(seat), given, need_none)
  }

  if answer == was { return answer }

  history.record(edit db, edit tx, family_id, "{verb_for(was, answer)} “{question.wording}”")
  question.set_answer(seat, answer)
  db.put_question(family_id, id, question)

  // This is why the store's rules are kept: only the caller's seat has changed.
  prove (old db).saved_question(family_id, id) is some(earlier)
    and db.saved_question(family_id, id) is some(saved)
    and saved.wording == earlier.wording
    and saved.answers.at(seat.other()) == earlier.answers.at(seat.other())
    and saved.reminders.at(seat) == (if answer is none { was?.child_ids() } else { none })
    and saved.reminders.at(seat.other()) == earlier.reminders.at(seat.other())
    and saved.cleared_notes.at(seat)
      == (if answer is none { earlier.cleared_notes.at(seat) } else { none })
    and saved.cleared_notes.at(seat.other()) == earlier.cleared_notes.at(seat.other())

  answer
}

// What a parent read on "Same as Tom": the question's words, and whose answer it would be.
pub data Offer { asked: Asked, parent_id: Text }

// The general ages that were saved, and the name of each child who has an exception.
pub data Copied { limits: Limits, excepted: List<Text> }

fn Copied.new(db: State, viewer: Viewer, answer: Answer) -> Copied {
  claim succeeds
    == answer.exceptions.all(it => db.children.row((viewer.family_id, it.child_id)) is not none)
  claim if succeeds { result.tells_of(answer, db, viewer.family_id) }

  excepted = answer.exceptions.map(it => Text(access.child(db, viewer, it.child_id).name))
  Copied { limits: answer.limits, excepted }
}

spec fn Copied.tells_of(self, answer: Answer, db: State, family_id: Str) -> Bool {
  opaque

  @limits == answer.limits and every name: Text {
    @excepted.has(name) == any id: Text {
      answer.has_exception_for(id) and db.saved_child(family_id, id)?.name == name
    }
  }
}

// Gives the caller the other parent's ages and exceptions, as they stand now, for their own answer.
export mutation same_as(
  user: User,
  edit db: State,
  edit tx: Tx,
  family_id: Text,
  seen: Seen<Offer>,
) -> Copied {
  spec asked = seen.value.asked

  // It's accepted just when a parent has read today's words, has neither an answer nor a reminder,
  // and names the other parent, who has an answer. The store's rules see to its exceptions being
  // for children in the book, but a proof starts from any rows at all.
  claim succeeds
    == ((old db).families.row(family_id) is some(family)
      and family.has_parent(user.id)
      and family.has_parent(seen.value.parent_id)
      and seen.value.parent_id != user.id
      and (old db).question_in_use(family_id, asked.id) is some(earlier)
      and earlier.wording == asked.wording
      and earlier.answer_by(family, user.id) is none
      and earlier.reminders_of(family, user.id).is_empty()
      and earlier.answer_by_other(family, user.id) is some(theirs)
      and theirs.exceptions.all(it => (old db).children.row((family_id, it.child_id)) is not none))

  // The other's answer is as it was, and the caller's is a copy of it.
  claim if succeeds and db.families.row(family_id) is some(family) {
    (old db).saved_question(family_id, asked.id) is some(earlier)
      and earlier.answer_by_other(family, user.id) is some(theirs)
      and db.question_in_use(family_id, asked.id) is some(saved)
      and saved.answer_by_other(family, user.id) == theirs
      and saved.answer_by(family, user.id) is some(mine)
      and mine.is_bare_copy_of(theirs)
  }

  claim if succeeds and db.families.row(family_id) is some(family) {
    db.saved_question(family_id, asked.id)?.answer_by(family, user.id) is some(mine)
      and result.tells_of(mine, old db, family_id)
  }

  // It leaves nothing under Differences.
  claim if succeeds {
    db.question_in_use(family_id, asked.id) is some(saved) and not has_different_ages(saved)
  }

  // No answer that anyone had given, to any question, is lost or changed.
  claim every key: (Text, Text) {
    every seat: Seat {
      if (old db).saved_question(key.0, key.1)?.answers.at(seat) is some(given) {
        db.saved_question(key.0, key.1)?.answers.at(seat) == given
      }
    }
  }

  claim before history.record(_, _, _, deed) { deed == "answered “{asked.wording}”" }

  (viewer, seat) = access.seated_parent(db, user, family_id)
  id = seen.value.asked.id
  var question = questions.in_use(db, viewer, id)
  offer = Offer { ..seen.value, asked: Asked { id, wording: question.wording } }
  seen.check_unchanged(offer, message: reworded)
  answer = answer_to_copy(db, viewer, seat, question, offer.parent_id).without_notes()
  check_exceptions(db, viewer, answer)
  copied = Copied(db, viewer, answer)

  history.record(edit db, edit tx, family_id, "answered “{question.wording}”")
  question.set_answer(seat, answer)
  db.put_question(family_id, id, question)

  // As in `give`, the store's rules are kept because only the caller's seat has changed, and
  // its exceptions are for children in the book.
  prove (old db).saved_question(family_id, id) is some(earlier)
    and db.saved_question(family_id, id) is some(saved)
    and saved.wording == earlier.wording
    and saved.answers.at(seat.other()) == earlier.answers.at(seat.other())
    and saved.answers.at(seat) is some(mine)
    and mine.exceptions.all(it => db.children.row((family_id, it.child_id)) is not none)
    and saved.reminders.at(seat) is none
    and saved.reminders.at(seat.other()) == earlier.reminders.at(seat.other())
    and saved.cleared_notes.at(seat) is none
    and saved.cleared_notes.at(seat.other()) == earlier.cleared_notes.at(seat.other())

  copied
}

// The caller may not see that answer yet, so no refusal depends on what's in it.
fn answer_to_copy(
  db: State,
  viewer: Viewer,
  seat: Seat,
  question: state.Question,
  parent_id: Str,
) -> Answer {
  if question.answers.at(seat) is not none {
    fail calls.invalid("You've already answered this question, and your answer stays as it is.")
  }

  if viewer.family.parents.at(seat.other()) != parent_id {
    fail calls.invalid("That parent has left the family, so their answer can't be yours.")
  }

  theirs = question.answers.at(seat.other()) else fail calls.invalid(
    "{account.person(db, parent_id).name} has no answer to this question now."
  )

  // Going along with an answer unseen isn't deciding about a child, even if it has an exception.
  if question.reminders_for(seat).first() is some(child_id) {
    name = access.child(db, viewer, child_id).name
    fail calls.invalid(
      "You had an exception for {name}, so give your own answer, and decide again."
    )
  }

  theirs
}

fn check_exceptions(db: State, viewer: Viewer, answer: Answer) {
  if not answer.exceptions.all(it => db.children.has((viewer.family_id, it.child_id))) {
    fail calls.invalid("One of those exceptions is for a child who isn't in this book.")
  }
}

// Otherwise fixing a typo in a question could make an allergy forgotten.
fn check_decided(db: State, viewer: Viewer, reminders: [Text], answer: Answer, need_none: [Text]) {
  if reminders.first_where(id => not answer.has_exception_for(id) and not need_none.has(id))
      is some(id) {
    name = access.child(db, viewer, id).name
    fail calls.invalid("Make an exception for {name}, or say that none is needed.")
  }
}

table verb_for(was: Answer?, now: Answer?) -> Str {
  none | _    => "answered"
  _    | none => "took back their answer to"
  _    | _    => "changed their answer to"
}

const reworded = "This question has just been reworded. Read it again before you answer."
