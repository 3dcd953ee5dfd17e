// "Same as Tom", by which a parent goes along with an answer that they haven't seen.
part of answers

// What a parent read on "Same as Tom": the question's words, and whose answer it would be.
pub data Offer { asked: Asked, parent_id: Text }

// The general ages that were saved, and the name of each child who has an exception.
pub data Copied { limits: Limits, excepted: List<Text> }

fn Copied.new(db: State, viewer: Viewer, answer: Answer) -> Copied {
  claim succeeds
    == answer.exceptions.all(it => db.children.row((viewer.family_id, it.child_id)) is not none)
  claim if succeeds { result.tells_of(answer, db, viewer.family_id) }

  excepted = answer.exceptions.map(it => Text(access.child(db, viewer, it.child_id).name))
  Copied { limits: answer.limits, excepted }
}

spec fn Copied.tells_of(self, answer: Answer, db: State, family_id: Str) -> Bool {
  opaque

  @limits == answer.limits and every name: Text {
    @excepted.has(name) == any id: Text {
      answer.has_exception_for(id) and db.saved_child(family_id, id)?.name == name
    }
  }
}

// Gives the caller the other parent's ages and exceptions, as they stand now, for their own answer.
export mutation same_as(
  user: User,
  edit db: State,
  edit tx: Tx,
  family_id: Text,
  seen: Seen<Offer>,
) -> Copied {
  spec asked = seen.value.asked

  // It's accepted just when a parent has read today's words, has neither an answer nor a reminder,
  // and names the other parent, who has an answer. The store's rules see to its exceptions being
  // for children in the book, but a proof starts from any rows at all.
  claim succeeds
    == ((old db).families.row(family_id) is some(family)
      and family.has_parent(user.id)
      and family.has_parent(seen.value.parent_id)
      and seen.value.parent_id != user.id
      and (old db).question_in_use(family_id, asked.id) is some(earlier)
      and earlier.wording == asked.wording
      and earlier.answer_by(family, user.id) is none
      and earlier.reminders_of(family, user.id).is_empty()
      and earlier.answer_by_other(family, user.id) is some(theirs)
      and theirs.exceptions.all(it => (old db).children.row((family_id, it.child_id)) is not none))

  // The other's answer is as it was, and the caller's is a copy of it.
  claim if succeeds and db.families.row(family_id) is some(family) {
    (old db).saved_question(family_id, asked.id) is some(earlier)
      and earlier.answer_by_other(family, user.id) is some(theirs)
      and db.question_in_use(family_id, asked.id) is some(saved)
      and saved.answer_by_other(family, user.id) == theirs
      and saved.answer_by(family, user.id) is some(mine)
      and mine.is_bare_copy_of(theirs)
  }

  claim if succeeds and db.families.row(family_id) is some(family) {
    db.saved_question(family_id, asked.id)?.answer_by(family, user.id) is some(mine)
      and result.tells_of(mine, old db, family_id)
  }

  // It leaves nothing under Differences.
  claim if succeeds {
    db.question_in_use(family_id, asked.id) is some(saved) and not has_different_ages(saved)
  }

  // No answer that anyone had given, to any question, is lost or changed.
  claim every key: (Text, Text) {
    every seat: Seat {
      if (old db).saved_question(key.0, key.1)?.answers.at(seat) is some(given) {
        db.saved_question(key.0, key.1)?.answers.at(seat) == given
      }
    }
  }

  claim before history.record(_, _, _, deed) { deed == "answered “{asked.wording}”" }

  (viewer, seat) = access.seated_parent(db, user, family_id)
  question = as_read(db, viewer, seen.value.asked)
  answer = answer_to_copy(db, viewer, seat, question, seen.value.parent_id).without_notes()
  check_exceptions(db, viewer, answer)
  copied = Copied(db, viewer, answer)
  save(edit db, edit tx, family_id, seen.value.asked.id, question, seat, answer)
  copied
}

// The caller may not see that answer yet, so no refusal depends on what's in it.
fn answer_to_copy(
  db: State,
  viewer: Viewer,
  seat: Seat,
  question: state.Question,
  parent_id: Str,
) -> Answer {
  if question.answers.at(seat) is not none {
    fail calls.invalid("You've already answered this question, and your answer stays as it is.")
  }

  if viewer.family.parents.at(seat.other()) != parent_id {
    fail calls.invalid("That parent has left the family, so their answer can't be yours.")
  }

  theirs = question.answers.at(seat.other()) else fail calls.invalid(
    "{account.person(db, parent_id).name} has no answer to this question now."
  )

  // Going along with an answer unseen isn't deciding about a child, even if it has an exception.
  if question.reminders_for(seat).first() is some(child_id) {
    name = access.child(db, viewer, child_id).name
    fail calls.invalid(
      "You had an exception for {name}, so give your own answer, and decide again."
    )
  }

  theirs
}
