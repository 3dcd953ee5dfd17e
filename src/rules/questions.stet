// The rules about the questions, their answers and those answers' exceptions.
part of state

// Removing a question would remove its answers, so one only goes when its whole book does.
fn members_keep_questions(before: State, after: State, user_id: Str) -> Bool {
  after.questions.all_changes(before.questions, (key, _, now) => {
    before.has_member(key.0, user_id)
      and if now is some(stored) { stored.owner == key.0 } else { not after.families.has(key.0) }
  })
}

fn only_own_answers(before: State, after: State, user_id: Str) -> Bool {
  after.questions.all_changes(before.questions, (key, was, now) => {
    question = opened(now) else return true
    earlier = opened(was)
    is_reworded = earlier?.wording != question.wording
    Seat.all.all(seat => {
      answer = question.answers.at(seat)
      is_untouched = if is_reworded {
        answer is none
      } else {
        after.has_kept(key.0, earlier?.answers.at(seat), answer)
      }

      is_untouched or before.families.get(key.0)?.parents.at(seat) == user_id
    })
  })
}

fn rewording_clears_answers(before: State, after: State) -> Bool {
  after.questions.all_changes(before.questions, (_, was, now) => {
    (some(earlier), some(question)) = (opened(was), opened(now)) else return true
    earlier.wording == question.wording
      or (question.answers.first is none and question.answers.second is none)
  })
}

// This covers putting a question away and bringing it back, too. Only a parent's leaving takes an
// answer from one, and only a child's removal takes an exception.
fn put_away_questions_stay(before: State, after: State) -> Bool {
  after.questions.all_changes(before.questions, (key, was, now) => {
    (some(earlier), some(question)) = (opened(was), opened(now)) else return true
    if not earlier.is_put_away and not question.is_put_away { return true }
    question.wording == earlier.wording and Seat.all.all(seat => {
      answer = question.answers.at(seat)
      after.has_kept(key.0, earlier.answers.at(seat), answer)
        or (answer is none and after.families.get(key.0)?.parents.at(seat) is none)
    })
  })
}

// Whether an answer is as it was, but for exceptions for children who are no longer in the book.
fn State.has_kept(self, family_id: Str, was: Answer?, now: Answer?) -> Bool {
  if now == was { return true }
  (some(earlier), some(answer)) = (was, now) else return false
  answer.limits == earlier.limits
    and answer.note == earlier.note
    and answer.exceptions.all(it => earlier.exceptions.has(it))
    and earlier.exceptions.all(
      it => answer.exceptions.has(it) or not @children.has((family_id, it.child_id))
    )
}

fn exceptions_are_for_children(before: State, after: State) -> Bool {
  after.questions.all_changes(before.questions, (key, was, now) => {
    Seat.all.all(seat => {
      after.adds_only_children(key.0, opened(was)?.answers.at(seat), opened(now)?.answers.at(seat))
    })
  })
}

fn State.adds_only_children(self, family_id: Str, was: Answer?, now: Answer?) -> Bool {
  answer = now else return true
  now == was or answer.exceptions.all(it => {
    @children.has((family_id, it.child_id)) or (was is some(earlier) and earlier.exceptions.has(it))
  })
}

fn exceptions_leave_with_children(before: State, after: State) -> Bool {
  after.children.all_changes(before.children, (key, _, now) => {
    now is not none or after.never_mentions(key.0, key.1)
  })
}

fn State.never_mentions(self, family_id: Str, child_id: Str) -> Bool {
  claim result == every id: Text { @saved_question(family_id, id)?.mentions(child_id) != true }

  @questions.keys_in(:under(family_id))
    .all(key => opened(@questions.get(key))?.mentions(child_id) != true)
}
