// The rules about exceptions and reminders, which rules.stet lists.
part of state

fn exceptions_are_for_children(before: State, after: State) -> Bool {
  after.questions.all_changes(before.questions, (key, was, now) => {
    Seat.all.all(seat => {
      after.adds_only_children(key.0, opened(was)?.answers.at(seat), opened(now)?.answers.at(seat))
    })
  })
}

fn State.adds_only_children(self, family_id: Str, was: Answer?, now: Answer?) -> Bool {
  answer = now else return true
  now == was or answer.exceptions.all(it => {
    @children.has((family_id, it.child_id)) or (was is some(earlier) and earlier.exceptions.has(it))
  })
}

fn exceptions_leave_with_children(before: State, after: State) -> Bool {
  after.children.all_changes(before.children, (key, _, now) => {
    now is not none or after.never_mentions(key.0, key.1)
  })
}

fn State.never_mentions(self, family_id: Str, child_id: Str) -> Bool {
  claim result == every id: Text { @saved_question(family_id, id)?.mentions(child_id) != true }

  @questions.keys_in(:under(family_id))
    .all(key => opened(@questions.get(key))?.mentions(child_id) != true)
}

// only_own_answers lets nobody else answer for a parent, so it's "Ask first" for as long as one of
// their reminders waits. answers_leave_too covers a seat that's left empty.
fn reminders_are_cleared_exceptions(before: State, after: State) -> Bool {
  after.questions.all_changes(before.questions, (key, was, now) => {
    question = opened(now) else return true
    earlier = opened(was) else return question.reminders == BySeat {}
    Seat.all.all(seat => {
      (after.families.get(key.0)?.parents.at(seat) is none and has_nothing_from(question, seat))
        or after.has_right_reminders(key.0, earlier, question, seat)
    })
  })
}

fn State.has_right_reminders(
  self,
  family_id: Str,
  earlier: Question,
  question: Question,
  seat: Seat,
) -> Bool {
  if question.answers.at(seat) is not none {
    // This isn't just "has none", since a proof starts from any rows at all.
    return question.reminders.at(seat) is none
      or (earlier.answers.at(seat) is not none and earlier.reminders.at(seat) is not none)
  }

  due = if earlier.answers.at(seat) is some(cleared) {
    cleared.child_ids()
  } else {
    earlier.reminders_for(seat)
  }

  left = question.reminders_for(seat)
  left == due
    or (left.all(id => due.has(id))
      and due.all(id => left.has(id) or not @children.has((family_id, id))))
}

// Whether an answer is as it was, but for exceptions for children who are no longer in the book.
fn State.has_kept(self, family_id: Str, was: Answer?, now: Answer?) -> Bool {
  if now == was { return true }
  (some(earlier), some(answer)) = (was, now) else return false
  answer.limits == earlier.limits
    and answer.note == earlier.note
    and answer.exceptions.all(it => earlier.exceptions.has(it))
    and earlier.exceptions.all(
      it => answer.exceptions.has(it) or not @children.has((family_id, it.child_id))
    )
}

// ## For the proof that removing a child keeps the rules

// Whether this is `earlier`, but for having nothing about one child.
pub spec fn Question.lost_only_child(self, earlier: Question, child_id: Str) -> Bool {
  opaque

  @wording == earlier.wording
    and @is_put_away == earlier.is_put_away
    and @cleared_notes == earlier.cleared_notes
    and lost_only_exception(earlier.answers.first, @answers.first, child_id)
    and lost_only_exception(earlier.answers.second, @answers.second, child_id)
    and lost_only_reminder(earlier.reminders.first, @reminders.first, child_id)
    and lost_only_reminder(earlier.reminders.second, @reminders.second, child_id)
}

spec fn lost_only_exception(was: Answer?, now: Answer?, child_id: Str) -> Bool {
  (some(earlier), some(answer)) = (was, now) else return was is none and now is none
  answer.limits == earlier.limits
    and answer.note == earlier.note
    and (every kept in answer.exceptions { earlier.exceptions.has(kept) })
    and every had in earlier.exceptions { answer.exceptions.has(had) or had.child_id == child_id }
}

spec fn lost_only_reminder(was: List<Text>?, now: List<Text>?, child_id: Str) -> Bool {
  (some(earlier), some(left)) = (was, now) else return was is none and now is none
  (every kept in left { earlier.has(kept) })
    and every had in earlier { left.has(had) or had == child_id }
}

pub type Questions = store.Table<(Text, Text), Private<Question>>

// Whether each row is as it was, or is this family's and has only lost what it had about the child.
pub spec fn lost_only_child(
  before: Questions,
  after: Questions,
  family_id: Str,
  child_id: Str,
) -> Bool {
  every key: (Text, Text) {
    identical(after.row(key), before.row(key))
      or (key.0 == family_id
        and after.row(key)?.owner == family_id
        and opened(before.row(key)) is some(earlier)
        and opened(after.row(key)) is some(question)
        and question.lost_only_child(earlier, child_id)
        and not question.mentions(child_id))
  }
}

// All that the rules ask of a question that someone other than its parents may have changed.
spec fn State.allows_loss(
  self,
  family_id: Str,
  earlier: Question,
  question: Question,
  seat: Seat,
) -> Bool {
  question.wording == earlier.wording
    and (question.answers.at(seat) is none) == (earlier.answers.at(seat) is none)
    and (question.reminders.at(seat) is none) == (earlier.reminders.at(seat) is none)
    and question.cleared_notes.at(seat) == earlier.cleared_notes.at(seat)
    and @has_kept(family_id, earlier.answers.at(seat), question.answers.at(seat))
    and @adds_only_children(family_id, earlier.answers.at(seat), question.answers.at(seat))
    and @has_right_reminders(family_id, earlier, question, seat)
}

proof fn losing_a_child_is_allowed(
  after: State,
  family_id: Str,
  child_id: Str,
  was: Question?,
  now: Question?,
) {
  require after.children.row((family_id, child_id)) is none
  claim if was is some(earlier)
      and now is some(question)
      and question.lost_only_child(earlier, child_id) {
    after.allows_loss(family_id, earlier, question, :first)
      and after.allows_loss(family_id, earlier, question, :second)
  }
}

pub proof fn removal_keeps_the_rules(
  before: State,
  after: State,
  family_id: Str,
  child_id: Str,
  user_id: Str,
) {
  require lost_only_child(before.questions, after.questions, family_id, child_id)
  require after.children.row((family_id, child_id)) is none
  require identical(after.families, before.families)
  claim if only_own_answers(before, after, user_id) returns is_kept { is_kept }
  claim if rewording_clears_answers(before, after) returns is_kept { is_kept }
  claim if rewording_keeps_notes(before, after) returns is_kept { is_kept }
  claim if put_away_questions_stay(before, after) returns is_kept { is_kept }
  claim if exceptions_are_for_children(before, after) returns is_kept { is_kept }
  claim if reminders_are_cleared_exceptions(before, after) returns is_kept { is_kept }
  claim if before.empty_seats_have_no_answers() { after.empty_seats_have_no_answers() }

  prove every key: (Text, Text) {
    if opened(before.questions.row(key)) is some(earlier)
        and opened(after.questions.row(key)) is some(question)
        and question.lost_only_child(earlier, child_id) {
      after.allows_loss(family_id, earlier, question, :first)
        and after.allows_loss(family_id, earlier, question, :second)
    }
  } by {
    losing_a_child_is_allowed(
      after,
      family_id,
      child_id,
      opened(before.questions.row(key)),
      opened(after.questions.row(key)),
    )
  }
}
