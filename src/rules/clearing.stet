// The rules about what a cleared answer leaves behind, and about a parent who leaves.
part of state

// only_own_answers lets nobody else answer for a parent, so it's "Ask first" for as long as one of
// their reminders waits. answers_leave_too covers a seat that's left empty.
fn reminders_are_cleared_exceptions(before: State, after: State) -> Bool {
  after.questions.all_changes(before.questions, (key, was, now) => {
    question = opened(now) else return true
    earlier = opened(was) else return question.reminders == BySeat {}
    Seat.all.all(seat => {
      (after.families.get(key.0)?.parents.at(seat) is none and has_nothing_from(question, seat))
        or after.has_right_reminders(key.0, earlier, question, seat)
    })
  })
}

fn State.has_right_reminders(
  self,
  family_id: Str,
  earlier: Question,
  question: Question,
  seat: Seat,
) -> Bool {
  if question.answers.at(seat) is not none {
    // This isn't just "has none", since a proof starts from any rows at all.
    return question.reminders.at(seat) is none
      or (earlier.answers.at(seat) is not none and earlier.reminders.at(seat) is not none)
  }

  due = if earlier.answers.at(seat) is some(cleared) {
    cleared.child_ids()
  } else {
    earlier.reminders_for(seat)
  }

  left = question.reminders_for(seat)
  left == due
    or (left.all(id => due.has(id))
      and due.all(id => left.has(id) or not @children.has((family_id, id))))
}

// answers_leave_too covers a seat that's left empty.
fn rewording_keeps_notes(before: State, after: State) -> Bool {
  after.questions.all_changes(before.questions, (key, was, now) => {
    question = opened(now) else return true
    earlier = opened(was) else return question.cleared_notes == BySeat {}
    Seat.all.all(seat => {
      (after.families.get(key.0)?.parents.at(seat) is none and has_nothing_from(question, seat))
        or has_right_cleared_note(earlier, question, seat)
    })
  })
}

fn has_right_cleared_note(earlier: Question, question: Question, seat: Seat) -> Bool {
  (had, kept) = (earlier.cleared_notes.at(seat), question.cleared_notes.at(seat))
  if question.answers.at(seat) is not none {
    // This isn't just "has none", since a proof starts from any rows at all.
    return kept is none or (earlier.answers.at(seat) is not none and kept == had)
  }

  if question.wording != earlier.wording
      and earlier.answers.at(seat) is some(cleared)
      and not cleared.note.is_blank() {
    return kept == cleared.note
  }

  kept == had
}

fn answers_leave_too(before: State, after: State) -> Bool {
  after.families.all_changes(before.families, (id, was, now) => {
    Seat.all.all(seat => {
      was?.parents.at(seat) == now?.parents.at(seat) or after.has_no_answers(id, seat)
    })
  })
}

fn State.has_no_answers(self, family_id: Str, seat: Seat) -> Bool {
  claim result == every id: Text { has_nothing_from(@saved_question(family_id, id), seat) }

  @questions.keys_in(:under(family_id))
    .all(key => has_nothing_from(opened(@questions.get(key)), seat))
}

// Whether this seat has no answer there, no reminder and no cleared note.
pub fn has_nothing_from(saved: Question?, seat: Seat) -> Bool {
  saved?.answers.at(seat) is none
    and saved?.reminders.at(seat) is none
    and saved?.cleared_notes.at(seat) is none
}

// Answers are kept by seat, so whoever took an empty one would seem to have given any that it had.
spec fn State.empty_seats_have_no_answers(self) -> Bool {
  every key: (Text, Text) {
    is_answered_by_parents(opened(@questions.row(key)), @families.row(key.0))
  }
}

fn is_answered_by_parents(question: Question?, family: Family?) -> Bool {
  (has_nothing_from(question, :first) or family?.parents.first is not none)
    and (has_nothing_from(question, :second) or family?.parents.second is not none)
}

// This reads every question on the server.
fn State.all_answers_have_parents(self) -> Bool {
  claim result == @empty_seats_have_no_answers()

  @questions.keys_in(:all).all(key => {
    is_answered_by_parents(opened(@questions.get(key)), @families.get(key.0))
  })
}
