// The rules about what's in a family's book, which rules.stet lists.
part of state

fn parents_keep_children(before: State, after: State, user_id: Str) -> Bool {
  after.children.all_changes(before.children, (key, _, now) => {
    before.is_parent(user_id, key.0) and (now is none or now?.owner == key.0)
  })
}

// Removing a question would remove its answers, so one only goes when its whole book does.
fn members_keep_questions(before: State, after: State, user_id: Str) -> Bool {
  after.questions.all_changes(before.questions, (key, _, now) => {
    before.is_member(user_id, key.0)
      and if now is some(stored) { stored.owner == key.0 } else { not after.families.has(key.0) }
  })
}

fn only_own_answers(before: State, after: State, user_id: Str) -> Bool {
  after.questions.all_changes(before.questions, (key, was, now) => {
    question = opened(now) else return true
    earlier = opened(was)
    is_reworded = earlier?.wording != question.wording
    Seat.all.all(seat => {
      answer = question.answers.at(seat)
      is_untouched = if is_reworded {
        answer is none
      } else {
        after.has_kept(key.0, earlier?.answers.at(seat), answer)
      }

      is_untouched or before.families.get(key.0)?.parents.at(seat) == user_id
    })
  })
}

fn rewording_clears_answers(before: State, after: State) -> Bool {
  after.questions.all_changes(before.questions, (_, was, now) => {
    (some(earlier), some(question)) = (opened(was), opened(now)) else return true
    earlier.wording == question.wording
      or (question.answers.first is none and question.answers.second is none)
  })
}

// answers_leave_too covers a seat that's left empty.
fn rewording_keeps_notes(before: State, after: State) -> Bool {
  after.questions.all_changes(before.questions, (key, was, now) => {
    question = opened(now) else return true
    earlier = opened(was) else return question.cleared_notes == BySeat {}
    Seat.all.all(seat => {
      (after.families.get(key.0)?.parents.at(seat) is none and has_nothing_from(question, seat))
        or has_right_cleared_note(earlier, question, seat)
    })
  })
}

fn has_right_cleared_note(earlier: Question, question: Question, seat: Seat) -> Bool {
  (had, kept) = (earlier.cleared_notes.at(seat), question.cleared_notes.at(seat))
  if question.answers.at(seat) is not none {
    // This isn't just "has none", since a proof starts from any rows at all.
    return kept is none or (earlier.answers.at(seat) is not none and kept == had)
  }

  if question.wording != earlier.wording
      and earlier.answers.at(seat) is some(cleared)
      and not cleared.note.is_blank() {
    return kept == cleared.note
  }

  kept == had
}

// This covers putting a question away and bringing it back, too. Only a parent's leaving takes an
// answer from one, and only a child's removal takes an exception.
fn put_away_questions_stay(before: State, after: State) -> Bool {
  after.questions.all_changes(before.questions, (key, was, now) => {
    (some(earlier), some(question)) = (opened(was), opened(now)) else return true
    if not earlier.is_put_away and not question.is_put_away { return true }
    question.wording == earlier.wording and Seat.all.all(seat => {
      answer = question.answers.at(seat)
      after.has_kept(key.0, earlier.answers.at(seat), answer)
        or (answer is none and after.families.get(key.0)?.parents.at(seat) is none)
    })
  })
}

fn answers_leave_too(before: State, after: State) -> Bool {
  after.families.all_changes(before.families, (id, was, now) => {
    Seat.all.all(seat => {
      was?.parents.at(seat) == now?.parents.at(seat) or after.has_no_answers(id, seat)
    })
  })
}

fn State.has_no_answers(self, family_id: Str, seat: Seat) -> Bool {
  claim result == every id: Text { has_nothing_from(@saved_question(family_id, id), seat) }

  @questions.keys_in(:under(family_id))
    .all(key => has_nothing_from(opened(@questions.get(key)), seat))
}

// Whether this seat has no answer there, no reminder and no cleared note.
pub fn has_nothing_from(saved: Question?, seat: Seat) -> Bool {
  saved?.answers.at(seat) is none
    and saved?.reminders.at(seat) is none
    and saved?.cleared_notes.at(seat) is none
}

// Answers are kept by seat, so whoever took an empty one would seem to have given any that it had.
spec fn State.empty_seats_have_no_answers(self) -> Bool {
  every key: (Text, Text) {
    is_answered_by_parents(opened(@questions.row(key)), @families.row(key.0))
  }
}

pub proof fn a_new_server_has_no_stray_answers() { claim State {}.empty_seats_have_no_answers() }

fn is_answered_by_parents(question: Question?, family: Family?) -> Bool {
  (has_nothing_from(question, :first) or family?.parents.first is not none)
    and (has_nothing_from(question, :second) or family?.parents.second is not none)
}

// This reads every question on the server.
fn State.all_answers_have_parents(self) -> Bool {
  claim result == @empty_seats_have_no_answers()

  @questions.keys_in(:all).all(key => {
    is_answered_by_parents(opened(@questions.get(key)), @families.get(key.0))
  })
}

// The claim in main.stet stops anything but the rules from calling this.
fn opened<T: Copy>(row: Private<T>?) -> T? {
  stored = try row
  stored.read(private_rows.read_as(stored.owner))
}

// Whether a question's row is as it was, but for having nothing from `seat`.
pub spec fn lost_only_answer(was: Private<Question>?, now: Private<Question>?, seat: Seat) -> Bool {
  opened(was) is some(earlier)
    and opened(now) is some(question)
    and question.wording == earlier.wording
    and question.answers.at(seat) is none
    and question.answers.at(seat.other()) == earlier.answers.at(seat.other())
    and question.reminders.at(seat) is none
    and question.reminders.at(seat.other()) == earlier.reminders.at(seat.other())
    and question.cleared_notes.at(seat) is none
    and question.cleared_notes.at(seat.other()) == earlier.cleared_notes.at(seat.other())
}
