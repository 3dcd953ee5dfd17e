// What the prover needs in order to show that no mutation breaks a rule. Nothing here is a rule,
// and none of it is ever run.
part of state

// ## Adding to the history

pub spec fn gained_line(before: History, after: History, family_id: Str, deed: Str) -> Bool {
  any key: (Text, Text) {
    key.0 == family_id and before.row(key) is none and opened(after.row(key))?.deed == deed
  }
}

// Whether the history is as it was, but for new lines in this family's book by this user.
pub spec fn only_gained_lines(
  before: History,
  after: History,
  family_id: Str,
  user_id: Str,
) -> Bool {
  every key: (Text, Text) {
    identical(after.row(key), before.row(key))
      or (key.0 == family_id
        and before.row(key) is none
        and after.row(key)?.owner == family_id
        and opened(after.row(key))?.by_id == user_id)
  }
}

// ## A parent's leaving

pub proof fn a_new_server_has_no_stray_answers() { claim State {}.empty_seats_have_no_answers() }

// Whether a question's row is as it was, but for having nothing from `seat`.
pub spec fn lost_only_answer(was: Private<Question>?, now: Private<Question>?, seat: Seat) -> Bool {
  opened(was) is some(earlier)
    and opened(now) is some(question)
    and question.wording == earlier.wording
    and question.answers.at(seat) is none
    and question.answers.at(seat.other()) == earlier.answers.at(seat.other())
    and question.reminders.at(seat) is none
    and question.reminders.at(seat.other()) == earlier.reminders.at(seat.other())
    and question.cleared_notes.at(seat) is none
    and question.cleared_notes.at(seat.other()) == earlier.cleared_notes.at(seat.other())
}

// ## Removing a child

// Whether this is `earlier`, but for having nothing about one child.
pub spec fn Question.lost_only_child(self, earlier: Question, child_id: Str) -> Bool {
  opaque

  @wording == earlier.wording
    and @is_put_away == earlier.is_put_away
    and @cleared_notes == earlier.cleared_notes
    and lost_only_exception(earlier.answers.first, @answers.first, child_id)
    and lost_only_exception(earlier.answers.second, @answers.second, child_id)
    and lost_only_reminder(earlier.reminders.first, @reminders.first, child_id)
    and lost_only_reminder(earlier.reminders.second, @reminders.second, child_id)
}

spec fn lost_only_exception(was: Answer?, now: Answer?, child_id: Str) -> Bool {
  (some(earlier), some(answer)) = (was, now) else return was is none and now is none
  answer.limits == earlier.limits
    and answer.note == earlier.note
    and (every kept in answer.exceptions { earlier.exceptions.has(kept) })
    and every had in earlier.exceptions { answer.exceptions.has(had) or had.child_id == child_id }
}

spec fn lost_only_reminder(was: List<Text>?, now: List<Text>?, child_id: Str) -> Bool {
  (some(earlier), some(left)) = (was, now) else return was is none and now is none
  (every kept in left { earlier.has(kept) })
    and every had in earlier { left.has(had) or had == child_id }
}

pub type Questions = store.Table<(Text, Text), Private<Question>>

// Whether each row is as it was, or is this family's and has only lost what it had about the child.
pub spec fn rows_lost_only_child(
  before: Questions,
  after: Questions,
  family_id: Str,
  child_id: Str,
) -> Bool {
  every key: (Text, Text) {
    identical(after.row(key), before.row(key))
      or (key.0 == family_id
        and after.row(key)?.owner == family_id
        and opened(before.row(key)) is some(earlier)
        and opened(after.row(key)) is some(question)
        and question.lost_only_child(earlier, child_id)
        and not question.mentions(child_id))
  }
}

// All that the rules ask of a question that someone other than its parents may have changed.
spec fn State.allows_loss(
  self,
  family_id: Str,
  earlier: Question,
  question: Question,
  seat: Seat,
) -> Bool {
  question.wording == earlier.wording
    and (question.answers.at(seat) is none) == (earlier.answers.at(seat) is none)
    and (question.reminders.at(seat) is none) == (earlier.reminders.at(seat) is none)
    and question.cleared_notes.at(seat) == earlier.cleared_notes.at(seat)
    and @has_kept(family_id, earlier.answers.at(seat), question.answers.at(seat))
    and @adds_only_children(family_id, earlier.answers.at(seat), question.answers.at(seat))
    and @has_right_reminders(family_id, earlier, question, seat)
}

proof fn losing_a_child_is_allowed(
  after: State,
  family_id: Str,
  child_id: Str,
  was: Question?,
  now: Question?,
) {
  require after.children.row((family_id, child_id)) is none
  claim if was is some(earlier)
      and now is some(question)
      and question.lost_only_child(earlier, child_id) {
    after.allows_loss(family_id, earlier, question, :first)
      and after.allows_loss(family_id, earlier, question, :second)
  }
}

pub proof fn removal_keeps_the_rules(
  before: State,
  after: State,
  family_id: Str,
  child_id: Str,
  user_id: Str,
) {
  require rows_lost_only_child(before.questions, after.questions, family_id, child_id)
  require after.children.row((family_id, child_id)) is none
  require identical(after.families, before.families)
  claim if only_own_answers(before, after, user_id) returns is_kept { is_kept }
  claim if rewording_clears_answers(before, after) returns is_kept { is_kept }
  claim if rewording_keeps_notes(before, after) returns is_kept { is_kept }
  claim if put_away_questions_stay(before, after) returns is_kept { is_kept }
  claim if exceptions_are_for_children(before, after) returns is_kept { is_kept }
  claim if reminders_are_cleared_exceptions(before, after) returns is_kept { is_kept }
  claim if before.empty_seats_have_no_answers() { after.empty_seats_have_no_answers() }

  prove every key: (Text, Text) {
    if opened(before.questions.row(key)) is some(earlier)
        and opened(after.questions.row(key)) is some(question)
        and question.lost_only_child(earlier, child_id) {
      after.allows_loss(family_id, earlier, question, :first)
        and after.allows_loss(family_id, earlier, question, :second)
    }
  } by {
    losing_a_child_is_allowed(
      after,
      family_id,
      child_id,
      opened(before.questions.row(key)),
      opened(after.questions.row(key)),
    )
  }
}
