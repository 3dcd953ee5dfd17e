// What the prover needs in order to show that no mutation breaks a rule. Nothing here is a rule,
// and none of it is ever run.
part of state

// ## Adding to the history

pub spec fn gained_line(before: History, after: History, family_id: Str, deed: Str) -> Bool {
  any key: (Text, Text) {
    key.0 == family_id and before.row(key) is none and opened(after.row(key))?.deed == deed
  }
}

// Whether the history is as it was, but for new lines in this family's book by this user.
pub spec fn only_gained_lines(
  before: History,
  after: History,
  family_id: Str,
  user_id: Str,
) -> Bool {
  every key: (Text, Text) {
    identical(after.row(key), before.row(key))
      or (key.0 == family_id
        and before.row(key) is none
        and after.row(key)?.owner == family_id
        and opened(after.row(key))?.by_id == user_id)
  }
}

// ## Answering

// What a stake becomes when its parent gives this answer, or with none takes theirs back.
pub spec fn Stake.after_answering(self, answer: Answer?) -> Stake {
  if answer is not none { return Stake { answer } }
  cleared = @answer else return self
  Stake { ..self, answer: none, reminders: cleared.child_ids() }
}

// ## A parent's leaving

pub proof fn a_new_server_has_no_stray_stakes() { claim State {}.empty_seats_have_no_stakes() }

// Whether a question's row is as it was, but for having nothing from `seat`.
pub spec fn lost_only_stake(was: Private<Question>?, now: Private<Question>?, seat: Seat) -> Bool {
  opened(was) is some(earlier)
    and opened(now) is some(question)
    and question.wording == earlier.wording
    and question.stake(seat) == Stake {}
    and question.stake(seat.other()) == earlier.stake(seat.other())
}

// ## Removing a child

// Whether this is `earlier`, but for having nothing about one child.
pub spec fn Question.lost_only_child(self, earlier: Question, child_id: Str) -> Bool {
  opaque

  @wording == earlier.wording
    and @is_put_away == earlier.is_put_away
    and @stake(:first).matches_but_for_child(earlier.stake(:first), child_id)
    and @stake(:second).matches_but_for_child(earlier.stake(:second), child_id)
}

spec fn Stake.matches_but_for_child(self, earlier: Stake, child_id: Str) -> Bool {
  self == Stake { ..earlier, answer: @answer, reminders: @reminders }
    and lost_only_exception(earlier.answer, @answer, child_id)
    and lost_only_reminder(earlier.reminders, @reminders, child_id)
}

spec fn lost_only_exception(was: Answer?, now: Answer?, child_id: Str) -> Bool {
  (some(earlier), some(answer)) = (was, now) else return was is none and now is none
  answer.limits == earlier.limits
    and answer.note == earlier.note
    and (every kept in answer.exceptions { earlier.exceptions.has(kept) })
    and every had in earlier.exceptions { answer.exceptions.has(had) or had.child_id == child_id }
}

spec fn lost_only_reminder(was: List<Text>?, now: List<Text>?, child_id: Str) -> Bool {
  (some(earlier), some(left)) = (was, now) else return was is none and now is none
  (every kept in left { earlier.has(kept) })
    and every had in earlier { left.has(had) or had == child_id }
}

pub type Questions = store.Table<(Text, Text), Private<Question>>

// Whether each row is as it was, or is this family's and has only lost what it had about the child.
pub spec fn rows_lost_only_child(
  before: Questions,
  after: Questions,
  family_id: Str,
  child_id: Str,
) -> Bool {
  every key: (Text, Text) {
    identical(after.row(key), before.row(key))
      or (key.0 == family_id
        and after.row(key)?.owner == family_id
        and opened(before.row(key)) is some(earlier)
        and opened(after.row(key)) is some(question)
        and question.lost_only_child(earlier, child_id)
        and not question.mentions(child_id))
  }
}

// All that the rules ask of a question that someone other than its parents may have changed.
spec fn State.allows_loss(
  self,
  family_id: Str,
  earlier: Question,
  question: Question,
  seat: Seat,
) -> Bool {
  (was, now) = (earlier.stake(seat), question.stake(seat))
  question.wording == earlier.wording
    and now == Stake { ..was, answer: now.answer, reminders: now.reminders }
    and (now.answer is none) == (was.answer is none)
    and (now.reminders is none) == (was.reminders is none)
    and @has_kept(family_id, was.answer, now.answer)
    and @adds_only_children(family_id, was.answer, now.answer)
    and @has_right_reminders(family_id, was, now)
}

proof fn losing_a_child_is_allowed(
  after: State,
  family_id: Str,
  child_id: Str,
  was: Question?,
  now: Question?,
) {
  require after.children.row((family_id, child_id)) is none
  claim if was is some(earlier)
      and now is some(question)
      and question.lost_only_child(earlier, child_id) {
    after.allows_loss(family_id, earlier, question, :first)
      and after.allows_loss(family_id, earlier, question, :second)
  }
}

pub proof fn removal_keeps_the_rules(
  before: State,
  after: State,
  family_id: Str,
  child_id: Str,
  user_id: Str,
) {
  require rows_lost_only_child(before.questions, after.questions, family_id, child_id)
  require after.children.row((family_id, child_id)) is none
  require identical(after.families, before.families)
  claim if only_own_answers(before, after, user_id) returns is_kept { is_kept }
  claim if rewording_clears_answers(before, after) returns is_kept { is_kept }
  claim if rewording_keeps_notes(before, after) returns is_kept { is_kept }
  claim if put_away_questions_stay(before, after) returns is_kept { is_kept }
  claim if exceptions_are_for_children(before, after) returns is_kept { is_kept }
  claim if reminders_are_cleared_exceptions(before, after) returns is_kept { is_kept }
  claim if before.empty_seats_have_no_stakes() { after.empty_seats_have_no_stakes() }

  prove every key: (Text, Text) {
    if opened(before.questions.row(key)) is some(earlier)
        and opened(after.questions.row(key)) is some(question)
        and question.lost_only_child(earlier, child_id) {
      after.allows_loss(family_id, earlier, question, :first)
        and after.allows_loss(family_id, earlier, question, :second)
    }
  } by {
    losing_a_child_is_allowed(
      after,
      family_id,
      child_id,
      opened(before.questions.row(key)),
      opened(after.questions.row(key)),
    )
  }
}
