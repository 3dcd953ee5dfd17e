// The rules about each parent's stake in a question: what a cleared answer leaves behind, and that
// nothing is left of a parent who has gone. rules/questions.stet says who may change the answer.
part of state

// only_own_answers lets nobody else answer for a parent, so it's "Ask first" for as long as one of
// their reminders waits.
fn reminders_are_cleared_exceptions(before: State, after: State) -> Bool {
  all_stake_changes(
    before,
    after,
    (family_id, _, was, now) => after.has_right_reminders(family_id, was, now),
  )
}

fn State.has_right_reminders(self, family_id: Str, was: Stake, now: Stake) -> Bool {
  if now.answer is not none {
    // This isn't just "has none", since a proof starts from any rows at all.
    return now.reminders is none or (was.answer is not none and was.reminders is not none)
  }

  due = if was.answer is some(cleared) { cleared.child_ids() } else { copy was.reminders else [] }
  left = now.reminders else []
  left == due
    or (left.all(id => due.has(id))
      and due.all(id => left.has(id) or not @children.has((family_id, id))))
}

fn rewording_keeps_notes(before: State, after: State) -> Bool {
  all_stake_changes(
    before,
    after,
    (_, is_reworded, was, now) => has_right_cleared_note(is_reworded, was, now),
  )
}

fn has_right_cleared_note(is_reworded: Bool, was: Stake, now: Stake) -> Bool {
  (had, kept) = (was.cleared_note, now.cleared_note)

  // As above, this isn't just "has none".
  if now.answer is not none {
    return kept is none or (was.answer is not none and kept == had)
  }

  if is_reworded and was.answer is some(cleared) and not cleared.note.is_blank() {
    return kept == cleared.note
  }

  kept == had
}

// Tests both stakes in each question that has changed. `is_right` is given the family's id, whether
// the question was reworded, and the stake before and after. A new question has nothing that was
// left behind, and stakes_leave_too covers a seat that's left empty.
fn all_stake_changes(
  before: State,
  after: State,
  is_right: fn(Str, Bool, Stake, Stake) -> Bool,
) -> Bool {
  after.questions.all_changes(before.questions, (key, was, now) => {
    question = opened(now) else return true
    earlier = opened(was)
    Seat.all.all(seat => {
      stake = question.stake(seat)
      saved = earlier else return stake == Stake { answer: stake.answer }
      (stake == Stake {} and after.families.get(key.0)?.parents.at(seat) is none)
        or is_right(key.0, question.wording != saved.wording, saved.stake(seat), stake)
    })
  })
}

fn stakes_leave_too(before: State, after: State) -> Bool {
  after.families.all_changes(before.families, (id, was, now) => {
    Seat.all.all(seat => {
      was?.parents.at(seat) == now?.parents.at(seat) or after.has_no_stakes(id, seat)
    })
  })
}

fn State.has_no_stakes(self, family_id: Str, seat: Seat) -> Bool {
  claim result == every id: Text { has_nothing_from(@saved_question(family_id, id), seat) }

  @questions.keys_in(:under(family_id))
    .all(key => has_nothing_from(opened(@questions.get(key)), seat))
}

pub fn has_nothing_from(saved: Question?, seat: Seat) -> Bool {
  saved is not some(question) or question.stake(seat) == Stake {}
}

// Stakes are kept by seat, so whoever took an empty one would be given any that it had.
spec fn State.empty_seats_have_no_stakes(self) -> Bool {
  every key: (Text, Text) {
    has_only_parents_stakes(opened(@questions.row(key)), @families.row(key.0))
  }
}

fn has_only_parents_stakes(question: Question?, family: Family?) -> Bool {
  (family?.parents.first is not none or has_nothing_from(question, :first))
    and (family?.parents.second is not none or has_nothing_from(question, :second))
}

// This reads every question on the server.
fn State.all_stakes_have_parents(self) -> Bool {
  claim result == @empty_seats_have_no_stakes()

  @questions.keys_in(:all).all(key => {
    has_only_parents_stakes(opened(@questions.get(key)), @families.get(key.0))
  })
}
