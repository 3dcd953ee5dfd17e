// The rules about exceptions and reminders, which rules.stet lists.
part of state

fn exceptions_are_for_children(before: State, after: State) -> Bool {
  after.questions.all_changes(before.questions, (key, was, now) => {
    question = opened(now) else return true
    Seat.all.all(seat => {
      question.excepted_by(seat).all(id => {
        after.children.has((key.0, id)) or opened(was)?.excepted_by(seat).has(id) == true
      })
    })
  })
}

fn exceptions_leave_with_children(before: State, after: State) -> Bool {
  after.children.all_changes(before.children, (key, _, now) => {
    now is not none or after.never_mentions(key.0, key.1)
  })
}

fn State.never_mentions(self, family_id: Str, child_id: Str) -> Bool {
  claim result == every id: Text { @saved_question(family_id, id)?.mentions(child_id) != true }

  @questions.keys_in(:under(family_id))
    .all(key => opened(@questions.get(key))?.mentions(child_id) != true)
}

// only_own_answers says that nobody else can fill a seat's answer, so it's "Ask first" for as long
// as one of these waits.
fn cleared_exceptions_are_remembered(before: State, after: State) -> Bool {
  after.questions.all_changes(before.questions, (key, was, now) => {
    (some(earlier), some(question)) = (opened(was), opened(now)) else return true
    Seat.all.all(seat => {
      question.answers.at(seat) is not none
        or after.families.get(key.0)?.parents.at(seat) is none
        or (earlier.excepted_by(seat) + earlier.reminders_for(seat)).all(child_id => {
          question.reminders.has(Reminder { seat, child_id })
            or not after.children.has((key.0, child_id))
        })
    })
  })
}

fn reminders_come_from_exceptions(before: State, after: State) -> Bool {
  after.questions.all_changes(before.questions, (_, was, now) => {
    question = opened(now) else return true
    earlier = opened(was) else return question.reminders.is_empty()
    question.reminders.all(it => {
      earlier.reminders.has(it)
        or (earlier.excepted_by(it.seat).has(it.child_id) and question.answers.at(it.seat) is none)
    })
  })
}

// Whether an answer is as it was, but for exceptions for children who are no longer in the book.
fn State.has_kept(self, family_id: Str, was: Answer?, now: Answer?) -> Bool {
  if now == was { return true }
  (some(earlier), some(answer)) = (was, now) else return false
  answer.limits == earlier.limits
    and answer.note == earlier.note
    and answer.exceptions.all(it => earlier.exceptions.has(it))
    and earlier.exceptions.all(
      it => answer.exceptions.has(it) or not @children.has((family_id, it.child_id))
    )
}
