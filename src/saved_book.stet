// What a family's book holds, for claims to compare a reply with. None of this is ever run.
part of state

pub spec fn State.saved_child(self, family_id: Str, id: Str) -> Child? {
  opened(@children.row((family_id, id)))
}

pub spec fn State.saved_proposal(self, family_id: Str, child_id: Str) -> Proposal? {
  opened(@proposals.row((family_id, child_id)))
}

pub spec fn State.saved_question(self, family_id: Str, id: Str) -> Question? {
  opened(@questions.row((family_id, id)))
}

// This is none if the question has been put away, too.
pub spec fn State.question_in_use(self, family_id: Str, id: Str) -> Question? {
  question = try @saved_question(family_id, id)
  if question.is_put_away { none } else { question }
}

// What this user has answered, which is none for a nanny.
pub spec fn Question.answer_by(self, family: Family, user_id: Str) -> Answer? {
  if family.parents.first == user_id { return @answers.first }
  if family.parents.second == user_id { @answers.second } else { none }
}

// What the parent who isn't this user has answered. That's none for a nanny too.
pub spec fn Question.answer_by_other(self, family: Family, user_id: Str) -> Answer? {
  if family.parents.first == user_id { return @answers.second }
  if family.parents.second == user_id { @answers.first } else { none }
}

// The children about whom this user has yet to decide again. A nanny has none.
pub spec fn Question.reminders_of(self, family: Family, user_id: Str) -> [Text] {
  if family.parents.first == user_id { return @reminders.first else [] }
  if family.parents.second == user_id { @reminders.second else [] } else { [] }
}

pub spec fn Question.cleared_note_of(self, family: Family, user_id: Str) -> NoteText? {
  if family.parents.first == user_id { return @cleared_notes.first }
  if family.parents.second == user_id { @cleared_notes.second } else { none }
}

pub spec fn State.has_two_parents(self, family_id: Str) -> Bool {
  @families.row(family_id) is some(family)
    and family.parents.first is not none
    and family.parents.second is not none
}
