// Each parent's own answer to a question.
import calls { Edit, Seen }
import server/backend { User }
import ./access { Viewer }
import ./entries { Entry }
import ./questions
import ./state { State }

pub type Answer = state.Answer

// The words that a parent read. An answer is refused if they've changed since.
pub data Asked { id: Text, wording: Text }

export query awaiting(user: User, db: State, family_id: Text) -> List<Entry> {
  entries.in_use(db, access.parent(db, user, family_id, :answer)).filter(it => it.mine is none)
}

// How many questions need a parent's attention. For a nanny these are 0.
pub data Counts { awaiting: Int = 0 }

export query counts(user: User, db: State, family_id: Text) -> Counts {
  viewer = access.viewer(db, user, family_id)
  if viewer.seat is none { return Counts {} }
  Counts { awaiting: entries.in_use(db, viewer).count(it => it.mine is none) }
}

// Gives the caller's answer or changes it, or with none takes it back.
export mutation give(
  user: User,
  edit db: State,
  family_id: Text,
  seen: Seen<Asked>,
  change: Edit<Answer?>,
) -> Answer? {
  (viewer, seat) = access.seated_parent(db, user, family_id)
  id = seen.value.id
  var question = questions.in_use(db, viewer, id)
  seen.check_unchanged(Asked { id, wording: question.wording }, message: reworded)
  answer = change.over(question.answers.at(seat))
  question.answers.set(seat, answer)
  db.put_question(family_id, id, question)
  answer
}

const reworded = "This question has just been reworded. Read it again before you answer."
