// Proofs that what's hidden makes no difference to a reply. Each asks for a question, changes a
// secret, and asks again. Nothing calls them: main.stet imports this so that they're proved.
//
// They cover `entries.one`. The other queries are made from the same entries, as the claim on
// `entries.all` says, and privacy.tests compares their whole replies.
import calls { CallError }
import error
import server/backend { User }
import ../share/exceptions { Answer }
import ../share/rulings { Limits }
import ../share/seats { BySeat, Seat }
import ./access
import ./entries { Entry }
import ./state { State }

// The question that's asked for needn't be the one that has the secret.
pub data Request { user: User, family_id: Text, question_id: Text }

type Outcome = replied(Entry) | refused(CallError) | failed(error.Error)

fn outcome(db: State, request: Request) -> Outcome {
  entry = entries.one(request.user, db, request.family_id, request.question_id) catch refusal {
    return match refusal {
      CallError(reason) => :refused(reason)
      error.Error(reason) => :failed(reason)
    }
  }

  :replied(entry)
}

// A nanny can't tell two pairs of ages apart if they come to the same.
pub fn hides_who_gave_which_age(
  edit db: State,
  request: Request,
  id: Str,
  first_ages: Limits,
  second_ages: Limits,
) -> ProofOnly<Bool> fails nothing {
  claim result by { cases request.question_id == id }

  viewer = access.viewer(db, request.user, request.family_id) catch _ { return proof_only(true) }
  var question = access.question(db, viewer, id) catch _ { return proof_only(true) }
  (some(first), some(second)) =
    (copy question.answers.first, copy question.answers.second) else return proof_only(true)
  if viewer.family.has_parent(request.user.id)
      or rulings.combine(first_ages, second_ages) != rulings.combine(first.limits, second.limits) {
    return proof_only(true)
  }

  before = outcome(db, request)
  question.answers = BySeat {
    first: Answer { ..first, limits: first_ages },
    second: Answer { ..second, limits: second_ages },
  }

  db.put_question(request.family_id, id, question)
  after = outcome(db, request)
  proof_only(identical(before, after))
}

// Until both parents have answered, only an answer's author can tell its ages or its note.
pub fn hides_a_lone_answer(
  edit db: State,
  request: Request,
  id: Str,
  seat: Seat,
  other_answer: Answer,
) -> ProofOnly<Bool> fails nothing {
  claim result by { cases request.question_id == id }

  viewer = access.viewer(db, request.user, request.family_id) catch _ { return proof_only(true) }
  var question = access.question(db, viewer, id) catch _ { return proof_only(true) }
  if question.answers.has_both()
      or question.answers.at(seat) is none
      or viewer.family.parents.at(seat) == request.user.id {
    return proof_only(true)
  }

  before = outcome(db, request)
  question.answers.set(seat, other_answer)
  db.put_question(request.family_id, id, question)
  after = outcome(db, request)
  proof_only(identical(before, after))
}
