// Proofs that what's hidden makes no difference to a reply. Each asks for a question, changes a
// secret, and asks again. Nothing calls them: main.stet imports this so that they're proved.
//
// They cover `entries.one`. The other queries are made from the same entries, as the claim on
// `entries.all` says, and privacy.tests compares their whole replies.
import calls { CallError }
import error
import server/backend { User }
import ../share/exceptions { Answer }
import ../share/rulings
import ../share/seats { BySeat, Seat }
import ./access { Viewer }
import ./children { Child }
import ./entries { ChildRule, Entry, Relatives }
import ./state { Stake, State }

// The question that's asked for needn't be the one that has the secret.
pub data Request { user: User, family_id: Text, question_id: Text }

type Outcome = replied(Entry) | refused(CallError) | failed(error.Error)

fn outcome(db: State, request: Request) -> Outcome {
  entry = entries.one(request.user, db, request.family_id, request.question_id) catch refusal {
    return match refusal {
      CallError(reason) => :refused(reason)
      error.Error(reason) => :failed(reason)
    }
  }

  :replied(entry)
}

// Whether the caller is told the same once this question has been replaced.
fn is_unnoticed(
  edit db: State,
  request: Request,
  id: Str,
  changed: state.Question,
) -> ProofOnly<Bool> {
  claim if access.viewer(old db, request.user, request.family_id) returns viewer
      and access.question(old db, viewer, id) returns saved
      and Relatives(old db, viewer) returns relatives
      and identical(Entry(viewer, relatives, id, saved), Entry(viewer, relatives, id, changed)) {
    result
  } by {
    cases request.question_id == id
  }

  before = outcome(db, request)
  db.put_question(request.family_id, id, changed)
  prove identical(db.saved_question(request.family_id, id), some(changed))
  prove if access.viewer(old db, request.user, request.family_id) returns viewer
      and access.viewer(db, request.user, request.family_id) returns again {
    identical(viewer, again)
  }

  prove if access.viewer(old db, request.user, request.family_id) returns viewer
      and Relatives(old db, viewer) returns relatives
      and Relatives(db, viewer) returns again {
    identical(relatives, again)
  }

  after = outcome(db, request)
  proof_only(identical(before, after))
}

// A nanny can't tell two pairs of answers apart if they come to the same, in general and for each
// child, and have the same notes. So she can't tell who gave an age or made an exception, and one
// that changes nothing and has no note is as good as none.
pub fn hides_who_gave_which_age(
  edit db: State,
  request: Request,
  id: Str,
  other_first: Answer,
  other_second: Answer,
) -> ProofOnly<Bool> fails nothing {
  claim result

  viewer = access.viewer(db, request.user, request.family_id) catch _ { return proof_only(true) }
  saved = access.question(db, viewer, id) catch _ { return proof_only(true) }
  relatives = Relatives(db, viewer)
  (some(first), some(second)) =
    (saved.answers.first, saved.answers.second) else return proof_only(true)
  if viewer.family.has_parent(request.user.id)
      or not look_alike(first, second, other_first, other_second, relatives.children) {
    return proof_only(true)
  }

  changed = state.Question {
    ..copy saved,
    answers: BySeat { first: other_first, second: other_second },
  }

  proof alike_for_each_child(relatives, first, second, other_first, other_second)
  prove identical(entries.particulars(relatives, saved), entries.particulars(relatives, changed))
  prove identical(Entry(viewer, relatives, id, saved), Entry(viewer, relatives, id, changed))
  is_unnoticed(edit db, request, id, changed)
}

fn look_alike(
  first: Answer,
  second: Answer,
  other_first: Answer,
  other_second: Answer,
  everyone: [Child],
) -> Bool {
  rulings.combine(first.limits, second.limits)
      == rulings.combine(other_first.limits, other_second.limits)
    and first.note == other_first.note
    and second.note == other_second.note
    and everyone.all(child => {
      rulings.combine(first.limits_for(child.id), second.limits_for(child.id))
          == rulings.combine(other_first.limits_for(child.id), other_second.limits_for(child.id))
        and first.note_for(child.id) == other_first.note_for(child.id)
        and second.note_for(child.id) == other_second.note_for(child.id)
    })
}

proof fn alike_for_each_child(
  relatives: Relatives,
  first: Answer,
  second: Answer,
  other_first: Answer,
  other_second: Answer,
) {
  require look_alike(first, second, other_first, other_second, relatives.children)
  claim identical(
    entries.rules_by_child(relatives, first, second),
    entries.rules_by_child(relatives, other_first, other_second),
  )

  proof map_same(
    relatives.children,
    child => ChildRule(relatives, child, first, second),
    child => ChildRule(relatives, child, other_first, other_second),
  )
}

// Until both parents have answered, only an answer's author can tell its ages, its note or its
// exceptions.
pub fn hides_a_lone_answer(
  edit db: State,
  request: Request,
  id: Str,
  seat: Seat,
  other_answer: Answer,
) -> ProofOnly<Bool> fails nothing {
  claim result

  viewer = access.viewer(db, request.user, request.family_id) catch _ { return proof_only(true) }
  saved = access.question(db, viewer, id) catch _ { return proof_only(true) }
  relatives = Relatives(db, viewer)
  if saved.answers.has_both()
      or saved.answers.at(seat) is none
      or viewer.family.parents.at(seat) == request.user.id {
    return proof_only(true)
  }

  var changed = copy saved
  changed.answers.set(seat, other_answer)
  prove identical(Entry(viewer, relatives, id, saved), Entry(viewer, relatives, id, changed))
  is_unnoticed(edit db, request, id, changed)
}

// Apart from its answer, only a parent can tell what's in their stake: what they're reminded of,
// what their cleared note says, or whether they have either.
pub fn hides_the_rest_of_a_stake(
  edit db: State,
  request: Request,
  id: Str,
  seat: Seat,
  other_stake: Stake,
) -> ProofOnly<Bool> fails nothing {
  claim result

  viewer = access.viewer(db, request.user, request.family_id) catch _ { return proof_only(true) }
  saved = access.question(db, viewer, id) catch _ { return proof_only(true) }
  relatives = Relatives(db, viewer)
  if viewer.family.parents.at(seat) == request.user.id { return proof_only(true) }

  var changed = copy saved
  changed.set_stake(seat, Stake { ..other_stake, answer: saved.answers.at(seat) })
  prove identical(Entry(viewer, relatives, id, saved), Entry(viewer, relatives, id, changed))
  is_unnoticed(edit db, request, id, changed)
}
