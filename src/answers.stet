// Saving a parent's own answer to a question. The other files here are parts, and not modules,
// because a call's address has its module's name in it, as in /_calls/answers/counts.
part counts
part differences
part same_as
part to_answer

import calls { Edit, Seen }
import time { Date }
import server/backend { Now, Tx, User }
import ../share/ages
import ../share/exceptions { Answer }
import ../share/rulings { Limits }
import ../share/seats { Seat }
import ./access { Viewer }
import ./account
import ./children { Child }
import ./entries { Entry }
import ./history
import ./questions { Question }
import ./state { State }

// The words that a parent read. An answer is refused if they've changed since.
pub data Asked { id: Text, wording: Text }

// Gives the caller's answer or changes it, with its exceptions, or with none takes it back.
// `need_none` has the ids of the children who, they say, need no exception.
export mutation give(
  user: User,
  edit db: State,
  edit tx: Tx,
  family_id: Text,
  seen: Seen<Asked>,
  change: Edit<Answer?>,
  need_none: List<Text> = [],
) -> Answer? {
  spec asked = seen.value

  // It's accepted just when a parent has read today's words and their own latest answer, its
  // exceptions are for children in the book, and they've decided about each that they're reminded
  // of.
  claim succeeds
    == ((old db).families.row(family_id) is some(family)
      and family.has_parent(user.id)
      and (old db).question_in_use(family_id, asked.id) is some(earlier)
      and earlier.wording == asked.wording
      and change.over(earlier.answer_by(family, user.id)) returns typed
      and (typed is not some(given)
        or (given.exceptions.all(it => (old db).children.row((family_id, it.child_id)) is not none)
          and every child_id in earlier.reminders_of(family, user.id) {
            need_none.has(child_id) or given.exceptions.any(it => it.child_id == child_id)
          })))

  claim if succeeds and db.families.row(family_id) is some(family) {
    (old db).saved_question(family_id, asked.id) is some(earlier)
      and result == change.over(earlier.answer_by(family, user.id))
      and db.question_in_use(family_id, asked.id) is some(saved)
      and saved.answer_by(family, user.id) == result
  }

  // The history's line has no age and no child in it.
  claim before history.record(_, _, _, deed) {
    deed == "answered “{asked.wording}”"
      or deed == "changed their answer to “{asked.wording}”"
      or deed == "took back their answer to “{asked.wording}”"
  }

  (viewer, seat) = access.seated_parent(db, user, family_id)
  question = as_read(db, viewer, seen.value)
  was = question.answers.at(seat)
  answer = change.over(was)
  if answer is some(given) {
    check_exceptions(db, viewer, given)
    check_decided(db, viewer, question.reminders_for(seat), given, need_none)
  }

  if answer != was {
    save(edit db, edit tx, family_id, seen.value.id, question, seat, answer)
  }

  answer
}

const reworded = "This question has just been reworded. Read it again before you answer."

// Each way of answering begins with this. It gives the saved question, so long as that's in use and
// has the words that were read.
fn as_read(db: State, viewer: Viewer, asked: Asked) -> state.Question {
  question = questions.in_use(db, viewer, asked.id)
  Seen.of(asked)
    .check_unchanged(Asked { id: asked.id, wording: question.wording }, message: reworded)
  question
}

// Each way of answering ends with this.
fn save(
  edit db: State,
  edit tx: Tx,
  family_id: Str,
  id: Str,
  take question: state.Question,
  seat: Seat,
  answer: Answer?,
) {
  spec was = old question

  // This is why the store's rules are kept: only this seat's stake has changed.
  claim state.only_gained_lines((old db).history, db.history, family_id, tx.user_id)
  claim db.questions.differs_only_at((old db).questions, (family_id, id))
  claim db.questions.row((family_id, id))?.owner == family_id
  claim db.saved_question(family_id, id) is some(saved)
    and saved.wording == was.wording
    and saved.is_put_away == was.is_put_away
    and saved.stake(seat.other()) == was.stake(seat.other())
    and saved.stake(seat) == was.stake(seat).after_answering(answer)

  deed = "{verb_for(question.answers.at(seat), answer)} “{question.wording}”"
  history.record(edit db, edit tx, family_id, deed)
  question.set_answer(seat, answer)
  db.put_question(family_id, id, question)
}

table verb_for(was: Answer?, now: Answer?) -> Str {
  none | _    => "answered"
  _    | none => "took back their answer to"
  _    | _    => "changed their answer to"
}

fn check_exceptions(db: State, viewer: Viewer, answer: Answer) {
  if not answer.exceptions.all(it => db.children.has((viewer.family_id, it.child_id))) {
    fail calls.invalid("One of those exceptions is for a child who isn't in this book.")
  }
}

// Otherwise fixing a typo in a question could make an allergy forgotten.
fn check_decided(db: State, viewer: Viewer, reminders: [Text], answer: Answer, need_none: [Text]) {
  if reminders.first_where(id => not answer.has_exception_for(id) and not need_none.has(id))
      is some(id) {
    name = access.child(db, viewer, id).name
    fail calls.invalid("Make an exception for {name}, or say that none is needed.")
  }
}
