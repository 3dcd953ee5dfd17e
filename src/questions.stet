// A family's questions, which parents and nannies alike may add, reword and put away.
import calls { Edit, Seen }
import server/backend { Tx, User }
import server/private_rows { Private }
import ../share/spelling
import ../share/topics { Topic }
import ./access { Viewer }
import ./history
import ./state { State, Wording }

pub data Details { wording: Wording, topic: Topic }
pub data Question { key id: Text, details: Details, is_put_away: Bool }

pub fn shown(id: Str, saved: state.Question) -> Question {
  details = Details { wording: saved.wording, topic: saved.topic }
  Question { id, details, is_put_away: saved.is_put_away }
}

// Whether this has the words, the topic and the standing of the saved question.
pub spec fn Question.shows(self, saved: state.Question) -> Bool {
  @details.wording == saved.wording
    and @details.topic == saved.topic
    and @is_put_away == saved.is_put_away
}

// Returns the new question's id.
export mutation add(
  user: User,
  edit db: State,
  edit tx: Tx,
  family_id: Text,
  details: Details,
) -> Text {
  viewer = access.viewer(db, user, family_id)
  (id, wording) = (tx.new_id(), tidy(details.wording))
  check_is_new(db, viewer, id, wording)
  question = state.Question { wording, topic: details.topic }
  db.questions.insert((family_id, id), Private(family_id, question))
  history.record(edit db, edit tx, family_id, "added “{wording}”")
  id
}

export mutation update(
  user: User,
  edit db: State,
  edit tx: Tx,
  family_id: Text,
  id: Text,
  change: Edit<Details>,
) -> Details {
  viewer = access.viewer(db, user, family_id)
  var question = in_use(db, viewer, id)
  typed = change.over(shown(id, question).details)
  wording = tidy(typed.wording)
  if is_rewording(question.wording, wording) {
    check_is_new(db, viewer, id, wording)
    deed = "reworded “{question.wording}” to “{wording}”, which cleared its answers"
    history.record(edit db, edit tx, family_id, deed)
    question.reword(wording)
  }

  question.topic = typed.topic
  db.put_question(family_id, id, question)
  shown(id, question).details
}

export mutation set_put_away(
  user: User,
  edit db: State,
  edit tx: Tx,
  family_id: Text,
  seen: Seen<Question>,
  is_put_away: Bool,
) {
  viewer = access.viewer(db, user, family_id)
  id = seen.value.id
  var question = access.question(db, viewer, id)
  seen.check_unchanged(shown(id, question))
  if question.is_put_away == is_put_away { return }

  verb = if is_put_away { "put away" } else { "brought back" }
  history.record(edit db, edit tx, family_id, "{verb} “{question.wording}”")
  question.is_put_away = is_put_away
  db.put_question(family_id, id, question)
}

// Returns a question that can be answered or reworded.
pub fn in_use(db: State, viewer: Viewer, id: Str) -> state.Question {
  question = access.question(db, viewer, id)
  if question.is_put_away {
    fail calls.invalid("That question has been put away. Bring it back first.")
  }

  question
}

// A stray space mustn't count as rewording.
fn tidy(typed: Wording) -> Wording {
  Wording.of(spelling.single_spaced(typed)) else panic("only spaces were taken out")
}

// An earlier release may have saved the words with other kinds of space between them.
fn is_rewording(saved: Wording, tidied: Wording) -> Bool {
  tidied != saved and tidied != tidy(saved)
}

// Two copies of a question could be given different answers.
fn check_is_new(db: State, viewer: Viewer, id: Str, wording: Str) {
  key = spelling.key(wording)
  for (other_id, other) in access.questions(db, viewer) {
    if other_id == id or spelling.key(other.wording) != key { continue }
    if other.is_put_away {
      fail calls.invalid(
        "That question was put away. You can bring it back, under Questions.",
        field: "wording",
      )
    }

    fail calls.invalid("That question is already in the book.", field: "wording")
  }
}
