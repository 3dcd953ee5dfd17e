// A question with what the caller may know of its answers. The screens are all drawn from these.
import server/backend { User }
import ../share/rulings { Limits }
import ../share/seats { Seat }
import ./access { Viewer }
import ./account
import ./questions { Question }
import ./state { Answer, State }

pub data Note { parent: Text, text: Text }

// `rule` has the ages that apply. Until both parents have answered it's none, and there are no
// `notes`. `mine` and `theirs` are only for a parent.
pub data Entry {
  question: Question,
  rule: Limits?,
  notes: List<Note>,
  waiting_for: List<Text>,
  mine: Answer?,
  theirs: Answer?,
}

fn Entry.new(db: State, viewer: Viewer, id: Str, saved: state.Question) -> Entry {
  (mine, theirs) = access.visible_answers(viewer, saved)
  rule = saved.rule()
  Entry {
    question: questions.shown(id, saved),
    rule,
    notes: if rule is none { [] } else { notes_on(db, viewer, saved) },
    waiting_for: Seat.all
      .filter(seat => saved.answers.at(seat) is none)
      .map(seat => parent_name(db, viewer, seat)),
    mine,
    theirs,
  }
}

// Notes that differ aren't a disagreement.
pub fn Entry.is_disputed(self) -> Bool {
  @mine is some(mine) and @theirs is some(theirs) and mine.limits != theirs.limits
}

fn notes_on(db: State, viewer: Viewer, saved: state.Question) -> List<Note> {
  Seat.all.filter_map(seat => {
    answer = try saved.answers.at(seat)
    if answer.note.is_blank() { return none }
    Note { parent: parent_name(db, viewer, seat), text: answer.note }
  })
}

pub fn parent_name(db: State, viewer: Viewer, seat: Seat) -> Text {
  id = viewer.family.parents.at(seat) else return "the other parent"
  account.person(db, id).name
}

// Gives the oldest first, including any that have been put away.
pub fn all(db: State, viewer: Viewer) -> List<Entry> {
  access.questions(db, viewer).map(((id, saved)) => Entry(db, viewer, id, saved))
}

pub fn in_use(db: State, viewer: Viewer) -> List<Entry> {
  all(db, viewer).filter(entry => not entry.question.is_put_away)
}

export query list(user: User, db: State, family_id: Text) -> List<Entry> {
  all(db, access.viewer(db, user, family_id))
}

export query one(user: User, db: State, family_id: Text, id: Text) -> Entry {
  viewer = access.viewer(db, user, family_id)
  Entry(db, viewer, id, access.question(db, viewer, id))
}
