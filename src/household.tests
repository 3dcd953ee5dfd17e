// The family that the scenes share, and the calls that its people make. pages.tests has what they
// do in a browser.
import calls { Edit, ExportCall, Seen }
import email { Email }
import server/scenarios { TestClient }
import ../share/ages { day }
import ../share/exceptions { Answer, Exception, Exceptions, NoteText }
import ../share/rulings { Limits, Verdict, years }
import ../share/topics { Topic }
import ./account { address_of, joined }
import ./answers { Asked, Copied, Offer }
import ./children { Child }
import ./entries { Entry }
import ./families
import ./history
import ./invitations { Role }
import ./proposals { Proposal }
import ./questions { Question }
import ./state
import ./today { Line }

// Ann and Tom are the parents, and Nia is their nanny.
pub data Household { id: Text, ann: TestClient, tom: TestClient, nia: TestClient }

pub fn okafors(zone: Str = "UTC") -> Household {
  ann = joined("Ann")
  id = ann.send(Server.families.start("The Okafors", zone))
  (tom, nia) = (brought_in(ann, id, "Tom", :parent), brought_in(ann, id, "Nia", :nanny))
  Household { id, ann, tom, nia }
}

pub fn email_of(name: Str) -> Email { Email.read(address_of(name)) else panic("that's an address") }

pub fn invite(parent: TestClient, family_id: Str, name: Str, role: Role) {
  parent.send(Server.invitations.send(family_id, email_of(name), role))
}

// Has someone make an account, and accept an invitation.
pub fn brought_in(parent: TestClient, family_id: Str, name: Str, role: Role) -> TestClient {
  newcomer = joined(name)
  invite(parent, family_id, name, role)
  newcomer.send(Server.invitations.accept(Seen.of(newcomer.send(Server.invitations.received())[0])))
  newcomer
}

pub fn id_of(home: Household, name: Str) -> Text {
  everyone = home.ann.send(Server.families.grown_ups(home.id))
  everyone.first_where(it => it.name == name)?.id else panic("they aren't in the family")
}

pub fn proposed(home: Household, person: TestClient) -> List<Proposal> {
  person.send(Server.proposals.list(home.id))
}

// Has this parent agree to all that the other has proposed.
pub fn agree(home: Household, parent: TestClient) {
  for proposal in proposed(home, parent).filter(it => not it.is_mine) {
    parent.send(Server.proposals.agree(home.id, Seen.of(proposal)))
  }
}

// Ann adds the child, and Tom agrees if he has to.
pub fn add_child(home: Household, name: state.Name, born: Str) -> Child {
  home.ann.send(Server.children.add(home.id, children.Details { name, born: day(born) }))
  if not proposed(home, home.ann).is_empty() { agree(home, home.tom) }
  everyone = home.ann.send(Server.children.list(home.id))
  everyone.first_where(child => child.details.name == name) else panic("they were just added")
}

// With two parents, this may only make a proposal.
pub fn edit_child(home: Household, parent: TestClient, child: Child, name: state.Name, born: Str) {
  change = Edit.of(child.details, children.Details { name, born: day(born) })
  _ = parent.send(Server.children.update(home.id, child.id, change))
}

pub fn add_question(home: Household, wording: state.Wording, topic: Topic = :other) -> Question {
  details = questions.Details { wording, topic }
  Question {
    id: home.nia.send(Server.questions.add(home.id, details)),
    details,
    is_put_away: false,
  }
}

// Returns the question with its new words.
pub fn reword(
  home: Household,
  person: TestClient,
  question: Question,
  wording: state.Wording,
) -> Question {
  change = Edit.of(question.details, questions.Details { ..question.details, wording })
  Question {
    ..question,
    details: person.send(Server.questions.update(home.id, question.id, change)),
  }
}

pub fn set_put_away(home: Household, person: TestClient, question: Question, is_put_away: Bool) {
  shown = Question { ..question, is_put_away: not is_put_away }
  person.send(Server.questions.set_put_away(home.id, Seen.of(shown), is_put_away))
}

pub fn entry(home: Household, person: TestClient, question: Question) -> Entry {
  person.send(Server.entries.one(home.id, question.id))
}

// The call that a page makes when it shows `was` as the parent's answer.
pub fn answering(
  home: Household,
  question: Question,
  limits: Limits,
  note: NoteText = "",
  was: Answer? = none,
) -> ExportCall<Answer?> {
  giving(home, question, was, Answer { limits, note })
}

pub fn giving(
  home: Household,
  question: Question,
  was: Answer?,
  now: Answer?,
  need_none: [Child] = [],
) -> ExportCall<Answer?> {
  asked = Asked { id: question.id, wording: question.details.wording }
  Server.answers.give(home.id, Seen.of(asked), Edit.of(was, now), need_none.map(it => it.id))
}

// Replaces the parent's whole answer, or with none takes it back.
pub fn give(
  home: Household,
  parent: TestClient,
  question: Question,
  now: Answer?,
  need_none: [Child] = [],
) {
  _ = parent.send(
    giving(home, question, entry(home, parent, question).mine, now, need_none: need_none)
  )
}

// The call that a page makes for "Same as Tom", when it's given his name.
pub fn copying(home: Household, question: Question, name: Str) -> ExportCall<Copied> {
  asked = Asked { id: question.id, wording: question.details.wording }
  Server.answers.same_as(home.id, Seen.of(Offer { asked, parent_id: id_of(home, name) }))
}

pub fn exception(child: Child, limits: Limits, note: NoteText = "") -> Exception {
  Exception { child_id: child.id, limits, note }
}

// Adds an exception to the parent's answer, in place of any that it has for that child.
pub fn make_exception(home: Household, parent: TestClient, question: Question, made: Exception) {
  was = entry(home, parent, question).mine else panic("they've answered")
  others = was.exceptions.filter(it => it.child_id != made.child_id)
  give(home, parent, question, Answer { ..was, exceptions: Exceptions(others + [made]) })
}

pub fn answer(
  home: Household,
  parent: TestClient,
  question: Question,
  limits: Limits,
  note: NoteText = "",
) {
  was = entry(home, parent, question).mine
  _ = parent.send(answering(home, question, limits, note: note, was: was))
}

// Adds a question, which Ann and Tom both answer.
pub fn settle(home: Household, wording: state.Wording, anns: Limits, toms: Limits) -> Question {
  question = add_question(home, wording)
  _ = home.ann.send(answering(home, question, anns))
  _ = home.tom.send(answering(home, question, toms))
  question
}

// On a scene's first day, Mia turns six and Leo is three. He's added first, so that a list in the
// order of their ids doesn't pass for one that has the oldest first.
pub fn mia_and_leo() -> (Household, Child, Child) {
  home = okafors()
  leo = add_child(home, "Leo", "2023-09-10")
  (home, add_child(home, "Mia", "2021-03-01"), leo)
}

pub data Siblings { home: Household, mia: Child, leo: Child, scooter: Question, peanuts: Question }

// The same, with two questions.
pub fn unanswered_siblings() -> Siblings {
  (home, mia, leo) = mia_and_leo()
  Siblings {
    scooter: add_question(home, "Ride a scooter"),
    peanuts: add_question(home, "Eat peanut butter"),
    home,
    mia,
    leo,
  }
}

// The same, once both parents have answered both. Mia may ride only with an adult, and Leo may not
// yet.
pub fn siblings() -> Siblings {
  book = unanswered_siblings()
  Siblings { home, scooter, peanuts, .. } = book
  _ = home.ann.send(answering(home, scooter, years(3, 4)))
  _ = home.tom.send(answering(home, scooter, years(5, 8)))
  for parent in [home.ann, home.tom] { _ = parent.send(answering(home, peanuts, years(1, 3))) }
  book
}

// The same, once Ann has said that Mia may never have peanut butter.
pub fn allergic_mia() -> Siblings {
  book = siblings()
  allergy = exception(book.mia, years(none, none), note: "Allergic")
  make_exception(book.home, book.home.ann, book.peanuts, allergy)
  book
}

// The history's lines, newest first.
pub fn deeds(home: Household, parent: TestClient) -> List<Text> {
  parent.send(Server.history.page(home.id, none)).events.map(it => "{it.by} {it.deed}")
}

// Each child whom the nanny can pick, oldest first, with today's answer to this question.
pub fn verdicts(home: Household, question: Question) -> List<(Text, Verdict)> {
  todays_lines(home, question).map(((name, line)) => (name, line.verdict))
}

pub fn todays_lines(home: Household, question: Question) -> List<(Text, Line)> {
  home.nia.send(Server.children.list(home.id)).flat_map(child => {
    lines = home.nia.send(Server.today.sheet(home.id, child.id)).lines
    lines
      .filter(it => it.entry.question.id == question.id)
      .map(it => (Text(child.details.name), it))
  })
}
