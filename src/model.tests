// Plays generated changes on the server and on a plain model of SPEC.md, and compares the screens'
// data after each. The model keeps answers, exceptions, reminders and cleared notes by person, and
// works out verdicts for itself.
import calls { Edit, Seen }
import time { Date }
import server/scenarios { TestClient, kill, start }
import ../share/ages
import ../share/edition
import ../share/exceptions { Answer, Exception, Exceptions, NoteText }
import ../share/rulings { Limit, Limits, Verdict }
import ./answers { Asked, Copied, Counts, Offer }
import ./children { Child, Details }
import ./household {
  Household, add_child, brought_in, edit_child, okafors, proposed, reword, set_put_away, settle,
}
import ./families
import ./leaving
import ./main { play }
import ./proposals
import ./questions { Question }
import ./state
import ./today
import ./upcoming
import ./entries

// These are close together, so that answers often tie, and children are often just old enough.
table Choice     | months: Int {
  six            | 72
  six_and_a_half | 78
  seven          | 84
  never_at_all   | 9999
}

table Birthday                    | text: Str {
  six_today                       | "2021-03-01"
  six_tomorrow                    | "2021-03-02"
  six_and_a_half_on_a_missing_day | "2020-08-31"
  leap_day                        | "2020-02-29"
  five                            | "2022-01-31"
}

type Which = Int where 0 <= it <= 1

type Step =
  | answer(parent: Which, question: Which, one_age: Choice, another: Choice, needs_none: Which?)
  | write_note(parent: Which, question: Which)
  | make_exception(parent: Which, question: Which, child: Which, one_age: Choice, another: Choice)
  | drop_exception(parent: Which, question: Which, child: Which)
  | replace_child(Which)
  | same_as_other(parent: Which, question: Which)
  | take_back(parent: Which, question: Which)
  | reword(question: Which)
  | put_away_or_bring_back(question: Which)
  | replace_parent(Which)
  | correct_birthday(child: Which, born: Birthday)
  | change_child(parent: Which, child: Which, born: Birthday, is_renamed: Bool)
  | agree(parent: Which, child: Which)
  | drop_proposal(parent: Which, child: Which)
  | restart

type Steps = List<Step> where it.size <= 10
type FewSteps = List<Step> where it.size <= 3

data Ages { with_adult: Int, alone: Int }

// `by_child` has the exceptions, by child's id.
data ModelAnswer { general: Ages, by_child: Map<Text, Ages> = Map(), note: NoteText = "" }

// A reminder is a parent's name and a child's id. `written` has every note that it has ever had.
data ModelQuestion {
  shown: Question,
  by_parent: Map<Text, ModelAnswer>,
  reminders: List<(Text, Text)> = [],
  cleared_notes: Map<Text, Text> = Map(),
  written: List<Text> = [],
}

data ModelProposal { by: Text, details: Details }
data ModelChild { id: Text, details: Details, proposal: ModelProposal? = none }
data Parent { name: Text, client: TestClient }
data Model { parents: List<Parent>, children: List<ModelChild>, questions: List<ModelQuestion> }

// A scene starts on this day.
const first_day = Date { year: 2027, month: 3, day: 1 }

test "the server agrees with a plain model of the book" (steps: Steps) with scenarios {
  set_time_limit(2m)
  play(() => {
    home = okafors()
    var model = starting_book(home)

    // So that few steps are needed to clear an exception, or to set one against another.
    take_step(home, edit model, :make_exception(0, 0, 0, :seven, :never_at_all), "")
    take_step(home, edit model, :make_exception(1, 0, 1, :six, :six), "")
    take_step(home, edit model, :write_note(0, 0), "First")
    take_step(home, edit model, :write_note(1, 1), "Second")
    take_checked_steps(home, edit model, steps)
  })
}

// Random steps seldom leave just one answer for “Same as Tom” to copy, so this begins with that.
test "the server agrees with the model before and after a parent copies the other's answer" (
  before: FewSteps,
  after: FewSteps,
) with scenarios {
  set_time_limit(2m)
  play(() => {
    home = okafors()
    var model = starting_book(home)
    take_step(home, edit model, :make_exception(1, 0, 1, :seven, :never_at_all), "")
    take_step(home, edit model, :take_back(0, 0), "")
    take_checked_steps(home, edit model, before + [:same_as_other(0, 0)] + after)
  })
}

// Likewise, they seldom go on to change a question whose notes have been cleared.
test "the server agrees with the model before and after a rewording clears two notes" (
  before: FewSteps,
  after: FewSteps,
) with scenarios {
  set_time_limit(2m)
  play(() => {
    home = okafors()
    var model = starting_book(home)
    take_step(home, edit model, :write_note(0, 0), "First")
    take_step(home, edit model, :write_note(1, 0), "Second")
    take_checked_steps(home, edit model, before + [:reword(0)] + after)
  })
}

fn take_checked_steps(home: Household, edit model: Model, steps: [Step]) {
  for number, step in steps {
    take_step(home, edit model, step, "Number{number}")
    expect_todays_answers(home, model)
    expect_parents_lists(home, model)
    expect_coming_up(home, model)
    expect_children(home, model)
    expect_old_notes(home, model)
  }
}

fn starting_book(home: Household) -> Model {
  (anns, toms) = (Ages { with_adult: 72, alone: 84 }, Ages { with_adult: 72, alone: 78 })
  Model {
    parents: [Parent { name: "Ann", client: home.ann }, Parent { name: "Tom", client: home.tom }],
    children: [add_child(home, "Mia", "2021-03-01"), add_child(home, "Leo", "2020-08-31")].map(
      child => ModelChild { id: child.id, details: child.details }
    ),
    questions: [
      settle(home, "Swim", anns.limits(), toms.limits()),
      settle(home, "Ski", anns.limits(), toms.limits()),
    ].map(shown => ModelQuestion {
      shown,
      by_parent: Map.of(
        [(Text("Ann"), anns), (Text("Tom"), toms)],
        it => (it.0, ModelAnswer { general: it.1 }),
      ),
    }),
  }
}

fn Ages.limits(self) -> Limits {
  Limits { with_adult: limit(@with_adult), alone: limit(@alone) }
}

fn limit(months: Int) -> Limit {
  if ages.Age.of(months) is some(age) { :from(age) } else { :not_ever }
}

fn take_step(home: Household, edit model: Model, step: Step, new_name: Str) {
  match step {
    :answer(who, which, a, b, needs_none) => {
      by_child = model.answer_of(who, which)?.by_child else Map()
      need_none: List<Text> = if needs_none is some(child) {
        [model.children[child].id]
      } else {
        []
      }

      set_answer(
        home,
        edit model,
        who,
        which,
        ModelAnswer { general: between(a, b), by_child },
        need_none,
      )
    }
    :write_note(who, which) => {
      var given = model.answer_of(who, which) else return
      given.note = NoteText("{new_name} note")
      model.questions[which].written.push(given.note)
      set_answer(home, edit model, who, which, given, [])
    }
    :make_exception(who, which, child, a, b) => {
      var given = model.answer_of(who, which) else ModelAnswer { general: between(:six, :seven) }
      given.by_child[model.children[child].id] = between(a, b)
      set_answer(home, edit model, who, which, given, [])
    }
    :drop_exception(who, which, child) => {
      var given = model.answer_of(who, which) else return
      _ = given.by_child.swap_remove(model.children[child].id)
      set_answer(home, edit model, who, which, given, [])
    }
    :replace_child(which) => replace_child(home, edit model, which)
    :same_as_other(who, which) => copy_answer(home, edit model, who, which)
    :take_back(who, which) => set_answer(home, edit model, who, which, none, [])
    :reword(which) => {
      edit question = model.questions[which]
      wording = state.Wording.of(new_name) else panic("it's short")
      if question.shown.is_put_away {
        expect reword(home, home.nia, question.shown, wording) fails e and e.kind is :invalid
        return
      }

      _ = reword(home, home.nia, question.shown, wording)
      question.shown.details.wording = wording
      for parent, given in question.by_parent {
        if given.note != "" { question.cleared_notes[parent] = given.note }
      }

      for parent in question.by_parent.keys() { question.clear_answer(parent) }
    }
    :put_away_or_bring_back(which) => {
      edit shown = model.questions[which].shown
      set_put_away(home, home.nia, shown, not shown.is_put_away)
      shown.is_put_away = not shown.is_put_away
    }
    :replace_parent(who) => {
      model.parents[who].client.send(Server.leaving.leave(home.id))
      client = brought_in(model.parents[1 - who].client, home.id, new_name, :parent)
      model.parents[who] = Parent { name: new_name, client }
      for edit child in model.children { child.proposal = none }
    }
    :correct_birthday(which, birthday) => {
      edit child = model.children[which]
      details = Details { ..child.details, born: ages.day(birthday.text) }
      change_child(home, model.parents[0], edit child, details)
      decide(home, model.parents[1], edit child, true)
    }
    :change_child(who, which, birthday, is_renamed) => {
      edit child = model.children[which]
      name = if is_renamed { state.Name(new_name) } else { child.details.name }
      change_child(home, model.parents[who], edit child, Details {
        name,
        born: ages.day(birthday.text),
      })
    }
    :agree(who, which) => decide(home, model.parents[who], edit model.children[which], true)
    :drop_proposal(who, which) =>
      decide(home, model.parents[who], edit model.children[which], false)
    :restart => {
      kill()
      start([])
    }
  }
}

fn change_child(home: Household, parent: Parent, edit child: ModelChild, details: Details) {
  shown = Child { id: child.id, details: child.details }
  edit_child(home, parent.client, shown, details.name, "{details.born}")
  if details.name == child.details.name and details.born > child.details.born {
    child = ModelChild { id: child.id, details }
  } else if details != child.details {
    child.proposal = ModelProposal { by: parent.name, details }
  }
}

fn decide(home: Household, parent: Parent, edit child: ModelChild, agrees: Bool) {
  open = copy child.proposal else return
  shown =
    proposed(home, parent.client).first_where(it => it.child_id == child.id) else panic("it's open")
  if agrees and open.by == parent.name {
    expect parent.client.send(Server.proposals.agree(home.id, Seen.of(shown))) fails e
      and e.kind is :forbidden
  } else if agrees {
    parent.client.send(Server.proposals.agree(home.id, Seen.of(shown)))
    child = ModelChild { id: child.id, details: open.details }
  } else {
    parent.client.send(Server.proposals.drop(home.id, Seen.of(shown)))
    child.proposal = none
  }
}

// One parent removes the child, and both add them again.
fn replace_child(home: Household, edit model: Model, which: Which) {
  gone = model.children.remove(which)
  (proposer, other) = (model.parents[0].client, model.parents[1].client)
  other.send(Server.children.remove(home.id, Seen.of(Child { id: gone.id, details: gone.details })))
  for edit question in model.questions {
    for _, edit given in question.by_parent { _ = given.by_child.swap_remove(gone.id) }
    question.reminders.retain(it => it.1 != gone.id)
  }

  proposer.send(Server.children.add(home.id, gone.details))
  newcomer = proposed(home, other).first_where(it => it.was is none) else panic("it's open")
  other.send(Server.proposals.agree(home.id, Seen.of(newcomer)))
  model.children.push(ModelChild { id: newcomer.child_id, details: gone.details })
}

fn between(a: Choice, b: Choice) -> Ages {
  Ages { with_adult: min(a.months, b.months), alone: max(a.months, b.months) }
}

fn Model.answer_of(self, who: Which, which: Which) -> ModelAnswer? {
  @questions[which].by_parent.get(@parents[who].name).map(it => copy it)
}

fn ModelAnswer.sent(self) -> Answer {
  made = @by_child.map((child_id, own) => Exception { child_id, limits: own.limits() })
  Answer {
    limits: @general.limits(),
    note: @note,
    exceptions: Exceptions(made.sorted_by(it => it.child_id)),
  }
}

fn ModelQuestion.clear_answer(edit self, parent: Str) {
  cleared = @by_parent.swap_remove(parent) else return
  for child_id, _ in cleared.by_child { @reminders.push((parent, child_id)) }
}

fn ModelQuestion.reminders_of(self, parent: Str) -> List<Text> {
  @reminders.filter(it => it.0 == parent).map(it => it.1).sorted()
}

fn set_answer(
  home: Household,
  edit model: Model,
  who: Which,
  which: Which,
  given: ModelAnswer?,
  need_none: List<Text>,
) {
  parent = copy model.parents[who]
  change = Edit.of(model.answer_of(who, which).map(it => it.sent()), given.map(it => it.sent()))
  edit question = model.questions[which]
  seen = Seen.of(Asked { id: question.shown.id, wording: question.shown.details.wording })
  call = Server.answers.give(home.id, seen, change, need_none)
  forgets_a_child = given is some(typed)
    and question.reminders_of(parent.name)
      .any(id => not typed.by_child.has(id) and not need_none.has(id))
  if question.shown.is_put_away or forgets_a_child {
    expect parent.client.send(call) fails e and e.kind is :invalid
    return
  }

  _ = parent.client.send(call)
  if given is some(chosen) {
    question.by_parent[parent.name] = chosen
    question.reminders.retain(it => it.0 != parent.name)
    _ = question.cleared_notes.swap_remove(parent.name)
  } else {
    question.clear_answer(parent.name)
  }
}

fn copy_answer(home: Household, edit model: Model, who: Which, which: Which) {
  (parent, other) = (copy model.parents[who], copy model.parents[1 - who])
  book = parent.client.send(Server.families.open(home.id, edition.current))
  edit question = model.questions[which]
  asked = Asked { id: question.shown.id, wording: question.shown.details.wording }
  call = Server.answers.same_as(home.id, Seen.of(Offer { asked, parent_id: book.other_parent_id }))
  if question.shown.is_put_away
      or question.by_parent.has(parent.name)
      or not question.by_parent.has(other.name)
      or not question.reminders_of(parent.name).is_empty() {
    expect parent.client.send(call) fails e and e.kind is :invalid
    return
  }

  theirs = copy (question.by_parent.get(other.name) else panic("they've answered"))
  excepted = model.children.filter(it => theirs.by_child.has(it.id))
  expect parent.client.send(call)
    == Copied { limits: theirs.general.limits(), excepted: excepted.map(it => it.details.name) }
  question.by_parent[parent.name] = ModelAnswer { ..theirs, note: "" }
  _ = question.cleared_notes.swap_remove(parent.name)
}

fn Model.in_use(self) -> List<ModelQuestion> { @questions.filter(it => not it.shown.is_put_away) }

// The ages of whoever are the parents now, for a child or else in general.
fn Model.ages(self, question: ModelQuestion, child_id: Str = "") -> List<Ages> {
  answered = @parents.filter_map(parent => question.by_parent.get(parent.name).map(it => copy it))
  answered.map(given => given.by_child.get(child_id) else given.general)
}

fn Model.is_marked(self, question: ModelQuestion, child: ModelChild) -> Bool {
  (general, own) = (@ages(question), @ages(question, child_id: child.id))
  general.size == 2
    and (own.map(it => it.with_adult).max() != general.map(it => it.with_adult).max()
      or own.map(it => it.alone).max() != general.map(it => it.alone).max())
}

// The children who have an exception, and about whom the parents differ.
fn Model.disputed_children(self, question: ModelQuestion) -> List<Text> {
  @children.map(it => it.id).filter(id => {
    @parents.any(parent => question.by_parent.get(parent.name)?.by_child.has(id) == true)
      and differ(@ages(question, child_id: id))
  })
}

fn differ(given: [Ages]) -> Bool { given is [first, second] and first != second }

fn Model.matters_for(self, question: ModelQuestion) -> List<Text> {
  @children
    .filter(child => {
      months = child.details.born.months_until(first_day)
      allowed =
        @ages(question, child_id: child.id).map(it => (it.with_adult <= months, it.alone <= months))
      allowed[0] != allowed[1]
    })
    .map(it => it.id)
}

fn Model.verdict(self, question: ModelQuestion, child: ModelChild, day: Date) -> Verdict {
  (given, months) = (@ages(question, child_id: child.id), child.details.born.months_until(day))
  if given.size < 2 { return :ask_first }
  if given.all(it => it.alone <= months) { return :alone }
  if given.all(it => it.with_adult <= months) { return :with_adult }
  if given.any(it => it.with_adult == Choice.never_at_all.months) { :not_ever } else { :not_yet }
}

fn expect_todays_answers(home: Household, model: Model) {
  for child in model.children {
    lines = home.nia.send(Server.today.sheet(home.id, child.id)).lines
    expect lines.map(line => (line.entry.question, line.verdict, line.is_just_for_child))
      == model.in_use()
        .map(it => (it.shown, model.verdict(it, child, first_day), model.is_marked(it, child)))
  }
}

fn expect_parents_lists(home: Household, model: Model) {
  disputed = model.in_use()
    .filter(it => differ(model.ages(it)) or not model.disputed_children(it).is_empty())
  for parent in model.parents {
    unanswered = model.in_use().filter(it => not it.by_parent.has(parent.name))
    expect parent.client.send(Server.answers.awaiting(home.id))
        .map(it => (it.question, it.reminders.sorted()))
      == unanswered.map(it => (it.shown, it.reminders_of(parent.name)))
    differences = parent.client.send(Server.answers.differences(home.id))
    expect differences
        .sorted_by(it => it.question.id)
        .map(it => (it.question, it.by_child.sorted(), it.matters_for.sorted()))
      == disputed.map(it => (it.shown, model.disputed_children(it), model.matters_for(it)))
    theirs = model.children.count(it => it.proposal is some(open) and open.by != parent.name)
    expect parent.client.send(Server.answers.counts(home.id))
      == Counts { awaiting: unanswered.size, differences: disputed.size, proposals: theirs }
  }
}

fn expect_children(home: Household, model: Model) {
  listed = home.nia.send(Server.children.list(home.id)).sorted_by(it => it.id)
  expect listed.map(it => (it.id, it.details)) == model.children.map(it => (it.id, it.details))
  expect proposed(home, home.nia).is_empty()
  open = model.children.filter_map(
    child => child.proposal.map(it => (it.by, some(child.details), it.details))
  )
  for parent in model.parents {
    expect proposed(home, parent.client).map(it => (it.by, it.was, it.details)) == open
  }
}

// A note that's in nobody's answer is sent to just the parent from whom a rewording took it.
fn expect_old_notes(home: Household, model: Model) {
  for person in model.parents + [Parent { name: "Nia", client: home.nia }] {
    sent = person.client.post_call(Server.entries.list(home.id))
    for question in model.questions {
      for note in question.written {
        if model.parents.any(it => question.by_parent.get(it.name)?.note == note) { continue }
        expect sent.contains(note) == (question.cleared_notes.get(person.name) == note)
      }
    }
  }
}

fn expect_coming_up(home: Household, model: Model) {
  days = first_day.through(ages.day("2028-03-01"))
  var expected = List<(Date, Text, Text, Text, Bool)>()
  for child in model.children {
    for question in model.in_use() {
      verdicts = days.map(day => model.verdict(question, child, day))
      for i in 1..days.size {
        if verdicts[i] != verdicts[i - 1] {
          expected.push(
            (
              days[i],
              child.id,
              question.shown.id,
              verdicts[i].name,
              model.is_marked(question, child),
            )
          )
        }
      }
    }
  }

  milestones = home.nia.send(Server.upcoming.list(home.id, :year))
  listed = milestones.flat_map(milestone => {
    milestone.permissions.map(
      it => (
        milestone.on,
        milestone.child.id,
        it.question.id,
        Text(it.verdict.name),
        it.is_just_for_child,
      )
    )
  })

  expect listed.sorted() == expected.sorted()
  expect Set.of(milestones.map(it => (it.on, it.child.id))).size == milestones.size
  expect milestones.all(it => not it.permissions.is_empty())
}
