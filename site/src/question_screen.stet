// One question: what it means for each child, the ages that apply, and a parent's own answer.
import calls
import icons { Icon }
import time { Date }
import ../../share/ages
import ../../share/rulings { Limits }
import ../../src/children { Child }
import ../../src/entries { Entry }
import ../../src/families { Book }
import ../../src/questions { Question }
import ./age_chart { AgeChart, Bar }
import ./answer_form { AnswerForm, TakeBackButton }
import ./book_layout { BookLayout, Heading }
import ./question_forms { QuestionEditor }
import ./today_lines { Notes }
import ./verdicts { VerdictBadge }
import ./wording

view QuestionScreen(
  family_id: Text,
  id: Text,
) at "/books/{family_id}/questions/{id}" in BookLayout {
  live book = await Server.families.open(family_id)
  live children = await Server.children.list(family_id)
  live entry = await Server.entries.one(family_id, id)
  live question = @entry.question

  <Heading title={@question.details.wording} about={@question.details.topic.label}>
    <QuestionButtons family_id={family_id} question={@question}/>
  </Heading>
  if @question.is_put_away {
    <p class="alert warning">
      "This question has been put away, so its answers no longer apply. Ask first."
    </p>
  } else {
    if not @children.is_empty() {
      <ul id="standings" aria-label="Today">
        for child in @children {
          <Standing child={child} rule={@entry.rule} today={@book.today}/>
        }
      </ul>
    }
    <AgesCard book={@book} children={@children} entry={@entry}/>
    if @book.is_parent {
      <div class="card stack">
        <h2>"Your answer"</h2>
        <AnswerForm family_id={family_id} entry={@entry}>
          if @entry.mine is not none { <TakeBackButton family_id={family_id} entry={@entry}/> }
        </AnswerForm>
      </div>
    }
  }
}

view AgesCard(book: Book, children: [Child], entry: Entry) {
  live bars = [
    ("What applies", entry.rule),
    ("You", entry.mine?.limits),
    (book.other_parent[..], entry.theirs?.limits),
  ].filter_map(((label, limits)) => Bar { label, limits: try limits })

  <div class="card stack">
    <h2>"From what age"</h2>
    if entry.rule is none {
      <p class="row">
        <VerdictBadge verdict={:ask_first}/>{wording.waiting_for(entry.waiting_for)}
      </p>
    }
    if not @bars.is_empty() {
      <AgeChart bars={@bars} children={children} today={book.today}/>
    }
    <Notes notes={entry.notes}/>
  </div>
}

view Standing(child: Child, rule: Limits?, today: Date) {
  live born = child.details.born
  live verdict = rulings.verdict(rule, @born, today)

  <li class="is-{@verdict.name}">
    <p><b>{child.details.name}</b>" · {ages.exact(ages.months_old(@born, today))}"</p>
    <VerdictBadge verdict={@verdict}/>
    if rulings.next_opening(rule, @born, today) is some(next) {
      <small>{wording.opening(next)}</small>
    }
  </li>
}

view QuestionButtons(family_id: Str, question: Question) {
  live decision = calls.deciding_on(question)
  var is_editing = false

  <div class="row">
    if question.is_put_away {
      <button on.click={await Server.questions.set_put_away(family_id, @decision.seen, false)}>
        <Icon name={icons.archive_restore}/>"Bring back"
      </button>
    } else {
      <button class="ghost" on.click={@is_editing = true}><Icon name={icons.pencil}/>"Edit"</button>
      <button
        class="ghost"
        on.click={await Server.questions.set_put_away(family_id, @decision.seen, true)}
      >
        <Icon name={icons.archive}/>"Put away"
      </button>
    }
  </div>
  if @is_editing {
    <QuestionEditor family_id={family_id} question={question} on.close={@is_editing = false}/>
  }
}
