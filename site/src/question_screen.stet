// One question: what it means for each child, the ages that apply, and a parent's own answer.
import calls
import icons { Icon }
import time { Date }
import ../../share/ages
import ../../share/rulings { Limits }
import ../../src/children { Child }
import ../../src/entries { Entry }
import ../../src/families { Book }
import ../../src/questions { Question }
import ./age_chart { AgeChart, Bar }
import ./answer_form { AnswerForm }
import ./book_layout { BookLayout, Heading, open_book }
import ./entry_facts { particular_to, rule_for }
import ./question_forms { QuestionEditor }
import ./today_lines { Notes }
import ./verdicts { JustFor, VerdictBadge }
import ./wording

view QuestionScreen(
  family_id: Text,
  id: Text,
) at "/books/{family_id}/questions/{id}" in BookLayout {
  live opened = open_book(family_id)
  live children = await Server.children.list(family_id)
  live entry = await Server.entries.one(family_id, id)
  live question = @entry.question

  book = @opened.book else return

  <Heading title={@question.details.wording} about={@question.details.topic.label}>
    <QuestionButtons family_id={family_id} question={@question}/>
  </Heading>
  if @question.is_put_away {
    <p class="alert warning">
      "This question has been put away, so its answers no longer apply. Ask first."
    </p>
  } else {
    if not @children.is_empty() {
      <ul id="standings" aria-label="Today">
        for child in @children {
          <Standing child={child} entry={@entry} today={book.today}/>
        }
      </ul>
    }
    <AgesCard book={book} children={@children} entry={@entry}/>
    if book.is_parent {
      <div class="card stack">
        <h2>"Your answer"</h2>
        <AnswerForm book={book} entry={@entry} children={@children}/>
      </div>
    }
  }
}

// A nanny is given neither parent's answer, so for her this goes by the ages that apply.
fn has_own_chart(entry: Entry, child: Child) -> Bool {
  rule_for(entry, child) != entry.rule
    or entry.mine?.has_exception_for(child.id) == true
    or entry.theirs?.has_exception_for(child.id) == true
}

fn bars(book: Book, rule: Limits?, mine: Limits?, theirs: Limits?) -> List<Bar> {
  [("What applies", rule), ("You", mine), (book.other_parent[..], theirs)].filter_map(
    ((label, limits)) => Bar { label, limits: try limits }
  )
}

view AgesCard(book: Book, children: [Child], entry: Entry) {
  live general = bars(book, entry.rule, entry.mine?.limits, entry.theirs?.limits)

  <div class="card stack">
    <h2>"From what age"</h2>
    if entry.rule is none {
      <p class="row">
        <VerdictBadge verdict={:ask_first}/>{wording.waiting_for(entry.waiting_for)}
      </p>
    }
    if children.any(it => has_own_chart(entry, it)) { <h3>"In general"</h3> }
    if not @general.is_empty() {
      <AgeChart
        bars={@general}
        children={children.filter(it => not has_own_chart(entry, it))}
        today={book.today}
      />
    }
    <Notes notes={entry.notes}/>
    for own in entry.by_child if not has_own_chart(entry, own.child) key own.child.id {
      <Notes notes={own.notes} about={own.child.details.name}/>
    }
    for child in children if has_own_chart(entry, child) {
      <ChildAges book={book} child={child} entry={entry}/>
    }
  </div>
}

view ChildAges(book: Book, child: Child, entry: Entry) {
  live own = bars(
    book,
    rule_for(entry, child),
    entry.mine?.limits_for(child.id),
    entry.theirs?.limits_for(child.id),
  )

  <section class="for-child">
    <h3>"For {child.details.name}"</h3>
    <AgeChart bars={@own} children={[child]} today={book.today}/>
    if particular_to(entry, child) is some(particular) {
      <Notes notes={particular.notes}/>
    }
  </section>
}

view Standing(child: Child, entry: Entry, today: Date) {
  live born = child.details.born
  live rule = rule_for(entry, child)
  live verdict = rulings.verdict(@rule, @born, today)

  <li class="is-{@verdict.name}">
    <p><b>{child.details.name}</b>" · {ages.exact(ages.months_old(@born, today))}"</p>
    <VerdictBadge verdict={@verdict}/>
    if @rule != entry.rule { <JustFor name={child.details.name}/> }
    if rulings.next_opening(@rule, @born, today) is some(next) {
      <small>{wording.opening(next)}</small>
    }
  </li>
}

view QuestionButtons(family_id: Str, question: Question) {
  live decision = calls.deciding_on(question)
  var is_editing = false

  <div class="row">
    if question.is_put_away {
      <button on.click={await Server.questions.set_put_away(family_id, @decision.seen, false)}>
        <Icon name={icons.archive_restore}/>"Bring back"
      </button>
    } else {
      <button class="ghost" on.click={@is_editing = true}><Icon name={icons.pencil}/>"Edit"</button>
      <button
        class="ghost"
        on.click={await Server.questions.set_put_away(family_id, @decision.seen, true)}
      >
        <Icon name={icons.archive}/>"Put away"
      </button>
    }
  </div>
  if @is_editing {
    <QuestionEditor family_id={family_id} question={question} on.close={@is_editing = false}/>
  }
}
