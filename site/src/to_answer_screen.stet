// The questions that a parent hasn't answered yet.
import icons { Icon }
import ../../share/ages
import ../../src/answers
import ../../src/children { Child }
import ../../src/entries { Entry }
import ../../src/families { Book }
import ./answer_form { AnswerForm }
import ./book_layout { BookLayout, Heading, open_book }
import ./entry_facts

view ToAnswerScreen(family_id: Text) at "/books/{family_id}/to-answer" in BookLayout {
  live awaiting = await Server.answers.awaiting(family_id)
  live opened = open_book(family_id)
  live children = await Server.children.list(family_id)

  book = @opened.book else return

  <Heading
    title="To answer"
    about="From what age is each of these fine? You'll see the other parent's answer once you've given yours."
  />
  if @awaiting.is_empty() {
    <div class="empty"><Icon name={icons.check_check}/>"You've answered every question."</div>
  } else if not @children.is_empty() {
    <div class="row" id="ages">
      for child in @children {
        <span class="badge has-name">
          "{child.details.name}: {ages.exact(ages.months_old(child.details.born, book.today))}"
        </span>
      }
    </div>
  }
  for entry in @awaiting key entry.question.id {
    <AwaitingCard book={book} entry={entry} children={@children}/>
  }
}

view AwaitingCard(book: Book, entry: Entry, children: [Child]) {
  live details = entry.question.details

  <article class="card stack" aria-label={@details.wording}>
    <hgroup>
      <h2><a href="/books/{book.id}/questions/{entry.question.id}">{@details.wording}</a></h2>
      <p>
        {@details.topic.label}
        if entry_facts.only_other_has_answered(entry) { " · Only your answer is missing" }
      </p>
    </hgroup>
    <AnswerForm book={book} entry={entry} children={children}/>
  </article>
}
