// The questions that the parents have answered differently.
import calls
import icons { Icon }
import widgets/dialog
import widgets/toasts
import ../../share/exceptions { Answer }
import ../../share/rulings
import ../../src/answers { Difference }
import ../../src/children { Child }
import ../../src/families { Book }
import ./age_chart { AgeChart, Bar }
import ./answer_form { asked }
import ./book_layout { BookLayout, Heading }
import ./verdicts
import ./wording

view DifferencesScreen(family_id: Text) at "/books/{family_id}/differences" in BookLayout {
  live book = await Server.families.open(family_id)
  live children = await Server.children.list(family_id)
  live differences = await Server.answers.differences(family_id)

  <Heading
    title="Where you differ"
    about="The later age applies. The nanny sees only that, and not who said what."
  />
  if @differences.is_empty() {
    <div class="empty">
      <Icon name={icons.heart_handshake}/>"You agree on everything that you've both answered."
    </div>
  }
  for difference in @differences key difference.question.id {
    <DifferenceCard book={@book} children={@children} difference={difference}/>
  }
}

view DifferenceCard(book: Book, children: [Child], difference: Difference) {
  live question = difference.question
  live address: Href = "/books/{book.id}/questions/{@question.id}"
  live bars = [
    Bar { label: "You", limits: difference.mine.limits },
    Bar { label: book.other_parent, limits: difference.theirs },
  ]

  <article class="card stack" aria-label={@question.details.wording}>
    <hgroup>
      <h2><a href={@address}>{@question.details.wording}</a></h2>
      <p>"What applies: {wording.limits(difference.rule).lower_ascii()}"</p>
    </hgroup>
    <AgeChart bars={@bars} children={children} today={book.today}/>
    if not difference.matters_for.is_empty() {
      <div class="clashes">
        for child in children if difference.matters_for.has(child.id) {
          <Clash book={book} child={child} difference={difference}/>
        }
      </div>
    }
    <div class="row">
      <AgreeButton book={book} difference={difference}/>
      <a class="button ghost" href={@address}>"Change my answer"</a>
    </div>
  </article>
}

view Clash(book: Book, child: Child, difference: Difference) {
  live mine =
    verdicts.label(rulings.verdict(difference.mine.limits, child.details.born, book.today))
  live theirs = verdicts.label(rulings.verdict(difference.theirs, child.details.born, book.today))

  <p class="clash">
    "For {child.details.name} today, you'd say “{@mine}” and {book.other_parent} would say “{@theirs}”."
  </p>
}

// This changes only the caller's own answer, to the ages that they were asked to confirm.
view AgreeButton(book: Book, difference: Difference) {
  live decision = calls.deciding_on(asked(difference.question))

  <button
    class="has-name"
    on.click={
      change = calls.Edit.of(
        some(copy difference.mine),
        some(Answer { ..difference.mine, limits: difference.theirs }),
      )
      detail = "Your answer will be: {wording.limits(difference.theirs).lower_ascii()}."
      if await dialog.confirm("Agree with {book.other_parent}?", detail: detail, accept: "Agree") {
        _ = await Server.answers.give(book.id, @decision.seen, change)
        toasts.show("Your answer is saved.", kind: :success)
      }
    }
  >
    "Agree with {book.other_parent}"
  </button>
}
