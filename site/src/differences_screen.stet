// The questions that the parents have answered differently.
import calls
import icons { Icon }
import widgets/dialog
import widgets/toasts
import ../../share/exceptions { Answer }
import ../../share/rulings { Limits }
import ../../src/answers { Difference }
import ../../src/children { Child }
import ../../src/families { Book }
import ./age_chart { AgeChart, Bar }
import ./answering { asked, who_keeps_earlier_ages }
import ./book_layout { BookLayout, Heading, open_book }
import ./verdicts
import ./wording

view DifferencesScreen(family_id: Text) at "/books/{family_id}/differences" in BookLayout {
  live opened = open_book(family_id)
  live children = await Server.children.list(family_id)
  live differences = await Server.answers.differences(family_id)

  book = @opened.book else return

  <Heading
    title="Where you differ"
    about="The later age applies. The nanny sees only that, and not who said what."
  />
  if @differences.is_empty() {
    <div class="empty">
      <Icon name={icons.heart_handshake}/>"You agree on everything that you've both answered."
    </div>
  }
  for difference in @differences key difference.question.id {
    <DifferenceCard book={book} children={@children} difference={difference}/>
  }
}

view DifferenceCard(book: Book, children: [Child], difference: Difference) {
  live question = difference.question
  live address: Href = "/books/{book.id}/questions/{@question.id}"
  live differs_in_general = difference.mine.limits != difference.theirs.limits
  live unexcepted = children.filter(child => {
    not difference.mine.has_exception_for(child.id)
      and not difference.theirs.has_exception_for(child.id)
  })

  live applies = if @unexcepted.size == children.size {
    "What applies"
  } else {
    "What applies in general"
  }

  <article class="card stack" aria-label={@question.details.wording}>
    <hgroup>
      <h2><a href={@address}>{@question.details.wording}</a></h2>
      <p>"{@applies}: {wording.limits(difference.rule).lower_ascii()}"</p>
    </hgroup>
    if @differs_in_general {
      <Comparison
        book={book}
        children={@unexcepted}
        mine={difference.mine.limits}
        theirs={difference.theirs.limits}
        matters_for={difference.matters_for}
      />
      <div class="row">
        <AgreeButton
          book={book}
          difference={difference}
          label="Agree with {book.other_parent}"
          agreement={() => in_general(difference, children)}
        />
        <a class="button ghost" href={@address}>"Change my answer"</a>
      </div>
    }
    for child in children if difference.by_child.has(child.id) {
      <ChildDifference book={book} child={child} difference={difference}/>
    }
    if not @differs_in_general {
      <div class="row"><a class="button ghost" href={@address}>"Change my answer"</a></div>
    }
  </article>
}

view ChildDifference(book: Book, child: Child, difference: Difference) {
  live mine = difference.mine.limits_for(child.id)
  live theirs = difference.theirs.limits_for(child.id)

  <section class="for-child">
    <hgroup>
      <h3>"For {child.details.name}"</h3>
      <p>"What applies: {wording.limits(rulings.later_ages(@mine, @theirs)).lower_ascii()}"</p>
    </hgroup>
    <Comparison
      book={book}
      children={[child]}
      mine={@mine}
      theirs={@theirs}
      matters_for={difference.matters_for}
    />
    <div class="row">
      <AgreeButton
        book={book}
        difference={difference}
        label="Agree with {book.other_parent} about {child.details.name}"
        agreement={() => about_child(difference, child)}
      />
    </div>
  </section>
}

// `mine` and `theirs` are the parents' ages for all of these children.
view Comparison(book: Book, children: [Child], mine: Limits, theirs: Limits, matters_for: [Text]) {
  live bars = [Bar { label: "You", limits: mine }, Bar { label: book.other_parent, limits: theirs }]
  live affected = children.filter(child => matters_for.has(child.id))

  <AgeChart bars={@bars} children={children} today={book.today}/>
  if not @affected.is_empty() {
    <div class="clashes">
      for child in @affected {
        <Clash book={book} child={child} mine={mine} theirs={theirs}/>
      }
    </div>
  }
}

view Clash(book: Book, child: Child, mine: Limits, theirs: Limits) {
  live my_verdict = verdicts.label(rulings.verdict(mine, child.details.born, book.today))
  live their_verdict = verdicts.label(rulings.verdict(theirs, child.details.born, book.today))

  <p class="clash">
    "For {child.details.name} today, you'd say “{@my_verdict}” and {book.other_parent} would say “{@their_verdict}”."
  </p>
}

// What the caller's answer would become, and the words that say so.
data Agreement { answer: Answer, detail: Text }

fn in_general(difference: Difference, children: [Child]) -> Agreement {
  (mine, limits) = (difference.mine, difference.theirs.limits)
  answer = Answer { ..mine, limits }
  var detail = "Your answer will be: {wording.limits(limits).lower_ascii()}."
  if not mine.exceptions.is_empty() { detail.add(" Your exceptions stay as they are.") }
  if who_keeps_earlier_ages(mine, answer, children) is some(warning) { detail.add(" {warning}") }
  Agreement { answer, detail }
}

fn about_child(difference: Difference, child: Child) -> Agreement {
  limits = difference.theirs.limits_for(child.id)
  Agreement {
    answer: difference.mine.with_ages_for(child.id, limits),
    detail: "Your exception for {child.details.name} will be: {wording.limits(limits).lower_ascii()}.",
  }
}

// This changes only the caller's own answer, to the ages that they were asked to confirm.
view AgreeButton(book: Book, difference: Difference, label: Str, agreement: fn() -> Agreement) {
  live decision = calls.deciding_on(asked(difference.question))

  <button
    class="has-name"
    on.click={
      Agreement { answer, detail } = agreement()
      change = calls.Edit.of(some(copy difference.mine), some(answer))
      if await dialog.confirm("{label}?", detail: detail, accept: "Agree") {
        _ = await Server.answers.give(book.id, @decision.seen, change)
        toasts.show("Your answer is saved.", kind: :success)
      }
    }
  >
    {label}
  </button>
}
