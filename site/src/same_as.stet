// "Same as Tom", by which a parent goes along with the other's answer.
import calls
import locale
import widgets/toasts
import ../../src/answers { Copied, Offer }
import ../../src/entries { Entry }
import ../../src/families { Book }
import ../../src/questions { Question }
import ./answering { asked }
import ./entry_facts
import ./wording

// Keep this outside the form, which starts over at a rewording, or the next press isn't stopped.
pub helper offer(book: Book, entry: Entry) {
  live decision =
    calls.deciding_on(Offer { asked: asked(entry.question), parent_id: book.other_parent_id })

  pub live label = "Same as {book.other_parent}"
  pub live is_open = entry_facts.only_other_has_answered(entry) and entry.reminders.is_empty()

  pub live is_withheld =
    entry_facts.only_other_has_answered(entry) and not entry.reminders.is_empty()

  pub fn accept() {
    copied = await Server.answers.same_as(book.id, @decision.seen)
    toasts.show(what_was_saved(entry.question, copied), kind: :success, duration: 10s)
  }
}

// On To answer the question has gone from the screen by now, so this names it.
fn what_was_saved(question: Question, copied: Copied) -> Text {
  general = wording.limits(copied.limits).lower_ascii()
  saved = "Your answer to “{question.details.wording}” is saved: {general}."
  if copied.excepted.is_empty() { return saved }
  what = if copied.excepted.size == 1 { "an exception" } else { "exceptions" }
  "{saved} It has {what} for {locale.list(copied.excepted)}."
}
