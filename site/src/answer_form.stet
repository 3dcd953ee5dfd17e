// The form in which a parent gives their answer, or changes it.
import calls
import editing { Draft }
import form_state
import widgets/dialog
import widgets/toasts
import ../../share/exceptions { Answer }
import ../../src/answers
import ../../src/children { Child }
import ../../src/entries { Entry }
import ../../src/families { Book }
import ./answer_fields { AgeFields, ClearedNote, ExceptionFields, ExceptionMenu, Reminder }
import ./answering { asked, who_keeps_earlier_ages }
import ./same_as

pub view AnswerForm(book: Book, entry: Entry, children: [Child]) {
  live decision = calls.deciding_on(asked(entry.question))
  live offer = same_as.offer(book, entry)
  var draft = Draft.of(entry.mine)
  live unexcepted =
    children.filter(child => not @draft.exceptions.any(it => it.child_id.text() == child.id))

  // The child whose exception was just added, and so takes the focus.
  var newest: Text? = none

  fn add_exception(child_id: Str) {
    @draft.exceptions.add().child_id.set(child_id)
    @newest = child_id
  }

  fn save(change: calls.Edit<Answer?>, need_none: List<Text>) {
    if not await is_meant(entry.mine, form_state.typed(change), children) { return }
    _ = await Server.answers.give(book.id, @decision.seen, change, need_none)
    toasts.show("Your answer is saved.", kind: :success)
  }

  // The key has the words, so that a rewording clears ages that haven't been saved yet too.
  <form edits={edit @draft} key={asked(entry.question)} on.submit={await save(form)}>
    <AgeFields limits={edit @draft.limits} note={edit @draft.note}/>
    if entry.cleared_note is some(note) {
      <ClearedNote note={note} on.reuse={@draft.note.set(note)}/>
    }
    for i, made in @draft.exceptions {
      <ExceptionFields
        exception={edit @draft.exceptions[i]}
        children={children}
        autofocus={@newest == made.child_id.text()}
        on.remove={_ = @draft.exceptions.remove(i)}
      />
    }
    for child in @unexcepted if entry.reminders.has(child.id) {
      <Reminder child={child} on.except={add_exception(child.id)}/>
    }
    if @offer.is_withheld {
      <small>"“{@offer.label}” isn't offered while you have an exception to decide about."</small>
    }
    <footer>
      <button class="primary">"Save answer"</button>
      if not @unexcepted.is_empty() {
        <ExceptionMenu children={@unexcepted} on.except={add_exception(value)}/>
      }
      if entry.mine is not none { <TakeBackButton family_id={book.id} entry={entry}/> }
      if @offer.is_open {
        <button
          type="button"
          class="has-name same-as"
          on.click={
            await @offer.accept()
            form.reset()
          }
        >
          {@offer.label}
        </button>
      }
    </footer>
  </form>
}

// Asks the parent first if their later general ages would leave a child with earlier ones.
fn is_meant(saved: Answer?, typed: Answer?, children: [Child]) -> Bool {
  (some(was), some(changed)) = (saved, typed) else return true
  detail = who_keeps_earlier_ages(was, changed, children) else return true
  title = "Your later ages won't apply to every child"
  await dialog.confirm(title, detail: detail, accept: "Save anyway")
}

view TakeBackButton(family_id: Str, entry: Entry) {
  live decision = calls.deciding_on(asked(entry.question))

  <button
    type="button"
    class="ghost"
    on.click={
      change = calls.Edit.of(entry.mine, none)
      detail = cost_of_taking_back(entry)
      if await dialog.confirm("Take back your answer?", detail: detail, accept: "Take it back") {
        _ = await Server.answers.give(family_id, @decision.seen, change)
      }
    }
  >
    "Take back my answer"
  </button>
}

fn cost_of_taking_back(entry: Entry) -> Text {
  cost = "It will be “Ask first” until you answer again."
  if entry.mine?.exceptions.is_empty() != false { return cost }
  "{cost} Your exceptions will be cleared too, and you'll be reminded to decide about them again."
}
