// The form in which a parent gives their answer, or changes it.
import calls
import editing { Draft }
import form_state
import locale
import widgets/dialog
import widgets/menus
import widgets/toasts
import ../../share/ages
import ../../share/exceptions { Answer, NoteText }
import ../../share/rulings { Limit, Limits }
import ../../src/answers { Asked, Copied, Offer }
import ../../src/children { Child }
import ../../src/entries { Entry }
import ../../src/families { Book }
import ../../src/questions { Question }
import ./layout { Field }
import ./wording

pub fn asked(question: Question) -> Asked {
  Asked { id: question.id, wording: question.details.wording }
}

// `everyone` has the book's children, and `children` are any buttons to put beside Save.
pub view AnswerForm(book: Book, entry: Entry, everyone: [Child], children: view()) {
  live decision = calls.deciding_on(asked(entry.question))
  live offer =
    calls.deciding_on(Offer { asked: asked(entry.question), parent_id: book.other_parent_id })

  live only_other_has_answered = entry.mine is none and entry.waiting_for.size == 1
  var draft = Draft.of(entry.mine)
  live unexcepted =
    everyone.filter(child => not @draft.exceptions.any(it => it.child_id.text() == child.id))

  // The child whose exception was just added, and so takes the focus.
  var newest: Text? = none

  fn add_exception(child_id: Str) {
    @draft.exceptions.add().child_id.set(child_id)
    @newest = child_id
  }

  fn save(change: calls.Edit<Answer?>, need_none: List<Text>) {
    if entry.mine is some(was)
        and form_state.typed(change) is some(changed)
        and who_keeps_earlier_ages(was, changed, everyone) is some(detail) {
      title = "Your later ages won't apply to every child"
      if not await dialog.confirm(title, detail: detail, accept: "Save anyway") { return }
    }

    _ = await Server.answers.give(book.id, @decision.seen, change, need_none)
    toasts.show("Your answer is saved.", kind: :success)
  }

  // The key has the words, so that a rewording clears ages that haven't been saved yet too.
  <form edits={edit @draft} key={asked(entry.question)} on.submit={await save(form)}>
    <AgeFields limits={edit @draft.limits} note={edit @draft.note}/>
    if entry.cleared_note is some(note) {
      <div class="cleared-note row">
        <p>
          "Before the question was reworded, your note was " <span class="note">"“{note}”"</span>
        </p>
        <button type="button" class="small" on.click={@draft.note.set(note)}>
          "Use this note again"
        </button>
      </div>
    }
    for i, made in @draft.exceptions {
      name = everyone.first_where(it => it.id == made.child_id.text())?.details.name
        else "a child who was removed"
      <fieldset class="exception">
        <legend>"Exception for {name}"</legend>
        <AgeFields
          limits={edit @draft.exceptions[i].limits}
          note={edit @draft.exceptions[i].note}
          whose=" for {name}"
          autofocus={@newest == made.child_id.text()}
        />
        <button
          type="button"
          class="ghost small"
          aria-label="Remove exception for {name}"
          on.click={_ = @draft.exceptions.remove(i)}
        >
          "Remove exception"
        </button>
      </fieldset>
    }
    for child in @unexcepted if entry.reminders.has(child.id) {
      <Reminder child={child} on.except={add_exception(child.id)}/>
    }
    if @only_other_has_answered and not entry.reminders.is_empty() {
      <small>
        "“Same as {book.other_parent}” isn't offered while you have an exception to decide about."
      </small>
    }
    <footer>
      <button class="primary">"Save answer"</button>
      if not @unexcepted.is_empty() {
        <menus.Menu class="ghost">
          view label() { "Add an exception" }
          for child in @unexcepted {
            <menus.MenuItem class="has-name" on.click={add_exception(child.id)}>
              "For {child.details.name}"
            </menus.MenuItem>
          }
        </menus.Menu>
      }
      children()
      if @only_other_has_answered and entry.reminders.is_empty() {
        <button
          type="button"
          class="has-name same-as"
          on.click={
            copied = await Server.answers.same_as(book.id, @offer.seen)
            form.reset()
            toasts.show(what_was_saved(entry.question, copied), kind: :success, duration: 10s)
          }
        >
          "Same as {book.other_parent}"
        </button>
      }
    </footer>
  </form>
}

// What a parent has to be told before `changed` replaces their answer, if anything.
pub fn who_keeps_earlier_ages(was: Answer, changed: Answer, everyone: [Child]) -> Text? {
  sentences = everyone.filter(child => was.would_leave_behind(changed, child.id)).map(child => {
    kept = wording.limits(changed.limits_for(child.id)).lower_ascii()
    "{child.details.name} keeps your exception: {kept}."
  })

  if sentences.is_empty() { none } else { sentences.join(" ") }
}

// On To answer the question has gone from the screen by now, so this names it.
fn what_was_saved(question: Question, copied: Copied) -> Text {
  general = wording.limits(copied.limits).lower_ascii()
  saved = "Your answer to “{question.details.wording}” is saved: {general}."
  if copied.excepted.is_empty() { return saved }
  what = if copied.excepted.size == 1 { "an exception" } else { "exceptions" }
  "{saved} It has {what} for {locale.list(copied.excepted)}."
}

// The box isn't in the draft, and isn't stored, so a tick can't outlast the reminder that it was
// for.
view Reminder(child: Child, on.except) {
  live name = child.details.name

  <fieldset class="exception reminder">
    <legend>"You had an exception for {@name}"</legend>
    <p>"It was cleared with your last answer, so decide again."</p>
    <div class="row">
      <button type="button" class="has-name" on.click={on.except()}>
        "Make an exception for {@name}"
      </button>
      <label>
        <input type="checkbox" name="need_none" value={child.id} data-never-store=""/>
        "{@name} needs no exception"
      </label>
    </div>
  </fieldset>
}

// `whose` ends each label for a screen reader, which would otherwise hear several alike.
view AgeFields(
  edit limits: Draft<Limits>,
  edit note: Draft<NoteText>,
  whose: Str = "",
  autofocus: Bool = false,
) {
  <div class="fields">
    <LimitField
      label="With an adult"
      aria-label="With an adult{whose}"
      limit={edit @limits.with_adult}
      autofocus={autofocus}
    />
    <LimitField label="Alone" aria-label="Alone{whose}" limit={edit @limits.alone}/>
    <div class="wide">
      <Field
        label="Note for the nanny"
        aria-label="Note for the nanny{whose}"
        value={edit @note}
        placeholder="Optional"
        autocomplete="off"
      />
    </div>
  </div>
}

view LimitField(label: Str, edit limit: Draft<Limit>, ...select) {
  live choices = ages.all().map(age => Limit.from(age)) + [Limit.not_ever]

  <div>
    <label>
      {label}
      <select value={edit @limit} required ...>
        <option value="">"Choose…"</option>
        for choice in @choices key choice {
          <option value="{choice}">{wording.limit(choice)}</option>
        }
      </select>
    </label>
  </div>
}

pub view TakeBackButton(family_id: Str, entry: Entry) {
  live decision = calls.deciding_on(asked(entry.question))

  <button
    type="button"
    class="ghost"
    on.click={
      change = calls.Edit.of(entry.mine, none)
      detail = cost_of_taking_back(entry)
      if await dialog.confirm("Take back your answer?", detail: detail, accept: "Take it back") {
        _ = await Server.answers.give(family_id, @decision.seen, change)
      }
    }
  >
    "Take back my answer"
  </button>
}

fn cost_of_taking_back(entry: Entry) -> Text {
  cost = "It will be “Ask first” until you answer again."
  if entry.mine?.exceptions.is_empty() != false { return cost }
  "{cost} Your exceptions will be cleared too, and you'll be reminded to decide about them again."
}
