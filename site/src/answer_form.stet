// The form in which a parent gives their answer, or changes it.
import calls
import editing { Draft }
import widgets/dialog
import widgets/toasts
import ../../share/ages
import ../../share/rulings { Limit }
import ../../src/answers { Asked }
import ../../src/entries { Entry }
import ../../src/questions { Question }
import ./layout { Field }
import ./wording

pub fn asked(question: Question) -> Asked {
  Asked { id: question.id, wording: question.details.wording }
}

// `children` are any buttons to put beside Save.
pub view AnswerForm(family_id: Str, entry: Entry, children: view()) {
  live decision = calls.deciding_on(asked(entry.question))
  var draft = Draft.of(entry.mine)

  // The key has the words, so that a rewording clears ages that haven't been saved yet too.
  <form
    edits={edit @draft}
    key={asked(entry.question)}
    on.submit={
      await Server.answers.give(family_id, @decision.seen, form)
      toasts.show("Your answer is saved.", kind: :success)
    }
  >
    <div class="fields">
      <LimitField label="With an adult" limit={edit @draft.limits.with_adult}/>
      <LimitField label="Alone" limit={edit @draft.limits.alone}/>
      <div class="wide">
        <Field
          label="Note for the nanny"
          value={edit @draft.note}
          placeholder="Optional"
          autocomplete="off"
        />
      </div>
    </div>
    <footer><button class="primary">"Save answer"</button> children()</footer>
  </form>
}

view LimitField(label: Str, edit limit: Draft<Limit>) {
  live choices = ages.all().map(age => Limit.from(age)) + [Limit.not_ever]

  <div>
    <label>
      {label}
      <select value={edit @limit} required>
        <option value="">"Choose…"</option>
        for choice in @choices key choice {
          <option value="{choice}">{wording.limit(choice)}</option>
        }
      </select>
    </label>
  </div>
}

pub view TakeBackButton(family_id: Str, entry: Entry) {
  live decision = calls.deciding_on(asked(entry.question))

  <button
    type="button"
    class="ghost"
    on.click={
      change = calls.Edit.of(entry.mine, none)
      detail = "It will be “Ask first” until you answer again."
      if await dialog.confirm("Take back your answer?", detail: detail, accept: "Take it back") {
        _ = await Server.answers.give(family_id, @decision.seen, change)
      }
    }
  >
    "Take back my answer"
  </button>
}
