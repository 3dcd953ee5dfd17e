// The dialogs that add a question and edit one.
import editing { Draft }
import widgets/dialog
import widgets/toasts
import ../../share/topics { Topic }
import ../../src/questions { Details, Question }
import ./layout { Field }

pub view NewQuestionDialog(family_id: Str, suggestion: Str = "", on.close) {
  // allow(unchecked-edit): The suggestion is only what the person has just searched for.
  <dialog.Dialog aria-label="Add a question" on.close={on.close()}>
    <form
      on.submit={
        _ = await Server.questions.add(family_id, form)
        toasts.show("Added. It's “Ask first” until both parents have answered.", kind: :success)
        on.close()
      }
    >
      <h2>"Add a question"</h2>
      <Field
        label="May a child…"
        name="wording"
        value={suggestion}
        placeholder="Ride a scooter to the park"
        required
        autofocus
        autocomplete="off"
      />
      <label>"Topic" <select name="topic" value="other"><TopicOptions/></select></label>
      <footer>
        <button class="primary">"Add question"</button>
        <button type="button" on.click={on.close()}>"Cancel"</button>
      </footer>
    </form>
  </dialog.Dialog>
}

pub view QuestionEditor(family_id: Str, question: Question, on.close) {
  var draft = Draft.of(question.details)

  <dialog.Dialog aria-label="Edit the question" on.close={on.close()}>
    <form
      edits={edit @draft}
      key={question.id}
      on.submit={
        await Server.questions.update(family_id, question.id, form)
        on.close()
      }
    >
      <h2>"Edit the question"</h2>
      <Field
        label="May a child…"
        value={edit @draft.wording}
        required
        autofocus
        autocomplete="off"
      />
      <label>"Topic" <select value={edit @draft.topic}><TopicOptions/></select></label>
      <p class="alert warning">
        "Changing the words clears both parents' answers, so it will be “Ask first” until they've answered again. Any exceptions are cleared too, and whoever made one is reminded of it."
      </p>
      <footer>
        <button class="primary">"Save"</button>
        <button type="button" on.click={on.close()}>"Cancel"</button>
      </footer>
    </form>
  </dialog.Dialog>
}

pub view TopicOptions() {
  for topic in Topic.all { <option value={topic.name}>{topic.label}</option> }
}
