// One question.
import calls
import icons { Icon }
import ../../src/questions { Question }
import ./book_layout { BookLayout, Heading }
import ./question_forms { QuestionEditor }
import ../../src/entries

view QuestionScreen(
  family_id: Text,
  id: Text,
) at "/books/{family_id}/questions/{id}" in BookLayout {
  live entry = await Server.entries.one(family_id, id)
  live question = @entry.question

  <Heading title={@question.details.wording} about={@question.details.topic.label}>
    <QuestionButtons family_id={family_id} question={@question}/>
  </Heading>
  if @question.is_put_away {
    <p class="alert warning">
      "This question has been put away, so it no longer applies. Ask a parent first."
    </p>
  }
}

view QuestionButtons(family_id: Str, question: Question) {
  live decision = calls.deciding_on(question)
  var is_editing = false

  <div class="row">
    if question.is_put_away {
      <button on.click={await Server.questions.set_put_away(family_id, @decision.seen, false)}>
        <Icon name={icons.archive_restore}/>"Bring back"
      </button>
    } else {
      <button class="ghost" on.click={@is_editing = true}><Icon name={icons.pencil}/>"Edit"</button>
      <button
        class="ghost"
        on.click={await Server.questions.set_put_away(family_id, @decision.seen, true)}
      >
        <Icon name={icons.archive}/>"Put away"
      </button>
    }
  </div>
  if @is_editing {
    <QuestionEditor family_id={family_id} question={question} on.close={@is_editing = false}/>
  }
}
