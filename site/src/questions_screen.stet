// Every question in the book.
import fields
import icons { Icon }
import extra/data_table { DataTable }
import ../../src/questions { Question }
import ./book_layout { BookLayout, Heading }
import ./question_forms { NewQuestionDialog }
import ../../src/entries

view QuestionsScreen(family_id: Text) at "/books/{family_id}/questions" in BookLayout {
  live entries = await Server.entries.list(family_id)
  live questions = @entries.map(it => it.question)
  live put_away = @questions.filter(it => it.is_put_away)
  var is_adding = false

  <Heading title="Questions" about="The ages that apply to every child in the family.">
    <button class="primary" on.click={@is_adding = true}>
      <Icon name={icons.plus}/>"Add a question"
    </button>
  </Heading>
  <QuestionTable family_id={family_id} questions={@questions.filter(it => not it.is_put_away)}/>
  if not @put_away.is_empty() {
    <details id="put-away">
      <summary>"Put away ({@put_away.size})"</summary>
      <ul class="list">
        for question in @put_away {
          <li>
            <a href="/books/{family_id}/questions/{question.id}">{question.details.wording}</a>
          </li>
        }
      </ul>
    </details>
  }
  if @is_adding {
    <NewQuestionDialog family_id={family_id} on.close={@is_adding = false}/>
  }
}

data Row { id: Text, wording: Text, topic: Text }
Row is fields.Fields

fn Row.new(question: Question) -> Row {
  Row { id: question.id, wording: question.details.wording, topic: question.details.topic.label }
}

view QuestionTable(family_id: Str, questions: [Question]) {
  live columns = [
    data_table.column("wording", "May a child…", cell_class: "wrap"),
    data_table.column("topic", "Topic", filter: true),
  ]
  live rows = questions.map(it => Row(it))
  live table = data_table.table(@rows, row => row.id, @columns, default_sort: "wording")

  <DataTable table={@table} label="Questions" empty="There are no questions yet.">
    view cell(row, field) {
      match field {
        "wording" => <a class="row-link" href="/books/{family_id}/questions/{row.id}">
          {row.wording}
        </a>
        else => "{@table.cell_text(row, field)}"
      }
    }
  </DataTable>
}
