// Every question in the book.
import fields
import icons { Icon }
import extra/data_table { DataTable }
import ../../share/ages
import ../../share/rulings { Limit }
import ../../src/entries { Entry }
import ./book_layout { BookLayout, Heading }
import ./ideas { Ideas }
import ./question_forms { NewQuestionDialog }
import ./wording

view QuestionsScreen(family_id: Text) at "/books/{family_id}/questions" in BookLayout {
  live entries = await Server.entries.list(family_id)
  live put_away = @entries.map(it => it.question).filter(it => it.is_put_away)
  var is_adding = false

  <Heading title="Questions" about="The ages that apply, unless they're different for a child.">
    <button class="primary" on.click={@is_adding = true}>
      <Icon name={icons.plus}/>"Add a question"
    </button>
  </Heading>
  <QuestionTable
    family_id={family_id}
    entries={@entries.filter(it => not it.question.is_put_away)}
  />
  <Ideas family_id={family_id} entries={@entries}/>
  if not @put_away.is_empty() {
    <details id="put-away">
      <summary>"Put away ({@put_away.size})"</summary>
      <ul class="list">
        for question in @put_away {
          <li>
            <a href="/books/{family_id}/questions/{question.id}">{question.details.wording}</a>
          </li>
        }
      </ul>
    </details>
  }
  if @is_adding {
    <NewQuestionDialog family_id={family_id} on.close={@is_adding = false}/>
  }
}

// The two numbers are months, which the columns sort by. `different_for` has children's names.
data Row {
  id: Text,
  wording: Text,
  topic: Text,
  with_adult: Int?,
  alone: Int?,
  with_adult_text: Text,
  alone_text: Text,
  different_for: List<Text>,
}

Row is fields.Fields

fn Row.new(entry: Entry) -> Row {
  (with_adult, alone) = (entry.rule?.with_adult, entry.rule?.alone)
  Row {
    id: entry.question.id,
    wording: entry.question.details.wording,
    topic: entry.question.details.topic.label,
    with_adult: with_adult.map(it => sort_key(it)),
    alone: alone.map(it => sort_key(it)),
    with_adult_text: with_adult.map(it => wording.limit(it)) else "Ask first",
    alone_text: alone.map(it => wording.limit(it)) else "Ask first",
    different_for: entry.by_child
      .filter(it => it.rule != entry.rule)
      .map(it => it.child.details.name),
  }
}

fn sort_key(limit: Limit) -> Int {
  if limit is :from(age) { age } else { ages.oldest_age + 1 }
}

view QuestionTable(family_id: Str, entries: [Entry]) {
  live columns = [
    data_table.column("wording", "May a child…", cell_class: "wrap"),
    data_table.column("topic", "Topic", filter: true, cell_class: "wide-only"),
    data_table.column("with_adult", "With an adult", searchable: false),
    data_table.column("alone", "Alone", searchable: false),
  ]
  live rows = entries.map(it => Row(it))
  live table = data_table.table(@rows, row => row.id, @columns, default_sort: "wording")

  <DataTable table={@table} label="Questions" empty="There are no questions yet.">
    view cell(row, field) {
      match field {
        "wording" => {
          <a class="row-link" href="/books/{family_id}/questions/{row.id}">{row.wording}</a>
          for name in row.different_for key name {
            <span class="badge has-name just-for">"Different for {name}"</span>
          }
        }
        "with_adult" => <span class.unanswered={row.with_adult is none}>{row.with_adult_text}</span>
        "alone" => <span class.unanswered={row.alone is none}>{row.alone_text}</span>
        else => "{@table.cell_text(row, field)}"
      }
    }
  </DataTable>
}
