// One child's answers, grouped by verdict, with a search.
import icons { Icon }
import text_search
import ../../share/rulings { Verdict }
import ../../share/spelling
import ../../share/topics { Topic }
import ../../src/entries { Note }
import ../../src/today { Line }
import ./question_forms { NewQuestionDialog, TopicOptions }
import ./verdicts { JustFor, VerdictIcon }
import ./wording

pub view TodayLines(family_id: Str, child_name: Str, lines: [Line]) {
  var search = ""
  var topic: Topic? = none
  var is_adding = false
  live search_key = spelling.key(@search)
  live found = lines.filter(line => matches(line, @search_key, @topic))

  // A search or a topic is never hidden while it applies, or the list would pass for the whole
  // book.
  <div class="toolbar" class.no-print={@search.is_blank() and @topic is none}>
    <input type="search" aria-label="Search" placeholder="Search the book" value={edit @search}/>
    <select aria-label="Show topic" class.wide-only={@topic is none} value={edit @topic}>
      <option value="">"All topics"</option>
      <TopicOptions/>
    </select>
    <button class="primary no-print" aria-label="Add a question" on.click={@is_adding = true}>
      <Icon name={icons.plus}/><span class="wide-only">"Add a question"</span>
    </button>
  </div>
  if lines.is_empty() {
    <p class="empty">
      "There are no questions yet."
      <a href="/books/{family_id}/questions">"Begin with some ideas"</a>
    </p>
  } else if @found.is_empty() {
    <div class="empty">
      "Nothing here matches. If it isn't in the book, ask first."
      <button on.click={@is_adding = true}>"Add it as a question"</button>
    </div>
  }
  <div class="verdict-groups" class.has-long-row={@found.any(it => is_long(it))}>
    for verdict in Verdict.all {
      <VerdictGroup
        family_id={family_id}
        child_name={child_name}
        verdict={verdict}
        lines={@found.filter(it => it.verdict == verdict)}
      />
    }
  </div>
  if @is_adding {
    <NewQuestionDialog family_id={family_id} suggestion={@search} on.close={@is_adding = false}/>
  }
}

// This goes by keys, so it finds any question that the book would refuse to add again. The words as
// they're written count too, since they may end with a mark that's in the middle of the search.
fn matches(line: Line, search_key: Str, topic: Topic?) -> Bool {
  details = line.entry.question.details
  if topic is not none and topic != details.topic { return false }
  if search_key.is_empty() { return true }
  spellings = "{details.wording} {spelling.key(details.wording)}"
  search_key.words().list().all(word => text_search.contains(spellings, word))
}

// Such a row could be too tall for one of a printed sheet's two columns.
fn is_long(line: Line) -> Bool {
  notes = line.notes.sum(it => it.text.char_count() + it.parent.char_count())
  line.entry.question.details.wording.char_count() + notes > 300
}

view VerdictGroup(family_id: Str, child_name: Str, verdict: Verdict, lines: [Line]) {
  live sorted = lines.sorted_by(line => text_search.fold(line.entry.question.details.wording))

  if not lines.is_empty() {
    <section class="verdict-group is-{verdict.name}">
      <h2>
        <VerdictIcon verdict={verdict}/>
        {verdicts.label(verdict)}
        <span class="count">{lines.size}</span>
      </h2>
      <ul>
        for line in @sorted key line.entry.question.id {
          <LineRow family_id={family_id} child_name={child_name} line={line}/>
        }
      </ul>
    </section>
  }
}

view LineRow(family_id: Str, child_name: Str, line: Line) {
  live question = line.entry.question

  <li>
    <a href="/books/{family_id}/questions/{@question.id}">{@question.details.wording}</a>
    <b class="printed-verdict">{verdicts.label(line.verdict)}</b>
    if line.is_just_for_child { <JustFor name={child_name}/> }
    if line.verdict is :ask_first {
      <small>{wording.waiting_for(line.entry.waiting_for)}</small>
    } else if line.next is some(next) {
      <small>{wording.opening(next)}</small>
    } else if line.verdict is :with_adult {
      <small>"Never alone"</small>
    }
    <Notes notes={line.notes}/>
  </li>
}

// `about` names the child whom they're for, on a screen that has several.
pub view Notes(notes: [Note], about: Str? = none) {
  for i, note in notes key i {
    <p class="note">
      if about is some(name) { <b>"For {name}: "</b> }
      "“{note.text}” "
      <span class="muted">"– {note.parent}"</span>
    </p>
  }
}
