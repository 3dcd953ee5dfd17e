// The family's children, and the forms that add and edit one.
import avatar { Avatar }
import calls
import editing { Draft }
import widgets/dialog
import ../../src/children { Child, Details }
import ../../src/families { Book }
import ../../src/proposals { Proposal }
import ./layout { Field }
import ./proposal_card { ProposalCard }
import ./wording

pub view ChildList(book: Book, children: [Child], proposals: [Proposal]) {
  <section id="children">
    <h2>"Children"</h2>
    if children.is_empty() {
      <p class="empty">
        if book.is_parent {
          "Add each child and their birthday."
        } else {
          "A parent hasn't added the children yet."
        }
      </p>
    }
    <ul class="list">
      for child in children { <ChildRow book={book} child={child}/> }
    </ul>
    for proposal in proposals { <ProposalCard book={book} proposal={proposal}/> }
    if book.is_parent { <NewChildForm book={book}/> }
  </section>
}

view ChildRow(book: Book, child: Child) {
  live name = child.details.name
  live decision = calls.deciding_on(child)
  var is_editing = false

  <li>
    <Avatar name={@name}/>
    <div>
      <b>{@name}</b>
      <small>{wording.age_and_birthday(child.details.born, book.today)}</small>
    </div>
    if book.is_parent {
      <button class="ghost small" aria-label="Edit {@name}" on.click={@is_editing = true}>
        "Edit"
      </button>
      <button
        class="ghost small"
        aria-label="Remove {@name}"
        on.click={
          detail = cost_of_removing(book)
          if await dialog.confirm(
            "Remove {@name}?",
            detail: detail,
            accept: "Remove",
            is_destructive: true,
          ) {
            await Server.children.remove(book.id, @decision.seen)
          }
        }
      >
        "Remove"
      </button>
    }
    if @is_editing {
      <ChildEditor book={book} child={child} on.close={@is_editing = false}/>
    }
  </li>
}

// This is the same whether or not there are any, since the other parent's may be hidden.
fn cost_of_removing(book: Book) -> Text {
  cost = "Any exceptions and reminders for them will be deleted, whoever made them, even on questions that are put away. The questions and the general ages stay as they are."
  if book.has_both_parents { "{cost} Adding them again takes both parents." } else { cost }
}

view NewChildForm(book: Book) {
  <form
    class="card"
    on.submit={
      await Server.children.add(book.id, form)
      form.reset()
    }
  >
    <h3>"Add a child"</h3>
    <div class="fields">
      <Field label="Child's name" name="name" required autocomplete="off"/>
      <Field label="Child's birthday" name="born" type="date" required/>
    </div>
    if book.has_both_parents {
      <p class="muted">"They'll be in the book once {book.other_parent} agrees."</p>
    }
    <footer><button>"Add child"</button></footer>
  </form>
}

view ChildEditor(book: Book, child: Child, on.close) {
  var draft = Draft.of(child.details)

  <dialog.Dialog aria-label="Edit a child" on.close={on.close()}>
    <form
      edits={edit @draft}
      key={child.id}
      on.submit={
        await Server.children.update(book.id, child.id, form)
        on.close()
      }
    >
      <h2>"Edit {child.details.name}"</h2>
      <Field label="Name" value={edit @draft.name} required autocomplete="off"/>
      <Field label="Birthday" type="date" value={edit @draft.born} required/>
      if book.has_both_parents {
        <p class="muted">
          "{book.other_parent} has to agree to a new name or an earlier birthday."
        </p>
      }
      <footer>
        <button class="primary">"Save"</button>
        <button type="button" on.click={on.close()}>"Cancel"</button>
      </footer>
    </form>
  </dialog.Dialog>
}
