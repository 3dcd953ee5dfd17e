// The family's children, and the forms that add and edit one.
import avatar { Avatar }
import calls
import editing { Draft }
import locale
import widgets/dialog
import ../../share/ages
import ../../src/children { Child, Details }
import ../../src/families { Book }
import ./layout { Field }

pub view ChildList(book: Book, children: [Child]) {
  <section id="children">
    <h2>"Children"</h2>
    if children.is_empty() {
      <p class="empty">
        if book.is_parent {
          "Add each child and their birthday."
        } else {
          "A parent hasn't added the children yet."
        }
      </p>
    }
    <ul class="list">
      for child in children { <ChildRow book={book} child={child}/> }
    </ul>
    if book.is_parent { <NewChildForm family_id={book.id}/> }
  </section>
}

view ChildRow(book: Book, child: Child) {
  live name = child.details.name
  live born = child.details.born
  live decision = calls.deciding_on(child)
  var is_editing = false

  <li>
    <Avatar name={@name}/>
    <div>
      <b>{@name}</b>
      <small>"{ages.exact(ages.months_old(@born, book.today))} · born {locale.date(@born)}"</small>
    </div>
    if book.is_parent {
      <button class="ghost small" aria-label="Edit {@name}" on.click={@is_editing = true}>
        "Edit"
      </button>
      <button
        class="ghost small"
        aria-label="Remove {@name}"
        on.click={
          detail = "The questions and your answers stay as they are."
          if await dialog.confirm(
            "Remove {@name}?",
            detail: detail,
            accept: "Remove",
            is_destructive: true,
          ) {
            await Server.children.remove(book.id, @decision.seen)
          }
        }
      >
        "Remove"
      </button>
    }
    if @is_editing {
      <ChildEditor family_id={book.id} child={child} on.close={@is_editing = false}/>
    }
  </li>
}

view NewChildForm(family_id: Str) {
  <form
    class="card"
    on.submit={
      await Server.children.add(family_id, form)
      form.reset()
    }
  >
    <h3>"Add a child"</h3>
    <div class="fields">
      <Field label="Child's name" name="name" required autocomplete="off"/>
      <Field label="Child's birthday" name="born" type="date" required/>
    </div>
    <footer><button>"Add child"</button></footer>
  </form>
}

view ChildEditor(family_id: Str, child: Child, on.close) {
  var draft = Draft.of(child.details)

  <dialog.Dialog aria-label="Edit a child" on.close={on.close()}>
    <form
      edits={edit @draft}
      key={child.id}
      on.submit={
        await Server.children.update(family_id, child.id, form)
        on.close()
      }
    >
      <h2>"Edit {child.details.name}"</h2>
      <Field label="Name" value={edit @draft.name} required autocomplete="off"/>
      <Field label="Birthday" type="date" value={edit @draft.born} required/>
      <footer>
        <button class="primary">"Save"</button>
        <button type="button" on.click={on.close()}>"Cancel"</button>
      </footer>
    </form>
  </dialog.Dialog>
}
