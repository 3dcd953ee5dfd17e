// The way out of a family: leaving it, or for its only parent, deleting its book.
import router
import widgets/dialog
import ../../src/families { Book }
import ../../src/leaving

pub view LeaveButton(book: Book) {
  if book.is_parent and not book.has_both_parents {
    <button
      class="ghost danger"
      on.click={
        detail = "Its children, questions and answers will be gone for good."
        if await dialog.confirm(
          "Delete this book?",
          detail: detail,
          accept: "Delete",
          is_destructive: true,
        ) {
          await Server.leaving.delete_book(book.id)
          router.push("/books")
        }
      }
    >
      "Delete this book"
    </button>
  } else {
    <button
      class="ghost danger"
      on.click={
        if await dialog.confirm(
          "Leave {book.name}?",
          detail: cost_of_leaving(book),
          accept: "Leave",
          is_destructive: true,
        ) {
          await Server.leaving.leave(book.id)
          router.push("/books")
        }
      }
    >
      "Leave this family"
    </button>
  }
}

fn cost_of_leaving(book: Book) -> Str {
  if book.is_parent {
    "Your answers will be deleted, with your exceptions and reminders, and everything will be “Ask first”."
  } else {
    "You'll need a new invitation to come back."
  }
}
