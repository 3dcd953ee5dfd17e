// The rule books that a person is in or is invited to, and the form that starts another.
import calls
import icons { Icon }
import router
import ../../src/account
import ../../src/families { Book }
import ../../src/invitations { Received }
import ./family_settings { StartForm }
import ./layout { AccountLayout }

// Most people are in one family, and go straight to its book.
view FrontDoor() at "/" in AccountLayout {
  live me = await Server.account.me()
  live books = await Server.families.mine()
  live invited = await Server.invitations.received()

  task go_to_only_book {
    if @books is [book] and @invited.is_empty() { router.replace("/books/{book.id}") }
  }

  <Home me={@me} books={@books} invited={@invited}/>
}

view BooksScreen() at "/books" in AccountLayout {
  live me = await Server.account.me()
  live books = await Server.families.mine()
  live invited = await Server.invitations.received()

  <Home me={@me} books={@books} invited={@invited}/>
}

view Home(me: account.Profile, books: [Book], invited: [Received]) {
  <h1>"Hello, {me.name}"</h1>
  for invitation in invited { <InvitationCard invitation={invitation}/> }
  for book in books { <BookCard book={book}/> }
  if books.is_empty() and invited.is_empty() {
    <p class="alert">
      "Are you the nanny, or has the other parent started a book already? Ask them to invite {me.email}, and it will appear here."
    </p>
  }
  if not me.may_start_book {
    <p class="muted">"This server is by invitation, so you can't start a book on it."</p>
  } else if books.is_empty() and invited.is_empty() {
    <StartForm/>
  } else {
    <details><summary>"Start a book for another family"</summary><StartForm/></details>
  }
}

view BookCard(book: Book) {
  <a class="card book-card" href="/books/{book.id}" aria-label="Open {book.name}">
    <Icon name={icons.book_open}/>
    <div>
      <h2>{book.name}</h2>
      <p class="muted">
        if book.is_parent { "You're a parent" } else { "You're the nanny" }
      </p>
    </div>
    <Icon name={icons.chevron_right}/>
  </a>
}

view InvitationCard(invitation: Received) {
  live decision = calls.deciding_on(invitation)

  <div class="card stack invitation">
    <p>
      "{invitation.sender} has invited you to join {invitation.family_name} as a {invitation.role.name}."
    </p>
    <div class="row">
      <button
        class="primary has-name"
        on.click={
          await Server.invitations.accept(@decision.seen)
          router.push("/books/{invitation.family_id}")
        }
      >
        "Join {invitation.family_name}"
      </button>
      <button
        class="ghost"
        aria-label="Decline {invitation.family_name}"
        on.click={await Server.invitations.decline(@decision.seen)}
      >
        "Decline"
      </button>
    </div>
  </div>
}
