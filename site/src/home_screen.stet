// The rule books that a person is in, and the form that starts another.
import locale
import ../../src/families
import ./layout { AccountLayout, Field }

view HomeScreen() at "/" in AccountLayout {
  live books = await Server.families.mine()

  <h1>"Your rule books"</h1>
  <ul class="list">
    for book in @books {
      <li>
        <div>
          {book.name}
          <small>
            if book.is_parent { "You're a parent" } else { "You're the nanny" }
          </small>
        </div>
      </li>
    }
  </ul>
  <StartForm/>
}

view StartForm() {
  live zones = Server.families.zones()

  <form class="card" on.submit={_ = await Server.families.start(form)}>
    <h2>"Are you a parent? Start a rule book"</h2>
    <Field label="Family name" name="name" placeholder="The Okafors" required autocomplete="off"/>
    if @zones is some(names) {
      <label>
        "Time zone"
        <select name="zone" value={locale.zone_name() else ""} required>
          <option value="">"Choose…"</option>
          for name in names { <option value={name}>{name.replace("_", " ")}</option> }
        </select>
      </label>
    }
    <button class="primary">"Start the book"</button>
  </form>
}
