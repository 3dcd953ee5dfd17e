// The family's parents and nannies, and the invitations to join them.
import avatar { Avatar }
import calls
import widgets/dialog
import ../../src/families { Book, GrownUp }
import ../../src/invitations { Role, Sent }
import ../../src/leaving
import ./layout { Field }

pub view GrownUps(book: Book, people: [GrownUp], invited: [Sent]) {
  live parent_count =
    people.count(it => it.role is :parent) + invited.count(it => it.role is :parent)

  <section id="grown-ups">
    <h2>"Grown-ups"</h2>
    <ul class="list">
      for person in people { <GrownUpRow book={book} person={person}/> }
      for invitation in invited { <InvitedRow book={book} invitation={invitation}/> }
    </ul>
    if book.is_parent {
      <InviteForm family_id={book.id} needs_parent={@parent_count < 2}/>
    }
  </section>
}

table title(role: Role) -> Str {
  :parent => "Parent"
  :nanny  => "Nanny"
}

view GrownUpRow(book: Book, person: GrownUp) {
  <li>
    <Avatar name={person.name}/>
    <div>
      <b>
        {person.name} if person.is_me { " (you)" }
      </b>
      <small>"{title(person.role)} · {person.email}"</small>
    </div>
    if book.is_parent and person.role is :nanny {
      <button
        class="ghost small"
        aria-label="Remove {person.name}"
        on.click={
          detail = "They won't be able to open this book. The questions that they added stay."
          if await dialog.confirm(
            "Remove {person.name}?",
            detail: detail,
            accept: "Remove",
            is_destructive: true,
          ) {
            await Server.leaving.remove_nanny(book.id, person.id)
          }
        }
      >
        "Remove"
      </button>
    }
  </li>
}

view InvitedRow(book: Book, invitation: Sent) {
  live decision = calls.deciding_on(invitation)

  <li>
    <Avatar name={invitation.email} class="pending"/>
    <div>
      <b>{invitation.email}</b>
      <small>"{title(invitation.role)} · invited, and hasn't joined yet"</small>
    </div>
    if book.is_parent {
      <button
        class="ghost small"
        aria-label="Withdraw the invitation to {invitation.email}"
        on.click={await Server.invitations.withdraw(book.id, @decision.seen)}
      >
        "Withdraw"
      </button>
    }
  </li>
}

view InviteForm(family_id: Str, needs_parent: Bool) {
  <form
    class="card"
    on.submit={
      await Server.invitations.send(family_id, form)
      form.reset()
    }
  >
    <h3>"Invite someone"</h3>
    <div class="fields">
      <Field label="Their email" name="to" type="email" required autocomplete="off"/>
      <div>
        <label>
          "They are"
          // A parent can't be removed, so that role is never the default.
          <select name="role" required>
            if needs_parent {
              <option value="">"Choose…"</option>
              <option value="parent">"The other parent"</option>
            }
            <option value="nanny">"A nanny"</option>
          </select>
        </label>
      </div>
    </div>
    if needs_parent {
      <p class="muted">
        "Check a parent's address carefully. Once they've joined, you can't remove them."
      </p>
    }
    <footer><button>"Send invitation"</button></footer>
  </form>
}
