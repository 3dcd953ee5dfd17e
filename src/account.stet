// Joining, signing in, and a user's own account.
import calls
import email { Email }
import settings { Given }
import server/backend { Password, Session, User }
import ./access
import ./account_mail
import ./starters { Starters }
import ./state { database, Person, State }

pub type Name = state.Name

pub data Profile { name: Text, email: Text, may_start_book: Bool }

pub fn person(db: State, user_id: Str) -> Person {
  db.people.get(user_id) else panic("joining saves a person")
}

export query me(user: User, db: State) -> Profile {
  saved = person(db, user.id)
  may_start_book = access.may_start_book(db, Given<Starters>.get(), user)
  Profile { name: saved.name, email: saved.email, may_start_book }
}

// The page calls this twice: the first call mails a code, and the second brings it. Without that, a
// stranger could take someone's address, and accept an invitation that was sent to it. The function
// that's passed last runs in the transaction that adds the user.
export mutation join(
  edit session: Session,
  name: Name,
  email: Text,
  password: Password,
  code: Text?,
) by anyone {
  safe to repeat

  check_can_be_invited(email)
  account_mail.check_can_send()
  backend.sign_up_with_code(edit session, email, password, code, database, (draft, user) => {
    address = user.name.lower_ascii()
    access.check_may_join(draft.state, Given<Starters>.get(), address)
    draft.state.people.insert(user.id, Person { name, email: address })
  })
}

// An invitation takes an Email, which is stricter than what an account's name may be.
fn check_can_be_invited(address: Str) {
  if Email.read(address) is none {
    fail calls.invalid(
      "No family could invite that address. Use one such as name@example.com, with no accents.",
      field: "email",
    )
  }
}

export mutation sign_in(edit session: Session, email: Text, password: Password) by anyone {
  safe to repeat

  backend.sign_in(edit session, email, password, database)
}

export mutation change_password(
  edit session: Session,
  user: User,
  old_password: Password,
  new_password: Password,
) {
  backend.change_password(edit session, user, old_password, new_password, database, (_, _) => {})
}
