// Who changed what in a book. One parent can remove a child or reword a question by themselves,
// so the other has to be able to see that they did. It never says what age anyone gave.
import server/backend { Tx, User }
import server/private_rows { Private }
import ./access
import ./account
import ./state { State }

// `deed` follows the person's name, as in "added Mia".
pub fn record(edit db: State, edit tx: Tx, family_id: Str, deed: Str) {
  event = state.Event { at: tx.now, by_id: tx.user_id, deed }
  db.history.insert((family_id, tx.new_id()), Private(family_id, event))
}

pub data Event { at: Moment, by: Text, deed: Text }

// `older` is what to pass as `before` for the following page, if there is one.
pub data Page { events: List<Event>, older: Text? }

const page_size = 50

// Gives the newest first.
export query page(user: User, db: State, family_id: Text, before: Text?) -> Page {
  claim if succeeds { db.has_parent(family_id, user.id) }

  viewer = access.parent(db, user, family_id, :read_history)
  found = access.history(db, viewer, before else "", page_size)
  events = found.items.map(saved => Event {
    at: saved.at,
    by: account.person(db, saved.by_id).name,
    deed: saved.deed,
  })

  Page { events, older: found.next }
}
