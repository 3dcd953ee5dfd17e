// Starting a family's rule book, finding the ones that a person is in, and their settings.
import calls { Edit }
import settings { Given }
import time { Date }
import tzdata
import server/backend { Now, Tx, User }
import ../share/edition
import ../share/seats { BySeat }
import ./access
import ./account
import ./entries
import ./history
import ./starters { Starters }
import ./state { Family, State }

pub type Name = state.Name

// `other_parent` is a name, and is empty for a nanny. Their id is empty if there's nobody.
pub data Book {
  key id: Text,
  name: Name,
  zone: Text,
  is_parent: Bool,
  has_both_parents: Bool,
  other_parent: Text,
  other_parent_id: Text,
  today: Date,
}

fn Book.new(db: State, viewer: access.Viewer, now: Moment) -> Book {
  Book {
    id: viewer.family_id,
    name: viewer.family.name,
    zone: viewer.family.zone,
    is_parent: viewer.seat is not none,
    has_both_parents: viewer.family.parents.has_both(),
    other_parent: if viewer.seat is some(seat) {
      entries.parent_name(db, viewer, seat.other())
    } else {
      ""
    },
    other_parent_id: if viewer.seat is some(seat) {
      viewer.family.parents.at(seat.other()) else ""
    } else {
      ""
    },
    today: viewer.family.today(now),
  }
}

export query mine(user: User, now: Now, db: State) -> List<Book> {
  access.viewers(db, user).map(viewer => Book(db, viewer, now))
}

// Every release's page has awaited this around each screen of a book, and shows a refusal in that
// screen's place. So keep its name and the names in its reply: Stet's own refusal of an old page
// leaves the old answers showing, under a notice that can be dismissed. Early pages send no
// edition.
export query open(
  user: User,
  now: Now,
  db: State,
  family_id: Text,
  page_edition: Text = "",
) -> Book {
  viewer = access.viewer(db, user, family_id)
  if page_edition != edition.current {
    fail calls.forbidden("This page is out of date. Please reload it.")
      .with_code(edition.mismatch_code)
  }

  Book(db, viewer, now)
}

pub data GrownUp { key id: Text, name: Text, email: Text, role: state.Role, is_me: Bool }

export query grown_ups(user: User, db: State, family_id: Text) -> List<GrownUp> {
  viewer = access.viewer(db, user, family_id)
  viewer.family.members().map(id => {
    person = account.person(db, id)
    role: state.Role = if viewer.family.has_parent(id) { :parent } else { :nanny }
    GrownUp { id, name: person.name, email: person.email, role, is_me: id == user.id }
  })
}

// Returns the new family's id.
export mutation start(user: User, edit db: State, edit tx: Tx, name: Name, zone: Text) -> Text {
  claim if succeeds { access.may_start_book(user: user) returned true }

  if not access.may_start_book(db, Given<Starters>.get(), user) {
    fail calls.forbidden("This server is by invitation, so you can't start a book on it.")
  }

  check_zone(zone)
  id = tx.new_id()
  db.families.insert(id, Family { name, zone, parents: BySeat { first: user.id } })
  history.record(edit db, edit tx, id, "started this book")
  id
}

// `zone` is none if its field has been cleared.
pub data Settings { name: Name, zone: Text? }

export mutation change_settings(
  user: User,
  edit db: State,
  edit tx: Tx,
  family_id: Text,
  change: Edit<Settings>,
) -> Settings {
  family = access.parent(db, user, family_id, :change_settings).family
  settings = change.over(Settings { name: family.name, zone: family.zone })
  (name, zone) = (settings.name, settings.zone else "")
  check_zone(zone)
  if name != family.name {
    history.record(edit db, edit tx, family_id, "renamed the family to {name}")
  }

  if zone != family.zone {
    history.record(edit db, edit tx, family_id, "set the time zone to {zone}")
  }

  db.families.put(family_id, Family { ..family, name, zone })
  settings
}

fn check_zone(zone: Str) {
  if tzdata.load(zone) is none {
    fail calls.invalid("Choose a time zone from the list.", field: "zone")
  }
}

export query zones(_: User) -> List<Text> { tzdata.names() }
