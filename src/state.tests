// These tests break each rule in rules.stet on purpose. The mutations never do, so nothing else
// would notice if a rule were weakened or removed.
import ../share/ages { day }
import ../share/exceptions { Exception, Exceptions }
import ../share/rulings { years }

// Ann and Tom are the parents, and Nia is their nanny.
fn okafors() -> Family {
  Family {
    name: "The Okafors",
    zone: "UTC",
    parents: BySeat { first: "ann", second: "tom" },
    nannies: ["nia"],
  }
}

// Sol is the only parent so far. Pat is invited as the other, and Sam as a nanny.
fn solos() -> Family {
  Family { name: "The Solos", zone: "UTC", parents: BySeat { first: "sol" } }
}

fn child_of(owner: Str, born: Str) -> Private<Child> {
  Private(owner, Child { name: "Mia", born: day(born) })
}

fn scooter() -> Question {
  answers = BySeat {
    first: Answer { limits: years(5, 8) },
    second: Answer { limits: years(4, 10) },
  }

  Question { wording: "Ride a scooter", topic: :out, answers }
}

fn ski() -> Question { Question { ..scooter(), wording: "Ski", is_put_away: true } }

fn sample() -> State {
  var before = State {}
  before.families.insert("okafors", okafors())
  before.families.insert("solos", solos())
  before.children.insert(("okafors", "mia"), child_of("okafors", "2021-03-02"))
  before.put_question("okafors", "scooter", scooter())
  before.put_question("okafors", "ski", ski())
  before.history.insert(("okafors", "1"), event_by("ann"))
  for (name, role) in [("pat", Role.parent), ("sam", Role.nanny)] {
    before.people.insert(name, Person { name: "Someone", email: "{name}@example.com" })
    before.invitations.insert(("solos", "{name}@example.com"), Invitation {
      role,
      sender_id: "sol",
    })
  }

  before
}

// Returns whether the rules let `user_id` make this edit to the sample.
fn is_allowed(user_id: Str, make_edit: fn(edit State)) -> Bool {
  is_allowed_from(sample(), user_id, make_edit)
}

fn is_allowed_from(before: State, user_id: Str, make_edit: fn(edit State)) -> Bool {
  var after = copy before, tx = saved_state.fake_tx(user_id, Moment.epoch())
  make_edit(edit after)
  saved_state.run_rules(before, after, edit tx)
  tx.broken_rule is none
}

test "a name and an address are only set by joining" {
  ann = Person { name: "Ann", email: "ann@example.com" }
  expect is_allowed("ann", db => db.people.put("ann", ann))
  expect not is_allowed("tom", db => db.people.put("ann", ann))
  expect not is_allowed("pat", db => db.people.put("pat", ann))
}

test "a new family has only the parent who started it" {
  alone = Family { ..okafors(), parents: BySeat { first: "ann" }, nannies: [] }
  expect is_allowed("ann", db => db.families.put("new", alone))
  expect not is_allowed("tom", db => db.families.put("new", alone))
  expect not is_allowed("ann", db => db.families.put("new", Family { ..okafors(), nannies: [] }))
  expect not is_allowed("ann", db => db.families.put("new", Family { ..alone, nannies: ["nia"] }))
}

test "only a parent invites, and only a parent or the invitee ends it" {
  key: (Text, Text) = ("okafors", "new@example.com")
  by_ann = Invitation { role: :nanny, sender_id: "ann" }
  expect is_allowed("ann", db => db.invitations.put(key, by_ann))
  expect not is_allowed("tom", db => db.invitations.put(key, by_ann))
  outsider = each("nia", "sol")
  expect not is_allowed(outsider, db => db.invitations.put(key, Invitation {
    ..by_ann,
    sender_id: outsider,
  }))

  expect is_allowed(each("sol", "pat"), db => db.invitations.remove(("solos", "pat@example.com")))
  expect not is_allowed("sam", db => db.invitations.remove(("solos", "pat@example.com")))
}

fn may_add(user_id: Str, newcomer: Str, role: Role, uses_invitation: Bool = true) -> Bool {
  var family = solos()
  if role is :parent { family.parents.second = newcomer } else { family.nannies.push(newcomer) }
  is_allowed(user_id, db => {
    db.families.put("solos", family)
    if uses_invitation { db.invitations.remove(("solos", "{user_id}@example.com")) }
  })
}

test "nobody joins a family without an invitation" {
  expect may_add("pat", "pat", :parent) and may_add("sam", "sam", :nanny)
  expect not may_add("sam", "sam", :parent) and not may_add("pat", "pat", :nanny)
  expect not may_add(each("mal", "sol", "pat"), "mal", each(Role.parent, Role.nanny))
}

test "joining uses up the invitation" {
  (name, role) = each(("pat", Role.parent), ("sam", Role.nanny))
  expect not may_add(name, name, role, uses_invitation: false)
}

fn event_by(by_id: Str, deed: Str = "did something", family_id: Str = "okafors") -> Private<Event> {
  Private(family_id, Event { at: Moment.epoch(), by_id, deed })
}

fn with_only_ann() -> State {
  var db = sample()
  remove_tom(edit db)
  db
}

// Adds, replaces or removes a child's row, ends their proposal, and adds these lines to the
// history.
fn may_change_child(
  before: State,
  user_id: Str,
  id: Str,
  row: Private<Child>?,
  deeds: [Str],
) -> Bool {
  is_allowed_from(before, user_id, db => {
    db.proposals.remove(("okafors", id))
    if row is some(child) {
      db.children.put(("okafors", id), child)
    } else {
      db.children.remove(("okafors", id))
    }

    for i, deed in deeds {
      db.history.put(("okafors", "2.{i}"), event_by(user_id, deed: deed))
    }
  })
}

test "only a parent changes the family's children" {
  later = "changed Mia's birthday from 2 March 2021 to 2 March 2022"
  (row, deed) = each((none, "removed Mia"), (some(child_of("okafors", "2022-03-02")), later))
  for parent in ["ann", "tom"] {
    expect may_change_child(sample(), parent, "mia", row, [deed])
  }

  for other in ["nia", "sol"] {
    expect not may_change_child(sample(), other, "mia", row, [deed])
  }

  expect not may_change_child(sample(), "ann", "mia", child_of("solos", "2022-03-02"), [later])
}

test "every change to a child is in the history, with the right names and dates" {
  older = child_of("okafors", "2015-03-02")
  redating = "changed Mia's birthday from 2 March 2021 to 2 March 2015"
  amelia = Private("okafors", Child { name: "Amelia", born: day("2021-03-02") })
  changes: List<(Str, Private<Child>?, Str, Str)> = [
    ("mia", older, redating, "changed Mia's birthday from 2 March 2021 to 2 March 2020"),
    ("mia", older, redating, "changed Mia's birthday from 2 March 2016 to 2 March 2015"),
    ("mia", amelia, "renamed Mia to Amelia", "renamed Amelia to Mia"),
    ("mia", none, "removed Mia", "removed Leo"),
    ("new", amelia, "added Amelia, born 2 March 2021", "added Amelia, born 3 February 2021"),
  ]

  for (id, row, right, wrong) in changes {
    expect may_change_child(with_only_ann(), "ann", id, row, [right])
    expect not may_change_child(with_only_ann(), "ann", id, row, [wrong])
      and not may_change_child(with_only_ann(), "ann", id, row, [])
  }
}

test "a new birthday can't hide behind a new name" {
  row = Private("okafors", Child { name: "Amelia", born: day("2015-03-02") })
  deeds = ["renamed Mia to Amelia", "changed Amelia's birthday from 2 March 2021 to 2 March 2015"]
  expect may_change_child(with_only_ann(), "ann", "mia", row, deeds)
  expect not may_change_child(with_only_ann(), "ann", "mia", row, [deeds[each(0..2)]])
}

fn proposal_by(by_id: Str, child: Child, owner: Str = "okafors") -> Private<Proposal> {
  Private(owner, Proposal { id: "1", by_id, child })
}

fn with_proposal(by_id: Str, id: Str, child: Child) -> State {
  var db = sample()
  db.proposals.put(("okafors", id), proposal_by(by_id, child))
  db
}

fn older_mia() -> Child { Child { name: "Mia", born: day("2021-03-01") } }

test "a new child, a new name or an earlier birthday takes the other parent's proposal" {
  amelia = Child { name: "Amelia", born: day("2021-03-02") }
  changes: List<(Str, Child, Str)> = [
    ("new", amelia, "add Amelia, born 2 March 2021"),
    ("mia", amelia, "rename Mia to Amelia"),
    ("mia", older_mia(), "change Mia's birthday from 2 March 2021 to 1 March 2021"),
    (
      "mia",
      Child { ..amelia, born: day("2022-03-02") },
      "rename Mia to Amelia and change their birthday from 2 March 2021 to 2 March 2022",
    ),
  ]

  for (id, child, change) in changes {
    (row, line) = (Private("okafors", child), "agreed to {change}")
    expect may_change_child(with_proposal("tom", id, child), "ann", id, row, [line])
    expect not may_change_child(with_proposal("tom", id, child), "ann", id, row, ["agreed"])
    for before in [
      sample(),
      with_proposal("ann", id, child),
      with_proposal("nia", id, child),
      with_proposal("tom", "another", child),
      with_proposal("tom", id, Child { ..child, name: "Ada" }),
      with_proposal("tom", id, Child { ..child, born: day("2020-01-01") }),
    ] {
      expect not may_change_child(before, "ann", id, row, [line])
    }
  }
}

test "only a parent makes or ends a proposal, and makes it in their own name" {
  key: (Text, Text) = ("okafors", "mia")
  expect is_allowed("ann", db => db.proposals.put(key, proposal_by("ann", older_mia())))
  for (user_id, by_id, owner) in [
    ("ann", "tom", "okafors"), ("nia", "nia", "okafors"), ("ann", "ann", "solos"),
  ] {
    row = proposal_by(by_id, older_mia(), owner: owner)
    expect not is_allowed(user_id, db => db.proposals.put(key, row))
  }

  before = with_proposal("ann", "mia", older_mia())
  expect is_allowed_from(before, each("ann", "tom"), db => db.proposals.remove(key))
  expect not is_allowed_from(before, "nia", db => db.proposals.remove(key))
}

test "a change to a child ends their proposal" {
  before = with_proposal("ann", "mia", older_mia())
  expect may_change_child(before, "tom", "mia", none, ["removed Mia"])
  expect not is_allowed_from(before, "tom", db => {
    db.children.remove(("okafors", "mia"))
    db.history.put(("okafors", "2"), event_by("tom", deed: "removed Mia"))
  })
}

test "a parent's leaving ends every proposal" {
  before = with_proposal(each("ann", "tom"), "mia", older_mia())
  expect not is_allowed_from(before, "tom", db => remove_tom(edit db))
  expect is_allowed_from(before, "tom", db => {
    remove_tom(edit db)
    db.proposals.remove(("okafors", "mia"))
  })
}

test "a change to a child isn't recorded by an old line of the history, or by another book's" {
  var before = sample()
  before.history.put(("okafors", "2"), event_by("ann", deed: "removed Mia"))
  var after = copy before
  after.children.remove(("okafors", "mia"))
  after.history.put(("solos", "3"), event_by("ann", deed: "removed Mia", family_id: "solos"))
  expect not child_changes_are_recorded(before, after)
}

test "a date in the history says which day it was" (first: Date, second: Date) {
  expect (written(first) == written(second)) == (first == second)
}

expect [day("2021-01-31"), day("2020-12-01")].map(written) == ["31 January 2021", "1 December 2020"]

test "nobody edits the history, or writes it in another's name" {
  expect is_allowed("tom", db => db.history.put(("okafors", "2"), event_by("tom")))
  expect not is_allowed("tom", db => db.history.put(("okafors", "2"), event_by("ann")))
  expect not is_allowed("tom", db => db.history.put(("okafors", "1"), event_by("tom")))
  expect not is_allowed("ann", db => db.history.remove(("okafors", "1")))
}

test "only the family writes in its history" {
  expect is_allowed("nia", db => db.history.put(("okafors", "2"), event_by("nia")))
  expect not is_allowed("sol", db => db.history.put(("okafors", "2"), event_by("sol")))
}

fn may_save(before: State, user_id: Str, question: Question, id: Str = "scooter") -> Bool {
  is_allowed_from(before, user_id, db => db.put_question("okafors", id, question))
}

test "only the family changes its questions" {
  trees = Question { wording: "Climb trees", topic: :play }
  expect may_save(sample(), each("ann", "nia"), trees, id: "trees")
  expect not may_save(sample(), "sol", trees, id: each("trees", "scooter"))
  expect not is_allowed(
    "ann",
    db => db.questions.put(("okafors", "trees"), Private("solos", trees)),
  )
}

test "a question isn't removed from a book that's still there" {
  expect not is_allowed("ann", db => db.questions.remove(("okafors", "scooter")))
}

test "neither parent can change the other's answer, and nor can anyone else" {
  (seat, parent, other) = each((Seat.first, "ann", "tom"), (Seat.second, "tom", "ann"))
  var changed = scooter()
  changed.answers.set(seat, each(none, some(Answer { limits: years(0, 0) })))
  expect may_save(sample(), parent, changed)
  expect not may_save(sample(), other, changed) and not may_save(sample(), "nia", changed)
}

test "a new question can't come with someone else's answer" {
  expect not may_save(sample(), each("ann", "tom", "nia"), scooter(), id: "another")
}

test "rewording a question clears both answers" {
  var reworded = Question { ..scooter(), wording: "Ride a bike" }
  expect not may_save(sample(), "ann", reworded)
  reworded.answers.second = none
  expect not may_save(sample(), "ann", reworded)
  reworded.answers.first = none
  expect may_save(sample(), each("ann", "nia"), reworded)
}

test "a question that's put away keeps its words and its answers" {
  expect may_save(sample(), "nia", Question { ..ski(), is_put_away: false }, id: "ski")
  expect may_save(sample(), "nia", Question { ..scooter(), is_put_away: true })

  // Ann could do either of these to a question that's in use.
  var answered = Question { ..ski(), is_put_away: each(true, false) }
  reworded = Question { ..answered, wording: "Skate", answers: BySeat {} }
  answered.answers.first = each(none, some(Answer { limits: years(0, 0) }))
  expect not may_save(sample(), "ann", answered, id: "ski")
    and not may_save(sample(), "ann", reworded, id: "ski")
  expect not may_save(sample(), "ann", Question {
    ..answered,
    wording: scooter().wording,
    is_put_away: true,
  })
}

fn never_for(child_id: Str) -> Exception { Exception { child_id, limits: years(none, none) } }

fn with_toms(question: Question, made: Exceptions) -> Question {
  toms = Answer { limits: years(4, 10), exceptions: made }
  Question { ..question, answers: BySeat { ..question.answers, second: toms } }
}

// Tom has an exception for each of Mia and Leo, on both questions.
fn with_exceptions() -> State {
  var db = sample()
  db.children.insert(("okafors", "leo"), child_of("okafors", "2023-09-10"))
  for (id, question) in [("scooter", scooter()), ("ski", ski())] {
    db.put_question("okafors", id, with_toms(question, [never_for("mia"), never_for("leo")]))
  }

  db
}

test "only its parent can change or end an exception, and not while its question is put away" {
  changes: List<Exceptions> = [
    [never_for("leo")],
    [Exception { ..never_for("mia"), limits: years(0, 0) }, never_for("leo")],
    [Exception { ..never_for("mia"), note: "Fine" }, never_for("leo")],
  ]

  for made in changes {
    expect may_save(with_exceptions(), "tom", with_toms(scooter(), made))
    expect not may_save(with_exceptions(), each("ann", "nia"), with_toms(scooter(), made))
    expect not may_save(with_exceptions(), "tom", with_toms(ski(), made), id: "ski")
  }
}

test "an exception is only made for a child in the book, and by its own parent" {
  expect may_save(sample(), "tom", with_toms(scooter(), [never_for("mia")]))
  expect not may_save(sample(), "ann", with_toms(scooter(), [never_for("mia")]))
  expect not may_save(sample(), "tom", with_toms(scooter(), [never_for("leo")]))
}

// Has Ann remove Mia, and leave the two questions like this.
fn may_remove_mia(before: State, in_use: Question, put_away: Question) -> Bool {
  is_allowed_from(before, "ann", db => {
    db.children.remove(("okafors", "mia"))
    db.history.put(("okafors", "2"), event_by("ann", deed: "removed Mia"))
    db.put_question("okafors", "scooter", in_use)
    db.put_question("okafors", "ski", put_away)
  })
}

test "a child's exceptions go with them, and nobody else's do" {
  (in_use, put_away) =
    (with_toms(scooter(), [never_for("leo")]), with_toms(ski(), [never_for("leo")]))
  expect may_remove_mia(with_exceptions(), in_use, put_away)
  wrong_lists: List<Exceptions> = [[], [never_for("mia"), never_for("leo")]]
  for wrong in wrong_lists {
    expect not may_remove_mia(with_exceptions(), with_toms(scooter(), wrong), put_away)
    expect not may_remove_mia(with_exceptions(), in_use, with_toms(ski(), wrong))
  }

  var lenient = copy in_use
  lenient.answers.second = Answer { limits: years(0, 0), exceptions: [never_for("leo")] }
  expect not may_remove_mia(with_exceptions(), lenient, put_away)
}

fn reminding_tom(question: Question, child_ids: [Text]) -> Question {
  reminders = BySeat<List<Text>> { second: if child_ids.is_empty() { none } else { child_ids } }
  Question { ..question, answers: BySeat {}, reminders }
}

// Tom is reminded of Mia, on both questions.
fn with_reminders() -> State {
  var db = sample()
  db.put_question("okafors", "scooter", reminding_tom(scooter(), ["mia"]))
  db.put_question("okafors", "ski", reminding_tom(ski(), ["mia"]))
  db
}

test "each cleared exception leaves its own parent a reminder, and nothing else does" {
  bike = Question { ..scooter(), wording: "Ride a bike" }
  expect may_save(with_exceptions(), "nia", reminding_tom(bike, ["mia", "leo"]))
  expect not may_save(with_exceptions(), "nia", reminding_tom(bike, ["mia"]))
  expect not may_save(with_exceptions(), "tom", Question {
    ..scooter(),
    answers: BySeat { first: scooter().answers.first },
  })

  var misplaced = reminding_tom(bike, ["mia", "leo"])
  misplaced.reminders.first = ["mia"]
  expect not may_save(with_exceptions(), "nia", misplaced)
  expect not may_save(sample(), "nia", reminding_tom(bike, ["mia"]), id: each("scooter", "another"))
}

test "a reminder lasts until its parent answers, or its child is removed" {
  (in_use, put_away) = (reminding_tom(scooter(), []), reminding_tom(ski(), []))
  answered = Question { ..in_use, answers: BySeat { second: scooter().answers.second } }
  for user_id in ["ann", "tom", "nia"] {
    for question in [in_use, Question { ..in_use, wording: "Ride a bike" }, answered] {
      expect may_save(with_reminders(), user_id, question)
        == (user_id == "tom" and question == answered)
    }
  }

  expect may_remove_mia(with_reminders(), in_use, put_away)
  expect not may_remove_mia(with_reminders(), in_use, reminding_tom(ski(), ["mia"]))
}

test "a parent's reminders go with them" {
  expect is_allowed_from(with_reminders(), "tom", db => {
    remove_tom(edit db)
    db.put_question("okafors", "scooter", reminding_tom(scooter(), []))
    db.put_question("okafors", "ski", reminding_tom(ski(), []))
  })

  expect not is_allowed_from(with_reminders(), "tom", db => {
    remove_tom(edit db)
    db.put_question("okafors", "scooter", reminding_tom(scooter(), []))
    db.put_question("okafors", "ski", reminding_tom(ski(), ["mia"]))
  })
}

// Tom's answer about the scooter has a note.
fn with_note() -> State {
  var before = sample(), question = scooter()
  question.answers.second = Answer { limits: years(4, 10), note: "Helmet on" }
  before.put_question("okafors", "scooter", question)
  before
}

// Nobody has answered.
fn keeping(wording: Wording, cleared_notes: BySeat<NoteText>) -> Question {
  Question { wording, topic: :out, cleared_notes }
}

test "a rewording keeps a note for its own parent, and nothing else does" {
  toms = BySeat<NoteText> { second: "Helmet on" }
  expect may_save(with_note(), "nia", keeping("Ride a bike", toms))
  wrong: List<BySeat<NoteText>> = [
    BySeat {},
    BySeat { second: "No helmet" },
    BySeat { ..toms, first: "Helmet on" },
  ]
  expect not wrong.any(it => may_save(with_note(), "nia", keeping("Ride a bike", it)))

  taken_back = Question { ..scooter(), answers: BySeat { first: scooter().answers.first } }
  expect may_save(with_note(), "tom", taken_back)
  expect not may_save(with_note(), "tom", Question { ..taken_back, cleared_notes: toms })
  expect not may_save(sample(), "nia", keeping("Ride a bike", toms), id: "another")
}

test "a cleared note lasts until its parent answers or leaves, and no longer" {
  kept = keeping("Ride a scooter", BySeat { second: "Helmet on" })
  var before = sample()
  before.put_question("okafors", "scooter", kept)
  expect may_save(before, "nia", Question { ..kept, wording: "Ride a bike" })
  expect not may_save(before, each("ann", "tom", "nia"), keeping("Ride a scooter", BySeat {}))

  answered = Question { ..kept, answers: BySeat { second: scooter().answers.second } }
  expect not may_save(before, "tom", answered)
  expect may_save(before, "tom", Question { ..answered, cleared_notes: BySeat {} })

  for left in [kept, keeping("Ride a scooter", BySeat {})] {
    expect is_allowed_from(before, "tom", db => {
      remove_tom(edit db)
      db.put_question("okafors", "scooter", left)
    }) == (left != kept)
  }
}

// Takes Tom out of the family, with all of his answers but the one to `left_behind`.
fn remove_tom(edit db: State, left_behind: Str = "") {
  db.families.put("okafors", Family { ..okafors(), parents: BySeat { first: "ann" } })
  for (id, question) in [("scooter", scooter()), ("ski", ski())] {
    answers = BySeat { first: question.answers.first }
    if id != left_behind {
      db.put_question("okafors", id, Question { ..question, answers })
    }
  }
}

test "a parent's answers go with them" {
  expect is_allowed("tom", db => remove_tom(edit db))
  expect not is_allowed("tom", db => remove_tom(edit db, left_behind: each("scooter", "ski")))
}

test "a parent's invitations go with them" {
  expect not is_allowed("tom", db => {
    remove_tom(edit db)
    db.invitations.put(("okafors", "new@example.com"), Invitation {
      role: :parent,
      sender_id: "tom",
    })
  })

  expect not is_allowed("sol", db => db.families.remove("solos"))
}

test "saved rows aren't valid if an empty seat has an answer" {
  var db = sample()
  expect db.all_stakes_have_parents()
  parents = each(BySeat<Text> { first: "ann" }, BySeat<Text> { second: "tom" })
  db.families.put("okafors", Family { ..okafors(), parents })
  expect not db.all_stakes_have_parents()
  db.families.remove("okafors")
  expect not db.all_stakes_have_parents()
}

test "nobody can remove a parent but that parent" {
  // These two ask the rule itself, since Sol's invitations would have another refuse them too.
  before = sample()
  var after = copy before
  after.families.put("solos", Family { ..solos(), parents: BySeat { first: "pat" } })
  expect not parents_remove_themselves(before, after, "pat")
  after.families.remove("solos")
  expect not parents_remove_themselves(before, after, "sam")

  expect is_allowed("sol", db => {
    db.families.remove("solos")
    _ = db.invitations.remove_range(:under("solos"))
  })

  expect not is_allowed("ann", db => {
    db.families.remove("okafors")
    _ = db.questions.remove_range(:under("okafors"))
  })
}

test "only a parent can remove a nanny" {
  without_nia = Family { ..okafors(), nannies: [] }
  expect is_allowed(each("tom", "nia"), db => db.families.put("okafors", without_nia))
  expect not is_allowed("sol", db => db.families.put("okafors", without_nia))
}

test "only a parent changes the family's settings" {
  changed = each(Family { ..okafors(), name: "Others" }, Family { ..okafors(), zone: "Asia/Tokyo" })
  expect is_allowed("tom", db => db.families.put("okafors", changed))
  expect not is_allowed("nia", db => db.families.put("okafors", changed))
}
