// These tests break each rule in rules.stet on purpose. The mutations never do, so nothing else
// would notice if a rule were weakened or removed.

// Ann and Tom are the parents, and Nia is their nanny.
fn okafors() -> Family {
  Family {
    name: "The Okafors",
    zone: "UTC",
    parents: BySeat { first: "ann", second: "tom" },
    nannies: ["nia"],
  }
}

fn sample() -> State {
  var before = State {}
  before.families.insert("okafors", okafors())
  before
}

// Returns whether the rules let `user_id` make this edit to the sample.
fn is_allowed(user_id: Str, make_edit: fn(edit State)) -> Bool {
  before = sample()
  var after = copy before, tx = saved_state.fake_tx(user_id, Moment.epoch())
  make_edit(edit after)
  saved_state.run_rules(before, after, edit tx)
  tx.broken_rule is none
}

test "nobody sets another's name or address" {
  ann = Person { name: "Ann", email: "ann@example.com" }
  expect is_allowed("ann", db => db.people.put("ann", ann))
  expect not is_allowed("tom", db => db.people.put("ann", ann))
}

test "a new family has only the parent who started it" {
  alone = Family { ..okafors(), parents: BySeat { first: "ann" }, nannies: [] }
  expect is_allowed("ann", db => db.families.put("new", alone))
  expect not is_allowed("tom", db => db.families.put("new", alone))
  expect not is_allowed("ann", db => db.families.put("new", Family { ..okafors(), nannies: [] }))
  expect not is_allowed("ann", db => db.families.put("new", Family { ..alone, nannies: ["nia"] }))
}
