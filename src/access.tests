import server/access_test { Customer }
import server/request_search
import server/scenarios { TestClient }
import server/two_worlds
import ../share/ages { day }
import ../share/edition
import ../share/exceptions { Answer }
import ../share/rulings { years }
import ../share/topics { Topic }
import ./account { joined }
import ./children
import ./entries
import ./families
import ./household {
  Household, add_child, add_question, agree, answer, answering, brought_in, copying, edit_child,
  exception, giving, id_of, invite, make_exception, okafors, reword, set_put_away,
}
import ./invitations
import ./leaving
import ./main { play }
import ./proposals
import ./questions
import ./state
import ./upcoming

// This fails if someone can see or change what's in another family's book. It finds each export by
// itself, including any that's added later.
test "each route keeps families apart" with scenarios {
  set_time_limit(5m)
  access_test.run(play, set_up_family, [
    :shared("/_calls/account/join"),
    :shared("/_calls/reset/*"),
    :shared("/_calls/families/zones"),
  ])
}

// This sends thousands of generated calls, and fails if one breaks a rule, panics or gets a 500.
// A seed takes over two minutes, so there's one. To try more, make it a `request_search.Seed`
// parameter. With the usual 750 calls, it's luck which routes ever save. A route that doesn't only
// gets a note, "the search never got", so look for that after changing the set-up.
test "no call breaks a rule" with scenarios {
  set_time_limit(10m)
  request_search.run(play, 1, set_up_family, requests: 2500)
}

// Each of these plays a scene twice, changing only a secret, and fails if any call then tells an
// outsider something different.
test "the nanny can't tell which parent gave the later age" with scenarios {
  set_time_limit(5m)
  two_worlds.run(play, worlds => {
    home = okafors()
    _ = add_child(home, "Mia", "2021-06-01")
    scooter = add_question(home, "Ride a scooter")
    answer(home, home.ann, scooter, years(6, 10))
    _ = worlds.secretly_either(
      owner: home.tom,
      outsiders: [home.nia],
      () => home.tom.post_call(answering(home, scooter, years(6, 10))),
      () => home.tom.post_call(answering(home, scooter, years(3, 7))),
    )
    look_closely(home, home.nia, scooter)
    _ = home.nia.post_call(copying(home, scooter, "Tom"))
  })
}

test "the nanny can't tell which parent made an exception" with scenarios {
  set_time_limit(5m)
  two_worlds.run(play, worlds => {
    home = okafors()
    later = exception(add_child(home, "Mia", "2021-06-01"), years(6, 7))
    scooter = household.settle(home, "Ride a scooter", years(3, 4), years(3, 4))
    plain = Answer { limits: years(3, 4) }
    make_exception(home, home.ann, scooter, later)
    _ = worlds.secretly_either(
      owner: home.tom,
      outsiders: [home.nia],
      () => home.tom.post_call(giving(home, scooter, plain, Answer {
        ..plain,
        exceptions: [later],
      })),
      () => home.tom.post_call(giving(home, scooter, plain, Answer { limits: years(2, 4) })),
    )
    look_closely(home, home.nia, scooter)
    _ = home.nia.post_call(copying(home, scooter, "Tom"))
  })
}

test "a parent can't tell what the other said without answering" with scenarios {
  set_time_limit(5m)
  answering_routes: [Str] = ["POST /_calls/answers/give", "POST /_calls/answers/same_as"]
  two_worlds.run(play, except: answering_routes, scene: worlds => {
    home = okafors()
    mia = add_child(home, "Mia", "2021-06-01")
    scooter = add_question(home, "Ride a scooter")
    strict = Answer {
      limits: years(6, none),
      note: "Helmet on",
      exceptions: [exception(mia, years(9, none))],
    }

    _ = worlds.secretly_either(
      owner: home.tom,
      outsiders: [home.ann, home.nia],
      () => home.tom.post_call(giving(home, scooter, none, strict)),
      () => home.tom.post_call(answering(home, scooter, years(3, 7))),
    )
    for outsider in [home.ann, home.nia] { look_closely(home, outsider, scooter) }
  })
}

// These have too many inputs for two_worlds to be sure of trying the ones that matter.
fn look_closely(home: Household, outsider: TestClient, question: questions.Question) {
  _ = outsider.send(Server.entries.one(home.id, question.id))
  _ = outsider.send(Server.upcoming.list(home.id, :two_years))
}

// A route that's added later is refused to the nanny too, until it's listed here.
const only_for_parents = """
  /_calls/answers/* /_calls/children/* /_calls/families/change_settings /_calls/history/* /_calls/invitations/* /_calls/leaving/*
  /_calls/proposals/*
  except /_calls/answers/counts /_calls/children/list /_calls/leaving/leave
  /_calls/invitations/sent /_calls/invitations/received /_calls/invitations/accept
  /_calls/invitations/decline /_calls/proposals/list
  """

// This is called for each of two families, on one server.
fn set_up_family(name: Str) -> Customer {
  (parent, signed_out) = (joined(name), joined("old-{name}"))
  expect signed_out.post("/_calls/sign_out", "").status() == 204
  id = parent.send(Server.families.start(name, "UTC"))
  leaver = brought_in(parent, id, "left-{name}", :nanny)
  _ = brought_in(parent, id, "gone-{name}", :nanny)
  other_parent = brought_in(parent, id, "other-{name}", :parent)
  nanny = brought_in(parent, id, "nanny-{name}", :nanny)
  home = Household { id, ann: parent, tom: other_parent, nia: nanny }
  parent.send(Server.leaving.remove_nanny(id, id_of(home, "gone-{name}")))
  leave_invitations_open(home, name)
  fill_book(home, name)

  // This comes last, since the access test tries the first book's id on most routes.
  spare_id = parent.send(Server.families.start("{name} once", "UTC"))
  parent.send(Server.leaving.delete_book(spare_id))
  Customer {
    people: [parent, other_parent, nanny],
    refused: [(signed_out, "/_calls/account/me"), (nanny, only_for_parents)],
    leavers: [
      (leaver, parent.new_call(Server.leaving.remove_nanny(id, id_of(home, "left-{name}")))),
    ],
  }
}

fn fill_book(home: Household, name: Str) {
  _ = home.ann.send(Server.families.open(home.id, edition.current))
  settings = families.Settings { name, zone: "UTC" }
  moved = calls.Edit.of(settings, families.Settings { ..settings, zone: "Europe/London" })
  _ = home.ann.send(Server.families.change_settings(home.id, moved))
  child = add_child(home, "child-{name}", "2021-03-02")
  edit_child(home, home.ann, child, child.details.name, "2021-02-03")
  agree(home, home.tom)
  _ = reword(home, home.nia, add_question(home, "Ride with {name}"), "Walk with {name}")
  for topic in Topic.all {
    _ = add_question(home, "{topic.label} with {name}", topic: topic)
  }

  visitor = add_child(home, "visitor-{name}", "2020-01-01")
  home.ann.send(Server.children.remove(home.id, calls.Seen.of(visitor)))

  ski = add_question(home, "Ski with {name}")
  set_put_away(home, home.nia, ski, true)
  swim = add_question(home, "Swim with {name}")
  answer(home, home.ann, swim, years(6, none), note: "Ask {name}")
  answer(home, home.tom, swim, years(7, 8))
  make_exception(home, home.tom, swim, exception(child, years(9, 9), note: "Not with {name}"))
  skate = add_question(home, "Skate with {name}")
  answer(home, home.tom, skate, years(4, 9))
  _ = home.ann.send(copying(home, skate, "other-{name}"))
  baby = children.Details { name: state.Name("baby-{name}"), born: day("2027-01-01") }
  home.ann.send(Server.children.add(home.id, baby))
  home.tom.send(
    Server.proposals.drop(home.id, calls.Seen.of(household.proposed(home, home.tom)[0]))
  )
}

// The nanny is invited to a second family, declines, and is invited again.
fn leave_invitations_open(home: Household, name: Str) {
  invite(home.ann, home.id, "later-{name}", :nanny)
  second_id = home.ann.send(Server.families.start("{name} too", "UTC"))
  invite(home.ann, second_id, "nanny-{name}", :nanny)
  offer = calls.Seen.of(home.nia.send(Server.invitations.received())[0])
  home.nia.send(Server.invitations.decline(offer))
  invite(home.ann, second_id, "nanny-{name}", :nanny)
}
