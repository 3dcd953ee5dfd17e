// Scenes for making an exception for one child, and for what then applies.
import calls { Seen }
import tasks
import test_tabs { css }
import server/scenarios
import ../share/ages { day }
import ../share/exceptions { Answer, Exception }
import ../share/rulings { Limits, years }
import ./children { Child }
import ./families
import ./household {
  Household, Siblings, add_child, add_question, agree, allergic_mia, answer, deeds, edit_child,
  entry, exception, give, giving, make_exception, proposed, set_put_away, siblings,
}
import ./main { play }
import ./answers
import ./pages { page_of, today_of, told }

with scenarios

test "an exception is saved with the answer, and the history has neither its ages nor its child" {
  play(() => {
    Siblings { home, mia, peanuts, .. } = allergic_mia()
    allergy = exception(mia, years(none, none), note: "Allergic")
    expect entry(home, home.ann, peanuts).mine
      == Answer { limits: years(1, 3), exceptions: [allergy] }
    expect entry(home, home.tom, peanuts).theirs == entry(home, home.ann, peanuts).mine
    expect deeds(home, home.ann)[0] == "Ann changed their answer to “Eat peanut butter”"
  })
}

test "an exception is refused from a nanny, or for a child who isn't in the book" {
  play(() => {
    Siblings { home, mia, peanuts, .. } = siblings()
    home.ann.send(Server.children.add(home.id, children.Details {
      name: "Zed",
      born: day("2026-01-01"),
    }))

    others = Household { ..home, id: home.ann.send(Server.families.start("Others", "UTC")) }
    outsiders = [proposed(home, home.ann)[0].child_id, add_child(others, "Kit", "2020-01-01").id]
    before = (entry(home, home.ann, peanuts), deeds(home, home.ann))

    for_mia = exception(mia, years(4, 5))
    expect give(home, home.nia, peanuts, Answer {
      limits: years(2, 3),
      exceptions: [for_mia],
    }) fails e and e.kind is :forbidden

    for child_id in outsiders {
      typed = Answer {
        limits: years(2, 3),
        exceptions: [for_mia, Exception { ..for_mia, child_id }],
      }

      expect give(home, home.ann, peanuts, typed) fails e
        and e.message == "One of those exceptions is for a child who isn't in this book."
    }

    expect (entry(home, home.ann, peanuts), deeds(home, home.ann)) == before
  })
}

test "an exception has the usual limits, and a child can't have two" {
  play(() => {
    Siblings { home, mia, leo, peanuts, .. } = siblings()
    was = entry(home, home.ann, peanuts).mine
    both = [exception(mia, years(5, 6), note: "Allergic"), exception(leo, years(7, 8))]
    call = giving(home, peanuts, was, Answer { limits: years(2, 3), exceptions: both })
    for (right, wrong) in [
      (`"72"`, `"48"`),
      (`"72"`, `"73"`),
      ("Allergic", "a".repeat(201)),
      (leo.id, mia.id),
    ] {
      expect home.ann.post(call.path, call.body.replace(right, wrong)).status() == 400
      expect entry(home, home.ann, peanuts).mine == was
    }

    expect home.ann.post(call.path, call.body).status() == 200
  })
}

test "a screen that hasn't seen an exception can't save over it" {
  play(() => {
    Siblings { home, peanuts, .. } = allergic_mia()
    stale = giving(home, peanuts, Answer { limits: years(1, 3) }, Answer { limits: years(2, 3) })
    expect home.ann.send(stale) fails e and e.code == "changed_elsewhere"
  })
}

test "an allergy is a No for one child, with its mark and its note, and changes nothing for another"
    with test_tabs {
  play(() => {
    Siblings { home, mia, leo, peanuts, .. } = allergic_mia()
    expect told(home, mia, peanuts) == ["No", "Just for Mia", "“Allergic” – Ann"]
    expect told(home, leo, peanuts) == ["Yes, even alone"]

    tab = home.nia.open_tab("/books/{home.id}/questions")
    expect tab.texts(css("td:first-child > *"))
      == ["Eat peanut butter", "Different for Mia", "Ride a scooter"]
    tab.click("Eat peanut butter")
    expect tab.texts(css("#standings li > span")) == ["No", "Just for Mia", "Yes, even alone"]
    expect tab.texts(css("h3, .note")) == ["In general", "For Mia", "“Allergic” – Ann"]
    expect tab.texts(css(".bar-label small, .child-mark, .for-child h3"))
      == ["With an adult from 1, alone from 3", "L", "For Mia", "Never", "M"]
  })
}

test "“Just for Mia” is printed, on Today and on a question's page" with test_tabs {
  play(() => {
    Siblings { home, mia, peanuts, .. } = allergic_mia()
    tab = today_of(home, mia)
    tab.set_printing(true)
    expect tab.is_visible("Just for Mia")
    tab.visit("/books/{home.id}/questions/{peanuts.id}")
    expect tab.is_visible("Just for Mia")
  })
}

test "an earlier exception only counts once the other parent's ages for the child allow it"
    with test_tabs {
  play(() => {
    Siblings { home, mia, leo, scooter, .. } = siblings()
    make_exception(home, home.ann, scooter, exception(mia, years(3, 6)))
    expect told(home, mia, scooter) == ["Only with an adult", "Alone from 8, on Mar 1, 2029"]

    make_exception(home, home.tom, scooter, exception(mia, Limits {
      with_adult: :from(60),
      alone: :from(78),
    }))

    expect told(home, mia, scooter)
      == ["Only with an adult", "Just for Mia", "Alone from 6½, on Sep 1, 2027"]
    expect told(home, leo, scooter) == ["Not yet", "With an adult from 5, on Sep 10, 2028"]
    tab = home.nia.open_tab("/books/{home.id}/coming-up?within=two_years")
    expect tab.texts(css("article :is(h2, a, .just-for, .verdict)")) == [
      "Mia turns 6½", "Ride a scooter", "Just for Mia", "Yes, even alone",
      "Leo turns 5", "Ride a scooter", "Only with an adult",
    ]
    expect tab.texts(css("article hgroup p"))[0].starts_with("Wednesday, September 1, 2027")
  })
}

test "an exception that only adds a note shows it after the general ones, for its child, with no mark"
    with test_tabs {
  play(() => {
    Siblings { home, mia, leo, peanuts, .. } = siblings()
    answer(home, home.tom, peanuts, years(1, 3), note: "Thinly")
    make_exception(home, home.ann, peanuts, exception(leo, years(0, 0), note: "Smooth only"))
    expect told(home, leo, peanuts) == ["Yes, even alone", "“Thinly” – Tom", "“Smooth only” – Ann"]
    expect told(home, mia, peanuts) == ["Yes, even alone", "“Thinly” – Tom"]

    tab = home.nia.open_tab("/books/{home.id}/questions")
    expect tab.count(css(".just-for")) == 0
    tab.click("Eat peanut butter")
    expect tab.count(css(".just-for, .for-child")) == 0
    expect tab.texts(css(".note")) == ["“Thinly” – Tom", "For Leo: “Smooth only” – Ann"]
  })
}

test "a child's notes are in their own section, for whoever is shown one" with test_tabs {
  play(() => {
    Siblings { home, leo, peanuts, .. } = allergic_mia()
    answer(home, home.tom, peanuts, years(1, 3), note: "Thinly")
    make_exception(home, home.tom, peanuts, exception(leo, years(1, 3), note: "Smooth only"))
    [anns, toms, nias] = [home.ann, home.tom, home.nia].map(person => {
      page_of(home, person, peanuts).texts(css("h3, .note"))
    }) else panic("there are three")

    expect anns == toms
      and anns == [
        "In general",
        "“Thinly” – Tom",
        "For Mia",
        "“Allergic” – Ann",
        "For Leo",
        "“Smooth only” – Tom",
      ]

    // Leo has the general ages, so the nanny is shown no section for him.
    expect nias == [
      "In general",
      "“Thinly” – Tom",
      "For Leo: “Smooth only” – Tom",
      "For Mia",
      "“Allergic” – Ann",
    ]
  })
}

test "a lone answer's exception is hidden, and it's Ask first for every child, until both have answered"
    with test_tabs {
  play(() => {
    Siblings { home, mia, leo, .. } = siblings()
    gum = add_question(home, "Chew gum")
    give(home, home.ann, gum, Answer {
      limits: years(4, 5),
      exceptions: [exception(mia, years(none, none))],
    })

    for child in [mia, leo] {
      expect told(home, child, gum) == ["Ask first", "Waiting for Tom"]
    }

    tab = page_of(home, home.tom, gum)
    expect tab.count(css(".bar, .just-for, .for-child")) == 0

    answer(home, home.tom, gum, years(4, 5))
    tab.reload()
    expect tab.texts(css(".for-child :is(h3, .bar-label > *)")) == [
      "For Mia",
      "What applies",
      "Never",
      "You",
      "With an adult from 4, alone from 5",
      "Ann",
      "Never",
    ]
    expect told(home, mia, gum) == ["No", "Just for Mia"]
    expect told(home, leo, gum) == ["Not yet", "With an adult from 4, on Sep 10, 2027"]
  })
}

test "an exception follows a new name and birthday, outlasts a spell put away, and goes with its child"
    with test_tabs {
  play(() => {
    Siblings { home, mia, peanuts, .. } = allergic_mia()
    amelia = Child { ..mia, details: children.Details { name: "Amelia", born: day("2020-03-01") } }
    edit_child(home, home.tom, mia, "Amelia", "2020-03-01")
    agree(home, home.ann)
    expect told(home, amelia, peanuts) == ["No", "Just for Amelia", "“Allergic” – Ann"]

    set_put_away(home, home.nia, peanuts, true)
    expect make_exception(home, home.ann, peanuts, exception(amelia, years(1, 3))) fails e
      and e.message.contains("put away")
    set_put_away(home, home.nia, peanuts, false)
    expect told(home, amelia, peanuts)[0] == "No"

    old_screen = entry(home, home.ann, peanuts).mine
    home.tom.send(Server.children.remove(home.id, Seen.of(amelia)))
    expect home.ann.send(giving(home, peanuts, old_screen, old_screen)) fails e
      and e.code == "changed_elsewhere"
    expect give(home, home.ann, peanuts, old_screen) fails e and e.kind is :invalid
    expect entry(home, home.ann, peanuts).mine == Answer { limits: years(1, 3) }
    expect home.ann.send(Server.answers.counts(home.id)).differences == 1
  })
}

test "removing a child takes both parents' exceptions for them, even if put away, and no others" {
  play(() => {
    Siblings { home, mia, leo, peanuts, .. } = allergic_mia()
    for child in [mia, leo] {
      make_exception(home, home.tom, peanuts, exception(child, years(4, 6)))
    }

    set_put_away(home, home.nia, peanuts, true)
    home.tom.send(Server.children.remove(home.id, Seen.of(mia)))
    left = entry(home, home.ann, peanuts)
    expect left.mine == Answer { limits: years(1, 3) }
    expect left.theirs == Answer { limits: years(1, 3), exceptions: [exception(leo, years(4, 6))] }
  })
}

test "an exception that races its child's removal isn't left behind" {
  play(() => {
    Siblings { home, mia, peanuts, .. } = siblings()
    plain = Answer { limits: years(1, 3) }
    excepting =
      giving(home, peanuts, plain, Answer { ..plain, exceptions: [exception(mia, years(4, 6))] })
    simulate(only: [], () => {
      _ = tasks.map_index(2, i => {
        if i == 0 { return home.ann.post_call(excepting) }
        home.tom.post_call(Server.children.remove(home.id, Seen.of(mia)))
      })
    })

    expect home.ann.send(Server.children.list(home.id)).size == 1
    expect entry(home, home.ann, peanuts).mine == plain
  })
}

test "removing a child warns of their exceptions even if there are none, and so does adding one"
    with test_tabs {
  play(() => {
    home = siblings().home
    tab = home.tom.open_tab("/books/{home.id}/family")
    tab.click("Remove Mia")
    expect tab.has_text(css("dialog"), "Any exceptions and reminders for them will be deleted")
    tab.click(css("dialog button", text: "Remove"))

    tab.type("Child's name", "Mia")
    tab.type("Child's birthday", "2021-03-01")
    tab.click("Add child")
    for parent in [home.ann, home.tom] {
      expect parent.open_tab("/books/{home.id}/family")
        .is_visible("Mia will start with no exceptions.")
    }
  })
}
