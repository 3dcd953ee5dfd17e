// Scenes for the screen on which parents see where they differ.
import test_tabs { css }
import server/scenarios { wait }
import ../share/exceptions { Answer }
import ../share/rulings { Limits, years }
import ./household {
  Siblings, add_child, add_question, allergic_mia, answer, deeds, entry, exception, make_exception,
  okafors, set_put_away, settle, siblings, unanswered_siblings,
}
import ./main { play }
import ./pages { told }

with scenarios

test "parents see where they differ, beginning with what matters to a child today" with test_tabs {
  play(() => {
    home = okafors()
    _ = (add_child(home, "Mia", "2021-01-01"), add_child(home, "Leo", "2025-01-01"))
    _ = settle(home, "Use the oven", years(8, 12), years(none, none))
    _ = settle(home, "Ride a scooter", years(4, 10), years(5, 6))

    // None of these is a difference.
    answer(
      home,
      home.tom,
      settle(home, "Draw", years(1, 2), years(1, 2)),
      years(1, 2),
      note: "Not on walls",
    )
    answer(home, home.ann, add_question(home, "Chew gum"), years(9, 9))
    set_put_away(home, home.nia, settle(home, "Ski", years(3, 9), years(4, 9)), true)

    tab = home.ann.open_tab("/books/{home.id}/differences")
    expect tab.texts(css("article hgroup > *")) == [
      "Ride a scooter",
      "What applies: with an adult from 5, alone from 10",
      "Use the oven",
      "What applies: never",
    ]
    expect tab.texts(css(".bar-label > *"))[..4]
      == ["You", "With an adult from 4, alone from 10", "Tom", "With an adult from 5, alone from 6"]
    expect tab.texts(css(".clash"))
      == ["For Mia today, you'd say “Only with an adult” and Tom would say “Yes, even alone”."]
    expect tab.texts(css("nav .count")) == ["2"]
  })
}

test "agreeing changes only your own ages, and keeps your note" with test_tabs {
  play(() => {
    home = okafors()
    scooter = settle(home, "Ride a scooter", years(4, 10), years(5, 6))
    answer(home, home.tom, scooter, years(5, 6), note: "Helmet on")
    tab = home.tom.open_tab("/books/{home.id}/differences")
    tab.click("Agree with Ann")
    tab.click("Agree")
    expect tab.is_visible("You agree on everything that you've both answered.")
    expect entry(home, home.tom, scooter).mine == Answer { limits: years(4, 10), note: "Helmet on" }
    expect entry(home, home.ann, scooter).mine == Answer { limits: years(4, 10) }
  })
}

test "a parent agrees only to the ages that they were shown" with test_tabs {
  play(() => {
    home = okafors()
    scooter = settle(home, "Ride a scooter", years(4, 10), years(5, 12))
    tab = home.tom.open_tab("/books/{home.id}/differences")
    tab.click("Agree with Ann")
    expect tab.is_visible("Your answer will be: with an adult from 4, alone from 10.")
    answer(home, home.ann, scooter, years(0, 0))
    wait(3s)
    tab.click("Agree")
    expect entry(home, home.nia, scooter).rule == years(4, 10)
  })
}

test "the nanny isn't shown where the parents differ" with test_tabs {
  play(() => {
    home = okafors()
    _ = settle(home, "Ride a scooter", years(4, 10), years(5, 6))
    tab = home.nia.open_tab("/books/{home.id}")
    expect not tab.has_text(css("nav"), "Differences") and not tab.has_text(css("nav"), "To answer")
    tab.visit("/books/{home.id}/differences")
    expect tab.is_visible("Only a parent can see where the parents differ.")
  })
}

// A scene starts at 09:00 UTC on 1 March, when it's still 28 February in Honolulu.
test "one age is enough to differ, and what matters today goes by the family's date"
    with test_tabs {
  play(() => {
    home = okafors(zone: "Pacific/Honolulu")
    _ = add_child(home, "Mia", "2021-03-01")
    _ = settle(home, "Use the oven", years(5, 12), years(6, 12))
    expect home.tom.open_tab("/books/{home.id}/differences").texts(css(".clash"))
      == ["For Mia today, you'd say “Not yet” and Ann would say “Only with an adult”."]
  })
}

test "an exception is a difference about its child alone" with test_tabs {
  play(() => {
    Siblings { home, mia, peanuts, .. } = allergic_mia()
    tab = home.tom.open_tab("/books/{home.id}/differences")
    card = "[aria-label='Eat peanut butter']"
    expect tab.texts(css("nav .count")) == ["2"]
    expect tab.texts(css("{card} :is(hgroup > *, .bar-label > *, .clash, button)")) == [
      "Eat peanut butter",
      "What applies in general: with an adult from 1, alone from 3",
      "For Mia",
      "What applies: never",
      "You",
      "With an adult from 1, alone from 3",
      "Ann",
      "Never",
      "For Mia today, you'd say “Yes, even alone” and Ann would say “No”.",
      "Agree with Ann about Mia",
    ]

    tab.click("Agree with Ann about Mia")
    expect tab.is_visible("Your exception for Mia will be: never.")
    tab.click("Agree")
    expect tab.texts(css("nav .count")) == ["1"] and tab.count(css(card)) == 0
    expect entry(home, home.tom, peanuts).mine
      == Answer { limits: years(1, 3), exceptions: [exception(mia, years(none, none))] }
  })
}

test "agreeing about a child keeps your note, and leaves the general difference" with test_tabs {
  play(() => {
    Siblings { home, mia, leo, scooter, .. } = siblings()
    make_exception(home, home.ann, scooter, exception(mia, years(3, 6)))
    toms = Limits { with_adult: :from(60), alone: :from(78) }
    make_exception(home, home.tom, scooter, exception(mia, toms, note: "Helmet on"))
    tab = home.tom.open_tab("/books/{home.id}/differences")
    expect tab.texts(css("nav .count")) == ["1"]
    expect tab.texts(css("article button")) == ["Agree with Ann", "Agree with Ann about Mia"]

    tab.click("Agree with Ann about Mia")
    tab.click("Agree")
    expect told(home, mia, scooter) == ["Yes, even alone", "Just for Mia", "“Helmet on” – Tom"]
    expect told(home, leo, scooter)[0] == "Not yet"
    expect tab.texts(css("article button")) == ["Agree with Ann"]
    expect tab.texts(css(".clash"))
      == ["For Leo today, you'd say “Not yet” and Ann would say “Only with an adult”."]
  })
}

test "agreeing about a child keeps your exception, even if it then has your general ages"
    with test_tabs {
  play(() => {
    Siblings { home, mia, scooter, .. } = unanswered_siblings()
    for parent in [home.ann, home.tom] { answer(home, parent, scooter, years(3, 5)) }
    make_exception(home, home.ann, scooter, exception(mia, years(7, 9), note: "Bad knee"))
    tab = home.ann.open_tab("/books/{home.id}/differences")
    tab.click("Agree with Tom about Mia")
    tab.click("Agree")
    expect entry(home, home.ann, scooter).mine
      == Answer { limits: years(3, 5), exceptions: [exception(mia, years(3, 5), note: "Bad knee")] }
    expect told(home, mia, scooter) == ["Yes, even alone", "“Bad knee” – Ann"]
    expect tab.is_visible("You agree on everything that you've both answered.")
    expect deeds(home, home.ann)[0] == "Ann changed their answer to “Ride a scooter”"
  })
}

test "agreeing with the general ages keeps your exceptions" with test_tabs {
  play(() => {
    Siblings { home, mia, leo, scooter, .. } = siblings()
    make_exception(home, home.tom, scooter, exception(leo, years(7, 10)))
    tab = home.tom.open_tab("/books/{home.id}/differences")
    tab.click("Agree with Ann")
    expect tab.has_text(css("dialog"), "alone from 4. Your exceptions stay as they are.")
    tab.click("Agree")
    expect told(home, mia, scooter) == ["Yes, even alone"]
    expect told(home, leo, scooter)
      == ["Not yet", "Just for Leo", "With an adult from 7, on Sep 10, 2030"]
    expect tab.texts(css("nav .count")) == ["1"]
    expect tab.texts(css("article button")) == ["Agree with Ann about Leo"]
  })
}
