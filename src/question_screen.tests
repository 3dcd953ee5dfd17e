// Scenes for one question's screen, and for the table that leads to it.
import test_tabs { css }
import server/scenarios
import ../share/rulings { Limits, years }
import ./household {
  Siblings, add_child, add_question, answer, entry, exception, make_exception, okafors, settle,
  siblings,
}
import ./main { play }
import ./pages { choose, page_of, told }

with scenarios

test "the nanny sees the ages that apply, and what they mean for each child" with test_tabs {
  play(() => {
    home = okafors()
    _ = (add_child(home, "Mia", "2017-09-01"), add_child(home, "Leo", "2022-06-01"))
    tab = page_of(home, home.nia, settle(home, "Ride a scooter", years(5, 8), years(4, 9)))
    expect tab.texts(css(".bar-label > *"))
      == ["What applies", "With an adult from 5, alone from 9"]
    expect tab.texts(css("#standings .verdict")) == ["Yes, even alone", "Not yet"]
    expect tab.texts(css("#standings p")) == ["Mia · 9 years, 6 months", "Leo · 4 years, 9 months"]
    expect tab.texts(css("#standings small")) == ["With an adult from 5, on Jun 1, 2027"]
    expect not tab.is_visible("Your answer")

    // The bar is 228 months long. Mia is 114 months old, and Leo is 57.
    expect ["not_yet", "with_adult", "alone"].map(
      it => tab.attribute(css(".stretch.is-{it}"), "style") else ""
    ) == ["flex-grow: 60;", "flex-grow: 48;", "flex-grow: 120;"]
    expect ["M", "L"].map(it => tab.attribute(css(".child-mark", text: it), "style") else "")
      == ["left: 50%;", "left: 25%;"]
    expect (tab.attribute(css(".axis span", text: "18"), "style") else "").starts_with("left: 94.7")
  })
}

test "a parent sees the other's answer after giving theirs, and can take theirs back"
    with test_tabs {
  play(() => {
    home = okafors()
    scooter = add_question(home, "Ride a scooter")
    answer(home, home.tom, scooter, years(0, none))
    tab = page_of(home, home.ann, scooter)
    expect tab.count(css(".bar")) == 0 and tab.has_text(css("main"), "Waiting for Ann")

    choose(tab, "From 18 months", "From 8")
    tab.click("Save answer")
    expect tab.texts(css(".bar-label b")) == ["What applies", "You", "Tom"]
    expect tab.texts(css(".bar-label small")) == [
      "With an adult from 18 months, never alone",
      "With an adult from 18 months, alone from 8",
      "With an adult at any age, never alone",
    ]

    tab.click("Take back my answer")
    tab.click("Take it back")
    expect tab.count(css(".bar")) == 0 and tab.value("Alone") == ""
    expect entry(home, home.tom, scooter).mine?.limits == years(0, none)
  })
}

test "a parent is shown what applies to a child, and not what they said themselves" with test_tabs {
  play(() => {
    home = okafors()
    _ = add_child(home, "Mia", "2017-09-01")
    tab = page_of(home, home.ann, settle(home, "Ride a quad bike", years(0, 0), years(none, none)))
    expect tab.texts(css("#standings .verdict")) == ["No"]
    expect tab.count(css(".stretch.is-not_ever")) == 2 and tab.count(css(".stretch")) == 3
  })
}

// The page has a copy of the server's way to find a child's ages, in site/src/entry_facts.stet.
test "a question's page gives each child the answer that Today does" (
  for_mia: Limits?,
  for_leo: Limits?,
) with test_tabs {
  set_time_limit(4m)
  play(() => {
    Siblings { home, mia, leo, peanuts, .. } = siblings()
    if for_mia is some(ages) {
      make_exception(home, home.ann, peanuts, exception(mia, ages))
    }

    if for_leo is some(ages) {
      make_exception(home, home.tom, peanuts, exception(leo, ages))
    }

    expect page_of(home, home.nia, peanuts).texts(css("#standings li > :not(p)"))
      == [mia, leo].flat_map(child => told(home, child, peanuts)).filter(it => it != "Never alone")
  })
}

test "a parent changes one of their ages, and a rewording then empties the form" with test_tabs {
  play(() => {
    home = okafors()
    scooter = settle(home, "Ride a scooter", years(5, 8), years(4, 9))
    tab = page_of(home, home.tom, scooter)
    tab.type("Alone", "From 7")
    tab.click("Save answer")
    expect entry(home, home.tom, scooter).mine?.limits == years(4, 7)

    tab.click("Edit")
    tab.type("May a child…", "Ride a bike")
    tab.click("Save")
    expect tab.has_text(css("main"), "Waiting for Ann and Tom") and tab.value("Alone") == ""
  })
}

test "the table of questions has the ages that apply, and sorts by age" with test_tabs {
  play(() => {
    home = okafors()
    _ = settle(home, "Bake", years(3, none), years(2, 12))
    _ = settle(home, "Cycle", years(4, 10), years(5, 8))
    _ = settle(home, "Draw", years(0, 2), years(0, 1))
    answer(home, home.ann, add_question(home, "Act"), years(1, 1))
    tab = home.nia.open_tab("/books/{home.id}/questions")
    tab.click("Alone")
    expect tab.texts(css("tbody td")).chunks(4).map(row => row.join(" | ")) == [
      "Draw | Other | Any age | From 2",
      "Cycle | Other | From 5 | From 10",
      "Bake | Other | From 3 | Never",
      "Act | Other | Ask first | Ask first",
    ]
  })
}
