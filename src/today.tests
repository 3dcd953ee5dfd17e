import calls { Seen }
import test_tabs { BrowserTab, css }
import server/scenarios { becomes_true, move_clock, wait }
import ../share/rulings { years }
import ./account { joined }
import ./families
import ./household {
  Household, add_child, add_question, answer, mia_and_leo, okafors, set_put_away, settle,
}
import ./main { play }
import ./pages { today_of }

with scenarios

// Mia has a question under each of the five answers.
fn full_book() -> Household {
  (home, _, _) = mia_and_leo()
  _ = settle(home, "Pour a drink", years(2, 6), years(3, 4))
  _ = settle(home, "Ride a scooter", years(4, 10), years(6, 8))
  _ = settle(home, "Swim in the sea", years(3, none), years(2, 12))
  _ = settle(home, "Use the oven", years(5, 12), years(7, 12))
  _ = settle(home, "Ride a quad bike", years(5, 12), years(none, none))
  answer(home, home.tom, add_question(home, "Chew gum", topic: :food), years(0, 0))
  home
}

fn group(tab: BrowserTab, verdict: Verdict) -> List<Text> {
  tab.texts(css(".is-{verdict.name} li a"))
}

test "the nanny picks a child, and sees that child's answers" with test_tabs {
  play(() => {
    home = full_book()
    tab = home.nia.open_tab("/books/{home.id}")
    expect tab.texts(css("main hgroup > *")) == ["May Mia…", "Monday, March 1, 2027"]
    expect tab.count(css(".alert")) == 0
    expect tab.texts(css("[role=tab] small")) == ["6 years", "3 years, 5 months"]
    expect Verdict.all.map(verdict => group(tab, verdict)) == [
      ["Pour a drink"],
      ["Ride a scooter", "Swim in the sea"],
      ["Use the oven"],
      ["Ride a quad bike"],
      ["Chew gum"],
    ]
    expect tab.texts(css("main h2"))
      == ["Yes, even alone 1", "Only with an adult 2", "Not yet 1", "No 1", "Ask first 1"]
    expect tab.texts(css("main li small")) == [
      "Alone from 10, on Mar 1, 2031",
      "Never alone",
      "With an adult from 7, on Mar 1, 2028",
      "Waiting for Ann",
    ]

    tab.click(css("[role=tab] b", text: "Leo"))
    tab.reload()
    tab.click("Use the oven")
    tab.click("Today")
    expect tab.is_visible("May Leo…") and group(tab, :alone).is_empty()
    expect group(tab, :with_adult) == ["Pour a drink", "Swim in the sea"]
    expect group(tab, :not_yet) == ["Ride a scooter", "Use the oven"]
  })
}

test "a search that finds nothing offers to add the question" with test_tabs {
  play(() => {
    home = full_book()
    tab = home.nia.open_tab("/books/{home.id}")
    tab.type("Show topic", "Food and drink")
    expect tab.texts(css("main li a")) == ["Chew gum"]
    tab.type("Show topic", "All topics")
    tab.type("Search", "bike RIDE")
    expect tab.texts(css("main li a")) == ["Ride a quad bike"]

    tab.type("Search", "Ride a pony")
    tab.click("Add it as a question")
    tab.click("Add question")
    expect group(tab, :ask_first) == ["Ride a pony"] and tab.is_visible("Waiting for Ann and Tom")
  })
}

test "a search ignores a closing question mark or full stop" with test_tabs {
  play(() => {
    home = okafors()
    _ = add_child(home, "Mia", "2021-03-01")
    _ = (add_question(home, "Ride a scooter"), add_question(home, "Swim in the sea?"))
    tab = home.nia.open_tab("/books/{home.id}")
    for search in ["Ride a scooter?", "ride a scooter.", "scooter ?"] {
      expect found_by(tab, search) == ["Ride a scooter"]
    }

    for search in ["sea", "sea?", "sea? swim"] {
      expect found_by(tab, search) == ["Swim in the sea?"]
    }

    expect found_by(tab, "?") == ["Ride a scooter", "Swim in the sea?"]
    expect found_by(tab, "Ride a bike?") == []
  })
}

test "a search ignores accents, though an accent makes another question" with test_tabs {
  play(() => {
    (home, mia, _) = mia_and_leo()
    _ = (add_question(home, "Go to the café"), add_question(home, "Go to the park"))
    tab = today_of(home, mia)
    for search in ["cafe", "CAFÉ?"] { expect found_by(tab, search) == ["Go to the café"] }

    _ = add_question(home, "Go to the cafe")
    wait(3s)
    for search in ["cafe", "CAFÉ?"] {
      expect found_by(tab, search).sorted() == ["Go to the cafe", "Go to the café"]
    }
  })
}

fn found_by(tab: BrowserTab, search: Str) -> List<Text> {
  tab.type("Search", search)
  tab.texts(css("main li a"))
}

test "a topic that was chosen can still be seen and cleared once the phone is upright"
    with test_tabs {
  play(() => {
    home = full_book()
    tab = home.nia.open_tab("/books/{home.id}")
    tab.resize(844, 390)
    tab.type("Show topic", "Food and drink")
    tab.resize(390, 844)
    expect tab.is_visible("Show topic")
    tab.type("Show topic", "All topics")
    expect group(tab, :not_ever) == ["Ride a quad bike"]
  })
}

test "on any screen and on paper, Today shows whatever is keeping questions off it" with test_tabs {
  set_time_limit(2m)
  (field, choice) = each(("Search", "gum"), ("Show topic", "Food and drink"))
  play(() => {
    home = full_book()
    tab = home.nia.open_tab("/books/{home.id}")
    tab.type(field, choice)
    for width in [1280, 640, 320] {
      for is_printing in [false, true] {
        tab.resize(width, 800)
        tab.set_printing(is_printing)
        expect tab.texts(css("main li a")) == ["Chew gum"] and tab.is_visible(field)
        expect not tab.overflows_horizontally(css("html"))
      }
    }
  })
}

test "an open screen follows the parents' answers, and shows their notes" with test_tabs {
  play(() => {
    home = okafors()
    _ = add_child(home, "Mia", "2021-03-01")
    scooter = settle(home, "Ride a scooter", years(3, 5), years(3, 5))
    tab = home.nia.open_tab("/books/{home.id}")
    answer(home, home.tom, scooter, years(3, 9), note: "Helmet on")
    expect becomes_true(3s, () => group(tab, :with_adult) == ["Ride a scooter"])
    expect tab.texts(css(".note")) == ["“Helmet on” – Tom"]

    set_put_away(home, home.ann, scooter, true)
    expect becomes_true(3s, () => tab.count(css("main li")) == 0)
  })
}

// A scene starts at 09:00 UTC, which is 22:00 in Auckland.
test "the answer changes at the family's midnight, on a screen that's left open" with test_tabs {
  play(() => {
    home = okafors(zone: "Pacific/Auckland")
    _ = add_child(home, "Mia", "2021-03-02")
    _ = settle(home, "Ride a scooter", years(3, 6), years(3, 5))
    move_clock(1h + 55m)
    tab = home.nia.open_tab("/books/{home.id}")
    expect group(tab, :with_adult) == ["Ride a scooter"]
    wait(5m)
    expect group(tab, :alone) == ["Ride a scooter"] and tab.is_visible("Tuesday, March 2, 2027")
  })
}

test "a removed child's screen doesn't turn into a sibling's" with test_tabs {
  play(() => {
    home = full_book()
    leo = copy home.nia.send(Server.children.list(home.id))[1]
    tab = today_of(home, leo)
    home.ann.send(Server.children.remove(home.id, Seen.of(leo)))
    expect becomes_true(3s, () => tab.is_visible("Show the others"))
    expect tab.count(css("main li")) == 0
  })
}

test "Today is still for the child who was picked, after a reload on another screen"
    with test_tabs {
  play(() => {
    home = full_book()
    tab = home.nia.open_tab("/books/{home.id}")
    tab.click(css("[role=tab] b", text: "Leo"))
    tab.click("Coming up")
    tab.reload()
    tab.click("Today")
    expect tab.texts(css("h1")) == ["May Leo…"]
  })
}

test "an open screen doesn't turn into an older child's when one is added" with test_tabs {
  play(() => {
    home = full_book()
    tab = home.nia.open_tab("/books/{home.id}")
    tab.click(css("[role=tab] b", text: "Mia"))
    _ = add_child(home, "Zed", "2012-01-01")
    expect becomes_true(3s, () => tab.count(css("[role=tab]")) == 3)
    expect tab.texts(css("h1")) == ["May Mia…"]
  })
}

test "a new book says what it needs next, and a stranger can't open it" with test_tabs {
  play(() => {
    ann = joined("Ann")
    id = ann.send(Server.families.start("The Okafors", "UTC"))
    tab = ann.open_tab("/books/{id}")
    tab.click("Add your children")
    tab.type("Child's name", "Mia")
    tab.type("Child's birthday", "2021-03-01")
    tab.click("Add child")
    tab.click("Today")
    expect tab.is_visible("Invite them") and tab.is_visible("Begin with some ideas")
    expect joined("Mal")
      .open_tab("/books/{id}")
      .is_visible("That rule book doesn't exist, or you aren't in its family.")
  })
}

test "no order of clicks and typing breaks a screen" with test_tabs {
  set_time_limit(2m)
  play(() => {
    home = full_book()
    [home.ann, home.nia][each(0..2)].open_tab("/books/{home.id}").run_random_steps(150)
  })
}
