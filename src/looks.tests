// These measure the screens in a real browser.
import calls { Edit }
import test_tabs { BrowserTab, css }
import server/scenarios { becomes_true }
import ../share/ages { day }
import ../share/exceptions { Answer, NoteText }
import ../share/rulings { years }
import ./account { joined }
import ./children
import ./families
import ./household {
  Household, Siblings, add_child, add_question, answer, brought_in, edit_child, exception, give,
  invite, make_exception, okafors, reword, settle, unanswered_siblings,
}
import ./main { play }
import ./pages { page_of, to_answer }
import ./state { Name, Wording }

with scenarios, test_tabs

// Text beside an icon would push it off the middle.
fn has_icon_on_its_own_line(tab: BrowserTab) -> Bool {
  (icon, whole) =
    (tab.bounding_box(css(".empty > svg")), tab.bounding_box(css(".empty:has(> svg)")))
  (icon.x + icon.width / 2.0 - (whole.x + whole.width / 2.0)).abs() < 1.0
}

test "an empty Coming up has its icon above its words" {
  play(() => {
    home = okafors()
    expect has_icon_on_its_own_line(home.nia.open_tab("/books/{home.id}/coming-up"))
  })
}

test "each screen of an empty book that has an icon has it above its words" {
  set_time_limit(2m)
  play(() => {
    home = okafors()
    tab = home.ann.open_tab("/books/{home.id}")
    var jammed = List<(Text, Int)>()
    for screen in tab.texts(css("nav a")) {
      tab.click(css("nav a", text: screen))
      if tab.count(css(".empty > svg")) == 0 { continue }
      for width in [390, 1280] {
        tab.resize(width, 800)
        if not has_icon_on_its_own_line(tab) { jammed.push((screen, width)) }
      }
    }

    expect jammed == []
  })
}

// Under these ages, each child is in the middle of a band, where its icon is.
test "a child's marker keeps clear of the icons on an age chart" {
  set_time_limit(2m)
  play(() => {
    home = okafors()
    for (name, born) in [("Leo", "2025-03-01"), ("Mia", "2021-03-01"), ("Zed", "2013-09-01")] {
      _ = add_child(home, Name(name), born)
    }

    swim = settle(home, "Swim", years(4, 8), years(4, 7))
    tab = page_of(home, home.ann, swim)
    for width in [320, 1280] {
      tab.resize(width, 800)
      (marks, icons) = (tab.bounding_boxes(css(".child-mark")), tab.bounding_boxes(css(".bar svg")))
      expect marks.size == 9 and icons.size == 9
      expect not marks.any(mark => icons.any(icon => mark.overlaps(icon)))
    }
  })
}

test "“Same as Tom” fits on a line and moves no other button, and its notice leaves the tabs clear" {
  set_time_limit(2m)
  width = each(320, 1280)
  play(() => {
    Siblings { home, scooter, peanuts, .. } = unanswered_siblings()
    answer(home, home.ann, peanuts, years(1, 3))
    tab = to_answer(home, home.ann)
    tab.resize(width, 800)
    save = tab.bounding_box("Save answer")
    answer(home, home.tom, scooter, years(5, 8))
    expect becomes_true(5s, () => tab.is_visible("Same as Tom"))
    moved = tab.bounding_box("Save answer")
    expect (moved.x, moved.width) == (save.x, save.width)
    same_as = tab.bounding_box("Same as Tom")
    expect same_as.height < save.height * 1.5 and not same_as.overlaps(save)

    tab.click("Same as Tom")
    expect not tab.bounding_box(css(".toast")).overlaps(tab.bounding_box(css("nav")))
  })
}

fn unbroken(letter: Str) -> Name { Name(letter.repeat(60)) }

test "a child's name of 60 unbroken letters doesn't make a phone scroll sideways" {
  screen = each("to-answer", "differences")
  play(() => {
    home = okafors()
    _ = add_child(home, unbroken("W"), "2021-03-01")
    _ = (add_question(home, "Ski"), settle(home, "Swim", years(3, 4), years(5, 8)))
    tab = home.ann.open_tab("/books/{home.id}/{screen}")
    tab.resize(390, 800)
    expect not tab.overflows_horizontally(css("html"))
  })
}

// Every text that someone can type is as long as it may be, with nowhere to break.
fn widest_book() -> (Household, Text) {
  ann = joined(unbroken("A"))
  id = ann.send(Server.families.start(unbroken("F"), "UTC"))
  (tom, nia) =
    (brought_in(ann, id, unbroken("T"), :parent), brought_in(ann, id, unbroken("N"), :nanny))
  home = Household { id, ann, tom, nia }
  invite(ann, id, unbroken("I"), :nanny)
  invite(tom, tom.send(Server.families.start(unbroken("G"), "UTC")), unbroken("N"), :nanny)
  child = add_child(home, unbroken("W"), "2021-06-01")
  edit_child(home, tom, child, unbroken("R"), "2021-06-01")
  ann.send(Server.children.add(id, children.Details {
    name: unbroken("M"),
    born: day("2025-05-05"),
  }))

  reminding = settle(home, Wording("U".repeat(140)), years(3, 4), years(3, 4))
  make_exception(home, ann, reminding, exception(child, years(9, 9)))
  give(home, ann, reminding, none)
  noted = add_question(home, "Ski")
  answer(home, ann, noted, years(3, 4), note: NoteText("C".repeat(200)))
  _ = reword(home, nia, noted, "Skate")
  offered = add_question(home, Wording("S".repeat(140)))
  give(home, tom, offered, Answer {
    limits: years(3, 4),
    exceptions: [exception(child, years(9, 9))],
  })

  question = add_question(home, Wording("Q".repeat(140)))
  answer(home, ann, question, years(3, 4), note: NoteText("O".repeat(200)))
  answer(home, tom, question, years(6, 8))
  make_exception(
    home,
    ann,
    question,
    exception(child, years(6, 9), note: NoteText("E".repeat(200))),
  )
  (home, question.id)
}

// A dialog scrolls by itself, and the page doesn't.
fn scrolls_sideways(tab: BrowserTab) -> Bool {
  tab.overflows_horizontally(css("html"))
    or (tab.count(css("dialog")) > 0 and tab.overflows_horizontally(css("dialog")))
}

test "no text that someone can type makes any screen scroll sideways on a phone" {
  set_time_limit(5m)
  width = each(320, 390)
  play(() => {
    (home, question_id) = widest_book()
    var too_wide = List<Text>()
    book = "/books/{home.id}"
    for_everyone = ["", "/coming-up", "/questions", "/questions/{question_id}", "/family"].map(
      it => book + it
    ) + ["/books", "/account"]
    for_parents = ["/to-answer", "/differences", "/family/history"].map(it => book + it)
    for (person, addresses) in [(home.ann, for_everyone + for_parents), (home.nia, for_everyone)] {
      tab = person.open_tab("/books")
      tab.resize(width, 800)
      for address in addresses {
        tab.visit(address)
        if scrolls_sideways(tab) { too_wide.push(address.replace(book, "")) }
      }
    }

    tab = home.ann.open_tab("/books")
    tab.resize(width, 800)
    for (screen, button) in [
      ("family", "Edit {unbroken("W")}"),
      ("family", "Remove {unbroken("W")}"),
      ("family", "Leave this family"),
      ("differences", "Agree with {unbroken("T")}"),
      ("differences", "Agree with {unbroken("T")} about {unbroken("W")}"),
      ("to-answer", css("article:has(.reminder) button", text: "Add an exception")),
      ("to-answer", "Same as {unbroken("T")}"),
    ] {
      tab.visit("{book}/{screen}")
      tab.click(button)
      if scrolls_sideways(tab) { too_wide.push(button.first_bytes(10)) }
    }

    expect too_wide == []
  })
}
