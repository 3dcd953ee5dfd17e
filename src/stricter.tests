// Scenes in which a parent makes their general ages later, and an exception stays earlier.
import test_tabs { BrowserTab, css }
import server/scenarios
import ../share/exceptions { Answer }
import ../share/rulings { years }
import ./exception_form { anns_form, choose }
import ./household {
  Siblings, add_question, copying, entry, exception, give, told, unanswered_siblings,
}
import ./main { play }

with scenarios, test_tabs

fn is_asked(tab: BrowserTab) -> Bool { tab.count(css("dialog")) > 0 }

test "a parent who says never is told of the child who still may" {
  play(() => {
    Siblings { home, mia, leo, .. } = unanswered_siblings()
    oven = add_question(home, "Use the oven")
    gloves = Answer {
      limits: years(1, 3),
      exceptions: [exception(mia, years(1, 3), note: "Gloves")],
    }

    give(home, home.ann, oven, gloves)
    _ = home.tom.send(copying(home, oven, "Ann"))
    kept = "Mia keeps your earlier ages: with an adult from 1, alone from 3."

    anns = anns_form(home, oven)
    choose(anns, "Never", "Never")
    anns.click("Save answer")
    expect anns.has_text(css("dialog"), kept)
    anns.click("Cancel")
    expect entry(home, home.ann, oven).mine == gloves and not anns.screen().contains("is saved")
    expect ["With an adult", "Alone"].map(it => anns.value(it)) == ["never", "never"]

    anns.click("Save answer")
    anns.click("Save anyway")
    expect entry(home, home.ann, oven).mine == Answer { ..gloves, limits: years(none, none) }
    expect told(home, leo, oven) == ["No"]
    expect told(home, mia, oven) == ["Yes, even alone", "Just for Mia", "“Gloves” – Ann"]

    toms = home.tom.open_tab("/books/{home.id}/differences")
    toms.click("Agree with Ann")
    expect toms.has_text(css("dialog"), kept)
    toms.click("Cancel")
    toms.click("Use the oven")
    choose(toms, "Never", "Never")
    toms.click("Remove exception for Mia")
    toms.click("Save answer")
    expect not is_asked(toms) and told(home, mia, oven)[0] == "No"
  })
}

// Ann's form, when she has said 5 and 8, but 2 and 4 for Leo and never for Mia.
fn mixed_answer(book: Siblings) -> BrowserTab {
  made = [exception(book.leo, years(2, 4)), exception(book.mia, years(none, none))]
  give(book.home, book.home.ann, book.scooter, Answer { limits: years(5, 8), exceptions: made })
  anns_form(book.home, book.scooter)
}

test "only a child who keeps an earlier age is named" {
  play(() => {
    tab = mixed_answer(unanswered_siblings())
    choose(tab, "From 5", "From 9")
    tab.click("Save answer")
    expect tab.has_text(
      css("dialog"),
      "Leo keeps your earlier ages: with an adult from 2, alone from 4.",
    )
    expect not tab.has_text(css("dialog"), "Mia")
  })
}

test "earlier ages, a new note and a changed exception are saved with no question" {
  typing = each(
    [("With an adult", "From 4"), ("Alone", "From 8")],
    [("Note for the nanny", "Helmet on"), ("Note for the nanny for Leo", "Slowly")],
    [("Alone", "From 9"), ("With an adult for Leo", "From 3")],
  )

  play(() => {
    tab = mixed_answer(unanswered_siblings())
    for (field, text) in typing { tab.type(field, text) }
    tab.click("Save answer")
    expect not is_asked(tab) and tab.is_visible("Your answer is saved.")
  })
}

test "so is a first answer, whatever its exceptions" {
  play(() => {
    Siblings { home, scooter, .. } = unanswered_siblings()
    tab = anns_form(home, scooter)
    choose(tab, "Never", "Never")
    tab.click("Add an exception")
    tab.click("For Mia")
    choose(tab, "From 1", "From 3", whose: " for Mia")
    tab.click("Save answer")
    expect not is_asked(tab) and tab.is_visible("Your answer is saved.")
  })
}
