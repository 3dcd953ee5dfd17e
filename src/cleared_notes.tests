// Scenes in which a rewording clears an answer that had a note.
import calls { Seen }
import test_tabs { BrowserTab, css }
import server/scenarios { TestClient, kill, start, wait }
import ../share/exceptions { Answer }
import ../share/rulings { years }
import ./children
import ./household {
  Household, Siblings, answer, brought_in, deeds, entry, exception, give, reword, set_put_away,
  unanswered_siblings,
}
import ./leaving
import ./main { play }
import ./pages { choose, page_of, told }
import ./questions { Question }

with scenarios, test_tabs

const helmet = "Helmet on, pavement only"

// Ann's answer about the scooter had a note, before two rewordings and a restart.
fn reworded_twice() -> Siblings {
  book = unanswered_siblings()
  Siblings { home, scooter, peanuts, .. } = book
  set_put_away(home, home.nia, peanuts, true)
  answer(home, home.ann, scooter, years(3, 5), note: helmet)
  answer(home, home.tom, scooter, years(3, 5))
  once = reword(home, home.nia, scooter, "Ride a scooter!")
  kick = reword(home, home.nia, once, "Ride a kick scooter")
  kill()
  start([])
  Siblings { ..book, scooter: kick }
}

// Whether any screen of the book brings the note to their browser, shown or not.
fn is_sent_note(home: Household, person: TestClient, question: Question) -> Bool {
  tab = person.open_tab("/books/{home.id}", browser: "{person.name}'s phone")
  screens = ["to-answer", "differences", "coming-up", "questions", "family", "family/history"]
  for screen in screens { tab.visit("/books/{home.id}/{screen}") }
  tab.visit("/books/{home.id}/questions/{question.id}")
  tab.received_text().contains(helmet)
}

fn offered(tab: BrowserTab) -> List<Text> { tab.texts(css(".cleared-note .note")) }

test "a parent is shown the note that a rewording cleared, and can use it again" {
  play(() => {
    Siblings { home, mia, leo, scooter, .. } = reworded_twice()
    for child in [mia, leo] { expect told(home, child, scooter)[0] == "Ask first" }

    tab = home.ann.open_tab("/books/{home.id}/{each("to-answer", "questions/{scooter.id}")}")
    expect offered(tab) == ["“{helmet}”"] and tab.value("Note for the nanny") == ""
    expect [home.ann, home.tom, home.nia].map(it => is_sent_note(home, it, scooter))
      == [true, false, false]
    expect not deeds(home, home.ann).any(it => it.contains(helmet))

    tab.click("Use this note again")
    expect tab.value("Note for the nanny") == helmet
    choose(tab, "From 3", "From 5")
    tab.click("Save answer")
    expect offered(tab) == []
    answer(home, home.tom, scooter, years(3, 5))
    expect told(home, mia, scooter) == ["Yes, even alone", "“{helmet}” – Ann"]
  })
}

test "a cleared note goes when its parent answers without it, by the form or by “Same as Tom”" {
  is_copying = each(false, true)
  play(() => {
    Siblings { home, scooter, .. } = reworded_twice()
    answer(home, home.tom, scooter, years(3, 5))
    tab = page_of(home, home.ann, scooter)
    expect offered(tab) == ["“{helmet}”"]
    if not is_copying { choose(tab, "From 3", "From 5") }
    tab.click(if is_copying { "Same as Tom" } else { "Save answer" })
    expect entry(home, home.ann, scooter).mine == Answer { limits: years(3, 5) }
    expect not is_sent_note(home, home.ann, scooter) and not is_sent_note(home, home.nia, scooter)

    give(home, home.ann, scooter, none)
    expect not is_sent_note(home, home.ann, scooter)
  })
}

test "a cleared note goes when its parent leaves, and whoever takes her place isn't shown it" {
  play(() => {
    Siblings { home, scooter, .. } = reworded_twice()
    if each(false, true) { set_put_away(home, home.nia, scooter, true) }
    home.ann.send(Server.leaving.leave(home.id))
    eve = brought_in(home.tom, home.id, "Eve", :parent)
    expect not [eve, home.tom, home.nia].any(it => is_sent_note(home, it, scooter))
  })
}

test "a cleared note outlasts its question's being put away" {
  play(() => {
    Siblings { home, scooter, .. } = reworded_twice()
    for is_put_away in [true, false] { set_put_away(home, home.nia, scooter, is_put_away) }
    expect offered(page_of(home, home.ann, scooter)) == ["“{helmet}”"]
  })
}

test "a note isn't kept if its answer is taken back, or if it's blank or an exception's" {
  play(() => {
    Siblings { home, mia, scooter, peanuts, .. } = unanswered_siblings()
    answer(home, home.ann, scooter, years(3, 5), note: helmet)
    give(home, home.ann, scooter, none)
    expect not is_sent_note(home, home.ann, reword(home, home.nia, scooter, "Ride a scooter!"))

    allergy = exception(mia, years(none, none), note: "Allergic")
    give(home, home.ann, peanuts, Answer { limits: years(1, 3), note: " ", exceptions: [allergy] })
    tab = page_of(home, home.ann, reword(home, home.nia, peanuts, "Eat peanuts"))
    expect not tab.is_visible("Use this note again")
      and not tab.received_text().contains("Allergic")
    expect tab.texts(css("legend")) == ["You had an exception for Mia"]
  })
}

test "each parent is shown their own cleared note, which is the last one that they saved" {
  play(() => {
    Siblings { home, scooter, .. } = unanswered_siblings()
    answer(home, home.ann, scooter, years(3, 5), note: "Helmet on")
    answer(home, home.tom, scooter, years(3, 5), note: "Pavement only")
    kick = reword(home, home.nia, scooter, "Ride a kick scooter")
    (anns, toms) = (page_of(home, home.ann, kick), page_of(home, home.tom, kick))
    expect offered(anns) == ["“Helmet on”"] and offered(toms) == ["“Pavement only”"]

    anns.type("Note for the nanny", "Slowly")
    anns.click("Use this note again")
    expect anns.value("Note for the nanny") == "Helmet on"
    anns.type("Note for the nanny", "Helmet and pads")
    choose(anns, "From 3", "From 5")
    anns.click("Save answer")

    _ = reword(home, home.nia, kick, "Ride a bike")
    wait(3s)
    expect offered(anns) == ["“Helmet and pads”"] and offered(toms) == ["“Pavement only”"]
  })
}

test "a cleared note stays through a refusal, and when the reminder beside it goes with its child" {
  play(() => {
    Siblings { home, mia, peanuts: original, .. } = unanswered_siblings()
    allergy = exception(mia, years(none, none), note: "Allergic")
    give(home, home.ann, original, Answer {
      limits: years(1, 3),
      note: "Thinly",
      exceptions: [allergy],
    })

    peanuts = reword(home, home.nia, original, "Eat peanuts")
    tab = page_of(home, home.ann, peanuts)
    reminder = "You had an exception for Mia"
    expect offered(tab) == ["“Thinly”"] and tab.is_visible(reminder)

    tab.click("Use this note again")
    choose(tab, "From 1", "From 3")
    tab.click("Save answer")
    expect tab.has_text(css("form"), "Make an exception for Mia, or say that none is needed.")
    expect offered(tab) == ["“Thinly”"] and tab.is_visible(reminder)
    expect ["With an adult", "Alone", "Note for the nanny"].map(it => tab.value(it))
      == ["12", "36", "Thinly"]

    home.tom.send(Server.children.remove(home.id, Seen.of(mia)))
    wait(3s)
    expect offered(tab) == ["“Thinly”"] and not tab.is_visible(reminder)
    tab.click("Save answer")
    expect entry(home, home.ann, peanuts).mine == Answer { limits: years(1, 3), note: "Thinly" }
  })
}
