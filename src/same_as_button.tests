// Scenes in which a parent presses "Same as Tom".
import test_tabs { BrowserTab, css }
import server/scenarios { wait }
import ../share/exceptions { Answer }
import ../share/rulings { Limits, years }
import ./household {
  Siblings, add_child, add_question, allergic_mia, answer, deeds, entry, exception, give,
  unanswered_siblings,
}
import ./interruptions { Interruption }
import ./leaving
import ./main { play }
import ./pages { add_exception, choose, page_of, to_answer, told }

with scenarios, test_tabs

fn is_offered(tab: BrowserTab) -> Bool {
  tab.texts(css("button")).any(it => it.starts_with("Same as"))
}

// The press reaches the server only once `meanwhile` has happened.
fn press_slowly(tab: BrowserTab, meanwhile: fn()) {
  tab.set_network(:late_request(3s))
  tab.click("Same as Tom")
  meanwhile()
  wait(6s)
}

test "Ann goes along with Tom in one press, and doesn't follow his later change" {
  play(() => {
    Siblings { home, mia, leo, scooter, .. } = unanswered_siblings()
    answer(home, home.tom, scooter, years(5, 8), note: "Helmet on")
    tab = to_answer(home, home.ann)
    expect tab.texts(css("nav .count")) == ["2"]
    expect tab.texts(css("article :is(h2, footer > button:not([aria-haspopup]))"))
      == ["Ride a scooter", "Save answer", "Same as Tom", "Eat peanut butter", "Save answer"]

    tab.click("Same as Tom")
    expect tab.is_visible(
      "Your answer to “Ride a scooter” is saved: with an adult from 5, alone from 8."
    )
    expect told(home, mia, scooter)
      == ["Only with an adult", "Alone from 8, on Mar 1, 2029", "“Helmet on” – Tom"]
    expect told(home, leo, scooter)[0] == "Not yet"
    expect tab.texts(css("nav a:has(.count)")) == ["To answer 1"]
    expect deeds(home, home.ann)[0] == "Ann answered “Ride a scooter”"
    tab.click("Differences")
    expect tab.is_visible("You agree on everything that you've both answered.")

    answer(home, home.tom, scooter, years(3, 4))
    wait(3s)
    expect entry(home, home.ann, scooter).mine == Answer { limits: years(5, 8) }
    expect told(home, mia, scooter)[0] == "Only with an adult"
    expect tab.texts(css("nav a:has(.count)")) == ["To answer 1", "Differences 1"]
  })
}

test "Tom gets Ann's exception without her note or his typing, and keeps it when she drops hers" {
  play(() => {
    Siblings { home, mia, leo, peanuts, .. } = unanswered_siblings()
    allergy = exception(mia, years(none, none), note: "Allergic")
    give(home, home.ann, peanuts, Answer { limits: years(1, 3), exceptions: [allergy] })
    tab = page_of(home, home.tom, peanuts)
    tab.type("Note for the nanny", "Smooth only")
    tab.click("Same as Ann")
    expect tab.is_visible(
      "Your answer to “Eat peanut butter” is saved: with an adult from 1, alone from 3. It has an exception for Mia."
    )
    expect entry(home, home.tom, peanuts).mine
      == Answer { limits: years(1, 3), exceptions: [exception(mia, years(none, none))] }
    expect ["With an adult", "Alone", "Note for the nanny", "Alone for Mia"].map(
      it => tab.value(it)
    ) == ["12", "36", "", "never"]
    expect not is_offered(tab) and not tab.screen().contains("Smooth only")
    expect told(home, mia, peanuts) == ["No", "Just for Mia", "“Allergic” – Ann"]
    expect told(home, leo, peanuts) == ["Yes, even alone"]
    for person in [home.ann, home.tom, home.nia] {
      expect page_of(home, person, peanuts).texts(css("h3, .note"))
        == ["In general", "For Mia", "“Allergic” – Ann"]
    }

    answer(home, home.ann, peanuts, years(1, 3))
    expect told(home, mia, peanuts) == ["No", "Just for Mia"]
  })
}

test "nothing that Ann had typed before “Same as Tom” is saved later, or comes back" {
  play(() => {
    Siblings { home, scooter, .. } = unanswered_siblings()
    answer(home, home.tom, scooter, years(5, 8))
    tab = if each(true, false) {
      to_answer(home, home.ann)
    } else {
      page_of(home, home.ann, scooter)
    }

    within = if tab.address().ends_with("to-answer") {
      "[aria-label='Ride a scooter']"
    } else {
      "main"
    }

    tab.type(css("{within} [aria-label='Alone']"), "From 12")
    tab.type(css("{within} [aria-label='Note for the nanny']"), "Not on the road")
    tab.click("Same as Tom")
    expect not tab.screen().contains("Not on the road")
    if each(true, false) { tab.reload() }
    expect not tab.screen().contains("Not on the road")

    if tab.address().ends_with("to-answer") { tab.visit("/books/{home.id}/questions/{scooter.id}") }

    tab.type("With an adult", "From 6")
    tab.click("Save answer")
    expect entry(home, home.ann, scooter).mine == Answer { limits: years(6, 8) }
  })
}

test "“Same as Tom” drops an exception that Ann had begun" {
  play(() => {
    Siblings { home, mia, scooter, .. } = unanswered_siblings()
    toms = Answer { limits: years(5, 8), exceptions: [exception(mia, years(7, 9))] }
    give(home, home.tom, scooter, toms)
    tab = page_of(home, home.ann, scooter)
    for name in ["Mia", "Leo"] { add_exception(tab, name) }
    choose(tab, "From 2", "From 3", whose: " for Mia")
    tab.click("Same as Tom")
    expect tab.texts(css("legend")) == ["Exception for Mia"]
    tab.click("Save answer")
    expect entry(home, home.ann, scooter).mine == toms and tab.count(css("[role=alert] *")) == 0
  })
}

test "“Same as Tom” copies his answer as it stands, and not as it stood when the page was opened" {
  play(() => {
    Siblings { home, mia, scooter, .. } = unanswered_siblings()
    answer(home, home.tom, scooter, years(5, 8))
    tab = to_answer(home, home.ann)
    later = Limits { with_adult: :from(78), alone: :from(108) }
    answer(home, home.tom, scooter, later)
    wait(3s)
    tab.click("Same as Tom")
    expect tab.screen().contains("is saved: with an adult from 6½, alone from 9.")
    expect entry(home, home.ann, scooter).mine == Answer { limits: later }
    expect told(home, mia, scooter) == ["Not yet", "With an adult from 6½, on Sep 1, 2027"]
  })
}

test "“Same as Tom” tells of each exception, even for a child who was added after the press" {
  play(() => {
    Siblings { home, mia, scooter, .. } = unanswered_siblings()
    answer(home, home.tom, scooter, years(5, 8))
    tab = to_answer(home, home.ann)
    press_slowly(tab, () => {
      zed = add_child(home, "Zed", "2026-01-01")
      give(home, home.tom, scooter, Answer {
        limits: years(none, none),
        exceptions: [exception(zed, years(6, 9)), exception(mia, years(7, 9))],
      })
    })

    expect tab.screen().contains("is saved: never. It has exceptions for Zed and Mia.")
  })
}

test "“Same as” is only offered to a parent, where just the other has answered" {
  play(() => {
    Siblings { home, scooter, peanuts, .. } = unanswered_siblings()
    answer(home, home.tom, scooter, years(5, 8))
    expect [home.ann, home.tom, home.nia].map(it => is_offered(page_of(home, it, scooter)))
      == [true, false, false]
    expect not is_offered(to_answer(home, home.tom))
      and not is_offered(page_of(home, home.ann, peanuts))

    home.tom.send(Server.leaving.leave(home.id))
    expect not is_offered(to_answer(home, home.ann))
  })
}

test "pressing “Same as Tom” on an old screen shows the reason, and saves nothing" (
  interruption: Interruption,
) {
  play(() => {
    book = unanswered_siblings()
    Siblings { home, scooter, .. } = book
    answer(home, home.tom, scooter, years(5, 8))
    tab = if each(true, false) {
      to_answer(home, home.ann)
    } else {
      page_of(home, home.ann, scooter)
    }

    // The page hears of the change either before the refusal or after it.
    if each(true, false) {
      press_slowly(tab, () => interruption.happen(book))
    } else {
      tab.set_network(:late_reply(10s), only: "/_calls/live")
      _ = add_question(home, "Swim")
      wait(2s)
      interruption.happen(book)
      tab.click("Same as Tom")
      wait(15s)
    }

    expect tab.screen().contains(interruption.reason) and not tab.screen().contains("is saved")
    expect entry(home, home.ann, scooter).mine?.limits
      == if interruption is :answered { years(7, 10) } else { none }
  })
}

test "a refused “Same as Tom” leaves Ann's typing as it was" {
  play(() => {
    Siblings { home, scooter, .. } = unanswered_siblings()
    answer(home, home.tom, scooter, years(5, 8))
    tab = page_of(home, home.ann, scooter)
    tab.type("Note for the nanny", "Not on the road")
    press_slowly(tab, () => give(home, home.tom, scooter, none))
    expect tab.screen().contains(Interruption.taken_back.reason)
    expect tab.value("Note for the nanny") == "Not on the road"
  })
}

test "“Same as Tom” is stopped once if the question is reworded and answered again as Ann looks" {
  play(() => {
    book = unanswered_siblings()
    Siblings { home, scooter, .. } = book
    answer(home, home.tom, scooter, years(5, 8))
    tab = if each(true, false) {
      to_answer(home, home.ann)
    } else {
      page_of(home, home.ann, scooter)
    }

    Interruption.reworded.happen(book)
    wait(3s)
    tab.click("Same as Tom")
    expect tab.has_text(css("body"), "has changed") and entry(home, home.ann, scooter).mine is none
    tab.click("Same as Tom")
    expect tab.screen().contains("Your answer to “Ride a bike” is saved")
  })
}

test "a reminded parent isn't offered “Same as Tom”, and is told why" {
  play(() => {
    Siblings { home, peanuts, .. } = allergic_mia()
    give(home, home.ann, peanuts, none)
    for tab in [to_answer(home, home.ann), page_of(home, home.ann, peanuts)] {
      expect not is_offered(tab)
      expect tab.is_visible(
        "“Same as Tom” isn't offered while you have an exception to decide about."
      )
    }
  })
}

test "a “Same as Tom” whose reply is lost is saved once, and Ann is still told the ages" {
  play(() => {
    Siblings { home, scooter, .. } = unanswered_siblings()
    answer(home, home.tom, scooter, years(5, 8))
    tab = to_answer(home, home.ann)
    tab.set_network(:lost_reply(1))
    tab.click("Same as Tom")
    expect test_tabs.becomes_true(
      30s,
      () => tab.screen().contains("with an adult from 5, alone from 8"),
    )
    expect deeds(home, home.ann).count(it => it.starts_with("Ann answered")) == 1
  })
}
