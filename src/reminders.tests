// Scenes in which an exception is cleared, and its parent has to decide again.
import calls { Edit, Seen }
import tasks
import test_tabs { css }
import server/scenarios { kill, start, wait }
import ../share/exceptions { Answer }
import ../share/rulings { years }
import ./children { Child }
import ./household {
  Siblings, agree, allergic_mia, answer, brought_in, edit_child, entry, exception, give, giving,
  make_exception, reword, set_put_away, siblings, verdicts,
}
import ./main { play }
import ./pages { choose, page_of, to_answer }
import ./questions

with scenarios

test "fixing a typo doesn't make an allergy forgotten" with test_tabs {
  play(() => {
    Siblings { home, peanuts: original, .. } = allergic_mia()
    peanuts = reword(home, home.nia, reword(home, home.nia, original, "Eat penuts"), "Eat peanuts")
    toms = to_answer(home, home.tom)
    expect toms.count(css(".reminder")) == 0
    choose(toms, "From 1", "From 3")
    toms.click("Save answer")

    tab = to_answer(home, home.ann)
    expect tab.texts(css("legend")) == ["You had an exception for Mia"]
    expect not tab.is_checked("Mia needs no exception") and not tab.screen().contains("Allergic")
    choose(tab, "From 1", "From 3")
    tab.click("Save answer")
    expect tab.has_text(css("form"), "Make an exception for Mia, or say that none is needed.")
    expect verdicts(home, peanuts) == [("Mia", :ask_first), ("Leo", :ask_first)]

    tab.click("Make an exception for Mia")
    expect tab.value("With an adult for Mia") == ""
    choose(tab, "Never", "Never", whose: " for Mia")
    tab.click("Save answer")
    expect verdicts(home, peanuts) == [("Mia", :not_ever), ("Leo", :alone)]

    tab.visit("/books/{home.id}/questions/{peanuts.id}")
    tab.click("Take back my answer")
    expect tab.has_text(css("dialog"), "Your exceptions will be cleared too")
    tab.click("Take it back")
    expect tab.texts(css("legend")) == ["You had an exception for Mia"]
    choose(tab, "From 1", "From 3")
    tab.click("Mia needs no exception")
    tab.click("Save answer")
    expect verdicts(home, peanuts) == [("Mia", :alone), ("Leo", :alone)]
    expect tab.count(css("legend")) == 0 and entry(home, home.ann, peanuts).reminders.is_empty()
  })
}

test "an open form loses its exception to a rewording, and shows the reminder" with test_tabs {
  play(() => {
    Siblings { home, peanuts, .. } = allergic_mia()
    tab = page_of(home, home.ann, peanuts)
    tab.type("Alone", "From 4")
    _ = reword(home, home.nia, peanuts, "Eat peanuts")
    wait(3s)
    expect tab.texts(css("legend")) == ["You had an exception for Mia"]
    expect tab.count(css("form select")) == 2 and not tab.is_checked("Mia needs no exception")
  })
}

test "an unsaved tick on “needs no exception” doesn't outlast a further rewording" with test_tabs {
  play(() => {
    Siblings { home, peanuts: original, .. } = allergic_mia()
    peanuts = reword(home, home.nia, original, "Eat jam")
    tab = page_of(home, home.ann, peanuts)
    tab.type("Note for the nanny", "Thinly")
    tab.click("Mia needs no exception")
    meanwhile = each("watching", "reloading", "away")
    if meanwhile == "away" { tab.click("Questions") }
    _ = reword(home, home.nia, peanuts, "Eat peanuts")
    wait(3s)
    if meanwhile == "reloading" { tab.reload() }
    if meanwhile == "away" { tab.back() }
    expect tab.is_visible("Eat peanuts") and not tab.is_checked("Mia needs no exception")
  })
}

test "a saved tick on “needs no exception” doesn't come back with the next reminder"
    with test_tabs {
  play(() => {
    Siblings { home, mia, peanuts, .. } = allergic_mia()
    give(home, home.ann, peanuts, none)
    tab = page_of(home, home.ann, peanuts)
    choose(tab, "From 1", "From 3")
    tab.click("Mia needs no exception")
    tab.click("Save answer")

    // The page never draws what's between these two.
    tab.set_network(:offline)
    make_exception(home, home.ann, peanuts, exception(mia, years(none, none)))
    give(home, home.ann, peanuts, none)
    tab.set_network(:ok)
    wait(1m)
    expect not tab.is_checked("Mia needs no exception")
  })
}

test "each reminded child takes a decision of their own, from their own parent" {
  play(() => {
    Siblings { home, mia, leo, peanuts: original, .. } = allergic_mia()
    make_exception(home, home.ann, original, exception(leo, years(1, 3)))
    make_exception(home, home.tom, original, exception(leo, years(4, 6)))
    peanuts = reword(home, home.nia, original, "Eat peanuts")
    kill()
    start([])
    expect [home.ann, home.tom, home.nia].map(it => entry(home, it, peanuts).reminders)
      == [[mia.id, leo.id], [leo.id], []]

    plain = Answer { limits: years(1, 3) }
    give(home, home.tom, peanuts, plain, need_none: [mia, leo])
    give(home, home.ann, peanuts, none, need_none: [mia, leo])
    for (decided, forgotten) in [(mia, leo), (leo, mia)] {
      expect give(home, home.ann, peanuts, plain, need_none: [decided]) fails e
        and e.message.contains(forgotten.details.name)
    }

    excepting = Answer { ..plain, exceptions: [exception(mia, years(none, none))] }
    expect give(home, home.ann, peanuts, excepting) fails e and e.message.contains("Leo")
    give(home, home.ann, peanuts, excepting, need_none: [leo])
    expect verdicts(home, peanuts) == [("Mia", :not_ever), ("Leo", :alone)]
  })
}

test "a reminder follows a new name, outlasts a spell put away, and goes with its child"
    with test_tabs {
  play(() => {
    Siblings { home, mia, peanuts, .. } = allergic_mia()
    give(home, home.ann, peanuts, none)
    amelia = Child { ..mia, details: children.Details { ..mia.details, name: "Amelia" } }
    edit_child(home, home.tom, mia, "Amelia", "2021-03-01")
    agree(home, home.ann)
    for is_put_away in [true, false] { set_put_away(home, home.nia, peanuts, is_put_away) }
    expect page_of(home, home.ann, peanuts).texts(css("legend"))
      == ["You had an exception for Amelia"]

    set_put_away(home, home.nia, peanuts, true)
    home.tom.send(Server.children.remove(home.id, Seen.of(amelia)))
    set_put_away(home, home.nia, peanuts, false)
    answer(home, home.ann, peanuts, years(1, 3))
    expect verdicts(home, peanuts) == [("Leo", :alone)]
  })
}

test "a leaving parent's exceptions and reminders go with them, and the other's stay"
    with test_tabs {
  play(() => {
    Siblings { home, mia, leo, scooter, peanuts } = allergic_mia()
    make_exception(home, home.tom, peanuts, exception(leo, years(4, 6)))
    for parent in [home.ann, home.tom] {
      make_exception(home, parent, scooter, exception(mia, years(9, 9)))
      give(home, parent, scooter, none)
    }

    tab = home.ann.open_tab("/books/{home.id}/family")
    tab.click("Leave this family")
    expect tab.has_text(css("dialog"), "with your exceptions and reminders")
    tab.click("Leave")
    expect verdicts(home, peanuts) == [("Mia", :ask_first), ("Leo", :ask_first)]

    eve = brought_in(home.tom, home.id, "Eve", :parent)
    for question in [scooter, peanuts] {
      expect entry(home, eve, question).mine is none
        and entry(home, eve, question).reminders.is_empty()
    }

    answer(home, eve, peanuts, years(1, 3))
    expect verdicts(home, peanuts) == [("Mia", :alone), ("Leo", :not_yet)]
    expect entry(home, home.tom, scooter).reminders == [mia.id]
  })
}

test "an exception that races a rewording is refused, or leaves a reminder" {
  play(() => {
    Siblings { home, mia, peanuts, .. } = siblings()
    plain = Answer { limits: years(1, 3) }
    excepting =
      giving(home, peanuts, plain, Answer { ..plain, exceptions: [exception(mia, years(4, 6))] })
    change = Edit.of(peanuts.details, questions.Details { ..peanuts.details, wording: "Eat nuts" })
    replies = simulate(only: [], () => tasks.map_index(2, i => {
      if i == 0 { return home.ann.post_call(excepting) }
      home.nia.post_call(Server.questions.update(home.id, peanuts.id, change))
    }))

    left = entry(home, home.ann, peanuts)
    expect left.mine is none and left.reminders.has(mia.id) == replies[0].body.contains(mia.id)
  })
}
