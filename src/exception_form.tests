// Scenes in which a parent makes, changes and removes exceptions through the page.
import calls { Seen }
import test_tabs { css }
import server/scenarios { wait }
import ../share/exceptions { Answer }
import ../share/rulings { years }
import ./children
import ./household {
  Siblings, add_question, allergic_mia, entry, exception, make_exception, siblings,
}
import ./main { play }
import ./pages { add_exception, choose, page_of, to_answer }

with scenarios, test_tabs

test "a first answer and its exception are saved in one step" {
  play(() => {
    Siblings { home, leo, .. } = siblings()
    gum = add_question(home, "Chew gum")
    tab = to_answer(home, home.ann)
    expect tab.count(css("form :is(input, select)")) == 3
    choose(tab, "From 4", "From 5")
    add_exception(tab, "Leo")
    expect tab.is_focused("With an adult for Leo")
    tab.click("Save answer")
    expect tab.count(css(".exception .field-error")) == 2
    choose(tab, "From 5", "From 4", whose: " for Leo")
    tab.click("Save answer")
    expect tab.has_text(css("form"), "“Alone” can't be earlier than “With an adult”.")
    expect entry(home, home.ann, gum).mine is none

    choose(tab, "From 9", "Never", whose: " for Leo")
    tab.type("Note for the nanny for Leo", "He swallows it")
    tab.click("Save answer")
    expect entry(home, home.ann, gum).mine == Answer {
      limits: years(4, 5),
      exceptions: [exception(leo, years(9, none), note: "He swallows it")],
    }
  })
}

test "changing the general ages keeps an exception, and removing one keeps another" {
  play(() => {
    Siblings { home, mia, leo, peanuts, .. } = allergic_mia()
    tab = page_of(home, home.ann, peanuts)
    choose(tab, "From 2", "From 4")
    tab.click("Save answer")
    expect entry(home, home.ann, peanuts).mine == Answer {
      limits: years(2, 4),
      exceptions: [exception(mia, years(none, none), note: "Allergic")],
    }

    tab.click("Add an exception")
    expect tab.texts(css("[role=menuitem]")) == ["For Leo"]
    tab.click("For Leo")
    choose(tab, "From 4", "From 6", whose: " for Leo")
    expect not tab.is_visible("Add an exception")
    tab.click("Remove exception for Mia")
    tab.click("Save answer")
    expect entry(home, home.ann, peanuts).mine
      == Answer { limits: years(2, 4), exceptions: [exception(leo, years(4, 6))] }
  })
}

test "an open form keeps an exception that its parent has made on another device" {
  play(() => {
    Siblings { home, mia, peanuts, .. } = siblings()
    tab = page_of(home, home.ann, peanuts)
    choose(tab, "From 2", "From 4")
    is_offline = each(false, true)
    if is_offline { tab.set_network(:offline) }
    allergy = exception(mia, years(none, none))
    make_exception(home, home.ann, peanuts, allergy)
    tab.set_network(:ok)
    for _ in 0..2 {
      tab.click("Save answer")
      wait(3s)
    }

    expect entry(home, home.ann, peanuts).mine
      == Answer { limits: years(2, 4), exceptions: [allergy] }
  })
}

test "an unsaved exception for a child who is then removed is refused, and can be taken out" {
  play(() => {
    Siblings { home, mia, peanuts, .. } = siblings()
    tab = page_of(home, home.ann, peanuts)
    choose(tab, "From 2", "From 4")
    add_exception(tab, "Mia")
    choose(tab, "Never", "Never", whose: " for Mia")
    home.tom.send(Server.children.remove(home.id, Seen.of(mia)))
    wait(3s)
    tab.click("Save answer")
    expect tab.has_text(
      css("form"),
      "One of those exceptions is for a child who isn't in this book.",
    )
    expect entry(home, home.ann, peanuts).mine == Answer { limits: years(1, 3) }

    tab.click("Remove exception for a child who was removed")
    tab.click("Save answer")
    expect entry(home, home.ann, peanuts).mine == Answer { limits: years(2, 4) }
  })
}

test "a reload doesn't bring back half an answer, or one child's ages under another" {
  play(() => {
    Siblings { home, peanuts, .. } = allergic_mia()
    tab = page_of(home, home.ann, peanuts)
    choose(tab, "From 2", "From 4")
    tab.click("Remove exception for Mia")
    add_exception(tab, "Leo")
    choose(tab, "From 4", "From 6", whose: " for Leo")
    tab.reload()
    expect tab.texts(css("legend")) == ["Exception for Mia"]
    expect ["Alone", "Alone for Mia"].map(it => tab.value(it)) == ["36", "never"]
  })
}

test "on a phone, the offer of an exception doesn't move Save, or need a row of its own" {
  play(() => {
    home = siblings().home
    _ = add_question(home, "Chew gum")
    tab = to_answer(home, home.ann)
    tab.resize(360, 740)
    (save, offer) = (tab.bounding_box("Save answer"), tab.bounding_box("Add an exception"))
    expect (offer.y - save.y).abs() < 2.0 and offer.x > save.x
  })
}
