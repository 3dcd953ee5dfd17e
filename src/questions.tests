import tasks
import test_tabs { css }
import server/scenarios { wait }
import ./entries
import ./household { add_question, okafors, reword, set_put_away }
import ./main { play }

with scenarios

test "the nanny adds a question, rewords it, puts it away and brings it back" with test_tabs {
  play(() => {
    home = okafors()
    tab = home.nia.open_tab("/books/{home.id}/questions")
    expect tab.is_visible("There are no questions yet.")
    tab.click("Add a question")
    tab.type("May a child…", "  Ride a   scooter ")
    tab.type(css("dialog select"), "Out and about")
    tab.click("Add question")
    expect tab.texts(css("tbody td"))[..2] == ["Ride a scooter", "Out and about"]

    tab.click("Ride a scooter")
    tab.click("Edit")
    tab.type("May a child…", "Ride a bike")
    tab.click("Save")
    expect tab.texts(css("h1")) == ["Ride a bike"]

    tab.click("Put away")
    tab.click("Questions")
    expect tab.is_visible("There are no questions yet.")
    tab.click("Put away (1)")
    tab.click("Ride a bike")
    tab.click("Bring back")
    tab.click("Questions")
    expect tab.texts(css("tbody a")) == ["Ride a bike"]
  })
}

test "an idea is added with one press, and is then no longer offered" with test_tabs {
  play(() => {
    home = okafors()
    _ = add_question(home, "cross the road")
    tab = home.nia.open_tab("/books/{home.id}/questions")
    tab.click("Add Climb trees")
    expect tab.texts(css("tbody td"))[..2] == ["Climb trees", "Play and sport"]
    expect not tab.is_visible("Add Climb trees") and not tab.is_visible("Add Cross the road")
    expect tab.is_visible("Add Take the bus")
  })
}

test "a question is added once, whatever the network does" with test_tabs {
  play(() => {
    home = okafors()
    tab = home.nia.open_tab("/books/{home.id}/questions")
    tab.click("Add a question")
    tab.type("May a child…", "Climb trees")
    tab.set_network(
      each(:lost_request(1), :lost_reply(1), :repeat(5s)),
      only: "/_calls/questions/add",
    )
    tab.click("Add question")
    wait(45s)
    expect tab.texts(css("tbody a")) == ["Climb trees"] and tab.count(css("dialog form")) == 0
  })
}

test "three people add the same question at once, and the book gets one" {
  play(() => {
    home = okafors()
    (people, wordings) =
      ([home.ann, home.tom, home.nia], ["Climb trees", "climb  trees", "CLIMB TREES"])
    replies = tasks.map_index(3, i => {
      people[i].post_call(Server.questions.add(home.id, Details {
        wording: wordings[i],
        topic: :play,
      }))
    })

    expect replies.count(reply => reply.contains("That question is already in the book.")) == 2
    expect home.nia.send(Server.entries.list(home.id)).size == 1
  })
}

test "a question can't be reworded to match another, or from a screen that's behind" {
  play(() => {
    home = okafors()
    (trees, _) = (add_question(home, "Climb trees"), add_question(home, "Use a knife"))
    expect reword(home, home.nia, trees, "use a knife") fails e and e.message.contains("already")
    _ = reword(home, home.tom, trees, "Climb low trees")
    expect reword(home, home.nia, trees, "Climb tall trees") fails e
      and e.code == "changed_elsewhere"
    expect set_put_away(home, home.nia, trees, true) fails e and e.code == "changed_elsewhere"
  })
}

test "a question that's put away can't be reworded or added again" {
  play(() => {
    home = okafors()
    trees = add_question(home, "Climb trees")
    set_put_away(home, home.tom, trees, true)
    expect reword(home, home.nia, trees, "Climb walls") fails e and e.message.contains("put away")
    expect add_question(home, "Climb trees") fails e and e.message.contains("bring it back")
  })
}

test "a question isn't added again with a phone's curly apostrophe" {
  play(() => {
    home = okafors()
    _ = add_question(home, "Play at a friend's house")
    expect add_question(home, "Play at a friend’s house") fails e and e.message.contains("already")
  })
}

expect tidy(" Climb \t trees\u{a0}") == "Climb trees"
expect not is_rewording("Climb\u{a0}trees", "Climb trees")
expect is_rewording("Climb trees", "Climb trees?")

test "tidying twice is the same as tidying once" (typed: Wording) {
  expect tidy(tidy(typed)) == tidy(typed)
}
