// Scenes in which a parent answers through the page.
import calls
import test_tabs { css }
import server/scenarios { wait }
import ../share/exceptions { Answer }
import ../share/rulings { years }
import ./answers
import ./household { add_question, answer, entry, okafors, reword, set_put_away }
import ./main { play }
import ./pages { choose, to_answer }

with scenarios

test "a parent is shown, and counted, only the questions that await them" with test_tabs {
  play(() => {
    home = okafors()
    [done, scooter, _, gone] = ["Bake", "Ride a scooter", "Swim", "Ski"].map(
      it => add_question(home, it)
    ) else panic("there are four")
    _ = household.add_child(home, "Mia", "2021-01-01")
    answer(home, home.ann, done, years(3, 9))
    answer(home, home.tom, scooter, years(4, 8))
    set_put_away(home, home.nia, gone, true)

    tab = to_answer(home, home.ann)
    expect tab.texts(css("article h2")) == ["Ride a scooter", "Swim"]
    expect tab.texts(css("article hgroup p")) == ["Other · Only your answer is missing", "Other"]
    expect tab.texts(css("nav .count")) == ["2"] and tab.is_visible("Mia: 6 years, 2 months")
    expect home.nia.send(Server.answers.awaiting(home.id)) fails e and e.kind is :forbidden
  })
}

test "a parent's mistakes are explained, and their answer is then saved" with test_tabs {
  play(() => {
    home = okafors()
    scooter = add_question(home, "Ride a scooter")
    tab = to_answer(home, home.ann)
    tab.click("Save answer")
    expect tab.count(css(".field-error")) == 2
    choose(tab, "From 8", "From 5")
    tab.click("Save answer")
    expect tab.has_text(css("form"), "“Alone” can't be earlier than “With an adult”.")
    expect entry(home, home.ann, scooter).mine is none

    tab.type("Note for the nanny", "Helmet on")
    choose(tab, "From 4½", "Never")
    tab.click("Save answer")
    expect tab.is_visible("You've answered every question.") and tab.count(css("nav .count")) == 0
    expect entry(home, home.ann, scooter).mine == Answer {
      limits: rulings.Limits { with_adult: :from(54), alone: :not_ever },
      note: "Helmet on",
    }
  })
}

test "a parent is stopped if the question is reworded while they choose" with test_tabs {
  play(() => {
    home = okafors()
    scooter = add_question(home, "Ride a scooter")
    tab = to_answer(home, home.ann)
    tab.type("With an adult", "From 4")
    _ = reword(home, home.nia, scooter, "Ride a motorbike")
    wait(3s)
    choose(tab, "From 4", "From 8")
    tab.click("Save answer")
    expect tab.has_text(css("body"), "has changed") and entry(home, home.ann, scooter).mine is none
  })
}

test "ages that were chosen before a rewording don't come back after a reload" with test_tabs {
  play(() => {
    home = okafors()
    scooter = add_question(home, "Ride a scooter")
    tab = to_answer(home, home.ann)
    choose(tab, "From 4", "From 6")
    _ = reword(home, home.nia, scooter, "Ride a motorbike")
    tab.reload()
    tab.click("Save answer")
    expect entry(home, home.ann, scooter).mine is none
    expect tab.value("With an adult") == "" and tab.value("Alone") == ""
  })
}

test "the server refuses ages that the page doesn't offer" {
  play(() => {
    home = okafors()
    scooter = add_question(home, "Ride a scooter")
    call = household.answering(home, scooter, years(4, 8))
    expect call.body.contains(`"96"`)
    reply = home.ann.post(
      call.path,
      call.body.replace(`"96"`, each(`"24"`, `"97"`, `"222"`, `"-6"`, `"soon"`)),
    )
    expect reply.status() == 400 and entry(home, home.ann, scooter).mine is none
    expect home.ann.post(call.path, call.body).status() == 200
  })
}
