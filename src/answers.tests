import tasks
import server/scenarios { kill, start }
import ../share/rulings { years }
import ./entries { Note }
import ./household { add_question, answer, answering, entry, okafors, reword, set_put_away, settle }
import ./main { play }

with scenarios

test "there's no rule until both have answered, and then it has the later ages" {
  play(() => {
    home = okafors()
    scooter = add_question(home, "Ride a scooter")
    expect entry(home, home.nia, scooter).waiting_for == ["Ann", "Tom"]

    answer(home, home.tom, scooter, years(4, 10), note: "Helmet on")
    half = entry(home, home.nia, scooter)
    expect half.rule is none and half.waiting_for == ["Ann"] and half.notes.is_empty()

    answer(home, home.ann, scooter, years(5, 8))
    kill()
    start([])
    whole = entry(home, home.nia, scooter)
    expect whole.rule == years(5, 10) and whole.waiting_for.is_empty()
    expect whole.notes == [Note { parent: "Tom", text: "Helmet on" }]
    expect whole.mine is none and whole.theirs is none
  })
}

test "both parents answer at once, and each keeps their own answer" {
  play(() => {
    simulate(only: [], () => {
      home = okafors()
      scooter = add_question(home, "Ride a scooter")
      (parents, ages) = ([home.ann, home.tom], [years(5, 8), years(4, 10)])
      _ = tasks.map_index(2, i => parents[i].post_call(answering(home, scooter, ages[i])))
      for i, parent in parents {
        seen = entry(home, parent, scooter)
        expect seen.mine?.limits == ages[i] and seen.theirs?.limits == ages[1 - i]
      }
    })
  })
}

test "whoever rewords a question clears both answers" {
  play(() => {
    home = okafors()
    scooter = add_question(home, "Ride a scooter")
    for parent in [home.ann, home.tom] { answer(home, parent, scooter, years(4, 8)) }
    _ = reword(home, [home.ann, home.tom, home.nia][each(0..3)], scooter, "Ride a Scooter")
    for parent in [home.ann, home.tom] {
      seen = entry(home, parent, scooter)
      expect seen.mine is none and seen.rule is none and seen.waiting_for == ["Ann", "Tom"]
    }
  })
}

test "a new topic, a stray space or a spell put away keeps the answers" {
  play(() => {
    home = okafors()
    scooter = add_question(home, "Ride a scooter")
    for parent in [home.ann, home.tom] { answer(home, parent, scooter, years(4, 8)) }
    moved = questions.Details { wording: "Ride a  scooter ", topic: :out }
    _ = home.nia.send(Server.questions.update(home.id, scooter.id, Edit.of(scooter.details, moved)))
    expect entry(home, home.nia, scooter).rule == years(4, 8)

    shown = entry(home, home.nia, scooter).question
    set_put_away(home, home.nia, shown, true)
    expect entry(home, home.nia, scooter).rule is none
    expect answer(home, home.ann, scooter, years(1, 1)) fails e and e.message.contains("put away")
    set_put_away(home, home.nia, shown, false)
    expect entry(home, home.nia, scooter).rule == years(4, 8)
  })
}

test "a no-break space between two words keeps the answers" {
  play(() => {
    home = okafors()
    scooter = settle(home, "Ride a scooter", years(4, 8), years(4, 8))
    _ = reword(home, home.nia, scooter, "Ride a\u{a0}scooter")
    expect entry(home, home.nia, scooter).rule == years(4, 8)
  })
}

test "an answer that races a rewording never ends up under the new words" {
  play(() => {
    simulate(only: [], () => {
      home = okafors()
      scooter = add_question(home, "Ride a scooter")
      change =
        Edit.of(scooter.details, questions.Details { wording: "Ride a motorbike", topic: :other })
      _ = tasks.map_index(2, i => {
        if i == 0 {
          return home.ann.post_call(answering(home, scooter, years(4, 8)))
        }

        home.nia.post_call(Server.questions.update(home.id, scooter.id, change))
      })

      expect entry(home, home.ann, scooter).mine is none
      expect answer(home, home.ann, scooter, years(4, 8)) fails e and e.message == reworded
    })
  })
}

test "a nanny can't answer" {
  play(() => {
    home = okafors()
    expect answer(home, home.nia, add_question(home, "Ride a scooter"), years(0, 0)) fails e
      and e.message == "Only a parent can answer a question."
  })
}

test "a parent's second device can't overwrite an answer that it hasn't seen" {
  play(() => {
    home = okafors()
    scooter = add_question(home, "Ride a scooter")
    answer(home, home.ann, scooter, years(6, 12))
    expect home.ann.send(answering(home, scooter, years(4, 8))) fails e
      and e.code == "changed_elsewhere"
  })
}

test "a rewording and its clearing are saved together, even if the server or its disk fails" {
  play(() => {
    home = okafors()
    scooter = settle(home, "Ride a scooter", years(4, 8), years(4, 8))
    change =
      Edit.of(scooter.details, questions.Details { ..scooter.details, wording: "Ride a motorbike" })
    reply = simulate(() => home.nia.post_call(Server.questions.update(home.id, scooter.id, change)))
    saved = entry(home, home.nia, scooter)
    is_reworded = saved.question.details.wording == "Ride a motorbike"
    expect is_reworded == (saved.rule is none)

    // A crash may leave no reply at all, but one that has the new words is a promise.
    if reply.body.contains("Ride a motorbike") { expect is_reworded }
  })
}
