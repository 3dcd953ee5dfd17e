// What "Same as Tom" saves, and when the server refuses it.
import tasks
import server/scenarios { kill, start }
import ../share/exceptions { Answer }
import ../share/rulings { years }
import ./account { joined }
import ./answers { Copied }
import ./entries { Entry }
import ./families
import ./household {
  Household, Siblings, allergic_mia, answer, answering, copying, deeds, entry, exception, give,
  giving, reword, unanswered_siblings,
}
import ./interruptions { Interruption }
import ./main { play }

with scenarios

// All that a refused press has to leave alone.
fn saved(home: Household) -> (List<Entry>, List<Text>) {
  (home.ann.send(Server.entries.list(home.id)), deeds(home, home.ann))
}

test "“Same as” gives either parent the other's ages and exceptions, and none of their notes" {
  play(() => {
    Siblings { home, mia, leo, scooter, .. } = unanswered_siblings()
    both = [(home.ann, "Ann"), (home.tom, "Tom")]
    who = each(0, 1)
    ((author, authors_name), (follower, followers_name)) = (both[who], both[1 - who])
    original = Answer {
      limits: years(5, 8),
      note: "Helmet on",
      exceptions: [
        exception(leo, years(5, 8), note: "The blue one"),
        exception(mia, years(7, none), note: "Bad knee"),
      ],
    }

    give(home, author, scooter, original)
    expect follower.send(copying(home, scooter, authors_name))
      == Copied { limits: years(5, 8), excepted: ["Leo", "Mia"] }
    kill()
    start([])
    expect entry(home, follower, scooter).mine == Answer {
      limits: years(5, 8),
      exceptions: [exception(leo, years(5, 8)), exception(mia, years(7, none))],
    }

    expect entry(home, author, scooter).mine == original
    expect follower.send(Server.answers.differences(home.id)).is_empty()
    expect deeds(home, home.ann)[..2]
      == [followers_name, authors_name].map(name => "{name} answered “Ride a scooter”")
  })
}

test "“Same as Tom” gives Ann an answer of her own, which she can change or take back" {
  play(() => {
    Siblings { home, mia, scooter, .. } = unanswered_siblings()
    toms = Answer { limits: years(5, 8), exceptions: [exception(mia, years(7, 9))] }
    give(home, home.tom, scooter, toms)
    _ = home.ann.send(copying(home, scooter, "Tom"))
    give(home, home.ann, scooter, Answer { ..toms, limits: years(6, 8) })
    expect entry(home, home.nia, scooter).rule == years(6, 8)

    give(home, home.ann, scooter, none)
    expect entry(home, home.ann, scooter).reminders == [mia.id]
    expect entry(home, home.tom, scooter).mine == toms
  })
}

test "“Same as Tom” is refused to Tom, the nanny and another family, and where he has no answer" {
  play(() => {
    Siblings { home, scooter, peanuts, .. } = unanswered_siblings()
    answer(home, home.tom, scooter, years(5, 8))
    stranger = joined("Sam")
    _ = stranger.send(Server.families.start("The Smiths", "UTC"))
    before = saved(home)
    for name in ["Ann", "Tom"] {
      call = copying(home, scooter, name)
      expect home.tom.send(call) fails e and e.message.starts_with("You've already answered")
      expect home.nia.send(call) fails e and e.kind is :forbidden
      expect stranger.send(call) fails e and e.kind is :not_found
    }

    for name in ["Ann", "Nia"] {
      expect home.ann.send(copying(home, scooter, name)) fails e and e.kind is :invalid
    }

    expect home.ann.send(copying(home, peanuts, "Tom")) fails e
      and e.message == "Tom has no answer to this question now."
    expect saved(home) == before
  })
}

test "“Same as Tom” from an old screen is refused with the reason, and saves nothing" (
  interruption: Interruption,
) {
  play(() => {
    book = unanswered_siblings()
    Siblings { home, scooter, .. } = book
    answer(home, home.tom, scooter, years(5, 8))
    press = copying(home, scooter, "Tom")
    interruption.happen(book)
    before = saved(home)
    expect home.ann.send(press) fails e and e.message == interruption.reason
    expect saved(home) == before
  })
}

test "“Same as Tom” doesn't make an allergy forgotten, even if he has an exception for that child" {
  play(() => {
    Siblings { home, mia, peanuts: original, .. } = allergic_mia()
    peanuts = reword(home, home.nia, original, "Eat peanuts")
    give(home, home.tom, peanuts, Answer {
      limits: years(1, 3),
      exceptions: if each(false, true) { [exception(mia, years(0, 0))] } else { [] },
    })

    before = saved(home)
    expect home.ann.send(copying(home, peanuts, "Tom")) fails e
      and e.message == "You had an exception for Mia, so give your own answer, and decide again."
    expect saved(home) == before and entry(home, home.ann, peanuts).reminders == [mia.id]
  })
}

test "a “Same as Tom” that races both parents' own saves undoes neither" {
  play(() => {
    Siblings { home, scooter, .. } = unanswered_siblings()
    (first, second) = (Answer { limits: years(5, 8) }, Answer { limits: years(6, 9) })
    give(home, home.tom, scooter, first)
    press = copying(home, scooter, "Tom")
    replies = simulate(only: [], () => tasks.map_index(3, i => match i {
      0 => home.ann.post_call(press)
      1 => home.ann.post_call(answering(home, scooter, years(7, 10)))
      else => home.tom.post_call(giving(home, scooter, first, second))
    }))

    left = entry(home, home.ann, scooter)
    expect left.theirs == second
    expect deeds(home, home.ann).count(it => it == "Ann answered “Ride a scooter”") == 1
    if replies[0].body.contains("excepted") {
      expect left.mine == if replies[0].body.contains(`"108"`) { second } else { first }
    } else {
      expect left.mine?.limits == years(7, 10)
    }
  })
}
