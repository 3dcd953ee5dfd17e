// These try many pairs of answers on the queries that show a book. The scenes in access.tests try
// one pair on every export, including any that's added later.
import test_tabs
import server/scenarios { TestClient }
import ../share/exceptions { Exception, Exceptions }
import ../share/rulings { Limits, years }
import ./answers
import ./household {
  Household, Siblings, add_child, add_question, allergic_mia, answer, copying, exception, give,
  make_exception, okafors, siblings,
}
import ./main { play }
import ./pages { told }
import ./proposals
import ./questions { Question }
import ./today
import ./upcoming
import ./children

with scenarios

// There's a child near almost any age, so that a leak through a verdict or a date would show.
fn big_family() -> Household {
  home = okafors()
  for year in 2009..=2027 by 3 { _ = add_child(home, "Born in {year}", "{year}-02-01") }
  home
}

// Each reply's whole body, refusals included.
fn all_shown(home: Household, person: TestClient, question: Question) -> List<Text> {
  sheets = person.send(Server.children.list(home.id))
    .map(child => { person.post_call(Server.today.sheet(home.id, child.id)) })

  others = [
    person.post_call(Server.entries.list(home.id)),
    person.post_call(Server.entries.one(home.id, question.id)),
    person.post_call(Server.upcoming.list(home.id, :two_years)),
    person.post_call(Server.answers.awaiting(home.id)),
    person.post_call(Server.answers.differences(home.id)),
    person.post_call(Server.answers.counts(home.id)),
    person.post_call(Server.proposals.list(home.id)),
  ]

  (sheets + others).map(reply => copy reply.body)
}

test "the nanny is shown the same if the parents swap ages, or agree on the later" (
  anns: Limits,
  toms: Limits,
) {
  play(() => {
    home = big_family()
    swim = add_question(home, "Swim")
    both = rulings.combine(anns, toms) else panic("there are two answers")
    shown = [(anns, toms), (toms, anns), (both, both)].map(((first, second)) => {
      answer(home, home.ann, swim, first, note: "Armbands on")
      answer(home, home.tom, swim, second)
      all_shown(home, home.nia, swim)
    })

    expect shown[0][0].contains("Armbands on")
    expect shown[0] == shown[1] and shown[0] == shown[2]
  })
}

test "nobody else is shown anything of one parent's lone answer" (
  seat: Seat,
  one_answer: Answer,
  another: Answer,
) {
  play(() => {
    home = big_family()
    swim = add_question(home, "Swim")
    (author, other) = if seat is :first { (home.ann, home.tom) } else { (home.tom, home.ann) }
    shown = [one_answer, another].map(given => {
      // The generated exceptions are given to real children.
      everyone = author.send(Server.children.list(home.id))
      made = List.filled_by(min(given.exceptions.size, everyone.size), i => Exception {
        ..given.exceptions[i],
        child_id: everyone[i].id,
      })

      give(home, author, swim, Answer { ..given, exceptions: Exceptions(made) })
      all_shown(home, other, swim) + all_shown(home, home.nia, swim)
    })

    expect shown[0][0].contains("Swim")
    expect shown[0] == shown[1]
  })
}

test "the nanny is shown exactly what she was before, after an exception that changes nothing" {
  play(() => {
    Siblings { home, mia, scooter, .. } = siblings()
    before = all_shown(home, home.nia, scooter)
    make_exception(home, home.ann, scooter, exception(mia, years(3, 6), note: each("", " ")))
    expect all_shown(home, home.nia, scooter) == before
  })
}

test "the nanny is shown the same wait for Leo, whichever parent asked for it" with test_tabs {
  play(() => {
    Siblings { home, leo, peanuts, .. } = siblings()
    shown = [home.ann, home.tom].map(parent => {
      make_exception(home, parent, peanuts, exception(leo, years(4, 6)))
      expect told(home, leo, peanuts)
        == ["Not yet", "Just for Leo", "With an adult from 4, on Sep 10, 2027"]
      replies = all_shown(home, home.nia, peanuts)
      answer(home, parent, peanuts, years(1, 3))
      replies
    })

    expect shown[0] == shown[1]
  })
}

test "the nanny is shown the same whichever parent makes which exception, and in whatever order" (
  for_mia: Limits,
  for_leo: Limits,
) {
  play(() => {
    Siblings { home, mia, leo, peanuts, .. } = siblings()
    (mias, leos) = (exception(mia, for_mia), exception(leo, for_leo))
    ways: List<(Exceptions, Exceptions)> = [
      ([mias], [leos]),
      ([leos], [mias]),
      ([mias, leos], []),
      ([], [leos, mias]),
    ]
    shown = ways.map(((anns, toms)) => {
      give(home, home.ann, peanuts, Answer { limits: years(1, 3), exceptions: anns })
      give(home, home.tom, peanuts, Answer { limits: years(1, 3), exceptions: toms })
      all_shown(home, home.nia, peanuts)
    })

    expect shown[0][0].contains("Eat peanut butter")
    expect shown.all(it => it == shown[0])
  })
}

test "nobody else is shown anything of a parent's reminder" {
  play(() => {
    Siblings { home, mia, peanuts, .. } = siblings()
    made: List<Exceptions> = [[], [exception(mia, years(none, none))]]
    shown = made.map(anns => {
      give(home, home.ann, peanuts, Answer { limits: years(1, 3), exceptions: anns })
      give(home, home.ann, peanuts, none)
      all_shown(home, home.tom, peanuts) + all_shown(home, home.nia, peanuts)
    })

    expect shown[0] == shown[1]
    expect home.ann.send(Server.answers.awaiting(home.id))[0].reminders == [mia.id]
  })
}

test "a parent whose reminder stops “Same as Tom” is told nothing of his answer" {
  play(() => {
    Siblings { home, mia, leo, peanuts, .. } = allergic_mia()
    give(home, home.ann, peanuts, none)
    made: List<Exceptions> = [[], [exception(mia, years(4, 6))], [exception(leo, years(4, 6))]]
    refusals = made.map(toms => {
      give(home, home.tom, peanuts, Answer { limits: years(1, 3), exceptions: toms })
      copy home.ann.post_call(copying(home, peanuts, "Tom")).body
    })

    expect refusals[0].contains("You had an exception for Mia")
    expect refusals.all(it => it == refusals[0])
  })
}
