// These try many pairs of answers on the queries that show a book. The scenes in access.tests try
// one pair on every export, including any that's added later.
import server/scenarios { TestClient }
import ./answers
import ./household { Household, add_child, add_question, answer, okafors }
import ./main { play }
import ./proposals
import ./questions { Question }
import ./today
import ./upcoming
import ./children

with scenarios

// There's a child near almost any age, so that a leak through a verdict or a date would show.
fn big_family() -> Household {
  home = okafors()
  for year in 2009..=2027 by 3 { _ = add_child(home, "Born in {year}", "{year}-02-01") }
  home
}

// Each reply's whole body, refusals included.
fn all_shown(home: Household, person: TestClient, question: Question) -> List<Text> {
  sheets = person.send(Server.children.list(home.id))
    .map(child => { person.post_call(Server.today.sheet(home.id, child.id)) })

  others = [
    person.post_call(Server.entries.list(home.id)),
    person.post_call(Server.entries.one(home.id, question.id)),
    person.post_call(Server.upcoming.list(home.id, :two_years)),
    person.post_call(Server.answers.awaiting(home.id)),
    person.post_call(Server.answers.differences(home.id)),
    person.post_call(Server.answers.counts(home.id)),
    person.post_call(Server.proposals.list(home.id)),
  ]

  (sheets + others).map(reply => copy reply.body)
}

test "the nanny is shown the same if the parents swap ages, or agree on the later" (
  anns: Limits,
  toms: Limits,
) {
  play(() => {
    home = big_family()
    swim = add_question(home, "Swim")
    both = rulings.combine(anns, toms) else panic("there are two answers")
    shown = [(anns, toms), (toms, anns), (both, both)].map(((first, second)) => {
      answer(home, home.ann, swim, first, note: "Armbands on")
      answer(home, home.tom, swim, second)
      all_shown(home, home.nia, swim)
    })

    expect shown[0][0].contains("Armbands on")
    expect shown[0] == shown[1] and shown[0] == shown[2]
  })
}

test "nobody else is shown anything of one parent's lone answer" (
  seat: Seat,
  one_answer: Answer,
  another: Answer,
) {
  play(() => {
    home = big_family()
    swim = add_question(home, "Swim")
    (author, other) = if seat is :first { (home.ann, home.tom) } else { (home.tom, home.ann) }
    shown = [one_answer, another].map(given => {
      answer(home, author, swim, given.limits, note: given.note)
      all_shown(home, other, swim) + all_shown(home, home.nia, swim)
    })

    expect shown[0][0].contains("Swim")
    expect shown[0] == shown[1]
  })
}
