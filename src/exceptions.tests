// Scenes for making an exception for one child, and for what then applies.
import server/scenarios
import ../share/ages { day }
import ../share/exceptions { Answer, Exception }
import ../share/rulings { years }
import ./children
import ./families
import ./household {
  Household, Siblings, add_child, allergic_mia, entry, exception, give, giving, make_exception,
  proposed, siblings,
}
import ./main { play }
import ./history

with scenarios

fn deeds(home: Household) -> List<Text> {
  home.tom.send(Server.history.page(home.id, none)).events.map(it => "{it.by} {it.deed}")
}

test "an exception is saved with the answer, and the history has neither its ages nor its child" {
  play(() => {
    Siblings { home, mia, peanuts, .. } = allergic_mia()
    allergy = exception(mia, years(none, none), note: "Allergic")
    expect entry(home, home.ann, peanuts).mine
      == Answer { limits: years(1, 3), exceptions: [allergy] }
    expect entry(home, home.tom, peanuts).theirs == entry(home, home.ann, peanuts).mine
    expect deeds(home)[0] == "Ann changed their answer to “Eat peanut butter”"
  })
}

test "an exception is refused from a nanny, or for a child who isn't in the book" {
  play(() => {
    Siblings { home, mia, peanuts, .. } = siblings()
    home.ann.send(Server.children.add(home.id, children.Details {
      name: "Zed",
      born: day("2026-01-01"),
    }))

    others = Household { ..home, id: home.ann.send(Server.families.start("Others", "UTC")) }
    outsiders = [proposed(home, home.ann)[0].child_id, add_child(others, "Kit", "2020-01-01").id]
    before = (entry(home, home.ann, peanuts), deeds(home))

    for_mia = exception(mia, years(4, 5))
    expect give(home, home.nia, peanuts, Answer {
      limits: years(2, 3),
      exceptions: [for_mia],
    }) fails e and e.kind is :forbidden

    for child_id in outsiders {
      typed = Answer {
        limits: years(2, 3),
        exceptions: [for_mia, Exception { ..for_mia, child_id }],
      }

      expect give(home, home.ann, peanuts, typed) fails e
        and e.message == "One of those exceptions is for a child who isn't in this book."
    }

    expect (entry(home, home.ann, peanuts), deeds(home)) == before
  })
}

test "an exception has the usual limits, and a child can't have two" {
  play(() => {
    Siblings { home, mia, leo, peanuts, .. } = siblings()
    was = entry(home, home.ann, peanuts).mine
    both = [exception(mia, years(5, 6), note: "Allergic"), exception(leo, years(7, 8))]
    call = giving(home, peanuts, was, Answer { limits: years(2, 3), exceptions: both })
    for (right, wrong) in [
      (`"72"`, `"48"`),
      (`"72"`, `"73"`),
      ("Allergic", "a".repeat(201)),
      (leo.id, mia.id),
    ] {
      expect home.ann.post(call.path, call.body.replace(right, wrong)).status() == 400
      expect entry(home, home.ann, peanuts).mine == was
    }

    expect home.ann.post(call.path, call.body).status() == 200
  })
}

test "a screen that hasn't seen an exception can't save over it" {
  play(() => {
    Siblings { home, peanuts, .. } = allergic_mia()
    stale = giving(home, peanuts, Answer { limits: years(1, 3) }, Answer { limits: years(2, 3) })
    expect home.ann.send(stale) fails e and e.code == "changed_elsewhere"
  })
}
