// One parent mustn't be able to get round the other's ages by changing the children.
import calls { Edit, Seen }
import time { Date }
import server/scenarios { TestClient }
import ../share/ages { day }
import ./children { Details }
import ./household { Household, Siblings, edit_child, proposed, siblings, todays_lines, verdicts }
import ./main { play }
import ./proposals
import ./questions { Question }
import ./state { Name }

with scenarios

test "one parent can't let a child ride alone by moving her birthday back" {
  play(() => {
    Siblings { home, mia, scooter, .. } = siblings()
    edit_child(home, home.ann, mia, "Mia", "2012-03-01")
    expect verdicts(home, scooter) == [("Mia", :with_adult), ("Leo", :not_yet)]
  })
}

test "one parent can't give a child an older one's answers by a change of names" {
  play(() => {
    Siblings { home, mia, leo, scooter, .. } = siblings()
    home.ann.send(Server.children.remove(home.id, Seen.of(leo)))
    edit_child(home, home.ann, mia, "Leo", "2021-03-01")
    expect verdicts(home, scooter) == [("Mia", :with_adult)]
  })
}

test "one parent can't remove a child and add her again as older" {
  play(() => {
    Siblings { home, mia, scooter, .. } = siblings()
    home.ann.send(Server.children.remove(home.id, Seen.of(mia)))
    home.ann.send(Server.children.add(home.id, Details { name: "Mia", born: day("2012-03-01") }))
    expect verdicts(home, scooter) == [("Leo", :not_yet)]
  })
}

// A name or a birthday is often one that a child has, or very nearly.
const names: List<Name> = ["Mia", "Leo", "mia", "Ada"]

const birthdays = [
  "2012-03-01", "2021-02-28", "2021-03-01", "2021-03-02", "2023-09-10", "2025-05-05",
]

type Pick = Int where 0 <= it <= 11

// An edit keeps whichever part is none.
type Step =
  | add(name: Pick, born: Pick)
  | edit_child(Pick, name: Pick?, born: Pick?)
  | remove(Pick)
  | agree(Pick)
  | drop(Pick)

type Steps = List<Step> where it.size <= 8

fn picked<T: Copy>(choices: [T], pick: Pick) -> T? {
  if choices.is_empty() { none } else { choices[pick % choices.size] }
}

fn retyped(details: Details, name: Pick?, born: Pick?) -> Details {
  Details {
    name: name.map(it => names[it % names.size]) else details.name,
    born: born.map(it => day(birthdays[it % birthdays.size])) else details.born,
  }
}

// The server may refuse the call.
fn try_step(home: Household, parent: TestClient, step: Step) {
  everyone = parent.send(Server.children.list(home.id))
  reply = match step {
    :add(name, born) => {
      details = retyped(Details { name: "Ada", born: day("2025-05-05") }, name, born)
      parent.post_call(Server.children.add(home.id, details))
    }
    :edit_child(which, name, born) => {
      child = picked(everyone, which) else return
      change = Edit.of(child.details, retyped(child.details, name, born))
      parent.post_call(Server.children.update(home.id, child.id, change))
    }
    :remove(which) => parent.post_call(
      Server.children.remove(home.id, Seen.of(picked(everyone, which) else return))
    )
    :agree(which) => {
      proposal = picked(proposed(home, parent), which) else return
      parent.post_call(Server.proposals.agree(home.id, Seen.of(proposal)))
    }
    :drop(which) => {
      proposal = picked(proposed(home, parent), which) else return
      parent.post_call(Server.proposals.drop(home.id, Seen.of(proposal)))
    }
  }

  expect reply.status() < 500
}

// For each name that the nanny can pick, the day from which she's told that the child may ride with
// an adult, and may ride alone. That's today if they already may.
fn first_days(home: Household, scooter: Question) -> Map<Text, (Date, Date)> {
  Map.of(todays_lines(home, scooter), ((name, line)) => {
    (today, next) = (day("2027-03-01"), line.next?.on)
    days = match (line.verdict, next) {
      (:alone, _) => (today, today)
      (:with_adult, some(on)) => (today, on)
      (:not_yet, some(on)) => (on, on.plus_months(36) else panic("it's this century"))
      else => panic("both parents gave ages")
    }

    (name, days)
  })
}

test "whatever one parent does alone, no child is allowed anything sooner" (
  is_ann: Bool,
  steps: Steps,
) {
  set_time_limit(4m)
  play(() => {
    Siblings { home, scooter, .. } = siblings()
    for step in steps {
      before = first_days(home, scooter)
      try_step(home, if is_ann { home.ann } else { home.tom }, step)
      for name, (with_adult, alone) in first_days(home, scooter) {
        expect before.get(name) is some(earlier) and with_adult >= earlier.0 and alone >= earlier.1
      }
    }
  })
}
