// The permissions that will open up as the children grow.
import time { Date }
import server/backend { Now, User }
import ../share/ages { Age }
import ../share/horizons { Horizon }
import ../share/rulings { Limits, Opening, Verdict }
import ./access
import ./children { Child }
import ./entries { Entry }
import ./questions { Question }
import ./state { State }

pub data Permission { question: Question, verdict: Verdict }

// A day on which a child reaches an age, and all that it opens.
pub data Milestone { child: Child, on: Date, age: Age, permissions: List<Permission> }

// Gives the soonest first.
export query list(
  user: User,
  now: Now,
  db: State,
  family_id: Text,
  within: Horizon,
) -> List<Milestone> {
  viewer = access.viewer(db, user, family_id)
  (book, today) = (entries.in_use(db, viewer), viewer.family.today(now))
  last_day = today.plus_months(within.months) else panic("it isn't the year 9999")
  found = children.all(db, viewer).flat_map(child => milestones(child, book, today, last_day))
  found.sorted_by(it => it.on)
}

fn milestones(child: Child, book: [Entry], today: Date, last_day: Date) -> List<Milestone> {
  var by_age = Map<Age, Milestone>()
  for entry in book {
    for opening in openings(entry.rule, child.details.born, today, last_day) {
      empty = Milestone { child, on: opening.on, age: opening.age, permissions: [] }
      permission = Permission { question: entry.question, verdict: opening.verdict }
      by_age.get_or_insert(opening.age, empty).permissions.push(permission)
    }
  }

  by_age.values()
}

// Each change of verdict after `today`, up to and including `last_day`.
fn openings(rule: Limits?, born: Date, today: Date, last_day: Date) -> List<Opening> {
  var found = List<Opening>(), day = today
  while rulings.next_opening(rule, born, day) is some(next) and next.on <= last_day {
    day = next.on
    found.push(next)
  }

  found
}
