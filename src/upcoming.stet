// The permissions that will open up as the children grow.
part upcoming_specs

import time { Date }
import server/backend { Now, User }
import ../share/ages { Age }
import ../share/horizons { Horizon }
import ../share/rulings { Limits, Opening, Verdict }
import ./access
import ./children { Child }
import ./entries { Entry }
import ./questions { Question }
import ./state { State }

// `is_just_for_child` says that the child's ages aren't the general ones.
pub data Permission { question: Question, verdict: Verdict, is_just_for_child: Bool }

// A day on which a child reaches an age, and all that it opens.
pub data Milestone { child: Child, on: Date, age: Age, permissions: List<Permission> }

// Gives the soonest first.
export query list(
  user: User,
  now: Now,
  db: State,
  family_id: Text,
  within: Horizon,
) -> List<Milestone> {
  claim succeeds == db.has_member(family_id, user.id)
  claim if succeeds {
    every i in 1..result.size { result[i - 1].on <= result[i].on }
  }

  // All that's listed does open within the span, and nothing that does is left out.
  claim if succeeds
      and db.families.row(family_id) is some(family)
      and family.today(now).plus_months(within.months) is some(end) {
    every milestone in result {
      family.today(now) < milestone.on <= end and milestone.is_true_of(db, family_id)
    }
  }

  claim if succeeds
      and db.families.row(family_id) is some(family)
      and family.today(now).plus_months(within.months) is some(end) {
    leaves_nothing_out(result, db, family_id, family.today(now), end)
  }

  viewer = access.viewer(db, user, family_id)
  (book, today) = (entries.in_use(db, viewer), viewer.family.today(now))
  last_day = today.plus_months(within.months) else panic("it isn't the year 9999")
  everyone = children.all(db, viewer)
  found = everyone.flat_map(child => milestones(child, book, today, last_day))
  prove every child in everyone { covers(found, child, book, today, last_day) }
  prove every child in everyone { entries.are_right_for(book, db, family_id, child.id) } by {
    entries.finds_each_rule(book, db, user.id, family_id, child)
  }

  proof is_true_to_the_book(found, everyone, book, db, family_id, today, last_day)
  found.sorted_by(it => it.on)
}

fn milestones(child: Child, book: [Entry], today: Date, last_day: Date) -> List<Milestone> {
  claim every milestone in result { milestone.comes_from(child, book, today, last_day) }
  claim covers(result, child, book, today, last_day)

  var by_age = Map<Age, Milestone>()
  for done, entry in book {
    invariant every age, milestone in by_age {
      milestone.age == age and milestone.comes_from(child, book, today, last_day)
    }

    invariant are_all_filed(by_age, book[..done], child, today, last_day)

    found = openings(entry.rule_for(child.id), child.details.born, today, last_day)
    for at, opening in found {
      invariant every age, milestone in by_age {
        milestone.age == age and milestone.comes_from(child, book, today, last_day)
      }

      invariant are_all_filed(by_age, book[..done], child, today, last_day)
      invariant every earlier in found[..at] { is_filed(by_age, entry, earlier) }

      empty = Milestone { child, on: opening.on, age: opening.age, permissions: [] }
      permission = Permission {
        question: entry.question,
        verdict: opening.verdict,
        is_just_for_child: entry.is_different_for(child.id),
      }

      by_age.get_or_insert(opening.age, empty).permissions.push(permission)
    }
  }

  by_age.values()
}

// Each change of verdict after `today`, up to and including `last_day`.
fn openings(rule: Limits?, born: Date, today: Date, last_day: Date) -> List<Opening> {
  claim every opening in result { is_due(opening, rule, born, today, last_day) }
  claim every opening: Opening {
    if is_due(opening, rule, born, today, last_day) { result.has(opening) }
  }

  var found = List<Opening>(), day = today
  while rulings.next_opening(rule, born, day) is some(next) and next.on <= last_day {
    invariant today <= day
    invariant every opening in found { is_due(opening, rule, born, today, last_day) }
    invariant every opening: Opening {
      if is_due(opening, rule, born, today, day) { found.has(opening) }
    }

    day = next.on
    found.push(next)
  }

  found
}
