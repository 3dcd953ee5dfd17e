// What one child may do today.
import server/backend { Now, User }
import ../share/rulings { Opening, Verdict }
import ./access
import ./children { Child }
import ./entries { Entry }
import ./state { State }

pub data Line { entry: Entry, verdict: Verdict, next: Opening? }

// `lines` are for `child`, and there are none if that is.
pub data Sheet { children: List<Child>, child: Child?, lines: List<Line> }

// With no `child_id`, this is for the oldest. If that child has been removed it's for nobody, since
// a sibling's answers could be taken for theirs.
export query sheet(user: User, now: Now, db: State, family_id: Text, child_id: Text?) -> Sheet {
  viewer = access.viewer(db, user, family_id)
  everyone = children.all(db, viewer)
  child = everyone.first_where(it => child_id is none or child_id == it.id)
    else return Sheet { children: everyone, child: none, lines: [] }

  (born, today) = (child.details.born, viewer.family.today(now))
  lines = entries.in_use(db, viewer).map(entry => Line {
    verdict: rulings.verdict(entry.rule, born, today),
    next: rulings.next_opening(entry.rule, born, today),
    entry,
  })

  Sheet { children: everyone, child, lines }
}
