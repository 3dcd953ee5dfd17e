// What one child may do today.
import time { Date }
import server/backend { Now, User }
import ../share/rulings { Opening, Verdict }
import ./access
import ./children { Child }
import ./entries { Entry, Note }
import ./state { State }

// `is_just_for_child` says that the child's ages aren't the general ones.
pub data Line {
  entry: Entry,
  verdict: Verdict,
  next: Opening?,
  is_just_for_child: Bool,
  notes: List<Note>,
}

// `lines` are for `child`, and there are none if that is.
pub data Sheet { children: List<Child>, child: Child?, lines: List<Line> }

// With no `child_id`, this is for the oldest. If that child has been removed it's for nobody, since
// a sibling's answers could be taken for theirs.
export query sheet(user: User, now: Now, db: State, family_id: Text, child_id: Text?) -> Sheet {
  claim succeeds == db.has_member(family_id, user.id)
  claim if succeeds { result.is_for_picked_child(db, family_id, child_id) }
  claim if succeeds { result.children.all(it => it.is_saved_in(db, family_id)) }
  claim if succeeds and result.child is some(child) and db.families.row(family_id) is some(family) {
    every line in result.lines {
      line.entry.is_right_for(db, user.id, family_id)
        and db.question_in_use(family_id, line.entry.question.id) is some(saved)
        and line.follows_from(saved, child, family.today(now))
    }
  }

  claim if succeeds and result.child is not none {
    every id: Text {
      db.question_in_use(family_id, id) is none
        or result.lines.any(it => it.entry.question.id == id)
    }
  }

  viewer = access.viewer(db, user, family_id)
  everyone = children.all(db, viewer)
  child = everyone.first_where(it => child_id is none or child_id == it.id)
    else return Sheet { children: everyone, child: none, lines: [] }

  today = viewer.family.today(now)
  book = entries.in_use(db, viewer)
  proof entries.finds_each_rule(book, db, user.id, family_id, child)
  lines = book.map(entry => Line(entry, child, today))
  Sheet { children: everyone, child, lines }
}

fn Line.new(entry: Entry, child: Child, today: Date) -> Line {
  (rule, born) = (entry.rule_for(child.id), child.details.born)
  Line {
    verdict: rulings.verdict(rule, born, today),
    next: rulings.next_opening(rule, born, today),
    is_just_for_child: entry.is_different_for(child.id),
    notes: entry.notes_for(child.id),
    entry,
  }
}

spec fn Sheet.is_for_picked_child(self, db: State, family_id: Str, picked: Text?) -> Bool {
  child = @child
    else return @lines.is_empty() and every id: Text {
      db.saved_child(family_id, id) is none or (picked is not none and picked != id)
    }

  child.is_saved_in(db, family_id)
    and if picked is not none {
      picked == child.id
    } else {
      every id: Text {
        if db.saved_child(family_id, id) is some(other) { child.details.born <= other.born }
      }
    }
}

spec fn Line.follows_from(self, saved: state.Question, child: Child, today: Date) -> Bool {
  (first, second) = (saved.answers.first, saved.answers.second)
  rule = rulings.combine(first?.limits_for(child.id), second?.limits_for(child.id))
  @verdict == rulings.verdict(rule, child.details.born, today)
    and @next == rulings.next_opening(rule, child.details.born, today)
    and @is_just_for_child == (rule != rulings.combine(first?.limits, second?.limits))
}
