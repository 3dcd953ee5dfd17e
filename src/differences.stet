// The questions that the parents have answered differently.
part of answers

// `by_child` has the ids of the children who have an exception, and for whom the parents' ages
// differ. `matters_for` has those of the children who may do less today under one answer.
pub data Difference {
  question: Question,
  mine: Answer,
  theirs: Answer,
  rule: Limits,
  by_child: List<Text>,
  matters_for: List<Text>,
}

// Those that matter to a child today come first.
export query differences(user: User, now: Now, db: State, family_id: Text) -> List<Difference> {
  claim succeeds == db.has_parent(family_id, user.id)
  claim if succeeds {
    every id: Text {
      result.any(it => it.question.id == id)
        == (db.question_in_use(family_id, id) is some(saved) and has_different_ages(saved))
    }
  }

  claim if succeeds and db.families.row(family_id) is some(family) {
    every found in result {
      db.question_in_use(family_id, found.question.id) is some(saved)
        and found.question.shows(saved)
        and found.mine == saved.answer_by(family, user.id)
        and found.theirs == saved.answer_by_other(family, user.id)
        and found.rule == saved.rule()
    }
  }

  claim if succeeds and db.families.row(family_id) is some(family) {
    every found in result {
      every id: Text {
        found.matters_for.has(id)
          == (db.saved_child(family_id, id) is some(child)
            and found.matters_at(id, ages.months_old(child.born, family.today(now))))
      }
    }
  }

  claim if succeeds {
    every found in result {
      every id: Text {
        found.by_child.has(id) == (db.saved_child(family_id, id) is not none and found.is_about(id))
      }
    }
  }

  claim if succeeds {
    every i in 1..result.size {
      result[i].matters_for.is_empty() or not result[i - 1].matters_for.is_empty()
    }
  }

  viewer = access.parent(db, user, family_id, :compare)
  (everyone, today) = (children.all(db, viewer), viewer.family.today(now))
  found = entries.in_use(db, viewer).filter_map(entry => difference(entry, everyone, today))
  found.sorted_by(it => it.matters_for.is_empty())
}

spec fn has_different_ages(saved: state.Question) -> Bool {
  saved.answers.first is some(first)
    and saved.answers.second is some(second)
    and (first.limits != second.limits
      or any child_id: Text { first.limits_for(child_id) != second.limits_for(child_id) })
}

// Whether either parent has an exception for this child, and their ages for the child differ.
spec fn Difference.is_about(self, child_id: Str) -> Bool {
  (@mine.exceptions.any(it => it.child_id == child_id)
      or @theirs.exceptions.any(it => it.child_id == child_id))
    and @mine.limits_for(child_id) != @theirs.limits_for(child_id)
}

// Whether one answer allows this child, at this age, something that the other doesn't.
spec fn Difference.matters_at(self, child_id: Str, months_old: Int) -> Bool {
  (mine, theirs) = (@mine.limits_for(child_id), @theirs.limits_for(child_id))
  mine.with_adult.allows(months_old) != theirs.with_adult.allows(months_old)
    or mine.alone.allows(months_old) != theirs.alone.allows(months_old)
}

fn difference(entry: Entry, everyone: [Child], today: Date) -> Difference? {
  claim if result is some(found) {
    every id: Text {
      found.matters_for.has(id) == everyone.any(
        child => child.id == id and found.matters_at(id, ages.months_old(child.details.born, today))
      )
    }
  }

  claim if result is some(found) {
    every id: Text {
      found.by_child.has(id) == (everyone.any(child => child.id == id) and found.is_about(id))
    }
  }

  if not entry.is_disputed() { return none }
  (mine, theirs) = (try entry.mine, try entry.theirs)
  affected =
    everyone.filter(child => in_effect(mine, child, today) != in_effect(theirs, child, today))
  excepted = everyone.filter(child => {
    (mine.has_exception_for(child.id) or theirs.has_exception_for(child.id))
      and mine.limits_for(child.id) != theirs.limits_for(child.id)
  })

  Difference {
    question: entry.question,
    mine,
    theirs,
    rule: try entry.rule,
    by_child: excepted.map(child => child.id),
    matters_for: affected.map(child => child.id),
  }
}

// "Not yet" and "No" come to the same thing today.
fn in_effect(answer: Answer, child: Child, today: Date) -> rulings.Verdict {
  verdict = rulings.verdict(answer.limits_for(child.id), child.details.born, today)
  if verdict is :not_ever { :not_yet } else { verdict }
}
