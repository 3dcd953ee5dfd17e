// What the claims in upcoming.stet mean. None of this is ever run.
part of upcoming

// Whether each of its permissions first opens on its day, going by what the family has saved.
spec fn Milestone.is_true_of(self, db: State, family_id: Str) -> Bool {
  @child.is_saved_in(db, family_id) and every permission in @permissions {
    db.question_in_use(family_id, permission.question.id) is some(saved)
      and permission.question.shows(saved)
      and @opening(permission).is_first_day_under(saved.rule_for(@child.id), @child.details.born)
      and permission.is_just_for_child == (saved.rule_for(@child.id) != saved.rule())
  }
}

spec fn Milestone.opening(self, permission: Permission) -> Opening {
  Opening { on: @on, age: @age, verdict: permission.verdict }
}

// Whether it has each opening in the span, for every saved child and question.
spec fn leaves_nothing_out(
  found: [Milestone],
  db: State,
  family_id: Str,
  today: Date,
  last_day: Date,
) -> Bool {
  every child_id: Text {
    every question_id: Text {
      every opening: Opening {
        if db.saved_child(family_id, child_id) is some(child)
            and db.question_in_use(family_id, question_id) is some(saved)
            and is_due(opening, saved.rule_for(child_id), child.born, today, last_day) {
          found.any(it => it.child.id == child_id and it.opens(question_id, opening))
        }
      }
    }
  }
}

spec fn is_due(opening: Opening, rule: Limits?, born: Date, today: Date, last_day: Date) -> Bool {
  today < opening.on <= last_day and opening.is_first_day_under(rule, born)
}

spec fn Milestone.opens(self, question_id: Str, opening: Opening) -> Bool {
  @permissions.any(it => it.question.id == question_id and @opening(it) == opening)
}

// ## For the helpers

// What's true of the entries and the children that were read is true of what's saved.
proof fn is_true_to_the_book(
  found: [Milestone],
  everyone: [Child],
  book: [Entry],
  db: State,
  family_id: Str,
  today: Date,
  last_day: Date,
) {
  require every id: Text {
    db.saved_child(family_id, id) is none or everyone.any(it => it.id == id)
  }

  require every id: Text {
    db.question_in_use(family_id, id) is none or book.any(it => it.question.id == id)
  }

  require every entry in book {
    db.question_in_use(family_id, entry.question.id) is some(saved)
      and entry.question.shows(saved)
      and entry.rule == saved.rule()
  }

  require every child in everyone {
    child.is_saved_in(db, family_id)
      and entries.are_right_for(book, db, family_id, child.id)
      and covers(found, child, book, today, last_day)
  }

  require every milestone in found {
    everyone.has(milestone.child) and milestone.comes_from(milestone.child, book, today, last_day)
  }

  claim every milestone in found { milestone.is_true_of(db, family_id) }
  claim leaves_nothing_out(found, db, family_id, today, last_day)
}

spec fn Milestone.comes_from(
  self,
  child: Child,
  book: [Entry],
  today: Date,
  last_day: Date,
) -> Bool {
  @child == child
    and today < @on <= last_day
    and ages.date_at(child.details.born, @age) == @on
    and every permission in @permissions {
      book.any(
        entry => entry.question == permission.question
          and @opening(permission).is_first_day_under(entry.rule_for(child.id), child.details.born)
          and permission.is_just_for_child == entry.is_different_for(child.id)
      )
    }
}

spec fn covers(
  found: [Milestone],
  child: Child,
  book: [Entry],
  today: Date,
  last_day: Date,
) -> Bool {
  every entry in book {
    every opening: Opening {
      if is_due(opening, entry.rule_for(child.id), child.details.born, today, last_day) {
        found.any(it => it.child.id == child.id and it.opens(entry.question.id, opening))
      }
    }
  }
}

spec fn are_all_filed(
  by_age: Map<Age, Milestone>,
  book: [Entry],
  child: Child,
  today: Date,
  last_day: Date,
) -> Bool {
  every entry in book {
    every opening: Opening {
      if is_due(opening, entry.rule_for(child.id), child.details.born, today, last_day) {
        is_filed(by_age, entry, opening)
      }
    }
  }
}

spec fn is_filed(by_age: Map<Age, Milestone>, entry: Entry, opening: Opening) -> Bool {
  by_age.get(opening.age) is some(milestone) and milestone.opens(entry.question.id, opening)
}
