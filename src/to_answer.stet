// The questions that a parent hasn't answered yet.
part of answers

export query awaiting(user: User, db: State, family_id: Text) -> List<Entry> {
  claim succeeds == db.has_parent(family_id, user.id)
  claim if succeeds {
    every entry in result { entry.is_right_for(db, user.id, family_id) }
  }

  claim if succeeds and db.families.row(family_id) is some(family) {
    every id: Text {
      result.any(it => it.question.id == id)
        == (db.question_in_use(family_id, id) is some(saved)
          and saved.answer_by(family, user.id) is none)
    }
  }

  entries.in_use(db, access.parent(db, user, family_id, :answer)).filter(it => it.mine is none)
}
