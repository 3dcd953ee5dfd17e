// One parent's answer: their general ages, and any exceptions that they've made for a child.
import ./rulings { Limit, Limits }

pub type NoteText = Text where it.char_count() <= 200, "Keep the note to 200 characters."

pub data Exception { key child_id: Text, limits: Limits, note: NoteText = "" }

pub type Exceptions = List<Exception>
  where has_no_child_twice(it), "An answer can have only one exception for each child."

fn has_no_child_twice(listed: [Exception]) -> Bool {
  Set.of(listed.map(it => it.child_id)).size == listed.size
}

pub data Answer { limits: Limits, note: NoteText = "", exceptions: Exceptions = [] }

pub fn Answer.exception_for(self, child_id: Str) -> Exception? {
  @exceptions.first_where(it => it.child_id == child_id)
}

pub fn Answer.has_exception_for(self, child_id: Str) -> Bool {
  claim result == @exceptions.any(it => it.child_id == child_id)

  @exception_for(child_id) is not none
}

// The children for whom it has an exception. The rule about reminders calls this too.
pub fn Answer.child_ids(self) -> List<Text> {
  claim every id: Text { result.has(id) == @exceptions.any(it => it.child_id == id) }

  @exceptions.map(it => it.child_id)
}

// This parent's ages for a child. The code and the other claims all go through this.
pub fn Answer.limits_for(self, child_id: Str) -> Limits {
  claim if @exceptions.any(it => it.child_id == child_id) {
    @exceptions.any(it => it.child_id == child_id and it.limits == result)
  } else {
    result == @limits
  }

  @exception_for(child_id)?.limits else @limits
}

// The note that's only about this child, which is empty if there's none.
pub fn Answer.note_for(self, child_id: Str) -> NoteText { @exception_for(child_id)?.note else "" }

pub fn Answer.without_exception(self, child_id: Str) -> Answer {
  Answer { ..self, exceptions: Exceptions(@exceptions.filter(it => it.child_id != child_id)) }
}

pub fn Answer.without_notes(self) -> Answer {
  claim result.is_bare_copy_of(self)

  bare = @exceptions.map(it => Exception { child_id: it.child_id, limits: it.limits })
  Answer { limits: @limits, exceptions: Exceptions(bare) }
}

// Whether it has the other's ages, in general and for every child, exceptions for just the same
// children, and no note.
pub spec fn Answer.is_bare_copy_of(self, other: Answer) -> Bool {
  opaque

  @limits == other.limits
    and (every id: Text { @limits_for(id) == other.limits_for(id) })
    and (every id: Text { @has_exception_for(id) == other.has_exception_for(id) })
    and @note == ""
    and every made in @exceptions { made.note == "" }
}

// Makes these ages the exception for a child, and keeps any note that it had.
pub fn Answer.with_ages_for(self, child_id: Str, limits: Limits) -> Answer {
  claim result.limits_for(child_id) == limits
  claim result.note_for(child_id) == @note_for(child_id)
  claim result.limits == @limits and result.note == @note
  claim every other: Text {
    other == child_id or result.exception_for(other) == @exception_for(other)
  }

  made = Exception { child_id, limits, note: @note_for(child_id) }
  others = @exceptions.filter(it => it.child_id != child_id)
  Answer { ..self, exceptions: Exceptions(others + [made]) }
}

// Whether saving `changed` in this answer's place would make a general age later, and leave this
// child's exception with the ages that it had, of which that one is earlier.
pub fn Answer.would_leave_behind(self, changed: Answer, child_id: Str) -> Bool {
  spec own = changed.limits_for(child_id)
  claim result
    == (@has_exception_for(child_id)
      and changed.has_exception_for(child_id)
      and own == @limits_for(child_id)
      and (allows_what_was_stopped(own.with_adult, @limits.with_adult, changed.limits.with_adult)
        or allows_what_was_stopped(own.alone, @limits.alone, changed.limits.alone)))

  kept = changed.exception_for(child_id)?.limits else return false
  @exception_for(child_id)?.limits == kept
    and (is_overtaken(kept.with_adult, @limits.with_adult, changed.limits.with_adult)
      or is_overtaken(kept.alone, @limits.alone, changed.limits.alone))
}

// Whether, at some age, the exception still allows what the general limit did and no longer does.
spec fn allows_what_was_stopped(kept: Limit, was: Limit, now: Limit) -> Bool {
  any months: Int {
    was.allows(months) and not now.allows(months) and kept.allows(months)
  }
}

fn is_overtaken(kept: Limit, was: Limit, now: Limit) -> Bool {
  claim result == allows_what_was_stopped(kept, was, now)

  prove if kept is :from(own) and was is :from(general) {
    was.allows(max(own, general))
      and kept.allows(max(own, general))
      and now.allows(max(own, general)) != (was.is_before(now) and kept.is_before(now))
  }

  was.is_before(now) and kept.is_before(now)
}

// With or without one child's exception, any other child has the same ages.
pub proof fn an_exception_changes_nothing_for_another(
  answer: Answer,
  child_id: Text,
  other_id: Text,
) {
  require other_id != child_id
  claim answer.limits_for(other_id) == answer.without_exception(child_id).limits_for(other_id)
}
