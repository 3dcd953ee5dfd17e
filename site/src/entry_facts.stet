// What the screens work out from an Entry. Stet sends the page that type without its methods.
import ../../share/rulings { Limits }
import ../../src/children { Child }
import ../../src/entries { ChildRule, Entry }

// Only call this with a parent's entry. If she hasn't answered, she is one of those it waits for.
pub fn only_other_has_answered(entry: Entry) -> Bool {
  entry.mine is none and entry.waiting_for.size == 1
}

// This is none for a child who has the general ages, and no note of their own.
pub fn particular_to(entry: Entry, child: Child) -> read ChildRule? {
  entry.by_child.first_where(it => it.child.id == child.id)
}

// This repeats the server's Entry.rule_for. To share that, Entry would have to move to share/ with
// all the types in it, away from the claims that compare them with what's saved. A scene in
// question_screen.tests checks that the two agree.
pub fn rule_for(entry: Entry, child: Child) -> Limits? {
  own = particular_to(entry, child) else return entry.rule
  own.rule
}
