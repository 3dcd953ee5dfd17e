// What the form and Differences both need in order to save a parent's answer.
import ../../share/exceptions { Answer }
import ../../src/answers { Asked }
import ../../src/children { Child }
import ../../src/questions { Question }
import ./wording

pub fn asked(question: Question) -> Asked {
  Asked { id: question.id, wording: question.details.wording }
}

// What a parent has to be told before `changed` replaces their answer, if anything.
pub fn who_keeps_earlier_ages(was: Answer, changed: Answer, children: [Child]) -> Text? {
  sentences = children.filter(child => was.would_leave_behind(changed, child.id)).map(child => {
    kept = wording.limits(changed.limits_for(child.id)).lower_ascii()
    "{child.details.name} keeps your exception: {kept}."
  })

  if sentences.is_empty() { none } else { sentences.join(" ") }
}
