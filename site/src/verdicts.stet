// How a verdict looks. Each has its own words and icon, so none depends on color.
import icons { Icon }
import ../../share/rulings { Verdict }

pub table label(verdict: Verdict) -> Str {
  :alone      => "Yes, even alone"
  :with_adult => "Only with an adult"
  :not_yet    => "Not yet"
  :not_ever   => "No"
  :ask_first  => "Ask first"
}

pub view VerdictIcon(verdict: Verdict) {
  match verdict {
    :alone => <Icon name={icons.circle_check}/>
    :with_adult => <Icon name={icons.users}/>
    :not_yet => <Icon name={icons.hourglass}/>
    :not_ever => <Icon name={icons.ban}/>
    :ask_first => <Icon name={icons.message_circle_question_mark}/>
  }
}

pub view VerdictBadge(verdict: Verdict) {
  <span class="verdict is-{verdict.name}"><VerdictIcon verdict={verdict}/>{label(verdict)}</span>
}

// Marks an answer whose ages aren't the general ones.
pub view JustFor(name: Str) {
  <span class="badge has-name just-for">"Just for {name}"</span>
}
