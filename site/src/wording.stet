// How the page puts ages and verdicts into words.
import locale
import ../../share/ages
import ../../share/rulings { Limit, Opening }

pub fn limit(value: Limit) -> Text {
  match value {
    :from(0) => "Any age"
    :from(age) => "From {ages.spoken(age)}"
    :not_ever => "Never"
  }
}

pub fn waiting_for(parents: [Text]) -> Text { "Waiting for {locale.list(parents)}" }

pub fn opening(next: Opening) -> Text {
  how = if next.verdict is :alone { "Alone" } else { "With an adult" }
  "{how} from {ages.spoken(next.age)}, on {locale.date(next.on)}"
}
