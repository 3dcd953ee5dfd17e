// How the page puts ages and verdicts into words.
import locale
import time { Date }
import ../../share/ages
import ../../share/rulings { Limit, Limits, Opening }

pub fn limit(value: Limit) -> Text {
  match value {
    :from(0) => "Any age"
    :from(age) => "From {ages.spoken(age)}"
    :not_ever => "Never"
  }
}

// As in "With an adult from 5, alone from 8".
pub fn limits(both: Limits) -> Text {
  if both.with_adult is :not_ever { return "Never" }
  with_adult = "With an adult {phrase(both.with_adult)}"
  if both.alone is :not_ever { return "{with_adult}, never alone" }
  "{with_adult}, alone {phrase(both.alone)}"
}

fn phrase(value: Limit) -> Text {
  if value is :from(0) { "at any age" } else { limit(value).lower_ascii() }
}

// As in "6 years · born Mar 1, 2021".
pub fn age_and_birthday(born: Date, today: Date) -> Text {
  "{ages.exact(ages.months_old(born, today))} · born {locale.date(born)}"
}

pub fn waiting_for(parents: [Text]) -> Text { "Waiting for {locale.list(parents)}" }

pub fn opening(next: Opening) -> Text {
  how = if next.verdict is :alone { "Alone" } else { "With an adult" }
  "{how} from {ages.spoken(next.age)}, on {locale.date(next.on)}"
}

// As in "tomorrow", "in 42 days" or "in 5 months".
pub fn days_until(today: Date, day: Date) -> Text {
  days = time.days_between(today, day)
  if days == 1 { return "tomorrow" }
  if days <= 62 { "in {days} days" } else { "in {today.months_until(day)} months" }
}
