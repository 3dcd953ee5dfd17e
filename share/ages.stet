// How old a child is, and when they'll reach an age. Ages are counted in months.
import time { Date }

pub const oldest_age = 18 * 12
pub const age_step = 6

// An age that a parent can choose.
pub type Age = Int
  where 0 <= it <= oldest_age and it % age_step == 0, "Choose an age in half years, up to 18."

pub fn all() -> List<Age> {
  List.filled_by(oldest_age / age_step + 1, i => Age(i * age_step))
}

// Counts whole months, and is negative before the child is born.
pub fn months_old(born: Date, today: Date) -> Int {
  months = (today.year - born.year) * 12 + today.month - born.month
  if today.day < born.day { months - 1 } else { months }
}

// The first day on which a child is this old, or none if that's after the year 9999. Unlike
// `Date.plus_months`, this moves on from a month that's too short, so it's never a day early.
pub fn date_at(born: Date, age: Age) -> Date? {
  claim if born.year < 9000 { result is not none }
  claim if result is none {
    every day: Date { months_old(born, day) < age }
  }

  claim if result is some(first_day) {
    every day: Date { (day >= first_day) == (months_old(born, day) >= age) }
  }

  months = born.year * 12 + born.month - 1 + age
  (year, month) = (months / 12, months % 12 + 1)
  if year > 9999 { return none }
  if born.day <= time.days_in_month(year, month) { return Date { year, month, day: born.day } }

  // December is never too short, so the next month is in the same year.
  Date { year, month: month + 1, day: 1 }
}

// This ties the count of months to what people mean by a birthday.
pub proof fn years_turn_on_birthdays(born: Date, today: Date, years: Int) {
  claim (months_old(born, today) >= years * 12)
    == ((today.year, today.month, today.day) >= (born.year + years, born.month, born.day))
}

// Half a year turns six months after the birthday, on the same day of the month. Dates compare part
// by part here, so a day that doesn't exist, such as 31 February, is passed on the 1st of March.
pub proof fn half_years_turn_six_months_later(born: Date, today: Date, years: Int) {
  spec year = if born.month <= 6 { born.year } else { born.year + 1 }
  spec month = if born.month <= 6 { born.month + 6 } else { born.month - 6 }

  claim (months_old(born, today) >= years * 12 + 6)
    == ((today.year, today.month, today.day) >= (year + years, month, born.day))
}

// So those two cover every age that a parent can choose.
pub proof fn ages_are_whole_or_half_years(age: Age) { claim age % 12 == 0 or age % 12 == 6 }

// Gives an age as a parent would say it, as in "18 months" or "6½".
pub fn spoken(age: Age) -> Text {
  match age {
    0 => "birth"
    6 | 18 => "{age} months"
    else => if age % 12 == 0 { "{age / 12}" } else { "{age / 12}½" }
  }
}

// Gives a child's exact age, as in "6 years, 2 months".
pub fn exact(months: Int) -> Text {
  if months < 1 { return "Newborn" }
  (years, rest) =
    ((months / 12).with_noun("year", "years"), (months % 12).with_noun("month", "months"))
  if months < 12 { rest } else if months % 12 == 0 { years } else { "{years}, {rest}" }
}
