import ./ages { day }

// Takes ages in years, where none stands for never.
pub fn years(with_adult: Int?, alone: Int?) -> Limits {
  Limits { with_adult: in_years(with_adult), alone: in_years(alone) }
}

fn in_years(age: Int?) -> Limit {
  if age is some(count) { :from(Age(count * 12)) } else { :not_ever }
}

test "each of the two ages is the later one, even if they come from different parents" {
  expect combine(years(4, 10), years(5, 8)) == years(5, 10)
  expect combine(years(4, 8), years(4, none)) == years(4, none)
  expect combine(years(none, none), years(0, 0)) == years(none, none)
}

test "one answer isn't enough, even if it's never" {
  only = each(years(0, 0), years(none, none))
  expect verdict(combine(only, none), day("2020-01-01"), day("2027-01-01")) is :ask_first
  expect verdict(combine(none, only), day("2020-01-01"), day("2027-01-01")) is :ask_first
}

test "the verdict changes on birthdays" {
  (rule, born) = (years(5, 8), day("2020-06-10"))
  days = ["2025-06-09", "2025-06-10", "2028-06-09", "2028-06-10", "9999-12-31"]
  expect days.map(text => verdict(rule, born, day(text)))
    == [:not_yet, :with_adult, :with_adult, :alone, :alone]
}

test "nothing is allowed before a child is born" {
  expect verdict(years(0, 0), day("2027-01-02"), day("2027-01-01")) is :not_yet
}

test "the next opening is the first one after today" {
  (born, fifth, eighth) = (day("2020-06-10"), day("2025-06-10"), day("2028-06-10"))
  expect next_opening(years(5, 8), born, born)
    == Opening { on: fifth, age: 60, verdict: :with_adult }
  expect next_opening(years(5, 8), born, fifth) == Opening { on: eighth, age: 96, verdict: :alone }
  expect next_opening(years(5, 5), born, born) == Opening { on: fifth, age: 60, verdict: :alone }
  expect next_opening(years(5, none), born, fifth) is none
  expect next_opening(years(5, 8), born, eighth) is none
}

test "every limit is read back as it was written" (limit: Limit) {
  expect Limit.read("{limit}") == limit
}
