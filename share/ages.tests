pub fn day(text: Str) -> Date { Date.parse(text) else panic("that isn't a date") }

test "a child turns six on their birthday, and not the day before" {
  born = day("2021-03-15")
  expect months_old(born, day("2027-03-14")) == 71
  expect months_old(born, day("2027-03-15")) == 72
  expect date_at(born, 72) == day("2027-03-15")
}

test "a child born in autumn turns 6½ the next spring, and not the day before" {
  born = day("2020-09-15")
  expect months_old(born, day("2027-03-14")) == 77
  expect months_old(born, day("2027-03-15")) == 78
  expect date_at(born, 78) == day("2027-03-15")
}

test "an age that falls in too short a month is reached on the 1st of the next" {
  expect date_at(day("2020-02-29"), 72) == day("2026-03-01")
  expect date_at(day("2020-02-29"), 48) == day("2024-02-29")
  expect date_at(day("2020-08-31"), 6) == day("2021-03-01")
  expect months_old(day("2020-02-29"), day("2026-02-28")) == 71
}

test "the count of months agrees with the library's" (born: Date, today: Date) {
  if born <= today { expect months_old(born, today) == born.months_until(today) }
}

expect months_old(day("2027-03-02"), day("2027-03-01")) == -1
expect date_at(day("9999-12-31"), 6) is none
expect all().size == 37 and all().last() == 216
expect all()[..7].map(spoken) == ["birth", "6 months", "1", "18 months", "2", "2½", "3"]

expect [0, 1, 11, 12, 13, 74].map(exact)
  == ["Newborn", "1 month", "11 months", "1 year", "1 year, 1 month", "6 years, 2 months"]
