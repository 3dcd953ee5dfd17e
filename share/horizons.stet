// How far ahead someone can look.

pub table Horizon | months: Int | label: Str {
  quarter         | 3           | "3 months"
  half_year       | 6           | "6 months"
  year            | 12          | "12 months"
  two_years       | 24          | "2 years"
}
