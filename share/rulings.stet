// What the parents' answers come to, for a child on a day.
import time { Date }
import ./ages { Age }

// The age from which something is fine. The page calls `not_ever` "Never".
pub type Limit = from(Age) | not_ever

// A Limit is written as its months or as "never", so that one <select> can choose any of them.
pub Limit is Shown {
  fn text(self) -> Text {
    if self is :from(age) { "{age}" } else { "never" }
  }
}

pub Limit is FromText {
  fn read(text: Str) -> Limit? {
    if text == "never" { return :not_ever }
    Limit.from(try Age.of(try text.to_int()))
  }
}

pub fn Limit.allows(self, months_old: Int) -> Bool { self is :from(age) and months_old >= age }

pub table Limit.is_before(self, other: Limit) -> Bool {
  :from(age) | :from(other_age) => age < other_age
  :from(_)   | :not_ever        => true
  :not_ever  | _                => false
}

fn later(first: Limit, second: Limit) -> Limit {
  if first.is_before(second) { second } else { first }
}

// One parent's two ages, or the two that apply once both have answered.
pub data Limits { with_adult: Limit, alone: Limit }
  where not @alone.is_before(@with_adult), "“Alone” can't be earlier than “With an adult”."

pub fn later_ages(a: Limits, b: Limits) -> Limits {
  Limits { with_adult: later(a.with_adult, b.with_adult), alone: later(a.alone, b.alone) }
}

// The ages that apply, or none until both parents have answered.
pub fn combine(first: Limits?, second: Limits?) -> Limits? {
  (some(a), some(b)) = (first, second) else return none
  later_ages(a, b)
}

pub type Verdict = alone | with_adult | not_yet | not_ever | ask_first

pub fn verdict(rule: Limits?, born: Date, today: Date) -> Verdict {
  limits = rule else return :ask_first
  months_old = ages.months_old(born, today)
  if limits.alone.allows(months_old) { return :alone }
  if limits.with_adult.allows(months_old) { return :with_adult }
  if limits.with_adult is :not_ever { :not_ever } else { :not_yet }
}

// This says just when each verdict is given, without `later`, `is_before` or `allows`. So no child
// is allowed anything before both parents said so, or is kept waiting once they both have.
pub proof fn needs_both_parents(first: Limits?, second: Limits?, born: Date, today: Date) {
  spec said = verdict(combine(first, second), born, today)
  spec months = ages.months_old(born, today)

  claim (said is :ask_first) == (first is none or second is none)
  claim if first is some(a) and second is some(b) {
    (said is :alone) == (a.alone is :from(x) and b.alone is :from(y) and months >= max(x, y))
      and (said is :alone | :with_adult)
        == (a.with_adult is :from(v) and b.with_adult is :from(w) and months >= max(v, w))
      and (said is :not_ever) == (a.with_adult is :not_ever or b.with_adult is :not_ever)
  }
}

pub proof fn growing_up_takes_nothing_away(rule: Limits?, born: Date, day: Date, later_day: Date) {
  require day <= later_day
  claim if verdict(rule, born, day) is :alone { verdict(rule, born, later_day) is :alone }
  claim if verdict(rule, born, day) is :with_adult {
    verdict(rule, born, later_day) is :with_adult | :alone
  }
}

// So one parent may make a child younger without the other.
pub proof fn a_later_birthday_allows_nothing_sooner(
  rule: Limits?,
  born: Date,
  later_born: Date,
  day: Date,
) {
  require born <= later_born
  claim if verdict(rule, later_born, day) is :alone { verdict(rule, born, day) is :alone }
  claim if verdict(rule, later_born, day) is :with_adult {
    verdict(rule, born, day) is :with_adult | :alone
  }
}

// A day on which a child's verdict changes, and what it becomes.
pub data Opening { on: Date, age: Age, verdict: Verdict }

// Whether the child turns `age` on that day, and has that verdict then and never before.
pub spec fn Opening.is_first_day_under(self, rule: Limits?, born: Date) -> Bool {
  @verdict is :with_adult | :alone
    and @verdict == verdict(rule, born, @on)
    and ages.date_at(born, @age) == @on
    and every day: Date { day >= @on or verdict(rule, born, day) != @verdict }
}

// The next change after `today`, or none if the verdict will stay as it is.
pub fn next_opening(rule: Limits?, born: Date, today: Date) -> Opening? {
  spec now = verdict(rule, born, today)
  claim if result is some(next) {
    next.on > today and next.verdict != now and next.is_first_day_under(rule, born)
  }

  claim every day: Date {
    if day >= today and (result is not some(next) or day < next.on) {
      verdict(rule, born, day) == now
    }
  }

  limits = try rule
  limit = match verdict(rule, born, today) {
    :not_yet => limits.with_adult
    :with_adult => limits.alone
    else => return none
  }

  :from(age) = limit else return none
  on = try ages.date_at(born, age)
  Opening { on, age, verdict: verdict(rule, born, on) }
}
