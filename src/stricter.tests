// Scenes in which a parent makes their general ages later, and an exception stays earlier.
import test_tabs { BrowserTab, css }
import server/scenarios { wait }
import ../share/exceptions { Answer, Exceptions }
import ../share/rulings { Limits, years }
import ./household {
  Siblings, add_question, copying, entry, exception, give, make_exception, reword,
  unanswered_siblings,
}
import ./main { play }
import ./pages { add_exception, choose, page_of, told }

with scenarios, test_tabs

fn is_asked(tab: BrowserTab) -> Bool { tab.count(css("dialog")) > 0 }

test "a parent who says never is told of the child who still may" {
  play(() => {
    Siblings { home, mia, leo, .. } = unanswered_siblings()
    oven = add_question(home, "Use the oven")
    gloves = Answer {
      limits: years(1, 3),
      exceptions: [exception(mia, years(1, 3), note: "Gloves")],
    }

    give(home, home.ann, oven, gloves)
    _ = home.tom.send(copying(home, oven, "Ann"))
    kept = "Mia keeps your exception: with an adult from 1, alone from 3."

    anns = page_of(home, home.ann, oven)
    choose(anns, "Never", "Never")
    anns.click("Save answer")
    expect anns.has_text(css("dialog"), kept)
    anns.click("Cancel")
    expect entry(home, home.ann, oven).mine == gloves and not anns.screen().contains("is saved")
    expect ["With an adult", "Alone"].map(it => anns.value(it)) == ["never", "never"]

    anns.click("Save answer")
    anns.click("Save anyway")
    expect entry(home, home.ann, oven).mine == Answer { ..gloves, limits: years(none, none) }
    expect told(home, leo, oven) == ["No"]
    expect told(home, mia, oven) == ["Yes, even alone", "Just for Mia", "“Gloves” – Ann"]

    toms = home.tom.open_tab("/books/{home.id}/differences")
    toms.click("Agree with Ann")
    expect toms.has_text(css("dialog"), kept)
    toms.click("Cancel")
    toms.click("Use the oven")
    choose(toms, "Never", "Never")
    toms.click("Remove exception for Mia")
    toms.click("Save answer")
    expect not is_asked(toms) and told(home, mia, oven)[0] == "No"
  })
}

// Ann's form, when she has said 5 and 8, but 2 and 4 for Leo and never for Mia.
fn mixed_answer(book: Siblings) -> BrowserTab {
  made = [exception(book.leo, years(2, 4)), exception(book.mia, years(none, none))]
  give(book.home, book.home.ann, book.scooter, Answer { limits: years(5, 8), exceptions: made })
  page_of(book.home, book.home.ann, book.scooter)
}

test "the warning about later general ages names only a child who keeps an earlier one" {
  play(() => {
    tab = mixed_answer(unanswered_siblings())
    choose(tab, "From 5", "From 9")
    tab.click("Save answer")
    expect tab.has_text(
      css("dialog"),
      "Leo keeps your exception: with an adult from 2, alone from 4.",
    )
    expect not tab.has_text(css("dialog"), "Mia")
  })
}

test "the warning about later general ages names the older child first" {
  play(() => {
    Siblings { home, mia, leo, scooter, .. } = unanswered_siblings()
    made = [exception(leo, years(2, 4)), exception(mia, years(3, 6))]
    give(home, home.ann, scooter, Answer { limits: years(5, 8), exceptions: made })
    tab = page_of(home, home.ann, scooter)
    choose(tab, "Never", "Never")
    tab.click("Save answer")
    expect tab.is_visible(
      "Mia keeps your exception: with an adult from 3, alone from 6. Leo keeps your exception: with an adult from 2, alone from 4."
    )
  })
}

test "earlier general ages, a new note and a changed exception are saved with no confirmation" {
  typing = each(
    [("With an adult", "From 4"), ("Alone", "From 8")],
    [("Note for the nanny", "Helmet on"), ("Note for the nanny for Leo", "Slowly")],
    [("Alone", "From 9"), ("With an adult for Leo", "From 3")],
  )

  play(() => {
    tab = mixed_answer(unanswered_siblings())
    for (field, text) in typing { tab.type(field, text) }
    tab.click("Save answer")
    expect not is_asked(tab) and tab.is_visible("Your answer is saved.")
  })
}

test "a first answer is saved with no confirmation, whatever its exceptions" {
  play(() => {
    Siblings { home, scooter, .. } = unanswered_siblings()
    tab = page_of(home, home.ann, scooter)
    choose(tab, "Never", "Never")
    add_exception(tab, "Mia")
    choose(tab, "From 1", "From 3", whose: " for Mia")
    tab.click("Save answer")
    expect not is_asked(tab) and tab.is_visible("Your answer is saved.")
  })
}

// There are few of these, so that ages often tie.
table Choice   | years: Int | label: Str {
  three        | 3          | "From 3"
  five         | 5          | "From 5"
  eight        | 8          | "From 8"
  never_at_all | 99         | "Never"
}

data Ages { with_adult: Choice, alone: Choice } where @with_adult.years <= @alone.years

fn Choice.age(self) -> Int? {
  if self is :never_at_all { none } else { @years }
}

fn Ages.limits(self) -> Limits { years(@with_adult.age(), @alone.age()) }

// What a save does to a child's exception.
type Fate = leave | change_note | change_ages(Ages) | remove

data Excepted { ages: Ages, fate: Fate }

fn Excepted.is_left_behind(self, before: Ages, after: Ages) -> Bool {
  if @fate is :remove or (@fate is :change_ages(typed) and typed != @ages) { return false }
  max(before.with_adult.years, @ages.with_adult.years) < after.with_adult.years
    or max(before.alone.years, @ages.alone.years) < after.alone.years
}

fn meet_fate(tab: BrowserTab, name: Str, fate: Fate) {
  match fate {
    :leave => {}
    :change_note => tab.type("Note for the nanny for {name}", "Gloves")
    :change_ages(typed) =>
      choose(tab, typed.with_adult.label, typed.alone.label, whose: " for {name}")
    :remove => tab.click("Remove exception for {name}")
  }
}

test "however a parent's general ages change, they're told of just the children left behind" (
  before: Ages,
  after: Ages,
  mias: Excepted,
  leos: Excepted,
) {
  set_time_limit(4m)
  play(() => {
    Siblings { home, mia, leo, scooter, .. } = unanswered_siblings()
    made: Exceptions = [exception(mia, mias.ages.limits()), exception(leo, leos.ages.limits())]
    saved = Answer { limits: before.limits(), exceptions: made }
    give(home, home.ann, scooter, saved)
    give(home, home.tom, scooter, Answer { limits: after.limits() })
    both = [("Mia", mias), ("Leo", leos)]

    if before != after {
      agreeing = home.ann.open_tab("/books/{home.id}/differences")
      agreeing.click("Agree with Tom")
      for (name, excepted) in both {
        expect agreeing.has_text(css("dialog"), name)
          == Excepted { ..excepted, fate: :leave }.is_left_behind(before, after)
      }
    }

    tab = page_of(home, home.ann, scooter)
    choose(tab, after.with_adult.label, after.alone.label)
    for (name, excepted) in both { meet_fate(tab, name, excepted.fate) }
    tab.click("Save answer")
    expect is_asked(tab) == both.any(it => it.1.is_left_behind(before, after))
    if is_asked(tab) {
      for (name, excepted) in both {
        expect tab.has_text(css("dialog"), name) == excepted.is_left_behind(before, after)
      }

      expect entry(home, home.ann, scooter).mine == saved
      tab.click("Save anyway")
    }

    now = entry(home, home.ann, scooter).mine else panic("she has answered")
    expect now.limits == after.limits()
    for (child, excepted) in [(mia, mias), (leo, leos)] {
      expect now.limits_for(child.id) == match excepted.fate {
        :leave | :change_note => excepted.ages.limits()
        :change_ages(typed) => typed.limits()
        :remove => after.limits()
      }
    }
  })
}

test "“Save anyway” doesn't save over a rewording, or over the parent's own change elsewhere" {
  is_reworded = each(false, true)
  play(() => {
    book = unanswered_siblings()
    Siblings { home, leo, scooter, .. } = book
    tab = mixed_answer(book)
    choose(tab, "Never", "Never")
    tab.click("Save answer")
    if is_reworded {
      _ = reword(home, home.nia, scooter, "Ride a motorbike")
    } else {
      make_exception(home, home.ann, scooter, exception(leo, years(0, 0)))
    }

    meanwhile = entry(home, home.ann, scooter).mine
    wait(3s)
    if is_asked(tab) { tab.click("Save anyway") }
    expect entry(home, home.ann, scooter).mine == meanwhile
  })
}
