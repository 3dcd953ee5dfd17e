import test_tabs { css }
import server/scenarios
import ../share/ages { day }
import ../share/rulings { years }
import ./household { add_child, add_question, answer, okafors, set_put_away, settle }
import ./main { play }

// A scene starts on 2027-03-01.
test "what opens up is listed by day, as far ahead as is asked" with scenarios, test_tabs {
  play(() => {
    home = okafors()
    _ = (add_child(home, "Mia", "2021-09-01"), add_child(home, "Leo", "2023-03-02"))
    _ = settle(home, "Ride a scooter", years(4, 6), years(3, 5))
    _ = settle(home, "Use the oven", years(5, 7), years(6, 7))

    // Neither of these will open.
    answer(home, home.ann, add_question(home, "Chew gum"), years(4, 6))
    set_put_away(home, home.nia, settle(home, "Ski", years(4, 6), years(4, 6)), true)

    tab = home.tom.open_tab("/books/{home.id}/coming-up")
    expect tab.texts(css("article hgroup > *")) == [
      "Leo turns 4",
      "Tuesday, March 2, 2027 · tomorrow",
      "Mia turns 6",
      "Wednesday, September 1, 2027 · in 6 months",
    ]
    expect tab.texts(css(".calendar-page > *")) == ["Mar", "2", "Sep", "1"]
    expect tab.texts(css("article li > *")) == [
      "Ride a scooter", "Only with an adult",
      "Ride a scooter", "Yes, even alone",
      "Use the oven", "Only with an adult",
    ]

    tab.click("3 months")
    expect tab.texts(css("article h2")) == ["Leo turns 4"]
    tab.click("2 years")
    expect tab.texts(css("article h2")) == ["Leo turns 4", "Mia turns 6", "Mia turns 7"]
  })
}

test "what has opened today isn't still to come" with scenarios, test_tabs {
  play(() => {
    home = okafors()
    _ = (
      add_child(home, "Mia", "2021-03-01"),
      settle(home, "Ride a scooter", years(4, 6), years(4, 6)),
    )
    expect home.nia.open_tab("/books/{home.id}/coming-up")
      .is_visible("Nothing opens up in the next 6 months.")
  })
}

// It's still 28 February in Honolulu.
test "Coming up counts the days from the family's date" with scenarios, test_tabs {
  play(() => {
    home = okafors(zone: "Pacific/Honolulu")
    _ = (add_child(home, "Mia", "2021-03-01"), add_child(home, "Leo", "2023-04-10"))
    _ = settle(home, "Ride a scooter", years(4, 6), years(4, 6))
    expect home.nia.open_tab("/books/{home.id}/coming-up").texts(css("article hgroup p"))
      == ["Monday, March 1, 2027 · tomorrow", "Saturday, April 10, 2027 · in 41 days"]
  })
}

test "Coming up counts up to 62 days in days, and any more in months" with scenarios, test_tabs {
  play(() => {
    home = okafors()
    _ = (add_child(home, "Ada", "2021-05-02"), add_child(home, "Sam", "2021-05-03"))
    _ = settle(home, "Use the oven", years(6, 12), years(6, 12))
    expect home.nia.open_tab("/books/{home.id}/coming-up").texts(css("article hgroup > *")) == [
      "Ada turns 6",
      "Sunday, May 2, 2027 · in 62 days",
      "Sam turns 6",
      "Monday, May 3, 2027 · in 2 months",
    ]
  })
}

test "the openings are just the days on which the verdict changes" (
  rule: Limits?,
  age_in_days: u16,
) {
  today = day("2027-03-01")
  born = today.plus_days(-(Int(age_in_days) % 7_000)) else panic("that's a date")
  days = today.through(day("2029-03-01"))
  var changes = List<(Date, Verdict)>()
  for i in 1..days.size {
    verdict = rulings.verdict(rule, born, days[i])
    if verdict != rulings.verdict(rule, born, days[i - 1]) { changes.push((days[i], verdict)) }
  }

  expect openings(rule, born, today, day("2029-03-01")).map(it => (it.on, it.verdict)) == changes
}
