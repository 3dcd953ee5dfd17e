// The steps under "Try it" in README.md. If this has to change, change those too.
import test_tabs { BrowserTab, css, open_tab }
import server/scenarios
import ./account { join_by_form }
import ./main { play }
import ./pages { choose }

fn answer_by_form(tab: BrowserTab, with_adult: Str, alone: Str) {
  tab.click(css("nav a[href$=to-answer]"))
  choose(tab, with_adult, alone)
  tab.click("Save answer")
}

fn hand_over(tab: BrowserTab, name: Str) {
  tab.click("Account menu")
  tab.click("Sign out")
  join_by_form(tab, name)
  tab.click("Join The Okafors")
}

test "README.md's example leads from an empty server to the nanny's reading Mia's answer"
    with scenarios, test_tabs {
  play(() => {
    tab = open_tab("/")
    join_by_form(tab, "Ann")
    tab.type("Family name", "The Okafors")
    tab.click("Start the book")

    tab.click("Family")
    tab.type("Child's name", "Mia")
    tab.type("Child's birthday", "2021-03-01")
    tab.click("Add child")
    for (address, role) in [
      ("tom@example.com", "The other parent"), ("nia@example.com", "A nanny"),
    ] {
      tab.type("Their email", address)
      tab.type("They are", role)
      tab.click("Send invitation")
    }

    tab.click("Questions")
    tab.click("Add Ride a scooter to the park")
    answer_by_form(tab, "From 3", "From 5")
    hand_over(tab, "Tom")
    answer_by_form(tab, "From 4", "Never")
    hand_over(tab, "Nia")
    expect tab.texts(css("main :is(h1, h2, li a, li small)"))
      == ["May Mia…", "Only with an adult 1", "Ride a scooter to the park", "Never alone"]
  })
}
