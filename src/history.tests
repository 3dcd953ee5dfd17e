import calls { Edit, Seen }
import test_tabs { css }
import server/scenarios
import ../share/rulings { years }
import ./families
import ./household {
  add_child, add_question, agree, answer, deeds, edit_child, give, id_of, invite, okafors, reword,
  set_put_away,
}
import ./invitations
import ./leaving
import ./main { play }

test "the history shows a parent who did what, newest first" with scenarios, test_tabs {
  play(() => {
    home = okafors()
    mia = add_child(home, "Mia", "2021-03-02")
    edit_child(home, home.tom, mia, "Amelia", "2019-03-02")
    agree(home, home.ann)
    swim = add_question(home, "Swim")
    for ages in [years(3, 9), years(3, 9), years(4, 9)] { answer(home, home.ann, swim, ages) }
    give(home, home.ann, swim, none)
    set_put_away(home, home.nia, reword(home, home.tom, swim, "Swim in the sea"), true)
    home.ann.send(Server.leaving.remove_nanny(home.id, id_of(home, "Nia")))
    home.tom.send(Server.leaving.leave(home.id))

    tab = home.ann.open_tab("/books/{home.id}/family")
    tab.click("History")
    expect tab.texts(css("#history small"))[0].starts_with("Mar 1, 2027, 9:00")
    expect tab.texts(css("#history div > span")) == [
      "Tom left the family",
      "Ann removed Nia from the family",
      "Nia put away “Swim in the sea”",
      "Tom reworded “Swim” to “Swim in the sea”, which cleared its answers",
      "Ann took back their answer to “Swim”",
      "Ann changed their answer to “Swim”",
      "Ann answered “Swim”",
      "Nia added “Swim”",
      "Ann agreed to rename Mia to Amelia and change their birthday from 2 March 2021 to 2 March 2019",
      "Tom proposed to rename Mia to Amelia and change their birthday from 2 March 2021 to 2 March 2019",
      "Tom agreed to add Mia, born 2 March 2021",
      "Ann proposed to add Mia, born 2 March 2021",
      "Nia joined as a nanny",
      "Ann invited nia@example.com as a nanny",
      "Tom joined as a parent",
      "Ann invited tom@example.com as a parent",
      "Ann started this book",
    ]
  })
}

test "the history has what a lone parent does to the children" with scenarios {
  play(() => {
    home = okafors()
    home.tom.send(Server.leaving.leave(home.id))
    mia = add_child(home, "Mia", "2021-03-02")
    edit_child(home, home.ann, mia, "Amelia", "2019-03-02")
    expect deeds(home, home.ann)[..3] == [
      "Ann changed Amelia's birthday from 2 March 2021 to 2 March 2019",
      "Ann renamed Mia to Amelia",
      "Ann added Mia, born 2 March 2021",
    ]
  })
}

test "the history has new settings, a withdrawn invitation and a question that's brought back"
    with scenarios {
  play(() => {
    home = okafors()
    swim = add_question(home, "Swim")
    set_put_away(home, home.nia, swim, true)
    set_put_away(home, home.tom, swim, false)
    invite(home.ann, home.id, "Sam", :nanny)
    sent = Seen.of(home.tom.send(Server.invitations.sent(home.id))[0])
    home.tom.send(Server.invitations.withdraw(home.id, sent))
    was = families.Settings { name: "The Okafors", zone: "UTC" }
    moved = Edit.of(was, families.Settings { name: "The Smiths", zone: "Asia/Tokyo" })
    _ = home.ann.send(Server.families.change_settings(home.id, moved))

    expect deeds(home, home.tom)[..5] == [
      "Ann set the time zone to Asia/Tokyo",
      "Ann renamed the family to The Smiths",
      "Tom withdrew the invitation to sam@example.com",
      "Ann invited sam@example.com as a nanny",
      "Tom brought back “Swim”",
    ]
  })
}

test "the history's second page starts where the first one ends" with scenarios, test_tabs {
  play(() => {
    home = okafors()
    for number in 1..=51 { _ = add_question(home, "Number {number}") }
    tab = home.ann.open_tab("/books/{home.id}/family/history")
    expect tab.texts(css("#history div > span")).last() == "Nia added “Number 2”"
    tab.click("Older")
    expect tab.texts(css("#history div > span"))[0] == "Nia added “Number 1”"
      and not tab.is_visible("Older")
  })
}

// By seeing who answered just as a rule moved, she could tell whose age it was.
test "the nanny can't read the history" with scenarios, test_tabs {
  play(() => {
    home = okafors()
    expect not home.nia.open_tab("/books/{home.id}/family").is_visible("History")
    expect deeds(home, home.nia) fails e and e.kind is :forbidden
  })
}
