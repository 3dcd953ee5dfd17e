import test_tabs { css }
import server/scenarios { wait }
import ../share/ages { day }
import ./household { add_child, agree, edit_child, okafors }
import ./main { play }

with scenarios

// A scene starts on 2027-03-01, at 09:00 UTC.
test "a parent adds, corrects and removes children, who are listed oldest first" with test_tabs {
  play(() => {
    home = okafors()
    tab = home.tom.open_tab("/books/{home.id}/family")
    for (name, born) in [("Leo", "2025-08-20"), ("Mia ", "2021-03-02")] {
      tab.type("Child's name", name)
      tab.type("Child's birthday", born)
      tab.click("Add child")
    }

    agree(home, home.ann)
    wait(3s)
    expect tab.texts(css("#children li b")) == ["Mia", "Leo"]
    expect tab.texts(css("#children li small"))
      == ["5 years, 11 months · born Mar 2, 2021", "1 year, 6 months · born Aug 20, 2025"]

    expect home.nia.send(Server.children.list(home.id))[0].details.name == "Mia"

    tab.click("Edit Mia")
    tab.type("Birthday", "2021-03-01")
    tab.click("Save")
    agree(home, home.ann)
    wait(3s)
    tab.click("Remove Leo")
    tab.click(css("dialog button", text: "Remove"))
    expect tab.texts(css("#children li small")) == ["6 years · born Mar 1, 2021"]
  })
}

test "a birthday or a name that can't be right is explained" with test_tabs {
  play(() => {
    home = okafors()
    _ = add_child(home, "Mia", "2021-03-02")
    tab = home.ann.open_tab("/books/{home.id}/family")
    for (name, born, message) in [
      ("Leo", "2027-03-02", "A birthday can't be in the future."),
      ("Leo", "2008-03-01", "That would make them over 18. Check the year."),
      ("MIA ", "2025-08-20", "Another child has that name."),
    ] {
      tab.type("Child's name", name)
      tab.type("Child's birthday", born)
      tab.click("Add child")
      expect tab.is_visible(message) and tab.count(css("#children li")) == 1
    }

    tab.click("Edit Mia")
    tab.type("Birthday", "2001-03-02")
    tab.click("Save")
    expect tab.is_visible("That would make them over 18. Check the year.")
  })
}

test "a child isn't added again with a second space in their name" {
  play(() => {
    home = okafors()
    _ = add_child(home, "Mary Ann", "2021-03-02")
    expect add_child(home, "Mary  Ann", "2012-03-02") fails e
      and e.message == "Another child has that name."
  })
}

test "a nanny sees the children, but can't change them" with test_tabs {
  play(() => {
    home = okafors()
    mia = add_child(home, "Mia", "2021-03-02")
    tab = home.nia.open_tab("/books/{home.id}/family")
    expect tab.texts(css("#children li b")) == ["Mia"] and tab.count(css("#children button")) == 0

    older = Details { name: "Mia", born: day("2015-03-02") }
    expect home.nia.send(Server.children.add(home.id, older)) fails e and e.kind is :forbidden
    expect edit_child(home, home.nia, mia, "Mia", "2015-03-02") fails e and e.kind is :forbidden
    expect home.nia.send(Server.children.remove(home.id, Seen.of(mia))) fails e
      and e.kind is :forbidden
  })
}

test "a screen that's behind can't undo the other parent's correction" {
  play(() => {
    home = okafors()
    mia = add_child(home, "Mia", "2021-03-02")
    edit_child(home, home.ann, mia, "Mia", "2021-02-03")
    agree(home, home.tom)
    expect edit_child(home, home.tom, mia, "Amelia", "2021-03-02") fails e
      and e.code == "changed_elsewhere"
    expect home.tom.send(Server.children.remove(home.id, Seen.of(mia))) fails e
      and e.code == "changed_elsewhere"
  })
}
