import calls { Edit }
import tasks
import test_tabs { BrowserTab, css }
import server/scenarios { kill, move_clock, start, wait }
import ../share/ages { day }
import ./children { Child }
import ./household {
  Household, Siblings, add_child, agree, deeds, edit_child, mia_and_leo, proposed, siblings,
  verdicts,
}
import ./leaving
import ./main { play }

with scenarios

fn details(name: state.Name, born: Str) -> Details { Details { name, born: day(born) } }

fn in_book(home: Household) -> List<Text> {
  home.nia.send(Server.children.list(home.id)).map(it => "{it.details.name} {it.details.born}")
}

test "an earlier birthday waits for the other parent, and nobody else can agree to it" {
  play(() => {
    Siblings { home, mia, scooter, .. } = siblings()
    edit_child(home, home.ann, mia, "Mia", "2012-03-01")
    kill()
    start([])
    expect in_book(home) == ["Mia 2021-03-01", "Leo 2023-09-10"]
    expect proposed(home, home.nia).is_empty()
    (anns, toms) = (copy proposed(home, home.ann)[0], copy proposed(home, home.tom)[0])
    expect (toms.by, toms.was, toms.details) == ("Ann", mia.details, details("Mia", "2012-03-01"))
    expect home.ann.send(Server.proposals.agree(home.id, Seen.of(anns))) fails e
      and e.kind is :forbidden
    expect home.ann.send(Server.proposals.agree(home.id, Seen.of(toms))) fails e
      and e.code == "changed_elsewhere"
    expect home.nia.send(Server.proposals.agree(home.id, Seen.of(toms))) fails e
      and e.kind is :forbidden
    expect verdicts(home, scooter) == [("Mia", :with_adult), ("Leo", :not_yet)]

    home.tom.send(Server.proposals.agree(home.id, Seen.of(toms)))
    expect verdicts(home, scooter) == [("Mia", :alone), ("Leo", :not_yet)]
    expect proposed(home, home.tom).is_empty()
    expect deeds(home, home.ann)[..2] == [
      "Tom agreed to change Mia's birthday from 1 March 2021 to 1 March 2012",
      "Ann proposed to change Mia's birthday from 1 March 2021 to 1 March 2012",
    ]
  })
}

test "a proposal that was replaced can't be agreed to, even if it has been made again" {
  play(() => {
    Siblings { home, mia, .. } = siblings()
    edit_child(home, home.ann, mia, "Mia", "2021-02-01")
    read_by_tom = Seen.of(proposed(home, home.tom)[0])
    for born in ["2012-03-01", "2021-02-01"] {
      edit_child(home, home.ann, mia, "Mia", born)
      expect proposed(home, home.tom).map(it => it.details.born) == [day(born)]
      expect home.tom.send(Server.proposals.agree(home.id, read_by_tom)) fails e
        and e.code == "changed_elsewhere"
    }

    expect in_book(home)[0] == "Mia 2021-03-01"
    expect deeds(home, home.ann)[..2] == [
      "Ann proposed to change Mia's birthday from 1 March 2021 to 1 February 2021",
      "Ann replaced the proposal to change Mia's birthday from 1 March 2021 to 1 March 2012",
    ]
  })
}

test "a new child who is proposed again has one proposal, which is the newer" {
  play(() => {
    home = siblings().home
    home.ann.send(Server.children.add(home.id, details("Ada", "2025-05-05")))
    home.tom.send(Server.children.add(home.id, details("ADA ", "2025-06-06")))
    expect proposed(home, home.ann).map(it => (it.by, it.was, it.details))
      == [("Tom", none, details("ADA", "2025-06-06"))]
  })
}

test "a later birthday applies at once, and ends that child's proposal" {
  play(() => {
    Siblings { home, mia, leo, scooter, .. } = siblings()
    edit_child(home, home.ann, mia, "Mia", "2012-03-01")
    edit_child(home, home.tom, mia, "Mia", "2022-09-01")
    expect verdicts(home, scooter) == [("Mia", :not_yet), ("Leo", :not_yet)]
    expect proposed(home, home.ann).is_empty()
    expect deeds(home, home.ann)[..2] == [
      "Tom ended the proposal to change Mia's birthday from 1 March 2021 to 1 March 2012",
      "Tom changed Mia's birthday from 1 March 2021 to 1 September 2022",
    ]

    // With a new name it has to wait, and saving no change ends nothing.
    edit_child(home, home.tom, leo, "Leon", "2024-01-01")
    edit_child(home, home.ann, leo, "Leo ", "2023-09-10")
    expect in_book(home)[1] == "Leo 2023-09-10" and proposed(home, home.ann).size == 1
  })
}

test "removing a child ends their proposal, and no other" {
  play(() => {
    Siblings { home, mia, leo, .. } = siblings()
    edit_child(home, home.ann, mia, "Mia", "2012-03-01")
    read_by_tom = Seen.of(proposed(home, home.tom)[0])
    edit_child(home, home.ann, leo, "Leon", "2023-09-10")
    home.ann.send(Server.children.remove(home.id, Seen.of(mia)))
    expect home.tom.send(Server.proposals.agree(home.id, read_by_tom)) fails e
      and e.kind is :not_found
    expect proposed(home, home.tom).map(it => it.child_id) == [leo.id]
  })
}

test "the history tells a proposal that was declined from one that a child's removal ended" {
  play(() => {
    (home, _, leo) = mia_and_leo()
    edit_child(home, home.ann, leo, "Leon", "2023-09-10")
    home.tom.send(Server.proposals.drop(home.id, Seen.of(proposed(home, home.tom)[0])))
    edit_child(home, home.ann, leo, "Leon", "2023-09-10")
    home.tom.send(Server.children.remove(home.id, Seen.of(leo)))
    expect deeds(home, home.ann)[..5] == [
      "Tom ended the proposal to rename Leo to Leon",
      "Tom removed Leo",
      "Ann proposed to rename Leo to Leon",
      "Tom declined to rename Leo to Leon",
      "Ann proposed to rename Leo to Leon",
    ]
  })
}

test "agreeing is refused once another child has the name" {
  play(() => {
    Siblings { home, mia, leo, .. } = siblings()
    home.ann.send(Server.children.remove(home.id, Seen.of(mia)))
    home.ann.send(Server.children.add(home.id, details("Mia", "2012-03-01")))
    expect in_book(home) == ["Leo 2023-09-10"]
    edit_child(home, home.tom, leo, "Mia", "2023-09-10")
    agree(home, home.ann)
    expect agree(home, home.tom) fails e and e.message == "Another child has that name."
    expect in_book(home) == ["Mia 2023-09-10"]
  })
}

test "agreeing is refused once a new birthday would make the child 19, but a new name isn't" {
  play(() => {
    Siblings { home, mia, .. } = siblings()
    zed = add_child(home, "Zed", "2008-03-02")
    edit_child(home, home.ann, mia, "Mia", "2008-03-02")
    edit_child(home, home.tom, zed, "Zedekiah", "2008-03-02")
    move_clock(24h)
    expect agree(home, home.tom) fails e
      and e.message == "That would make them over 18. Check the year."
    agree(home, home.ann)
    expect in_book(home)[..2] == ["Zedekiah 2008-03-02", "Mia 2021-03-01"]
  })
}

test "a parent's leaving ends every proposal, and the other's changes then apply at once" {
  play(() => {
    Siblings { home, mia, .. } = siblings()
    home.ann.send(Server.children.add(home.id, details("Ada", "2025-05-05")))
    edit_child(home, home.tom, mia, "Amelia", "2021-03-01")
    home.tom.send(Server.leaving.leave(home.id))
    expect proposed(home, home.ann).is_empty()
    expect in_book(home) == ["Mia 2021-03-01", "Leo 2023-09-10"]
    expect deeds(home, home.ann)[0] == "Tom left the family, which ended every proposal"

    home.ann.send(Server.children.add(home.id, details("Ada", "2025-05-05")))
    expect in_book(home)[2] == "Ada 2025-05-05" and proposed(home, home.ann).is_empty()
  })
}

test "a nanny's leaving ends no proposal" {
  play(() => {
    Siblings { home, mia, .. } = siblings()
    edit_child(home, home.ann, mia, "Amelia", "2021-03-01")
    home.nia.send(Server.leaving.leave(home.id))
    expect proposed(home, home.tom).size == 1 and deeds(home, home.ann)[0] == "Nia left the family"
  })
}

test "if a proposal is replaced just as it's agreed to, only what was read can be saved" {
  play(() => {
    Siblings { home, mia, .. } = siblings()
    edit_child(home, home.ann, mia, "Mia", "2021-02-01")
    older = Edit.of(mia.details, details("Mia", "2012-03-01"))
    racing = [
      home.tom.new_call(Server.proposals.agree(home.id, Seen.of(proposed(home, home.tom)[0]))),
      home.ann.new_call(Server.children.update(home.id, mia.id, older)),
    ]

    first = each(0..2)
    statuses = tasks.map_index(2, i => racing[(first + i) % 2].send().status())
    expect statuses.count(it => it == 200) == 1
    is_agreed = statuses[first] == 200
    expect in_book(home)[0] == if is_agreed { "Mia 2021-02-01" } else { "Mia 2021-03-01" }
    expect proposed(home, home.tom).size == if is_agreed { 0 } else { 1 }
  })
}

fn family_tab(tab: BrowserTab) -> Text { copy tab.texts(css("nav a[href$='/family']"))[0] }

fn cards(tab: BrowserTab) -> List<Text> { tab.texts(css(".proposal :is(h3, dd, button)")) }

test "both parents see a proposal under Family, where the other has a count and agrees"
    with test_tabs {
  play(() => {
    home = siblings().home
    address = "/books/{home.id}/family"
    (anns, toms) = (home.ann.open_tab(address), home.tom.open_tab(address))
    anns.click("Edit Mia")
    anns.type("Birthday", "2012-03-01")
    anns.click("Save")
    wait(3s)
    (now, then) = ("Mia · 6 years · born Mar 1, 2021", "Mia · 15 years · born Mar 1, 2012")
    expect cards(anns) == ["You propose a change for Mia", now, then, "Withdraw"]
    expect cards(toms) == ["Ann proposes a change for Mia", now, then, "Agree", "Decline"]
    expect anns.count(css("dialog, [role=alert]")) == 0
    nias = home.nia.open_tab(address)
    expect [anns, toms, nias].map(family_tab) == ["Family", "Family 1", "Family"]
    expect nias.texts(css("#children small"))[0] == "6 years · born Mar 1, 2021"
    expect cards(nias).is_empty() and not nias.received_text().contains("2012-03-01")

    toms.click("Agree to a change for Mia")
    expect cards(toms).is_empty() and family_tab(toms) == "Family"
    nias.click("Today")
    expect nias.texts(css(".is-alone li a")) == ["Eat peanut butter", "Ride a scooter"]
  })
}

test "a proposal that was replaced on the screen stops a press on Agree, and can then be declined"
    with test_tabs {
  play(() => {
    Siblings { home, mia, .. } = siblings()
    edit_child(home, home.ann, mia, "Mia", "2021-02-01")
    tab = home.tom.open_tab("/books/{home.id}/family")
    edit_child(home, home.ann, mia, "Mia", "2012-03-01")
    wait(2s)
    tab.click("Agree to a change for Mia")
    expect in_book(home)[0] == "Mia 2021-03-01" and tab.count(css("[role=alert]")) == 1
    expect cards(tab)[2] == "Mia · 15 years · born Mar 1, 2012"

    wait(1s)
    tab.click("Decline a change for Mia")
    expect in_book(home)[0] == "Mia 2021-03-01" and proposed(home, home.ann).is_empty()
    expect deeds(home, home.ann)[0]
      == "Tom declined to change Mia's birthday from 1 March 2021 to 1 March 2012"
  })
}

test "a parent withdraws a new child, which a nanny can't" with test_tabs {
  play(() => {
    home = siblings().home
    tab = home.ann.open_tab("/books/{home.id}/family")
    tab.type("Child's name", "Ada")
    tab.type("Child's birthday", "2025-05-05")
    tab.click("Add child")
    expect cards(tab) == [
      "You propose adding Ada",
      "Not in the book",
      "Ada · 1 year, 9 months · born May 5, 2025",
      "Withdraw",
    ]
    expect home.nia.send(
      Server.proposals.drop(home.id, Seen.of(proposed(home, home.tom)[0]))
    ) fails e and e.kind is :forbidden

    tab.click("Withdraw adding Ada")
    expect proposed(home, home.tom).is_empty() and in_book(home).size == 2
    expect deeds(home, home.ann)[0] == "Ann withdrew the proposal to add Ada, born 5 May 2025"
  })
}

test "a decline that arrives late doesn't end a newer proposal" {
  play(() => {
    Siblings { home, mia, .. } = siblings()
    edit_child(home, home.ann, mia, "Mia", "2012-03-01")
    read_by_tom = Seen.of(proposed(home, home.tom)[0])
    edit_child(home, home.ann, mia, "Mia", "2021-02-01")
    expect home.tom.send(Server.proposals.drop(home.id, read_by_tom)) fails e
      and e.code == "changed_elsewhere"
  })
}
