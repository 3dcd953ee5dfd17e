import calls { Seen }
import tasks
import test_tabs { css }
import server/scenarios { becomes_true, stored_rows }
import ../share/rulings { years }
import ./entries
import ./families
import ./household { Household, add_child, brought_in, entry, id_of, invite, okafors, settle }
import ./invitations
import ./main { play }

with scenarios

test "a nanny who is removed loses the screen that she has open" with test_tabs {
  play(() => {
    home = okafors()
    _ = (add_child(home, "Mia", "2021-03-01"), settle(home, "Swim", years(3, 9), years(3, 9)))
    phone = home.nia.open_tab("/books/{home.id}")
    desk = home.ann.open_tab("/books/{home.id}/family")
    expect not desk.is_visible("Remove Tom")
    desk.click("Remove Nia")
    desk.click(css("dialog button", text: "Remove"))
    expect becomes_true(5s, () => not phone.has_text(css("body"), "Mia"))
    expect home.nia.send(Server.families.mine()).is_empty()
    expect home.ann.send(Server.entries.list(home.id)).size == 1
  })
}

test "a nanny who is removed can't use her invitation again" {
  play(() => {
    (home, sam) = (okafors(), account.joined("Sam"))
    invite(home.ann, home.id, "Sam", :nanny)
    offer = Seen.of(sam.send(Server.invitations.received())[0])
    sam.send(Server.invitations.accept(offer))
    home.tom.send(Server.leaving.remove_nanny(home.id, id_of(home, "Sam")))
    expect sam.send(Server.invitations.accept(offer)) fails e and e.kind is :not_found
  })
}

test "nobody can remove a parent, or delete a book that has two" {
  play(() => {
    home = okafors()
    for person in [home.ann, home.nia] {
      expect person.send(Server.leaving.remove_nanny(home.id, id_of(home, "Tom"))) fails e
        and e.kind is :forbidden
      expect person.send(Server.leaving.delete_book(home.id)) fails e and e.kind is :forbidden
    }
  })
}

test "a nanny can leave, but can't remove another" with test_tabs {
  play(() => {
    home = okafors()
    _ = brought_in(home.ann, home.id, "Sam", :nanny)
    expect home.nia.send(Server.leaving.remove_nanny(home.id, id_of(home, "Sam"))) fails e
      and e.kind is :forbidden
    tab = home.nia.open_tab("/books/{home.id}/family")
    tab.click("Leave this family")
    tab.click("Leave")
    expect tab.is_visible("Hello, Nia")
    expect home.ann.send(Server.families.grown_ups(home.id)).map(it => it.name)
      == ["Ann", "Tom", "Sam"]
  })
}

test "a parent's answers and invitations leave with them" {
  play(() => {
    home = okafors()
    swim = settle(home, "Swim", years(3, 9), years(4, 8))
    invite(home.ann, home.id, "Sam", :nanny)
    invite(home.tom, home.id, "Jo", :nanny)
    home.ann.send(Server.leaving.leave(home.id))
    expect entry(home, home.nia, swim).waiting_for == ["the other parent"]
    expect home.tom.send(Server.invitations.sent(home.id)).map(it => it.email) == ["jo@example.com"]

    pat = brought_in(home.tom, home.id, "Pat", :parent)
    expect entry(home, pat, swim).mine is none and entry(home, home.nia, swim).rule is none
    expect entry(home, home.tom, swim).mine?.limits == years(4, 8)
  })
}

test "if both parents leave at once, one stays" {
  play(() => {
    home = okafors()
    parents = [home.ann, home.tom]
    replies = tasks.map_index(2, i => parents[i].post_call(Server.leaving.leave(home.id)))
    expect replies.count(reply => reply.contains("You're the only parent")) == 1
    expect home.nia.send(Server.families.grown_ups(home.id)).count(it => it.role is :parent) == 1
  })
}

test "the only parent deletes the book, and no other book is touched" with test_tabs {
  play(() => {
    home = okafors()
    _ = (add_child(home, "Mia", "2021-03-01"), settle(home, "Swim", years(3, 9), years(3, 9)))
    invite(home.ann, home.id, "Sam", :nanny)
    other = Household { ..home, id: home.ann.send(Server.families.start("Others", "UTC")) }
    _ = add_child(other, "Kit", "2020-01-01")
    home.tom.send(Server.leaving.leave(home.id))

    tab = home.ann.open_tab("/books/{home.id}/family")
    tab.click("Delete this book")
    tab.click("Delete")
    expect tab.texts(css(".book-card h2")) == ["Others"]
    expect ["families", "children", "questions", "invitations", "history"].map(
      it => stored_rows(it).size
    ) == [1, 1, 0, 0, 2]
  })
}
