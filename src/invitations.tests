import tasks
import test_tabs { css, open_tab }
import server/scenarios { becomes_true }
import ./account { join_by_form, joined }
import ./families
import ./household { email_of, invite, okafors }
import ./main { play }

with scenarios

test "someone who is invited before they have an account finds the invitation" with test_tabs {
  play(() => {
    ann = joined("Ann")
    desk = ann.open_tab("/books/{ann.send(Server.families.start("The Okafors", "UTC"))}/family")
    desk.type("Their email", "TOM@Example.com")
    desk.type("They are", "The other parent")
    desk.click("Send invitation")
    expect desk.is_visible("Parent · invited, and hasn't joined yet")
    expect desk.texts(css("#grown-ups option")) == ["A nanny"]

    phone = open_tab("/", browser: "phone")
    join_by_form(phone, "Tom")
    expect phone.is_visible(
      "Ann (ann@example.com) has invited you to join The Okafors as a parent."
    )
    phone.click("Join The Okafors")
    phone.click("Family")
    expect phone.texts(css("#grown-ups li b")) == ["Ann", "Tom (you)"]
    expect becomes_true(3s, () => desk.is_visible("Parent · tom@example.com"))
  })
}

test "an invitation can be declined or withdrawn" with test_tabs {
  play(() => {
    (home, sam) = (okafors(), joined("Sam"))
    invite(home.ann, home.id, "Sam", :nanny)
    sam.open_tab("/").click("Decline The Okafors")
    expect home.ann.send(Server.invitations.sent(home.id)).is_empty()

    invite(home.ann, home.id, "Sam", :nanny)
    seen = Seen.of(sam.send(Server.invitations.received())[0])
    home.tom.open_tab("/books/{home.id}/family").click("Withdraw the invitation to sam@example.com")
    expect sam.send(Server.invitations.accept(seen)) fails e
      and e.message == "That invitation is no longer open."
  })
}

test "an invitation opens nothing until it's accepted, and only its invitee can accept" {
  play(() => {
    (home, sam, mal) = (okafors(), joined("Sam"), joined("Mal"))
    invite(home.ann, home.id, "Sam", :nanny)
    offer = copy sam.send(Server.invitations.received())[0]
    expect sam.send(Server.families.grown_ups(home.id)) fails e and e.kind is :not_found
    expect mal.send(Server.invitations.accept(Seen.of(offer))) fails e and e.kind is :not_found
    expect sam.send(Server.invitations.accept(Seen.of(Received { ..offer, role: :parent }))) fails e
      and e.code == "changed_elsewhere"
  })
}

test "a nanny can't send or withdraw an invitation" with test_tabs {
  play(() => {
    home = okafors()
    invite(home.ann, home.id, "Sam", :nanny)
    seen = Seen.of(home.nia.send(Server.invitations.sent(home.id))[0])
    expect home.nia.open_tab("/books/{home.id}/family").count(css("#grown-ups button")) == 0
    expect home.nia.send(Server.invitations.send(home.id, email_of("Mal"), :nanny)) fails e
      and e.message == "Only a parent can send or withdraw an invitation."
    expect home.nia.send(Server.invitations.withdraw(home.id, seen)) fails e
      and e.kind is :forbidden
  })
}

test "nobody is invited twice, or as a third parent" {
  play(() => {
    home = okafors()
    invite(home.ann, home.id, "Sam", :nanny)
    expect home.tom.send(Server.invitations.send(home.id, email_of("Sam"), :nanny)) fails e
      and e.message == "They've already been invited."
    expect home.tom.send(Server.invitations.send(home.id, email_of("Nia"), :nanny)) fails e
      and e.message == "They're already in this family."
    expect home.tom.send(Server.invitations.send(home.id, email_of("Mal"), :parent)) fails e
      and e.message == "This family already has both its parents."
  })
}

test "of three invitations to the second parent's place at once, one is sent" {
  play(() => {
    (ann, names) = (joined("Ann"), ["Tom", "Pat", "Sam"])
    id = ann.send(Server.families.start("The Okafors", "UTC"))
    replies = tasks.map_index(
      3,
      i => ann.post_call(Server.invitations.send(id, email_of(names[i]), :parent)),
    )
    expect replies.count(reply => reply.status() == 200) == 1
    expect ann.send(Server.invitations.sent(id)).size == 1
  })
}
