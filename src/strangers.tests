import calls { Seen }
import test_tabs { open_tab }
import server/scenarios { anonymous, start, wait }
import ./account { address_of, join_by_form, joined, post_join }
import ./families
import ./household { invite }
import ./invitations
import ./main { play }

with scenarios

const by_invitation = "This server is by invitation. Ask a parent to invite this address."

test "with STARTERS set, a stranger is turned away, but only after entering her code"
    with test_tabs {
  play(() => {
    start(["STARTERS=Ann@example.com, zoe@example.com"])
    ann = joined("Ann")
    id = ann.send(Server.families.start("The Okafors", "UTC"))
    invite(ann, id, "Nia", :nanny)

    // A listed address, an invited one and a stranger's can't be told apart without the code.
    for code in [none, some(Text("aaaa-bbbb-cccc"))] {
      replies = ["Zoe", "Nia", "Eve"].map(name => post_join(name, code))
      expect Set.of(replies.map(it => (it.status(), it.body))).size == 1
    }

    wait(20s)
    tab = open_tab("/")
    join_by_form(tab, "Eve")
    expect tab.is_visible(by_invitation)
    expect anonymous().send(Server.account.sign_in(address_of("Eve"), "a-password")) fails _

    nia = joined("Nia")
    nia.send(Server.invitations.accept(Seen.of(nia.send(Server.invitations.received())[0])))
    expect nia.send(Server.families.start("The Nias", "UTC")) fails e and e.kind is :forbidden
    expect nia.send(Server.families.mine()).map(it => it.id) == [id]
  })
}
