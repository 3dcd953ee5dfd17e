import calls { Seen }
import test_tabs { open_tab }
import server/scenarios { anonymous, checkpoint, start, stored_rows, wait }
import ./account { address_of, join_by_form, joined, mailed_code, post_join, signed_in }
import ./answers
import ./families
import ./household { invite }
import ./invitations
import ./main { play }

with scenarios

const by_invitation = "This server is by invitation. Ask a parent to invite this address."

test "with STARTERS set, a stranger is turned away, but only after entering her code"
    with test_tabs {
  play(() => {
    start(["STARTERS=Ann@example.com, zoe@example.com"])
    ann = joined("Ann")
    id = ann.send(Server.families.start("The Okafors", "UTC"))
    invite(ann, id, "Nia", :nanny)

    // A listed address, an invited one and a stranger's can't be told apart without the code.
    for code in [none, some(Text("aaaa-bbbb-cccc"))] {
      replies = ["Zoe", "Nia", "Eve"].map(name => post_join(name, code))
      expect Set.of(replies.map(it => (it.status(), it.body))).size == 1
    }

    wait(20s)
    tab = open_tab("/")
    join_by_form(tab, "Eve")
    expect tab.is_visible(by_invitation)
    expect anonymous().send(Server.account.sign_in(address_of("Eve"), "a-password")) fails _

    nia = joined("Nia")
    nia.send(Server.invitations.accept(Seen.of(nia.send(Server.invitations.received())[0])))
    expect nia.send(Server.families.start("The Nias", "UTC")) fails e and e.kind is :forbidden
    expect nia.send(Server.families.mine()).map(it => it.id) == [id]
    offers =
      [ann, nia].map(it => it.open_tab("/books").is_visible("Start a book for another family"))
    expect offers == [true, false]
  })
}

test "accounts and books from before STARTERS was set go on working" {
  play(() => {
    home = household.okafors()
    start(["STARTERS=zoe@example.com"])
    tom = signed_in("Tom")
    _ = household.add_question(home, "Swim")
    expect tom.send(Server.answers.counts(home.id)).awaiting == 1
    expect tom.send(Server.families.start("The Toms", "UTC")) fails e and e.kind is :forbidden
  })
}

test "STARTERS that's set but lists nobody lets nobody in" {
  play(() => {
    restart([], false)
    since = checkpoint()
    _ = post_join("Eve", none)
    expect post_join("Eve", mailed_code("Eve", since)).contains(by_invitation)
  })
}

// Each address is part of another, or has another in it.
table Visitor | called: Str {
  jo          | "Jo"
  joe         | "Joe"
  mojo        | "Mojo"
}

type Step =
  | join(Visitor)
  | start_book(Visitor)
  | invite(Visitor)
  | withdraw_invitations
  | restart(listed: List<Visitor>, is_capitals: Bool)

type Steps = List<Step> where it.size <= 10

data Model {
  listed: List<Visitor> = [],
  invited: Set<Visitor> = Set(),
  members: Set<Visitor> = Set(),
  books: Int = 1,
}

// A scene unsets a variable that's given no value, so an empty list is a lone comma.
fn restart(listed: [Visitor], is_capitals: Bool) {
  addresses = if listed.is_empty() {
    ","
  } else {
    listed.map(it => address_of(it.called)).join(" , ")
  }

  start(["STARTERS={if is_capitals { addresses.upper_ascii() } else { addresses }}"])
}

// Ann's book is from before STARTERS was set, and she's never listed.
test "only the listed start books, and only they and the invited get accounts" (
  listed: List<Visitor>,
  steps: Steps,
) {
  set_time_limit(4m)
  play(() => {
    ann = joined("Ann")
    id = ann.send(Server.families.start("The Okafors", "UTC"))
    restart(listed, false)
    var model = Model { listed }
    for step in steps {
      match step {
        :join(who) if not model.members.has(who) => {
          since = checkpoint()
          _ = post_join(who.called, none)
          reply = post_join(who.called, mailed_code(who.called, since))
          is_welcome = model.listed.has(who) or model.invited.has(who)
          expect if is_welcome { reply.status() == 200 } else { reply.contains(by_invitation) }
          if is_welcome { model.members.add(who) }
          wait(15m)  // An address gets only five codes an hour.
        }
        :start_book(who) if model.members.has(who) => {
          reply = signed_in(who.called).post_call(Server.families.start("Others", "UTC"))
          expect reply.status() == if model.listed.has(who) { 200 } else { 403 }
          if model.listed.has(who) { model.books += 1 }
        }
        :invite(who) if not model.invited.has(who) => {
          invite(ann, id, who.called, :nanny)
          model.invited.add(who)
        }
        :withdraw_invitations => {
          for sent in ann.send(Server.invitations.sent(id)) {
            ann.send(Server.invitations.withdraw(id, Seen.of(sent)))
          }

          model.invited = Set()
        }
        :restart(now_listed, is_capitals) => {
          restart(now_listed, is_capitals)
          model.listed = now_listed
        }
        else => {}
      }

      expect stored_rows("people").size == model.members.size + 1
      expect stored_rows("families").size == model.books
    }
  })
}
