// Nobody should have an account that no family can invite.
import email { Email }
import test_tabs { css, open_tab }
import server/members
import server/saved_state
import server/scenarios {
  TestClient, anonymous, as_user, checkpoint, last_as_reply, run_command, start, wait,
}
import ./account { joined, sign_in_by_form }
import ./families
import ./invitations
import ./main { play }
import ./state { database, Person }

with scenarios

const reason =
  "No family could invite that address. Use one such as name@example.com, with no accents."

test "an address with an accent is refused an account, with the reason" {
  play(() => {
    since = checkpoint()
    joining = Server.account.join("José", "josé@example.com", "a-password", none)
    expect anonymous().send(joining) fails e and (e.message, e.field) == (reason, some("email"))
    wait(20s)
    expect since.outgoing_calls("MAIL").is_empty()

    eve = joined("Eve")
    id = eve.send(Server.families.start("The Eves", "UTC"))
    expect eve.send(Server.families.mine()).map(it => it.id) == [id]
  })
}

test "the form to join says why an address with an accent is refused" with test_tabs {
  play(() => {
    tab = open_tab("/")
    tab.click("Create an account")
    tab.type("Email", "josé@example.com")
    tab.type("Name", "José")
    tab.type("Password", "a-password")
    tab.click("Join")
    expect tab.is_visible(reason)
  })
}

// Saves an account for José, as an earlier release would have. This app makes nothing of an admin.
fn earlier_release(_name: Str) -> u8 {
  add_jose() catch e { panic("{e}") }
  0
}

fn add_jose() {
  with saved_state.Store = database.open(state.store_options) {
    members.add_admin_from_env_with("EMAIL", "PASSWORD", database, (draft, user) => {
      draft.state.people.insert(user.id, Person { name: "José", email: user.name })
    })
  }
}

test "an older account whose address has an accent still signs in" with test_tabs {
  scenarios.run(main.main, autostart: false, other_programs: earlier_release, () => {
    joining = "DATA=data EMAIL=josé@example.com PASSWORD=a-password"
    expect run_command(joining, program: "earlier").exit_code == 0
    start([])
    tab = open_tab("/")
    sign_in_by_form(tab, "josé", "a-password")
    expect tab.is_visible("Hello, José")

    phone = open_tab("/forgot-password", browser: "phone")
    phone.type("Email", "josé@example.com")
    phone.click("Send a link")
    expect phone.has_text(css("[role=status]"), "a link is on its way")
  })
}

table Mailbox | text: Str {
  plain       | "jo"
  capitals    | "JO"
  punctuated  | "jo.o'neil+book"
  two_dots    | "j..o"
  accented    | "josé"
  kelvin_sign | "\u{212a}im"
  full_width  | "ｊｏ"
  quoted      | "\"j o\""
}

table Domain | text: Str {
  plain      | "example.com"
  capitals   | "Example.COM"
  accented   | "exämple.com"
  punycode   | "xn--exmple-cua.com"
  numbers    | "192.0.2.1"
  one_word   | "localhost"
}

// Gives none if they're refused.
fn try_to_join(address: Str) -> TestClient? {
  since = checkpoint()
  anonymous().send(Server.account.join("Jo", address, "a-password", none)) catch _ { return none }
  wait(20s)
  code = Text(last_as_reply(since.outgoing_calls("MAIL")).body.lines()[0])
  reply = anonymous().post_call(Server.account.join("Jo", address, "a-password", code))
  if reply.status() == 200 { as_user("Jo").with_login(reply) } else { none }
}

test "an address gets an account exactly if an invitation to it would arrive there" {
  set_time_limit(4m)
  address = "{Mailbox.all[each(0..8)].text}@{Domain.all[each(0..6)].text}"
  play(() => {
    (ann, newcomer) = (joined("Ann"), try_to_join(address))

    // This is how the invitation's form, and the server, read its address.
    expect (newcomer is none) == (Email.read(address) is none)
    (some(jo), some(to)) = (newcomer, Email.read(address)) else return
    id = ann.send(Server.families.start("The Okafors", "UTC"))
    ann.send(Server.invitations.send(id, to, :nanny))
    expect jo.send(Server.invitations.received()).map(it => it.family_id) == [id]
  })
}
