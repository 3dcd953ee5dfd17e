// Nobody should have an account that no family can invite.
import email { Email }
import server/scenarios { TestClient, anonymous, as_user, checkpoint, last_as_reply, wait }
import ./account { joined }
import ./families
import ./invitations
import ./main { play }

with scenarios

const reason =
  "No family could invite that address. Use one such as name@example.com, with no accents."

test "an address with an accent is refused an account, with the reason" {
  play(() => {
    since = checkpoint()
    joining = Server.account.join("José", "josé@example.com", "a-password", none)
    expect anonymous().send(joining) fails e and (e.message, e.field) == (reason, some("email"))
    wait(20s)
    expect since.outgoing_calls("MAIL").is_empty()

    eve = joined("Eve")
    id = eve.send(Server.families.start("The Eves", "UTC"))
    expect eve.send(Server.families.mine()).map(it => it.id) == [id]
  })
}

table Mailbox | text: Str {
  plain       | "jo"
  capitals    | "JO"
  punctuated  | "jo.o'neil+book"
  two_dots    | "j..o"
  accented    | "josé"
  kelvin_sign | "\u{212a}im"
  full_width  | "ｊｏ"
  quoted      | "\"j o\""
}

table Domain | text: Str {
  plain      | "example.com"
  capitals   | "Example.COM"
  accented   | "exämple.com"
  punycode   | "xn--exmple-cua.com"
  numbers    | "192.0.2.1"
  one_word   | "localhost"
}

// Gives none if they're refused.
fn try_to_join(address: Str) -> TestClient? {
  since = checkpoint()
  anonymous().send(Server.account.join("Jo", address, "a-password", none)) catch _ { return none }
  wait(20s)
  code = Text(last_as_reply(since.outgoing_calls("MAIL")).body.lines()[0])
  reply = anonymous().post_call(Server.account.join("Jo", address, "a-password", code))
  if reply.status() == 200 { as_user("Jo").with_login(reply) } else { none }
}

test "an address gets an account exactly if an invitation to it would arrive there" {
  set_time_limit(4m)
  address = "{Mailbox.all[each(0..8)].text}@{Domain.all[each(0..6)].text}"
  play(() => {
    (ann, newcomer) = (joined("Ann"), try_to_join(address))

    // This is how the invitation's form, and the server, read its address.
    expect (newcomer is none) == (Email.read(address) is none)
    (some(jo), some(to)) = (newcomer, Email.read(address)) else return
    id = ann.send(Server.families.start("The Okafors", "UTC"))
    ann.send(Server.invitations.send(id, to, :nanny))
    expect jo.send(Server.invitations.received()).map(it => it.family_id) == [id]
  })
}
