// Nobody should have an account that no family can invite.
import server/scenarios { anonymous, checkpoint, wait }
import ./account { joined }
import ./families
import ./main { play }

with scenarios

const reason =
  "No family could invite that address. Use one such as name@example.com, with no accents."

test "an address with an accent is refused an account, with the reason" {
  play(() => {
    since = checkpoint()
    joining = Server.account.join("José", "josé@example.com", "a-password", none)
    expect anonymous().send(joining) fails e and (e.message, e.field) == (reason, some("email"))
    wait(20s)
    expect since.outgoing_calls("MAIL").is_empty()

    eve = joined("Eve")
    id = eve.send(Server.families.start("The Eves", "UTC"))
    expect eve.send(Server.families.mine()).map(it => it.id) == [id]
  })
}
