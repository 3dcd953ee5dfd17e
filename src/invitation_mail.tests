import server/scenarios { becomes_true, checkpoint, last_as_reply, wait }
import ./account { joined }
import ./families
import ./household { invite }
import ./main { play }

with scenarios

test "an invitation is mailed, with who sent it and where to go" {
  play(() => {
    (ann, since) = (joined("Ann"), checkpoint())
    invite(ann, ann.send(Server.families.start("The Okafors", "UTC")), "Nia", :nanny)
    expect becomes_true(20s, () => since.outgoing_calls("MAIL nia@example.com").size == 1)
    body = last_as_reply(since.outgoing_calls("MAIL nia@example.com")).body
    expect body.contains("Ann (ann@example.com) has invited you")
      and body.contains("https://app.example")
  })
}

test "one person sends at most 20 invitations in a day, whichever family they're for" {
  play(() => {
    ann = joined("Ann")
    ids = ["One", "Two"].map(name => ann.send(Server.families.start(name, "UTC")))
    for number in 1..=20 { invite(ann, ids[number % 2], "guest{number}", :nanny) }
    expect invite(ann, ids[0], "Nia", :nanny) fails _
    wait(24h)
    invite(ann, ids[0], "Nia", :nanny)
  })
}
