// A tab that was left open over an upgrade still runs its old page. slow/old_tabs.mjs keeps real
// ones open, and these scenes stand in for it in the gate.
import server/scenarios
import ../share/edition
import ./families
import ./household { Siblings, allergic_mia, okafors }
import ./main { play }

with scenarios

// These are the calls that f9e9697's page makes for a question. It knows nothing of exceptions, so
// if they're all answered it gives Mia the general ages.
test "a page from before exceptions is told that it's out of date" {
  play(() => {
    Siblings { home, peanuts, .. } = allergic_mia()
    book = "\{\"family_id\":\"{home.id}\"\}"
    question = "\{\"family_id\":\"{home.id}\",\"id\":\"{peanuts.id}\"\}"
    replies = [
      ("families/open?stet-names=7b3c11", book),
      ("children/list?stet-names=7b3c11", book),
      ("entries/one?stet-names=404c5d.58e464.722840.7b3c11.8f6649.dfee73", question),
    ].map(((path, arguments)) => home.nia.post("/_calls/{path}", arguments))

    expect replies.any(it => it.status() != 200 and it.contains("out of date"))
  })
}

test "a page of any edition but the server's own is refused a book" {
  play(() => {
    home = okafors()
    expect home.nia.send(Server.families.open(home.id, edition.current)).name == "The Okafors"
    expect home.nia.send(Server.families.open(home.id, each("", "0123456789abcdef"))) fails e
      and e.code == edition.mismatch_code
  })
}
