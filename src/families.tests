import test_tabs { css, open_tab }
import server/scenarios { anonymous, kill }
import ./account { join_by_form, joined }
import ./main { play }

test "a parent joins and starts a book, which nobody else is shown" with scenarios, test_tabs {
  play(() => {
    tab = open_tab("/")
    join_by_form(tab, "Ann")
    tab.type("Family name", "The Okafors")
    tab.type("Time zone", "Europe/London")
    tab.click("Start the book")
    expect tab.has_text(css("body"), "The Okafors")
    expect joined("Mal").send(Server.families.mine()).is_empty()
    expect anonymous().send(Server.families.mine()) fails e and e.kind is :signed_out
  })
}

test "a book needs a real time zone" with scenarios {
  play(() => {
    expect joined("Ann").send(Server.families.start("The Okafors", "Mars/Olympus")) fails e
      and e.message == "Choose a time zone from the list."
  })
}

test "a book is started once, even if the call is sent again after a crash" with scenarios {
  play(() => {
    ann = joined("Ann")
    same_call = ann.with_header("idempotency-key", "k1")
    id = same_call.send(Server.families.start("The Okafors", "UTC"))
    kill()
    scenarios.start([])
    expect same_call.send(Server.families.start("The Okafors", "UTC")) == id
    expect ann.send(Server.families.mine()).map(book => book.id) == [id]
  })
}
