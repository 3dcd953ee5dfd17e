import test_tabs { css, open_blank_tab }
import server/scenarios { anonymous, kill }
import ./account { join_by_form, joined }
import ./household { okafors }
import ./main { play }

test "a parent joins and starts a book, which nobody else is shown" with scenarios, test_tabs {
  play(() => {
    tab = open_blank_tab()
    tab.set_time_zone("Pacific/Honolulu")
    tab.visit("/")
    expect tab.is_visible("Is she allowed yet?") and not tab.is_visible("Sign out")
    join_by_form(tab, "Ann")
    tab.type("Family name", "The Okafors")
    tab.click("Start the book")
    expect tab.is_visible("The Okafors") and tab.is_visible("Sunday, February 28, 2027")
    expect joined("Mal").send(Server.families.mine()).is_empty()
    expect anonymous().send(Server.families.mine()) fails e and e.kind is :signed_out
  })
}

test "a book needs a real time zone" with scenarios {
  play(() => {
    expect joined("Ann").send(Server.families.start("The Okafors", "Mars/Olympus")) fails e
      and e.message == "Choose a time zone from the list."
  })
}

test "a book is started once, even if the call is sent again after a crash" with scenarios {
  play(() => {
    ann = joined("Ann")
    same_call = ann.with_header("idempotency-key", "k1")
    id = same_call.send(Server.families.start("The Okafors", "UTC"))
    kill()
    scenarios.start([])
    expect same_call.send(Server.families.start("The Okafors", "UTC")) == id
    expect ann.send(Server.families.mine()).map(book => book.id) == [id]
  })
}

test "a parent renames the family and moves it, but the nanny can't" with scenarios, test_tabs {
  play(() => {
    home = okafors()
    tab = home.tom.open_tab("/books/{home.id}/family")
    tab.click("Settings")
    tab.type("Family name", "The Okafor-Lees")
    tab.type("Time zone", "pago p")
    tab.click("Pacific/Pago Pago")
    tab.click("Save")
    tab.click("Today")
    expect tab.is_visible("The Okafor-Lees") and tab.is_visible("Sunday, February 28, 2027")

    saved = Settings { name: "The Okafor-Lees", zone: "Pacific/Pago_Pago" }
    moving = Server.families.change_settings(home.id, Edit.of(saved, Settings {
      ..saved,
      zone: each(none, some("Mars")),
    }))

    expect home.nia.send(moving) fails e and e.kind is :forbidden
    expect home.ann.send(moving) fails e and e.message == "Choose a time zone from the list."
  })
}

test "a nanny goes straight to her one book, and chooses once she has two"
    with scenarios, test_tabs {
  play(() => {
    home = okafors()
    tab = home.nia.open_tab("/")
    expect tab.address() == "/books/{home.id}"

    lee = joined("Lee")
    household.invite(lee, lee.send(Server.families.start("The Lees", "UTC")), "Nia", :nanny)
    tab.visit("/")
    tab.click("Join The Lees")
    tab.visit("/")
    expect tab.texts(css(".book-card h2")) == ["The Okafors", "The Lees"]
  })
}
