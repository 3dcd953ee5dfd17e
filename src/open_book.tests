// Each screen is given its book by the call that the layout around it has awaited.
import test_tabs { css }
import server/scenarios { anonymous, checkpoint, kill, start, wait }
import ./account { mailed_code, sign_in_by_form }
import ./household { Siblings, unanswered_siblings }
import ./main { play }
import ./pages { page_of }
import ./reset

with scenarios, test_tabs

type Trouble = offline | server_down | session_ended

test "a screen of a book keeps its typing while the book can't be fetched" {
  set_time_limit(2m)
  trouble = Trouble.all[each(0..3)]
  play(() => {
    Siblings { home, scooter, .. } = unanswered_siblings()
    tab = page_of(home, home.ann, scooter)
    tab.type("Note for the nanny", "Helmet on")
    match trouble {
      :offline => {
        tab.set_network(:offline)
        wait(1m)
        tab.set_network(:ok)
      }
      :server_down => {
        kill()
        wait(1m)
        start([])
      }
      :session_ended => {
        since = checkpoint()
        anonymous().send(Server.reset.send_link("ann@example.com"))
        anonymous().send(Server.reset.set_password(mailed_code("Ann", since), "another-password"))
        wait(1m)
        sign_in_by_form(tab, "Ann", "another-password")
      }
    }

    wait(1m)
    expect tab.value("Note for the nanny") == "Helmet on"
  })
}

test "no screen of a book is blank for a moment, whether it's reached by a link or by Back" {
  set_time_limit(2m)
  play(() => {
    home = unanswered_siblings().home
    tab = home.ann.open_tab("/books/{home.id}")
    always(
      () => tab.count(css("main h1")) == 1,
      () => {
        for screen in ["to-answer", "differences", "coming-up", "family", "questions"] {
          tab.click(css("nav a[href$='{screen}']"))
        }

        tab.click("Ride a scooter")
        for _ in 0..6 { tab.back() }
      },
    )

    expect tab.is_visible("May Mia…")
  })
}
