// The server can only tell which words were on the screen when Save was pressed. These scenes check
// that the ages in the form were chosen for those words too. Each types a note as well, since after
// a link, a page only puts back a form that had some text in it.
import calls
import test_tabs { BrowserTab, css }
import server/scenarios { wait }
import ../share/rulings { years }
import ./household { Household, add_question, answer, entry, okafors, reword }
import ./main { play }
import ./pages { choose, page_of, to_answer }
import ./questions { Question }

with scenarios

// Where a parent can find the form.
type Form = to_answer | first_answer | changing_an_answer

// What the parent is doing while someone else changes the question.
type Meanwhile =
  | watching
  | tab_hidden
  | offline
  | reloading
  | away_and_back
  | away_and_by_link
  | slow

fn open_form(home: Household, question: Question, form: Form) -> BrowserTab {
  if form is :changing_an_answer { answer(home, home.ann, question, years(2, 9)) }
  if form is :to_answer { return to_answer(home, home.ann) }
  page_of(home, home.ann, question)
}

// The page stops some presses just once, so that the person looks again.
fn insist(tab: BrowserTab) {
  for _ in 0..2 {
    wait(3s)
    if tab.is_visible("Save answer") { tab.click("Save answer") }
  }
}

fn live_through(tab: BrowserTab, form: Form, meanwhile: Meanwhile, change: fn()) {
  match meanwhile {
    :tab_hidden => tab.hide()
    :offline => tab.set_network(:offline)
    :away_and_back | :away_and_by_link => tab.click("Questions")
    else => {}
  }

  change()
  wait(3s)
  match meanwhile {
    :watching => {}
    :tab_hidden => tab.show()
    :offline => tab.set_network(:ok)
    :reloading => tab.reload()
    :away_and_back => tab.back()
    :away_and_by_link =>
      tab.click(if form is :to_answer { css("nav a[href$=to-answer]") } else { css("tbody a") })
    :slow => wait(11m)
  }
}

test "only ages that were chosen for a question's present words are saved" with test_tabs {
  set_time_limit(2m)
  (form, meanwhile) = (Form.all[each(0..3)], Meanwhile.all[each(0..7)])
  play(() => {
    home = okafors()
    scooter = add_question(home, "Ride a scooter")
    tab = open_form(home, scooter, form)
    tab.type("Note for the nanny", "Helmet on")
    choose(tab, "From 4", "From 6")
    live_through(
      tab,
      form,
      meanwhile,
      () => _ = reword(home, home.nia, scooter, "Ride a motorbike"),
    )
    insist(tab)
    expect entry(home, home.ann, scooter).mine is none

    tab.type("Note for the nanny", "Helmet on")
    choose(tab, "From 16", "From 18")
    insist(tab)
    expect entry(home, home.ann, scooter).mine?.limits == years(16, 18)
  })
}

test "ages that were chosen are kept while only the topic changes" with test_tabs {
  set_time_limit(2m)
  meanwhile = Meanwhile.all[each(0..7)]
  play(() => {
    home = okafors()
    scooter = add_question(home, "Ride a scooter")
    tab = open_form(home, scooter, :to_answer)
    tab.type("Note for the nanny", "Helmet on")
    choose(tab, "From 4", "From 6")
    moved = calls.Edit.of(scooter.details, questions.Details { ..scooter.details, topic: :out })
    live_through(tab, :to_answer, meanwhile, () => {
      _ = home.nia.send(Server.questions.update(home.id, scooter.id, moved))
    })

    insist(tab)
    expect entry(home, home.ann, scooter).mine?.limits == years(4, 6)
  })
}
