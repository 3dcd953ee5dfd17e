// A sibling's answers are easily taken for the right child's, so only the person who is looking may
// change whose they are.
import calls { Seen }
import test_tabs { BrowserTab, css }
import server/scenarios { wait }
import ./children
import ./families
import ./household { Household, Siblings, add_child, edit_child, unanswered_siblings }
import ./main { play }
import ./state

with scenarios

type Detour =
  | another_screen
  | reload
  | reload_elsewhere
  | list_of_books
  | front_door
  | address_without_a_child
  | older_child_is_added
  | birthdays_are_corrected

type Step = pick_the_other | detour(Detour)
type Steps = List<Step> where it.size <= 6

// Each ends on Today.
fn take_detour(home: Household, tab: BrowserTab, detour: Detour, number: Int) {
  match detour {
    :another_screen => {
      tab.click("Coming up")
      tab.click("Today")
    }
    :reload => tab.reload()
    :reload_elsewhere => {
      tab.click("Coming up")
      tab.reload()
      tab.click("Today")
    }
    :list_of_books => {
      tab.click("Account menu")
      tab.click("All your rule books")
      tab.click("Open The Okafors")
    }
    :front_door => tab.visit("/")
    :address_without_a_child => tab.visit("/books/{home.id}")
    :older_child_is_added =>
      _ = add_child(home, state.Name("Number{number}"), "2012-01-0{9 - number}")
    :birthdays_are_corrected => {
      oldest = copy home.ann.send(Server.children.list(home.id))[0]
      edit_child(home, home.ann, oldest, oldest.details.name, "2026-01-0{number + 1}")
    }
  }

  wait(3s)
}

fn headings(tab: BrowserTab) -> List<Text> {
  tab.texts(css("h1")).filter(it => it.starts_with("May "))
}

test "Today stays with a child until another is picked" (steps: Steps) with test_tabs {
  set_time_limit(5m)
  play(() => {
    home = unanswered_siblings().home
    tab = home.nia.open_tab("/books/{home.id}")
    var name = "Mia"
    for number, step in steps {
      match step {
        :pick_the_other => {
          name = if name == "Mia" { "Leo" } else { "Mia" }
          tab.click(css("[role=tab] b", text: name))
        }
        // Nobody else's answers may show, even for a moment.
        :detour(detour) => always(
          () => headings(tab).all(it => it == "May {name}…"),
          () => take_detour(home, tab, detour, number),
        )
      }

      expect headings(tab) == ["May {name}…"] and tab.is_visible("Ride a scooter")
    }
  })
}

test "once its child is removed, Today shows nobody's answers until it's asked to" with test_tabs {
  set_time_limit(2m)
  play(() => {
    Siblings { home, mia, .. } = unanswered_siblings()
    tab = home.nia.open_tab("/books/{home.id}")
    home.ann.send(Server.children.remove(home.id, Seen.of(mia)))
    wait(3s)
    detour = Detour.all[each(0..8)]
    always(() => headings(tab).is_empty(), () => take_detour(home, tab, detour, 0))
    tab.click("Show the others")
    expect headings(tab)
      == [if detour is :older_child_is_added { "May Number0…" } else { "May Leo…" }]
  })
}

test "Today remembers a child for each book, and for each tab" with test_tabs {
  play(() => {
    home = unanswered_siblings().home
    other = Household { ..home, id: home.ann.send(Server.families.start("The Lees", "UTC")) }
    _ = add_child(other, "Kit", "2020-01-01")
    tab = home.ann.open_tab("/books/{home.id}")
    tab.click(css("[role=tab] b", text: "Leo"))
    expect headings(home.ann.open_tab("/books/{home.id}")) == ["May Mia…"]
    for (book, heading) in [("The Lees", "May Kit…"), ("The Okafors", "May Leo…")] {
      tab.click("Account menu")
      tab.click("All your rule books")
      tab.click("Open {book}")
      expect headings(tab) == [heading]
    }
  })
}

test "the search and the focus stay while another child is picked" with test_tabs {
  play(() => {
    home = unanswered_siblings().home
    tab = home.nia.open_tab("/books/{home.id}")
    selected = css("[role=tab][aria-selected=true]")
    tab.type("Search", "scooter")
    tab.press_in(selected, "right")
    expect headings(tab) == ["May Leo…"] and tab.is_focused(selected)
    expect tab.value("Search") == "scooter"
  })
}

test "Back leaves Today in one press, though its address has gained a child" with test_tabs {
  play(() => {
    Siblings { home, mia, .. } = unanswered_siblings()
    tab = home.nia.open_tab("/books")
    tab.click("Open The Okafors")
    expect tab.address() == "/books/{home.id}?child={mia.id}"
    tab.back()
    expect tab.address() == "/books"
  })
}
