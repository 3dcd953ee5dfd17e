// These measure the screens in a real browser.
import test_tabs { BrowserTab, css }
import server/scenarios
import ../share/rulings { years }
import ./household { add_child, add_question, okafors, settle }
import ./main { play }
import ./state { Name }

with scenarios, test_tabs

// Text beside an icon would push it off the middle.
fn has_icon_on_its_own_line(tab: BrowserTab) -> Bool {
  (icon, whole) =
    (tab.bounding_box(css(".empty > svg")), tab.bounding_box(css(".empty:has(> svg)")))
  (icon.x + icon.width / 2.0 - (whole.x + whole.width / 2.0)).abs() < 1.0
}

test "an empty Coming up has its icon above its words" {
  play(() => {
    home = okafors()
    expect has_icon_on_its_own_line(home.nia.open_tab("/books/{home.id}/coming-up"))
  })
}

test "so has every screen of an empty book that has an icon" {
  set_time_limit(2m)
  play(() => {
    home = okafors()
    tab = home.ann.open_tab("/books/{home.id}")
    var jammed = List<(Text, Int)>()
    for screen in tab.texts(css("nav a")) {
      tab.click(css("nav a", text: screen))
      if tab.count(css(".empty > svg")) == 0 { continue }
      for width in [390, 1280] {
        tab.resize(width, 800)
        if not has_icon_on_its_own_line(tab) { jammed.push((screen, width)) }
      }
    }

    expect jammed == []
  })
}

fn unbroken(letter: Str) -> Name { Name(letter.repeat(60)) }

test "a child's name of 60 unbroken letters doesn't make a phone scroll sideways" {
  screen = each("to-answer", "differences")
  play(() => {
    home = okafors()
    _ = add_child(home, unbroken("W"), "2021-03-01")
    _ = (add_question(home, "Ski"), settle(home, "Swim", years(3, 4), years(5, 8)))
    tab = home.ann.open_tab("/books/{home.id}/{screen}")
    tab.resize(390, 800)
    expect not tab.overflows_horizontally(css("html"))
  })
}
