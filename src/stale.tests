// An old "Yes" must never pass for today's, and the warning mustn't be in the way.
import test_tabs { BrowserTab, css }
import server/scenarios { becomes_true, wait }
import ../share/rulings { years }
import ./household { Household, add_child, answer, okafors, settle }
import ./main { play }

with scenarios, test_tabs

// Nia's phone says that Mia may ride alone. Then it goes offline, and Tom says that she may not.
fn fall_behind(home: Household, tab: BrowserTab) {
  _ = add_child(home, "Mia", "2021-03-01")
  scooter = settle(home, "Ride a scooter", years(3, 4), years(3, 4))
  expect becomes_true(5s, () => says_yes(tab))
  tab.set_network(:offline)
  answer(home, home.tom, scooter, years(5, 8))
  wait(10s)
}

fn says_yes(tab: BrowserTab) -> Bool { tab.count(css(".is-alone li")) > 0 }

const warning = "couldn't be brought up to date"

fn is_warned(tab: BrowserTab) -> Bool { tab.screen().contains(warning) }

fn dismiss_if_offered(tab: BrowserTab) {
  if tab.is_visible("Dismiss") { tab.click("Dismiss") }
}

fn notice_box(tab: BrowserTab) -> test_tabs.BoundingBox {
  tab.bounding_box(css("[role=alert], [role=status]", showing: warning))
}

test "on a phone, the warning of stale answers leaves the tabs clear" {
  play(() => {
    home = okafors()
    tab = home.nia.open_tab("/books/{home.id}")
    tab.resize(390, 800)
    fall_behind(home, tab)
    expect not notice_box(tab).overlaps(tab.bounding_box(css("nav")))
  })
}

test "Today keeps its warning until its answers are fresh" {
  play(() => {
    home = okafors()
    tab = home.nia.open_tab("/books/{home.id}")
    fall_behind(home, tab)
    dismiss_if_offered(tab)
    wait(1m)
    expect says_yes(tab) and is_warned(tab)
    tab.set_network(:ok)
    expect becomes_true(30s, () => not says_yes(tab) and not is_warned(tab))
  })
}

type Detour =
  | wait_a_minute
  | escape
  | dialog
  | another_screen
  | back_and_forward
  | list_of_books
  | hide
  | scroll
  | print

fn take_detour(tab: BrowserTab, detour: Detour) {
  match detour {
    :wait_a_minute => wait(1m)
    :escape => tab.press("escape")
    :dialog => {
      tab.click("Add a question")
      wait(5s)
      dismiss_if_offered(tab)
      tab.press("escape")
    }
    :another_screen => {
      tab.click("Coming up")
      wait(40s)
    }
    :back_and_forward => {
      tab.back()
      wait(10s)
      dismiss_if_offered(tab)
      tab.forward()
    }
    :list_of_books => {
      tab.click("Account menu")
      tab.click("All your rule books")
      wait(40s)
      dismiss_if_offered(tab)
      tab.back()
    }
    :hide => {
      tab.hide()
      wait(1m)
      tab.show()
    }
    :scroll => tab.scroll_by(css("html"), 0.0, 2000.0)
    :print => tab.set_printing(true)
  }
}

test "whatever the nanny does offline, an old answer has a warning in view, clear of the tabs" {
  set_time_limit(5m)
  (detour, (width, height)) = (Detour.all[each(0..9)], each((320, 400), (1280, 400)))
  play(() => {
    home = okafors()
    tab = home.nia.open_tab("/books")
    tab.resize(width, height)
    tab.click("Open The Okafors")
    fall_behind(home, tab)
    dismiss_if_offered(tab)
    take_detour(tab, detour)
    wait(1s)
    if not says_yes(tab) { return }
    expect is_warned(tab)
    notice = notice_box(tab)
    expect notice.y >= 0.0 and notice.y + notice.height <= F64(height)
    if detour is :print { return }  // Paper has no bars.
    expect not tab.bounding_boxes(css(".shell > header, nav a")).any(it => it.overlaps(notice))
  })
}
