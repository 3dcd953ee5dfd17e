// These measure the screens in a real browser.
import test_tabs { BrowserTab, css }
import server/scenarios
import ./household { okafors }
import ./main { play }

with scenarios, test_tabs

// Text beside an icon would push it off the middle.
fn has_icon_on_its_own_line(tab: BrowserTab) -> Bool {
  (icon, whole) =
    (tab.bounding_box(css(".empty > svg")), tab.bounding_box(css(".empty:has(> svg)")))
  (icon.x + icon.width / 2.0 - (whole.x + whole.width / 2.0)).abs() < 1.0
}

test "an empty Coming up has its icon above its words" {
  play(() => {
    home = okafors()
    expect has_icon_on_its_own_line(home.nia.open_tab("/books/{home.id}/coming-up"))
  })
}
