// What the scenes do in a browser: open a screen, fill in an answer, and read Today.
import test_tabs { BrowserTab, css }
import server/scenarios { TestClient }
import ./children { Child }
import ./household { Household }
import ./questions { Question }

pub fn page_of(home: Household, person: TestClient, question: Question) -> BrowserTab {
  person.open_tab("/books/{home.id}/questions/{question.id}")
}

pub fn to_answer(home: Household, parent: TestClient) -> BrowserTab {
  parent.open_tab("/books/{home.id}/to-answer")
}

pub fn today_of(home: Household, child: Child) -> BrowserTab {
  home.nia.open_tab("/books/{home.id}?child={child.id}")
}

// All that Today says of a question, beginning with the heading that it's under.
pub fn told(home: Household, child: Child, question: Question) -> List<Text> {
  link = "a[href$='{question.id}']"
  tab = today_of(home, child)
  heading = tab.texts(css(".verdict-group:has({link}) h2"))[0].cut_last(' ').0
  said = [Text(heading)] + tab.texts(css("{link} ~ *"))
  tab.close()
  said
}

// `whose` picks an exception's fields, as in " for Mia".
pub fn choose(tab: BrowserTab, with_adult: Str, alone: Str, whose: Str = "") {
  tab.type("With an adult{whose}", with_adult)
  tab.type("Alone{whose}", alone)
}

pub fn add_exception(tab: BrowserTab, name: Str) {
  tab.click("Add an exception")
  tab.click("For {name}")
}
