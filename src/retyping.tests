// The same words come out differently from another keyboard, or when they're pasted.
import test_tabs { css }
import server/scenarios
import ../share/ages { day }
import ../share/rulings { years }
import ./children
import ./household { add_child, add_question, agree, answer, entry, okafors, reword }
import ./main { play }
import ./state { Name, Wording }

with scenarios

table Gap     | text: Str {
  space       | " "
  two_spaces  | "  "
  tab         | "\t"
  no_break    | "\u{a0}"
  narrow      | "\u{202f}"
  ideographic | "\u{3000}"
}

table Apostrophe | text: Str {
  straight       | "'"
  curly          | "’"
  backwards      | "‘"
}

table Ending     | text: Str {
  nothing        | ""
  space          | "\u{a0}"
  question_mark  | "?"
  spaced_mark    | " ?"
  full_stop      | "."
  zero_width     | "\u{200b}"
  direction_mark | "\u{200e}"
}

data Typing { gap: Gap, apostrophe: Apostrophe, ending: Ending, is_capitals: Bool }

fn Typing.of(self, words: Str) -> Text {
  typed = words.replace(" ", @gap.text).replace("'", @apostrophe.text) + @ending.text
  if @is_capitals { typed.upper_ascii() } else { typed }
}

test "however a question is typed, the book takes it once, and still takes others" (
  first: Typing,
  second: Typing,
) {
  set_time_limit(4m)
  play(() => {
    home = okafors()
    _ = add_question(home, Wording(first.of("Play at a friend's house")))
    again = Wording(second.of("Play at a friend's house"))
    expect add_question(home, again) fails e and e.message.contains("already")
    other = add_question(home, Wording(second.of("Play at a friend's farm")))
    expect reword(home, home.nia, entry(home, home.nia, other).question, again) fails e
      and e.message.contains("already")
  })
}

test "however a name is typed, one child has it, and an accent makes another name" (
  first: Typing,
  second: Typing,
) {
  set_time_limit(4m)
  play(() => {
    home = okafors()
    names = [first.of("Zoe D'Arcy"), second.of("Zoe D'Arcy"), second.of("Zoë D'Arcy")]
    statuses = names.map(name => {
      details = children.Details { name: Name(name), born: day("2021-03-02") }
      reply = home.ann.post_call(Server.children.add(home.id, details))
      agree(home, home.tom)
      reply.status()
    })

    expect statuses == [200, 400, 200]
  })
}

test "whatever the spaces were and become, changing them keeps the answers" (
  before: Gap,
  after: Gap,
) {
  set_time_limit(4m)
  play(() => {
    home = okafors()
    scooter = add_question(home, Wording("Ride a scooter".replace(" ", before.text)))
    shown = entry(home, home.nia, scooter).question
    for parent in [home.ann, home.tom] { answer(home, parent, shown, years(4, 8)) }
    _ = reword(home, home.nia, shown, Wording(" Ride a scooter ".replace(" ", after.text)))
    expect entry(home, home.nia, scooter).rule == years(4, 8)
  })
}

test "an idea isn't offered once the book has it" (typing: Typing) with test_tabs {
  set_time_limit(4m)
  play(() => {
    home = okafors()
    _ = add_question(home, Wording(typing.of("Play at a friend's house")))
    tab = home.nia.open_tab("/books/{home.id}/questions")
    expect tab.is_visible("Add Take the bus") and not tab.is_visible("Add Play at a friend's house")
  })
}

test "Today's search finds a question however it was typed, and not another" (
  saved: Typing,
  searches: [Typing; 6],
) with test_tabs {
  set_time_limit(4m)
  play(() => {
    home = okafors()
    _ = add_child(home, "Mia", "2021-03-01")
    _ = add_question(home, Wording(saved.of("Play at a friend's farm")))
    house = add_question(home, Wording(saved.of("Play at a friend's house")))
    tab = home.nia.open_tab("/books/{home.id}")
    for searched in searches {
      tab.type("Search", "")
      tab.paste("Search", searched.of("Play at a friend's house"))
      expect tab.count(css("main li a")) == 1 and tab.is_visible(css("a[href$='{house.id}']"))
    }
  })
}
