// What may happen between Ann's reading "Same as Tom" and her press. The scenes for the server and
// those for the page both try each of these.
import ../share/rulings { years }
import ./household { Siblings, answer, brought_in, give, reword, set_put_away }
import ./leaving

pub table Interruption | reason: Str {
  taken_back           | "Tom has no answer to this question now."
  put_away             | "That question has been put away. Bring it back first."
  reworded             | "This question has just been reworded. Read it again before you answer."
  left                 | "That parent has left the family, so their answer can't be yours."
  replaced             | "That parent has left the family, so their answer can't be yours."
  answered             | "You've already answered this question, and your answer stays as it is."
}

pub fn Interruption.happen(self, book: Siblings) {
  Siblings { home, scooter, .. } = book
  match self {
    :taken_back => give(home, home.tom, scooter, none)
    :put_away => set_put_away(home, home.nia, scooter, true)
    :reworded => answer(home, home.tom, reword(home, home.nia, scooter, "Ride a bike"), years(5, 8))
    :left => home.tom.send(Server.leaving.leave(home.id))
    :replaced => {
      home.tom.send(Server.leaving.leave(home.id))
      answer(home, brought_in(home.ann, home.id, "Eve", :parent), scooter, years(5, 8))
    }
    :answered => answer(home, home.ann, scooter, years(7, 10))
  }
}
