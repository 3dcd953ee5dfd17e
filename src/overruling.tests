// One parent mustn't be able to get round the other's ages by changing the children.
import calls { Edit, Seen }
import server/scenarios
import ../share/ages { day }
import ../share/rulings { Verdict, years }
import ./children { Child, Details }
import ./household { Household, add_child, okafors, settle }
import ./main { play }
import ./today

with scenarios

// On 2027-03-01, Mia may ride only with an adult, and Leo may not yet.
fn with_a_scooter() -> (Household, Child, Child) {
  home = okafors()
  _ = settle(home, "Ride a scooter", years(3, 4), years(5, 8))
  (home, add_child(home, "Mia", "2021-03-01"), add_child(home, "Leo", "2023-09-10"))
}

// Each child whom the nanny can pick, with the answer to the book's first question.
fn told_to_nanny(home: Household) -> List<(Text, Verdict)> {
  home.nia.send(Server.children.list(home.id)).map(child => {
    sheet = home.nia.send(Server.today.sheet(home.id, child.id))
    (Text(child.details.name), sheet.lines[0].verdict)
  })
}

fn edit_as_ann(home: Household, child: Child, details: Details) {
  _ = home.ann.send(Server.children.update(home.id, child.id, Edit.of(child.details, details)))
}

test "one parent can't let a child ride alone by moving her birthday back" {
  play(() => {
    (home, mia, _) = with_a_scooter()
    edit_as_ann(home, mia, Details { name: "Mia", born: day("2012-03-01") })
    expect told_to_nanny(home) == [("Mia", :with_adult), ("Leo", :not_yet)]
  })
}

test "one parent can't give a child an older one's answers by a change of names" {
  play(() => {
    (home, mia, leo) = with_a_scooter()
    home.ann.send(Server.children.remove(home.id, Seen.of(leo)))
    edit_as_ann(home, mia, Details { ..mia.details, name: "Leo" })
    expect told_to_nanny(home) == [("Mia", :with_adult)]
  })
}

test "one parent can't remove a child and add her again as older" {
  play(() => {
    (home, mia, _) = with_a_scooter()
    home.ann.send(Server.children.remove(home.id, Seen.of(mia)))
    home.ann.send(Server.children.add(home.id, Details { name: "Mia", born: day("2012-03-01") }))
    expect told_to_nanny(home) == [("Leo", :not_yet)]
  })
}
