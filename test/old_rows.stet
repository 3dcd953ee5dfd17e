// The proof that a new parent starts with no answers rests on what a release checks as it starts.
// This plays an earlier release that left an answer in an empty seat, and then starts the built
// server on its rows. It's a script because a scene is one build, whose rows aren't checked again.
//
// Don't `stet accept` this file, though check asks for it. The server would then take its rows for
// a later release's, and refuse them for the wrong reason. The warning doesn't stop a release.
import exec { any_argument }
import server/private_rows { Private }
import server/rules
import server/saved_state
import server/store
import ../share/exceptions { Answer }
import ../share/rulings { Limits }
import ../share/seats { BySeat }
import ../src/state { Family, Question }

// Two of the server's tables, with none of its rules.
type Unruled {
  families: store.Table<Text, Family> = store.Table(),
  questions: store.Table<(Text, Text), Private<Question>> = store.Table(),
}

Unruled is store.Tables

Unruled is saved_state.Stored {
  fn rules(_before: Unruled, _after: Unruled, edit _tx: saved_state.Tx) {}
}

fn save_stray_answer() {
  family = Family { name: "The Okafors", zone: "UTC", parents: BySeat { first: "ann" } }
  answer = Answer { limits: Limits { with_adult: :from(0), alone: :from(0) } }
  question = Question { wording: "Ride a scooter", topic: :out, answers: BySeat { second: answer } }
  database = saved_state.Database<Unruled>.new()
  with saved_state.Store = database.open_in("data") {
    database.change(rules.no_caller(), (db, _) => {
      db.families.put("okafors", family)
      db.questions.put(("okafors", "scooter"), Private("okafors", question))
    })

    database.close()
  }
}

fn main() -> u8 {
  save_stray_answer()
  program = Env.get("PROGRAM") else panic("stet test sets PROGRAM")

  // If the server starts, this runs out of time and fails.
  ended = exec.run("env DATA=data {any_argument(program)}", timeout: 30s)
  log = ended.error.utf8_lossy()
  if ended.code() != 0 and log.contains("an empty seat has no answers") { return 0 }
  Console.print("The server should have refused the rows, but it said:\n{log}")
  1
}
