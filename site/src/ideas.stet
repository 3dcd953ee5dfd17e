// Everyday questions to begin a book with. Only the parents say from what age.
import icons { Icon }
import ../../share/spelling
import ../../src/entries { Entry }
import ../../src/questions { Details }

const ideas: List<Details> = [
  Details { wording: "Ride a scooter to the park", topic: :out },
  Details { wording: "Cross the road", topic: :out },
  Details { wording: "Walk to school", topic: :out },
  Details { wording: "Take the bus", topic: :out },
  Details { wording: "Climb trees", topic: :play },
  Details { wording: "Go on a trampoline", topic: :play },
  Details { wording: "Swim in a pool", topic: :play },
  Details { wording: "Play in the garden", topic: :home },
  Details { wording: "Have a bath", topic: :home },
  Details { wording: "Use scissors", topic: :home },
  Details { wording: "Use a sharp knife", topic: :food },
  Details { wording: "Eat whole grapes", topic: :food },
  Details { wording: "Have a fizzy drink", topic: :food },
  Details { wording: "Watch online videos", topic: :screens },
  Details { wording: "Play video games", topic: :screens },
  Details { wording: "Play at a friend's house", topic: :friends },
]

pub view Ideas(family_id: Str, entries: [Entry]) {
  // Adding one doesn't fold the rest away, so that several can be added in a row.
  var began_small = entries.size < 5
  live in_book = Set.of(entries.map(it => spelling.key(it.question.details.wording)))
  live unused = ideas.filter(idea => not @in_book.has(spelling.key(idea.wording)))

  if not @unused.is_empty() {
    <details id="ideas" open={@began_small}>
      <summary>"Ideas for questions"</summary>
      <div class="row">
        for idea in @unused key idea.wording {
          <button
            aria-label="Add {idea.wording}"
            on.click={_ = await Server.questions.add(family_id, idea)}
          >
            <Icon name={icons.plus}/>{idea.wording}
          </button>
        }
      </div>
    </details>
  }
}
