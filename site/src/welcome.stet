// What a visitor sees: what the app is for, and the form to sign in.
import icons { Icon }
import ../../share/rulings { Verdict }
import ./sign_in { SignInForm }
import ./verdicts { VerdictBadge }

const examples: List<(Text, Verdict)> = [
  ("Play in the garden", :alone),
  ("Ride a scooter to the park", :with_adult),
  ("Use the oven", :not_yet),
  ("Chew gum", :ask_first),
]

pub view Welcome() {
  <main class="welcome">
    <div class="stack">
      <Icon name={icons.sprout} class="logo"/>
      <h1>"Is she allowed yet?"</h1>
      <p class="lead">
        "Your family's rule book for the nanny. Each parent says from what age something is fine, and the answers grow up with your children."
      </p>
      <figure class="card wide-only">
        <figcaption>"For example, may Mia, who is 6…"</figcaption>
        <ul class="list">
          for (wording, verdict) in examples key wording {
            <li><div>{wording}</div><VerdictBadge verdict={verdict}/></li>
          }
        </ul>
      </figure>
    </div>
    <SignInForm/>
  </main>
}
