// The page. Each screen is a view with an address. Its file has to be imported here.
import calls { CallError }
import site
import ../../share/edition
import ./account_screen
import ./differences_screen
import ./family_screen
import ./history_screen
import ./home_screen
import ./layout { Layout }
import ./question_screen
import ./questions_screen
import ./reset_screens
import ./to_answer_screen
import ./today_screen
import ./upcoming_screen
import ./welcome { Welcome }

// The page's settings, which an ordinary app leaves as they are.
const config = site.Config {}

// This takes a screen's place if there's no such address, or if a query that the screen awaits is
// refused.
view ErrorPage(error: CallError) at else in Layout {
  // If a session has just ended, the layout is already offering a sign-in.
  if error.kind is :signed_out and not Server.session_ended {
    <Welcome/>
  } else {
    <div class="stack refusal">
      <h1>{error.message}</h1>
      if error.code == edition.mismatch_code {
        <div><button class="primary" on.click={Nav.reload()}>"Reload"</button></div>
      } else {
        <a href="/books">"Go to your rule books"</a>
      }
    </div>
  }
}
