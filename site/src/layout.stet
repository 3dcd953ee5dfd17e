// What the screens share.
import icons { Icon }
import notices { Notices }
import widgets/dialog
import widgets/toasts
import ../../src/account
import ./sign_in { SignInAgain }

// Goes around every screen.
pub view Layout(children: view()) {
  <title>"Is She Allowed Yet"</title>
  if Server.session_ended { <SignInAgain/> }

  // An invisible screen keeps its typing and its scroll position.
  <div class.signed-out={Server.session_ended}>children()</div>
  <dialog.ConfirmDialog/>
  <toasts.ToastList/>

  // The last title wins, and the screen's may be private.
  if Server.session_ended { <title>"Sign in again"</title> }
}

// Goes around the screens that need no account.
pub view PlainLayout(children: view()) in Layout { <main class="flow narrow">children()</main> }

// Goes around the screens that need an account, but aren't in any family's book.
pub view AccountLayout(children: view()) in Layout {
  // A visitor is refused this, and so gets the welcome screen without this frame.
  live me = await Server.account.me()

  task live { await Server.follow_changes() }

  <div class="shell">
    <header>
      <a class="brand" href="/books">
        <Icon name={icons.sprout}/><span>"Is She Allowed Yet"</span>
      </a>
      <div class="row end">
        <a class="button ghost" href="/account" title={@me.email}>"Account"</a>
        <button class="ghost" on.click={Server.sign_out("/")}>"Sign out"</button>
      </div>
    </header>
    <main class="flow narrow"><StaleAnswersNotice/>children()</main>
  </div>
}

// Warns that the page couldn't fetch the latest answers. Stet's own place for this is over a
// phone's tabs, with a Dismiss that would let an old "Yes" pass for today's. Here it stays until
// the page has caught up. Other notices are left to Stet.
pub view StaleAnswersNotice() {
  <Notices status class="stale-answers">
    view show(notice) {
      if notice.kind is :out_of_date | :saved_but_out_of_date {
        <div class="alert warning">
          <span>{notice.text}<b>" What it shows may have changed."</b></span>
          for offered in notice.choices key offered.choice {
            if offered.choice is :dismiss { continue }
            <notices.Button notice={notice} choice={offered.choice} class="small">
              {offered.label}
            </notices.Button>
          }
        </div>
      }
    }
  </Notices>
}

// An input and its label. If what's typed is refused, Stet puts the reason after the label, inside
// the div.
pub view Field(label: Str, ...input) {<div><label>{label} <input .../></label></div>}

// A browser won't send a form whose address has an accent, unless it says `novalidate`. The server
// has to see one, since an older account may have it, and a newcomer is told why they can't.
pub fn has_accent(address: Str) -> Bool { address.char_count() != address.size }
