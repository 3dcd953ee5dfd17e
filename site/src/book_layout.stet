// The frame around a family's book.
import avatar
import icons { Icon }
import router
import widgets/menus
import ../../share/edition
import ../../src/account
import ../../src/answers
import ../../src/families
import ./last_child
import ./layout { Layout, StaleAnswersNotice }

pub view BookLayout(family_id: Text, children: view()) at "/books/{family_id}" in Layout {
  live book = await Server.families.open(family_id, edition.current)
  live counts = await Server.answers.counts(family_id)
  live me = await Server.account.me()
  live today_address = last_child.today_address(family_id)

  // This shows what the others do, and also moves the book on to the next day at midnight.
  task live { await Server.follow_changes() }

  <div class="shell side">
    <header>
      <a class="brand" href={@today_address}>
        <Icon name={icons.sprout}/><span>{@book.name}</span>
      </a>
      <nav>
        <a href={@today_address} aria-current={if router.segments().size == 2 { "page" }}>
          <Icon name={icons.sun}/>"Today"
        </a>
        if @book.is_parent {
          <NavLink family_id={family_id} section="to-answer" count={@counts.awaiting}>
            <Icon name={icons.inbox}/>"To answer"
          </NavLink>
          <NavLink family_id={family_id} section="differences" count={@counts.differences}>
            <Icon name={icons.scale}/>"Differences"
          </NavLink>
        }
        <NavLink family_id={family_id} section="coming-up">
          <Icon name={icons.calendar_heart}/>"Coming up"
        </NavLink>
        <NavLink family_id={family_id} section="questions">
          <Icon name={icons.book_open}/>"Questions"
        </NavLink>
        <NavLink family_id={family_id} section="family" count={@counts.proposals}>
          <Icon name={icons.house}/>"Family"
        </NavLink>
      </nav>
      <div class="row"><AccountMenu name={@me.name}/></div>
    </header>
    <main class="flow"><StaleAnswersNotice/>children()</main>
  </div>
}

// Gives a screen the book, which a layout can't hand down. BookLayout has awaited this very call,
// so the result is there at once, and nothing more is sent. It's only none if that was refused.
pub helper open_book(family_id: Text) {
  pub live book = Server.families.open(family_id, edition.current)
}

// `section` is what follows the family's id in the address.
view NavLink(family_id: Str, section: Str, count: Int = 0, children: view()) {
  live is_current = router.segments().get(2) == section

  <a href="/books/{family_id}/{section}" aria-current={if @is_current { "page" }}>
    children()
    if count > 0 { <span class="count">{count}</span> }
  </a>
}

view AccountMenu(name: Str) {
  <menus.Menu class="ghost account-menu" aria-label="Account menu">
    view label() {
      <avatar.Avatar name={name}/><span class="wide-only">{name}</span>
    }
    <menus.MenuLink href="/books">"All your rule books"</menus.MenuLink>
    <menus.MenuLink href="/account">"Your account"</menus.MenuLink>
    <menus.MenuItem on.click={Server.sign_out("/")}>"Sign out"</menus.MenuItem>
  </menus.Menu>
}

// A screen's title, with a line under it and any buttons beside it.
pub view Heading(title: Str, about: Str, children: view()) {
  <title>{title}</title>
  <header>
    <hgroup><h1>{title}</h1><p>{about}</p></hgroup>
    children()
  </header>
}
