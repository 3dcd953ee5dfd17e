// Who is in the family.
import icons { Icon }
import ../../src/children
import ../../src/families
import ../../src/invitations
import ../../src/proposals
import ./book_layout { BookLayout, Heading, open_book }
import ./child_list { ChildList }
import ./family_settings { SettingsDialog }
import ./grown_ups { GrownUps }
import ./leave_button { LeaveButton }

view FamilyScreen(family_id: Text) at "/books/{family_id}/family" in BookLayout {
  live opened = open_book(family_id)
  live children = await Server.children.list(family_id)
  live proposals = await Server.proposals.list(family_id)
  live grown_ups = await Server.families.grown_ups(family_id)
  live invited = await Server.invitations.sent(family_id)
  var is_in_settings = false

  book = @opened.book else return

  <Heading title="Family" about="Only the people here can open this book.">
    if book.is_parent {
      <div class="row">
        <a class="button ghost" href="/books/{family_id}/family/history">
          <Icon name={icons.scroll_text}/>"History"
        </a>
        <button class="ghost" on.click={@is_in_settings = true}>
          <Icon name={icons.settings}/>"Settings"
        </button>
      </div>
    }
  </Heading>
  <div class="columns">
    <ChildList book={book} children={@children} proposals={@proposals}/>
    <GrownUps book={book} people={@grown_ups} invited={@invited}/>
  </div>
  <div class="row"><LeaveButton book={book}/></div>
  if @is_in_settings {
    <SettingsDialog book={book} on.close={@is_in_settings = false}/>
  }
}
