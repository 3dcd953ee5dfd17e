// The nanny's main screen, where she picks a child and sees today's answers.
import avatar { Avatar }
import icons { Icon }
import locale
import time { Date }
import widgets/tabs
import ../../share/ages
import ../../src/children { Child }
import ../../src/families { Book }
import ../../src/today { Sheet }
import ./book_layout { BookLayout, Heading, open_book }
import ./last_child
import ./today_lines { TodayLines }

view TodayScreen(family_id: Text, edit child: Text? = none) at "/books/{family_id}" in BookLayout {
  live opened = open_book(family_id)
  live sheet = await Server.today.sheet(family_id, @child)
  live sheet_child = @sheet.child?.id
  live last = last_child.of(family_id)

  // An address with no child gets the oldest's sheet, and who that is can change at any time.
  task keep_to_one_child {
    restart on @child, @sheet_child

    if @child is none { @child = @last else @sheet_child }
    if @sheet_child is some(id) and @child == id { last_child.remember(family_id, id) }
  }

  book = @opened.book else return

  // The oldest's sheet mustn't show while the last child's is on its way.
  if @sheet_child is none or @last is none or @sheet_child == @child or @sheet_child == @last {
    <TodaySheet book={book} sheet={@sheet} on.pick={@child = value}/>
  }
}

view TodaySheet(book: Book, sheet: Sheet, on.pick: Text) {
  live title = if sheet.child is some(chosen) { "May {chosen.details.name}…" } else { "Today" }

  <Heading title={@title} about={locale.date(book.today, :full)}>
    if not sheet.lines.is_empty() {
      <button class="ghost wide-only no-print" on.click={Window.print()}>
        <Icon name={icons.printer}/>"Print"
      </button>
    }
  </Heading>
  <NextStep book={book} has_children={not sheet.children.is_empty()}/>
  if sheet.child is some(chosen) {
    <tabs.Tabs
      id="children"
      class="child-tabs"
      aria-label="Children"
      items={sheet.children}
      selected={chosen}
      on.select={on.pick(value.id)}
    >
      view label(item) { <ChildLabel child={item} today={book.today}/> }
    </tabs.Tabs>
    <tabs.Panel id="children" class="stack">
      <TodayLines family_id={book.id} child_name={chosen.details.name} lines={sheet.lines}/>
    </tabs.Panel>
  } else if sheet.children.first() is some(oldest) {
    <p class="empty">
      "That child is no longer in this book."
      <button on.click={on.pick(oldest.id)}>"Show the others"</button>
    </p>
  }
}

view ChildLabel(child: Child, today: Date) {
  <Avatar name={child.details.name} aria-hidden="true"/>
  <span>
    <b>{child.details.name}</b>
    <small>{ages.exact(ages.months_old(child.details.born, today))}</small>
  </span>
}

// Says what a new book still needs before it can give any answers.
view NextStep(book: Book, has_children: Bool) {
  if not has_children {
    <div class="empty">
      <Icon name={icons.baby}/>
      if book.is_parent {
        "Begin by adding your children. Every answer goes by their birthdays."
        <a class="button primary" href="/books/{book.id}/family">"Add your children"</a>
      } else {
        "A parent hasn't added the children yet. Meanwhile, you can add questions."
        <a class="button primary" href="/books/{book.id}/questions">"Go to the questions"</a>
      }
    </div>
  } else if not book.has_both_parents {
    <p class="alert warning">
      <span>
        "Everything is “Ask first” until the other parent has joined and answered. "
        if book.is_parent { <a href="/books/{book.id}/family">"Invite them"</a> }
      </span>
    </p>
  }
}
