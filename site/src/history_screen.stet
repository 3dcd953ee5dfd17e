// Who changed what, for the parents.
import avatar { Avatar }
import locale
import ../../src/history
import ./book_layout { BookLayout, Heading }

view HistoryScreen(
  family_id: Text,
  before: Text? = none,
) at "/books/{family_id}/family/history" in BookLayout {
  live page = await Server.history.page(family_id, before)

  <Heading title="History" about="Who changed what in this book. Only the parents see this."/>
  <ul class="list" id="history">
    for i, event in @page.events key i {
      <li>
        <Avatar name={event.by}/>
        <div>
          <span><b>{event.by}</b>" {event.deed}"</span><small>{locale.date_time(event.at)}</small>
        </div>
      </li>
    }
  </ul>
  <div class="row">
    if before is not none { <a href="/books/{family_id}/family/history">"Newest"</a> }
    if @page.older is some(older) {
      <a class="end" href="/books/{family_id}/family/history?before={older}">"Older"</a>
    }
  </div>
}
