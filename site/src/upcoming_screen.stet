// The permissions that will open up soon, as a timeline.
import icons { Icon }
import locale
import time { Date }
import ../../share/ages
import ../../share/horizons { Horizon }
import ../../src/families
import ../../src/upcoming { Milestone }
import ./book_layout { BookLayout, Heading, open_book }
import ./verdicts { JustFor, VerdictBadge }
import ./wording

view UpcomingScreen(
  family_id: Text,
  edit within: Horizon = :half_year,
) at "/books/{family_id}/coming-up" in BookLayout {
  live opened = open_book(family_id)
  live milestones = await Server.upcoming.list(family_id, @within)

  book = @opened.book else return

  <Heading
    title="Coming up"
    about="What opens up as the children grow. None of it is allowed before its day."
  >
    <div class="segmented" role="group" aria-label="How far ahead">
      for horizon in Horizon.all {
        <button aria-pressed={horizon == @within} on.click={@within = horizon}>
          {horizon.label}
        </button>
      }
    </div>
  </Heading>
  if @milestones.is_empty() {
    <div class="empty">
      <Icon name={icons.calendar_heart}/>"Nothing opens up in the next {@within.label}."
    </div>
  }
  <ol class="timeline">
    for milestone in @milestones key (milestone.child.id, milestone.age) {
      <MilestoneRow family_id={family_id} milestone={milestone} today={book.today}/>
    }
  </ol>
}

view MilestoneRow(family_id: Str, milestone: Milestone, today: Date) {
  <li>
    <div class="calendar-page" aria-hidden="true">
      <span>{locale.month_name(milestone.on.month, short: true)}</span>
      <b>{milestone.on.day}</b>
    </div>
    <article class="card">
      <hgroup>
        <h2>"{milestone.child.details.name} turns {ages.spoken(milestone.age)}"</h2>
        <p>"{locale.date(milestone.on, :full)} · {wording.days_until(today, milestone.on)}"</p>
      </hgroup>
      <ul class="list">
        for permission in milestone.permissions key permission.question.id {
          <li>
            <div>
              <a href="/books/{family_id}/questions/{permission.question.id}">
                {permission.question.details.wording}
              </a>
              if permission.is_just_for_child { <JustFor name={milestone.child.details.name}/> }
            </div>
            <VerdictBadge verdict={permission.verdict}/>
          </li>
        }
      </ul>
    </article>
  </li>
}
