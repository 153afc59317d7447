// The officers' first screen.
import locale
import ../../src/concerns
import ../../src/overview { Mistake, Overview, Unanswered }
import ../../src/reports { Summary }
import ./charts { Bar, Stat, WeeklyChart, percent_text }
import ./concern_parts { ConcernList }
import ./layout { Shell }
import ./lesson_parts { CriticalBadge }
import ./lessons_screen { NewLessonLink }

view OverviewScreen() at "/overview" in Shell {
  live page = await Server.overview.get()
  live notes = await Server.concerns.open()

  <title>"Overview"</title>
  <header>
    <hgroup><h1>"Overview"</h1><p>{locale.date(@page.today, :full)}</p></hgroup>
    <NewLessonLink/>
  </header>
  if @page.lesson_count == 0 or @page.crew_size == 0 { <FirstSteps/> }
  for summary in @page.faulty key summary.posting.id {
    <p class="alert danger">
      <span>
        <a href="/lessons/{summary.posting.id}">{summary.posting.bulletin.title}</a>
        " looks faulty. Just after reading it, more workers chose one wrong answer than the right one."
      </span>
    </p>
  }
  <Figures page={@page}/>
  if not @page.unanswered.is_empty() { <UnansweredLessons lessons={@page.unanswered}/> }
  <ConcernList items={@notes}/>
  <div class="panels">
    <Forgotten summaries={@page.forgotten}/>
    <Mistakes mistakes={@page.mistakes}/>
  </div>
  <div class="card stack">
    <h2>"Week by week"</h2>
    <WeeklyChart weeks={@page.weeks}/>
  </div>
}

view FirstSteps() {
  <div class="card stack">
    <h2>"Get the board ready"</h2>
    <ol>
      <li>
        <a href="/settings">"Set the mine's time zone"</a>
        ", and the hour at which each day begins."
      </li>
      <li>
        <a href="/lessons/new">"Post a lesson"</a> ": one point, and one question to check it."
      </li>
      <li><a href="/people">"Invite the crew"</a> ", who each get a link by email."</li>
    </ol>
  </div>
}

view Figures(page: Overview) {
  <dl class="stats">
    <Stat label="Answered today" figure="{page.answered_today} of {page.crew_size}" note="workers"/>
    <Stat
      label="Right answers"
      figure={percent_text(page.answers.percent_right())}
      note="{page.answers.right} of {page.answers.total()} in 8 weeks"
    />
    <Stat
      label="Forgotten on return"
      figure={percent_text(page.reviews.percent_missed())}
      note="{page.reviews.missed} of {page.reviews.total()} in 8 weeks"
    />
    <Stat
      label="Lessons on the board"
      figure="{page.lesson_count}"
      note="{page.critical_count} critical"
    />
  </dl>
}

view UnansweredLessons(lessons: List<Unanswered>) {
  <div class="card stack">
    <hgroup>
      <h2>"Critical lessons still to be answered"</h2>
      <p>"Oldest first. Open one to see whom to chase."</p>
    </hgroup>
    <ul class="ranked unanswered">
      for item in lessons {
        <li>
          <p><a href="/lessons/{item.lesson_id}">{item.title}</a></p>
          <b>"{item.count} yet to answer"</b>
        </li>
      }
    </ul>
  </div>
}

view Forgotten(summaries: List<Summary>) {
  <div class="card stack">
    <hgroup>
      <h2>"Being forgotten"</h2><p>"Answered right, and then missed when they came back."</p>
    </hgroup>
    if summaries.is_empty() { <p class="empty">"No lesson is being forgotten."</p> }
    <ul class="ranked forgotten">
      for summary in summaries key summary.posting.id {
        reviews = summary.results.reviews
        <li>
          <p>
            <a href="/lessons/{summary.posting.id}">{summary.posting.bulletin.title}</a>
            if summary.posting.bulletin.is_critical { <CriticalBadge/> }
          </p>
          <b>{percent_text(reviews.percent_missed())}</b>
          <Bar percent={reviews.percent_missed() else 0}/>
          <small class="muted">"Missed {reviews.missed} of {reviews.total()} times"</small>
        </li>
      }
    </ul>
  </div>
}

view Mistakes(mistakes: List<Mistake>) {
  <div class="card stack">
    <hgroup><h2>"Common wrong answers"</h2><p>"What the crew would do instead."</p></hgroup>
    if mistakes.is_empty() { <p class="empty">"No wrong answer has come up twice."</p> }
    <ul class="ranked mistakes">
      for mistake in mistakes key (mistake.lesson_id, mistake.choice) {
        <li>
          <p>"“{mistake.choice}”"</p>
          <b>"{mistake.count} of {mistake.out_of}"</b>
          <small><a href="/lessons/{mistake.lesson_id}">{mistake.title}</a></small>
        </li>
      }
    </ul>
  </div>
}
