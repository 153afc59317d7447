// How the crew is doing with one lesson.
import icons { Icon }
import locale
import extra/data_table { DataTable }
import widgets/dialog
import widgets/toasts
import ../../share/score { percent }
import ../../src/access { DatedPosting, Worker }
import ../../src/areas
import ../../src/concerns
import ../../src/lessons
import ../../src/reports { Pick, Report, Results }
import ./area_parts { audience_text }
import ./charts { Bar, Stat, WeeklyChart, percent_text }
import ./concern_parts { ConcernList }
import ./layout { BackLink, Shell }
import ./lesson_parts { CriticalBadge, LessonText }
import ./withdrawing { WithdrawButton, WithdrawnAlert }

view ReportScreen(id: Text) at "/lessons/{id}" in Shell {
  live report = await Server.reports.lesson(id)
  live notes = await Server.concerns.open()
  live all_areas = await Server.areas.list()
  live posting = @report.posting

  <title>{@posting.bulletin.title}</title>
  <BackLink to="/lessons" label="Lessons"/>
  <header>
    <hgroup>
      <h1>{@posting.bulletin.title}</h1>
      <p class="row">
        if @posting.bulletin.is_critical { <CriticalBadge/> }
        "{@posting.bulletin.topic.label} · Posted by {@report.author} on {locale.date(@posting.posted_on)}"
      </p>
      <p class="audience">"For: {audience_text(@all_areas, @posting.bulletin.audience)}"</p>
      if @report.last_brought_back_on is some(day) {
        <p class="brought-back">"Last brought back on {locale.date(day)}"</p>
      }
    </hgroup>
    <div class="row">
      if @posting.withdrawal is none {
        <BringBackButton posting={@posting}/>
        <a class="button" href="/lessons/{id}/edit"><Icon name={icons.pencil}/>"Edit"</a>
        <WithdrawButton posting={@posting}/>
      } else {
        <a class="button primary" href="/lessons/{id}/correct">"Post a corrected version"</a>
      }
    </div>
  </header>
  if @posting.withdrawal is some(withdrawal) {
    <WithdrawnAlert withdrawal={withdrawal}/>
  } else {
    <Warnings results={@report.results}/>
  }
  <Figures report={@report}/>
  if not @report.yet_to_answer.is_empty() { <YetToAnswer workers={@report.yet_to_answer}/> }
  <ConcernList items={@notes.filter(note => note.lesson_id == id)}/>
  <div class="panels">
    <div class="card stack">
      <h2>"What workers answered"</h2>
      <p class="lines">{@report.question.prompt}</p>
      <ul class="ranked picks">
        for pick in @report.picks {
          <PickRow pick={pick} total={@report.results.answers.total()}/>
        }
      </ul>
      if not @report.question.explanation.is_blank() {
        <p class="muted lines">{@report.question.explanation}</p>
      }
    </div>
    <div class="card stack">
      <h2>"Week by week"</h2>
      <WeeklyChart weeks={@report.weeks}/>
    </div>
  </div>
  <div class="card stack">
    <h2>"What they read"</h2>
    <LessonText bulletin={@posting.bulletin}/>
  </div>
}

view BringBackButton(posting: DatedPosting) {
  <button
    on.click={
      if await dialog.confirm(
        "Bring back “{posting.bulletin.title}”?",
        detail: "It will be due today for everyone it's for, or tomorrow for anyone who has already answered it today. This can't be undone.",
        accept: "Bring it back now",
      ) {
        await Server.lessons.bring_back(posting.id)
        toasts.show("The lesson has been brought back.", kind: :success)
      }
    }
  >
    <Icon name={icons.rotate_ccw}/>"Bring it back"
  </button>
}

view Warnings(results: Results) {
  if results.looks_faulty {
    <p class="alert danger">
      "Check this lesson. Just after reading it, more workers chose one wrong answer than the right one."
    </p>
  }
  if results.is_being_forgotten {
    <p class="alert warning">
      "This lesson is being forgotten. It may be worth raising at a toolbox talk."
    </p>
  }
}

view Figures(report: Report) {
  live firsts = report.first_readings
  live reviews = report.results.reviews

  <dl class="stats">
    <Stat
      label="Reached"
      figure="{report.reached} of {report.audience_size}"
      note="workers have answered it"
    />
    <Stat
      label="Right on first reading"
      figure={percent_text(@firsts.percent_right())}
      note="{@firsts.right} of {@firsts.total()} in the last 8 weeks"
    />
    <Stat
      label="Forgotten when it came back"
      figure={percent_text(@reviews.percent_missed())}
      note="{@reviews.missed} of {@reviews.total()} in the last 8 weeks"
    />
  </dl>
}

// Anyone can take any name, so it's the address that says who they are.
view YetToAnswer(workers: List<Worker>) {
  live columns = [
    data_table.column("name", "Name", cell_class: "wrap"),
    data_table.column("email", "Email", cell_class: "wrap"),
  ]
  live table = data_table.table(workers, worker => worker.id, @columns, default_sort: "name")

  <div class="card stack yet-to-answer">
    <hgroup>
      <h2>"Yet to answer"</h2><p>"This lesson is for these workers, who have never answered it."</p>
    </hgroup>
    <DataTable table={@table} label="Workers"/>
  </div>
}

view PickRow(pick: Pick, total: Int) {
  live share = percent(pick.count, total)

  <li>
    <p>
      <span>{pick.choice}</span>
      if pick.is_right { <span class="badge success">"Right"</span> }
    </p>
    <b>"{pick.count} · {percent_text(@share)}"</b>
    <Bar percent={@share else 0} is_good={pick.is_right}/>
  </li>
}
