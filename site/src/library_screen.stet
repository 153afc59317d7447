// Every lesson on the board, and the screen where one is read beside a person's own record of it.
import locale
import text_search
import ../../src/concerns
import ../../src/library { Entry, PastAnswer, Standing }
import ./concern_parts { RaiseConcern }
import ./layout { BackLink, Shell }
import ./lesson_parts { LessonRow, LessonText, ResultBadge, Sheet, in_days }
import ./withdrawing { OnceOpened }

view LibraryScreen(edit search: Text = "") at "/library" in Shell {
  live entries = await Server.library.list()
  live found = @entries.filter(entry => matches(entry, @search))
  live others = @found.filter(entry => not entry.standing.is_for_me)

  <title>"Library"</title>
  <div class="stack reading">
    <hgroup>
      <h1>"Library"</h1>
      <p>
        "Read any lesson, at any time. Other workers never see your results, and officers see the crew's totals."
      </p>
    </hgroup>
    if @entries.is_empty() {
      <p class="empty">"No lessons have been posted yet."</p>
    } else {
      <Totals entries={@entries.filter(it => it.standing.is_for_me)}/>
      <input
        type="search"
        aria-label="Search"
        placeholder="Search the lessons"
        value={edit @search}
      />
      if @found.is_empty() { <p class="empty">"No lesson mentions that."</p> }
    }
    <Entries entries={@found.filter(it => it.standing.is_for_me)}/>
    if not @others.is_empty() {
      <h2>"For other areas"</h2>
      <Entries entries={@others}/>
    }
  </div>
}

view Entries(entries: List<Entry>) {
  if entries.is_empty() { return }
  <ul class="lesson-rows">
    for entry in entries key entry.posting.id {
      <LessonRow
        to="/library/{entry.posting.id}"
        bulletin={entry.posting.bulletin}
        note={when_next(entry.standing)}
      >
        if entry.standing.was_missed is some(was_missed) {
          <ResultBadge is_right={not was_missed}/>
        }
      </LessonRow>
    }
  </ul>
}

fn matches(entry: Entry, search: Str) -> Bool {
  bulletin = entry.posting.bulletin
  text_search.contains("{bulletin.title} {bulletin.topic.label} {bulletin.body}", search.trim())
}

fn when_next(standing: Standing) -> Text {
  if not standing.is_for_me { return "Not for your areas" }
  days = standing.days_until_due else return "Not answered yet"
  if days == 0 { "Due now" } else { "Comes back {in_days(days)}" }
}

view Totals(entries: List<Entry>) {
  <dl class="stats">
    <div>
      <dt>"Known"</dt><dd>{entries.count(it => it.standing.was_missed == false)}</dd>
    </div>
    <div>
      <dt>"Missed"</dt><dd>{entries.count(it => it.standing.was_missed == true)}</dd>
    </div>
    <div><dt>"To come"</dt><dd>{entries.count(it => it.standing.was_missed is none)}</dd></div>
  </dl>
}

view ReadingScreen(id: Text) at "/library/{id}" in Shell {
  live reading = await Server.library.one(id)
  live concern = await Server.concerns.mine(id)
  live posting = @reading.posting

  <title>{@posting.bulletin.title}</title>
  <div class="stack reading">
    <BackLink to="/library" label="Library"/>
    <Sheet bulletin={@posting.bulletin}>
      <OnceOpened posting={@posting} has_opened={@reading.has_opened}>
        <LessonText bulletin={@posting.bulletin}/>
      </OnceOpened>
      <small class="muted">"Posted on {locale.date(@posting.posted_on)}"</small>
    </Sheet>
    if @posting.withdrawal is none {
      <History history={@reading.history} standing={@reading.standing}/>
      <RaiseConcern lesson_id={id} raised={@concern}/>
    }
  </div>
}

view History(history: List<PastAnswer>, standing: Standing) {
  <div class="card stack">
    <h2>"Your record"</h2>
    <ol class="history">
      for past in history key past.day {
        <li class={if past.is_right { "right" } else { "missed" }}>
          "{if past.is_right { "Right" } else { "Missed" }} on {locale.date(past.day)}"
        </li>
      }
      <li class="muted">{when_next(standing)}</li>
    </ol>
  </div>
}
