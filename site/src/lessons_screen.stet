// The officers' table of every lesson.
import fields
import icons { Icon }
import extra/data_table { DataTable, FilterOption }
import ../../src/area { Area }
import ../../src/areas
import ../../src/reports { Summary }
import ./area_parts { audience_text }
import ./charts { percent_text }
import ./layout { Shell }
import ./lesson_parts { CriticalBadge }

table Status | label: Str        | tone: Literal {
  faulty     | "Looks faulty"    | "danger"
  forgotten  | "Being forgotten" | "warning"
  posted     | "On the board"    | "success"
  withdrawn  | "Withdrawn"       | "muted"
}

data Row {
  id: Text,
  title: Text,
  is_critical: Bool,
  topic: Text,
  status: Status,
  answers: Int,
  right: Int?,
  forgotten: Int?,
  audience: Text,
}

Row is fields.Fields

fn Row.new(summary: Summary, all_areas: [Area]) -> Row {
  bulletin = summary.posting.bulletin
  Row {
    id: summary.posting.id,
    title: bulletin.title,
    is_critical: bulletin.is_critical,
    topic: bulletin.topic.label,
    status: status_of(summary),
    answers: summary.results.answers.total(),
    right: summary.results.answers.percent_right(),
    forgotten: summary.results.reviews.percent_missed(),
    audience: audience_text(all_areas, bulletin.audience),
  }
}

fn status_of(summary: Summary) -> Status {
  if summary.posting.withdrawal is not none { return :withdrawn }
  if summary.results.looks_faulty { return :faulty }
  if summary.results.is_being_forgotten { :forgotten } else { :posted }
}

view LessonsScreen() at "/lessons" in Shell {
  live summaries = await Server.reports.lessons()
  live all_areas = await Server.areas.list()
  live rows = @summaries.map(summary => Row(summary, @all_areas))
  live statuses = Status.all.map(status => FilterOption { value: status.name, label: status.label })
  live columns = [
    data_table.column("title", "Lesson", cell_class: "wrap", also_shows: ["topic"]),
    data_table.column("status", "Status", options: @statuses),
    data_table.column("answers", "Answers"),
    data_table.column("right", "Right"),
    data_table.column("forgotten", "Forgotten"),
    data_table.column("audience", "For", cell_class: "wrap"),
  ]
  live table = data_table.table(@rows, row => row.id, @columns)

  <title>"Lessons"</title>
  <header>
    <hgroup><h1>"Lessons"</h1><p>"Newest first, with figures for the last 8 weeks."</p></hgroup>
    <NewLessonLink/>
  </header>
  <DataTable table={@table} label="Lessons" empty="No lessons have been posted yet.">
    view cell(row, field) {
      match field {
        "title" => <TitleCell row={row}/>
        "status" => <span class="status {row.status.tone}">{row.status.label}</span>
        "right" => "{percent_text(row.right)}"
        "forgotten" => "{percent_text(row.forgotten)}"
        else => "{@table.cell_text(row, field)}"
      }
    }
  </DataTable>
}

view TitleCell(row: Row) {
  <div class="cell-lines">
    <a class="row-link" href="/lessons/{row.id}">{row.title}</a>
    <small class="row muted">
      if row.is_critical { <CriticalBadge/> }
      {row.topic}
    </small>
  </div>
}

pub view NewLessonLink() {
  <a class="button primary" href="/lessons/new"><Icon name={icons.plus}/>"New lesson"</a>
}
