// The figures and drawings on the officers' screens.
import locale
import widgets/tooltips
import ../../src/figures { Week }

pub fn percent_text(percent: Int?) -> Text { percent.map(it => "{it}%") else "–" }

// One figure of a `dl.stats`.
pub view Stat(label: Str, figure: Str, note: Str) {
  <div><dt>{label}</dt><dd>{figure}</dd><dd>{note}</dd></div>
}

// A bar that's filled to `percent`. It repeats a figure that's written beside it.
pub view Bar(percent: Int, is_good: Bool = false) {
  <div class="bar" aria-hidden="true">
    <span class.good={is_good} style.width="{percent}%"></span>
  </div>
}

// A column for each week, as tall as its number of answers, with the missed ones on top.
pub view WeeklyChart(weeks: List<Week>) {
  live most = max(1, weeks.map(week => week.score.total()).max() else 0)

  <ol class="weeks">
    for week in weeks { <WeekColumn week={week} most={@most}/> }
  </ol>
  <tooltips.Tooltips/>
  <p class="legend">
    <span class="good">"Right"</span>
    <span>"Missed"</span>
    "Each week's figure is the share that was right."
  </p>
}

view WeekColumn(week: Week, most: Int) {
  live score = week.score
  live monday = locale.date(week.monday, :month_and_day)
  live words = "Week of {@monday}: {@score.right} right, {@score.missed} missed"

  <li>
    <div class="column" role="img" tabindex="0" aria-label={@words} data-tip={@words}>
      <b>{percent_text(@score.percent_right())}</b>
      <span style.height="{8.0 * F64(@score.missed) / F64(most)}rem"></span>
      <span class="good" style.height="{8.0 * F64(@score.right) / F64(most)}rem"></span>
    </div>
    <small>{@monday}</small>
  </li>
}
