// The officers' first screen, which picks out the lessons that need their attention.
import time { Date }
import server/backend { Now, Request, Staff }
import ../share/score { Score }
import ./access { Posting, Worker }
import ./figures { Tally, Week }
import ./reports { Summary }
import ./state { database, State }

// A wrong answer that was chosen `count` times, `out_of` all the answers to its lesson.
pub data Mistake { lesson_id: Text, title: Text, choice: Text, count: Int, out_of: Int }

// A critical lesson that `count` of its workers have yet to answer.
pub data Unanswered { key lesson_id: Text, title: Text, count: Int }

pub data Overview {
  today: Date,
  crew_size: Int,
  answered_today: Int,
  answers: Score,
  reviews: Score,
  weeks: List<Week>,
  lesson_count: Int,
  critical_count: Int,
  unanswered: List<Unanswered>,
  forgotten: List<Summary>,
  faulty: List<Summary>,
  mistakes: List<Mistake>,
}

const most_mistakes = 5

export query get(staff: Staff, request: Request, now: Now) -> Overview {
  accounts = access.crew_accounts(staff)
  database.read(request, db => {
    overview_of(db, staff, access.crew(db, staff, accounts), db.calendar.today(now))
  })
}

fn overview_of(db: State, staff: Staff, crew: [Worker], today: Date) -> Overview {
  var summaries = List<Summary>(), mistakes = List<Mistake>(), all_tallies = List<Tally>()
  for (id, saved) in access.whole_lessons(db, staff) {
    if saved.withdrawal is not none { continue }
    tallies = access.tallies(db, staff, id, since: figures.first_day_shown(today))
    summary = reports.summarize(Posting(id, saved), tallies)
    mistakes.append(mistakes_in(summary, reports.picks_of(saved.question, tallies)))
    summaries.push(summary)
    all_tallies.append(tallies)
  }

  unanswered = summaries.map(it => Unanswered {
    lesson_id: it.posting.id,
    title: it.posting.bulletin.title,
    count: crew.count(worker => reports.needs_chasing(db, staff, worker, it.posting)),
  })

  mistakes.sort_by(mistake => -mistake.count)
  mistakes.truncate(most_mistakes)
  Overview {
    today,
    crew_size: crew.size,
    answered_today: crew.count(it => access.last_answered(db, staff, it.id) == today),
    answers: figures.score_of(all_tallies),
    reviews: figures.score_at(all_tallies, :review),
    weeks: figures.by_week(all_tallies, today),
    lesson_count: summaries.size,
    critical_count: summaries.count(it => it.posting.bulletin.is_critical),
    unanswered: unanswered.filter(it => it.count > 0),
    forgotten: summaries.filter(it => it.results.is_being_forgotten).sorted_by(worst_first),
    faulty: summaries.filter(it => it.results.looks_faulty),
    mistakes,
  }
}

// A wrong answer that was given only once isn't a common one.
fn mistakes_in(summary: Summary, picks: [reports.Pick]) -> List<Mistake> {
  picks.filter(pick => not pick.is_right and pick.count > 1).map(pick => Mistake {
    lesson_id: summary.posting.id,
    title: summary.posting.bulletin.title,
    choice: pick.choice,
    count: pick.count,
    out_of: summary.results.answers.total(),
  })
}

fn worst_first(summary: Summary) -> (Bool, Int) {
  (not summary.posting.bulletin.is_critical, summary.results.reviews.percent_right() else 100)
}
