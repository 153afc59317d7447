// What officers see of how the crew is doing. Counts of answers are totals over the weeks that
// figures.stet shows, but who has been reached goes by all time.
import time { Date }
import server/backend { Now, Request, Staff }
import ../share/score { Score }
import ./access { DatedPosting, Posting, Worker }
import ./account
import ./figures { Tally, Week }
import ./lesson { Question }
import ./state { database, State }

// `reviews` are the answers of those who had the lesson right the time before.
pub data Results { answers: Score, reviews: Score, is_being_forgotten: Bool, looks_faulty: Bool }

pub data Summary { posting: Posting, results: Results }
pub data Pick { key choice: Text, is_right: Bool, count: Int }

// The lesson is for `audience_size` workers, and `reached` is how many of them have ever answered
// it. The rest are in `yet_to_answer`, if it's critical and on the board.
pub data Report {
  posting: DatedPosting,
  results: Results,
  question: Question,
  author: Text,
  last_brought_back_on: Date?,
  first_readings: Score,
  picks: List<Pick>,
  weeks: List<Week>,
  reached: Int,
  audience_size: Int,
  yet_to_answer: List<Worker>,
}

// Gives the newest first.
export query lessons(staff: Staff, db: State, now: Now) -> List<Summary> {
  since = figures.first_day_shown(db.calendar.today(now))
  access.whole_lessons(db, staff).reversed().map(((id, saved)) => {
    summarize(Posting(id, saved), access.tallies(db, staff, id, since))
  })
}

// The crew comes from the accounts, which a query that takes the State can't read.
export query lesson(staff: Staff, request: Request, now: Now, id: Text) -> Report {
  accounts = access.crew_accounts(staff)
  database.read(request, db => {
    report_on(db, staff, access.crew(db, staff, accounts), id, db.calendar.today(now))
  })
}

fn report_on(db: State, staff: Staff, crew: [Worker], id: Str, today: Date) -> Report {
  // Nobody who needs chasing is left out, and nobody else is named. No result has a bearing on it.
  claim if succeeds {
    db.lessons.row(id) is some(posted) and every worker: Worker {
      result.yet_to_answer.has(worker)
        == (crew.has(worker)
          and posted.bulletin.is_critical
          and posted.withdrawal is none
          and posted.bulletin.audience.includes(worker.area_ids)
          and db.progress.row((worker.id, id)) is none)
    }
  }

  saved = access.whole_lesson(db, staff, id)
  tallies = access.tallies(db, staff, id, since: figures.first_day_shown(today))
  posting = Posting(id, saved)
  audience = crew.filter(it => posting.is_for(it.area_ids))
  Report {
    posting: posting.dated(db.calendar),
    results: results_of(tallies),
    question: saved.question,
    author: account.name_of(db, saved.author_id),
    last_brought_back_on: db.last_brought_back_on(id),
    first_readings: figures.score_at(tallies, :new),
    picks: picks_of(saved.question, tallies),
    weeks: figures.by_week(tallies, today),
    reached: audience.count(it => access.has_ever_answered(db, staff, it.id, id)),
    audience_size: audience.size,
    yet_to_answer: crew.filter(it => needs_chasing(db, staff, it, posting)),
  }
}

pub fn needs_chasing(db: State, staff: Staff, worker: Worker, posting: Posting) -> Bool {
  posting.bulletin.is_critical
    and posting.is_on_board()
    and posting.is_for(worker.area_ids)
    and not access.has_ever_answered(db, staff, worker.id, posting.id)
}

pub fn summarize(posting: Posting, tallies: [Tally]) -> Summary {
  Summary { posting, results: results_of(tallies) }
}

fn results_of(tallies: [Tally]) -> Results {
  Results {
    answers: figures.score_of(tallies),
    reviews: figures.score_at(tallies, :review),
    is_being_forgotten: figures.is_being_forgotten(tallies),
    looks_faulty: figures.looks_faulty(tallies),
  }
}

// Gives the right answer, and then the wrong ones from the most common down.
pub fn picks_of(question: Question, tallies: [Tally]) -> List<Pick> {
  var picks = List<Pick>()
  for i, choice in question.choices() {
    picks.push(Pick { choice, is_right: i == 0, count: figures.picks(tallies, i) })
  }

  picks.sort_by(pick => (not pick.is_right, -pick.count))
  picks
}
