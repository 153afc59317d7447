// What the crew's answers add up to. Nothing here says who gave one.
import time { Date }
import ../share/score { Score }
import ./answer { Stage }

// How many workers gave one answer to one lesson on one day. The right `choice` is 0.
pub data Tally { day: Date, stage: Stage, choice: Int, count: Int }

pub data Week { key monday: Date, score: Score }

// The figures cover this week and the seven before it, so that an old problem drops out of them.
const weeks_shown = 8

// Fewer misses than this may be chance.
const least_misses = 3

pub fn first_day_shown(today: Date) -> Date { weeks_before(today.monday(), weeks_shown - 1) }

fn weeks_before(day: Date, weeks: Int) -> Date {
  day.plus_days(-7 * weeks) else panic("the clock is long past the year 0")
}

pub fn score_of(tallies: [Tally]) -> Score {
  Score {
    right: picks(tallies, 0),
    missed: tallies.filter(it => it.choice != 0).sum(it => it.count),
  }
}

pub fn score_at(tallies: [Tally], stage: Stage) -> Score {
  score_of(tallies.filter(it => it.stage == stage))
}

pub fn picks(tallies: [Tally], choice: Int) -> Int {
  tallies.filter(it => it.choice == choice).sum(it => it.count)
}

// Gives the oldest week first, and includes those with no answers.
pub fn by_week(tallies: [Tally], today: Date) -> List<Week> {
  List.filled_by(weeks_shown, i => {
    monday = weeks_before(today.monday(), weeks_shown - 1 - i)
    Week { monday, score: score_of(tallies.filter(it => it.day.monday() == monday)) }
  })
}

// Whether a quarter or more of the answers were wrong, from workers who had it right last time.
pub fn is_being_forgotten(tallies: [Tally]) -> Bool {
  reviews = score_at(tallies, :review)
  reviews.missed >= least_misses and 4 * reviews.missed >= reviews.total()
}

// Whether one wrong answer beat the right one among workers who had only just read the lesson.
// That points to the lesson or its question, and not to the crew.
pub fn looks_faulty(tallies: [Tally]) -> Bool {
  firsts = tallies.filter(it => it.stage is :new)
  needed = max(least_misses, picks(firsts, 0) + 1)
  firsts.any(it => it.choice != 0 and picks(firsts, it.choice) >= needed)
}
