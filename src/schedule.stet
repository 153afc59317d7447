// When a lesson comes back to a worker.
import time { Date }

// A number of days. Only a wrong answer leaves a wait of one.
pub type Wait = Int where it >= 1

// One time that an officer brought a lesson back, on this `day` at the mine. A report goes by `at`,
// since a new setting can change what day it is until someone has answered.
pub data BringBack { day: Date, at: Moment }

// Where one worker stands with one lesson, since their latest answer. `bring_backs` is how many
// times it had been brought back by then, since dates can't say which came first within a day.
// Below, `brought_back_on` is the first day on which it has been brought back since that answer.
pub data Progress { answered_on: Date, wait: Wait, bring_backs: Size = 0 }

pub fn Progress.was_missed(self) -> Bool { @wait == 1 }

// The days from the answer to the due date. Bringing a lesson back cuts the wait short, but never
// to nothing, since only the first answer of a day counts.
pub fn Progress.days_away(self, brought_back_on: Date?) -> Int {
  claim 1 <= result <= @wait

  day = brought_back_on else return @wait
  min(@wait, max(1, time.days_between(@answered_on, day)))
}

// This is 0 on the day that the lesson is due, and negative before that.
pub fn Progress.days_overdue(self, brought_back_on: Date?, today: Date) -> Int {
  time.days_between(@answered_on, today) - @days_away(brought_back_on)
}

pub fn Progress.due_on(self, brought_back_on: Date?) -> Date {
  @answered_on.plus_days(@days_away(brought_back_on))
    else panic("a wait grows by a month at most, and only once a day")
}

// Whether the lesson was due by the day with this number, in the words of NOTES.md.
pub spec fn Progress.is_due_by(self, brought_back_on: Date?, day_number: Int) -> Bool {
  day_number >= @answered_on.day_number() + @wait
    or (brought_back_on is some(day)
      and day_number >= day.day_number()
      and day_number > @answered_on.day_number())
}

// A lesson that has never been answered is due at once.
pub fn is_due(progress: Progress?, brought_back_on: Date?, today: Date) -> Bool {
  claim result
    == (progress is not some(last) or last.is_due_by(brought_back_on, today.day_number()))

  last = progress else return true
  last.days_overdue(brought_back_on, today) >= 0
}

// A wait doubles until it's this long, and then grows by this much each time. If it kept doubling,
// ten right answers would put a lesson away for years.
fn most_growth(is_critical: Bool) -> Int {
  if is_critical { 7 } else { 30 }
}

pub fn after_answer(
  previous: Progress?,
  is_right: Bool,
  is_critical: Bool,
  today: Date,
  bring_backs: Size,
) -> Progress {
  spec last_wait = previous?.wait else 1
  claim result.answered_on == today and result.bring_backs == bring_backs
  claim if is_right { result.wait > last_wait } else { result.wait == 1 }

  // One right answer may be a guess, so it never puts a lesson away for much longer than before.
  claim result.wait <= 2 * last_wait and result.wait <= last_wait + 30
  claim if is_critical { result.wait <= last_wait + 7 }

  if not is_right { return Progress { answered_on: today, wait: 1, bring_backs } }
  wait = previous?.wait else 1
  Progress { answered_on: today, wait: wait + min(wait, most_growth(is_critical)), bring_backs }
}

// No lesson is due again on the day of its answer, even if it's brought back. A wrong answer makes
// it due on the next, and it then stays due, however long the worker is away.
pub proof fn a_miss_is_due_from_the_next_day(
  previous: Progress?,
  is_right: Bool,
  is_critical: Bool,
  today: Date,
  bring_backs: Size,
  brought_back_on: Date?,
  day: Date,
) {
  spec next = after_answer(previous, is_right, is_critical, today, bring_backs)
  claim if day.day_number() <= today.day_number() { not is_due(next, brought_back_on, day) }
  claim if not is_right and day.day_number() > today.day_number() {
    is_due(next, brought_back_on, day)
  }
}

// A lesson that was brought back waits for someone who is away, however long that is.
pub proof fn a_due_lesson_is_due_on_every_later_day(
  progress: Progress?,
  brought_back_on: Date?,
  day: Date,
  later: Date,
) {
  claim if is_due(progress, brought_back_on, day) and later.day_number() >= day.day_number() {
    is_due(progress, brought_back_on, later)
  }
}
