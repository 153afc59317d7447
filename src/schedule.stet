// When a lesson comes back to a worker.
import time { Date }

// A number of days. Only a wrong answer leaves a wait of one.
pub type Wait = Int where it >= 1

// Where one worker stands with one lesson, since their latest answer.
pub data Progress { answered_on: Date, wait: Wait }

pub fn Progress.was_missed(self) -> Bool { @wait == 1 }

// This is 0 on the day that the lesson is due, and negative before that.
pub fn Progress.days_overdue(self, today: Date) -> Int {
  time.days_between(@answered_on, today) - @wait
}

pub fn Progress.due_on(self) -> Date {
  @answered_on.plus_days(@wait) else panic("a wait grows by a month at most, and has to be served")
}

// A lesson that has never been answered is due at once.
pub fn is_due(progress: Progress?, today: Date) -> Bool {
  claim result
    == (progress is not some(last)
      or today.day_number() >= last.answered_on.day_number() + last.wait)

  last = progress else return true
  last.days_overdue(today) >= 0
}

// A wait doubles until it's this long, and then grows by this much each time. If it kept doubling,
// ten right answers would put a lesson away for years.
fn most_growth(is_critical: Bool) -> Int {
  if is_critical { 7 } else { 30 }
}

pub fn after_answer(
  previous: Progress?,
  is_right: Bool,
  is_critical: Bool,
  today: Date,
) -> Progress {
  spec last_wait = previous?.wait else 1
  claim result.answered_on == today
  claim if is_right { result.wait > last_wait } else { result.wait == 1 }

  // One right answer may be a guess, so it never puts a lesson away for much longer than before.
  claim result.wait <= 2 * last_wait and result.wait <= last_wait + 30
  claim if is_critical { result.wait <= last_wait + 7 }

  if not is_right { return Progress { answered_on: today, wait: 1 } }
  wait = previous?.wait else 1
  Progress { answered_on: today, wait: wait + min(wait, most_growth(is_critical)) }
}

// No answer brings a lesson back on the same day. A wrong one brings it back on the next, and it
// then stays due, however long the worker is away.
pub proof fn a_miss_is_due_from_the_next_day(
  previous: Progress?,
  is_right: Bool,
  is_critical: Bool,
  today: Date,
  day: Date,
) {
  spec next = after_answer(previous, is_right, is_critical, today)
  claim if day.day_number() <= today.day_number() { not is_due(next, day) }
  claim if not is_right and day.day_number() > today.day_number() { is_due(next, day) }
}
