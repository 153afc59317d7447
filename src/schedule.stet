// When a lesson comes back to a worker.
import time { Date }

// A number of days. Only a wrong answer leaves a wait of one.
pub type Wait = Int where it >= 1

// One time that an officer brought a lesson back, on this `day` at the mine. A report goes by `at`,
// since a new setting can change what day it is until someone has answered.
pub data BringBack { day: Date, at: Moment }

// What one person's latest answer to a lesson earned them. `bring_backs` is how many times it had
// been brought back by then, since dates can't say which came first within a day.
pub data Progress { answered_on: Date, wait: Wait, bring_backs: Size = 0 }

pub fn Progress.was_missed(self) -> Bool { @wait == 1 }

// All that decides when a lesson is due for one person.
pub data Timing {
  progress: Progress?,  // This is none if they've never answered it.

  // The first day on which it has been brought back since their latest answer.
  first_brought_back_on: Date? = none,
}

// Whether it has the "Brought back" mark.
pub fn Timing.is_marked(self) -> Bool { @first_brought_back_on is not none }

// The days from their latest answer to the due date. Bringing a lesson back cuts the wait short,
// but never to nothing, since only the first answer of a day counts.
pub fn Timing.days_away(self) -> Int? {
  claim if @progress is some(last) {
    result is some(days) and 1 <= days <= last.wait
  } else {
    result is none
  }

  last = try @progress
  day = @first_brought_back_on else return last.wait
  min(last.wait, max(1, time.days_between(last.answered_on, day)))
}

pub fn Timing.due_on(self) -> Date? {
  (try @progress).answered_on.plus_days(try @days_away())
    else panic("a wait grows by a month at most, and only once a day")
}

// This is 0 on the day that the lesson is due, and negative before that. One that has never been
// answered is due at once, with no count of days.
pub fn Timing.days_overdue(self, today: Date) -> Int {
  (some(last), some(days_away)) = (@progress, @days_away()) else return 0
  time.days_between(last.answered_on, today) - days_away
}

pub fn Timing.is_due(self, today: Date) -> Bool {
  claim result == @is_due_by(today.day_number())

  @days_overdue(today) >= 0
}

// Whether the lesson was due by the day with this number, in the words of NOTES.md.
pub spec fn Timing.is_due_by(self, day_number: Int) -> Bool {
  last = @progress else return true
  day_number >= last.answered_on.day_number() + last.wait
    or (@first_brought_back_on is some(day)
      and day_number >= day.day_number()
      and day_number > last.answered_on.day_number())
}

// A wait doubles until it's this long, and then grows by this much each time. If it kept doubling,
// ten right answers would put a lesson away for years.
fn most_growth(is_critical: Bool) -> Int {
  if is_critical { 7 } else { 30 }
}

pub fn after_answer(
  previous: Progress?,
  is_right: Bool,
  is_critical: Bool,
  today: Date,
  bring_backs: Size,
) -> Progress {
  spec last_wait = previous?.wait else 1
  claim result.answered_on == today and result.bring_backs == bring_backs
  claim if is_right { result.wait > last_wait } else { result.wait == 1 }

  // One right answer may be a guess, so it never puts a lesson away for much longer than before.
  claim result.wait <= 2 * last_wait and result.wait <= last_wait + 30
  claim if is_critical { result.wait <= last_wait + 7 }

  if not is_right { return Progress { answered_on: today, wait: 1, bring_backs } }
  wait = previous?.wait else 1
  Progress { answered_on: today, wait: wait + min(wait, most_growth(is_critical)), bring_backs }
}

// No lesson is due again on the day of its answer, even if it's brought back. A wrong answer makes
// it due on the next, and it then stays due, however long the worker is away.
pub proof fn a_miss_is_due_from_the_next_day(
  previous: Progress?,
  is_right: Bool,
  is_critical: Bool,
  today: Date,
  bring_backs: Size,
  first_brought_back_on: Date?,
  day: Date,
) {
  spec progress = after_answer(previous, is_right, is_critical, today, bring_backs)
  spec next = Timing { progress, first_brought_back_on }
  claim if day.day_number() <= today.day_number() { not next.is_due(day) }
  claim if not is_right and day.day_number() > today.day_number() { next.is_due(day) }
}

// A lesson that was brought back waits for someone who is away, however long that is.
pub proof fn a_due_lesson_is_due_on_every_later_day(timing: Timing, day: Date, later: Date) {
  claim if timing.is_due(day) and later.day_number() >= day.day_number() { timing.is_due(later) }
}
