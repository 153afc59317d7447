// Which lessons are on a worker's list for a day, and in what order.
import time { Date }
import ./answer { Stage, stage_after }
import ./schedule { Timing }

// A lesson on the board, and where one worker stands with it.
pub data Candidate {
  lesson_id: Text,
  is_critical: Bool,
  is_posted_today: Bool,
  was_new: Bool,  // They had never answered it when the day began.
  timing: Timing,
  mark_day: Date?,  // If it's marked, this is the last day on which it was brought back.
}

pub fn Candidate.is_due(self, today: Date) -> Bool { @timing.is_due(today) }

pub fn Candidate.is_brought_back(self) -> Bool { @timing.is_marked() }

// The id of the one new lesson that goes ahead of routine checks. It's still this one once it has
// been answered, so that no other follows it that day.
pub fn days_new_lesson(candidates: [Candidate]) -> Text? {
  candidates.first_where(it => it.was_new and not it.is_critical)?.lesson_id
}

// A lesson's group, and its usual place in that. The lowest goes first.
table urgency(
  is_critical: Bool,
  is_overdue: Bool,
  is_brought_back: Bool,
  stage: Stage,
  is_days_new: Bool,
) -> (Int, Int) {
  true  | true  | _     | :retry  | _     => (0, 0)
  true  | true  | _     | :new    | _     => (1, 0)
  true  | true  | _     | :review | _     => (2, 0)
  true  | false | _     | :retry  | _     => (3, 0)
  true  | false | _     | :new    | _     => (4, 0)
  true  | false | _     | :review | _     => (5, 0)
  false | _     | true  | :retry  | _     => (6, 0)
  false | _     | true  | :review | _     => (6, 1)
  false | _     | true  | :new    | _     => (6, 2)
  false | _     | false | :retry  | _     => (6, 0)
  false | _     | false | :new    | true  => (6, 1)
  false | _     | false | :review | _     => (6, 2)
  false | _     | false | :new    | false => (6, 3)
}

// In each group the marked lessons go first, from the latest day back. Of two that have the same
// place, the one that has been due longer goes first, or if they're new, the one posted first.
pub fn Candidate.sort_key(self, days_new_id: Text?, today: Date) -> (Int, Bool, Int, Int, Int) {
  claim (result.0 <= 1) == (is_overdue_critical(self, today) and not was_right(self))
  claim (result.0 <= 2) == is_overdue_critical(self, today)
  claim (result.0 <= 5) == @is_critical
  claim ((result.0, result.1) <= (6, false)) == (@is_critical or @is_brought_back())

  days_overdue = @timing.days_overdue(today)
  is_overdue = if @timing.progress is none { not @is_posted_today } else { days_overdue > 0 }
  (is_marked, is_days_new) = (@is_brought_back(), days_new_id == @lesson_id)
  (group, place) =
    urgency(@is_critical, is_overdue, is_marked, stage_after(@timing.progress), is_days_new)
  (group, not is_marked, -(@mark_day?.day_number() else 0), place, -days_overdue)
}

pub spec fn is_overdue_critical(candidate: Candidate, today: Date) -> Bool {
  candidate.is_critical
    and if candidate.timing.progress is not none {
      candidate.timing.is_due_by(today.day_number() - 1)
    } else {
      not candidate.is_posted_today
    }
}

pub spec fn key_of(
  candidate: Candidate,
  board: [Candidate],
  today: Date,
) -> (Int, Bool, Int, Int, Int) {
  candidate.sort_key(days_new_lesson(board), today)
}

pub spec fn was_right(candidate: Candidate) -> Bool {
  candidate.timing.progress is some(last) and last.wait > 1
}

pub spec fn has_no_repeats(candidates: [Candidate]) -> Bool {
  every j in 0..candidates.size {
    every i in 0..j { candidates[i].lesson_id != candidates[j].lesson_id }
  }
}

// Returns what's left to answer today, for a worker who has `answered` some lessons already. Ties
// stay in the order of `candidates`, which has the oldest first.
pub fn pick(candidates: [Candidate], answered: Size, limit: Size, today: Date) -> List<Candidate> {
  // The list is as long as the limit allows, and no longer. All that's on it is due.
  claim result.size == min(max(0, limit - answered), candidates.count(it => it.is_due(today)))
  claim every picked in result { candidates.has(picked) and picked.is_due(today) }
  claim if has_no_repeats(candidates) { has_no_repeats(result) }

  // A lesson that's due is only left off a full list.
  claim every left in candidates {
    if left.is_due(today) and not result.has(left) { answered + result.size >= limit }
  }

  // Overdue critical lessons are at the top.
  claim every i in 1..result.size {
    if is_overdue_critical(result[i], today) { is_overdue_critical(result[i - 1], today) }
  }

  // An overdue critical lesson is only left off for others like it.
  claim every left in candidates {
    if is_overdue_critical(left, today) and not result.has(left) {
      every picked in result { is_overdue_critical(picked, today) }
    }
  }

  // One that was missed or never answered isn't left off for a lesson that was right last time.
  claim every left in candidates {
    if is_overdue_critical(left, today) and not was_right(left) and not result.has(left) {
      every picked in result { not was_right(picked) }
    }
  }

  // No critical lesson that's due, even a new one, is left off for an ordinary one.
  claim every left in candidates {
    if left.is_critical and left.is_due(today) and not result.has(left) {
      every picked in result { picked.is_critical }
    }
  }

  // A marked lesson is never behind an ordinary one that has no mark, or left off for one.
  claim every i in 1..result.size {
    if result[i].is_brought_back() { result[i - 1].is_critical or result[i - 1].is_brought_back() }
  }

  claim every left in candidates {
    if left.is_brought_back() and left.is_due(today) and not result.has(left) {
      every picked in result { picked.is_critical or picked.is_brought_back() }
    }
  }

  // The list is in order of `sort_key`, and nothing that's left off comes earlier by it.
  claim every j in 0..result.size {
    every i in 0..j {
      key_of(result[i], candidates, today) <= key_of(result[j], candidates, today)
    }
  }

  claim every left in candidates {
    if left.is_due(today) and not result.has(left) {
      every picked in result {
        key_of(picked, candidates, today) <= key_of(left, candidates, today)
      }
    }
  }

  days_new_id = days_new_lesson(candidates)
  var due = candidates.filter(it => it.is_due(today))
  due.sort_by(it => it.sort_key(days_new_id, today))
  prove every j in 0..due.size {
    every i in 0..j {
      due[i].sort_key(days_new_id, today).0 <= due[j].sort_key(days_new_id, today).0
    }
  }

  prove every j in 0..due.size {
    every i in 0..j {
      due[i].sort_key(days_new_id, today) <= due[j].sort_key(days_new_id, today)
    }
  }

  due.truncate(max(0, limit - answered))
  due
}
