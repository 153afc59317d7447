// Which lessons are on a worker's list for a day, and in what order. This follows "The order of a
// list" in NOTES.md, and order_rules.stet has what's proved of it.
import time { Date }
import ./answer { Stage, stage_after }
import ./schedule { Timing }

// A lesson on the board, and where one worker stands with it.
pub data Candidate {
  lesson_id: Text,
  is_critical: Bool,
  is_posted_today: Bool,
  was_new: Bool,  // They had never answered it when the day began.
  timing: Timing,
  mark_day: Date?,  // If it's marked, this is the last day on which it was brought back.
}

pub fn Candidate.is_due(self, today: Date) -> Bool { @timing.is_due(today) }

// The id of the one new lesson that goes ahead of routine checks. It's still this one once it has
// been answered, so that no other follows it that day.
pub fn days_new_lesson(candidates: [Candidate]) -> Text? {
  candidates.first_where(it => it.was_new and not it.is_critical)?.lesson_id
}

// A list's groups, from the top down.
type Group =
  | overdue_critical_missed
  | overdue_critical_new
  | overdue_critical_right
  | critical_missed
  | critical_new
  | critical_right
  | marked_ordinary
  | missed
  | days_new_lesson
  | routine_check
  | other_new

table group_for(
  is_critical: Bool,
  is_overdue: Bool,
  is_marked: Bool,
  stage: Stage,
  is_days_new: Bool,
) -> Group {
  true  | true  | _     | :retry  | _     => :overdue_critical_missed
  true  | true  | _     | :new    | _     => :overdue_critical_new
  true  | true  | _     | :review | _     => :overdue_critical_right
  true  | false | _     | :retry  | _     => :critical_missed
  true  | false | _     | :new    | _     => :critical_new
  true  | false | _     | :review | _     => :critical_right
  false | _     | true  | _       | _     => :marked_ordinary
  false | _     | false | :retry  | _     => :missed
  false | _     | false | :new    | true  => :days_new_lesson
  false | _     | false | :review | _     => :routine_check
  false | _     | false | :new    | false => :other_new
}

// Where a lesson goes on a list. The first field in which two differ decides, and the lower goes
// first. False is lower than true.
pub data Place {
  group: Int,
  is_unmarked: Bool,
  days_since_mark: Int,
  was_not_missed: Bool,
  is_new: Bool,
  days_until_due: Int,
}

pub Place is Ordered

pub fn Candidate.place(self, days_new_id: Text?, today: Date) -> Place {
  (stage, days_overdue) = (stage_after(@timing.progress), @timing.days_overdue(today))
  is_overdue = if stage is :new { not @is_posted_today } else { days_overdue > 0 }
  is_marked = @timing.is_marked()
  Place {
    group: Int(group_for(@is_critical, is_overdue, is_marked, stage, days_new_id == @lesson_id)),
    is_unmarked: not is_marked,
    days_since_mark: time.days_between(@mark_day else today, today),
    was_not_missed: stage is not :retry,
    is_new: stage is :new,
    days_until_due: -days_overdue,
  }
}

// Returns what's left to answer today, for a worker who has `answered` some lessons already.
// `candidates` has the oldest first, and those that have the same place stay in that order.
pub fn pick(candidates: [Candidate], answered: Size, limit: Size, today: Date) -> List<Candidate> {
  // The list is as long as the limit allows, and no longer. All that's on it is due.
  claim result.size == min(max(0, limit - answered), candidates.count(it => it.is_due(today)))
  claim every picked in result { candidates.has(picked) and picked.is_due(today) }
  claim if has_no_repeats(candidates) { has_no_repeats(result) }

  // A lesson that's due is only left off a full list.
  claim every left in candidates {
    if left.is_due(today) and not result.has(left) { answered + result.size >= limit }
  }

  // It's sorted, and whatever is left off comes after all of it.
  claim if is_oldest_first(candidates) {
    every j in 0..result.size {
      every i in 0..j {
        sorts_before(result[i], result[j], days_new_lesson(candidates), today)
      }
    }
  }

  claim if is_oldest_first(candidates) {
    every left in candidates {
      if left.is_due(today) and not result.has(left) {
        every picked in result {
          sorts_before(picked, left, days_new_lesson(candidates), today)
        }
      }
    }
  }

  days_new_id = days_new_lesson(candidates)
  var due = candidates.filter(it => it.is_due(today))
  due.sort_by(it => it.place(days_new_id, today))
  prove if is_oldest_first(candidates) {
    every j in 0..due.size {
      every i in 0..j { sorts_before(due[i], due[j], days_new_id, today) }
    }
  }

  due.truncate(max(0, limit - answered))
  due
}

// A lesson's id sorts after those of the ones that were posted before it.
pub spec fn is_oldest_first(candidates: [Candidate]) -> Bool {
  every j in 0..candidates.size {
    every i in 0..j { candidates[i].lesson_id < candidates[j].lesson_id }
  }
}

spec fn has_no_repeats(candidates: [Candidate]) -> Bool {
  every j in 0..candidates.size {
    every i in 0..j { candidates[i].lesson_id != candidates[j].lesson_id }
  }
}

pub spec fn sorts_before(a: Candidate, b: Candidate, days_new_id: Text?, today: Date) -> Bool {
  (place_a, place_b) = (a.place(days_new_id, today), b.place(days_new_id, today))
  place_a < place_b or (place_a == place_b and a.lesson_id < b.lesson_id)
}
