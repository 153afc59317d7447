import ./helpers { march }
import ./schedule { Progress }

fn new(lesson_id: Str, is_critical: Bool = false, is_posted_today: Bool = false) -> Candidate {
  Candidate {
    lesson_id,
    is_critical,
    is_posted_today,
    was_new: true,
    timing: Timing { progress: none },
    mark_day: none,
  }
}

fn due(lesson_id: Str, on: Int, wait: Int = 2, is_critical: Bool = false) -> Candidate {
  progress = Progress { answered_on: march(on - wait), wait }
  Candidate {
    lesson_id,
    is_critical,
    is_posted_today: false,
    was_new: false,
    timing: Timing { progress },
    mark_day: none,
  }
}

fn brought_back(candidate: Candidate, on: Int) -> Candidate {
  timing = Timing { ..candidate.timing, first_brought_back_on: march(on) }
  Candidate { ..candidate, timing, mark_day: march(on) }
}

fn list_on_the_20th(candidates: [Candidate], answered: Size, limit: Size) -> List<Text> {
  pick(candidates, answered, limit, march(20)).map(it => copy it.lesson_id)
}

fn one_of_each() -> List<Candidate> {
  [
    new("new, posted first"),
    due("due today", on: 20),
    due("long overdue", on: 5),
    due("not due", on: 21),
    due("missed", on: 20, wait: 1),
    due("critical, right, due today", on: 20, is_critical: true),
    due("critical, right, a day overdue", on: 19, is_critical: true),
    new("critical, new, posted earlier", is_critical: true),
    due("critical, not due", on: 21, is_critical: true),
    due("critical, missed, a day overdue", on: 19, wait: 1, is_critical: true),
    due("critical, missed, two days overdue", on: 18, wait: 1, is_critical: true),
    due("critical, right, a week overdue", on: 13, is_critical: true),
    due("critical, missed, due today", on: 20, wait: 1, is_critical: true),
    new("critical, new, posted today", is_critical: true, is_posted_today: true),
    new("new, posted last", is_posted_today: true),
  ]
}

test "a list goes from overdue critical lessons down to new ordinary ones" {
  expect list_on_the_20th(one_of_each(), answered: 0, limit: 20) == [
    "critical, missed, two days overdue",
    "critical, missed, a day overdue",
    "critical, new, posted earlier",
    "critical, right, a week overdue",
    "critical, right, a day overdue",
    "critical, missed, due today",
    "critical, new, posted today",
    "critical, right, due today",
    "missed",
    "new, posted first",
    "long overdue",
    "due today",
    "new, posted last",
  ]
}

test "the mark puts a lesson ahead of the others in its group, from the latest day back" {
  candidates = [
    due("missed", on: 15, wait: 1),
    brought_back(new("new, marked"), on: 10),
    brought_back(due("marked today", on: 25, wait: 8), on: 20),
    brought_back(due("marked yesterday", on: 25, wait: 8), on: 19),
    brought_back(due("overdue, marked today", on: 18), on: 20),
    brought_back(due("missed, marked", on: 20, wait: 1), on: 20),
    due("critical, due today", on: 20, is_critical: true),
    brought_back(due("critical, marked today", on: 25, wait: 8, is_critical: true), on: 20),
    brought_back(due("critical, marked yesterday", on: 25, wait: 8, is_critical: true), on: 19),
    due("critical, two days overdue", on: 18, is_critical: true),
  ]

  expect list_on_the_20th(candidates, answered: 0, limit: 20) == [
    "critical, marked yesterday",
    "critical, two days overdue",
    "critical, marked today",
    "critical, due today",
    "missed, marked",
    "overdue, marked today",
    "marked today",
    "marked yesterday",
    "new, marked",
    "missed",
  ]
}

test "what has been answered takes up room on the list" {
  expect list_on_the_20th(one_of_each(), answered: 2, limit: 3)
    == ["critical, missed, two days overdue"]
  expect list_on_the_20th(one_of_each(), answered: each(3, 4), limit: 3).is_empty()
}

test "an empty board gives an empty list" {
  expect list_on_the_20th([], answered: 0, limit: 5).is_empty()
}
