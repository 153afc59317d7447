import ./schedule { march }

fn new(lesson_id: Str, is_critical: Bool = false) -> Candidate {
  Candidate { lesson_id, is_critical, progress: none }
}

fn due(lesson_id: Str, on: Int, wait: Int = 2, is_critical: Bool = false) -> Candidate {
  Candidate { lesson_id, is_critical, progress: Progress { answered_on: march(on - wait), wait } }
}

fn list_on_the_20th(candidates: [Candidate], answered: Size, limit: Size) -> List<Text> {
  pick(candidates, answered, limit, march(20)).map(it => copy it.lesson_id)
}

fn one_of_each() -> List<Candidate> {
  [
    new("new, posted first"),
    due("due today", on: 20),
    due("long overdue", on: 5),
    due("not due", on: 21),
    due("missed", on: 20, wait: 1),
    new("critical, new", is_critical: true),
    due("critical, not due", on: 21, is_critical: true),
    due("critical, due today", on: 20, wait: 1, is_critical: true),
    due("critical, a day overdue", on: 19, wait: 1, is_critical: true),
    due("critical, a week overdue", on: 13, is_critical: true),
    new("new, posted last"),
  ]
}

test "a list goes from overdue critical lessons down to new ordinary ones" {
  expect list_on_the_20th(one_of_each(), answered: 0, limit: 20) == [
    "critical, a week overdue",
    "critical, a day overdue",
    "critical, due today",
    "critical, new",
    "missed",
    "long overdue",
    "due today",
    "new, posted first",
    "new, posted last",
  ]
}

test "what has been answered takes up room on the list" {
  expect list_on_the_20th(one_of_each(), answered: 2, limit: 3) == ["critical, a week overdue"]
  expect list_on_the_20th(one_of_each(), answered: each(3, 4), limit: 3).is_empty()
}

test "an empty board gives an empty list" {
  expect list_on_the_20th([], answered: 0, limit: 5).is_empty()
}
