import ./helpers { march }

// Returns the wait after each answer, for a worker who always answers on the due date.
fn waits(answers: [Bool], is_critical: Bool) -> List<Int> {
  var progress: Progress? = none, found = List<Int>()
  for is_right in answers {
    today = Timing { progress }.due_on() else march(1)
    next = after_answer(progress, is_right, is_critical, today, bring_backs: 0)
    found.push(next.wait)
    progress = next
  }

  found
}

test "right answers double the wait, and then add a month, or a week for a critical lesson" {
  expect waits([true; 7], is_critical: false) == [2, 4, 8, 16, 32, 62, 92]
  expect waits([true; 7], is_critical: true) == [2, 4, 8, 15, 22, 29, 36]
}

test "a wrong answer starts the waits again" {
  expect waits([true, true, true, false, false, true], each(true, false)) == [2, 4, 8, 1, 1, 2]
}

test "the wait grows even if the lesson has just been made critical" {
  previous = Progress { answered_on: march(1), wait: 92 }
  expect after_answer(previous, is_right: true, is_critical: true, march(31), 0).wait == 99
}

test "a lesson is due from its due date on" {
  timing = Timing { progress: Progress { answered_on: march(30), wait: 4 } }
  due_on = timing.due_on() else panic("it has been answered")
  expect "{due_on}" == "2027-04-03"
  expect not timing.is_due(due_on.plus_days(each(-1, -4, -40)) else never)
  expect timing.is_due(due_on.plus_days(each(0, 1, 4_000)) else never)
  expect Timing { progress: none }.is_due(march(1))
}

test "bringing a lesson back makes it due that day, but no later, and not on the day of its answer" {
  progress = Progress { answered_on: march(7), wait: 8 }
  (brought_back, due) = each((7, 8), (8, 8), (10, 10), (15, 15), (20, 15))
  timing = Timing { progress, first_brought_back_on: march(brought_back) }
  expect timing.due_on() == march(due)
  expect timing.days_overdue(march(25)) == 25 - due
}
