import ./helpers { march }

fn tally(stage: Stage, choice: Int, count: Int, on: Int = 1) -> Tally {
  Tally { day: march(on), stage, choice, count }
}

test "a lesson is being forgotten once three reviews, and a quarter of them, are missed" {
  expect is_being_forgotten([tally(:review, 0, 9), tally(:review, 1, 2), tally(:review, 2, 1)])
  expect not is_being_forgotten([tally(:review, 0, 10), tally(:review, 1, 3)])
  expect not is_being_forgotten([tally(:review, 1, 2)])
  expect not is_being_forgotten([])
}

test "missing a lesson that was never known isn't forgetting it" {
  expect not is_being_forgotten([tally(each(:new, :retry), 1, 50), tally(:review, 0, 1)])
}

test "a lesson looks faulty if one wrong answer beats the right one on first reading" {
  expect looks_faulty([
    tally(:new, 0, 2),
    tally(:new, 1, 2),
    tally(:new, 1, 1, on: 2),
    tally(:retry, 0, 9),
  ])
  expect not looks_faulty([tally(:new, 0, 3), tally(:new, 1, 3), tally(:new, 2, 3)])
  expect not looks_faulty([tally(:new, 1, 2), tally(:review, 1, 9)])
  expect not looks_faulty([])
}

test "a week runs from Monday to Sunday" {
  weeks = by_week(
    [tally(:new, 0, 2, on: 7), tally(:review, 2, 5, on: 8), tally(:new, 0, 1, on: 14)],
    march(17),
  )
  expect weeks.size == 8 and "{weeks[0].monday}" == "2027-01-25"
  expect weeks[0].monday == first_day_shown(march(17))
  expect weeks[5] == Week { monday: march(1), score: Score { right: 2 } }
  expect weeks[6] == Week { monday: march(8), score: Score { right: 1, missed: 5 } }
  expect weeks[7] == Week { monday: march(15), score: Score {} }
}
