// The words that today.stet's claims use. `is_fair_list` reads the saved lessons itself, so it
// can't share a slip with the code that gathers and picks a list.
part of today

// `ids` are the lessons that this person has left to answer today, in order.
spec fn is_fair_list(db: State, me: Learner, ids: [Text]) -> Bool {
  room = db.calendar.limit_on(me.today) - db.answers.count_under((me.id(), me.today))

  // It never exceeds the limit, and has only lessons that are theirs and due, once each.
  ids.size <= max(0, room)
    and every id in ids { is_waiting(db, me, id) }
    and every j in 0..ids.size {
      every i in 0..j { ids[i] != ids[j] }
    }
    // Such a lesson is only left off a full list.
    and every id: Text {
      if is_waiting(db, me, id) and not ids.has(id) { ids.size >= room }
    }
    // Overdue critical lessons are at the top, and one is only left off for others like it.
    and every i in 1..ids.size {
      if is_overdue_critical(db, me, ids[i]) { is_overdue_critical(db, me, ids[i - 1]) }
    }
    and every id: Text {
      if is_overdue_critical(db, me, id) and not ids.has(id) {
        every listed in ids { is_overdue_critical(db, me, listed) }
      }
    }
    // One that was missed or never answered isn't left off for a lesson that was right last time.
    and every id: Text {
      if is_overdue_critical(db, me, id) and not was_right(db, me, id) and not ids.has(id) {
        every listed in ids { not was_right(db, me, listed) }
      }
    }
}

// No lesson is behind one that it should go ahead of, or is left off for one.
spec fn is_in_order(db: State, me: Learner, ids: [Text]) -> Bool {
  opaque

  every j in 0..ids.size {
    every i in 0..j { not goes_ahead(db, me, ids[j], ids[i]) }
  }
    and every id: Text {
      if is_waiting(db, me, id) and not ids.has(id) {
        every listed in ids { not goes_ahead(db, me, id, listed) }
      }
    }
}

spec fn goes_ahead(db: State, me: Learner, id: Text, other: Text) -> Bool {
  opaque

  leads_by_mark(db, me, id, other) or leads_by_turn(db, me, id, other)
}

// In its group, a marked lesson is ahead of unmarked ones, and of those from an earlier day.
spec fn leads_by_mark(db: State, me: Learner, id: Text, other: Text) -> Bool {
  is_marked(db, me, id)
    and share_a_group(db, me, id, other)
    and (not is_marked(db, me, other)
      or (db.last_brought_back_on(id) is some(day)
        and db.last_brought_back_on(other) is some(other_day)
        and day.day_number() > other_day.day_number()))
}

// The ordinary lessons are one group. The critical ones are overdue or not, and are missed, never
// answered or right.
spec fn share_a_group(db: State, me: Learner, id: Text, other: Text) -> Bool {
  if is_ordinary(db, me, id) { return is_ordinary(db, me, other) }
  not is_ordinary(db, me, other)
    and is_overdue_critical(db, me, id) == is_overdue_critical(db, me, other)
    and (access.progress(db, me, id) is none) == (access.progress(db, me, other) is none)
    and was_right(db, me, id) == was_right(db, me, other)
}

// The day's new lesson goes ahead of routine checks, and other unmarked new ones stay behind them.
spec fn leads_by_turn(db: State, me: Learner, id: Text, other: Text) -> Bool {
  (is_days_new_lesson(db, me, id)
      and access.progress(db, me, id) is none
      and is_routine(db, me, other))
    or (is_routine(db, me, id)
      and is_new_and_ordinary(db, me, other)
      and access.progress(db, me, other) is none
      and not is_marked(db, me, other)
      and not is_days_new_lesson(db, me, other))
}

// A lesson's id sorts after those of the ones that were posted before it.
spec fn is_days_new_lesson(db: State, me: Learner, id: Text) -> Bool {
  is_new_and_ordinary(db, me, id) and every other: Text {
    if is_new_and_ordinary(db, me, other) { id <= other }
  }
}

// A lesson is new all day if they had never answered it when the day began.
spec fn is_new_and_ordinary(db: State, me: Learner, id: Text) -> Bool {
  is_ordinary(db, me, id)
    and (access.progress(db, me, id) is none or access.answer_today(db, me, id)?.stage == :new)
}

spec fn is_routine(db: State, me: Learner, id: Text) -> Bool {
  is_ordinary(db, me, id) and was_right(db, me, id) and not is_marked(db, me, id)
}

spec fn is_ordinary(db: State, me: Learner, id: Text) -> Bool {
  db.lessons.row(id) is some(saved) and is_theirs(db, me, saved) and not saved.bulletin.is_critical
}

spec fn is_marked(db: State, me: Learner, id: Text) -> Bool {
  access.timing(db, me, id).is_marked()
}

// Whether this lesson is on the list that `list` sends, and hasn't been answered today.
spec fn is_open(db: State, me: Learner, id: Text) -> Bool {
  any listed in left_to_answer(db, me) { listed.lesson_id == id }
    and not db.answers.has((me.id(), me.today, id))
}

// A lesson is asked exactly while it's open, with its own answers. The right one is only shown once
// it has been answered today, with a verdict on the words that were chosen.
spec fn is_true_step(db: State, me: Learner, id: Text, step: Step) -> Bool {
  saved = db.lessons.row(id) else return false
  question = saved.question
  match step {
    :asking(_, quiz) => is_open(db, me, id)
      and quiz.prompt == question.prompt
      and is_permutation(quiz.choices, question.choices())
    :answered(outcome) => saved.withdrawal is none
      and access.answer_today(db, me, id) is some(given)
      and question.choices().get(given.choice) == outcome.solution.chosen
      and outcome.solution.right == question.right
      and outcome.is_right == (outcome.solution.chosen == question.right)
    :closed(_) => not is_open(db, me, id)
  }
}

// Whether this lesson is on the board, and is for this person.
spec fn is_theirs(db: State, me: Learner, saved: Lesson) -> Bool {
  saved.withdrawal is none and saved.bulletin.audience.includes(db.areas_of(me.id()))
}

spec fn is_waiting(db: State, me: Learner, id: Text) -> Bool {
  db.lessons.row(id) is some(saved) and is_theirs(db, me, saved) and access.is_due(db, me, id)
}

spec fn is_overdue_critical(db: State, me: Learner, id: Text) -> Bool {
  db.lessons.row(id) is some(saved)
    and is_theirs(db, me, saved)
    and saved.bulletin.is_critical
    and if access.progress(db, me, id) is not none {
      access.timing(db, me, id).is_due_by(me.today.day_number() - 1)
    } else {
      saved.posted_at < me.day_began
    }
}

// Only a wrong answer leaves a wait of one day, as `State.rules` has it.
spec fn was_right(db: State, me: Learner, id: Text) -> Bool {
  access.progress(db, me, id) is some(last) and last.wait > 1
}

spec fn is_candidate(db: State, me: Learner, candidate: Candidate) -> Bool {
  db.lessons.row(candidate.lesson_id) is some(saved)
    and is_theirs(db, me, saved)
    and candidate.is_critical == saved.bulletin.is_critical
    and candidate.is_posted_today == (saved.posted_at >= me.day_began)
    and candidate.was_new == access.was_new(db, me, candidate.lesson_id)
    and candidate.timing == access.timing(db, me, candidate.lesson_id)
    and if candidate.timing.is_marked() {
      candidate.mark_day == db.last_brought_back_on(candidate.lesson_id)
    } else {
      candidate.mark_day is none
    }
}

// Carries `pick`'s claims from the candidates over to the saved lessons.
proof fn picks_fairly(db: State, me: Learner, board: [Candidate], picked: [Candidate]) {
  spec done = db.answers.count_under((me.id(), me.today))
  spec limit = db.calendar.limit_on(me.today)

  require identical(board, candidates(db, me))
  require identical(picked, day_list.pick(board, done, limit, me.today))

  claim is_fair_list(db, me, picked.map(it => it.lesson_id))

  ids = picked.map(it => it.lesson_id)
  prove every it in board {
    is_waiting(db, me, it.lesson_id) == it.is_due(me.today)
      and is_overdue_critical(db, me, it.lesson_id) == day_list.is_overdue_critical(it, me.today)
  }

  prove every it in picked {
    is_waiting(db, me, it.lesson_id)
      and is_overdue_critical(db, me, it.lesson_id) == day_list.is_overdue_critical(it, me.today)
  }

  prove every it in board {
    if picked.has(it) { ids.has(it.lesson_id) }
  }

  prove every id in ids { is_waiting(db, me, id) }
  prove every id: Text {
    if is_waiting(db, me, id) and not ids.has(id) { ids.size >= limit - done }
  }

  prove every i in 1..ids.size {
    if is_overdue_critical(db, me, ids[i]) { is_overdue_critical(db, me, ids[i - 1]) }
  }

  prove every id: Text {
    if is_overdue_critical(db, me, id) and not ids.has(id) {
      every listed in ids { is_overdue_critical(db, me, listed) }
    }
  }
}

// These three carry the order of `sort_key` over to the saved lessons.
proof fn finds_the_days_new_lesson(db: State, me: Learner, board: [Candidate]) {
  require identical(board, candidates(db, me))

  claim every it in board {
    is_days_new_lesson(db, me, it.lesson_id) == (day_list.days_new_lesson(board) == it.lesson_id)
  }
}

proof fn keys_follow_the_rules(
  db: State,
  me: Learner,
  first: Candidate,
  later: Candidate,
  days_new_id: Text?,
) {
  require is_candidate(db, me, first) and is_candidate(db, me, later)
  require is_days_new_lesson(db, me, first.lesson_id) == (days_new_id == first.lesson_id)
  require is_days_new_lesson(db, me, later.lesson_id) == (days_new_id == later.lesson_id)
  require first.sort_key(days_new_id, me.today) <= later.sort_key(days_new_id, me.today)

  claim not goes_ahead(db, me, later.lesson_id, first.lesson_id)
}

proof fn picks_in_order(db: State, me: Learner, board: [Candidate], picked: [Candidate]) {
  spec done = db.answers.count_under((me.id(), me.today))
  spec limit = db.calendar.limit_on(me.today)

  require identical(board, candidates(db, me))
  require identical(picked, day_list.pick(board, done, limit, me.today))

  claim is_in_order(db, me, picked.map(it => it.lesson_id))

  ids = picked.map(it => it.lesson_id)
  days_new_id = day_list.days_new_lesson(board)
  finds_the_days_new_lesson(db, me, board)
  prove every j in 0..picked.size {
    every i in 0..j {
      not goes_ahead(db, me, picked[j].lesson_id, picked[i].lesson_id)
    }
  } by {
    keys_follow_the_rules(db, me, picked[i], picked[j], days_new_id)
  }

  prove every left in board {
    every it in picked {
      if left.is_due(me.today) and not picked.has(left) {
        not goes_ahead(db, me, left.lesson_id, it.lesson_id)
      }
    }
  } by {
    if left.is_due(me.today) and not picked.has(left) {
      keys_follow_the_rules(db, me, it, left, days_new_id)
    }
  }

  prove every it in board { is_waiting(db, me, it.lesson_id) == it.is_due(me.today) }
  prove every it in board {
    if picked.has(it) { ids.has(it.lesson_id) }
  }

  prove every id: Text {
    if is_waiting(db, me, id) and not ids.has(id) {
      any left in board {
        left.lesson_id == id and left.is_due(me.today) and not picked.has(left)
      }
    }
  }
}
