// All that's promised of a list's order, in the words of NOTES.md. This reads the saved lessons
// itself, so it can't share a slip with the code that gathers and sorts a list.
part of today

// `ids` are the lessons that this person has left to answer today. None of them is behind one that
// it should go ahead of, and no lesson is left off for one.
spec fn is_in_order(db: State, me: Learner, ids: [Text]) -> Bool {
  opaque

  every j in 0..ids.size {
    every i in 0..j { may_go_first(db, me, ids[i], ids[j]) }
  }
    and every id: Text {
      if is_waiting(db, me, id) and not ids.has(id) {
        every listed in ids { may_go_first(db, me, listed, id) }
      }
    }
}

spec fn may_go_first(db: State, me: Learner, id: Text, other: Text) -> Bool {
  opaque

  goes_ahead(db, me, id, other) and not must_not_wait_for(db, me, other, id)
}

// ## The rules that always hold
// These stay true whatever else is changed in the order.

spec fn must_not_wait_for(db: State, me: Learner, id: Text, other: Text) -> Bool {
  if is_overdue_critical(db, me, id) {
    not is_overdue_critical(db, me, other)
      or (was_right(db, me, other) and not was_right(db, me, id))
  } else {
    is_days_new_lesson(db, me, id) and is_unanswered(db, me, id) and is_routine_check(db, me, other)
  }
}

// ## The order of a list

spec fn group_number(db: State, me: Learner, id: Text) -> Int {
  if is_overdue_critical(db, me, id) {
    if was_missed(db, me, id) { 1 } else if is_unanswered(db, me, id) { 2 } else { 3 }
  } else if not is_ordinary(db, me, id) {
    if was_missed(db, me, id) { 4 } else if is_unanswered(db, me, id) { 5 } else { 6 }
  } else if is_marked(db, me, id) {
    7
  } else if was_missed(db, me, id) {
    8
  } else if is_days_new_lesson(db, me, id) and is_unanswered(db, me, id) {
    9
  } else if is_routine_check(db, me, id) {
    10
  } else {
    11
  }
}

// The first of these that tells two lessons apart decides.
spec fn goes_ahead(db: State, me: Learner, id: Text, other: Text) -> Bool {
  (group, other_group) = (group_number(db, me, id), group_number(db, me, other))
  if group != other_group { return group < other_group }
  if is_marked(db, me, id) != is_marked(db, me, other) { return is_marked(db, me, id) }
  if is_marked(db, me, id)
      and db.last_brought_back_on(id) is some(day)
      and db.last_brought_back_on(other) is some(other_day)
      and day.day_number() != other_day.day_number() {
    return day.day_number() > other_day.day_number()
  }

  if was_missed(db, me, id) != was_missed(db, me, other) { return was_missed(db, me, id) }
  if was_right(db, me, id) != was_right(db, me, other) { return was_right(db, me, id) }
  (due, other_due) = (due_day(db, me, id), due_day(db, me, other))
  if due != other_due { return due < other_due }
  id < other  // A lesson's id sorts after those of the ones that were posted before it.
}

// ## Their words

spec fn is_overdue_critical(db: State, me: Learner, id: Text) -> Bool {
  db.lessons.row(id) is some(saved)
    and is_theirs(db, me, saved)
    and saved.bulletin.is_critical
    and if access.progress(db, me, id) is not none {
      access.timing(db, me, id).is_due_by(me.today.day_number() - 1)
    } else {
      saved.posted_at < me.day_began
    }
}

spec fn is_ordinary(db: State, me: Learner, id: Text) -> Bool {
  db.lessons.row(id) is some(saved) and is_theirs(db, me, saved) and not saved.bulletin.is_critical
}

spec fn is_marked(db: State, me: Learner, id: Text) -> Bool {
  access.timing(db, me, id).is_marked()
}

spec fn is_unanswered(db: State, me: Learner, id: Text) -> Bool {
  access.progress(db, me, id) is none
}

// Only a wrong answer leaves a wait of one day, as `State.rules` has it.
spec fn was_missed(db: State, me: Learner, id: Text) -> Bool {
  access.progress(db, me, id)?.wait == 1
}

spec fn was_right(db: State, me: Learner, id: Text) -> Bool {
  access.progress(db, me, id) is some(last) and last.wait > 1
}

spec fn is_routine_check(db: State, me: Learner, id: Text) -> Bool {
  is_ordinary(db, me, id) and was_right(db, me, id) and not is_marked(db, me, id)
}

spec fn is_days_new_lesson(db: State, me: Learner, id: Text) -> Bool {
  is_new_and_ordinary(db, me, id) and every other: Text {
    if is_new_and_ordinary(db, me, other) { id <= other }
  }
}

// A lesson is new all day if they had never answered it when the day began.
spec fn is_new_and_ordinary(db: State, me: Learner, id: Text) -> Bool {
  is_ordinary(db, me, id)
    and (is_unanswered(db, me, id) or access.answer_today(db, me, id)?.stage == :new)
}

// The number of the day on which an answered lesson came due.
spec fn due_day(db: State, me: Learner, id: Text) -> Int {
  timing = access.timing(db, me, id)
  last = timing.progress else return 0
  answered = last.answered_on.day_number()
  brought_back = timing.first_brought_back_on else return answered + last.wait
  min(answered + last.wait, max(answered + 1, brought_back.day_number()))
}

// ## Lemmas
// These carry the order of `day_list.Place` over to the saved lessons.

proof fn finds_the_days_new_lesson(db: State, me: Learner, board: [Candidate]) {
  require identical(board, candidates(db, me))

  claim every it in board {
    is_days_new_lesson(db, me, it.lesson_id) == (day_list.days_new_lesson(board) == it.lesson_id)
  }
}

proof fn places_follow_the_rules(
  db: State,
  me: Learner,
  first: Candidate,
  later: Candidate,
  days_new_id: Text?,
) {
  require is_candidate(db, me, first) and is_candidate(db, me, later)
  require is_days_new_lesson(db, me, first.lesson_id) == (days_new_id == first.lesson_id)
  require is_days_new_lesson(db, me, later.lesson_id) == (days_new_id == later.lesson_id)
  require first.place(days_new_id, me.today) <= later.place(days_new_id, me.today)
  require if first.place(days_new_id, me.today) == later.place(days_new_id, me.today) {
    first.lesson_id < later.lesson_id
  }

  claim may_go_first(db, me, first.lesson_id, later.lesson_id)
}

proof fn picks_in_order(db: State, me: Learner, board: [Candidate], picked: [Candidate]) {
  spec done = db.answers.count_under((me.id(), me.today))
  spec limit = db.calendar.limit_on(me.today)

  require identical(board, candidates(db, me))
  require identical(picked, day_list.pick(board, done, limit, me.today))

  claim is_in_order(db, me, picked.map(it => it.lesson_id))

  ids = picked.map(it => it.lesson_id)
  days_new_id = day_list.days_new_lesson(board)
  finds_the_days_new_lesson(db, me, board)
  prove every j in 0..picked.size {
    every i in 0..j {
      may_go_first(db, me, picked[i].lesson_id, picked[j].lesson_id)
    }
  } by {
    places_follow_the_rules(db, me, picked[i], picked[j], days_new_id)
  }

  prove every left in board {
    every it in picked {
      if left.is_due(me.today) and not picked.has(left) {
        may_go_first(db, me, it.lesson_id, left.lesson_id)
      }
    }
  } by {
    if left.is_due(me.today) and not picked.has(left) {
      places_follow_the_rules(db, me, it, left, days_new_id)
    }
  }

  prove every it in board { is_waiting(db, me, it.lesson_id) == it.is_due(me.today) }
  prove every it in board {
    if picked.has(it) { ids.has(it.lesson_id) }
  }

  prove every id: Text {
    if is_waiting(db, me, id) and not ids.has(id) {
      any left in board {
        left.lesson_id == id and left.is_due(me.today) and not picked.has(left)
      }
    }
  }
}
