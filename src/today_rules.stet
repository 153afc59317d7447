// The words that today.stet's claims use, apart from those on a list's order. They read the saved
// lessons themselves, so they can't share a slip with the code that gathers and picks a list.
part of today

// `ids` are the lessons that this person has left to answer today.
spec fn has_due_lessons(db: State, me: Learner, ids: [Text]) -> Bool {
  room = db.calendar.limit_on(me.today) - db.answers.count_under((me.id(), me.today))

  // It never exceeds the limit, and has only lessons that are theirs and due, once each.
  ids.size <= max(0, room)
    and every id in ids { is_waiting(db, me, id) }
    and every j in 0..ids.size {
      every i in 0..j { ids[i] != ids[j] }
    }
    // Such a lesson is only left off a full list.
    and every id: Text {
      if is_waiting(db, me, id) and not ids.has(id) { ids.size >= room }
    }
}

// Whether this lesson is on the list that `list` sends, and hasn't been answered today.
spec fn is_open(db: State, me: Learner, id: Text) -> Bool {
  any listed in left_to_answer(db, me) { listed.lesson_id == id }
    and not db.answers.has((me.id(), me.today, id))
}

// A lesson is asked exactly while it's open, with its own answers. The right one is only shown once
// it has been answered today, with a verdict on the words that were chosen.
spec fn is_true_step(db: State, me: Learner, id: Text, step: Step) -> Bool {
  saved = db.lessons.row(id) else return false
  question = saved.question
  match step {
    :asking(_, quiz) => is_open(db, me, id)
      and quiz.prompt == question.prompt
      and is_permutation(quiz.choices, question.choices())
    :answered(outcome) => saved.withdrawal is none
      and access.answer_today(db, me, id) is some(given)
      and question.choices().get(given.choice) == outcome.solution.chosen
      and outcome.solution.right == question.right
      and outcome.is_right == (outcome.solution.chosen == question.right)
    :closed(_) => not is_open(db, me, id)
  }
}

// Whether this lesson is on the board, and is for this person.
spec fn is_theirs(db: State, me: Learner, saved: Lesson) -> Bool {
  saved.withdrawal is none and saved.bulletin.audience.includes(db.areas_of(me.id()))
}

spec fn is_waiting(db: State, me: Learner, id: Text) -> Bool {
  db.lessons.row(id) is some(saved) and is_theirs(db, me, saved) and access.is_due(db, me, id)
}

spec fn is_candidate(db: State, me: Learner, candidate: Candidate) -> Bool {
  db.lessons.row(candidate.lesson_id) is some(saved)
    and is_theirs(db, me, saved)
    and candidate.is_critical == saved.bulletin.is_critical
    and candidate.is_posted_today == (saved.posted_at >= me.day_began)
    and candidate.was_new == access.was_new(db, me, candidate.lesson_id)
    and candidate.timing == access.timing(db, me, candidate.lesson_id)
    and candidate.timing.is_marked() == (candidate.mark_day is not none)
    and if candidate.mark_day is some(day) { db.last_brought_back_on(candidate.lesson_id) == day }
}

// Carries `pick`'s claims from the candidates over to the saved lessons.
proof fn picks_due_lessons(db: State, me: Learner, board: [Candidate], picked: [Candidate]) {
  spec done = db.answers.count_under((me.id(), me.today))
  spec limit = db.calendar.limit_on(me.today)

  require identical(board, candidates(db, me))
  require identical(picked, day_list.pick(board, done, limit, me.today))

  claim has_due_lessons(db, me, picked.map(it => it.lesson_id))

  ids = picked.map(it => it.lesson_id)
  prove every it in board { is_waiting(db, me, it.lesson_id) == it.is_due(me.today) }
  prove every it in picked { is_waiting(db, me, it.lesson_id) }
  prove every it in board {
    if picked.has(it) { ids.has(it.lesson_id) }
  }

  prove every id in ids { is_waiting(db, me, id) }
  prove every id: Text {
    if is_waiting(db, me, id) and not ids.has(id) { ids.size >= limit - done }
  }
}
