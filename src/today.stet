// A person's list for the day, and their answers to it. The claims here use the words in
// today_rules.stet and order_rules.stet.
part order_rules
part today_rules

import calls
import time { Date }
import server/backend { Now, Tx, User }
import server/private_rows { Private }
import ./access { DatedPosting, Learner, Posting, Quiz, Solution }
import ./answer { Answer, Stage, stage_after }
import ./day_list { Candidate }
import ./lesson { Lesson }
import ./schedule
import ./state { State }
import ./withdrawals

pub data ToDo { posting: Posting, stage: Stage, days_overdue: Int, is_brought_back: Bool }

pub data Done {
  posting: Posting,
  is_right: Bool,
  days_until_due: Int,
  is_for_me: Bool,
  is_brought_back: Bool,
}

// `held_over` counts the lessons that are due, but that the limit leaves for another day.
pub data DayList { date: Date, limit: Int, to_do: List<ToDo>, done: List<Done>, held_over: Int }

export query list(user: User, db: State, now: Now) -> DayList {
  spec caller = access.learner(db, user, now)

  // What's sent is `pick`'s list, in its order.
  claim succeeds
    and result.to_do.map(it => it.posting.id) == left_to_answer(db, caller).map(it => it.lesson_id)
  claim succeeds and has_due_lessons(db, caller, result.to_do.map(it => it.posting.id))
  claim succeeds and is_in_order(db, caller, result.to_do.map(it => it.posting.id))

  // Someone who has no area misses nothing: any lesson that's due is only left off a full list.
  claim if succeeds and db.areas_of(user.id).is_empty() {
    every id: Text {
      if db.lessons.row(id) is some(saved)
          and saved.withdrawal is none
          and access.is_due(db, caller, id) {
        result.to_do.map(it => it.posting.id).has(id)
          or result.to_do.size + db.answers.count_under((user.id, caller.today)) >= result.limit
      }
    }
  }

  // A lesson is marked exactly if it has been brought back since they last answered it.
  claim succeeds and every item in result.to_do {
    item.is_brought_back == access.timing(db, caller, item.posting.id).is_marked()
  }

  // Nothing on it has been answered today, so `answer` takes all that it offers.
  claim if succeeds and db.waits_follow_answers() {
    every item in result.to_do { is_open(db, caller, item.posting.id) }
  }

  me = access.learner(db, user, now)
  prove identical(me, caller)
  picked = left_to_answer(db, me)
  due_count = candidates(db, me).count(it => it.is_due(me.today))
  to_do = picked.map(it => ToDo {
    posting: access.posting(db, me, it.lesson_id),
    stage: stage_after(it.timing.progress),
    days_overdue: it.timing.days_overdue(me.today),
    is_brought_back: it.timing.is_marked(),
  })

  prove identical(to_do.map(it => it.posting.id), picked.map(it => it.lesson_id))
  prove every id in to_do.map(it => it.posting.id) { id.size <= Size.max_items() }
  DayList {
    date: me.today,
    limit: db.calendar.limit_on(me.today),
    to_do,
    // secrets.stet can follow a table that's read inside `map`, but not inside `filter_map`.
    done: access.postings(db, me).map(it => done_today(db, me, it)).filter_map(it => it),
    held_over: due_count - picked.size,
  }
}

pub fn done_today(db: State, me: Learner, posting: Posting) -> Done? {
  given = try access.answer_today(db, me, posting.id)
  timing = access.timing(db, me, posting.id)
  is_for_me = posting.is_for(access.own_areas(db, me))
  Done {
    posting,
    is_right: given.is_right(),
    days_until_due: try timing.days_away(),
    is_for_me,
    is_brought_back: timing.is_marked() and is_for_me and posting.is_on_board(),
  }
}

pub fn candidates(db: State, me: Learner) -> List<Candidate> {
  // These are all the lessons on the board that are for this person, oldest first, each with what
  // the saved rows say of it.
  claim every it in result { is_candidate(db, me, it) }
  claim day_list.is_oldest_first(result)
  claim every id: Text {
    if db.lessons.row(id) is some(saved) and is_theirs(db, me, saved) {
      any it in result { it.lesson_id == id }
    }
  }

  my_areas = access.own_areas(db, me)
  mine = access.postings(db, me).filter(it => it.is_on_board() and it.is_for(my_areas))
  mine.map(posting => candidate_for(db, me, posting))
}

fn candidate_for(db: State, me: Learner, posting: Posting) -> Candidate {
  timing = access.timing(db, me, posting.id)
  Candidate {
    lesson_id: posting.id,
    is_critical: posting.bulletin.is_critical,
    is_posted_today: posting.posted_at >= me.day_began,
    was_new: access.was_new(db, me, posting.id),
    timing,
    mark_day: if timing.is_marked() { db.last_brought_back_on(posting.id) } else { none },
  }
}

pub fn left_to_answer(db: State, me: Learner) -> List<Candidate> {
  spec done = db.answers.count_under((me.id(), me.today))
  spec limit = db.calendar.limit_on(me.today)
  claim result == day_list.pick(candidates(db, me), done, limit, me.today)
  claim has_due_lessons(db, me, result.map(it => it.lesson_id))
  claim is_in_order(db, me, result.map(it => it.lesson_id))

  answered = access.count_answered_today(db, me)
  board = candidates(db, me)
  picked = day_list.pick(board, answered, db.calendar.limit_on(me.today), me.today)
  proof picks_due_lessons(db, me, board, picked)
  proof picks_in_order(db, me, board, picked)
  picked
}

pub data Outcome { solution: Solution, is_right: Bool, days_until_due: Int, due_on: Date }
pub type Step = asking(Stage, Quiz) | answered(Outcome) | closed(reason: Text)

// One lesson, with how many of the day's are `done` and `left`, and which to open next.
pub data Card {
  posting: DatedPosting,
  is_for_me: Bool,
  has_opened: Bool,
  step: Step,
  done: Int,
  left: Int,
  next_id: Text?,
}

export query card(user: User, db: State, now: Now, id: Text) -> Card {
  spec caller = access.learner(db, user, now)
  claim succeeds == db.lessons.has(id)
  claim if succeeds { is_true_step(db, caller, id, result.step) }
  claim if succeeds { result.has_opened == withdrawals.has_read(db, user.id, id) }

  me = access.learner(db, user, now)
  prove identical(me, caller)
  left = left_to_answer(db, me)
  posting = access.posting(db, me, id)
  Card {
    posting: posting.dated(db.calendar),
    is_for_me: posting.is_for(access.own_areas(db, me)),
    has_opened: access.has_opened(db, me, id),
    step: step_for(db, me, id),
    done: access.count_answered_today(db, me),
    left: left.size,
    next_id: left.first_where(it => it.lesson_id != id)?.lesson_id,
  }
}

fn step_for(db: State, me: Learner, id: Str) -> Step {
  claim succeeds == db.lessons.has(id)
  claim if succeeds { is_true_step(db, me, id, result) }

  // A withdrawn lesson's "right" answer may be the very thing that was wrong with it.
  if not access.posting(db, me, id).is_on_board() { return :closed(withdrawn) }

  if outcome_today(db, me, id) is some(outcome) { return :answered(outcome) }
  if refusal(db, me, id) is some(reason) { return :closed(reason) }
  :asking(stage_after(access.progress(db, me, id)), access.quiz(db, me, id))
}

fn outcome_today(db: State, me: Learner, id: Str) -> Outcome? {
  solution = try access.solution(db, me, id)
  timing = access.timing(db, me, id)
  Outcome {
    solution,
    is_right: solution.chosen == solution.right,
    days_until_due: try timing.days_away(),
    due_on: try timing.due_on(),
  }
}

const withdrawn = "This lesson has been withdrawn, so there's no need to answer it."

// Returns why this lesson can't be answered now, or none if it can.
fn refusal(db: State, me: Learner, id: Str) -> Str? {
  claim succeeds == db.lessons.has(id)
  claim if succeeds { (result is none) == is_open(db, me, id) }

  posting = access.posting(db, me, id)
  if not posting.is_on_board() {
    withdrawn
  } else if access.has_answered_today(db, me, id) {
    "You've already answered this today, and only your first answer counts."
  } else if not posting.is_for(access.own_areas(db, me)) {
    "This lesson isn't for your areas, so there's no need to answer it."
  } else if not access.is_due(db, me, id) {
    "This lesson isn't due yet. It will come back to your list."
  } else if access.count_answered_today(db, me) >= db.calendar.limit_on(me.today) {
    "You've finished today's list, so this lesson will wait for another day."
  } else if not left_to_answer(db, me).any(it => it.lesson_id == id) {
    "More urgent lessons fill today's list, so this one will wait for another day."
  } else {
    none
  }
}

// `choice` is the answer's own words, since its position would give away which one is right.
export mutation answer(edit db: State, edit tx: Tx, id: Text, choice: Text) {
  spec caller = access.learner_in(old db, old tx)
  spec previous = access.progress(old db, caller, id)
  spec last_wait = previous?.wait else 1

  // It takes any of a lesson's answers while that's on the caller's list, and nothing else.
  claim succeeds
    == (is_open(old db, caller, id) and (old db).lessons.row(id)?.question.offers(choice) == true)

  // From then on the lesson is off that day's list.
  claim if succeeds { not is_waiting(db, caller, id) }

  // It loses any mark, so its whole wait runs, until it's next brought back.
  claim if succeeds {
    not access.timing(db, caller, id).is_marked()
      and access.progress(db, caller, id)?.bring_backs == db.bring_backs_of(id).size
  }

  // The words that were chosen are saved, and are marked right exactly if they're the right answer.
  claim if succeeds {
    (old db).lessons.row(id) is some(saved)
      and access.answer_today(db, caller, id) is some(given)
      and saved.question.choices().get(given.choice) == choice
      and given.is_right() == (choice == saved.question.right)
  }

  // The right words lengthen the wait, and any others make the lesson due the next day.
  claim if succeeds {
    (old db).lessons.row(id) is some(saved)
      and access.progress(db, caller, id) is some(next)
      and next.answered_on == caller.today
      and if choice == saved.question.right { next.wait > last_wait } else { next.wait == 1 }
  }

  // A right answer doubles the wait, but adds at most 30 days, or 7 for a critical lesson.
  claim if succeeds and (old db).lessons.row(id) is some(saved) and choice == saved.question.right {
    most_added = if saved.bulletin.is_critical { 7 } else { 30 }
    access.progress(db, caller, id) is some(next)
      and next.wait == min(2 * last_wait, last_wait + most_added)
  }

  // It's only a review, which can count as forgetting, if the last answer was right.
  claim if succeeds {
    access.answer_today(db, caller, id)?.stage
      == if previous is none { :new } else if last_wait == 1 { :retry } else { :review }
  }

  // A worker's answer adds one to its own count, and no other count changes.
  claim if succeeds {
    worth = if access.is_worker(tx.role) { 1 } else { 0 }
    access.answer_today(db, caller, id) is some(given)
      and given.lesson_id == id
      and given.day == caller.today
      and db.tally(given.tally_key()) == (old db).tally(given.tally_key()) + worth
      and db.tallies.differs_only_at((old db).tallies, given.tally_key())
  }

  me = access.learner_in(db, tx)
  prove identical(me, caller)
  is_critical = access.posting(db, me, id).bulletin.is_critical
  if refusal(db, me, id) is some(reason) { fail calls.invalid(reason) }

  last = access.progress(db, me, id)
  given = Answer {
    lesson_id: id,
    day: me.today,
    choice: access.position_of_choice(db, tx, id, choice),
    stage: stage_after(last),
  }

  bring_backs = db.bring_backs_of(id).size
  next = schedule.after_answer(last, given.is_right(), is_critical, me.today, bring_backs)
  db.answers.insert((me.id(), me.today, id), Private(me.id(), given))
  db.progress.put((me.id(), id), Private(me.id(), next))
  if access.is_worker(tx.role) {
    db.tallies.put(given.tally_key(), db.tally(given.tally_key()) + 1)
  }

  prove access.answer_today(db, me, id) == given
  prove access.progress(db, me, id) == next
}
