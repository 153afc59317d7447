// What each rule in `State.rules` tests. A function here compares the State before a change with
// the State after it, and returns whether the change is allowed.
part of state

// ## Lessons and settings

fn questions_stay(before: State, after: State) -> Bool {
  after.lessons.all_changes(before.lessons, (_, old_lesson, new_lesson) => {
    old_lesson is none or new_lesson?.question == old_lesson?.question
  })
}

fn State.is_on_board(self, lesson_id: Str) -> Bool {
  @lessons.get(lesson_id) is some(found) and found.withdrawal is none
}

fn State.is_withdrawn(self, lesson_id: Str) -> Bool {
  @lessons.get(lesson_id)?.withdrawal is not none
}

fn bring_backs_are_added(before: State, after: State, latest: BringBack) -> Bool {
  after.bring_backs.all_changes(before.bring_backs, (lesson_id, _, _) => {
    before.is_on_board(lesson_id)
      and after.bring_backs_of(lesson_id) == before.bring_backs_of(lesson_id) + [latest]
  })
}

fn concerns_are_genuine(before: State, after: State, user_id: Str, is_officer: Bool) -> Bool {
  after.concerns.all_changes(before.concerns, ((_, author_id), _, concern) => {
    if concern is none { is_officer } else { author_id == user_id }
  })
}

fn openings_are_genuine(before: State, after: State, user_id: Str) -> Bool {
  after.opened.all_changes(before.opened, ((reader_id, lesson_id), _, _) => {
    reader_id == user_id and before.is_on_board(lesson_id)
  })
}

fn limit_stays(before: State, after: State, now: Moment) -> Bool {
  after.calendar.limit_on(after.calendar.today(now))
    == before.calendar.limit_on(before.calendar.today(now))
}

// ## Work areas

fn chosen_areas_exist(before: State, after: State) -> Bool {
  after.placements.all_changes(before.placements, (_, _, placement) => {
    placement is not some(ids) or ids.all(id => after.areas.has(id))
  })
    and after.lessons.all_changes(before.lessons, (_, _, changed) => {
      changed is not some(saved)
        or saved.withdrawal is not none
        or saved.bulletin.audience.area_ids().all(id => after.areas.has(id))
    })
}

fn removed_areas_are_unused(before: State, after: State) -> Bool {
  after.areas.all_changes(before.areas, (id, _, name) => {
    name is not none or (after.count_people_in(id) == 0 and after.count_lessons_naming(id) == 0)
  })
}

// ## Answers

fn answers_are_own(before: State, after: State, user_id: Str, today: Date) -> Bool {
  after.answers.all_changes(before.answers, ((key_user_id, day, _), _, stored) => {
    key_user_id == user_id and stored?.owner == user_id and day == today
  })
}

fn answers_are_to_live_lessons(before: State, after: State) -> Bool {
  after.answers.all_changes(
    before.answers,
    ((_, _, lesson_id), _, _) => before.is_on_board(lesson_id),
  )
}

fn answers_are_to_own_lessons(before: State, after: State) -> Bool {
  after.answers.all_changes(before.answers, ((user_id, _, lesson_id), _, _) => {
    before.lessons.get(lesson_id) is some(saved)
      and saved.bulletin.audience.includes(before.areas_of(user_id))
  })
}

fn answers_are_within_limit(before: State, after: State) -> Bool {
  after.answers.all_changes(before.answers, ((user_id, day, _), _, _) => {
    after.answers.count_under((user_id, day)) <= before.calendar.limit_on(day)
  })
}

// ## The schedule
// `reader` is for whoever made the change.

fn answers_were_due(before: State, after: State, reader: Reader, today: Date) -> Bool {
  after.answers.all_changes(before.answers, ((_, _, lesson_id), _, _) => {
    before.timing_of(reader, lesson_id).is_due(today)
  })
}

fn answers_set_waits(before: State, after: State, reader: Reader, today: Date) -> Bool {
  after.answers.all_changes(before.answers, ((_, _, lesson_id), _, stored) => {
    given = stored?.read(reader) else return false
    next = after.progress_of(reader, lesson_id) else return false
    last_wait = before.progress_of(reader, lesson_id)?.wait else 1
    is_fair_wait = if given.is_right() { next.wait > last_wait } else { next.wait == 1 }
    next.answered_on == today
      and next.bring_backs == before.bring_backs_of(lesson_id).size
      and is_fair_wait
  })
}

fn only_answers_change_waits(before: State, after: State, today: Date) -> Bool {
  after.progress.all_changes(before.progress, ((user_id, lesson_id), _, _) => {
    answer_key = (user_id, today, lesson_id)
    after.answers.has(answer_key) and not before.answers.has(answer_key)
  })
}

// Each wait runs from the latest answer, so a lesson isn't due on a day when it was answered.
pub spec fn State.waits_follow_answers(self) -> Bool {
  every key: (Text, Date, Text) {
    (user_id, day, lesson_id) = key
    if @answers.row(key) is not none {
      @progress_of(private_rows.read_as(user_id), lesson_id) is some(last)
        and last.answered_on.day_number() >= day.day_number()
    }
  }
}

pub proof fn a_new_server_has_no_early_waits() { claim State {}.waits_follow_answers() }

// No answer counts for a bring-back that's still to come.
pub spec fn State.bring_backs_reach_everyone(self) -> Bool {
  every key: (Text, Text) {
    (user_id, lesson_id) = key
    if @progress_of(private_rows.read_as(user_id), lesson_id) is some(last) {
      last.bring_backs <= @bring_backs_of(lesson_id).size
    }
  }
}

pub proof fn a_new_server_can_reach_everyone() { claim State {}.bring_backs_reach_everyone() }

// Nothing but a person's own answer makes their due date later, or takes the mark away.
spec fn lessons_stay_due(before: State, after: State, today: Date) -> Bool {
  every key: (Text, Text) {
    (user_id, lesson_id) = key
    reader = private_rows.read_as(user_id)
    is_answered = before.answers.row((user_id, today, lesson_id)) is none
      and after.answers.row((user_id, today, lesson_id)) is not none

    (was, now) = (before.timing_of(reader, lesson_id), after.timing_of(reader, lesson_id))
    is_answered
      or (every day: Int {
        if was.is_due_by(day) { now.is_due_by(day) }
      } and if was.is_marked() { now.first_brought_back_on == was.first_brought_back_on })
  }
}

// ## The officers' totals

fn answers_are_tallied(before: State, after: State, reader: Reader, worth: Int) -> Bool {
  after.answers.all_changes(before.answers, ((_, day, lesson_id), _, stored) => {
    given = stored?.read(reader) else return false
    given.day == day
      and given.lesson_id == lesson_id
      and after.tally(given.tally_key()) == before.tally(given.tally_key()) + worth
  })
}

fn tallies_have_answers(before: State, after: State, reader: Reader) -> Bool {
  after.tallies.all_changes(before.tallies, (tally_key, _, _) => {
    (lesson_id, day, _, _) = tally_key
    stored = after.answers.get((reader.owner, day, lesson_id)) else return false
    stored.read(reader)?.tally_key() == tally_key
      and not before.answers.has((reader.owner, day, lesson_id))
  })
}
