// What officers do to lessons.
import calls { Edit, Seen }
import time { Date }
import server/backend { Staff, Tx }
import server/private_rows
import ../share/wording
import ./access
import ./areas
import ./lesson { Bulletin, Lesson, Question, Reason, Withdrawal }
import ./schedule { BringBack }
import ./state { State }

pub data NewLesson { bulletin: Bulletin, question: Question }

// Returns the new lesson's id.
export mutation post(_: Staff, edit db: State, edit tx: Tx, new: NewLesson) -> Text {
  // The claims on lists and marking start from the saved lesson, so it has to be what was written.
  claim if succeeds {
    db.lessons.row(result) is some(posted)
      and posted.bulletin == new.bulletin
      and posted.question == new.question
      and posted.withdrawal is none
  }

  NewLesson { bulletin, question } = new
  check_choices_differ(question)
  areas.check_exist(db, bulletin.audience.area_ids())
  id = tx.new_id()
  db.lessons.insert(id, Lesson { bulletin, question, author_id: tx.user_id, posted_at: tx.now })
  id
}

export query as_written(staff: Staff, db: State, id: Text) -> NewLesson {
  Lesson { bulletin, question, .. } = access.whole_lesson(db, staff, id)
  NewLesson { bulletin, question }
}

export mutation update(staff: Staff, edit db: State, id: Text, change: Edit<Bulletin>) -> Bulletin {
  claim if succeeds {
    (old db).lessons.row(id) is some(earlier)
      and change.over(earlier.bulletin) returns written
      and db.lessons.row(id) == Lesson { ..earlier, bulletin: written }
  }

  saved = access.lesson_to_change(db, staff, id)
  bulletin = change.over(saved.bulletin)
  areas.check_exist(db, bulletin.audience.area_ids())
  db.lessons.put(id, Lesson { ..saved, bulletin })
  bulletin
}

// `seen` is what the officer read before deciding.
export mutation withdraw(
  staff: Staff,
  edit db: State,
  edit tx: Tx,
  lesson_id: Text,
  seen: Seen<Bulletin>,
  reason: Reason,
) {
  claim if succeeds { db.lessons.row(lesson_id)?.withdrawal?.reason == reason }

  saved = access.lesson_to_change(db, staff, lesson_id)
  seen.check_unchanged(saved.bulletin)
  db.lessons.put(lesson_id, Lesson { ..saved, withdrawal: Withdrawal { reason, at: tx.now } })
}

// Makes a lesson due for everyone, however long their waits had to run.
export mutation bring_back(staff: Staff, edit db: State, edit tx: Tx, id: Text) {
  spec today = (old db).calendar.today((old tx).now)
  claim succeeds == ((old db).lessons.row(id) is some(saved) and saved.withdrawal is none)

  // No other lesson changes, and nor does anyone's history or wait, or the officers' counts.
  claim identical(db, State { ..old db, bring_backs: db.bring_backs })
  claim db.bring_backs.differs_only_at((old db).bring_backs, id)

  claim if succeeds and (old db).bring_backs_reach_everyone() {
    every user_id: Text { is_brought_back_for(old db, db, user_id, id, today) }
  }

  _ = access.lesson_to_change(db, staff, id)
  var all = db.bring_backs_of(id)
  all.push(BringBack { day: db.calendar.today(tx.now), at: tx.now })
  db.bring_backs.put(id, all)
}

// The lesson is marked, and is due from today, or from tomorrow after an answer today, unless it
// was due sooner. Someone who had the mark already keeps the date that it gave them.
spec fn is_brought_back_for(
  before: State,
  after: State,
  user_id: Text,
  id: Text,
  today: Date,
) -> Bool {
  reader = private_rows.read_as(user_id)
  (was, now) = (before.timing_of(reader, id), after.timing_of(reader, id))
  first_day = was.first_brought_back_on else today
  now.first_brought_back_on == first_day and every day: Int {
    is_cut_short = was.progress is some(last)
      and day >= first_day.day_number()
      and day > last.answered_on.day_number()

    now.is_due_by(day) == (was.is_due_by(day) or is_cut_short)
  }
}

// Two answers that read the same would mark someone wrong for picking the right words.
fn check_choices_differ(question: Question) {
  readings = question.choices().map(choice => wording.reading(choice))
  for i in 1..readings.size {
    if readings[..i].has(readings[i]) {
      fail calls.invalid("This is the same as another answer.", field: "question.wrong[{i - 1}]")
    }
  }
}
