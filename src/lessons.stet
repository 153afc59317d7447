// What officers do to lessons.
import calls { Edit, Seen }
import server/backend { Staff, Tx }
import ./access { Posting }
import ./areas
import ./lesson { Bulletin, Lesson, Question, Reason, Withdrawal }
import ./schedule { BringBack }
import ./state { State }
import ./wording

pub data NewLesson { bulletin: Bulletin, question: Question }

// Returns the new lesson's id.
export mutation post(_: Staff, edit db: State, edit tx: Tx, new: NewLesson) -> Text {
  // The claims on lists and marking start from the saved lesson, so it has to be what was written.
  claim if succeeds {
    db.lessons.row(result) is some(posted)
      and posted.bulletin == new.bulletin
      and posted.question == new.question
      and posted.withdrawal is none
  }

  NewLesson { bulletin, question } = new
  check_choices_differ(question)
  areas.check_exist(db, bulletin.audience.area_ids())
  id = tx.new_id()
  db.lessons.insert(id, Lesson { bulletin, question, author_id: tx.user_id, posted_at: tx.now })
  id
}

export query as_written(staff: Staff, db: State, id: Text) -> NewLesson {
  Lesson { bulletin, question, .. } = access.whole_lesson(db, staff, id)
  NewLesson { bulletin, question }
}

export mutation update(staff: Staff, edit db: State, id: Text, change: Edit<Bulletin>) -> Bulletin {
  claim if succeeds {
    (old db).lessons.row(id) is some(earlier)
      and change.over(earlier.bulletin) returns written
      and db.lessons.row(id) == Lesson { ..earlier, bulletin: written }
  }

  saved = access.lesson_to_change(db, staff, id)
  bulletin = change.over(saved.bulletin)
  areas.check_exist(db, bulletin.audience.area_ids())
  db.lessons.put(id, Lesson { ..saved, bulletin })
  bulletin
}

export mutation withdraw(
  staff: Staff,
  edit db: State,
  edit tx: Tx,
  seen: Seen<Posting>,
  reason: Reason,
) {
  claim if succeeds { db.lessons.row(seen.value.id)?.withdrawal?.reason == reason }

  id = seen.value.id
  saved = access.lesson_to_change(db, staff, id)
  seen.check_unchanged(Posting(id, saved))
  db.lessons.put(id, Lesson { ..saved, withdrawal: Withdrawal { reason, at: tx.now } })
}

// Makes a lesson due for everyone, however long their waits had to run.
export mutation bring_back(staff: Staff, edit db: State, edit tx: Tx, id: Text) {
  _ = access.lesson_to_change(db, staff, id)
  var all = db.bring_backs_of(id)
  all.push(BringBack { day: db.calendar.today(tx.now), at: tx.now })
  db.bring_backs.put(id, all)
}

// Two answers that read the same would mark someone wrong for picking the right words.
fn check_choices_differ(question: Question) {
  readings = question.choices().map(choice => wording.reading(choice))
  for i in 1..readings.size {
    if readings[..i].has(readings[i]) {
      fail calls.invalid("This is the same as another answer.", field: "question.wrong[{i - 1}]")
    }
  }
}
