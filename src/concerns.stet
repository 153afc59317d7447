// A worker's word to the officers that a lesson seems wrong. They're the ones who would notice that
// it doesn't match how the job is done.
import calls { Seen }
import time { Date }
import server/backend { Now, Staff, Tx, User }
import ./access
import ./account
import ./lesson { Concern, Reason }
import ./state { database, State }

// Anyone can take any `name`, so it's the `email` that says who sent it.
pub data OpenConcern {
  lesson_id: Text,
  title: Text,
  user_id: Text,
  name: Text,
  email: Text,
  text: Text,
  raised_on: Date,
}

export query mine(user: User, db: State, now: Now, lesson_id: Text) -> Text? {
  access.own_concern(db, access.learner(db, user, now), lesson_id)?.text
}

export mutation raise(edit db: State, edit tx: Tx, lesson_id: Text, text: Reason) {
  me = access.learner_in(db, tx)
  if not access.posting(db, me, lesson_id).is_on_board() {
    fail calls.invalid("This lesson has already been withdrawn.")
  }

  if access.own_concern(db, me, lesson_id) is not none {
    fail calls.invalid("The officers already have a note from you about this lesson.")
  }

  db.concerns.insert((lesson_id, me.id()), Concern { text, raised_at: tx.now })
}

// Gives the oldest first. Withdrawing a lesson settles the concerns about it. The addresses come
// from the accounts, which a query that takes the State can't read.
export query open(staff: Staff) -> List<OpenConcern> {
  db = database.state()
  var found = List<OpenConcern>()
  for ((lesson_id, user_id), concern) in access.concerns(db, staff)
      .sorted_by(it => it.1.raised_at) {
    saved = access.whole_lesson(db, staff, lesson_id)
    if saved.withdrawal is not none { continue }
    name = account.name_of(db, user_id)
    found.push(OpenConcern {
      lesson_id,
      title: saved.bulletin.title,
      user_id,
      name,
      email: access.email_of(staff, user_id),
      text: concern.text,
      raised_on: db.calendar.day_of(concern.raised_at),
    })
  }

  found
}

// `seen` is the text that the officer read.
export mutation close(
  staff: Staff,
  edit db: State,
  lesson_id: Text,
  user_id: Text,
  seen: Seen<Text>,
) {
  saved = access.concern(db, staff, lesson_id, user_id) else return
  seen.check_unchanged(saved.text)
  db.concerns.remove((lesson_id, user_id))
}
