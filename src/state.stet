// What the server saves, and the rules that it follows. Rows are held in memory, and each change is
// synced to a log on disk before the reply is sent.
import server/members
import server/saved_state
import server/store
import ./calendar { Calendar }
import ./lesson { Lesson }
import ./roles { Role }

// A form shows the message that follows each `where`.
pub type UserName = Text
  where not it.is_blank() and it.char_count() <= 100, "Enter a name of up to 100 characters."

pub type State {
  // By user id. Show these to others, and not email addresses.
  pub names: store.Table<Text, UserName> = store.Table(),
  pub lessons: store.Table<Text, Lesson> = store.Table(),  // by id
  pub calendar: Calendar = Calendar {},
}

pub State is store.Tables

pub const database = saved_state.Database<State>.new()

// Users sign in with an email address that they've shown is theirs. Their session is in a cookie.
pub const store_options: saved_state.Options = saved_state.Options {
  members: members.Options {
    token_transport: :cookie,
    names: :confirmed_emails,
    // So that an admin who leaves can be removed by another. Any admin can then demote or disable
    // the rest, so say that in your README.
    top_role: Role.admin.rank(),
  },
}

pub State is saved_state.Stored {
  keeps_members = true
  keeps_jobs = true
  staff_role = Role.officer.rank()  // The lowest rank for an export that takes `Staff`.

  // This runs after every change, whichever mutation, job or sign-up made it. If a rule is broken,
  // nothing is saved. state.tests breaks each of them on purpose.
  fn rules(before: State, after: State, edit tx: saved_state.Tx) {
    // A new table won't compile until it's listed here.
    State { names, lessons, calendar: new_calendar } = after
    is_officer = tx.role >= Role.officer.rank()

    only_own_name = names.all_changes(before.names, (member_id, _, _) => member_id == tx.user_id)
    tx.guard_rule("only an officer can set someone else's name", only_own_name or is_officer)

    by_officers = lessons.all_changes(before.lessons, (_, _, _) => is_officer)
    kept_by_officers = tx.keeps_rule("only an officer can post or change a lesson", by_officers)
    proved require kept_by_officers

    questions_stay = lessons.all_changes(before.lessons, (_, old_lesson, new_lesson) => {
      old_lesson is none or new_lesson?.question == old_lesson?.question
    })

    kept_questions = tx.keeps_rule("a posted question is never changed or removed", questions_stay)
    proved require kept_questions

    today = before.calendar.today(tx.now)
    is_fair_change = new_calendar == before.calendar
      or (is_officer and new_calendar.limit_on(today) == before.calendar.limit_on(today))
    kept_limit = tx.keeps_rule("only an officer sets the limit, and not for today", is_fair_change)
    proved require kept_limit
  }
}
