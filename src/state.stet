// What the server saves. Rows are held in memory, and each change is synced to a log on disk before
// the reply is sent. The rules that every change follows are at the end, and use rules.stet.
part rules

import time { Date }
import server/members
import server/private_rows { Private, Reader }
import server/saved_state
import server/store
import ./answer { Answer, TallyKey }
import ./area { AreaName }
import ./calendar { Calendar }
import ./lesson { Concern, Lesson }
import ./roles { Role }
import ./schedule { BringBack, Progress, Timing }

// A form shows the message that follows each `where`.
pub type UserName = Text
  where not it.is_blank() and it.char_count() <= 100, "Enter a name of up to 100 characters."

pub type State {
  // By user id. Show these to others, and email addresses only to officers.
  pub names: store.Table<Text, UserName> = store.Table(),
  pub lessons: store.Table<Text, Lesson> = store.Table(),            // by id
  pub concerns: store.Table<(Text, Text), Concern> = store.Table(),  // by lesson and user
  pub calendar: Calendar = Calendar {},
  pub areas: store.Table<Text, AreaName> = store.Table(),  // by id

  // The ids of each person's areas, by user id. Someone who has no row has no area.
  pub placements: store.Table<Text, List<Text>> = store.Table(),

  // By user, day and lesson, so there's no room for a second answer on one day.
  pub answers: store.Table<(Text, Date, Text), Private<Answer>> = store.Table(),
  pub progress: store.Table<(Text, Text), Private<Progress>> = store.Table(),  // by user and lesson

  // By lesson, oldest first. Nobody's `progress` is touched, so an officer never opens one.
  pub bring_backs: store.Table<Text, List<BringBack>> = store.Table(),

  // When each person first opened a lesson that they hadn't answered, by user and lesson.
  pub opened: store.Table<(Text, Text), Moment> = store.Table(),

  // When each person read that a lesson had been withdrawn, by user and lesson.
  pub acknowledged: store.Table<(Text, Text), Moment> = store.Table(),

  // Officers' figures come from here, so that they never need to open anyone's answers.
  pub tallies: store.Table<TallyKey, Size> = store.Table(),
}

pub State is store.Tables

// Returns none if the reader has never answered this lesson.
pub fn State.progress_of(self, reader: Reader, lesson_id: Str) -> Progress? {
  stored = try @progress.get((reader.owner, lesson_id))
  copy try stored.read(reader)
}

pub fn State.bring_backs_of(self, lesson_id: Str) -> List<BringBack> {
  @bring_backs.get(lesson_id) else []
}

// The day that a lesson's report gives, which is the same for everyone.
pub fn State.last_brought_back_on(self, lesson_id: Str) -> Date? {
  @calendar.day_of((try @bring_backs_of(lesson_id).last()).at)
}

pub fn State.timing_of(self, reader: Reader, lesson_id: Str) -> Timing {
  progress = @progress_of(reader, lesson_id)
  all = @bring_backs.get(lesson_id) else return Timing { progress }
  Timing { progress, first_brought_back_on: all.get(progress?.bring_backs else 0)?.day }
}

pub fn State.areas_of(self, user_id: Str) -> List<Text> { @placements.get(user_id) else [] }

// This includes those who are disabled or only invited.
pub fn State.count_people_in(self, area_id: Text) -> Int {
  @placements.all().values().count(ids => ids.has(area_id))
}

// This leaves out those that have been withdrawn.
pub fn State.count_lessons_naming(self, area_id: Text) -> Int {
  @lessons.all().values().count(it => {
    it.withdrawal is none and it.bulletin.audience.area_ids().has(area_id)
  })
}

pub fn State.tally(self, key: TallyKey) -> Size { @tallies.get(key) else 0 }

pub const database = saved_state.Database<State>.new()

// Users sign in with an email address that they've shown is theirs. Their session is in a cookie.
pub const store_options: saved_state.Options = saved_state.Options {
  members: members.Options {
    token_transport: :cookie,
    names: :confirmed_emails,
    top_role: Role.admin.rank(),  // So that an admin who leaves can be removed by another.
  },
}

pub State is saved_state.Stored {
  keeps_members = true
  keeps_jobs = true
  staff_role = Role.officer.rank()  // The lowest rank for an export that takes `Staff`.

  // This runs after every change, whichever mutation or job made it. If a rule is broken, nothing
  // is saved. Each `proved require` has `stet prove` show that no mutation can break the rule above
  // it, and state.tests breaks each one on purpose.
  fn rules(before: State, after: State, edit tx: saved_state.Tx) {
    // A new table won't compile until it's listed here.
    State {
      names,
      lessons,
      concerns: _,
      calendar: _,
      areas,
      placements,
      answers,
      progress: _,
      bring_backs,
      opened,
      acknowledged,
      tallies: _,
    } = after

    is_officer = tx.role >= Role.officer.rank()
    today = before.calendar.today(tx.now)
    reader = private_rows.read_as(tx.user_id)

    own_names = tx.keeps_rule(
      "only an officer can set someone else's name",
      is_officer or names.all_changes(before.names, (id, _, _) => id == tx.user_id),
    )
    proved require own_names

    by_officers = tx.keeps_rule(
      "only an officer can post or change a lesson",
      lessons.all_changes(before.lessons, (_, _, _) => is_officer),
    )
    proved require by_officers

    fixed_questions =
      tx.keeps_rule("a posted question is never changed or removed", questions_stay(before, after))
    proved require fixed_questions

    final_withdrawals = tx.keeps_rule(
      "a withdrawn lesson stays withdrawn, and takes no answers",
      lessons.all_old_rows(before.lessons, it => it.withdrawal is none)
        and answers_are_to_live_lessons(before, after),
    )
    proved require final_withdrawals

    officers_bring_backs = tx.keeps_rule(
      "only an officer brings a lesson back",
      bring_backs.all_changes(before.bring_backs, (_, _, _) => is_officer),
    )
    proved require officers_bring_backs

    lasting_bring_backs = tx.keeps_rule(
      "a lesson is brought back from today, while it's on the board, and that's never undone",
      bring_backs_are_added(before, after, BringBack { day: today, at: tx.now }),
    )
    proved require lasting_bring_backs

    officers_areas = tx.keeps_rule(
      "only an officer changes the areas, or who is in them",
      areas.all_changes(before.areas, (_, _, _) => is_officer)
        and placements.all_changes(before.placements, (_, _, _) => is_officer),
    )
    proved require officers_areas

    // Otherwise a lesson could be left going to nobody, or a person getting none of their area's.
    real_areas = tx.keeps_rule(
      "no person, and no lesson on the board, has an area that's been removed",
      chosen_areas_exist(before, after) and removed_areas_are_unused(before, after),
    )
    proved require real_areas

    own_concerns = tx.keeps_rule(
      "a concern is in its author's words, and only an officer closes it",
      concerns_are_genuine(before, after, tx.user_id, is_officer),
    )
    proved require own_concerns

    true_openings = tx.keeps_rule(
      "an opening is one's own, is of a lesson on the board, and is never removed",
      opened.all_old_rows(before.opened, _ => false)
        and openings_are_genuine(before, after, tx.user_id),
    )
    proved require true_openings

    own_notices = tx.keeps_rule(
      "nobody dismisses someone else's notice",
      acknowledged.all_changes(before.acknowledged, ((user_id, _), _, _) => user_id == tx.user_id),
    )
    proved require own_notices

    // Otherwise the notice would never be shown.
    timely_notices = tx.keeps_rule(
      "a notice isn't dismissed before its lesson is withdrawn",
      acknowledged.all_changes(before.acknowledged, ((_, id), _, _) => before.is_withdrawn(id)),
    )
    proved require timely_notices

    fixed_limit = tx.keeps_rule(
      "only an officer sets the limit, and not for today",
      after.calendar == before.calendar or (is_officer and limit_stays(before, after, tx.now)),
    )
    proved require fixed_limit

    // Every rule about a day's answers means nothing if an officer can start another day at will.
    same_day = tx.keeps_rule(
      "once anyone has answered, a setting doesn't change what day it is",
      after.calendar == before.calendar
        or before.answers.size() == 0
        or after.calendar.today(tx.now) == today,
    )
    proved require same_day

    first_answers = tx.keeps_rule(
      "the first answer of the day is never replaced",
      answers.all_old_rows(before.answers, _ => false),
    )
    proved require first_answers

    own_answers = tx.keeps_rule(
      "people answer only for themselves, and for today",
      answers_are_own(before, after, tx.user_id, today),
    )
    proved require own_answers

    within_limit = tx.keeps_rule(
      "nobody answers more than the day's limit",
      answers_are_within_limit(before, after),
    )
    proved require within_limit

    own_lessons = tx.keeps_rule(
      "people answer only the lessons that are for them",
      answers_are_to_own_lessons(before, after),
    )
    proved require own_lessons

    when_due = tx.keeps_rule(
      "a lesson is only answered when it's due",
      answers_were_due(before, after, reader, today),
    )
    proved require when_due

    fair_waits = tx.keeps_rule(
      "a miss is due the next day, and a right answer waits longer",
      answers_set_waits(before, after, reader, today),
    )
    proved require fair_waits

    fixed_waits = tx.keeps_rule(
      "only an answer changes a wait",
      only_answers_change_waits(before, after, today),
    )
    proved require fixed_waits

    // These are about every row, so they're proved and never run. Only tests may skip a proof.
    if not tx.skips_proof {
      proved require if before.waits_follow_answers() { after.waits_follow_answers() }
      proved require if before.bring_backs_reach_everyone() { after.bring_backs_reach_everyone() }
      proved require lessons_stay_due(before, after, today)
    }

    true_totals = tx.keeps_rule(
      "the totals only change with an answer",
      tallies_have_answers(before, after, reader),
    )
    proved require true_totals

    // An officer can look up the right answer, so theirs would flatter the totals.
    whole_totals = tx.keeps_rule(
      "the totals count each worker's answer once",
      answers_are_tallied(before, after, reader, worth: if is_officer { 0 } else { 1 }),
    )
    proved require whole_totals
  }
}
