// Who may see and do what. Queries and mutations get their rows from these functions, and don't
// test the user themselves. One that takes `Staff` is only for officers.
import calls
import fields
import sha256
import time { Date }
import server/backend { Staff, Tx, User }
import server/private_rows { Reader }
import ../share/wording
import ./account
import ./answer { Answer, Stage }
import ./area { Area }
import ./calendar { Calendar }
import ./figures { Tally }
import ./lesson { Bulletin, Concern, Lesson, Withdrawal }
import ./roles { Role }
import ./schedule { Progress, Timing }
import ./state { database, State }

pub fn is_worker(rank: Int) -> Bool { rank < Role.officer.rank() }

// ## Lessons

// A lesson without its question, which is all that a worker may browse.
pub data Posting { key id: Text, bulletin: Bulletin, posted_at: Moment, withdrawal: Withdrawal? }

pub fn Posting.new(id: Str, saved: Lesson) -> Posting {
  Posting { id, bulletin: saved.bulletin, posted_at: saved.posted_at, withdrawal: saved.withdrawal }
}

pub fn Posting.is_on_board(self) -> Bool { @withdrawal is none }

pub fn Posting.is_for(self, their_areas: [Text]) -> Bool {
  @bulletin.audience.includes(their_areas)
}

// A posting as its own screens show it, with the mine's days in place of moments. Finding a day is
// slow, so lists of lessons do without.
pub data DatedPosting {
  id: Text,
  bulletin: Bulletin,
  posted_on: Date,
  withdrawal: DatedWithdrawal?,
}

pub data DatedWithdrawal { reason: Text, day: Date }

pub fn Posting.dated(self, days: Calendar) -> DatedPosting {
  DatedPosting {
    id: @id,
    bulletin: @bulletin,
    posted_on: days.day_of(@posted_at),
    withdrawal: @withdrawal.map(it => DatedWithdrawal {
      reason: it.reason,
      day: days.day_of(it.at),
    }),
  }
}

fn saved_lesson(db: State, id: Str) -> Lesson {
  db.lessons.get(id) else fail calls.not_found("There's no such lesson.")
}

// Gives the oldest first, and includes those that have been withdrawn.
pub fn postings(db: State, _me: Learner) -> List<Posting> {
  claim result == db.lessons.entries().map(((id, saved)) => Posting(id, saved))

  db.lessons.all().keys().map(id => db.lessons.read(id, saved => Posting(id, saved)) else never)
}

pub fn posting(db: State, _me: Learner, id: Str) -> Posting { Posting(id, saved_lesson(db, id)) }

pub fn whole_lesson(db: State, _: Staff, id: Str) -> Lesson { saved_lesson(db, id) }

pub fn lesson_to_change(db: State, _: Staff, id: Str) -> Lesson {
  saved = saved_lesson(db, id)
  if saved.withdrawal is not none {
    fail calls.invalid("This lesson has already been withdrawn.")
  }

  saved
}

pub fn whole_lessons(db: State, _: Staff) -> List<(Text, Lesson)> { db.lessons.all().to_list() }

// ## Work areas
// Officers see everyone's, and anyone else sees only their own.

// Gives them in order of name.
pub fn areas(db: State, _: Staff) -> List<Area> {
  unsorted = db.areas.all().to_list().map(((id, name)) => Area { id, name })
  unsorted.sorted_by(it => wording.reading(it.name))
}

pub fn area_to_change(db: State, _: Staff, id: Str) -> Area {
  Area { id, name: db.areas.get(id) else fail calls.not_found("That area has been removed.") }
}

pub fn areas_of(db: State, _: Staff, user_id: Str) -> List<Text> { db.areas_of(user_id) }

pub fn own_areas(db: State, me: Learner) -> List<Text> { db.areas_of(me.id()) }

pub fn own_area_names(db: State, user: User) -> List<Text> {
  db.areas_of(user.id).map(id => Text(db.areas.get(id) else panic("an area in use isn't removed")))
}

// ## A person's own results

// Someone at their own lessons, on one of the mine's days. Only this module can make one, and it
// opens nobody else's results.
pub check Learner { reader: Reader, pub readonly today: Date, pub readonly day_began: Moment }

pub fn learner(db: State, user: User, now: Moment) -> Learner {
  claim result.reader.owner == user.id and result.today == db.calendar.today(now)

  learner_for(db, user.id, now)
}

// The same, for whoever is making a change.
pub fn learner_in(db: State, tx: Tx) -> Learner {
  claim result.reader.owner == tx.user_id and result.today == db.calendar.today(tx.now)

  learner_for(db, tx.user_id, tx.now)
}

// A claim in main.stet keeps anything but those two from calling this.
fn learner_for(db: State, user_id: Str, now: Moment) -> Learner {
  claim result.day_began == db.calendar.start_of(result.today)

  today = db.calendar.today(now)
  Learner { reader: private_rows.read_as(user_id), today, day_began: db.calendar.start_of(today) }
}

pub fn Learner.id(self) -> Str { @reader.owner }

pub fn progress(db: State, me: Learner, lesson_id: Str) -> Progress? {
  db.progress_of(me.reader, lesson_id)
}

pub fn timing(db: State, me: Learner, lesson_id: Str) -> Timing {
  db.timing_of(me.reader, lesson_id)
}

pub fn is_due(db: State, me: Learner, lesson_id: Str) -> Bool {
  timing(db, me, lesson_id).is_due(me.today)
}

pub fn answer_today(db: State, me: Learner, lesson_id: Str) -> Answer? {
  stored = try db.answers.get((me.id(), me.today, lesson_id))
  copy try stored.read(me.reader)
}

pub fn has_answered_today(db: State, me: Learner, lesson_id: Str) -> Bool {
  db.answers.has((me.id(), me.today, lesson_id))
}

// Whether they had never answered this lesson when the day began.
pub fn was_new(db: State, me: Learner, lesson_id: Str) -> Bool {
  progress(db, me, lesson_id) is none or answer_today(db, me, lesson_id)?.stage == :new
}

pub fn count_answered_today(db: State, me: Learner) -> Int {
  db.answers.count_under((me.id(), me.today))
}

// Whoever has answered a lesson has opened it too.
pub fn has_opened(db: State, me: Learner, lesson_id: Str) -> Bool {
  db.opened.has((me.id(), lesson_id)) or progress(db, me, lesson_id) is not none
}

pub fn has_acknowledged(db: State, me: Learner, lesson_id: Str) -> Bool {
  db.acknowledged.has((me.id(), lesson_id))
}

// Gives the oldest first.
pub fn history(db: State, me: Learner, lesson_id: Str) -> List<Answer> {
  keys = db.answers.keys_in(:under(me.id())).filter(((_, _, id)) => id == lesson_id)
  keys.map(key => db.answers.get(key)).filter_map(stored => copy stored?.read(me.reader))
}

// ## Questions
// Nobody but an officer learns which answer is right until they've given theirs.

pub data Quiz { prompt: Text, choices: List<Text> }

// The choices are shuffled afresh each day, so that nobody learns "the second one". Their order
// depends on their words, and sorting those first forgets which is right.
pub fn quiz(db: State, me: Learner, lesson_id: Str) -> Quiz {
  question = saved_lesson(db, lesson_id).question
  var choices = question.choices().sorted()
  choices.sort_by(choice => sha256.sha256("{me.id()} {me.today} {choice}"))
  Quiz { prompt: question.prompt, choices }
}

// This is only for a change that goes on to save the answer.
pub fn position_of_choice(db: State, _tx: Tx, lesson_id: Str, choice: Text) -> Size {
  claim succeeds == (db.lessons.row(lesson_id) is some(saved) and saved.question.offers(choice))
  claim if succeeds {
    db.lessons.row(lesson_id) is some(saved)
      and saved.question.choices().get(result) == choice
      and (result == 0) == (choice == saved.question.right)
  }

  saved_lesson(db, lesson_id).question.choices().find(choice)
    else fail calls.invalid("Choose one of the answers.")
}

pub data Solution { prompt: Text, chosen: Text, right: Text, explanation: Text }

pub fn solution(db: State, me: Learner, lesson_id: Str) -> Solution? {
  claim if succeeds and result is not none { db.answers.has((me.id(), me.today, lesson_id)) }

  given = try answer_today(db, me, lesson_id)
  question = saved_lesson(db, lesson_id).question
  Solution {
    prompt: question.prompt,
    chosen: question.choices()[given.choice],
    right: question.right,
    explanation: question.explanation,
  }
}

// ## Concerns
// Officers see them all, and anyone else sees only their own.

pub fn own_concern(db: State, me: Learner, lesson_id: Str) -> Concern? {
  db.concerns.get((lesson_id, me.id()))
}

pub fn concern(db: State, _: Staff, lesson_id: Str, user_id: Str) -> Concern? {
  db.concerns.get((lesson_id, user_id))
}

pub fn concerns(db: State, _: Staff) -> List<((Text, Text), Concern)> {
  db.concerns.all().to_list()
}

// ## The crew
// Officers get totals, and can tell who has taken part. None of this opens anyone's results.

pub data Account { id: Text, email: Text }
pub data Worker { key id: Text, name: Text, email: Text, area_ids: List<Text> }

pub Worker is fields.Fields

// The workers who have joined, and haven't left.
pub fn crew_accounts(_: Staff) -> List<Account> {
  database.members()
    .list().items
    .filter(member => is_worker(member.role) and not member.invited and not member.disabled)
    .map(member => Account { id: member.id, email: member.name })
}

pub fn crew(db: State, _: Staff, accounts: [Account]) -> List<Worker> {
  accounts.map(it => Worker {
    id: it.id,
    name: account.name_of(db, it.id),
    email: it.email,
    area_ids: db.areas_of(it.id),
  })
}

// Only an invitation that was never accepted is ever removed.
pub fn email_of(_: Staff, user_id: Str) -> Text {
  database.members().get(user_id)?.name else panic("whoever has signed in keeps their account")
}

pub fn has_ever_answered(db: State, _: Staff, user_id: Str, lesson_id: Str) -> Bool {
  db.progress.has((user_id, lesson_id))
}

pub fn last_answered(db: State, _: Staff, user_id: Str) -> Date? {
  newest = db.answers.all().under(user_id).reversed().limit(1).keys()
  (_, day, _) = try newest.first()
  day
}

pub fn tallies(db: State, _: Staff, lesson_id: Str, since: Date) -> List<Tally> {
  db.tallies.all().under(lesson_id).from((lesson_id, since)).map(row => {
    (_, day, stage, choice) = row.key()
    Tally { day, stage: Stage.all[stage], choice, count: row.value() }
  })
}
