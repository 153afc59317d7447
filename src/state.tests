// These tests break each rule in `State.rules` on purpose. The mutations never do, so nothing else
// would notice if a rule were weakened or removed.
import ./helpers { march, new_lesson }

fn sample_lesson() -> Lesson {
  new = new_lesson("Loose rock")
  Lesson {
    bulletin: new.bulletin,
    question: new.question,
    author_id: "olga",
    posted_at: Moment.epoch(),
  }
}

fn lesson_for(area_id: Str) -> Lesson {
  var sample = sample_lesson()
  sample.bulletin.audience = :areas([area_id])
  sample
}

// It's 10:30 on the 10th, and the limit is 2. Ann has answered "dust" today. "rock" is due, after a
// wait of 4 days, "fans" is new to her, and "ladders" isn't due until tomorrow. She's in the pit,
// and "belts" is for the plant. "gas" wasn't due until the 14th, but was brought back on the 9th.
fn sample_state() -> State {
  var sample = State { calendar: Calendar { limit: 2 } }
  for id in ["dust", "rock", "fans", "ladders", "gas"] {
    sample.lessons.insert(id, sample_lesson())
  }

  for id in ["pit", "plant", "office"] { sample.areas.insert(id, id) }
  sample.placements.insert("ann", ["pit"])
  sample.lessons.insert("belts", lesson_for("plant"))
  withdrawal = lesson.Withdrawal { reason: "It was wrong.", at: Moment.epoch() }
  sample.lessons.insert("withdrawn", Lesson { ..sample_lesson(), withdrawal })
  sample.concerns.insert(("dust", "ann"), Concern { text: "Vague.", raised_at: Moment.epoch() })
  sample.opened.insert(("ann", "rock"), Moment.epoch())
  force_answer(edit sample, "dust", wait: 2)
  force_answer(edit sample, "rock", wait: 4, on: 6)
  force_answer(edit sample, "ladders", wait: 2, on: 9)
  force_answer(edit sample, "gas", wait: 8, on: 6)
  force_bring_back(edit sample, "gas", on: 9)
  sample
}

fn force_bring_back(edit db: State, lesson_id: Str, on: Int = 10) {
  latest = BringBack { day: march(on), at: march(on).start_of_day() + 10h + 30m }
  db.bring_backs.put(lesson_id, db.bring_backs_of(lesson_id) + [latest])
}

// Saves an answer of Ann's, with none of the mutation's checks.
fn force_answer(edit db: State, lesson_id: Str, wait: Int, choice: Size = 0, on: Int = 10) {
  given = Answer { lesson_id, day: march(on), choice, stage: :new }
  db.answers.put(("ann", march(on), lesson_id), Private("ann", given))
  db.tallies.put(given.tally_key(), 1)
  next = Progress { answered_on: march(on), wait, bring_backs: db.bring_backs_of(lesson_id).size }
  db.progress.put(("ann", lesson_id), Private("ann", next))
}

// Returns the name of the first rule that this edit breaks, or "" if it's allowed. Olga is the only
// officer.
fn broken_rule(user_id: Str, make_edit: fn(edit State)) -> Text {
  role: Role = if user_id == "olga" { :officer } else { :worker }
  (before, now) = (sample_state(), march(10).start_of_day() + 10h + 30m)
  var after = copy before, tx = saved_state.fake_tx(user_id, now, role.rank())
  make_edit(edit after)
  saved_state.run_rules(before, after, edit tx)
  tx.broken_rule.map(rule => "{rule.text()}") else ""
}

test "only an officer can set someone else's name" {
  expect broken_rule(each("ann", "olga"), db => db.names.put("ann", "Ann")) == ""
  expect broken_rule("bo", db => db.names.put("ann", "Ann")).contains("someone else's name")
}

test "only an officer can post or change a lesson" {
  var changed = sample_lesson()
  changed.bulletin.is_critical = true
  id = each("rock", "not yet posted")
  expect broken_rule("olga", db => db.lessons.put(id, changed)) == ""
  expect broken_rule("ann", db => db.lessons.put(id, changed)).contains("only an officer")
}

test "a posted question is never changed or removed" {
  var changed = sample_lesson()
  changed.question.right = "Run"
  expect broken_rule("olga", db => db.lessons.put("rock", changed)).contains("a posted question")
  expect broken_rule("olga", db => db.lessons.remove("rock")).contains("a posted question")
}

test "a withdrawn lesson stays withdrawn, and takes no answers" {
  expect broken_rule("olga", db => db.lessons.put("withdrawn", sample_lesson()))
    .contains("stays withdrawn")
  id = each("withdrawn", "no such lesson")
  expect broken_rule("ann", db => force_answer(edit db, id, wait: 2)).contains("takes no answers")
}

test "only an officer brings a lesson back" {
  id = each("rock", "gas")
  expect broken_rule("olga", db => force_bring_back(edit db, id)) == ""
  expect broken_rule("ann", db => force_bring_back(edit db, id)).contains("only an officer")
}

test "a lesson is brought back from today, while it's on the board, and that's never undone" {
  (id, on) = each(("withdrawn", 10), ("no such lesson", 10), ("rock", 9), ("rock", 11))
  expect broken_rule("olga", db => force_bring_back(edit db, id, on)).contains("brought back")
  expect broken_rule("olga", db => db.bring_backs.remove("gas")).contains("never undone")

  replaced = broken_rule("olga", db => {
    db.bring_backs.remove("gas")
    force_bring_back(edit db, "gas")
  })

  expect replaced.contains("never undone")
}

test "only an officer changes the areas, or who is in them" {
  id = each("pit", "canteen")
  expect broken_rule("olga", db => db.areas.put(id, "Canteen")) == ""
  expect broken_rule("ann", db => db.areas.put(id, "Canteen")).contains("only an officer")
  expect broken_rule("olga", db => db.areas.remove("office")) == ""
  expect broken_rule("ann", db => db.areas.remove("office")).contains("only an officer")
  expect broken_rule("olga", db => db.placements.put("ann", ["plant"])) == ""
  expect broken_rule("ann", db => db.placements.put("ann", ["plant"])).contains("only an officer")
  expect broken_rule("ann", db => db.placements.remove("ann")).contains("only an officer")
}

test "no person, and no lesson on the board, has an area that's been removed" {
  expect broken_rule("olga", db => db.areas.remove(each("pit", "plant"))).contains("been removed")
  expect broken_rule("olga", db => db.placements.put("bo", ["pit", "gone"]))
    .contains("been removed")
  expect broken_rule("olga", db => db.lessons.put("rock", lesson_for("office"))) == ""
  expect broken_rule("olga", db => db.lessons.put("rock", lesson_for("gone")))
    .contains("been removed")
}

test "a concern is in its author's words, and only an officer closes it" {
  old_key: (Text, Text) = ("dust", "ann")
  new_key: (Text, Text) = ("rock", "ann")
  concern = Concern { text: "It's fine.", raised_at: Moment.epoch() }
  expect broken_rule("ann", db => db.concerns.put(new_key, concern)) == ""
  expect broken_rule("olga", db => db.concerns.put(each(old_key, new_key), concern))
    .contains("a concern")
  expect broken_rule("olga", db => db.concerns.remove(old_key)) == ""
  expect broken_rule("bo", db => db.concerns.remove(old_key)).contains("a concern")
}

test "an opening is one's own, is of a lesson on the board, and is never removed" {
  fans: (Text, Text) = ("ann", "fans")
  gone: (Text, Text) = ("ann", each("withdrawn", "no such lesson"))
  expect broken_rule("ann", db => db.opened.put(fans, Moment.epoch())) == ""
  expect broken_rule("olga", db => db.opened.put(fans, Moment.epoch())).contains("an opening")
  expect broken_rule("ann", db => db.opened.put(gone, Moment.epoch())).contains("an opening")
  expect broken_rule("ann", db => db.opened.remove(("ann", "rock"))).contains("an opening")
}

test "nobody dismisses someone else's notice" {
  key: (Text, Text) = ("ann", "withdrawn")
  expect broken_rule("ann", db => db.acknowledged.put(key, Moment.epoch())) == ""
  expect broken_rule("olga", db => db.acknowledged.put(key, Moment.epoch())).contains("notice")
}

test "a notice isn't dismissed before its lesson is withdrawn" {
  key: (Text, Text) = ("ann", each("rock", "no such lesson"))
  expect broken_rule("ann", db => db.acknowledged.put(key, Moment.epoch()))
    .contains("before its lesson is withdrawn")
}

test "only an officer sets the limit, and not for today" {
  from_tomorrow = sample_state().calendar.changed("UTC", 0, 3, march(10).start_of_day())
  at_once = Calendar { limit: 3, limit_that_day: 3 }
  expect broken_rule("olga", db => db.calendar = from_tomorrow) == ""
  expect broken_rule("ann", db => db.calendar = from_tomorrow).contains("sets the limit")
  expect broken_rule("olga", db => db.calendar = at_once).contains("sets the limit")
}

test "once anyone has answered, a setting doesn't change what day it is" {
  expect broken_rule("olga", db => db.calendar.zone = "Australia/Perth") == ""
  zone = each("Pacific/Kiritimati", "Pacific/Pago_Pago")
  expect broken_rule("olga", db => db.calendar.zone = zone).contains("what day")
  expect broken_rule("olga", db => db.calendar.start_hour = 10) == ""
  expect broken_rule("olga", db => db.calendar.start_hour = 11).contains("what day")
  expect broken_rule("ann", db => db.calendar.start_hour = 10).contains("only an officer")
}

test "the first answer of the day is never replaced" {
  expect broken_rule("ann", db => force_answer(edit db, "dust", wait: 1, choice: 1))
    .contains("never replaced")
  expect broken_rule("ann", db => db.answers.remove(("ann", march(10), "dust")))
    .contains("never replaced")
}

test "people answer only for themselves, and for today" {
  expect broken_rule("ann", db => force_answer(edit db, "rock", wait: 8)) == ""
  expect broken_rule(each("bo", "olga"), db => force_answer(edit db, "rock", wait: 8))
    .contains("for themselves")
  expect broken_rule("ann", db => force_answer(edit db, "rock", wait: 8, on: 11))
    .contains("for today")

  given_away = broken_rule("ann", db => {
    force_answer(edit db, "rock", wait: 8)
    given = Answer { lesson_id: "rock", day: march(10), choice: 0, stage: :new }
    db.answers.put(("ann", march(10), "rock"), Private("bo", given))
  })

  expect given_away.contains("for themselves")
}

test "nobody answers more than the day's limit" {
  broken = broken_rule("ann", db => {
    for id in ["rock", "fans"] { force_answer(edit db, id, wait: 8) }
  })

  expect broken.contains("the day's limit")
}

test "people answer only the lessons that are for them" {
  expect broken_rule("ann", db => force_answer(edit db, "belts", wait: 2)).contains("are for them")
}

test "a lesson is only answered when it's due" {
  expect broken_rule("ann", db => force_answer(edit db, "ladders", wait: 4))
    .contains("when it's due")
  expect broken_rule("ann", db => force_answer(edit db, "gas", wait: 16)) == ""
}

test "a miss is due the next day, and a right answer waits longer" {
  expect broken_rule("ann", db => force_answer(edit db, "rock", wait: 1, choice: 1)) == ""
  expect broken_rule("ann", db => force_answer(edit db, "rock", wait: 2, choice: 1))
    .contains("a miss")
  expect broken_rule("ann", db => force_answer(edit db, "rock", wait: 4)).contains("a miss")
}

test "a wait is saved with its answer, and runs from that day" {
  answered_on = each(march(6), march(9), march(11))
  broken = broken_rule("ann", db => {
    force_answer(edit db, "rock", wait: 1, choice: 1)
    db.progress.put(("ann", "rock"), Private("ann", Progress { answered_on, wait: 1 }))
  })

  expect broken.contains("a miss")
}

test "an answer settles the times that its lesson has been brought back, and no later one" {
  next = Progress { answered_on: march(10), wait: 16, bring_backs: each(0, 2) }
  broken = broken_rule("ann", db => {
    force_answer(edit db, "gas", wait: 16)
    db.progress.put(("ann", "gas"), Private("ann", next))
  })

  expect broken.contains("a miss")
}

test "only an answer changes a wait" {
  id = each("dust", "rock")
  expect broken_rule("ann", db => db.progress.remove(("ann", id))).contains("changes a wait")
}

test "the totals are the answers that workers gave" {
  dust: TallyKey = ("dust", march(10), Int(answer.Stage.new), 0)
  expect broken_rule(each("ann", "olga"), db => db.tallies.put(dust, 2)).contains("the totals")

  miscounted = broken_rule("ann", db => {
    force_answer(edit db, "rock", wait: 8)
    db.tallies.put(("rock", march(10), Int(answer.Stage.new), 0), 2)
  })

  expect miscounted.contains("the totals")
}

test "an answer is counted under its own lesson and day" {
  (lesson_id, day) = each(("fans", march(10)), ("rock", march(9)))
  given = Answer { lesson_id, day, choice: 0, stage: :new }
  expect broken_rule("olga", db => olga_answers_rock(edit db, given)).contains("the totals")
}

test "an officer's answer is left out of the totals" {
  given = Answer { lesson_id: "rock", day: march(10), choice: 0, stage: :new }
  expect broken_rule("olga", db => olga_answers_rock(edit db, given)) == ""

  counted = broken_rule("olga", db => {
    olga_answers_rock(edit db, given)
    db.tallies.put(given.tally_key(), 1)
  })

  expect counted.contains("the totals")
}

fn olga_answers_rock(edit db: State, given: Answer) {
  db.answers.put(("olga", march(10), "rock"), Private("olga", given))
  db.progress.put(("olga", "rock"), Private("olga", Progress { answered_on: march(10), wait: 2 }))
}
