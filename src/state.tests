// These tests break each rule in `State.rules` on purpose. The mutations never do, so nothing else
// would notice if a rule were weakened or removed.
import ./lessons { new_lesson }

fn sample_lesson() -> Lesson {
  new = new_lesson("Loose rock")
  Lesson {
    bulletin: new.bulletin,
    question: new.question,
    author_id: "olga",
    posted_at: Moment.epoch(),
  }
}

fn sample_state() -> State {
  var sample = State {}
  sample.lessons.insert("rock", sample_lesson())
  sample
}

// Returns the name of the first rule that this edit breaks, or "" if it's allowed. Olga is the only
// officer.
fn broken_rule(user_id: Str, make_edit: fn(edit State)) -> Text {
  role: Role = if user_id == "olga" { :officer } else { :worker }
  before = sample_state()
  var after = copy before, tx = saved_state.fake_tx(user_id, Moment.epoch(), role.rank())
  make_edit(edit after)
  saved_state.run_rules(before, after, edit tx)
  tx.broken_rule.map(rule => "{rule.text()}") else ""
}

test "only an officer can set someone else's name" {
  expect broken_rule(each("ann", "olga"), db => db.names.put("ann", "Ann")) == ""
  expect broken_rule("bo", db => db.names.put("ann", "Ann")).contains("someone else's name")
}

test "only an officer can post or change a lesson" {
  var changed = sample_lesson()
  changed.bulletin.is_critical = true
  id = each("rock", "gas")
  expect broken_rule("olga", db => db.lessons.put(id, changed)) == ""
  expect broken_rule("ann", db => db.lessons.put(id, changed)).contains("only an officer")
}

test "a posted question is never changed or removed" {
  var changed = sample_lesson()
  changed.question.right = "Run"
  expect broken_rule("olga", db => db.lessons.put("rock", changed)).contains("a posted question")
  expect broken_rule("olga", db => db.lessons.remove("rock")).contains("a posted question")
}

test "only an officer sets the limit, and not for today" {
  from_tomorrow = Calendar {}.changed("UTC", 3, Calendar {}.today(Moment.epoch()))
  at_once = Calendar { limit: 3, limit_that_day: 3 }
  expect broken_rule("olga", db => db.calendar = from_tomorrow) == ""
  expect broken_rule("ann", db => db.calendar = from_tomorrow).contains("sets the limit")
  expect broken_rule("olga", db => db.calendar = at_once).contains("sets the limit")
}
