// What one worker may know of the saved data. secrets.stet proves that they're sent nothing more.
import time { Date }
import ./access { Learner }
import ./lesson { Lesson, Question }
import ./state { State }
import ./today

// Whether two States agree on all that this person may know on this day. They may differ in
// anything else: other people's rows, the officers' totals, or a table that's added later.
pub spec fn look_alike(a: State, b: State, user_id: Text, day: Date) -> Bool {
  identical(a.calendar, b.calendar)
    and identical(a.names.row(user_id), b.names.row(user_id))
    and identical(a.placements.row(user_id), b.placements.row(user_id))
    and identical(a.areas, b.areas)
    and identical(a.bring_backs, b.bring_backs)
    and every id: Text {
      is_answered = a.answers.row((user_id, day, id)) is not none
      lessons_look_alike(a.lessons.row(id), b.lessons.row(id), is_answered)
    }
    and every id: Text {
      identical(a.progress.row((user_id, id)), b.progress.row((user_id, id)))
        and identical(a.opened.row((user_id, id)), b.opened.row((user_id, id)))
        and identical(a.acknowledged.row((user_id, id)), b.acknowledged.row((user_id, id)))
        and identical(a.concerns.row((id, user_id)), b.concerns.row((id, user_id)))
    }
    and every key: (Text, Date, Text) {
      if key.0 == user_id { identical(a.answers.row(key), b.answers.row(key)) }
    }
    // This follows from the rows above, but the prover can't see that.
    and a.answers.count_in(:under((user_id, day))) == b.answers.count_in(:under((user_id, day)))
}

// Until they've answered it that day, a lesson may differ in which of its answers is right, and
// why.
spec fn lessons_look_alike(one: Lesson?, other: Lesson?, is_answered: Bool) -> Bool {
  a = one else return other is none
  b = other else return false
  identical(a.bulletin, b.bulletin)
    and identical(a.posted_at, b.posted_at)
    and identical(a.withdrawal, b.withdrawal)
    and (identical(a.question, b.question)
      or (not is_answered and ask_alike(a.question, b.question)))
}

spec fn ask_alike(a: Question, b: Question) -> Bool {
  a.prompt == b.prompt and is_permutation(a.choices(), b.choices())
}

// ## Lemmas
// The prover needs these wherever the code walks a table or sorts.

pub proof fn same_postings(a: State, b: State, me: Learner) {
  require look_alike(a, b, me.id(), me.today)
  claim identical(access.postings(a, me), access.postings(b, me))

  (ours, theirs) = (a.lessons.entries().map(it => it.0), b.lessons.entries().map(it => it.0))
  same_members_sorted(ours, theirs, (x, y) => x < y)
}

pub proof fn same_list(a: State, b: State, me: Learner) {
  require look_alike(a, b, me.id(), me.today)
  claim if today.candidates(a, me) returns ours and today.candidates(b, me) returns theirs {
    identical(ours, theirs)
  }

  claim if today.left_to_answer(a, me) returns ours and today.left_to_answer(b, me) returns theirs {
    identical(ours, theirs)
  }

  same_postings(a, b, me)
  if today.candidates(a, me) returns ours and today.candidates(b, me) returns theirs {
    prove ours.size == theirs.size
    prove every i in 0..ours.size { identical(ours[i].lesson_id, theirs[i].lesson_id) }
    prove every i in 0..ours.size { identical(ours[i], theirs[i]) }
    prove identical(ours, theirs)
  }
}

pub proof fn same_audience(a: State, b: State, me: Learner, id: Text) {
  require look_alike(a, b, me.id(), me.today)
  claim if access.posting(a, me, id) returns ours and access.posting(b, me, id) returns theirs {
    ours.is_for(access.own_areas(a, me)) == theirs.is_for(access.own_areas(b, me))
  }
}

pub proof fn same_quiz(a: State, b: State, me: Learner, id: Text) {
  require look_alike(a, b, me.id(), me.today)
  claim if access.quiz(a, me, id) returns ours and access.quiz(b, me, id) returns theirs {
    identical(ours, theirs)
  }

  if a.lessons.row(id) is some(one) and b.lessons.row(id) is some(other) {
    prove identical(one.question.choices().sorted(), other.question.choices().sorted())
  }
}

pub proof fn same_offers(a: State, b: State, me: Learner, id: Text, words: Text) {
  require look_alike(a, b, me.id(), me.today)
  claim if a.lessons.row(id) is some(one) and b.lessons.row(id) is some(other) {
    one.question.choices().has(words) == other.question.choices().has(words)
  }
}

proof fn same_answer_keys(a: State, b: State, me: Learner) {
  require look_alike(a, b, me.id(), me.today)

  spec ours = a.answers.keys_in(:under(me.id()))
  spec theirs = b.answers.keys_in(:under(me.id()))
  claim identical(ours, theirs)

  prove every key in ours { key.0 == me.id() and b.answers.row(key) is not none }
  prove every key in theirs { key.0 == me.id() and a.answers.row(key) is not none }
  prove every key in ours { theirs.has(key) }
  prove every key in theirs { ours.has(key) }
  same_members_sorted(ours, theirs, (x, y) => x < y)
}

pub proof fn same_history(a: State, b: State, me: Learner, id: Text) {
  require look_alike(a, b, me.id(), me.today)
  claim identical(access.history(a, me, id), access.history(b, me, id))

  same_answer_keys(a, b, me)
  prove every key in a.answers.keys_in(:under(me.id())) {
    identical(a.answers.get(key), b.answers.get(key))
  }
}

pub proof fn same_count(a: State, b: State, key: (Text, Date, Text), user_id: Text, day: Date) {
  require a.answers.differs_only_at(b.answers, key) and key.0 != user_id
  claim a.answers.count_in(:under((user_id, day))) == b.answers.count_in(:under((user_id, day)))
}
