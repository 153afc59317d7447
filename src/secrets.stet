// Proves that a worker's calls give away neither anyone else's results or areas, nor a right
// answer. Each function makes a call on two States that `look_alike`, and shows that the replies or
// refusals are the same. Nothing calls these. Add one for each new export that a worker may use.
import time { Date }
import server/backend { Now, Tx, User }
import ./access { Posting }
import ./account
import ./concerns
import ./lesson { Reason }
import ./library
import ./look_alike {
  look_alike, same_audience, same_count, same_history, same_list, same_offers, same_postings,
  same_quiz,
}
import ./state { State }
import ./today
import ./withdrawals

type Outcome<T, E> = replied(T) | refused(E)

fn outcome<T, E>(call: fn() -> T fails E) -> Outcome<T, E> {
  :replied(call() catch refusal { return :refused(refusal) })
}

// ## Queries

pub fn list_keeps_secrets(a: State, b: State, user: User, now: Now) -> ProofOnly<Bool>
    fails nothing {
  proved require look_alike(a, b, user.id, a.calendar.today(now))
  claim result

  me = access.learner(a, user, now)
  prove identical(me, access.learner(b, user, now))
  proof same_postings(a, b, me)
  proof same_list(a, b, me)
  prove every posting: Posting {
    identical(today.done_today(a, me, posting), today.done_today(b, me, posting))
  }

  prove every id: Text {
    if access.posting(a, me, id) returns x and access.posting(b, me, id) returns y {
      identical(x, y)
    }
  }

  from_a = outcome(() => today.list(user, a, now))
  from_b = outcome(() => today.list(user, b, now))
  prove from_a is :replied(_) and from_b is :replied(_)
  prove if from_a is :replied(x) and from_b is :replied(y) { x.held_over == y.held_over }
  prove if from_a is :replied(x) and from_b is :replied(y) { identical(x.done, y.done) }
  prove if from_a is :replied(x) and from_b is :replied(y) { identical(x.to_do, y.to_do) }
  proof_only(identical(from_a, from_b))
}

pub fn card_keeps_secrets(a: State, b: State, user: User, now: Now, id: Text) -> ProofOnly<Bool>
    fails nothing {
  proved require look_alike(a, b, user.id, a.calendar.today(now))
  claim result

  me = access.learner(a, user, now)
  prove identical(me, access.learner(b, user, now))
  proof same_list(a, b, me)
  proof same_quiz(a, b, me, id)
  proof same_audience(a, b, me, id)
  from_a = outcome(() => today.card(user, a, now, id))
  from_b = outcome(() => today.card(user, b, now, id))

  // Without these steps, the proof needs the longer search.
  prove if from_a is :replied(x) and from_b is :replied(y) { identical(x.step, y.step) }
  prove if from_a is :refused(_) or from_b is :refused(_) {
    not a.lessons.has(id) and not b.lessons.has(id)
  }

  prove if from_a is :refused(x) and from_b is :refused(y) { identical(x, y) }
  proof_only(identical(from_a, from_b))
}

pub fn library_keeps_secrets(a: State, b: State, user: User, now: Now) -> ProofOnly<Bool>
    fails nothing {
  proved require look_alike(a, b, user.id, a.calendar.today(now))
  claim result

  me = access.learner(a, user, now)
  prove identical(me, access.learner(b, user, now))
  proof same_postings(a, b, me)
  from_a = outcome(() => library.list(user, a, now))
  from_b = outcome(() => library.list(user, b, now))
  proof_only(identical(from_a, from_b))
}

pub fn reading_keeps_secrets(a: State, b: State, user: User, now: Now, id: Text) -> ProofOnly<Bool>
    fails nothing {
  proved require look_alike(a, b, user.id, a.calendar.today(now))
  claim result

  me = access.learner(a, user, now)
  prove identical(me, access.learner(b, user, now))
  proof same_history(a, b, me, id)
  prove identical(access.timing(a, me, id), access.timing(b, me, id))
  proof same_audience(a, b, me, id)
  prove if access.posting(a, me, id) returns x and access.posting(b, me, id) returns y {
    identical(x, y)
  }

  from_a = outcome(() => library.one(user, a, now, id))
  from_b = outcome(() => library.one(user, b, now, id))
  prove if from_a is :replied(x) and from_b is :replied(y) { identical(x.posting, y.posting) }
  prove if from_a is :replied(x) and from_b is :replied(y) { identical(x.standing, y.standing) }
  prove if from_a is :replied(x) and from_b is :replied(y) { identical(x, y) }
  prove if from_a is :refused(x) and from_b is :refused(y) { identical(x, y) }
  proof_only(identical(from_a, from_b))
}

pub fn notices_keep_secrets(a: State, b: State, user: User, now: Now) -> ProofOnly<Bool>
    fails nothing {
  proved require look_alike(a, b, user.id, a.calendar.today(now))
  claim result

  me = access.learner(a, user, now)
  prove identical(me, access.learner(b, user, now))
  proof same_postings(a, b, me)
  proof filter_same(
    access.postings(a, me),
    it => withdrawals.is_unread(a, me, it),
    it => withdrawals.is_unread(b, me, it),
  )

  from_a = outcome(() => withdrawals.unread(user, a, now))
  from_b = outcome(() => withdrawals.unread(user, b, now))
  prove from_a is :replied(_) and from_b is :replied(_)
  proof_only(identical(from_a, from_b))
}

pub fn concern_keeps_secrets(a: State, b: State, user: User, now: Now, id: Text) -> ProofOnly<Bool>
    fails nothing {
  proved require look_alike(a, b, user.id, a.calendar.today(now))
  claim result

  from_a = outcome(() => concerns.mine(user, a, now, id))
  from_b = outcome(() => concerns.mine(user, b, now, id))
  proof_only(identical(from_a, from_b))
}

pub fn account_keeps_secrets(a: State, b: State, user: User, now: Now) -> ProofOnly<Bool>
    fails nothing {
  proved require look_alike(a, b, user.id, a.calendar.today(now))
  claim result

  from_a = outcome(() => account.me(user, a))
  from_b = outcome(() => account.me(user, b))
  proof_only(identical(from_a, from_b))
}

// ## Mutations
// The States still look alike afterward, so these copy no secret into the caller's own rows.

// An answer that counts shows which one is right. One that's refused shows nothing, so nobody can
// try the answers out beforehand.
pub fn answering_keeps_secrets(
  edit a: State,
  edit b: State,
  edit tx: Tx,
  id: Text,
  choice: Text,
) -> ProofOnly<Bool> fails nothing {
  proved require look_alike(a, b, tx.user_id, a.calendar.today(tx.now))
  claim result

  me = access.learner_in(a, tx)
  prove identical(me, access.learner_in(b, tx))
  proof same_list(a, b, me)
  proof same_offers(a, b, me, id, choice)
  proof same_audience(a, b, me, id)
  from_a = outcome(() => today.answer(edit a, edit tx, id, choice))
  from_b = outcome(() => today.answer(edit b, edit tx, id, choice))
  prove identical(from_a, from_b)
  spec may_differ = from_a is :replied(_) and not identical(a.lessons.row(id), b.lessons.row(id))
  proof_only(identical(from_a, from_b) and (may_differ or look_alike(a, b, me.id(), me.today)))
}

pub fn raising_keeps_secrets(
  edit a: State,
  edit b: State,
  edit tx: Tx,
  id: Text,
  text: Reason,
) -> ProofOnly<Bool> fails nothing {
  proved require look_alike(a, b, tx.user_id, a.calendar.today(tx.now))
  claim result

  me = access.learner_in(a, tx)
  from_a = outcome(() => concerns.raise(edit a, edit tx, id, text))
  from_b = outcome(() => concerns.raise(edit b, edit tx, id, text))
  proof_only(identical(from_a, from_b) and look_alike(a, b, me.id(), me.today))
}

pub fn opening_keeps_secrets(edit a: State, edit b: State, edit tx: Tx, id: Text) -> ProofOnly<Bool>
    fails nothing {
  proved require look_alike(a, b, tx.user_id, a.calendar.today(tx.now))
  claim result

  me = access.learner_in(a, tx)
  from_a = outcome(() => withdrawals.record_opening(edit a, edit tx, id))
  from_b = outcome(() => withdrawals.record_opening(edit b, edit tx, id))
  proof_only(identical(from_a, from_b) and look_alike(a, b, me.id(), me.today))
}

pub fn acknowledging_keeps_secrets(
  edit a: State,
  edit b: State,
  edit tx: Tx,
  id: Text,
) -> ProofOnly<Bool> fails nothing {
  proved require look_alike(a, b, tx.user_id, a.calendar.today(tx.now))
  claim result

  me = access.learner_in(a, tx)
  from_a = outcome(() => withdrawals.acknowledge(edit a, edit tx, id))
  from_b = outcome(() => withdrawals.acknowledge(edit b, edit tx, id))
  proof_only(identical(from_a, from_b) and look_alike(a, b, me.id(), me.today))
}

// An answer changes nothing that anyone else may know, so it isn't copied to where they'd see it.
pub fn an_answer_is_hidden_from_others(
  edit db: State,
  edit tx: Tx,
  id: Text,
  choice: Text,
  other_id: Text,
  day: Date,
) -> ProofOnly<Bool> fails nothing {
  proved require other_id != tx.user_id
  claim result

  key: (Text, Date, Text) = (tx.user_id, db.calendar.today(tx.now), id)
  if outcome(() => today.answer(edit db, edit tx, id, choice)) is :replied(_) {
    proof same_count(db, old db, key, other_id, day)
  }

  proof_only(look_alike(old db, db, other_id, day))
}

// Nor does an opening.
pub fn an_opening_is_hidden_from_others(
  edit db: State,
  edit tx: Tx,
  id: Text,
  other_id: Text,
  day: Date,
) -> ProofOnly<Bool> fails nothing {
  proved require other_id != tx.user_id
  claim result

  _ = outcome(() => withdrawals.record_opening(edit db, edit tx, id))
  proof_only(look_alike(old db, db, other_id, day))
}
