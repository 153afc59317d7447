// Telling people that a lesson they read was faulty. Otherwise they'd go on believing it.
import calls
import server/backend { Now, Tx, User }
import ./access { Learner, Posting }
import ./state { State }

pub spec fn has_read(db: State, user_id: Text, id: Text) -> Bool {
  db.opened.row((user_id, id)) is not none or db.progress.row((user_id, id))?.owner == user_id
}

spec fn is_owed_notice(db: State, user_id: Text, id: Text) -> Bool {
  db.lessons.row(id)?.withdrawal is not none
    and has_read(db, user_id, id)
    and db.acknowledged.row((user_id, id)) is none
}

// The page calls this before it first shows someone a lesson. If that has just been withdrawn,
// they're shown the reason in its place, and need no notice.
export mutation record_opening(edit db: State, edit tx: Tx, id: Text) {
  claim succeeds == (old db).lessons.has(id)
  claim if succeeds and db.lessons.row(id)?.withdrawal is none { has_read(db, tx.user_id, id) }

  // Opening isn't answering, so nothing else changes.
  claim identical(db, State { ..old db, opened: db.opened })
  claim db.opened.differs_only_at((old db).opened, (tx.user_id, id))

  me = access.learner_in(db, tx)
  if access.posting(db, me, id).is_on_board() and not access.has_opened(db, me, id) {
    db.opened.insert((me.id(), id), tx.now)
  }
}

// The withdrawn lessons that this person had opened, and hasn't yet acknowledged.
export query unread(user: User, db: State, now: Now) -> List<Posting> {
  // Nobody is left believing a withdrawn lesson without having read why it was withdrawn.
  claim succeeds and every id: Text {
    if is_owed_notice(db, user.id, id) {
      any notice in result {
        notice.id == id and notice.withdrawal == db.lessons.row(id)?.withdrawal
      }
    }
  }

  claim succeeds and every notice in result { is_owed_notice(db, user.id, notice.id) }

  me = access.learner(db, user, now)
  access.postings(db, me).filter(posting => is_unread(db, me, posting))
}

pub fn is_unread(db: State, me: Learner, posting: Posting) -> Bool {
  not posting.is_on_board()
    and access.has_opened(db, me, posting.id)
    and not access.has_acknowledged(db, me, posting.id)
}

export mutation acknowledge(edit db: State, edit tx: Tx, id: Text) {
  // This dismisses one notice, and leaves the rest to be read.
  claim if succeeds { db.acknowledged.row((tx.user_id, id)) is not none }
  claim db.acknowledged.differs_only_at((old db).acknowledged, (tx.user_id, id))

  me = access.learner_in(db, tx)
  if access.posting(db, me, id).is_on_board() {
    fail calls.invalid("That lesson hasn't been withdrawn.")
  }

  db.acknowledged.put((me.id(), id), tx.now)
}
