// Telling people that a lesson they learned was faulty. Otherwise they'd go on believing it.
import calls
import server/backend { Now, Tx, User }
import ./access { Learner, Posting }
import ./state { State }

spec fn is_owed_notice(db: State, user_id: Text, id: Text) -> Bool {
  db.lessons.row(id)?.withdrawal is not none
    and db.progress.row((user_id, id))?.owner == user_id
    and db.acknowledged.row((user_id, id)) is none
}

// The withdrawn lessons that this person has answered, and hasn't yet acknowledged.
export query unread(user: User, db: State, now: Now) -> List<Posting> {
  // Nobody is left believing a withdrawn lesson without having read why it was withdrawn.
  claim succeeds and every id: Text {
    if is_owed_notice(db, user.id, id) {
      any notice in result {
        notice.id == id and notice.withdrawal == db.lessons.row(id)?.withdrawal
      }
    }
  }

  claim succeeds and every notice in result { is_owed_notice(db, user.id, notice.id) }

  me = access.learner(db, user, now)
  withdrawn = access.postings(db, me).filter(posting => not posting.is_on_board())
  withdrawn.map(posting => if_unread(db, me, posting)).filter_map(it => it)
}

fn if_unread(db: State, me: Learner, posting: Posting) -> Posting? {
  has_answered = access.progress(db, me, posting.id) is not none
  if has_answered and not access.has_acknowledged(db, me, posting.id) { posting } else { none }
}

export mutation acknowledge(edit db: State, edit tx: Tx, id: Text) {
  // This dismisses one notice, and leaves the rest to be read.
  claim if succeeds { db.acknowledged.row((tx.user_id, id)) is not none }
  claim db.acknowledged.differs_only_at((old db).acknowledged, (tx.user_id, id))

  me = access.learner_in(db, tx)
  if access.posting(db, me, id).is_on_board() {
    fail calls.invalid("That lesson hasn't been withdrawn.")
  }

  db.acknowledged.put((me.id(), id), tx.now)
}
