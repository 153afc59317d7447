// The lessons that are on the board, for anyone at the mine to read, with how they stand with each.
import time { Date }
import server/backend { Now, User }
import ./access { Learner, Posting }
import ./state { State }
import ./withdrawals { DatedWithdrawal }

// `days_until_due` is 0 for a lesson that's due or overdue. It's none for one that isn't for them,
// since that doesn't come back.
pub data Standing { was_missed: Bool, days_until_due: Int? }

// `standing` is none if they've never answered the lesson.
pub data Entry { posting: Posting, is_for_me: Bool, standing: Standing? }

pub data PastAnswer { day: Date, is_right: Bool }

pub data Reading {
  entry: Entry,
  posted_on: Date,
  withdrawal: DatedWithdrawal?,
  has_opened: Bool,
  history: List<PastAnswer>,
}

// Gives the newest first.
export query list(user: User, db: State, now: Now) -> List<Entry> {
  me = access.learner(db, user, now)
  on_board = access.postings(db, me).filter(posting => posting.is_on_board())
  on_board.reversed().map(posting => entry_for(db, me, posting))
}

export query one(user: User, db: State, now: Now, id: Text) -> Reading {
  claim if succeeds { result.has_opened == withdrawals.has_read(db, user.id, id) }
  claim if succeeds {
    result.posted_on == db.calendar.day_of(result.entry.posting.posted_at)
  }

  me = access.learner(db, user, now)
  posting = access.posting(db, me, id)
  Reading {
    entry: entry_for(db, me, posting),
    posted_on: db.calendar.day_of(posting.posted_at),
    withdrawal: withdrawals.dated(posting.withdrawal, db.calendar),
    has_opened: access.has_opened(db, me, id),
    history: access.history(db, me, id)
      .map(it => PastAnswer { day: it.day, is_right: it.is_right() }),
  }
}

fn entry_for(db: State, me: Learner, posting: Posting) -> Entry {
  is_for_me = posting.is_for(access.own_areas(db, me))
  timing = access.timing(db, me, posting.id)
  standing = timing.progress.map(progress => Standing {
    was_missed: progress.was_missed(),
    days_until_due: if is_for_me { max(0, -timing.days_overdue(me.today)) } else { none },
  })

  Entry { posting, is_for_me, standing }
}
