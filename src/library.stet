// The lessons that are on the board, for anyone at the mine to read, with how they stand with each.
import time { Date }
import server/backend { Now, User }
import ./access { DatedPosting, Learner, Posting }
import ./state { State }
import ./withdrawals

// Where one person stands with a lesson. `was_missed` and `days_until_due` are none if they've
// never answered it. So are the days if it isn't for them, since it then doesn't come back.
pub data Standing {
  is_for_me: Bool,
  was_missed: Bool?,
  days_until_due: Int?,  // This is 0 for a lesson that's due or overdue.
}

pub data Entry { posting: Posting, standing: Standing }
pub data PastAnswer { day: Date, is_right: Bool }

pub data Reading {
  posting: DatedPosting,
  standing: Standing,
  has_opened: Bool,
  history: List<PastAnswer>,
}

// Gives the newest first.
export query list(user: User, db: State, now: Now) -> List<Entry> {
  me = access.learner(db, user, now)
  on_board = access.postings(db, me).filter(posting => posting.is_on_board())
  on_board.reversed().map(posting => Entry { posting, standing: standing_with(db, me, posting) })
}

export query one(user: User, db: State, now: Now, id: Text) -> Reading {
  claim if succeeds { result.has_opened == withdrawals.has_read(db, user.id, id) }
  claim if succeeds {
    db.lessons.row(id) is some(saved)
      and result.posting.posted_on == db.calendar.day_of(saved.posted_at)
  }

  me = access.learner(db, user, now)
  posting = access.posting(db, me, id)
  Reading {
    posting: posting.dated(db.calendar),
    standing: standing_with(db, me, posting),
    has_opened: access.has_opened(db, me, id),
    history: access.history(db, me, id)
      .map(it => PastAnswer { day: it.day, is_right: it.is_right() }),
  }
}

fn standing_with(db: State, me: Learner, posting: Posting) -> Standing {
  is_for_me = posting.is_for(access.own_areas(db, me))
  timing = access.timing(db, me, posting.id)
  comes_back = is_for_me and timing.progress is not none
  Standing {
    is_for_me,
    was_missed: timing.progress?.was_missed(),
    days_until_due: if comes_back { max(0, -timing.days_overdue(me.today)) } else { none },
  }
}
