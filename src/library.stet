// The lessons that are on the board, for anyone at the mine to read.
import server/backend { Now, User }
import ./access { Posting }
import ./state { State }

// Gives the newest first.
export query list(user: User, db: State, now: Now) -> List<Posting> {
  access.postings(db, access.learner(db, user, now)).reversed()
}
