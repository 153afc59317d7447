// Who may see and do what. Queries and mutations get their rows from these functions, and don't
// test the user themselves. One that takes `Staff` is only for officers.
import server/backend { User }
import ./lesson { Bulletin, Lesson }
import ./state { State }

// A lesson without its question, which is all that a worker may browse.
pub data Posting { key id: Text, bulletin: Bulletin, posted_at: Moment }

fn Posting.new(id: Str, saved: Lesson) -> Posting {
  Posting { id, bulletin: saved.bulletin, posted_at: saved.posted_at }
}

// Gives the oldest first.
pub fn postings(db: State, _user: User) -> List<Posting> {
  db.lessons.all().map(row => Posting(row.key(), row.value()))
}
