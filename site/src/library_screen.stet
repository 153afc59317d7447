// Every lesson on the board.
import ../../src/library
import ./layout { Shell }

view LibraryScreen() at "/library" in Shell {
  live postings = await Server.library.list()

  <title>"Library"</title>
  <h1>"Library"</h1>
  if @postings.is_empty() { <p class="empty">"No lessons have been posted yet."</p> }
  <ul class="list">
    for posting in @postings { <li>{posting.bulletin.title}</li> }
  </ul>
}
