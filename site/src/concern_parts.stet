// Raising a concern about a lesson, and the officers' list of them.
import calls
import icons { Icon }
import locale
import widgets/dialog
import ../../src/concerns { OpenConcern }

// `raised` is this person's concern about the lesson, if the officers haven't closed it yet.
pub view RaiseConcern(lesson_id: Text, raised: Text?) {
  var is_writing = false

  if raised is some(text) {
    <p class="muted note lines" role="status">"The safety officers have your note: “{text}”"</p>
  } else {
    <button class="ghost" on.click={@is_writing = true}>
      <Icon name={icons.flag}/>
      "Something wrong with this lesson?"
    </button>
  }
  if @is_writing {
    <dialog.Dialog aria-label="Tell the safety officers" on.close={@is_writing = false}>
      <form
        on.submit={
          await Server.concerns.raise(lesson_id, form)
          @is_writing = false
        }
      >
        <h2>"Tell the safety officers"</h2>
        <div>
          <label>"What seems wrong or unclear?" <textarea name="text" rows="3"></textarea></label>
        </div>
        <p class="muted">
          "They'll see your name and email address with it. If anyone is in danger now, tell your supervisor."
        </p>
        <footer>
          <button type="button" on.click={@is_writing = false}>"Cancel"</button>
          <button class="primary">"Send"</button>
        </footer>
      </form>
    </dialog.Dialog>
  }
}

// Draws nothing if there are none.
pub view ConcernList(items: List<OpenConcern>) {
  if not items.is_empty() {
    <div class="card stack">
      <h2>"Notes from the crew"</h2>
      <ul class="list concerns">
        for item in items key (item.lesson_id, item.user_id) { <ConcernRow item={item}/> }
      </ul>
    </div>
  }
}

view ConcernRow(item: OpenConcern) {
  live decision = calls.deciding_on(item.text)

  <li>
    <div class="note">
      <p class="lines">"“{item.text}”"</p>
      <small>
        // A name can hold anything, so the address is set apart from it.
        <bdi>{item.name}</bdi> ", " <strong>{item.email}</strong>
        ", {locale.date(item.raised_on, :month_and_day)}, about "
        <a href="/lessons/{item.lesson_id}">{item.title}</a>
      </small>
    </div>
    <button
      class="small"
      aria-label="Close {item.name}'s note about {item.title}, from {item.email}"
      on.click={await Server.concerns.close(item.lesson_id, item.user_id, @decision.seen)}
    >
      "Close"
    </button>
  </li>
}
