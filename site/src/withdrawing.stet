// Taking a faulty lesson off the board, and saying that it has been.
import calls
import icons { Icon }
import locale
import widgets/dialog
import ../../src/access { DatedPosting, DatedWithdrawal, Posting }
import ../../src/lessons
import ../../src/withdrawals

pub view WithdrawButton(posting: DatedPosting) {
  live decision = calls.deciding_on(posting.bulletin)
  var is_asking = false

  <button on.click={@is_asking = true}><Icon name={icons.ban}/>"Withdraw"</button>
  if @is_asking {
    <dialog.Dialog aria-label="Withdraw this lesson?" on.close={@is_asking = false}>
      <form on.submit={await Server.lessons.withdraw(posting.id, @decision.seen, form)}>
        <h2>"Withdraw “{posting.bulletin.title}”?"</h2>
        <p>
          "It comes off every list at once, and can't be put back. You can then post a corrected version."
        </p>
        <ReasonField/>
        <footer>
          <button type="button" on.click={@is_asking = false}>"Keep it"</button>
          <button class="danger">"Withdraw it"</button>
        </footer>
      </form>
    </dialog.Dialog>
  }
}

view ReasonField() {
  <div>
    <label>
      "What was wrong with it?"
      <textarea
        name="reason"
        rows="2"
        placeholder="Everyone who has opened it is shown this."
      ></textarea>
    </label>
  </div>
}

pub view WithdrawnAlert(withdrawal: DatedWithdrawal) {
  <p class="alert danger lines">
    "Withdrawn on {locale.date(withdrawal.day)}: {withdrawal.reason}"
  </p>
}

// Draws a lesson's text, which is the children, only once the server knows that this person has
// opened it. If the text came first, a lost call would leave someone who had read it with no notice
// of its withdrawal. A withdrawn lesson shows the reason instead.
pub view OnceOpened(posting: DatedPosting, has_opened: Bool, children: view()) {
  if posting.withdrawal is some(withdrawal) {
    <WithdrawnAlert withdrawal={withdrawal}/>
  } else if has_opened {
    children()
  } else {
    <RecordOpening lesson_id={posting.id}/>
  }
}

view RecordOpening(lesson_id: Text) {
  var has_failed = false

  action record() {
    skip if running

    @has_failed = false
    await Server.withdrawals.record_opening(lesson_id) catch _ { @has_failed = true }
  }

  task record_at_once { record() }

  if @has_failed {
    <p class="alert danger" role="alert">
      "This lesson couldn't be opened. Check your signal, and try again."
    </p>
    <button on.click={record()}>"Try again"</button>
  } else {
    <p class="muted" role="status">"Opening…"</p>
  }
}

// For someone who had opened the lesson.
pub view WithdrawalNotice(posting: Posting) {
  <div class="card row notice">
    <div>
      <h2>"Don't rely on “{posting.bulletin.title}”"</h2>
      <p class="lines">
        "The safety officers have withdrawn it: {posting.withdrawal?.reason else ""}"
      </p>
    </div>
    <button on.click={await Server.withdrawals.acknowledge(posting.id)}>"Got it"</button>
  </div>
}
