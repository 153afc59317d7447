// A person's list for the day.
import icons { Icon }
import locale
import ../../src/today { DayList, Done, ToDo }
import ../../src/withdrawals
import ./layout { Shell }
import ./lesson_parts { LessonRow, ResultBadge, in_days }
import ./withdrawing { WithdrawalNotice }

view TodayScreen() at "/today" in Shell {
  live list = await Server.today.list()
  live withdrawn = await Server.withdrawals.unread()

  <title>"Today"</title>
  <div class="stack reading">
    for posting in @withdrawn { <WithdrawalNotice posting={posting}/> }
    <Banner list={@list}/>
    if not @list.to_do.is_empty() {
      <h2>"To do"</h2>
      <ul class="lesson-rows to-do">
        for item in @list.to_do key item.posting.id { <ToDoRow item={item}/> }
      </ul>
    }
    if @list.held_over > 0 {
      <p class="muted held-over">
        "{@list.held_over.with_noun("more lesson is", "more lessons are")} waiting for another day, since today's list stops at {@list.limit}."
      </p>
    }
    if not @list.done.is_empty() {
      <h2>"Done today"</h2>
      <ul class="lesson-rows done">
        for item in @list.done key item.posting.id { <DoneRow item={item}/> }
      </ul>
    }
  </div>
}

view Banner(list: DayList) {
  live on_board = list.done.filter(it => it.posting.withdrawal is none)

  <div class="stack banner dark">
    <p class="muted">{locale.date(list.date, :full)}</p>
    if list.to_do.first() is some(first) {
      <h1>"{list.to_do.size.with_noun("lesson", "lessons")} before your shift"</h1>
      <Lamps done={list.done.size} left={list.to_do.size}/>
      <a class="button primary big" href="/today/{first.posting.id}">
        if list.done.is_empty() { "Start" } else { "Carry on" }
        <Icon name={icons.arrow_right}/>
      </a>
    } else if list.done.is_empty() {
      <h1>"Nothing is due today"</h1>
      <p>"New lessons will show up here, and so will the ones that are ready to come back."</p>
    } else {
      <h1>"You're done for today"</h1>
      <Lamps done={list.done.size} left={0}/>
      <p>
        if not @on_board.is_empty() {
          "You got {@on_board.count(it => it.is_right)} of {@on_board.size} right. "
        }
        "Have a safe shift."
      </p>
    }
  </div>
}

// Draws a lamp for each lesson on the list, which is lit once that's answered.
pub view Lamps(done: Int, left: Int) {
  <div class="lamps" role="img" aria-label="{done} of {done + left} done">
    for i in 0..done + left { <span class.lit={i < done}></span> }
  </div>
}

view ToDoRow(item: ToDo) {
  <LessonRow
    to="/today/{item.posting.id}"
    bulletin={item.posting.bulletin}
    note={why_listed(item)}
    is_brought_back={item.is_brought_back}
  >
    <Icon name={icons.chevron_right} class="muted"/>
  </LessonRow>
}

fn why_listed(item: ToDo) -> Text {
  reason = match item.stage {
    :new => "New"
    :review => "Back for a check"
    :retry => "Missed last time"
  }

  if item.days_overdue == 0 { return reason }
  "{reason} · {item.days_overdue.with_noun("day", "days")} overdue"
}

// An answer keeps its place on the day's list even if its lesson is then withdrawn, or stops
// being for this person.
view DoneRow(item: Done) {
  live is_withdrawn = item.posting.withdrawal is not none

  <LessonRow
    to="/today/{item.posting.id}"
    bulletin={item.posting.bulletin}
    note={what_next(item)}
    is_brought_back={item.is_brought_back}
  >
    if not @is_withdrawn { <ResultBadge is_right={item.is_right}/> }
  </LessonRow>
}

fn what_next(item: Done) -> Text {
  if item.posting.withdrawal is not none { return "Withdrawn" }
  if item.is_for_me { "Comes back {in_days(item.days_until_due)}" } else { "Not for your areas" }
}
