// One lesson from the day's list: first its question, and then how the answer went.
import icons { Icon }
import locale
import ../../src/access { Quiz }
import ../../src/concerns
import ../../src/today { Outcome }
import ./concern_parts { RaiseConcern }
import ./layout { BackLink, Shell }
import ./lesson_parts { LessonText, Sheet, in_days }
import ./today_screen { Lamps }
import ./withdrawing { OnceOpened }

view QuestionScreen(id: Text) at "/today/{id}" in Shell {
  live card = await Server.today.card(id)
  live concern = await Server.concerns.mine(id)
  live bulletin = @card.posting.bulletin

  <title>{@bulletin.title}</title>
  <div class="stack reading">
    <div class="row progress">
      <BackLink to="/today" label="Today's list"/>
      <Lamps done={@card.done} left={@card.left}/>
    </div>
    <Sheet bulletin={@bulletin}>
      <OnceOpened posting={@card.posting} has_opened={@card.has_opened}>
        if @card.step is :asking(:review, _) {
          // With the text in view, this would check what they can read, and not what they remember.
          <p class="muted">
            "Try this one from memory. You'll see the lesson again once you've answered."
          </p>
        } else {
          <LessonText bulletin={@bulletin}/>
        }
      </OnceOpened>
    </Sheet>
    match @card.step {
      :asking(_, quiz) => if @card.has_opened { <QuestionForm id={id} quiz={quiz}/> }
      :answered(outcome) => {
        <Verdict outcome={outcome} is_for_me={@card.is_for_me}>
          <Onward next_id={@card.next_id}/>
        </Verdict>
        <RaiseConcern lesson_id={id} raised={@concern}/>
      }
      :closed(reason) => {
        <p class="alert">{reason}</p>
        <Onward next_id={@card.next_id}/>
      }
    }
  </div>
}

// Only the first answer counts, so a tap picks one and a button sends it. The device may be shared,
// so the pick isn't kept on it.
view QuestionForm(id: Text, quiz: Quiz) {
  <form data-never-store="" on.submit={await Server.today.answer(id, form)}>
    <fieldset name="choice">
      <legend class="lines">{quiz.prompt}</legend>
      for choice in quiz.choices {
        <label class="choice">
          <input type="radio" name="choice" value={choice} required/>{choice}
        </label>
      }
    </fieldset>
    <button class="primary big">"Check my answer"</button>
  </form>
}

view Verdict(outcome: Outcome, is_for_me: Bool, children: view()) {
  live solution = outcome.solution

  <div class="card stack verdict" class.right={outcome.is_right}>
    <h2 tabindex="-1" autofocus>
      if outcome.is_right {
        <Icon name={icons.circle_check}/>
        "That's right"
      } else {
        <Icon name={icons.rotate_ccw}/>
        "Not this time"
      }
    </h2>
    <p class="prompt lines">{@solution.prompt}</p>
    <dl>
      if not outcome.is_right {
        <div><dt>"You chose"</dt><dd>{@solution.chosen}</dd></div>
      }
      <div class="right"><dt>"The right answer"</dt><dd>{@solution.right}</dd></div>
    </dl>
    if not @solution.explanation.is_blank() { <p class="lines">{@solution.explanation}</p> }
    <p class="muted">
      if is_for_me {
        "This lesson comes back {in_days(outcome.days_until_due)}, on {locale.date(outcome.due_on, :month_and_day)}."
      } else {
        "This lesson is no longer for your areas."
      }
    </p>
    children()
  </div>
}

view Onward(next_id: Text?) {
  if next_id is some(id) {
    <a class="button primary big" href="/today/{id}">
      "Next lesson" <Icon name={icons.arrow_right}/>
    </a>
  } else {
    <a class="button primary big" href="/today">"Finish"</a>
  }
}
