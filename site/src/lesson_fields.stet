// The fields that an officer writes a lesson in.
import editing { Draft }
import icons { Icon }
import ../../share/topic { Topic }
import ../../src/lesson { Bulletin, Question }
import ./layout { Field }

pub view BulletinFields(edit bulletin: Draft<Bulletin>) {
  <section class="card stack">
    <h2>"The lesson"</h2>
    <Field label="Title" value={edit @bulletin.title} autocomplete="off"/>
    <div>
      <label>
        "What to remember"
        <textarea
          rows="4"
          placeholder="One point, in a few plain sentences."
          value={edit @bulletin.body}
        ></textarea>
      </label>
    </div>
    <label>
      "Topic"
      <select value={edit @bulletin.topic}>
        for topic in Topic.all { <option value={topic.name}>{topic.label}</option> }
      </select>
    </label>
    <div>
      <label>
        <input type="checkbox" role="switch" checked={edit @bulletin.is_critical}/>
        "Critical"
      </label>
      <small class="muted">
        "Critical lessons go to the top of each list, and return more often."
      </small>
    </div>
  </section>
}

pub view QuestionFields(edit question: Draft<Question>) {
  <section class="card stack">
    <h2>"The check question"</h2>
    <div>
      <label>"Question" <textarea rows="2" value={edit @question.prompt}></textarea></label>
    </div>
    <Field label="Right answer" class="right" value={edit @question.right} autocomplete="off"/>
    for i, _ in @question.wrong key i {
      <Field label="Wrong answer {i + 1}" value={edit @question.wrong[i]} autocomplete="off"/>
    }
    <div class="row">
      if @question.wrong.size < 3 {
        <button type="button" class="small" on.click={_ = @question.wrong.add()}>
          <Icon name={icons.plus}/>
          "Add a wrong answer"
        </button>
      }
      if @question.wrong.size > 1 {
        <button type="button" class="ghost small" on.click={_ = @question.wrong.pop()}>
          "Remove the last one"
        </button>
      }
    </div>
    <small class="muted">"The answers are shuffled, so don't write “all of the above”."</small>
    <div>
      <label>
        "Why that's right (optional)"
        <textarea
          rows="2"
          placeholder="Shown once they've answered."
          value={edit @question.explanation}
        ></textarea>
      </label>
    </div>
  </section>
}
