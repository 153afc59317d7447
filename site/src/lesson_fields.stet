// The fields that an officer writes a lesson in.
import editing { Draft }
import icons { Icon }
import ../../share/topic { Topic }
import ../../src/area { Area, Audience }
import ../../src/areas
import ../../src/lesson { Bulletin, Question }
import ./area_parts { AreaPicker }
import ./layout { Field }

pub view BulletinFields(edit bulletin: Draft<Bulletin>, all_areas: List<Area>) {
  <section class="card stack">
    <h2>"The lesson"</h2>
    <Field label="Title" value={edit @bulletin.title} autocomplete="off"/>
    <div>
      <label>
        "What to remember"
        <textarea
          rows="4"
          placeholder="One point, in a few plain sentences."
          value={edit @bulletin.body}
        ></textarea>
      </label>
    </div>
    <label>
      "Topic"
      <select value={edit @bulletin.topic}>
        for topic in Topic.all { <option value={topic.name}>{topic.label}</option> }
      </select>
    </label>
    <div>
      <label>
        <input type="checkbox" role="switch" checked={edit @bulletin.is_critical}/>
        "Critical"
      </label>
      <small class="muted">
        "Critical lessons go to the top of each list, and return more often."
      </small>
    </div>
    <AudienceFields audience={edit @bulletin.audience} all_areas={all_areas}/>
  </section>
}

view AudienceFields(edit audience: Draft<Audience>, all_areas: List<Area>) {
  <label>
    "Who it's for"
    <select value={edit @audience}>
      <option value="everyone">"Everyone"</option>
      <option value="areas">"Some work areas"</option>
    </select>
  </label>
  if @audience.areas.is_on() {
    <div>
      <AreaPicker
        all_areas={all_areas}
        ids={@audience.areas.value() else []}
        form-part={edit @audience.areas}
        on.choose={
          // The draft may be empty for a while, though its value may not.
          if value.is_empty() { @audience.areas.clear() } else { @audience.areas.set(value) }
        }
      />
      <small class="muted">"It also goes to anyone who has no area."</small>
    </div>
  }
  <p class="muted reach" role="status">
    if @audience.value() is some(chosen) { <WorkerCount audience={chosen}/> }
  </p>
}

view WorkerCount(audience: Audience) {
  live count = Server.areas.count_workers(audience)

  if @count is some(count) { "It would be for {count.with_noun("worker", "workers")}." }
}

pub view QuestionFields(edit question: Draft<Question>) {
  <section class="card stack">
    <h2>"The check question"</h2>
    <div>
      <label>"Question" <textarea rows="2" value={edit @question.prompt}></textarea></label>
    </div>
    <Field label="Right answer" class="right" value={edit @question.right} autocomplete="off"/>
    for i, _ in @question.wrong key i {
      <Field label="Wrong answer {i + 1}" value={edit @question.wrong[i]} autocomplete="off"/>
    }
    <div class="row">
      if @question.wrong.size < 3 {
        <button type="button" class="small" on.click={_ = @question.wrong.add()}>
          <Icon name={icons.plus}/>
          "Add a wrong answer"
        </button>
      }
      if @question.wrong.size > 1 {
        <button type="button" class="ghost small" on.click={_ = @question.wrong.pop()}>
          "Remove the last one"
        </button>
      }
    </div>
    <small class="muted">"The answers are shuffled, so don't write “all of the above”."</small>
    <div>
      <label>
        "Why that's right (optional)"
        <textarea
          rows="2"
          placeholder="Shown once they've answered."
          value={edit @question.explanation}
        ></textarea>
      </label>
    </div>
  </section>
}
