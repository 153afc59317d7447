// Where an officer writes a lesson, corrects a withdrawn one, or edits one that's on the board.
import editing { Draft }
import router
import widgets/toasts
import ../../src/account
import ../../src/area { Area }
import ../../src/areas
import ../../src/lessons { NewLesson }
import ./layout { BackLink, Shell }
import ./lesson_fields { BulletinFields, QuestionFields }

view NewLessonScreen() at "/lessons/new" in Shell {
  live _officer = await Server.account.check_is_officer()
  live all_areas = await Server.areas.list()

  <title>"New lesson"</title>
  <BackLink to="/lessons" label="Lessons"/>
  <hgroup>
    <h1>"New lesson"</h1>
    <p>"Check the question before you post. It can be withdrawn later, but not changed."</p>
  </hgroup>
  <PostingForm start={none} all_areas={@all_areas}/>
}

view CorrectionScreen(id: Text) at "/lessons/{id}/correct" in Shell {
  live original = await Server.lessons.as_written(id)
  live all_areas = await Server.areas.list()

  <title>"Corrected lesson"</title>
  <BackLink to="/lessons/{id}" label="The original"/>
  <hgroup>
    <h1>"Corrected lesson"</h1>
    <p>"This goes out as a new lesson, with figures of its own."</p>
  </hgroup>
  <PostingForm start={@original} all_areas={@all_areas}/>
}

view PostingForm(start: NewLesson?, all_areas: List<Area>) {
  var draft = Draft<NewLesson>.blank().preset((edit new) => {
    if start is some(original) {
      new.set(original)
    } else {
      new.bulletin.topic.set(:general)
      for _ in 0..2 { _ = new.question.wrong.add() }
    }
  })

  <form
    class="wide-form"
    edits={edit @draft}
    key={1}
    on.submit={
      id = await Server.lessons.post(form)
      form.reset()
      toasts.show("The lesson is on the board.", kind: :success)
      router.push("/lessons/{id}")
    }
  >
    <div class="panels">
      <BulletinFields bulletin={edit @draft.bulletin} all_areas={all_areas}/>
      <QuestionFields question={edit @draft.question}/>
    </div>
    <footer><button class="primary">"Post lesson"</button></footer>
  </form>
}

view EditScreen(id: Text) at "/lessons/{id}/edit" in Shell {
  live written = await Server.lessons.as_written(id)
  live all_areas = await Server.areas.list()
  var draft = Draft.of(@written.bulletin)

  <title>"Edit lesson"</title>
  <hgroup>
    <h1>"Edit lesson"</h1>
    <p>"Nobody is told of an edit. If the advice or the question is wrong, withdraw the lesson."</p>
  </hgroup>
  <form
    edits={edit @draft}
    key={id}
    on.submit={
      await Server.lessons.update(id, form)
      router.push("/lessons/{id}")
    }
  >
    <BulletinFields bulletin={edit @draft} all_areas={@all_areas}/>
    <footer>
      <button type="button" on.click={router.push("/lessons/{id}")}>"Cancel"</button>
      <button class="primary">"Save"</button>
    </footer>
  </form>
}
