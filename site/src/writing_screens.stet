// Where an officer writes a lesson.
import editing { Draft }
import router
import widgets/toasts
import ../../src/account
import ../../src/lessons { NewLesson }
import ./layout { Shell }
import ./lesson_fields { BulletinFields, QuestionFields }

view NewLessonScreen() at "/lessons/new" in Shell {
  live _officer = await Server.account.check_is_officer()
  var draft = Draft<NewLesson>.blank().preset((edit new) => {
    new.bulletin.topic.set(:general)
    for _ in 0..2 { _ = new.question.wrong.add() }
  })

  <title>"New lesson"</title>
  <hgroup>
    <h1>"New lesson"</h1>
    <p>"Check the question before you post. It can be withdrawn later, but not changed."</p>
  </hgroup>
  <form
    class="wide-form"
    edits={edit @draft}
    key={1}
    on.submit={
      id = await Server.lessons.post(form)
      form.reset()
      toasts.show("The lesson is on the board.", kind: :success)
      router.push("/lessons/{id}")
    }
  >
    <div class="panels">
      <BulletinFields bulletin={edit @draft.bulletin}/>
      <QuestionFields question={edit @draft.question}/>
    </div>
    <footer><button class="primary">"Post lesson"</button></footer>
  </form>
}
