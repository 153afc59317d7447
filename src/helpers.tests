// What more than one file of tests needs. Each scene runs inside `play`, which is in main.tests.
//
// `Server.FILE.NAME(…)` makes the call that the page would. A client's `send` sends it and returns
// the result, or fails as it would on the page. `post_call` returns the whole reply.
import calls { Edit, Seen }
import tasks
import test_tabs { BrowserTab, css }
import time { Date }
import server/scenarios {
  Checkpoint, TestClient, anonymous, as_user, becomes_true, checkpoint, day, hour, last_as_reply,
  minute, wait,
}
import ./account
import ./area { Area, AreaName, Audience }
import ./areas
import ./calendar { Limit, StartHour }
import ./lesson { Bulletin, Question }
import ./lessons { NewLesson }
import ./library
import ./mine { Settings }
import ./people
import ./reset
import ./roles { Role }
import ./today

// ## People

// The settings in `play` add an admin, who is `signed_in("admin")`.
pub fn signed_in(name: Str) -> TestClient {
  signing_in = Server.account.sign_in("{name}@example.com", "a-password")
  as_user(name).with_login(anonymous().post_call(signing_in))
}

// Returns someone whom the admin has invited, and their account's id.
pub fn invited(name: Str, role: Role = :worker, area_ids: List<Text> = []) -> (TestClient, Text) {
  (admin, since) = (signed_in("admin"), checkpoint())
  admin.send(Server.people.invite(name, "{name}@example.com", role, area_ids))
  anonymous().send(Server.reset.set_password(mailed_code(name, since), "a-password"))
  (signed_in(name), id_of(admin, name))
}

pub fn joined(name: Str) -> TestClient { invited(name).0 }

pub fn worker_in(name: Str, area_ids: List<Text>) -> TestClient {
  invited(name, area_ids: area_ids).0
}

pub fn id_of(staff: TestClient, name: Str) -> Text {
  everyone = staff.send(Server.people.list())
  copy (everyone.first_where(it => it.email == "{name}@example.com") else panic("not listed")).id
}

// Returns the code that ends the link in the newest mail to them.
pub fn mailed_code(name: Str, since: Checkpoint) -> Text {
  to_them: Text = "MAIL {name.lower_ascii()}@example.com"
  expect becomes_true(20s, () => not since.outgoing_calls(to_them).is_empty())
  line = copy last_as_reply(since.outgoing_calls(to_them)).body.lines()[0]
  Text(line.cut('#').1 else panic("the mail starts with a link"))
}

// ## Days and settings
// A scene starts on Monday, March 1, 2027, just after 09:00 UTC.

pub fn march(number: Int) -> Date { Date.of(2027, 3, number) else panic("March has no such day") }

// Waits until just after this time in UTC.
pub fn wait_until(day_of_march: Int, hours: Int, minutes: Int = 0) {
  target = march(day_of_march).start_of_day() + hour * hours + minute * minutes + 1s
  wait(target - Clock.now())
}

pub fn change_settings(
  officer: TestClient,
  limit: Limit,
  zone: Str = "UTC",
  start_hour: StartHour = 0,
) {
  seen = officer.send(Server.mine.settings()).settings
  _ = officer.send(Server.mine.save(Edit.of(seen, Settings { limit, zone, start_hour })))
}

// ## Work areas

// Adds Pit, Plant and Office, and returns their ids.
pub fn three_areas(officer: TestClient) -> (Text, Text, Text) {
  (added(officer, "Pit"), added(officer, "Plant"), added(officer, "Office"))
}

pub fn added(officer: TestClient, name: Str) -> Text { officer.send(Server.areas.add(name)) }

pub fn renames(officer: TestClient, id: Str, from: AreaName, to: AreaName) {
  _ = officer.send(Server.areas.rename(id, Edit.of(from, to)))
}

pub fn removes(officer: TestClient, id: Str, name: Str) {
  officer.send(Server.areas.remove(Seen.of(Area { id, name })))
}

pub fn area_ids_of(officer: TestClient, name: Str) -> List<Text> {
  id = id_of(officer, name)
  officer.send(Server.people.list()).first_where(it => it.id == id)?.area_ids
    else panic("not listed")
}

// Makes these the person's only areas.
pub fn moves(officer: TestClient, name: Str, area_ids: List<Text>) {
  change = Edit.of(area_ids_of(officer, name), area_ids)
  _ = officer.send(Server.people.set_areas(id_of(officer, name), change))
}

// ## Lessons

// Every test lesson has the same three answers.
pub const right = "Stop and report it"
pub const wrong = "Carry on carefully"
pub const also_wrong = "Leave it for the next shift"

pub fn new_lesson(title: Str, is_critical: Bool = false) -> NewLesson {
  NewLesson {
    bulletin: Bulletin { title, body: "All about {title}.", topic: :ground, is_critical },
    question: Question {
      prompt: "What do you do about {title}?",
      right,
      wrong: [wrong, also_wrong],
      explanation: "It won't fix itself.",
    },
  }
}

// Returns the lesson's id.
pub fn posted(officer: TestClient, title: Str, is_critical: Bool = false) -> Text {
  officer.send(Server.lessons.post(new_lesson(title, is_critical)))
}

pub fn posted_for(
  officer: TestClient,
  title: Str,
  area_ids: List<Text>,
  is_critical: Bool = false,
) -> Text {
  var new = new_lesson(title, is_critical)
  new.bulletin.audience = :areas(area_ids)
  officer.send(Server.lessons.post(new))
}

pub fn sets_audience(officer: TestClient, id: Str, audience: Audience) {
  seen = officer.send(Server.lessons.as_written(id)).bulletin
  _ = officer.send(Server.lessons.update(id, Edit.of(seen, Bulletin { ..seen, audience })))
}

pub fn sets_critical(officer: TestClient, id: Str, is_critical: Bool) {
  seen = officer.send(Server.lessons.as_written(id)).bulletin
  _ = officer.send(Server.lessons.update(id, Edit.of(seen, Bulletin { ..seen, is_critical })))
}

// What a screen that shows this lesson would send to withdraw it.
pub fn as_seen(officer: TestClient, id: Str) -> Seen<Bulletin> {
  Seen.of(officer.send(Server.library.one(id)).posting.bulletin)
}

pub fn withdraws(officer: TestClient, id: Str, reason: Str = "The procedure has changed.") {
  officer.send(Server.lessons.withdraw(id, as_seen(officer, id), reason))
}

pub fn brings_back(officer: TestClient, id: Str) { officer.send(Server.lessons.bring_back(id)) }

pub fn titles_on_board(reader: TestClient) -> List<Text> {
  reader.send(Server.library.list()).map(it => Text(it.posting.bulletin.title))
}

// ## Lists and answers

pub fn titles_to_do(worker: TestClient) -> List<Text> {
  worker.send(Server.today.list()).to_do.map(it => Text(it.posting.bulletin.title))
}

// How many lessons are due, but are left for another day.
pub fn waiting(worker: TestClient) -> Int { worker.send(Server.today.list()).held_over }

pub fn answers(worker: TestClient, id: Str, choice: Str) {
  worker.send(Server.today.answer(id, choice))
}

// Has each of the crew give the answer at their position, or none where that's "".
pub fn crew_answers(crew: [TestClient], id: Str, choices: [Str]) {
  for i, choice in choices {
    if not choice.is_empty() { answers(crew[i], id, choice) }
  }
}

// Plays eight days, and returns the lessons' ids. Ed never answers.
// - Gas is critical, and is forgotten: 3 of its 4 reviews are missed.
// - Rock is known: 1 of its 4 reviews is missed.
// - Dust looks faulty: 3 of its 4 first readings chose the same wrong answer.
pub fn eight_days(officer: TestClient) -> (Text, Text, Text) {
  crew = ["ann", "bo", "cy", "di", "ed"].map(name => joined(name))
  (gas, rock, dust) =
    (posted(officer, "Gas", is_critical: true), posted(officer, "Rock"), posted(officer, "Dust"))
  crew_answers(crew, gas, [right, right, right, right])
  crew_answers(crew, rock, [right, right, right, right])
  crew_answers(crew, dust, [wrong, wrong, wrong, right])
  answers(officer, gas, wrong)
  wait(day * 6)
  crew_answers(crew, gas, [also_wrong, also_wrong, wrong, right])
  crew_answers(crew, rock, [right, right, right, wrong])
  wait(day)
  crew_answers(crew, gas, [right, also_wrong])
  (gas, rock, dust)
}

// ## On the page

// What a person's screen at this address shows in these elements.
pub fn shown(person: TestClient, address: Str, selector: Str) -> List<Text> {
  tab = person.open_tab(address)
  texts = tab.texts(css(selector))
  tab.close()
  texts
}

pub fn sign_in_by_form(tab: BrowserTab, name: Str, password: Str) {
  tab.type("Email", "{name}@example.com")
  tab.type("Password", password)
  tab.click("Sign in")
}

pub fn answer_by_form(tab: BrowserTab, choice: Str) {
  tab.click(choice)
  tab.click("Check my answer")
}

pub fn send_note_by_form(tab: BrowserTab, text: Str) {
  tab.click("Something wrong with this lesson?")
  tab.type("What seems wrong or unclear?", text)
  tab.click("Send")
}

pub fn fill_in_lesson(tab: BrowserTab) {
  tab.type("Title", "Misfires")
  tab.type("What to remember", "Never pull on a lead.")
  tab.type("Question", "You find a misfire. What next?")
  tab.type("Right answer", "Barricade it")
  tab.type("Wrong answer 1", "Pull it out")
  tab.type("Wrong answer 2", "Drill beside it")
}

pub fn pick_area(tab: BrowserTab, name: Str) {
  tab.type("Work areas", name)
  tab.click(css("[role=option]", text: name))
}

// ## Races

// Makes calls 0, 1 and 2 at once, and checks their results. The simulation tries only a few orders,
// so each call is also sent last, and `check_results` is told which one was.
pub fn race_of_three<T>(
  call: concurrent fn(Int) -> T fails calls.CallError,
  check_results: fn([T], Int?) fails calls.CallError,
) {
  last = each(none, some(0), some(1), some(2))
  simulate(only: [], () => {
    results = tasks.map_index(3, i => {
      if i == last { _ = tasks.sleep(1s) }
      call(i)
    })

    check_results(results, last)
  })
}
