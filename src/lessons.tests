import test_tabs { BrowserTab, css }
import server/scenarios { TestClient, anonymous, kill, start }
import ./account { joined, signed_in }
import ./main { play }
import ./library

// Every test lesson has the same three answers.
pub const right = "Stop and report it"
pub const wrong = "Carry on carefully"
pub const also_wrong = "Leave it for the next shift"

pub fn new_lesson(title: Str, is_critical: Bool = false) -> NewLesson {
  NewLesson {
    bulletin: Bulletin { title, body: "All about {title}.", topic: :ground, is_critical },
    question: Question {
      prompt: "What do you do about {title}?",
      right,
      wrong: [wrong, also_wrong],
      explanation: "It won't fix itself.",
    },
  }
}

// Returns the lesson's id.
pub fn posted(officer: TestClient, title: Str, is_critical: Bool = false) -> Text {
  officer.send(Server.lessons.post(new_lesson(title, is_critical)))
}

fn titles_on_board(reader: TestClient) -> List<Text> {
  reader.send(Server.library.list()).map(it => Text(it.posting.bulletin.title))
}

test "only an officer can post a lesson, and only the crew can read it" with scenarios {
  play(() => {
    (officer, ann) = (signed_in("admin"), joined("ann"))
    _ = posted(officer, "Loose rock")
    expect posted(ann, "Rumors") fails e and e.kind is :forbidden
    expect titles_on_board(ann) == ["Loose rock"]
    expect titles_on_board(anonymous()) fails e and e.kind is :signed_out
  })
}

test "a lesson is posted once, even if it's sent again after the server is killed" with scenarios {
  play(() => {
    officer = signed_in("admin")
    same_call = officer.with_header("idempotency-key", "k1")
    id = posted(same_call, "Loose rock")
    kill()
    start([])
    expect posted(same_call, "Loose rock") == id
    expect titles_on_board(officer) == ["Loose rock"]
  })
}

test "no two answers may read the same" with scenarios {
  play(() => {
    var new = new_lesson("Loose rock")
    new.question.wrong = [wrong, each(" stop  and REPORT it ", "Carry on carefully")]
    expect signed_in("admin").send(Server.lessons.post(new)) fails e
      and e.message == "This is the same as another answer."
  })
}

// ## Through the page

fn fill_in_lesson(tab: BrowserTab) {
  tab.type("Title", "Misfires")
  tab.type("What to remember", "Never pull on a lead.")
  tab.type("Question", "You find a misfire. What next?")
  tab.type("Right answer", "Barricade it")
  tab.type("Wrong answer 1", "Pull it out")
  tab.type("Wrong answer 2", "Drill beside it")
}

test "an officer posts a lesson" with scenarios, test_tabs {
  play(() => {
    officer = signed_in("admin")
    tab = officer.open_tab("/lessons/new")
    fill_in_lesson(tab)
    tab.type("Topic", "blasting")
    tab.click("Critical")
    tab.click("Post lesson")
    expect tab.is_visible("The lesson is on the board.")
    expect officer.send(Server.library.list())[0].posting.bulletin == Bulletin {
      title: "Misfires",
      body: "Never pull on a lead.",
      topic: :blasting,
      is_critical: true,
    }
  })
}

test "a mistake in a lesson is explained, and what was typed stays" with scenarios, test_tabs {
  play(() => {
    tab = signed_in("admin").open_tab("/lessons/new")
    fill_in_lesson(tab)
    tab.click("Add a wrong answer")
    tab.click("Post lesson")
    expect tab.texts(css(".field-error")) == ["Enter an answer of up to 160 characters."]

    tab.type("Wrong answer 3", "barricade it")
    tab.click("Post lesson")
    expect tab.texts(css(".field-error")) == ["This is the same as another answer."]
    expect tab.is_focused("Wrong answer 3") and tab.value("Title") == "Misfires"

    tab.click("Remove the last one")
    tab.click("Post lesson")
    expect tab.is_visible("The lesson is on the board.")
  })
}

test "a worker isn't offered the form" with scenarios, test_tabs {
  play(() => {
    expect not joined("ann").open_tab("/lessons/new").is_visible("Post lesson")
  })
}
