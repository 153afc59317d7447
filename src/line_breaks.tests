// What's written in several lines is shown in several lines. A test's questions about text all turn
// a line break into a space, so these measure heights, which has them run in Chromium.
import test_tabs { BrowserTab, css }
import server/scenarios { TestClient }
import ./account { joined, signed_in }
import ./lessons { new_lesson, right }
import ./main { play }
import ./today { answer_by_form }

data Writing { prompt: Text, explanation: Text, note: Text, reason: Text }

// The heights of all the elements that show this text's first line, with the innermost last.
fn heights(tab: BrowserTab, text: Str) -> List<F64> {
  tab.bounding_boxes(css("body *", showing: text.cut('\n').0)).map(it => it.height)
}

fn height(tab: BrowserTab, text: Str) -> F64 {
  heights(tab, text).last() else panic("it isn't shown")
}

// Takes a lesson from its posting to its withdrawal, and measures each text where it's shown.
fn heights_as_shown(ann: TestClient, officer: TestClient, writing: Writing) -> List<F64> {
  Writing { prompt, explanation, note, reason } = writing
  var new = new_lesson("A")
  new.question.prompt = prompt
  new.question.explanation = explanation
  id = officer.send(Server.lessons.post(new))

  phone = ann.open_tab("/today/{id}")
  var found: List<F64> = [height(phone, prompt)]
  answer_by_form(phone, right)
  phone.click("Something wrong with this lesson?")
  phone.type("What seems wrong or unclear?", note)
  phone.click("Send")
  report = officer.open_tab("/lessons/{id}")
  for tab in [copy phone, copy report] {
    found += [height(tab, prompt), height(tab, explanation), height(tab, note)]
  }

  report.click("Withdraw")
  report.type("What was wrong with it?", reason)
  report.click("Withdraw it")
  phone.visit("/today")
  found + [height(phone, reason), height(report, reason)]
}

test "a question, its explanation, a note and a reason keep their lines" with scenarios, test_tabs {
  set_time_limit(2m)
  play(() => {
    (ann, officer) = (joined("ann"), signed_in("admin"))
    one_line = heights_as_shown(ann, officer, Writing {
      prompt: "Why?",
      explanation: "Because.",
      note: "Vague.",
      reason: "Wrong.",
    })

    several = heights_as_shown(ann, officer, Writing {
      prompt: "Methane reads:\n1.0% at the face\n2.5% at the roof\nWhat now?",
      explanation: "1. Withdraw.\n2. Call the supervisor.",
      note: "The roof limit is lower.\nSee the new plan.",
      reason: "It's out of date.\nAsk first.",
    })

    expect List.filled_by(several.size, i => (several[i] / one_line[i]).round())
      == [4.0, 4.0, 2.0, 2.0, 4.0, 2.0, 2.0, 2.0, 2.0]
  })
}
