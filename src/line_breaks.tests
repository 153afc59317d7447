// What's written in several lines is shown in several lines. A test's questions about text all turn
// a line break into a space, so these measure heights, which has them run in Chromium.
import test_tabs { BrowserTab, css }
import server/scenarios { TestClient }
import ./concerns
import ./helpers {
  answer_by_form, answers, joined, new_lesson, right, send_note_by_form, signed_in, withdraws,
}
import ./lessons
import ./main { play }

data Writing { prompt: Text, explanation: Text, note: Text, reason: Text }

// The heights of all the elements that show this text's first line, with the innermost last.
fn heights(tab: BrowserTab, text: Str) -> List<F64> {
  target = css("body *", showing: text.cut('\n').0)
  if tab.count(target) == 0 { [] } else { tab.bounding_boxes(target).map(it => it.height) }
}

fn height(tab: BrowserTab, text: Str) -> F64 {
  heights(tab, text).last() else panic("it isn't shown")
}

// Takes a lesson from its posting to its withdrawal, and measures each text where it's shown.
fn heights_as_shown(ann: TestClient, officer: TestClient, writing: Writing) -> List<F64> {
  Writing { prompt, explanation, note, reason } = writing
  var new = new_lesson("A")
  new.question.prompt = prompt
  new.question.explanation = explanation
  id = officer.send(Server.lessons.post(new))

  phone = ann.open_tab("/today/{id}")
  var found: List<F64> = [height(phone, prompt)]
  answer_by_form(phone, right)
  send_note_by_form(phone, note)
  report = officer.open_tab("/lessons/{id}")
  for tab in [copy phone, copy report] {
    found += [height(tab, prompt), height(tab, explanation), height(tab, note)]
  }

  report.click("Withdraw")
  report.type("What was wrong with it?", reason)
  report.click("Withdraw it")
  phone.visit("/today")
  found + [height(phone, reason), height(report, reason)]
}

test "a question, its explanation, a note and a reason keep their lines" with scenarios, test_tabs {
  set_time_limit(2m)
  play(() => {
    (ann, officer) = (joined("ann"), signed_in("admin"))
    one = heights_as_shown(ann, officer, Writing {
      prompt: "P1",
      explanation: "E1",
      note: "N1",
      reason: "R1",
    })

    two = heights_as_shown(ann, officer, Writing {
      prompt: "P2\n.",
      explanation: "E2\n.",
      note: "N2\n.",
      reason: "R2\n.",
    })

    several = heights_as_shown(ann, officer, Writing {
      prompt: "Methane reads:\n1.0% at the face\n2.5% at the roof\nWhat now?",
      explanation: "1. Withdraw.\n2. Call the supervisor.",
      note: "The roof limit is lower.\nSee the new plan.",
      reason: "It's out of date.\nAsk first.",
    })

    // A box may have padding, so a line's height is what the second one adds.
    expect List.filled_by(
      several.size,
      i => 1.0 + ((several[i] - one[i]) / (two[i] - one[i])).round(),
    ) == [4.0, 4.0, 2.0, 2.0, 4.0, 2.0, 2.0, 2.0, 2.0]
  })
}

type Stage = asked | answered | withdrawn

// Twenty lines that would fit on one if they were run together.
fn column(word: Str) -> Text { "{word}{"\n.".repeat(19)}" }

// Add any new screen, or any new box for several lines, to this.
test "no screen runs together the lines of anything that's written in a box"
    with scenarios, test_tabs {
  set_time_limit(2m)
  texts = ["BODY", "PROMPT", "EXPLANATION", "NOTE", "REASON"].map(word => column(word))
  play(() => {
    (ann, officer) = (joined("ann"), signed_in("admin"))
    var new = new_lesson("A")
    new.bulletin.body = texts[0]
    new.question.prompt = texts[1]
    new.question.explanation = texts[2]
    id = officer.send(Server.lessons.post(new))
    (phone, office) = (ann.open_tab("/"), officer.open_tab("/"))
    screens: [(BrowserTab, Text)] = [
      (copy phone, "/today"),
      (copy phone, "/today/{id}"),
      (copy phone, "/library"),
      (copy phone, "/library/{id}"),
      (copy office, "/overview"),
      (copy office, "/lessons"),
      (copy office, "/lessons/{id}"),
    ]

    var seen = Set<Text>()
    for stage in Stage.all {
      if stage is :answered {
        answers(ann, id, right)
        ann.send(Server.concerns.raise(id, texts[3]))
      } else if stage is :withdrawn {
        withdraws(officer, id, reason: texts[4])
      }

      for (tab, address) in screens {
        tab.visit(address)
        for text in texts {
          for pixels in heights(tab, text) {
            expect pixels >= 20.0 * 16.0
            seen.add(text)
          }
        }
      }
    }

    expect seen.size == texts.size
  })
}
