import test_tabs { css }
import server/scenarios { anonymous, day, kill, start, wait }
import ./helpers {
  also_wrong, answer_by_form, answers, as_seen, fill_in_lesson, joined, new_lesson, pick_area,
  posted, right, signed_in, three_areas, titles_on_board, titles_to_do, withdraws, worker_in, wrong,
}
import ./library
import ./main { play }
import ./overview
import ./reports
import ./today

test "only an officer can post a lesson, and only the crew can read it" with scenarios {
  play(() => {
    (officer, ann) = (signed_in("admin"), joined("ann"))
    _ = posted(officer, "Loose rock")
    expect posted(ann, "Rumors") fails e and e.kind is :forbidden
    expect titles_on_board(ann) == ["Loose rock"]
    expect titles_on_board(anonymous()) fails e and e.kind is :signed_out
  })
}

test "a lesson is posted once, even if it's sent again after the server is killed" with scenarios {
  play(() => {
    officer = signed_in("admin")
    same_call = officer.with_header("idempotency-key", "k1")
    id = posted(same_call, "Loose rock")
    kill()
    start([])
    expect posted(same_call, "Loose rock") == id
    expect titles_on_board(officer) == ["Loose rock"]
  })
}

test "no two answers may read the same" with scenarios {
  play(() => {
    var new = new_lesson("Loose rock")
    new.question.wrong = [wrong, each(" stop  and REPORT it ", "Carry on carefully")]
    expect signed_in("admin").send(Server.lessons.post(new)) fails e
      and e.message == "This is the same as another answer."
  })
}

test "an answer that was pasted from a document can't pass for a different one" with scenarios {
  play(() => {
    var new = new_lesson("Loose rock")
    new.question.right = "15 m from the café"
    new.question.wrong = [
      each("15\u{a0}m from the café", "15 m from the cafe\u{301}", "15 m from the ca\u{ad}fé"),
    ]
    expect signed_in("admin").send(Server.lessons.post(new)) fails e
      and e.message == "This is the same as another answer."
  })
}

// Each row has ways to write what a worker reads as one thing.
const spellings: List<List<Text>> = [
  ["a", "A", "a\u{ad}", "\u{200b}a", "a\u{200e}", "\u{2060}a\u{feff}"],
  ["é", "É", "e\u{301}", "E\u{301}", "e\u{200d}\u{301}"],
  ["e"],
  ["2"],
  ["²"],
  ["m 2", "m  2", "m\t2", "m\u{a0}2", "m\u{202f}2", "m \u{200b} 2", "m\u{3000}2"],
  ["m2"],
]

data Piece { row: u8, one_way: u8, another_way: u8 }

fn Piece.spelled(self, way: u8) -> Text {
  ways = spellings[Int(@row) % spellings.size]
  copy ways[Int(way) % ways.size]
}

test "two answers are refused exactly when they read the same" (
  first: Piece,
  second: Piece,
  other: Piece,
) {
  var question = new_lesson("Rock").question
  question.right = "{first.spelled(first.one_way)}{second.spelled(second.one_way)}"
  for last in [second, other] {
    question.wrong = [wrong, " {first.spelled(first.another_way)}{last.spelled(last.another_way)}"]
    reads_the_same = last.spelled(0) == second.spelled(0)
    expect (check_choices_differ(question) fails _) == reads_the_same
  }
}

test "only an officer can withdraw a lesson, and then it never comes back" with scenarios {
  play(() => {
    (officer, ann) = (signed_in("admin"), joined("ann"))
    rock = posted(officer, "Rock", is_critical: true)
    answers(ann, rock, wrong)
    expect withdraws(ann, rock) fails e and e.kind is :forbidden
    withdraws(officer, rock)
    expect withdraws(officer, rock) fails e and e.message.contains("already been withdrawn")

    wait(day)
    expect titles_to_do(ann).is_empty() and titles_on_board(ann).is_empty()
    expect answers(ann, rock, right) fails e and e.message.contains("has been withdrawn")
    expect officer.send(Server.overview.get()).answers.total() == 0
    expect officer.send(Server.reports.lesson(rock)).results.answers.missed == 1
  })
}

test "a withdrawn lesson gives up its place on a list, unless it was answered" with scenarios {
  play(() => {
    (officer, ann) = (signed_in("admin"), joined("ann"))
    ids = ["A", "B", "C", "D", "E", "F", "G"].map(title => posted(officer, title))
    answers(ann, ids[0], right)
    for id in ids[..2] { withdraws(officer, id) }
    expect titles_to_do(ann) == ["C", "D", "E", "F"]
  })
}

// ## Through the page

test "an officer posts a lesson" with scenarios, test_tabs {
  play(() => {
    officer = signed_in("admin")
    tab = officer.open_tab("/lessons/new")
    fill_in_lesson(tab)
    tab.type("Topic", "blasting")
    tab.click("Critical")
    tab.click("Post lesson")
    expect tab.is_visible("The lesson is on the board.")
    expect officer.send(Server.library.list())[0].posting.bulletin == Bulletin {
      title: "Misfires",
      body: "Never pull on a lead.",
      topic: :blasting,
      is_critical: true,
    }
  })
}

test "a mistake in a lesson is explained, and what was typed stays" with scenarios, test_tabs {
  play(() => {
    tab = signed_in("admin").open_tab("/lessons/new")
    fill_in_lesson(tab)
    tab.click("Add a wrong answer")
    tab.click("Post lesson")
    expect tab.texts(css(".field-error")) == ["Enter an answer of up to 160 characters."]

    tab.type("Wrong answer 3", "barricade it")
    tab.click("Post lesson")
    expect tab.texts(css(".field-error")) == ["This is the same as another answer."]
    expect tab.is_focused("Wrong answer 3") and tab.value("Title") == "Misfires"

    tab.click("Remove the last one")
    tab.click("Post lesson")
    expect tab.is_visible("The lesson is on the board.")
  })
}

test "a worker isn't offered the form" with scenarios, test_tabs {
  play(() => {
    expect not joined("ann").open_tab("/lessons/new").is_visible("Post lesson")
  })
}

test "an officer withdraws a lesson, and has to say why" with scenarios, test_tabs {
  play(() => {
    (officer, ann) = (signed_in("admin"), joined("ann"))
    (rock, gas) = (posted(officer, "Rock"), posted(officer, "Gas"))
    answers(ann, rock, wrong)
    answers(ann, gas, right)
    tab = officer.open_tab("/lessons/{rock}")
    tab.click("Withdraw")
    tab.click("Withdraw it")
    expect tab.is_visible("Say what's wrong, in up to 300 characters.")
    tab.type("What was wrong with it?", "Wrong distance.")
    tab.click("Withdraw it")
    notice = "Withdrawn on Mar 1, 2027: Wrong distance."
    expect tab.is_visible(notice) and not tab.is_visible("Withdraw")
    tab.visit("/lessons")
    expect tab.texts(css("td .status")) == ["On the board", "Withdrawn"]

    phone = ann.open_tab("/today")
    expect phone.texts(css(".done small")) == ["Withdrawn", "Comes back in 2 days"]
    expect phone.has_text(css(".banner"), "You got 1 of 1 right.")
    phone.visit(each("/today/{rock}", "/library/{rock}"))
    expect phone.is_visible(notice) and not phone.is_visible("All about Rock.")
    expect not phone.screen().contains(right)
  })
}

test "an answer that's overtaken by a withdrawal doesn't count" with scenarios, test_tabs {
  play(() => {
    (officer, ann) = (signed_in("admin"), joined("ann"))
    rock = posted(officer, "Rock")
    tab = ann.open_tab("/today/{rock}")
    tab.set_network(:late_request(2s))
    answer_by_form(tab, wrong)
    withdraws(officer, rock)
    wait(10s)
    expect tab.has_text(css("main"), "This lesson has been withdrawn")
    expect ann.send(Server.today.list()).done.is_empty()
  })
}

test "a corrected lesson starts from the withdrawn one, and is new to everyone"
    with scenarios, test_tabs {
  play(() => {
    (officer, ann) = (signed_in("admin"), joined("ann"))
    rock = posted(officer, "Rock")
    answers(ann, rock, right)
    withdraws(officer, rock)
    tab = officer.open_tab("/lessons/{rock}")
    tab.click("Post a corrected version")
    expect tab.value("Title") == "Rock" and tab.value("Wrong answer 2") == also_wrong
    tab.type("Right answer", "Bar it down")
    tab.click("Post lesson")
    expect tab.has_text(css(".picks li:first-child"), "Bar it down")
    expect ann.send(Server.today.list()).to_do[0].stage is :new
  })
}

test "making a lesson critical moves it up each list" with scenarios, test_tabs {
  play(() => {
    (officer, ann) = (signed_in("admin"), joined("ann"))
    (_, gas) = (posted(officer, "Rock"), posted(officer, "Gas"))
    tab = officer.open_tab("/lessons/{gas}")
    tab.click("Edit")
    tab.type("Title", "Methane")
    tab.click("Critical")
    tab.click("Save")
    expect tab.address() == "/lessons/{gas}" and titles_to_do(ann) == ["Methane", "Rock"]
  })
}

test "an edit saves just what was written, whichever way the critical mark goes" with scenarios {
  play(() => {
    (officer, was_critical, is_critical) =
      (signed_in("admin"), each(true, false), each(true, false))
    rock = posted(officer, "Rock", is_critical: was_critical)
    written = new_lesson("Slabs", is_critical).bulletin
    change = Edit.of(new_lesson("Rock", was_critical).bulletin, written)
    _ = officer.send(Server.lessons.update(rock, change))
    expect officer.send(Server.library.one(rock)).posting.bulletin == written
  })
}

test "an edit is refused from a worker, over a newer one, or after a withdrawal" with scenarios {
  play(() => {
    officer = signed_in("admin")
    rock = posted(officer, "Rock")
    (seen, as_posted) = (as_seen(officer, rock), new_lesson("Rock").bulletin)
    renaming = Server.lessons.update(rock, Edit.of(as_posted, new_lesson("Slabs").bulletin))
    expect joined("ann").send(renaming) fails e and e.kind is :forbidden

    _ = officer.send(Server.lessons.update(rock, Edit.of(as_posted, new_lesson("Scats").bulletin)))
    expect officer.send(renaming) fails e and e.code == "changed_elsewhere"
    expect officer.send(Server.lessons.withdraw(rock, seen, "A typo.")) fails e
      and e.code == "changed_elsewhere"

    withdraws(officer, rock)
    expect officer.send(renaming) fails e and e.message.contains("already been withdrawn")
  })
}

// ## Work areas

test "an officer chooses a lesson's areas, and is told how many workers it would be for"
    with scenarios, test_tabs {
  play(() => {
    officer = signed_in("admin")
    (pit, plant, office) = three_areas(officer)
    _ = (worker_in("ann", [pit]), worker_in("bo", [pit, plant]), worker_in("cy", [office]))
    _ = (joined("di"), posted(officer, "Rock"))
    tab = officer.open_tab("/lessons/new")
    fill_in_lesson(tab)
    expect tab.value("Who it's for") == "everyone" and tab.is_visible("It would be for 4 workers.")
    tab.type("Who it's for", "areas")
    tab.click("Post lesson")
    expect tab.texts(css(".field-error")) == ["Choose at least one area, or everyone."]

    pick_area(tab, "Plant")
    expect tab.is_visible("It would be for 2 workers.")
    tab.click("Post lesson")
    expect tab.is_visible("For: Plant")

    tab.click("Edit")
    pick_area(tab, "Pit")
    expect tab.is_visible("It would be for 3 workers.")
    tab.click("Save")
    tab.visit("/lessons")
    expect tab.texts(css("tbody td:nth-child(6)")) == ["Plant, Pit", "Everyone"]

    tab.click("Misfires")
    tab.click("Edit")
    for name in ["Plant", "Pit"] { tab.click("Remove: {name}") }
    tab.click("Save")
    expect tab.texts(css(".field-error")) == ["Choose at least one area, or everyone."]
    tab.type("Who it's for", "everyone")
    tab.click("Save")
    expect tab.is_visible("For: Everyone")
  })
}
