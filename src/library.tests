import test_tabs { css }
import server/scenarios { day, wait }
import ./helpers {
  answers, joined, moves, new_lesson, posted, posted_for, right, signed_in, three_areas, worker_in,
  wrong,
}
import ./lessons
import ./main { play }

test "the library has every lesson, with the reader's own results" with scenarios, test_tabs {
  play(() => {
    (ann, bo, officer) = (joined("ann"), joined("bo"), signed_in("admin"))
    ids = ["Rock", "Gas", "Dust", "Fans", "Ladders", "Water"].map(title => posted(officer, title))
    answers(ann, ids[0], wrong)
    answers(ann, ids[1], right)
    answers(bo, ids[3], wrong)
    wait(day * 2)
    answers(ann, ids[1], right)
    answers(ann, ids[2], right)

    tab = ann.open_tab("/library")
    expect tab.texts(css(".stats dd")) == ["2", "1", "3"]
    expect tab.texts(css("main li a")) == ["Water", "Ladders", "Fans", "Dust", "Gas", "Rock"]
    expect tab.texts(css("main li small"))[2..]
      == ["Not answered yet", "Comes back in 2 days", "Comes back in 4 days", "Due now"]
    expect tab.texts(css("main li > .badge")) == ["Right", "Right", "Missed"]

    tab.type("Search", "about gas")
    expect tab.texts(css("main li a")) == ["Gas"]
    tab.type("Search", "dragons")
    expect tab.is_visible("No lesson mentions that.")
  })
}

test "a lesson shows the reader's own answers to it, and not its question"
    with scenarios, test_tabs {
  play(() => {
    (ann, bo, officer) = (joined("ann"), joined("bo"), signed_in("admin"))
    (rock, gas) = (posted(officer, "Rock"), posted(officer, "Gas"))
    answers(ann, rock, wrong)
    answers(ann, gas, right)
    answers(bo, rock, right)
    wait(day)
    answers(ann, rock, right)

    tab = ann.open_tab("/library/{rock}")
    expect tab.is_visible("All about Rock.") and not tab.screen().contains(right)
    expect tab.texts(css(".history li"))
      == ["Missed on Mar 1, 2027", "Right on Mar 2, 2027", "Comes back in 2 days"]
  })
}

test "an empty library says so" with scenarios, test_tabs {
  play(() => {
    expect joined("ann").open_tab("/library").is_visible("No lessons have been posted yet.")
  })
}

test "lessons for other areas come last, with their history but no return date, and aren't counted"
    with scenarios, test_tabs {
  play(() => {
    officer = signed_in("admin")
    (pit, plant, _) = three_areas(officer)
    (a, b) = (posted_for(officer, "A", [pit]), posted_for(officer, "B", [pit], is_critical: true))
    ann = worker_in("ann", [pit])
    answers(ann, a, right)
    answers(ann, b, wrong)
    moves(officer, "ann", [plant])
    wait(day)

    tab = ann.open_tab("/library")
    expect tab.texts(css("main :is(h2, li a)")) == ["For other areas", "B", "A"]
    expect tab.texts(css("main li small")) == ["Not for your areas", "Not for your areas"]
    expect tab.texts(css("main li > .badge")) == ["Missed", "Right"]
    expect tab.texts(css(".stats dd")) == ["0", "0", "0"]
    tab.visit("/library/{a}")
    expect tab.texts(css(".history li")) == ["Right on Mar 1, 2027", "Not for your areas"]

    _ = (posted(officer, "C"), posted_for(officer, "D", [plant]), posted_for(officer, "E", [pit]))
    tab.visit("/library")
    expect tab.texts(css("main :is(h2, li a)")) == ["D", "C", "For other areas", "E", "B", "A"]
    expect tab.texts(css(".stats dd")) == ["0", "0", "2"]
  })
}

test "a search finds a topic in any area, leaves the totals alone, and never finds an answer"
    with scenarios, test_tabs {
  play(() => {
    officer = signed_in("admin")
    (pit, plant, _) = three_areas(officer)
    for title in ["A", "B", "C"] {
      var new = new_lesson(title)
      new.bulletin.topic = if title == "B" { :ground } else { :blasting }
      if title == "C" { new.bulletin.audience = :areas([plant]) }
      _ = officer.send(Server.lessons.post(new))
    }

    tab = worker_in("ann", [pit]).open_tab("/library")
    tab.type("Search", " explosives ")
    expect tab.texts(css("main :is(h2, li a)")) == ["A", "For other areas", "C"]
    expect tab.texts(css(".stats > :last-child > *")) == ["To come", "2"]
    tab.type("Search", right)
    expect tab.is_visible("No lesson mentions that.")
  })
}
