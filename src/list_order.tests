// The order of a worker's list. That of marked lessons is in bringing_back.tests.
import test_tabs { css }
import server/scenarios { day, wait }
import ./helpers {
  answers, brings_back, change_settings, joined, posted, posted_for, right, sets_audience,
  sets_critical, shown, signed_in, three_areas, titles_to_do, wait_until, waiting, withdraws,
  worker_in, wrong,
}
import ./main { play }
import ./today

// ## Critical lessons

test "after time away, overdue critical lessons come first" with scenarios {
  play(() => {
    (ann, officer) = (joined("ann"), signed_in("admin"))
    answers(ann, posted(officer, "Boots"), wrong)
    answers(ann, posted(officer, "Gas", is_critical: true), right)
    _ = posted(officer, "Fire", is_critical: true)
    change_settings(officer, 2)
    wait(day * 6)
    expect titles_to_do(ann) == ["Fire", "Gas"]
    expect ann.send(Server.today.list()).to_do.map(it => it.days_overdue) == [0, 4]
  })
}

test "a critical lesson that was never answered is overdue from the day after it's posted"
    with scenarios, test_tabs {
  play(() => {
    (ann, officer) = (joined("ann"), signed_in("admin"))
    change_settings(officer, 3)
    ids = ["A", "B", "C"].map(title => posted(officer, title, is_critical: true))
    for i, choice in [right, right, wrong] { answers(ann, ids[i], choice) }
    posted_on = each(8, 9, 10)
    wait_until(posted_on, 8)
    _ = posted(officer, "D", is_critical: true)
    wait_until(10, 9)

    tab = ann.open_tab("/today")
    expect tab.is_visible(
      "1 more lesson is waiting for another day, since today's list stops at 3."
    )
    if posted_on == 10 {
      expect tab.texts(css(".to-do a")) == ["C", "A", "B"]
    } else {
      expect tab.texts(css(".to-do a")) == ["C", "D", "A"]
      expect tab.texts(css(".to-do small"))
        == ["Missed last time · 8 days overdue", "New", "Back for a check · 7 days overdue"]
    }
  })
}

test "of the critical lessons that are due today, a miss is first and then a new one"
    with scenarios {
  play(() => {
    (bo, officer) = (joined("bo"), signed_in("admin"))
    ids = ["A", "B", "C"].map(title => posted(officer, title, is_critical: title != "C"))
    answers(bo, ids[0], right)
    wait(day)
    answers(bo, ids[1], wrong)
    wait(day)
    _ = posted(officer, "D", is_critical: true)
    expect titles_to_do(bo) == ["B", "D", "A", "C"]
  })
}

// A scene starts on March 1, so Cy joins a week later.
test "the critical lessons from before a new hire joined are overdue" with scenarios {
  play(() => {
    officer = signed_in("admin")
    change_settings(officer, 2)
    ids = ["A", "B", "C", "D"].map(title => posted(officer, title, is_critical: true))
    wait(day * 7)
    cy = joined("cy")
    expect titles_to_do(cy) == ["A", "B"]
    answers(cy, ids[0], wrong)
    answers(cy, ids[1], right)
    wait(day)
    expect titles_to_do(cy) == ["C", "D"] and waiting(cy) == 1
    for id in ids[2..] { answers(cy, id, right) }
    wait(day)
    expect titles_to_do(cy) == ["A", "B"]
  })
}

test "a new setting doesn't change whether a lesson was posted before today" with scenarios {
  play(() => {
    (ann, officer) = (joined("ann"), signed_in("admin"))
    (first_hour, next_hour, order) = each((4, 0, "Fire, Gas"), (0, 4, "Gas, Fire"))
    change_settings(officer, 5, start_hour: first_hour)
    answers(ann, posted(officer, "Gas", is_critical: true), wrong)
    wait_until(2, 2)
    _ = posted(officer, "Fire", is_critical: true)
    wait_until(2, 10)
    expect titles_to_do(ann).join(", ") == order
    change_settings(officer, 5, start_hour: next_hour)
    expect titles_to_do(ann).join(", ") == order
  })
}

// ## The day's new lesson

test "one new lesson a day goes ahead of the routine checks" with scenarios {
  play(() => {
    (ann, officer) = (joined("ann"), signed_in("admin"))
    ids = ["A", "B", "C", "D", "E"].map(title => posted(officer, title))
    for id in ids { answers(ann, id, right) }
    wait_until(2, 9)
    (f, _) = (posted(officer, "F"), posted(officer, "G"))
    wait_until(3, 9)
    expect titles_to_do(ann) == ["F", "A", "B", "C", "D"] and waiting(ann) == 2
    answers(ann, f, right)
    expect titles_to_do(ann) == ["A", "B", "C", "D"] and waiting(ann) == 2
    for id in ids[..4] { answers(ann, id, right) }
    wait_until(4, 9)
    expect titles_to_do(ann) == ["G", "E"]
  })
}

test "the day's new lesson is behind critical, marked and missed ones" with scenarios {
  play(() => {
    (ann, officer) = (joined("ann"), signed_in("admin"))
    ids = ["A", "B", "C", "D", "E"].map(title => posted(officer, title, is_critical: title == "A"))
    for i, id in ids {
      answers(ann, id, if i == 1 { wrong } else { right })
    }

    wait_until(2, 9)
    _ = (posted(officer, "F"), posted(officer, "G"))
    (limit, titles, left) = each((5, "A, C, B, F, D", 2), (3, "A, C, B", 4))
    change_settings(officer, limit)
    wait_until(3, 9)
    brings_back(officer, ids[2])
    expect titles_to_do(ann).join(", ") == titles and waiting(ann) == left
  })
}

test "the day's new lesson is the first that's ordinary, on the board and for me" with scenarios {
  play(() => {
    officer = signed_in("admin")
    (pit, plant, _) = three_areas(officer)
    ann = worker_in("ann", [pit])
    answers(ann, posted(officer, "A"), right)
    _ = (posted_for(officer, "B", [plant]), posted(officer, "C", is_critical: true))
    (d, e, _) = (posted(officer, "D"), posted(officer, "E"), posted(officer, "F"))
    wait_until(3, 9)
    expect titles_to_do(ann) == ["C", "D", "A", "E", "F"]
    brings_back(officer, d)
    expect titles_to_do(ann) == ["C", "D", "A", "E", "F"]
    answers(ann, d, each(right, wrong))
    expect titles_to_do(ann) == ["C", "A", "E", "F"]
    withdraws(officer, d)
    expect titles_to_do(ann) == ["C", "E", "A", "F"]
    sets_audience(officer, e, :areas([plant]))
    expect titles_to_do(ann) == ["C", "F", "A"]
  })
}

test "the next new lesson takes the turn of one that's answered and then made critical"
    with scenarios, test_tabs {
  play(() => {
    (ann, officer) = (joined("ann"), signed_in("admin"))
    answers(ann, posted(officer, "A"), right)
    wait_until(2, 9)
    (b, _, _) = (posted(officer, "B"), posted(officer, "C"), posted(officer, "D"))
    wait_until(3, 9)
    expect titles_to_do(ann) == ["B", "A", "C", "D"]
    answers(ann, b, right)
    expect titles_to_do(ann) == ["A", "C", "D"]
    sets_critical(officer, b, true)
    expect titles_to_do(ann) == ["C", "A", "D"]
    expect shown(ann, "/today", ".done :is(a, p)") == ["B", "Critical Comes back in 2 days"]
  })
}
