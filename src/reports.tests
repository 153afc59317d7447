import test_tabs { css }
import server/scenarios { TestClient, day, wait }
import ./areas
import ./helpers {
  also_wrong, answers, crew_answers, eight_days, invited, joined, moves, posted, posted_for, right,
  shown, signed_in, three_areas, titles_to_do, wait_until, withdraws, worker_in, wrong,
}
import ./main { play }
import ./overview
import ./people
import ./withdrawals

test "a lesson's report has the crew's figures, and not the officer's own answer"
    with scenarios, test_tabs {
  play(() => {
    officer = signed_in("admin")
    (gas, rock, dust) = eight_days(officer)
    tab = officer.open_tab("/lessons/{gas}")
    expect tab.texts(css(".stats dd")) == [
      "4 of 5", "workers have answered it",
      "100%", "4 of 4 in the last 8 weeks",
      "75%", "3 of 4 in the last 8 weeks",
    ]
    expect tab.texts(css(".picks p > :first-child")) == [right, also_wrong, wrong]
    expect tab.texts(css(".picks b")) == ["6 · 60%", "3 · 30%", "1 · 10%"]
    expect (tab.attribute(css(".picks li:nth-child(2) .bar > span"), "style") else "").contains(
      "30%"
    )
    expect tab.texts(css(".weeks b"))[5..] == ["–", "63%", "50%"]
    expect tab.name_of(css(".weeks li:nth-child(7) .column")) == "Week of Mar 1: 5 right, 3 missed"
    expect (tab.attribute(css(".weeks li:nth-child(7) .good"), "style") else "").contains(
      "height: 5"
    )
    expect tab.attribute(css(".weeks li:nth-child(7) b + span"), "style") == "height: 3rem;"
    expect tab.count(css(".alert")) == 1 and tab.has_text(css(".alert"), "is being forgotten")

    tab.visit("/lessons/{rock}")
    expect tab.count(css(".alert")) == 0
    tab.visit("/lessons/{dust}")
    expect tab.count(css(".alert")) == 1 and tab.has_text(css(".alert"), "Check this lesson.")
  })
}

test "a week's counts can be read with only a keyboard" with scenarios, test_tabs {
  play(() => {
    officer = signed_in("admin")
    rock = posted(officer, "Rock")
    crew_answers(["ann", "bo", "cy"].map(name => joined(name)), rock, [right, right, wrong])
    tab = officer.open_tab(each("/overview", "/lessons/{rock}"))
    for _ in 0..40 {
      if not tab.is_focused(css(".weeks li:last-child .column")) { tab.press("tab") }
    }

    wait(1s)
    expect tab.texts(css("[role=tooltip]")) == ["Week of Mar 1: 2 right, 1 missed"]
  })
}

test "the table has each lesson's figures, and sorts by them" with scenarios, test_tabs {
  play(() => {
    officer = signed_in("admin")
    _ = (eight_days(officer), posted(officer, "Fans"))
    tab = officer.open_tab("/lessons")
    expect tab.texts(css(".row-link")) == ["Fans", "Dust", "Rock", "Gas"]
    expect tab.texts(css("td .status"))
      == ["On the board", "Looks faulty", "On the board", "Being forgotten"]
    expect tab.texts(css("tbody td:nth-child(3)")) == ["0", "4", "8", "10"]
    expect tab.texts(css("tbody td:nth-child(4)")) == ["–", "25%", "88%", "60%"]
    expect tab.texts(css("tbody td:nth-child(5)")) == ["–", "–", "25%", "75%"]

    tab.click("Right")
    expect tab.texts(css(".row-link")) == ["Dust", "Gas", "Rock", "Fans"]
  })
}

test "answers drop out of the figures after eight weeks" with scenarios {
  play(() => {
    rock = posted(signed_in("admin"), "Rock")
    answers(joined("ann"), rock, wrong)
    wait(day * 55)
    expect signed_in("admin").send(Server.reports.lesson(rock)).results.answers.missed == 1
    wait(day)
    report = signed_in("admin").send(Server.reports.lesson(rock))
    expect report.results.answers.total() == 0 and report.reached == 1
  })
}

test "the crew leaves out officers, leavers and those who haven't joined yet" with scenarios {
  play(() => {
    (officer, _, (bo, bo_id)) = (signed_in("admin"), joined("ann"), invited("bo"))
    rock = posted(officer, "Rock")
    answers(bo, rock, right)
    officer.send(Server.people.set_disabled(bo_id, true))
    officer.send(Server.people.invite("Cy", "cy@example.com", :worker, []))
    report = officer.send(Server.reports.lesson(rock))
    expect report.reached == 0 and report.audience_size == 1
  })
}

test "a withdrawn lesson loses its warnings and leaves the overview, but keeps its figures"
    with scenarios, test_tabs {
  play(() => {
    (officer, crew) = (signed_in("admin"), ["ann", "bo", "cy"].map(name => joined(name)))
    a = posted(officer, "A")
    for (day_of_march, choice) in [(1, wrong), (2, right), (4, wrong)] {
      wait_until(day_of_march, 10)
      crew_answers(crew, a, [choice, choice, choice])
    }

    flagged = ".alert a, .forgotten a, .mistakes b"
    expect shown(officer, "/lessons", "td .status") == ["Looks faulty"]
    expect shown(officer, "/overview", flagged) == ["A", "A", "6 of 9"]
    expect shown(officer, "/lessons/{a}", ".alert").map(it => Text(it.cut('.').0))
      == ["Check this lesson", "This lesson is being forgotten"]

    withdraws(officer, a)
    expect shown(officer, "/lessons", "td .status") == ["Withdrawn"]
    expect shown(officer, "/overview", flagged).is_empty()
    expect shown(officer, "/lessons/{a}", ".alert")
      == ["Withdrawn on Mar 4, 2027: The procedure has changed."]
    expect shown(officer, "/lessons/{a}", ".stats dt + dd") == ["3 of 3", "0%", "100%"]
  })
}

test "a worker can't open a report" with scenarios {
  play(() => {
    rock = posted(signed_in("admin"), "Rock")
    expect joined("ann").send(Server.reports.lesson(rock)) fails e and e.kind is :forbidden
  })
}

// ## Who has yet to answer

// What a lesson's report shows under "Reached", and then the names and addresses on it.
fn reach_of(officer: TestClient, id: Str) -> List<Text> {
  shown(officer, "/lessons/{id}", ".stats > :first-child dt + dd, .yet-to-answer td")
}

test "a critical lesson's report names the current workers whom it's for, until they answer it"
    with scenarios, test_tabs {
  play(() => {
    (pit, plant, _) = three_areas(signed_in("admin"))
    ((gus, _), di, _) = (invited("gus", :officer, [pit]), joined("di"), worker_in("ed", [plant]))
    (ann, bo) = (worker_in("ann", [pit]), worker_in("bo", [pit]))
    (cy, cy_id) = invited("cy", area_ids: [pit])
    gus.send(Server.people.invite("flo", "flo@example.com", :worker, [pit]))
    a = posted_for(gus, "A", [pit], is_critical: true)
    answers(ann, a, right)
    answers(bo, a, wrong)
    cy.send(Server.withdrawals.record_opening(a))
    expect gus.send(Server.areas.count_workers(:areas([pit]))) == 4
    expect reach_of(gus, a) == ["2 of 4", "cy", "cy@example.com", "di", "di@example.com"]
    expect gus.open_tab("/overview").texts(css(".unanswered :is(a, b)")) == ["A", "2 yet to answer"]

    moves(gus, "bo", [plant])
    expect reach_of(gus, a) == ["1 of 3", "cy", "cy@example.com", "di", "di@example.com"]
    expect gus.send(Server.reports.lesson(a)).results.answers == Score { right: 1, missed: 1 }

    gus.send(Server.people.set_disabled(cy_id, true))
    answers(di, a, wrong)
    expect reach_of(gus, a) == ["2 of 2"]
    expect gus.open_tab("/overview").count(css(".unanswered")) == 0
    expect ann.send(Server.reports.lesson(a)) fails e and e.kind is :forbidden
    expect ann.send(Server.overview.get()) fails e and e.kind is :forbidden
  })
}

test "an ordinary or a withdrawn lesson names nobody" with scenarios, test_tabs {
  play(() => {
    officer = signed_in("admin")
    (pit, plant, office) = three_areas(officer)
    _ = (worker_in("ann", [pit]), worker_in("bo", [pit, plant]), worker_in("cy", [office]))
    (_, is_critical) = (joined("di"), each(false, true))
    c = posted_for(officer, "C", [plant], is_critical)
    if is_critical { withdraws(officer, c) }
    expect reach_of(officer, c) == ["0 of 2"]
    expect officer.send(Server.overview.get()).unanswered.is_empty()
  })
}

// Chooses this from Ann's menu in People.
fn changes_ann(officer: TestClient, choice: Str) {
  tab = officer.open_tab("/people")
  tab.click("Change ann@example.com")
  tab.click(choice)
  tab.close()
}

test "a worker who is enabled again is counted again, and finds her lessons as she left them"
    with scenarios, test_tabs {
  play(() => {
    officer = signed_in("admin")
    (pit, plant, _) = three_areas(officer)
    old_session = worker_in("ann", [pit])
    answers(old_session, posted(officer, "A"), right)
    changes_ann(officer, "Disable")
    wait_until(2, 9)
    (b, _) = (posted_for(officer, "B", [pit], is_critical: true), posted_for(officer, "C", [plant]))
    expect reach_of(officer, b) == ["0 of 0"]

    wait_until(6, 9)
    changes_ann(officer, "Enable")
    expect reach_of(officer, b) == ["0 of 1", "ann", "ann@example.com"]
    expect titles_to_do(old_session) fails e and e.kind is :signed_out
    expect shown(signed_in("ann"), "/today", ".to-do :is(a, small)")
      == ["B", "New", "A", "Back for a check · 3 days overdue"]
  })
}

test "an answer is counted by the role that gave it, and Reached goes by today's roles"
    with scenarios, test_tabs {
  play(() => {
    (admin, ann, _) = (signed_in("admin"), joined("ann"), joined("bo"))
    a = posted(admin, "A")
    answers(ann, a, wrong)
    changes_ann(admin, "Make officer")
    wait_until(2, 9)
    expect shown(ann, "/today", ".to-do small") == ["Missed last time"]
    answers(ann, a, right)
    expect admin.send(Server.reports.lesson(a)).results.answers == Score { right: 0, missed: 1 }
    expect reach_of(admin, a) == ["0 of 1"]

    changes_ann(admin, "Make worker")
    expect admin.send(Server.reports.lesson(a)).results.answers == Score { right: 0, missed: 1 }
    expect reach_of(admin, a) == ["1 of 2"]
  })
}
