// Bringing a lesson back after an incident. A scene starts on March 1.
import test_tabs { css }
import server/scenarios { TestClient, kill, start, wait }
import ./helpers {
  answer_by_form, answers, brings_back, change_settings, invited, joined, march, moves, posted,
  posted_for, race_of_three, right, shown, signed_in, three_areas, titles_to_do, wait_until,
  waiting, withdraws, worker_in, wrong,
}
import ./lessons
import ./library
import ./main { play }
import ./overview
import ./reports
import ./today

// Each of the crew gets these right on March 1, 3 and 7, so their wait is 8 days, until the 15th.
fn learn(crew: [TestClient], ids: [Text]) {
  for day_of_march in [1, 3, 7] {
    wait_until(day_of_march, 10)
    for worker in crew {
      for id in ids { answers(worker, id, right) }
    }
  }
}

fn to_do(person: TestClient) -> List<Text> { shown(person, "/today", ".to-do p") }

test "only an officer brings a lesson back, and only one that's on the board" with scenarios {
  play(() => {
    (ann, officer) = (joined("ann"), signed_in("admin"))
    (a, b) = (posted(officer, "A"), posted(officer, "B"))
    learn([copy ann], [copy a, copy b])
    wait_until(10, 9)
    expect brings_back(ann, a) fails e and e.kind is :forbidden
    withdraws(officer, b)
    expect brings_back(officer, b) fails e and e.message.contains("been withdrawn")
    expect brings_back(officer, "nothing") fails e and e.kind is :not_found
    expect titles_to_do(ann).is_empty()

    brings_back(officer, a)
    expect titles_to_do(ann) == ["A"]
    withdraws(officer, a)
    expect titles_to_do(ann).is_empty()
  })
}

test "it's marked on every list, and keeps an earlier due date" with scenarios, test_tabs {
  play(() => {
    (bo, cy, di, officer) = (joined("bo"), joined("cy"), joined("di"), signed_in("admin"))
    a = posted(officer, "A")
    answers(bo, a, right)
    answers(cy, a, right)
    wait_until(9, 9)
    answers(cy, a, wrong)
    wait_until(10, 9)
    brings_back(officer, a)
    expect to_do(bo) == ["Brought back Back for a check · 7 days overdue"]
    expect to_do(cy) == ["Brought back Missed last time"]
    expect to_do(di) == ["Brought back New"]

    wait_until(11, 9)
    expect to_do(di) == ["Brought back New"] and to_do(joined("ed")) == ["Brought back New"]
  })
}

test "an ordinary lesson goes ahead of the other ordinary ones" with scenarios {
  play(() => {
    (ann, officer) = (joined("ann"), signed_in("admin"))
    ids = ["A", "B", "C", "D"].map(title => posted(officer, title, is_critical: title == "D"))
    (a, b, c, d) = (ids[0], ids[1], ids[2], ids[3])
    learn([copy ann], [copy a, copy d])
    wait_until(9, 9)
    answers(ann, b, wrong)
    wait_until(10, 9)
    expect titles_to_do(ann) == ["B", "C"]
    brings_back(officer, a)
    expect titles_to_do(ann) == ["A", "B", "C"]
    brings_back(officer, c)
    expect titles_to_do(ann) == ["A", "C", "B"]
    brings_back(officer, d)
    expect titles_to_do(ann) == ["D", "A", "C", "B"]
    answers(ann, d, right)
    expect ann.send(Server.today.list()).done.map(it => it.days_until_due) == [15]
  })
}

test "a critical lesson goes ahead of the others in its group, but stays in that group"
    with scenarios {
  play(() => {
    (ann, officer) = (joined("ann"), signed_in("admin"))
    a = posted(officer, "A", is_critical: true)
    learn([copy ann], [copy a])
    wait_until(8, 9)
    for title in ["B", "C", "D", "E", "F"] {
      answers(ann, posted(officer, title, is_critical: true), right)
    }

    wait_until(11, 9)
    brings_back(officer, a)
    expect titles_to_do(ann) == ["B", "C", "D", "E", "F"] and waiting(ann) == 1
    wait_until(12, 9)
    expect titles_to_do(ann) == ["A", "B", "C", "D", "E"] and waiting(ann) == 1
  })
}

test "the one that was brought back on the latest day goes first" with scenarios {
  is_critical = each(false, true)
  play(() => {
    ids = ["A", "B", "C", "D", "E", "F"].map(
      title => posted(signed_in("admin"), title, is_critical)
    )
    for id in ids[..5] { brings_back(signed_in("admin"), id) }
    wait_until(21, 9)
    (ed, officer) = (joined("ed"), signed_in("admin"))
    brings_back(officer, ids[5])
    expect titles_to_do(ed) == ["F", "A", "B", "C", "D"] and waiting(ed) == 1
    wait_until(22, 9)
    brings_back(officer, ids[2])
    expect titles_to_do(ed) == ["C", "F", "A", "B", "D"]
  })
}

test "areas still decide whose list it's on" with scenarios, test_tabs {
  play(() => {
    officer = signed_in("admin")
    (pit, plant, _) = three_areas(officer)
    (ann, a) = (worker_in("ann", [pit]), posted_for(officer, "A", [pit]))
    learn([copy ann], [copy a])
    wait_until(8, 9)
    moves(officer, "ann", [plant])
    wait_until(10, 9)
    brings_back(officer, a)
    expect titles_to_do(ann).is_empty() and waiting(ann) == 0
    wait_until(12, 9)
    moves(officer, "ann", [pit])
    expect to_do(ann) == ["Brought back Back for a check · 2 days overdue"]
  })
}

test "it waits if the day's list is finished, and is then overdue" with scenarios, test_tabs {
  play(() => {
    (ann, officer) = (joined("ann"), signed_in("admin"))
    a = posted(officer, "A")
    learn([copy ann], [copy a])
    wait_until(10, 9)
    for title in ["B", "C", "D", "E", "F"] { answers(ann, posted(officer, title), right) }
    brings_back(officer, a)
    expect titles_to_do(ann).is_empty() and waiting(ann) == 1
    expect answers(ann, a, right) fails e and e.message.contains("finished today's list")
    wait_until(11, 9)
    expect to_do(ann) == ["Brought back Back for a check · 1 day overdue"]
  })
}

test "today's answer isn't marked if its lesson won't come back" with scenarios, test_tabs {
  play(() => {
    officer = signed_in("admin")
    (pit, plant, _) = three_areas(officer)
    (ann, a, b) = (worker_in("ann", [pit]), posted_for(officer, "A", [pit]), posted(officer, "B"))
    for id in [a, b] {
      answers(ann, id, right)
      brings_back(officer, id)
    }

    moves(officer, "ann", [plant])
    withdraws(officer, b)
    expect shown(ann, "/today", ".done p") == ["Not for your areas", "Withdrawn"]
  })
}

test "whoever has already answered it that day gets it the next day, and is told so"
    with scenarios, test_tabs {
  play(() => {
    (ann, officer) = (joined("ann"), signed_in("admin"))
    a = posted(officer, "A")
    learn([copy ann], [copy a])
    wait_until(15, 9)
    if each(false, true) { brings_back(officer, a) }
    (choice, reason, next_wait) =
      each((right, "Back for a check", 32), (wrong, "Missed last time", 2))
    answers(ann, a, choice)
    brings_back(officer, a)
    expect titles_to_do(ann).is_empty() and waiting(ann) == 0
    expect answers(ann, a, right) fails e and e.message.contains("only your first answer")
    expect shown(ann, "/today", ".done p") == ["Brought back Comes back tomorrow"]
    expect shown(ann, "/library", ".lesson-rows small") == ["Comes back tomorrow"]
    expect shown(ann, "/today/{a}", ".verdict .muted")
      == ["This lesson comes back tomorrow, on Mar 16."]

    wait_until(16, 9)
    expect to_do(ann) == ["Brought back {reason}"]
    wait_until(17, 9)
    expect to_do(ann) == ["Brought back {reason} · 1 day overdue"]
    answers(ann, a, right)
    expect shown(ann, "/today", ".done p") == ["Comes back in {next_wait} days"]
  })
}

test "bringing a lesson back gives no second answer, and isn't lost, however the calls race"
    with scenarios {
  play(() => {
    (ann, officer) = (joined("ann"), signed_in("admin"))
    a = posted(officer, "A")
    race_of_three(
      i => match i {
        0 => officer.post_call(Server.lessons.bring_back(a)).status()
        else => ann.post_call(Server.today.answer(a, right)).status()
      },
      (statuses, last) => {
        expect statuses[0] < 300 and statuses.all(status => status < 500)
        expect statuses[1..].count(status => status < 300) == 1
        list = ann.send(Server.today.list())
        expect list.to_do.is_empty() and list.done.size == 1
        if last == 0 { expect list.done[0].days_until_due == 1 }
      },
    )
  })
}

// ## From the report

fn last_brought_back(officer: TestClient, id: Str) -> List<Text> {
  shown(officer, "/lessons/{id}", ".brought-back")
}

test "an officer brings a lesson back, and a right answer lengthens the whole wait"
    with scenarios, test_tabs {
  play(() => {
    (ann, officer) = (joined("ann"), signed_in("admin"))
    a = posted(officer, "A")
    learn([copy ann], [copy a])
    wait_until(10, 9)
    (report, page) = (officer.send(Server.reports.lesson(a)), officer.send(Server.overview.get()))
    history = ann.send(Server.library.one(a)).history

    tab = officer.open_tab("/lessons/{a}")
    tab.click("Bring it back")
    tab.click("Cancel")
    expect titles_to_do(ann).is_empty() and tab.count(css(".brought-back")) == 0
    tab.click("Bring it back")
    tab.click("Bring it back now")
    expect tab.is_visible("Last brought back on Mar 10, 2027")
    expect officer.send(Server.reports.lesson(a))
      == reports.Report { ..report, last_brought_back_on: march(10) }
    expect officer.send(Server.overview.get()) == page
    expect ann.send(Server.library.one(a)).history == history

    expect to_do(ann) == ["Brought back Back for a check"]
    expect shown(ann, "/library", ".lesson-rows small") == ["Due now"]
    expect shown(ann, "/library", ".stats :is(dt, dd)")
      == ["Known", "1", "Missed", "0", "To come", "0"]
    phone = ann.open_tab("/today/{a}")
    expect not phone.is_visible("All about A.")
    answer_by_form(phone, right)
    expect phone.is_visible("This lesson comes back in 16 days, on Mar 26.")
    phone.close()
    tab.close()

    wait_until(25, 9)
    expect titles_to_do(signed_in("ann")).is_empty()
    wait_until(26, 9)
    expect to_do(signed_in("ann")) == ["Back for a check"]
  })
}

test "it stays due while I'm away, and a miss counts as forgetting" with scenarios, test_tabs {
  play(() => {
    (ann, officer) = (joined("ann"), signed_in("admin"))
    a = posted(officer, "A")
    learn([copy ann], [copy a])
    wait_until(10, 9)
    brings_back(officer, a)
    wait_until(13, 9)
    expect to_do(ann) == ["Brought back Back for a check · 3 days overdue"]
    forgotten = ".stats > :last-child dd"
    expect shown(officer, "/lessons/{a}", forgotten) == ["0%", "0 of 2 in the last 8 weeks"]
    answers(ann, a, wrong)
    expect shown(officer, "/lessons/{a}", forgotten) == ["33%", "1 of 3 in the last 8 weeks"]

    wait_until(14, 9)
    expect to_do(ann) == ["Missed last time"]
    answers(ann, a, right)
    expect shown(ann, "/today", ".done p") == ["Comes back in 2 days"]
  })
}

test "it can be brought back again, and whoever was away keeps the first date"
    with scenarios, test_tabs {
  play(() => {
    (ann, bo, officer) = (joined("ann"), joined("bo"), signed_in("admin"))
    a = posted(officer, "A")
    learn([copy ann, copy bo], [copy a])
    wait_until(10, 9)
    brings_back(officer, a)
    answers(ann, a, right)
    wait_until(12, 9)
    brings_back(officer, a)
    expect last_brought_back(officer, a) == ["Last brought back on Mar 12, 2027"]
    expect to_do(ann) == ["Brought back Back for a check"]
    expect to_do(bo) == ["Brought back Back for a check · 2 days overdue"]
    answers(ann, a, right)
    expect shown(ann, "/today", ".done p") == ["Comes back in 32 days"]
  })
}

test "it's overdue from the first day that it was brought back, and is listed by the last"
    with scenarios, test_tabs {
  play(() => {
    (ann, officer) = (joined("ann"), signed_in("admin"))
    (a, b) = (posted(officer, "A"), posted(officer, "B"))
    learn([copy ann], [copy a, copy b])
    wait_until(9, 9)
    brings_back(officer, b)
    wait_until(10, 9)
    brings_back(officer, a)
    wait_until(11, 9)
    expect titles_to_do(ann) == ["A", "B"]
    brings_back(officer, b)
    expect titles_to_do(ann) == ["B", "A"]
    expect shown(ann, "/today", ".to-do small")
      == ["Back for a check · 2 days overdue", "Back for a check · 1 day overdue"]
    expect shown(ann, "/library", ".lesson-rows small") == ["Due now", "Due now"]
    expect last_brought_back(officer, b) == ["Last brought back on Mar 11, 2027"]
  })
}

test "it goes by the mine's day, which a restart or a later setting doesn't move"
    with scenarios, test_tabs {
  play(() => {
    (ann, officer) = (joined("ann"), signed_in("admin"))
    change_settings(officer, 5, start_hour: 4)
    a = posted(officer, "A")
    learn([copy ann], [copy a])
    wait_until(11, 1)
    brings_back(officer, a)
    expect last_brought_back(officer, a) == ["Last brought back on Mar 10, 2027"]
    expect to_do(ann) == ["Brought back Back for a check"]

    wait_until(11, 6)
    for step in 0..3 {
      if step == 1 {
        kill()
        start([])
      }

      if step == 2 { change_settings(officer, 5, start_hour: 0) }
      expect last_brought_back(officer, a) == ["Last brought back on Mar 10, 2027"]
      expect to_do(ann) == ["Brought back Back for a check · 1 day overdue"]
    }
  })
}

test "one that's brought back before the zone is first set isn't dated tomorrow"
    with scenarios, test_tabs {
  play(() => {
    (ann, officer) = (joined("ann"), signed_in("admin"))
    a = posted(officer, "A")
    wait_until(2, 1)  // It's 18:00 on March 1 in Denver.
    brings_back(officer, a)
    change_settings(officer, 5, zone: "America/Denver")
    expect last_brought_back(officer, a) == ["Last brought back on Mar 1, 2027"]
    expect to_do(ann) == ["Brought back New"]
    answers(ann, a, right)
    expect shown(ann, "/today", ".done p") == ["Comes back in 2 days"]
  })
}

test "a list goes by the days on the reports, even if the zone was set after one" with scenarios {
  play(() => {
    (ann, officer) = (joined("ann"), signed_in("admin"))
    (a, b) = (posted(officer, "A"), posted(officer, "B"))
    wait_until(2, 1)  // It's 18:00 on March 1 in Denver.
    brings_back(officer, b)
    change_settings(officer, 5, zone: "America/Denver")
    brings_back(officer, a)
    expect titles_to_do(ann) == ["A", "B"]
    wait_until(2, 9)
    brings_back(officer, b)
    expect titles_to_do(ann) == ["B", "A"]
  })
}

test "an officer is told if another has withdrawn the lesson meanwhile" with scenarios, test_tabs {
  play(() => {
    (officer, (gus, _)) = (signed_in("admin"), invited("gus", :officer))
    b = posted(officer, "B")
    tab = officer.open_tab("/lessons/{b}")
    tab.click("Bring it back")
    hears_before_confirming = each(false, true)
    if hears_before_confirming {
      withdraws(gus, b)
      wait(5s)
      expect tab.has_text(css("body"), "This page changed before you could answer")
    } else {
      tab.set_network(:late_request(2s))
      tab.click("Bring it back now")
      withdraws(gus, b)
      wait(5s)
      expect tab.has_text(css("body"), "This lesson has already been withdrawn.")
    }

    expect tab.is_visible("Withdrawn on Mar 1, 2027: The procedure has changed.")
    expect not tab.is_visible("The lesson has been brought back.")
    expect not tab.is_visible("Bring it back") and last_brought_back(officer, b).is_empty()
  })
}

test "a call that's repeated after I've answered doesn't bring the lesson back again"
    with scenarios, test_tabs {
  play(() => {
    (ann, officer) = (joined("ann"), signed_in("admin"))
    a = posted(officer, "A")
    tab = officer.open_tab("/lessons/{a}")
    tab.click("Bring it back")
    tab.set_network(:repeat(5s))
    tab.click("Bring it back now")
    expect to_do(ann) == ["Brought back New"]
    answers(ann, a, right)
    wait(45s)
    expect shown(ann, "/today", ".done p") == ["Comes back in 2 days"]
  })
}
