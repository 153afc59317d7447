// Bringing a lesson back after an incident. A scene starts on March 1.
import tasks
import test_tabs { css }
import server/scenarios { TestClient }
import ./account { joined, signed_in }
import ./areas { three_areas }
import ./lessons { brings_back, posted, posted_for, right, withdraws, wrong }
import ./main { play }
import ./mine { wait_until }
import ./people { moves, worker_in }
import ./today { answers, titles_to_do }

// Each of the crew gets these right on March 1, 3 and 7, so their wait is 8 days, until the 15th.
fn learn(crew: [TestClient], ids: [Text]) {
  for day_of_march in [1, 3, 7] {
    wait_until(day_of_march, 10)
    for worker in crew {
      for id in ids { answers(worker, id, right) }
    }
  }
}

// What a person's screen at this address shows in these elements.
fn shown(person: TestClient, address: Str, selector: Str) -> List<Text> {
  tab = person.open_tab(address)
  texts = tab.texts(css(selector))
  tab.close()
  texts
}

fn to_do(person: TestClient) -> List<Text> { shown(person, "/today", ".to-do p") }

test "only an officer brings a lesson back, and only one that's on the board" with scenarios {
  play(() => {
    (ann, officer) = (joined("ann"), signed_in("admin"))
    (a, b) = (posted(officer, "A"), posted(officer, "B"))
    learn([copy ann], [copy a, copy b])
    wait_until(10, 9)
    expect brings_back(ann, a) fails e and e.kind is :forbidden
    withdraws(officer, b)
    expect brings_back(officer, b) fails e and e.message.contains("been withdrawn")
    expect brings_back(officer, "nothing") fails e and e.kind is :not_found
    expect titles_to_do(ann).is_empty()

    brings_back(officer, a)
    expect titles_to_do(ann) == ["A"]
    withdraws(officer, a)
    expect titles_to_do(ann).is_empty()
  })
}

test "it's marked on every list, and keeps an earlier due date" with scenarios, test_tabs {
  play(() => {
    (bo, cy, di, officer) = (joined("bo"), joined("cy"), joined("di"), signed_in("admin"))
    a = posted(officer, "A")
    answers(bo, a, right)
    answers(cy, a, right)
    wait_until(9, 9)
    answers(cy, a, wrong)
    wait_until(10, 9)
    brings_back(officer, a)
    expect to_do(bo) == ["Brought back Back for a check · 7 days overdue"]
    expect to_do(cy) == ["Brought back Missed last time"]
    expect to_do(di) == ["Brought back New"]

    wait_until(11, 9)
    expect to_do(di) == ["Brought back New"] and to_do(joined("ed")) == ["Brought back New"]
  })
}

test "an ordinary lesson goes ahead of the other ordinary ones" with scenarios {
  play(() => {
    (ann, officer) = (joined("ann"), signed_in("admin"))
    ids = ["A", "B", "C", "D"].map(title => posted(officer, title, is_critical: title == "D"))
    (a, b, c, d) = (ids[0], ids[1], ids[2], ids[3])
    learn([copy ann], [copy a, copy d])
    wait_until(9, 9)
    answers(ann, b, wrong)
    wait_until(10, 9)
    expect titles_to_do(ann) == ["B", "C"]
    brings_back(officer, a)
    expect titles_to_do(ann) == ["A", "B", "C"]
    brings_back(officer, c)
    expect titles_to_do(ann) == ["A", "C", "B"]
    brings_back(officer, d)
    expect titles_to_do(ann) == ["D", "A", "C", "B"]
    answers(ann, d, right)
    expect ann.send(Server.today.list()).done.map(it => it.wait) == [15]
  })
}

test "areas still decide whose list it's on" with scenarios, test_tabs {
  play(() => {
    officer = signed_in("admin")
    (pit, plant, _) = three_areas(officer)
    (ann, a) = (worker_in("ann", [pit]), posted_for(officer, "A", [pit]))
    learn([copy ann], [copy a])
    wait_until(8, 9)
    moves(officer, "ann", [plant])
    wait_until(10, 9)
    brings_back(officer, a)
    expect titles_to_do(ann).is_empty() and ann.send(Server.today.list()).held_over == 0
    wait_until(12, 9)
    moves(officer, "ann", [pit])
    expect to_do(ann) == ["Brought back Back for a check · 2 days overdue"]
  })
}

test "it waits if the day's list is finished, and is then overdue" with scenarios, test_tabs {
  play(() => {
    (ann, officer) = (joined("ann"), signed_in("admin"))
    a = posted(officer, "A")
    learn([copy ann], [copy a])
    wait_until(10, 9)
    for title in ["B", "C", "D", "E", "F"] { answers(ann, posted(officer, title), right) }
    brings_back(officer, a)
    expect titles_to_do(ann).is_empty() and ann.send(Server.today.list()).held_over == 1
    expect answers(ann, a, right) fails e and e.message.contains("finished today's list")
    wait_until(11, 9)
    expect to_do(ann) == ["Brought back Back for a check · 1 day overdue"]
  })
}

test "today's answer isn't marked if its lesson won't come back" with scenarios, test_tabs {
  play(() => {
    officer = signed_in("admin")
    (pit, plant, _) = three_areas(officer)
    (ann, a, b) = (worker_in("ann", [pit]), posted_for(officer, "A", [pit]), posted(officer, "B"))
    for id in [a, b] {
      answers(ann, id, right)
      brings_back(officer, id)
    }

    moves(officer, "ann", [plant])
    withdraws(officer, b)
    expect shown(ann, "/today", ".done p") == ["Not for your areas", "Withdrawn"]
  })
}

test "whoever has already answered it that day gets it the next day, and is told so"
    with scenarios, test_tabs {
  play(() => {
    (ann, officer) = (joined("ann"), signed_in("admin"))
    a = posted(officer, "A")
    learn([copy ann], [copy a])
    wait_until(15, 9)
    if each(false, true) { brings_back(officer, a) }
    (choice, reason, next_wait) =
      each((right, "Back for a check", 32), (wrong, "Missed last time", 2))
    answers(ann, a, choice)
    brings_back(officer, a)
    expect titles_to_do(ann).is_empty() and ann.send(Server.today.list()).held_over == 0
    expect answers(ann, a, right) fails e and e.message.contains("only your first answer")
    expect shown(ann, "/today", ".done p") == ["Brought back Comes back tomorrow"]
    expect shown(ann, "/library", ".lesson-rows small") == ["Comes back tomorrow"]
    expect shown(ann, "/today/{a}", ".verdict .muted")
      == ["This lesson comes back tomorrow, on Mar 16."]

    wait_until(16, 9)
    expect to_do(ann) == ["Brought back {reason}"]
    wait_until(17, 9)
    expect to_do(ann) == ["Brought back {reason} · 1 day overdue"]
    answers(ann, a, right)
    expect shown(ann, "/today", ".done p") == ["Comes back in {next_wait} days"]
  })
}

// The simulation tries only a few orders, so each call is also sent last.
test "bringing a lesson back gives no second answer, and isn't lost, however the calls race"
    with scenarios {
  last = each(none, some(0), some(1), some(2))
  play(() => {
    (ann, officer) = (joined("ann"), signed_in("admin"))
    a = posted(officer, "A")
    simulate(only: [], () => {
      statuses = tasks.map_index(3, i => {
        if i == last { _ = tasks.sleep(1s) }
        if i == 0 {
          return officer.post_call(Server.lessons.bring_back(a)).status()
        }

        ann.post_call(Server.today.answer(a, right)).status()
      })

      expect statuses[0] < 300 and statuses.all(status => status < 500)
      expect statuses[1..].count(status => status < 300) == 1
      list = ann.send(Server.today.list())
      expect list.to_do.is_empty() and list.done.size == 1
      if last == 0 { expect list.done[0].wait == 1 }
    })
  })
}
