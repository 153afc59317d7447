// Bringing a lesson back after an incident. A scene starts on March 1.
import tasks
import test_tabs { css }
import server/scenarios { TestClient }
import ./account { joined, signed_in }
import ./lessons { brings_back, posted, right, withdraws, wrong }
import ./main { play }
import ./mine { wait_until }
import ./today { answers, titles_to_do }

// Each of the crew gets these right on March 1, 3 and 7, so their wait is 8 days, until the 15th.
fn learn(crew: [TestClient], ids: [Text]) {
  for day_of_march in [1, 3, 7] {
    wait_until(day_of_march, 10)
    for worker in crew {
      for id in ids { answers(worker, id, right) }
    }
  }
}

// What a person's screen at this address shows in these elements.
fn shown(person: TestClient, address: Str, selector: Str) -> List<Text> {
  tab = person.open_tab(address)
  texts = tab.texts(css(selector))
  tab.close()
  texts
}

test "only an officer brings a lesson back, and only one that's on the board" with scenarios {
  play(() => {
    (ann, officer) = (joined("ann"), signed_in("admin"))
    (a, b) = (posted(officer, "A"), posted(officer, "B"))
    learn([copy ann], [copy a, copy b])
    wait_until(10, 9)
    expect brings_back(ann, a) fails e and e.kind is :forbidden
    withdraws(officer, b)
    expect brings_back(officer, b) fails e and e.message.contains("been withdrawn")
    expect brings_back(officer, "nothing") fails e and e.kind is :not_found
    expect titles_to_do(ann).is_empty()

    brings_back(officer, a)
    expect titles_to_do(ann) == ["A"]
    withdraws(officer, a)
    expect titles_to_do(ann).is_empty()
  })
}

test "whoever has already answered it that day gets it the next day, and is told so"
    with scenarios, test_tabs {
  play(() => {
    (ann, officer) = (joined("ann"), signed_in("admin"))
    a = posted(officer, "A")
    learn([copy ann], [copy a])
    wait_until(15, 9)
    if each(false, true) { brings_back(officer, a) }
    (choice, next_wait) = each((right, 32), (wrong, 2))
    answers(ann, a, choice)
    brings_back(officer, a)
    expect titles_to_do(ann).is_empty() and ann.send(Server.today.list()).held_over == 0
    expect answers(ann, a, right) fails e and e.message.contains("only your first answer")
    expect shown(ann, "/today", ".done small") == ["Comes back tomorrow"]
    expect shown(ann, "/library", ".lesson-rows small") == ["Comes back tomorrow"]
    expect shown(ann, "/today/{a}", ".verdict .muted")
      == ["This lesson comes back tomorrow, on Mar 16."]

    wait_until(16, 9)
    expect ann.send(Server.today.list()).to_do.map(it => it.days_overdue) == [0]
    wait_until(17, 9)
    expect ann.send(Server.today.list()).to_do.map(it => it.days_overdue) == [1]
    answers(ann, a, right)
    expect ann.send(Server.today.list()).done.map(it => it.wait) == [next_wait]
  })
}

// The simulation tries only a few orders, so each call is also sent last.
test "bringing a lesson back gives no second answer, and isn't lost, however the calls race"
    with scenarios {
  last = each(none, some(0), some(1), some(2))
  play(() => {
    (ann, officer) = (joined("ann"), signed_in("admin"))
    a = posted(officer, "A")
    simulate(only: [], () => {
      statuses = tasks.map_index(3, i => {
        if i == last { _ = tasks.sleep(1s) }
        if i == 0 {
          return officer.post_call(Server.lessons.bring_back(a)).status()
        }

        ann.post_call(Server.today.answer(a, right)).status()
      })

      expect statuses[0] < 300 and statuses.all(status => status < 500)
      expect statuses[1..].count(status => status < 300) == 1
      list = ann.send(Server.today.list())
      expect list.to_do.is_empty() and list.done.size == 1
      if last == 0 { expect list.done[0].wait == 1 }
    })
  })
}
