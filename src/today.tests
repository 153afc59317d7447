import tasks
import server/scenarios { TestClient, anonymous, day, hour, wait }
import ./account { joined, signed_in }
import ./lessons { posted, right, wrong }
import ./main { play }
import ./mine { change_settings }

pub fn titles_to_do(worker: TestClient) -> List<Text> {
  worker.send(Server.today.list()).to_do.map(it => Text(it.posting.bulletin.title))
}

pub fn answers(worker: TestClient, id: Str, choice: Str) {
  worker.send(Server.today.answer(id, choice))
}

test "a lesson comes back after 2 days and then 4, and the day after a miss" with scenarios {
  play(() => {
    (ann, rock) = (joined("ann"), posted(signed_in("admin"), "Rock"))
    var days_on_list = List<Int>()
    for number in 1..=10 {
      if titles_to_do(ann) == ["Rock"] {
        days_on_list.push(number)
        answers(ann, rock, if number == 7 { wrong } else { right })
      }

      wait(day)
    }

    expect days_on_list == [1, 3, 7, 8, 10]
  })
}

test "only the first answer of the day counts, and an early one is refused" with scenarios {
  play(() => {
    (ann, officer) = (joined("ann"), signed_in("admin"))
    (rock, gas) = (posted(officer, "Rock"), posted(officer, "Gas"))
    answers(ann, rock, wrong)
    answers(ann, gas, right)
    expect answers(ann, rock, right) fails e and e.message.contains("only your first answer")
    expect answers(ann, gas, wrong) fails e and e.message.contains("only your first answer")

    wait(day)
    expect titles_to_do(ann) == ["Rock"]
    expect answers(ann, gas, right) fails e and e.message.contains("isn't due yet")
  })
}

test "an answer that isn't offered, or is from a visitor, doesn't count" with scenarios {
  play(() => {
    (ann, rock) = (joined("ann"), posted(signed_in("admin"), "Rock"))
    expect answers(ann, rock, "Pray") fails e and e.message == "Choose one of the answers."
    expect answers(ann, "nothing", right) fails e and e.kind is :not_found
    expect answers(anonymous(), rock, right) fails e and e.kind is :signed_out
    expect titles_to_do(ann) == ["Rock"]
  })
}

test "a list isn't topped up past its limit, even by a critical lesson" with scenarios {
  play(() => {
    (ann, officer) = (joined("ann"), signed_in("admin"))
    ids = ["A", "B", "C", "D", "E", "F"].map(title => posted(officer, title))
    expect titles_to_do(ann) == ["A", "B", "C", "D", "E"]
    expect answers(ann, ids[5], right) fails e and e.message.contains("More urgent lessons")

    for id in ids[..5] { answers(ann, id, right) }
    change_settings(officer, 20)
    fire = posted(officer, "Fire", is_critical: true)
    expect titles_to_do(ann).is_empty() and ann.send(Server.today.list()).held_over == 2
    expect answers(ann, fire, right) fails e and e.message.contains("finished today's list")

    wait(day)
    expect titles_to_do(ann) == ["Fire", "F"]
  })
}

test "after time away, overdue critical lessons come first" with scenarios {
  play(() => {
    (ann, officer) = (joined("ann"), signed_in("admin"))
    answers(ann, posted(officer, "Boots"), wrong)
    answers(ann, posted(officer, "Gas", is_critical: true), right)
    _ = posted(officer, "Fire", is_critical: true)
    change_settings(officer, 2)
    wait(day * 6)
    expect titles_to_do(ann) == ["Gas", "Fire"]
    expect ann.send(Server.today.list()).to_do[0].days_overdue == 4
  })
}

test "the next day begins at the mine's midnight" with scenarios {
  play(() => {
    (ann, officer) = (joined("ann"), signed_in("admin"))
    change_settings(officer, 5, zone: "Australia/Perth")  // It's just after 17:00 there.
    answers(ann, posted(officer, "Rock"), wrong)
    wait(hour * 6)
    expect titles_to_do(ann).is_empty()
    wait(hour)
    expect titles_to_do(ann) == ["Rock"]
  })
}

test "of answers that race from several devices, one for each place on the list counts"
    with scenarios {
  play(() => {
    simulate(only: [], () => {
      (ann, officer) = (joined("ann"), signed_in("admin"))
      ids = ["A", "B", "C", "D", "E", "F"].map(title => posted(officer, title))
      replies = tasks.map_index(12, i => {
        ann.post_call(Server.today.answer(ids[i / 2], [right, wrong][i % 2]))
      })

      expect replies.count(reply => reply.status() < 300) == 5
      expect replies.all(reply => reply.status() < 500)
      for i, done in ann.send(Server.today.list()).done {
        expect done.is_right == (replies[2 * i].status() < 300)
      }
    })
  })
}
