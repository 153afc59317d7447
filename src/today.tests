import tasks
import test_tabs { css }
import server/scenarios { anonymous, day, hour, kill, start, wait }
import ./helpers {
  also_wrong, answer_by_form, answers, as_seen, change_settings, invited, joined, moves, new_lesson,
  posted, posted_for, race_of_three, right, sets_audience, signed_in, three_areas, titles_to_do,
  wait_until, waiting, worker_in, wrong,
}
import ./lessons
import ./main { play }
import ./people
import ./reports

test "a lesson comes back after 2 days and then 4, and the day after a miss" with scenarios {
  play(() => {
    (ann, rock) = (joined("ann"), posted(signed_in("admin"), "Rock"))
    var days_on_list = List<Int>()
    for number in 1..=10 {
      if titles_to_do(ann) == ["Rock"] {
        days_on_list.push(number)
        answers(ann, rock, if number == 7 { wrong } else { right })
      }

      wait(day)
    }

    expect days_on_list == [1, 3, 7, 8, 10]
  })
}

test "only the first answer of the day counts, and an early one is refused" with scenarios {
  play(() => {
    (ann, officer) = (joined("ann"), signed_in("admin"))
    (rock, gas) = (posted(officer, "Rock"), posted(officer, "Gas"))
    answers(ann, rock, wrong)
    answers(ann, gas, right)
    expect answers(ann, rock, right) fails e and e.message.contains("only your first answer")
    expect answers(ann, gas, wrong) fails e and e.message.contains("only your first answer")

    wait(day)
    expect titles_to_do(ann) == ["Rock"]
    expect answers(ann, gas, right) fails e and e.message.contains("isn't due yet")
  })
}

test "an answer that isn't offered, or is from a visitor, doesn't count" with scenarios {
  play(() => {
    (ann, rock) = (joined("ann"), posted(signed_in("admin"), "Rock"))
    expect answers(ann, rock, "Pray") fails e and e.message == "Choose one of the answers."
    expect answers(ann, "nothing", right) fails e and e.kind is :not_found
    expect answers(anonymous(), rock, right) fails e and e.kind is :signed_out
    expect titles_to_do(ann) == ["Rock"]
  })
}

test "an answer is marked by its whole words, even if another begins or ends with them"
    with scenarios {
  play(() => {
    (ann, officer) = (joined("ann"), signed_in("admin"))
    var new = new_lesson("Rock")
    new.question.right = "5 meters"
    new.question.wrong = ["15 meters", "5 meters, or less", "5"]
    rock = officer.send(Server.lessons.post(new))
    for near_miss in ["", "5 Meters", "5 meters "] {
      expect answers(ann, rock, near_miss) fails e and e.message == "Choose one of the answers."
    }

    (choice, is_right, days) = each(
      ("5 meters", true, 2),
      ("15 meters", false, 1),
      ("5 meters, or less", false, 1),
      ("5", false, 1),
    )

    answers(ann, rock, choice)
    :answered(outcome) = ann.send(Server.today.card(rock)).step else panic("it was answered")
    expect outcome.solution.chosen == choice and outcome.solution.right == "5 meters"
    expect outcome.is_right == is_right and outcome.days_until_due == days
    counted = officer.send(Server.reports.lesson(rock)).picks.filter(pick => pick.count > 0)
    expect counted.map(pick => "{pick.choice}: {pick.is_right}") == ["{choice}: {is_right}"]
  })
}

test "a list isn't topped up past its limit, even by a critical lesson" with scenarios {
  play(() => {
    (ann, officer) = (joined("ann"), signed_in("admin"))
    ids = ["A", "B", "C", "D", "E", "F"].map(title => posted(officer, title))
    expect titles_to_do(ann) == ["A", "B", "C", "D", "E"]
    expect answers(ann, ids[5], right) fails e and e.message.contains("More urgent lessons")

    for id in ids[..5] { answers(ann, id, right) }
    change_settings(officer, 20)
    fire = posted(officer, "Fire", is_critical: true)
    expect titles_to_do(ann).is_empty() and waiting(ann) == 2
    expect answers(ann, fire, right) fails e and e.message.contains("finished today's list")

    wait(day)
    expect titles_to_do(ann) == ["Fire", "F"]
  })
}

test "the next day begins at the mine's midnight" with scenarios {
  play(() => {
    (ann, officer) = (joined("ann"), signed_in("admin"))
    change_settings(officer, 5, zone: "Australia/Perth")  // It's just after 17:00 there.
    answers(ann, posted(officer, "Rock"), wrong)
    wait(hour * 6)
    expect titles_to_do(ann).is_empty()
    wait(hour)
    expect titles_to_do(ann) == ["Rock"]
  })
}

test "of answers that race from several devices, one for each place on the list counts"
    with scenarios {
  play(() => {
    simulate(only: [], () => {
      (ann, officer) = (joined("ann"), signed_in("admin"))
      ids = ["A", "B", "C", "D", "E", "F"].map(title => posted(officer, title))
      replies = tasks.map_index(12, i => {
        ann.post_call(Server.today.answer(ids[i / 2], [right, wrong][i % 2]))
      })

      expect replies.count(reply => reply.status() < 300) == 5
      expect replies.all(reply => reply.status() < 500)
      for i, done in ann.send(Server.today.list()).done {
        expect done.is_right == (replies[2 * i].status() < 300)
      }
    })
  })
}

// An officer has a list too.
test "a place that a withdrawal frees is filled only once, however the calls race" with scenarios {
  play(() => {
    officer = signed_in("admin")
    (rock, gas) = (posted(officer, "Rock"), posted(officer, "Gas"))
    change_settings(officer, 1)
    wait(day)
    seen = as_seen(officer, rock)
    race_of_three(
      i => match i {
        0 => officer.post_call(Server.today.answer(rock, wrong)).status()
        1 => officer.post_call(Server.lessons.withdraw(rock, seen, "Out of date.")).status()
        else => officer.post_call(Server.today.answer(gas, right)).status()
      },
      (statuses, _) => {
        expect statuses[1] < 300 and statuses.all(status => status < 500)
        (took_rock, took_gas) = (statuses[0] < 300, statuses[2] < 300)
        expect not (took_rock and took_gas)

        list = officer.send(Server.today.list())
        done: List<Text> = if took_rock { [rock] } else if took_gas { [gas] } else { [] }
        expect list.done.map(it => copy it.posting.id) == done
        expect list.to_do.map(it => copy it.posting.id) == if done.is_empty() { [gas] } else { [] }
      },
    )
  })
}

test "the right answer isn't always in the same place, in a new lesson or a returning one"
    with scenarios {
  play(() => {
    (ann, rock) = (joined("ann"), posted(signed_in("admin"), "Rock"))
    if each(none, some(right), some(wrong)) is some(earlier) {
      answers(ann, rock, earlier)
      wait(day * 2)
    }

    var places = Set<Int>()
    for _ in 0..20 {
      :asking(_, quiz) = ann.send(Server.today.card(rock)).step else panic("it's due")
      expect quiz.choices.sorted() == [wrong, also_wrong, right]
      places.add(quiz.choices.find(right) else never)
      wait(day)
    }

    expect places.size == 3
  })
}

// ## Work areas

test "a list has only the lessons that are for its owner, even an officer's" with scenarios {
  play(() => {
    officer = signed_in("admin")
    (pit, plant, office) = three_areas(officer)
    _ = (posted(officer, "A"), posted_for(officer, "B", [pit]))
    (c, _) = (posted_for(officer, "C", [plant]), posted_for(officer, "D", [pit, plant]))
    (ann, _) = invited("ann", each(:worker, :officer), [pit])
    expect titles_to_do(ann) == ["A", "B", "D"] and waiting(ann) == 0
    expect titles_to_do(worker_in("bo", [pit, plant])) == ["A", "B", "C", "D"]
    expect titles_to_do(worker_in("cy", [office])) == ["A"]
    expect titles_to_do(joined("di")) == ["A", "B", "C", "D"]
    expect answers(ann, c, right) fails e and e.message.contains("isn't for your areas")
  })
}

test "a move applies at once, but today's answers stay on show and still use the limit"
    with scenarios, test_tabs {
  play(() => {
    officer = signed_in("admin")
    change_settings(officer, 2)
    wait(day)  // A limit applies from the next day.
    (pit, plant, _) = three_areas(officer)
    (a, b) = (posted_for(officer, "A", [pit]), posted_for(officer, "B", [pit]))
    (c, ann) = (posted_for(officer, "C", [plant], is_critical: true), worker_in("ann", [pit]))
    answers(ann, a, right)
    tab = ann.open_tab("/today/{b}")
    tab.set_network(:late_request(2s))
    answer_by_form(tab, right)
    moves(officer, "ann", [plant])
    wait(10s)
    tab.set_network(:ok)
    expect tab.has_text(css("main"), "This lesson isn't for your areas")

    tab.visit("/today")
    expect tab.texts(css(".to-do a")) == ["C"]
    expect tab.texts(css(".done :is(a, small, .badge)")) == ["A", "Not for your areas", "Right"]
    tab.click(css(".done a"))
    expect tab.is_visible("That's right")
    expect tab.is_visible("This lesson is no longer for your areas.")

    answers(ann, c, right)
    moves(officer, "ann", [pit])
    tab.visit("/today")
    expect tab.texts(css(".done a")) == ["A", "C"]
    expect titles_to_do(ann).is_empty() and waiting(ann) == 1
    expect answers(ann, a, right) fails e and e.message.contains("only your first answer")
    expect answers(ann, b, right) fails e and e.message.contains("finished today's list")
  })
}

test "a lesson that's mine again is as overdue as if it had never left" with scenarios {
  play(() => {
    officer = signed_in("admin")
    (pit, plant, _) = three_areas(officer)
    (a, b) = (posted_for(officer, "A", [pit]), posted_for(officer, "B", [pit], is_critical: true))
    ann = worker_in("ann", [pit])
    answers(ann, a, right)
    answers(ann, b, wrong)
    moves(officer, "ann", [plant])
    wait(day)
    expect titles_to_do(ann).is_empty() and waiting(ann) == 0

    wait_until(10, 9)
    moves(officer, "ann", [pit])
    expect titles_to_do(ann) == ["B", "A"]
    expect ann.send(Server.today.list()).to_do.map(it => it.days_overdue) == [8, 7]
    answers(ann, a, right)
    expect ann.send(Server.today.list()).done.map(it => it.days_until_due) == [4]
  })
}

test "a critical lesson is overdue from the day after it was posted, however lately it became mine"
    with scenarios, test_tabs {
  play(() => {
    officer = signed_in("admin")
    change_settings(officer, 2)
    (pit, plant, _) = three_areas(officer)
    bo = worker_in("bo", [pit])
    for title in ["A", "B"] {
      answers(bo, posted_for(officer, title, [pit], is_critical: true), right)
    }

    c = posted_for(officer, "C", [plant], is_critical: true)
    wait_until(8, 9)
    expect titles_to_do(bo) == ["A", "B"] and waiting(bo) == 0
    sets_audience(officer, c, :areas([plant, pit]))
    expect titles_to_do(bo) == ["C", "A"] and waiting(bo) == 1
    expect bo.open_tab("/today").texts(css(".to-do small"))[0] == "New"
  })
}

test "a board that's in use changes only for those who are given an area" with scenarios {
  play(() => {
    (officer, ann, bo) = (signed_in("admin"), joined("ann"), joined("bo"))
    (a, _) = (posted(officer, "A"), posted(officer, "B"))
    answers(ann, a, wrong)
    wait(day)
    (pit, plant, _) = three_areas(officer)
    sets_audience(officer, a, :areas([pit]))
    expect titles_to_do(ann) == ["A", "B"] and titles_to_do(bo) == ["A", "B"]
    moves(officer, "ann", [plant])
    expect titles_to_do(ann) == ["B"] and titles_to_do(bo) == ["A", "B"]
    kill()
    start([])
    expect titles_to_do(ann) == ["B"] and titles_to_do(bo) == ["A", "B"]
  })
}

test "a move gives no extra answer, however the calls race" with scenarios {
  play(() => {
    officer = signed_in("admin")
    (pit, plant, _) = three_areas(officer)
    (a, b) = (posted_for(officer, "A", [pit]), posted_for(officer, "B", [plant]))
    (ann, ann_id) = invited("ann", area_ids: [pit])
    change_settings(officer, 1)
    wait(day)
    move: calls.Edit<List<Text>> = calls.Edit.of([pit], [plant])
    race_of_three(
      i => match i {
        0 => ann.post_call(Server.today.answer(a, right)).status()
        1 => officer.post_call(Server.people.set_areas(ann_id, move)).status()
        else => ann.post_call(Server.today.answer(b, right)).status()
      },
      (statuses, _) => {
        expect statuses[1] < 300 and statuses.all(status => status < 500)
        taken = [statuses[0], statuses[2]].count(status => status < 300)
        list = ann.send(Server.today.list())
        expect list.done.size == taken and taken + list.to_do.size == 1
      },
    )
  })
}

// ## Through the page

test "a worker goes through their list" with scenarios, test_tabs {
  play(() => {
    officer = signed_in("admin")
    _ = (
      posted(officer, "Rock"),
      posted(officer, "Dust"),
      posted(officer, "Gas", is_critical: true),
    )
    tab = joined("ann").open_tab("/")
    expect tab.is_visible("3 lessons before your shift") and tab.is_visible("Monday, March 1, 2027")
    expect tab.texts(css(".to-do a")) == ["Gas", "Rock", "Dust"]
    expect tab.texts(css(".to-do p")) == ["Critical New", "New", "New"]
    expect tab.texts(css("nav a")) == ["Today", "Library"]

    tab.click("Start")
    expect tab.is_visible("All about Gas.") and not tab.is_visible("It won't fix itself.")
    answer_by_form(tab, wrong)
    expect tab.is_visible("Not this time") and tab.texts(css("dd")) == [wrong, right]
    expect tab.is_visible("It won't fix itself.")
    expect tab.is_visible("This lesson comes back tomorrow, on Mar 2.")
    expect tab.attribute(css(".lamps"), "aria-label") == "1 of 3 done"
      and tab.count(css(".lit")) == 1

    tab.click("Next lesson")
    expect tab.texts(css("h1")) == ["Rock"]
    answer_by_form(tab, right)
    expect tab.is_visible("That's right") and tab.texts(css("dd")) == [right]
    expect tab.is_visible("This lesson comes back in 2 days, on Mar 3.")
    tab.click("Today's list")
    expect tab.is_visible("1 lesson before your shift")
      and tab.name_of(css(".lamps")) == "2 of 3 done"
    tab.click("Carry on")
    answer_by_form(tab, right)
    tab.click("Finish")
    expect tab.is_visible("You got 2 of 3 right. Have a safe shift.")
    expect tab.texts(css(".done a")) == ["Rock", "Dust", "Gas"]
    expect tab.texts(css(".done li > .badge")) == ["Right", "Right", "Missed"]
    expect tab.texts(css(".done small"))
      == ["Comes back in 2 days", "Comes back in 2 days", "Comes back tomorrow"]
  })
}

test "a returning lesson is asked from memory, unless it was missed" with scenarios, test_tabs {
  play(() => {
    (ann, officer) = (joined("ann"), signed_in("admin"))
    answers(ann, posted(officer, "Rock"), right)
    answers(ann, posted(officer, "Gas"), wrong)
    for title in ["Dust", "Fans", "Ladders"] { _ = posted(officer, title) }
    change_settings(officer, 3)
    wait(day * 2)

    tab = ann.open_tab("/today")
    expect tab.texts(css(".to-do small"))
      == ["Missed last time · 1 day overdue", "New", "Back for a check"]
    expect tab.is_visible(
      "2 more lessons are waiting for another day, since today's list stops at 3."
    )
    tab.click("Gas")
    expect tab.is_visible("All about Gas.")
    tab.back()
    tab.click("Rock")
    expect not tab.is_visible("All about Rock.")
    answer_by_form(tab, right)
    expect tab.is_visible("All about Rock.")
      and tab.is_visible("This lesson comes back in 4 days, on Mar 7.")
  })
}

test "the next lesson is the first that's left, even from one that has to wait"
    with scenarios, test_tabs {
  play(() => {
    officer = signed_in("admin")
    ids = ["A", "B", "C", "D", "E", "F"].map(title => posted(officer, title))
    tab = joined("ann").open_tab("/today")
    tab.click("C")
    answer_by_form(tab, right)
    tab.click("Next lesson")
    expect tab.texts(css("h1")) == ["A"]

    tab.visit("/today/{ids[5]}")
    expect tab.is_visible("All about F.") and not tab.is_visible("What do you do about F?")
    expect tab.is_visible(
      "More urgent lessons fill today's list, so this one will wait for another day."
    )
    tab.click("Next lesson")
    expect tab.texts(css("h1")) == ["A"]
  })
}

test "with no lessons there's nothing to do" with scenarios, test_tabs {
  play(() => {
    expect joined("ann").open_tab("/").is_visible("Nothing is due today")
  })
}

test "nothing is sent until an answer is picked" with scenarios, test_tabs {
  play(() => {
    (ann, rock) = (joined("ann"), posted(signed_in("admin"), "Rock"))
    tab = ann.open_tab("/today/{rock}")
    tab.click("Check my answer")
    expect tab.count(css(".field-error")) == 1 and titles_to_do(ann) == ["Rock"]
  })
}

test "an answer that was posted with stray spaces can still be chosen" with scenarios, test_tabs {
  play(() => {
    var new = new_lesson("Rock")
    new.question.right = " Bar  it down "
    tab = joined("ann").open_tab("/today/{signed_in("admin").send(Server.lessons.post(new))}")
    answer_by_form(tab, "Bar it down")
    expect tab.is_visible("That's right")
  })
}
