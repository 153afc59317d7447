import test_tabs { css }
import server/scenarios { day, wait }
import ./helpers { also_wrong, crew_answers, eight_days, joined, posted, right, signed_in, wrong }
import ./main { play }

test "an officer lands on the crew's figures" with scenarios, test_tabs {
  play(() => {
    officer = signed_in("admin")
    _ = eight_days(officer)
    tab = officer.open_tab("/")
    expect tab.texts(css(".stats dd")) == [
      "2 of 5", "workers",
      "64%", "14 of 22 in 8 weeks",
      "50%", "4 of 8 in 8 weeks",
      "3", "1 critical",
    ]
    expect tab.texts(css(".alert a")) == ["Dust"]
    expect tab.texts(css(".forgotten :is(a, b, small)")) == ["Gas", "75%", "Missed 3 of 4 times"]
    expect tab.attribute(css(".forgotten .bar > span"), "style") == "width: 75%;"
    expect tab.texts(css(".mistakes :is(p, b, a)"))
      == ["“{also_wrong}”", "3 of 10", "Gas", "“{wrong}”", "3 of 4", "Dust"]
    expect tab.texts(css(".weeks b"))[5..] == ["–", "65%", "50%"]
    expect not tab.is_visible("Get the board ready")
  })
}

test "critical lessons head the forgotten ones, and the five commonest mistakes are listed"
    with scenarios {
  play(() => {
    (officer, crew) = (signed_in("admin"), ["ann", "bo", "cy", "di"].map(name => joined(name)))
    ids = ["A", "B", "C", "D"].map(title => posted(officer, title, is_critical: title == "C"))
    for id in ids { crew_answers(crew, id, [right, right, right, right]) }
    wait(day * 2)
    crew_answers(crew, ids[0], [wrong, wrong, wrong, right])
    crew_answers(crew, ids[1], [wrong, wrong, also_wrong, also_wrong])
    crew_answers(crew, ids[2], [wrong, wrong, wrong, right])
    crew_answers(crew, ids[3], [wrong, wrong, also_wrong, also_wrong])

    page = officer.send(Server.overview.get())
    expect page.lesson_count == 4 and page.critical_count == 1
    expect page.forgotten.map(it => Text(it.posting.bulletin.title)) == ["C", "B", "D", "A"]
    expect page.mistakes.map(it => "{it.title} {it.count}") == ["A 3", "C 3", "B 2", "B 2", "D 2"]
  })
}

test "critical lessons that someone has yet to answer are listed oldest first"
    with scenarios, test_tabs {
  play(() => {
    (officer, crew) = (signed_in("admin"), ["ann", "bo", "cy"].map(name => joined(name)))
    ids = ["Gas", "Rock", "Fire", "Dust"].map(title => posted(officer, title, is_critical: true))
    crew_answers(crew, ids[0], [wrong])
    crew_answers(crew, ids[2], [right, wrong, right])
    crew_answers(crew, ids[3], [right, right])
    tab = officer.open_tab("/overview")
    expect tab.texts(css(".unanswered :is(a, b)"))
      == ["Gas", "2 yet to answer", "Rock", "3 yet to answer", "Dust", "1 yet to answer"]
    tab.click("Dust")
    expect tab.texts(css(".yet-to-answer td")) == ["cy", "cy@example.com"]
  })
}

test "a new board says how to begin" with scenarios, test_tabs {
  play(() => {
    tab = signed_in("admin").open_tab("/")
    expect tab.is_visible("Get the board ready") and tab.is_visible("No lesson is being forgotten.")
    expect tab.texts(css(".stats dt + dd")) == ["0 of 0", "–", "–", "0"]
  })
}
