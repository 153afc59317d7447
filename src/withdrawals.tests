import test_server
import test_tabs { css }
import server/scenarios { TestClient, day, kill, start, wait }
import ./concerns
import ./helpers {
  answers, as_seen, change_settings, joined, moves, posted, posted_for, race_of_three, right,
  send_note_by_form, shown, signed_in, three_areas, wait_until, withdraws, worker_in,
}
import ./lessons
import ./library
import ./main { play }
import ./overview
import ./people
import ./reports
import ./today

test "each person who answered a withdrawn lesson is told, until they acknowledge it"
    with scenarios, test_tabs {
  play(() => {
    (officer, ann, bo, cy) = (signed_in("admin"), joined("ann"), joined("bo"), joined("cy"))
    (rock, gas) = (posted(officer, "Rock"), posted(officer, "Gas"))
    answers(ann, rock, right)
    answers(ann, gas, right)
    answers(bo, rock, right)
    withdraws(officer, rock)

    tab = ann.open_tab("/today")
    expect tab.texts(css(".notice :is(h2, p)")) == [
      "Don't rely on “Rock”",
      "The safety officers have withdrawn it: The procedure has changed.",
    ]
    tab.click("Got it")
    expect tab.count(css(".notice")) == 0
    expect bo.send(Server.withdrawals.unread()).size == 1
    expect cy.send(Server.withdrawals.unread()).is_empty()
  })
}

test "a withdrawal can't be acknowledged before it happens" with scenarios {
  play(() => {
    rock = posted(signed_in("admin"), "Rock")
    expect joined("ann").send(Server.withdrawals.acknowledge(rock)) fails e and e.kind is :invalid
  })
}

test "a lesson that came back has a notice too, and each notice is acknowledged by itself"
    with scenarios {
  play(() => {
    (officer, ann) = (signed_in("admin"), joined("ann"))
    ids = ["Rock", "Gas"].map(title => posted(officer, title))
    for _ in 0..2 {
      for id in ids { answers(ann, id, right) }
      wait(day * 2)
    }

    for id in ids { withdraws(officer, id) }
    ann.send(Server.withdrawals.acknowledge(ids[0]))
    expect ann.send(Server.withdrawals.unread()).map(it => copy it.id) == [ids[1]]
  })
}

// ## Opening a lesson

fn is_told(reader: TestClient) -> Bool { not reader.send(Server.withdrawals.unread()).is_empty() }

test "whoever opened a lesson before its withdrawal is told, and nobody else"
    with scenarios, test_tabs {
  play(() => {
    (officer, crew) =
      (signed_in("admin"), ["ann", "bo", "cy", "di", "ed"].map(name => joined(name)))
    (ann, bo, cy, di, ed) = (crew[0], crew[1], crew[2], crew[3], crew[4])
    rock = posted(officer, "Rock")
    for (reader, screen) in [(ann, "library"), (bo, "today")] {
      tab = reader.open_tab("/{screen}")
      tab.click("Rock")
      expect tab.is_visible("All about Rock.")
      tab.close()
    }

    for screen in ["library", "today"] {
      tab = cy.open_tab("/{screen}")
      tab.hover("Rock")
      expect not tab.screen().contains("All about")
      tab.close()
    }

    answers(di, rock, right)
    expect officer.open_tab("/lessons/{rock}").screen().contains("1 of 5")

    kill()
    start([])
    withdraws(officer, rock)
    for screen in ["library", "today"] { ed.open_tab("/{screen}/{rock}").close() }
    ed.send(Server.withdrawals.record_opening(rock))
    expect crew.map(reader => is_told(reader)) == [true, true, false, true, false]

    tab = ann.open_tab("/today")
    expect tab.is_visible("The safety officers have withdrawn it: The procedure has changed.")
    tab.click("Got it")
    expect crew.map(reader => is_told(reader)) == [false, true, false, true, false]
  })
}

test "someone whose list is full is told of a lesson that they only read"
    with scenarios, test_tabs {
  play(() => {
    (officer, ann) = (signed_in("admin"), joined("ann"))
    change_settings(officer, 1)
    wait(day)
    answers(ann, posted(officer, "Rock"), right)
    fire = posted(officer, "Fire", is_critical: true)
    expect ann.open_tab("/{each("library", "today")}/{fire}").is_visible("All about Fire.")
    withdraws(officer, fire)
    expect ann.open_tab("/today").is_visible("Don't rely on “Fire”")
  })
}

test "notices are in the order of posting, and reading the reason in the library dismisses none"
    with scenarios, test_tabs {
  play(() => {
    (officer, ann) = (signed_in("admin"), joined("ann"))
    (a, b) = (posted(officer, "A"), posted(officer, "B"))
    for id in [a, b] { ann.open_tab("/library/{id}").close() }
    wait_until(2, 9)
    withdraws(officer, b)
    wait_until(3, 9)
    withdraws(officer, a)
    notices: List<Text> = ["Don't rely on “A”", "Don't rely on “B”"]
    expect shown(ann, "/today", ".notice h2") == notices

    tab = ann.open_tab("/library/{b}")
    expect tab.is_visible("Withdrawn on Mar 2, 2027: The procedure has changed.")
    expect tab.is_visible("Posted on Mar 1, 2027")
    for hidden in ["All about B.", "Your record", "Something wrong with this lesson?"] {
      expect not tab.screen().contains(hidden)
    }

    expect shown(ann, "/today", ".notice h2") == notices
  })
}

test "opening a lesson changes no list, record or figure" with scenarios {
  play(() => {
    (officer, ann) = (signed_in("admin"), joined("ann"))
    (rock, gas) = (posted(officer, "Rock", is_critical: true), posted(officer, "Gas"))
    answers(ann, gas, right)
    wait(day * 2)
    shown = [0, 1, 2].map(_ => {
      seen = (
        ann.send(Server.today.list()),
        ann.send(Server.library.list()),
        officer.send(Server.overview.get()),
        officer.send(Server.reports.lesson(rock)),
        officer.send(Server.people.list()),
      )

      for id in [rock, gas] { ann.send(Server.withdrawals.record_opening(id)) }
      seen
    })

    expect shown[1] == shown[0] and shown[2] == shown[0]
    expect ann.send(Server.withdrawals.record_opening("nothing")) fails e and e.kind is :not_found
  })
}

test "a lesson isn't shown until its opening is saved, and that can be tried again"
    with scenarios, test_tabs {
  play(() => {
    (officer, ann) = (signed_in("admin"), joined("ann"))
    rock = posted(officer, "Rock")
    tab = ann.open_tab("/{each("library", "today")}")
    tab.set_network(
      :lost_request(test_server.every_time),
      only: "/_calls/withdrawals/record_opening",
    )
    tab.click("Rock")
    expect tab.is_visible("Opening…")
    wait(1m)
    expect tab.has_text(css(".sheet .alert"), "This lesson couldn't be opened.")
    expect not tab.screen().contains("All about") and not tab.screen().contains(right)

    tab.set_network(:ok)
    tab.click("Try again")
    expect tab.is_visible("All about Rock.")
    withdraws(officer, rock)
    expect is_told(ann)
  })
}

test "an opening that arrives after the withdrawal shows the reason, and never the lesson"
    with scenarios, test_tabs {
  play(() => {
    (officer, ann) = (signed_in("admin"), joined("ann"))
    rock = posted(officer, "Rock")
    tab = ann.open_tab("/{each("library", "today")}")
    tab.set_network(:late_request(1s))
    tab.click("Rock")
    expect tab.is_visible("Opening…")
    withdraws(officer, rock)
    wait(5s)
    expect tab.is_visible("Withdrawn on Mar 1, 2027: The procedure has changed.")
    expect not tab.screen().contains("All about") and not is_told(ann)
  })
}

test "when openings race with a withdrawal, whoever could have read the lesson is told"
    with scenarios {
  play(() => {
    (officer, crew) = (signed_in("admin"), [joined("ann"), joined("bo")])
    rock = posted(officer, "Rock")
    seen = as_seen(officer, rock)
    race_of_three(
      i => {
        if i == 2 {
          officer.send(Server.lessons.withdraw(rock, seen, "Out of date."))
          return false
        }

        crew[i].send(Server.withdrawals.record_opening(rock))
        crew[i].send(Server.library.one(rock)).has_opened
      },
      (were_shown, last) => {
        for i, reader in crew {
          expect is_told(reader) == were_shown[i]
          if last is some(late) and (late == i or late == 2) { expect were_shown[i] == (late == 2) }
        }
      },
    )
  })
}

// ## Dates

test "a note and a withdrawal are dated by the mine's day, which a later setting doesn't move"
    with scenarios, test_tabs {
  play(() => {
    (officer, bo) = (signed_in("admin"), joined("bo"))
    change_settings(officer, 5, start_hour: 4)
    (rock, gas) = (posted(officer, "Rock"), posted(officer, "Gas"))
    wait_until(3, 1)
    bo.send(Server.concerns.raise(gas, "Too vague."))
    withdraws(officer, rock)
    wait_until(3, 10)
    for start_hour in [4, 0] {
      change_settings(officer, 5, start_hour: start_hour)
      expect officer.open_tab("/overview").texts(css(".concerns small"))
        == ["bo, bo@example.com, Mar 2, about Gas"]
      for (reader, screen) in [(officer, "lessons"), (bo, "library"), (bo, "today")] {
        expect reader.open_tab("/{screen}/{rock}")
          .is_visible("Withdrawn on Mar 2, 2027: The procedure has changed.")
      }
    }
  })
}

// ## Work areas

test "notes and notices take no account of areas, and a correction keeps them"
    with scenarios, test_tabs {
  play(() => {
    officer = signed_in("admin")
    change_settings(officer, 5, start_hour: 4)
    (pit, plant, _) = three_areas(officer)
    a = posted_for(officer, "A", [pit])
    (ann, bo, cy) = (worker_in("ann", [pit]), worker_in("bo", [plant]), worker_in("cy", [pit]))
    answers(ann, a, right)
    moves(officer, "ann", [plant])

    wait_until(3, 1)
    phone = bo.open_tab("/library/{a}")
    send_note_by_form(phone, "We use mesh now.")
    phone.close()
    expect officer.send(Server.concerns.open()).map(it => "{it.raised_on}") == ["2027-03-02"]

    wait_until(3, 2)
    withdraws(officer, a)
    expect is_told(ann) and is_told(bo) and not is_told(cy)
    tab = officer.open_tab("/lessons/{a}")
    expect tab.is_visible("Withdrawn on Mar 2, 2027: The procedure has changed.")
    tab.click("Post a corrected version")
    expect tab.value("Who it's for") == "areas" and tab.texts(css(".chip")) == ["Pit ×"]
  })
}
