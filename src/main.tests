// Scenes run the real main on a simulated network, disk and clock.
import tasks
import test_tabs { css }
import server/scenarios { kill, start, wait }
import ./helpers { answer_by_form, answers, joined, posted, right, signed_in, titles_to_do, wrong }
import ./reports
import ./today

// Starts the server and runs a scene. Put any settings that the server needs here, as in "LIMIT=5".
pub fn play(scene: fn()) {
  settings: [Str] = [
    "ADMIN_EMAIL=admin@example.com",
    "ADMIN_PASSWORD=a-password",
    "SMTP={scenarios.mail_relay_address("smtp")}",
    "MAIL_FROM=app@example.com",
    "SITE_URL=https://app.example",
  ]

  scenarios.run(main, settings: settings, scene)
}

// ## When things go wrong

test "an answer counts once, whatever the network does" with scenarios, test_tabs {
  play(() => {
    (officer, ann) = (signed_in("admin"), joined("ann"))
    rock = posted(officer, "Rock")
    tab = ann.open_tab("/today/{rock}")
    tab.set_network(each(:lost_request(1), :lost_reply(1), :repeat(5s)))
    answer_by_form(tab, wrong)
    wait(45s)
    expect tab.is_visible("Not this time") and not tab.screen().contains("already answered")
    expect officer.send(Server.reports.lesson(rock)).results.answers.total() == 1
  })
}

test "a worker with no signal is told, and can send the same answer later"
    with scenarios, test_tabs {
  play(() => {
    (ann, rock) = (joined("ann"), posted(signed_in("admin"), "Rock"))
    tab = ann.open_tab("/today/{rock}")
    tab.set_network(:offline)
    answer_by_form(tab, right)
    wait(1m)
    expect tab.has_text(css("body"), "can't be reached")
    tab.set_network(:ok)
    tab.click("Check my answer")
    expect tab.is_visible("That's right")
  })
}

test "a second device shows the answer that counted, and says why" with scenarios, test_tabs {
  play(() => {
    (ann, rock) = (joined("ann"), posted(signed_in("admin"), "Rock"))
    (kiosk, phone) =
      (ann.open_tab("/today/{rock}"), ann.open_tab("/today/{rock}", browser: "phone"))
    phone.set_network(:late_request(2s))
    answer_by_form(phone, right)
    answer_by_form(kiosk, wrong)
    wait(10s)
    expect phone.is_visible("Not this time")
    expect phone.has_text(css("body"), "only your first answer counts")
  })
}

test "a list that's left open turns over at midnight" with scenarios, test_tabs {
  play(() => {
    (ann, rock) = (joined("ann"), posted(signed_in("admin"), "Rock"))
    answers(ann, rock, wrong)
    wait(14h + 55m)
    tab = ann.open_tab("/today")
    expect tab.is_visible("You're done for today")
    wait(10m)
    expect tab.is_visible("1 lesson before your shift")
  })
}

test "an answer is saved whole or not at all, even if the server crashes or its disk fails"
    with scenarios {
  play(() => {
    (officer, ann) = (signed_in("admin"), joined("ann"))
    rock = posted(officer, "Rock")
    same_call = ann.with_header("idempotency-key", "first-answer")
    _ = simulate(() => same_call.post_call(Server.today.answer(rock, wrong)))
    answers(same_call, rock, wrong)
    expect officer.send(Server.reports.lesson(rock)).results.answers.missed == 1

    kill()
    start([])
    expect answers(ann, rock, right) fails e and e.message.contains("only your first answer")
    wait(24h)
    expect titles_to_do(ann) == ["Rock"]
  })
}

test "a crew that answers all at once is counted exactly" with scenarios {
  play(() => {
    simulate(only: [], () => {
      (officer, crew) =
        (signed_in("admin"), ["ann", "bo", "cy", "di", "ed"].map(name => joined(name)))
      rock = posted(officer, "Rock")
      _ = tasks.map_index(crew.size, i => {
        crew[i].post_call(Server.today.answer(rock, if i < 3 { right } else { wrong }))
      })

      expect officer.send(Server.reports.lesson(rock)).picks.map(pick => pick.count) == [3, 2, 0]
    })
  })
}
