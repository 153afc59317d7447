import test_tabs { css }
import server/scenarios { TestClient, day, hour, wait }
import ./account { joined, signed_in }
import ./lessons { posted, right, wrong }
import ./main { play }
import ./today { answers, titles_to_do }

pub fn change_settings(officer: TestClient, limit: Limit, zone: Str = "UTC") {
  seen = officer.send(Server.mine.settings()).settings
  _ = officer.send(Server.mine.save(Edit.of(seen, Settings { limit, zone })))
}

test "an officer sets the zone, and a limit that applies from tomorrow" with scenarios, test_tabs {
  play(() => {
    officer = signed_in("admin")
    tab = officer.open_tab("/settings")
    tab.type("Most lessons a day", "21")
    tab.click("Save")
    expect tab.is_visible("Choose a number from 1 to 20.")

    tab.type("Most lessons a day", "3")
    tab.type("The mine's time zone", "Perth")
    tab.click("Australia/Perth")
    tab.click("Save")
    expect tab.texts(css(".alert")) == ["Today's limit is still 5. It changes to 3 tomorrow."]
    expect officer.send(Server.mine.settings()).settings.zone == "Australia/Perth"

    tab.close()
    wait(day)
    expect officer.send(Server.mine.settings()).limit_today == 3
  })
}

test "settings aren't saved from a worker, an old screen, or with a made-up zone" with scenarios {
  play(() => {
    officer = signed_in("admin")
    save = Server.mine.save(Edit.of(Settings(Calendar {}), Settings { limit: 9, zone: "UTC" }))
    expect joined("ann").send(save) fails e and e.kind is :forbidden
    expect change_settings(officer, 5, zone: "Mordor") fails e and e.kind is :invalid
    change_settings(officer, 3)
    expect officer.send(save) fails e and e.code == "changed_elsewhere"
  })
}

// ## Changing the zone
// A scene starts at 09:00 UTC on March 1.

test "a zone where it's already tomorrow gives nobody a second list or a second go" with scenarios {
  play(() => {
    (ann, officer) = (joined("ann"), signed_in("admin"))
    ids = ["A", "B", "C", "D", "E", "F"].map(title => posted(officer, title))
    wait(hour * 14)  // It's 07:00 on March 2 in Perth.
    for id in ids[..5] { answers(ann, id, wrong) }
    _ = change_settings(officer, 20, zone: "Australia/Perth") fails _
    expect titles_to_do(ann).is_empty()
    expect answers(ann, ids[0], right) fails e and e.message.contains("only your first answer")
  })
}

test "a zone where it's still yesterday doesn't keep a miss from coming back the next day"
    with scenarios {
  play(() => {
    (ann, officer) = (joined("ann"), signed_in("admin"))
    if each(false, true) { answers(officer, posted(officer, "Gas"), right) }
    rock = posted(officer, "Rock")
    wait(hour * 16)  // It's 18:00 on March 1 in Denver.
    _ = change_settings(officer, 5, zone: "America/Denver") fails _
    answers(ann, rock, wrong)
    wait(day)
    expect titles_to_do(ann).has("Rock")
  })
}
