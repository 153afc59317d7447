import test_tabs { css }
import server/scenarios { TestClient, day, wait }
import ./account { joined, signed_in }
import ./main { play }

pub fn change_settings(officer: TestClient, limit: Limit, zone: Str = "UTC") {
  seen = officer.send(Server.mine.settings()).settings
  _ = officer.send(Server.mine.save(Edit.of(seen, Settings { limit, zone })))
}

test "an officer sets the zone, and a limit that applies from tomorrow" with scenarios, test_tabs {
  play(() => {
    officer = signed_in("admin")
    tab = officer.open_tab("/settings")
    tab.type("Most lessons a day", "21")
    tab.click("Save")
    expect tab.is_visible("Choose a number from 1 to 20.")

    tab.type("Most lessons a day", "3")
    tab.type("The mine's time zone", "Perth")
    tab.click("Australia/Perth")
    tab.click("Save")
    expect tab.texts(css(".alert")) == ["Today's limit is still 5. It changes to 3 tomorrow."]
    expect officer.send(Server.mine.settings()).settings.zone == "Australia/Perth"

    tab.close()
    wait(day)
    expect officer.send(Server.mine.settings()).limit_today == 3
  })
}

test "settings aren't saved from a worker, an old screen, or with a made-up zone" with scenarios {
  play(() => {
    officer = signed_in("admin")
    save = Server.mine.save(Edit.of(Settings(Calendar {}), Settings { limit: 9, zone: "UTC" }))
    expect joined("ann").send(save) fails e and e.kind is :forbidden
    expect change_settings(officer, 5, zone: "Mordor") fails e and e.kind is :invalid
    change_settings(officer, 3)
    expect officer.send(save) fails e and e.code == "changed_elsewhere"
  })
}
