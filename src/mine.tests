import random
import test_tabs { css }
import server/scenarios { TestClient, day, hour, wait }
import ./account { joined, signed_in }
import ./lessons { posted, right, wrong }
import ./main { play }
import ./schedule { march }
import ./today { answers, titles_to_do }

pub fn change_settings(officer: TestClient, limit: Limit, zone: Str = "UTC") {
  seen = officer.send(Server.mine.settings()).settings
  _ = officer.send(Server.mine.save(Edit.of(seen, Settings { limit, zone })))
}

test "an officer sets the zone, and a limit that applies from tomorrow" with scenarios, test_tabs {
  play(() => {
    officer = signed_in("admin")
    tab = officer.open_tab("/settings")
    tab.type("Most lessons a day", "21")
    tab.click("Save")
    expect tab.is_visible("Choose a number from 1 to 20.")

    tab.type("Most lessons a day", "3")
    tab.type("The mine's time zone", "Perth")
    tab.click("Australia/Perth")
    tab.click("Save")
    expect tab.texts(css(".alert")) == ["Today's limit is still 5. It changes to 3 tomorrow."]
    expect officer.send(Server.mine.settings()).settings.zone == "Australia/Perth"

    tab.close()
    wait(day)
    expect officer.send(Server.mine.settings()).limit_today == 3
  })
}

test "settings aren't saved from a worker, an old screen, or with a made-up zone" with scenarios {
  play(() => {
    officer = signed_in("admin")
    save = Server.mine.save(Edit.of(Settings(Calendar {}), Settings { limit: 9, zone: "UTC" }))
    expect joined("ann").send(save) fails e and e.kind is :forbidden
    expect change_settings(officer, 5, zone: "Mordor") fails e and e.kind is :invalid
    change_settings(officer, 3)
    expect officer.send(save) fails e and e.code == "changed_elsewhere"
  })
}

// ## Changing the zone
// A scene starts at 09:00 UTC on March 1.

test "a zone where it's already tomorrow gives nobody a second list or a second go" with scenarios {
  play(() => {
    (ann, officer) = (joined("ann"), signed_in("admin"))
    ids = ["A", "B", "C", "D", "E", "F"].map(title => posted(officer, title))
    wait(hour * 14)  // It's 07:00 on March 2 in Perth.
    for id in ids[..5] { answers(ann, id, wrong) }
    expect change_settings(officer, 20, zone: "Australia/Perth") fails e
      and e.message.contains("after midnight in UTC")
    expect titles_to_do(ann).is_empty()
    expect answers(ann, ids[0], right) fails e and e.message.contains("only your first answer")
  })
}

test "a zone where it's still yesterday doesn't keep a miss from coming back the next day"
    with scenarios {
  play(() => {
    (ann, officer) = (joined("ann"), signed_in("admin"))
    has_answers = each(false, true)
    if has_answers { answers(officer, posted(officer, "Gas"), right) }
    rock = posted(officer, "Rock")
    wait(hour * 16)  // It's 18:00 on March 1 in Denver.
    expect (change_settings(officer, 5, zone: "America/Denver") fails _) == has_answers
    answers(ann, rock, wrong)
    wait(day)
    expect titles_to_do(ann).has("Rock")
  })
}

test "an officer is told when to try a zone again, and it's then saved" with scenarios, test_tabs {
  play(() => {
    officer = signed_in("admin")
    answers(officer, posted(officer, "Rock"), right)
    wait(hour * 21)  // It's 23:00 on March 1 in Denver.
    tab = officer.open_tab("/settings")
    tab.type("The mine's time zone", "Denver")
    tab.click("America/Denver")
    tab.click("Save")
    expect tab.has_text(css(".field-error"), "Try again after midnight in America/Denver.")
    wait(hour)
    tab.click("Save")
    expect officer.send(Server.mine.settings()).settings.zone == "America/Denver"
  })
}

// None of these has daylight saving time. The first and the last never have the same date.
const hours_ahead: List<(Text, Int)> = [
  ("Pacific/Pago_Pago", -11),
  ("America/Phoenix", -7),
  ("UTC", 0),
  ("Australia/Perth", 8),
  ("Pacific/Kiritimati", 14),
]

// The model counts hours from the start of March 1 in UTC, and days from that one.
test "however the settings change, the day and its limit turn over at the mine's midnight" (
  seed: u64,
  first_answer_at: u8,
) with scenarios {
  set_time_limit(2m)
  play(() => {
    var rng = random.new(seed), officer = signed_in("admin")
    var hours = 9, ahead = 0, limit = 5, next_limit = 5, has_answers = false
    for step in 0..40 {
      today = (hours + ahead).floor_div(24)
      list = officer.send(Server.today.list())
      expect list.date == march(1).plus_days(today) and list.limit == limit

      if step == Int(first_answer_at) % 30 {
        answers(officer, posted(officer, "Rock"), right)
        has_answers = true
      } else if rng.below(2) == 0 {
        passed = rng.below(12) + 1
        wait(hour * passed)
        hours += passed
        if (hours + ahead).floor_div(24) != today { limit = next_limit }
      } else {
        ((zone, new_ahead), new_limit) = (hours_ahead[rng.below(5)], rng.below(20) + 1)
        if has_answers and (hours + new_ahead).floor_div(24) != today {
          expect change_settings(officer, new_limit, zone) fails e and e.field == "zone"
        } else {
          change_settings(officer, new_limit, zone)
          (ahead, next_limit) = (new_ahead, new_limit)
        }
      }
    }
  })
}
