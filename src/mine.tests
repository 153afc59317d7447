import random
import test_tabs { browser_only, css }
import server/scenarios { day, hour, minute, wait }
import ./helpers {
  answer_by_form, answers, change_settings, joined, march, posted, right, signed_in, titles_to_do,
  wait_until, wrong,
}
import ./library
import ./main { play }
import ./overview
import ./today

test "an officer sets the zone, and a limit that applies from tomorrow" with scenarios, test_tabs {
  play(() => {
    officer = signed_in("admin")
    tab = officer.open_tab("/settings")
    tab.type("Most lessons a day", "21")
    tab.click("Save")
    expect tab.is_visible("Choose a number from 1 to 20.")

    tab.type("Most lessons a day", "3")
    tab.type("The mine's time zone", "Perth")
    tab.click("Australia/Perth")
    tab.click("Save")
    expect tab.texts(css(".alert")) == ["Today's limit is still 5. It changes to 3 tomorrow."]
    expect officer.send(Server.mine.settings()).settings.zone == "Australia/Perth"

    tab.close()
    wait(day)
    expect officer.send(Server.mine.settings()).limit_today == 3
  })
}

test "the two cards in Settings are the same width" with scenarios, test_tabs {
  browser_only()
  play(() => {
    tab = signed_in("admin").open_tab("/settings")
    tab.resize(each(390, 1_280), 800)
    [settings, areas] = tab.bounding_boxes(css("main > .card")) else panic("there are two")
    expect settings.width == areas.width
  })
}

test "settings aren't saved from a worker, an old screen, or with a made-up zone" with scenarios {
  play(() => {
    officer = signed_in("admin")
    save = Server.mine.save(Edit.of(Settings(Calendar {}), Settings {
      limit: 9,
      zone: "UTC",
      start_hour: 4,
    }))

    expect joined("ann").send(save) fails e and e.kind is :forbidden
    expect change_settings(officer, 5, zone: "Mordor") fails e and e.kind is :invalid
    change_settings(officer, 3)
    expect officer.send(save) fails e and e.code == "changed_elsewhere"
  })
}

// ## Changing the zone
// A scene starts at 09:00 UTC on March 1.

test "a zone where it's already tomorrow gives nobody a second list or a second go" with scenarios {
  play(() => {
    (ann, officer) = (joined("ann"), signed_in("admin"))
    ids = ["A", "B", "C", "D", "E", "F"].map(title => posted(officer, title))
    wait(hour * 14)  // It's 07:00 on March 2 in Perth.
    for id in ids[..5] { answers(ann, id, wrong) }
    expect change_settings(officer, 20, zone: "Australia/Perth") fails e
      and e.message.contains("after midnight in UTC")
    expect titles_to_do(ann).is_empty()
    expect answers(ann, ids[0], right) fails e and e.message.contains("only your first answer")
  })
}

test "a zone where it's still yesterday doesn't keep a miss from coming back the next day"
    with scenarios {
  play(() => {
    (ann, officer) = (joined("ann"), signed_in("admin"))
    has_answers = each(false, true)
    if has_answers { answers(officer, posted(officer, "Gas"), right) }
    rock = posted(officer, "Rock")
    wait(hour * 16)  // It's 18:00 on March 1 in Denver.
    expect (change_settings(officer, 5, zone: "America/Denver") fails _) == has_answers
    answers(ann, rock, wrong)
    wait(day)
    expect titles_to_do(ann).has("Rock")
  })
}

test "an officer is told when to try a zone again, and it's then saved" with scenarios, test_tabs {
  play(() => {
    officer = signed_in("admin")
    answers(officer, posted(officer, "Rock"), right)
    wait(hour * 21)  // It's 23:00 on March 1 in Denver.
    tab = officer.open_tab("/settings")
    tab.type("The mine's time zone", "Denver")
    tab.click("America/Denver")
    tab.click("Save")
    expect tab.has_text(css(".field-error"), "Try again after midnight in America/Denver.")
    wait(hour)
    tab.click("Save")
    expect officer.send(Server.mine.settings()).settings.zone == "America/Denver"
  })
}

// ## The hour at which a day begins

test "the hours before the day begins belong to the day before" with scenarios, test_tabs {
  play(() => {
    (ann, officer) = (joined("ann"), signed_in("admin"))
    change_settings(officer, 5, start_hour: 4)
    rock = posted(officer, "Rock")
    wait_until(1, 23, 59)
    verdict = ann.open_tab("/today/{rock}")
    answer_by_form(verdict, wrong)
    for (hours, minutes) in [(0, 1), (3, 59)] {
      wait_until(2, hours, minutes)
      list = ann.open_tab("/today")
      expect list.is_visible("Monday, March 1, 2027") and list.is_visible("You're done for today")
      list.close()
      expect verdict.is_visible("Not this time")
      expect answers(ann, rock, right) fails e and e.message.contains("only your first answer")
    }

    verdict.close()
    wait_until(2, 4)
    expect ann.send(Server.today.list()).date == march(2) and titles_to_do(ann) == ["Rock"]

    wait_until(8, 3)
    answers(ann, rock, right)
    expect ann.send(Server.library.one(rock)).history.map(it => it.day) == [march(1), march(7)]
    wait_until(8, 4)
    weeks = officer.send(Server.overview.get()).weeks[6..]
    expect weeks.map(it => (it.monday, it.score.total())) == [(march(1), 2), (march(8), 0)]
  })
}

test "an hour that would change the day is refused, and taken later" with scenarios, test_tabs {
  play(() => {
    (ann, officer) = (joined("ann"), signed_in("admin"))
    (rock, gas) = (posted(officer, "Rock"), posted(officer, "Gas"))
    answers(ann, rock, wrong)
    wait_until(2, 2)
    answers(ann, gas, wrong)
    list = ann.send(Server.today.list())

    tab = officer.open_tab("/settings")
    expect tab.value("Each day begins at") == "0"
    expect tab.texts(css("select option")).size == 13
    tab.type("Most lessons a day", "1")
    tab.type("Each day begins at", "04:00")
    tab.click("Save")
    expect tab.has_text(css(".field-error"), "Try again from 04:00 in UTC.")
    expect officer.send(Server.mine.settings()).settings == Settings(Calendar {})

    wait_until(2, 10)
    tab.click("Save")
    tab.reload()
    expect tab.value("Each day begins at") == "4"
    tab.close()
    expect ann.send(Server.today.list()) == list
    wait_until(3, 3, 59)
    expect ann.send(Server.today.list()) == list
    wait_until(3, 4)
    next = ann.send(Server.today.list())
    expect next.date == march(3) and next.limit == 1
  })
}

test "a lesson is dated by the mine's day, and a later setting doesn't move it"
    with scenarios, test_tabs {
  play(() => {
    (ann, officer) = (joined("ann"), signed_in("admin"))
    (first_hour, next_hour, date) = each((4, 0, "Mar 1, 2027"), (0, 4, "Mar 2, 2027"))
    change_settings(officer, 5, start_hour: first_hour)
    wait_until(2, 2)
    rock = posted(officer, "Rock")
    wait_until(2, 10)
    for start_hour in [first_hour, next_hour] {
      change_settings(officer, 5, start_hour: start_hour)
      expect ann.open_tab("/library/{rock}").is_visible("Posted on {date}")
      expect officer.open_tab("/lessons/{rock}").screen().contains("Posted by Admin on {date}")
    }
  })
}

test "a lesson that's posted before the zone is first set isn't dated tomorrow" with scenarios {
  play(() => {
    officer = signed_in("admin")
    wait_until(2, 1)  // It's 18:00 on March 1 in Denver.
    rock = posted(officer, "Rock")
    wait(minute)
    change_settings(officer, 5, zone: "America/Denver")
    expect officer.send(Server.library.one(rock)).posting.posted_on == march(1)
  })
}

test "an hour before 00:00 or after 12:00 is refused" with scenarios {
  play(() => {
    officer = signed_in("admin")
    (start_hour, is_valid) = each(("12", true), ("13", false), ("-1", false), ("4.5", false))
    wait_until(1, 14)
    change = Edit.of(Settings(Calendar {}), Settings { limit: 5, zone: "UTC", start_hour: 12 })
    body = officer.new_call(Server.mine.save(change)).body.replace("12", start_hour)
    expect officer.post("/_calls/mine/save", body).status() == if is_valid { 200 } else { 400 }
    expect officer.send(Server.mine.settings()).settings.start_hour == if is_valid { 12 } else { 0 }
  })
}

test "a day begins at 03:00 if the clocks jump over 02:00" with scenarios {
  play(() => {
    officer = signed_in("admin")
    change_settings(officer, 5, zone: "America/Denver", start_hour: 2)
    answers(officer, posted(officer, "Rock"), right)
    wait_until(14, 8, 59)
    expect officer.send(Server.today.list()).date == march(13)
    expect change_settings(officer, 5, zone: "America/Denver") fails e
      and e.message.contains("Try again from 03:00 in America/Denver.")
    wait(minute)
    expect officer.send(Server.today.list()).date == march(14)
  })
}

test "a zone and an hour that are saved together are judged together" with scenarios {
  play(() => {
    officer = signed_in("admin")
    answers(officer, posted(officer, "Rock"), right)

    // It's 02:00 in Phoenix, so either of these alone would leave it March 1.
    expect change_settings(officer, 5, zone: "America/Phoenix", start_hour: 4) fails e
      and e.message.contains("Try again from 04:00 in America/Phoenix.")

    // It's 01:00 on March 2 in Perth, which alone would be refused.
    wait_until(1, 17)
    change_settings(officer, 5, zone: "Australia/Perth", start_hour: 4)
    expect officer.send(Server.today.list()).date == march(1)
  })
}

test "an officer isn't told to wait for a change that would never be taken" with scenarios {
  play(() => {
    officer = signed_in("admin")
    change_settings(officer, 5, zone: "Australia/Perth")
    answers(officer, posted(officer, "Rock"), right)
    expect change_settings(officer, 5, zone: "America/Phoenix", start_hour: 9) fails e
      and e.message.ends_with("so make it in two smaller changes.")
    change_settings(officer, 5, zone: "America/Phoenix")
    wait_until(1, 16)
    change_settings(officer, 5, zone: "America/Phoenix", start_hour: 9)
  })
}

// ## Against a plain model

// None of these has daylight saving time. The first and the last never have the same date.
const hours_ahead: List<(Text, Int)> = [
  ("Pacific/Pago_Pago", -11),
  ("America/Phoenix", -7),
  ("UTC", 0),
  ("Australia/Perth", 8),
  ("Pacific/Kiritimati", 14),
]

// The model counts hours from the start of March 1 in UTC, and days from that one. The mine's day
// begins `ahead` hours before UTC's.
test "however the settings change, the day and its limit turn over at the mine's hour" (
  seed: u64,
  first_answer_at: u8,
) with scenarios {
  set_time_limit(2m)
  play(() => {
    var rng = random.new(seed), officer = signed_in("admin")
    var hours = 9, ahead = 0, limit = 5, next_limit = 5, has_answers = false
    for step in 0..40 {
      today = (hours + ahead).floor_div(24)
      list = officer.send(Server.today.list())
      expect list.date == march(1).plus_days(today) and list.limit == limit

      if step == Int(first_answer_at) % 30 {
        answers(officer, posted(officer, "Rock"), right)
        has_answers = true
      } else if rng.below(2) == 0 {
        passed = rng.below(12) + 1
        wait(hour * passed)
        hours += passed
        if (hours + ahead).floor_div(24) != today { limit = next_limit }
      } else {
        ((zone, zone_ahead), new_limit) = (hours_ahead[rng.below(5)], rng.below(20) + 1)
        start_hour = if rng.below(2) == 0 { 0 } else { rng.below(13) }
        new_ahead = zone_ahead - start_hour
        if has_answers and (hours + new_ahead).floor_div(24) != today {
          is_same_zone = officer.send(Server.mine.settings()).settings.zone == zone
          expect change_settings(officer, new_limit, zone, start_hour) fails e
            and e.field == (if is_same_zone { "start_hour" } else { "zone" })
            and e.message.contains("Try again") == ((new_ahead - ahead).abs() < 24)
        } else {
          change_settings(officer, new_limit, zone, start_hour)
          (ahead, next_limit) = (new_ahead, new_limit)
        }
      }
    }
  })
}
