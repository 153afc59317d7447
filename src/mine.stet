// The mine's settings, which officers choose.
import calls { Edit }
import tzdata
import server/backend { Now, Staff, Tx }
import ./calendar { Calendar, Limit, StartHour }
import ./state { State }

pub data Settings { limit: Limit, zone: Text, start_hour: StartHour }
pub data SettingsPage { settings: Settings, limit_today: Int, zones: List<Text> }

fn Settings.new(saved: Calendar) -> Settings {
  Settings { limit: saved.limit, zone: saved.zone, start_hour: saved.start_hour }
}

export query settings(_: Staff, db: State, now: Now) -> SettingsPage {
  SettingsPage {
    settings: Settings(db.calendar),
    limit_today: db.calendar.limit_on(db.calendar.today(now)),
    zones: tzdata.names(),
  }
}

export mutation save(_: Staff, edit db: State, edit tx: Tx, change: Edit<Settings>) -> Settings {
  Settings { limit, zone, start_hour } = change.over(Settings(db.calendar))
  if not calendar.is_zone(zone) {
    fail calls.invalid("Choose a time zone from the list.", field: "zone")
  }

  changed = db.calendar.changed(zone, start_hour, limit, tx.now)
  if db.answers.size() > 0 and changed.today(tx.now) != db.calendar.today(tx.now) {
    advice = when_to_retry(db.calendar, changed, tx.now)
    fail calls.invalid(
      "This would change what day it is, and so repeat or skip a day's list. {advice}",
      field: if zone == db.calendar.zone { "start_hour" } else { "zone" },
    )
  }

  db.calendar = changed
  Settings(db.calendar)
}

// Two calendars next agree when the one that's behind begins a day, unless it's a whole day behind.
fn when_to_retry(saved: Calendar, changed: Calendar, now: Moment) -> Text {
  behind = if changed.today(now) < saved.today(now) { changed } else { saved }
  (start, shown) = behind.next_start(now)
  if changed.today(start) != saved.today(start) {
    "It moves the start of the day by 24 hours or more, so make it in two smaller changes."
  } else if shown.ms_since_midnight() == 0 {
    "Try again after midnight in {behind.zone}."
  } else {
    "Try again from {shown.hour.zero_pad(2)}:{shown.minute.zero_pad(2)} in {behind.zone}."
  }
}
