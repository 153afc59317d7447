// The mine's settings, which officers choose.
import calls { Edit }
import tzdata
import server/backend { Now, Staff, Tx }
import ./calendar { Calendar, Limit }
import ./state { State }

pub data Settings { limit: Limit, zone: Text }
pub data SettingsPage { settings: Settings, limit_today: Int, zones: List<Text> }

fn Settings.new(saved: Calendar) -> Settings { Settings { limit: saved.limit, zone: saved.zone } }

export query settings(_: Staff, db: State, now: Now) -> SettingsPage {
  SettingsPage {
    settings: Settings(db.calendar),
    limit_today: db.calendar.limit_on(db.calendar.today(now)),
    zones: tzdata.names(),
  }
}

export mutation save(_: Staff, edit db: State, edit tx: Tx, change: Edit<Settings>) -> Settings {
  Settings { limit, zone } = change.over(Settings(db.calendar))
  if not calendar.is_zone(zone) {
    fail calls.invalid("Choose a time zone from the list.", field: "zone")
  }

  changed = db.calendar.changed(zone, limit, tx.now)
  (date_here, date_there) = (db.calendar.today(tx.now), changed.today(tx.now))
  if db.answers.size() > 0 and date_there != date_here {
    behind = if date_there < date_here { changed.zone } else { db.calendar.zone }
    fail calls.invalid(
      "The date is different there, so this would repeat or skip a day's list. Try again after midnight in {behind}.",
      field: "zone",
    )
  }

  db.calendar = changed
  Settings(db.calendar)
}
