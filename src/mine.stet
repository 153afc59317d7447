// The mine's settings, which officers choose.
import calls { Edit }
import tzdata
import server/backend { Now, Staff, Tx }
import ./calendar { Calendar, Limit }
import ./state { State }

pub data Settings { limit: Limit, zone: Text }
pub data SettingsPage { settings: Settings, limit_today: Int, zones: List<Text> }

fn Settings.new(saved: Calendar) -> Settings { Settings { limit: saved.limit, zone: saved.zone } }

export query settings(_: Staff, db: State, now: Now) -> SettingsPage {
  SettingsPage {
    settings: Settings(db.calendar),
    limit_today: db.calendar.limit_on(db.calendar.today(now)),
    zones: tzdata.names(),
  }
}

export mutation save(_: Staff, edit db: State, edit tx: Tx, change: Edit<Settings>) -> Settings {
  Settings { limit, zone } = change.over(Settings(db.calendar))
  if not calendar.is_zone(zone) {
    fail calls.invalid("Choose a time zone from the list.", field: "zone")
  }

  db.calendar = db.calendar.changed(zone, limit, db.calendar.today(tx.now))
  Settings(db.calendar)
}
