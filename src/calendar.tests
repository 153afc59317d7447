import ./helpers { march }

fn utc(text: Str) -> Moment { time.parse(text) else panic("that isn't a time") }

test "a day begins at the mine's midnight" {
  perth = Calendar { zone: "Australia/Perth" }
  expect perth.today(utc("2027-03-01T15:59:59Z")) == march(1)
  expect perth.today(utc("2027-03-01T16:00:00Z")) == march(2)
}

test "midnight follows daylight saving time" {
  sudbury = Calendar { zone: "America/Toronto" }
  expect sudbury.today(utc("2027-03-13T04:30:00Z")) == march(12)
  expect sudbury.today(utc("2027-03-15T04:30:00Z")) == march(15)
}

test "a day begins the first time that the clocks reach or pass its hour" {
  (zone, start_hour, start, day) = each(
    ("UTC", 4, "2027-03-02T04:00:00Z", "2027-03-02"),
    ("America/Denver", 2, "2027-03-14T09:00:00Z", "2027-03-14"),  // 02:00 becomes 03:00.
    ("America/Denver", 4, "2027-03-14T10:00:00Z", "2027-03-14"),
    ("America/Denver", 1, "2027-11-07T07:00:00Z", "2027-11-07"),  // 02:00 becomes 01:00.
    ("America/Denver", 2, "2027-11-07T09:00:00Z", "2027-11-07"),
    ("Antarctica/Troll", 2, "2027-03-28T01:00:00Z", "2027-03-28"),  // 01:00 becomes 03:00.
    ("Antarctica/Troll", 2, "2027-10-31T00:00:00Z", "2027-10-31"),  // 03:00 becomes 01:00.
    ("America/St_Johns", 0, "2010-11-07T02:30:00Z", "2010-11-07"),  // 00:01 became 23:01.
  )

  mine = Calendar { zone, start_hour }
  expect "{shifted(mine.today(utc(start) - 1ms), 1)}" == day
  expect mine.next_start(utc(start) - 1ms).0 == utc(start)
  for minutes in 0..180 { expect "{mine.today(utc(start) + 1m * minutes)}" == day }
}

// The model watches the clocks, and takes the hour off the latest time that they've shown. Every
// zone's offset is in quarters of an hour.
test "in every zone, the day never goes back or comes late when the clocks change" {
  set_time_limit(2m)
  var seen = Set<(Moment, Int)>()
  for name in tzdata.names() {
    clocks = clocks_in(name)
    first = clocks.next_change(utc("2027-01-01T00:00:00Z")) else continue
    for change in [first, clocks.next_change(first) else first] {
      if not seen.add((change, clocks.offset_at(change).seconds)) { continue }
      var latest = Moment.epoch()
      for quarter in -52..52 {
        at = change + 15m * quarter
        latest = max(latest, at + 1s * clocks.offset_at(at).seconds)
        for hour in 0..=12 {
          expect day_at(clocks, hour, at) == time.date(latest - 1h * hour)
        }
      }
    }
  }

  expect seen.size > 20
}

test "a new zone has its own date at once, and its own first day keeps the old limit" {
  (zone, now, today) = each(
    ("America/Denver", utc("2027-03-02T01:00:00Z"), 1),
    ("Australia/Perth", utc("2027-03-02T23:00:00Z"), 3),
  )

  moved = Calendar {}.changed(zone, 0, 9, now)
  expect moved.today(now) == march(today)
  expect moved.limit_on(march(today)) == 5 and moved.limit_on(march(today + 1)) == 9
}

test "a day keeps its limit, however often the limit is changed" {
  now = utc("2027-03-02T09:00:00Z")
  twice = Calendar {}.changed("UTC", 0, 2, now).changed("UTC", 0, 9, now)
  expect twice.limit_on(march(2)) == 5 and twice.limit_on(march(3)) == 9
}

data Change { half_hours_later: u8, zone: u8, start_hour: StartHour }
type Changes = List<Change> where it.size <= 30  // Each one rechecks all that came before it.

// Each change is made as the server makes it once someone has answered.
test "whatever is changed later, a moment keeps its day, and that day keeps its start" (
  changes: Changes,
) {
  zones = ["UTC", "America/Denver", "Australia/Perth", "Europe/Berlin"]
  var mine = Calendar {}, now = utc("2027-03-12T00:00:00Z"), past = List<(Moment, Date)>()
  for change in changes {
    now += 30m * Int(change.half_hours_later % 40)
    past.push((now, mine.today(now)))
    changed = mine.changed(zones[change.zone % 4], change.start_hour, 5, now)
    if changed.today(now) == mine.today(now) { mine = changed }
    today = mine.today(now)
    day_began = mine.start_of(today)
    for (at, day) in past {
      expect mine.day_of(at) == day and day <= today
      expect (at >= day_began) == (day == today)
    }
  }
}
