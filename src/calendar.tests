import ./schedule { march }

fn utc(text: Str) -> Moment { time.parse(text) else panic("that isn't a time") }

test "a day begins at the mine's midnight" {
  perth = Calendar { zone: "Australia/Perth" }
  expect perth.today(utc("2027-03-01T15:59:59Z")) == march(1)
  expect perth.today(utc("2027-03-01T16:00:00Z")) == march(2)
}

test "midnight follows daylight saving time" {
  sudbury = Calendar { zone: "America/Toronto" }
  expect sudbury.today(utc("2027-03-13T04:30:00Z")) == march(12)
  expect sudbury.today(utc("2027-03-15T04:30:00Z")) == march(15)
}

test "a new zone has its own date at once, and its own first day keeps the old limit" {
  (zone, now, today) = each(
    ("America/Denver", utc("2027-03-02T01:00:00Z"), 1),
    ("Australia/Perth", utc("2027-03-02T23:00:00Z"), 3),
  )

  moved = Calendar {}.changed(zone, 9, now)
  expect moved.today(now) == march(today)
  expect moved.limit_on(march(today)) == 5 and moved.limit_on(march(today + 1)) == 9
}

test "a day keeps its limit, however often the limit is changed" {
  now = utc("2027-03-02T09:00:00Z")
  twice = Calendar {}.changed("UTC", 2, now).changed("UTC", 9, now)
  expect twice.limit_on(march(2)) == 5 and twice.limit_on(march(3)) == 9
}
