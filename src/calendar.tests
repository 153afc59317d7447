import ./schedule { march }

fn utc(text: Str) -> Moment { time.parse(text) else panic("that isn't a time") }

test "a day begins at the mine's midnight" {
  perth = Calendar { zone: "Australia/Perth" }
  expect perth.today(utc("2027-03-01T15:59:59Z")) == march(1)
  expect perth.today(utc("2027-03-01T16:00:00Z")) == march(2)
}

test "midnight follows daylight saving time" {
  sudbury = Calendar { zone: "America/Toronto" }
  expect sudbury.today(utc("2027-03-13T04:30:00Z")) == march(12)
  expect sudbury.today(utc("2027-03-15T04:30:00Z")) == march(15)
}

test "moving the zone west doesn't bring yesterday back" {
  moved = Calendar {}.changed("America/Denver", 5, march(2))
  expect moved.today(utc("2027-03-02T01:00:00Z")) == march(2)
  expect moved.today(utc("2027-03-03T06:59:00Z")) == march(2)
  expect moved.today(utc("2027-03-03T07:00:00Z")) == march(3)
}

test "a day keeps its limit, however often the limit is changed" {
  twice = Calendar {}.changed("UTC", 2, march(2)).changed("UTC", 9, march(2))
  expect twice.limit_on(march(2)) == 5 and twice.limit_on(march(3)) == 9
}
