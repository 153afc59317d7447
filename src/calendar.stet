// What day it is at the mine, and how many lessons that day's lists may have.
import time { Date }
import tzdata

pub type Limit = Int where 1 <= it <= 20, "Choose a number from 1 to 20."

// `limit` applies after `changed_on`. Someone may have filled that day's list already, so the day
// keeps the limit that it began with.
pub data Calendar {
  zone: Text = "UTC",
  limit: Limit = 5,
  changed_on: Date = Date { year: 1970, month: 1, day: 1 },
  limit_that_day: Limit = 5,
}

pub fn is_zone(name: Str) -> Bool { tzdata.load(name) is not none }

pub fn Calendar.today(self, now: Moment) -> Date { local_date(@zone, now) }

fn local_date(zone_name: Str, now: Moment) -> Date {
  zone = tzdata.load(zone_name) else panic("a zone is checked before it's saved")
  zone.to_local(now).date
}

pub fn Calendar.limit_on(self, day: Date) -> Limit {
  if day.day_number() <= @changed_on.day_number() { @limit_that_day } else { @limit }
}

pub fn Calendar.changed(self, zone: Str, limit: Limit, now: Moment) -> Calendar {
  claim result.limit_on(result.today(now)) == @limit_on(@today(now))
  claim every day: Date {
    if day.day_number() > result.today(now).day_number() { result.limit_on(day) == limit }
  }

  Calendar {
    zone,
    limit,
    changed_on: local_date(zone, now),
    limit_that_day: @limit_on(@today(now)),
  }
}
