// What day it is at the mine, and how many lessons that day's lists may have.
import time { Date, TimeOfDay }
import tzdata
import zone { LocalTime, Zone }

pub type Limit = Int where 1 <= it <= 20, "Choose a number from 1 to 20."
pub type StartHour = Int where 0 <= it <= 12, "Choose an hour from 00:00 to 12:00."

// A zone and an hour that the mine's days went by, `until` an officer changed one of them.
pub data EarlierSetting { zone: Text, start_hour: StartHour, until: Moment }

// `limit` applies after `changed_on`. Someone may have filled that day's list already, so the day
// keeps the limit that it began with.
pub data Calendar {
  zone: Text = "UTC",
  limit: Limit = 5,
  changed_on: Date = Date { year: 1970, month: 1, day: 1 },
  limit_that_day: Limit = 5,
  start_hour: StartHour = 0,

  // Oldest first. These keep a new setting from moving a lesson to another day.
  earlier: List<EarlierSetting> = [],
}

pub fn is_zone(name: Str) -> Bool { tzdata.load(name) is not none }

pub fn Calendar.today(self, now: Moment) -> Date { day_at(clocks_in(@zone), @start_hour, now) }

// The day that it was at the mine, by the settings of that time.
pub fn Calendar.day_of(self, at: Moment) -> Date {
  setting = @earlier.first_where(it => at < it.until) else return @today(at)
  day_at(clocks_in(setting.zone), setting.start_hour, at)
}

// When this day began at the mine, by the settings of that time.
pub fn Calendar.start_of(self, day: Date) -> Moment {
  for setting in @earlier {
    start = start_at(clocks_in(setting.zone), setting.start_hour, day)
    if start <= setting.until { return start }
  }

  start_at(clocks_in(@zone), @start_hour, day)
}

// When the next day begins, and what the mine's clocks show then.
pub fn Calendar.next_start(self, now: Moment) -> (Moment, TimeOfDay) {
  clocks = clocks_in(@zone)
  start = start_at(clocks, @start_hour, shifted(@today(now), 1))
  (start, clocks.to_local(start).time)
}

fn clocks_in(zone_name: Str) -> Zone {
  tzdata.load(zone_name) else panic("a zone is checked before it's saved")
}

// The latest day that has begun. It stays begun if the clocks then go back, even past midnight.
fn day_at(clocks: Zone, hour: StartHour, at: Moment) -> Date {
  date = clocks.to_local(at).date
  if start_at(clocks, hour, shifted(date, 1)) <= at { return shifted(date, 1) }
  if start_at(clocks, hour, date) <= at { date } else { shifted(date, -1) }
}

// The first time that the clocks reach or pass this hour of this date.
fn start_at(clocks: Zone, hour: StartHour, date: Date) -> Moment {
  match clocks.to_moment(LocalTime {
    date,
    time: TimeOfDay { hour, minute: 0, second: 0, ms: 0 },
  }) {
    :unique(at) | :ambiguous(at, _) => at
    :skipped(before_jump, _) => clocks.next_change(before_jump) else panic("the clocks jumped")
  }
}

fn shifted(date: Date, days: Int) -> Date {
  date.plus_days(days) else panic("the server's clock is within the years 1 to 9998")
}

pub fn Calendar.limit_on(self, day: Date) -> Limit {
  if day.day_number() <= @changed_on.day_number() { @limit_that_day } else { @limit }
}

pub fn Calendar.changed(
  self,
  zone: Str,
  start_hour: StartHour,
  limit: Limit,
  now: Moment,
) -> Calendar {
  claim result.limit_on(result.today(now)) == @limit_on(@today(now))
  claim every day: Date {
    if day.day_number() > result.today(now).day_number() { result.limit_on(day) == limit }
  }

  // Unless it changes what day it is, no earlier moment moves to another day.
  claim every at: Moment {
    if result.day_of(at) returns new_day and @day_of(at) returns old_day {
      if at < now and result.changed_on == @today(now) { new_day == old_day }
    }
  }

  // The day can only move before anyone has answered. The mine then starts its calendar afresh.
  changed_on = day_at(clocks_in(zone), start_hour, now)
  var earlier = copy @earlier
  if changed_on != @today(now) {
    earlier.clear()
  } else if zone != @zone or start_hour != @start_hour {
    earlier.push(EarlierSetting { zone: @zone, start_hour: @start_hour, until: now })
  }

  Calendar { zone, limit, changed_on, limit_that_day: @limit_on(@today(now)), start_hour, earlier }
}
