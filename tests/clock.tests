// Reads opening hours for the model and for generated books, without the library's help.

import time { Date }
import ../src/books { Concourse, Shop }
import ../src/hours { Hours }

pub fn later(date: Date, days: Int) -> Date {
  date.plus_days(days) else panic("generated books are well within the calendar")
}

// The minute may be past midnight.
fn says_open(hours: Hours, date: Date, minute: Int) -> Bool {
  if hours.special_days.first_where(special => special.date == date) is some(special) {
    return special.times.any(times => times.from <= minute < times.to)
  }

  weekday = date.weekday()
  hours.weekly.any(each => each.weekday == weekday and each.times.from <= minute < each.times.to)
}

// Returns the days on which an opening that includes this minute may have begun, latest first,
// each with the minute as that day would write it.
fn beginnings(date: Date, minute: Int) -> [(Date, Int); 2] {
  own_date = later(date, minute / 1440)
  [(own_date, minute % 1440), (later(own_date, -1), minute % 1440 + 1440)]
}

pub fn is_open(shop: Shop, date: Date, minute: Int) -> Bool {
  beginnings(date, minute).any(
    ((began, clock)) => shop.occupancy.first <= began <= shop.occupancy.last
      and says_open(shop.hours, began, clock)
  )
}

// Returns the day whose standard hours include this minute, or none if it's after hours.
pub fn trading_date(site: Concourse, date: Date, minute: Int) -> Date? {
  for (began, clock) in beginnings(date, minute) {
    if says_open(site.standard_hours, began, clock) { return began }
  }

  none
}
