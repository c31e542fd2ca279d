// The slow model's meters. Like the rest of it, this calls nothing of the library's.

import time { Date }
import ../src/books { Concourse, Meter, MeterDate, MeterId, Problem }
import ../src/calendar { Period }
import ../src/key { TenantId }
import ./clock { later }

pub fn meter_of(site: Concourse, id: MeterId) -> Meter {
  site.meters.filter(meter => meter.id == id)[0]
}

pub fn submeters(site: Concourse, meter: Meter) -> List<Meter> {
  site.meters.filter(each => each.parent == meter.id)
}

pub fn tree(site: Concourse, meter: Meter) -> List<Meter> {
  var all: List<Meter> = [meter]
  for each in submeters(site, meter) { all += tree(site, each) }
  all
}

pub fn dates_read(meter: Meter) -> List<Date> {
  meter.readings.map(reading => reading.date) + meter.replacements.map(each => each.date)
}

// Returns what the dial showed just before a real reading, and just after.
fn shown(meter: Meter, date: Date) -> (Int, Int) {
  if meter.replacements.first_where(each => each.date == date) is some(each) {
    return (each.old_count, each.new_count)
  }

  count = meter.readings.filter(reading => reading.date == date)[0].count
  (count, count)
}

// Returns the real readings between which a day's use was measured.
fn readings_around(meter: Meter, date: Date) -> (Date, Date)? {
  dates = dates_read(meter)
  (try dates.filter(each => each <= date).max(), try dates.filter(each => each > date).min())
}

fn days_between(from: Date, to: Date) -> Int { to.day_number() - from.day_number() }

// Returns the use since the last real reading, until some days after this date began.
pub fn used_since_read(meter: Meter, date: Date, days: Int) -> Int {
  (earlier, next) = readings_around(meter, date) else panic("the model has no reading near {date}")
  var between = shown(meter, next).0 - shown(meter, earlier).1
  if meter.rollover is some(limit) { between = between.floor_mod(limit) }
  between * (days_between(earlier, date) + days) / days_between(earlier, next)
}

pub fn used(meter: Meter, period: Period) -> Int {
  period.first.through(period.last)
    .sum(date => used_since_read(meter, date, 1) - used_since_read(meter, date, 0))
}

// This is negative if the submeters exceed the meter.
pub fn net_use(site: Concourse, meter: Meter, period: Period) -> Int {
  used(meter, period) - submeters(site, meter).sum(each => used(each, period))
}

fn tenants(site: Concourse, meter: Meter, date: Date) -> List<TenantId> {
  site.shops
    .filter(
      shop => meter.supplies == :unit(shop.unit)
        and shop.occupancy.first <= date <= shop.occupancy.last
    )
    .map(shop => shop.tenant)
}

// Whether a unit that's supplied by this meter, or by the one that feeds it, changed hands.
pub fn needs_reading(site: Concourse, meter: Meter, date: Date) -> Bool {
  site.meters.any(
    each => (each.id == meter.id or meter.parent == each.id) and changes_hands(site, each, date)
  )
}

fn changes_hands(site: Concourse, meter: Meter, date: Date) -> Bool {
  tenants(site, meter, date) != tenants(site, meter, later(date, -1))
}

// Returns the date of the reading that's missing, if there's no count for this one.
fn missing_for(site: Concourse, meter: Meter, date: Date) -> Date? {
  if dates_read(meter).has(date) { return none }
  (earlier, next) = readings_around(meter, date) else return date
  if days_between(earlier, next) > site.longest_gap { return date }
  later(earlier, 1).through(later(next, -1)).first_where(day => needs_reading(site, meter, day))
}

// Returns a problem for each end of these days for which the meter has no count.
pub fn missing_ends(site: Concourse, meter: Meter, period: Period) -> List<Problem> {
  [period.first, later(period.last, 1)]
    .filter_map(date => missing_for(site, meter, date))
    .map(date => Problem.missing_reading(MeterDate { meter: meter.id, date }))
}

// Returns every reason not to share these days of a bill on this meter.
pub fn problems(site: Concourse, billed: Meter, period: Period) -> List<Problem> {
  var found = List<Problem>()
  for meter in tree(site, billed) {
    var from = period.first
    for last in period.first.through(period.last) {
      to = later(last, 1)
      if last == period.last or changes_hands(site, meter, to) {
        found += problems_between(site, meter, from, to)
        from = to
      }
    }
  }

  found
}

fn problems_between(site: Concourse, meter: Meter, from: Date, to: Date) -> List<Problem> {
  period = Period { first: from, last: later(to, -1) }
  var found = List<Problem>(), counted = List<Meter>()
  for each in [meter] + submeters(site, meter) {
    missing = missing_ends(site, each, period)
    if missing.is_empty() { counted.push(each) }
    found += missing
  }

  // The submeters that have counts may be enough to exceed it.
  if counted.first()?.id != meter.id { return found }
  excess = counted[1..].sum(each => used(each, period)) - used(meter, period)
  percent = if meter.supplies is :common(_) { site.tolerance } else { 0 }
  if excess * 100 > used(meter, period) * percent {
    found.push(:submeters_exceed(MeterDate { meter: meter.id, date: to }))
  }

  found
}
