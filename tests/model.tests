// Compares the library with a slow model that goes a day or an hour at a time, and never rounds a
// share. The model calls nothing of the library's.

import time { Date }
import ../concourse { settle }
import ../src/books { Books, Concourse, Expense, Lease, Meter, Run, Scope, Shop, Unit }
import ../src/calendar { Period }
import ../src/hours { Hours }
import ../src/key { TenantId }
import ./worlds { world }

// Whose fraction of a cost to find. None stands for the vacant units.
type Party = TenantId?

fn dates(period: Period) -> List<Date> { period.first.through(period.last) }

fn later(date: Date, days: Int) -> Date { date.plus_days(days) else panic("it's 2026") }

fn ratio(part: Int, whole: Int) -> F64 {
  if whole == 0 { 0.0 } else { F64(part) / F64(whole) }
}

fn shop_in(site: Concourse, unit: Unit, date: Date) -> read Shop? {
  site.shops.first_where(
    shop => shop.unit == unit.id and shop.occupancy.first <= date <= shop.occupancy.last
  )
}

fn holder(site: Concourse, unit: Unit, date: Date) -> Party { shop_in(site, unit, date)?.tenant }

// The hour may be past 24.
fn says_open(hours: Hours, date: Date, hour: Int) -> Bool {
  if hours.special_days.first_where(special => special.date == date) is some(special) {
    return special.times.any(times => times.from <= hour * 60 < times.to)
  }

  hours.weekly.any(
    each => each.weekday == date.weekday() and each.times.from <= hour * 60 < each.times.to
  )
}

fn is_open(shop: Shop, date: Date, hour: Int) -> Bool {
  [-1, 0, 1].any(days => {
    began = later(date, days)
    shop.occupancy.first <= began <= shop.occupancy.last
      and says_open(shop.hours, began, hour - 24 * days)
  })
}

fn zones(site: Concourse, scope: Scope) -> List<(Int, List<Unit>)> {
  match scope {
    :everywhere => [(1, site.units)]
    :zone(zone) => [(1, site.units.filter(unit => unit.zone == zone))]
    :plant(id) => site.plants[Int(id)].zones.map(
      served => (Int(served.weight), site.units.filter(unit => unit.zone == served.zone))
    )
  }
}

fn by_floor(
  site: Concourse,
  scope: Scope,
  period: Period,
  party: Party,
  counted: fn(Unit, Date) -> List<Party>,
) -> F64 {
  served = zones(site, scope)
  var fraction = 0.0
  for (weight, units) in served {
    var own = 0, all = 0
    for unit in units {
      for date in dates(period) {
        for each in counted(unit, date) {
          all += unit.area
          if each == party { own += unit.area }
        }
      }
    }

    fraction += ratio(weight, served.sum(zone => zone.0)) * ratio(own, all)
  }

  fraction
}

fn by_area(site: Concourse, scope: Scope, period: Period, party: Party) -> F64 {
  by_floor(site, scope, period, party, (unit, date) => [holder(site, unit, date)])
}

// Returns the day whose standard hours include this hour. They may have begun the evening before.
fn trading_date(site: Concourse, date: Date, hour: Int) -> Date? {
  if says_open(site.standard_hours, date, hour) { return date }
  eve = later(date, -1)
  if says_open(site.standard_hours, eve, hour + 24) { eve } else { none }
}

// Returns whom each of a day's hours counts for, and leaves out those that count for nobody.
fn hours_counted(site: Concourse, unit: Unit, date: Date) -> List<Party> {
  var parties = List<Party>()
  for hour in 0..24 {
    began = trading_date(site, date, hour) else continue
    party = holder(site, unit, began)
    is_trading = site.shops.any(
      shop => shop.unit == unit.id and party == shop.tenant and is_open(shop, date, hour)
    )
    if party is none or is_trading { parties.push(party) }
  }

  parties
}

fn used(meter: Meter, date: Date) -> Int {
  meter.readings[date.day].count - meter.readings[date.day - 1].count
}

// Returns how much of what passed through a meter is the party's.
fn use_below(site: Concourse, meter: Meter, period: Period, party: Party) -> F64 {
  submeters = site.meters.filter(each => each.parent == meter.id)
  var total = 0.0
  for date in dates(period) {
    net = F64(used(meter, date) - submeters.sum(each => used(each, date)))
    total += match meter.supplies {
      :unit(id) => if holder(site, site.units[Int(id)], date) == party { net } else { 0.0 }
      :common(scope) => net * by_area(site, scope, period, party)
    }
  }

  for each in submeters { total += use_below(site, each, period, party) }
  total
}

fn after_hours(site: Concourse, scope: Scope, runs: [Run], party: Party) -> F64 {
  var hours_paid = 0.0, hours_run = 0
  for run in runs {
    for hour in run.times.from / 60..run.times.to / 60 {
      hours_run += 1
      var paid = 0.0, open_weight = 0
      for (weight, units) in zones(site, scope) {
        var own = 0, all = 0
        for unit in units {
          open = site.shops.filter(shop => shop.unit == unit.id and is_open(shop, run.date, hour))
          for tenant in Set.of(open.map(shop => shop.tenant)) {
            all += unit.area
            if party == tenant { own += unit.area }
          }
        }

        if all > 0 { open_weight += weight }
        paid += F64(weight) * ratio(own, all)
      }

      hours_paid += paid * ratio(1, open_weight)
    }
  }

  hours_paid / F64(hours_run)
}

fn fraction_of(site: Concourse, expense: Expense, party: Party) -> F64 {
  match expense.basis {
    :area(scope) => by_area(site, scope, expense.period, party)
    :hours(scope) =>
      by_floor(site, scope, expense.period, party, (unit, date) => hours_counted(site, unit, date))
    :after_hours(log) => after_hours(site, log.scope, log.runs, party)
    :meter(id) => {
      meter = site.meters[Int(id)]
      use_below(site, meter, expense.period, party)
        * ratio(1, dates(expense.period).sum(date => used(meter, date)))
    }
  }
}

// A share is never more than the exact one, and at most a yen less.
fn is_near(share: Int, exact: F64) -> Bool {
  float_error = 0.001
  shortfall = if exact < 0.0 { F64(share) - exact } else { exact - F64(share) }
  -float_error <= shortfall <= 1.0 + float_error
}

test "each share is the model's, rounded toward zero" (seed: u32) {
  books = world(seed)
  settlement = settle(books)
  for at, expense in books.expenses {
    landlord = settlement.landlord.lines[at]
    expect is_near(landlord.vacant, F64(expense.yen) * fraction_of(books.concourse, expense, none))
    expect landlord.rounding.abs() <= books.leases.size + 2
    for statement in settlement.statements {
      exact = F64(expense.yen) * fraction_of(books.concourse, expense, statement.tenant)
      expect is_near(statement.lines[at].share, exact)
    }
  }
}

fn charge_for(books: Books, lease: Lease, shares: [Int]) -> Int {
  var capped = 0, uncapped = 0
  for at, expense in books.expenses {
    let_off =
      lease.exclusions.sum(each => if each.category == expense.category { each.percent } else { 0 })
    due = shares[at] * (100 - let_off) / 100
    if lease.cap is some(cap) and not cap.outside.has(expense.category) {
      capped += due
    } else {
      uncapped += due
    }
  }

  cap = lease.cap else return uncapped
  days = Set.of(
    books.concourse.shops
      .filter(shop => shop.tenant == lease.tenant)
      .flat_map(shop => dates(shop.occupancy))
  )
  uncapped + min(capped, if cap.is_prorated { cap.yen * days.size / 365 } else { cap.yen })
}

test "each balance is the model's" (seed: u32) {
  books = world(seed)
  for position, statement in settle(books).statements {
    lease = books.leases[position]
    expect statement.balance
      == charge_for(books, lease, statement.lines.map(line => line.share)) - lease.advances
  }
}
