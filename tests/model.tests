// Compares the library with a slow model that goes a day or a step of the clock at a time, and
// never rounds a share. The model calls nothing of the library's.

import random
import time { Date }
import ../concourse { Settlement, settle }
import ../src/books { AfterHours, Books, Concourse, Expense, Lease, Meter, Run, Scope, Shop, Unit }
import ../src/calendar { Period }
import ../src/hours { Times }
import ../src/key { TenantId }
import ./clock { is_open, later, trading_date }
import ../src/meters { Estimate }
import ./meter_model {
  dates_read, meter_of, missing_ends, needs_reading, net_use, problems, submeters, tree, used,
  used_since_read,
}
import ./worlds { any_times, crowded_world, logged_world, rough_world, steps, world }

// Who holds a unit. None stands for a vacancy.
type Party = TenantId?

// Each party's part of a cost, a meter's use or a unit's time.
type Parts = List<(Party, F64)>

fn part_of(parts: Parts, party: Party) -> F64 { total(parts.filter(part => part.0 == party)) }

fn total(parts: Parts) -> F64 { parts.sum(part => part.1) }

fn scaled_by(parts: Parts, factor: F64) -> Parts {
  parts.map(((party, size)) => (party, size * factor))
}

fn scaled_to(parts: Parts, whole: F64) -> Parts {
  if total(parts) == 0.0 { [] } else { scaled_by(parts, whole / total(parts)) }
}

fn dates(period: Period) -> List<Date> { period.first.through(period.last) }

fn shop_in(site: Concourse, unit: Unit, date: Date) -> read Shop? {
  site.shops.first_where(
    shop => shop.unit == unit.id and shop.occupancy.first <= date <= shop.occupancy.last
  )
}

fn holder(site: Concourse, unit: Unit, date: Date) -> Party { shop_in(site, unit, date)?.tenant }

fn zones(site: Concourse, scope: Scope) -> List<(Int, List<Unit>)> {
  match scope {
    :everywhere => [(1, site.units)]
    :zone(zone) => [(1, site.units.filter(unit => unit.zone == zone))]
    :plant(id) => site.plants
      .filter(plant => plant.id == id)[0].zones
      .map(served => (Int(served.weight), site.units.filter(unit => unit.zone == served.zone)))
  }
}

fn by_floor(
  site: Concourse,
  scope: Scope,
  period: Period,
  counted: fn(Unit, Date) -> Parts,
) -> Parts {
  served = zones(site, scope)
  var fractions: Parts = []
  for (weight, units) in served {
    var in_zone: Parts = []
    for unit in units {
      for date in dates(period) { in_zone += scaled_by(counted(unit, date), F64(unit.area)) }
    }

    fractions += scaled_to(in_zone, F64(weight) / F64(served.sum(zone => zone.0)))
  }

  fractions
}

fn by_area(site: Concourse, scope: Scope, period: Period) -> Parts {
  by_floor(site, scope, period, (unit, date) => [(holder(site, unit, date), 1.0)])
}

fn open_tenants(site: Concourse, unit: Unit, date: Date, minute: Int) -> Set<TenantId> {
  open = site.shops.filter(shop => shop.unit == unit.id and is_open(shop, date, minute))
  Set.of(open.map(shop => shop.tenant))
}

fn minutes_counted(site: Concourse, unit: Unit, date: Date) -> Parts {
  var minutes: Parts = []
  for (minute, length) in steps(Times { from: 0, to: 1440 }) {
    began = trading_date(site, date, minute) else continue
    open = open_tenants(site, unit, date, minute)
    for party in [holder(site, unit, began), holder(site, unit, date)] {
      if party is some(tenant) and not open.has(tenant) { continue }
      minutes.push((party, F64(length)))
      break
    }
  }

  minutes
}

// Returns whose use it was that passed through a meter.
fn use_below(site: Concourse, meter: Meter, period: Period) -> Parts {
  var use: Parts = match meter.supplies {
    :unit(id) => dates(period).map(
      date => (
        holder(site, site.units.filter(unit => unit.id == id)[0], date),
        F64(net_use(site, meter, Period { first: date, last: date })),
      )
    )
    :common(scope) =>
      scaled_by(by_area(site, scope, period), F64(max(net_use(site, meter, period), 0)))
  }

  for each in submeters(site, meter) { use += use_below(site, each, period) }
  use
}

// The minute is in the standard hours, and the unit was vacant when those began or is vacant now.
fn stands_vacant(site: Concourse, unit: Unit, date: Date, minute: Int) -> Bool {
  began = trading_date(site, date, minute) else return false
  holder(site, unit, began) is none or holder(site, unit, later(date, minute / 1440)) is none
}

fn after_hours(site: Concourse, scope: Scope, runs: [Run]) -> Parts {
  var minutes_paid: Parts = []
  for run in runs {
    for (minute, length) in steps(run.times) {
      var open: Parts = []
      for (weight, units) in zones(site, scope) {
        var in_zone: Parts = []
        for unit in units {
          tenants = open_tenants(site, unit, run.date, minute)
          for tenant in tenants { in_zone.push((tenant, F64(unit.area))) }
          if tenants.is_empty() and stands_vacant(site, unit, run.date, minute) {
            in_zone.push((none, F64(unit.area)))
          }
        }

        open += scaled_to(in_zone, F64(weight))
      }

      minutes_paid += scaled_to(open, F64(length))
    }
  }

  scaled_by(minutes_paid, 1.0 / F64(runs.sum(run => run.times.to - run.times.from)))
}

fn fractions_of(site: Concourse, expense: Expense) -> Parts {
  period = expense.period
  match expense.basis {
    :area(scope) => by_area(site, scope, period)
    :hours(scope) =>
      by_floor(site, scope, period, (unit, date) => minutes_counted(site, unit, date))
    :after_hours(log) => after_hours(site, log.scope, log.runs)
    :meter(id) => scaled_to(use_below(site, meter_of(site, id), period), 1.0)
  }
}

// A share is never more than the exact one, and at most a yen less.
fn is_near(share: Int, exact: F64) -> Bool {
  float_error = 0.001
  shortfall = if exact < 0.0 { F64(share) - exact } else { exact - F64(share) }
  -float_error <= shortfall <= 1.0 + float_error
}

fn year_of(books: Books) -> List<Date> {
  first_day = books.first_month.first_day()
  first_day.through(later(Date { ..first_day, year: first_day.year + 1 }, -1))
}

fn in_year(books: Books, period: Period) -> Period {
  year = year_of(books)
  within = dates(period).filter(date => year[0] <= date <= year[year.size - 1])
  Period { first: within[0], last: within[within.size - 1] }
}

// Returns the part of an expense that's for some of its dates.
fn yen_for(site: Concourse, expense: Expense, part: [Date]) -> Int {
  if expense.basis is :meter(id) {
    meter = meter_of(site, id)
    whole = used(meter, expense.period)
    own = part.sum(date => used(meter, Period { first: date, last: date }))
    if whole > 0 { return expense.yen * own / whole }
  }

  expense.yen * part.size / dates(expense.period).size
}

// Returns the expense that's shared in the books' year.
fn this_year(books: Books, expense: Expense) -> Expense {
  (all, period) = (dates(expense.period), in_year(books, expense.period))
  yen = yen_for(books.concourse, expense, all.filter(date => date <= period.last))
    - yen_for(books.concourse, expense, all.filter(date => date < period.first))
  Expense { ..expense, yen, period }
}

fn expect_the_models_shares(books: Books, settlement: Settlement) {
  for at, given in books.expenses {
    expense = this_year(books, given)
    expect settlement.other_years.lines[at].yen == given.yen - expense.yen

    exact = scaled_by(fractions_of(books.concourse, expense), F64(expense.yen))
    landlord = settlement.landlord.lines[at]
    expect landlord.expense == expense.id
    expect is_near(landlord.vacant, part_of(exact, none))
    expect is_near(landlord.unused, F64(expense.yen) - total(exact))
    expect landlord.rounding.abs() <= books.leases.size + 2
    for statement in settlement.statements {
      expect is_near(statement.lines[at].share, part_of(exact, statement.tenant))
    }
  }
}

test "each share is the model's, rounded toward zero" (seed: u32) {
  books = world(seed)
  expect_the_models_shares(books, settle(books))
}

fn estimates_for(books: Books, bills: [(Meter, Period)]) -> List<Estimate> {
  site = books.concourse
  var estimates = List<Estimate>()
  for meter in site.meters {
    own = bills.filter(((billed, _)) => tree(site, billed).has(meter))
    periods = own.map(bill => in_year(books, bill.1))
      + own.filter(bill => bill.0 == meter).map(bill => bill.1)
    ends = Set.of(periods.map(each => each.first) + periods.map(each => later(each.last, 1)))
    for date in ends.keys().sorted() {
      if dates_read(meter).has(date) { continue }
      estimates.push(Estimate { meter: meter.id, date, used: used_since_read(meter, date, 0) })
    }
  }

  estimates
}

fn expect_the_models_answer(books: Books) {
  site = books.concourse
  var bills = List<(Meter, Period)>()
  for expense in books.expenses {
    if expense.basis is :meter(id) { bills.push((meter_of(site, id), expense.period)) }
  }

  reasons = bills.flat_map(
    ((meter, period)) => problems(site, meter, in_year(books, period))
      + missing_ends(site, meter, period)
  )
  settlement = settle(books) catch problem {
    expect reasons.has(problem)
    return
  }

  expect reasons.is_empty()
  expect settlement.estimates == estimates_for(books, bills)
  expect_the_models_shares(books, settlement)
}

// One refusal hides the other bills, so each is also tried by itself.
test "real bills and readings are settled or refused as the model says" (seed: u32) {
  set_time_limit(120s)

  books = rough_world(seed)
  expect_the_models_answer(books)
  for expense in books.expenses {
    expect_the_models_answer(Books { ..books, expenses: [expense] })
  }
}

// Looks for a nearby bill of which this part is only just over a whole number of yen. The share of
// that one comes out a yen short if even a little is lost on the way.
fn tightest_bill(yen: Int, part: F64) -> Int {
  for bill in yen..yen + 10_000 {
    exact = (F64(bill) * part).abs()
    if 0.0015 < exact - exact.floor() < 0.002 { return bill }
  }

  yen
}

test "a share is the model's, in however many ways its minutes are shared" (seed: u32) {
  set_time_limit(120s)

  var books = crowded_world(seed)
  parts = fractions_of(books.concourse, books.expenses[0])
  yen = tightest_bill(books.expenses[0].yen, part_of(parts, books.leases[0].tenant))
  books.expenses[0].yen = yen
  for statement in settle(books).statements {
    expect is_near(statement.share, F64(yen) * part_of(parts, statement.tenant))
  }
}

test "meters only have to be read for a bill, and when a unit changes hands" (seed: u32) {
  var books = world(seed)
  before = settle(books)
  site = books.concourse
  bills = books.expenses.filter(expense => expense.basis is :meter(_)).map(bill => bill.period)
  for edit meter in books.concourse.meters {
    whole = meter_of(site, meter.id)
    meter.readings.retain(
      reading => bills.any(
        bill => reading.date == bill.first or reading.date == later(bill.last, 1)
      ) or needs_reading(site, whole, reading.date)
    )
  }

  expect settle(books) == before
}

test "a run is shared as the model says, whether or not it's in the standard hours" (seed: u32) {
  var books = world(seed), rng = random.new(seed)
  run = Run { date: books.expenses[0].period.first, times: any_times(edit rng) }
  books.expenses.truncate(1)
  books.expenses[0].basis = :after_hours(AfterHours { scope: :everywhere, runs: [run] })
  expect_the_models_shares(books, settle(books))
}

test "a fortnight's whole log is shared as the model says" (seed: u32) {
  books = logged_world(seed)
  expect_the_models_shares(books, settle(books))
}

test "a fan that's left on for days is shared as the model says" (seed: u32) {
  var books = logged_world(seed), rng = random.new(seed)
  times_on = Times { from: rng.below(48) * 60, to: (49 + rng.below(13 * 24)) * 60 }
  run = Run { date: books.expenses[0].period.first, times: times_on }
  books.expenses[0].basis = :after_hours(AfterHours { scope: :everywhere, runs: [run] })
  expect_the_models_shares(books, settle(books))
}

fn charge_for(books: Books, lease: Lease, shares: [Int]) -> Int {
  var capped = 0, uncapped = 0
  for at, expense in books.expenses {
    let_off =
      lease.exclusions.sum(each => if each.category == expense.category { each.percent } else { 0 })
    due = shares[at] * (100 - let_off) / 100
    if lease.cap is some(cap) and not cap.outside.has(expense.category) {
      capped += due
    } else {
      uncapped += due
    }
  }

  cap = lease.cap else return uncapped
  year = year_of(books)
  own = books.concourse.shops.filter(shop => shop.tenant == lease.tenant)
  held = year.count(date => own.any(shop => shop.occupancy.first <= date <= shop.occupancy.last))
  uncapped + min(capped, if cap.is_prorated { cap.yen * held / year.size } else { cap.yen })
}

test "each balance is the model's" (seed: u32) {
  books = world(seed)
  for position, statement in settle(books).statements {
    lease = books.leases[position]
    expect statement.balance
      == charge_for(books, lease, statement.lines.map(line => line.share)) - lease.advances
  }
}
