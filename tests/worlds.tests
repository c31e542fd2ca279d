// Makes valid books from a seed. The expenses all fall in one fortnight, and times are within a
// minute of the hour, so that things often coincide or only just miss each other.

import random { Rng }
import time { Date, YearMonth }
import ../src/books {
  AfterHours, Basis, Books, Cap, Category, Concourse, Exclusion, Expense, ExpenseId, Lease, Meter,
  MeterId, Plant, PlantId, Reading, Replacement, Run, Scope, ServedZone, Shop, Supply, Unit, UnitId,
  ZoneId,
}
import ../src/calendar { Period }
import ../src/hours { Hours, Opening, SpecialDay, Times }
import ../src/key { TenantId }
import ./clock { later, trading_date }
import ./sample { daily }

const day_count = 14
const tenant_count = 4
const unit_count = 5
const plant_count = 2
const meter_count = 5

// No record's id is its position, and they aren't listed in order.
fn id_at(position: Int) -> Int { (position * 5 + 3) % 7 * 10 - 20 }

pub fn world(seed: u32) -> Books {
  var rng = random.new(seed)
  world_in(edit rng, [1969, 2026, 2027, 2099]).0
}

// Returns books whose year begins in one of these, and the first day of their fortnight.
fn world_in(edit rng: Rng, years: [Int]) -> (Books, Date) {
  first_month = YearMonth { year: years[rng.below(years.size)], month: 1 + rng.below(12) }
  start = fortnight_in(edit rng, first_month)
  (world_from(edit rng, first_month, start), start)
}

fn world_from(edit rng: Rng, first_month: YearMonth, start: Date) -> Books {
  units = List.filled_by(unit_count, i => Unit {
    id: UnitId(id_at(i)),
    zone: ZoneId(i % 3),
    area: u32(1 + rng.below(9000)),
  })

  concourse = Concourse {
    units,
    shops: units.flat_map(unit => shops_in(edit rng, start, unit.id)),
    plants: List.filled_by(plant_count, i => plant(edit rng, PlantId(id_at(i)))),
    meters: meters(edit rng, start),
    standard_hours: standard_hours(edit rng, start),
  }

  Books {
    first_month,
    concourse,
    leases: List.filled_by(tenant_count, i => lease(edit rng, TenantId(id_at(i)))),
    expenses: List.filled_by(6, i => expense(edit rng, start, concourse, ExpenseId(id_at(i)))),
  }
}

// Makes books whose fortnight often spans one of the year's ends, and whose meters are read as they
// really are. Some have a reading missing, or submeters that exceed their meter.
pub fn rough_world(seed: u32) -> Books {
  var rng = random.new(seed)
  first_month = YearMonth { year: 2027, month: 1 + rng.below(12) }
  year = Period {
    first: first_month.first_day(),
    last: later(YearMonth { ..first_month, year: 2028 }.first_day(), -1),
  }

  start = later([year.first, year.last][rng.below(2)], -rng.below(day_count))
  var books = world_from(edit rng, first_month, start)
  books.concourse.longest_gap = [0, 2, 3, 4, day_count, day_count][rng.below(6)]
  books.concourse.tolerance = rng.below(11)
  for edit meter in books.concourse.meters { roughen(edit rng, edit meter) }

  for edit expense in books.expenses {
    if expense.basis is :after_hours(_) { expense.basis = :meter(MeterId(id_at(0))) }
  }

  books.expenses.retain(each => each.period.first <= year.last and year.first <= each.period.last)
  books
}

// The meter may run slow, be replaced and roll over, and some of its readings are dropped.
fn roughen(edit rng: Rng, edit meter: Meter) {
  percent = if rng.below(4) == 0 { 80 + rng.below(20) } else { 100 }
  limit = if rng.below(2) == 0 { 300 + rng.below(1000) } else { 1_000_000 }
  if limit < 1_000_000 { meter.rollover = limit }

  var kept = List<Reading>(), offset = 0
  for reading in meter.readings {
    measured = reading.count * percent / 100
    if rng.below(10) == 0 {
      (old_count, new_count) = ((measured + offset) % limit, rng.below(300))
      meter.replacements.push(Replacement { date: reading.date, old_count, new_count })
      offset = new_count - measured
    }

    if rng.below(8) > 0 {
      kept.push(Reading { date: reading.date, count: (measured + offset) % limit })
    }
  }

  rng.shuffle(edit kept)
  rng.shuffle(edit meter.replacements)
  meter.readings = kept
}

// Makes books with one metered bill for the fortnight, in which a month turns. Their year has all
// of it.
pub fn turning_world(seed: u32) -> Books {
  var rng = random.new(seed)
  turn = YearMonth { year: 2027, month: 2 + rng.below(11) }.first_day()
  start = later(turn, -1 - rng.below(day_count - 1))
  books = world_from(edit rng, YearMonth { year: 2027, month: 1 }, start)
  with_one_bill(books, fortnight_from(start), :meter(MeterId(id_at(rng.below(2)))))
}

// Makes books with one after-hours bill for ten weeks, in which two chains fill 24 units and hardly
// any two nights are alike.
pub fn crowded_world(seed: u32) -> Books {
  var books = world(seed), rng = random.new(seed)
  start = books.first_month.first_day()
  period = Period { first: start, last: later(start, 69) }
  nights = period.first.through(period.last)
  units = List.filled_by(24, i => Unit {
    id: UnitId(i),
    zone: ZoneId(i % 3),
    area: u32(1 + rng.below(9000)),
  })

  shops = units.map(unit => Shop {
    tenant: TenantId(id_at(rng.below(2))),
    unit: unit.id,
    occupancy: period,
    hours: Hours {
      special_days: nights.map(date => SpecialDay { date, times: [any_times(edit rng)] }),
    },
  })

  books.concourse = Concourse {
    units,
    shops,
    plants: books.concourse.plants,
    standard_hours: daily(10, 20),
  }

  runs = nights.map(date => Run { date, times: Times { from: 20 * 60, to: 34 * 60 } })
  with_one_bill(books, period, log_basis(edit rng, runs))
}

// Makes books with just one expense, for which a plant ran on every day of the fortnight.
pub fn logged_world(seed: u32) -> Books {
  var rng = random.new(seed)
  (books, start) = world_in(edit rng, [1969, 2026])
  period = fortnight_from(start)
  runs = start.through(period.last).map(date => Run { date, times: any_times(edit rng) })
  with_one_bill(books, period, log_basis(edit rng, runs))
}

// Keeps just the first expense, and gives it this period and basis.
fn with_one_bill(books: Books, period: Period, basis: Basis) -> Books {
  Books { ..books, expenses: [Expense { ..books.expenses[0], period, basis }] }
}

fn log_basis(edit rng: Rng, runs: [Run]) -> Basis {
  :after_hours(AfterHours { scope: scope(edit rng), runs })
}

fn fortnight_from(start: Date) -> Period {
  Period { first: start, last: later(start, day_count - 1) }
}

// Returns its first day. It's often at one end of the year.
fn fortnight_in(edit rng: Rng, first_month: YearMonth) -> Date {
  next_year = YearMonth { ..first_month, year: first_month.year + 1 }
  match rng.below(4) {
    0 => first_month.first_day()
    1 => later(next_year.first_day(), -day_count)
    else => later(first_month.first_day(), rng.below(365 - day_count))
  }
}

fn plant(edit rng: Rng, id: PlantId) -> Plant {
  first = rng.below(3)
  zones = List.filled_by(1 + rng.below(3), i => ServedZone {
    zone: ZoneId((first + i) % 3),
    weight: 1 + rng.below(9),
  })

  Plant { id, zones }
}

// The first and last stays often reach far beyond the fortnight, and so outside the year.
fn shops_in(edit rng: Rng, start: Date, unit: UnitId) -> List<Shop> {
  var shops = List<Shop>(), next = 0
  while next < day_count {
    end = next + rng.below(day_count - next)
    occupancy = Period {
      first: later(start, if next == 0 { -overhang(edit rng) } else { next }),
      last: later(start, if end == day_count - 1 { end + overhang(edit rng) } else { end }),
    }

    next = end + 1
    if rng.below(4) == 0 { continue }
    tenant = TenantId(id_at(rng.below(tenant_count)))
    shops.push(Shop { tenant, unit, occupancy, hours: hours(edit rng, start) })
  }

  shops
}

fn overhang(edit rng: Rng) -> Int { [0, 1, rng.below(500)][rng.below(3)] }

fn near_the_hour(edit rng: Rng, hour: Int) -> Int {
  (hour * 60 + [-1, 0, 0, 1][rng.below(4)]).clamp(0, 48 * 60)
}

pub fn any_times(edit rng: Rng) -> Times {
  from = rng.below(28)
  to = from + 1 + rng.below(21)
  Times { from: near_the_hour(edit rng, from), to: near_the_hour(edit rng, to) }
}

fn hours(edit rng: Rng, start: Date) -> Hours {
  weekly = List.filled_by(rng.below(10), _ => Opening {
    weekday: 1 + rng.below(7),
    times: any_times(edit rng),
  })

  special = SpecialDay {
    date: later(start, rng.below(day_count + 2) - 1),
    times: List.filled_by(rng.below(3), _ => any_times(edit rng)),
  }

  Hours { weekly, special_days: [special] }
}

fn standard_hours(edit rng: Rng, start: Date) -> Hours {
  irregular = hours(edit rng, start)
  match rng.below(6) {
    0 => Hours { ..irregular, weekly: daily(10, 20).weekly }
    1 | 2 => Hours { ..irregular, weekly: daily(17, 26).weekly }
    3 => Hours { ..irregular, weekly: daily(0, 24).weekly }
    else => irregular
  }
}

fn scope(edit rng: Rng) -> Scope {
  match rng.below(3) {
    0 => :everywhere
    1 => :zone(ZoneId(rng.below(3)))
    else => :plant(PlantId(id_at(rng.below(plant_count))))
  }
}

// Each meter's parent comes before it, and they're all read every day.
fn meters(edit rng: Rng, start: Date) -> List<Meter> {
  parents = List.filled_by(meter_count, i => if i == 0 or rng.below(6) == 0 {
    none
  } else {
    some(rng.below(i))
  })

  var all = List.filled_by(meter_count, i => Meter {
    id: MeterId(id_at(i)),
    parent: parents[i].map(parent => MeterId(id_at(parent))),
    supplies: if rng.below(2) == 0 {
      Supply.unit(UnitId(id_at(rng.below(unit_count))))
    } else {
      Supply.common(scope(edit rng))
    },
    readings: [],
  })

  var counts = List.filled_by(meter_count, _ => rng.below(1000))
  for number in 0..=day_count {
    for i, count in counts {
      all[i].readings.push(Reading { date: later(start, number), count })
    }

    for source in 0..meter_count {
      used = rng.below(3) * rng.below(50)
      var through: Int? = source
      while through is some(i) {
        counts[i] += used
        through = parents[i]
      }
    }
  }

  all
}

fn lease(edit rng: Rng, tenant: TenantId) -> Lease {
  exclusions = List.filled_by(rng.below(3), i => Exclusion {
    category: Category(i),
    percent: 25 * rng.below(5),
  })

  cap = Cap {
    yen: rng.below(1_000_000_000),
    is_prorated: rng.below(2) == 0,
    outside: List.filled(rng.below(2), Category(rng.below(3))),
  }

  Lease {
    tenant,
    advances: rng.below(1_000_000_000),
    exclusions,
    cap: if rng.below(3) == 0 { none } else { cap },
  }
}

fn expense(edit rng: Rng, start: Date, site: Concourse, id: ExpenseId) -> Expense {
  first = rng.below(day_count)
  last = first + rng.below(day_count - first)
  period = Period { first: later(start, first), last: later(start, last) }
  runs = runs_in(edit rng, period, site)
  basis: Basis = match rng.below(4) {
    0 => :area(scope(edit rng))
    1 => :meter(MeterId(id_at(rng.below(meter_count))))
    2 if not runs.is_empty() => log_basis(edit rng, runs)
    else => :hours(scope(edit rng))
  }

  Expense {
    id,
    category: Category(rng.below(3)),
    yen: rng.below(1_200_000_000) - 200_000_000,
    period,
    basis,
  }
}

// Half of the logs are whole. In the others, each run is cut short where the standard hours begin.
fn runs_in(edit rng: Rng, period: Period, site: Concourse) -> List<Run> {
  dates = period.first.through(period.last)
  is_whole = rng.below(2) == 0
  var runs = List<Run>()
  for _ in 0..1 + rng.below(6) {
    (date, times) = (dates[rng.below(dates.size)], any_times(edit rng))
    if is_whole {
      runs.push(Run { date, times })
      continue
    }

    (from, _) = steps(times).first_where(((minute, _)) => trading_date(site, date, minute) is none)
      else continue
    rest = steps(Times { from, to: times.to })
    clash = rest.first_where(((minute, _)) => trading_date(site, date, minute) is not none)
    runs.push(Run { date, times: Times { from, to: clash.map(step => step.0) else times.to } })
  }

  runs
}

// Cuts some times into steps in which nothing opens or closes, and returns each one's first minute
// and its length.
pub fn steps(times: Times) -> List<(Int, Int)> {
  var all = List<(Int, Int)>(), minute = Int(times.from)
  while minute < times.to {
    length = if minute % 60 == 1 { 58 } else { 1 }
    all.push((minute, length))
    minute += length
  }

  all
}
