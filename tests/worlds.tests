// Makes valid books from a seed. Everything happens in two weeks and on the hour, so that things
// often coincide, and so that the model can go through them an hour at a time.

import random { Rng }
import time { Date, YearMonth }
import ../src/books {
  AfterHours, Basis, Books, Cap, Category, Concourse, Exclusion, Expense, ExpenseId, Lease, Meter,
  MeterId, Plant, Reading, Run, Scope, ServedZone, Shop, Supply, Unit, UnitId, ZoneId,
}
import ../src/calendar { Period }
import ../src/hours { Hours, Opening, SpecialDay }
import ../src/key { TenantId }
import ./sample { daily, times }

const day_count = 14
const tenant_count = 4
const unit_count = 5
const meter_count = 5

fn day(number: Int) -> Date { Date { year: 2026, month: 4, day: number + 1 } }

pub fn world(seed: u32) -> Books {
  var rng = random.new(seed)
  units = List.filled_by(unit_count, i => Unit {
    id: UnitId(i),
    zone: ZoneId(i % 3),
    area: u32(1 + rng.below(9000)),
  })

  zones =
    List.filled_by(1 + rng.below(3), i => ServedZone { zone: ZoneId(i), weight: 1 + rng.below(9) })
  var standard_hours = daily(10, 20)
  standard_hours.special_days = [
    SpecialDay { date: day(3), times: [] },
    SpecialDay { date: day(8), times: [times(10, 13), times(15, 19)] },
  ]

  Books {
    first_month: YearMonth { year: 2026, month: 4 },
    concourse: Concourse {
      units,
      shops: units.flat_map(unit => shops_in(edit rng, unit.id)),
      plants: [Plant { id: 0, zones }],
      meters: meters(edit rng),
      standard_hours,
    },
    leases: List.filled_by(tenant_count, i => lease(edit rng, TenantId(i))),
    expenses: List.filled_by(6, i => expense(edit rng, ExpenseId(i))),
  }
}

fn period_from(edit rng: Rng, first: Int) -> Period {
  Period { first: day(first), last: day(first + rng.below(day_count - first)) }
}

fn shops_in(edit rng: Rng, unit: UnitId) -> List<Shop> {
  var shops = List<Shop>(), next = 0
  while next < day_count {
    occupancy = period_from(edit rng, next)
    next = occupancy.last.day
    if rng.below(4) == 0 { continue }
    shops.push(Shop {
      tenant: TenantId(rng.below(tenant_count)),
      unit,
      occupancy,
      hours: hours(edit rng),
    })
  }

  shops
}

fn hours(edit rng: Rng) -> Hours {
  weekly = List.filled_by(rng.below(10), _ => {
    from = rng.below(28)
    Opening { weekday: 1 + rng.below(7), times: times(from, from + 1 + rng.below(20)) }
  })

  special = SpecialDay {
    date: day(rng.below(day_count)),
    times: List.filled(rng.below(2), times(8, 27)),
  }

  Hours { weekly, special_days: [special] }
}

fn scope(edit rng: Rng) -> Scope {
  match rng.below(3) {
    0 => :everywhere
    1 => :zone(ZoneId(rng.below(3)))
    else => :plant(0)
  }
}

// Each meter's parent comes before it, and they're all read every day.
fn meters(edit rng: Rng) -> List<Meter> {
  var all = List.filled_by(meter_count, i => Meter {
    id: MeterId(i),
    parent: if i == 0 { none } else { MeterId(rng.below(i)) },
    supplies: if rng.below(2) == 0 {
      Supply.unit(UnitId(rng.below(unit_count)))
    } else {
      Supply.common(scope(edit rng))
    },
    readings: [],
  })

  var counts = List.filled_by(meter_count, _ => rng.below(1000))
  for number in 0..=day_count {
    for i, count in counts { all[i].readings.push(Reading { date: day(number), count }) }
    for source in all {
      used = rng.below(3) * rng.below(50)
      var through: MeterId? = source.id
      while through is some(id) {
        counts[Int(id)] += used
        through = all[Int(id)].parent
      }
    }
  }

  all
}

fn lease(edit rng: Rng, tenant: TenantId) -> Lease {
  exclusions = List.filled_by(rng.below(3), i => Exclusion {
    category: Category(i),
    percent: 25 * rng.below(5),
  })

  cap = Cap {
    yen: rng.below(1_000_000_000),
    is_prorated: rng.below(2) == 0,
    outside: List.filled(rng.below(2), Category(rng.below(3))),
  }

  Lease {
    tenant,
    advances: rng.below(1_000_000_000),
    exclusions,
    cap: if rng.below(3) == 0 { none } else { cap },
  }
}

fn expense(edit rng: Rng, id: ExpenseId) -> Expense {
  period = period_from(edit rng, rng.below(day_count))
  basis: Basis = match rng.below(4) {
    0 => :area(scope(edit rng))
    1 => :hours(scope(edit rng))
    2 => :meter(MeterId(rng.below(meter_count)))
    else => :after_hours(AfterHours { scope: scope(edit rng), runs: runs(edit rng, period) })
  }

  Expense {
    id,
    category: Category(rng.below(3)),
    yen: rng.below(1_200_000_000) - 200_000_000,
    period,
    basis,
  }
}

fn runs(edit rng: Rng, period: Period) -> List<Run> {
  dates = period.first.through(period.last)
  List.filled_by(1 + rng.below(4), _ => {
    from = 20 + rng.below(10)
    Run { date: dates[rng.below(dates.size)], times: times(from, from + 1 + rng.below(34 - from)) }
  })
}
