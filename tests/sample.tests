// A small concourse for the other tests to vary.

import time { Date, YearMonth }
import ../concourse { Settlement, describe, settle }
import ../src/books {
  AfterHours, Basis, Books, Concourse, Count, Expense, Lease, Meter, Plant, Reading, Run, Scope,
  ServedZone, Shop, Unit, Yen,
}
import ../src/calendar { Period }
import ../src/hours { Hours, Opening, Times }

pub fn date(text: Str) -> Date { Date.parse(text) else panic("{text} isn't a date") }

pub fn period(first: Str, last: Str) -> Period { Period { first: date(first), last: date(last) } }

pub fn april() -> Period { period("2026-04-01", "2026-04-30") }

pub fn times(from_hour: Int, to_hour: Int) -> Times {
  Times { from: from_hour * 60, to: to_hour * 60 }
}

pub fn daily(from_hour: Int, to_hour: Int) -> Hours {
  Hours {
    weekly: List.filled_by(7, i => Opening { weekday: i + 1, times: times(from_hour, to_hour) }),
  }
}

pub fn april_bill(yen: Yen, basis: Basis = :area(:everywhere)) -> Expense {
  Expense { id: 1, category: 1, yen, period: april(), basis }
}

pub fn run(day: Str, from_hour: Int, to_hour: Int) -> Run {
  Run { date: date(day), times: times(from_hour, to_hour) }
}

pub fn april_log(yen: Yen, runs: [Run], scope: Scope = :everywhere) -> Expense {
  april_bill(yen, :after_hours(AfterHours { scope, runs }))
}

// Tenants 1, 2 and 3 are in units 101, 102 and 103 all year, and have 10, 30 and 60 square meters.
// The first two are in zone 10 and the third is in zone 20. Plant 5 serves those in the ratio
// 4 : 1. They all keep the standard hours, which are 10:00 to 20:00.
pub fn three_shops(expenses: [Expense]) -> Books {
  occupancy = period("2020-01-01", "2030-12-31")
  hours = daily(10, 20)
  Books {
    first_month: YearMonth { year: 2026, month: 4 },
    concourse: Concourse {
      units: [
        Unit { id: 101, zone: 10, area: 1000 },
        Unit { id: 102, zone: 10, area: 3000 },
        Unit { id: 103, zone: 20, area: 6000 },
      ],
      shops: [
        Shop { tenant: 1, unit: 101, occupancy, hours },
        Shop { tenant: 2, unit: 102, occupancy, hours },
        Shop { tenant: 3, unit: 103, occupancy, hours },
      ],
      plants: [
        Plant {
          id: 5,
          zones: [ServedZone { zone: 10, weight: 4 }, ServedZone { zone: 20, weight: 1 }],
        },
      ],
      standard_hours: hours,
    },
    leases: [Lease { tenant: 1 }, Lease { tenant: 2 }, Lease { tenant: 3 }],
    expenses,
  }
}

// The three shops have 40, 60 and 100 square meters, and open from 07:00 to 21:00, 10:00 to 21:00
// and 17:00 to 25:00. The standard hours are 10:00 to 21:00, and plant 5's ratio is 3 : 1.
pub fn staggered_shops(expenses: [Expense]) -> Books {
  var books = three_shops(expenses)
  books.concourse.standard_hours = daily(10, 21)
  books.concourse.plants[0].zones[0].weight = 3
  for at, (area, from, to) in [(4000, 7, 21), (6000, 10, 21), (10_000, 17, 25)] {
    books.concourse.units[at].area = u32(area)
    books.concourse.shops[at].hours = daily(from, to)
  }

  books
}

// Tenants 1 and 2 have been in units 101 and 102 since 2020, and those have equal areas.
pub fn two_shops(expenses: [Expense]) -> Books {
  var books = three_shops(expenses)
  books.concourse.units = [
    Unit { id: 101, zone: 10, area: 1000 },
    Unit { id: 102, zone: 10, area: 1000 },
  ]
  books.concourse.shops.truncate(2)
  books.concourse.plants = []
  books.leases.truncate(2)
  books
}

pub fn bill(yen: Yen, first: Str, last: Str, basis: Basis = :area(:everywhere)) -> Expense {
  Expense { ..april_bill(yen, basis), period: period(first, last) }
}

pub fn reading(day: Str, count: Count) -> Reading { Reading { date: date(day), count } }

// Adds main meter 1 to `two_shops`, for common use. It feeds meters 2 and 3, which are the units'.
pub fn two_metered_shops(
  expenses: [Expense],
  main: [Reading],
  first: [Reading],
  second: [Reading],
) -> Books {
  var books = two_shops(expenses)
  books.concourse.meters = [
    Meter { id: 1, supplies: :common(:everywhere), readings: main },
    Meter { id: 2, parent: 1, supplies: :unit(101), readings: first },
    Meter { id: 3, parent: 1, supplies: :unit(102), readings: second },
  ]

  books
}

pub fn estimates(settlement: Settlement) -> List<Text> {
  settlement.estimates.map(each => "{each.meter} on {each.date}: {each.used}")
}

pub fn refusal(books: Books) -> Text {
  _ = settle(books) catch problem { return describe(problem) }
  "none"
}

pub fn charges(settlement: Settlement) -> List<Int> {
  settlement.statements.map(statement => statement.charge)
}
