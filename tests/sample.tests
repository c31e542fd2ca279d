// A small concourse for the other tests to vary.

import time { Date, YearMonth }
import ../concourse { Settlement }
import ../src/books { Books, Concourse, Expense, Lease, Shop, Unit, Yen }
import ../src/calendar { Period }

pub fn date(text: Str) -> Date { Date.parse(text) else panic("{text} isn't a date") }

pub fn period(first: Str, last: Str) -> Period { Period { first: date(first), last: date(last) } }

pub fn april() -> Period { period("2026-04-01", "2026-04-30") }

pub fn april_bill(yen: Yen) -> Expense { Expense { id: 1, yen, period: april() } }

// Tenants 1, 2 and 3 are in units 101, 102 and 103 all year, and have 10, 30 and 60 square meters.
pub fn three_shops(expenses: [Expense]) -> Books {
  occupancy = period("2020-01-01", "2030-12-31")
  Books {
    first_month: YearMonth { year: 2026, month: 4 },
    concourse: Concourse {
      units: [
        Unit { id: 101, area: 1000 },
        Unit { id: 102, area: 3000 },
        Unit { id: 103, area: 6000 },
      ],
      shops: [
        Shop { tenant: 1, unit: 101, occupancy },
        Shop { tenant: 2, unit: 102, occupancy },
        Shop { tenant: 3, unit: 103, occupancy },
      ],
    },
    leases: [Lease { tenant: 1 }, Lease { tenant: 2 }, Lease { tenant: 3 }],
    expenses,
  }
}

pub fn charges(settlement: Settlement) -> List<Int> {
  settlement.statements.map(statement => statement.charge)
}
