// What the caller passes in, and the reasons why it may be refused. The ids are the caller's own
// numbers, and each only has to be unique among its kind.

import time { YearMonth }
import ./calendar { Period }
import ./key { TenantId }

pub type UnitId = distinct Int
pub type ExpenseId = distinct Int

// This leaves room in 64 bits for the difference between two totals.
pub const max_yen = 1_000_000_000_000_000_000

pub type Yen = Int where -max_yen <= it <= max_yen

// A floor area, in hundredths of a square meter.
pub type Area = u32 where it > 0

// One year's accounts.
pub data Books {
  // The year is the twelve months that begin with this one.
  first_month: YearMonth,
  concourse: Concourse,
  leases: List<Lease>,
  expenses: List<Expense>,
}

pub data Concourse {
  // Every unit that can be let, including the vacant ones.
  units: List<Unit>,
  shops: List<Shop> = [],
}

pub data Unit { id: UnitId, area: Area }

// A tenant's stay in a unit. A tenant may have several, at once or one after another.
pub data Shop {
  tenant: TenantId,
  unit: UnitId,
  // The dates may reach outside the year.
  occupancy: Period,
}

pub data Lease {
  tenant: TenantId,
  // All that the tenant has paid in advance for this year.
  advances: Yen = 0,
}

pub data Expense {
  id: ExpenseId,
  // A credit or a refund is negative.
  yen: Yen,
  // The days that the expense is for, which have to be within the year.
  period: Period,
}

// Why the books were refused. Most cases hold the id of the record to look at.
pub type Problem =
  // The year would end after 9999.
  | year_too_late
  // The expenses add up to more than 10^18 yen, if their signs are ignored.
  | expenses_too_large
  | duplicate_unit(UnitId)
  | duplicate_lease(TenantId)
  | duplicate_expense(ExpenseId)
  | unknown_unit(UnitId)
  | no_lease(TenantId)
  | let_twice(UnitId)
  | outside_year(ExpenseId)

Problem is Shown {
  fn text(self) -> Text {
    match self {
      :year_too_late => "the year would end after 9999"
      :expenses_too_large => "the expenses add up to more than {max_yen.with_commas()} yen"
      :duplicate_unit(id) => "unit {id} is listed twice"
      :duplicate_lease(id) => "tenant {id} has two leases"
      :duplicate_expense(id) => "expense {id} is listed twice"
      :unknown_unit(id) => "there's no unit {id}"
      :no_lease(id) => "tenant {id} has a shop but no lease"
      :let_twice(id) => "unit {id} has two shops on the same day"
      :outside_year(id) => "expense {id} is for days outside the year"
    }
  }
}

// Returns the first id that has come before.
pub fn first_repeat<Id: Key + Plain>(ids: [Id]) -> Id? {
  var seen = Set<Id>()
  for id in ids {
    if seen.has(id) { return id }
    seen.add(id)
  }

  none
}
