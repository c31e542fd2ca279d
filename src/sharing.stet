// Shares each expense by its basis, among the tenants and the landlord, before any lease's terms
// are applied.

import ./after_hours
import ./books { Concourse, Expense, Problem, are_distinct }
import ./calendar { Span }
import ./fair
import ./floor
import ./key { Key, Portion, TenantId, total_for }
import ./meters { Bill, Estimate, Meters }
import ./shares { Shares, parts_per_yen }
import ./site { Site }
import ./timesheets { Timesheets }
import ./years

// Returns each expense's shares, and the estimates that they rest on.
//
// It's given only the tenants' ids, so no lease's terms can affect a share.
pub fn share_all(
  concourse: Concourse,
  year: Span,
  tenants: [TenantId],
  expenses: [Expense],
) -> (List<Shares>, List<Estimate>) fails Problem {
  claim if succeeds {
    result.0.size == expenses.size and every at, shares in result.0 {
      shares.tenants.size == tenants.size and shares.is_part_of(expenses[at], concourse, year)
    }
  }

  claim if succeeds { fair.is_let_once(concourse.shops) }
  claim if succeeds {
    every estimate in result.1 { estimate.is_fair(concourse) }
  }

  claim if succeeds and are_distinct(tenants) {
    every at, shares in result.0 {
      every position, tenant in tenants {
        fair.is_share(shares.of(position), concourse, year, expenses[at], tenant)
      }
    }
  }

  site = Site(concourse)
  meters = Meters(site)
  var sheets = Timesheets(year), all = List<Shares>(), bills = List<Bill>()
  for at, expense in expenses {
    invariant sheets.are_for(concourse) and all.size == at

    days = years.days_in(expense, year)
    portions = portions_of(site, meters, edit sheets, expense, year, days)
    all.push(Shares(portions, tenants, expense.yen))
    if expense.basis is :meter(id) {
      bills.push(Bill { meter: id, days: expense.period.days(), in_year: days })
    }
  }

  (all, meters.estimates(bills))
}

// Divides this year's part of an expense, which is for these of its days.
fn portions_of(
  site: Site,
  meters: Meters,
  edit sheets: Timesheets,
  expense: Expense,
  year: Span,
  days: Span,
) -> List<Portion> fails Problem {
  spec concourse = site.concourse
  spec yen = fair.yen_in(concourse.meters, expense, year)
  proved require identical(meters.site, site) and sheets.are_for(concourse)
  proved require days == fair.days_in(expense, year) and days.from < days.to
  proved require if expense.basis is :after_hours(_) { days == expense.period.days() }
  claim sheets.are_for(concourse)
  claim if succeeds {
    result.sum(portion => portion.amount) == yen * parts_per_yen
      and fair.is_at_one_price(yen, concourse.meters, expense, year)
  }

  claim if succeeds {
    every tenant: TenantId {
      fair.is_share(total_for(result, tenant) / parts_per_yen, concourse, year, expense, tenant)
    }
  }

  match expense.basis {
    :area(scope) => by_key(floor.by_area(site, scope, days), meters, expense, year)
    :hours(scope) => by_key(sheets.by_hours(site, scope, days), meters, expense, year)
    :meter(id) => by_key(meters.by_use(id, days), meters, expense, year)
    :after_hours(log) => after_hours.by_log(site, expense, log)
  }
}

// The key has to be built before the year's part is worked out. That checks that a bill's meter
// exists, and names a problem in the year before one outside it.
fn by_key(key: Key, meters: Meters, expense: Expense, year: Span) -> List<Portion> fails Problem {
  key.divide(years.yen_in(meters, expense, year) * parts_per_yen)
}
