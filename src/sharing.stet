// Shares each expense among the tenants and the landlord, before any lease's terms are applied.

import ./after_hours
import ./books { Concourse, Expense, ExpenseRun, MeterId, Problem, Run, are_distinct }
import ./calendar { Span }
import ./fair
import ./floor
import ./key { Portion, TenantId, fraction, is_up_to, pro_rata, total_for }
import ./meters { Estimate, Meters }
import ./site { Site }

// A tenant may have thousands of small portions of one expense, so they're worked out in millionths
// of a yen, and only their total is rounded to a whole yen.
const parts_per_yen = 1_000_000

// Who pays what of this year's part of one expense.
pub data Shares {
  // These are in the order of the leases.
  tenants: List<Int>,
  vacant: Int = 0,
  unused: Int = 0,
  rounding: Int = 0,
}

pub spec fn Shares.total(self) -> Int { @tenants.sum() + @vacant + @unused + @rounding }

pub spec fn Shares.of(self, position: Int) -> Int { @tenants.get(position) else 0 }

// Returns each expense's shares, and the estimates that they rest on.
//
// It's given only the tenants' ids, so no lease's terms can affect a share.
pub fn share_all(
  concourse: Concourse,
  year: Span,
  tenants: [TenantId],
  expenses: [Expense],
) -> (List<Shares>, List<Estimate>) fails Problem {
  claim if succeeds {
    result.0.size == expenses.size and every at, shares in result.0 {
      shares.tenants.size == tenants.size and shares.total() == fair.yen_in(expenses[at], year)
    }
  }

  claim if succeeds { fair.is_let_once(concourse.shops) }
  claim if succeeds {
    every estimate in result.1 { estimate.is_fair(concourse) }
  }

  claim if succeeds and are_distinct(tenants) {
    every at, shares in result.0 {
      every position, tenant in tenants {
        fair.is_share(shares.of(position), concourse, year, expenses[at], tenant)
      }
    }
  }

  site = Site(concourse)
  meters = Meters(site)
  shares = expenses.map(expense => share(site, meters, year, tenants, expense))
  (shares, meters.estimates(metered_bills(expenses, year)))
}

fn metered_bills(expenses: [Expense], year: Span) -> List<(MeterId, Span)> fails Problem {
  var bills = List<(MeterId, Span)>()
  for expense in expenses {
    if expense.basis is :meter(id) { bills.push((id, days_in(expense, year))) }
  }

  bills
}

fn share(site: Site, meters: Meters, year: Span, tenants: [TenantId], expense: Expense) -> Shares
    fails Problem {
  proved require identical(meters.site, site)
  claim if succeeds {
    result.tenants.size == tenants.size and result.total() == fair.yen_in(expense, year)
  }

  claim if succeeds and are_distinct(tenants) {
    every position, tenant in tenants {
      fair.is_share(result.of(position), site.concourse, year, expense, tenant)
    }
  }

  in_whole_yen(add_up(portions_of(site, meters, year, expense), tenants))
}

fn portions_of(site: Site, meters: Meters, year: Span, expense: Expense) -> List<Portion>
    fails Problem {
  proved require identical(meters.site, site)
  claim if succeeds {
    result.sum(portion => portion.amount) == fair.yen_in(expense, year) * parts_per_yen
  }

  claim if succeeds {
    every tenant: TenantId {
      fair.is_share(
        total_for(result, tenant) / parts_per_yen,
        site.concourse,
        year,
        expense,
        tenant,
      )
    }
  }

  days = days_in(expense, year)
  amount = yen_in(expense, year) * parts_per_yen
  match expense.basis {
    :area(scope) => floor.by_floor(site, scope, :days(days)).divide(amount)
    :hours(scope) => floor.by_floor(site, scope, :open_minutes(days)).divide(amount)
    :meter(id) => meters.by_use(id, days).divide(amount)
    :after_hours(log) => {
      check_runs(expense, log.runs)
      blend = after_hours.by_open_shops(site, log.scope, log.runs, amount)
      prove every tenant: TenantId {
        served = fair.minutes_served(site.concourse, log.scope, log.runs, tenant)
        is_up_to(
          blend.of(tenant) / blend.weight / parts_per_yen,
          fraction(expense.yen, served, blend.weight),
        )
      } by {
        limit_in_yen(
          blend.of(tenant),
          expense.yen,
          fair.minutes_served(site.concourse, log.scope, log.runs, tenant),
          blend.weight,
        )
      }

      blend.portions()
    }
  }
}

proof fn limit_in_yen(total: Int, yen: Int, served: Int, minutes: Int) {
  require minutes > 0 and is_up_to(total, yen * parts_per_yen * served)
  claim is_up_to(total / minutes / parts_per_yen, fraction(yen, served, minutes))
}

fn days_in(expense: Expense, year: Span) -> Span fails Problem {
  claim if succeeds {
    result == fair.days_in(expense, year) and result.from < result.to
  }

  claim if succeeds and expense.basis is :after_hours(_) {
    fair.yen_in(expense, year) == expense.yen
  }

  days = expense.period.days()

  // After-hours running costs by the minute, so its days don't say how much is in each year.
  if expense.basis is :after_hours(_) and not year.covers(days) { fail :outside_year(expense.id) }
  days.overlap(year) else fail :outside_year(expense.id)
}

// Returns this year's part of an expense. Two years round alike at the date between them, so no yen
// is lost there or shared twice.
pub fn yen_in(expense: Expense, year: Span) -> Int {
  claim result == fair.yen_in(expense, year)

  yen_before(expense, year.to) - yen_before(expense, year.from)
}

fn yen_before(expense: Expense, day: Int) -> Int {
  claim result == fair.yen_before(expense, day)

  days = expense.period.days()
  pro_rata(expense.yen, day.clamp(days.from, days.to) - days.from, days.size())
}

fn check_runs(expense: Expense, runs: [Run]) fails Problem {
  if runs.is_empty() { fail :no_runs(expense.id) }
  for run in runs {
    if not expense.period.days().has(run.date.day_number()) {
      fail :run_outside_period(ExpenseRun { expense: expense.id, date: run.date })
    }
  }
}

fn add_up(portions: [Portion], tenants: [TenantId]) -> Shares {
  claim result.tenants.size == tenants.size
  claim result.total() == portions.sum(portion => portion.amount)
  claim if are_distinct(tenants) {
    every position, tenant in tenants { result.of(position) == total_for(portions, tenant) }
  }

  var positions = Map<TenantId, Size>()
  for position, tenant in tenants {
    invariant every id, at in positions { at < tenants.size and tenants[at] == id }

    positions[tenant] = position
  }

  var shares = Shares { tenants: List.filled(tenants.size, 0) }
  for at, portion in portions {
    invariant shares.total() == portions[..at].sum(each => each.amount)
    invariant if are_distinct(tenants) {
      every position, tenant in tenants { shares.of(position) == total_for(portions[..at], tenant) }
    }

    match portion.payer {
      :tenant(tenant) => {
        position = positions.get(tenant) else panic("every shop's tenant has a lease")
        shares.tenants[position] += portion.amount
      }
      :landlord(:vacant) => shares.vacant += portion.amount
      :landlord(:unused) => shares.unused += portion.amount
      :landlord(:rounding) => shares.rounding += portion.amount
    }
  }

  shares
}

// Rounds each share toward zero. The fractions that are dropped add up to whole yen, which the
// landlord pays.
fn in_whole_yen(parts: Shares) -> Shares {
  claim result.tenants.size == parts.tenants.size
  claim every position, share in parts.tenants { result.of(position) == share / parts_per_yen }

  claim if parts.total() % parts_per_yen == 0 { result.total() * parts_per_yen == parts.total() }

  dropped = parts.tenants.sum(share => share % parts_per_yen)
    + parts.vacant % parts_per_yen
    + parts.unused % parts_per_yen

  Shares {
    tenants: parts.tenants.map(share => share / parts_per_yen),
    vacant: parts.vacant / parts_per_yen,
    unused: parts.unused / parts_per_yen,
    rounding: (parts.rounding + dropped) / parts_per_yen,
  }
}
