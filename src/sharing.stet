// Shares each expense among the tenants and the landlord, before any lease's terms are applied.

import ./after_hours
import ./books { Expense, ExpenseRun, Problem, Run }
import ./calendar { Span }
import ./floor
import ./hours { Hours, days_reaching }
import ./key { Key, Portion, TenantId }
import ./meters { Meters }
import ./site { Site }

// Who pays what of one expense.
pub data Shares {
  // These are in the order of the leases.
  tenants: List<Int>,
  vacant: Int = 0,
  unused: Int = 0,
  rounding: Int = 0,
}

pub fn share(
  site: Site,
  meters: Meters,
  year: Span,
  tenants: [TenantId],
  expense: Expense,
) -> Shares fails Problem {
  if not year.covers(expense.period.days()) { fail :outside_year(expense.id) }
  add_up(key_for(site, meters, expense).divide(expense.yen), tenants)
}

fn key_for(site: Site, meters: Meters, expense: Expense) -> Key fails Problem {
  days = expense.period.days()
  match expense.basis {
    :area(scope) => floor.by_area(site.pools(scope), days)
    :hours(scope) => floor.by_hours(site.pools(scope), days, site.standard_hours)
    :meter(id) => meters.by_use(id, site, days)
    :after_hours(log) => {
      check_runs(expense, log.runs, site.standard_hours)
      after_hours.by_open_shops(site.pools(log.scope), log.runs)
    }
  }
}

fn check_runs(expense: Expense, runs: [Run], standard_hours: Hours) fails Problem {
  if runs.is_empty() { fail :no_runs(expense.id) }
  for run in runs {
    culprit = ExpenseRun { expense: expense.id, date: run.date }
    if not expense.period.days().has(run.date.day_number()) { fail :run_outside_period(culprit) }

    // In standard hours the plant serves vacant units too, so the open shops would pay for those.
    standard = standard_hours.openings(days_reaching(run.minutes()))
    if standard.any(opening => opening.overlap(run.minutes()) is not none) {
      fail :run_in_standard_hours(culprit)
    }
  }
}

fn add_up(portions: [Portion], tenants: [TenantId]) -> Shares {
  var positions = Map<TenantId, Size>()
  for position, tenant in tenants { positions[tenant] = position }

  var shares = Shares { tenants: List.filled(tenants.size, 0) }
  for portion in portions {
    match portion.payer {
      :tenant(tenant) => {
        position = positions.get(tenant) else panic("every shop's tenant has a lease")
        shares.tenants[position] += portion.yen
      }
      :landlord(:vacant) => shares.vacant += portion.yen
      :landlord(:unused) => shares.unused += portion.yen
      :landlord(:rounding) => shares.rounding += portion.yen
    }
  }

  shares
}
