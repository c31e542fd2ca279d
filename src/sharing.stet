// Shares each expense among the tenants and the landlord, before any lease's terms are applied.

import ./after_hours
import ./books { Concourse, Expense, ExpenseRun, Problem, Run, are_distinct }
import ./calendar { Span }
import ./fair
import ./floor
import ./hours { minutes_per_day }
import ./key { Portion, TenantId, fraction, is_up_to, pro_rata, total_for }
import ./meters { Bill, Estimate, Meters }
import ./site { Site }
import ./timesheets { Timesheets }

// A tenant may have thousands of small portions of one expense, so they're worked out in millionths
// of a yen, and only their total is rounded to a whole yen.
const parts_per_yen = 1_000_000

// Who pays what of this year's part of one expense.
pub data Shares {
  // These are in the order of the leases.
  tenants: List<Int>,
  vacant: Int = 0,
  unused: Int = 0,
  rounding: Int = 0,
  // The rest of the expense, which isn't in this year's total.
  other_years: Int = 0,
}

pub spec fn Shares.total(self) -> Int { @tenants.sum() + @vacant + @unused + @rounding }

pub spec fn Shares.of(self, position: Int) -> Int { @tenants.get(position) else 0 }

// They add up to this year's part of the expense, and leave the rest to other years.
pub spec fn Shares.is_part_of(self, expense: Expense, concourse: Concourse, year: Span) -> Bool {
  @total() == fair.yen_in(concourse.meters, expense, year)
    and @other_years == expense.yen - @total()
    and fair.is_at_one_price(@total(), concourse.meters, expense, year)
}

// Returns each expense's shares, and the estimates that they rest on.
//
// It's given only the tenants' ids, so no lease's terms can affect a share.
pub fn share_all(
  concourse: Concourse,
  year: Span,
  tenants: [TenantId],
  expenses: [Expense],
) -> (List<Shares>, List<Estimate>) fails Problem {
  claim if succeeds {
    result.0.size == expenses.size and every at, shares in result.0 {
      shares.tenants.size == tenants.size and shares.is_part_of(expenses[at], concourse, year)
    }
  }

  claim if succeeds { fair.is_let_once(concourse.shops) }
  claim if succeeds {
    every estimate in result.1 { estimate.is_fair(concourse) }
  }

  claim if succeeds and are_distinct(tenants) {
    every at, shares in result.0 {
      every position, tenant in tenants {
        fair.is_share(shares.of(position), concourse, year, expenses[at], tenant)
      }
    }
  }

  site = Site(concourse)
  meters = Meters(site)
  var sheets = Timesheets(year), all = List<Shares>()
  for at, expense in expenses {
    invariant sheets.are_for(concourse) and all.size == at

    all.push(share(site, meters, edit sheets, year, tenants, expense))
  }

  (all, meters.estimates(metered_bills(expenses, year)))
}

fn metered_bills(expenses: [Expense], year: Span) -> List<Bill> fails Problem {
  var bills = List<Bill>()
  for expense in expenses {
    if expense.basis is :meter(id) {
      bills.push(Bill { meter: id, days: expense.period.days(), in_year: days_in(expense, year) })
    }
  }

  bills
}

fn share(
  site: Site,
  meters: Meters,
  edit sheets: Timesheets,
  year: Span,
  tenants: [TenantId],
  expense: Expense,
) -> Shares fails Problem {
  proved require identical(meters.site, site) and sheets.are_for(site.concourse)
  claim sheets.are_for(site.concourse)
  claim if succeeds {
    result.tenants.size == tenants.size and result.is_part_of(expense, site.concourse, year)
  }

  claim if succeeds and are_distinct(tenants) {
    every position, tenant in tenants {
      fair.is_share(result.of(position), site.concourse, year, expense, tenant)
    }
  }

  shares = in_whole_yen(add_up(portions_of(site, meters, edit sheets, year, expense), tenants))
  Shares { ..shares, other_years: expense.yen - yen_in(meters, expense, year) }
}

fn portions_of(
  site: Site,
  meters: Meters,
  edit sheets: Timesheets,
  year: Span,
  expense: Expense,
) -> List<Portion> fails Problem {
  proved require identical(meters.site, site) and sheets.are_for(site.concourse)
  claim sheets.are_for(site.concourse)
  claim if succeeds {
    result.sum(portion => portion.amount)
      == fair.yen_in(site.concourse.meters, expense, year) * parts_per_yen
  }

  claim if succeeds {
    every tenant: TenantId {
      fair.is_share(
        total_for(result, tenant) / parts_per_yen,
        site.concourse,
        year,
        expense,
        tenant,
      )
    }
  }

  days = days_in(expense, year)
  key = match expense.basis {
    :area(scope) => floor.by_floor(site, scope, :days(days), edit sheets)
    :hours(scope) => floor.by_floor(site, scope, :open_minutes(days), edit sheets)
    :meter(id) => meters.by_use(id, days)
    :after_hours(log) => {
      running = days_running(expense, log.runs)
      blend =
        after_hours.by_open_shops(site, log.scope, log.runs, running, expense.yen * parts_per_yen)
      prove every tenant: TenantId {
        served = fair.minutes_served(site.concourse, log.scope, log.runs, tenant)
        is_up_to(
          blend.of(tenant) / blend.weight / parts_per_yen,
          fraction(expense.yen, served, blend.weight),
        )
      } by {
        limit_in_yen(
          blend.of(tenant),
          expense.yen,
          fair.minutes_served(site.concourse, log.scope, log.runs, tenant),
          blend.weight,
        )
      }

      return blend.portions()
    }
  }

  // This comes after the key, which checks that a bill's meter exists.
  key.divide(yen_in(meters, expense, year) * parts_per_yen)
}

proof fn limit_in_yen(total: Int, yen: Int, served: Int, minutes: Int) {
  require minutes > 0 and is_up_to(total, yen * parts_per_yen * served)
  claim is_up_to(total / minutes / parts_per_yen, fraction(yen, served, minutes))
}

fn days_in(expense: Expense, year: Span) -> Span fails Problem {
  claim if succeeds {
    result == fair.days_in(expense, year) and result.from < result.to
  }

  claim if succeeds and expense.basis is :after_hours(_) { result == expense.period.days() }

  days = expense.period.days()

  // After-hours running costs by the minute, so its days don't say how much is in each year.
  if expense.basis is :after_hours(_) and not year.covers(days) { fail :outside_year(expense.id) }
  days.overlap(year) else fail :outside_year(expense.id)
}

// Returns this year's part of an expense. Two years round alike at the date between them, so no yen
// is lost there or shared twice.
fn yen_in(meters: Meters, expense: Expense, year: Span) -> Int fails Problem {
  spec concourse = meters.site.concourse
  claim if succeeds {
    result == fair.yen_in(concourse.meters, expense, year)
      and fair.has_end_counts(concourse, expense)
  }

  claim if succeeds and year.overlap(expense.period.days()) is not none {
    fair.is_at_one_price(result, concourse.meters, expense, year)
  }

  yen_before(meters, expense, year.to) - yen_before(meters, expense, year.from)
}

// A metered bill is divided by its meter's use, so that a unit of use has one price in every year.
fn yen_before(meters: Meters, expense: Expense, day: Int) -> Int fails Problem {
  spec concourse = meters.site.concourse
  claim if succeeds {
    result == fair.yen_before(concourse.meters, expense, day)
      and fair.has_end_counts(concourse, expense)
  }

  // What's dropped is less than a yen.
  claim if succeeds and expense.basis is :meter(id) {
    all = expense.period.days()
    whole = fair.gross_use(concourse.meters, id, all.from, all.to)
    used = fair.gross_use(concourse.meters, id, all.from, min(max(day, all.from), all.to))
    dropped = expense.yen * used - result * whole
    whole == 0 or if expense.yen >= 0 { 0 <= dropped < whole } else { -whole < dropped <= 0 }
  }

  days = expense.period.days()
  before = Span { from: days.from, to: day.clamp(days.from, days.to) }
  if expense.basis is :meter(id) {
    used = meters.gross_use(id, days)
    if used > 0 {
      return pro_rata(expense.yen, meters.gross_use(id, before), used)
    }
  }

  pro_rata(expense.yen, before.size(), days.size())
}

// Checks an expense's runs, and returns the days that they may reach. Those include the day after
// its last, for that night's running.
fn days_running(expense: Expense, runs: [Run]) -> Span fails Problem {
  claim if succeeds {
    result.from < result.to and every run in runs { run.is_within(result) }
  }

  days = expense.period.days()
  running = Span { ..days, to: days.to + 1 }
  if runs.is_empty() { fail :no_runs(expense.id) }
  for run in runs {
    day = run.date.day_number()
    if not days.has(day) or run.times.to > (running.to - day) * minutes_per_day {
      fail :run_outside_period(ExpenseRun { expense: expense.id, date: run.date })
    }
  }

  running
}

fn add_up(portions: [Portion], tenants: [TenantId]) -> Shares {
  claim result.tenants.size == tenants.size
  claim result.total() == portions.sum(portion => portion.amount)
  claim if are_distinct(tenants) {
    every position, tenant in tenants { result.of(position) == total_for(portions, tenant) }
  }

  var positions = Map<TenantId, Size>()
  for position, tenant in tenants {
    invariant every id, at in positions { at < tenants.size and tenants[at] == id }

    positions[tenant] = position
  }

  var shares = Shares { tenants: List.filled(tenants.size, 0) }
  for at, portion in portions {
    invariant shares.total() == portions[..at].sum(each => each.amount)
    invariant if are_distinct(tenants) {
      every position, tenant in tenants { shares.of(position) == total_for(portions[..at], tenant) }
    }

    match portion.payer {
      :tenant(tenant) => {
        position = positions.get(tenant) else panic("every shop's tenant has a lease")
        shares.tenants[position] += portion.amount
      }
      :landlord(:vacant) => shares.vacant += portion.amount
      :landlord(:unused) => shares.unused += portion.amount
      :landlord(:rounding) => shares.rounding += portion.amount
    }
  }

  shares
}

// Rounds each share toward zero. The fractions that are dropped add up to whole yen, which the
// landlord pays.
fn in_whole_yen(parts: Shares) -> Shares {
  claim result.tenants.size == parts.tenants.size
  claim every position, share in parts.tenants { result.of(position) == share / parts_per_yen }

  claim if parts.total() % parts_per_yen == 0 { result.total() * parts_per_yen == parts.total() }

  dropped = parts.tenants.sum(share => share % parts_per_yen)
    + parts.vacant % parts_per_yen
    + parts.unused % parts_per_yen

  Shares {
    tenants: parts.tenants.map(share => share / parts_per_yen),
    vacant: parts.vacant / parts_per_yen,
    unused: parts.unused / parts_per_yen,
    rounding: (parts.rounding + dropped) / parts_per_yen,
  }
}
