// Rules that reach beyond one bill or one settlement: what happens to a tenant's shares when its
// neighbors come and go, and what's left after a run, a meter's use or an expense is cut up.

import time { Date }
import ./concourse { settle }
import ./src/books { Books, Concourse, Expense, Meter, MeterId, Run, Scope, Shop, Unit, UnitId }
import ./src/calendar { Period, Span }
import ./src/fair { Time }
import ./src/key { TenantId, fraction, is_up_to }

part src/proofs/proved

// A share by area or by meter is the same whichever other units are let, and to whom. This rule and
// the next don't rely on src/fair.stet for their words, so they check that file too.
pub proof fn other_shops_are_ignored(a: Books, b: Books, position: Size, at: Size) {
  require identical(a, Books {
    ..b,
    concourse: Concourse { ..b.concourse, shops: a.concourse.shops },
  })

  require position < a.leases.size and at < a.expenses.size
  require have_same_shops(a.concourse.shops, b.concourse.shops, a.leases[position].tenant)
  require a.expenses[at].basis is :area(_) | :meter(_)

  claim if settle(a) returns first {
    if settle(b) returns second {
      first.statements[position].lines[at].share == second.statements[position].lines[at].share
    }
  }

  tenant = a.leases[position].tenant
  expense = a.expenses[at]
  year = calendar.year_from(a.first_month) else return
  days = fair.days_in(expense, year)
  amount = fair.yen_in(a.concourse.meters, expense, year) * 1_000_000
  if expense.basis is :area(scope) {
    same_by_area(a.concourse, b.concourse, scope, days, tenant, amount)
  }

  if expense.basis is :meter(billed) {
    prove every one: List<MeterId> {
      every other: List<MeterId> {
        if fair.is_tree(one, a.concourse.meters, billed)
            and fair.is_tree(other, a.concourse.meters, billed) {
          fair.by_use(a.concourse, billed, one, days, tenant, amount)
            == fair.by_use(b.concourse, billed, other, days, tenant, amount)
        }
      }
    } by {
      only_one_tree(one, other, a.concourse, billed, 1)
      same_by_use(a.concourse, b.concourse, billed, one, days, tenant, amount)
    }
  }
}

spec fn have_same_shops(a: [Shop], b: [Shop], tenant: TenantId) -> Bool {
  a.filter(shop => shop.tenant == tenant) == b.filter(shop => shop.tenant == tenant)
}

// A tenant gives up a unit, and this is its last day there.
pub data Leaving { tenant: TenantId, unit: UnitId, last: Date }

// Returns what's left of a shop's record.
spec fn Leaving.cut(self, shop: Shop) -> Shop? {
  if shop.tenant != @tenant or shop.unit != @unit or shop.occupancy.last <= @last { return shop }
  if shop.occupancy.first > @last { return none }
  Shop { ..shop, occupancy: Period { first: shop.occupancy.first, last: @last } }
}

spec fn Leaving.turns(self, a: Concourse, b: Concourse) -> Bool {
  identical(b, Concourse { ..a, shops: b.shops })
    and identical(b.shops, a.shops.filter_map(shop => @cut(shop)))
}

// When a shop leaves its unit vacant, no other tenant's share by hours rises.
pub proof fn leaving_raises_no_share(
  a: Books,
  b: Books,
  leaving: Leaving,
  position: Size,
  at: Size,
) {
  require identical(b, Books { ..a, concourse: b.concourse })
    and leaving.turns(a.concourse, b.concourse)
  require position < a.leases.size and a.leases[position].tenant != leaving.tenant
  require at < a.expenses.size and a.expenses[at].basis is :hours(_)

  claim if settle(a) returns before {
    if settle(b) returns after {
      is_up_to(
        after.statements[position].lines[at].share,
        before.statements[position].lines[at].share,
      )
    }
  }

  expense = a.expenses[at]
  year = calendar.year_from(a.first_month) else return
  days = fair.days_in(expense, year)
  if expense.basis is :hours(scope)
      and fair.is_let_once(a.concourse.shops)
      and fair.is_let_once(b.concourse.shops) {
    no_more_by_hours(
      a.concourse,
      b.concourse,
      leaving,
      scope,
      days,
      a.leases[position].tenant,
      fair.yen_in(a.concourse.meters, expense, year) * 1_000_000,
    )
  }
}

// The minute is in the standard hours, and nobody else has the unit on its day or the day before.
spec fn Leaving.empties(self, concourse: Concourse, minute: Int) -> Bool {
  day = minute.floor_div(1440)
  (concourse.standard_hours.includes(day, minute)
      or concourse.standard_hours.includes(day - 1, minute))
    and every shop in concourse.shops {
      shop.unit != @unit
        or shop.tenant == @tenant
        or not (shop.was_there(day) or shop.was_there(day - 1))
    }
}

// When a shop leaves its unit vacant, no other tenant's share of runs in the standard hours rises.
pub proof fn leaving_raises_no_share_of_a_run(
  a: Books,
  b: Books,
  leaving: Leaving,
  position: Size,
  at: Size,
) {
  require identical(b, Books { ..a, concourse: b.concourse })
    and leaving.turns(a.concourse, b.concourse)
  require position < a.leases.size and a.leases[position].tenant != leaving.tenant
  require at < a.expenses.size
    and a.expenses[at].basis is :after_hours(log)
    and every run in log.runs {
      every minute in fair.minutes_of(run) { leaving.empties(a.concourse, minute) }
    }

  claim if settle(a) returns before {
    if settle(b) returns after {
      is_up_to(
        after.statements[position].lines[at].share,
        before.statements[position].lines[at].share,
      )
    }
  }

  expense = a.expenses[at]
  year = calendar.year_from(a.first_month) else return
  if expense.basis is :after_hours(given)
      and fair.minutes_run(given.runs) > 0
      and fair.is_let_once(a.concourse.shops)
      and fair.is_let_once(b.concourse.shops) {
    no_more_for_runs(
      a.concourse,
      b.concourse,
      leaving,
      given.scope,
      given.runs,
      a.leases[position].tenant,
      fair.yen_in(a.concourse.meters, expense, year) * 1_000_000,
    )
  }
}

// Two logs that cover the same minutes, each as often, give the same shares. So it doesn't matter
// how the runs are cut, ordered or dated.
pub proof fn cutting_runs_changes_no_share(a: Books, b: Books, position: Size, at: Size) {
  require identical(b, Books { ..a, expenses: b.expenses })
  require position < a.leases.size and at < a.expenses.size and at < b.expenses.size
  require a.expenses[at].yen == b.expenses[at].yen
  require a.expenses[at].basis is :after_hours(whole)
    and b.expenses[at].basis is :after_hours(cut)
    and whole.scope == cut.scope
    and is_permutation(all_minutes(whole.runs), all_minutes(cut.runs))

  claim if settle(a) returns first {
    if settle(b) returns second {
      first.statements[position].lines[at].share == second.statements[position].lines[at].share
    }
  }

  if a.expenses[at].basis is :after_hours(one) and b.expenses[at].basis is :after_hours(other) {
    same_for_runs(
      a.concourse,
      one.scope,
      one.runs,
      other.runs,
      a.leases[position].tenant,
      a.expenses[at].yen * 1_000_000,
    )
  }
}

spec fn all_minutes(runs: [Run]) -> [Int] { runs.flat_map(run => fair.minutes_of(run)) }

// However the bills between two real readings are dated, their uses add up to what the meter
// measured from each real reading to the next. So no estimate adds any use, or loses any.
pub proof fn bills_add_up_to_what_was_measured(
  meters: [Meter],
  meter: Meter,
  days: Span,
  bills: [Span],
) {
  require meters.first_where(each => each.id == meter.id) == meter
  require fair.is_read(meter, days.from) and fair.is_read(meter, days.to)
  require days.from <= days.to and days.is_made_of(bills)

  claim bills.sum(bill => fair.gross_use(meters, meter.id, bill.from, bill.to))
    == range_list(days.from + 1, days.to + 1).sum(day => measured_at(meter, day))

  uses_add_up(meters, meter.id, days, bills, bills.size)
  readings_add_up(meter, days.from, days.to)
}

// Returns what a real reading on this day adds to the one before.
spec fn measured_at(meter: Meter, day: Int) -> Int {
  if fair.is_read(meter, day) and fair.read_before(meter, day) is some(earlier) {
    fair.measured(meter, earlier, day)
  } else {
    0
  }
}

// Given the same readings, the parts that the years take of an expense add up to all of it, and a
// year that it doesn't touch has no part.
pub proof fn an_expense_is_shared_once(
  meters: [Meter],
  expense: Expense,
  days: Span,
  years: [Span],
) {
  require days.is_made_of(years) and days.covers(expense.period.days())

  claim years.sum(year => fair.yen_in(meters, expense, year)) == expense.yen
  claim every year in years {
    if year.overlap(expense.period.days()) is none { fair.yen_in(meters, expense, year) == 0 }
  }

  parts_add_up(meters, expense, days, years, years.size)
}
