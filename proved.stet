// What happens to a tenant's shares when its neighbors come and go. Each rule compares two
// settlements, and its words don't rely on src/fair.stet, so it checks that file too.

import time { Date }
import ./concourse { settle }
import ./src/books { Books, Concourse, MeterId, Scope, Shop, Unit, UnitId }
import ./src/calendar { Period, Span }
import ./src/fair
import ./src/floor { Time }
import ./src/key { TenantId, fraction, is_up_to }

part src/proofs/proved

// A share by area or by meter is the same whichever other units are let, and to whom.
pub proof fn other_shops_are_ignored(a: Books, b: Books, position: Size, at: Size) {
  require identical(a, Books {
    ..b,
    concourse: Concourse { ..b.concourse, shops: a.concourse.shops },
  })

  require position < a.leases.size and at < a.expenses.size
  require have_same_shops(a.concourse.shops, b.concourse.shops, a.leases[position].tenant)
  require a.expenses[at].basis is :area(_) | :meter(_)

  claim if settle(a) returns first {
    if settle(b) returns second {
      first.statements[position].lines[at].share == second.statements[position].lines[at].share
    }
  }

  tenant = a.leases[position].tenant
  expense = a.expenses[at]
  year = calendar.year_from(a.first_month) else return
  days = fair.days_in(expense, year)
  amount = fair.yen_in(expense, year) * 1_000_000
  if expense.basis is :area(scope) {
    same_by_area(a.concourse, b.concourse, scope, days, tenant, amount)
  }

  if expense.basis is :meter(billed) {
    prove every one: List<MeterId> {
      every other: List<MeterId> {
        if fair.is_tree(one, a.concourse.meters, billed)
            and fair.is_tree(other, a.concourse.meters, billed) {
          fair.by_use(a.concourse, billed, one, days, tenant, amount)
            == fair.by_use(b.concourse, billed, other, days, tenant, amount)
        }
      }
    } by {
      only_one_tree(one, other, a.concourse, billed, 1)
      same_by_use(a.concourse, b.concourse, billed, one, days, tenant, amount)
    }
  }
}

spec fn have_same_shops(a: [Shop], b: [Shop], tenant: TenantId) -> Bool {
  a.filter(shop => shop.tenant == tenant) == b.filter(shop => shop.tenant == tenant)
}

// A tenant gives up a unit, and this is its last day there.
pub data Leaving { tenant: TenantId, unit: UnitId, last: Date }

// Returns what's left of a shop's record.
spec fn Leaving.cut(self, shop: Shop) -> Shop? {
  if shop.tenant != @tenant or shop.unit != @unit or shop.occupancy.last <= @last { return shop }
  if shop.occupancy.first > @last { return none }
  Shop { ..shop, occupancy: Period { first: shop.occupancy.first, last: @last } }
}

spec fn Leaving.turns(self, a: Concourse, b: Concourse) -> Bool {
  identical(b, Concourse { ..a, shops: b.shops })
    and identical(b.shops, a.shops.filter_map(shop => @cut(shop)))
}

// When a shop leaves its unit vacant, no other tenant's share by hours rises.
pub proof fn leaving_raises_no_share(
  a: Books,
  b: Books,
  leaving: Leaving,
  position: Size,
  at: Size,
) {
  require identical(b, Books { ..a, concourse: b.concourse })
    and leaving.turns(a.concourse, b.concourse)
  require position < a.leases.size and a.leases[position].tenant != leaving.tenant
  require at < a.expenses.size and a.expenses[at].basis is :hours(_)

  claim if settle(a) returns before {
    if settle(b) returns after {
      is_up_to(
        after.statements[position].lines[at].share,
        before.statements[position].lines[at].share,
      )
    }
  }

  expense = a.expenses[at]
  year = calendar.year_from(a.first_month) else return
  days = fair.days_in(expense, year)
  if expense.basis is :hours(scope)
      and fair.is_let_once(a.concourse.shops)
      and fair.is_let_once(b.concourse.shops) {
    no_more_by_hours(
      a.concourse,
      b.concourse,
      leaving,
      scope,
      days,
      a.leases[position].tenant,
      fair.yen_in(expense, year) * 1_000_000,
    )
  }
}
