// Applies one tenant's lease to its shares, and compares the charge with its advance payments.

import ./books { Cap, Category, Expense, ExpenseId, Lease, Shop }
import ./calendar { Span, any_has }
import ./key { TenantId, pro_rata }

// A tenant's share of one expense, and how much of that its lease excludes.
pub data Line { expense: ExpenseId, category: Category, share: Int, excluded: Int }

pub data Statement {
  tenant: TenantId,
  // There's a line for each expense, in the order that they were given.
  lines: List<Line>,
  // The total of the lines' shares.
  share: Int,
  // The landlord absorbs these two.
  excluded: Int,
  over_cap: Int,
  // The share, less those two.
  charge: Int,
  advances: Int,
  // The tenant owes this. If it's negative, the tenant is due a refund.
  balance: Int,
}

pub spec fn Statement.share_of(self, expense: Int) -> Int { @lines.get(expense)?.share else 0 }

// The line is for this expense, and leaves no more to pay than any exclusion allows.
pub spec fn Line.obeys(self, lease: Lease, expense: Expense) -> Bool {
  payable = @share - @excluded
  @expense == expense.id
    and @category == expense.category
    and if lease.exclusions.first_where(each => each.category == expense.category)
        is some(exclusion) {
          payable == @share * (100 - exclusion.percent) / 100
        } else {
          payable == @share
        }
}

// The tenant pays what's left of its lines, up to its cap, and is credited with its advances.
pub spec fn Statement.obeys(self, lease: Lease, shops: [Shop], year: Span) -> Bool {
  payable = @lines.sum(line => line.share - line.excluded)
  @tenant == lease.tenant
    and @share == @lines.sum(line => line.share)
    and @excluded == @lines.sum(line => line.excluded)
    and @over_cap == payable - @charge
    and @advances == lease.advances
    and @balance == @charge - lease.advances
    and if lease.cap is some(cap) {
      on_top = @lines.sum(line => if cap.outside.has(line.category) {
        line.share - line.excluded
      } else {
        0
      })

      @charge == min(payable, cap_for(cap, lease.tenant, shops, year) + on_top)
    } else {
      @charge == payable
    }
}

// A prorated cap shrinks to the days of the year on which the tenant had any shop.
pub spec fn cap_for(cap: Cap, tenant: TenantId, shops: [Shop], year: Span) -> Int {
  if not cap.is_prorated or year.to <= year.from { return cap.yen }
  days = range_list(year.from, year.to)
  cap.yen * days.count(day => had_a_shop(tenant, shops, day)) / days.size
}

pub spec fn had_a_shop(tenant: TenantId, shops: [Shop], day: Int) -> Bool {
  any shop in shops { shop.tenant == tenant and shop.was_there(day) }
}

// Prorating never raises a cap, and takes nothing off for a tenant that was there all year.
pub proof fn a_whole_year_has_the_whole_cap(cap: Cap, tenant: TenantId, shops: [Shop], year: Span) {
  claim 0 <= cap_for(cap, tenant, shops, year) <= cap.yen
  claim if every day in year.from..year.to { had_a_shop(tenant, shops, day) } {
    cap_for(cap, tenant, shops, year) == cap.yen
  }
}

pub fn Line.new(lease: Lease, expense: Expense, share: Int) -> Line {
  claim result.share == share and result.obeys(lease, expense)

  exclusion = lease.exclusions.first_where(exclusion => exclusion.category == expense.category)
  percent = exclusion?.percent else 0

  // It's the part that's left to pay that's rounded down.
  payable = pro_rata(share, 100 - percent, 100)
  Line { expense: expense.id, category: expense.category, share, excluded: share - payable }
}

pub fn Statement.new(lease: Lease, take lines: List<Line>, shops: [Shop], year: Span) -> Statement {
  claim result.lines == lines and result.obeys(lease, shops, year)
  claim result.charge + result.excluded + result.over_cap == lines.sum(line => line.share)

  share = lines.sum(line => line.share)
  excluded = lines.sum(line => line.excluded)
  over_cap = if lease.cap is some(cap) {
    max(capped_total(cap, lines) - limit_of(cap, lease.tenant, shops, year), 0)
  } else {
    0
  }

  charge = share - excluded - over_cap
  Statement {
    tenant: lease.tenant,
    lines,
    share,
    excluded,
    over_cap,
    charge,
    advances: lease.advances,
    balance: charge - lease.advances,
  }
}

// Returns what's left to pay, after exclusions, of the lines that the cap covers.
fn capped_total(cap: Cap, lines: [Line]) -> Int {
  lines.sum(line => if cap.outside.has(line.category) { 0 } else { line.share - line.excluded })
}

fn limit_of(cap: Cap, tenant: TenantId, shops: [Shop], year: Span) -> Int {
  claim result == cap_for(cap, tenant, shops, year)

  if not cap.is_prorated { return cap.yen }

  stays = shops.filter(shop => shop.tenant == tenant).map(shop => shop.occupancy.days())
  var days_held = 0
  for day in year.from..year.to {
    prove any_has(stays, day) == had_a_shop(tenant, shops, day)
    if any_has(stays, day) { days_held += 1 }
  }

  pro_rata(cap.yen, days_held, year.size())
}
