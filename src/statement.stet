// Applies one tenant's lease to its shares, and compares the charge with its advance payments.

import ./books { Cap, Category, Expense, ExpenseId, Lease, Shop }
import ./calendar { Span, any_has }
import ./key { TenantId, pro_rata }

// A tenant's share of one expense, and how much of that its lease excludes.
pub data Line { expense: ExpenseId, category: Category, share: Int, excluded: Int }

pub data Statement {
  tenant: TenantId,
  // There's a line for each expense, in the order that they were given.
  lines: List<Line>,
  // The total of the lines' shares.
  share: Int,
  // The landlord absorbs these two.
  excluded: Int,
  over_cap: Int,
  // The share, less those two.
  charge: Int,
  advances: Int,
  // The tenant owes this. If it's negative, the tenant is due a refund.
  balance: Int,
}

pub fn Line.new(lease: Lease, expense: Expense, share: Int) -> Line {
  claim result.expense == expense.id
    and result.category == expense.category
    and result.share == share

  exclusion = lease.exclusions.first_where(exclusion => exclusion.category == expense.category)
  percent = exclusion?.percent else 0

  // It's the part that's left to pay that's rounded down.
  payable = pro_rata(share, 100 - percent, 100)
  Line { expense: expense.id, category: expense.category, share, excluded: share - payable }
}

pub fn Statement.new(lease: Lease, take lines: List<Line>, shops: [Shop], year: Span) -> Statement {
  claim result.tenant == lease.tenant and result.lines == lines
  claim result.charge + result.excluded + result.over_cap == lines.sum(line => line.share)

  share = lines.sum(line => line.share)
  excluded = lines.sum(line => line.excluded)
  over_cap = if lease.cap is some(cap) {
    max(capped_total(cap, lines) - limit_of(cap, lease.tenant, shops, year), 0)
  } else {
    0
  }

  charge = share - excluded - over_cap
  Statement {
    tenant: lease.tenant,
    lines,
    share,
    excluded,
    over_cap,
    charge,
    advances: lease.advances,
    balance: charge - lease.advances,
  }
}

// Returns what's left to pay, after exclusions, of the lines that the cap covers.
fn capped_total(cap: Cap, lines: [Line]) -> Int {
  lines.sum(line => if cap.outside.has(line.category) { 0 } else { line.share - line.excluded })
}

fn limit_of(cap: Cap, tenant: TenantId, shops: [Shop], year: Span) -> Int {
  if not cap.is_prorated { return cap.yen }

  stays = shops.filter(shop => shop.tenant == tenant).map(shop => shop.occupancy.days())
  var days_held = 0
  for day in year.from..year.to {
    if any_has(stays, day) { days_held += 1 }
  }

  pro_rata(cap.yen, days_held, year.size())
}
