// What a tenant is charged for the year, and how that compares with its advance payments.

import ./books { ExpenseId, Lease }
import ./key { TenantId }

// A tenant's share of one expense.
pub data Line { expense: ExpenseId, share: Int }

pub data Statement {
  tenant: TenantId,
  // There's a line for each expense, in the order that they were given.
  lines: List<Line>,
  charge: Int,
  advances: Int,
  // The tenant owes this. If it's negative, the tenant is due a refund.
  balance: Int,
}

pub fn Statement.new(lease: Lease, take lines: List<Line>) -> Statement {
  charge = lines.sum(line => line.share)
  Statement {
    tenant: lease.tenant,
    lines,
    charge,
    advances: lease.advances,
    balance: charge - lease.advances,
  }
}
