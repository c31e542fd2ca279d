// Shares a shopping concourse's running costs for one year among its tenants and its landlord.

import ./src/books { Books, ExpenseId, Problem, first_repeat, max_yen }
import ./src/calendar
import ./src/meters { Meters }
import ./src/sharing
import ./src/site { Site }
import ./src/statement { Line, Statement }

pub data Settlement {
  // There's a statement for each lease, in the order that they were given.
  statements: List<Statement>,
  landlord: Absorbed,
}

// What the landlord absorbs, and why.
pub data Absorbed {
  // The shares of units while they were vacant.
  vacant: Int,
  // Costs that no unit had any use of.
  unused: Int,
  // The fractions of a yen that were dropped from shares.
  rounding: Int,
  // What the leases let tenants off. Each statement has its tenant's part of these two.
  excluded: Int,
  over_cap: Int,
  total: Int,
  // There's a line for each expense, in the order that they were given.
  lines: List<AbsorbedLine>,
}

// The part of one expense that's in no tenant's share.
pub data AbsorbedLine { expense: ExpenseId, vacant: Int, unused: Int, rounding: Int }

// Works out each tenant's balance and the landlord's share, in yen. It keeps nothing between calls.
export fn settle(books: Books) -> Settlement fails Problem {
  year = calendar.year_from(books.first_month) else fail :year_too_late
  check_accounts(books)
  site = Site(books.concourse)
  meters = Meters(books.concourse.meters, site)
  tenants = books.leases.map(lease => lease.tenant)
  shares = books.expenses.map(expense => sharing.share(site, meters, year, tenants, expense))

  statements = List.filled_by(books.leases.size, position => {
    lease = books.leases[position]
    lines = List.filled_by(
      shares.size,
      at => Line(lease, books.expenses[at], shares[at].tenants[position]),
    )
    Statement(lease, lines, books.concourse.shops, year)
  })

  landlord_lines = List.filled_by(shares.size, at => AbsorbedLine {
    expense: books.expenses[at].id,
    vacant: shares[at].vacant,
    unused: shares[at].unused,
    rounding: shares[at].rounding,
  })

  landlord = absorbed(landlord_lines, statements)
  Settlement { statements, landlord }
}

// Says what's wrong with the books, in English.
export fn describe(problem: Problem) -> Text { "{problem}" }

fn check_accounts(books: Books) fails Problem {
  tenants = books.leases.map(lease => lease.tenant)
  if first_repeat(tenants) is some(id) { fail :duplicate_lease(id) }
  if first_repeat(books.expenses.map(expense => expense.id)) is some(id) {
    fail :duplicate_expense(id)
  }

  for lease in books.leases {
    categories = lease.exclusions.map(exclusion => exclusion.category)
    if first_repeat(categories) is not none { fail :duplicate_exclusion(lease.tenant) }
  }

  leased = Set.of(tenants)
  for shop in books.concourse.shops {
    if not leased.has(shop.tenant) { fail :no_lease(shop.tenant) }
  }

  // No share is larger than its expense, so this keeps every total from overflowing.
  if books.expenses.sum(expense => i128(expense.yen.abs())) > max_yen { fail :expenses_too_large }
}

fn absorbed(take lines: List<AbsorbedLine>, statements: [Statement]) -> Absorbed {
  vacant = lines.sum(line => line.vacant)
  unused = lines.sum(line => line.unused)
  rounding = lines.sum(line => line.rounding)
  excluded = statements.sum(statement => statement.excluded)
  over_cap = statements.sum(statement => statement.over_cap)
  total = vacant + unused + rounding + excluded + over_cap
  Absorbed { vacant, unused, rounding, excluded, over_cap, total, lines }
}
