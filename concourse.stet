// Shares a shopping concourse's running costs for one year among its tenants and its landlord.

import ./src/books {
  Books, Expense, ExpenseId, Lease, Meter, Problem, Shop, are_distinct, first_repeat, max_yen,
}
import ./src/calendar { Span }
import ./src/fair
import ./src/meters { Estimate }
import ./src/shares { Shares }
import ./src/sharing
import ./src/statement { Line, Statement }

pub data Settlement {
  // There's a statement for each lease, in the order that they were given.
  statements: List<Statement>,
  landlord: Absorbed,
  other_years: OtherYears,
  // Each estimate that was used is here once, in the order of the meters and then by date.
  estimates: List<Estimate>,
}

// What the landlord absorbs, and why.
pub data Absorbed {
  // The shares of units while they were vacant.
  vacant: Int,
  // Costs that no unit had any use of.
  unused: Int,
  // The fractions of a yen that were dropped from shares.
  rounding: Int,
  // What the leases let tenants off. Each statement has its tenant's part of these two.
  excluded: Int,
  over_cap: Int,
  total: Int,
  // There's a line for each expense, in the order that they were given.
  lines: List<AbsorbedLine>,
}

// What's in no tenant's share, of this year's part of one expense.
pub data AbsorbedLine { expense: ExpenseId, vacant: Int, unused: Int, rounding: Int }

// The parts of expenses that are for days outside the year. Nobody bears them in this settlement.
pub data OtherYears {
  total: Int,
  // There's a line for each expense, in the order that they were given.
  lines: List<OtherYearsLine>,
}

pub data OtherYearsLine { expense: ExpenseId, yen: Int }

// Works out each tenant's balance and the landlord's share, in yen. It keeps nothing between calls.
export fn settle(books: Books) -> Settlement fails Problem {
  // The tenants' charges, the landlord's share and what's left to other years add up to the
  // expenses.
  claim if succeeds {
    result.statements.sum(statement => statement.charge)
        + result.landlord.total
        + result.other_years.total
      == books.expenses.sum(expense => expense.yen)
  }

  // Books in which a unit has two tenants on one day are refused.
  claim if succeeds { fair.is_let_once(books.concourse.shops) }

  // Each lease has a statement, which keeps to its exclusions and its cap.
  claim if succeeds {
    calendar.year_from(books.first_month) is some(year)
      and result.statements.size == books.leases.size
      and every position, statement in result.statements {
        is_by_the_lease(
          statement,
          books.leases[position],
          books.expenses,
          books.concourse.shops,
          year,
        )
      }
  }

  // Other years are left just the part of each expense that's for their days, or for their use.
  claim if succeeds {
    calendar.year_from(books.first_month) is some(year)
      and result.other_years.is_for(books.expenses, books.concourse.meters, year)
  }

  // A metered bill has one price, wherever the year's end falls in it. So this year's part is
  // within a yen of what this year's use costs at the whole bill's price.
  claim if succeeds {
    calendar.year_from(books.first_month) is some(year) and every at, expense in books.expenses {
      fair.is_at_one_price(
        expense.yen - result.other_years.lines[at].yen,
        books.concourse.meters,
        expense,
        year,
      )
    }
  }

  // The landlord has a line for each expense, with all of this year's part that's in no tenant's
  // share.
  claim if succeeds {
    result.landlord.lines.size == books.expenses.size and every at, line in result.landlord.lines {
      line.expense == books.expenses[at].id
        and result.statements.sum(statement => statement.share_of(at))
            + line.vacant
            + line.unused
            + line.rounding
            + result.other_years.lines[at].yen
          == books.expenses[at].yen
    }
  }

  // The landlord's totals are those of its lines and of the statements.
  claim if succeeds { result.landlord.totals(result.statements) }

  // Each share by area, hours or meter is the tenant's own part of the floor or of the net use.
  // Vacant units count in the whole, and never in a tenant's part. A share of a plant's runs is
  // the tenant's part of each minute, in which vacant units count if it's in the standard hours.
  // It's at most the cost of the minutes in which the tenant had a shop open that the plant serves.
  claim if succeeds {
    calendar.year_from(books.first_month) is some(year) and every statement in result.statements {
      every at, line in statement.lines {
        fair.is_share(line.share, books.concourse, year, books.expenses[at], statement.tenant)
      }
    }
  }

  // Each estimate that's listed assumes even use between the nearest real readings. Those are
  // within the longest gap, and no unit whose use it affects directly changed hands between them.
  claim if succeeds {
    every estimate in result.estimates { estimate.is_fair(books.concourse) }
  }

  year = calendar.year_from(books.first_month) else fail :year_too_late
  check_accounts(books)
  tenants = books.leases.map(lease => lease.tenant)
  (shares, estimates) = sharing.share_all(books.concourse, year, tenants, books.expenses)
  statements = List.filled_by(
    books.leases.size,
    position => statement_for(
      books.leases[position],
      position,
      books.expenses,
      shares,
      books.concourse.shops,
      year,
    ),
  )
  landlord = absorbed(books.expenses, shares, statements)

  prove every at, each in shares {
    statements.sum(statement => statement.share_of(at)) == each.tenants.sum()
  }

  proof columns_add_up(shares, statements, books.expenses)
  Settlement {
    statements,
    landlord,
    other_years: left_to_other_years(books.expenses, shares),
    estimates,
  }
}

spec fn Absorbed.totals(self, statements: [Statement]) -> Bool {
  @vacant == @lines.sum(line => line.vacant)
    and @unused == @lines.sum(line => line.unused)
    and @rounding == @lines.sum(line => line.rounding)
    and @excluded == statements.sum(statement => statement.excluded)
    and @over_cap == statements.sum(statement => statement.over_cap)
    and @total == @vacant + @unused + @rounding + @excluded + @over_cap
}

spec fn OtherYears.is_for(self, expenses: [Expense], meters: [Meter], year: Span) -> Bool {
  @total == @lines.sum(line => line.yen)
    and @lines.size == expenses.size
    and every at, line in @lines {
      line.expense == expenses[at].id
        and line.yen == expenses[at].yen - fair.yen_in(meters, expenses[at], year)
    }
}

spec fn is_by_the_lease(
  statement: Statement,
  lease: Lease,
  expenses: [Expense],
  shops: [Shop],
  year: Span,
) -> Bool {
  statement.obeys(lease, shops, year)
    and statement.lines.size == expenses.size
    and every at, line in statement.lines { line.obeys(lease, expenses[at]) }
}

// Nothing in the other tenants' leases can change a tenant's statement.
pub proof fn other_leases_are_ignored(a: Books, b: Books, position: Size) {
  require identical(a, Books { ..b, leases: a.leases })
  require a.leases.map(lease => lease.tenant) == b.leases.map(lease => lease.tenant)
  require position < a.leases.size and identical(a.leases[position], b.leases[position])

  claim if settle(a) returns first {
    if settle(b) returns second { first.statements[position] == second.statements[position] }
  }
}

// Says what's wrong with the books, in English.
export fn describe(problem: Problem) -> Text { "{problem}" }

fn check_accounts(books: Books) fails Problem {
  claim if succeeds { are_distinct(books.leases.map(lease => lease.tenant)) }

  tenants = books.leases.map(lease => lease.tenant)
  if first_repeat(tenants) is some(id) { fail :duplicate_lease(id) }
  if first_repeat(books.expenses.map(expense => expense.id)) is some(id) {
    fail :duplicate_expense(id)
  }

  for lease in books.leases {
    categories = lease.exclusions.map(exclusion => exclusion.category)
    if first_repeat(categories) is not none { fail :duplicate_exclusion(lease.tenant) }
  }

  leased = Set.of(tenants)
  for shop in books.concourse.shops {
    if not leased.has(shop.tenant) { fail :no_lease(shop.tenant) }
  }

  // No share is larger than its expense, so this keeps every total from overflowing.
  if books.expenses.sum(expense => i128(expense.yen.abs())) > max_yen { fail :expenses_too_large }
}

fn statement_for(
  lease: Lease,
  position: Size,
  expenses: [Expense],
  shares: [Shares],
  shops: [Shop],
  year: Span,
) -> Statement {
  claim result.charge + result.excluded + result.over_cap == shares.sum(each => each.of(position))
  claim result.lines.size == shares.size
    and every at, line in result.lines { line.share == shares[at].of(position) }
  claim if shares.size == expenses.size { is_by_the_lease(result, lease, expenses, shops, year) }

  var lines = List<Line>()
  for at, each in shares {
    lines.push(Line(lease, expenses[at], each.tenants[position]))
  }

  Statement(lease, lines, shops, year)
}

fn absorbed(expenses: [Expense], shares: [Shares], statements: [Statement]) -> Absorbed {
  claim result.total
    == shares.sum(each => each.vacant + each.unused + each.rounding)
      + statements.sum(statement => statement.excluded + statement.over_cap)

  claim result.totals(statements)
  claim result.lines.size == shares.size and every at, line in result.lines {
    line.expense == expenses[at].id
      and line.vacant + line.unused + line.rounding == shares[at].total() - shares[at].tenants.sum()
  }

  lines = List.filled_by(shares.size, at => AbsorbedLine {
    expense: expenses[at].id,
    vacant: shares[at].vacant,
    unused: shares[at].unused,
    rounding: shares[at].rounding,
  })

  vacant = shares.sum(each => each.vacant)
  unused = shares.sum(each => each.unused)
  rounding = shares.sum(each => each.rounding)
  excluded = statements.sum(statement => statement.excluded)
  over_cap = statements.sum(statement => statement.over_cap)
  total = vacant + unused + rounding + excluded + over_cap
  Absorbed { vacant, unused, rounding, excluded, over_cap, total, lines }
}

fn left_to_other_years(expenses: [Expense], shares: [Shares]) -> OtherYears {
  claim result.total == result.lines.sum(line => line.yen) == shares.sum(each => each.other_years)
  claim result.lines.size == shares.size and every at, line in result.lines {
    line.expense == expenses[at].id and line.yen == shares[at].other_years
  }

  lines = List.filled_by(shares.size, at => OtherYearsLine {
    expense: expenses[at].id,
    yen: shares[at].other_years,
  })

  OtherYears { total: lines.sum(line => line.yen), lines }
}

// Adding up the tenants' shares by statement gives the same as adding them up by expense.
proof fn columns_add_up(shares: [Shares], statements: [Statement], expenses: [Expense]) {
  require shares.size == expenses.size
  require every at, each in shares {
    each.tenants.size == statements.size and each.total() + each.other_years == expenses[at].yen
  }

  require every position, statement in statements {
    statement.charge + statement.excluded + statement.over_cap
      == shares.sum(each => each.of(position))
  }

  claim statements.sum(statement => statement.charge + statement.excluded + statement.over_cap)
      + shares.sum(each => each.vacant + each.unused + each.rounding)
      + shares.sum(each => each.other_years)
    == expenses.sum(expense => expense.yen)

  positions = range_list(0, statements.size)

  sum_by_rows_or_columns(
    shares,
    positions,
    (each, position) => each.of(position),
    each => each.tenants.sum(),
    position => shares.sum(each => each.of(position)),
  )
  prove statements.sum(statement => statement.charge + statement.excluded + statement.over_cap)
    == positions.sum(position => shares.sum(each => each.of(position)))
}
