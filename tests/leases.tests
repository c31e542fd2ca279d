import ../concourse { settle }
import ../src/books { Books, Cap, Exclusion, Expense, Shop }
import ./sample { april_bill, bill, charges, period, three_shops, two_shops }

// Tenant 3's shares are 60,000 in category 1 and 6,000 in category 2.
fn two_categories() -> Books {
  three_shops([april_bill(100_000), Expense { ..april_bill(10_000), id: 2, category: 2 }])
}

test "the landlord pays for what a lease excludes" {
  var books = two_categories()
  books.leases[2].exclusions = [Exclusion { category: 1, percent: 100 }]

  settlement = settle(books)
  expect charges(settlement) == [11_000, 33_000, 6000]
  expect settlement.statements[2].lines.map(line => line.excluded) == [60_000, 0]
  expect settlement.landlord.excluded == 60_000 and settlement.landlord.total == 60_000
}

test "a partial exclusion is rounded in the tenant's favor" {
  var books = three_shops([april_bill(1010)])
  books.leases[0].exclusions = [Exclusion { category: 1, percent: 50 }]
  expect charges(settle(books)) == [50, 303, 606]
}

test "a partial exclusion lowers a credit, and what's left of that is rounded toward zero" {
  var books = two_shops([april_bill(-202)])
  books.leases[0].exclusions = [Exclusion { category: 1, percent: 50 }]

  settlement = settle(books)
  expect (settlement.statements[0].share, settlement.statements[0].excluded) == (-101, -51)
  expect charges(settlement) == [-50, -101] and settlement.landlord.total == -51
}

test "a category can only be excluded once" {
  var books = two_categories()
  books.leases[1].exclusions = [
    Exclusion { category: 1, percent: 10 },
    Exclusion { category: 1, percent: 20 },
  ]
  expect settle(books) fails :duplicate_exclusion(2)
}

test "the landlord pays for what's above a cap" {
  (cap, charge) = each((0, 0), (65_999, 65_999), (66_000, 66_000), (66_001, 66_000))
  var books = two_categories()
  books.leases[2].cap = Cap { yen: cap }

  settlement = settle(books)
  expect charges(settlement) == [11_000, 33_000, charge]
  expect settlement.landlord.over_cap == 66_000 - charge
}

test "a cap applies after exclusions and credits" {
  var books = two_categories()
  books.expenses.push(Expense { ..april_bill(-5000), id: 3, category: 2 })
  books.leases[2].exclusions = [Exclusion { category: 1, percent: 50 }]
  books.leases[2].cap = Cap { yen: 32_000 }

  statement = settle(books).statements[2]
  expect (statement.share, statement.excluded, statement.over_cap) == (63_000, 30_000, 1000)
}

test "an exclusion and a cap apply to each year's part of an expense" {
  (year, share, excluded, over_cap, charge) =
    each((2026, 80_000, 40_000, 1000, 39_000), (2027, 75_000, 37_500, 0, 37_500))
  var books = two_shops([bill(310_000, "2027-03-16", "2027-04-15")])
  books.first_month.year = year
  books.leases[0].exclusions = [Exclusion { category: 1, percent: 50 }]
  books.leases[0].cap = Cap { yen: 39_000 }

  settlement = settle(books)
  statement = settlement.statements[0]
  expect (statement.share, statement.excluded, statement.over_cap) == (share, excluded, over_cap)
  expect charges(settlement) == [charge, share]
}

test "a category that's outside the cap is charged on top of it" {
  var books = two_categories()
  books.leases[2].cap = Cap { yen: 50_000, outside: [2] }
  expect settle(books).statements[2].charge == 56_000
}

test "a prorated cap counts each day with a shop once" {
  var books = two_categories()
  books.concourse.shops = [
    Shop { tenant: 3, unit: 103, occupancy: period("2025-01-01", "2026-04-30") },
    Shop { tenant: 3, unit: 101, occupancy: period("2026-04-21", "2026-05-10") },
  ]

  books.leases[2].cap = Cap { yen: 365_000, is_prorated: true }
  expect settle(books).statements[2].charge == 40_000

  books.leases[2].cap = Cap { yen: 50_000, is_prorated: false }
  expect settle(books).statements[2].charge == 50_000
}

test "a prorated cap is whole for all of a leap year" {
  var books =
    three_shops([Expense { ..april_bill(1000), period: period("2028-02-29", "2028-02-29") }])
  books.first_month.year = 2027
  books.leases[2].cap = Cap { yen: 500, is_prorated: true }
  expect charges(settle(books)) == [100, 300, 500]
}
