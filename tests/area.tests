import ../concourse { AbsorbedLine, settle }
import ../src/books { Concourse, Expense, ServedZone, Shop, Unit, UnitId, ZoneId }
import ./sample { april_bill, charges, date, period, three_shops }

test "a cost is shared by floor area" {
  settlement = settle(three_shops([april_bill(100_000)]))
  expect charges(settlement) == [10_000, 30_000, 60_000]
  expect settlement.landlord.total == 0
}

test "the landlord pays for a vacant unit, and for the odd yen" {
  var books = three_shops([april_bill(1009)])
  _ = books.concourse.shops.remove(1)

  settlement = settle(books)
  expect charges(settlement) == [100, 0, 605]
  expect settlement.landlord.lines
    == [AbsorbedLine { expense: 1, vacant: 302, unused: 0, rounding: 2 }]
  expect settlement.landlord.total == 304
}

test "a unit that changes hands is shared by days, including the first and the last" {
  var books = three_shops([april_bill(100_000)])
  books.concourse.shops[2].occupancy.last = date("2026-04-10")
  books.concourse.shops.insert(0, Shop {
    tenant: 1,
    unit: 103,
    occupancy: period("2026-04-26", "9999-12-31"),
  })

  settlement = settle(books)
  expect charges(settlement) == [20_000, 30_000, 20_000]
  expect settlement.landlord.vacant == 30_000
}

test "a balance is the charge less the advances, and a credit lowers it" {
  var books = three_shops([april_bill(100_000), Expense { ..april_bill(-10_000), id: 2 }])
  books.leases[0].advances = 8000
  books.leases[1].advances = 30_000

  statements = settle(books).statements
  expect statements.map(statement => statement.balance) == [1000, -3000, 54_000]
  expect statements[0].lines.map(line => (Int(line.expense), line.share))
    == [(1, 10_000), (2, -1000)]
}

test "a concourse with no units leaves everything to the landlord" {
  var books = three_shops([april_bill(500)])
  books.concourse = Concourse { units: [] }
  expect settle(books).landlord.unused == 500
}

test "a year with no tenants leaves everything to the landlord" {
  var books = three_shops([april_bill(500)])
  books.concourse.shops = []
  books.leases = []
  expect settle(books).landlord.vacant == 500
}

test "a zone's cost stays in that zone" {
  expect charges(settle(three_shops([april_bill(1000, :area(:zone(10)))]))) == [250, 750, 0]
}

test "a plant's cost goes to its zones by their weights, and then to their shops by area" {
  expect charges(settle(three_shops([april_bill(1000, :area(:plant(5)))]))) == [200, 600, 200]
}

test "a vacant zone keeps its part of a plant's cost" {
  var books = three_shops([april_bill(1000, :area(:plant(5)))])
  _ = books.concourse.shops.remove(2)

  settlement = settle(books)
  expect charges(settlement) == [200, 600, 0] and settlement.landlord.vacant == 200
}

test "a plant may serve many zones" {
  var books = three_shops([april_bill(1000, :area(:plant(5)))])
  for id in 200..295 {
    books.concourse.units.push(Unit { id: UnitId(id), zone: ZoneId(id), area: 1 })
    books.concourse.plants[0].zones.push(ServedZone { zone: ZoneId(id), weight: 1 })
  }

  settlement = settle(books)
  expect charges(settlement) == [10, 30, 10] and settlement.landlord.vacant == 950
}
