import time { YearMonth }
import ../concourse { settle }
import ../src/books { Expense, Shop, max_yen }
import ./sample { april_bill, charges, period, three_shops }

test "an id can't be used twice" {
  var books = three_shops([april_bill(1), april_bill(2)])
  expect settle(books) fails :duplicate_expense(1)

  books = three_shops([])
  books.leases.push(books.leases[1])
  expect settle(books) fails :duplicate_lease(2)

  books = three_shops([])
  books.concourse.units[2].id = 101
  expect settle(books) fails :duplicate_unit(101)

  books = three_shops([])
  books.concourse.plants.push(books.concourse.plants[0])
  expect settle(books) fails :duplicate_plant(5)
}

test "an expense's zone or plant has to exist" {
  expect settle(three_shops([april_bill(1, :area(:zone(30)))])) fails :unknown_zone(30)
  expect settle(three_shops([april_bill(1, :area(:plant(6)))])) fails :unknown_plant(6)
}

test "a plant has to serve real zones, once each" {
  var books = three_shops([])
  books.concourse.plants[0].zones[1].zone = 30
  expect settle(books) fails :unknown_zone(30)

  books.concourse.plants[0].zones[1].zone = 10
  expect settle(books) fails :bad_plant(5)

  books.concourse.plants[0].zones = []
  expect settle(books) fails :bad_plant(5)
}

test "a shop needs a unit and a lease" {
  var books = three_shops([])
  books.concourse.shops[0].unit = 999
  expect settle(books) fails :unknown_unit(999)

  books = three_shops([])
  books.concourse.shops[0].tenant = 9
  expect settle(books) fails :no_lease(9)
}

test "a unit can't be let twice, even for a day" {
  var books = three_shops([])
  books.concourse.shops.push(Shop {
    tenant: 1,
    unit: 102,
    occupancy: period("2019-01-01", "2020-01-01"),
  })

  expect settle(books) fails :let_twice(102)
}

test "an expense has to be within the year" {
  whole_year = Expense { ..april_bill(10), period: period("2026-04-01", "2027-03-31") }
  expect charges(settle(three_shops([whole_year]))) == [1, 3, 6]

  outside = each(period("2026-03-31", "2026-04-30"), period("2027-03-01", "2027-04-01"))
  expect settle(three_shops([Expense { ..whole_year, period: outside }])) fails :outside_year(1)
}

test "the year has to be on the calendar" {
  var books = three_shops([])
  books.first_month = YearMonth { year: 9999, month: each(1, 2) }
  expect settle(books) fails :year_too_late
}

test "the largest expenses are settled, and larger ones are refused" {
  var books = three_shops([april_bill(max_yen)])
  books.leases[0].advances = -max_yen
  expect settle(books).statements[0].balance == max_yen + max_yen / 10

  books.expenses.push(Expense { ..april_bill(-1), id: 2 })
  expect settle(books) fails :expenses_too_large
}
