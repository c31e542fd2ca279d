import time { YearMonth }
import ../concourse { describe, settle }
import ../src/books { Expense, ExpenseRun, Shop, max_yen }
import ../src/key { TenantId }
import ./sample { april_bill, charges, date, period, three_shops }

test "an id can't be used twice" {
  var books = three_shops([april_bill(1), april_bill(2)])
  expect settle(books) fails :duplicate_expense(1)

  books = three_shops([])
  books.leases.push(books.leases[1])
  expect settle(books) fails :duplicate_lease(2)

  books = three_shops([])
  books.concourse.units[2].id = 101
  expect settle(books) fails :duplicate_unit(101)

  books = three_shops([])
  books.concourse.plants.push(books.concourse.plants[0])
  expect settle(books) fails :duplicate_plant(5)
}

test "an expense's zone or plant has to exist" {
  expect settle(three_shops([april_bill(1, :area(:zone(30)))])) fails :unknown_zone(30)
  expect settle(three_shops([april_bill(1, :area(:plant(6)))])) fails :unknown_plant(6)
}

test "a plant has to serve real zones, once each" {
  var books = three_shops([])
  books.concourse.plants[0].zones[1].zone = 30
  expect settle(books) fails :unknown_zone(30)

  books.concourse.plants[0].zones[1].zone = 10
  expect settle(books) fails :bad_plant(5)

  books.concourse.plants[0].zones = []
  expect settle(books) fails :bad_plant(5)
}

test "a shop needs a unit and a lease" {
  var books = three_shops([])
  books.concourse.shops[0].unit = 999
  expect settle(books) fails :unknown_unit(999)

  books = three_shops([])
  books.concourse.shops[0].tenant = 9
  expect settle(books) fails :no_lease(9)
}

test "a unit can't be let twice, even for a day" {
  var books = three_shops([])
  books.concourse.shops.push(Shop {
    tenant: TenantId(each(1, 2)),
    unit: 102,
    occupancy: period("2019-01-01", "2020-01-01"),
  })

  expect settle(books) fails :let_twice(102)
}

test "an expense has to have a day within the year" {
  whole_year = Expense { ..april_bill(10), period: period("2026-04-01", "2027-03-31") }
  expect charges(settle(three_shops([whole_year]))) == [1, 3, 6]

  outside = each(period("2026-03-01", "2026-03-31"), period("2027-04-01", "2027-04-30"))
  expect settle(three_shops([Expense { ..whole_year, period: outside }])) fails :outside_year(1)
}

test "the year has to be on the calendar" {
  var books = three_shops([])
  books.first_month = YearMonth { year: 9999, month: each(1, 2) }
  expect settle(books) fails :year_too_late
}

test "the largest expenses are settled, and larger ones are refused" {
  var books = three_shops([april_bill(max_yen)])
  books.leases[0].advances = -max_yen
  expect settle(books).statements[0].balance == max_yen + max_yen / 10

  books.expenses.push(Expense { ..april_bill(-1), id: 2 })
  expect settle(books) fails :expenses_too_large
}

// Those about meters are in meters.tests.
test describe {
  :year_too_late          => "the year has to begin before 9999"
  :expenses_too_large     => "the expenses add up to more than 1,000,000,000,000 yen"
  :duplicate_unit(7)      => "unit 7 is listed twice"
  :duplicate_plant(7)     => "plant 7 is listed twice"
  :duplicate_lease(7)     => "tenant 7 has two leases"
  :duplicate_expense(7)   => "expense 7 is listed twice"
  :duplicate_exclusion(7) => "tenant 7 has two exclusions for one category"
  :duplicate_standard_day => "the standard hours have two special days on one date"
  :duplicate_shop_day(7)  => "a shop of tenant 7 has two special days on one date"
  :unknown_plant(7)       => "there's no plant 7"
  :bad_plant(7)           => "plant 7 has to list at least one zone, and each just once"
  :no_lease(7)            => "tenant 7 has a shop but no lease"
  :let_twice(7)           => "unit 7 has two shops on the same day"
  :outside_year(7)        => "expense 7 is for days outside the year"
  :no_runs(7)             => "expense 7 is for after hours, but lists no runs"
}

test "a problem with a run names its date" {
  run = ExpenseRun { expense: 7, date: date("2026-05-01") }
  expect describe(:run_outside_period(run))
    == "expense 7 has a run on 2026-05-01, outside its period"
  expect describe(:run_in_standard_hours(run))
    == "expense 7 has a run on 2026-05-01 in standard hours"
}
