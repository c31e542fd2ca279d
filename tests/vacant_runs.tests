// Runs within the standard hours, in which a vacant unit counts as if it were open.

import ../concourse { settle }
import ../src/books { Books, Run, Scope, Shop }
import ../src/hours { Times }
import ./sample { april_log, charges, daily, date, period, run, staggered_shops, three_shops }

test "the landlord pays for a vacant unit within the standard hours" {
  (scope, expected, vacant) = each(
    (Scope.everywhere, [66_000, 0, 60_000], 54_000),
    (Scope.plant(5), [70_000, 0, 50_000], 60_000),
  )
  var books = staggered_shops([april_log(180_000, [run("2026-04-06", 7, 25)], scope)])
  _ = books.concourse.shops.remove(1)
  settlement = settle(books)
  expect charges(settlement) == expected
  expect settlement.landlord.vacant == vacant and settlement.landlord.total == vacant
}

test "a vacant zone keeps its weight for all of the standard hours, and no longer" {
  var books = staggered_shops([april_log(180_000, [run("2026-04-06", 7, 25)], :plant(5))])
  _ = books.concourse.shops.remove(2)
  settlement = settle(books)
  expect charges(settlement) == [63_000, 49_500, 0]
  expect settlement.landlord.vacant == 27_500 and settlement.landlord.unused == 40_000
}

test "a unit may fall vacant while a fan is left on, for a charge or a credit" {
  sign = each(1, -1)
  var books = staggered_shops([april_log(sign * 660_000, [run("2026-04-03", 7, 73)])])
  books.concourse.shops[1].occupancy.last = date("2026-04-03")
  settlement = settle(books)
  expect charges(settlement) == [sign * 198_000, sign * 54_000, sign * 180_000]
  expect (settlement.landlord.vacant, settlement.landlord.unused)
    == (sign * 108_000, sign * 120_000)
}

test "a vacant unit counts from the first minute of the standard hours to the last" {
  (from, to, vacant) = each((1199, 1260, 60), (1200, 2040, 0), (1200, 2041, 60))
  night = Run { date: date("2026-04-10"), times: Times { from, to } }
  var books = three_shops([april_log(100 * (to - from), [night])])
  _ = books.concourse.shops.remove(2)
  expect settle(books).landlord.vacant == vacant
}

test "a vacant unit counts in standard hours that began the day before" {
  early = Run { date: date("2026-04-01"), times: Times { from: 119, to: 180 } }
  var books = three_shops([april_log(6100, [early])])
  books.concourse.standard_hours = daily(17, 26)
  _ = books.concourse.shops.remove(2)
  expect settle(books).landlord.vacant == 100

  books.expenses = [april_log(1500, [run("2026-04-01", 2, 17)])]
  expect settle(books).landlord.vacant == 0 and charges(settle(books)) == [175, 525, 0]
}

// Tenant 2 has its unit for just these days. It and tenant 1 are open from 17:00 to 26:00, and
// their zone's fan runs for the last two hours of April 6's night.
fn late_night(first: Str, last: Str) -> Books {
  var books = staggered_shops([april_log(1000, [run("2026-04-06", 24, 26)], :zone(10))])
  books.concourse.standard_hours = daily(17, 26)
  books.concourse.shops[0].hours = daily(17, 26)
  books.concourse.shops[1] = Shop {
    tenant: 2,
    unit: 102,
    occupancy: period(first, last),
    hours: daily(17, 26),
  }

  books
}

test "a last night is its shop's while it's open, and then it's vacant" {
  var books = late_night("2026-04-01", "2026-04-06")
  books.concourse.standard_hours = each(daily(17, 26), daily(0, 24))
  books.concourse.shops[1].hours = daily(17, 25)
  settlement = settle(books)
  expect charges(settlement) == [400, 300, 0] and settlement.landlord.vacant == 300
}

test "a night that began vacant stays vacant, unless the new shop opens in it" {
  var books = late_night("2026-04-07", "2026-04-30")
  expect charges(settle(books)) == [400, 0, 0] and settle(books).landlord.vacant == 600

  books.concourse.shops[1].hours = daily(1, 12)
  expect charges(settle(books)) == [400, 300, 0] and settle(books).landlord.vacant == 300
}

test "a unit's last tenant and its next each pay if both are open" {
  var books = late_night("2026-04-01", "2026-04-06")
  books.concourse.shops.push(Shop {
    tenant: 3,
    unit: 102,
    occupancy: period("2026-04-07", "2026-04-30"),
    hours: daily(0, 9),
  })

  expect charges(settle(books)) == [250, 375, 375]
}
