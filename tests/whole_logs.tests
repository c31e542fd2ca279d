// Runs that are given from switching on to switching off, whatever the standard hours are.

import ../concourse { settle }
import ../src/books { AfterHours, Books, Cap, Exclusion, Run, Scope, Shop, Yen }
import ../src/hours { SpecialDay, Times }
import ./sample { april_bill, charges, daily, date, period, refusal, three_shops, times }

fn run(from_hour: Int, to_hour: Int, day: Str = "2026-04-06") -> Run {
  Run { date: date(day), times: times(from_hour, to_hour) }
}

// The standard hours are 10:00 to 21:00. Units A and B are in the East, which is zone 10, and C is
// in the West, which is zone 20. Plant 5 serves those in the ratio 3 : 1.
fn logged(yen: Yen = 180_000, runs: [Run] = [run(7, 25)], scope: Scope = :everywhere) -> Books {
  var books = three_shops([april_bill(yen, :after_hours(AfterHours { scope, runs }))])
  books.concourse.standard_hours = daily(10, 21)
  books.concourse.plants[0].zones[0].weight = 3
  for at, (area, from, to) in [(4000, 7, 21), (6000, 10, 21), (10_000, 17, 25)] {
    books.concourse.units[at].area = u32(area)
    books.concourse.shops[at].hours = daily(from, to)
  }

  books
}

test "a whole day's run is shared minute by minute, however it's cut" {
  whole = settle(logged())
  expect charges(whole) == [66_000, 54_000, 60_000] and whole.landlord.total == 0
  expect whole.statements.all(statement => statement.lines.size == 1)
  expect settle(logged(runs: [run(7, 10), run(10, 21), run(21, 25)])) == whole
}

test "a plant's minute goes to its zones first" {
  expect charges(settle(logged(scope: :plant(5)))) == [70_000, 60_000, 50_000]
}

test "a shop pays nothing for its day off" {
  var books = logged()
  books.concourse.shops[1].hours.special_days = [SpecialDay { date: date("2026-04-06"), times: [] }]
  settlement = settle(books)
  expect charges(settlement) == [111_428, 0, 68_571]
  expect settlement.landlord.rounding == 1 and settlement.landlord.total == 1
}

test "standard hours in which every shop is closed are unused" {
  settlement = settle(logged(110_000, [run(10, 21)], :zone(20)))
  expect charges(settlement) == [0, 0, 40_000]
  expect settlement.landlord.unused == 70_000 and settlement.landlord.total == 70_000
}

test "two fans' runs each count" {
  expect charges(settle(logged(200_000, [run(7, 25), run(20, 22)]))) == [68_000, 57_000, 75_000]
}

test "a cap or an exclusion applies to the whole line" {
  var books = logged()
  books.leases[1].cap = Cap { yen: 50_000 }
  capped = settle(books)
  expect charges(capped) == [66_000, 50_000, 60_000]
  expect capped.landlord.over_cap == 4000 and capped.landlord.total == 4000

  books.leases[0].exclusions = [Exclusion { category: 1, percent: 50 }]
  expect charges(settle(books)) == [33_000, 50_000, 60_000]
}

test "a whole day's run still has to be in its expense's period, and that in the year" {
  expect settle(logged(runs: [run(7, 25, "2026-05-01")])) fails :run_outside_period(_)

  var books = logged()
  books.expenses[0].period = period("2026-03-31", "2026-04-30")
  expect settle(books) fails :outside_year(1)
}

test "a fan that's left on for days is shared as it is when cut into days" {
  whole = settle(logged(660_000, [run(7, 73, "2026-04-03")]))
  expect charges(whole) == [198_000, 162_000, 180_000]
  expect whole.landlord.unused == 120_000 and whole.landlord.total == 120_000

  days = [run(7, 24, "2026-04-03"), run(0, 24, "2026-04-04"), run(0, 25, "2026-04-05")]
  expect settle(logged(660_000, days)) == whole
}

test "a run may end as late as 48:00 of its expense's last day" {
  longest = run(7, 72, "2026-04-29")
  settlement = settle(logged(650_000, [longest]))
  expect charges(settlement) == [198_000, 162_000, 170_000]
  expect settlement.landlord.unused == 120_000 and settlement.landlord.total == 120_000

  for to in [72 * 60 + 1, Int.max_value()] {
    late = Run { ..longest, times: Times { from: 7 * 60, to } }
    expect refusal(logged(650_000, [late]))
      == "expense 1 has a run on 2026-04-29, outside its period"
  }
}

// The rest are about vacant units, which count as if they were open within the standard hours.
test "the landlord pays for a vacant unit within the standard hours" {
  (scope, expected, vacant) = each(
    (Scope.everywhere, [66_000, 0, 60_000], 54_000),
    (Scope.plant(5), [70_000, 0, 50_000], 60_000),
  )
  var books = logged(scope: scope)
  _ = books.concourse.shops.remove(1)
  settlement = settle(books)
  expect charges(settlement) == expected
  expect settlement.landlord.vacant == vacant and settlement.landlord.total == vacant
}

test "a vacant zone keeps its weight for all of the standard hours, and no longer" {
  var books = logged(scope: :plant(5))
  _ = books.concourse.shops.remove(2)
  settlement = settle(books)
  expect charges(settlement) == [63_000, 49_500, 0]
  expect settlement.landlord.vacant == 27_500 and settlement.landlord.unused == 40_000
}

// Tenant 2 has unit B for just these days. It and A are open from 17:00 to 26:00, and the East's
// fan runs for the last two hours of April 6's night.
fn late_night(first: Str, last: Str) -> Books {
  var books = logged(1000, [run(24, 26)], :zone(10))
  books.concourse.standard_hours = daily(17, 26)
  books.concourse.shops[0].hours = daily(17, 26)
  books.concourse.shops[1] = Shop {
    tenant: 2,
    unit: 102,
    occupancy: period(first, last),
    hours: daily(17, 26),
  }

  books
}

test "a last night is its shop's while it's open, and then it's vacant" {
  var books = late_night("2026-04-01", "2026-04-06")
  books.concourse.standard_hours = each(daily(17, 26), daily(0, 24))
  books.concourse.shops[1].hours = daily(17, 25)
  settlement = settle(books)
  expect charges(settlement) == [400, 300, 0] and settlement.landlord.vacant == 300
}

test "a night that began vacant stays vacant, unless the new shop opens in it" {
  var books = late_night("2026-04-07", "2026-04-30")
  expect charges(settle(books)) == [400, 0, 0] and settle(books).landlord.vacant == 600

  books.concourse.shops[1].hours = daily(1, 12)
  expect charges(settle(books)) == [400, 300, 0] and settle(books).landlord.vacant == 300
}

test "a unit's last tenant and its next each pay if both are open" {
  var books = late_night("2026-04-01", "2026-04-06")
  books.concourse.shops.push(Shop {
    tenant: 3,
    unit: 102,
    occupancy: period("2026-04-07", "2026-04-30"),
    hours: daily(0, 9),
  })

  expect charges(settle(books)) == [250, 375, 375]
}
