// Runs outside the standard hours, which the shops that were open pay for.

import random
import ../concourse { settle }
import ../src/books { ExpenseRun, Run, Shop, Unit, UnitId }
import ../src/hours { Hours, Opening, SpecialDay, Times }
import ./sample { april, april_log, charges, daily, date, period, run, three_shops, times }

test "each minute is shared by the shops that were open in it" {
  var books = three_shops([april_log(3000, [run("2026-04-10", 20, 23)])])
  books.concourse.shops[0].hours = daily(10, 22)
  books.concourse.shops[1].hours = daily(10, 21)

  settlement = settle(books)
  expect charges(settlement) == [1250, 750, 0] and settlement.landlord.unused == 1000
}

test "a shop that was open late on another night pays nothing" {
  var books = three_shops([april_log(1000, [run("2026-04-10", 20, 22)])])
  books.concourse.shops[0].hours.special_days = [
    SpecialDay { date: date("2026-04-10"), times: [times(10, 22)] },
  ]
  books.concourse.shops[1].hours.special_days = [
    SpecialDay { date: date("2026-04-11"), times: [times(10, 22)] },
  ]
  expect charges(settle(books)) == [1000, 0, 0]
}

test "a plant's run goes to the zones that have a shop open" {
  var books = three_shops([april_log(2000, [run("2026-04-10", 20, 22)], :plant(5))])
  books.concourse.shops[0].hours = daily(10, 21)
  books.concourse.shops[2].hours = daily(10, 22)
  expect charges(settle(books)) == [800, 0, 1200]
}

// A vacant unit has no share of running outside the standard hours.
test "when a late shop leaves, those that are still open pay for the whole run" {
  var books = three_shops([april_log(1000, [run("2026-04-10", 20, 22)], :plant(5))])
  books.concourse.shops[0].hours = daily(10, 22)
  books.concourse.shops[2].hours = daily(10, 22)
  expect charges(settle(books)) == [800, 0, 200]

  _ = books.concourse.shops.remove(2)
  expect charges(settle(books)) == [1000, 0, 0]
}

test "an open shop that the plant doesn't serve pays nothing" {
  var books = three_shops([april_log(1000, [run("2026-04-10", 20, 22)], :zone(10))])
  books.concourse.shops[2].hours = daily(10, 22)
  expect settle(books).landlord.unused == 1000
}

test "a last night that runs past midnight is the old tenant's" {
  night = each(run("2026-04-10", 24, 26), run("2026-04-11", 0, 2))
  var books = three_shops([april_log(1000, [night])])
  hours = daily(17, 26)
  books.concourse.shops = [
    Shop { tenant: 1, unit: 101, occupancy: period("2026-04-01", "2026-04-10"), hours },
    Shop { tenant: 2, unit: 101, occupancy: period("2026-04-11", "2026-04-30"), hours },
    Shop { tenant: 3, unit: 103, occupancy: period("2026-04-01", "2026-04-09"), hours },
  ]

  expect charges(settle(books)) == [1000, 0, 0]
}

test "a unit counts once where two of a tenant's records are both open" {
  var books = three_shops([april_log(1000, [run("2026-04-11", 1, 2)])])
  hours = daily(1, 26)
  books.concourse.shops = [
    Shop { tenant: 1, unit: 101, occupancy: period("2026-04-01", "2026-04-10"), hours },
    Shop { tenant: 1, unit: 101, occupancy: period("2026-04-11", "2026-04-30"), hours },
    Shop { tenant: 2, unit: 102, occupancy: april(), hours },
  ]

  expect charges(settle(books)) == [250, 750, 0]
}

test "a run that goes through the night reaches the next day's early shop" {
  var books = three_shops([april_log(1400, [run("2026-04-30", 20, 34)])])
  books.concourse.shops[1].hours = daily(7, 20)
  expect charges(settle(books)) == [0, 300, 0]
}

test "nights that are shared alike are rounded together" {
  runs = april().first.through(april().last).map(day => Run { date: day, times: times(20, 22) })
  var books = three_shops([april_log(100, runs)])
  books.concourse.shops[0].hours = daily(10, 22)
  books.concourse.shops[1].hours = daily(10, 22)
  expect charges(settle(books)) == [25, 75, 0]
}

test "runs have to be given, and in the expense's period" {
  expect settle(three_shops([april_log(1, [])])) fails :no_runs(1)

  outside = each("2026-03-31", "2026-05-01")
  books = three_shops([april_log(1, [run(outside, 0, 1)])])
  expect settle(books) fails :run_outside_period(found)
    and found == ExpenseRun { expense: 1, date: date(outside) }
}

test "a run that's cut into many small pieces isn't lost to rounding" {
  // Ten shops close a minute apart, so each minute's one yen is shared in a different way.
  brief = Run { date: date("2026-04-10"), times: Times { from: 1200, to: 1210 } }
  var books = three_shops([april_log(10, [brief])])
  books.concourse.units = List.filled_by(10, i => Unit { id: UnitId(i), zone: 10, area: 1000 })
  books.concourse.plants = []
  books.concourse.shops = List.filled_by(10, i => Shop {
    tenant: 1,
    unit: UnitId(i),
    occupancy: april(),
    hours: Hours { weekly: [Opening { weekday: 5, times: Times { from: 600, to: 1201 + i } }] },
  })

  expect settle(books).landlord.rounding <= 1
}

test "a year of nights that are all shared differently loses no more than a yen" {
  set_time_limit(120s)

  // A chain has 150 units, which close a minute apart, and in another order each night.
  year = period("2026-04-01", "2027-03-31")
  nights = year.first.through(year.last)
  runs = nights.map(night => Run { date: night, times: Times { from: 1200, to: 1350 } })
  var books = three_shops([april_log(10_000_000, runs)])
  books.expenses[0].period = year
  books.concourse.plants = []
  books.concourse.units =
    List.filled_by(150, i => Unit { id: UnitId(i), zone: 10, area: u32(1000 + i * i) })

  var rng = random.new(1), closings = List.filled_by(150, i => 1201 + i)
  books.concourse.shops =
    books.concourse.units.map(unit => Shop { tenant: 1, unit: unit.id, occupancy: year })
  for night in nights {
    rng.shuffle(edit closings)
    for i, to in closings {
      special = SpecialDay { date: night, times: [Times { from: 600, to }] }
      books.concourse.shops[i].hours.special_days.push(special)
    }
  }

  // One of them is open in every minute, so the whole bill is the chain's.
  expect 9_999_999 <= settle(books).statements[0].share <= 10_000_000
}
