// Runs that are given from switching on to switching off, whatever the standard hours are.

import ../concourse { settle }
import ../src/books { Books, Cap, Exclusion, Run, Scope, Yen }
import ../src/hours { SpecialDay, Times }
import ./sample { april_log, charges, date, period, refusal, run, staggered_shops }

const monday = "2026-04-06"

fn logged(
  yen: Yen = 180_000,
  runs: [Run] = [run(monday, 7, 25)],
  scope: Scope = :everywhere,
) -> Books {
  staggered_shops([april_log(yen, runs, scope)])
}

test "a whole day's run is shared minute by minute, however it's cut" {
  whole = settle(logged())
  expect charges(whole) == [66_000, 54_000, 60_000] and whole.landlord.total == 0
  expect whole.statements.all(statement => statement.lines.size == 1)
  expect settle(logged(runs: [run(monday, 7, 10), run(monday, 10, 21), run(monday, 21, 25)]))
    == whole
}

test "a plant's minute goes to its zones first" {
  expect charges(settle(logged(scope: :plant(5)))) == [70_000, 60_000, 50_000]
}

test "a shop pays nothing for its day off" {
  var books = logged()
  books.concourse.shops[1].hours.special_days = [SpecialDay { date: date(monday), times: [] }]
  settlement = settle(books)
  expect charges(settlement) == [111_428, 0, 68_571]
  expect settlement.landlord.rounding == 1 and settlement.landlord.total == 1
}

test "standard hours in which every shop is closed are unused" {
  settlement = settle(logged(110_000, [run(monday, 10, 21)], :zone(20)))
  expect charges(settlement) == [0, 0, 40_000]
  expect settlement.landlord.unused == 70_000 and settlement.landlord.total == 70_000
}

test "two fans' runs each count" {
  expect charges(settle(logged(200_000, [run(monday, 7, 25), run(monday, 20, 22)])))
    == [68_000, 57_000, 75_000]
}

test "a cap or an exclusion applies to the whole line" {
  var books = logged()
  books.leases[1].cap = Cap { yen: 50_000 }
  capped = settle(books)
  expect charges(capped) == [66_000, 50_000, 60_000]
  expect capped.landlord.over_cap == 4000 and capped.landlord.total == 4000

  books.leases[0].exclusions = [Exclusion { category: 1, percent: 50 }]
  expect charges(settle(books)) == [33_000, 50_000, 60_000]
}

test "a whole day's run still has to be in its expense's period, and that in the year" {
  expect settle(logged(runs: [run("2026-05-01", 7, 25)])) fails :run_outside_period(_)

  var books = logged()
  books.expenses[0].period = period("2026-03-31", "2026-04-30")
  expect settle(books) fails :outside_year(1)
}

test "a fan that's left on for days is shared as it is when cut into days" {
  whole = settle(logged(660_000, [run("2026-04-03", 7, 73)]))
  expect charges(whole) == [198_000, 162_000, 180_000]
  expect whole.landlord.unused == 120_000 and whole.landlord.total == 120_000

  days = [run("2026-04-03", 7, 24), run("2026-04-04", 0, 24), run("2026-04-05", 0, 25)]
  expect settle(logged(660_000, days)) == whole
}

test "a run may end as late as 48:00 of its expense's last day" {
  longest = run("2026-04-29", 7, 72)
  settlement = settle(logged(650_000, [longest]))
  expect charges(settlement) == [198_000, 162_000, 170_000]
  expect settlement.landlord.unused == 120_000 and settlement.landlord.total == 120_000

  for to in [72 * 60 + 1, Int.max_value()] {
    late = Run { ..longest, times: Times { from: 7 * 60, to } }
    expect refusal(logged(650_000, [late]))
      == "expense 1 has a run on 2026-04-29, outside its period"
  }
}
