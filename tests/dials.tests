import ../concourse { settle }
import ../src/books { Books, Count, Expense, Replacement }
import ./sample { april_bill, bill, charges, date, estimates, reading, refusal, two_metered_shops }

fn replacement(day: Str, old_count: Count, new_count: Count) -> Replacement {
  Replacement { date: date(day), old_count, new_count }
}

// In April the main measures 1,000. Meter 2 measures 300 and is replaced, and meter 3 measures 100
// and rolls over.
fn replaced_and_rolled_over() -> Books {
  var books = two_metered_shops(
    [april_bill(100_000, :meter(1))],
    [reading("2026-04-01", 0), reading("2026-05-01", 1000)],
    [reading("2026-04-01", 5000), reading("2026-05-01", 190)],
    [reading("2026-04-01", 9950), reading("2026-05-01", 50)],
  )

  books.concourse.meters[1].replacements = [replacement("2026-04-11", 5120, 10)]
  books.concourse.meters[2].rollover = 10_000
  books
}

test "use carries on across a replacement and a rollover" {
  var books = replaced_and_rolled_over()
  books.concourse.longest_gap = each(0, 31)
  settlement = settle(books)
  expect charges(settlement) == [60_000, 40_000] and settlement.estimates.is_empty()
}

test "a fall is refused without a rollover figure" {
  var books = replaced_and_rolled_over()
  books.concourse.meters[2].rollover = none
  expect refusal(books) == "meter 3's reading for 2026-05-01 conflicts with an earlier one"

  books = replaced_and_rolled_over()
  books.concourse.meters[1].replacements[0].old_count = 4999
  expect refusal(books) == "meter 2's reading for 2026-04-11 conflicts with an earlier one"

  books.concourse.meters[1].replacements = [replacement("2026-04-11", 5120, 191)]
  expect refusal(books) == "meter 2's reading for 2026-05-01 conflicts with an earlier one"
}

test "a count has to be below the rollover figure" {
  var books = replaced_and_rolled_over()
  books.concourse.meters[2].readings[1].count = each(10_000, 10_001)
  expect refusal(books) == "meter 3's count for 2026-05-01 is at or above its rollover"

  books.concourse.meters[2].readings[1].count = 9999
  expect charges(settle(books)) == [62_550, 37_450]

  books.concourse.meters[2].replacements = [
    each(replacement("2026-03-01", 10_000, 0), replacement("2026-03-01", 0, 10_000)),
  ]
  expect refusal(books) == "meter 3's count for 2026-03-01 is at or above its rollover"
}

test "a count that stays the same isn't a rollover" {
  var books = replaced_and_rolled_over()
  books.concourse.meters[2].readings[1].count = 9950
  expect charges(settle(books)) == [65_000, 35_000]
}

test "the old meter and the new one may each roll over" {
  var books = replaced_and_rolled_over()
  books.concourse.meters[2].replacements = [replacement("2026-04-20", 30, 9930)]
  expect charges(settle(books)) == [55_000, 45_000]
}

test "a replacement is a real reading, for the bills on both sides of it" {
  var books = replaced_and_rolled_over()
  books.concourse.meters[1].replacements.push(replacement("2026-04-05", 5100, 5100))
  books.expenses = [bill(1200, "2026-04-01", "2026-04-10", :meter(2))]
  books.concourse.meters[2].parent = 2
  books.concourse.meters[2].readings.push(reading("2026-04-11", 9980))
  expect charges(settle(books)) == [900, 300]

  books.expenses = [bill(1800, "2026-04-11", "2026-04-30", :meter(2))]
  expect charges(settle(books)) == [1100, 700]
}

test "a reading on the day of a replacement has to be the new count" {
  var books = replaced_and_rolled_over()
  books.concourse.meters[1].readings.push(reading("2026-04-11", 10))
  expect charges(settle(books)) == [60_000, 40_000]

  books.concourse.meters[1].readings[2].count = each(9, 11, 5120)
  expect refusal(books) == "meter 2's reading for 2026-04-11 conflicts with an earlier one"
}

test "two readings for one date can't differ, even on a dial that rolls over" {
  var books = replaced_and_rolled_over()
  books.concourse.meters[2].readings.push(reading("2026-05-01", each(49, 51)))
  expect refusal(books) == "meter 3's reading for 2026-05-01 conflicts with an earlier one"
}

test "a meter can't be replaced twice on one date" {
  var books = replaced_and_rolled_over()
  books.concourse.meters[1].replacements.push(
    each(replacement("2026-04-11", 5120, 10), replacement("2026-04-11", 10, 0))
  )
  expect refusal(books) == "meter 2 has two replacements on 2026-04-11"
}

test "a meter's whole use has to fit in 64 bits" {
  var books = replaced_and_rolled_over()
  books.expenses[0].basis = :meter(3)
  books.concourse.meters[2].rollover = Int.max_value()
  books.concourse.meters[2].readings.push(reading("2026-06-01", 9950))
  expect charges(settle(books)) == [0, 100_000]

  books.concourse.meters[2].readings[2].count = 9951
  expect refusal(books) == "meter 3 measured too much to add up, by 2026-06-01"
}

test "a count is estimated from the nearest replacement, or across a rollover" {
  var books = replaced_and_rolled_over()
  books.concourse.longest_gap = 31
  books.expenses = [
    bill(50_000, "2026-04-01", "2026-04-15", :meter(1)),
    Expense { ..bill(50_000, "2026-04-16", "2026-04-30", :meter(1)), id: 2 },
  ]

  settlement = settle(books)
  expect settlement.statements.map(statement => statement.lines.map(line => line.share))
    == [[30_750, 29_250], [19_250, 20_750]]
  expect estimates(settlement)
    == ["1 on 2026-04-16: 500", "2 on 2026-04-16: 45", "3 on 2026-04-16: 50"]
}
