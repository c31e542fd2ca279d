import time { YearMonth }
import ../concourse { settle }
import ../src/books { Books, Count, Meter, Reading, Tolerance }
import ./sample { april_bill, bill, charges, reading, refusal, two_metered_shops }

fn in_april(used: Count) -> List<Reading> {
  [reading("2026-04-01", 0), reading("2026-05-01", used)]
}

fn measuring(main: Count, first: Count, second: Count, tolerance: Tolerance) -> Books {
  var books = two_metered_shops(
    [april_bill(102_000, :meter(1))],
    in_april(main),
    in_april(first),
    in_april(second),
  )
  books.concourse.tolerance = tolerance
  books
}

const exceeded = "meter 1 measured less than its submeters, up to 2026-05-01"

test "a tolerated excess leaves no common use, and everyone pays one price" {
  settlement = settle(measuring(1000, 612, 408, tolerance: 2))
  expect charges(settlement) == [61_200, 40_800] and settlement.landlord.total == 0
}

test "an excess beyond the tolerance is refused" {
  expect refusal(measuring(1000, 612, 409, tolerance: 2)) == exceeded
  expect refusal(measuring(1000, 600, 401, tolerance: 0)) == exceeded
  expect refusal(measuring(0, 0, 1, tolerance: 10)) == exceeded

  // The percent is of the meter's own use, and isn't rounded up.
  expect refusal(measuring(99, 100, 8, tolerance: 10)) == "none"
  expect refusal(measuring(99, 100, 9, tolerance: 10)) == exceeded
}

test "a tolerance changes nothing where there's no excess" {
  expect charges(settle(measuring(1020, 600, 400, tolerance: 10))) == [61_000, 41_000]
}

test "no excess is tolerated under a unit's meter" {
  var books = measuring(1000, 600, 401, tolerance: 10)
  books.concourse.meters[0].supplies = :unit(101)
  expect refusal(books) == exceeded
}

test "the meter above a tolerated one deducts what that one measured" {
  var books = measuring(500, 310, 210, tolerance: 4)
  books.concourse.meters[0].parent = 9
  books.concourse.meters.push(Meter { id: 9, supplies: :unit(101), readings: in_april(1000) })
  books.expenses[0].basis = :meter(9)
  expect charges(settle(books)) == [50_000 + 31_000, 21_000]
}

test "an excess is judged by a bill's days in the year" {
  var books = two_metered_shops(
    [bill(200_000, "2027-03-16", "2027-04-15", :meter(1))],
    [reading("2027-03-16", 0), reading("2027-04-01", 1000), reading("2027-04-16", 2000)],
    [reading("2027-03-16", 0), reading("2027-04-01", 560), reading("2027-04-16", 1000)],
    [reading("2027-03-16", 0), reading("2027-04-01", 500), reading("2027-04-16", 1000)],
  )

  books.concourse.tolerance = 5
  books.first_month = YearMonth { year: 2027, month: 1 }
  expect charges(settle(books)) == [100_000, 100_000]

  books.first_month = YearMonth { year: 2027, month: 4 }
  expect charges(settle(books)) == [47_000, 53_000]

  books.first_month = YearMonth { year: 2026, month: 4 }
  expect refusal(books) == "meter 1 measured less than its submeters, up to 2027-04-01"

  books.concourse.tolerance = 6
  settlement = settle(books)
  expect charges(settlement) == [52_830, 47_169]
  expect settlement.landlord.rounding == 1 and settlement.landlord.total == 1
}

test "the largest counts are tolerated or refused like any others" {
  most = Int.max_value()
  expect charges(settle(measuring(most, most, most / 10, tolerance: 10))) == [92_727, 9272]
  expect refusal(measuring(most / 10 * 9, most / 100 * 95, most, tolerance: 10)) == exceeded
}
