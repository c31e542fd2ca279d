import ../concourse { settle }
import ../src/books { Books, Expense, Meter, Shop }
import ./sample { bill, charges, date, estimates, period, reading, refusal, two_metered_shops }

// The main is read with its bill, on the 16th, and the units' meters are read on the 1st.
fn read_on_the_first() -> Books {
  var books = two_metered_shops(
    [bill(100_000, "2026-04-16", "2026-05-15", :meter(1))],
    [reading("2026-04-16", 0), reading("2026-05-16", 1000)],
    [reading("2026-04-01", 0), reading("2026-05-01", 300), reading("2026-06-01", 920)],
    [reading("2026-04-01", 0), reading("2026-05-01", 101), reading("2026-06-01", 201)],
  )

  books.concourse.longest_gap = 31
  books
}

test "a count between two readings is estimated, and rounded down" {
  settlement = settle(read_on_the_first())
  expect charges(settlement) == [67_550, 32_450]
  expect estimates(settlement) == [
    "2 on 2026-04-16: 150",
    "2 on 2026-05-16: 300",
    "3 on 2026-04-16: 50",
    "3 on 2026-05-16: 48",
  ]
}

test "the estimates that were used are listed once, as the meters were given and then by date" {
  var books = read_on_the_first()
  books.concourse.meters.reverse()
  books.expenses = [
    bill(100, "2026-05-16", "2026-05-31", :meter(2)),
    Expense { ..bill(100, "2026-04-16", "2026-05-15", :meter(2)), id: 2 },
    Expense { ..bill(100, "2026-05-01", "2026-05-20", :meter(3)), id: 3 },
    Expense { ..bill(100, "2026-04-20", "2026-04-25"), id: 4 },
  ]

  expect estimates(settle(books))
    == ["3 on 2026-05-21: 64", "2 on 2026-04-16: 150", "2 on 2026-05-16: 300"]
}

test "the readings can't be further apart than the longest gap" {
  var books = read_on_the_first()
  books.concourse.longest_gap = 30
  expect refusal(books) == "meter 2 needs a reading for 2026-05-16"

  books.concourse.longest_gap = 0
  expect refusal(books) == "meter 2 needs a reading for 2026-04-16"
}

test "there has to be a reading on each side" {
  (dropped, missing) = each((0, "2026-04-16"), (2, "2026-05-16"))
  var books = read_on_the_first()
  books.concourse.longest_gap = Int.max_value()
  _ = books.concourse.meters[2].readings.remove(dropped)
  expect refusal(books) == "meter 3 needs a reading for {missing}"
}

test "a unit's meter has to be read when it's let, even before the bill begins" {
  var books = read_on_the_first()
  books.concourse.shops[1].occupancy.first = date("2026-04-10")
  expect refusal(books) == "meter 3 needs a reading for 2026-04-10"

  books.concourse.meters[2].readings.push(reading("2026-04-10", 17))
  settlement = settle(books)
  expect charges(settlement) == [67_100, 32_900]
  expect estimates(settlement)[2] == "3 on 2026-04-16: 24"
}

test "only a handover strictly between the readings stops an estimate" {
  (first, last, expected) = each(
    ("2026-04-01", "2026-05-31", "none"),
    ("2026-04-02", "2026-05-31", "meter 3 needs a reading for 2026-04-02"),
    ("2026-04-01", "2026-05-30", "meter 3 needs a reading for 2026-05-31"),
    ("2026-05-01", "2026-05-31", "none"),
    ("2026-04-16", "2026-05-31", "meter 3 needs a reading for 2026-04-16"),
    ("2026-04-05", "2026-04-08", "meter 3 needs a reading for 2026-04-05"),
  )

  var books = read_on_the_first()
  books.concourse.shops[1].occupancy = period(first, last)
  expect refusal(books) == expected
}

test "a new tenant is a handover, and the same tenant's next record isn't" {
  var books = read_on_the_first()
  books.concourse.shops[1].occupancy.last = date("2026-04-09")
  books.concourse.shops.push(Shop {
    tenant: 2,
    unit: 102,
    occupancy: period("2026-04-10", "2030-12-31"),
  })

  expect charges(settle(books)) == [67_550, 32_450]

  books.concourse.shops[2].tenant = 1
  expect refusal(books) == "meter 3 needs a reading for 2026-04-10"
}

test "a handover in the year before stops an estimate" {
  var books = read_on_the_first()
  books.concourse.longest_gap = 60
  books.concourse.meters[2].readings[0].date = date("2026-03-20")
  books.concourse.shops[1].occupancy.first = date("2026-03-25")
  expect refusal(books) == "meter 3 needs a reading for 2026-03-25"
}

test "readings that are too far apart are missing for the bill's date, despite a handover" {
  var books = read_on_the_first()
  books.concourse.longest_gap = 29
  books.concourse.shops[0].occupancy.first = date("2026-04-10")
  expect refusal(books) == "meter 2 needs a reading for 2026-04-16"
}

test "a handover stops estimates of the meters directly below a unit's, and no further" {
  var books = read_on_the_first()
  books.concourse.shops[1].occupancy.first = date("2026-04-10")
  books.concourse.meters[2].readings.push(reading("2026-04-10", 17))
  idle = [reading("2026-04-01", 0), reading("2026-05-01", 0), reading("2026-06-01", 0)]
  books.concourse.meters.push(Meter {
    id: 4,
    parent: 3,
    supplies: :common(:everywhere),
    readings: idle,
  })

  books.concourse.meters.push(Meter {
    id: 5,
    parent: 4,
    supplies: :common(:everywhere),
    readings: idle,
  })

  expect refusal(books) == "meter 4 needs a reading for 2026-04-10"

  // That's so even if the bill doesn't involve the unit's meter.
  books.expenses[0].basis = :meter(4)
  expect refusal(books) == "meter 4 needs a reading for 2026-04-10"

  books.expenses[0].basis = :meter(1)
  books.concourse.meters[3].readings.push(reading("2026-04-10", 0))
  expect charges(settle(books)) == [67_100, 32_900]
}

test "the earliest handover is named, of a meter's own unit and of its parent's" {
  (first, second) = each(("2026-04-05", "2026-04-10"), ("2026-04-10", "2026-04-05"))
  var books = read_on_the_first()
  books.concourse.meters[2].parent = 2
  books.concourse.meters[1].readings.push(reading(first, 50))
  books.concourse.shops[0].occupancy.first = date(first)
  books.concourse.shops[1].occupancy.first = date(second)
  expect refusal(books) == "meter 3 needs a reading for 2026-04-05"
}

// Unit 101 really used 10 a day, and the vacant one 300 by April 16.
test "the error in estimating a unit's meter that feeds another falls on its tenant" {
  var books = read_on_the_first()
  books.concourse.shops.truncate(1)
  books.concourse.meters[1].readings = [reading("2026-04-01", 0), reading("2026-05-01", 600)]
  books.concourse.meters[2].parent = 2
  books.concourse.meters[2].readings = [
    reading("2026-04-01", 0),
    reading("2026-04-16", 300),
    reading("2026-05-01", 300),
  ]
  books.concourse.meters[0].readings = [reading("2026-04-16", 0), reading("2026-05-01", 1000)]
  books.expenses = [bill(10_000, "2026-04-16", "2026-04-30", :meter(1))]
  expect charges(settle(books)) == [3000 + 3500, 0]

  books.concourse.meters[1].readings.push(reading("2026-04-16", 450))
  expect charges(settle(books)) == [1500 + 4250, 0]
}

test "the counts at the year's end may be estimated" {
  var books = two_metered_shops(
    [bill(62_000, "2027-03-16", "2027-04-15", :meter(1))],
    [reading("2027-03-16", 0), reading("2027-04-16", 620)],
    [reading("2027-03-01", 0), reading("2027-04-01", 310)],
    [reading("2027-03-01", 0), reading("2027-04-01", 62)],
  )

  books.concourse.longest_gap = 31
  books.concourse.shops.truncate(1)
  settlement = settle(books)
  expect charges(settlement) == [22_400, 0] and settlement.other_years.total == 30_000
  expect settlement.landlord.vacant == 9600 and settlement.landlord.total == 9600
  expect estimates(settlement)
    == ["1 on 2027-04-01: 320", "2 on 2027-03-16: 150", "3 on 2027-03-16: 30"]
}
