import time { YearMonth }
import ../concourse { OtherYears, OtherYearsLine, Settlement, settle }
import ../src/books { AfterHours, Basis, Books, Expense, Meter, Yen, max_yen }
import ../src/calendar { Period }
import ./clock { later }
import ./sample {
  april_bill, bill, charges, daily, date, estimates, reading, refusal, run, two_metered_shops,
  two_shops,
}
import ./worlds { turning_world }

test "a charge or a credit by area that spans the year's end is divided by its days" {
  sign = each(1, -1)
  var books = two_shops([bill(sign * 100_000, "2027-03-16", "2027-04-15")])
  first = settle(books)
  expect charges(first) == [sign * 25_806, sign * 25_806] and first.landlord.total == 0
  expect first.other_years.total == sign * 48_388

  books.first_month.year = 2027
  second = settle(books)
  expect charges(second) == [sign * 24_194, sign * 24_194] and second.landlord.total == 0
  expect second.other_years.total == sign * 51_612
}

test "each expense has a line for what's left to other years" {
  settlement = settle(two_shops([
    Expense { ..bill(3100, "2026-03-31", "2026-04-30"), id: 9 },
    april_bill(500),
    Expense { ..bill(3670, "2026-03-31", "2027-04-01"), id: 5 },
  ]))

  expect charges(settlement) == [1500 + 250 + 1825, 1500 + 250 + 1825]
  expect settlement.other_years == OtherYears {
    total: 120,
    lines: [
      OtherYearsLine { expense: 9, yen: 100 },
      OtherYearsLine { expense: 1, yen: 0 },
      OtherYearsLine { expense: 5, yen: 20 },
    ],
  }
}

test "this year's part is shared by this year's days alone" {
  (basis, expected) =
    each((Basis.area(:everywhere), [8000, 8000]), (Basis.hours(:everywhere), [12_800, 3200]))
  var books = two_shops([bill(31_000, "2027-03-16", "2027-04-15", basis)])
  books.concourse.shops[0].hours = daily(10, 18)
  books.concourse.shops[1].hours = daily(10, 12)
  books.concourse.shops[1].occupancy.last = date("2027-03-31")
  expect charges(settle(books)) == expected
}

test "after-hours running can't reach outside the year" {
  (first, last, night) =
    each(("2027-03-16", "2027-04-15", "2027-03-20"), ("2026-03-31", "2026-04-15", "2026-04-02"))
  log = AfterHours { scope: :everywhere, runs: [run(night, 21, 22)] }
  expect settle(two_shops([bill(1000, first, last, :after_hours(log))])) fails :outside_year(1)
}

test "the largest bill may span the whole calendar" {
  settlement = settle(two_shops([bill(max_yen, "0000-01-01", "9999-12-31")]))
  expect charges(settlement) == [49_966_803, 49_966_803]
}

test "a bill that's given to each year that it touches is shared exactly once" (
  yen: Yen,
  start: u16,
  length: u16,
) {
  first = later(date("2022-01-01"), start % 1000)
  period = Period { first, last: later(first, length % 1200) }
  var books = two_shops([Expense { ..april_bill(yen), period }]), shared = 0
  for year in 2021..2029 {
    books.first_month = YearMonth { year, month: 4 }
    settlement = settle(books) catch :outside_year(_) { continue }
    this_year = charges(settlement).sum() + settlement.landlord.total
    expect this_year + settlement.other_years.total == yen
    shared += this_year
  }

  expect shared == yen
}

// The bill is for March 16 to April 15, 2027, and the meters are also read as the year turns.
// Tenant 1 uses a tenth of it, and the vacant unit uses the rest, in April.
fn spring_bill_in(year: Int, yen: Yen = 310_000) -> Books {
  var books = two_metered_shops(
    [bill(yen, "2027-03-16", "2027-04-15", :meter(1))],
    [reading("2027-03-16", 0), reading("2027-04-01", 160), reading("2027-04-16", 3100)],
    [reading("2027-03-16", 0), reading("2027-04-01", 160), reading("2027-04-16", 310)],
    [reading("2027-03-16", 0), reading("2027-04-01", 0), reading("2027-04-16", 2790)],
  )

  books.first_month.year = year
  books.concourse.shops.truncate(1)
  books
}

test "a metered bill that spans the year's end is divided by its meter's use" {
  first = settle(spring_bill_in(2026))
  expect charges(first) == [16_000, 0] and first.landlord.total == 0
  expect first.other_years.total == 294_000

  second = settle(spring_bill_in(2027))
  expect charges(second) == [15_000, 0] and second.other_years.total == 16_000
  expect second.landlord.vacant == 279_000 and second.landlord.total == 279_000
}

test "a tenant that comes with the new year pays for all of its own use" {
  var books = spring_bill_in(2027)
  books.concourse.shops = two_shops([]).concourse.shops
  books.concourse.shops[1].occupancy.first = date("2027-04-01")
  expect charges(settle(books)) == [15_000, 279_000]
}

test "a metered bill may touch three years" {
  (year, charge, rounding, other_years) =
    each((2025, 16_666, 1, 966_667), (2026, 400_000, 0, 200_000), (2027, 83_333, 1, 833_333))
  readings = [
    reading("2026-03-01", 0),
    reading("2026-04-01", 100),
    reading("2027-04-01", 2500),
    reading("2027-05-01", 3000),
  ]

  var books = two_shops([bill(1_000_000, "2026-03-01", "2027-04-30", :meter(1))])
  books.concourse.meters = [Meter { id: 1, supplies: :common(:everywhere), readings }]
  books.first_month.year = year
  settlement = settle(books)
  expect charges(settlement) == [charge, charge] and settlement.other_years.total == other_years
  expect settlement.landlord.rounding == rounding and settlement.landlord.total == rounding
}

test "a metered credit's parts are rounded toward zero" {
  first = settle(spring_bill_in(2026, -100_000))
  expect charges(first) == [-5161, 0] and first.other_years.total == -94_839

  second = settle(spring_bill_in(2027, -100_000))
  expect charges(second) == [-4838, 0] and second.other_years.total == -5161
  expect second.landlord.vacant == -90_000 and second.landlord.rounding == -1
}

test "each year needs the billed meter's count for the bill's end, which may be estimated" {
  whole = spring_bill_in(each(2026, 2027))
  var books = copy whole
  books.concourse.meters[0].readings[2] = reading("2027-05-01", 6040)
  expect refusal(books) == "meter 1 needs a reading for 2027-04-16"

  books.concourse.longest_gap = 30
  settlement = settle(books)
  expect estimates(settlement) == ["1 on 2027-04-16: 2940"]
  expect Settlement { ..settlement, estimates: [] } == settle(whole)
}

test "each year needs the billed meter's count for the bill's start, which may be estimated" {
  whole = spring_bill_in(each(2026, 2027))
  var books = copy whole
  books.concourse.meters[0].readings = [
    reading("2027-02-28", 0),
    reading("2027-04-01", 320),
    reading("2027-04-16", 3260),
  ]
  expect refusal(books) == "meter 1 needs a reading for 2027-03-16"

  books.concourse.longest_gap = 32
  settlement = settle(books)
  expect estimates(settlement) == ["1 on 2027-03-16: 160"]
  expect Settlement { ..settlement, estimates: [] } == settle(whole)
}

test "a problem with a bill's days in the year is named before a missing count outside it" {
  var books = spring_bill_in(2026)
  books.concourse.meters[0].readings.truncate(2)
  expect refusal(books) == "meter 1 needs a reading for 2027-04-16"

  books.concourse.meters[1].readings[1].count = 161
  expect refusal(books) == "meter 1 measured less than its submeters, up to 2027-04-01"

  _ = books.concourse.meters[1].readings.remove(1)
  expect refusal(books) == "meter 2 needs a reading for 2027-04-01"
}

test "submeters need no readings outside the year" {
  (year, outside) = each((2026, 2), (2027, 0))
  var books = spring_bill_in(year)
  for at in 1..=2 { _ = books.concourse.meters[at].readings.remove(outside) }
  expect settle(books) == settle(spring_bill_in(year))
}

test "a billed meter isn't estimated across a handover in another year" {
  var books = spring_bill_in(2026)
  books.expenses[0].basis = :meter(2)
  books.concourse.longest_gap = 30
  books.concourse.meters[1].readings[2] = reading("2027-05-01", 460)
  expect charges(settle(books)) == [160_000, 0]

  books.concourse.shops[0].occupancy.last = date("2027-04-09")
  expect refusal(books) == "meter 2 needs a reading for 2027-04-10"
}

test "a bill whose meter didn't move is divided by its days" {
  (year, unused) = each((2026, 160_000), (2027, 150_000))
  var books = spring_bill_in(year)
  for edit meter in books.concourse.meters {
    for edit taken in meter.readings { taken.count = 0 }
  }

  settlement = settle(books)
  expect settlement.landlord.unused == unused and settlement.other_years.total == 310_000 - unused
}

test "a year in which the meter didn't move takes none of a bill in which it did" {
  var books = spring_bill_in(2026)
  for edit meter in books.concourse.meters { meter.readings[1].count = 0 }
  settlement = settle(books)
  expect settlement.landlord.total == 0 and settlement.other_years.total == 310_000
}

test "a metered bill that runs to the end of the calendar can have no closing reading" {
  var books = spring_bill_in(2026)
  books.expenses[0].period.last = date("9999-12-31")
  expect refusal(books) == "meter 1 needs a reading for 9999-12-31"
}

test "an estimate at the year's end can settle one year and get the next refused" {
  var books = spring_bill_in(2026)
  _ = books.concourse.meters[0].readings.remove(1)
  books.concourse.longest_gap = 31
  books.concourse.tolerance = 10
  expect charges(settle(books)) == [88_000, 0]

  books.first_month.year = 2027
  expect settle(books) fails :submeters_exceed(_)
}

// Each year shares common use over its own days. Here all of the use is common, and in March.
test "the year's end can move common use, if a unit changes hands in the bill" {
  var books = spring_bill_in(2027)
  books.concourse.meters.truncate(1)
  books.concourse.meters[0].readings[1].count = 3100
  books.concourse.shops[0].occupancy.first = date("2027-04-01")
  expect charges(settle(books)) == [0, 0]

  books.first_month.month = 1
  expect charges(settle(books)) == [75_000, 0]
}

// Settles the bill in one year, and then in two that turn within it.
fn expect_the_same_over_two_years(books: Books) {
  turn = books.expenses[0].period.last.year_month()
  first = settle(Books { ..books, first_month: YearMonth { ..turn, year: turn.year - 1 } })
  second = settle(Books { ..books, first_month: turn })
  whole = settle(books)

  // Each year's share is rounded, and so is the part that it's a share of.
  for at, statement in whole.statements {
    expect (first.statements[at].share + second.statements[at].share - statement.share).abs() <= 3
  }

  expect first.other_years.total + second.other_years.total == books.expenses[0].yen
}

test "a unit's use costs the same wherever the year's end falls, whoever comes or goes" (
  seed: u32,
) {
  var books = turning_world(seed)
  for at, edit meter in books.concourse.meters {
    if meter.supplies is :common(_) { meter.supplies = :unit(books.concourse.units[at].id) }
  }

  expect_the_same_over_two_years(books)
}

// Common use is shared by each year's own days, so a handover does move some of it.
test "common use costs the same wherever the year's end falls, if no unit changes hands" (
  seed: u32,
) {
  var books = turning_world(seed)
  period = books.expenses[0].period
  books.concourse.shops.retain(shop => shop.occupancy.first <= period.first)
  for edit shop in books.concourse.shops { shop.occupancy = period }
  expect_the_same_over_two_years(books)
}
