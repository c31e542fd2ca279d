import time { YearMonth }
import ../concourse { OtherYears, OtherYearsLine, settle }
import ../src/books { AfterHours, Basis, Expense, Run, Yen, max_yen }
import ../src/calendar { Period }
import ./clock { later }
import ./sample { april_bill, bill, charges, daily, date, times, two_shops }

test "a charge or a credit that spans the year's end is divided by its days" {
  sign = each(1, -1)
  var books = two_shops([bill(sign * 100_000, "2027-03-16", "2027-04-15")])
  first = settle(books)
  expect charges(first) == [sign * 25_806, sign * 25_806] and first.landlord.total == 0
  expect first.other_years.total == sign * 48_388

  books.first_month.year = 2027
  second = settle(books)
  expect charges(second) == [sign * 24_194, sign * 24_194] and second.landlord.total == 0
  expect second.other_years.total == sign * 51_612
}

test "each expense has a line for what's left to other years" {
  settlement = settle(two_shops([
    Expense { ..bill(3100, "2026-03-31", "2026-04-30"), id: 9 },
    april_bill(500),
    Expense { ..bill(3670, "2026-03-31", "2027-04-01"), id: 5 },
  ]))

  expect charges(settlement) == [1500 + 250 + 1825, 1500 + 250 + 1825]
  expect settlement.other_years == OtherYears {
    total: 120,
    lines: [
      OtherYearsLine { expense: 9, yen: 100 },
      OtherYearsLine { expense: 1, yen: 0 },
      OtherYearsLine { expense: 5, yen: 20 },
    ],
  }
}

test "this year's part is shared by this year's days alone" {
  (basis, expected) =
    each((Basis.area(:everywhere), [8000, 8000]), (Basis.hours(:everywhere), [12_800, 3200]))
  var books = two_shops([bill(31_000, "2027-03-16", "2027-04-15", basis)])
  books.concourse.shops[0].hours = daily(10, 18)
  books.concourse.shops[1].hours = daily(10, 12)
  books.concourse.shops[1].occupancy.last = date("2027-03-31")
  expect charges(settle(books)) == expected
}

test "after-hours running can't reach outside the year" {
  (first, last, night) =
    each(("2027-03-16", "2027-04-15", "2027-03-20"), ("2026-03-31", "2026-04-15", "2026-04-02"))
  log = AfterHours { scope: :everywhere, runs: [Run { date: date(night), times: times(21, 22) }] }
  expect settle(two_shops([bill(1000, first, last, :after_hours(log))])) fails :outside_year(1)
}

test "the largest bill may span the whole calendar" {
  settlement = settle(two_shops([bill(max_yen, "0000-01-01", "9999-12-31")]))
  expect charges(settlement) == [49_966_803, 49_966_803]
}

test "a bill that's given to each year that it touches is shared exactly once" (
  yen: Yen,
  start: u16,
  length: u16,
) {
  first = later(date("2022-01-01"), start % 1000)
  period = Period { first, last: later(first, length % 1200) }
  var books = two_shops([Expense { ..april_bill(yen), period }]), shared = 0
  for year in 2021..2029 {
    books.first_month = YearMonth { year, month: 4 }
    settlement = settle(books) catch :outside_year(_) { continue }
    this_year = charges(settlement).sum() + settlement.landlord.total
    expect this_year + settlement.other_years.total == yen
    shared += this_year
  }

  expect shared == yen
}
