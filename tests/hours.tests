import time { YearMonth }
import ../concourse { settle }
import ../src/books { Books, Expense, Lease, Shop, max_yen }
import ../src/hours { Hours, Opening, SpecialDay }
import ./sample { april_bill, bill, charges, daily, date, period, three_shops, times, two_shops }

fn by_hours(yen: u32) -> Books { three_shops([april_bill(yen, :hours(:everywhere))]) }

test "a shop that's open for half of the time has half of the weight" {
  var books = by_hours(7000)
  books.concourse.shops[2].hours = daily(15, 20)
  expect charges(settle(books)) == [1000, 3000, 3000]
}

test "time outside the standard hours doesn't count, and no time counts twice" {
  var books = by_hours(1000)
  books.concourse.shops[0].hours = daily(6, 23)
  books.concourse.shops[1].hours.weekly += daily(12, 14).weekly
  expect charges(settle(books)) == [100, 300, 600]
}

test "a vacant unit counts for all of the standard hours" {
  var books = by_hours(7000)
  books.concourse.shops[2].hours = daily(15, 20)
  _ = books.concourse.shops.remove(1)

  settlement = settle(books)
  expect charges(settlement) == [1000, 0, 3000] and settlement.landlord.vacant == 3000
}

test "weekdays and special days decide when a shop is open" {
  // April 2026 has five Wednesdays. One is a day off, and a Saturday makes up half of it.
  var books = by_hours(1470)
  books.concourse.shops[2].hours = Hours {
    weekly: [Opening { weekday: 3, times: times(10, 20) }],
    special_days: [
      SpecialDay { date: date("2026-04-29"), times: [] },
      SpecialDay { date: date("2026-04-04"), times: [times(10, 12), times(17, 20)] },
    ],
  }

  expect charges(settle(books)) == [300, 900, 270]
}

test "an opening that runs past midnight counts on the next day" {
  var books = by_hours(1080)
  books.expenses[0].period = period("2026-04-02", "2026-04-02")
  books.concourse.standard_hours = daily(0, 24)
  books.concourse.shops[0].hours = daily(0, 24)
  books.concourse.shops[1].hours = daily(0, 24)
  books.concourse.shops[2].hours = Hours { weekly: [Opening { weekday: 3, times: times(18, 26) }] }
  expect charges(settle(books)) == [240, 720, 120]
}

// Two equal units share 180,000 yen for April 1 and 2. The concourse and both shops open from 17:00
// to 26:00. Tenant 3 has a lease, so that it can take a unit over.
fn two_nights() -> Books {
  var books = two_shops([bill(180_000, "2026-04-01", "2026-04-02", :hours(:everywhere))])
  books.leases.push(Lease { tenant: 3 })
  books.concourse.standard_hours = daily(17, 26)
  for edit shop in books.concourse.shops { shop.hours = daily(17, 26) }
  books
}

// Ends the second shop's record on April 1, and returns one for the rest of its stay.
fn cut_second_stay(edit books: Books) -> Shop {
  books.concourse.shops[1].occupancy.last = date("2026-04-01")
  Shop { ..books.concourse.shops[1], occupancy: period("2026-04-02", "2030-12-31") }
}

test "a stay that's given as two records loses none of the night between them" {
  var books = two_nights()
  books.concourse.standard_hours = each(daily(17, 26), daily(0, 24), daily(0, 48))
  expect charges(settle(books)) == [90_000, 90_000, 0]

  rest = cut_second_stay(edit books)
  books.concourse.shops.push(rest)
  expect charges(settle(books)) == [90_000, 90_000, 0]
}

test "standard hours after midnight go with the day on which they began" {
  var books = two_nights()
  rest = cut_second_stay(edit books)
  expect charges(settle(books)) == [90_000, 55_000, 0] and settle(books).landlord.vacant == 35_000

  books.concourse.shops.push(Shop { ..rest, tenant: 3 })
  expect charges(settle(books)) == [90_000, 55_000, 35_000]
}

test "the vacant night before a shop moves in doesn't fall on its neighbor" {
  var books = two_nights()
  books.concourse.shops[1].occupancy.first = date("2026-04-02")

  settlement = settle(books)
  expect charges(settlement) == [90_000, 35_000, 0] and settlement.landlord.vacant == 55_000
}

test "what's left of a night after a shop has gone is the next holder's" {
  var books = two_nights()
  books.concourse.shops[1].hours = daily(0, 24)
  rest = cut_second_stay(edit books)
  expect charges(settle(books)) == [90_000, 45_000, 0] and settle(books).landlord.vacant == 45_000

  books.concourse.shops.push(Shop { ..rest, tenant: 3 })
  expect charges(settle(books)) == [90_000, 45_000, 45_000]
}

// A day's own standard hours can count only for that day's holder, which here isn't open yet.
test "a last night in the next day's standard hours counts for nobody, if the unit is let again" {
  (standard, expected) =
    each((daily(0, 24), [95_294, 47_647, 37_058]), (daily(5, 29), [90_000, 55_000, 35_000]))
  var books = two_nights()
  books.concourse.standard_hours = standard
  rest = cut_second_stay(edit books)
  books.concourse.shops.push(Shop { ..rest, tenant: 3 })
  expect charges(settle(books)) == expected
}

test "last year's last night is in each bill for the year's first day, whichever comes first" {
  var books = two_nights()
  books.concourse.shops[1].occupancy.last = date("2026-03-31")
  books.expenses = [
    bill(180_000, "2026-04-01", "2026-04-01", :hours(:everywhere)),
    Expense { ..bill(360_000, "2026-04-01", "2026-04-02", :hours(:everywhere)), id: 2 },
  ]

  (short, long) = each((0, 1), (1, 0))
  books.expenses.swap(0, short)
  settlement = settle(books)
  expect settlement.statements.map(each => (each.lines[short].share, each.lines[long].share))
    == [(90_000, 180_000), (20_000, 20_000), (0, 0)]

  landlord = settlement.landlord
  expect (landlord.lines[short].vacant, landlord.lines[long].vacant) == (70_000, 160_000)
}

test "a vacancy lowers a neighbor's credit by hours, just as it does its charge" {
  sign = each(1, -1)
  var books = three_shops([april_bill(sign * 7000, :hours(:everywhere))])
  books.concourse.shops[2].hours = daily(15, 20)
  expect charges(settle(books))[0] == sign * 1000

  _ = books.concourse.shops.remove(2)
  expect charges(settle(books))[0] == sign * 700
}

test "a zone where nothing opened leaves its part of a plant to the landlord" {
  var books = three_shops([april_bill(1000, :hours(:plant(5)))])
  books.concourse.shops[2].hours = Hours {}

  settlement = settle(books)
  expect charges(settlement) == [200, 600, 0] and settlement.landlord.unused == 200
}

test "a date can only be special once" {
  day_off = SpecialDay { date: date("2027-01-01"), times: [] }
  var books = by_hours(1)
  books.concourse.standard_hours.special_days = [day_off, day_off]
  expect settle(books) fails :duplicate_standard_day

  books = by_hours(1)
  books.concourse.shops[1].hours.special_days = [day_off, day_off]
  expect settle(books) fails :duplicate_shop_day(2)
}

test "the largest areas can be open all year, at either end of the calendar" {
  year = each(0, 9998)
  var books = three_shops([april_bill(max_yen, :hours(:everywhere))])
  books.first_month = YearMonth { year, month: 1 }
  books.expenses[0].period = period("{year.zero_pad(4)}-01-01", "{year.zero_pad(4)}-12-31")
  books.concourse.standard_hours = daily(0, 48)
  for edit unit in books.concourse.units { unit.area = u32.max_value() }
  for edit shop in books.concourse.shops {
    shop.occupancy = period("0000-01-01", "9999-12-31")
    shop.hours = daily(0, 48)
  }

  expect charges(settle(books)) == List.filled(3, 333_333_333_333)
}
