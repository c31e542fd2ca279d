import ../concourse { settle }
import ../src/books { Books, Count, Expense, Meter, MeterId, Shop, Supply }
import ./sample {
  april_bill, charges, date, period, reading, refusal, staggered_shops, three_shops,
}

fn meter(id: MeterId, parent: MeterId?, supplies: Supply, used_in_april: Count) -> Meter {
  readings = [reading("2026-05-01", 500 + used_in_april), reading("2026-04-01", 500)]
  Meter { id, parent, supplies, readings }
}

// The main meter's net use is 100, and zone 10's is 40. The bill is 10 yen for each unit of use.
fn metered() -> Books {
  var books = three_shops([april_bill(10_000, :meter(1))])
  books.concourse.meters = [
    meter(3, 2, :unit(101), 360),
    meter(4, 1, :unit(103), 500),
    meter(2, 1, :common(:zone(10)), 400),
    meter(1, none, :common(:everywhere), 1000),
  ]

  books
}

test "a shop pays for its own meter, and shares what's left at each level by area" {
  expect charges(settle(metered())) == [3600 + 100 + 100, 300 + 300, 5000 + 600]
}

test "a plant's common use goes to its zones, where a vacant unit keeps its part" {
  var books = staggered_shops([april_bill(100_000, :meter(1))])
  books.concourse.meters = [meter(1, none, :common(:plant(5)), 500)]
  _ = books.concourse.shops.remove(1)
  settlement = settle(books)
  expect charges(settlement) == [30_000, 0, 25_000] and settlement.landlord.vacant == 45_000
}

test "a bill for a submeter stays below that meter" {
  var books = metered()
  books.expenses[0].basis = :meter(2)
  expect charges(settle(books)) == [9000 + 250, 750, 0]
}

// Each bill is shared in full, as those for water and for drainage should be.
test "a submeter with a bill of its own still shares its parent's bill" {
  var books = metered()
  books.expenses.push(Expense { ..april_bill(5000, :meter(4)), id: 2 })
  expect charges(settle(books)) == [3800, 600, 5600 + 5000]
}

test "a shop doesn't pay for what its meter passes on to a neighbor" {
  var books = metered()
  books.concourse.meters.push(meter(5, 4, :unit(102), 200))
  expect charges(settle(books)) == [3800, 2600, 3600]
}

test "a meter has to be read when a shop leaves, and later use is the landlord's" {
  var books = metered()
  books.concourse.shops[2].occupancy.last = date("2026-04-15")
  expect refusal(books) == "meter 4 needs a reading for 2026-04-16"

  books.concourse.meters[1].readings.push(reading("2026-04-16", 600))
  settlement = settle(books)
  expect charges(settlement) == [3800, 600, 1000 + 300] and settlement.landlord.vacant == 4000 + 300
}

test "a tenant that stays on needs no extra reading" {
  var books = metered()
  books.concourse.shops[2].occupancy.last = date("2026-04-15")
  books.concourse.shops.push(Shop {
    tenant: 3,
    unit: 103,
    occupancy: period("2026-04-16", "2027-03-31"),
  })

  expect charges(settle(books)) == [3800, 600, 5600]
}

test "the landlord pays a bill for a meter that didn't move" {
  var books = metered()
  books.concourse.meters = [meter(1, none, :unit(101), 0)]
  expect settle(books).landlord.unused == 10_000
}

test "readings that are missing or can't be right are refused" {
  var books = metered()
  books.concourse.meters[0].readings.truncate(1)
  expect refusal(books) == "meter 3 needs a reading for 2026-04-01"

  books = metered()
  books.concourse.meters[0].readings.push(reading("2026-05-01", each(859, 861)))
  expect refusal(books) == "meter 3's reading for 2026-05-01 conflicts with an earlier one"

  books.concourse.meters[0].readings[2] = reading("2026-06-01", 0)
  expect refusal(books) == "meter 3's reading for 2026-06-01 conflicts with an earlier one"

  books.concourse.meters[0] = meter(3, 2, :unit(101), 401)
  expect refusal(books) == "meter 2 measured less than its submeters, up to 2026-05-01"

  books.concourse.meters[0] = meter(3, 2, :unit(101), 400)
  books.concourse.meters[0].readings.push(reading("2026-05-01", 900))
  expect refusal(books) == "none"
}

test "a count can't fall, even by one" {
  var books = metered()
  books.concourse.meters[0].readings.push(reading("2026-04-15", each(500, 860)))
  expect refusal(books) == "none"

  books.concourse.meters[0].readings[2].count = 499
  expect refusal(books) == "meter 3's reading for 2026-04-15 conflicts with an earlier one"
}

test "meters have to form trees, and supply places that exist" {
  (extra, expected) = each(
    (meter(1, none, :unit(101), 0), "meter 1 is listed twice"),
    (meter(5, 6, :unit(101), 0), "there's no meter 6"),
    (meter(5, 5, :unit(101), 0), "the meters that feed meter 5 form a loop"),
    (meter(5, none, :unit(999), 0), "there's no unit 999"),
    (meter(5, none, :common(:zone(30)), 0), "no unit is in zone 30"),
  )

  var books = metered()
  books.concourse.meters.push(extra)
  expect refusal(books) == expected
}

test "a longer loop is refused, and so is a bill for no meter" {
  var books = metered()
  books.concourse.meters[3].parent = 3
  expect settle(books) fails :meter_loop(3)
  expect settle(three_shops([april_bill(1, :meter(9))])) fails :unknown_meter(9)
}

test "meters can be nested to any depth, and count as high as they like" {
  var books = metered()
  most = Int.max_value() - 500
  books.concourse.meters = List.filled_by(
    20_000,
    i => meter(
      MeterId(i + 1),
      if i == 0 { none } else { MeterId(i) },
      :unit(if i < 19_999 { 101 } else { 102 }),
      most,
    ),
  )
  expect charges(settle(books)) == [0, 10_000, 0]
}
