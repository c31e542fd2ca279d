// Settles generated books twice, with one thing changed, to see who is affected.

import ../concourse { settle }
import ../src/books { Concourse, Expense, ExpenseId, Lease, Run, Shop }
import ../src/calendar { Period }
import ../src/hours { SpecialDay }
import ./clock { trading_date }
import ./worlds { steps, world }

fn stays_on(shop: Shop, shops: [Shop]) -> Bool {
  shops.any(
    next => next.unit == shop.unit
      and next.tenant == shop.tenant
      and shop.occupancy.last.plus_days(1) == next.occupancy.first
  )
}

fn is_after_hours(site: Concourse, run: Run) -> Bool {
  steps(run.times).all(((minute, _)) => trading_date(site, run.date, minute) is none)
}

test "a shop's leaving never raises another tenant's share" (seed: u32, pick: u8) {
  var books = world(seed)
  if books.concourse.shops.is_empty() { return }
  picked = pick % books.concourse.shops.size

  // If the tenant stays on under its next record, losing this one's last night would also close its
  // shop on a day that it still holds. That isn't a vacancy, so it has that night off beforehand.
  if stays_on(books.concourse.shops[picked], books.concourse.shops) {
    edit shop = books.concourse.shops[picked]
    date = shop.occupancy.last
    shop.hours.special_days.retain(special => special.date != date)
    shop.hours.special_days.push(SpecialDay { date, times: [] })
  }

  before = settle(books)
  gone = books.concourse.shops.remove(picked)

  for position, statement in settle(books).statements {
    if statement.tenant == gone.tenant { continue }
    for at, expense in books.expenses {
      (was, now) = (before.statements[position].lines[at].share, statement.lines[at].share)
      match expense.basis {
        :area(_) | :meter(_) => expect now == was
        :hours(_) => expect now.abs() <= was.abs()
        // Outside the standard hours, no part is for a vacant unit. The shops that are still open
        // share all of it. log_rules.tests has the runs within them.
        :after_hours(log) => if log.runs.all(run => is_after_hours(books.concourse, run)) {
          expect before.landlord.lines[at].vacant == 0
        }
      }
    }
  }
}

test "giving each stay as a record for each day changes nothing" (seed: u32) {
  var books = world(seed)
  before = settle(books)
  books.concourse.shops = books.concourse.shops.flat_map(
    shop => shop.occupancy.first.through(shop.occupancy.last)
      .map(date => Shop { ..shop, occupancy: Period { first: date, last: date } })
  )

  expect settle(books) == before
}

test "a tenant's cap and exclusions don't affect the other statements" (seed: u32) {
  var books = world(seed)
  before = settle(books)
  books.leases[0] = Lease { tenant: books.leases[0].tenant }
  expect settle(books).statements[1..] == before.statements[1..]
}

test "each expense's lines add up to it" (seed: u32) {
  books = world(seed)
  settlement = settle(books)
  for at, line in settlement.landlord.lines {
    shares = settlement.statements.sum(statement => statement.lines[at].share)
    expect shares + line.vacant + line.unused + line.rounding == books.expenses[at].yen
  }
}

test "the order of the concourse's records doesn't matter" (seed: u32) {
  var books = world(seed)
  before = settle(books)
  books.concourse.units.reverse()
  books.concourse.shops.reverse()
  books.concourse.meters.reverse()
  books.concourse.plants.reverse()
  for edit plant in books.concourse.plants { plant.zones.reverse() }
  for edit meter in books.concourse.meters { meter.readings.reverse() }
  expect settle(books) == before
}

test "crediting every expense leaves nothing to pay" (seed: u32) {
  var books = world(seed)
  books.expenses += books.expenses.map(each => Expense {
    ..each,
    id: ExpenseId(Int(each.id) + 1000),
    yen: -each.yen,
  })

  settlement = settle(books)
  expect settlement.statements.all(statement => statement.charge == 0)
  expect settlement.landlord.total == 0
}
