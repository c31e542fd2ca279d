// Divides an expense between the years that it touches.

import ./books { Expense, Problem }
import ./calendar { Span }
import ./fair
import ./key { pro_rata }
import ./meters { Meters }

// Returns an expense's days in the year, and refuses one that the year can't take a part of.
pub fn days_in(expense: Expense, year: Span) -> Span fails Problem {
  claim if succeeds {
    result == fair.days_in(expense, year) and result.from < result.to
  }

  claim if succeeds and expense.basis is :after_hours(_) { result == expense.period.days() }

  days = expense.period.days()

  // After-hours running costs by the minute, so its days don't say how much is in each year.
  if expense.basis is :after_hours(_) and not year.covers(days) { fail :outside_year(expense.id) }
  days.overlap(year) else fail :outside_year(expense.id)
}

// Returns this year's part of an expense. Two years round alike at the date between them, so no yen
// is lost there or shared twice.
pub fn yen_in(meters: Meters, expense: Expense, year: Span) -> Int fails Problem {
  spec concourse = meters.site.concourse
  claim if succeeds {
    result == fair.yen_in(concourse.meters, expense, year)
      and fair.has_end_counts(concourse, expense)
  }

  claim if succeeds and year.overlap(expense.period.days()) is not none {
    fair.is_at_one_price(result, concourse.meters, expense, year)
  }

  yen_before(meters, expense, year.to) - yen_before(meters, expense, year.from)
}

// A metered bill is divided by its meter's use, so that a unit of use has one price in every year.
fn yen_before(meters: Meters, expense: Expense, day: Int) -> Int fails Problem {
  spec concourse = meters.site.concourse
  claim if succeeds {
    result == fair.yen_before(concourse.meters, expense, day)
      and fair.has_end_counts(concourse, expense)
  }

  // What's dropped is less than a yen.
  claim if succeeds and expense.basis is :meter(id) {
    all = expense.period.days()
    whole = fair.gross_use(concourse.meters, id, all.from, all.to)
    used = fair.gross_use(concourse.meters, id, all.from, min(max(day, all.from), all.to))
    dropped = expense.yen * used - result * whole
    whole == 0 or if expense.yen >= 0 { 0 <= dropped < whole } else { -whole < dropped <= 0 }
  }

  days = expense.period.days()
  before = Span { from: days.from, to: day.clamp(days.from, days.to) }
  if expense.basis is :meter(id) {
    used = meters.gross_use(id, days)
    if used > 0 {
      return pro_rata(expense.yen, meters.gross_use(id, before), used)
    }
  }

  pro_rata(expense.yen, before.size(), days.size())
}
