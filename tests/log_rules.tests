// The rules for a plant's log, tried on generated books whose runs ignore the standard hours.

import random
import ../concourse { settle }
import ../src/books { AfterHours, Books, Lease, Run, Shop }
import ../src/calendar { Period }
import ../src/hours { Times }
import ./clock { is_open, later, trading_date }
import ./worlds { logged_world, steps }

fn log_of(books: Books) -> AfterHours {
  :after_hours(log) = books.expenses[0].basis else panic("a logged world's expense has a log")
  log
}

fn with_runs(books: Books, runs: [Run]) -> Books {
  var changed = books
  changed.expenses[0].basis = :after_hours(AfterHours { ..log_of(books), runs })
  changed
}

// Returns the log as many short runs, in each of which nothing opens or closes.
fn short_runs(books: Books) -> List<Run> {
  log_of(books).runs.flat_map(run => steps(run.times)
    .map(((from, length)) => Run { date: run.date, times: Times { from, to: from + length } }))
}

fn is_standard(books: Books, run: Run) -> Bool {
  trading_date(books.concourse, run.date, run.times.from) is not none
}

test "cutting runs, or dating their nights by the next day, changes nothing" (seed: u32) {
  var rng = random.new(seed), runs = List<Run>()
  books = logged_world(seed)
  for run in log_of(books).runs {
    var from = Int(run.times.from)
    while from < run.times.to {
      to = min(from + 1 + rng.below(600), run.times.to)
      if from >= 1440 and run.date < books.expenses[0].period.last and rng.below(2) == 0 {
        runs.push(Run {
          date: later(run.date, 1),
          times: Times { from: from - 1440, to: to - 1440 },
        })
      } else {
        runs.push(Run { date: run.date, times: Times { from, to } })
      }

      from = to
    }
  }

  rng.shuffle(edit runs)
  expect settle(with_runs(books, runs)) == settle(books)
}

test "a run of any length is shared as its days are, or refused if it ends too late" (seed: u32) {
  var rng = random.new(seed)
  books = logged_world(seed)
  period = books.expenses[0].period
  dates = period.first.through(period.last)
  at = rng.below(dates.size)
  (from, latest) = (rng.below(48 * 60), (dates.size - at + 1) * 1440)
  to = [latest, from + 1 + rng.below(latest - from)][rng.below(2)]

  // The last day's piece has the night after it too.
  var days = List<Run>()
  for day, date in dates[at..] {
    start = max(from - day * 1440, 0)
    end = min(to - day * 1440, if date == period.last { 2880 } else { 1440 })
    if start < end {
      days.push(Run { date, times: Times { from: start, to: end } })
    }
  }

  others = log_of(books).runs
  whole = Run { date: dates[at], times: Times { from, to } }
  expect settle(with_runs(books, others + [whole])) == settle(with_runs(books, others + days))

  late = Run { ..whole, times: Times { from, to: latest + 1 + rng.below(2) * rng.below(100_000) } }
  expect settle(with_runs(books, others + [late])) fails :run_outside_period(_)
}

test "a tenant pays nothing for the minutes in which its shops were closed" (seed: u32) {
  books = logged_world(seed)
  own = books.concourse.shops.filter(shop => shop.tenant == books.leases[0].tenant)
  runs =
    short_runs(books).filter(run => not own.any(shop => is_open(shop, run.date, run.times.from)))
  if runs.is_empty() { return }
  expect settle(with_runs(books, runs)).statements[0].share == 0
}

test "a vacant unit costs the others no more than a shop that keeps the standard hours" (
  seed: u32,
) {
  var books = logged_world(seed)
  unit = books.concourse.units[0].id
  books.concourse.shops.retain(shop => shop.unit != unit)
  vacant = settle(books)

  period = books.expenses[0].period
  books.leases.push(Lease { tenant: 999 })
  books.concourse.shops.push(Shop {
    tenant: 999,
    unit,
    occupancy: Period { first: later(period.first, -1), last: later(period.last, 1) },
    hours: books.concourse.standard_hours,
  })

  expect settle(books).statements[..vacant.statements.size] == vacant.statements
}

test "leaving a unit vacant raises nobody else's share of the standard hours" (seed: u32) {
  whole = logged_world(seed)
  runs = short_runs(whole).filter(run => is_standard(whole, run))
  gone = whole.concourse.shops.first() else return
  if runs.is_empty() { return }

  // A next tenant would keep the unit from being vacant in this one's last night.
  var books = with_runs(whole, runs)
  books.concourse.shops.retain(shop => shop.unit != gone.unit or shop == gone)
  before = settle(books)
  books.concourse.shops.retain(shop => shop != gone)
  for position, statement in settle(books).statements {
    expect statement.share.abs() <= before.statements[position].share.abs()
  }
}

test "runs outside the standard hours are shared as if there were none" (seed: u32) {
  whole = logged_world(seed)
  runs = short_runs(whole).filter(run => not is_standard(whole, run))
  if runs.is_empty() { return }

  var books = with_runs(whole, runs)
  before = settle(books)
  books.concourse.standard_hours.weekly = []
  books.concourse.standard_hours.special_days = []
  expect settle(books) == before and before.landlord.vacant == 0
}
