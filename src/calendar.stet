// Dates as the caller gives them, and as spans of numbers that are easy to measure.

import time { Date, YearMonth }

// Both dates are included.
pub data Period { first: Date, last: Date }
  where first <= last, "a period can't end before it begins"

// A span of day numbers or of minutes since 1970, from `from` until just before `to`.
pub data Span { from: Int, to: Int }

pub fn Period.days(self) -> Span {
  Span { from: @first.day_number(), to: @last.day_number() + 1 }
}

// Returns the days of the twelve months that begin with this one.
pub fn year_from(month: YearMonth) -> Span? {
  claim if result is some(year) {
    year.from == Date { year: month.year, month: month.month, day: 1 }.day_number()
      and year.to == Date { year: month.year + 1, month: month.month, day: 1 }.day_number()
  }

  next_year = try month.plus_months(12)
  Span { from: month.first_day().day_number(), to: next_year.first_day().day_number() }
}

pub fn Span.size(self) -> Int { @to - @from }

pub fn Span.has(self, point: Int) -> Bool { @from <= point < @to }

pub fn Span.covers(self, other: Span) -> Bool { @from <= other.from and other.to <= @to }

pub fn Span.overlap(self, other: Span) -> Span? {
  shared = Span { from: max(@from, other.from), to: min(@to, other.to) }
  if shared.from < shared.to { shared } else { none }
}

// Cuts this span wherever one of the others begins or ends. So each piece is either wholly inside
// or wholly outside each of them.
pub fn Span.cut_by(self, others: [Span]) -> List<Span> {
  claim every piece in result { @from <= piece.from < piece.to <= @to }

  var cuts: List<Int> = [@to]
  for other in others {
    invariant every cut in cuts { cut <= @to }

    if @has(other.from) { cuts.push(other.from) }
    if @has(other.to) { cuts.push(other.to) }
  }

  cuts.sort()
  var pieces = List<Span>(), from = @from
  for cut in cuts {
    invariant @from <= from and every piece in pieces { @from <= piece.from < piece.to <= @to }

    if cut > from {
      pieces.push(Span { from, to: cut })
      from = cut
    }
  }

  pieces
}

pub fn any_has(spans: [Span], point: Int) -> Bool { spans.any(span => span.has(point)) }
