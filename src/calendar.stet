// Dates as the caller gives them, and as spans of numbers that are easy to measure.

import time { Date, YearMonth }

// Both dates are included.
pub data Period { first: Date, last: Date }
  where first <= last, "a period can't end before it begins"

// A span of day numbers or of minutes since 1970, from `from` until just before `to`.
pub data Span { from: Int, to: Int }

pub fn Period.days(self) -> Span {
  Span { from: @first.day_number(), to: @last.day_number() + 1 }
}

// Returns the days of the twelve months that begin with this one.
pub fn year_from(month: YearMonth) -> Span? {
  claim if result is some(year) {
    year.from == Date { year: month.year, month: month.month, day: 1 }.day_number()
      and year.to == Date { year: month.year + 1, month: month.month, day: 1 }.day_number()
  }

  next_year = try month.plus_months(12)
  Span { from: month.first_day().day_number(), to: next_year.first_day().day_number() }
}

pub fn Span.size(self) -> Int { @to - @from }

pub fn Span.has(self, point: Int) -> Bool { @from <= point < @to }

pub fn Span.covers(self, other: Span) -> Bool { @from <= other.from and other.to <= @to }

pub fn Span.overlap(self, other: Span) -> Span? {
  shared = Span { from: max(@from, other.from), to: min(@to, other.to) }
  if shared.from < shared.to { shared } else { none }
}

// Where the first `count` pieces end, if they follow on from the start of this span.
pub spec fn Span.reached(self, pieces: [Span], count: Int) -> Int {
  if 0 < count <= pieces.size { pieces[count - 1].to } else { @from }
}

// The pieces follow one another from the start of this span, with no gaps.
pub spec fn Span.begins_with(self, pieces: [Span]) -> Bool {
  every at, piece in pieces {
    @from <= piece.from == @reached(pieces, at) and piece.from < piece.to <= @to
  }
}

pub spec fn Span.is_made_of(self, pieces: [Span]) -> Bool {
  @begins_with(pieces) and @reached(pieces, pieces.size) == max(@from, @to)
}

// None of the others begins or ends partway through this span.
pub spec fn Span.is_uncut_by(self, others: [Span]) -> Bool {
  every other in others {
    not (@from < other.from < @to) and not (@from < other.to < @to)
  }
}

pub spec fn is_within(point: Int, spans: [Span]) -> Bool {
  any span in spans { span.from <= point < span.to }
}

// Cuts this span wherever one of the others begins or ends. So each piece is either wholly inside
// or wholly outside each of them.
pub fn Span.cut_by(self, others: [Span]) -> List<Span> {
  claim every piece in result { @from <= piece.from < piece.to <= @to }
  claim @is_made_of(result) and every piece in result { piece.is_uncut_by(others) }

  var cuts: List<Int> = [@to]
  for at, other in others {
    invariant every cut in cuts { cut <= @to }
    invariant every each in others[..at] {
      (not @has(each.from) or cuts.has(each.from)) and (not @has(each.to) or cuts.has(each.to))
    }

    if @has(other.from) { cuts.push(other.from) }
    if @has(other.to) { cuts.push(other.to) }
  }

  cuts.sort()
  var pieces = List<Span>(), from = @from
  for at, cut in cuts {
    invariant @begins_with(pieces) and from == @reached(pieces, pieces.size)
    invariant from <= max(@from, @to) and every each in cuts[..at] { each <= from }

    if cut > from {
      pieces.push(Span { from, to: cut })
      from = cut
    }
  }

  pieces
}

// Returns the parts of this span that are in any of `spans`, and in none of the others.
pub fn Span.within(self, spans: [Span], but_not: [Span]) -> List<Span> {
  claim every point in @from..@to {
    is_within(point, result) == (is_within(point, spans) and not is_within(point, but_not))
  }

  pieces = @cut_by(spans + but_not)
  var kept = List<Span>()
  for at, piece in pieces {
    invariant every point in @from..@to {
      is_within(point, kept)
        == (point < @reached(pieces, at)
          and is_within(point, spans)
          and not is_within(point, but_not))
    }

    // No span begins or ends within the piece, so its first point speaks for all of it.
    prove piece.is_uncut_by(spans) and piece.is_uncut_by(but_not)
    if any_has(spans, piece.from) and not any_has(but_not, piece.from) { kept.push(piece) }
  }

  kept
}

pub fn any_has(spans: [Span], point: Int) -> Bool {
  claim result == is_within(point, spans)

  spans.any(span => span.has(point))
}
