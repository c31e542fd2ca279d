// One meter's readings, as a running total that carries on across replacements and rollovers.

import ./books { Count, Meter, MeterDate, Problem, Reading, Replacement, Rollover }
import ./calendar { Span }
import ./fair
import ./key { fraction, pro_rata }

part proofs/dial

// There's a mark for each day with a real reading, in order.
pub type Dial { marks: List<Mark> }
  claim are_in_order(@marks)

// All that the meter had measured as this day began, since its first reading.
data Mark { day: Int, total: Int }

// The days from one real reading to the next, with the running total as they began and the use in
// them.
pub data Gap { days: Span, total: Int, used: Int }

spec fn are_in_order(marks: [Mark]) -> Bool {
  every later, mark in marks {
    every earlier in 0..later { marks[earlier].day < mark.day }
  }
}

pub spec fn Dial.is_for(self, meter: Meter) -> Bool {
  every mark in @marks {
    fair.is_read(meter, mark.day) and mark.total == fair.measured_by(meter, mark.day)
  }
    and every day: Int {
      if fair.is_read(meter, day) {
        any mark in @marks { mark.day == day }
      }
    }
}

pub spec fn Gap.is_around(self, day: Int, meter: Meter) -> Bool {
  fair.read_before(meter, day) == @days.from
    and fair.read_after(meter, day) == @days.to
    and @total == fair.measured_by(meter, @days.from)
    and @used == fair.measured(meter, @days.from, @days.to)
}

pub fn Dial.new(meter: Meter) -> Dial fails Problem {
  claim if succeeds { result.is_for(meter) }

  old_counts = old_counts_of(meter)
  readings = readings_of(meter)
  var marks = List<Mark>()
  for at, reading in readings {
    invariant are_in_order(marks) and agree(readings[..at])
    invariant marks.is_empty() == (at == 0)
    invariant if at > 0 {
      marks[marks.size - 1].day == readings[at - 1].date.day_number()
    }

    invariant every mark in marks { fair.is_read(meter, mark.day) }
    invariant every each in readings[..at] {
      any mark in marks { mark.day == each.date.day_number() }
    }

    // A day's count is only known once all of its readings have been seen to agree.
    invariant if agree(readings) {
      every mark in marks { mark.total == fair.measured_by(meter, mark.day) }
    }

    proof follows_on(readings, meter, at)
    day = reading.date.day_number()
    culprit = MeterDate { meter: meter.id, date: reading.date }
    closing = old_counts.get(day) else reading.count
    if meter.rollover is some(limit) and max(reading.count, closing) >= limit {
      fail :beyond_rollover(culprit)
    }

    last = marks.last() else {
      marks.push(Mark { day, total: 0 })
      continue
    }

    opening = readings[at - 1].count
    if day == last.day {
      if reading.count != opening { fail :bad_reading(culprit) }
    } else {
      used = use_between(opening, closing, meter.rollover) else fail :bad_reading(culprit)
      total = last.total.checked_add(used) else fail :use_too_large(culprit)
      marks.push(Mark { day, total })
    }
  }

  Dial { marks }
}

// Returns the last count of each meter that was replaced, by day number.
fn old_counts_of(meter: Meter) -> Map<Int, Count> fails Problem {
  claim if succeeds { are_old_counts(result, meter.replacements) }

  var counts = Map<Int, Count>()
  for replacement in meter.replacements {
    day = replacement.date.day_number()
    if counts.has(day) {
      fail :replaced_twice(MeterDate { meter: meter.id, date: replacement.date })
    }

    counts[day] = replacement.old_count
  }

  counts
}

// Returns the real readings by date. A replacement is a reading of the new meter.
fn readings_of(meter: Meter) -> List<Reading> {
  claim are_readings_of(result, meter)

  fitted = meter.replacements.map(each => Reading { date: each.date, count: each.new_count })
  (fitted + meter.readings).sorted_by(reading => reading.date.day_number())
}

// Returns none if the count fell on a dial that doesn't roll over.
fn use_between(opening: Count, closing: Count, rollover: Rollover?) -> Int? {
  if closing >= opening { closing - opening } else { (try rollover) - opening + closing }
}

// Returns the running total, if there's a real reading for this day.
pub fn Dial.total_on(self, day: Int) -> Int? {
  claim every meter: Meter {
    if @is_for(meter) {
      if result is some(total) {
        fair.is_read(meter, day) and total == fair.measured_by(meter, day)
      } else {
        not fair.is_read(meter, day)
      }
    }
  }

  mark = try @marks.get(@marks.partition_point(mark => mark.day < day))
  if mark.day == day { mark.total } else { none }
}

// Returns none unless there's a real reading both before and after this day, which has none.
pub fn Dial.gap_around(self, day: Int) -> Gap? {
  claim every meter: Meter {
    if result is some(gap) and @is_for(meter) and not fair.is_read(meter, day) {
      gap.is_around(day, meter)
    }
  }

  at = @marks.partition_point(mark => mark.day < day)
  (earlier, later) = (try @marks.get(at - 1), try @marks.get(at))
  Gap {
    days: Span { from: earlier.day, to: later.day },
    total: earlier.total,
    used: later.total - earlier.total,
  }
}

// Estimates the use from the earlier reading until this day began, as if every day's was the same.
pub fn Gap.used_by(self, day: Int) -> Int { pro_rata(@used, day - @days.from, @days.size()) }
