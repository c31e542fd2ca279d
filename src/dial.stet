// One meter's readings, as a running total that carries on across replacements and rollovers.

import ./books { Count, Meter, MeterDate, Problem, Reading, Rollover }
import ./calendar { Span }
import ./fair
import ./key { pro_rata }

// There's a mark for each day with a real reading, in order.
pub type Dial { marks: List<Mark> }

// All that the meter had measured as this day began, since its first reading.
data Mark { day: Int, total: Int }

// The days from one real reading to the next, with the running total as they began and the use in
// them.
pub data Gap { days: Span, total: Int, used: Int }

pub spec fn Dial.is_for(self, meter: Meter) -> Bool {
  every mark in @marks {
    fair.is_read(meter, mark.day) and mark.total == fair.measured_by(meter, mark.day)
  }
}

pub fn Dial.new(meter: Meter) -> Dial fails Problem {
  claim if succeeds { result.is_for(meter) }

  old_counts = old_counts_of(meter)
  readings = readings_of(meter)
  var marks = List<Mark>()
  for at, reading in readings {
    day = reading.date.day_number()
    culprit = MeterDate { meter: meter.id, date: reading.date }
    closing = old_counts.get(day) else reading.count
    if meter.rollover is some(limit) and max(reading.count, closing) >= limit {
      fail :beyond_rollover(culprit)
    }

    last = marks.last() else {
      marks.push(Mark { day, total: 0 })
      continue
    }

    opening = readings[at - 1].count
    if day == last.day {
      if reading.count != opening { fail :bad_reading(culprit) }
    } else {
      used = use_between(opening, closing, meter.rollover) else fail :bad_reading(culprit)
      total = last.total.checked_add(used) else fail :use_too_large(culprit)
      marks.push(Mark { day, total })
    }
  }

  Dial { marks }
}

// Returns the last count of each meter that was replaced, by day number.
fn old_counts_of(meter: Meter) -> Map<Int, Count> fails Problem {
  var counts = Map<Int, Count>()
  for replacement in meter.replacements {
    day = replacement.date.day_number()
    if counts.has(day) {
      fail :replaced_twice(MeterDate { meter: meter.id, date: replacement.date })
    }

    counts[day] = replacement.old_count
  }

  counts
}

// Returns the real readings by date. A replacement is a reading of the new meter.
fn readings_of(meter: Meter) -> List<Reading> {
  fitted = meter.replacements.map(each => Reading { date: each.date, count: each.new_count })
  (fitted + meter.readings).sorted_by(reading => reading.date.day_number())
}

// Returns none if the count fell on a dial that doesn't roll over.
fn use_between(opening: Count, closing: Count, rollover: Rollover?) -> Int? {
  if closing >= opening { closing - opening } else { (try rollover) - opening + closing }
}

// Returns the running total, if there's a real reading for this day.
pub fn Dial.total_on(self, day: Int) -> Int? {
  mark = try @marks.get(@marks.partition_point(mark => mark.day < day))
  if mark.day == day { mark.total } else { none }
}

// Returns none unless there's a real reading both before and after this day, which has none.
pub fn Dial.gap_around(self, day: Int) -> Gap? {
  at = @marks.partition_point(mark => mark.day < day)
  (earlier, later) = (try @marks.get(at - 1), try @marks.get(at))
  Gap {
    days: Span { from: earlier.day, to: later.day },
    total: earlier.total,
    used: later.total - earlier.total,
  }
}

// Estimates the use from the earlier reading until this day began, as if every day's was the same.
pub fn Gap.used_by(self, day: Int) -> Int { pro_rata(@used, day - @days.from, @days.size()) }
