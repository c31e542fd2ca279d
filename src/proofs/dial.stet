// Lemmas that tie a meter's sorted readings to its records.

part of dial

spec fn are_old_counts(counts: Map<Int, Count>, replacements: [Replacement]) -> Bool {
  every day: Int {
    counts.get(day) == replacements.first_where(each => each.date.day_number() == day)?.old_count
  }
}

spec fn are_readings_of(readings: [Reading], meter: Meter) -> Bool {
  every later, reading in readings {
    fair.is_read(meter, reading.date.day_number()) and every earlier in 0..later {
      readings[earlier].date.day_number() <= reading.date.day_number()
    }
  }
    and every day: Int {
      if fair.is_read(meter, day) {
        any reading in readings {
          reading.date.day_number() == day and reading.count == fair.opening_count(meter, day)
        }
      }
    }
}

// No two readings for one date differ.
spec fn agree(readings: [Reading]) -> Bool {
  every a in readings {
    every b in readings {
      a.date.day_number() != b.date.day_number() or a.count == b.count
    }
  }
}

// A day's first reading comes just after the last one of the nearest day before.
proof fn follows_on(readings: [Reading], meter: Meter, at: Int) {
  require are_readings_of(readings, meter) and 0 <= at < readings.size

  spec day = readings[at].date.day_number()
  claim if at == 0 { fair.read_before(meter, day) is none }
  claim if at > 0 and readings[at - 1].date.day_number() != day {
    fair.read_before(meter, day) == readings[at - 1].date.day_number()
  }

  claim if agree(readings) { readings[at].count == fair.opening_count(meter, day) }
  claim if agree(readings) and at > 0 {
    readings[at - 1].count == fair.opening_count(meter, readings[at - 1].date.day_number())
  }
}
