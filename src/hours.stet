// Opening hours, in the concourse's local time. Every day has 24 hours, as it does in Japan.

import time { Date }
import ./calendar { Span, is_within }

pub const minutes_per_day = 1440

// Minutes after midnight. As on a Japanese shop's sign, 26:00 (1560) is 2 a.m. on the next day.
pub type Minute = Int where it >= 0

// From one time, which is before 48:00, until just before another.
pub data Times { from: Minute, to: Minute }
  where from < to, "times have to end after they begin",
    from < 2 * minutes_per_day, "times have to begin before 48:00"

// A shop's hours and the standard hours also end by 48:00. A plant's run may go on for longer.
pub type OpeningTimes = Times where it.to <= 2 * minutes_per_day

// Monday is 1 and Sunday is 7.
pub type Weekday = Int where 1 <= it <= 7

// A weekday may have several of these, and if they overlap, the time counts once.
pub data Opening { weekday: Weekday, times: OpeningTimes }

// This replaces the weekly openings that would begin on its date. With no times, it's a day off.
pub data SpecialDay { date: Date, times: List<OpeningTimes> }

pub data Hours { weekly: List<Opening> = [], special_days: List<SpecialDay> = [] }

// Whether an opening that begins on this day includes this minute since 1970.
pub spec fn Hours.includes(self, day: Int, minute: Int) -> Bool {
  claim if result { 0 <= minute - day * 1440 < 2 * 1440 }

  clock = minute - day * 1440
  if @special_days.first_where(special => special.date.day_number() == day) is some(special) {
    any times in special.times { times.from <= clock < times.to }
  } else {
    any opening in @weekly {
      (opening.weekday - day - 4) % 7 == 0 and opening.times.from <= clock < opening.times.to
    }
  }
}

// Returns these times on a given day, in minutes since 1970.
pub fn Times.on(self, day: Int) -> Span {
  Span { from: day * minutes_per_day + @from, to: day * minutes_per_day + @to }
}

pub fn minutes_in(day: Int) -> Span { Times { from: 0, to: minutes_per_day }.on(day) }

// Returns the openings that begin on any of these days, in minutes since 1970.
pub fn Hours.openings(self, days: Span) -> List<Span> {
  claim every minute: Int {
    is_within(minute, result) == any day in days.from..days.to { @includes(day, minute) }
  }

  var spans = List<Span>()
  for day in days.from..days.to {
    spec before = spans
    all = @times_on(day)
    for at, times in all {
      invariant every minute: Int {
        is_within(minute, spans)
          == (is_within(minute, before)
            or any each in all[..at] { each.from <= minute - day * 1440 < each.to })
      }

      spans.push(times.on(day))
    }
  }

  spans
}

fn Hours.times_on(self, day: Int) -> List<OpeningTimes> {
  claim every minute: Int {
    @includes(day, minute) == any times in result { times.from <= minute - day * 1440 < times.to }
  }

  // Comparing dates is much quicker than working out each one's number.
  date = Date { year: 1970, month: 1, day: 1 }.plus_days(day)
  if @special_days.first_where(special => special.date == date) is some(special) {
    return special.times
  }

  weekday = (day + 3).floor_mod(7) + 1  // Day 0 was a Thursday.
  @weekly.filter(opening => opening.weekday == weekday).map(opening => opening.times)
}

// Returns the days on which an opening may begin, if it's to reach into these minutes.
pub fn days_reaching(minutes: Span) -> Span {
  Span {
    from: minutes.from.floor_div(minutes_per_day) - 1,
    to: minutes.to.ceil_div(minutes_per_day),
  }
}
