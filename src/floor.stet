// Keys that share a cost by floor area. A vacant unit keeps its weight, and the landlord pays its
// part.

import ./calendar { Span, any_has }
import ./hours { Hours, minutes_in }
import ./key { Branch, Key, Payer, Tally, Weight }
import ./site { Pool, Room }

// Weighs each shop by its area times the days that it was there.
pub fn by_area(pools: [Pool], days: Span) -> Key { by_time(pools, room => days_held(room, days)) }

// Weighs each shop by its area times the minutes that it was open within the standard hours. A
// vacant unit counts for all of those, so a shop's leaving can't raise another's share.
pub fn by_hours(pools: [Pool], days: Span, standard_hours: Hours) -> Key {
  by_time(pools, room => minutes_open(room, days, standard_hours))
}

fn days_held(room: Room, days: Span) -> Tally {
  var tally = Tally {}
  for spell in room.spells(days) { tally.add(spell.payer, spell.days.size()) }
  tally
}

// Standard hours that run past midnight go with the day on which they began, so on the day that a
// unit changes hands, its early minutes are still the last holder's.
fn minutes_open(room: Room, days: Span, standard_hours: Hours) -> Tally {
  var tally = Tally {}
  for day in days.from..days.to {
    minutes = minutes_in(day)
    today = standard_hours.openings(Span { from: day, to: day + 1 })
    last_night = standard_hours.openings(Span { from: day - 1, to: day })
    (holder, last_holder) = (room.holder(day), room.holder(day - 1))
    open = counted_times(room, holder, minutes)
    open_late = if last_holder == holder {
      copy open
    } else {
      counted_times(room, last_holder, minutes)
    }

    tally.add(last_holder, minutes_in_both(minutes, last_night, open_late, except: today))
    tally.add(holder, minutes_in_both(minutes, today, open, except: []))
  }

  tally
}

// A tenant counts while its shop is open, and a vacant unit counts all the time.
fn counted_times(room: Room, holder: Payer, minutes: Span) -> List<Span> {
  if holder is :tenant(tenant) { room.openings_near(tenant, minutes) } else { [minutes] }
}

fn minutes_in_both(minutes: Span, standard: [Span], open: [Span], except: [Span]) -> Weight {
  if standard.all(span => span.overlap(minutes) is none) { return 0 }

  var total = 0
  for piece in minutes.cut_by(standard + open + except) {
    at = piece.from
    if any_has(standard, at) and any_has(open, at) and not any_has(except, at) {
      total += piece.size()
    }
  }

  total
}

fn by_time(pools: [Pool], time_in: fn(Room) -> Tally) -> Key {
  var zones = List<Branch>()
  for pool in pools {
    var shops = List<Branch>()
    for room in pool.rooms { shops.append(time_in(room).branches(room.area)) }
    zones.push(Branch { weight: pool.weight, key: :split(shops) })
  }

  :split(zones)
}
