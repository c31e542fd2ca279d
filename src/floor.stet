// Keys that share a cost by floor area. A vacant unit keeps its weight, and the landlord pays its
// part.

import ./calendar { Span, any_has }
import ./hours { Hours, minutes_in }
import ./key { Branch, Key, Payer, Tally }
import ./site { Pool, Room }

// Weighs each shop by its area times the days that it was there.
pub fn by_area(pools: [Pool], days: Span) -> Key { by_time(pools, room => days_held(room, days)) }

// Weighs each shop by its area times the minutes that it was open within the standard hours. A
// vacant unit counts for all of those, so a shop's leaving can't raise another's share.
pub fn by_hours(pools: [Pool], days: Span, standard_hours: Hours) -> Key {
  by_time(pools, room => minutes_open(room, days, standard_hours))
}

fn days_held(room: Room, days: Span) -> Tally {
  var tally = Tally {}
  for spell in room.spells(days) { tally.add(spell.payer, spell.days.size()) }
  tally
}

fn minutes_open(room: Room, days: Span, standard_hours: Hours) -> Tally {
  var tally = Tally {}
  for day in days.from..days.to { add_minutes(edit tally, room, day, standard_hours) }
  tally
}

// Standard hours that run past midnight go with the day on which they began. So on the day that a
// unit changes hands, its last holder comes first for those, and the new one has what's left.
fn add_minutes(edit tally: Tally, room: Room, day: Int, standard_hours: Hours) {
  minutes = minutes_in(day)
  today = standard_hours.openings(Span { from: day, to: day + 1 })
  last_night = standard_hours.openings(Span { from: day - 1, to: day })
  (holder, last_holder) = (room.holder(day), room.holder(day - 1))
  open = counted_times(room, holder, minutes)
  open_late = if last_holder == holder {
    copy open
  } else {
    counted_times(room, last_holder, minutes)
  }

  for piece in minutes.cut_by(today + last_night + open + open_late) {
    at = piece.from
    is_late = any_has(last_night, at) and not any_has(today, at)
    if is_late and any_has(open_late, at) {
      tally.add(last_holder, piece.size())
    } else if (is_late or any_has(today, at)) and any_has(open, at) {
      tally.add(holder, piece.size())
    }
  }
}

// A tenant counts while its shop is open, and a vacant unit counts all the time.
fn counted_times(room: Room, holder: Payer, minutes: Span) -> List<Span> {
  if holder is :tenant(tenant) { room.openings_near(tenant, minutes) } else { [minutes] }
}

fn by_time(pools: [Pool], time_in: fn(Room) -> Tally) -> Key {
  var zones = List<Branch>()
  for pool in pools {
    var shops = List<Branch>()
    for room in pool.rooms { shops.append(time_in(room).branches(room.unit.area)) }
    zones.push(Branch { weight: pool.weight, key: :split(shops) })
  }

  :split(zones)
}
