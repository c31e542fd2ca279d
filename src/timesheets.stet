// The key for a share by hours, from each unit's minutes day by day. Counting a day is slow, so
// it's done when an expense first needs it, and kept for the others.

import ./books { Concourse, Problem, Scope, UnitId }
import ./calendar { Span }
import ./fair
import ./floor
import ./hours { minutes_in }
import ./key { Key, Payer, Tally, TenantId }
import ./nights
import ./site { Room, Site, Spell, tells_the_same }

part proofs/timesheets

// A unit's sheet has a place for each of these days.
pub type Timesheets { days: Span, sheets: Map<UnitId, List<DayMinutes?>> = Map() }

// The minutes of a day that count for whoever holds the unit, and those that count for the previous
// day's holder, if that was someone else.
data DayMinutes { holder: u16, last_holder: u16 }

// Returns how many of a unit's minutes, from one until just before another, count for a payer.
spec fn minutes_for(concourse: Concourse, unit: UnitId, payer: Payer, from: Int, to: Int) -> Int {
  range_list(from, to).count(
    minute => fair.minute_of(concourse.shops, concourse.standard_hours, unit, minute) == some(payer)
  )
}

// Returns how many of them count for anyone.
spec fn all_minutes(concourse: Concourse, unit: UnitId, from: Int, to: Int) -> Int {
  range_list(from, to).count(
    minute => fair.minute_of(concourse.shops, concourse.standard_hours, unit, minute) is not none
  )
}

spec fn DayMinutes.is_for(self, concourse: Concourse, unit: UnitId, day: Int) -> Bool {
  (from, to) = (day * 1440, (day + 1) * 1440)
  @holder == minutes_for(concourse, unit, fair.holder(concourse.shops, unit, day), from, to)
    and @holder + @last_holder == all_minutes(concourse, unit, from, to)
}

spec fn is_sheet(sheet: [DayMinutes], concourse: Concourse, unit: UnitId, days: Span) -> Bool {
  sheet.size == max(days.to - days.from, 0)
    and every at, minutes in sheet { minutes.is_for(concourse, unit, days.from + at) }
}

// All that has been counted so far is right.
pub spec fn Timesheets.are_for(self, concourse: Concourse) -> Bool {
  every unit, sheet in @sheets { is_right_so_far(sheet, concourse, unit, @days.from) }
}

spec fn is_right_so_far(
  sheet: [DayMinutes?],
  concourse: Concourse,
  unit: UnitId,
  first: Int,
) -> Bool {
  every at, place in sheet {
    if place is some(minutes) { minutes.is_for(concourse, unit, first + at) }
  }
}

pub fn Timesheets.new(days: Span) -> Timesheets {
  claim every concourse: Concourse { result.are_for(concourse) }

  Timesheets { days }
}

// Returns the key by floor area times the minutes that count on these days.
pub fn Timesheets.by_hours(edit self, site: Site, scope: Scope, days: Span) -> Key fails Problem {
  proved require @are_for(site.concourse)
  claim @are_for(site.concourse)
  claim if succeeds {
    floor.is_by_floor(result, site.concourse, scope, :open_minutes(days))
  }

  concourse = site.concourse
  pools = site.pools(scope)
  var times = List<List<Tally>>()
  for at, pool in pools {
    invariant @are_for(concourse) and times.size == at
    invariant every done, each in times {
      floor.are_times_of(each, pools[done], concourse, :open_minutes(days))
    }

    var in_pool = List<Tally>()
    for done, room in pool.rooms {
      invariant @are_for(concourse) and in_pool.size == done
      invariant every each, tally in in_pool {
        has_minutes(tally, concourse, pool.rooms[each].unit.id, days.from, days.to)
      }

      in_pool.push(minutes_open(room, days, @on(room, days, concourse), concourse))
    }

    times.push(in_pool)
  }

  floor.by_floor(pools, times)
}

// The sheet has the room's minutes for each of these days.
fn minutes_open(room: Room, days: Span, sheet: [DayMinutes], concourse: Concourse) -> Tally {
  proved require room.is_in(concourse.shops) and fair.is_let_once(concourse.shops)
  proved require is_sheet(sheet, concourse, room.unit.id, days)
  claim has_minutes(result, concourse, room.unit.id, days.from, days.to)

  spells = room.spells(days)
  var tally = Tally {}
  for at, spell in spells {
    spec reached = days.reached(spells.map(each => each.days), at)

    invariant has_minutes(tally, concourse, room.unit.id, days.from, reached)

    // Only a spell's first day can have minutes that count for the holder before.
    held = sheet[spell.days.from - days.from..spell.days.to - days.from]
    spec before = tally
    tally.add(room.holder(spell.days.from - 1), held[0].last_holder)
    tally.add(spell.payer, held.sum(day => Int(day.holder)))
    proof adds_a_spell(before, tally, room, concourse, days.from, spell, held)
  }

  tally
}

// Returns a room's minutes on each of these days.
fn Timesheets.on(edit self, room: Room, days: Span, concourse: Concourse) -> List<DayMinutes> {
  require @days.covers(days)
  proved require room.is_in(concourse.shops) and fair.is_let_once(concourse.shops)
  proved require @are_for(concourse)
  claim @are_for(concourse) and is_sheet(result, concourse, room.unit.id, days)

  (first, size) = (@days.from, @days.size())
  edit sheet = @sheets.get_or_insert_by(room.unit.id, () => List<DayMinutes?>.filled(size, none))
  var counted = List<DayMinutes>()
  for day in days.from..days.to {
    invariant is_right_so_far(sheet, concourse, room.unit.id, first)

    // Each day so far has its right minutes, whether they were kept or have just been counted.
    invariant is_sheet(counted, concourse, room.unit.id, Span { ..days, to: day })

    minutes = sheet[day - first] else count(room, day, concourse)
    sheet[day - first] = minutes
    counted.push(minutes)
  }

  counted
}

fn count(room: Room, day: Int, concourse: Concourse) -> DayMinutes {
  proved require room.is_in(concourse.shops) and fair.is_let_once(concourse.shops)
  claim result.is_for(concourse, room.unit.id, day)

  spec unit = room.unit.id
  holder = room.holder(day)
  proof tells_the_same(room, concourse.shops, day)

  pieces = nights.counted_pieces(room, day, concourse.standard_hours)
  var own = 0, all = 0
  for at, (piece, payer) in pieces {
    spec reached = minutes_in(day).reached(pieces.map(each => each.0), at)

    invariant own == minutes_for(concourse, unit, holder, day * 1440, reached)
    invariant all == all_minutes(concourse, unit, day * 1440, reached)

    proof adds_a_piece(room, concourse, holder, day * 1440, piece, payer)
    if payer == some(holder) { own += piece.size() }
    if payer is not none { all += piece.size() }
  }

  DayMinutes { holder: u16(own), last_holder: u16(all - own) }
}
