// Lemmas that add up a unit's minutes, from a piece of a day to a whole spell.

part of timesheets

proof fn minutes_add_up(
  concourse: Concourse,
  unit: UnitId,
  payer: Payer,
  from: Int,
  middle: Int,
  to: Int,
) {
  require from <= middle <= to
  claim all_minutes(concourse, unit, from, to)
    == all_minutes(concourse, unit, from, middle) + all_minutes(concourse, unit, middle, to)
  claim minutes_for(concourse, unit, payer, from, to)
    == minutes_for(concourse, unit, payer, from, middle)
      + minutes_for(concourse, unit, payer, middle, to)
}

proof fn adds_a_piece(
  room: Room,
  concourse: Concourse,
  holder: Payer,
  from: Int,
  piece: Span,
  payer: Payer?,
) {
  spec (shops, standard, unit) = (concourse.shops, concourse.standard_hours, room.unit.id)

  require room.is_in(shops) and fair.is_let_once(shops) and from <= piece.from <= piece.to
  require every minute in piece.from..piece.to {
    fair.minute_of(room.shops, standard, unit, minute) == payer
  }

  claim minutes_for(concourse, unit, holder, from, piece.to)
    == minutes_for(concourse, unit, holder, from, piece.from)
      + if payer == some(holder) { piece.to - piece.from } else { 0 }
  claim all_minutes(concourse, unit, from, piece.to)
    == all_minutes(concourse, unit, from, piece.from)
      + if payer is none { 0 } else { piece.to - piece.from }

  prove every minute in piece.from..piece.to {
    fair.minute_of(shops, standard, unit, minute) == payer
  } by {
    tells_the_same(room, shops, minute)
    tells_the_same(room, shops, minute.floor_div(1440))
    tells_the_same(room, shops, minute.floor_div(1440) - 1)
  }

  minutes_add_up(concourse, unit, holder, from, piece.from, piece.to)
}

// A day's minutes count only for its holder, or for the previous day's.
proof fn minutes_of_a_day(
  minutes: DayMinutes,
  concourse: Concourse,
  unit: UnitId,
  day: Int,
  payer: Payer,
) {
  require minutes.is_for(concourse, unit, day)

  spec now = fair.holder(concourse.shops, unit, day)
  spec last = fair.holder(concourse.shops, unit, day - 1)
  claim if now == last { minutes.last_holder == 0 }
  claim minutes_for(concourse, unit, payer, day * 1440, (day + 1) * 1440)
    == (if payer == now { Int(minutes.holder) } else { 0 })
      + if payer == last { Int(minutes.last_holder) } else { 0 }

  prove every minute in range_list(day * 1440, (day + 1) * 1440) {
    counted = fair.minute_of(concourse.shops, concourse.standard_hours, unit, minute)
    counted is none or counted == some(now) or counted == some(last)
  }

  prove all_minutes(concourse, unit, day * 1440, (day + 1) * 1440)
    == minutes_for(concourse, unit, now, day * 1440, (day + 1) * 1440)
      + if now == last {
        0
      } else {
        minutes_for(concourse, unit, last, day * 1440, (day + 1) * 1440)
      }
}

proof fn minutes_of_a_spell(
  held: [DayMinutes],
  concourse: Concourse,
  unit: UnitId,
  first: Int,
  holder: Payer,
  payer: Payer,
) {
  require held.size > 0 and every at, minutes in held {
    minutes.is_for(concourse, unit, first + at)
      and fair.holder(concourse.shops, unit, first + at) == holder
  }

  decreases held.size

  spec (own, late) = (held.sum(day => Int(day.holder)), Int(held[0].last_holder))
  claim all_minutes(concourse, unit, first * 1440, (first + held.size) * 1440) == own + late
  claim minutes_for(concourse, unit, payer, first * 1440, (first + held.size) * 1440)
    == (if payer == holder { own } else { 0 })
      + if payer == fair.holder(concourse.shops, unit, first - 1) { late } else { 0 }

  at = held.size - 1
  minutes_of_a_day(held[at], concourse, unit, first + at, payer)
  if at > 0 {
    minutes_of_a_spell(held[..at], concourse, unit, first, holder, payer)
  }
}

proof fn adds_a_spell(
  before: Tally,
  after: Tally,
  room: Room,
  concourse: Concourse,
  from: Int,
  spell: Spell,
  held: [DayMinutes],
) {
  spec (unit, days) = (room.unit.id, spell.days)

  require room.is_in(concourse.shops) and fair.is_let_once(concourse.shops)
  require from <= days.from < days.to and room.is_held_through(spell)
  require is_sheet(held, concourse, unit, days)
  require has_minutes(before, concourse, unit, from, days.from)

  spec (own, late) = (held.sum(day => Int(day.holder)), Int(held[0].last_holder))

  require after.total() == before.total() + late + own
  require every tenant: TenantId {
    after.of(tenant)
      == before.of(tenant)
        + (if fair.holder(room.shops, unit, days.from - 1) == :tenant(tenant) { late } else { 0 })
        + if spell.payer == :tenant(tenant) { own } else { 0 }
  }

  claim has_minutes(after, concourse, unit, from, days.to)

  tells_the_same(room, concourse.shops, days.from - 1)
  prove every at in 0..held.size {
    fair.holder(concourse.shops, unit, days.from + at) == spell.payer
  } by {
    tells_the_same(room, concourse.shops, days.from + at)
  }

  prove every tenant: TenantId {
    after.of(tenant) == minutes_for(concourse, unit, :tenant(tenant), from * 1440, days.to * 1440)
  } by {
    minutes_of_a_spell(held, concourse, unit, days.from, spell.payer, :tenant(tenant))
    minutes_add_up(concourse, unit, :tenant(tenant), from * 1440, days.from * 1440, days.to * 1440)
  }

  minutes_of_a_spell(held, concourse, unit, days.from, spell.payer, spell.payer)
  minutes_add_up(concourse, unit, spell.payer, from * 1440, days.from * 1440, days.to * 1440)
}

// The tally has just the unit's minutes on these days.
spec fn has_minutes(tally: Tally, concourse: Concourse, unit: UnitId, from: Int, to: Int) -> Bool {
  floor.is_time_of(tally, concourse, unit, :open_minutes(Span { from, to }))
}
