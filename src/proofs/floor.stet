// Lemmas for the keys by floor area.

part of floor

// Applies the claim of `by_floor` to one tenant and amount.
pub proof fn answers(key: Key, concourse: Concourse, scope: Scope, time: Time, ask: Ask) {
  require every each: Ask {
    key.part(each.tenant, each.amount)
      == fair.by_floor(concourse, scope, time, each.tenant, each.amount)
  }

  claim key.part(ask.tenant, ask.amount)
    == fair.by_floor(concourse, scope, time, ask.tenant, ask.amount)
}

proof fn is_for_any_order(
  key: Key,
  pool: Pool,
  zone: fair.Zone,
  concourse: Concourse,
  time: Time,
  ask: Ask,
) {
  require is_key_for(key, pool, concourse, time) and pool.is_for(zone, concourse.shops)
  claim key.part(ask.tenant, ask.amount)
    == fair.in_zone(concourse, zone.units, time, ask.tenant, ask.amount)
}

// A day's minutes count only for its holder, or for the previous day's.
proof fn minutes_of_a_day(
  minutes: DayMinutes,
  concourse: Concourse,
  unit: UnitId,
  day: Int,
  payer: Payer,
) {
  require minutes.is_for(concourse, unit, day)

  spec now = fair.holder(concourse.shops, unit, day)
  spec last = fair.holder(concourse.shops, unit, day - 1)
  claim if now == last { minutes.last_holder == 0 }
  claim minutes_for(concourse, unit, payer, day * 1440, (day + 1) * 1440)
    == (if payer == now { Int(minutes.holder) } else { 0 })
      + if payer == last { Int(minutes.last_holder) } else { 0 }

  prove every minute in range_list(day * 1440, (day + 1) * 1440) {
    counted = fair.minute_of(concourse.shops, concourse.standard_hours, unit, minute)
    counted is none or counted == some(now) or counted == some(last)
  }

  prove all_minutes(concourse, unit, day * 1440, (day + 1) * 1440)
    == minutes_for(concourse, unit, now, day * 1440, (day + 1) * 1440)
      + if now == last {
        0
      } else {
        minutes_for(concourse, unit, last, day * 1440, (day + 1) * 1440)
      }
}

proof fn minutes_of_a_spell(
  held: [DayMinutes],
  concourse: Concourse,
  unit: UnitId,
  first: Int,
  holder: Payer,
  payer: Payer,
) {
  require held.size > 0 and every at, minutes in held {
    minutes.is_for(concourse, unit, first + at)
      and fair.holder(concourse.shops, unit, first + at) == holder
  }

  decreases held.size

  spec (own, late) = (held.sum(day => Int(day.holder)), Int(held[0].last_holder))
  claim all_minutes(concourse, unit, first * 1440, (first + held.size) * 1440) == own + late
  claim minutes_for(concourse, unit, payer, first * 1440, (first + held.size) * 1440)
    == (if payer == holder { own } else { 0 })
      + if payer == fair.holder(concourse.shops, unit, first - 1) { late } else { 0 }

  at = held.size - 1
  minutes_of_a_day(held[at], concourse, unit, first + at, payer)
  if at > 0 {
    minutes_of_a_spell(held[..at], concourse, unit, first, holder, payer)
  }
}

proof fn adds_a_spell(
  before: Tally,
  after: Tally,
  room: Room,
  concourse: Concourse,
  from: Int,
  spell: Spell,
  held: [DayMinutes],
) {
  spec (unit, days) = (room.unit.id, spell.days)

  require room.is_in(concourse.shops) and fair.is_let_once(concourse.shops)
  require from <= days.from < days.to and room.is_held_through(spell)
  require timesheets.is_sheet(held, concourse, unit, days)
  require has_minutes(before, concourse, unit, from, days.from)

  spec (own, late) = (held.sum(day => Int(day.holder)), Int(held[0].last_holder))

  require after.total() == before.total() + late + own
  require every tenant: TenantId {
    after.of(tenant)
      == before.of(tenant)
        + (if fair.holder(room.shops, unit, days.from - 1) == :tenant(tenant) { late } else { 0 })
        + if spell.payer == :tenant(tenant) { own } else { 0 }
  }

  claim has_minutes(after, concourse, unit, from, days.to)

  tells_the_same(room, concourse.shops, days.from - 1)
  prove every at in 0..held.size {
    fair.holder(concourse.shops, unit, days.from + at) == spell.payer
  } by {
    tells_the_same(room, concourse.shops, days.from + at)
  }

  prove every tenant: TenantId {
    after.of(tenant) == minutes_for(concourse, unit, :tenant(tenant), from * 1440, days.to * 1440)
  } by {
    minutes_of_a_spell(held, concourse, unit, days.from, spell.payer, :tenant(tenant))
    minutes_add_up(concourse, unit, :tenant(tenant), from * 1440, days.from * 1440, days.to * 1440)
  }

  minutes_of_a_spell(held, concourse, unit, days.from, spell.payer, spell.payer)
  minutes_add_up(concourse, unit, spell.payer, from * 1440, days.from * 1440, days.to * 1440)
}
