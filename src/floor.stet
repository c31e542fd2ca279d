// Keys that share a cost by floor area. A vacant unit keeps its weight, and the landlord pays its
// part.

import ./books { Concourse, Problem, Scope, UnitId }
import ./calendar { Span, any_has, is_within }
import ./fair
import ./key { Ask, Branch, Key, Payer, Tally, TenantId, fraction, part_of }
import ./site { Pool, Room, Site, Spell, tells_the_same }
import ./timesheets { DayMinutes, Timesheets, all_minutes, minutes_add_up, minutes_for }

part proofs/floor

// What a unit's floor area is multiplied by, over some days.
pub type Time =
  // The days that each shop was there.
  | days(Span)
  // The minutes that each shop was open within the standard hours. A vacant unit counts for all of
  // those, so a shop's leaving can't raise another's share.
  | open_minutes(Span)

// Only a key by open minutes uses the timesheets.
pub fn by_floor(site: Site, scope: Scope, time: Time, edit sheets: Timesheets) -> Key
    fails Problem {
  proved require sheets.are_for(site.concourse)
  claim sheets.are_for(site.concourse)
  claim if succeeds {
    every ask: Ask {
      result.part(ask.tenant, ask.amount)
        == fair.by_floor(site.concourse, scope, time, ask.tenant, ask.amount)
    }
  }

  spec served = fair.zones(site.concourse, scope)
  var zones = List<Branch>()
  for at, pool in site.pools(scope) {
    invariant zones.sum(zone => zone.weight) == served[..at].sum(zone => zone.weight)
    invariant every ask: Ask {
      part_of(zones, ask) == served[..at].sum(
        zone => fair.in_zone(
          site.concourse,
          zone.units,
          time,
          ask.tenant,
          fraction(ask.amount, zone.weight, ask.whole),
        )
      )
    }

    key = pool_key(pool, site.concourse, time, edit sheets)
    prove every ask: Ask {
      amount = fraction(ask.amount, pool.weight, ask.whole)
      key.part(ask.tenant, amount)
        == fair.in_zone(site.concourse, served[at].units, time, ask.tenant, amount)
    } by {
      is_for_any_order(key, pool, served[at], site.concourse, time, Ask {
        ..ask,
        amount: fraction(ask.amount, pool.weight, ask.whole),
      })
    }

    zones.push(Branch { weight: pool.weight, key })
  }

  prove every ask: Ask {
    part_of(zones, Ask { ..ask, whole: zones.sum(zone => zone.weight) })
      == fair.by_floor(site.concourse, scope, time, ask.tenant, ask.amount)
  }

  :split(zones)
}

spec fn is_key_for(key: Key, pool: Pool, concourse: Concourse, time: Time) -> Bool {
  every ask: Ask {
    key.part(ask.tenant, ask.amount)
      == fair.in_zone(concourse, pool.rooms.map(room => room.unit), time, ask.tenant, ask.amount)
  }
}

fn pool_key(pool: Pool, concourse: Concourse, time: Time, edit sheets: Timesheets) -> Key {
  proved require fair.is_let_once(concourse.shops) and sheets.are_for(concourse)
  proved require every room in pool.rooms { room.is_in(concourse.shops) }
  claim is_key_for(result, pool, concourse, time) and sheets.are_for(concourse)

  spec units = pool.rooms.map(room => room.unit)
  var shops = List<Branch>()
  for at, room in pool.rooms {
    invariant shops.sum(shop => shop.weight) == units[..at].sum(
      unit => unit.area * fair.whole_time(concourse.shops, concourse.standard_hours, unit.id, time)
    )
    invariant every ask: Ask {
      part_of(shops, ask) == units[..at].sum(
        unit => fraction(
          ask.amount,
          unit.area
            * fair.own_time(concourse.shops, concourse.standard_hours, unit.id, time, ask.tenant),
          ask.whole,
        )
      )
    }

    shops.append(time_in(room, concourse, time, edit sheets).branches(room.unit.area))
  }

  :split(shops)
}

fn time_in(room: Room, concourse: Concourse, time: Time, edit sheets: Timesheets) -> Tally {
  proved require room.is_in(concourse.shops) and fair.is_let_once(concourse.shops)
  proved require sheets.are_for(concourse)
  claim sheets.are_for(concourse)
  claim result.total()
    == fair.whole_time(concourse.shops, concourse.standard_hours, room.unit.id, time)
  claim every tenant: TenantId {
    result.of(tenant)
      == fair.own_time(concourse.shops, concourse.standard_hours, room.unit.id, time, tenant)
  }

  match time {
    :days(days) => {
      prove every day in days.from..days.to {
        every tenant: TenantId {
          fair.is_let_to(concourse.shops, room.unit.id, tenant, day)
            == (fair.holder(room.shops, room.unit.id, day) == :tenant(tenant))
        }
      }

      days_held(room, days)
    }
    :open_minutes(days) => minutes_open(room, days, sheets.on(room, days, concourse), concourse)
  }
}

spec fn days_of(room: Room, tenant: TenantId, from: Int, to: Int) -> Int {
  range_list(from, to).count(day => fair.holder(room.shops, room.unit.id, day) == :tenant(tenant))
}

fn days_held(room: Room, days: Span) -> Tally {
  claim result.total() == range_list(days.from, days.to).size
  claim every tenant: TenantId {
    result.of(tenant) == days_of(room, tenant, days.from, days.to)
  }

  spells = room.spells(days)
  var tally = Tally {}
  for at, spell in spells {
    spec reached = days.reached(spells.map(each => each.days), at)

    invariant tally.total() == reached - days.from
    invariant every tenant: TenantId {
      tally.of(tenant) == days_of(room, tenant, days.from, reached)
    }

    prove spell.days.from == reached

    prove every tenant: TenantId {
      days_of(room, tenant, days.from, spell.days.to)
        == days_of(room, tenant, days.from, reached) + days_of(room, tenant, reached, spell.days.to)
    }

    tally.add(spell.payer, spell.days.size())
  }

  tally
}

// The tally has just the unit's minutes on these days.
spec fn has_minutes(tally: Tally, concourse: Concourse, unit: UnitId, from: Int, to: Int) -> Bool {
  (shops, standard) = (concourse.shops, concourse.standard_hours)
  time = Time.open_minutes(Span { from, to })
  tally.total() == fair.whole_time(shops, standard, unit, time) and every tenant: TenantId {
    tally.of(tenant) == fair.own_time(shops, standard, unit, time, tenant)
  }
}

// The sheet has the room's minutes for each of these days.
fn minutes_open(room: Room, days: Span, sheet: [DayMinutes], concourse: Concourse) -> Tally {
  proved require room.is_in(concourse.shops) and fair.is_let_once(concourse.shops)
  proved require timesheets.is_sheet(sheet, concourse, room.unit.id, days)
  claim has_minutes(result, concourse, room.unit.id, days.from, days.to)

  spells = room.spells(days)
  var tally = Tally {}
  for at, spell in spells {
    spec reached = days.reached(spells.map(each => each.days), at)

    invariant has_minutes(tally, concourse, room.unit.id, days.from, reached)

    // Only a spell's first day can have minutes that count for the holder before.
    held = sheet[spell.days.from - days.from..spell.days.to - days.from]
    spec before = tally
    tally.add(room.holder(spell.days.from - 1), held[0].last_holder)
    tally.add(spell.payer, held.sum(day => Int(day.holder)))
    proof adds_a_spell(before, tally, room, concourse, days.from, spell, held)
  }

  tally
}
