// Keys that share a cost by floor area. A vacant unit keeps its weight, and the landlord pays its
// part.

import ./books { Concourse, Problem, Scope, UnitId }
import ./calendar { Span, any_has, is_within }
import ./fair
import ./hours { Hours, minutes_in, minutes_per_day }
import ./key { Ask, Branch, Key, Payer, Tally, TenantId, fraction, part_of }
import ./site { Pool, Room, Site, Spell, tells_the_same }
import ./timesheets { DayMinutes, Timesheets, all_minutes, minutes_add_up, minutes_for }

part proofs/floor

// What a unit's floor area is multiplied by, over some days.
pub type Time =
  // The days that each shop was there.
  | days(Span)
  // The minutes that each shop was open within the standard hours. A vacant unit counts for all of
  // those, so a shop's leaving can't raise another's share.
  | open_minutes(Span)

// Only a key by open minutes uses the timesheets.
pub fn by_floor(site: Site, scope: Scope, time: Time, edit sheets: Timesheets) -> Key
    fails Problem {
  proved require sheets.are_for(site.concourse)
  claim sheets.are_for(site.concourse)
  claim if succeeds {
    every ask: Ask {
      result.part(ask.tenant, ask.amount)
        == fair.by_floor(site.concourse, scope, time, ask.tenant, ask.amount)
    }
  }

  spec served = fair.zones(site.concourse, scope)
  var zones = List<Branch>()
  for at, pool in site.pools(scope) {
    invariant zones.sum(zone => zone.weight) == served[..at].sum(zone => zone.weight)
    invariant every ask: Ask {
      part_of(zones, ask) == served[..at].sum(
        zone => fair.in_zone(
          site.concourse,
          zone.units,
          time,
          ask.tenant,
          fraction(ask.amount, zone.weight, ask.whole),
        )
      )
    }

    key = pool_key(pool, site.concourse, time, edit sheets)
    prove every ask: Ask {
      amount = fraction(ask.amount, pool.weight, ask.whole)
      key.part(ask.tenant, amount)
        == fair.in_zone(site.concourse, served[at].units, time, ask.tenant, amount)
    } by {
      is_for_any_order(key, pool, served[at], site.concourse, time, Ask {
        ..ask,
        amount: fraction(ask.amount, pool.weight, ask.whole),
      })
    }

    zones.push(Branch { weight: pool.weight, key })
  }

  prove every ask: Ask {
    part_of(zones, Ask { ..ask, whole: zones.sum(zone => zone.weight) })
      == fair.by_floor(site.concourse, scope, time, ask.tenant, ask.amount)
  }

  :split(zones)
}

spec fn is_key_for(key: Key, pool: Pool, concourse: Concourse, time: Time) -> Bool {
  every ask: Ask {
    key.part(ask.tenant, ask.amount)
      == fair.in_zone(concourse, pool.rooms.map(room => room.unit), time, ask.tenant, ask.amount)
  }
}

fn pool_key(pool: Pool, concourse: Concourse, time: Time, edit sheets: Timesheets) -> Key {
  proved require fair.is_let_once(concourse.shops) and sheets.are_for(concourse)
  proved require every room in pool.rooms { room.is_in(concourse.shops) }
  claim is_key_for(result, pool, concourse, time) and sheets.are_for(concourse)

  spec units = pool.rooms.map(room => room.unit)
  var shops = List<Branch>()
  for at, room in pool.rooms {
    invariant shops.sum(shop => shop.weight) == units[..at].sum(
      unit => unit.area * fair.whole_time(concourse.shops, concourse.standard_hours, unit.id, time)
    )
    invariant every ask: Ask {
      part_of(shops, ask) == units[..at].sum(
        unit => fraction(
          ask.amount,
          unit.area
            * fair.own_time(concourse.shops, concourse.standard_hours, unit.id, time, ask.tenant),
          ask.whole,
        )
      )
    }

    shops.append(time_in(room, concourse, time, edit sheets).branches(room.unit.area))
  }

  :split(shops)
}

fn time_in(room: Room, concourse: Concourse, time: Time, edit sheets: Timesheets) -> Tally {
  proved require room.is_in(concourse.shops) and fair.is_let_once(concourse.shops)
  proved require sheets.are_for(concourse)
  claim sheets.are_for(concourse)
  claim result.total()
    == fair.whole_time(concourse.shops, concourse.standard_hours, room.unit.id, time)
  claim every tenant: TenantId {
    result.of(tenant)
      == fair.own_time(concourse.shops, concourse.standard_hours, room.unit.id, time, tenant)
  }

  match time {
    :days(days) => {
      prove every day in days.from..days.to {
        every tenant: TenantId {
          fair.is_let_to(concourse.shops, room.unit.id, tenant, day)
            == (fair.holder(room.shops, room.unit.id, day) == :tenant(tenant))
        }
      }

      days_held(room, days)
    }
    :open_minutes(days) => minutes_open(room, days, sheets.on(room, days, concourse), concourse)
  }
}

spec fn days_of(room: Room, tenant: TenantId, from: Int, to: Int) -> Int {
  range_list(from, to).count(day => fair.holder(room.shops, room.unit.id, day) == :tenant(tenant))
}

fn days_held(room: Room, days: Span) -> Tally {
  claim result.total() == range_list(days.from, days.to).size
  claim every tenant: TenantId {
    result.of(tenant) == days_of(room, tenant, days.from, days.to)
  }

  spells = room.spells(days)
  var tally = Tally {}
  for at, spell in spells {
    spec reached = days.reached(spells.map(each => each.days), at)

    invariant tally.total() == reached - days.from
    invariant every tenant: TenantId {
      tally.of(tenant) == days_of(room, tenant, days.from, reached)
    }

    prove spell.days.from == reached

    prove every tenant: TenantId {
      days_of(room, tenant, days.from, spell.days.to)
        == days_of(room, tenant, days.from, reached) + days_of(room, tenant, reached, spell.days.to)
    }

    tally.add(spell.payer, spell.days.size())
  }

  tally
}

// The tally has just the unit's minutes on these days.
spec fn has_minutes(tally: Tally, concourse: Concourse, unit: UnitId, from: Int, to: Int) -> Bool {
  (shops, standard) = (concourse.shops, concourse.standard_hours)
  time = Time.open_minutes(Span { from, to })
  tally.total() == fair.whole_time(shops, standard, unit, time) and every tenant: TenantId {
    tally.of(tenant) == fair.own_time(shops, standard, unit, time, tenant)
  }
}

// The sheet has the room's minutes for each of these days.
fn minutes_open(room: Room, days: Span, sheet: [DayMinutes], concourse: Concourse) -> Tally {
  proved require room.is_in(concourse.shops) and fair.is_let_once(concourse.shops)
  proved require timesheets.is_sheet(sheet, concourse, room.unit.id, days)
  claim has_minutes(result, concourse, room.unit.id, days.from, days.to)

  spells = room.spells(days)
  var tally = Tally {}
  for at, spell in spells {
    spec reached = days.reached(spells.map(each => each.days), at)

    invariant has_minutes(tally, concourse, room.unit.id, days.from, reached)

    // Only a spell's first day can have minutes that count for the holder before.
    held = sheet[spell.days.from - days.from..spell.days.to - days.from]
    spec before = tally
    tally.add(room.holder(spell.days.from - 1), held[0].last_holder)
    tally.add(spell.payer, held.sum(day => Int(day.holder)))
    proof adds_a_spell(before, tally, room, concourse, days.from, spell, held)
  }

  tally
}

pub spec fn is_vacant(room: Room, standard: Hours, minute: Int) -> Bool {
  fair.minute_of(room.shops, standard, room.unit.id, minute) == some(:landlord(:vacant))
}

// Returns the standard hours in which a unit counts as vacant, on the days of these minutes.
pub fn vacant_times(room: Room, minutes: Span, standard_hours: Hours) -> List<Span> {
  claim every minute in minutes.from..minutes.to {
    is_within(minute, result) == is_vacant(room, standard_hours, minute)
  }

  var spans = List<Span>()
  for day in minutes.from.floor_div(minutes_per_day)..minutes.to.ceil_div(minutes_per_day) {
    invariant every minute in minutes.from..minutes.to {
      is_within(minute, spans) == (minute < day * 1440 and is_vacant(room, standard_hours, minute))
    }

    if room.holder(day - 1) is :tenant(_) and room.holder(day) is :tenant(_) { continue }
    pieces = counted_pieces(room, day, standard_hours)
    for at, (piece, payer) in pieces {
      invariant every minute in minutes.from..minutes.to {
        is_within(minute, spans)
          == (minute < minutes_in(day).reached(pieces.map(each => each.0), at)
            and is_vacant(room, standard_hours, minute))
      }

      if payer == some(:landlord(:vacant)) { spans.push(piece) }
    }
  }

  spans
}

// Cuts a day's minutes into pieces, each of which counts for one payer or for nobody.
//
// Standard hours that run past midnight go with the day on which they began. So on the day that a
// unit changes hands, its last holder comes first for those, and the new one has what's left.
pub fn counted_pieces(room: Room, day: Int, standard_hours: Hours) -> List<(Span, Payer?)> {
  claim minutes_in(day).is_made_of(result.map(each => each.0))
  claim every (piece, payer) in result {
    every minute in piece.from..piece.to {
      fair.minute_of(room.shops, standard_hours, room.unit.id, minute) == payer
    }
  }

  minutes = minutes_in(day)
  today = standard_hours.openings(Span { from: day, to: day + 1 })
  last_night = standard_hours.openings(Span { from: day - 1, to: day })
  (holder, last_holder) = (room.holder(day), room.holder(day - 1))
  open = counted_times(room, holder, minutes)
  open_late = if last_holder == holder {
    copy open
  } else {
    counted_times(room, last_holder, minutes)
  }

  pieces = minutes.cut_by(today + last_night + open + open_late)
  var counted = List<(Span, Payer?)>()
  for at, piece in pieces {
    invariant counted.map(each => each.0) == pieces[..at]
    invariant every (each, payer) in counted {
      every minute in each.from..each.to {
        fair.minute_of(room.shops, standard_hours, room.unit.id, minute) == payer
      }
    }

    is_today = any_has(today, piece.from)
    is_late = any_has(last_night, piece.from) and not is_today
    payer: Payer? = if is_late and any_has(open_late, piece.from) {
      last_holder
    } else if (is_today or is_late) and any_has(open, piece.from) {
      holder
    } else {
      none
    }

    // Nothing opens or closes within the piece, so its first minute speaks for all of it.
    prove piece.is_uncut_by(today + last_night + open + open_late)
    counted.push((piece, payer))
  }

  counted
}

// A tenant counts while its shop is open, and a vacant unit counts all the time.
fn counted_times(room: Room, holder: Payer, minutes: Span) -> List<Span> {
  claim every minute in minutes.from..minutes.to {
    is_within(minute, result) == fair.counts(room.shops, room.unit.id, holder, minute)
  }

  if holder is :tenant(tenant) { room.openings_near(tenant, minutes) } else { [minutes] }
}
