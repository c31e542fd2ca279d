// The keys for a plant's log of runs. Every minute of running costs the same, and is shared among
// the shops that were open in that minute. Within the standard hours, vacant units share it too.

import ./books { Area, Concourse, Problem, Run, Scope, Unit, are_distinct }
import ./calendar { Span, any_has, is_within }
import ./fair
import ./floor
import ./hours { days_reaching }
import ./key {
  Ask, Blend, Branch, Key, Payer, TenantId, Weight, fraction, is_up_to, part_is_limited, part_of,
}
import ./site { Pool, Room, Site, tells_the_same }

part proofs/after_hours

// A pool's shops and vacant units, with the times around one run at which they count.
data Zone { weight: Weight, traders: List<Trader> }
data Trader { payer: Payer, area: Area, openings: List<Span> }

// The tenant's total is at most the whole amount for each minute in which it was served.
pub spec fn paid_while_served(
  blend: Blend,
  concourse: Concourse,
  scope: Scope,
  runs: [Run],
  tenant: TenantId,
) -> Bool {
  is_up_to(blend.of(tenant), blend.amount * fair.minutes_served(concourse, scope, runs, tenant))
}

// Blends the keys for all of the minutes that the plant ran.
pub fn by_open_shops(site: Site, scope: Scope, runs: [Run], amount: Int) -> Blend fails Problem {
  claim if succeeds {
    result.amount == amount and result.weight == fair.minutes_run(runs) and every tenant: TenantId {
      paid_while_served(result, site.concourse, scope, runs, tenant)
    }
  }

  claim if succeeds {
    every tenant: TenantId {
      result.of(tenant) == fair.for_runs(site.concourse, scope, runs, tenant, amount)
    }
  }

  pools = site.pools(scope)
  var blend = Blend(amount)
  for at, run in runs {
    invariant blend.amount == amount and blend.weight == fair.minutes_run(runs[..at])

    spec before = blend
    add_run(edit blend, pools, run.minutes(), site.concourse)
    prove every tenant: TenantId {
      paid_while_served(blend, site.concourse, scope, runs[..at + 1], tenant)
    } by {
      adds_a_run(before, blend, pools, site.concourse, scope, runs[..at], run, tenant)
    }

    prove every tenant: TenantId {
      blend.of(tenant) == fair.for_runs(site.concourse, scope, runs[..at + 1], tenant, amount)
    } by {
      shares_a_run(pools, site.concourse, scope, runs[..at], run, tenant, amount)
    }
  }

  blend
}

spec fn is_open_in(pools: [Pool], tenant: TenantId, minute: Int) -> Bool {
  any pool in pools {
    any room in pool.rooms { fair.is_open(room.shops, room.unit.id, tenant, minute) }
  }
}

// The tenant's total grew by no more than the whole amount for each minute that it was open.
spec fn paid_while_open(
  start: Blend,
  end: Blend,
  pools: [Pool],
  tenant: TenantId,
  from: Int,
  to: Int,
) -> Bool {
  open = range_list(from, to).count(minute => is_open_in(pools, tenant, minute))
  is_up_to(end.of(tenant) - start.of(tenant), start.amount * open)
}

spec fn has_all_shops(pool: Pool, concourse: Concourse) -> Bool {
  fair.is_let_once(concourse.shops) and every room in pool.rooms { room.is_in(concourse.shops) }
}

spec fn as_zone(pool: Pool) -> fair.Zone {
  fair.Zone { weight: pool.weight, units: pool.rooms.map(room => room.unit) }
}

// Returns the total of a tenant's parts of some minutes.
spec fn due(
  pools: [Pool],
  concourse: Concourse,
  tenant: TenantId,
  amount: Int,
  from: Int,
  to: Int,
) -> Int {
  range_list(from, to)
    .sum(minute => fair.for_minute(concourse, pools.map(as_zone), minute, tenant, amount))
}

fn add_run(edit blend: Blend, pools: [Pool], minutes: Span, concourse: Concourse) {
  proved require every pool in pools { has_all_shops(pool, concourse) }
  claim every tenant: TenantId {
    blend.of(tenant)
      == (old blend).of(tenant)
        + due(pools, concourse, tenant, blend.amount, minutes.from, minutes.to)
  }

  claim blend.amount == old blend.amount
  claim blend.weight == old blend.weight + range_list(minutes.from, minutes.to).size
  claim every tenant: TenantId {
    paid_while_open(old blend, blend, pools, tenant, minutes.from, minutes.to)
  }

  zones = pools.map(pool => zone_near(pool, minutes, concourse))
  openings = zones.flat_map(zone => zone.traders.flat_map(trader => trader.openings))
  pieces = minutes.cut_by(openings)
  for at, piece in pieces {
    spec reached = minutes.reached(pieces, at)

    invariant blend.weight == old blend.weight + reached - minutes.from
    invariant every tenant: TenantId {
      paid_while_open(old blend, blend, pools, tenant, minutes.from, reached)
    }

    invariant every tenant: TenantId {
      blend.of(tenant)
        == (old blend).of(tenant)
          + due(pools, concourse, tenant, blend.amount, minutes.from, reached)
    }

    key = key_at(zones, piece.from)
    prove every zone in zones {
      every trader in zone.traders { piece.is_uncut_by(trader.openings) }
    }

    prove every tenant: TenantId {
      if key.names(tenant) {
        every minute in piece.from..piece.to { is_open_in(pools, tenant, minute) }
      }
    }

    spec before = blend
    blend.add(key, piece.size())
    prove every tenant: TenantId {
      paid_while_open(old blend, blend, pools, tenant, minutes.from, piece.to)
    } by {
      adds_a_piece(old blend, before, blend, key, pools, tenant, minutes.from, piece)
    }

    prove every tenant: TenantId {
      blend.of(tenant)
        == (old blend).of(tenant)
          + due(pools, concourse, tenant, blend.amount, minutes.from, piece.to)
    } by {
      shares_a_piece(zones, pools, concourse, minutes, piece, tenant, blend.amount)
    }
  }
}

spec fn area_at(traders: [Trader], minute: Int) -> Int {
  traders.sum(trader => if is_within(minute, trader.openings) { Int(trader.area) } else { 0 })
}

spec fn part_at(traders: [Trader], minute: Int, ask: Ask) -> Int {
  traders.sum(
    trader => if trader.payer == :tenant(ask.tenant) and is_within(minute, trader.openings) {
      fraction(ask.amount, trader.area, ask.whole)
    } else {
      0
    }
  )
}

// In this minute, the traders count just as the books say that the units do.
spec fn counts_as(traders: [Trader], units: [Unit], concourse: Concourse, minute: Int) -> Bool {
  area_at(traders, minute) == fair.area_served(concourse, units, minute) and every ask: Ask {
    part_at(traders, minute, ask)
      == fair.for_open_shops(concourse, units, minute, ask.tenant, ask.amount, ask.whole)
  }
}

spec fn stand_for(traders: [Trader], units: [Unit], concourse: Concourse, minutes: Span) -> Bool {
  every minute in minutes.from..minutes.to { counts_as(traders, units, concourse, minute) }
}

fn zone_near(pool: Pool, minutes: Span, concourse: Concourse) -> Zone {
  proved require has_all_shops(pool, concourse)
  claim result.weight == pool.weight
    and stand_for(result.traders, as_zone(pool).units, concourse, minutes)
  claim every trader in result.traders {
    every minute in minutes.from..minutes.to {
      if trader.payer is :tenant(tenant) and is_within(minute, trader.openings) {
        any room in pool.rooms { fair.is_open(room.shops, room.unit.id, tenant, minute) }
      }
    }
  }

  var traders = List<Trader>()
  for at, room in pool.rooms {
    invariant stand_for(traders, as_zone(pool).units[..at], concourse, minutes)

    traders.append(traders_in(room, minutes, concourse))
  }

  Zone { weight: pool.weight, traders }
}

fn traders_in(room: Room, minutes: Span, concourse: Concourse) -> List<Trader> {
  proved require room.is_in(concourse.shops) and fair.is_let_once(concourse.shops)
  claim stand_for(result, [room.unit], concourse, minutes)
  claim every trader in result {
    every minute in minutes.from..minutes.to {
      if trader.payer is :tenant(tenant) and is_within(minute, trader.openings) {
        fair.is_open(room.shops, room.unit.id, tenant, minute)
      }
    }
  }

  // A record's last night may overlap the next one's first opening, and that's still one shop.
  var tenants = List<TenantId>()
  near = room.shops_during(days_reaching(minutes))
  for at, shop in near {
    invariant are_distinct(tenants) and every each in near[..at] { tenants.has(each.tenant) }

    tenants.push_unique(shop.tenant)
  }

  var traders = tenants.map(tenant => Trader {
    payer: :tenant(tenant),
    area: room.unit.area,
    openings: room.openings_near(tenant, minutes),
  })

  spec shops = traders
  prove every minute in minutes.from..minutes.to {
    leave_the_vacancy(shops, room, concourse, minute)
  } by {
    prove are_shops(shops, tenants, room, minute)
    shops_in_a_unit(tenants, shops, room, concourse, minute)
  }

  // In the standard hours the plant serves vacant units too, and the open shops mustn't pay for
  // those. But a unit isn't empty while a shop's last night or first morning goes on in it.
  vacant = floor.vacant_times(room, minutes, concourse.standard_hours)
  if not vacant.is_empty() {
    openings = minutes.within(vacant, but_not: traders.flat_map(trader => trader.openings))
    prove every minute in minutes.from..minutes.to {
      is_within(minute, openings)
        == (floor.is_vacant(room, concourse.standard_hours, minute)
          and not any shop in shops { is_within(minute, shop.openings) })
    }

    traders.push(Trader { payer: :landlord(:vacant), area: room.unit.area, openings })
  }

  traders
}

spec fn weight_at(zone: Zone, minute: Int) -> Int {
  if area_at(zone.traders, minute) > 0 { zone.weight } else { 0 }
}

spec fn zone_part_at(zone: Zone, minute: Int, ask: Ask) -> Int {
  part_at(zone.traders, minute, Ask {
    tenant: ask.tenant,
    amount: fraction(ask.amount, weight_at(zone, minute), ask.whole),
    whole: area_at(zone.traders, minute),
  })
}

spec fn key_part_at(zones: [Zone], minute: Int, tenant: TenantId, amount: Int) -> Int {
  whole = zones.sum(zone => weight_at(zone, minute))
  zones.sum(zone => zone_part_at(zone, minute, Ask { tenant, amount, whole }))
}

// A zone in which no unit counts is left out, since the plant wasn't running for it. If that leaves
// no zones, the key has no weights, and so the landlord pays.
fn key_at(zones: [Zone], minute: Int) -> Key {
  claim every ask: Ask {
    result.part(ask.tenant, ask.amount) == key_part_at(zones, minute, ask.tenant, ask.amount)
  }

  claim every tenant: TenantId {
    if result.names(tenant) {
      any zone in zones {
        any trader in zone.traders {
          trader.payer == :tenant(tenant)
            and any span in trader.openings { span.from <= minute < span.to }
        }
      }
    }
  }

  var open_zones = List<Branch>()
  for at, zone in zones {
    invariant open_zones.sum(each => each.weight)
      == zones[..at].sum(each => weight_at(each, minute))
    invariant every ask: Ask {
      part_of(open_zones, ask) == zones[..at].sum(each => zone_part_at(each, minute, ask))
    }

    var open_shops = List<Branch>()
    for done, trader in zone.traders {
      invariant open_shops.sum(each => each.weight) == area_at(zone.traders[..done], minute)
      invariant open_shops.is_empty() == (area_at(zone.traders[..done], minute) <= 0)
      invariant every ask: Ask {
        part_of(open_shops, ask) == part_at(zone.traders[..done], minute, ask)
      }

      if any_has(trader.openings, minute) {
        open_shops.push(Branch { weight: trader.area, key: :payer(trader.payer) })
      }
    }

    if not open_shops.is_empty() {
      open_zones.push(Branch { weight: zone.weight, key: :split(open_shops) })
    }
  }

  :split(open_zones)
}
