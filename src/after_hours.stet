// The keys for a plant's log of runs. Every minute of running costs the same, and is shared among
// the shops that were open in that minute. Within the standard hours, vacant units share it too.

import ./books { Area, Concourse, Problem, Run, Scope }
import ./calendar { Span, any_has, is_within }
import ./fair
import ./floor
import ./hours { Hours, days_reaching }
import ./key { Blend, Branch, Key, Payer, TenantId, Weight, is_up_to, part_is_limited }
import ./site { Pool, Room, Site }

part proofs/after_hours

// A pool's shops and vacant units, with the times around one run at which they count.
data Zone { weight: Weight, traders: List<Trader> }
data Trader { payer: Payer, area: Area, openings: List<Span> }

// The tenant's total is at most the whole amount for each minute in which it was served.
pub spec fn paid_while_served(
  blend: Blend,
  concourse: Concourse,
  scope: Scope,
  runs: [Run],
  tenant: TenantId,
) -> Bool {
  is_up_to(blend.of(tenant), blend.amount * fair.minutes_served(concourse, scope, runs, tenant))
}

// Blends the keys for all of the minutes that the plant ran.
pub fn by_open_shops(site: Site, scope: Scope, runs: [Run], amount: Int) -> Blend fails Problem {
  claim if succeeds {
    result.amount == amount and result.weight == fair.minutes_run(runs) and every tenant: TenantId {
      paid_while_served(result, site.concourse, scope, runs, tenant)
    }
  }

  pools = site.pools(scope)
  var blend = Blend(amount)
  for at, run in runs {
    invariant blend.amount == amount and blend.weight == fair.minutes_run(runs[..at])

    spec before = blend
    add_run(edit blend, pools, run.minutes(), site.concourse.standard_hours)
    prove every tenant: TenantId {
      paid_while_served(blend, site.concourse, scope, runs[..at + 1], tenant)
    } by {
      adds_a_run(before, blend, pools, site.concourse, scope, runs[..at], run, tenant)
    }
  }

  blend
}

spec fn is_open_in(pools: [Pool], tenant: TenantId, minute: Int) -> Bool {
  any pool in pools {
    any room in pool.rooms { fair.is_open(room.shops, room.unit.id, tenant, minute) }
  }
}

// The tenant's total grew by no more than the whole amount for each minute that it was open.
spec fn paid_while_open(
  start: Blend,
  end: Blend,
  pools: [Pool],
  tenant: TenantId,
  from: Int,
  to: Int,
) -> Bool {
  open = range_list(from, to).count(minute => is_open_in(pools, tenant, minute))
  is_up_to(end.of(tenant) - start.of(tenant), start.amount * open)
}

fn add_run(edit blend: Blend, pools: [Pool], minutes: Span, standard_hours: Hours) {
  claim blend.amount == old blend.amount
  claim blend.weight == old blend.weight + range_list(minutes.from, minutes.to).size
  claim every tenant: TenantId {
    paid_while_open(old blend, blend, pools, tenant, minutes.from, minutes.to)
  }

  zones = pools.map(pool => zone_near(pool, minutes, standard_hours))
  openings = zones.flat_map(zone => zone.traders.flat_map(trader => trader.openings))
  pieces = minutes.cut_by(openings)
  for at, piece in pieces {
    spec reached = minutes.reached(pieces, at)

    invariant blend.amount == old blend.amount
    invariant blend.weight == old blend.weight + reached - minutes.from
    invariant every tenant: TenantId {
      paid_while_open(old blend, blend, pools, tenant, minutes.from, reached)
    }

    key = key_at(zones, piece.from)
    prove every zone in zones {
      every trader in zone.traders { piece.is_uncut_by(trader.openings) }
    }

    prove every tenant: TenantId {
      if key.names(tenant) {
        every minute in piece.from..piece.to { is_open_in(pools, tenant, minute) }
      }
    }

    spec before = blend
    blend.add(key, piece.size())
    prove every tenant: TenantId {
      paid_while_open(old blend, blend, pools, tenant, minutes.from, piece.to)
    } by {
      adds_a_piece(old blend, before, blend, key, pools, tenant, minutes.from, piece)
    }
  }
}

fn zone_near(pool: Pool, minutes: Span, standard_hours: Hours) -> Zone {
  claim every trader in result.traders {
    every minute in minutes.from..minutes.to {
      if trader.payer is :tenant(tenant) and is_within(minute, trader.openings) {
        any room in pool.rooms { fair.is_open(room.shops, room.unit.id, tenant, minute) }
      }
    }
  }

  var traders = List<Trader>()
  for room in pool.rooms { traders.append(traders_in(room, minutes, standard_hours)) }
  Zone { weight: pool.weight, traders }
}

fn traders_in(room: Room, minutes: Span, standard_hours: Hours) -> List<Trader> {
  // A record's last night may overlap the next one's first opening, and that's still one shop.
  var tenants = List<TenantId>()
  for shop in room.shops_during(days_reaching(minutes)) { tenants.push_unique(shop.tenant) }

  var traders = tenants.map(tenant => Trader {
    payer: :tenant(tenant),
    area: room.unit.area,
    openings: room.openings_near(tenant, minutes),
  })

  // In the standard hours the plant serves vacant units too, and the open shops mustn't pay for
  // those. But a unit isn't empty while a shop's last night or first morning goes on in it.
  vacant = floor.vacant_times(room, minutes, standard_hours)
  if not vacant.is_empty() {
    openings = minutes.within(vacant, but_not: traders.flat_map(trader => trader.openings))
    traders.push(Trader { payer: :landlord(:vacant), area: room.unit.area, openings })
  }

  traders
}

// A zone in which no unit counts is left out, since the plant wasn't running for it. If that leaves
// no zones, the key has no weights, and so the landlord pays.
fn key_at(zones: [Zone], minute: Int) -> Key {
  claim every tenant: TenantId {
    if result.names(tenant) {
      any zone in zones {
        any trader in zone.traders {
          trader.payer == :tenant(tenant)
            and any span in trader.openings { span.from <= minute < span.to }
        }
      }
    }
  }

  var open_zones = List<Branch>()
  for zone in zones {
    var open_shops = List<Branch>()
    for trader in zone.traders {
      if any_has(trader.openings, minute) {
        open_shops.push(Branch { weight: trader.area, key: :payer(trader.payer) })
      }
    }

    if not open_shops.is_empty() {
      open_zones.push(Branch { weight: zone.weight, key: :split(open_shops) })
    }
  }

  :split(open_zones)
}
