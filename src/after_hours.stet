// The key for plant that ran after hours. Every minute of running costs the same, and is shared
// among the shops that were open in that minute.

import ./books { Area, Concourse, Problem, Run, Scope, Shop, UnitId }
import ./calendar { Span, any_has, is_within }
import ./fair
import ./hours { days_reaching }
import ./key { Branch, Key, TenantId, Weight, weight_naming }
import ./site { Pool, Site }

// A pool's shops, with their openings around one run.
data Zone { weight: Weight, traders: List<Trader> }
data Trader { shop: read Shop, area: Area, openings: List<Span> }

spec fn minutes_naming(minutes_by_key: Map<Key, Weight>, tenant: TenantId) -> Int {
  minutes_by_key.entry_list().sum(entry => if entry.key.names(tenant) { entry.value } else { 0 })
}

// Returns a branch for each way in which minutes are shared, whose weight is the number of them.
pub fn by_open_shops(site: Site, scope: Scope, runs: [Run]) -> List<Branch> fails Problem {
  claim if succeeds {
    result.sum(branch => branch.weight) == fair.minutes_run(runs) and every tenant: TenantId {
      weight_naming(result, tenant) <= fair.minutes_served(site.concourse, scope, runs, tenant)
    }
  }

  pools = site.pools(scope)

  // Minutes that are shared in the same way are added up first, which keeps the key small.
  var minutes_by_key = Map<Key, Weight>()
  for at, run in runs {
    invariant minutes_by_key.values().sum() == fair.minutes_run(runs[..at])
    invariant every tenant: TenantId {
      minutes_naming(minutes_by_key, tenant)
        <= fair.minutes_served(site.concourse, scope, runs[..at], tenant)
    }

    prove every tenant: TenantId {
      every minute in fair.minutes_of(run) {
        if is_open_in(pools, tenant, minute) {
          fair.was_served(site.concourse, scope, tenant, minute)
        }
      }
    } by {
      open_means_served(pools, site.concourse, scope, tenant, minute)
    }

    add_run(edit minutes_by_key, pools, run.minutes())
  }

  minutes_by_key.map((key, weight) => Branch { weight, key })
}

spec fn is_open_in(pools: [Pool], tenant: TenantId, minute: Int) -> Bool {
  any pool in pools {
    any room in pool.rooms { fair.is_open(room.shops, room.unit.id, tenant, minute) }
  }
}

proof fn open_means_served(
  pools: [Pool],
  concourse: Concourse,
  scope: Scope,
  tenant: TenantId,
  minute: Int,
) {
  spec zones = fair.zones(concourse, scope)

  require pools.size == zones.size
    and every at, pool in pools { pool.is_for(zones[at], concourse.shops) }

  claim if is_open_in(pools, tenant, minute) { fair.was_served(concourse, scope, tenant, minute) }
}

fn add_run(edit minutes_by_key: Map<Key, Weight>, pools: [Pool], minutes: Span) {
  claim minutes_by_key.values().sum()
    == (old minutes_by_key).values().sum() + range_list(minutes.from, minutes.to).size
  claim every tenant: TenantId {
    minutes_naming(minutes_by_key, tenant) - minutes_naming(old minutes_by_key, tenant)
      <= range_list(minutes.from, minutes.to).count(minute => is_open_in(pools, tenant, minute))
  }

  zones = pools.map(pool => zone_near(pool, minutes))
  openings = zones.flat_map(zone => zone.traders.flat_map(trader => trader.openings))
  pieces = minutes.cut_by(openings)
  for at, piece in pieces {
    spec reached = minutes.reached(pieces, at)

    invariant minutes_by_key.values().sum()
      == (old minutes_by_key).values().sum() + reached - minutes.from
    invariant every tenant: TenantId {
      minutes_naming(minutes_by_key, tenant) - minutes_naming(old minutes_by_key, tenant)
        <= range_list(minutes.from, reached).count(minute => is_open_in(pools, tenant, minute))
    }

    key = key_at(zones, piece.from)
    prove every zone in zones {
      every trader in zone.traders { piece.is_uncut_by(trader.openings) }
    }

    prove every tenant: TenantId {
      if key.names(tenant) {
        every minute in piece.from..piece.to { is_open_in(pools, tenant, minute) }
      }
    }

    prove every tenant: TenantId {
      if key.names(tenant) {
        range_list(piece.from, piece.to).count(minute => is_open_in(pools, tenant, minute))
          == piece.to - piece.from
      }
    }

    proof range_list_join(minutes.from, piece.from, piece.to)

    spec before = minutes_by_key
    minutes_by_key.get_or_insert(key, 0) += piece.size()
    prove every tenant: TenantId {
      minutes_naming(minutes_by_key, tenant)
        == minutes_naming(before, tenant)
          + if key.names(tenant) { piece.to - piece.from } else { 0 }
    }
  }
}

fn zone_near(pool: Pool, minutes: Span) -> Zone {
  claim every trader in result.traders {
    pool.has_shop(trader.shop) and every span in trader.openings {
      every minute in span.from..span.to { trader.shop.was_open(minute) }
    }
  }

  var traders = List<Trader>()
  for room in pool.rooms {
    for shop in room.shops_during(days_reaching(minutes)) {
      traders.push(Trader { shop, area: room.unit.area, openings: shop.openings_near(minutes) })
    }
  }

  Zone { weight: pool.weight, traders }
}

// A zone with no shop open is left out, since the plant wasn't running for it. If that leaves no
// zones, the key has no weights, and so the landlord pays.
fn key_at(zones: [Zone], minute: Int) -> Key {
  claim every tenant: TenantId {
    if result.names(tenant) {
      any zone in zones {
        any trader in zone.traders {
          trader.shop.tenant == tenant
            and any span in trader.openings { span.from <= minute < span.to }
        }
      }
    }
  }

  var open_zones = List<Branch>()
  for zone in zones {
    var open_shops = List<Branch>(), last_open: (UnitId, TenantId)? = none
    for trader in zone.traders {
      // A record's last night may overlap the next one's first opening, and that's still one shop.
      shop = (trader.shop.unit, trader.shop.tenant)
      if any_has(trader.openings, minute) and last_open != shop {
        last_open = shop
        open_shops.push(Branch { weight: trader.area, key: :payer(:tenant(trader.shop.tenant)) })
      }
    }

    if not open_shops.is_empty() {
      open_zones.push(Branch { weight: zone.weight, key: :split(open_shops) })
    }
  }

  :split(open_zones)
}
