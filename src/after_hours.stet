// The key for plant that ran after hours. Every minute of running costs the same, and is shared
// among the shops that were open in that minute.

import ./books { Area, Run, Shop, UnitId }
import ./calendar { Span, any_has }
import ./key { Branch, Key, TenantId, Weight }
import ./site { Pool }

// A pool's shops, with their openings around one run.
data Zone { weight: Weight, traders: List<Trader> }
data Trader { shop: read Shop, area: Area, openings: List<Span> }

spec fn traded(pools: [Pool], tenant: TenantId, runs: [Run]) -> Bool {
  any pool in pools {
    any shop: Shop {
      pool.has_shop(shop) and shop.tenant == tenant and shop.was_open_during(runs)
    }
  }
}

pub fn by_open_shops(pools: [Pool], runs: [Run]) -> Key {
  claim every tenant: TenantId {
    if result.names(tenant) { traded(pools, tenant, runs) }
  }

  // Minutes that are shared in the same way are added up first, which keeps the key small.
  var minutes_by_key = Map<Key, Weight>()
  for run in runs {
    invariant every key, _ in minutes_by_key {
      every tenant: TenantId {
        if key.names(tenant) { traded(pools, tenant, runs) }
      }
    }

    minutes = run.minutes()
    zones = pools.map(pool => zone_near(pool, minutes))
    openings = zones.flat_map(zone => zone.traders.flat_map(trader => trader.openings))
    for piece in minutes.cut_by(openings) {
      invariant every key, _ in minutes_by_key {
        every tenant: TenantId {
          if key.names(tenant) { traded(pools, tenant, runs) }
        }
      }

      key = key_at(zones, piece.from)
      prove every zone in zones {
        every trader in zone.traders {
          if any span in trader.openings { span.from <= piece.from < span.to } {
            trader.shop.was_open_during(runs)
          }
        }
      }

      prove every tenant: TenantId {
        if key.names(tenant) { traded(pools, tenant, runs) }
      }

      minutes_by_key.get_or_insert(key, 0) += piece.size()
    }
  }

  :split(minutes_by_key.map((key, weight) => Branch { weight, key }))
}

fn zone_near(pool: Pool, minutes: Span) -> Zone {
  claim every trader in result.traders {
    pool.has_shop(trader.shop) and every span in trader.openings {
      every minute in span.from..span.to { trader.shop.was_open(minute) }
    }
  }

  var traders = List<Trader>()
  for room in pool.rooms {
    for shop in room.shops {
      traders.push(Trader { shop, area: room.unit.area, openings: shop.openings_near(minutes) })
    }
  }

  Zone { weight: pool.weight, traders }
}

// A zone with no shop open is left out, since the plant wasn't running for it. If that leaves no
// zones, the key has no weights, and so the landlord pays.
fn key_at(zones: [Zone], minute: Int) -> Key {
  claim every tenant: TenantId {
    if result.names(tenant) {
      any zone in zones {
        any trader in zone.traders {
          trader.shop.tenant == tenant
            and any span in trader.openings { span.from <= minute < span.to }
        }
      }
    }
  }

  var open_zones = List<Branch>()
  for zone in zones {
    var open_shops = List<Branch>(), last_open: (UnitId, TenantId)? = none
    for trader in zone.traders {
      // A record's last night may overlap the next one's first opening, and that's still one shop.
      shop = (trader.shop.unit, trader.shop.tenant)
      if any_has(trader.openings, minute) and last_open != shop {
        last_open = shop
        open_shops.push(Branch { weight: trader.area, key: :payer(:tenant(trader.shop.tenant)) })
      }
    }

    if not open_shops.is_empty() {
      open_zones.push(Branch { weight: zone.weight, key: :split(open_shops) })
    }
  }

  :split(open_zones)
}
