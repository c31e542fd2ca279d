// The key for plant that ran after hours. Every minute of running costs the same, and is shared
// among the shops that were open in that minute.

import ./books { Area, Run }
import ./calendar { Span, any_has }
import ./key { Branch, Key, TenantId, Weight }
import ./site { Pool }

// A pool's shops, with their openings around one run.
data Zone { weight: Weight, traders: List<Trader> }
data Trader { tenant: TenantId, area: Area, openings: List<Span> }

pub fn by_open_shops(pools: [Pool], runs: [Run]) -> Key {
  // Minutes that are shared in the same way are added up first, which keeps the key small.
  var minutes_by_key = Map<Key, Weight>()
  for run in runs {
    minutes = run.minutes()
    zones = pools.map(pool => zone_near(pool, minutes))
    openings = zones.flat_map(zone => zone.traders.flat_map(trader => trader.openings))
    for piece in minutes.cut_by(openings) {
      minutes_by_key.get_or_insert(key_at(zones, piece.from), 0) += piece.size()
    }
  }

  :split(minutes_by_key.map((key, weight) => Branch { weight, key }))
}

fn zone_near(pool: Pool, minutes: Span) -> Zone {
  var traders = List<Trader>()
  for room in pool.rooms {
    for shop in room.shops {
      traders.push(Trader {
        tenant: shop.tenant,
        area: room.area,
        openings: shop.openings_near(minutes),
      })
    }
  }

  Zone { weight: pool.weight, traders }
}

// A zone with no shop open is left out, since the plant wasn't running for it. If that leaves no
// zones, the key has no weights, and so the landlord pays.
fn key_at(zones: [Zone], minute: Int) -> Key {
  var open_zones = List<Branch>()
  for zone in zones {
    var open_shops = List<Branch>()
    for trader in zone.traders {
      if any_has(trader.openings, minute) {
        open_shops.push(Branch { weight: trader.area, key: :payer(:tenant(trader.tenant)) })
      }
    }

    if not open_shops.is_empty() {
      open_zones.push(Branch { weight: zone.weight, key: :split(open_shops) })
    }
  }

  :split(open_zones)
}
