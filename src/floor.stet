// Keys that share a cost by floor area. A vacant unit keeps its weight, and the landlord pays its
// part.

import ./calendar { Span }
import ./key { Branch, Key, Weight }
import ./site { Pool, Spell }

// Weighs each shop by its area times the days that it was there.
pub fn by_area(pools: [Pool], days: Span) -> Key {
  by_time(pools, days, spell => spell.days.size())
}

fn by_time(pools: [Pool], days: Span, time_of: fn(Spell) -> Weight) -> Key {
  var zones = List<Branch>()
  for pool in pools {
    var shops = List<Branch>()
    for room in pool.rooms {
      for spell in room.spells(days) {
        shops.push(Branch { weight: room.area * time_of(spell), key: :payer(spell.payer()) })
      }
    }

    zones.push(Branch { weight: pool.weight, key: :split(shops) })
  }

  :split(zones)
}
