// Keys that share a cost by floor area. A vacant unit keeps its weight, and the landlord pays its
// part.

import ./calendar { Span, any_has }
import ./hours { Hours, Times, days_reaching, minutes_per_day }
import ./key { Branch, Key, Weight }
import ./site { Pool, Spell }

// Weighs each shop by its area times the days that it was there.
pub fn by_area(pools: [Pool], days: Span) -> Key {
  by_time(pools, days, spell => spell.days.size())
}

// Weighs each shop by its area times the minutes that it was open within the standard hours. A
// vacant unit counts for all of those, so a shop's leaving can't raise another's share.
pub fn by_hours(pools: [Pool], days: Span, standard_hours: Hours) -> Key {
  by_time(pools, days, spell => minutes_open(spell, standard_hours))
}

fn minutes_open(spell: Spell, standard_hours: Hours) -> Weight {
  var total = 0
  for day in spell.days.from..spell.days.to {
    minutes = Times { from: 0, to: minutes_per_day }.on(day)
    standard = standard_hours.openings(days_reaching(minutes))
    open = if spell.shop is some(shop) { shop.openings_near(minutes) } else { copy standard }
    for piece in minutes.cut_by(standard + open) {
      if any_has(standard, piece.from) and any_has(open, piece.from) { total += piece.size() }
    }
  }

  total
}

fn by_time(pools: [Pool], days: Span, time_of: fn(Spell) -> Weight) -> Key {
  var zones = List<Branch>()
  for pool in pools {
    var shops = List<Branch>()
    for room in pool.rooms {
      for spell in room.spells(days) {
        shops.push(Branch { weight: room.area * time_of(spell), key: :payer(spell.payer()) })
      }
    }

    zones.push(Branch { weight: pool.weight, key: :split(shops) })
  }

  :split(zones)
}
