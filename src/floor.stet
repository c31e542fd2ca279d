// Keys that share a cost by floor area. A vacant unit keeps its weight, and the landlord pays its
// part.

import ./calendar { Span }
import ./key { Branch, Key }
import ./site { Site }

// Weighs each shop by its area times the days that it was there.
pub fn by_area(site: Site, days: Span) -> Key {
  var branches = List<Branch>()
  for _, room in site.rooms {
    for spell in room.spells(days) {
      branches.push(Branch { weight: room.area * spell.days.size(), key: :payer(spell.payer()) })
    }
  }

  :split(branches)
}
