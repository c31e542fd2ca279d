// The concourse once it has been checked, with each shop filed under its unit. It knows nothing of
// the leases, so their terms can't affect how a cost is shared.

import ./books { Area, Concourse, Problem, Shop, UnitId }
import ./calendar { Span }
import ./key { Payer }

pub data Site { rooms: Map<UnitId, Room> }

// A unit, with its shops in order of their dates.
pub data Room { area: Area, shops: List<Shop> }

// Some days in which a unit had one shop, or none.
pub data Spell { days: Span, shop: read Shop? }

pub fn Site.new(concourse: Concourse) -> Site fails Problem {
  var rooms = Map<UnitId, Room>()
  for unit in concourse.units {
    if rooms.has(unit.id) { fail :duplicate_unit(unit.id) }
    rooms[unit.id] = Room { area: unit.area, shops: [] }
  }

  for shop in concourse.shops.sorted_by(shop => shop.occupancy.first) {
    edit room = rooms.get(shop.unit) else fail :unknown_unit(shop.unit)
    if room.shops.last() is some(previous) and previous.occupancy.last >= shop.occupancy.first {
      fail :let_twice(shop.unit)
    }

    room.shops.push(shop)
  }

  Site { rooms }
}

// Cuts some days wherever a shop moved in or out.
pub fn Room.spells(self, days: Span) -> List<Spell> {
  var spells = List<Spell>(), from = days.from
  for shop in @shops {
    stay = shop.occupancy.days().overlap(days) else continue
    if from < stay.from {
      spells.push(Spell { days: Span { from, to: stay.from }, shop: none })
    }

    spells.push(Spell { days: stay, shop })
    from = stay.to
  }

  if from < days.to {
    spells.push(Spell { days: Span { from, to: days.to }, shop: none })
  }

  spells
}

pub fn Spell.payer(self) -> Payer {
  if @shop is some(shop) { :tenant(shop.tenant) } else { :landlord(:vacant) }
}
