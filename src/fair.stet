// What the books say about each tenant's share, for the claims to compare with the code's answer.
// It reads only the caller's own records, and goes a day or a minute at a time. None of it is
// built.

import ./books { Concourse, Scope, Shop, Unit, UnitId }
import ./key { Payer, TenantId }

// Units that share one part of a cost.
pub spec data Zone { weight: Int, units: [Unit] }

// A scope has every unit in its zones, whether or not it's let.
pub spec fn zones(concourse: Concourse, scope: Scope) -> [Zone] {
  match scope {
    :everywhere => [Zone { weight: 1, units: concourse.units }]
    :zone(zone) => [Zone { weight: 1, units: concourse.units.filter(unit => unit.zone == zone) }]
    :plant(id) => {
      plant = concourse.plants.first_where(plant => plant.id == id) else return []
      plant.zones.map(served => Zone {
        weight: served.weight,
        units: concourse.units.filter(unit => unit.zone == served.zone),
      })
    }
  }
}

pub spec fn is_let_to(shops: [Shop], unit: UnitId, tenant: TenantId, day: Int) -> Bool {
  any shop in shops {
    shop.unit == unit and shop.tenant == tenant and shop.was_there(day)
  }
}

// No unit has two tenants on one day.
pub spec fn is_let_once(shops: [Shop]) -> Bool {
  every a in shops {
    every b in shops {
      a.unit != b.unit
        or a.tenant == b.tenant
        or a.occupancy.last.day_number() < b.occupancy.first.day_number()
        or b.occupancy.last.day_number() < a.occupancy.first.day_number()
    }
  }
}

pub spec fn holder(shops: [Shop], unit: UnitId, day: Int) -> Payer {
  if shops.first_where(shop => shop.unit == unit and shop.was_there(day)) is some(shop) {
    :tenant(shop.tenant)
  } else {
    :landlord(:vacant)
  }
}
