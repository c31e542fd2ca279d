// Lemmas for the keys by floor area.

part of floor

// Applies the claim of `by_floor` to one tenant and amount.
pub proof fn answers(key: Key, concourse: Concourse, scope: Scope, time: Time, ask: Ask) {
  require is_by_floor(key, concourse, scope, time)
  claim key.part(ask.tenant, ask.amount)
    == fair.by_floor(concourse, scope, time, ask.tenant, ask.amount)
}

spec fn days_of(room: Room, tenant: TenantId, from: Int, to: Int) -> Int {
  range_list(from, to).count(day => fair.holder(room.shops, room.unit.id, day) == :tenant(tenant))
}

proof fn days_are_the_same(room: Room, concourse: Concourse, days: Span) {
  require room.is_in(concourse.shops) and fair.is_let_once(concourse.shops)
  claim every tenant: TenantId {
    days_of(room, tenant, days.from, days.to)
      == fair.own_time(concourse.shops, concourse.standard_hours, room.unit.id, :days(days), tenant)
  }

  prove every day in days.from..days.to {
    every tenant: TenantId {
      fair.is_let_to(concourse.shops, room.unit.id, tenant, day)
        == (fair.holder(room.shops, room.unit.id, day) == :tenant(tenant))
    }
  }
}

// The branches weigh each unit, and each tenant's part of it, by area times time.
spec fn are_branches_for(shops: [Branch], units: [Unit], concourse: Concourse, time: Time) -> Bool {
  shops.sum(shop => shop.weight) == units.sum(
    unit => unit.area * fair.whole_time(concourse.shops, concourse.standard_hours, unit.id, time)
  )
    and every ask: Ask {
      part_of(shops, ask) == units.sum(
        unit => fraction(
          ask.amount,
          unit.area
            * fair.own_time(concourse.shops, concourse.standard_hours, unit.id, time, ask.tenant),
          ask.whole,
        )
      )
    }
}

spec fn is_key_for(key: Key, pool: Pool, concourse: Concourse, time: Time) -> Bool {
  every ask: Ask {
    key.part(ask.tenant, ask.amount)
      == fair.in_zone(concourse, pool.rooms.map(room => room.unit), time, ask.tenant, ask.amount)
  }
}

proof fn is_for_any_order(
  key: Key,
  pool: Pool,
  zone: fair.Zone,
  concourse: Concourse,
  time: Time,
  ask: Ask,
) {
  require is_key_for(key, pool, concourse, time) and pool.is_for(zone, concourse.shops)
  claim key.part(ask.tenant, ask.amount)
    == fair.in_zone(concourse, zone.units, time, ask.tenant, ask.amount)
}

proof fn zones_add_up(
  zones: [Branch],
  pools: [Pool],
  concourse: Concourse,
  scope: Scope,
  time: Time,
) {
  spec served = fair.zones(concourse, scope)

  require zones.size == pools.size == served.size and every at, pool in pools {
    pool.is_for(served[at], concourse.shops)
      and zones[at].weight == pool.weight
      and is_key_for(zones[at].key, pool, concourse, time)
  }

  claim is_by_floor(:split(zones), concourse, scope, time)

  whole = zones.sum(zone => zone.weight)
  prove whole == served.sum(zone => zone.weight)
  prove every ask: Ask {
    every at, zone in zones {
      amount = fraction(ask.amount, zone.weight, whole)
      zone.key.part(ask.tenant, amount)
        == fair.in_zone(concourse, served[at].units, time, ask.tenant, amount)
    }
  } by {
    is_for_any_order(zone.key, pools[at], served[at], concourse, time, Ask {
      ..ask,
      amount: fraction(ask.amount, zone.weight, whole),
    })
  }

  prove every ask: Ask {
    part_of(zones, Ask { ..ask, whole })
      == fair.by_floor(concourse, scope, time, ask.tenant, ask.amount)
  }
}
