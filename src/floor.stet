// Keys that share a cost by floor area. A vacant unit keeps its weight, and the landlord pays its
// part.

import ./books { Concourse, Problem, Scope, Unit, UnitId }
import ./calendar { Span }
import ./fair { Time }
import ./key { Ask, Branch, Key, Tally, TenantId, fraction, part_of }
import ./site { Pool, Room, Site }

part proofs/floor

pub spec fn is_by_floor(key: Key, concourse: Concourse, scope: Scope, time: Time) -> Bool {
  every ask: Ask {
    key.part(ask.tenant, ask.amount)
      == fair.by_floor(concourse, scope, time, ask.tenant, ask.amount)
  }
}

// The tally has just the unit's time.
pub spec fn is_time_of(tally: Tally, concourse: Concourse, unit: UnitId, time: Time) -> Bool {
  (shops, standard) = (concourse.shops, concourse.standard_hours)
  tally.total() == fair.whole_time(shops, standard, unit, time) and every tenant: TenantId {
    tally.of(tenant) == fair.own_time(shops, standard, unit, time, tenant)
  }
}

// Each of the pool's rooms has its time.
pub spec fn are_times_of(times: [Tally], pool: Pool, concourse: Concourse, time: Time) -> Bool {
  times.size == pool.rooms.size
    and every at, room in pool.rooms { is_time_of(times[at], concourse, room.unit.id, time) }
}

// The pools are the scope's, and each has its rooms' times.
pub spec fn are_times_in(
  times: [List<Tally>],
  pools: [Pool],
  concourse: Concourse,
  scope: Scope,
  time: Time,
) -> Bool {
  served = fair.zones(concourse, scope)
  times.size == pools.size == served.size and every at, pool in pools {
    pool.is_for(served[at], concourse.shops) and are_times_of(times[at], pool, concourse, time)
  }
}

// Weighs the pools, and then each one's rooms by floor area times time. `times` has a list for each
// pool, with a tally for each of its rooms, so it's the caller that says what time counts.
pub fn by_floor(pools: [Pool], times: [List<Tally>]) -> Key {
  claim every concourse: Concourse {
    every scope: Scope {
      every time: Time {
        if are_times_in(times, pools, concourse, scope, time) {
          is_by_floor(result, concourse, scope, time)
        }
      }
    }
  } by {
    if result is :split(branches) and are_times_in(times, pools, concourse, scope, time) {
      zones_add_up(branches, pools, concourse, scope, time)
    }
  }

  zones = List.filled_by(pools.size, at => Branch {
    weight: pools[at].weight,
    key: pool_key(pools[at], times[at]),
  })

  :split(zones)
}

fn pool_key(pool: Pool, times: [Tally]) -> Key {
  claim every concourse: Concourse {
    every time: Time {
      if are_times_of(times, pool, concourse, time) { is_key_for(result, pool, concourse, time) }
    }
  }

  spec units = pool.rooms.map(room => room.unit)
  var shops = List<Branch>()
  for at, room in pool.rooms {
    invariant every concourse: Concourse {
      every time: Time {
        if are_times_of(times, pool, concourse, time) {
          are_branches_for(shops, units[..at], concourse, time)
        }
      }
    }

    shops.append(times[at].branches(room.unit.area))
  }

  :split(shops)
}

// Returns the key by floor area times days.
pub fn by_area(site: Site, scope: Scope, days: Span) -> Key fails Problem {
  claim if succeeds { is_by_floor(result, site.concourse, scope, :days(days)) }

  pools = site.pools(scope)
  times = pools.map(pool => pool.rooms.map(room => days_held(room, days)))
  prove are_times_in(times, pools, site.concourse, scope, :days(days))
  by_floor(pools, times)
}

fn days_held(room: Room, days: Span) -> Tally {
  claim every concourse: Concourse {
    if room.is_in(concourse.shops) and fair.is_let_once(concourse.shops) {
      is_time_of(result, concourse, room.unit.id, :days(days))
    }
  } by {
    days_are_the_same(room, concourse, days)
  }

  spells = room.spells(days)
  var tally = Tally {}
  for at, spell in spells {
    spec reached = days.reached(spells.map(each => each.days), at)

    invariant tally.total() == reached - days.from
    invariant every tenant: TenantId {
      tally.of(tenant) == days_of(room, tenant, days.from, reached)
    }

    prove spell.days.from == reached

    prove every tenant: TenantId {
      days_of(room, tenant, days.from, spell.days.to)
        == days_of(room, tenant, days.from, reached) + days_of(room, tenant, reached, spell.days.to)
    }

    tally.add(spell.payer, spell.days.size())
  }

  tally
}
