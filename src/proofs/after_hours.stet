// Lemmas that limit a tenant's share to the minutes in which it was open, and that work up from one
// unit's minute to its exact share.

part of after_hours

proof fn open_means_served(
  pools: [Pool],
  concourse: Concourse,
  scope: Scope,
  tenant: TenantId,
  minute: Int,
) {
  spec zones = fair.zones(concourse, scope)

  require pools.size == zones.size
    and every at, pool in pools { pool.is_for(zones[at], concourse.shops) }

  claim if is_open_in(pools, tenant, minute) { fair.was_served(concourse, scope, tenant, minute) }
}

proof fn adds_a_piece(
  start: Blend,
  before: Blend,
  after: Blend,
  key: Key,
  pools: [Pool],
  tenant: TenantId,
  from: Int,
  piece: Span,
) {
  require from <= piece.from <= piece.to
  require paid_while_open(start, before, pools, tenant, from, piece.from)
  require after.of(tenant)
    == before.of(tenant) + (piece.to - piece.from) * key.part(tenant, start.amount)
  require if key.names(tenant) {
    every minute in piece.from..piece.to { is_open_in(pools, tenant, minute) }
  }

  claim paid_while_open(start, after, pools, tenant, from, piece.to)

  part_is_limited(key, tenant, start.amount)
  open = range_list(piece.from, piece.to).count(minute => is_open_in(pools, tenant, minute))
  prove if key.names(tenant) { open == piece.to - piece.from }
}

proof fn adds_a_run(
  before: Blend,
  after: Blend,
  pools: [Pool],
  concourse: Concourse,
  scope: Scope,
  done: [Run],
  run: Run,
  tenant: TenantId,
) {
  spec zones = fair.zones(concourse, scope)

  require pools.size == zones.size
    and every at, pool in pools { pool.is_for(zones[at], concourse.shops) }
  require after.amount == before.amount
    and paid_while_served(before, concourse, scope, done, tenant)
  require paid_while_open(before, after, pools, tenant, run.minutes().from, run.minutes().to)

  claim paid_while_served(after, concourse, scope, done + [run], tenant)

  minutes = fair.minutes_of(run)
  prove every minute in minutes {
    if is_open_in(pools, tenant, minute) { fair.was_served(concourse, scope, tenant, minute) }
  } by {
    open_means_served(pools, concourse, scope, tenant, minute)
  }

  open = minutes.count(minute => is_open_in(pools, tenant, minute))
  served = fair.minutes_served(concourse, scope, done, tenant)
  now_served = fair.minutes_served(concourse, scope, done + [run], tenant)
  limits_add_up(before.amount, before.of(tenant), after.of(tenant), served, open, now_served)
}

proof fn limits_add_up(amount: Int, before: Int, after: Int, first: Int, second: Int, both: Int) {
  require 0 <= first and 0 <= second and first + second <= both
  require is_up_to(before, amount * first) and is_up_to(after - before, amount * second)
  claim is_up_to(after, amount * both)
}

// There's a trader for each of these tenants, which is open in this minute if the tenant's shop is.
spec fn are_shops(traders: [Trader], tenants: [TenantId], room: Room, minute: Int) -> Bool {
  are_distinct(tenants) and traders.size == tenants.size and every at, trader in traders {
    trader.payer == :tenant(tenants[at])
      and trader.area == room.unit.area
      and is_within(minute, trader.openings)
        == fair.is_open(room.shops, room.unit.id, tenants[at], minute)
  }
}

spec fn is_open_among(payer: Payer, tenants: [TenantId], room: Room, minute: Int) -> Bool {
  payer is :tenant(tenant)
    and tenants.has(tenant)
    and fair.is_open(room.shops, room.unit.id, tenant, minute)
}

proof fn area_of_shops(
  traders: [Trader],
  tenants: [TenantId],
  room: Room,
  minute: Int,
  now: Payer,
  last: Payer,
) {
  require are_shops(traders, tenants, room, minute)
  require every tenant in tenants {
    if fair.is_open(room.shops, room.unit.id, tenant, minute) {
      now == :tenant(tenant) or last == :tenant(tenant)
    }
  }

  decreases tenants.size

  claim area_at(traders, minute)
    == (if is_open_among(now, tenants, room, minute) { Int(room.unit.area) } else { 0 })
      + if last != now and is_open_among(last, tenants, room, minute) {
        Int(room.unit.area)
      } else {
        0
      }

  if tenants.size > 0 {
    area_of_shops(traders[..tenants.size - 1], tenants[..tenants.size - 1], room, minute, now, last)
  }
}

proof fn part_of_shops(traders: [Trader], tenants: [TenantId], room: Room, minute: Int, ask: Ask) {
  require are_shops(traders, tenants, room, minute)
  decreases tenants.size

  claim part_at(traders, minute, ask)
    == if is_open_among(:tenant(ask.tenant), tenants, room, minute) {
      fraction(ask.amount, room.unit.area, ask.whole)
    } else {
      0
    }

  if tenants.size > 0 {
    part_of_shops(traders[..tenants.size - 1], tenants[..tenants.size - 1], room, minute, ask)
  }
}

// The shops account for all of the unit, unless it's vacant and none of them is open.
spec fn leave_the_vacancy(shops: [Trader], room: Room, concourse: Concourse, minute: Int) -> Bool {
  is_empty = floor.is_vacant(room, concourse.standard_hours, minute)
    and not any shop in shops { is_within(minute, shop.openings) }
  area_at(shops, minute) + (if is_empty { Int(room.unit.area) } else { 0 })
      == fair.area_served(concourse, [room.unit], minute)
    and every ask: Ask {
      part_at(shops, minute, ask)
        == fair.for_open_shops(concourse, [room.unit], minute, ask.tenant, ask.amount, ask.whole)
    }
}

proof fn shops_in_a_unit(
  tenants: [TenantId],
  shops: [Trader],
  room: Room,
  concourse: Concourse,
  minute: Int,
) {
  require room.is_in(concourse.shops) and fair.is_let_once(concourse.shops)
  require are_shops(shops, tenants, room, minute)
  require every tenant: TenantId {
    if fair.is_open(room.shops, room.unit.id, tenant, minute) { tenants.has(tenant) }
  }

  claim leave_the_vacancy(shops, room, concourse, minute)

  day = minute.floor_div(1440)
  (now, last) =
    (fair.holder(room.shops, room.unit.id, day), fair.holder(room.shops, room.unit.id, day - 1))

  area_of_shops(shops, tenants, room, minute, now, last)
  prove (any shop in shops { is_within(minute, shop.openings) })
    == (is_open_among(now, tenants, room, minute) or is_open_among(last, tenants, room, minute))
  tells_the_same(room, concourse.shops, minute)
  tells_the_same(room, concourse.shops, day)
  tells_the_same(room, concourse.shops, day - 1)
  prove every ask: Ask {
    part_at(shops, minute, ask)
      == fair.for_open_shops(concourse, [room.unit], minute, ask.tenant, ask.amount, ask.whole)
  } by {
    part_of_shops(shops, tenants, room, minute, ask)
  }
}

// Nothing opens or closes within the piece, so its first minute speaks for all of it.
proof fn zone_in_a_piece(
  zone: Zone,
  served: fair.Zone,
  concourse: Concourse,
  piece: Span,
  minute: Int,
  ask: Ask,
) {
  require piece.from <= minute < piece.to
    and every trader in zone.traders { piece.is_uncut_by(trader.openings) }
  require zone.weight == served.weight and counts_as(zone.traders, served.units, concourse, minute)

  claim weight_at(zone, piece.from) == fair.weight_served(concourse, served, minute)
  claim zone_part_at(zone, piece.from, ask)
    == fair.through_zone(concourse, served, minute, ask.tenant, ask.amount, ask.whole)

  prove every trader in zone.traders {
    is_within(minute, trader.openings) == is_within(piece.from, trader.openings)
  }
}

proof fn minute_in_a_piece(
  zones: [Zone],
  served: [fair.Zone],
  concourse: Concourse,
  piece: Span,
  minute: Int,
  tenant: TenantId,
  amount: Int,
) {
  require piece.from <= minute < piece.to
  require every zone in zones {
    every trader in zone.traders { piece.is_uncut_by(trader.openings) }
  }

  require zones.size == served.size and every at, zone in zones {
    zone.weight == served[at].weight
      and counts_as(zone.traders, served[at].units, concourse, minute)
  }

  claim key_part_at(zones, piece.from, tenant, amount)
    == fair.for_minute(concourse, served, minute, tenant, amount)

  ask = Ask { tenant, amount, whole: zones.sum(zone => weight_at(zone, piece.from)) }
  prove every at, zone in zones {
    weight_at(zone, piece.from) == fair.weight_served(concourse, served[at], minute)
      and zone_part_at(zone, piece.from, ask)
        == fair.through_zone(concourse, served[at], minute, tenant, amount, ask.whole)
  } by {
    zone_in_a_piece(zone, served[at], concourse, piece, minute, ask)
  }
}

proof fn shares_a_piece(
  zones: [Zone],
  pools: [Pool],
  concourse: Concourse,
  minutes: Span,
  piece: Span,
  tenant: TenantId,
  amount: Int,
) {
  require minutes.from <= piece.from <= piece.to <= minutes.to
  require every zone in zones {
    every trader in zone.traders { piece.is_uncut_by(trader.openings) }
  }

  require zones.size == pools.size and every at, zone in zones {
    zone.weight == pools[at].weight
      and stand_for(zone.traders, as_zone(pools[at]).units, concourse, minutes)
  }

  claim due(pools, concourse, tenant, amount, minutes.from, piece.to)
    == due(pools, concourse, tenant, amount, minutes.from, piece.from)
      + (piece.to - piece.from) * key_part_at(zones, piece.from, tenant, amount)

  served = pools.map(as_zone)
  part = key_part_at(zones, piece.from, tenant, amount)
  prove every minute in range_list(piece.from, piece.to) {
    fair.for_minute(concourse, served, minute, tenant, amount) == part
  } by {
    minute_in_a_piece(zones, served, concourse, piece, minute, tenant, amount)
  }

  prove due(pools, concourse, tenant, amount, piece.from, piece.to)
    == (piece.to - piece.from) * part
  range_list_join(minutes.from, piece.from, piece.to)
}

proof fn zone_in_any_order(
  a: fair.Zone,
  b: fair.Zone,
  concourse: Concourse,
  minute: Int,
  ask: Ask,
) {
  require a.weight == b.weight and is_permutation(a.units, b.units)
  claim fair.weight_served(concourse, a, minute) == fair.weight_served(concourse, b, minute)
  claim fair.through_zone(concourse, a, minute, ask.tenant, ask.amount, ask.whole)
    == fair.through_zone(concourse, b, minute, ask.tenant, ask.amount, ask.whole)
}

proof fn minute_in_any_order(
  a: [fair.Zone],
  b: [fair.Zone],
  concourse: Concourse,
  minute: Int,
  tenant: TenantId,
  amount: Int,
) {
  require a.size == b.size and every at, zone in a {
    zone.weight == b[at].weight and is_permutation(zone.units, b[at].units)
  }

  claim fair.for_minute(concourse, a, minute, tenant, amount)
    == fair.for_minute(concourse, b, minute, tenant, amount)

  whole = a.sum(zone => fair.weight_served(concourse, zone, minute))
  prove every at, zone in a {
    fair.weight_served(concourse, zone, minute) == fair.weight_served(concourse, b[at], minute)
      and fair.through_zone(concourse, zone, minute, tenant, amount, whole)
        == fair.through_zone(concourse, b[at], minute, tenant, amount, whole)
  } by {
    zone_in_any_order(zone, b[at], concourse, minute, Ask { tenant, amount, whole })
  }
}

proof fn shares_a_run(
  pools: [Pool],
  concourse: Concourse,
  scope: Scope,
  done: [Run],
  run: Run,
  tenant: TenantId,
  amount: Int,
) {
  spec zones = fair.zones(concourse, scope)

  require pools.size == zones.size
    and every at, pool in pools { pool.is_for(zones[at], concourse.shops) }

  claim fair.for_runs(concourse, scope, done + [run], tenant, amount)
    == fair.for_runs(concourse, scope, done, tenant, amount)
      + due(pools, concourse, tenant, amount, run.minutes().from, run.minutes().to)

  prove every minute in fair.minutes_of(run) {
    fair.for_minute(concourse, pools.map(as_zone), minute, tenant, amount)
      == fair.for_minute(concourse, zones, minute, tenant, amount)
  } by {
    minute_in_any_order(pools.map(as_zone), zones, concourse, minute, tenant, amount)
  }
}
