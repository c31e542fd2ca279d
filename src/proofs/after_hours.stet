// The terms and lemmas for the claims about a log. They work up from one unit's minute, through a
// piece of a day, to a tenant's exact share and its limit.

part of after_hours

spec fn area_at(traders: [Trader], minute: Int) -> Int {
  traders.sum(trader => if is_within(minute, trader.openings) { Int(trader.area) } else { 0 })
}

spec fn part_at(traders: [Trader], minute: Int, ask: Ask) -> Int {
  traders.sum(
    trader => if trader.payer == :tenant(ask.tenant) and is_within(minute, trader.openings) {
      fraction(ask.amount, trader.area, ask.whole)
    } else {
      0
    }
  )
}

// In this minute, the traders count just as the books say that the units do.
spec fn counts_as(traders: [Trader], units: [Unit], concourse: Concourse, minute: Int) -> Bool {
  area_at(traders, minute) == fair.area_served(concourse, units, minute) and every ask: Ask {
    part_at(traders, minute, ask)
      == fair.for_open_shops(concourse, units, minute, ask.tenant, ask.amount, ask.whole)
  }
}

spec fn stand_for(traders: [Trader], units: [Unit], concourse: Concourse, minutes: Span) -> Bool {
  every minute in minutes.from..minutes.to { counts_as(traders, units, concourse, minute) }
}

// There's a trader for each of these tenants, which is open in this minute if the tenant's shop is.
spec fn are_shops(traders: [Trader], tenants: [TenantId], room: Room, minute: Int) -> Bool {
  are_distinct(tenants) and traders.size == tenants.size and every at, trader in traders {
    trader.payer == :tenant(tenants[at])
      and trader.area == room.unit.area
      and is_within(minute, trader.openings)
        == fair.is_open(room.shops, room.unit.id, tenants[at], minute)
  }
}

spec fn is_open_among(payer: Payer, tenants: [TenantId], room: Room, minute: Int) -> Bool {
  payer is :tenant(tenant)
    and tenants.has(tenant)
    and fair.is_open(room.shops, room.unit.id, tenant, minute)
}

proof fn area_of_shops(
  traders: [Trader],
  tenants: [TenantId],
  room: Room,
  minute: Int,
  now: Payer,
  last: Payer,
) {
  require are_shops(traders, tenants, room, minute)
  require every tenant in tenants {
    if fair.is_open(room.shops, room.unit.id, tenant, minute) {
      now == :tenant(tenant) or last == :tenant(tenant)
    }
  }

  decreases tenants.size

  claim area_at(traders, minute)
    == (if is_open_among(now, tenants, room, minute) { Int(room.unit.area) } else { 0 })
      + if last != now and is_open_among(last, tenants, room, minute) {
        Int(room.unit.area)
      } else {
        0
      }

  if tenants.size > 0 {
    area_of_shops(traders[..tenants.size - 1], tenants[..tenants.size - 1], room, minute, now, last)
  }
}

proof fn part_of_shops(traders: [Trader], tenants: [TenantId], room: Room, minute: Int, ask: Ask) {
  require are_shops(traders, tenants, room, minute)
  decreases tenants.size

  claim part_at(traders, minute, ask)
    == if is_open_among(:tenant(ask.tenant), tenants, room, minute) {
      fraction(ask.amount, room.unit.area, ask.whole)
    } else {
      0
    }

  if tenants.size > 0 {
    part_of_shops(traders[..tenants.size - 1], tenants[..tenants.size - 1], room, minute, ask)
  }
}

// The shops account for all of the unit, unless it's vacant and none of them is open.
spec fn leave_the_vacancy(shops: [Trader], room: Room, concourse: Concourse, minute: Int) -> Bool {
  is_empty = nights.is_vacant(room, concourse.standard_hours, minute)
    and not any shop in shops { is_within(minute, shop.openings) }
  area_at(shops, minute) + (if is_empty { Int(room.unit.area) } else { 0 })
      == fair.area_served(concourse, [room.unit], minute)
    and every ask: Ask {
      part_at(shops, minute, ask)
        == fair.for_open_shops(concourse, [room.unit], minute, ask.tenant, ask.amount, ask.whole)
    }
}

proof fn shops_in_a_unit(
  tenants: [TenantId],
  shops: [Trader],
  room: Room,
  concourse: Concourse,
  minute: Int,
) {
  require room.is_in(concourse.shops) and fair.is_let_once(concourse.shops)
  require are_shops(shops, tenants, room, minute)
  require every tenant: TenantId {
    if fair.is_open(room.shops, room.unit.id, tenant, minute) { tenants.has(tenant) }
  }

  claim leave_the_vacancy(shops, room, concourse, minute)

  day = minute.floor_div(1440)
  (now, last) =
    (fair.holder(room.shops, room.unit.id, day), fair.holder(room.shops, room.unit.id, day - 1))

  area_of_shops(shops, tenants, room, minute, now, last)
  tells_the_same(room, concourse.shops, minute)
  tells_the_same(room, concourse.shops, day)
  tells_the_same(room, concourse.shops, day - 1)
  prove every ask: Ask {
    part_at(shops, minute, ask)
      == fair.for_open_shops(concourse, [room.unit], minute, ask.tenant, ask.amount, ask.whole)
  } by {
    part_of_shops(shops, tenants, room, minute, ask)
  }
}

spec fn has_all_shops(pool: Pool, concourse: Concourse) -> Bool {
  fair.is_let_once(concourse.shops) and every room in pool.rooms { room.is_in(concourse.shops) }
}

spec fn as_zone(pool: Pool) -> fair.Zone {
  fair.Zone { weight: pool.weight, units: pool.rooms.map(room => room.unit) }
}

spec fn weight_at(zone: Zone, minute: Int) -> Int {
  if area_at(zone.traders, minute) > 0 { zone.weight } else { 0 }
}

spec fn zone_part_at(zone: Zone, minute: Int, ask: Ask) -> Int {
  part_at(zone.traders, minute, Ask {
    tenant: ask.tenant,
    amount: fraction(ask.amount, weight_at(zone, minute), ask.whole),
    whole: area_at(zone.traders, minute),
  })
}

spec fn key_part_at(zones: [Zone], minute: Int, tenant: TenantId, amount: Int) -> Int {
  whole = zones.sum(zone => weight_at(zone, minute))
  zones.sum(zone => zone_part_at(zone, minute, Ask { tenant, amount, whole }))
}

// Nothing opens or closes within the piece, so its first minute speaks for all of it.
proof fn zone_in_a_piece(
  zone: Zone,
  served: fair.Zone,
  concourse: Concourse,
  piece: Span,
  minute: Int,
  ask: Ask,
) {
  require piece.from <= minute < piece.to
    and every trader in zone.traders { piece.is_uncut_by(trader.openings) }
  require zone.weight == served.weight and counts_as(zone.traders, served.units, concourse, minute)

  claim weight_at(zone, piece.from) == fair.weight_served(concourse, served, minute)
  claim zone_part_at(zone, piece.from, ask)
    == fair.through_zone(concourse, served, minute, ask.tenant, ask.amount, ask.whole)

  prove every trader in zone.traders {
    is_within(minute, trader.openings) == is_within(piece.from, trader.openings)
  }
}

proof fn minute_in_a_piece(
  zones: [Zone],
  served: [fair.Zone],
  concourse: Concourse,
  piece: Span,
  minute: Int,
  tenant: TenantId,
  amount: Int,
) {
  require piece.from <= minute < piece.to
  require every zone in zones {
    every trader in zone.traders { piece.is_uncut_by(trader.openings) }
  }

  require zones.size == served.size and every at, zone in zones {
    zone.weight == served[at].weight
      and counts_as(zone.traders, served[at].units, concourse, minute)
  }

  claim key_part_at(zones, piece.from, tenant, amount)
    == fair.for_minute(concourse, served, minute, tenant, amount)

  ask = Ask { tenant, amount, whole: zones.sum(zone => weight_at(zone, piece.from)) }
  prove every at, zone in zones {
    weight_at(zone, piece.from) == fair.weight_served(concourse, served[at], minute)
      and zone_part_at(zone, piece.from, ask)
        == fair.through_zone(concourse, served[at], minute, tenant, amount, ask.whole)
  } by {
    zone_in_a_piece(zone, served[at], concourse, piece, minute, ask)
  }
}

proof fn shares_a_piece(
  zones: [Zone],
  pools: [Pool],
  concourse: Concourse,
  minutes: Span,
  piece: Span,
  tenant: TenantId,
  amount: Int,
) {
  require minutes.from <= piece.from <= piece.to <= minutes.to
  require every zone in zones {
    every trader in zone.traders { piece.is_uncut_by(trader.openings) }
  }

  require zones.size == pools.size and every at, zone in zones {
    zone.weight == pools[at].weight
      and stand_for(zone.traders, as_zone(pools[at]).units, concourse, minutes)
  }

  claim every minute in piece.from..piece.to {
    fair.for_minute(concourse, pools.map(as_zone), minute, tenant, amount)
      == key_part_at(zones, piece.from, tenant, amount)
  } by {
    minute_in_a_piece(zones, pools.map(as_zone), concourse, piece, minute, tenant, amount)
  }
}

// Returns each minute of running before this one, once for each run that has it.
spec fn ran_before(log: [Span], until: Int) -> [Int] {
  log.flat_map(run => range_list(run.from, min(run.to, until)))
}

// Returns each minute of running in a piece, once for each run that has it.
spec fn ran_in(log: [Span], piece: Span) -> [Int] {
  log.flat_map(run => range_list(max(run.from, piece.from), min(run.to, piece.to)))
}

proof fn nothing_ran_before(log: [Span], until: Int) {
  require every run in log { until <= run.from }
  claim ran_before(log, until).size == 0

  if log.size > 0 { nothing_ran_before(log[..log.size - 1], until) }
}

proof fn runs_on(log: [Span], piece: Span) {
  require piece.from <= piece.to
  claim is_permutation(ran_before(log, piece.to), ran_before(log, piece.from) + ran_in(log, piece))
  claim every minute in ran_in(log, piece) { piece.from <= minute < piece.to }

  if log.last() is some(run) {
    runs_on(log[..log.size - 1], piece)
    prove range_list(run.from, min(run.to, piece.to))
      == range_list(run.from, min(run.to, piece.from))
        + range_list(max(run.from, piece.from), min(run.to, piece.to))
  }
}

// Only the runs that reach into a day can be in a piece of it.
proof fn weighs_a_piece(log: [Span], minutes: Span, piece: Span) {
  require minutes.from <= piece.from <= piece.to <= minutes.to

  spec running = log.filter(run => run.overlap(minutes) is not none)
  claim ran_in(log, piece).size == ran_in(running, piece).size
  claim ran_before(log, piece.to).size == ran_before(log, piece.from).size + ran_in(log, piece).size

  if log.size > 0 { weighs_a_piece(log[..log.size - 1], minutes, piece) }
}

spec fn is_open_in(pools: [Pool], tenant: TenantId, minute: Int) -> Bool {
  any pool in pools {
    any room in pool.rooms { fair.is_open(room.shops, room.unit.id, tenant, minute) }
  }
}

// The tenant's total is that of its parts of these minutes, and no more than the whole amount for
// each in which it was open.
spec fn has_paid(
  blend: Blend,
  pools: [Pool],
  concourse: Concourse,
  minutes: [Int],
  tenant: TenantId,
) -> Bool {
  zones = pools.map(as_zone)
  open = minutes.count(minute => is_open_in(pools, tenant, minute))
  blend.of(tenant)
      == minutes.sum(minute => fair.for_minute(concourse, zones, minute, tenant, blend.amount))
    and is_up_to(blend.of(tenant), blend.amount * open)
}

spec fn has_shared(blend: Blend, pools: [Pool], concourse: Concourse, minutes: [Int]) -> Bool {
  blend.weight == minutes.size
    and every tenant: TenantId { has_paid(blend, pools, concourse, minutes, tenant) }
}

proof fn adds_nothing(blend: Blend, pools: [Pool], concourse: Concourse, log: [Span], piece: Span) {
  require piece.from <= piece.to and ran_in(log, piece).size == 0
  require has_shared(blend, pools, concourse, ran_before(log, piece.from))
  claim has_shared(blend, pools, concourse, ran_before(log, piece.to))

  runs_on(log, piece)
}

proof fn adds_a_piece(
  before: Blend,
  after: Blend,
  key: Key,
  pools: [Pool],
  concourse: Concourse,
  log: [Span],
  piece: Span,
  tenant: TenantId,
) {
  spec (amount, ran) = (before.amount, ran_in(log, piece))

  require piece.from <= piece.to and after.amount == amount
  require has_paid(before, pools, concourse, ran_before(log, piece.from), tenant)
  require after.of(tenant) == before.of(tenant) + ran.size * key.part(tenant, amount)
  require every minute in piece.from..piece.to {
    fair.for_minute(concourse, pools.map(as_zone), minute, tenant, amount)
      == key.part(tenant, amount)
  }

  require if key.names(tenant) {
    every minute in piece.from..piece.to { is_open_in(pools, tenant, minute) }
  }

  claim has_paid(after, pools, concourse, ran_before(log, piece.to), tenant)

  runs_on(log, piece)
  part_is_limited(key, tenant, amount)
  zones = pools.map(as_zone)
  prove ran.sum(minute => fair.for_minute(concourse, zones, minute, tenant, amount))
    == ran.size * key.part(tenant, amount)

  earlier = ran_before(log, piece.from).count(minute => is_open_in(pools, tenant, minute))
  open = ran.count(minute => is_open_in(pools, tenant, minute))
  both = ran_before(log, piece.to).count(minute => is_open_in(pools, tenant, minute))
  prove if key.names(tenant) { open == ran.size }
  limits_add_up(amount, before.of(tenant), after.of(tenant), earlier, open, both)
}

proof fn limits_add_up(amount: Int, before: Int, after: Int, first: Int, second: Int, both: Int) {
  require 0 <= first and 0 <= second and first + second <= both
  require is_up_to(before, amount * first) and is_up_to(after - before, amount * second)
  claim is_up_to(after, amount * both)
}

// The log has these runs' minutes, which all come before `until`.
spec fn is_log_of(log: [Span], runs: [Run], until: Int) -> Bool {
  log.size == runs.size and every at, span in log {
    range_list(span.from, span.to) == fair.minutes_of(runs[at]) and span.to <= until
  }
}

proof fn all_ran_before(
  runs: [Run],
  log: [Span],
  until: Int,
  concourse: Concourse,
  scope: Scope,
  tenant: TenantId,
  amount: Int,
) {
  require is_log_of(log, runs, until)
  decreases runs.size

  spec (all, zones) = (ran_before(log, until), fair.zones(concourse, scope))
  claim fair.minutes_run(runs) == all.size
  claim fair.minutes_served(concourse, scope, runs, tenant)
    == all.count(minute => fair.was_served(concourse, scope, tenant, minute))
  claim fair.for_runs(concourse, scope, runs, tenant, amount)
    == all.sum(minute => fair.for_minute(concourse, zones, minute, tenant, amount))

  if runs.size > 0 {
    last = runs.size - 1
    all_ran_before(runs[..last], log[..last], until, concourse, scope, tenant, amount)
  }
}

proof fn minute_in_any_order(
  a: [fair.Zone],
  b: [fair.Zone],
  concourse: Concourse,
  minute: Int,
  tenant: TenantId,
  amount: Int,
) {
  require a.size == b.size and every at, zone in a {
    zone.weight == b[at].weight and is_permutation(zone.units, b[at].units)
  }

  claim fair.for_minute(concourse, a, minute, tenant, amount)
    == fair.for_minute(concourse, b, minute, tenant, amount)

  whole = a.sum(zone => fair.weight_served(concourse, zone, minute))
  prove every at, zone in a {
    fair.weight_served(concourse, zone, minute) == fair.weight_served(concourse, b[at], minute)
      and fair.through_zone(concourse, zone, minute, tenant, amount, whole)
        == fair.through_zone(concourse, b[at], minute, tenant, amount, whole)
  }
}

proof fn open_means_served(
  pools: [Pool],
  concourse: Concourse,
  scope: Scope,
  tenant: TenantId,
  minute: Int,
) {
  spec zones = fair.zones(concourse, scope)

  require pools.size == zones.size
    and every at, pool in pools { pool.is_for(zones[at], concourse.shops) }

  claim if is_open_in(pools, tenant, minute) { fair.was_served(concourse, scope, tenant, minute) }
}

// The tenant's total is at most the whole amount for each minute in which it was served.
spec fn paid_while_served(
  blend: Blend,
  concourse: Concourse,
  scope: Scope,
  runs: [Run],
  tenant: TenantId,
) -> Bool {
  is_up_to(blend.of(tenant), blend.amount * fair.minutes_served(concourse, scope, runs, tenant))
}

proof fn shares_the_log(
  blend: Blend,
  pools: [Pool],
  concourse: Concourse,
  scope: Scope,
  runs: [Run],
  log: [Span],
  until: Int,
  tenant: TenantId,
) {
  spec (all, zones) = (ran_before(log, until), fair.zones(concourse, scope))

  require pools.size == zones.size
    and every at, pool in pools { pool.is_for(zones[at], concourse.shops) }
  require is_log_of(log, runs, until) and has_paid(blend, pools, concourse, all, tenant)

  claim blend.of(tenant) == fair.for_runs(concourse, scope, runs, tenant, blend.amount)
  claim paid_while_served(blend, concourse, scope, runs, tenant)

  all_ran_before(runs, log, until, concourse, scope, tenant, blend.amount)
  prove every minute in all {
    fair.for_minute(concourse, pools.map(as_zone), minute, tenant, blend.amount)
      == fair.for_minute(concourse, zones, minute, tenant, blend.amount)
  } by {
    minute_in_any_order(pools.map(as_zone), zones, concourse, minute, tenant, blend.amount)
  }

  prove every minute in all {
    if is_open_in(pools, tenant, minute) { fair.was_served(concourse, scope, tenant, minute) }
  } by {
    open_means_served(pools, concourse, scope, tenant, minute)
  }

  open = all.count(minute => is_open_in(pools, tenant, minute))
  served = fair.minutes_served(concourse, scope, runs, tenant)
  limits_add_up(blend.amount, 0, blend.of(tenant), 0, open, served)
}

proof fn limits_in_yen(blend: Blend, concourse: Concourse, log: AfterHours, yen: Int) {
  require blend.amount == yen * parts_per_yen
  require every tenant: TenantId {
    paid_while_served(blend, concourse, log.scope, log.runs, tenant)
  }

  claim every tenant: TenantId {
    served = fair.minutes_served(concourse, log.scope, log.runs, tenant)
    blend.weight == 0
      or is_up_to(
        blend.of(tenant) / blend.weight / parts_per_yen,
        fraction(yen, served, blend.weight),
      )
  } by {
    if blend.weight > 0 {
      limit_in_yen(
        blend.of(tenant),
        yen,
        fair.minutes_served(concourse, log.scope, log.runs, tenant),
        blend.weight,
      )
    }
  }
}

proof fn limit_in_yen(total: Int, yen: Int, served: Int, minutes: Int) {
  require minutes > 0 and is_up_to(total, yen * parts_per_yen * served)
  claim is_up_to(total / minutes / parts_per_yen, fraction(yen, served, minutes))
}
