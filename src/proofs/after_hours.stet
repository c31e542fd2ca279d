// The terms and lemmas for the claims about a log. They work up from one unit's minute, through a
// piece of a day, to a tenant's exact share and its limit.

part of after_hours

spec fn area_at(sharers: [Sharer], minute: Int) -> Int {
  sharers.sum(sharer => if is_within(minute, sharer.times) { Int(sharer.area) } else { 0 })
}

spec fn part_at(sharers: [Sharer], minute: Int, ask: Ask) -> Int {
  sharers.sum(sharer => if sharer.payer == :tenant(ask.tenant) and is_within(minute, sharer.times) {
    fraction(ask.amount, sharer.area, ask.whole)
  } else {
    0
  })
}

// In this minute, the sharers count just as the books say that the units do.
spec fn counts_as(sharers: [Sharer], units: [Unit], concourse: Concourse, minute: Int) -> Bool {
  area_at(sharers, minute) == fair.area_served(concourse, units, minute) and every ask: Ask {
    part_at(sharers, minute, ask)
      == fair.for_open_shops(concourse, units, minute, ask.tenant, ask.amount, ask.whole)
  }
}

spec fn stand_for(sharers: [Sharer], units: [Unit], concourse: Concourse, minutes: Span) -> Bool {
  every minute in minutes.from..minutes.to { counts_as(sharers, units, concourse, minute) }
}

// There's a sharer for each of these tenants, which is open in this minute if the tenant's shop is.
spec fn are_shops(sharers: [Sharer], tenants: [TenantId], room: Room, minute: Int) -> Bool {
  are_distinct(tenants) and sharers.size == tenants.size and every at, sharer in sharers {
    sharer.payer == :tenant(tenants[at])
      and sharer.area == room.unit.area
      and is_within(minute, sharer.times)
        == fair.is_open(room.shops, room.unit.id, tenants[at], minute)
  }
}

spec fn is_open_among(payer: Payer, tenants: [TenantId], room: Room, minute: Int) -> Bool {
  payer is :tenant(tenant)
    and tenants.has(tenant)
    and fair.is_open(room.shops, room.unit.id, tenant, minute)
}

proof fn area_of_shops(
  sharers: [Sharer],
  tenants: [TenantId],
  room: Room,
  minute: Int,
  now: Payer,
  last: Payer,
) {
  require are_shops(sharers, tenants, room, minute)
  require every tenant in tenants {
    if fair.is_open(room.shops, room.unit.id, tenant, minute) {
      now == :tenant(tenant) or last == :tenant(tenant)
    }
  }

  decreases tenants.size

  claim area_at(sharers, minute)
    == (if is_open_among(now, tenants, room, minute) { Int(room.unit.area) } else { 0 })
      + if last != now and is_open_among(last, tenants, room, minute) {
        Int(room.unit.area)
      } else {
        0
      }

  if tenants.size > 0 {
    area_of_shops(sharers[..tenants.size - 1], tenants[..tenants.size - 1], room, minute, now, last)
  }
}

proof fn part_of_shops(sharers: [Sharer], tenants: [TenantId], room: Room, minute: Int, ask: Ask) {
  require are_shops(sharers, tenants, room, minute)
  decreases tenants.size

  claim part_at(sharers, minute, ask)
    == if is_open_among(:tenant(ask.tenant), tenants, room, minute) {
      fraction(ask.amount, room.unit.area, ask.whole)
    } else {
      0
    }

  if tenants.size > 0 {
    part_of_shops(sharers[..tenants.size - 1], tenants[..tenants.size - 1], room, minute, ask)
  }
}

// The shops account for all of the unit, unless it's vacant and none of them is open.
spec fn leave_the_vacancy(shops: [Sharer], room: Room, concourse: Concourse, minute: Int) -> Bool {
  is_empty = nights.is_vacant(room, concourse.standard_hours, minute)
    and not any shop in shops { is_within(minute, shop.times) }
  area_at(shops, minute) + (if is_empty { Int(room.unit.area) } else { 0 })
      == fair.area_served(concourse, [room.unit], minute)
    and every ask: Ask {
      part_at(shops, minute, ask)
        == fair.for_open_shops(concourse, [room.unit], minute, ask.tenant, ask.amount, ask.whole)
    }
}

proof fn shops_in_a_unit(
  tenants: [TenantId],
  shops: [Sharer],
  room: Room,
  concourse: Concourse,
  minute: Int,
) {
  require room.is_in(concourse.shops) and fair.is_let_once(concourse.shops)
  require are_shops(shops, tenants, room, minute)
  require every tenant: TenantId {
    if fair.is_open(room.shops, room.unit.id, tenant, minute) { tenants.has(tenant) }
  }

  claim leave_the_vacancy(shops, room, concourse, minute)

  day = minute.floor_div(1440)
  (now, last) =
    (fair.holder(room.shops, room.unit.id, day), fair.holder(room.shops, room.unit.id, day - 1))

  area_of_shops(shops, tenants, room, minute, now, last)
  tells_the_same(room, concourse.shops, minute)
  tells_the_same(room, concourse.shops, day)
  tells_the_same(room, concourse.shops, day - 1)
  prove every ask: Ask {
    part_at(shops, minute, ask)
      == fair.for_open_shops(concourse, [room.unit], minute, ask.tenant, ask.amount, ask.whole)
  } by {
    part_of_shops(shops, tenants, room, minute, ask)
  }
}

spec fn has_all_shops(pool: Pool, concourse: Concourse) -> Bool {
  fair.is_let_once(concourse.shops) and every room in pool.rooms { room.is_in(concourse.shops) }
}

spec fn as_zone(pool: Pool) -> fair.Zone {
  fair.Zone { weight: pool.weight, units: pool.rooms.map(room => room.unit) }
}

spec fn weight_at(roster: Roster, minute: Int) -> Int {
  if area_at(roster.sharers, minute) > 0 { roster.weight } else { 0 }
}

spec fn roster_part_at(roster: Roster, minute: Int, ask: Ask) -> Int {
  part_at(roster.sharers, minute, Ask {
    tenant: ask.tenant,
    amount: fraction(ask.amount, weight_at(roster, minute), ask.whole),
    whole: area_at(roster.sharers, minute),
  })
}

spec fn key_part_at(rosters: [Roster], minute: Int, tenant: TenantId, amount: Int) -> Int {
  whole = rosters.sum(roster => weight_at(roster, minute))
  rosters.sum(roster => roster_part_at(roster, minute, Ask { tenant, amount, whole }))
}

// Nothing opens or closes within the piece, so its first minute speaks for all of it.
proof fn roster_in_a_piece(
  roster: Roster,
  served: fair.Zone,
  concourse: Concourse,
  piece: Span,
  minute: Int,
  ask: Ask,
) {
  require piece.from <= minute < piece.to
    and every sharer in roster.sharers { piece.is_uncut_by(sharer.times) }
  require roster.weight == served.weight
    and counts_as(roster.sharers, served.units, concourse, minute)

  claim weight_at(roster, piece.from) == fair.weight_served(concourse, served, minute)
  claim roster_part_at(roster, piece.from, ask)
    == fair.through_zone(concourse, served, minute, ask.tenant, ask.amount, ask.whole)

  prove every sharer in roster.sharers {
    is_within(minute, sharer.times) == is_within(piece.from, sharer.times)
  }
}

proof fn minute_in_a_piece(
  rosters: [Roster],
  served: [fair.Zone],
  concourse: Concourse,
  piece: Span,
  minute: Int,
  tenant: TenantId,
  amount: Int,
) {
  require piece.from <= minute < piece.to
  require every roster in rosters {
    every sharer in roster.sharers { piece.is_uncut_by(sharer.times) }
  }

  require rosters.size == served.size and every at, roster in rosters {
    roster.weight == served[at].weight
      and counts_as(roster.sharers, served[at].units, concourse, minute)
  }

  claim key_part_at(rosters, piece.from, tenant, amount)
    == fair.for_minute(concourse, served, minute, tenant, amount)

  ask = Ask { tenant, amount, whole: rosters.sum(roster => weight_at(roster, piece.from)) }
  prove every at, roster in rosters {
    weight_at(roster, piece.from) == fair.weight_served(concourse, served[at], minute)
      and roster_part_at(roster, piece.from, ask)
        == fair.through_zone(concourse, served[at], minute, tenant, amount, ask.whole)
  } by {
    roster_in_a_piece(roster, served[at], concourse, piece, minute, ask)
  }
}

proof fn shares_a_piece(
  rosters: [Roster],
  pools: [Pool],
  concourse: Concourse,
  minutes: Span,
  piece: Span,
  tenant: TenantId,
  amount: Int,
) {
  require minutes.from <= piece.from <= piece.to <= minutes.to
  require every roster in rosters {
    every sharer in roster.sharers { piece.is_uncut_by(sharer.times) }
  }

  require rosters.size == pools.size and every at, roster in rosters {
    roster.weight == pools[at].weight
      and stand_for(roster.sharers, as_zone(pools[at]).units, concourse, minutes)
  }

  claim every minute in piece.from..piece.to {
    fair.for_minute(concourse, pools.map(as_zone), minute, tenant, amount)
      == key_part_at(rosters, piece.from, tenant, amount)
  } by {
    minute_in_a_piece(rosters, pools.map(as_zone), concourse, piece, minute, tenant, amount)
  }
}

// Returns each minute of running before this one, once for each run that has it.
spec fn ran_before(spans: [Span], until: Int) -> [Int] {
  spans.flat_map(run => range_list(run.from, min(run.to, until)))
}

// Returns each minute of running in a piece, once for each run that has it.
spec fn ran_in(spans: [Span], piece: Span) -> [Int] {
  spans.flat_map(run => range_list(max(run.from, piece.from), min(run.to, piece.to)))
}

proof fn nothing_ran_before(spans: [Span], until: Int) {
  require every run in spans { until <= run.from }
  claim ran_before(spans, until).size == 0

  if spans.size > 0 { nothing_ran_before(spans[..spans.size - 1], until) }
}

proof fn runs_on(spans: [Span], piece: Span) {
  require piece.from <= piece.to
  claim is_permutation(
    ran_before(spans, piece.to),
    ran_before(spans, piece.from) + ran_in(spans, piece),
  )
  claim every minute in ran_in(spans, piece) { piece.from <= minute < piece.to }

  if spans.last() is some(run) {
    runs_on(spans[..spans.size - 1], piece)
    prove range_list(run.from, min(run.to, piece.to))
      == range_list(run.from, min(run.to, piece.from))
        + range_list(max(run.from, piece.from), min(run.to, piece.to))
  }
}

// Only the runs that reach into a day can be in a piece of it.
proof fn weighs_a_piece(spans: [Span], minutes: Span, piece: Span) {
  require minutes.from <= piece.from <= piece.to <= minutes.to

  spec running = spans.filter(run => run.overlap(minutes) is not none)
  claim ran_in(spans, piece).size == ran_in(running, piece).size
  claim ran_before(spans, piece.to).size
    == ran_before(spans, piece.from).size + ran_in(spans, piece).size

  if spans.size > 0 { weighs_a_piece(spans[..spans.size - 1], minutes, piece) }
}

spec fn is_open_in(pools: [Pool], tenant: TenantId, minute: Int) -> Bool {
  any pool in pools {
    any room in pool.rooms { fair.is_open(room.shops, room.unit.id, tenant, minute) }
  }
}

// The tenant's total is that of its parts of these minutes, and no more than the whole amount for
// each in which it was open.
spec fn has_paid(
  blend: Blend,
  pools: [Pool],
  concourse: Concourse,
  minutes: [Int],
  tenant: TenantId,
) -> Bool {
  zones = pools.map(as_zone)
  open = minutes.count(minute => is_open_in(pools, tenant, minute))
  blend.of(tenant)
      == minutes.sum(minute => fair.for_minute(concourse, zones, minute, tenant, blend.amount))
    and is_up_to(blend.of(tenant), blend.amount * open)
}

spec fn has_shared(blend: Blend, pools: [Pool], concourse: Concourse, minutes: [Int]) -> Bool {
  blend.weight == minutes.size
    and every tenant: TenantId { has_paid(blend, pools, concourse, minutes, tenant) }
}

proof fn adds_nothing(
  blend: Blend,
  pools: [Pool],
  concourse: Concourse,
  spans: [Span],
  piece: Span,
) {
  require piece.from <= piece.to and ran_in(spans, piece).size == 0
  require has_shared(blend, pools, concourse, ran_before(spans, piece.from))
  claim has_shared(blend, pools, concourse, ran_before(spans, piece.to))

  runs_on(spans, piece)
}

proof fn adds_a_piece(
  before: Blend,
  after: Blend,
  key: Key,
  pools: [Pool],
  concourse: Concourse,
  spans: [Span],
  piece: Span,
  tenant: TenantId,
) {
  spec (amount, ran) = (before.amount, ran_in(spans, piece))

  require piece.from <= piece.to and after.amount == amount
  require has_paid(before, pools, concourse, ran_before(spans, piece.from), tenant)
  require after.of(tenant) == before.of(tenant) + ran.size * key.part(tenant, amount)
  require every minute in piece.from..piece.to {
    fair.for_minute(concourse, pools.map(as_zone), minute, tenant, amount)
      == key.part(tenant, amount)
  }

  require if key.names(tenant) {
    every minute in piece.from..piece.to { is_open_in(pools, tenant, minute) }
  }

  claim has_paid(after, pools, concourse, ran_before(spans, piece.to), tenant)

  runs_on(spans, piece)
  part_is_limited(key, tenant, amount)
  zones = pools.map(as_zone)
  prove ran.sum(minute => fair.for_minute(concourse, zones, minute, tenant, amount))
    == ran.size * key.part(tenant, amount)

  earlier = ran_before(spans, piece.from).count(minute => is_open_in(pools, tenant, minute))
  open = ran.count(minute => is_open_in(pools, tenant, minute))
  both = ran_before(spans, piece.to).count(minute => is_open_in(pools, tenant, minute))
  prove if key.names(tenant) { open == ran.size }
  limits_add_up(amount, before.of(tenant), after.of(tenant), earlier, open, both)
}

proof fn limits_add_up(amount: Int, before: Int, after: Int, first: Int, second: Int, both: Int) {
  require 0 <= first and 0 <= second and first + second <= both
  require is_up_to(before, amount * first) and is_up_to(after - before, amount * second)
  claim is_up_to(after, amount * both)
}

// The spans have these runs' minutes, which all come before `until`.
spec fn are_spans_of(spans: [Span], runs: [Run], until: Int) -> Bool {
  spans.size == runs.size and every at, span in spans {
    range_list(span.from, span.to) == fair.minutes_of(runs[at]) and span.to <= until
  }
}

proof fn counts_the_runs(runs: [Run], spans: [Span], until: Int) {
  require are_spans_of(spans, runs, until)
  decreases runs.size

  claim fair.minutes_run(runs) == ran_before(spans, until).size

  if runs.size > 0 {
    counts_the_runs(runs[..runs.size - 1], spans[..runs.size - 1], until)
  }
}

proof fn all_ran_before(
  runs: [Run],
  spans: [Span],
  until: Int,
  concourse: Concourse,
  scope: Scope,
  tenant: TenantId,
  amount: Int,
) {
  require are_spans_of(spans, runs, until)
  decreases runs.size

  spec (all, zones) = (ran_before(spans, until), fair.zones(concourse, scope))
  claim fair.minutes_served(concourse, scope, runs, tenant)
    == all.count(minute => fair.was_served(concourse, scope, tenant, minute))
  claim fair.for_runs(concourse, scope, runs, tenant, amount)
    == all.sum(minute => fair.for_minute(concourse, zones, minute, tenant, amount))

  if runs.size > 0 {
    last = runs.size - 1
    all_ran_before(runs[..last], spans[..last], until, concourse, scope, tenant, amount)
  }
}

proof fn minute_in_any_order(
  a: [fair.Zone],
  b: [fair.Zone],
  concourse: Concourse,
  minute: Int,
  tenant: TenantId,
  amount: Int,
) {
  require a.size == b.size and every at, zone in a {
    zone.weight == b[at].weight and is_permutation(zone.units, b[at].units)
  }

  claim fair.for_minute(concourse, a, minute, tenant, amount)
    == fair.for_minute(concourse, b, minute, tenant, amount)

  whole = a.sum(zone => fair.weight_served(concourse, zone, minute))
  prove every at, zone in a {
    fair.weight_served(concourse, zone, minute) == fair.weight_served(concourse, b[at], minute)
      and fair.through_zone(concourse, zone, minute, tenant, amount, whole)
        == fair.through_zone(concourse, b[at], minute, tenant, amount, whole)
  }
}

proof fn open_means_served(
  pools: [Pool],
  concourse: Concourse,
  scope: Scope,
  tenant: TenantId,
  minute: Int,
) {
  spec zones = fair.zones(concourse, scope)

  require pools.size == zones.size
    and every at, pool in pools { pool.is_for(zones[at], concourse.shops) }

  claim if is_open_in(pools, tenant, minute) { fair.was_served(concourse, scope, tenant, minute) }
}

// The tenant's total is at most the whole amount for each minute in which it was served.
spec fn paid_while_served(
  blend: Blend,
  concourse: Concourse,
  scope: Scope,
  runs: [Run],
  tenant: TenantId,
) -> Bool {
  is_up_to(blend.of(tenant), blend.amount * fair.minutes_served(concourse, scope, runs, tenant))
}

proof fn shares_the_log(
  blend: Blend,
  pools: [Pool],
  concourse: Concourse,
  scope: Scope,
  runs: [Run],
  spans: [Span],
  until: Int,
  tenant: TenantId,
) {
  spec (all, zones) = (ran_before(spans, until), fair.zones(concourse, scope))

  require pools.size == zones.size
    and every at, pool in pools { pool.is_for(zones[at], concourse.shops) }
  require are_spans_of(spans, runs, until) and has_paid(blend, pools, concourse, all, tenant)

  claim blend.of(tenant) == fair.for_runs(concourse, scope, runs, tenant, blend.amount)
  claim paid_while_served(blend, concourse, scope, runs, tenant)

  all_ran_before(runs, spans, until, concourse, scope, tenant, blend.amount)
  prove every minute in all {
    fair.for_minute(concourse, pools.map(as_zone), minute, tenant, blend.amount)
      == fair.for_minute(concourse, zones, minute, tenant, blend.amount)
  } by {
    minute_in_any_order(pools.map(as_zone), zones, concourse, minute, tenant, blend.amount)
  }

  prove every minute in all {
    if is_open_in(pools, tenant, minute) { fair.was_served(concourse, scope, tenant, minute) }
  } by {
    open_means_served(pools, concourse, scope, tenant, minute)
  }

  open = all.count(minute => is_open_in(pools, tenant, minute))
  served = fair.minutes_served(concourse, scope, runs, tenant)
  limits_add_up(blend.amount, 0, blend.of(tenant), 0, open, served)
}

proof fn limits_in_yen(blend: Blend, concourse: Concourse, log: AfterHours, yen: Int) {
  require blend.amount == yen * parts_per_yen and blend.weight > 0
  require every tenant: TenantId {
    paid_while_served(blend, concourse, log.scope, log.runs, tenant)
  }

  claim every tenant: TenantId {
    served = fair.minutes_served(concourse, log.scope, log.runs, tenant)
    is_up_to(blend.of(tenant) / blend.weight / parts_per_yen, fraction(yen, served, blend.weight))
  }
}
