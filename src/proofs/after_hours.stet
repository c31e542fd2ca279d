// Lemmas that limit a tenant's share to the minutes in which it was open.

part of after_hours

proof fn open_means_served(
  pools: [Pool],
  concourse: Concourse,
  scope: Scope,
  tenant: TenantId,
  minute: Int,
) {
  spec zones = fair.zones(concourse, scope)

  require pools.size == zones.size
    and every at, pool in pools { pool.is_for(zones[at], concourse.shops) }

  claim if is_open_in(pools, tenant, minute) { fair.was_served(concourse, scope, tenant, minute) }
}

proof fn adds_a_piece(
  start: Blend,
  before: Blend,
  after: Blend,
  key: Key,
  pools: [Pool],
  tenant: TenantId,
  from: Int,
  piece: Span,
) {
  require from <= piece.from <= piece.to
  require paid_while_open(start, before, pools, tenant, from, piece.from)
  require after.of(tenant)
    == before.of(tenant) + (piece.to - piece.from) * key.part(tenant, start.amount)
  require if key.names(tenant) {
    every minute in piece.from..piece.to { is_open_in(pools, tenant, minute) }
  }

  claim paid_while_open(start, after, pools, tenant, from, piece.to)

  part_is_limited(key, tenant, start.amount)
  open = range_list(piece.from, piece.to).count(minute => is_open_in(pools, tenant, minute))
  prove if key.names(tenant) { open == piece.to - piece.from }
}

proof fn adds_a_run(
  before: Blend,
  after: Blend,
  pools: [Pool],
  concourse: Concourse,
  scope: Scope,
  done: [Run],
  run: Run,
  tenant: TenantId,
) {
  spec zones = fair.zones(concourse, scope)

  require pools.size == zones.size
    and every at, pool in pools { pool.is_for(zones[at], concourse.shops) }
  require after.amount == before.amount
    and paid_while_served(before, concourse, scope, done, tenant)
  require paid_while_open(before, after, pools, tenant, run.minutes().from, run.minutes().to)

  claim paid_while_served(after, concourse, scope, done + [run], tenant)

  minutes = fair.minutes_of(run)
  prove every minute in minutes {
    if is_open_in(pools, tenant, minute) { fair.was_served(concourse, scope, tenant, minute) }
  } by {
    open_means_served(pools, concourse, scope, tenant, minute)
  }

  open = minutes.count(minute => is_open_in(pools, tenant, minute))
  served = fair.minutes_served(concourse, scope, done, tenant)
  now_served = fair.minutes_served(concourse, scope, done + [run], tenant)
  limits_add_up(before.amount, before.of(tenant), after.of(tenant), served, open, now_served)
}

proof fn limits_add_up(amount: Int, before: Int, after: Int, first: Int, second: Int, both: Int) {
  require 0 <= first and 0 <= second and first + second <= both
  require is_up_to(before, amount * first) and is_up_to(after - before, amount * second)
  claim is_up_to(after, amount * both)
}
