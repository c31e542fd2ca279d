// Lemmas for the keys by floor area.

part of floor

// Applies the claim of `by_floor` to one tenant and amount.
pub proof fn answers(key: Key, concourse: Concourse, scope: Scope, time: Time, ask: Ask) {
  require every each: Ask {
    key.part(each.tenant, each.amount)
      == fair.by_floor(concourse, scope, time, each.tenant, each.amount)
  }

  claim key.part(ask.tenant, ask.amount)
    == fair.by_floor(concourse, scope, time, ask.tenant, ask.amount)
}

proof fn is_for_any_order(
  key: Key,
  pool: Pool,
  zone: fair.Zone,
  concourse: Concourse,
  time: Time,
  ask: Ask,
) {
  require is_key_for(key, pool, concourse, time) and pool.is_for(zone, concourse.shops)
  claim key.part(ask.tenant, ask.amount)
    == fair.in_zone(concourse, zone.units, time, ask.tenant, ask.amount)
}

proof fn adds_a_piece(
  before: Tally,
  after: Tally,
  room: Room,
  standard: Hours,
  from: Int,
  piece: Span,
  payer: Payer?,
) {
  require from <= piece.from <= piece.to and has_minutes(before, room, standard, from, piece.from)
  require every minute in piece.from..piece.to {
    fair.minute_of(room.shops, standard, room.unit.id, minute) == payer
  }

  require after.total() == before.total() + if payer is none { 0 } else { piece.to - piece.from }
  require every tenant: TenantId {
    after.of(tenant)
      == before.of(tenant) + if payer == some(:tenant(tenant)) { piece.to - piece.from } else { 0 }
  }

  claim has_minutes(after, room, standard, from, piece.to)

  range_list_join(from, piece.from, piece.to)
}
