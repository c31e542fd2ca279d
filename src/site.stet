// The concourse once it has been checked, with each shop filed under its unit. It knows nothing of
// the leases, so their terms can't affect how a cost is shared.

import ./books {
  Concourse, Plant, PlantId, Problem, Scope, Shop, Unit, UnitId, ZoneId, are_distinct, first_repeat,
}
import ./calendar { Span, is_within }
import ./fair
import ./hours { Hours, days_reaching }
import ./key { Payer, TenantId, Weight }

pub type Site {
  pub readonly concourse: read Concourse,
  rooms: Map<UnitId, Room>,
  plants: Map<PlantId, Plant>,
}
  claim are_filed(@rooms, @concourse)
  claim every id: PlantId {
    @plants.get(id) == @concourse.plants.first_where(plant => plant.id == id)
  }

// A unit, with who held it and when they were open.
pub type Room {
  pub readonly unit: Unit,
  // The caller's records, by date. Claims are about these, but once they're filed, code reads them
  // only for their hours.
  pub readonly shops: List<Shop> = [],
  // Every question about who held the unit is answered from these.
  stays: List<Stay> = [],
}
  claim are_stays(@stays, @shops, @unit.id) and are_joined(@stays)
  claim every shop in @shops { shop.unit == @unit.id }
  claim every later, shop in @shops {
    every earlier in 0..later {
      @shops[earlier].occupancy.last.day_number() < shop.occupancy.first.day_number()
    }
  }

// A tenant's unbroken time in a unit, which may have come as a record for each day.
data Stay { days: Span, tenant: TenantId }

// Units that share one part of a cost, such as a zone's part of a plant's.
pub data Pool { weight: Weight, rooms: List<read Room> }

// Some days in which a unit had one tenant, or none.
pub data Spell { days: Span, payer: Payer }

// The stays have just the days on which the unit was let, each with its tenant.
spec fn are_stays(stays: [Stay], shops: [Shop], unit: UnitId) -> Bool {
  every day: Int {
    if fair.holder(shops, unit, day) is :tenant(_) {
      any stay in stays { stay.days.has(day) }
    }
  }
    and every stay in stays {
      stay.days.from < stay.days.to and every day in stay.days.from..stay.days.to {
        fair.holder(shops, unit, day) == :tenant(stay.tenant)
      }
    }
}

// They're in order, and one follows straight on from another only if the tenant changed.
spec fn are_joined(stays: [Stay]) -> Bool {
  every later, stay in stays {
    every earlier in 0..later {
      stays[earlier].days.to <= stay.days.from
        and (stays[earlier].days.to < stay.days.from or stays[earlier].tenant != stay.tenant)
    }
  }
}

// It has all of its unit's shops, and no others.
pub spec fn Room.is_in(self, shops: [Shop]) -> Bool {
  every shop in @shops { shops.has(shop) }
    and every shop in shops { shop.unit != @unit.id or @shops.has(shop) }
}

spec fn are_filed(rooms: Map<UnitId, Room>, concourse: Concourse) -> Bool {
  is_permutation(rooms.values().map(room => room.unit), concourse.units)
    and fair.is_let_once(concourse.shops)
    and every id, room in rooms { room.unit.id == id and room.is_in(concourse.shops) }
}

// It has just the zone's units, each with all of its shops.
pub spec fn Pool.is_for(self, zone: fair.Zone, shops: [Shop]) -> Bool {
  @weight == zone.weight
    and is_permutation(@rooms.map(room => room.unit), zone.units)
    and every room in @rooms { room.is_in(shops) }
}

pub fn Site.new(concourse: Concourse) -> Site fails Problem {
  claim if succeeds {
    identical(result.concourse, concourse) and fair.is_let_once(concourse.shops)
  }

  rooms = rooms_of(concourse)
  zones = Set.of(concourse.units.map(unit => unit.zone))
  var plants = Map<PlantId, Plant>()
  for at, plant in concourse.plants {
    invariant every id: PlantId {
      plants.get(id) == concourse.plants[..at].first_where(each => each.id == id)
    }

    if plants.has(plant.id) { fail :duplicate_plant(plant.id) }
    served = plant.zones.map(each => each.zone)
    if served.is_empty() or first_repeat(served) is not none { fail :bad_plant(plant.id) }
    if served.first_where(zone => not zones.has(zone)) is some(zone) { fail :unknown_zone(zone) }
    plants[plant.id] = plant
  }

  if repeats_a_day(concourse.standard_hours) { fail :duplicate_standard_day }
  Site { concourse, rooms, plants }
}

fn repeats_a_day(hours: Hours) -> Bool {
  first_repeat(hours.special_days.map(special => special.date)) is not none
}

fn rooms_of(concourse: Concourse) -> Map<UnitId, Room> fails Problem {
  claim if succeeds { are_filed(result, concourse) }

  // They're sorted so that the order in which units are listed can't change any key.
  units = concourse.units.sorted_by(unit => unit.id)
  var rooms = Map<UnitId, Room>()
  for at, unit in units {
    invariant rooms.values().map(room => room.unit) == units[..at]
    invariant every id, room in rooms { room.unit.id == id and room.shops.is_empty() }

    if rooms.has(unit.id) { fail :duplicate_unit(unit.id) }
    rooms[unit.id] = Room { unit }
  }

  shops = concourse.shops.sorted_by(shop => shop.occupancy.first)
  for at, shop in shops {
    invariant rooms.values().map(room => room.unit) == units
    invariant every id, room in rooms { room.unit.id == id and room.is_in(shops[..at]) }
    invariant fair.is_let_once(shops[..at])

    edit room = rooms.get(shop.unit) else fail :unknown_unit(shop.unit)
    if room.shops.last() is some(previous)
        and previous.occupancy.days().to > shop.occupancy.days().from {
      fail :let_twice(shop.unit)
    }

    if repeats_a_day(shop.hours) { fail :duplicate_shop_day(shop.tenant) }
    room.add(shop)
  }

  rooms
}

fn Room.add(edit self, take shop: Shop) {
  proved require shop.unit == @unit.id and every earlier in @shops {
    earlier.occupancy.last.day_number() < shop.occupancy.first.day_number()
  }

  claim @unit == old @unit and identical(@shops, old @shops + [shop])

  stay = Stay { days: shop.occupancy.days(), tenant: shop.tenant }

  prove every each in @stays { each.days.to <= stay.days.from } by {
    prove fair.holder(@shops, @unit.id, each.days.to - 1) is :tenant(_)
  }

  @shops.push(shop)
  if @stays.last() is some(last) and last.tenant == stay.tenant and last.days.to == stay.days.from {
    @stays[@stays.size - 1].days.to = stay.days.to
  } else {
    @stays.push(stay)
  }
}

pub fn Site.room(self, id: UnitId) -> read Room fails Problem {
  claim if succeeds { result.unit.id == id and result.is_in(@concourse.shops) }

  @rooms.get(id) else fail :unknown_unit(id)
}

pub fn Site.pools(self, scope: Scope) -> List<Pool> fails Problem {
  spec zones = fair.zones(@concourse, scope)
  claim if succeeds {
    result.size == zones.size
      and every at, pool in result { pool.is_for(zones[at], @concourse.shops) }
  }

  match scope {
    :everywhere => [Pool { weight: 1, rooms: @rooms_in(none) }]
    :zone(zone) => [@zone_pool(zone, 1)]
    :plant(id) => {
      plant = @plants.get(id) else fail :unknown_plant(id)
      plant.zones.map(served => @zone_pool(served.zone, served.weight))
    }
  }
}

fn Site.zone_pool(self, zone: ZoneId, weight: Weight) -> Pool fails Problem {
  claim if succeeds {
    result.is_for(
      fair.Zone { weight, units: @concourse.units.filter(unit => unit.zone == zone) },
      @concourse.shops,
    )
  }

  rooms = @rooms_in(zone)
  if rooms.is_empty() { fail :unknown_zone(zone) }
  Pool { weight, rooms }
}

// With no zone, it returns them all.
fn Site.rooms_in(self, zone: ZoneId?) -> List<read Room> {
  claim is_permutation(
    result.map(room => room.unit),
    @concourse.units.filter(unit => zone is none or zone == unit.zone),
  )
  claim every room in result { room.is_in(@concourse.shops) }

  var rooms = List<read Room>()
  spec units = @rooms.values().map(room => room.unit)
  for _, room in @rooms {
    invariant rooms.map(each => each.unit)
      == units[..units.size - _rest.size()].filter(unit => zone is none or zone == unit.zone)

    if zone is none or zone == room.unit.zone { rooms.push(room) }
  }

  proof permutation_filter(units, @concourse.units, unit => zone is none or zone == unit.zone)
  rooms
}

// Returns the stays that reach into these days.
fn Room.stays_during(self, days: Span) -> [Stay] {
  claim are_joined(result) and every stay in result {
    @stays.has(stay) and days.from < stay.days.to and stay.days.from < days.to
  }

  claim every stay in @stays {
    if days.from < stay.days.to and stay.days.from < days.to { result.has(stay) }
  }

  rest = @stays[@stays.partition_point(stay => stay.days.to <= days.from)..]
  rest[..rest.partition_point(stay => stay.days.from < days.to)]
}

pub fn Room.holder(self, day: Int) -> Payer {
  claim result == fair.holder(@shops, @unit.id, day)

  at = @stays.partition_point(stay => stay.days.to <= day)
  if @stays.get(at) is some(next) and next.days.has(day) {
    :tenant(next.tenant)
  } else {
    :landlord(:vacant)
  }
}

// Returns each tenant that held the unit on any of these days, once.
pub fn Room.tenants_during(self, days: Span) -> List<TenantId> {
  claim are_distinct(result)
  claim every shop in @shops {
    every day in days.from..days.to { not shop.was_there(day) or result.has(shop.tenant) }
  } by {
    prove not shop.was_there(day) or fair.holder(@shops, @unit.id, day) == :tenant(shop.tenant)
  }

  var tenants = List<TenantId>()
  stays = @stays_during(days)
  for at, stay in stays {
    invariant are_distinct(tenants) and every each in stays[..at] { tenants.has(each.tenant) }

    tenants.push_unique(stay.tenant)
  }

  tenants
}

pub spec fn Room.is_held_through(self, spell: Spell) -> Bool {
  every day in spell.days.from..spell.days.to { fair.holder(@shops, @unit.id, day) == spell.payer }
}

// Cuts some days wherever the unit changed hands. A tenant that stays on has one spell, so that its
// meter needn't be read when only its hours change.
pub fn Room.spells(self, days: Span) -> List<Spell> {
  claim days.is_made_of(result.map(spell => spell.days))
  claim every spell in result { @is_held_through(spell) }
  claim every at in 1..result.size { result[at - 1].payer != result[at].payer }

  var spells = List<Spell>(), from = days.from
  stays = @stays_during(days)
  for at, stay in stays {
    // The spells so far have every day before `from`, and end with the last stay that was seen.
    invariant days.begins_with(spells.map(spell => spell.days))
    invariant from == days.reached(spells.map(spell => spell.days), spells.size)
    invariant every spell in spells { @is_held_through(spell) }
    invariant if spells.last() is some(last) {
      at > 0
        and last.payer == :tenant(stays[at - 1].tenant)
        and from == min(stays[at - 1].days.to, days.to)
    }

    invariant every each in stays[..at] { min(each.days.to, days.to) <= from }

    held = stay.days.overlap(days) else continue
    if from < held.from { spells.push(vacancy(from, held.from)) }
    spells.push(Spell { days: held, payer: :tenant(stay.tenant) })
    from = held.to
  }

  if from < days.to { spells.push(vacancy(from, days.to)) }
  spells
}

fn vacancy(from: Int, to: Int) -> Spell {
  Spell { days: Span { from, to }, payer: :landlord(:vacant) }
}

// Returns the first of these days on which the unit changed hands, apart from the day they begin.
pub fn Room.first_handover(self, days: Span) -> Int? {
  claim if result is none {
    every day in days.from..days.to {
      fair.holder(@shops, @unit.id, day) == fair.holder(@shops, @unit.id, days.from)
    }
  }

  @spells(days).get(1).map(spell => spell.days.from)
}

// Returns a tenant's openings here that may reach into these minutes, from all of its records.
pub fn Room.openings_near(self, tenant: TenantId, minutes: Span) -> List<Span> {
  claim every minute in minutes.from..minutes.to {
    is_within(minute, result) == fair.is_open(@shops, @unit.id, tenant, minute)
  }

  var spans = List<Span>()
  near = @shops_during(days_reaching(minutes))
  for at, shop in near {
    invariant every minute in minutes.from..minutes.to {
      is_within(minute, spans) == fair.is_open(near[..at], @unit.id, tenant, minute)
    }

    if shop.tenant == tenant { spans.append(shop.openings_near(minutes)) }
  }

  spans
}

// Returns the shops that were there on any of these days. A unit may have a record for every day,
// so it doesn't look through them all.
fn Room.shops_during(self, days: Span) -> [Shop] {
  claim every shop in result { @shops.has(shop) }
  claim every shop in @shops {
    every day in days.from..days.to { not shop.was_there(day) or result.has(shop) }
  }

  rest = @shops[@shops.partition_point(shop => shop.occupancy.days().to <= days.from)..]
  rest[..rest.partition_point(shop => shop.occupancy.days().from < days.to)]
}

// A room's own shops tell all that the concourse's do about its unit.
pub proof fn tells_the_same(room: Room, shops: [Shop], moment: Int) {
  require room.is_in(shops) and fair.is_let_once(shops)

  spec id = room.unit.id
  claim fair.holder(room.shops, id, moment) == fair.holder(shops, id, moment)
  claim every tenant: TenantId {
    fair.is_let_to(shops, id, tenant, moment)
      == (fair.holder(room.shops, id, moment) == :tenant(tenant))
  }

  claim every tenant: TenantId {
    fair.is_open(room.shops, id, tenant, moment) == fair.is_open(shops, id, tenant, moment)
  }
}
