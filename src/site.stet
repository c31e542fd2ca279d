// The concourse once it has been checked, with each shop filed under its unit. It knows nothing of
// the leases, so their terms can't affect how a cost is shared.

import ./books {
  Area, Concourse, Plant, PlantId, Problem, Scope, Shop, UnitId, ZoneId, first_repeat,
}
import ./calendar { Span }
import ./hours { Hours }
import ./key { Payer, TenantId, Weight }

pub data Site { rooms: Map<UnitId, Room>, plants: Map<PlantId, Plant>, standard_hours: Hours }

// A unit, with its shops in order of their dates.
pub data Room { zone: ZoneId, area: Area, shops: List<Shop> }

// Units that share one part of a cost, such as a zone's part of a plant's.
pub data Pool { weight: Weight, rooms: List<read Room> }

// Some days in which a unit had one tenant, or none.
pub data Spell { days: Span, payer: Payer }

pub spec fn Site.shops(self) -> [Shop] { @rooms.values().flat_map(room => room.shops) }

pub spec fn Pool.has_shop(self, shop: Shop) -> Bool {
  any room in @rooms { room.shops.has(shop) }
}

pub fn Site.new(concourse: Concourse) -> Site fails Problem {
  claim if succeeds {
    every shop in result.shops() { concourse.shops.has(shop) }
  }

  rooms = rooms_of(concourse)
  zones = Set.of(concourse.units.map(unit => unit.zone))
  var plants = Map<PlantId, Plant>()
  for plant in concourse.plants {
    if plants.has(plant.id) { fail :duplicate_plant(plant.id) }
    served = plant.zones.map(each => each.zone)
    if served.is_empty() or first_repeat(served) is not none { fail :bad_plant(plant.id) }
    if served.first_where(zone => not zones.has(zone)) is some(zone) { fail :unknown_zone(zone) }
    plants[plant.id] = plant
  }

  if repeats_a_day(concourse.standard_hours) { fail :duplicate_standard_day }
  Site { rooms, plants, standard_hours: concourse.standard_hours }
}

fn repeats_a_day(hours: Hours) -> Bool {
  first_repeat(hours.special_days.map(special => special.date)) is not none
}

fn rooms_of(concourse: Concourse) -> Map<UnitId, Room> fails Problem {
  claim if succeeds {
    every _, room in result {
      every shop in room.shops { concourse.shops.has(shop) }
    }
  }

  var rooms = Map<UnitId, Room>()

  // They're sorted so that the order in which units are listed can't change any key.
  for unit in concourse.units.sorted_by(unit => unit.id) {
    if rooms.has(unit.id) { fail :duplicate_unit(unit.id) }
    rooms[unit.id] = Room { zone: unit.zone, area: unit.area, shops: [] }
  }

  for shop in concourse.shops.sorted_by(shop => shop.occupancy.first) {
    edit room = rooms.get(shop.unit) else fail :unknown_unit(shop.unit)
    if room.shops.last() is some(previous) and previous.occupancy.last >= shop.occupancy.first {
      fail :let_twice(shop.unit)
    }

    if repeats_a_day(shop.hours) { fail :duplicate_shop_day(shop.tenant) }
    room.shops.push(shop)
  }

  rooms
}

pub fn Site.room(self, id: UnitId) -> read Room fails Problem {
  @rooms.get(id) else fail :unknown_unit(id)
}

pub fn Site.pools(self, scope: Scope) -> List<Pool> fails Problem {
  claim if succeeds {
    every pool in result {
      every shop: Shop {
        if pool.has_shop(shop) { @shops().has(shop) }
      }
    }
  }

  match scope {
    :everywhere => [Pool { weight: 1, rooms: @rooms_where(_ => true) }]
    :zone(zone) => [@zone_pool(zone, 1)]
    :plant(id) => {
      plant = @plants.get(id) else fail :unknown_plant(id)
      plant.zones.map(served => @zone_pool(served.zone, served.weight))
    }
  }
}

fn Site.zone_pool(self, zone: ZoneId, weight: Weight) -> Pool fails Problem {
  claim if succeeds {
    every shop: Shop {
      if result.has_shop(shop) { @shops().has(shop) }
    }
  }

  rooms = @rooms_where(room => room.zone == zone)
  if rooms.is_empty() { fail :unknown_zone(zone) }
  Pool { weight, rooms }
}

fn Site.rooms_where(self, is_wanted: fn(Room) -> Bool) -> List<read Room> {
  claim every room in result {
    every shop in room.shops { @shops().has(shop) }
  }

  var rooms = List<read Room>()
  for _, room in @rooms {
    if is_wanted(room) { rooms.push(room) }
  }

  rooms
}

pub fn Room.holder(self, day: Int) -> Payer {
  shop = @shops.first_where(shop => shop.occupancy.days().has(day)) else return :landlord(:vacant)
  :tenant(shop.tenant)
}

// Returns a tenant's openings here that may reach into these minutes, from all of its records.
pub fn Room.openings_near(self, tenant: TenantId, minutes: Span) -> List<Span> {
  var spans = List<Span>()
  for shop in @shops {
    if shop.tenant == tenant { spans.append(shop.openings_near(minutes)) }
  }

  spans
}

// Cuts some days wherever the unit changed hands. A tenant that stays on has one spell, so that its
// meter needn't be read when only its hours change.
pub fn Room.spells(self, days: Span) -> List<Spell> {
  var spells = List<Spell>()
  for piece in days.cut_by(@shops.map(shop => shop.occupancy.days())) {
    payer = @holder(piece.from)
    if spells.last() is some(last) and last.payer == payer {
      spells[spells.size - 1].days.to = piece.to
    } else {
      spells.push(Spell { days: piece, payer })
    }
  }

  spells
}
