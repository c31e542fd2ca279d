// What the books say about each tenant's share, for the claims to compare with the code's answer.
// It reads only the caller's own records, and goes a day or a minute at a time. None of it is
// built.

import ./books { Concourse, Expense, Meter, MeterId, Run, Scope, Shop, Unit, UnitId }
import ./calendar { Span }
import ./hours { Hours }
import ./key { Payer, TenantId, fraction, is_up_to }

// The day numbers of the calendar's first and last dates.
const first_day = -719_528
const last_day = 2_932_896

// Units that share one part of a cost.
pub spec data Zone { weight: Int, units: [Unit] }

// A scope has every unit in its zones, whether or not it's let.
pub spec fn zones(concourse: Concourse, scope: Scope) -> [Zone] {
  match scope {
    :everywhere => [Zone { weight: 1, units: concourse.units }]
    :zone(zone) => [Zone { weight: 1, units: concourse.units.filter(unit => unit.zone == zone) }]
    :plant(id) => {
      plant = concourse.plants.first_where(plant => plant.id == id) else return []
      plant.zones.map(served => Zone {
        weight: served.weight,
        units: concourse.units.filter(unit => unit.zone == served.zone),
      })
    }
  }
}

pub spec fn is_let_to(shops: [Shop], unit: UnitId, tenant: TenantId, day: Int) -> Bool {
  any shop in shops {
    shop.unit == unit and shop.tenant == tenant and shop.was_there(day)
  }
}

// No unit has two tenants on one day.
pub spec fn is_let_once(shops: [Shop]) -> Bool {
  every a in shops {
    every b in shops {
      a.unit != b.unit
        or a.tenant == b.tenant
        or a.occupancy.last.day_number() < b.occupancy.first.day_number()
        or b.occupancy.last.day_number() < a.occupancy.first.day_number()
    }
  }
}

pub spec fn holder(shops: [Shop], unit: UnitId, day: Int) -> Payer {
  if shops.first_where(shop => shop.unit == unit and shop.was_there(day)) is some(shop) {
    :tenant(shop.tenant)
  } else {
    :landlord(:vacant)
  }
}

pub spec fn is_open(shops: [Shop], unit: UnitId, tenant: TenantId, minute: Int) -> Bool {
  any shop in shops {
    shop.unit == unit and shop.tenant == tenant and shop.was_open(minute)
  }
}

// A vacant unit counts all the time, and a tenant counts while its shop is open.
pub spec fn counts(shops: [Shop], unit: UnitId, payer: Payer, minute: Int) -> Bool {
  if payer is :tenant(tenant) { is_open(shops, unit, tenant, minute) } else { true }
}

// Returns whom a unit's minute counts for in a share by hours, if anyone.
pub spec fn minute_of(shops: [Shop], standard: Hours, unit: UnitId, minute: Int) -> Payer? {
  day = minute.floor_div(1440)
  is_today = standard.includes(day, minute)
  is_late = standard.includes(day - 1, minute) and not is_today
  if is_late and counts(shops, unit, holder(shops, unit, day - 1), minute) {
    holder(shops, unit, day - 1)
  } else if (is_today or is_late) and counts(shops, unit, holder(shops, unit, day), minute) {
    holder(shops, unit, day)
  } else {
    none
  }
}

// What a unit's floor area is multiplied by, over some days.
pub type Time =
  // The days that each shop was there.
  | days(Span)
  // The minutes that each shop was open within the standard hours. A vacant unit counts for all of
  // those, so a shop's leaving can't raise another's share.
  | open_minutes(Span)

// Returns how much of a unit's time is the tenant's.
pub spec fn own_time(
  shops: [Shop],
  standard: Hours,
  unit: UnitId,
  time: Time,
  tenant: TenantId,
) -> Int {
  match time {
    :days(days) => range_list(days.from, days.to).count(day => is_let_to(shops, unit, tenant, day))
    :open_minutes(days) => range_list(days.from * 1440, days.to * 1440)
      .count(minute => minute_of(shops, standard, unit, minute) == some(:tenant(tenant)))
  }
}

// Returns how much of a unit's time counts for anyone, including while it's vacant.
pub spec fn whole_time(shops: [Shop], standard: Hours, unit: UnitId, time: Time) -> Int {
  match time {
    :days(days) => range_list(days.from, days.to).size
    :open_minutes(days) => range_list(days.from * 1440, days.to * 1440)
      .count(minute => minute_of(shops, standard, unit, minute) is not none)
  }
}

// Returns a tenant's part of an amount that some units share by floor area times time.
pub spec fn in_zone(
  concourse: Concourse,
  units: [Unit],
  time: Time,
  tenant: TenantId,
  amount: Int,
) -> Int {
  (shops, standard) = (concourse.shops, concourse.standard_hours)
  whole = units.sum(unit => unit.area * whole_time(shops, standard, unit.id, time))
  units.sum(
    unit => fraction(amount, unit.area * own_time(shops, standard, unit.id, time, tenant), whole)
  )
}

// The amount goes to the zones by their weights first.
pub spec fn by_floor(
  concourse: Concourse,
  scope: Scope,
  time: Time,
  tenant: TenantId,
  amount: Int,
) -> Int {
  served = zones(concourse, scope)
  whole = served.sum(zone => zone.weight)
  served.sum(
    zone => in_zone(concourse, zone.units, time, tenant, fraction(amount, zone.weight, whole))
  )
}

pub spec fn submeters(meters: [Meter], id: MeterId) -> [MeterId] {
  meters.filter(meter => meter.parent == id).map(meter => meter.id)
}

pub spec fn all_submeters(meters: [Meter], ids: [MeterId]) -> [MeterId] {
  ids.flat_map(id => submeters(meters, id))
}

// The list is the billed meter and all that are below it, level by level. The second condition
// says that each of the others is listed on account of an earlier one, so only one list fits.
pub spec fn is_tree(tree: [MeterId], meters: [Meter], billed: MeterId) -> Bool {
  tree == [billed] + all_submeters(meters, tree)
    and every at in 0..tree.size { at <= all_submeters(meters, tree[..at]).size }
}

// Whether the meter has a real reading for this day.
pub spec fn is_read(meter: Meter, day: Int) -> Bool {
  any reading in meter.readings { reading.date.day_number() == day }
    or any replacement in meter.replacements { replacement.date.day_number() == day }
}

// Returns the nearest day before this one that has a real reading.
pub spec fn read_before(meter: Meter, day: Int) -> Int? {
  decreases day - first_day
  claim if result is some(earlier) { first_day <= earlier < day and is_read(meter, earlier) }
  claim every other in (result else first_day - 1) + 1..day { not is_read(meter, other) }

  if day <= first_day { return none }
  if is_read(meter, day - 1) { day - 1 } else { read_before(meter, day - 1) }
}

// Returns the nearest day after this one that has a real reading.
pub spec fn read_after(meter: Meter, day: Int) -> Int? {
  decreases last_day - day
  claim if result is some(later) { day < later <= last_day and is_read(meter, later) }
  claim every other in day + 1..(result else last_day + 1) { not is_read(meter, other) }

  if day >= last_day { return none }
  if is_read(meter, day + 1) { day + 1 } else { read_after(meter, day + 1) }
}

// Returns the count that use is measured from, after a day's reading.
pub spec fn opening_count(meter: Meter, day: Int) -> Int {
  if meter.replacements.first_where(each => each.date.day_number() == day) is some(replacement) {
    return replacement.new_count
  }

  meter.readings.first_where(reading => reading.date.day_number() == day)?.count else 0
}

// Returns the count that use is measured up to, before a day's reading.
pub spec fn closing_count(meter: Meter, day: Int) -> Int {
  meter.replacements.first_where(each => each.date.day_number() == day)?.old_count
    else opening_count(meter, day)
}

// Returns what a meter measured from one real reading to the next.
pub spec fn measured(meter: Meter, from: Int, to: Int) -> Int {
  rise = closing_count(meter, to) - opening_count(meter, from)
  if rise < 0 and meter.rollover is some(limit) { rise + limit } else { rise }
}

// Returns what a meter measured from its first real reading to this one.
pub spec fn measured_by(meter: Meter, day: Int) -> Int {
  decreases day - first_day

  earlier = read_before(meter, day) else return 0
  measured_by(meter, earlier) + measured(meter, earlier, day)
}

// Returns the estimated use since the last real reading, for a day that has none.
pub spec fn estimate(meter: Meter, day: Int) -> Int {
  earlier = read_before(meter, day) else return 0
  later = read_after(meter, day) else return 0
  fraction(measured(meter, earlier, later), day - earlier, later - earlier)
}

// Returns a meter's running total as a day began. It has one for every day, whether or not an
// estimate is allowed, but only the first and last matter when a run of days is added up.
pub spec fn count_on(meters: [Meter], id: MeterId, day: Int) -> Int {
  meter = meters.first_where(meter => meter.id == id) else return 0
  if is_read(meter, day) { return measured_by(meter, day) }
  earlier = read_before(meter, day) else return 0
  measured_by(meter, earlier) + estimate(meter, day)
}

// Whether any unit that this meter supplies had the same tenant, or none, for all of these days.
pub spec fn has_one_holder(concourse: Concourse, id: MeterId, from: Int, to: Int) -> Bool {
  meter = concourse.meters.first_where(meter => meter.id == id) else return true
  :unit(unit) = meter.supplies else return true
  every day in from..to {
    holder(concourse.shops, unit, day) == holder(concourse.shops, unit, from)
  }
}

pub spec fn may_estimate(concourse: Concourse, meter: Meter, day: Int) -> Bool {
  not is_read(meter, day)
    and read_before(meter, day) is some(earlier)
    and read_after(meter, day) is some(later)
    and later - earlier <= concourse.longest_gap
    and has_one_holder(concourse, meter.id, earlier, later)
    and if meter.parent is some(parent) { has_one_holder(concourse, parent, earlier, later) }
}

pub spec fn is_estimate(used: Int, concourse: Concourse, id: MeterId, day: Int) -> Bool {
  concourse.meters.first_where(meter => meter.id == id) is some(meter)
    and may_estimate(concourse, meter, day)
    and used == estimate(meter, day)
}

pub spec fn has_count(concourse: Concourse, id: MeterId, day: Int) -> Bool {
  concourse.meters.first_where(meter => meter.id == id) is some(meter)
    and (is_read(meter, day) or may_estimate(concourse, meter, day))
}

// Whether there are all the counts that a meter's net use needs for this day.
pub spec fn has_counts(concourse: Concourse, id: MeterId, day: Int) -> Bool {
  has_count(concourse, id, day)
    and every each in submeters(concourse.meters, id) { has_count(concourse, each, day) }
}

pub spec fn gross_use(meters: [Meter], id: MeterId, from: Int, to: Int) -> Int {
  count_on(meters, id, to) - count_on(meters, id, from)
}

pub spec fn net_use(meters: [Meter], id: MeterId, from: Int, to: Int) -> Int {
  gross_use(meters, id, from, to)
    - submeters(meters, id).sum(each => gross_use(meters, each, from, to))
}

// Returns how much more a meter's submeters measured than it did.
pub spec fn excess(meters: [Meter], id: MeterId, days: Span) -> Int {
  max(-net_use(meters, id, days.from, days.to), 0)
}

// An excess that's tolerated leaves a net use of 0.
pub spec fn charged_use(meters: [Meter], id: MeterId, days: Span) -> Int {
  net_use(meters, id, days.from, days.to) + excess(meters, id, days)
}

pub spec fn is_within_tolerance(meters: [Meter], id: MeterId, days: Span, percent: Int) -> Bool {
  excess(meters, id, days) * 100 <= gross_use(meters, id, days.from, days.to) * percent
}

// Whether there are counts for the first of these days, and each on which the unit changed hands.
pub spec fn has_counts_by_holder(
  concourse: Concourse,
  id: MeterId,
  unit: UnitId,
  from: Int,
  to: Int,
) -> Bool {
  every day in from..to {
    if day == from or holder(concourse.shops, unit, day) != holder(concourse.shops, unit, day - 1) {
      has_counts(concourse, id, day)
    }
  }
}

// Whether a bill may use this meter: it has every count that's needed, and no excess that can't be
// tolerated.
pub spec fn is_billable(concourse: Concourse, id: MeterId, days: Span) -> Bool {
  meter = concourse.meters.first_where(meter => meter.id == id) else return false
  has_counts(concourse, id, days.from)
    and has_counts(concourse, id, days.to)
    and match meter.supplies {
      :unit(unit) => has_counts_by_holder(concourse, id, unit, days.from, days.to)
        and excess(concourse.meters, id, days) == 0
      :common(_) => is_within_tolerance(concourse.meters, id, days, concourse.tolerance)
    }
}

// Returns a meter's net use on the days that a unit was let to the tenant.
pub spec fn own_use(
  concourse: Concourse,
  id: MeterId,
  unit: UnitId,
  tenant: TenantId,
  from: Int,
  to: Int,
) -> Int {
  range_list(from, to).sum(day => if is_let_to(concourse.shops, unit, tenant, day) {
    net_use(concourse.meters, id, day, day + 1)
  } else {
    0
  })
}

// Returns a tenant's part of a bill on account of one meter, if all the net uses come to `whole`.
pub spec fn for_meter(
  concourse: Concourse,
  id: MeterId,
  days: Span,
  tenant: TenantId,
  amount: Int,
  whole: Int,
) -> Int {
  meter = concourse.meters.first_where(meter => meter.id == id) else return 0
  match meter.supplies {
    :unit(unit) => fraction(amount, own_use(concourse, id, unit, tenant, days.from, days.to), whole)
    :common(scope) => {
      used = charged_use(concourse.meters, id, days)
      by_floor(concourse, scope, :days(days), tenant, fraction(amount, used, whole))
    }
  }
}

// A bill is shared over what the billed meter measured, and any excess that's tolerated.
pub spec fn whole_use(meters: [Meter], billed: MeterId, tree: [MeterId], days: Span) -> Int {
  gross_use(meters, billed, days.from, days.to) + tree.sum(id => excess(meters, id, days))
}

pub spec fn by_use(
  concourse: Concourse,
  billed: MeterId,
  tree: [MeterId],
  days: Span,
  tenant: TenantId,
  amount: Int,
) -> Int {
  whole = whole_use(concourse.meters, billed, tree, days)
  tree.sum(id => for_meter(concourse, id, days, tenant, amount, whole))
}

// The net uses in a tree add up to just what the billed meter measured, so nothing counts twice.
pub proof fn nothing_is_measured_twice(
  tree: [MeterId],
  meters: [Meter],
  billed: MeterId,
  days: Span,
) {
  require is_tree(tree, meters, billed)
  claim tree.sum(id => net_use(meters, id, days.from, days.to))
    == gross_use(meters, billed, days.from, days.to)
  claim tree.sum(id => charged_use(meters, id, days)) == whole_use(meters, billed, tree, days)

  net_is_gross_less_submeters(tree, meters, days)
}

proof fn net_is_gross_less_submeters(ids: [MeterId], meters: [Meter], days: Span) {
  claim ids.sum(id => net_use(meters, id, days.from, days.to))
    == ids.sum(id => gross_use(meters, id, days.from, days.to))
      - all_submeters(meters, ids).sum(id => gross_use(meters, id, days.from, days.to))

  if ids.last() is some(last) {
    rest = ids[..ids.size - 1]
    net_is_gross_less_submeters(rest, meters, days)
  }
}

// Whether the tenant had a shop open in one of the scope's units.
pub spec fn was_served(concourse: Concourse, scope: Scope, tenant: TenantId, minute: Int) -> Bool {
  any zone in zones(concourse, scope) {
    any unit in zone.units { is_open(concourse.shops, unit.id, tenant, minute) }
  }
}

pub spec fn minutes_of(run: Run) -> [Int] {
  midnight = run.date.day_number() * 1440
  range_list(midnight + run.times.from, midnight + run.times.to)
}

pub spec fn minutes_run(runs: [Run]) -> Int { runs.sum(run => minutes_of(run).size) }

pub spec fn minutes_served(
  concourse: Concourse,
  scope: Scope,
  runs: [Run],
  tenant: TenantId,
) -> Int {
  runs.sum(run => minutes_of(run).count(minute => was_served(concourse, scope, tenant, minute)))
}

// Returns how many times a unit's area counts in a minute of running: once for each tenant that has
// a shop open in it, or else once if it's vacant in the standard hours. An opening begins on the
// minute's own day or the one before, so only those days' holders can be open.
pub spec fn times_served(shops: [Shop], standard: Hours, unit: UnitId, minute: Int) -> Int {
  claim 0 <= result <= 2

  day = minute.floor_div(1440)
  (now, last) = (holder(shops, unit, day), holder(shops, unit, day - 1))
  is_now_open = now is :tenant(tenant) and is_open(shops, unit, tenant, minute)
  is_last_open = last is :tenant(tenant) and is_open(shops, unit, tenant, minute)
  if is_now_open and is_last_open and now != last { return 2 }
  if is_now_open or is_last_open { return 1 }
  if minute_of(shops, standard, unit, minute) == some(:landlord(:vacant)) { 1 } else { 0 }
}

pub spec fn area_served(concourse: Concourse, units: [Unit], minute: Int) -> Int {
  units.sum(
    unit => unit.area * times_served(concourse.shops, concourse.standard_hours, unit.id, minute)
  )
}

// Returns a tenant's part of an amount for its open shops, if the area that's served is `whole`.
pub spec fn for_open_shops(
  concourse: Concourse,
  units: [Unit],
  minute: Int,
  tenant: TenantId,
  amount: Int,
  whole: Int,
) -> Int {
  units.sum(unit => if is_open(concourse.shops, unit.id, tenant, minute) {
    fraction(amount, unit.area, whole)
  } else {
    0
  })
}

// A zone has no weight in a minute in which none of its area is served.
pub spec fn weight_served(concourse: Concourse, zone: Zone, minute: Int) -> Int {
  if area_served(concourse, zone.units, minute) > 0 { zone.weight } else { 0 }
}

// Returns a tenant's part of an amount by way of one zone, if the zones that are served weigh
// `whole`.
pub spec fn through_zone(
  concourse: Concourse,
  zone: Zone,
  minute: Int,
  tenant: TenantId,
  amount: Int,
  whole: Int,
) -> Int {
  part = fraction(amount, weight_served(concourse, zone, minute), whole)
  area = area_served(concourse, zone.units, minute)
  for_open_shops(concourse, zone.units, minute, tenant, part, area)
}

// Returns a tenant's part of an amount that's shared as this minute of running is.
pub spec fn for_minute(
  concourse: Concourse,
  served: [Zone],
  minute: Int,
  tenant: TenantId,
  amount: Int,
) -> Int {
  whole = served.sum(zone => weight_served(concourse, zone, minute))
  served.sum(zone => through_zone(concourse, zone, minute, tenant, amount, whole))
}

// Adds those parts up. Every minute costs the same, so a share is this over the minutes that ran.
pub spec fn for_runs(
  concourse: Concourse,
  scope: Scope,
  runs: [Run],
  tenant: TenantId,
  amount: Int,
) -> Int {
  served = zones(concourse, scope)
  runs.sum(
    run => minutes_of(run).sum(minute => for_minute(concourse, served, minute, tenant, amount))
  )
}

// Returns the days of an expense that are within the year.
pub spec fn days_in(expense: Expense, year: Span) -> Span {
  first = expense.period.first.day_number()
  last = expense.period.last.day_number()
  Span { from: max(first, year.from), to: min(last + 1, year.to) }
}

// Returns the part of an expense that's for the days before this one. A metered bill goes by its
// meter's use, unless there was none.
pub spec fn yen_before(meters: [Meter], expense: Expense, day: Int) -> Int {
  first = expense.period.first.day_number()
  last = expense.period.last.day_number()
  if day <= first { return 0 }
  if day > last { return expense.yen }
  if expense.basis is :meter(billed) {
    whole = gross_use(meters, billed, first, last + 1)
    if whole != 0 {
      return fraction(expense.yen, gross_use(meters, billed, first, day), whole)
    }
  }

  fraction(expense.yen, day - first, last - first + 1)
}

pub spec fn yen_in(meters: [Meter], expense: Expense, year: Span) -> Int {
  yen_before(meters, expense, year.to) - yen_before(meters, expense, year.from)
}

// Whether a bill's meter has counts for both ends of the whole bill, even outside the year.
pub spec fn has_end_counts(concourse: Concourse, expense: Expense) -> Bool {
  :meter(billed) = expense.basis else return true
  has_count(concourse, billed, expense.period.first.day_number())
    and has_count(concourse, billed, expense.period.last.day_number() + 1)
}

// Whether a year's part of a metered bill is within a yen of its use, at the whole bill's price.
pub spec fn is_at_one_price(part: Int, meters: [Meter], expense: Expense, year: Span) -> Bool {
  opaque

  :meter(billed) = expense.basis else return true
  (first, last) = (expense.period.first.day_number(), expense.period.last.day_number())
  days = days_in(expense, year)
  whole = gross_use(meters, billed, first, last + 1)
  used = gross_use(meters, billed, days.from, days.to)
  whole == 0 or (part - 1) * whole < expense.yen * used < (part + 1) * whole
}

// Whether this is the tenant's share of the expense, in yen. It's worked out in millionths.
pub spec fn is_share(
  share: Int,
  concourse: Concourse,
  year: Span,
  expense: Expense,
  tenant: TenantId,
) -> Bool {
  days = days_in(expense, year)
  amount = yen_in(concourse.meters, expense, year) * 1_000_000
  match expense.basis {
    :area(scope) => share == by_floor(concourse, scope, :days(days), tenant, amount) / 1_000_000
    :hours(scope) =>
      share == by_floor(concourse, scope, :open_minutes(days), tenant, amount) / 1_000_000
    :meter(billed) => has_end_counts(concourse, expense) and any tree: List<MeterId> {
      is_tree(tree, concourse.meters, billed)
        and every id in tree { is_billable(concourse, id, days) }
        and share == by_use(concourse, billed, tree, days, tenant, amount) / 1_000_000
    }
    // This one also has a limit: the whole cost of the minutes in which the tenant was served.
    :after_hours(log) => {
      served = minutes_served(concourse, log.scope, log.runs, tenant)
      minutes = minutes_run(log.runs)
      minutes > 0
        and share == for_runs(concourse, log.scope, log.runs, tenant, amount) / minutes / 1_000_000
        and is_up_to(share, fraction(expense.yen, served, minutes))
        and yen_in(concourse.meters, expense, year) == expense.yen
    }
  }
}
