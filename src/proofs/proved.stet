// Lemmas for the rules in proved.stet. They work up from one day or minute to a whole share.

part of proved

spec fn only_others_differ(a: Concourse, b: Concourse, tenant: TenantId) -> Bool {
  identical(a, Concourse { ..b, shops: a.shops }) and have_same_shops(a.shops, b.shops, tenant)
}

proof fn same_in_zone(
  a: Concourse,
  b: Concourse,
  units: [Unit],
  days: Span,
  tenant: TenantId,
  amount: Int,
) {
  require only_others_differ(a, b, tenant)
  claim fair.in_zone(a, units, :days(days), tenant, amount)
    == fair.in_zone(b, units, :days(days), tenant, amount)

  prove every unit in units {
    every day in days.from..days.to {
      fair.is_let_to(a.shops, unit.id, tenant, day) == fair.is_let_to(b.shops, unit.id, tenant, day)
    }
  }

  prove every unit in units {
    fair.own_time(a.shops, a.standard_hours, unit.id, :days(days), tenant)
      == fair.own_time(b.shops, b.standard_hours, unit.id, :days(days), tenant)
  }
}

proof fn same_by_area(
  a: Concourse,
  b: Concourse,
  scope: Scope,
  days: Span,
  tenant: TenantId,
  amount: Int,
) {
  require only_others_differ(a, b, tenant)
  claim fair.by_floor(a, scope, :days(days), tenant, amount)
    == fair.by_floor(b, scope, :days(days), tenant, amount)

  zones = fair.zones(a, scope)
  whole = zones.sum(zone => zone.weight)
  prove every zone in zones {
    part = fraction(amount, zone.weight, whole)
    fair.in_zone(a, zone.units, :days(days), tenant, part)
      == fair.in_zone(b, zone.units, :days(days), tenant, part)
  } by {
    same_in_zone(a, b, zone.units, days, tenant, fraction(amount, zone.weight, whole))
  }
}

proof fn same_for_meter(
  a: Concourse,
  b: Concourse,
  id: MeterId,
  days: Span,
  tenant: TenantId,
  amount: Int,
  whole: Int,
) {
  require only_others_differ(a, b, tenant)
  claim fair.for_meter(a, id, days, tenant, amount, whole)
    == fair.for_meter(b, id, days, tenant, amount, whole)

  if a.meters.first_where(meter => meter.id == id) is some(meter) {
    if meter.supplies is :unit(unit) {
      prove every day in days.from..days.to {
        fair.is_let_to(a.shops, unit, tenant, day) == fair.is_let_to(b.shops, unit, tenant, day)
      }
    }

    if meter.supplies is :common(scope) {
      same_by_area(
        a,
        b,
        scope,
        days,
        tenant,
        fraction(amount, fair.charged_use(a.meters, id, days), whole),
      )
    }
  }
}

proof fn same_by_use(
  a: Concourse,
  b: Concourse,
  billed: MeterId,
  tree: [MeterId],
  days: Span,
  tenant: TenantId,
  amount: Int,
) {
  require only_others_differ(a, b, tenant)
  claim fair.by_use(a, billed, tree, days, tenant, amount)
    == fair.by_use(b, billed, tree, days, tenant, amount)

  whole = fair.whole_use(a.meters, billed, tree, days)
  prove every id in tree {
    fair.for_meter(a, id, days, tenant, amount, whole)
      == fair.for_meter(b, id, days, tenant, amount, whole)
  } by {
    same_for_meter(a, b, id, days, tenant, amount, whole)
  }
}

// If two lists of a meter's tree agree on their first few meters, those settle the next one.
proof fn only_one_tree(
  one: [MeterId],
  other: [MeterId],
  concourse: Concourse,
  billed: MeterId,
  count: Int,
) {
  require fair.is_tree(one, concourse.meters, billed)
    and fair.is_tree(other, concourse.meters, billed)
  require 1 <= count <= min(one.size, other.size) and one[..count] == other[..count]
  decreases one.size - count

  claim one == other

  known = [billed] + fair.all_submeters(concourse.meters, one[..count])
  prove one == one[..count] + one[count..] and other == other[..count] + other[count..]
  if count < known.size { only_one_tree(one, other, concourse, billed, count + 1) }
}

spec fn Leaving.is_between(self, a: Concourse, b: Concourse) -> Bool {
  @turns(a, b) and fair.is_let_once(a.shops) and fair.is_let_once(b.shops)
}

// Both have the amount's sign, and the first is no further from 0.
spec fn is_no_more(after: Int, before: Int, amount: Int) -> Bool {
  (amount < 0 or 0 <= after <= before) and (amount > 0 or before <= after <= 0)
}

proof fn holder_after_leaving(
  a: Concourse,
  b: Concourse,
  leaving: Leaving,
  unit: UnitId,
  day: Int,
) {
  require leaving.is_between(a, b)

  spec was = fair.holder(a.shops, unit, day)
  claim fair.holder(b.shops, unit, day)
    == if unit == leaving.unit
        and was == :tenant(leaving.tenant)
        and day > leaving.last.day_number() {
          :landlord(:vacant)
        } else {
          was
        }
}

// Only openings that would have begun after the last day are lost.
proof fn open_after_leaving(
  a: Concourse,
  b: Concourse,
  leaving: Leaving,
  unit: UnitId,
  tenant: TenantId,
  minute: Int,
) {
  require leaving.turns(a, b)

  spec day = minute.floor_div(1440)
  claim if fair.is_open(b.shops, unit, tenant, minute) {
    fair.is_open(a.shops, unit, tenant, minute)
  }

  claim if fair.is_open(a.shops, unit, tenant, minute)
      and not fair.is_open(b.shops, unit, tenant, minute) {
    unit == leaving.unit
      and tenant == leaving.tenant
      and day > leaving.last.day_number()
      and (fair.is_let_to(a.shops, unit, tenant, day) or day - 1 > leaving.last.day_number())
  }
}

proof fn minute_after_leaving(
  a: Concourse,
  b: Concourse,
  leaving: Leaving,
  unit: UnitId,
  tenant: TenantId,
  minute: Int,
) {
  require leaving.is_between(a, b) and tenant != leaving.tenant

  spec before = fair.minute_of(a.shops, a.standard_hours, unit, minute)
  spec after = fair.minute_of(b.shops, b.standard_hours, unit, minute)
  claim before is none or after is not none
  claim if after == some(:tenant(tenant)) { before == after }

  day = minute.floor_div(1440)
  holder_after_leaving(a, b, leaving, unit, day)

  // The minute may be in the previous day's night.
  holder_after_leaving(a, b, leaving, unit, day - 1)
  if fair.holder(a.shops, unit, day) is :tenant(holder) {
    open_after_leaving(a, b, leaving, unit, holder, minute)
  }

  if fair.holder(a.shops, unit, day - 1) is :tenant(holder) {
    open_after_leaving(a, b, leaving, unit, holder, minute)
  }

  prove if fair.is_let_to(a.shops, unit, leaving.tenant, day) {
    fair.holder(a.shops, unit, day) == :tenant(leaving.tenant)
  }
}

proof fn time_after_leaving(
  a: Concourse,
  b: Concourse,
  leaving: Leaving,
  unit: Unit,
  days: Span,
  tenant: TenantId,
) {
  require leaving.is_between(a, b) and tenant != leaving.tenant

  spec time = Time.open_minutes(days)
  claim 0
    <= unit.area * fair.own_time(b.shops, b.standard_hours, unit.id, time, tenant)
    <= unit.area * fair.own_time(a.shops, a.standard_hours, unit.id, time, tenant)
    <= unit.area * fair.whole_time(a.shops, a.standard_hours, unit.id, time)
    <= unit.area * fair.whole_time(b.shops, b.standard_hours, unit.id, time)

  prove every minute in range_list(days.from * 1440, days.to * 1440) {
    before = fair.minute_of(a.shops, a.standard_hours, unit.id, minute)
    after = fair.minute_of(b.shops, b.standard_hours, unit.id, minute)
    (before is none or after is not none) and (after != some(:tenant(tenant)) or before == after)
  } by {
    minute_after_leaving(a, b, leaving, unit.id, tenant, minute)
  }
}

proof fn smaller_fraction(amount: Int, less: Int, own: Int, whole: Int, more: Int) {
  require 0 <= less <= own <= whole <= more
  claim is_no_more(fraction(amount, less, more), fraction(amount, own, whole), amount)
}

proof fn no_more_in_zone(
  a: Concourse,
  b: Concourse,
  leaving: Leaving,
  units: [Unit],
  days: Span,
  tenant: TenantId,
  amount: Int,
) {
  require leaving.is_between(a, b) and tenant != leaving.tenant

  spec time = Time.open_minutes(days)
  claim is_no_more(
    fair.in_zone(b, units, time, tenant, amount),
    fair.in_zone(a, units, time, tenant, amount),
    amount,
  )

  prove every unit in units {
    0
      <= unit.area * fair.own_time(b.shops, b.standard_hours, unit.id, time, tenant)
      <= unit.area * fair.own_time(a.shops, a.standard_hours, unit.id, time, tenant)
      <= unit.area * fair.whole_time(a.shops, a.standard_hours, unit.id, time)
      <= unit.area * fair.whole_time(b.shops, b.standard_hours, unit.id, time)
  } by {
    time_after_leaving(a, b, leaving, unit, days, tenant)
  }

  whole = units.sum(unit => unit.area * fair.whole_time(a.shops, a.standard_hours, unit.id, time))
  more = units.sum(unit => unit.area * fair.whole_time(b.shops, b.standard_hours, unit.id, time))
  prove whole <= more
  prove every unit in units {
    less = unit.area * fair.own_time(b.shops, b.standard_hours, unit.id, time, tenant)
    own = unit.area * fair.own_time(a.shops, a.standard_hours, unit.id, time, tenant)
    is_no_more(fraction(amount, less, more), fraction(amount, own, whole), amount)
  } by {
    smaller_fraction(
      amount,
      unit.area * fair.own_time(b.shops, b.standard_hours, unit.id, time, tenant),
      unit.area * fair.own_time(a.shops, a.standard_hours, unit.id, time, tenant),
      whole,
      more,
    )
  }
}

proof fn no_more_by_hours(
  a: Concourse,
  b: Concourse,
  leaving: Leaving,
  scope: Scope,
  days: Span,
  tenant: TenantId,
  amount: Int,
) {
  require leaving.is_between(a, b) and tenant != leaving.tenant

  spec time = Time.open_minutes(days)
  claim is_no_more(
    fair.by_floor(b, scope, time, tenant, amount),
    fair.by_floor(a, scope, time, tenant, amount),
    amount,
  )

  zones = fair.zones(a, scope)
  prove identical(zones, fair.zones(b, scope))
  prove every zone in zones { zone.weight > 0 }
  whole = zones.sum(zone => zone.weight)
  prove every zone in zones {
    part = fraction(amount, zone.weight, whole)
    is_no_more(
      fair.in_zone(b, zone.units, time, tenant, part),
      fair.in_zone(a, zone.units, time, tenant, part),
      amount,
    )
  } by {
    no_more_in_zone(a, b, leaving, zone.units, days, tenant, fraction(amount, zone.weight, whole))
  }
}

proof fn served_after_leaving(
  a: Concourse,
  b: Concourse,
  leaving: Leaving,
  unit: UnitId,
  tenant: TenantId,
  minute: Int,
) {
  require leaving.is_between(a, b) and tenant != leaving.tenant and leaving.empties(a, minute)

  spec before = fair.times_served(a.shops, a.standard_hours, unit, minute)
  claim before <= fair.times_served(b.shops, b.standard_hours, unit, minute)
  claim fair.is_open(a.shops, unit, tenant, minute) == fair.is_open(b.shops, unit, tenant, minute)
  claim if fair.is_open(a.shops, unit, tenant, minute) { before > 0 }

  day = minute.floor_div(1440)

  // A shop that no longer opens leaves its unit vacant on this day, which counts in its place.
  holder_after_leaving(a, b, leaving, unit, day)
  holder_after_leaving(a, b, leaving, unit, day - 1)
  open_after_leaving(a, b, leaving, unit, tenant, minute)
  if fair.holder(a.shops, unit, day) is :tenant(holder) {
    open_after_leaving(a, b, leaving, unit, holder, minute)
  }

  if fair.holder(a.shops, unit, day - 1) is :tenant(holder) {
    open_after_leaving(a, b, leaving, unit, holder, minute)
  }
}

// The units' area is served no less than before, and the tenant's shops in them are open as before.
spec fn is_served_no_less(
  a: Concourse,
  b: Concourse,
  units: [Unit],
  tenant: TenantId,
  minute: Int,
) -> Bool {
  0 <= fair.area_served(a, units, minute) <= fair.area_served(b, units, minute)
    and every unit in units {
      fair.is_open(a.shops, unit.id, tenant, minute)
          == fair.is_open(b.shops, unit.id, tenant, minute)
        and if fair.is_open(a.shops, unit.id, tenant, minute) {
          fair.area_served(a, units, minute) > 0
        }
    }
}

proof fn area_after_leaving(
  a: Concourse,
  b: Concourse,
  leaving: Leaving,
  units: [Unit],
  tenant: TenantId,
  minute: Int,
) {
  require leaving.is_between(a, b) and tenant != leaving.tenant and leaving.empties(a, minute)
  decreases units.size

  claim is_served_no_less(a, b, units, tenant, minute)

  if units.last() is some(last) {
    area_after_leaving(a, b, leaving, units[..units.size - 1], tenant, minute)
    served_after_leaving(a, b, leaving, last.id, tenant, minute)
  }
}

proof fn fraction_of_less(less: Int, part: Int, amount: Int, weight: Int, whole: Int, more: Int) {
  require is_no_more(less, part, amount) and 0 <= weight and 0 < whole <= more
  claim is_no_more(fraction(less, weight, more), fraction(part, weight, whole), amount)
}

proof fn no_more_through_zone(
  a: Concourse,
  b: Concourse,
  zone: fair.Zone,
  tenant: TenantId,
  minute: Int,
  amount: Int,
  whole: Int,
  more: Int,
) {
  require is_served_no_less(a, b, zone.units, tenant, minute)
  require zone.weight > 0 and fair.weight_served(a, zone, minute) <= whole <= more

  claim is_no_more(
    fair.through_zone(b, zone, minute, tenant, amount, more),
    fair.through_zone(a, zone, minute, tenant, amount, whole),
    amount,
  )

  (area, more_area) =
    (fair.area_served(a, zone.units, minute), fair.area_served(b, zone.units, minute))
  if area > 0 {
    (less, part) = (fraction(amount, zone.weight, more), fraction(amount, zone.weight, whole))
    smaller_fraction(amount, zone.weight, zone.weight, whole, more)
    prove every unit in zone.units {
      is_no_more(fraction(less, unit.area, more_area), fraction(part, unit.area, area), amount)
    } by {
      fraction_of_less(less, part, amount, unit.area, area, more_area)
    }

    prove is_no_more(
      fair.for_open_shops(b, zone.units, minute, tenant, less, more_area),
      fair.for_open_shops(a, zone.units, minute, tenant, part, area),
      amount,
    )
  }
}

proof fn no_more_for_minute(
  a: Concourse,
  b: Concourse,
  leaving: Leaving,
  zones: [fair.Zone],
  tenant: TenantId,
  minute: Int,
  amount: Int,
) {
  require leaving.is_between(a, b) and tenant != leaving.tenant and leaving.empties(a, minute)
  require every zone in zones { zone.weight > 0 }

  claim is_no_more(
    fair.for_minute(b, zones, minute, tenant, amount),
    fair.for_minute(a, zones, minute, tenant, amount),
    amount,
  )

  prove every zone in zones { is_served_no_less(a, b, zone.units, tenant, minute) } by {
    area_after_leaving(a, b, leaving, zone.units, tenant, minute)
  }

  whole = zones.sum(zone => fair.weight_served(a, zone, minute))
  more = zones.sum(zone => fair.weight_served(b, zone, minute))

  prove every zone in zones {
    is_no_more(
      fair.through_zone(b, zone, minute, tenant, amount, more),
      fair.through_zone(a, zone, minute, tenant, amount, whole),
      amount,
    )
  } by {
    no_more_through_zone(a, b, zone, tenant, minute, amount, whole, more)
  }
}

proof fn no_more_for_runs(
  a: Concourse,
  b: Concourse,
  leaving: Leaving,
  scope: Scope,
  runs: [Run],
  tenant: TenantId,
  amount: Int,
) {
  require leaving.is_between(a, b) and tenant != leaving.tenant and fair.minutes_run(runs) > 0
  require every run in runs {
    every minute in fair.minutes_of(run) { leaving.empties(a, minute) }
  }

  spec after = fair.for_runs(b, scope, runs, tenant, amount)
  spec before = fair.for_runs(a, scope, runs, tenant, amount)
  claim is_up_to(
    after / fair.minutes_run(runs) / 1_000_000,
    before / fair.minutes_run(runs) / 1_000_000,
  )

  zones = fair.zones(a, scope)
  prove identical(zones, fair.zones(b, scope))
  prove every minute in all_minutes(runs) {
    is_no_more(
      fair.for_minute(b, zones, minute, tenant, amount),
      fair.for_minute(a, zones, minute, tenant, amount),
      amount,
    )
  } by {
    no_more_for_minute(a, b, leaving, zones, tenant, minute, amount)
  }

  minute_by_minute(a, scope, runs, tenant, amount)
  minute_by_minute(b, scope, runs, tenant, amount)
  prove is_no_more(after, before, amount)
}

proof fn minute_by_minute(
  concourse: Concourse,
  scope: Scope,
  runs: [Run],
  tenant: TenantId,
  amount: Int,
) {
  decreases runs.size

  claim fair.minutes_run(runs) == all_minutes(runs).size
  claim fair.for_runs(concourse, scope, runs, tenant, amount) == all_minutes(runs)
    .sum(minute => fair.for_minute(concourse, fair.zones(concourse, scope), minute, tenant, amount))

  if runs.size > 0 {
    minute_by_minute(concourse, scope, runs[..runs.size - 1], tenant, amount)
  }
}

proof fn same_for_runs(
  concourse: Concourse,
  scope: Scope,
  a: [Run],
  b: [Run],
  tenant: TenantId,
  amount: Int,
) {
  require is_permutation(all_minutes(a), all_minutes(b))
  claim fair.minutes_run(a) == fair.minutes_run(b)
  claim fair.for_runs(concourse, scope, a, tenant, amount)
    == fair.for_runs(concourse, scope, b, tenant, amount)

  minute_by_minute(concourse, scope, a, tenant, amount)
  minute_by_minute(concourse, scope, b, tenant, amount)
}

proof fn uses_add_up(meters: [Meter], id: MeterId, days: Span, bills: [Span], count: Int) {
  require days.begins_with(bills) and 0 <= count <= bills.size
  decreases count

  claim bills[..count].sum(bill => fair.gross_use(meters, id, bill.from, bill.to))
    == fair.gross_use(meters, id, days.from, days.reached(bills, count))

  if count > 0 { uses_add_up(meters, id, days, bills, count - 1) }
}

proof fn readings_add_up(meter: Meter, from: Int, to: Int) {
  require fair.is_read(meter, from) and from <= to
  decreases to - from

  claim fair.read_before(meter, to + 1) is some(last)
    and range_list(from + 1, to + 1).sum(day => measured_at(meter, day))
      == fair.measured_by(meter, last) - fair.measured_by(meter, from)

  if to > from { readings_add_up(meter, from, to - 1) }
}

proof fn parts_add_up(meters: [Meter], expense: Expense, days: Span, years: [Span], count: Int) {
  require days.begins_with(years) and 0 <= count <= years.size
  decreases count

  claim years[..count].sum(year => fair.yen_in(meters, expense, year))
    == fair.yen_before(meters, expense, days.reached(years, count))
      - fair.yen_before(meters, expense, days.from)

  if count > 0 { parts_add_up(meters, expense, days, years, count - 1) }
}
