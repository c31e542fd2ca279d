// What happens to a tenant's shares when its neighbors come and go. Each of these compares two
// settlements, so a mistake in src/fair.stet couldn't hide a vacancy that falls on a neighbor.

import ./concourse { settle }
import ./src/books { Books, Concourse, MeterId, Scope, Shop, Unit, UnitId }
import ./src/calendar { Span }
import ./src/fair
import ./src/key { TenantId, fraction }

// A share by area or by meter is the same whichever other units are let, and to whom.
pub proof fn other_shops_are_ignored(a: Books, b: Books, position: Size, at: Size) {
  require identical(a, Books {
    ..b,
    concourse: Concourse { ..b.concourse, shops: a.concourse.shops },
  })

  require position < a.leases.size and at < a.expenses.size
  require have_same_shops(a.concourse.shops, b.concourse.shops, a.leases[position].tenant)
  require a.expenses[at].basis is :area(_) | :meter(_)

  claim if settle(a) returns first {
    if settle(b) returns second {
      first.statements[position].lines[at].share == second.statements[position].lines[at].share
    }
  }

  tenant = a.leases[position].tenant
  expense = a.expenses[at]
  days = Span { from: expense.period.first.day_number(), to: expense.period.last.day_number() + 1 }
  amount = expense.yen * 1_000_000
  if expense.basis is :area(scope) {
    same_by_area(a.concourse, b.concourse, scope, days, tenant, amount)
  }

  if expense.basis is :meter(billed) {
    prove every one: List<MeterId> {
      every other: List<MeterId> {
        if fair.is_tree(one, a.concourse.meters, billed)
            and fair.is_tree(other, a.concourse.meters, billed) {
          fair.by_use(a.concourse, billed, one, days, tenant, amount)
            == fair.by_use(b.concourse, billed, other, days, tenant, amount)
        }
      }
    } by {
      only_one_tree(one, other, a.concourse, billed, 1)
      same_by_use(a.concourse, b.concourse, billed, one, days, tenant, amount)
    }
  }
}

spec fn have_same_shops(a: [Shop], b: [Shop], tenant: TenantId) -> Bool {
  a.filter(shop => shop.tenant == tenant) == b.filter(shop => shop.tenant == tenant)
}

spec fn only_others_differ(a: Concourse, b: Concourse, tenant: TenantId) -> Bool {
  identical(a, Concourse { ..b, shops: a.shops }) and have_same_shops(a.shops, b.shops, tenant)
}

proof fn same_days(a: [Shop], b: [Shop], unit: UnitId, tenant: TenantId, day: Int) {
  require have_same_shops(a, b, tenant)
  claim fair.is_let_to(a, unit, tenant, day) == fair.is_let_to(b, unit, tenant, day)

  prove fair.is_let_to(a, unit, tenant, day)
    == fair.is_let_to(a.filter(shop => shop.tenant == tenant), unit, tenant, day)
  prove fair.is_let_to(b, unit, tenant, day)
    == fair.is_let_to(b.filter(shop => shop.tenant == tenant), unit, tenant, day)
}

proof fn same_in_zone(
  a: Concourse,
  b: Concourse,
  units: [Unit],
  days: Span,
  tenant: TenantId,
  amount: Int,
) {
  require only_others_differ(a, b, tenant)
  claim fair.in_zone(a, units, :days(days), tenant, amount)
    == fair.in_zone(b, units, :days(days), tenant, amount)

  prove every unit in units {
    every day in days.from..days.to {
      fair.is_let_to(a.shops, unit.id, tenant, day) == fair.is_let_to(b.shops, unit.id, tenant, day)
    }
  } by {
    same_days(a.shops, b.shops, unit.id, tenant, day)
  }

  prove every unit in units {
    fair.own_time(a.shops, a.standard_hours, unit.id, :days(days), tenant)
      == fair.own_time(b.shops, b.standard_hours, unit.id, :days(days), tenant)
  }
}

proof fn same_by_area(
  a: Concourse,
  b: Concourse,
  scope: Scope,
  days: Span,
  tenant: TenantId,
  amount: Int,
) {
  require only_others_differ(a, b, tenant)
  claim fair.by_floor(a, scope, :days(days), tenant, amount)
    == fair.by_floor(b, scope, :days(days), tenant, amount)

  zones = fair.zones(a, scope)
  prove identical(zones, fair.zones(b, scope))
  whole = zones.sum(zone => zone.weight)
  prove every zone in zones {
    part = fraction(amount, zone.weight, whole)
    fair.in_zone(a, zone.units, :days(days), tenant, part)
      == fair.in_zone(b, zone.units, :days(days), tenant, part)
  } by {
    same_in_zone(a, b, zone.units, days, tenant, fraction(amount, zone.weight, whole))
  }
}

proof fn same_for_meter(
  a: Concourse,
  b: Concourse,
  id: MeterId,
  days: Span,
  tenant: TenantId,
  amount: Int,
  whole: Int,
) {
  require only_others_differ(a, b, tenant)
  claim fair.for_meter(a, id, days, tenant, amount, whole)
    == fair.for_meter(b, id, days, tenant, amount, whole)

  if a.meters.first_where(meter => meter.id == id) is some(meter) {
    if meter.supplies is :unit(unit) {
      prove every day in days.from..days.to {
        fair.is_let_to(a.shops, unit, tenant, day) == fair.is_let_to(b.shops, unit, tenant, day)
      } by {
        same_days(a.shops, b.shops, unit, tenant, day)
      }

      prove fair.own_use(a, id, unit, tenant, days.from, days.to)
        == fair.own_use(b, id, unit, tenant, days.from, days.to)
    }

    if meter.supplies is :common(scope) {
      same_by_area(
        a,
        b,
        scope,
        days,
        tenant,
        fraction(amount, fair.net_use(a.meters, id, days.from, days.to), whole),
      )
    }
  }
}

proof fn same_by_use(
  a: Concourse,
  b: Concourse,
  billed: MeterId,
  tree: [MeterId],
  days: Span,
  tenant: TenantId,
  amount: Int,
) {
  require only_others_differ(a, b, tenant)
  claim fair.by_use(a, billed, tree, days, tenant, amount)
    == fair.by_use(b, billed, tree, days, tenant, amount)

  whole = fair.gross_use(a.meters, billed, days.from, days.to)
  prove every id in tree {
    fair.for_meter(a, id, days, tenant, amount, whole)
      == fair.for_meter(b, id, days, tenant, amount, whole)
  } by {
    same_for_meter(a, b, id, days, tenant, amount, whole)
  }
}

// If two lists of a meter's tree agree on their first few meters, those settle the next one.
proof fn only_one_tree(
  one: [MeterId],
  other: [MeterId],
  concourse: Concourse,
  billed: MeterId,
  count: Int,
) {
  require fair.is_tree(one, concourse.meters, billed)
    and fair.is_tree(other, concourse.meters, billed)
  require 1 <= count <= min(one.size, other.size) and one[..count] == other[..count]
  decreases one.size - count

  claim one == other

  known = [billed] + fair.all_submeters(concourse.meters, one[..count])
  prove one == one[..count] + one[count..] and other == other[..count] + other[count..]
  prove one == known + fair.all_submeters(concourse.meters, one[count..])
  prove other == known + fair.all_submeters(concourse.meters, other[count..])
  prove (count < one.size) == (count < known.size)
  prove (count < other.size) == (count < known.size)
  if count < known.size {
    prove one[count] == known[count] and other[count] == known[count]
    only_one_tree(one, other, concourse, billed, count + 1)
  }
}
