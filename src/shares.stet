// Adds up each payer's portions of one expense, and rounds them to whole yen.

import ./books { Concourse, Expense, are_distinct }
import ./calendar { Span }
import ./fair
import ./key { Portion, TenantId, total_for }

// A tenant may have thousands of small portions of one expense, so they're worked out in millionths
// of a yen, and only their total is rounded to a whole yen.
pub const parts_per_yen = 1_000_000

// Who pays what of this year's part of one expense.
pub data Shares {
  // These are in the order of the leases.
  tenants: List<Int>,
  vacant: Int = 0,
  unused: Int = 0,
  rounding: Int = 0,
  // The rest of the expense, which isn't in this year's total.
  other_years: Int = 0,
}

pub spec fn Shares.total(self) -> Int { @tenants.sum() + @vacant + @unused + @rounding }

pub spec fn Shares.of(self, position: Int) -> Int { @tenants.get(position) else 0 }

// They add up to this year's part of the expense, and leave the rest to other years.
pub spec fn Shares.is_part_of(self, expense: Expense, concourse: Concourse, year: Span) -> Bool {
  @total() == fair.yen_in(concourse.meters, expense, year)
    and @other_years == expense.yen - @total()
    and fair.is_at_one_price(@total(), concourse.meters, expense, year)
}

// The portions are this year's part of an expense of `yen`, in millionths of a yen.
pub fn Shares.new(portions: [Portion], tenants: [TenantId], yen: Int) -> Shares {
  spec parts = portions.sum(portion => portion.amount)
  claim result.tenants.size == tenants.size and result.other_years == yen - result.total()
  claim if parts % parts_per_yen == 0 { result.total() * parts_per_yen == parts }
  claim if are_distinct(tenants) {
    every position, tenant in tenants {
      result.of(position) == total_for(portions, tenant) / parts_per_yen
    }
  }

  shares = in_whole_yen(add_up(portions, tenants))
  this_year = shares.tenants.sum() + shares.vacant + shares.unused + shares.rounding
  Shares { ..shares, other_years: yen - this_year }
}

fn add_up(portions: [Portion], tenants: [TenantId]) -> Shares {
  claim result.tenants.size == tenants.size
  claim result.total() == portions.sum(portion => portion.amount)
  claim if are_distinct(tenants) {
    every position, tenant in tenants { result.of(position) == total_for(portions, tenant) }
  }

  var positions = Map<TenantId, Size>()
  for position, tenant in tenants {
    invariant every id, at in positions { at < tenants.size and tenants[at] == id }

    positions[tenant] = position
  }

  var shares = Shares { tenants: List.filled(tenants.size, 0) }
  for at, portion in portions {
    invariant shares.total() == portions[..at].sum(each => each.amount)
    invariant if are_distinct(tenants) {
      every position, tenant in tenants { shares.of(position) == total_for(portions[..at], tenant) }
    }

    match portion.payer {
      :tenant(tenant) => {
        position = positions.get(tenant) else panic("every shop's tenant has a lease")
        shares.tenants[position] += portion.amount
      }
      :landlord(:vacant) => shares.vacant += portion.amount
      :landlord(:unused) => shares.unused += portion.amount
      :landlord(:rounding) => shares.rounding += portion.amount
    }
  }

  shares
}

// Rounds each share toward zero. The fractions that are dropped add up to whole yen, which the
// landlord pays.
fn in_whole_yen(parts: Shares) -> Shares {
  claim result.tenants.size == parts.tenants.size
  claim every position, share in parts.tenants { result.of(position) == share / parts_per_yen }

  claim if parts.total() % parts_per_yen == 0 { result.total() * parts_per_yen == parts.total() }

  dropped = parts.tenants.sum(share => share % parts_per_yen)
    + parts.vacant % parts_per_yen
    + parts.unused % parts_per_yen

  Shares {
    tenants: parts.tenants.map(share => share / parts_per_yen),
    vacant: parts.vacant / parts_per_yen,
    unused: parts.unused / parts_per_yen,
    rounding: (parts.rounding + dropped) / parts_per_yen,
  }
}
