// The key for a metered bill. Each meter answers only for its net use, which is what passed through
// it and through none of its submeters.

import time { Date }
import ./books { Concourse, Meter, MeterDate, MeterId, Problem, Supply, Tolerance, UnitId }
import ./calendar { Span }
import ./dial { Dial, Gap }
import ./fair
import ./floor
import ./key { Ask, Branch, Key, Tally, TenantId, Weight, fraction, part_of, pro_rata }
import ./site { Room, Site, Spell, tells_the_same }

part proofs/meters

// The meters, once they're known to form trees and never to run backward.
pub type Meters { pub readonly site: read Site, nodes: Map<MeterId, Node> }
  claim every id, node in @nodes {
    node.is_for(id, @site.concourse.meters)
      and node.submeters == fair.submeters(@site.concourse.meters, id)
  }

type Node { parent: MeterId?, supplies: Supply, dial: Dial, submeters: List<MeterId> = [] }

// A count that was estimated. `used` is the use from the last real reading until this date began.
pub data Estimate { meter: MeterId, date: Date, used: Int }

// A bill's meter, all of its days, and those of them that are in the year.
pub data Bill { meter: MeterId, days: Span, in_year: Span }

pub spec fn Estimate.is_fair(self, concourse: Concourse) -> Bool {
  fair.is_estimate(@used, concourse, @meter, @date.day_number())
}

spec fn Node.is_for(self, id: MeterId, meters: [Meter]) -> Bool {
  meters.first_where(meter => meter.id == id) is some(meter)
    and @parent == meter.parent
    and @supplies == meter.supplies
    and @dial.is_for(meter)
}

spec fn Meters.records(self) -> [Meter] { @site.concourse.meters }

pub fn Meters.new(site: Site) -> Meters fails Problem {
  claim if succeeds { identical(result.site, site) }

  meters = site.concourse.meters
  var nodes = Map<MeterId, Node>()
  for at, meter in meters {
    invariant every each in meters[..at] { nodes.has(each.id) }
    invariant every id, node in nodes { node.is_for(id, meters) and node.submeters.is_empty() }

    if nodes.has(meter.id) { fail :duplicate_meter(meter.id) }
    match meter.supplies {
      :unit(id) => { _ = site.room(id) }
      :common(scope) => { _ = site.pools(scope) }
    }

    nodes[meter.id] = Node { parent: meter.parent, supplies: meter.supplies, dial: Dial(meter) }
  }

  for at, meter in meters {
    invariant every id, node in nodes {
      node.is_for(id, meters) and node.submeters == fair.submeters(meters[..at], id)
    }

    parent_id = meter.parent else continue
    edit parent = nodes.get(parent_id) else fail :unknown_meter(parent_id)
    parent.submeters.push(meter.id)
  }

  // A meter that no main meter leads to is in a loop, or is fed by one.
  trees = Meters { site, nodes }
  mains = meters.filter(meter => meter.parent is none).map(meter => meter.id)
  reached = Set.of(trees.with_submeters(mains))
  if meters.first_where(meter => not reached.has(meter.id)) is some(meter) {
    fail :meter_loop(meter.id)
  }

  trees
}

pub spec fn is_by_use(
  key: Key,
  concourse: Concourse,
  billed: MeterId,
  tree: [MeterId],
  days: Span,
) -> Bool {
  fair.is_tree(tree, concourse.meters, billed)
    and every id in tree { fair.is_billable(concourse, id, days) }
    and every ask: Ask {
      key.part(ask.tenant, ask.amount)
        == fair.by_use(concourse, billed, tree, days, ask.tenant, ask.amount)
    }
}

// Weighs the billed meter, and each one below it, by its net use.
pub fn Meters.by_use(self, billed: MeterId, days: Span) -> Key fails Problem {
  require days.from < days.to
  claim if succeeds {
    any tree: List<MeterId> { is_by_use(result, @site.concourse, billed, tree, days) }
  }

  if not @nodes.has(billed) { fail :unknown_meter(billed) }

  tree = @with_submeters([billed])
  var branches = List<Branch>()
  for at, id in tree {
    invariant every each in tree[..at] { fair.is_billable(@site.concourse, each, days) }
    invariant branches.sum(branch => branch.weight)
      == tree[..at].sum(each => fair.charged_use(@records(), each, days))
    invariant every ask: Ask {
      part_of(branches, ask) == tree[..at].sum(
        each => fair.for_meter(@site.concourse, each, days, ask.tenant, ask.amount, ask.whole)
      )
    }

    branches.append(@branches_for(id, days))
  }

  proof fair.nothing_is_measured_twice(tree, @records(), billed, days)
  prove every ask: Ask {
    part_of(branches, Ask { ..ask, whole: branches.sum(branch => branch.weight) })
      == fair.by_use(@site.concourse, billed, tree, days, ask.tenant, ask.amount)
  }

  prove is_by_use(:split(branches), @site.concourse, billed, tree, days)
  :split(branches)
}

fn Meters.branches_for(self, id: MeterId, days: Span) -> List<Branch> fails Problem {
  require days.from < days.to
  claim if succeeds { fair.is_billable(@site.concourse, id, days) }
  claim if succeeds {
    result.sum(branch => branch.weight) == fair.charged_use(@records(), id, days)
      and every ask: Ask {
        part_of(result, ask)
          == fair.for_meter(@site.concourse, id, days, ask.tenant, ask.amount, ask.whole)
      }
  }

  match @node(id).supplies {
    :unit(unit) => @use_by_holder(id, unit, days).branches(1)
    :common(scope) => {
      weight = @net_use(id, days, @site.concourse.tolerance)
      key = floor.by_area(@site, scope, days)
      prove every ask: Ask {
        part = fraction(ask.amount, weight, ask.whole)
        key.part(ask.tenant, part)
          == fair.by_floor(@site.concourse, scope, :days(days), ask.tenant, part)
      } by {
        floor.answers(key, @site.concourse, scope, :days(days), Ask {
          ..ask,
          amount: fraction(ask.amount, weight, ask.whole),
        })
      }

      [Branch { weight, key }]
    }
  }
}

fn Meters.use_by_holder(self, id: MeterId, unit: UnitId, days: Span) -> Tally fails Problem {
  spec concourse = @site.concourse
  require days.from < days.to
  claim if succeeds {
    result.total() == fair.net_use(concourse.meters, id, days.from, days.to)
      and every tenant: TenantId {
        result.of(tenant) == fair.own_use(concourse, id, unit, tenant, days.from, days.to)
      }
  }

  claim if succeeds {
    fair.has_counts_by_holder(concourse, id, unit, days.from, days.to)
      and fair.has_counts(concourse, id, days.to)
      and fair.excess(concourse.meters, id, days) == 0
  }

  room = @site.room(unit)
  spells = room.spells(days)
  var tally = Tally {}
  for at, spell in spells {
    spec reached = days.reached(spells.map(each => each.days), at)

    invariant fair.has_counts_by_holder(concourse, id, unit, days.from, reached)
    invariant at == 0 or fair.has_counts(concourse, id, reached)
    invariant 0 <= tally.total() == fair.net_use(concourse.meters, id, days.from, reached)
    invariant every tenant: TenantId {
      tally.of(tenant) == fair.own_use(concourse, id, unit, tenant, days.from, reached)
    }

    prove spell.days.from == reached
    proof use_adds_up(concourse.meters, id, days.from, reached, spell.days.to)
    proof range_list_join(days.from, reached, spell.days.to)
    prove every tenant: TenantId {
      fair.own_use(concourse, id, unit, tenant, reached, spell.days.to)
        == if spell.payer == :tenant(tenant) {
          fair.net_use(concourse.meters, id, reached, spell.days.to)
        } else {
          0
        }
    } by {
      use_in_a_spell(concourse, id, room, spell, tenant, spell.days.to)
    }

    prove every day in spell.days.from..spell.days.to {
      fair.holder(concourse.shops, unit, day) == spell.payer
    } by {
      tells_the_same(room, concourse.shops, day)
    }

    tally.add(spell.payer, @net_use(id, spell.days, tolerance: 0))
  }

  tally
}

// Returns the estimates that these bills need, in the order of the meters and then by date. Those
// are only for the ends of a bill and of its days in the year, since a handover needs a real
// reading.
pub fn Meters.estimates(self, bills: [Bill]) -> List<Estimate> fails Problem {
  claim if succeeds {
    every estimate in result { estimate.is_fair(@site.concourse) }
  }

  var needed = Map<MeterId, Set<Int>>()
  for bill in bills {
    needed.get_or_insert(bill.meter, Set()).extend([bill.days.from, bill.days.to])
    for id in @with_submeters([bill.meter]) {
      needed.get_or_insert(id, Set()).extend([bill.in_year.from, bill.in_year.to])
    }
  }

  var estimates = List<Estimate>()
  for meter in @site.concourse.meters {
    days = needed.get(meter.id) else continue
    for day in days.keys().sorted() {
      if @node(meter.id).dial.total_on(day) is not none { continue }
      used = @gap_around(meter.id, day).used_by(day)
      estimates.push(Estimate { meter: meter.id, date: Date.from_day_number(day), used })
    }
  }

  estimates
}

// Returns these meters and all that are below them. It doesn't recurse, since the caller decides
// how deep they go.
fn Meters.with_submeters(self, tops: [MeterId]) -> List<MeterId> {
  claim result == tops + fair.all_submeters(@records(), result)
  claim every at in 0..result.size {
    at < tops.size + fair.all_submeters(@records(), result[..at]).size
  }

  var found = copy tops, next = 0
  while next < found.size {
    invariant found == tops + fair.all_submeters(@records(), found[..next])

    spec before = found
    found.extend(@node(found[next]).submeters)
    prove found[..next + 1] == before[..next] + [before[next]]
    next += 1
  }

  found
}

// It's 0 if the submeters exceed the meter by no more than the tolerance.
fn Meters.net_use(self, id: MeterId, days: Span, tolerance: Tolerance) -> Weight fails Problem {
  claim if succeeds {
    result == fair.charged_use(@records(), id, days)
      and fair.is_within_tolerance(@records(), id, days, tolerance)
  }

  claim if succeeds {
    fair.has_counts(@site.concourse, id, days.from)
      and fair.has_counts(@site.concourse, id, days.to)
  }

  gross = @gross_use(id, days)
  allowed = pro_rata(gross, tolerance, 100)
  var left = i128(gross)
  submeters = @node(id).submeters
  for at, submeter in submeters {
    invariant left >= -allowed
    invariant every each in submeters[..at] {
      fair.has_count(@site.concourse, each, days.from)
        and fair.has_count(@site.concourse, each, days.to)
    }

    invariant left
      == fair.gross_use(@records(), id, days.from, days.to)
        - submeters[..at].sum(each => fair.gross_use(@records(), each, days.from, days.to))

    left -= @gross_use(submeter, days)
    if left < -allowed { fail :submeters_exceed(meter_date(id, days.to)) }
  }

  Int(max(left, 0))
}

// Returns all that passed through a meter, including what its submeters measured.
pub fn Meters.gross_use(self, id: MeterId, days: Span) -> Weight fails Problem {
  claim if succeeds {
    result == fair.gross_use(@records(), id, days.from, days.to)
      and fair.has_count(@site.concourse, id, days.from)
      and fair.has_count(@site.concourse, id, days.to)
  }

  opening = @count_on(id, days.from)
  @count_on(id, days.to) - opening
}

fn Meters.count_on(self, id: MeterId, day: Int) -> Int fails Problem {
  claim if succeeds {
    result == fair.count_on(@records(), id, day) and fair.has_count(@site.concourse, id, day)
  }

  if @node(id).dial.total_on(day) is some(total) { return total }
  gap = @gap_around(id, day)
  gap.total + gap.used_by(day)
}

// Returns the readings to estimate between, for a day that has none, if an estimate is allowed.
fn Meters.gap_around(self, id: MeterId, day: Int) -> Gap fails Problem {
  claim if succeeds {
    @records().first_where(meter => meter.id == id) is some(meter)
      and if not fair.is_read(meter, day) {
        result.is_around(day, meter) and fair.may_estimate(@site.concourse, meter, day)
      }
  }

  node = @node(id)
  gap = node.dial.gap_around(day) else fail :missing_reading(meter_date(id, day))
  if gap.days.size() > @site.concourse.longest_gap { fail :missing_reading(meter_date(id, day)) }

  // A unit's use is its meter's less that of the meters directly below. An estimate of either
  // across a handover would give one holder some of the other's use.
  above = if node.parent is some(parent) { @first_handover(parent, gap.days) } else { none }
  if [@first_handover(id, gap.days), above].filter_map(each => each).min() is some(handover) {
    fail :missing_reading(meter_date(id, handover))
  }

  gap
}

// Returns none for a common meter.
fn Meters.first_handover(self, id: MeterId, days: Span) -> Int? fails Problem {
  claim if succeeds and result is none {
    fair.has_one_holder(@site.concourse, id, days.from, days.to)
  }

  :unit(unit) = @node(id).supplies else return none
  room = @site.room(unit)
  prove every day in days.from..days.to {
    fair.holder(room.shops, unit, day) == fair.holder(@site.concourse.shops, unit, day)
  }

  room.first_handover(days)
}

fn Meters.node(self, id: MeterId) -> read Node {
  @nodes.get(id) else panic("a meter's id is checked before it's used")
}

// A bill that ends with the calendar needs a count for a day that has no date. Its last is named.
fn meter_date(meter: MeterId, day: Int) -> MeterDate {
  last = Date { year: 9999, month: 12, day: 31 }
  MeterDate { meter, date: if day > last.day_number() { last } else { Date.from_day_number(day) } }
}
