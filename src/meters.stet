// The key for a metered bill. Each meter answers only for its net use, which is what passed through
// it and through none of its submeters.

import time { Date }
import ./books { Meter, MeterDate, MeterId, Problem, Supply }
import ./calendar { Span }
import ./floor
import ./key { Branch, Key, Weight }
import ./site { Site }

// The meters, once they're known to form trees and never to run backward.
pub type Meters { nodes: Map<MeterId, Node> }

// The readings are by day number.
type Node { supplies: Supply, readings: Map<Int, Int>, submeters: List<MeterId> = [] }

pub fn Meters.new(meters: [Meter], site: Site) -> Meters fails Problem {
  var nodes = Map<MeterId, Node>()
  for meter in meters {
    if nodes.has(meter.id) { fail :duplicate_meter(meter.id) }
    match meter.supplies {
      :unit(id) => { _ = site.room(id) }
      :common(scope) => { _ = site.pools(scope) }
    }

    nodes[meter.id] = Node { supplies: meter.supplies, readings: readings_of(meter) }
  }

  for meter in meters {
    parent_id = meter.parent else continue
    edit parent = nodes.get(parent_id) else fail :unknown_meter(parent_id)
    parent.submeters.push(meter.id)
  }

  // A meter that no main meter leads to is in a loop, or is fed by one.
  trees = Meters { nodes }
  mains = meters.filter(meter => meter.parent is none).map(meter => meter.id)
  reached = Set.of(trees.with_submeters(mains))
  if meters.first_where(meter => not reached.has(meter.id)) is some(meter) {
    fail :meter_loop(meter.id)
  }

  trees
}

fn readings_of(meter: Meter) -> Map<Int, Int> fails Problem {
  readings = meter.readings.sorted_by(reading => reading.date)
  for i in 1..readings.size {
    (earlier, later) = (readings[i - 1], readings[i])
    if later.count < earlier.count
        or (later.date == earlier.date and later.count != earlier.count) {
      fail :bad_reading(MeterDate { meter: meter.id, date: later.date })
    }
  }

  Map.of(readings, reading => (Int(reading.date.day_number()), Int(reading.count)))
}

// Weighs the billed meter, and each one below it, by its net use.
pub fn Meters.by_use(self, billed: MeterId, site: Site, days: Span) -> Key fails Problem {
  if not @nodes.has(billed) { fail :unknown_meter(billed) }

  var branches = List<Branch>()
  for id in @with_submeters([billed]) {
    match @node(id).supplies {
      :unit(unit) => {
        for spell in site.room(unit).spells(days) {
          branches.push(Branch { weight: @net_use(id, spell.days), key: :payer(spell.payer) })
        }
      }
      :common(scope) => {
        branches.push(Branch {
          weight: @net_use(id, days),
          key: floor.by_floor(site, scope, :days(days)),
        })
      }
    }
  }

  :split(branches)
}

// Returns these meters and all that are below them. It doesn't recurse, since the caller decides
// how deep they go.
fn Meters.with_submeters(self, tops: [MeterId]) -> List<MeterId> {
  var found = copy tops, next = 0
  while next < found.size {
    found.extend(@node(found[next]).submeters)
    next += 1
  }

  found
}

fn Meters.net_use(self, id: MeterId, days: Span) -> Weight fails Problem {
  var left = @gross_use(id, days)
  for submeter in @node(id).submeters {
    left -= @gross_use(submeter, days)
    if left < 0 { fail :submeters_exceed(meter_date(id, days.to)) }
  }

  left
}

fn Meters.gross_use(self, id: MeterId, days: Span) -> Int fails Problem {
  opening = @count_on(id, days.from)
  @count_on(id, days.to) - opening
}

fn Meters.count_on(self, id: MeterId, day: Int) -> Int fails Problem {
  @node(id).readings.get(day) else fail :missing_reading(meter_date(id, day))
}

fn Meters.node(self, id: MeterId) -> read Node {
  @nodes.get(id) else panic("a meter's id is checked before it's used")
}

fn meter_date(meter: MeterId, day: Int) -> MeterDate {
  MeterDate { meter, date: Date.from_day_number(day) }
}
