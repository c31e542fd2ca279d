// The keys for a plant's log of runs. Every minute of running costs the same, and is shared among
// the shops that were open in that minute. Within the standard hours, vacant units share it too.

import ./books {
  AfterHours, Area, Concourse, Expense, ExpenseRun, Problem, Run, Scope, Unit, are_distinct,
}
import ./calendar { Span, any_has, is_within }
import ./fair
import ./hours { days_reaching, minutes_in, minutes_per_day }
import ./key {
  Ask, Blend, Branch, Key, Payer, Portion, TenantId, Weight, fraction, is_up_to, part_is_limited,
  part_of, total_for,
}
import ./nights
import ./shares { parts_per_yen }
import ./site { Pool, Room, Site, tells_the_same }

part proofs/after_hours

// A pool's shops and vacant units, with the times around one day at which they count.
data Zone { weight: Weight, traders: List<Trader> }
data Trader { payer: Payer, area: Area, openings: List<Span> }

// Divides the whole of an after-hours expense, in millionths of a yen.
pub fn by_log(site: Site, expense: Expense, log: AfterHours) -> List<Portion> fails Problem {
  spec concourse = site.concourse
  spec minutes = fair.minutes_run(log.runs)
  spec amount = expense.yen * parts_per_yen
  claim if succeeds {
    minutes > 0 and result.sum(portion => portion.amount) == amount
  }

  claim if succeeds {
    every tenant: TenantId {
      total_for(result, tenant)
        == fair.for_runs(concourse, log.scope, log.runs, tenant, amount) / minutes
    }
  }

  // A share is at most the cost of the minutes in which the tenant was served.
  claim if succeeds {
    every tenant: TenantId {
      served = fair.minutes_served(concourse, log.scope, log.runs, tenant)
      is_up_to(total_for(result, tenant) / parts_per_yen, fraction(expense.yen, served, minutes))
    }
  }

  days = days_running(expense, log.runs)
  blend = by_open_shops(site, log.scope, log.runs, days, expense.yen * parts_per_yen)
  proof limits_in_yen(blend, concourse, log, expense.yen)
  blend.portions()
}

// Checks an expense's runs, and returns the days that they may reach. Those include the day after
// its last, for that night's running.
fn days_running(expense: Expense, runs: [Run]) -> Span fails Problem {
  claim if succeeds {
    result.from < result.to and every run in runs { run.is_within(result) }
  }

  days = expense.period.days()
  running = Span { ..days, to: days.to + 1 }
  if runs.is_empty() { fail :no_runs(expense.id) }
  for run in runs {
    day = run.date.day_number()
    if not days.has(day) or run.times.to > (running.to - day) * minutes_per_day {
      fail :run_outside_period(ExpenseRun { expense: expense.id, date: run.date })
    }
  }

  running
}

// Blends the keys for all of the minutes that the plant ran, which have to be on these days.
//
// It goes a day at a time, so each day's shops are looked at once, however the log is cut up.
fn by_open_shops(site: Site, scope: Scope, runs: [Run], days: Span, amount: Int) -> Blend
    fails Problem {
  proved require days.from <= days.to and every run in runs { run.is_within(days) }
  claim if succeeds {
    result.amount == amount and result.weight == fair.minutes_run(runs) and every tenant: TenantId {
      paid_while_served(result, site.concourse, scope, runs, tenant)
    }
  }

  claim if succeeds {
    every tenant: TenantId {
      result.of(tenant) == fair.for_runs(site.concourse, scope, runs, tenant, amount)
    }
  }

  pools = site.pools(scope)
  log = runs.map(run => run.minutes())
  var blend = Blend(amount)
  proof nothing_ran_before(log, days.from * 1440)
  for day in days.from..days.to {
    invariant has_shared(blend, pools, site.concourse, ran_before(log, day * 1440))

    add_day(edit blend, pools, log, minutes_in(day), site.concourse)
  }

  prove every tenant: TenantId {
    blend.of(tenant) == fair.for_runs(site.concourse, scope, runs, tenant, amount)
      and paid_while_served(blend, site.concourse, scope, runs, tenant)
  } by {
    shares_the_log(blend, pools, site.concourse, scope, runs, log, days.to * 1440, tenant)
  }

  // This is only for the blend's weight, so any tenant will do.
  proof all_ran_before(runs, log, days.to * 1440, site.concourse, scope, TenantId(0), amount)
  blend
}

// Cuts the day wherever a shop opens or closes, and weighs each piece by the running in it.
fn add_day(edit blend: Blend, pools: [Pool], log: [Span], minutes: Span, concourse: Concourse) {
  proved require every pool in pools { has_all_shops(pool, concourse) }
  proved require minutes.from < minutes.to
  proved require has_shared(blend, pools, concourse, ran_before(log, minutes.from))
  claim blend.amount == old blend.amount
  claim has_shared(blend, pools, concourse, ran_before(log, minutes.to))

  running = log.filter(run => run.overlap(minutes) is not none)
  if running.is_empty() {
    proof weighs_a_piece(log, minutes, minutes)
    proof adds_nothing(blend, pools, concourse, log, minutes)
    return
  }

  zones = pools.map(pool => zone_near(pool, minutes, concourse))
  openings = zones.flat_map(zone => zone.traders.flat_map(trader => trader.openings))
  pieces = minutes.cut_by(openings)
  for at, piece in pieces {
    invariant blend.amount == old blend.amount
    invariant has_shared(blend, pools, concourse, ran_before(log, minutes.reached(pieces, at)))

    weight = minutes_run(running, piece)
    proof weighs_a_piece(log, minutes, piece)
    if weight == 0 {
      proof adds_nothing(blend, pools, concourse, log, piece)
      continue
    }

    key = key_at(zones, piece.from)
    prove every zone in zones {
      every trader in zone.traders { piece.is_uncut_by(trader.openings) }
    }

    prove every tenant: TenantId {
      if key.names(tenant) {
        every minute in piece.from..piece.to { is_open_in(pools, tenant, minute) }
      }
    }

    spec before = blend
    blend.add(key, weight)
    prove every tenant: TenantId {
      has_paid(blend, pools, concourse, ran_before(log, piece.to), tenant)
    } by {
      shares_a_piece(zones, pools, concourse, minutes, piece, tenant, before.amount)
      prove key.part(tenant, before.amount) == key_part_at(zones, piece.from, tenant, before.amount)

      adds_a_piece(before, blend, key, pools, concourse, log, piece, tenant)
    }
  }
}

// Runs that overlap each count.
fn minutes_run(log: [Span], piece: Span) -> Weight {
  claim result == ran_in(log, piece).size

  var minutes = 0
  for run in log {
    if run.overlap(piece) is some(shared) { minutes += shared.size() }
  }

  minutes
}

fn zone_near(pool: Pool, minutes: Span, concourse: Concourse) -> Zone {
  proved require has_all_shops(pool, concourse)
  claim result.weight == pool.weight
    and stand_for(result.traders, as_zone(pool).units, concourse, minutes)
  claim every trader in result.traders {
    every minute in minutes.from..minutes.to {
      if trader.payer is :tenant(tenant) and is_within(minute, trader.openings) {
        any room in pool.rooms { fair.is_open(room.shops, room.unit.id, tenant, minute) }
      }
    }
  }

  var traders = List<Trader>()
  for at, room in pool.rooms {
    invariant stand_for(traders, as_zone(pool).units[..at], concourse, minutes)

    traders.append(traders_in(room, minutes, concourse))
  }

  Zone { weight: pool.weight, traders }
}

fn traders_in(room: Room, minutes: Span, concourse: Concourse) -> List<Trader> {
  proved require room.is_in(concourse.shops) and fair.is_let_once(concourse.shops)
  claim stand_for(result, [room.unit], concourse, minutes)
  claim every trader in result {
    every minute in minutes.from..minutes.to {
      if trader.payer is :tenant(tenant) and is_within(minute, trader.openings) {
        fair.is_open(room.shops, room.unit.id, tenant, minute)
      }
    }
  }

  // A record's last night may overlap the next one's first opening, and that's still one shop.
  tenants = room.tenants_during(days_reaching(minutes))
  var traders = tenants.map(tenant => Trader {
    payer: :tenant(tenant),
    area: room.unit.area,
    openings: room.openings_near(tenant, minutes),
  })

  spec shops = traders
  prove every minute in minutes.from..minutes.to {
    leave_the_vacancy(shops, room, concourse, minute)
  } by {
    prove are_shops(shops, tenants, room, minute)
    shops_in_a_unit(tenants, shops, room, concourse, minute)
  }

  // In the standard hours the plant serves vacant units too, and the open shops mustn't pay for
  // those. But a unit isn't empty while a shop's last night or first morning goes on in it.
  vacant = nights.vacant_times(room, minutes, concourse.standard_hours)
  if not vacant.is_empty() {
    openings = minutes.within(vacant, but_not: traders.flat_map(trader => trader.openings))
    prove every minute in minutes.from..minutes.to {
      is_within(minute, openings)
        == (nights.is_vacant(room, concourse.standard_hours, minute)
          and not any shop in shops { is_within(minute, shop.openings) })
    }

    traders.push(Trader { payer: :landlord(:vacant), area: room.unit.area, openings })
  }

  traders
}

// A zone in which no unit counts is left out, since the plant wasn't running for it. If that leaves
// no zones, the key has no weights, and so the landlord pays.
fn key_at(zones: [Zone], minute: Int) -> Key {
  claim every ask: Ask {
    result.part(ask.tenant, ask.amount) == key_part_at(zones, minute, ask.tenant, ask.amount)
  }

  claim every tenant: TenantId {
    if result.names(tenant) {
      any zone in zones {
        any trader in zone.traders {
          trader.payer == :tenant(tenant)
            and any span in trader.openings { span.from <= minute < span.to }
        }
      }
    }
  }

  var open_zones = List<Branch>()
  for at, zone in zones {
    invariant open_zones.sum(each => each.weight)
      == zones[..at].sum(each => weight_at(each, minute))
    invariant every ask: Ask {
      part_of(open_zones, ask) == zones[..at].sum(each => zone_part_at(each, minute, ask))
    }

    var open_shops = List<Branch>()
    for done, trader in zone.traders {
      invariant open_shops.sum(each => each.weight) == area_at(zone.traders[..done], minute)
      invariant open_shops.is_empty() == (area_at(zone.traders[..done], minute) <= 0)
      invariant every ask: Ask {
        part_of(open_shops, ask) == part_at(zone.traders[..done], minute, ask)
      }

      if any_has(trader.openings, minute) {
        open_shops.push(Branch { weight: trader.area, key: :payer(trader.payer) })
      }
    }

    if not open_shops.is_empty() {
      open_zones.push(Branch { weight: zone.weight, key: :split(open_shops) })
    }
  }

  :split(open_zones)
}
