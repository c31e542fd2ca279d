// Divides an expense by a plant's log of runs. Every minute of running costs the same, and is
// shared among the shops that were open in that minute. Within the standard hours, vacant units
// share it too.

import ./books {
  AfterHours, Area, Concourse, Expense, ExpenseRun, Problem, Run, Scope, Unit, are_distinct,
}
import ./calendar { Span, any_has, is_within }
import ./fair
import ./hours { days_reaching, minutes_in, minutes_per_day }
import ./key {
  Ask, Blend, Branch, Key, Payer, Portion, TenantId, Weight, fraction, is_up_to, part_is_limited,
  part_of, total_for,
}
import ./nights
import ./shares { parts_per_yen }
import ./site { Pool, Room, Site, tells_the_same }

part proofs/after_hours

// Who may share a pool's part of one day's running.
data Roster { weight: Weight, sharers: List<Sharer> }

// A unit's tenant, or the landlord for its vacancy, with the times around that day at which it
// counts.
data Sharer { payer: Payer, area: Area, times: List<Span> }

// Divides the whole of an after-hours expense, in millionths of a yen.
pub fn by_log(site: Site, expense: Expense, log: AfterHours) -> List<Portion> fails Problem {
  spec concourse = site.concourse
  spec minutes = fair.minutes_run(log.runs)
  spec amount = expense.yen * parts_per_yen
  claim if succeeds {
    minutes > 0 and result.sum(portion => portion.amount) == amount
  }

  claim if succeeds {
    every tenant: TenantId {
      total_for(result, tenant)
        == fair.for_runs(concourse, log.scope, log.runs, tenant, amount) / minutes
    }
  }

  // A share is at most the cost of the minutes in which the tenant was served.
  claim if succeeds {
    every tenant: TenantId {
      served = fair.minutes_served(concourse, log.scope, log.runs, tenant)
      is_up_to(total_for(result, tenant) / parts_per_yen, fraction(expense.yen, served, minutes))
    }
  }

  days = days_running(expense, log.runs)
  blend = blend_runs(site, log.scope, log.runs, days, expense.yen * parts_per_yen)
  proof limits_in_yen(blend, concourse, log, expense.yen)
  blend.portions()
}

// Checks an expense's runs, and returns the days that they may reach. Those include the day after
// its last, for that night's running.
fn days_running(expense: Expense, runs: [Run]) -> Span fails Problem {
  claim if succeeds {
    result.from < result.to and every run in runs { run.is_within(result) }
  }

  days = expense.period.days()
  running = Span { ..days, to: days.to + 1 }
  if runs.is_empty() { fail :no_runs(expense.id) }
  for run in runs {
    day = run.date.day_number()
    if not days.has(day) or run.times.to > (running.to - day) * minutes_per_day {
      fail :run_outside_period(ExpenseRun { expense: expense.id, date: run.date })
    }
  }

  running
}

// Blends the keys for all of the minutes that the plant ran, which have to be on these days.
//
// It goes a day at a time, so each day's shops are looked at once, however the log is cut up.
fn blend_runs(site: Site, scope: Scope, runs: [Run], days: Span, amount: Int) -> Blend
    fails Problem {
  proved require days.from <= days.to and every run in runs { run.is_within(days) }
  claim if succeeds {
    result.amount == amount and result.weight == fair.minutes_run(runs) and every tenant: TenantId {
      paid_while_served(result, site.concourse, scope, runs, tenant)
    }
  }

  claim if succeeds {
    every tenant: TenantId {
      result.of(tenant) == fair.for_runs(site.concourse, scope, runs, tenant, amount)
    }
  }

  pools = site.pools(scope)
  spans = runs.map(run => run.minutes())
  var blend = Blend(amount)
  proof nothing_ran_before(spans, days.from * 1440)
  for day in days.from..days.to {
    invariant has_shared(blend, pools, site.concourse, ran_before(spans, day * 1440))

    add_day(edit blend, pools, spans, minutes_in(day), site.concourse)
  }

  prove every tenant: TenantId {
    blend.of(tenant) == fair.for_runs(site.concourse, scope, runs, tenant, amount)
      and paid_while_served(blend, site.concourse, scope, runs, tenant)
  } by {
    shares_the_log(blend, pools, site.concourse, scope, runs, spans, days.to * 1440, tenant)
  }

  proof counts_the_runs(runs, spans, days.to * 1440)
  blend
}

// Cuts the day wherever a shop opens or closes, and weighs each piece by the running in it.
fn add_day(edit blend: Blend, pools: [Pool], spans: [Span], minutes: Span, concourse: Concourse) {
  proved require every pool in pools { has_all_shops(pool, concourse) }
  proved require minutes.from < minutes.to
  proved require has_shared(blend, pools, concourse, ran_before(spans, minutes.from))
  claim blend.amount == old blend.amount
  claim has_shared(blend, pools, concourse, ran_before(spans, minutes.to))

  running = spans.filter(run => run.overlap(minutes) is not none)
  if running.is_empty() {
    proof weighs_a_piece(spans, minutes, minutes)
    proof adds_nothing(blend, pools, concourse, spans, minutes)
    return
  }

  rosters = pools.map(pool => roster_for(pool, minutes, concourse))
  times = rosters.flat_map(roster => roster.sharers.flat_map(sharer => sharer.times))
  pieces = minutes.cut_by(times)
  for at, piece in pieces {
    invariant blend.amount == old blend.amount
    invariant has_shared(blend, pools, concourse, ran_before(spans, minutes.reached(pieces, at)))

    weight = minutes_run(running, piece)
    proof weighs_a_piece(spans, minutes, piece)
    if weight == 0 {
      proof adds_nothing(blend, pools, concourse, spans, piece)
      continue
    }

    key = key_at(rosters, piece.from)
    prove every roster in rosters {
      every sharer in roster.sharers { piece.is_uncut_by(sharer.times) }
    }

    prove every tenant: TenantId {
      if key.names(tenant) {
        every minute in piece.from..piece.to { is_open_in(pools, tenant, minute) }
      }
    }

    spec before = blend
    blend.add(key, weight)
    prove every tenant: TenantId {
      has_paid(blend, pools, concourse, ran_before(spans, piece.to), tenant)
    } by {
      shares_a_piece(rosters, pools, concourse, minutes, piece, tenant, before.amount)
      prove key.part(tenant, before.amount)
        == key_part_at(rosters, piece.from, tenant, before.amount)

      adds_a_piece(before, blend, key, pools, concourse, spans, piece, tenant)
    }
  }
}

// Returns the minutes of running in a piece of a day. Runs that overlap each count.
fn minutes_run(spans: [Span], piece: Span) -> Weight {
  claim result == ran_in(spans, piece).size

  var minutes = 0
  for run in spans {
    if run.overlap(piece) is some(shared) { minutes += shared.size() }
  }

  minutes
}

fn roster_for(pool: Pool, minutes: Span, concourse: Concourse) -> Roster {
  proved require has_all_shops(pool, concourse)
  claim result.weight == pool.weight
    and stand_for(result.sharers, as_zone(pool).units, concourse, minutes)
  claim every sharer in result.sharers {
    every minute in minutes.from..minutes.to {
      if sharer.payer is :tenant(tenant) and is_within(minute, sharer.times) {
        any room in pool.rooms { fair.is_open(room.shops, room.unit.id, tenant, minute) }
      }
    }
  }

  var sharers = List<Sharer>()
  for at, room in pool.rooms {
    invariant stand_for(sharers, as_zone(pool).units[..at], concourse, minutes)

    sharers.append(sharers_in(room, minutes, concourse))
  }

  Roster { weight: pool.weight, sharers }
}

// Returns a sharer for each of a room's tenants around these minutes, and one for any vacancy.
fn sharers_in(room: Room, minutes: Span, concourse: Concourse) -> List<Sharer> {
  proved require room.is_in(concourse.shops) and fair.is_let_once(concourse.shops)
  claim stand_for(result, [room.unit], concourse, minutes)
  claim every sharer in result {
    every minute in minutes.from..minutes.to {
      if sharer.payer is :tenant(tenant) and is_within(minute, sharer.times) {
        fair.is_open(room.shops, room.unit.id, tenant, minute)
      }
    }
  }

  // A record's last night may overlap the next one's first opening, and that's still one shop.
  tenants = room.tenants_during(days_reaching(minutes))
  var sharers = tenants.map(tenant => Sharer {
    payer: :tenant(tenant),
    area: room.unit.area,
    times: room.openings_near(tenant, minutes),
  })

  spec shops = sharers
  prove every minute in minutes.from..minutes.to {
    leave_the_vacancy(shops, room, concourse, minute)
  } by {
    prove are_shops(shops, tenants, room, minute)
    shops_in_a_unit(tenants, shops, room, concourse, minute)
  }

  // In the standard hours the plant serves vacant units too, and the open shops mustn't pay for
  // those. But a unit isn't empty while a shop's last night or first morning goes on in it.
  vacant = nights.vacant_times(room, minutes, concourse.standard_hours)
  if not vacant.is_empty() {
    times = minutes.within(vacant, but_not: sharers.flat_map(sharer => sharer.times))
    prove every minute in minutes.from..minutes.to {
      is_within(minute, times)
        == (nights.is_vacant(room, concourse.standard_hours, minute)
          and not any shop in shops { is_within(minute, shop.times) })
    }

    sharers.push(Sharer { payer: :landlord(:vacant), area: room.unit.area, times })
  }

  sharers
}

// A pool in which no unit counts is left out, since the plant wasn't running for it. If that leaves
// no pools, the key has no weights, and so the landlord pays.
fn key_at(rosters: [Roster], minute: Int) -> Key {
  claim every ask: Ask {
    result.part(ask.tenant, ask.amount) == key_part_at(rosters, minute, ask.tenant, ask.amount)
  }

  claim every tenant: TenantId {
    if result.names(tenant) {
      any roster in rosters {
        any sharer in roster.sharers {
          sharer.payer == :tenant(tenant)
            and any span in sharer.times { span.from <= minute < span.to }
        }
      }
    }
  }

  var pools_served = List<Branch>()
  for at, roster in rosters {
    invariant pools_served.sum(each => each.weight)
      == rosters[..at].sum(each => weight_at(each, minute))
    invariant every ask: Ask {
      part_of(pools_served, ask) == rosters[..at].sum(each => roster_part_at(each, minute, ask))
    }

    var counted = List<Branch>()
    for done, sharer in roster.sharers {
      invariant counted.sum(each => each.weight) == area_at(roster.sharers[..done], minute)
      invariant counted.is_empty() == (area_at(roster.sharers[..done], minute) <= 0)
      invariant every ask: Ask {
        part_of(counted, ask) == part_at(roster.sharers[..done], minute, ask)
      }

      if any_has(sharer.times, minute) {
        counted.push(Branch { weight: sharer.area, key: :payer(sharer.payer) })
      }
    }

    if not counted.is_empty() {
      pools_served.push(Branch { weight: roster.weight, key: :split(counted) })
    }
  }

  :split(pools_served)
}
