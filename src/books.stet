// What the caller passes in, and the reasons why it may be refused. The ids are the caller's own
// numbers, and each only has to be unique among its kind.

import time { Date, YearMonth }
import ./calendar { Period, Span, is_within }
import ./hours { Hours, Times, days_reaching }
import ./key { TenantId }

pub type UnitId = distinct Int
pub type ZoneId = distinct Int
pub type PlantId = distinct Int
pub type MeterId = distinct Int
pub type ExpenseId = distinct Int

// The caller's code for a kind of expense, such as cleaning. Exclusions and caps refer to these.
pub type Category = distinct Int

// Shares are worked out in millionths of a yen, and those have to fit in 64 bits.
pub const max_yen = 1_000_000_000_000

pub type Yen = Int where -max_yen <= it <= max_yen

// A floor area, in hundredths of a square meter.
pub type Area = u32 where it > 0

// One year's accounts.
pub data Books {
  // The year is the twelve months that begin with this one.
  first_month: YearMonth,
  concourse: Concourse,
  leases: List<Lease>,
  expenses: List<Expense>,
}

pub data Concourse {
  // Every unit that can be let, including the vacant ones.
  units: List<Unit>,
  shops: List<Shop> = [],
  plants: List<Plant> = [],
  meters: List<Meter> = [],
  // When the concourse is open to the public. Any other time is after hours.
  standard_hours: Hours = Hours {},
  // A count with no reading is estimated if the real readings on either side are no more days apart
  // than this.
  longest_gap: DayCount = 0,
  // How far a common meter's submeters may exceed it in a bill, as a percent of its own use.
  tolerance: Tolerance = 0,
}

pub type DayCount = Int where it >= 0
pub type Tolerance = Int where 0 <= it <= 10

// A zone is just the units that name it.
pub data Unit { id: UnitId, zone: ZoneId, area: Area }

// Equipment that several zones share, such as an air handler or a drainage pump.
pub data Plant { id: PlantId, zones: List<ServedZone> }

// The weights are in any one measure, such as design airflow. Only their ratios matter.
pub data ServedZone { zone: ZoneId, weight: ZoneWeight }
pub type ZoneWeight = Int where it > 0

// Which units share a cost. A plant's cost goes to its zones first, and then to each zone's units.
pub type Scope = everywhere | zone(ZoneId) | plant(PlantId)

pub data Meter {
  id: MeterId,
  // The meter that feeds this one. A main meter has none.
  parent: MeterId? = none,
  // Where whatever passes through this meter, and through none of its submeters, is used.
  supplies: Supply,
  readings: List<Reading>,
  replacements: List<Replacement> = [],
  // The count at which the dial returns to 0, which holds for the replacements too. With this, a
  // fall from one reading to the next means one rollover.
  rollover: Rollover? = none,
}

// Common use, such as a corridor's lights, is shared by floor area.
pub type Supply = unit(UnitId) | common(Scope)

// What a meter showed as this date began. So April's bill needs readings for April 1 and May 1.
pub data Reading { date: Date, count: Count }

// A new meter took the old one's place as this date began. This is a real reading for that date.
pub data Replacement { date: Date, old_count: Count, new_count: Count }

// This is in any measure, such as liters, so long as a meter and its submeters use the same one.
pub type Count = Int where it >= 0
pub type Rollover = Int where it > 0

// How an expense is shared.
pub type Basis =
  // By floor area times days.
  | area(Scope)
  // By floor area times the minutes that a shop was open within the standard hours.
  | hours(Scope)
  // By what this meter and all of those below it measured.
  | meter(MeterId)
  // By floor area, among the shops that were open in each minute that the plant ran. Within the
  // standard hours, vacant units count too.
  | after_hours(AfterHours)

pub data AfterHours { scope: Scope, runs: List<Run> }

// A time when plant ran, which may be partly or wholly within the standard hours. Runs that
// overlap, as two fans' may, each count. Its date is in its expense's period, and it ends by 48:00
// of that period's last day.
pub data Run { date: Date, times: Times }

pub fn Run.minutes(self) -> Span { @times.on(@date.day_number()) }

pub spec fn Run.is_within(self, days: Span) -> Bool {
  day = @date.day_number()
  days.from <= day and day * 1440 + @times.to <= days.to * 1440
}

// A tenant's stay in a unit. A tenant may have several, at once or one after another.
pub data Shop {
  tenant: TenantId,
  unit: UnitId,
  // The dates may reach outside the year.
  occupancy: Period,
  // When it was open. A shop with no hours was never open.
  hours: Hours = Hours {},
}

pub spec fn Shop.was_there(self, day: Int) -> Bool {
  @occupancy.first.day_number() <= day <= @occupancy.last.day_number()
}

pub spec fn Shop.was_open(self, minute: Int) -> Bool {
  any day in @occupancy.first.day_number()..=@occupancy.last.day_number() {
    @hours.includes(day, minute)
  }
}

// Returns the shop's openings that may reach into these minutes. One that begins on its last day
// counts in full, even if it runs past midnight.
pub fn Shop.openings_near(self, minutes: Span) -> List<Span> {
  claim every span in result {
    every minute in span.from..span.to { @was_open(minute) }
  }

  claim every minute in minutes.from..minutes.to { is_within(minute, result) == @was_open(minute) }

  days = days_reaching(minutes).overlap(@occupancy.days()) else return []
  @hours.openings(days)
}

pub data Lease {
  tenant: TenantId,
  // All that the tenant has paid in advance for this year.
  advances: Yen = 0,
  exclusions: List<Exclusion> = [],
  cap: Cap? = none,
}

// The tenant is let off this much of its share of a category, which at 100 is all of it.
pub data Exclusion { category: Category, percent: Percent }
pub type Percent = Int where 0 <= it <= 100

// The most that a tenant pays in the year, over all of its shops and after its exclusions.
pub data Cap {
  yen: CapYen,
  // Whether the cap shrinks to the part of the year in which the tenant had a shop.
  is_prorated: Bool = false,
  // These categories are charged on top of the cap, as metered use often is.
  outside: List<Category> = [],
}

pub type CapYen = Yen where it >= 0

pub data Expense {
  id: ExpenseId,
  category: Category,
  // A credit or a refund is negative.
  yen: Yen,
  // The days that the expense is for. The part for any that are outside the year is left to other
  // years. At least one has to be within it, and for after-hours running they all do. A metered
  // bill is divided by its meter's use, so that meter needs counts for both ends of all these days.
  period: Period,
  basis: Basis,
}

// Why the books were refused. Most cases hold the id of the record to look at.
pub type Problem =
  // The year has to begin before 9999, so that there's a date for its closing readings.
  | year_too_late
  // The expenses add up to more than a trillion yen, if their signs are ignored.
  | expenses_too_large
  | duplicate_unit(UnitId)
  | duplicate_plant(PlantId)
  | duplicate_meter(MeterId)
  | duplicate_lease(TenantId)
  | duplicate_expense(ExpenseId)
  // The lease has two exclusions for one category.
  | duplicate_exclusion(TenantId)
  // The standard hours, or those of one of this tenant's shops, have two special days on one date.
  | duplicate_standard_day
  | duplicate_shop_day(TenantId)
  | unknown_unit(UnitId)
  | unknown_zone(ZoneId)
  | unknown_plant(PlantId)
  | unknown_meter(MeterId)
  // The plant lists no zones, or lists one twice.
  | bad_plant(PlantId)
  | no_lease(TenantId)
  | let_twice(UnitId)
  | outside_year(ExpenseId)
  // An after-hours expense has to say when the plant ran.
  | no_runs(ExpenseId)
  // The run is dated outside the expense's period, or ends after 48:00 of its last day.
  | run_outside_period(ExpenseRun)
  // This is never returned. It keeps its place so that the cases below keep their numbers in C.
  | run_in_standard_hours(ExpenseRun)
  // Following this meter's parents never leads to a main meter.
  | meter_loop(MeterId)
  // The reading is lower than the one before, on a meter that doesn't roll over, or it differs from
  // another for the same date.
  | bad_reading(MeterDate)
  // There's no reading for this date, and a bill can't be shared without one.
  | missing_reading(MeterDate)
  // The meter's submeters measured more than it did, beyond any tolerance, in the days before this
  // date.
  | submeters_exceed(MeterDate)
  | replaced_twice(MeterDate)
  // A count for this date is at or above the one at which the dial returns to 0.
  | beyond_rollover(MeterDate)
  // The meter's use, from its first reading to this date, doesn't fit in 64 bits.
  | use_too_large(MeterDate)

pub data MeterDate { meter: MeterId, date: Date }
pub data ExpenseRun { expense: ExpenseId, date: Date }

Problem is Shown {
  fn text(self) -> Text {
    match self {
      :year_too_late => "the year has to begin before 9999"
      :expenses_too_large => "the expenses add up to more than {max_yen.with_commas()} yen"
      :duplicate_unit(id) => "unit {id} is listed twice"
      :duplicate_plant(id) => "plant {id} is listed twice"
      :duplicate_meter(id) => "meter {id} is listed twice"
      :duplicate_lease(id) => "tenant {id} has two leases"
      :duplicate_expense(id) => "expense {id} is listed twice"
      :duplicate_exclusion(id) => "tenant {id} has two exclusions for one category"
      :duplicate_standard_day => "the standard hours have two special days on one date"
      :duplicate_shop_day(id) => "a shop of tenant {id} has two special days on one date"
      :unknown_unit(id) => "there's no unit {id}"
      :unknown_zone(id) => "no unit is in zone {id}"
      :unknown_plant(id) => "there's no plant {id}"
      :unknown_meter(id) => "there's no meter {id}"
      :bad_plant(id) => "plant {id} has to list at least one zone, and each just once"
      :no_lease(id) => "tenant {id} has a shop but no lease"
      :let_twice(id) => "unit {id} has two shops on the same day"
      :outside_year(id) => "expense {id} is for days outside the year"
      :no_runs(id) => "expense {id} is for after hours, but lists no runs"
      :run_outside_period(run) =>
        "expense {run.expense} has a run on {run.date}, outside its period"
      :run_in_standard_hours(run) =>
        "expense {run.expense} has a run on {run.date} in standard hours"
      :meter_loop(id) => "the meters that feed meter {id} form a loop"
      :bad_reading(at) => "meter {at.meter}'s reading for {at.date} conflicts with an earlier one"
      :missing_reading(at) => "meter {at.meter} needs a reading for {at.date}"
      :submeters_exceed(at) => "meter {at.meter} measured less than its submeters, up to {at.date}"
      :replaced_twice(at) => "meter {at.meter} has two replacements on {at.date}"
      :beyond_rollover(at) => "meter {at.meter}'s count for {at.date} is at or above its rollover"
      :use_too_large(at) => "meter {at.meter} measured too much to add up, by {at.date}"
    }
  }
}

pub spec fn are_distinct<Id: Exact + Equal>(ids: [Id]) -> Bool {
  every later in 0..ids.size {
    every earlier in 0..later { ids[earlier] != ids[later] }
  }
}

// Returns the first id that has come before.
pub fn first_repeat<Id: Key + Plain>(ids: [Id]) -> Id? {
  claim if result is none { are_distinct(ids) }

  var seen = Set<Id>()
  for id in ids {
    if seen.has(id) { return id }
    seen.add(id)
  }

  none
}
