// A small accounting job. It settles one year for a few shops, and prints what each one owes.
#include <inttypes.h>
#include <stdio.h>
#include "concourse.h"

// Lends an array to the library. A capacity of 0 says that the memory is ours.
#define LIST(array) {.data = array, .size = sizeof array / sizeof array[0], .capacity = 0}

enum { BAKERY = 1, BOOKSHOP, IZAKAYA };
static const char *const names[] = {[BAKERY] = "Bakery", [BOOKSHOP] = "Bookshop", [IZAKAYA] = "Izakaya"};

enum { EAST = 1, WEST };
enum { AIR_HANDLER = 1 };
enum { CLEANING = 1, VENTILATION, LIGHTING, DRAINAGE };
enum { WATER_MAIN = 1, BAKERY_WATER, IZAKAYA_WATER };

#define EVERYWHERE {.kind = concourse_Scope_everywhere}
#define PLANT(id) {.kind = concourse_Scope_plant, .plant = id}
#define WHOLE_YEAR {.first = {2026, 4, 1}, .last = {2027, 3, 31}}

#define TIMES(from_hour, to_hour) {.from = from_hour * 60, .to = to_hour * 60}
#define DAILY(from, to) \
  {{1, TIMES(from, to)}, {2, TIMES(from, to)}, {3, TIMES(from, to)}, {4, TIMES(from, to)}, \
   {5, TIMES(from, to)}, {6, TIMES(from, to)}, {7, TIMES(from, to)}}

static concourse_Opening standard_week[] = DAILY(10, 21);
static concourse_Opening bakery_week[] = DAILY(7, 19);
static concourse_Opening izakaya_week[] = DAILY(17, 25);  // It closes at 1 a.m.

static concourse_Unit units[] = {
  {.id = 101, .zone = EAST, .area = 4000},  // 40.00 square meters
  {.id = 102, .zone = EAST, .area = 10000},
  {.id = 201, .zone = WEST, .area = 6000},
};

static concourse_ServedZone airflow[] = {{.zone = EAST, .weight = 7000}, {.zone = WEST, .weight = 5000}};
static concourse_Plant plants[] = {{.id = AIR_HANDLER, .zones = LIST(airflow)}};

// Give each stay's true dates. One that's cut to the year loses the night before its first day.
#define SINCE_2020 {.first = {2020, 4, 1}, .last = {2030, 3, 31}}
static concourse_Shop shops[] = {
  {.tenant = BAKERY, .unit = 101, .occupancy = SINCE_2020, .hours = {.weekly = LIST(bakery_week)}},
  // The bookshop's unit is vacant from January.
  {.tenant = BOOKSHOP, .unit = 102, .occupancy = {.first = {2019, 10, 1}, .last = {2026, 12, 31}},
   .hours = {.weekly = LIST(standard_week)}},
  {.tenant = IZAKAYA, .unit = 201, .occupancy = SINCE_2020, .hours = {.weekly = LIST(izakaya_week)}},
};

// The main's other 200 cubic meters went to the washrooms.
static concourse_Reading main_readings[] = {{{2026, 4, 1}, 52000}, {{2027, 4, 1}, 53500}};
static concourse_Reading bakery_readings[] = {{{2026, 4, 1}, 8100}, {{2027, 4, 1}, 8500}};
static concourse_Reading izakaya_readings[] = {{{2026, 4, 1}, 300}, {{2027, 4, 1}, 1200}};

static concourse_Meter meters[] = {
  {.id = WATER_MAIN, .supplies = {.kind = concourse_Supply_common, .common = EVERYWHERE},
   .readings = LIST(main_readings)},
  {.id = BAKERY_WATER, .parent = {.is_some = true, .value = WATER_MAIN},
   .supplies = {.kind = concourse_Supply_unit, .unit = 101}, .readings = LIST(bakery_readings)},
  {.id = IZAKAYA_WATER, .parent = {.is_some = true, .value = WATER_MAIN},
   .supplies = {.kind = concourse_Supply_unit, .unit = 201}, .readings = LIST(izakaya_readings)},
};

static concourse_Exclusion cleans_own_front[] = {{.category = CLEANING, .percent = 50}};

static concourse_Lease leases[] = {
  {.tenant = BAKERY, .advances = 1200000, .exclusions = LIST(cleans_own_front)},
  {.tenant = BOOKSHOP, .advances = 1800000, .cap = {.is_some = true, .value = {.yen = 2555000, .is_prorated = true}}},
  {.tenant = IZAKAYA, .advances = 2400000},
};

// The izakaya is open for the first run, and the bakery for all but the first hour of the second.
static concourse_Run extra_runs[] = {
  {.date = {2026, 12, 30}, .times = TIMES(21, 25)},
  {.date = {2026, 12, 31}, .times = TIMES(6, 10)},
};

static concourse_Expense expenses[] = {
  {.id = 1, .category = CLEANING, .yen = 3650000, .period = WHOLE_YEAR,
   .basis = {.kind = concourse_Basis_area, .area = EVERYWHERE}},
  {.id = 2, .category = VENTILATION, .yen = 2400000, .period = WHOLE_YEAR,
   .basis = {.kind = concourse_Basis_area, .area = PLANT(AIR_HANDLER)}},
  {.id = 3, .category = LIGHTING, .yen = 850000, .period = WHOLE_YEAR,
   .basis = {.kind = concourse_Basis_hours, .hours = EVERYWHERE}},
  {.id = 4, .category = VENTILATION, .yen = 24000, .period = {.first = {2026, 12, 1}, .last = {2026, 12, 31}},
   .basis = {.kind = concourse_Basis_after_hours, .after_hours = {.scope = PLANT(AIR_HANDLER), .runs = LIST(extra_runs)}}},
  {.id = 5, .category = DRAINAGE, .yen = 450000, .period = WHOLE_YEAR,
   .basis = {.kind = concourse_Basis_meter, .meter = WATER_MAIN}},
};

static void print_settlement(const concourse_Settlement *settlement) {
  printf("%-9s %9s %9s %9s %9s %9s %9s\n", "Tenant", "Share", "Excluded", "Over cap", "Charge", "Advances", "Balance");
  for (size_t i = 0; i < settlement->statements.size; i++) {
    const concourse_Statement *s = &settlement->statements.data[i];
    int64_t columns[] = {s->share, s->excluded, s->over_cap, s->charge, s->advances, s->balance};
    printf("%-9s", names[s->tenant]);
    for (size_t c = 0; c < sizeof columns / sizeof columns[0]; c++) printf(" %9" PRId64, columns[c]);
    printf("\n");
  }

  const concourse_Absorbed *landlord = &settlement->landlord;
  printf("\nThe landlord absorbs %" PRId64 " yen:\n", landlord->total);
  printf("%9" PRId64 " for vacant units\n", landlord->vacant);
  printf("%9" PRId64 " that leases exclude\n", landlord->excluded);
  printf("%9" PRId64 " above caps\n", landlord->over_cap);
  printf("%9" PRId64 " that no shop used\n", landlord->unused);
  printf("%9" PRId64 " from rounding\n", landlord->rounding);
}

int main(void) {
  concourse_Books books = {
    .first_month = {.year = 2026, .month = 4},
    .concourse = {
      .units = LIST(units),
      .shops = LIST(shops),
      .plants = LIST(plants),
      .meters = LIST(meters),
      .standard_hours = {.weekly = LIST(standard_week)},
    },
    .leases = LIST(leases),
    .expenses = LIST(expenses),
  };

  // A value that's out of range, such as February 30, stops the call. Without the `try` form,
  // that would end the process.
  concourse_Heap heap = {0};
  concourse_SettlementOrProblem outcome;
  if (concourse_try_settle(&heap, &books, &outcome) != concourse_RETURNED) {
    fprintf(stderr, "Can't settle the year: %s\n", concourse_stopped());
    return 1;
  }

  bool is_settled = outcome.kind == concourse_SettlementOrProblem_ok;
  if (is_settled) {
    print_settlement(&outcome.ok);
  } else {
    concourse_Text why = concourse_describe(&outcome.failed);
    fprintf(stderr, "The books were refused: %.*s\n", (int)why.size, why.data);
    concourse_drop_Text(&why);
  }

  concourse_free_heap(&heap);  // This frees the settlement.
  return is_settled ? 0 : 1;
}
