// Settles a year for a concourse that's several times the size of any in Tokyo. Every shop has its
// own closing time for each day, and every unit has a meter. Each kind of bill comes both monthly
// and yearly, and they all have to fit in a limited heap. The main meter is also billed from the
// 16th to the 15th, for which every meter's count is estimated. The yearly bills for running have
// each day's whole log, and the monthly ones have just the nights.
#include <inttypes.h>
#include <stdio.h>
#include <stdlib.h>
#include "concourse.h"
#include "daily_shops.h"
#include "expect.h"

enum { UNITS = MAX_UNITS, ZONES = 20, PLANTS = 10 };
enum { METERS = 1 + ZONES + UNITS, BILLS = 1 + 3 * (PLANTS + 1), EXPENSES = (MONTHS + 1) * (BILLS + 1) };
enum { MEMORY_LIMIT = 100 << 20 };

static concourse_ServedZone served[PLANTS][2];
static concourse_Plant plants[PLANTS];
static concourse_Reading readings[METERS][MONTHS + 3];
static concourse_Meter meters[METERS];
static concourse_Run nights[DAYS], whole_days[DAYS];
static concourse_Expense expenses[EXPENSES];

static void make_runs(void) {
  for (int day = 0; day < DAYS; day++) {
    nights[day] = (concourse_Run){dates[day], {21 * HOUR, 25 * HOUR}};
    whole_days[day] = (concourse_Run){dates[day], {7 * HOUR, 25 * HOUR}};
  }
}

// Draws each shop's hours and area. Every tenth leaves at the end of June, and every third has a cap.
static void vary_shops(void) {
  for (int i = 0; i < UNITS; i++) {
    for (int day = 0; day < DAYS; day++) {
      shop_times[i][day] = (concourse_Times){.from = 8 * HOUR + rand() % 180, .to = 20 * HOUR + rand() % 280};
    }

    units[i].zone = i % ZONES;
    units[i].area = 1000 + rand() % 20000;
    if (i % 10 == 0) shops[i].occupancy.last = dates[month_starts[6] - 1];
    leases[i].cap = (concourse_CapOrNone){.is_some = i % 3 == 0, .value = {.yen = 900000, .is_prorated = true}};
  }
}

static void make_plants(void) {
  for (int i = 0; i < PLANTS; i++) {
    for (int j = 0; j < 2; j++) served[i][j] = (concourse_ServedZone){.zone = 2 * i + j, .weight = 1 + rand() % 9};
    plants[i] = (concourse_Plant){.id = i, .zones = {served[i], 2, 0}};
  }
}

// Meter 0 is the main. It feeds one for each zone, and those feed one for each unit.
static void make_meters(void) {
  for (int i = 0; i < METERS; i++) {
    int unit = i - 1 - ZONES;
    concourse_Meter *meter = &meters[i];
    *meter = (concourse_Meter){.id = i, .parent = {.is_some = i > 0}, .readings = {readings[i], MONTHS + 1, 0}};
    int64_t monthly;
    if (unit >= 0) {
      meter->parent.value = 1 + unit % ZONES;
      meter->supplies = (concourse_Supply){.kind = concourse_Supply_unit, .unit = unit};
      monthly = rand() % 1000;
    } else {
      concourse_Scope scope = {.kind = i ? concourse_Scope_zone : concourse_Scope_everywhere, .zone = i - 1};
      meter->supplies = (concourse_Supply){.kind = concourse_Supply_common, .common = scope};
      monthly = i ? 1000 * UNITS / ZONES : 1100 * UNITS;
    }

    for (int month = 0; month <= MONTHS; month++) {
      readings[i][month] = (concourse_Reading){dates[month_starts[month]], (1 + month) * monthly};
    }

    // Only the main has to be read outside the year, at the ends of the bills that reach there.
    if (i == 0) {
      readings[i][meter->readings.size++] = (concourse_Reading){{2025, 12, 16}, monthly / 2};
      readings[i][meter->readings.size++] = (concourse_Reading){{2027, 1, 16}, (1 + MONTHS) * monthly + monthly / 2};
    }
  }
}

// Adds a bill on every basis and for every plant, from one position in `dates` until just before
// another. Returns their total.
static int64_t add_bills(int first, int end, concourse_Run *runs) {
  concourse_Basis bases[BILLS] = {{.kind = concourse_Basis_meter, .meter = 0}};
  for (int i = 0; i <= PLANTS; i++) {
    concourse_Scope scope = {.kind = i < PLANTS ? concourse_Scope_plant : concourse_Scope_everywhere, .plant = i};
    concourse_AfterHours log = {.scope = scope, .runs = {&runs[first], end - first, 0}};
    bases[1 + 3 * i] = (concourse_Basis){.kind = concourse_Basis_area, .area = scope};
    bases[2 + 3 * i] = (concourse_Basis){.kind = concourse_Basis_hours, .hours = scope};
    bases[3 + 3 * i] = (concourse_Basis){.kind = concourse_Basis_after_hours, .after_hours = log};
  }

  static int id = 0;
  int64_t total = 0;
  for (int i = 0; i < BILLS; i++, id++) {
    int64_t yen = 100000 + rand() % 10000000;
    expenses[id] = (concourse_Expense){.id = id, .yen = yen, .period = {dates[first], dates[end - 1]}, .basis = bases[i]};
    total += yen;
  }

  return total;
}

// Adds the last of the expenses, of which two reach outside the year. Returns their total.
static int64_t add_mid_month_bills(void) {
  int64_t total = 0;
  for (int month = 0; month <= MONTHS; month++) {
    int id = (MONTHS + 1) * BILLS + month;
    concourse_Date first = month > 0 ? dates[month_starts[month - 1] + 15] : (concourse_Date){2025, 12, 16};
    concourse_Date last = month < MONTHS ? dates[month_starts[month] + 14] : (concourse_Date){2027, 1, 15};
    concourse_Basis basis = {.kind = concourse_Basis_meter, .meter = 0};
    expenses[id] = (concourse_Expense){.id = id, .yen = 100000 + rand() % 10000000, .period = {first, last}, .basis = basis};
    total += expenses[id].yen;
  }

  return total;
}

int main(void) {
  make_calendar(1);
  concourse_Books books = daily_shops(UNITS);
  vary_shops();
  make_plants();
  make_meters();
  make_runs();
  int64_t total = add_bills(0, DAYS, whole_days);
  for (int month = 0; month < MONTHS; month++) total += add_bills(month_starts[month], month_starts[month + 1], nights);
  total += add_mid_month_bills();

  books.concourse.plants = (concourse_PlantList){plants, PLANTS, 0};
  books.concourse.meters = (concourse_MeterList){meters, METERS, 0};
  books.concourse.longest_gap = 31;
  books.expenses = (concourse_ExpenseList){expenses, EXPENSES, 0};

  concourse_Heap heap = {.limit = MEMORY_LIMIT};
  concourse_SettlementOrProblem outcome;
  if (concourse_try_settle(&heap, &books, &outcome) != concourse_RETURNED) {
    fprintf(stderr, "The call was stopped: %s\n", concourse_stopped());
    return 1;
  }

  if (outcome.kind != concourse_SettlementOrProblem_ok) {
    fprintf(stderr, "The books were refused, with problem %d.\n", outcome.failed.kind);
    return 1;
  }

  int64_t paid = outcome.ok.landlord.total + outcome.ok.other_years.total, rounding = outcome.ok.landlord.rounding;
  size_t estimates = outcome.ok.estimates.size;
  for (size_t i = 0; i < outcome.ok.statements.size; i++) paid += outcome.ok.statements.data[i].charge;
  concourse_free_heap(&heap);

  printf("%" PRId64 " yen of %" PRId64 " were shared out, and rounding came to %" PRId64 ".\n", paid, total, rounding);
  EXPECT(paid == total);
  EXPECT(estimates == METERS * MONTHS);
  EXPECT(rounding >= 0);
  EXPECT(rounding <= EXPENSES * (UNITS + 2));
}
