// Tests what only a caller in C can see: how bad input comes back, and who frees what.
#include <stdio.h>
#include <string.h>
#include "concourse.h"
#include "expect.h"

typedef struct {
  concourse_Unit unit;
  concourse_Shop shop;
  concourse_Lease lease;
  concourse_Expense expense;
} Records;

static Records one_shop(void) {
  concourse_Period april = {.first = {2026, 4, 1}, .last = {2026, 4, 30}};
  return (Records){
    .unit = {.id = 101, .area = 1000},
    .shop = {.tenant = 7, .unit = 101, .occupancy = april},
    .lease = {.tenant = 7, .advances = 300},
    .expense = {.id = 1, .yen = 1000, .period = april},
  };
}

static concourse_Books books_of(Records *records) {
  return (concourse_Books){
    .first_month = {.year = 2026, .month = 4},
    .concourse = {.units = {&records->unit, 1, 0}, .shops = {&records->shop, 1, 0}},
    .leases = {&records->lease, 1, 0},
    .expenses = {&records->expense, 1, 0},
  };
}

static void a_settlement_outlives_its_books(void) {
  Records records = one_shop();
  concourse_Books books = books_of(&records);
  concourse_SettlementOrProblem outcome = concourse_settle(&books);
  memset(&records, 0, sizeof records);

  EXPECT(outcome.kind == concourse_SettlementOrProblem_ok);
  EXPECT(outcome.ok.statements.size == 1);
  EXPECT(outcome.ok.statements.data[0].tenant == 7 && outcome.ok.statements.data[0].balance == 700);
  concourse_drop_Settlement(&outcome.ok);
}

static void lists_may_be_left_zeroed(void) {
  concourse_Books books = {.first_month = {.year = 2026, .month = 4}};
  concourse_SettlementOrProblem outcome = concourse_settle(&books);
  EXPECT(outcome.kind == concourse_SettlementOrProblem_ok && outcome.ok.landlord.total == 0);
  concourse_drop_Settlement(&outcome.ok);
}

static void a_refusal_names_the_record(void) {
  Records records = one_shop();
  records.shop.unit = 999;
  concourse_Books books = books_of(&records);
  concourse_SettlementOrProblem outcome = concourse_settle(&books);
  EXPECT(outcome.kind == concourse_SettlementOrProblem_failed);
  EXPECT(outcome.failed.kind == concourse_Problem_unknown_unit && outcome.failed.unknown_unit == 999);

  const char *expected = "there's no unit 999";
  concourse_Text why = concourse_describe(&outcome.failed);
  EXPECT(why.size == strlen(expected) && memcmp(why.data, expected, why.size) == 0);
  concourse_drop_Text(&why);
}

// The bill is for March 16 to April 15. The meter rolls over, is replaced, and is read on the 1st.
static void a_bill_is_taken_as_it_comes(void) {
  concourse_Reading readings[] = {{{2026, 3, 1}, 990}, {{2026, 5, 1}, 307}};
  concourse_Replacement replacement = {.date = {2026, 4, 1}, .old_count = 20, .new_count = 7};
  concourse_Meter meter = {
    .id = 4,
    .supplies = {.kind = concourse_Supply_unit, .unit = 101},
    .readings = {readings, 2, 0},
    .replacements = {&replacement, 1, 0},
    .rollover = {.is_some = true, .value = 1000},
  };

  Records records = one_shop();
  records.expense.yen = 3100;
  records.expense.period = (concourse_Period){.first = {2026, 3, 16}, .last = {2026, 4, 15}};
  records.expense.basis = (concourse_Basis){.kind = concourse_Basis_meter, .meter = 4};
  concourse_Books books = books_of(&records);
  books.concourse.meters.data = &meter;
  books.concourse.meters.size = 1;

  // Left zeroed, the longest gap allows no estimates.
  concourse_SettlementOrProblem outcome = concourse_settle(&books);
  EXPECT(outcome.kind == concourse_SettlementOrProblem_failed);
  EXPECT(outcome.failed.kind == concourse_Problem_missing_reading && outcome.failed.missing_reading.date.day == 16);

  // The whole bill used 16 and then 150, of which the first is estimated across the rollover.
  books.concourse.longest_gap = 31;
  outcome = concourse_settle(&books);
  EXPECT(outcome.kind == concourse_SettlementOrProblem_ok);
  EXPECT(outcome.ok.statements.data[0].charge == 2802 && outcome.ok.landlord.total == 0);
  EXPECT(outcome.ok.other_years.total == 298 && outcome.ok.other_years.lines.data[0].yen == 298);
  EXPECT(outcome.ok.estimates.size == 2);
  const concourse_Estimate *estimates = outcome.ok.estimates.data;
  EXPECT(estimates[0].meter == 4 && estimates[0].date.month == 3 && estimates[0].date.day == 16 && estimates[0].used == 14);
  EXPECT(estimates[1].meter == 4 && estimates[1].date.month == 4 && estimates[1].date.day == 16 && estimates[1].used == 150);
  concourse_drop_Settlement(&outcome.ok);
}

// The fan runs from 07:00 to 25:00 on a Monday. The shop opens with it and closes with the concourse,
// and its neighbor is vacant.
static void a_log_is_taken_as_it_comes(void) {
  concourse_Opening standard = {.weekday = 1, .times = {10 * 60, 21 * 60}};
  concourse_Opening early = {.weekday = 1, .times = {7 * 60, 21 * 60}};
  concourse_Run run = {.date = {2026, 4, 6}, .times = {7 * 60, 25 * 60}};
  Records records = one_shop();
  records.shop.hours = (concourse_Hours){.weekly = {&early, 1, 0}};
  records.expense.yen = 18000;
  records.expense.basis = (concourse_Basis){.kind = concourse_Basis_after_hours, .after_hours = {.runs = {&run, 1, 0}}};

  concourse_Unit units[] = {records.unit, {.id = 102, .area = 1000}};
  concourse_Books books = books_of(&records);
  books.concourse.units.data = units;
  books.concourse.units.size = 2;
  books.concourse.standard_hours = (concourse_Hours){.weekly = {&standard, 1, 0}};

  concourse_SettlementOrProblem outcome = concourse_settle(&books);
  EXPECT(outcome.kind == concourse_SettlementOrProblem_ok);
  EXPECT(outcome.ok.statements.data[0].charge == 8500);
  EXPECT(outcome.ok.landlord.vacant == 5500 && outcome.ok.landlord.unused == 4000);
  concourse_drop_Settlement(&outcome.ok);
}

// The fan is left on from Friday 07:00 to Monday 01:00. Every day the shops are open from 07:00 to
// 21:00, 10:00 to 21:00 and 17:00 to 25:00.
static void a_fan_may_be_left_on_for_days(void) {
  const concourse_Times hours[] = {{7 * 60, 21 * 60}, {10 * 60, 21 * 60}, {17 * 60, 25 * 60}};
  concourse_Unit units[] = {{.id = 0, .area = 4000}, {.id = 1, .area = 6000}, {.id = 2, .area = 10000}};
  concourse_Opening weeks[3][7];
  concourse_Shop shops[3];
  concourse_Lease leases[3];
  for (int i = 0; i < 3; i++) {
    for (int day = 0; day < 7; day++) weeks[i][day] = (concourse_Opening){day + 1, hours[i]};
    shops[i] = (concourse_Shop){i + 1, i, {{2020, 1, 1}, {2030, 12, 31}}, {.weekly = {weeks[i], 7, 0}}};
    leases[i] = (concourse_Lease){.tenant = i + 1};
  }

  // Jobs give a run's times and a shop's in the same type, so that has to go on compiling.
  concourse_Times times = {7 * 60, 73 * 60};
  concourse_Run run = {.date = {2026, 4, 3}, .times = times};
  Records records = one_shop();
  records.expense.yen = 660000;
  records.expense.basis = (concourse_Basis){.kind = concourse_Basis_after_hours, .after_hours = {.runs = {&run, 1, 0}}};
  concourse_Books books = books_of(&records);
  books.leases = (concourse_LeaseList){leases, 3, 0};
  books.concourse = (concourse_Concourse){
    .units = {units, 3, 0},
    .shops = {shops, 3, 0},
    .standard_hours = {.weekly = {weeks[1], 7, 0}},
  };

  concourse_SettlementOrProblem outcome = concourse_settle(&books);
  EXPECT(outcome.kind == concourse_SettlementOrProblem_ok);
  const concourse_Statement *statements = outcome.ok.statements.data;
  EXPECT(statements[0].charge == 198000 && statements[1].charge == 162000 && statements[2].charge == 180000);
  EXPECT(outcome.ok.landlord.unused == 120000 && outcome.ok.landlord.total == 120000);
  concourse_drop_Settlement(&outcome.ok);
}

// Returns whether the call is stopped before it begins, with a message that has these words.
static bool are_books_stopped(concourse_Books books, const char *words) {
  concourse_Heap heap = {0};
  concourse_SettlementOrProblem outcome;
  concourse_TryStatus status = concourse_try_settle(&heap, &books, &outcome);
  concourse_free_heap(&heap);
  return status == concourse_PANICKED && strstr(concourse_stopped(), words) != NULL;
}

static bool is_stopped(Records records, const char *words) { return are_books_stopped(books_of(&records), words); }

static void a_value_out_of_range_stops_the_call(void) {
  Records records = one_shop();
  records.unit.area = 0;
  EXPECT(is_stopped(records, "valid Area"));

  records = one_shop();
  records.expense.period.last.day = 31;
  EXPECT(is_stopped(records, "valid Date"));

  records = one_shop();
  records.shop.occupancy.last.month = 3;
  EXPECT(is_stopped(records, "valid Period"));

  records = one_shop();
  records.expense.yen = INT64_MIN;
  EXPECT(is_stopped(records, "valid Yen"));

  concourse_Run run = {.date = {2026, 4, 6}, .times = {48 * 60, 49 * 60}};
  records = one_shop();
  records.expense.basis = (concourse_Basis){.kind = concourse_Basis_after_hours, .after_hours = {.runs = {&run, 1, 0}}};
  EXPECT(is_stopped(records, "valid Times"));

  concourse_Opening opening = {.weekday = 1, .times = {10 * 60, 48 * 60 + 1}};
  concourse_SpecialDay special = {.date = {2026, 4, 6}, .times = {&opening.times, 1, 0}};
  records = one_shop();
  records.shop.hours = (concourse_Hours){.special_days = {&special, 1, 0}};
  EXPECT(is_stopped(records, "valid OpeningTimes"));

  records = one_shop();
  concourse_Books books = books_of(&records);
  books.concourse.standard_hours = (concourse_Hours){.weekly = {&opening, 1, 0}};
  EXPECT(are_books_stopped(books, "valid OpeningTimes"));

  books = books_of(&records);
  books.concourse.tolerance = 11;
  EXPECT(are_books_stopped(books, "valid Tolerance"));

  books = books_of(&records);
  books.concourse.longest_gap = -1;
  EXPECT(are_books_stopped(books, "valid DayCount"));
}

int main(void) {
  a_settlement_outlives_its_books();
  lists_may_be_left_zeroed();
  a_refusal_names_the_record();
  a_bill_is_taken_as_it_comes();
  a_log_is_taken_as_it_comes();
  a_fan_may_be_left_on_for_days();
  a_value_out_of_range_stops_the_call();
  puts("The C tests passed.");
}
