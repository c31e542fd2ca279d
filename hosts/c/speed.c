// Tests that books which come in many small pieces settle in seconds. Times are the processor's, so
// other work on the machine doesn't count.
#include <stdio.h>
#include <stdlib.h>
#include <time.h>
#include "concourse.h"
#include "daily_shops.h"
#include "expect.h"

enum { MAX_RUNS = 360 * DAYS, MAX_INVOICES = 1200 };

static concourse_Run runs[MAX_RUNS];
static concourse_Expense invoices[MAX_INVOICES];

// The shops take turns to close up to 90 minutes after this.
static concourse_Books shops_closing_from(int closing, int count) {
  concourse_Books books = daily_shops(count);
  for (int i = 0; i < count; i++) {
    for (int day = 0; day < DAYS; day++) shop_times[i][day].to = closing + (i + day) % 4 * 30;
  }

  return books;
}

// What the first four tenants pay, and how long that took to work out.
typedef struct {
  int64_t charges[4], rounding;
  double seconds;
} Outcome;

static Outcome settle(const char *name, concourse_Books books, concourse_Expense *expenses, int count) {
  books.expenses = (concourse_ExpenseList){expenses, count, 0};
  clock_t start = clock();
  concourse_SettlementOrProblem result = concourse_settle(&books);
  Outcome outcome = {.seconds = (double)(clock() - start) / CLOCKS_PER_SEC};
  printf("%6.2f s  %s\n", outcome.seconds, name);

  EXPECT(result.kind == concourse_SettlementOrProblem_ok);
  for (int i = 0; i < 4; i++) outcome.charges[i] = result.ok.statements.data[i].charge;
  outcome.rounding = result.ok.landlord.rounding;
  concourse_drop_Settlement(&result.ok);
  return outcome;
}

static bool pay(Outcome outcome, int64_t a, int64_t b, int64_t c, int64_t d) {
  return outcome.charges[0] == a && outcome.charges[1] == b && outcome.charges[2] == c && outcome.charges[3] == d;
}

// Settles one bill for the year, whose log is the first `count` of the runs.
static Outcome settle_log(const char *name, concourse_Books books, int count) {
  concourse_Basis basis = {.kind = concourse_Basis_after_hours, .after_hours = {.runs = {runs, count, 0}}};
  concourse_Expense bill = {.yen = 100000000, .period = {dates[0], dates[DAYS - 1]}, .basis = basis};
  return settle(name, books, &bill, 1);
}

static void a_log_may_come_ten_minutes_at_a_time(void) {
  int count = 0;
  for (int day = 0; day < DAYS; day++) {
    for (int from = 7 * HOUR; from < 25 * HOUR; from += 10) runs[count++] = (concourse_Run){dates[day], {from, from + 10}};
  }

  Outcome outcome = settle_log("ten-minute runs", shops_closing_from(21 * HOUR, 1000), count);
  EXPECT(pay(outcome, 69421, 69431, 69446, 69477));
  EXPECT(outcome.seconds < 10);
}

static void ten_fans_may_cycle_twice_an_hour(void) {
  int count = 0;
  for (int fan = 0; fan < 10; fan++) {
    for (int day = 0; day < DAYS; day++) {
      for (int from = 7 * HOUR + 2 * fan; from < 25 * HOUR; from += 30) {
        runs[count++] = (concourse_Run){dates[day], {from, from + 10}};
      }
    }
  }

  Outcome outcome = settle_log("ten fans", shops_closing_from(21 * HOUR, 300), count);
  EXPECT(pay(outcome, 231405, 231439, 231489, 231591));
  EXPECT(outcome.seconds < 10);
}

static void a_month_may_have_a_hundred_invoices_by_hours(void) {
  for (int i = 0; i < 100 * MONTHS; i++) {
    concourse_Period month = {dates[month_starts[i / 100]], dates[month_starts[i / 100 + 1] - 1]};
    invoices[i] = (concourse_Expense){.id = i, .yen = 100000, .period = month, .basis = {.kind = concourse_Basis_hours}};
  }

  Outcome outcome = settle("100 invoices a month", shops_closing_from(20 * HOUR, 1000), invoices, 100 * MONTHS);
  EXPECT(pay(outcome, 119500, 119300, 119400, 119600) && outcome.rounding == 550000);
  EXPECT(outcome.seconds < 10);
}

// The shops are in four zones and keep any hours, and some leave during the year.
static concourse_Books drawn_shops(void) {
  concourse_Books books = daily_shops(100);
  for (size_t i = 0; i < books.concourse.shops.size; i++) {
    for (int day = 0; day < DAYS; day++) {
      shop_times[i][day] = (concourse_Times){8 * HOUR + rand() % (3 * HOUR), 20 * HOUR + rand() % (6 * HOUR)};
    }

    units[i].zone = i % 4;
    if (rand() % 5 == 0) shops[i].occupancy.last = dates[rand() % DAYS];
  }

  return books;
}

// Most of the work is in the year's days, so no log should cost much more than one that covers them
// all once. These have runs of every length, which overlap and come in no order.
static void no_log_costs_much_more_than_one_run_a_day(void) {
  concourse_Books books = drawn_shops();
  for (int day = 0; day < DAYS; day++) runs[day] = (concourse_Run){dates[day], {0, 24 * HOUR}};
  double plain = settle_log("one run a day", books, DAYS).seconds;

  for (int longest = 1; longest <= 100 * 24 * HOUR; longest *= 10) {
    int count = 50 * DAYS;
    for (int i = 0; i < count; i++) {
      int day = rand() % DAYS, from = rand() % (24 * HOUR);
      int to = from + 1 + rand() % longest, latest = (DAYS - day + 1) * 24 * HOUR;
      runs[i] = (concourse_Run){dates[day], {from, to < latest ? to : latest}};
    }

    EXPECT(settle_log("drawn runs", books, count).seconds < 4 * plain);
  }
}

// Counting the year's hours costs what one invoice for all of it does. Beyond that, invoices by hours
// should cost about what they would by area, even if no two have the same period and scope.
static void no_invoices_by_hours_cost_much_more_than_by_area(void) {
  concourse_Books books = drawn_shops();
  concourse_Expense yearly = {.yen = 100000, .period = {dates[0], dates[DAYS - 1]}, .basis = {.kind = concourse_Basis_hours}};
  double counting = settle("one invoice by hours", books, &yearly, 1).seconds;

  for (int longest = 1; longest <= DAYS; longest *= 18) {
    int count = 600;
    for (int i = 0; i < count; i++) {
      int first = rand() % (DAYS - longest + 1), last = first + rand() % longest;
      concourse_Scope scope = {.kind = rand() % 2 ? concourse_Scope_zone : concourse_Scope_everywhere, .zone = rand() % 4};
      concourse_Basis basis = {.kind = concourse_Basis_area, .area = scope};
      invoices[i] = (concourse_Expense){.id = i, .yen = 1 + rand() % 1000000, .period = {dates[first], dates[last]}, .basis = basis};
    }

    double by_area = settle("drawn invoices by area", books, invoices, count).seconds;
    for (int i = 0; i < count; i++) {
      invoices[i].basis = (concourse_Basis){.kind = concourse_Basis_hours, .hours = invoices[i].basis.area};
    }

    EXPECT(settle("drawn invoices by hours", books, invoices, count).seconds < 4 * (counting + by_area));
  }
}

// A shop's hours for each date may also come as a record for each date. Those take a while to file,
// but shouldn't be gone through again for each invoice.
static void daily_records_cost_no_more_for_each_invoice(void) {
  static concourse_Shop records[100 * DAYS];
  concourse_Books books = drawn_shops();
  for (int i = 0; i < 100 * DAYS; i++) {
    int unit = i / DAYS, day = i % DAYS;
    records[i] = (concourse_Shop){unit, unit, {dates[day], dates[day]}, {.special_days = {&shop_days[unit][day], 1, 0}}};
  }

  for (int i = 0; i < MAX_INVOICES; i++) {
    concourse_Period period = {dates[rand() % 100], dates[DAYS - 1 - rand() % 100]};
    concourse_Basis basis = {.kind = i % 2 ? concourse_Basis_area : concourse_Basis_hours};
    invoices[i] = (concourse_Expense){.id = i, .yen = 100000, .period = period, .basis = basis};
  }

  double whole = settle("invoices with whole stays", books, invoices, MAX_INVOICES).seconds;
  books.concourse.shops = (concourse_ShopList){records, 100 * DAYS, 0};
  double filing = settle("one invoice with daily records", books, invoices, 1).seconds;
  EXPECT(settle("invoices with daily records", books, invoices, MAX_INVOICES).seconds < 4 * (whole + filing));
}

int main(void) {
  make_calendar(4);
  no_log_costs_much_more_than_one_run_a_day();
  no_invoices_by_hours_cost_much_more_than_by_area();
  daily_records_cost_no_more_for_each_invoice();
  a_log_may_come_ten_minutes_at_a_time();
  ten_fans_may_cycle_twice_an_hour();
  a_month_may_have_a_hundred_invoices_by_hours();
}
