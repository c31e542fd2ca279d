// A year's calendar, and shops that have their own hours for each of its days, for large.c and
// speed.c to vary.
#pragma once
#include "concourse.h"

enum { HOUR = 60, MONTHS = 12, DAYS = 365, MAX_UNITS = 1000 };

static concourse_Date dates[DAYS + 1];  // The last is the next year's first day.
static int month_starts[MONTHS + 1];  // These are positions in `dates`.

static concourse_Unit units[MAX_UNITS];
static concourse_Shop shops[MAX_UNITS];
static concourse_Lease leases[MAX_UNITS];
static concourse_Times shop_times[MAX_UNITS][DAYS];
static concourse_SpecialDay shop_days[MAX_UNITS][DAYS];
static concourse_Opening standard_week[7];

// The year begins with this month of 2026, so it has no leap day.
static void make_calendar(int first_month) {
  static const int lengths[MONTHS] = {31, 28, 31, 30, 31, 30, 31, 31, 30, 31, 30, 31};
  int at = 0;
  for (int i = 0; i < MONTHS; i++) {
    int year = 2026 + (first_month - 1 + i) / MONTHS, month = (first_month - 1 + i) % MONTHS + 1;
    month_starts[i] = at;
    for (int day = 1; day <= lengths[month - 1]; day++) dates[at++] = (concourse_Date){year, month, day};
  }

  month_starts[MONTHS] = at;
  dates[at] = (concourse_Date){2027, first_month, 1};
}

// Returns books for the calendar's year, with no expenses. Each unit has 50 square meters, and is let
// all year to its own tenant. The standard hours are 10:00 to 21:00, and the shops keep those until
// the caller changes `shop_times`.
static concourse_Books daily_shops(int count) {
  const concourse_Times standard = {10 * HOUR, 21 * HOUR};
  for (int day = 0; day < 7; day++) standard_week[day] = (concourse_Opening){day + 1, standard};
  for (int i = 0; i < count; i++) {
    for (int day = 0; day < DAYS; day++) {
      shop_times[i][day] = standard;
      shop_days[i][day] = (concourse_SpecialDay){dates[day], {&shop_times[i][day], 1, 0}};
    }

    units[i] = (concourse_Unit){.id = i, .area = 5000};
    shops[i] = (concourse_Shop){i, i, {dates[0], dates[DAYS - 1]}, {.special_days = {shop_days[i], DAYS, 0}}};
    leases[i] = (concourse_Lease){.tenant = i};
  }

  return (concourse_Books){
    .first_month = {.year = dates[0].year, .month = dates[0].month},
    .concourse = {.units = {units, count, 0}, .shops = {shops, count, 0}, .standard_hours = {.weekly = {standard_week, 7, 0}}},
    .leases = {leases, count, 0},
  };
}
