# Reviews

## 2027-01-07, at 6ac121d
I found no wrong answer, and one slow case.

### What I tried
Everything went through the built C library, from a caller that isn't committed.

- 24,000 generated books, against a model in exact fractions that I wrote for this review. They had
  every basis, credits, caps, equal areas, handovers at night, round-the-clock hours, the largest
  areas and weights, both ends of the year, and meters that were replaced, rolled over or unread.
  The model agreed on which 4,310 were refused. For the rest it agreed on each estimate and balance,
  and within rounding on each share and on the landlord's `vacant` and `unused`.
- Cutting those books' runs at random minutes, and shuffling their runs, units and shops, changed
  nothing. The 6,756 that settled before whole logs were accepted (e1c47df) kept their answers.
- A thousand shops with daily records or daily bills, ten years of special days, 5,000 invoices,
  100,000 nested meters, and logs of many short runs.

### Bug: a log of many short runs takes minutes
**Input.** The year from April 2026 has standard hours of 10:00 to 21:00. One zone has 1,000 units
of 50 square meters, each let all year to its own tenant. Every shop has a special day for each
date, from 10:00 until 21:00, 21:30, 22:00 or 22:30 in rotation. One after-hours expense of
100,000,000 yen covers everywhere, all year. Its fan ran from 07:00 to 25:00 each day, and the log
gives that as 108 runs of ten minutes.

**The right answer** is a settlement in seconds. README.md says to pass a log as it comes, and that
a thousand such shops take seconds. These same minutes take 1.9 s as one run a day.

**What it did.** It gave the same settlement, after 137 s.

A log that the caller can't join up is as slow. For 300 shops with their own hours for each date,
and ten fans that each cycle twice an hour from 07:00 to 25:00, one yearly bill took 117 s. With
weekly hours it took 19 s.

### For the owner to decide
Unless it says otherwise, each case has these books. Units A, B and C, of 40, 60 and 100 square
meters, are let to tenants 1, 2 and 3. They're open from 07:00 to 21:00, 10:00 to 21:00 and 17:00 to
25:00, and the standard hours are 10:00 to 21:00. A bill of 180,000 yen has one run, from 07:00 to
25:00, of which they pay 66,000, 54,000 and 60,000.

1. **A fan that's left on for days can't be passed as it comes.** A run has to end by 48:00 of its
   date. One from Friday 07:00 to Monday 01:00 stops the call with "isn't a valid Minute", and plain
   `concourse_settle` would end the process. The header gives that limit, but README.md doesn't.
   Cutting the run by days gives the right shares, so long as each piece is dated in the bill's period.
2. **Without standard hours, a vacant unit's running falls on the others** (questions 3 and 9 in
   NOTES.md). With B vacant, tenants 1 and 3 still pay 66,000 and 60,000. If `standard_hours` is left
   zeroed, or that date is a day off in it, they pay 111,428 and 68,571, with no warning.
3. **A move-in can raise the neighbors' shares.** If B is let but closed for fitting out, they pay
   those same higher sums. So they pay less while B is vacant than while its new tenant gets ready.
4. **A vacancy raises a share after hours** (question 3), though SPEC.md says that vacant units never
   cost other tenants. With B open until 25:00, and a run from 21:00 to 25:00, tenant 3 pays 112,500.
   If B is vacant it pays 180,000.
5. **An estimate can move a vacant unit's use onto tenants** (question 5). B is vacant, and its
   submeter measures 610 in April and nothing in May. The main measures 1,000 in April, for 100,000
   yen. Tenants 1 and 3 pay 7,800 and 19,500 if B's meter is read on May 1, and 14,000 and 35,000 if
   that's estimated between April 1 and June 1. The estimate is listed.
6. **A misread dial is taken for a rollover.** A main meter that rolls over at 100,000, and reads
   5,000 and then 4,999, is settled as 99,999 used. Nearly all of its bill is then shared as common
   use, and nothing in the settlement shows that a rollover was assumed.
7. **A submeter with its own bill also pays in its parent's** (question 7). A's meter measures 100 of
   the main's 200, and each has a bill of 10,000 yen. Tenant 1 pays 16,000, of which 5,000 is for that
   same use again.

README.md gives about 5 seconds for a thousand shops. hosts/c/large.c took 20 s here, with its yearly
bills as whole logs.

## 2027-01-07, at d91352c
This review looked where the one above didn't. I found no wrong answer, and one more slow case.

### What I tried
Everything went through the C library as `stet release` builds it, from callers that aren't committed.

- 60,000 generated books, with up to three values or records spoiled in each, against a checker that
  I wrote for this review. Just the 29,249 with a value out of range stopped the call. Of the rest,
  16,119 were refused, with every problem that can be returned. Each named a record that had that
  fault, though I didn't check `missing_reading`, `submeters_exceed` or `use_too_large`. The 14,632
  that settled had none of the faults that I looked for, and added up. Junk in padding and in unused
  fields changed nothing.
- Eight threads at once, mixing good, refused and stopped calls. A failure of each allocation, and
  183 heap limits that were too small. Valgrind found no leak or bad access in any of those.
- The years 0 and 9998, the largest ids, counts, rollovers and gaps, and books with no units.
- Bills and refunds followed through two years, fields left zeroed, and questions 6 and 8 in NOTES.md.
- The time for many invoices on each basis but runs, many common meters, and 10,000 short-stay tenants.

### Bug: many invoices by hours take minutes
**Input.** The year from April 2026 has standard hours of 10:00 to 21:00. There are 1,000 units of 50
square meters, each let all year to its own tenant. Every shop has a special day for each date, from
10:00 until 20:00, 20:30, 21:00 or 21:30 in rotation. Each month has 100 invoices of 100,000 yen,
each for that whole month and shared by hours everywhere.

**The right answer** is a settlement in seconds. README.md says that a thousand such shops take
seconds, and a month's invoices are all shared in the same proportions. One invoice a month takes
1.4 s, and all 1,200 take 0.4 s by area.

**What it did.** It settled after 95 s. It took 42 s for 300 such shops, and 36 s for 1,000 that keep
weekly hours.

### For the owner to decide
Unless it says otherwise, units A and B have equal areas, and are let to tenants 1 and 2. Main meter M
supplies common use, and feeds their meters. Each case follows the rules as they're written.

1. **A metered bill that spans the year's end can charge a tenant for a vacant unit's use.** A bill is
   310,000 yen for March 16 to April 15, 2027, and every meter is also read on April 1. A uses 160 and
   then 150. B is vacant, and uses nothing and then 2,790. There's no common use. Tenant 1 used a
   tenth, and pays 31,000 if the year runs from January. With years from April it pays 160,000 and
   7,653, since the yen are divided by days. It pays the same if B's use is a new tenant's. SPEC.md
   says that a vacant unit's costs never fall on other tenants, and nothing in the settlement warns.
2. **One year can settle its part of a bill, and the next refuse the rest.** Take case 1 without M's
   reading for April 1, a longest gap of 31 and a tolerance of 10. The first year charges tenant 1
   88,000. The second is refused as `submeters_exceed`, though every reading is true, and it's then a
   year too late to read the meter. The message doesn't say that an estimate caused it.
3. **A late refund pays a capped tenant what the landlord bore.** Cleaning is 200,000 yen by area,
   and tenant 1's cap is 50,000. If 100,000 is refunded that year, it still pays 50,000. If the refund
   comes next year, it's refused under its true dates. Dated in the new year, with no other expense,
   it gives tenant 1 back all 50,000, and the landlord gets none of its 50,000.
4. **A submeter whose `parent` is left zeroed is ignored, with no warning.** M measures 1,000 for
   100,000 yen, A 100 and B 800, so the tenants pay 15,000 and 85,000. If B's meter has no parent, and
   so is in no bill, they pay 55,000 and 45,000.
5. **A stay that's cut to the year loses its first night.** hosts/c/year_end.c gives stays that way.
   Both shops open from 17:00 to 26:00, and a bill of 100,000 yen has one run, on April 1 from 00:00 to
   02:00. They pay 50,000 each. If tenant 1's stay is given from April 1, tenant 2 pays it all.
6. **By hours, one minute a day can cost a zone's whole part.** In the earlier review's books, a plant
   serves A and B's zone with a weight of 3, and C's with 1. It costs 400,000 yen for April, by hours.
   If C opens at 21:00 it pays nothing, and if it opens at 20:59 it pays 100,000.
7. **An estimate of the billed meter moves yen onto a unit that was really read** (question 8). A's
   meter is billed at 100 yen a unit, for 400 in April and 800 in May. It feeds B's, which measures
   nothing and then 400, once tenant 2 comes on May 1. Tenant 2 pays 40,000, or 53,333 if A's count
   for May 1 is estimated. README.md and NOTES.md say that the error falls on A.
8. **A submeter that's fitted or removed during the year gets the books refused.** One that's fitted
   on May 1 "needs a reading for 2026-04-01" for April's bill on M, so the operator has to invent one.
