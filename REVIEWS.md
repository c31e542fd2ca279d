# Reviews

## 2027-01-07, at 6ac121d
I found no wrong answer, and one slow case.

### What I tried
Everything went through the built C library, from a caller that isn't committed.

- 24,000 generated books, against a model in exact fractions that I wrote for this review. They had
  every basis, credits, caps, equal areas, handovers at night, round-the-clock hours, the largest
  areas and weights, both ends of the year, and meters that were replaced, rolled over or unread.
  The model agreed on which 4,310 were refused. For the rest it agreed on each estimate and balance,
  and within rounding on each share and on the landlord's `vacant` and `unused`.
- Cutting those books' runs at random minutes, and shuffling their runs, units and shops, changed
  nothing. The 6,756 that settled before whole logs were accepted (e1c47df) kept their answers.
- A thousand shops with daily records or daily bills, ten years of special days, 5,000 invoices,
  100,000 nested meters, and logs of many short runs.

### Bug: a log of many short runs takes minutes
**Input.** The year from April 2026 has standard hours of 10:00 to 21:00. One zone has 1,000 units
of 50 square meters, each let all year to its own tenant. Every shop has a special day for each
date, from 10:00 until 21:00, 21:30, 22:00 or 22:30 in rotation. One after-hours expense of
100,000,000 yen covers everywhere, all year. Its fan ran from 07:00 to 25:00 each day, and the log
gives that as 108 runs of ten minutes.

**The right answer** is a settlement in seconds. README.md says to pass a log as it comes, and that
a thousand such shops take seconds. These same minutes take 1.9 s as one run a day.

**What it did.** It gave the same settlement, after 137 s.

A log that the caller can't join up is as slow. For 300 shops with their own hours for each date,
and ten fans that each cycle twice an hour from 07:00 to 25:00, one yearly bill took 117 s. With
weekly hours it took 19 s.

### For the owner to decide
Unless it says otherwise, each case has these books. Units A, B and C, of 40, 60 and 100 square
meters, are let to tenants 1, 2 and 3. They're open from 07:00 to 21:00, 10:00 to 21:00 and 17:00 to
25:00, and the standard hours are 10:00 to 21:00. A bill of 180,000 yen has one run, from 07:00 to
25:00, of which they pay 66,000, 54,000 and 60,000.

1. **A fan that's left on for days can't be passed as it comes.** A run has to end by 48:00 of its
   date. One from Friday 07:00 to Monday 01:00 stops the call with "isn't a valid Minute", and plain
   `concourse_settle` would end the process. The header gives that limit, but README.md doesn't.
   Cutting the run by days gives the right shares, so long as each piece is dated in the bill's period.
2. **Without standard hours, a vacant unit's running falls on the others** (questions 3 and 9 in
   NOTES.md). With B vacant, tenants 1 and 3 still pay 66,000 and 60,000. If `standard_hours` is left
   zeroed, or that date is a day off in it, they pay 111,428 and 68,571, with no warning.
3. **A move-in can raise the neighbors' shares.** If B is let but closed for fitting out, they pay
   those same higher sums. So they pay less while B is vacant than while its new tenant gets ready.
4. **A vacancy raises a share after hours** (question 3), though SPEC.md says that vacant units never
   cost other tenants. With B open until 25:00, and a run from 21:00 to 25:00, tenant 3 pays 112,500.
   If B is vacant it pays 180,000.
5. **An estimate can move a vacant unit's use onto tenants** (question 5). B is vacant, and its
   submeter measures 610 in April and nothing in May. The main measures 1,000 in April, for 100,000
   yen. Tenants 1 and 3 pay 7,800 and 19,500 if B's meter is read on May 1, and 14,000 and 35,000 if
   that's estimated between April 1 and June 1. The estimate is listed.
6. **A misread dial is taken for a rollover.** A main meter that rolls over at 100,000, and reads
   5,000 and then 4,999, is settled as 99,999 used. Nearly all of its bill is then shared as common
   use, and nothing in the settlement shows that a rollover was assumed.
7. **A submeter with its own bill also pays in its parent's** (question 7). A's meter measures 100 of
   the main's 200, and each has a bill of 10,000 yen. Tenant 1 pays 16,000, of which 5,000 is for that
   same use again.

README.md gives about 5 seconds for a thousand shops. hosts/c/large.c took 20 s here, with its yearly
bills as whole logs.
