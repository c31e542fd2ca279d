# concourse
A library for C that shares a shopping concourse's running costs among its tenants. Pass it one
year's expenses, units, shops, meters and leases. It returns each tenant's balance against its
advance payments, and what the landlord absorbs. It keeps no state, and reads and writes nothing.

## Running it
    stet build --lib c concourse.stet -o dist/c
    cc -O2 -iquote dist/c hosts/c/year_end.c dist/c/concourse_rt.c dist/c/concourse_try.c \
      dist/c/libconcourse.a -pthread -o dist/year_end
    dist/year_end

That prints:

    Tenant        Share  Excluded  Over cap    Charge  Advances   Balance
    Bakery      1451000    365000         0   1086000   1200000   -114000
    Bookshop    2565409         0    640409   1925000   1800000    125000
    Izakaya     2515000         0         0   2515000   2400000    115000

    The landlord absorbs 1848000 yen:
       839588 for vacant units
       365000 that leases exclude
       640409 above caps
         3000 that no shop used
            3 from rounding

Start your own job from [hosts/c/year_end.c](hosts/c/year_end.c), which uses every way of sharing a
cost. The header, dist/c/concourse.h, describes each field. To ship the library, write `release` in
place of `build`.

## Calling it
Fill in a `concourse_Books`, and pass it to `concourse_try_settle`. The call ends in one of three ways:

- **A settlement,** with a statement for each lease and the landlord's share. Each has a line for
  every expense. A positive balance is owed by the tenant, and a negative one is a refund. It also
  has `other_years` and `estimates`, which are described below.
- **A problem,** if the records disagree, as when a unit is let twice or a reading is missing.
  `concourse_describe` puts it into words.
- **A stop,** if a value is out of range, such as February 30 or an area of 0. `concourse_stopped`
  says which rule was broken. Plain `concourse_settle` would end the process here.

Each expense has a period and a basis:

| Basis | How it's shared |
|-|-|
| `area` | By floor area times days. |
| `hours` | By floor area times the minutes that a shop was open within the concourse's standard hours. |
| `meter` | By each meter's use, less that of its submeters. A unit's meter is charged to whoever held the unit, and common use is shared by area. |
| `after_hours` | You list when the plant ran, at any time of day. Each of those minutes is shared by area among the shops that were open in it, and within the standard hours the vacant units too. |

Apart from a metered one, an expense covers the whole concourse, one zone or a plant. A plant's cost
goes to its zones by weights that you give, and then to their shops. Each lease's exclusions come off
its shares, and then its cap applies. [NOTES.md](NOTES.md) has the finer rules.

A year's expenses may come to a trillion yen. For a thousand shops, each with its own hours for every
day, a year's log or 1,200 invoices by hours take about a second. Each log is shared separately, and
takes longer if few shops close at the same time. hosts/c/large.c has 455 bills for such shops, 143 of
them with logs, and takes about 9 seconds and 55 MB.

## A fan's whole log
Pass a log as it comes, from switching on to switching off, as one `after_hours` expense with its
whole bill. A run may lie partly or wholly within the standard hours, and there's nothing to set.

A run is dated in its expense's period, and starts before 48:00 of that date. It may last for days:
Friday 07:00 to Monday 01:00 is 07:00 to 73:00. If it ends after 48:00 of the expense's last day, the
books are refused, so cut it there and give the rest to the next bill. Shops' hours and the standard
hours end by 48:00. A log of many short runs takes about as long to settle as one with a run a day.

Every minute of running costs the same, and runs that overlap each count. A minute is shared by floor
area among the shops that were open in it, so a closed shop pays none of it. **Within the standard
hours a vacant unit counts as if it were open, and the landlord pays its part.**
A plant's minute goes first to the zones in which some unit counts. If none does, the
landlord pays for that minute as `unused`. Each statement has one line for the expense, to which
exclusions and caps apply.

The problem `run_in_standard_hours` is still in the header, but is never returned.

## Bills and readings as they come
Left zeroed, the fields below allow no estimates, rollovers or tolerance.

**Estimates.** Set the concourse's `longest_gap`, in days. If a bill needs a count for a date with no
reading, it's estimated from the meter's nearest real readings before and after, so long as those
are no further apart than that. The use since the earlier one is the use between them, times the
days since it, over the days between them, rounded down. The settlement's `estimates` lists each one
that was used, in the order of the meters and then by date.

**An estimate assumes even use, and its error can fall on common use,** which every unit in that
scope shares. That's so even if the estimated meter is a vacant unit's, so have those read on each
bill's dates. If the meter above is a unit's, the error falls on that unit.
An estimate of the billed meter also changes the price for every unit, even one that was really read.
To avoid that, have the billed meter read at both ends of its bill.

A unit's meter, and those directly below it, are never estimated between two readings if the unit
changed hands strictly between them, even outside the bill or the year. Becoming vacant or let counts.
The books are refused, and the earliest such day is named as the missing reading.

**Replacements.** Each of a meter's `replacements` has a date, the old meter's last count and the new
one's first. That's a real reading, and use carries on across it. A date can have only one
replacement, and any other reading that day has to be the new count.

**Rollover.** A meter's `rollover` is the count at which its dial returns to 0, and holds for its
replacements too. A fall from one reading to the next then means one rollover, and a count at or
above the figure is refused. Without it, a fall is refused.

**Tolerance.** The concourse's `tolerance` is a whole percent from 0 to 10. If a common meter's
submeters exceed its use in a bill by no more than that percent of its use, its net use is 0. The
bill is shared over all the net uses, at one price. A larger excess is refused, and so is any under a
unit's meter.

**The year's ends.** An expense by area, hours or meter may reach outside the year, so give the whole
of it to each year that it touches. Its part before a date is its yen, times its days before that
date, over all its days, rounded toward zero. A metered bill goes by the billed meter's use in place
of days, unless that meter didn't move in the whole bill. A year takes the part before the next year's
first day, less the part before its own, and shares that over just its own days. The rest is in the
settlement's `other_years`, by expense and in total, and isn't absorbed by the landlord. An expense
that's wholly outside the year is refused, and so is an after-hours one that's partly outside.

So the billed meter needs counts for both ends of the whole bill, even outside the year. They may be
estimated, and are then listed. Its submeters need counts only for the days in the year. **Give each
year the same readings of the billed meter,** since a bill that's estimated in one year and really
read in the next may not be shared exactly once.

## Limits, and what to do about them
These are settled by the rules, with no warning.

- **No standard hours.** A vacant unit counts in a log only within the standard hours. So if they're
  left zeroed, or a date is a day off in them, the open shops pay its part. Give them for every day
  that the concourse trades.
- **A shop that's fitting out.** A unit that's let but closed counts for nothing by hours or in a log,
  so its neighbors pay more than while it was vacant. Begin its stay on the day that it opens, which
  leaves all of its earlier costs to the landlord, or give it hours for the work.
- **A vacancy after hours.** The open shops pay for all running outside the standard hours, so one's
  leaving raises the others' shares. For the landlord to bear that, list a shop with the old hours in
  the vacant unit, under a tenant id and a lease of the landlord's own.
- **A zone that's hardly open.** By hours, a plant's zone bears its whole weight if it counts for even
  one minute, so one shop can pay it all. Share such a cost by hours everywhere, or give it a log.
- **A stay that's cut to the year** loses the night before its first day, so the others pay for that
  night's hours after midnight. Give each stay's true dates, and list last year's leavers too.
- **A misread dial.** On a meter with a `rollover`, any fall is taken for one, so 5,000 and then 4,999
  is nearly a whole turn of use. Check each fall before you settle, or set `rollover` only on a meter
  that did roll over.
- **A submeter whose `parent` is left zeroed** is a main meter. It's ignored unless it has a bill, and
  its use is charged through the meter that really feeds it, usually as common use. Check that only
  your main meters lack a parent.
- **A submeter with a bill of its own** also takes its part of its parent's. If the supplier has
  already deducted that use, give the submeter no parent, and subtract its use from the counts of the
  meters above it.
- **A late refund** is refused if its dates are all in an earlier year. Dated in this one, it's shared
  as this year's, so a capped tenant can get back what the landlord bore. Instead, add it to the
  earlier year's books, settle those again, and bill the differences.

These can get the books refused.

- **A submeter that's fitted or removed during the year** still needs counts for all of the year's
  bills on the meters above it. Give its first count as a reading for the day it was fitted and each
  earlier date that's needed, and likewise its last count from the day it was removed.
- **An estimate at the year's end** can let one year settle its part of a bill, and make the submeters
  exceed their meter in the next. The message doesn't say that an estimate caused it. Read every meter
  on the year's first day. If that was missed, try the next year's part before you bill this one's.

## What's proved
These hold whenever a settlement is returned. The claims are on `settle` in concourse.stet and in
proved.stet. Those about shares compare them with src/fair.stet, which works from the books alone.

- **Totals.** The tenants' charges, the landlord's total and what's left to other years add up to the
  expenses, to the yen. So do the lines for each expense, and each total is the sum of its lines.
- **The year's ends.** A year takes just the part of an expense that's described above. Given the same
  readings, the parts of consecutive years that cover it add up to the whole. If the billed meter
  moved, a year's part of a metered bill is within a yen of that year's use at the whole bill's price.
- **Shares by area, hours or meter** are what the table and the rules above say. A vacant unit counts
  for all of its days and standard hours, and NOTES.md says whose a night is at a
  handover. Each step is rounded toward zero to a millionth of a yen, and the result to a yen.
- **Readings.** Every count that a bill needs is a real reading or an estimate that's allowed above.
  So a unit's meter, and those directly below it, are never estimated across that unit's handover.
  Other meters may be. Each listed estimate is allowed, and has the right use.
- **Bills' dates.** If bills follow one another from one real reading to another, their uses add up
  to what the meter measured, across any replacements and rollovers. Nothing checks that your bills
  do follow one another: two that overlap are each shared in full.
- **Submeters.** Each meter is charged only for its use less its submeters', so nothing is charged
  twice within a bill. Those net uses add up to what the billed meter measured, plus any excess that's
  tolerated. Submeters may exceed only a common meter, and only within the tolerance. A submeter that
  has a bill of its own still shares its parent's.
- **Runs.** A tenant's share is its part of each minute, as described above and rounded as other
  shares are. It's at most the cost of the minutes in which it had a shop open in a unit that the
  expense covers, and so is 0 if there were none. Two logs that cover the same minutes, each as often,
  give a tenant the same share, however their runs are cut.
- **Vacant units.**
  - A share by area is the same whichever other units are let. So is one by meter, given the same
    readings. But if a vacant unit has no meter, or an estimate misses some of its use, that use is
    charged through the meter that feeds it, usually as common use.
  - When a shop gives up a unit, no other tenant's share by hours rises, whether of a charge or of a
    refund.
  - The same goes for a log that's wholly within the standard hours, unless the unit has another
    tenant on a day of that running or the day before.
  - **A vacancy can raise a share of any other log,** such as one from 07:00 to 25:00, since the shops
    that are open outside the standard hours pay for all of those minutes. A move-in can raise a share
    by hours or of a log, as when the new shop is still closed.
- **Double letting.** Books in which a unit has two tenants on one day are refused.
- **Leases.** A tenant's charge is its shares, less its exclusions, up to its cap. Only the categories
  that the lease puts outside the cap come on top. A prorated cap is the full one times the part of
  the year in which the tenant had a shop, rounded down, and so is whole for a whole year.
- **Other tenants' leases.** Nothing in one lease, such as a cap or an exclusion, changes another
  tenant's statement.
- **Balances.** A balance is the charge less the advances.

## What's only tested
- That good books are settled. No claim would notice a library that refused everything.
- That bad books are refused, apart from the refusals above, and that the right problem is named.
  That includes readings or replacements that conflict, and a count that's beyond the rollover.
- That every estimate that was used is listed, just once and in order, and that no others are.
- How the landlord's part of an expense is divided among `vacant`, `unused` and `rounding`.
- That a share is within about a yen of the one that exact fractions would give. It can be further
  off if a tenant's units, times a bill's common meters, come to over a million.
- That a tenant pays the same for a metered bill, within 3 yen, wherever the year's end falls in it.
  That's tried with real readings and no excess. NOTES.md says where it doesn't hold.
- That no share changes if records are listed in another order, or a stay is cut into several.
- The C interface, by the programs in hosts/c, which test/hosts.sh runs.
- That many short runs, invoices or daily records add little time, by hosts/c/speed.c.

Generated books are compared with a slow model in tests/model.tests. Each has five units, and a
fortnight of expenses somewhere in its year, or else 24 units and ten weeks of after-hours running.
Some fortnights have whole logs, which ignore the standard hours, or a run that lasts for days. Some
span the year's ends, with meters that are replaced, roll over, run slow and miss readings. The model
says whether those are refused, and which estimates are listed.

The ranges of the input, and arithmetic overflow, are checked at run time.
