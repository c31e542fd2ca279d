# concourse
concourse is a library for C that shares a shopping concourse's running costs among its tenants. You
pass it one year's expenses, units, shops, meters and leases. It returns each tenant's balance against
its advance payments, and what the landlord absorbs. It keeps no state, and reads and writes nothing.

## Settling a year
[hosts/c/year_end.c](hosts/c/year_end.c) settles a year for three shops, and uses every way of sharing
a cost. Run it from this folder:

    stet build --lib c concourse.stet -o dist/c
    cc -O2 -iquote dist/c hosts/c/year_end.c dist/c/concourse_rt.c dist/c/concourse_try.c \
      dist/c/libconcourse.a -pthread -o dist/year_end
    dist/year_end

It prints:

    Tenant        Share  Excluded  Over cap    Charge  Advances   Balance
    Bakery      1451000    365000         0   1086000   1200000   -114000
    Bookshop    2565409         0    640409   1925000   1800000    125000
    Izakaya     2515000         0         0   2515000   2400000    115000

    The landlord absorbs 1848000 yen:
       839588 for vacant units
       365000 that leases exclude
       640409 above caps
         3000 that no shop used
            3 from rounding

To settle your own year, copy that file and put your records in its `concourse_Books`. The header,
dist/c/concourse.h, describes each field. The call to `concourse_try_settle` ends in one of three ways:

- **It returns a settlement,** in which each lease and the landlord have a line for every expense. A
  tenant owes a positive balance, and is refunded a negative one.
- **It refuses the books** if the records disagree, as when a unit is let twice or a reading is
  missing. `concourse_describe` puts the problem into words.
- **It stops** if a value is out of range, such as February 30, and `concourse_stopped` says why.
  Plain `concourse_settle` would end the process here.

To ship the library, write `release` in place of `build`.

## How costs are shared
Each expense has a period and one of four bases.

| Basis | How it's shared |
|-|-|
| `area` | It goes by floor area times days. |
| `hours` | It goes by floor area times the minutes that a shop was open within the concourse's standard hours. |
| `meter` | It goes by each meter's use, less that of its submeters. A unit's meter is charged to whoever held the unit, and common use is shared by area. |
| `after_hours` | You pass a log of when the plant ran, at any time of day. Every minute costs the same, and is shared by area among the shops that were open in it. |

An expense that isn't metered covers the whole concourse, one zone or a plant. A plant's cost goes to
its zones by weights that you give, and then to their shops. [NOTES.md](NOTES.md) has the finer rules.

**Leases.** A lease's exclusions come off its shares, and then its cap applies. Each lease says which
categories are outside its cap, and whether the cap shrinks for part of a year.

**Vacant units.** The landlord pays a vacant unit's share. The unit counts for all of its days by area,
and for what its meter measured. By hours and in a log, it counts as open for just the standard hours.

**Logs.** Pass a log as it comes, from switching on to switching off, with its whole bill. A run may
last for days, so Friday 07:00 to Monday 01:00 is 07:00 to 73:00. Runs that overlap each count.

**Meters.** A bill needs counts for its first day and for the day after its last. These fields let you
pass readings as they come, and allow nothing if they're left zeroed:

- `longest_gap` lets a missing count be estimated, as if use was even, between real readings that are
  at most that many days apart. The settlement lists its `estimates`. A unit's meter, and those
  directly below it, are never estimated across a day on which the unit changed hands.
- `replacements` and `rollover` let use carry on across a new meter, or a dial's return to 0.
- `tolerance` lets a common meter's submeters exceed it by up to that percent of its use.

**The year's ends.** Give the whole of an expense to each year that it touches. A year takes its part by
days, or for a metered bill by the billed meter's use, and shares that over its own days. The rest is
in the settlement's `other_years`, and the landlord doesn't absorb it.

## Limits, and what to do about them
The library gives no warning of these.

- **Without standard hours, the open shops pay a vacant unit's part of a log.** Give standard hours for
  every day that the concourse trades.
- **A shop's leaving raises its neighbors' shares of running outside the standard hours.** For the
  landlord to bear that, list a shop with the old hours in the vacant unit, under a tenant id and a
  lease of the landlord's own.
- **A shop that's let but closed pays by area, but counts for nothing by hours or in a log,** so its
  neighbors pay more than while it was vacant. Give it hours for its fitting out, or begin its stay on
  the day that it opens, which leaves all of its earlier costs to the landlord.
- **By hours, the small hours of a handover count for nobody** if they're in the new day's standard hours
  and the new shop isn't open yet, so the neighbors pay a little more. Give a round-the-clock
  concourse's hours as 05:00 to 29:00, and not as 00:00 to 24:00.
- **A stay that's cut to the year loses the night before its first day,** so the others pay for that
  night after midnight. Give each stay's true dates, and list last year's leavers too.
- **By hours, a plant's zone bears its whole weight if it counts for even one minute,** so one shop can
  pay it all. Share such a cost by hours everywhere, or give it a log.
- **Use that a meter misses is charged through the meter that feeds it,** as common use or to that
  meter's unit. That goes for an unmetered unit and for an estimate's error, even if the unit is
  vacant. Give every unit a meter. On each bill's dates, read those of vacant units, and any unit's
  meter that feeds another.
- **An estimate of the billed meter changes every unit's price,** even one that was really read. Have
  that meter read at both ends of its bill.
- **On a meter with a `rollover`, any fall is taken for one,** so 5,000 and then 4,999 is nearly a whole
  turn. Check each fall before you settle, or set `rollover` only on a meter that did roll over.
- **A submeter whose `parent` is left zeroed is a main meter,** and is ignored unless it has a bill.
  Check that only your main meters lack a parent.
- **A submeter with a bill of its own also shares its parent's.** If the supplier has already deducted
  that use, give the submeter no parent, and subtract its use from the counts of the meters above it.
- **Two bills that overlap are each shared in full.** Check that a meter's bills follow one another.
- **A bill that's estimated in one year and really read in the next may not be shared exactly once.**
  Give each year the same readings of the billed meter.
- **The year's end can move common use between tenants,** if a unit changes hands during the bill. If
  that matters, cut the bill in two at the handover, and divide its yen by use.
- **A late refund that's dated in this year is shared as this year's,** so a capped tenant can get back
  what the landlord bore. Add it to the earlier year's books, settle those again, and bill the
  differences.

These get the books refused, or stop the call.

- **An expense needs a day in the year, and an after-hours one has to be wholly in it.** Cut a log and
  its bill at the year's end.
- **A run has to be dated in its expense's period, and end by 48:00 of the last day.** Cut a longer one
  there, and give the rest to the next bill.
- **A run has to start before 48:00 of its date, and opening hours have to end by then.** Give later
  times under a later date.
- **The billed meter needs counts for both ends of the whole bill, even outside the year.** Wait to
  settle until it has been read after the bill's last day.
- **A submeter that's fitted or removed during the year still needs counts for every bill above it.**
  Give its first count as a reading for the day it was fitted and each earlier date that's needed, and
  likewise its last count from the day it was removed.
- **Submeters can exceed their meter in just one year's part of a bill,** and the message doesn't say if
  an estimate caused it. Read every meter on the year's first day, and try the next year's part before
  you bill this one's.
- **A year's expenses may come to at most a trillion yen,** ignoring their signs.

For a thousand shops with their own hours for every day, a year's log or 1,200 invoices by hours take
about a second. Each log is shared separately, and takes longer if few shops close at the same time, so
pass all of one bill's fans as one log. hosts/c/large.c has 455 bills for such shops, 143 of
them with logs, and takes about 7 seconds and 55 MB.

## What's proved
These hold whenever a settlement is returned. The claims are on `settle` in concourse.stet and in
proved.stet. Those about shares compare them with src/fair.stet, which works from the books alone.

- **The totals add up.** The tenants' charges, the landlord's total and what's left to other years come
  to the expenses, to the yen. So do the lines for each expense, and each total is the sum of its lines.
- **Each tenant's share follows the rules for its basis,** including those for vacant units and nights.
  Each step is rounded toward zero to a millionth of a yen, and the result to a yen.
- **Each charge follows its lease,** and each balance is the charge less the advances. One lease's
  terms never change another tenant's statement.
- **A year takes just its part of an expense.** Given the same readings, the parts of consecutive years
  that cover it add up to the whole. If a metered bill's meter moved, a year's part is within a yen of
  that year's use at the whole bill's price.
- **Every count that a bill needs is real, or an estimate that's allowed.** Each listed estimate is
  allowed, and has the right use. If bills follow one another from one real reading to another, their
  uses add up to what the meter measured.
- **Nothing is charged twice within a bill.** The meters' net uses add up to what the billed meter
  measured, plus any excess, which is only under a common meter and within the tolerance.
- **A tenant's share of a log is at most the cost of the minutes in which it had a shop open** in a unit
  that the expense covers. Two logs that cover the same minutes, each as often, give the same shares.
- **A share by area is the same whichever other units are let,** and so is one by meter, given the same
  readings.
- **A shop's leaving raises no other tenant's share by hours,** whether of a charge or of a refund. The
  same goes for a log that's wholly within the standard hours, unless the unit has another tenant on a
  day of that running or the day before.
- **No unit has two tenants on one day.**

## What's only tested
- Good books are settled. No claim would notice a library that refused everything.
- Other bad books are refused, and the right problem is named. That includes readings or replacements
  that conflict, and a count that's beyond the rollover.
- Every estimate that was used is listed, just once and in order, and no others are.
- The landlord's part of an expense is rightly divided among `vacant`, `unused` and `rounding`.
- A share is within about a yen of the one that exact fractions would give. It can be further off if a
  tenant's units, times a bill's common meters, come to over a million.
- With real readings and no excess, a tenant pays the same for a metered bill, within 3 yen, wherever
  the year's end falls in it, apart from common use at a handover.
- No share changes if records are listed in another order, or a stay is cut into several.
- The C interface works, and many short runs, invoices or daily records add little time.
  test/hosts.sh runs the programs in hosts/c that test those.

The tests compare generated books with a slow model in tests/model.tests. Most have five units and a
fortnight of expenses, and some have 24 units and a log of ten weeks. The ranges of the input, and
arithmetic overflow, are checked at run time.
