# concourse
A library for C that shares a shopping concourse's running costs among its tenants. Pass it one
year's expenses, units, shops, meters and leases. It returns each tenant's balance against its
advance payments, and what the landlord absorbs. It keeps no state, and reads and writes nothing.

## Running it
    stet build --lib c concourse.stet -o dist/c
    cc -O2 -iquote dist/c hosts/c/year_end.c dist/c/concourse_rt.c dist/c/concourse_try.c \
      dist/c/libconcourse.a -pthread -o dist/year_end
    dist/year_end

That prints:

    Tenant        Share  Excluded  Over cap    Charge  Advances   Balance
    Bakery      1451000    365000         0   1086000   1200000   -114000
    Bookshop    2565409         0    640409   1925000   1800000    125000
    Izakaya     2515000         0         0   2515000   2400000    115000

    The landlord absorbs 1848000 yen:
       839588 for vacant units
       365000 that leases exclude
       640409 above caps
         3000 that no shop used
            3 from rounding

Start your own job from [hosts/c/year_end.c](hosts/c/year_end.c), which uses every way of sharing a
cost. The header, dist/c/concourse.h, describes each field. To ship the library, write `release` in
place of `build`.

## Calling it
Fill in a `concourse_Books`, and pass it to `concourse_try_settle`. The call ends in one of three ways:

- **A settlement,** with a statement for each lease and the landlord's share. Each has a line for
  every expense. A positive balance is owed by the tenant, and a negative one is a refund.
- **A problem,** if the records disagree, as when a unit is let twice or a reading is missing.
  `concourse_describe` puts it into words.
- **A stop,** if a value is out of range, such as February 30 or an area of 0. `concourse_stopped`
  says which rule was broken. Plain `concourse_settle` would end the process here.

Each expense has a period and a basis:

| Basis | How it's shared |
|-|-|
| `area` | By floor area times days. |
| `hours` | By floor area times the minutes that a shop was open within the concourse's standard hours. |
| `meter` | By each meter's use, less that of its submeters. A unit's meter is charged to whoever held the unit, and common use is shared by area. |
| `after_hours` | You list when the plant ran. Each of those minutes is shared by area among the shops that were open in it. |

Apart from a metered one, an expense covers the whole concourse, one zone or a plant. A plant's cost
goes to its zones by weights that you give, and then to their shops. Each lease's exclusions come off
its shares, and then its cap applies. [NOTES.md](NOTES.md) has the finer rules.

A year's expenses may come to a trillion yen. A thousand shops, each with its own hours for every
day, take about 5 seconds and 55 MB for a year in which the plant runs late every night.

## What's proved
These hold whenever a settlement is returned. The claims are on `settle` in concourse.stet and in
proved.stet. Those about shares compare them with src/fair.stet, which works from the books alone.

- **Totals.** The tenants' charges and the landlord's total add up to the expenses, to the yen. So do
  the lines for each expense, and each total is the sum of its lines.
- **Shares by area, hours or meter** are what the table above says, with the rule for nights that's
  in NOTES.md. Each step is rounded toward zero to a millionth of a yen, and the result to a yen.
- **Vacant units.** A share by area or meter is the same whichever other units are let. When a shop
  gives up a unit, no other tenant's share of a charge by hours rises, and nor does its refund from a
  credit. No unit has two tenants on one day. A vacancy can raise a share after hours, and a move-in
  can raise one by hours: see questions 3 and 6 in NOTES.md.
- **Submeters.** Each meter is charged only for its use less its submeters', and those net uses add
  up to just what the billed meter measured. So nothing is charged twice within a bill. Two bills
  that name the same meters are each shared in full.
- **After hours.** A tenant's share is at most the cost of the minutes in which it had a shop open in
  a unit that the expense covers, and so is 0 if there were none. No run overlaps the standard hours.
- **Leases.** A tenant's charge is its shares, less its exclusions, up to its cap. Only the categories
  that the lease puts outside the cap come on top. A prorated cap is the full one times the part of
  the year in which the tenant had a shop, rounded down, and so is whole for a whole year.
- **Other tenants' leases.** Nothing in one lease, such as a cap or an exclusion, changes another
  tenant's statement.
- **Balances.** A balance is the charge less the advances.

## What's only tested
- That good books are settled. No claim would notice a library that refused everything.
- That bad books are refused, apart from the two refusals above, and that the right problem is named.
  That includes a missing reading, which the proof of a metered share would count as 0.
- How each after-hours minute is divided among the open shops. The proof only gives the limit above,
  which a share of 0 would meet.
- How the landlord's part of an expense is divided among `vacant`, `unused` and `rounding`.
- That a share is within about a yen of the one that exact fractions would give. It can be further
  off if a tenant's units, times a bill's common meters, come to over a million.
- That nothing changes if records are listed in another order, or a stay is cut into several.
- The C interface, by the programs in hosts/c, which test/hosts.sh runs.

Generated books are compared with a slow model in tests/model.tests. Each has five units, and a
fortnight of expenses somewhere in its year, or else 24 units and ten weeks of after-hours running.

The ranges of the input, and arithmetic overflow, are checked at run time.
