# Notes

## Rules that must always hold
1. The tenants' charges, the landlord's share and what's left to other years add up to the expenses,
   to the yen. Given the same readings, a bill that's given to each year that it touches is shared
   exactly once.
2. I never pay a vacant unit's share. It has no share of running outside the standard hours, and its
   metered use is what its own meter's counts say, whether those are real or estimated.
3. I never pay more than my cap allows, or for what my lease excludes, or for another tenant's cap or
   exclusions.
4. My balance is what I'm charged, less what I paid in advance.
5. I pay for a minute of running only if my shop was open in it.
6. Cutting a run into several that cover the same minutes changes no share.
7. Within a bill, nothing that a submeter measured is charged again through the meter that feeds it.
8. However the bills are dated, a meter's use from one real reading to another adds up to just what
   it measured.
9. No estimate of my use includes what my unit used while vacant or someone else's.
10. Where the meters were really read, I pay the same for a metered bill, but for rounding, wherever
    the year's end falls in it. There are two exceptions: common use in a bill during which a unit
    changes hands, and an excess that's tolerated. Each year takes those by its own days.

## Other rules

### Rounding, credits and unused costs
- A share of a charge is never more than the exact one, and the landlord pays the odd yen. About a
  millionth of a yen is dropped first for each unit that the tenant holds, and in a metered bill
  that's so for each common meter. So a share that should be a whole number, or only just over one,
  can be a yen less: a tenant with all three of three equal units pays 99 yen of 100.
- A credit is shared as a charge would be, so one of the same size, basis and period exactly undoes
  it. Whatever lowers a tenant's share of a charge, such as rounding, lowers its refund too.
- The landlord pays, as `unused`, a cost that has nothing to be shared by: a bill whose meter didn't
  move, a zone's part by hours when the zone had no open time, or a minute of running in which no unit
  counts.

### Leases and stays
- Every shop that's listed needs a lease, even if its stay is wholly outside the year.
- A partial exclusion is rounded on each line, and it's the part left to pay that's rounded toward zero.
- A cap covers all of a tenant's shops. A company with two separate leases needs two tenant ids.
- A prorated cap is the full cap times the days on which the tenant held any unit, over the days in
  the year, rounded down.
- A unit keeps its area and its zone all year.
- Giving a stay as several records changes nothing, if their hours are the same.
- A shop's hours are its own. If it closes with the concourse on a holiday, it needs that special day too.

### Hours and logs
- A plant's minute of running goes only to the zones in which some unit counts, which may be a vacant one.
- Standard hours after midnight go with the day on which they began. If the concourse opens from 17:00
  to 26:00, a tenant's last night is its own until 26:00, and a night that began vacant stays vacant.
  Any of that night in which the old tenant is closed goes to whoever holds the unit next, or is vacant.
- A minute that's in two days' standard hours goes with the later day. By hours, a minute of a day's
  own standard hours can count only for that day's holder, even if the last tenant is still open.
- In a log, the two rules above say which minutes are vacant, but a shop that's open always pays, and its
  unit isn't then vacant too. If a unit's last tenant and its next are both open, each pays for its area.
- A bill by hours ends at midnight on its last day. The rest of that night is in the next bill, so a
  shop that left on the year's last day can have a share of the next year's first bill.

### Meters
- A metered bill is shared wholly by use. To share its standing charge by area, pass that separately.
- Common use is shared among all the units in its scope, including those with meters of their own.
- Submeters need counts only for a bill's days in the year. A unit's meter, and the meters directly
  below it, need a real reading for each of those days on which the unit changes hands.
- An estimate goes by the nearest real readings before and after. The use since the earlier one is the
  use between them, times the days since it, over the days between them, rounded down.
- Only a handover that's strictly between those readings stops an estimate, but it does so even outside
  the bill or the year. Becoming vacant or let is a handover.
- The estimates are listed once each, in the order of the meters and then by date.
- A replacement is a real reading. A meter's `rollover` holds for its replacements too.
- Estimated counts are checked as real ones are. So with no tolerance, an estimate's error or its
  rounding can make submeters exceed their meter, and the books are then refused.
- The tolerance is a whole percent from 0 to 10. An excess within it makes that meter's net use 0, and
  the bill is shared over all the net uses at one price. The meter above still deducts what the
  tolerated meter itself measured. A larger excess is refused, and so is any under a unit's meter.

### The year's ends
- An expense's part before a date is its yen, times its days before that date, over all its days,
  rounded toward zero. A year takes the part before the next year's first day, less the part before its
  own. So a bill by hours has its own price for a minute in each year.
- A metered bill has the billed meter's use in place of those days, unless that meter didn't move in the
  whole bill. Its counts for the whole bill's ends may be estimated, and are then listed.
- The limit of a trillion yen counts each expense in full, with any part that's left to other years.

### Refusals
- Only the first problem in the books is reported. `run_in_standard_hours` is never one, and stays in the
  header so that the others keep their numbers.
- An after-hours expense with no runs is refused.
- All of a meter's readings and replacements are checked, even those that no bill needs. Its use from
  the first to the last has to fit in 64 bits, as a count does.
- A count can't fall on a meter with no `rollover`, or be at or above the figure on one that has it.
- A meter can have only one replacement on a date, and any other reading that day has to be the new count.
- If a handover stops an estimate, the earliest one is named as the missing reading. But if the readings
  are also too far apart, it's the date that the bill needs.
- A metered bill that ends on 9999-12-31 can have no closing reading. It's refused as missing one for
  that date.
