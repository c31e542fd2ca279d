# Notes

## Rules that must always hold
1. The tenants' charges, the landlord's share and what's left to other years add up to the expenses,
   to the yen. Given the same readings, a bill that's given to each year that it touches is shared
   exactly once.
2. I never pay a vacant unit's share. It has no share of running outside the standard hours, and its
   metered use is what its own meter's counts say, whether those are real or estimated.
3. I never pay more than my cap allows, or for what my lease excludes, or for another tenant's cap or
   exclusions.
4. My balance is what I'm charged, less what I paid in advance.
5. I pay for a minute of running only if my shop was open in it.
6. Cutting a run into several that cover the same minutes changes no share.
7. Within a bill, nothing that a submeter measured is charged again through the meter that feeds it.
8. However the bills are dated, a meter's use from one real reading to another adds up to just what
   it measured.
9. No estimate of my use includes what my unit used while vacant or someone else's.
10. Where the meters were really read, I pay the same for a metered bill, but for rounding, wherever
    the year's end falls in it. There are two exceptions: common use in a bill during which a unit
    changes hands, and an excess that's tolerated. Each year takes those by its own days.

## Other rules

### Rounding and credits
- A share of a charge is never more than the exact one, and the landlord pays the odd yen. About a
  millionth of a yen is dropped first for each unit that the tenant holds, and in a metered bill
  that's so for each common meter. So a share that should be a whole number, or only just over one,
  can be a yen less: a tenant with all three of three equal units pays 99 yen of 100.
- A credit is shared as a charge would be, so one of the same size, basis and period exactly undoes
  it. Whatever lowers a tenant's share of a charge, such as rounding, lowers its refund too.
- The landlord pays, as `unused`, a cost that has nothing to be shared by: a bill whose meter didn't
  move, or a zone's part by hours when the zone had no open time.

### Leases and stays
- Every shop that's listed needs a lease, even if its stay is wholly outside the year.
- A partial exclusion is rounded on each line, and it's the part left to pay that's rounded toward zero.
- A cap covers all of a tenant's shops. A company with two separate leases needs two tenant ids.
- A prorated cap is the full cap times the days on which the tenant held any unit, over the days in
  the year, rounded down.
- A unit keeps its area and its zone all year.
- Giving a stay as several records changes nothing, if their hours are the same.
- A shop's hours are its own. If it closes with the concourse on a holiday, it needs that special day too.

### Nights and handovers
- Standard hours after midnight go with the day on which they began. If the concourse opens from 17:00
  to 26:00, a tenant's last night is its own until 26:00, and a night that began vacant stays vacant.
  Any of that night in which the old tenant is closed goes to whoever holds the unit next, or is vacant.
- A minute that's in two days' standard hours goes with the later day. By hours, a minute of a day's
  own standard hours can count only for that day's holder, even if the last tenant is still open.
- In a log, those two rules say which minutes are vacant, but a shop that's open always pays, and its
  unit isn't then vacant too. If a unit's last tenant and its next are both open, each pays for its area.
- A bill by hours ends at midnight on its last day. The rest of that night is in the next bill, so a
  shop that left on the year's last day can have a share of the next year's first bill.

### Meters
- A metered bill is shared wholly by use. To share its standing charge by area, pass that separately.
- Common use is shared among all the units in its scope, including those with meters of their own.
- A unit's meter, and the meters directly below it, need a real reading for each of a bill's days in
  the year on which the unit changes hands.
- Estimated counts are checked as real ones are. So with no tolerance, an estimate's error or its
  rounding can make submeters exceed their meter, and the books are then refused.
- A tolerated excess changes only that meter's net use. The meter above it still deducts what the
  tolerated meter itself measured.

### The year's ends
- A bill by hours that spans the year's end is divided by its days, so each year has its own price
  for a minute.
- The limit of a trillion yen counts each expense in full, with any part that's left to other years.

### Refusals
- Only the first problem in the books is reported.
- An after-hours expense with no runs is refused.
- All of a meter's readings and replacements are checked, even those that no bill needs. Its use from
  the first to the last has to fit in 64 bits, as a count does.
- If two readings are too far apart for an estimate, the missing reading that's named is the one
  that the bill needs, even if the unit also changed hands between them.
- A metered bill that ends on 9999-12-31 can have no closing reading. It's refused as missing one for
  that date.
