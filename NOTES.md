# Notes

## Open questions about the spec
SPEC.md is a brief, so these were decided here. Each changes who pays. The owner has answered
question 5, and let the rest of the first nine stand. Question 10 is new.

1. **Who pays the odd yen?** The landlord does. A tenant's share of each expense is rounded toward
   zero, since handing the odd yen to a tenant would let one shop's vacancy change another's bill.
2. **How many hours does a vacant unit count for?** All of the concourse's standard hours. A shop
   counts only for its hours within those, so a shop's leaving can't raise what a neighbor pays.
3. **Does a vacant unit bear any ventilation outside the standard hours?** No. If even one shop that
   the plant serves is open, the open shops pay for the whole of that minute, and otherwise the
   landlord does. So when one of two equal late shops leaves, the other's share doubles, even if a
   whole zone is then vacant. The alternative is for the landlord to pay vacant units' part of each
   minute.
4. **Does a yearly cap shrink for part of a year, and does it cover every cost?** Leases differ, so
   each one says.
5. **May a missing meter reading be estimated?** Answered: yes, within the limits in README.md.
6. **Whose are the standard hours after midnight, on the day that a unit changes hands?** They go
   with the day on which they began. If the concourse opens from 17:00 to 26:00, a tenant's last
   night is its own until 26:00, and a night that began vacant stays vacant. Any of that night in
   which the old tenant is closed goes to whoever holds the unit next, or is vacant. A minute that's
   in two days' standard hours goes with the later day. So if a shop's last night runs on into the
   next day's standard hours, that part only counts by hours if its tenant still holds the unit.
   If a new tenant does, and isn't open yet, those hours count for nobody and the neighbors pay a
   little more. The same goes for a new tenant's first morning after a vacancy. The alternative is
   to charge the old tenant, or the landlord, up to a set hour. Giving a round-the-clock concourse's
   hours as 05:00 to 29:00, and not as 00:00 to 24:00, has that effect.
7. **What if a submeter has a bill of its own?** Each bill is shared in full, as water and drainage
   should be, so that submeter also takes its part of its parent's bill. If the supplier has already
   deducted its use from the parent's bill, its shop pays twice. The alternative is to let a bill
   name the submeters that it leaves out.
8. **May a unit's meter be estimated if it feeds another unit's?** Yes, unless its own unit changed
   hands. But then the error falls on its tenant, and not on common use. If the other unit's use was
   uneven, as during a vacancy, some of it is that tenant's in one bill and comes off in the next.
   If it's the billed meter, the error changes the bill's price too, and so the other unit's share.
   The alternative is to require real readings of such a meter.
9. **Does a vacant unit bear any of a run within the standard hours?** Yes. The ticket that allowed
   such runs doesn't mention vacancies, and sharing those minutes among the open shops alone would
   break rule 2. So a vacant unit counts as if it were open, as in question 2, and keeps its zone's
   weight in a plant. The landlord pays its part as `vacant`, even if no shop is open. Question 6
   says which minutes are vacant when a unit changes hands, except that a shop that's open always
   pays, and its unit isn't then vacant too. The alternative is to treat every minute as question 3
   does, so that a shop's leaving raises its neighbors' daytime shares.
10. **May the year's end move common use between tenants?** Yes, if a unit changes hands in the bill.
    The owner asks that I pay the same for a metered bill wherever the year's end falls, and also that
    each year shares its part over its own days. Those clash if common use is uneven. Say that it all
    came in March, and I came on April 1: I pay none of it if the year turns then, and my days' part if
    the bill is in one year. A tolerated excess is judged by each year's days too, so it can move a
    share, or get one year refused. The alternative is to share the whole bill in each year, which
    needs the other year's stays and every submeter's readings.

## Rules that must always hold
1. The tenants' charges, the landlord's share and what's left to other years add up to the expenses,
   to the yen. Given the same readings, a bill that's given to each year that it touches is shared
   exactly once.
2. I never pay for a vacant unit. Questions 3 and 9 say what that means for a plant's runs, and
   questions 5 and 8 where a reading is estimated.
3. I never pay more than my cap allows, or for what my lease excludes.
4. I never pay for another tenant's cap or exclusions.
5. I pay for a minute of running only if my shop was open in it.
6. Within a bill, nothing that a submeter measured is charged again through the meter that feeds it.
7. My balance is what I'm charged, less what I paid in advance.
8. However the bills are dated, a meter's use from one real reading to another adds up to just what
   it measured.
9. No estimate of my use includes what my unit used while vacant or someone else's.
10. Cutting a run into several that cover the same minutes changes no share.
11. Where the meters were really read, I pay the same for a metered bill, but for rounding, wherever
    the year's end falls in it. Question 10 has the exceptions.

## Other rules
- A share of a charge is never more than the exact one, and is normally that with its fraction
  dropped. About a millionth of a yen is dropped first for each unit that the tenant holds, and in
  a metered bill that's so for each common meter. So a share that should be a whole number, or only
  just over one, can be a yen less: a tenant with all three of three equal units pays 99 yen of 100.
- A credit is shared as a charge would be, so one of the same size, basis and period exactly undoes
  it. Whatever lowers a tenant's share of a charge, such as rounding, lowers its refund too.
- A partial exclusion is rounded on each line, and it's the part left to pay that's rounded toward zero.
- A cap covers all of a tenant's shops. A company with two separate leases needs two tenant ids.
- A prorated cap is the full cap times the days on which the tenant held any unit, over the days in
  the year, rounded down.
- A bill by hours that spans the year's end is divided by its days, so each year has its own price
  for a minute.
- The limit of a trillion yen counts each expense in full, with any part that's left to other years.
- A bill by hours ends at midnight on its last day. The rest of that night is in the next bill, so a
  shop that left on the year's last day can have a share of the next year's first bill.
- Every shop that's listed needs a lease, even if its stay is wholly outside the year.
- A unit keeps its area and its zone all year.
- A shop that's let but closed isn't vacant. It pays by area, and its closed time has no weight by hours.
- Giving a stay as several records changes nothing, if their hours are the same.
- A shop's hours are its own. If it closes with the concourse on a holiday, it needs that special day too.
- An after-hours expense with no runs is refused.
- If a unit's last tenant and its next are both open in a minute of running, each pays for its area.
- A meter needs a count for the first day of each bill and the day after its last, once the bill is
  cut to the year, and the billed meter for the whole bill's too. A unit's meter, and the meters
  directly below it, also need a real reading for each of the bill's days in the year on which the
  unit changes hands.
- A metered bill that ends on 9999-12-31 can have no closing reading. It's refused as missing one for
  that date.
- If two readings are too far apart for an estimate, the missing reading that's named is the one
  that the bill needs, even if the unit also changed hands between them.
- Estimated counts are checked as real ones are. So with no tolerance, an estimate's error or its
  rounding can make submeters exceed their meter, and the books are then refused.
- A tolerated excess changes only that meter's net use. The meter above it still deducts what the
  tolerated meter itself measured.
- All of a meter's readings and replacements are checked, even those that no bill needs. Its use from
  the first to the last has to fit in 64 bits, as a count does.
- Common use is shared among all the units in its scope, including those with meters of their own.
- A metered bill is shared wholly by use. To share its standing charge by area, pass that separately.
- The landlord pays, as `unused`, a cost that has nothing to be shared by: a bill whose meter didn't
  move, or a zone's part by hours when the zone had no open time.
- Only the first problem in the books is reported.
