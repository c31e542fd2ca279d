# Notes

## Open questions about the spec
SPEC.md is a brief, so these were decided here. Each changes who pays.

1. **Who pays the odd yen?** The landlord does. A tenant's share of each expense is rounded toward
   zero, since handing the odd yen to a tenant would let one shop's vacancy change another's bill.
2. **How many hours does a vacant unit count for?** All of the concourse's standard hours. A shop
   counts only for its hours within those, so a vacancy can't raise a neighbor's share.
3. **Who pays when the ventilation runs after hours and no shop is open?** The landlord does. If
   even one shop that the plant serves is open, the open shops pay for the whole of that minute.
4. **Does a yearly cap shrink for part of a year, and does it cover every cost?** Leases differ, so
   each one says.
5. **May a missing meter reading be estimated?** No. The books are refused, since an estimate could
   put a vacant unit's use on a tenant. They're also refused if submeters show more than the meter
   that feeds them, however small the difference is.

## Rules that must always hold
1. The tenants' charges and the landlord's share add up to the expenses, to the yen.
2. I never pay for a vacant unit.
3. I never pay more than my cap allows, or for what my lease excludes.
4. I never pay for another tenant's cap or exclusions.
5. I pay for after-hours ventilation only if my shop was open then.
6. Nothing that a submeter measured is charged again through the meter that feeds it.
7. My balance is what I'm charged, less what I paid in advance.
