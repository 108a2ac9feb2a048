# Notes

## Open questions for the owner
1. **Is credit backdated once a site has proved itself?** We assume not. A site counts from the day
   after its proving period, so one that's switched on at the deadline misses that deadline, and
   can only cure the shortfall. This way, a later event never changes an earlier finding.
2. **Does a proven site have to prove itself again after a failure?** The license decides, by
   `repair_days`. After a longer outage, or any closure, it does.
3. **What if a milestone falls due while an earlier one is still unmet?** We give each its own
   warning, cure period and cut. Otherwise, never building would cost less than building late.
4. **How long does a cure have to last?** We assume that one day at the target is enough, and that
   a relapse is a new shortfall with new periods. An operator who keeps relapsing is never cut,
   though the report lists every shortfall.

## Rules that must always hold
1. A district's people count once, however many transmitters reach them. If only shared sites
   reach them, they count at the discount.
2. A site earns nothing until it has run for the whole proving period, and nothing while it's off.
3. Only an obligation's own districts count toward it, so surplus city coverage never cures a
   rural obligation.
4. No shortfall goes unnoticed, whether it starts at a deadline or years afterward.
5. A term is shortened only after a warning and a whole cure period, with no day at the target.
6. A cut never lengthens the term, or ends it before the day of the cut.
7. The districts that a report suggests really would close the gap.
