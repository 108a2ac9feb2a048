# Notes

## Open questions for the owner
1. **Is credit backdated once a site has proved itself?** We assume not. A site counts from the day
   after its proving period, so one that's switched on at the deadline misses that deadline, and
   can only cure the shortfall. This way, a later event never changes an earlier finding.
2. **Does a proven site have to prove itself again after a failure?** The license decides, by
   `repair_days`. After a longer outage, or any closure, it does. An outage ends once the site has
   been running at the end of a day. So a site stays proven if it runs for one day after every
   `repair_days` out. Limiting the days out in a year would prevent that, but needs a new term in
   the license.
3. **What if a milestone falls due while an earlier one is still unmet?** We give each its own
   warning, cure period and cut. Otherwise, never building would cost less than building late. But
   this holds even if the two targets are the same, so a site that's lost the day before a milestone
   costs two cuts, and one that's lost on the day costs one. The alternative is to start no new
   shortfall while one for the same target is open.
4. **How long does a cure have to last?** We assume that one day at the target is enough, and that
   a relapse is a new shortfall with new periods. So an operator who reaches the target for one
   day in each cure period, by a prompt repair or by pausing a site's sharing, is never cut, though
   the report lists every shortfall. With the example's rural periods, one day in 15 on the air is
   enough, or one in 150 unshared. The alternative is a cure that has to hold for a set time.
5. **Should a relapse be cut again, when staying short isn't?** We assume so, since it's a new
   shortfall. So an operator who cures a breach and then relapses loses more of the term than one
   who never cured it, and a site that's added to the past can end a license sooner. One cut for each
   milestone would prevent that, but then nothing would deter a second lapse.
6. **What should a report show for a cut that's longer than what's left of the term?** It shows the
   whole sanction, so it can say "term cut by 365 days" of a license that lost only its last ten.
   The license's last day is right either way. The alternative is to show the days really lost,
   which needs a rule for sharing them between cuts of one day.
7. **Are two ids the same if they differ by an invisible character?** We assume not. So "Ashby" and a
   pasted copy with a zero-width space are two districts that print alike, and if both are listed,
   both count. The alternative is to refuse such ids, though some scripts need those characters.

## Rules that must always hold
1. A district's people count once, however many transmitters reach them. If only shared sites
   reach them, they count at the discount.
2. A site earns nothing until it has run for the whole proving period, and nothing while it's off.
   After a closure or a long outage, its earlier proving periods count for nothing.
3. Only an obligation's own districts count toward it, so surplus city coverage never cures a
   rural obligation.
4. No shortfall goes unnoticed, whether it starts at a deadline or years afterward.
5. A term is shortened only after a warning and a whole cure period, with no day at the target.
   A shortfall earns at most one cut.
6. A cut never lengthens the term, or ends it before the day of the cut.
7. The districts that a report suggests really would close the gap, now or at the next milestone.

## Other rules
- A day counts as whatever a site is at its end. Events of one day happen in the order listed, and a
  failure during the proving period restarts it even if it's repaired that day.
- A site that's restored and fails again on one day is still in the same outage.
- Events and milestones may be listed in any order of dates. Events after the report's day don't
  affect it, but they still have to be possible.
- Several shared sites in a district earn the discounted credit once. One unshared site earns it all.
- A shared site stays shared through a closure, and unsharing it gives full credit that same day.
- If the license credits shared sites at 100%, a proven one is `credited`, like any that earns it all.
- Nothing is rounded. Percentages have up to two decimal places, and credited people up to four.
- Only the milestone in force can start a shortfall. One that has begun is cured by reaching its own
  milestone's target, even after the next has fallen due.
- Warnings follow from the dates alone, with no record of a letter having been sent.
- A later cure doesn't give back the days of a cut.
- Cuts from all obligations add up. One that's longer than what's left ends the license that day.
- A report for a day after the license has ended describes its last day.
- Suggested districts are the unserved ones, largest first, with ties in the dossier's order. Those
  with only shared sites follow if that isn't enough. A district whose site is still proving is unserved.
- Ids are compared without regard to case or outer spaces. A district that's named twice in a scope
  or in a site's list counts once.
- A dossier is refused for an unknown field, a repeated or unknown id, or an impossible event, such
  as restoring a site that hasn't failed.
- It's also refused for an obligation with no people or no milestones, or with more people than can
  be counted exactly (some 922 trillion), and for a milestone that shares a date with another, falls
  after the term, lowers the target or asks for more people than there are.
