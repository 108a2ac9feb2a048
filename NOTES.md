# Notes

## Rules that must always hold
1. A district's people count once, however many transmitters reach them. If only shared sites
   reach them, they count at the discount.
2. A site earns nothing until it has run for the whole proving period, and nothing while it's off, or
   down without an excuse. For as long as it's excused, an outage costs a site none of the credit that
   it had, and gives none to a site that still has to prove itself. After a closure or a long outage,
   its earlier proving periods count for nothing. An outage's length is counted from the day after its
   excuse, if it has one.
3. Only an obligation's own districts count toward it, so surplus city coverage never cures a
   rural obligation.
4. No shortfall goes unnoticed, whether it starts at a deadline or years afterward.
5. The term is cut only on a day below the target, after a warning and a whole notice and cure period
   of such days. A shortfall is cut once, and again only for each further `repeat_days` of such days, if
   the license has them. Reaching the target for `hold_days` days or fewer at a time puts off a warning
   or a cut by just those days, and never escapes it. A cure that lasts longer is final.
6. A cut never lengthens the term, or ends it before the day of the cut.
7. The districts that a report suggests really would close the gap, now or at the next milestone.
8. Every milestone that's still to come within the term is in the plan.
9. If every job of a plan is done by its day and nothing else happens, then while the license lasts, an
   audit finds each aim's target reached on the aim's day and on every day after it. A target that's due
   and reached on the report's day stays reached too.
10. An aim is late or out of reach only if no work could reach its target in time.

## Other rules
- A day counts as whatever a site is at its end. Events of one day happen in the order listed, and a
  failure during the proving period restarts it even if it's repaired that day.
- Credit isn't backdated. A site counts from the day after its proving period, so one that's switched
  on at the deadline misses that deadline, and can only cure the shortfall.
- `repair_days` decides whether a site has to prove itself again after a failure. An outage ends once
  the site has been running at the end of a day, so one that's restored and fails again on one day is
  still in the same outage.
- An excuse does nothing for a site that fails while it's proving. It's `down`, and starts again.
  Even with no proving period, a site that has to prove itself must have been running at the end of a
  day before an excuse can help it.
- An excuse lasts through a restoration and a failure on one day. If that failure has an excuse too,
  the later date holds. A closure ends it.
- An excuse isn't backdated. If it's on a later failure of the same outage, the site has credit from
  that day, unless its restoration came too late for `repair_days`.
- An `excused` site's date is shown as it was given, even if it's after the term.
- Events and milestones may be listed in any order of dates. Events after the report's day don't
  affect it, but they still have to be possible.
- Several shared sites in a district earn the discounted credit once. One unshared site earns it all.
- A shared site stays shared through a closure, and unsharing it gives full credit that same day.
- If the license credits shared sites at 100%, a proven one is `credited`, like any that earns it all.
- Nothing is rounded. Percentages have up to two decimal places, and credited people up to four.
- Only the milestone in force can start a shortfall. One that has begun is cured by reaching its own
  milestone's target, even after the next has fallen due.
- Each milestone has its own warnings, cure periods and cuts, even if its target is the same as that
  of an earlier one that's still unmet.
- A shortfall reopens if its target is missed at most `hold_days` days after its cure, even if a later
  milestone has fallen due. It stands in for a new shortfall of its own milestone only.
- A reopened shortfall keeps its first day and its stage. Its clock counts only days below the target.
- A shortfall's dates that are still to come assume that it stays short. A cured one keeps the dates
  that it had on its last short day, but shows none if it was never warned.
- An obligation at its target is `met`, even while a cure could be undone.
- Each shortfall's further cuts follow its own clock, with no new warning.
- A new shortfall doesn't wait for `repeat_days`. Once a cure has held, a relapse is cut after its own
  notice and cure period. So curing and relapsing can cost more than staying short, and a site that's
  added to the past can end a license sooner.
- Warnings follow from the dates alone, with no record of a letter having been sent.
- A later cure doesn't give back the days of a cut.
- Cuts from all obligations add up. One that's longer than what's left ends the license that day.
- A report shows a cut's whole size, even if the term had less than that left.
- A report for a day after the license has ended describes its last day.
- Suggested districts are the unserved ones, largest first, with ties in the dossier's order. Those
  with only shared sites follow if that isn't enough. A district whose site is still proving is unserved.
  One with an excused site is served, even for a next milestone that falls after the excuse.
- A plan keeps to the report's term, even if a late aim means that a cut will shorten it. So it can
  list work for after the license will really have ended.
- A plan for the license's last day, or a later one, lists each open shortfall as out of reach.
- A cut of 0 days is a deadline like any other. A cut on the report's own day is past.
- A shortfall whose cure could still be undone isn't an aim, though its target is held like any other.
  A milestone to come is an aim, even if it's met.
- Aims that are out of reach tie with each other, whatever their deadlines.
- A plan counts an excused site for an aim whose day is within its excuse. For a later aim it's a site
  that's down.
- A plan never unshares an excused site without restoring it. The job is `restore_and_unshare`, even
  where unsharing alone would do until the excuse runs out.
- A job stays in the plan even if later ones would reach the target without it.
- Ids are compared without regard to case or outer spaces. A district that's named twice in a scope
  or in a site's list counts once. Ids that differ by an invisible character are different.
- Like every period, `hold_days` and `repeat_days` are whole numbers of at most 3,652,425, the length
  of the calendar. Neither may be `null`.
- A dossier is refused for an unknown field, a repeated or unknown id, or an impossible event, such
  as restoring a site that hasn't failed. So it is for an `excused_through` that's `null`, is before its
  failure or is on another kind of event.
- It's also refused for an obligation with no people or no milestones, or with more people than can
  be counted exactly (some 922 trillion), and for a milestone that shares a date with another, falls
  after the term, lowers the target or asks for more people than there are.
