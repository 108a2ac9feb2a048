# Notes

## Rules that must always hold
1. A district's people count once, however many transmitters reach them. If only shared sites
   reach them, they count at the discount.
2. A site earns nothing until it has run for the whole proving period, and nothing while it's off, or
   down without an excuse. For as long as it's excused, an outage costs a site none of the credit that
   it had, and gives none to a site that still has to prove itself. After a closure or a long outage,
   its earlier proving periods count for nothing. An outage's length is counted from the day after its
   excuse, if it has one.
3. Only an obligation's own districts count toward it, so surplus city coverage never cures a
   rural obligation.
4. No shortfall goes unnoticed, whether it starts at a deadline or years afterward.
5. The term is cut only on a day below the target, after a warning and a whole notice and cure period
   of such days. A shortfall is cut once, and again only for each further `repeat_days` of such days, if
   the license has them. Reaching the target for `hold_days` days or fewer at a time puts off a warning
   or a cut by just those days, and never escapes it. A cure that lasts longer is final.
6. A cut never lengthens the term, or ends it before the day of the cut.
7. The districts that a report suggests really would close the gap, now or at the next milestone.
8. Every milestone that's still to come within the term is in the plan.
9. If every job of a plan is done by its day and nothing else happens, then while the license lasts, an
   audit finds each aim's target reached on the aim's day and on every day after it. A target that's due
   and reached on the report's day stays reached too.
10. An aim is late or out of reach only if no work could reach its target in time.

## Other rules
These are the ones that neither SPEC.md nor README.md gives.

### Sites
- A day counts as whatever a site is at its end. Events of one day happen in the order listed.
- A failure during the proving period restarts it, even if it's repaired that day or has an excuse.
  Until it's restored, the site is `down`.
- Credit isn't backdated, so a site that's switched on at the deadline misses that deadline, and can
  only cure the shortfall.
- An outage ends once the site has been running at the end of a day. So a site that's restored and fails
  again on one day is still in the same outage, with the same excuse. If that failure has an excuse too,
  the later date holds.
- An excuse isn't backdated. If it's on a later failure of the same outage, the site has credit from
  that day, unless its restoration came too late for `repair_days`.
- A shared site stays shared through a closure, and unsharing it gives full credit that same day.

### Shortfalls and cuts
- Only the milestone in force can start a shortfall. One that has begun is cured by reaching its own
  milestone's target, and reopens by missing it, even after the next has fallen due. A reopened one
  stands in for a new shortfall of its own milestone only.
- Each milestone has its own warnings, cure periods and cuts, even if its target is the same as that
  of an earlier one that's still unmet.
- A reopened shortfall keeps its first day and its stage.
- Each shortfall's further cuts follow its own clock, with no new warning.
- Warnings follow from the dates alone, with no record of a letter having been sent.
- A later cure doesn't give back the days of a cut.

### Reports
- Nothing is rounded. Percentages have up to two decimal places, and credited people up to four.
- An obligation at its target is `met`, even while a cure could be undone.
- A shortfall's dates that are still to come assume that it stays short. A cured one keeps the dates
  that it had on its last short day, but shows none if it was never warned.
- An `excused` site's date is shown as it was given, even if it's after the term.
- Suggested districts are the unserved ones, largest first, with ties in the dossier's order. Those
  with only shared sites follow if that isn't enough. A district whose site is still proving is unserved.

### Plans
- A plan for the license's last day, or a later one, lists each open shortfall as out of reach.
- A cut of 0 days is a deadline like any other. A cut on the report's own day is past.
- A shortfall whose cure could still be undone isn't an aim, though its target is held like any other.
- Aims that are out of reach tie with each other, whatever their deadlines.

### Dossiers
- Events and milestones may be listed in any order of dates.
- A district that's named twice in a scope or in a site's list counts once.
- A dossier is refused for an unknown field, a repeated or unknown id, a number beyond its limit, or a
  `hold_days`, `repeat_days` or `excused_through` that's `null`.
- It's refused for an impossible event, such as restoring a site that hasn't failed, even if that's after
  the report's day. So it is for an `excused_through` that's before its failure, or is on another kind
  of event.
- It's also refused for an obligation with no people or no milestones, and for a milestone that shares a
  date with another, falls after the term, lowers the target or asks for more people than there are.
