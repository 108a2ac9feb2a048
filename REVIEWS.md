# Reviews

## 2027-01-09, at a889e1c
No bug was found.

### What was tried
- 30,000 random dossiers against a day-by-day model written for this review, with excuses, events
  that share a day, relapses, repeated cuts, ties, and dates in the years 1 and 9999. Terms, credit,
  site statuses, shortfalls and whole plans all agreed.
- About 80 odd inputs: malformed, misplaced and repeated excuses, numbers at their limits, control
  characters in ids, a file cut short, a link, a full disk, and a report piped back in. Each was read
  rightly or refused.
- A dossier, a report and a plan through the library, to JSON and back.
- Storms over 100,000 districts and 50,000 sites, with dense overlap, a site that serves every
  district, and up to 10,000 obligations on 3,650 different days. The slowest audit took 1.2 s and the
  slowest plan 9 s. The most memory was 930 MB, for a plan with 100 districts to a site.

### For the owner to decide
These follow NOTES.md or a ticket, but could hurt a user. The worst come first. Each license ends on
2035-12-31, with 30 days of proving, 10 of repair, 10 of notice, 20 of cure, a cut of 365 days and
shared credit of 50%. `mast` serves 400 people and `hill` another 250. Both opened on 2025-01-01,
unless the case says otherwise.

1. **A plan doesn't warn that an excuse will run out, so following it can cost a cut.** `mast` is the
   only site, and fails on 2026-03-01, excused through 03-31. The target is 400 from 2026-01-01. The
   plan for 03-31 says "Nothing to plan". A shortfall begins the next day, and is cut on 05-01. With a
   second milestone of 400 on 2027-01-01, the plan for 2026-03-15 says "Restore mast by 2026-12-02".
   Doing just that loses 365 days. Should an excuse's end be an aim, or at least be mentioned?
2. **A plan's cure can rest on an excuse, and not hold.** The target is 650 from 2026-01-01, with
   `hold_days` 30. `hill` fails on 2025-12-30, and `mast` on 2026-01-05, excused through 01-31. The
   plan for 01-06 has one job, "Restore hill by 2026-01-09". With that done, the shortfall reopens on
   02-01 and is cut on 02-23. Should a plan's cure have to last through `hold_days`?
3. **An excused storm still restarts a proving period.** `mast` opens on 2026-01-31, and would count
   from 03-02. It fails on 03-01, excused through 03-31, and is restored on 03-02. It counts only from
   04-01, and misses a milestone on 03-15. The ticket says that a site restored within its excuse
   "doesn't have to prove itself again", and has no case for one that's still proving.
4. **A report counts an excused site toward a milestone that falls after its excuse.** With the outage
   of case 1 and a first milestone of 400 on 2026-06-01, the report for 03-15 shows no gap. The plan
   for the same day expects 0.
5. **With no proving period, an excuse gives credit to a site that hasn't run for a day.** With
   `proving_days` 0, `mast` has been down since 2025-02-01. On 2026-01-01 it's restored and fails again,
   excused through 12-31. It counts from that day, though NOTES.md makes an exception of a restoration
   that "came too late for `repair_days`". So does a new site that opens and fails on one day.
6. **A plan can ask for needless work.** With `mast` excused through 2026-06-30 and shared on 03-02,
   it says "Restore and unshare mast by 2026-04-01", where unsharing alone avoids that cut. And with no
   sites and milestones of 400 on 2026-01-01 and 650 on 2035-06-01, the plan for 2026-01-20 has a build
   by 2035-05-02, though the cut that it can't avoid ends the license on 2034-12-31.

Earlier tickets settled three more, which still happen. Curing and relapsing can cost two cuts where
never building costs one. Two milestones with the same target are each cut. A district that's listed
twice, once with an invisible character in its id, counts twice.
