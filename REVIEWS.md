# Reviews

## 2027-01-09, at a889e1c
No bug was found.

### What was tried
- 30,000 random dossiers against a day-by-day model written for this review, with excuses, events
  that share a day, relapses, repeated cuts, ties, and dates in the years 1 and 9999. Terms, credit,
  site statuses, shortfalls and whole plans all agreed.
- About 80 odd inputs: malformed, misplaced and repeated excuses, numbers at their limits, control
  characters in ids, a file cut short, a link, a full disk, and a report piped back in. Each was read
  rightly or refused.
- A dossier, a report and a plan through the library, to JSON and back.
- Storms over 100,000 districts and 50,000 sites, with dense overlap, a site that serves every
  district, and up to 10,000 obligations on 3,650 different days. The slowest audit took 1.2 s and the
  slowest plan 9 s. The most memory was 930 MB, for a plan with 100 districts to a site.

### For the owner to decide
These follow NOTES.md or a ticket, but could hurt a user. The worst come first. Each license ends on
2035-12-31, with 30 days of proving, 10 of repair, 10 of notice, 20 of cure, a cut of 365 days and
shared credit of 50%. `mast` serves 400 people and `hill` another 250. Both opened on 2025-01-01,
unless the case says otherwise.

1. **A plan doesn't warn that an excuse will run out, so following it can cost a cut.** `mast` is the
   only site, and fails on 2026-03-01, excused through 03-31. The target is 400 from 2026-01-01. The
   plan for 03-31 says "Nothing to plan". A shortfall begins the next day, and is cut on 05-01. With a
   second milestone of 400 on 2027-01-01, the plan for 2026-03-15 says "Restore mast by 2026-12-02".
   Doing just that loses 365 days. Should an excuse's end be an aim, or at least be mentioned?
2. **A plan's cure can rest on an excuse, and not hold.** The target is 650 from 2026-01-01, with
   `hold_days` 30. `hill` fails on 2025-12-30, and `mast` on 2026-01-05, excused through 01-31. The
   plan for 01-06 has one job, "Restore hill by 2026-01-09". With that done, the shortfall reopens on
   02-01 and is cut on 02-23. Should a plan's cure have to last through `hold_days`?
3. **An excused storm still restarts a proving period.** `mast` opens on 2026-01-31, and would count
   from 03-02. It fails on 03-01, excused through 03-31, and is restored on 03-02. It counts only from
   04-01, and misses a milestone on 03-15. The ticket says that a site restored within its excuse
   "doesn't have to prove itself again", and has no case for one that's still proving.
4. **A report counts an excused site toward a milestone that falls after its excuse.** With the outage
   of case 1 and a first milestone of 400 on 2026-06-01, the report for 03-15 shows no gap. The plan
   for the same day expects 0.
5. **With no proving period, an excuse gives credit to a site that hasn't run for a day.** With
   `proving_days` 0, `mast` has been down since 2025-02-01. On 2026-01-01 it's restored and fails again,
   excused through 12-31. It counts from that day, though NOTES.md makes an exception of a restoration
   that "came too late for `repair_days`". So does a new site that opens and fails on one day.
6. **A plan can ask for needless work.** With `mast` excused through 2026-06-30 and shared on 03-02,
   it says "Restore and unshare mast by 2026-04-01", where unsharing alone avoids that cut. And with no
   sites and milestones of 400 on 2026-01-01 and 650 on 2035-06-01, the plan for 2026-01-20 has a build
   by 2035-05-02, though the cut that it can't avoid ends the license on 2034-12-31.

Earlier tickets settled three more, which still happen. Curing and relapsing can cost two cuts where
never building costs one. Two milestones with the same target are each cut. A district that's listed
twice, once with an invisible character in its id, counts twice.

## 2027-01-09, at f3c21de
A second review, which looked where the one above didn't. It found one bug, in a plan's memory, and no
wrong answer.

### Bug: a plan's memory grows with each day on which an excuse runs out
It takes a very wide site without full credit, such as nationwide roaming entered as a shared site.

**Input.** The license ends on 2035-12-31, with 30 days of proving, 10 of repair and shared credit of
50%. Every obligation has 10 days of notice, 20 of cure and a cut of 365 days.
- There are 100,000 districts of 1,000 people, `d0` to `d99999`.
- Five obligations have the scope `"all"`, and ask for 50% on 2030-01-01.
- Each of W sites serves every district, and was opened and shared on 2025-01-01.
- For each n from 0 to N - 1, a mast serves only district n. It opened on 2025-01-01 and failed on
  2026-03-01, excused through n days after that. An obligation for that district alone asks for 100% on
  the day after the excuse.

Run it with `--on 2026-03-01 --plan`. The file is 4 to 6 MB.

**The right answer** is a plan in about the memory that it takes without the excuses. README.md says
that a plan's memory goes with "the districts that the sites serve, times the obligations that each is
in", and excuses change neither. It warns that a plan goes over the sites again when they run out, but
gives only a cost in time.

**What it did.** It finished each time, but the last row needs more memory than many machines have.

| N | W | With the excuses | With `excused_through` left out |
|-|-|-|-|
| 100 | 1 | 500 MB, 1 s | 130 MB, 0.2 s |
| 365 | 1 | 1,500 MB, 4 s | 140 MB, 0.2 s |
| 1,000 | 1 | 3,900 MB, 12 s | 130 MB, 0.2 s |
| 1,000 | 3 | 11,500 MB, 29 s | 160 MB, 0.2 s |

### What else was tried
- 12,000 random dossiers of up to 25 districts, 25 sites and 6 obligations. Reports and plans stayed
  the same with later events removed, histories and milestones reordered, and names repeated or in
  capitals. The report's summary had the same figures as its JSON.
- The 6,000 of those with no excuses, against a build of 9617477, from before there were any. All four
  kinds of output were the same, byte for byte.
- Some 7,000 of their plans, carried out with each job on its last day, and then audited. Every target
  was reached on its day while the license lasted. Without excuses, planning again part way through
  lost no deadline.
- About 120 more odd inputs: numbers with exponents, quotes or too many places, other date formats,
  two targets in one, UTF-16, deep nesting, ids in other alphabets, histories listed newest first, and
  closed standard input and output. Each was read rightly or refused, but for case 3 below.
- 100,000 districts with 20 national obligations, with an obligation each, with 50,000 scattered sites
  of 100 districts, with regional storms, and with one nationwide site that fails every other day. The
  slowest audit took 4 s and the slowest plan 11 s, and none took 1 GB.

### For the owner to decide
These follow a ticket or a gap that README.md names, but could hurt a user. The licenses are as in the
first review, unless the case says otherwise.

1. **Following a plan can cost a cut with no excuse or failure at all, since it sees only one milestone
   ahead.** With 90 days of proving and `mast` as the only site, the targets are 400 on 2026-06-01 and
   650 on 06-15. The plan for 2026-01-01 has no jobs, and neither it nor the report mentions the second
   milestone. That first appears on 06-01, already too late. Building the next day loses 365 days on
   07-15, which a build by 04-16 would have saved. README.md names only excuses as a way that this can
   happen. Should every milestone within the term be an aim?
2. **A plan's date can let a quick repair lapse, and earn a warning.** With 60 days of notice, 60 of
   cure and a target of 400 from 2026-01-01, `mast` is the only site and fails on 2026-03-01. The plan
   for 03-02 says "Restore mast by 2026-05-30". Doing that means a new proving period, 120 days short
   and a warning. Restoring it by 03-11 means 10 days short and none, and the plan doesn't say so.
   Should a restore also show the last day for a repair?
3. **Case isn't ignored in Turkish names.** `Iğdır` and `IĞDIR` are accepted as two districts, and
   their people count twice, where `Ashby` and `ASHBY` would be refused. A site that names one when only
   the other is listed is refused. NOTES.md says that case is ignored, with no exception, though
   README.md leaves that to `unicode.name_key`.
