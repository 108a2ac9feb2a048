# Network Rollout Obligations

A mobile operator's license requires it to reach more people by set dates, and then to keep serving
them. This library, and the small command that drives it, audits such a license. It reports how the
operator stands on a given day, which warnings and penalties it has earned, and which districts would
close a gap. It can also plan what the operator should do, and by when.

## How a license works
An auditor supplies a *dossier*, which is a JSON file with the license's terms, the districts and their
populations, and the operator's transmitters. Each transmitter is called a *site*, and has a list of the
districts that it serves and a dated history.

A license has *obligations*, such as a national one and a rural one. Each covers some of the
districts, and has *milestones*, which are targets for how many of their people have to be served from
a given date.

A new site has to run without a break for a *proving period* before it counts. After that, the
obligation is *credited* with the people in the site's districts. A district counts once, however many
sites reach it, and counts at a discount if all of those are shared with another operator.

A *shortfall* begins when an obligation is below its target, and is *cured* when it's back at that
target. If the shortfall lasts through a notice period, the operator is warned. If it lasts through a
cure period after that, days are *cut* from the license's term. Cuts add up, and one that's longer than
what's left ends the license that day.

## Auditing a license
Build the command, and give it a dossier and a day:

    stet build
    tmp/main examples/valley.json --on 2027-01-08

```text
As of 2027-01-08
The license ends on 2038-12-31, shortened from 2039-12-31

national: met
  Credited: 190,000 of 200,000 people
  Required since 2025-12-31: 140,000
  Required from 2027-12-31: 195,000, a gap of 5,000, which these districts would close:
    Birchdale +6,000 (unserved)
  Shortfall from 2026-03-10 (milestone 2025-12-31): no warning, cured on 2026-03-15

rural: warned, in its cure period
  Credited: 10,000 of 20,000 people
  Required since 2026-11-30: 15,000, a gap of 5,000, which these districts would close:
    Birchdale +6,000 (unserved)
  Shortfall from 2025-12-31 (milestone 2025-12-31): warned on 2026-01-30, term cut by 365 days on 2026-05-30, cured on 2026-06-30
  Shortfall from 2026-11-30 (milestone 2026-11-30): warned on 2026-12-30, cure period ending on 2027-04-29

Sites without full credit
  trailer: off
  ridge: shared
  birchdale-mast: proving, counts from 2027-03-01
```

The report ignores events after that day. If the license had ended by then, the report describes its
last day.

`--json` writes the report as JSON, in the shape of src/report.stet
([an example](examples/valley.report.json)). There an obligation's standing is `pending` until its first
milestone is due, and then `met`, `short` before a warning, `in_cure` after one, or `in_breach` after a
cut. A file of `-` is standard input. The exit code is 0 for any report or plan, 1 for a dossier that's
refused, 2 for a bad option or an unreadable file, and 3 if the output couldn't be written.

## Writing a dossier
Start from [examples/valley.json](examples/valley.json). Every field is required, except for
`repair_days`, `hold_days`, `repeat_days` and `excused_through`.

| Field | Meaning |
|-|-|
| `license.ends` | This is the last day of the term, before any cuts. |
| `license.proving_days` | This is the proving period. With 90, a site that opens on 1 June counts from 30 August. |
| `license.repair_days` | After an outage of up to this many days, a proven site counts again at once. After a longer one it has to prove itself again. The default is 0. |
| `license.shared_credit_percent` | This much of a district counts if only shared sites serve it. |
| An obligation's `scope` | It's `"all"`, or a list such as `{"districts": ["Ashby"]}`. |
| A milestone's `target` | It's `{"percent": 97.5}` of the scope, or `{"people": 10000}`. It holds from `due` until the next milestone. |
| `notice_days` | The warning comes this many days after a shortfall's first day. |
| `cure_days` | The last day to cure the shortfall comes this many days after the warning. |
| `term_cut_days` | The term loses this many days on that last day, if the target is still missed. |
| `hold_days` | A cure has to hold for this long. With 30, a cure on 6 March is undone by a relapse on 5 April, and the same shortfall reopens. The default is 0. |
| `repeat_days` | A shortfall is cut again this many days after each cut. It has to be 1 or more. If it's left out, a shortfall is cut once. |
| A site's `history` | It lists dated events, which are `opened`, `failed`, `restored`, `closed`, `shared` and `unshared`. |
| A failure's `excused_through` | The regulator excuses the outage through this day, which may be the failure's own day, or after the term. |

`notice_days`, `cure_days` and `repeat_days` count only a shortfall's days below its target.

A regulator may *excuse* an outage, such as one that a storm caused. The site keeps its credit through
the excuse's last day, and doesn't have to prove itself again if it's restored by then. Otherwise an
ordinary outage begins the next day. So with an excuse through 31 March and a `repair_days` of 10, the
site can be restored on 11 April and count at once. A failure on a day after it was restored needs its
own excuse.

[examples/storm.json](examples/storm.json) has an excuse, a cure that didn't hold, and repeated cuts:

    tmp/main examples/storm.json --on 2026-06-01

```text
As of 2026-06-01
The license ends on 2032-12-31, shortened from 2035-12-31

rural: met
  Credited: 1,000 of 1,000 people
  Required since 2026-01-01: 1,000
  Shortfall from 2026-03-01 (milestone 2026-01-01): warned on 2026-03-11, term cut by 365 days on 2026-03-31, cured on 2026-05-20 if it holds through 2026-06-19
    Reopened on 2026-04-15
    Cut again on 2026-04-25, 2026-05-15

Excused sites
  ridge: through 2026-06-30
```

In JSON, that shortfall has `must_hold_through`, `reopened_on` and `cut_again_on`, and that site's status
is `excused`. NOTES.md has the finer rules, and the reasons for which a dossier is refused.

## Planning the work
`--plan` prints a work list for the rest of the license in place of the report, and with `--json` it has
the shape of src/work.stet. A plan is a list of *aims*. Each aim is a target to reach on a certain day,
with the *jobs* that would reach it.

    tmp/main examples/valley.json --on 2026-07-01 --plan

```text
As of 2026-07-01
The license ends on 2038-12-31, shortened from 2039-12-31

rural (milestone 2026-11-30): 15,000 by 2026-11-30
  Expected: 10,000
  Open trailer by 2026-09-01: +6,000

national (milestone 2027-12-31): 195,000 by 2027-12-31
  Expected: 196,000
```

A plan takes the report's day and term, ignores later events, and assumes that nothing else changes.
Work can start the next day.

- Each open shortfall is an aim, with its next cut as the deadline if one is to come within the term.
  So is every milestone that's still to come within the term, with its due date.
- An obligation *holds* the target of its latest milestone that's due and reached on the report's day,
  or reached by an earlier aim. If it would be below that on the day after an excuse runs out, within
  the term, the plan adds an aim to keep the target, with that day as its deadline.
- An aim's day is its deadline, if jobs can reach the target by then. Otherwise it's the first day on
  which they can, and the aim is marked "too late for" its deadline or "with no cut to come". If that's
  after the term, the aim is out of reach and has no jobs.
- Aims are in order of day, with those out of reach last. Aims that keep a target come after their
  day's other aims. Ties go to the obligation with fewer people, then to the dossier's order, then to
  the earlier milestone.
- "Expected" is the obligation's credit on the aim's day, with the sites that finish proving by then
  and the jobs of earlier aims. An excused site counts only if its excuse covers that day, and is
  otherwise a site that's down.
- Jobs are added until the target is reached. Restores come first and then the rest, each with the
  largest gain next. Ties go to `unshare`, `open` and `build`, then to the dossier's order.
- A job's gain is what it adds to that obligation after the jobs before it. Its `by` date is the last
  day on which it can be done and still count, given proving and repair.

| Job | What the operator does |
|-|-|
| `restore` | It restores a site that's down, excused or not. |
| `unshare` | It unshares a site that would be `shared` on the aim's day. |
| `open` | It opens a site that's off. |
| `restore_and_unshare`, `open_and_unshare` | It does both to a shared site, unless shared sites earn 100%. |
| `build` | It opens a new, unshared site for one district. |

## Using the library
In another Stet project, run `stet add DIR acme/rollout`, with this folder as DIR and a scope of your
own in place of `acme`. rollout.stet lists what the library offers.

```stet
import acme/rollout { Dossier, License, audit }
import time { Date }

pub fn is_in_breach(source: Str, on: Date) -> Bool {
  checked = License.new(Dossier.from_json(source))
  audit(checked, on).obligations.any(obligation => obligation.standing is :in_breach)
}
```

A `Dossier` can also be built in code. `License.new` fails with a `Problem` if it makes no sense.
`plan(checked, on)` returns a `Plan`. The library uses no files and no clock.

## Known limits
- **Doing every job doesn't rule out a cut.** An aim may be late or out of reach. And a target that's
  reached by itself before its aim's day isn't held, which can cost a cut if `repeat_days` is longer
  than notice and cure. Say that a shortfall's next cut is on 19 August, so the plan restores an excused
  site by 20 July. Another site finishes proving on 3 March and cures the shortfall. The excuse runs out
  on 31 March, and a new shortfall is cut on 1 May. Planning again once the shortfall is cured shows the
  job that keeps the target, which here is to restore the site by 1 April.
- **A restore's `by` date can be after the last day for a prompt repair.** The site then has to prove
  itself again. It still counts on the aim's day, but the wait can earn a warning that a quick repair
  would avoid.
- **A plan can ask for needless work.** A job stays in the plan even if later ones would reach the
  target without it. An excused site is never unshared without being restored, even where unsharing
  alone would do until the excuse runs out. And a plan keeps to the report's term, so if a late aim
  means that a cut will shorten that, it can list work for after the license will really have ended.
- **A report's suggested districts ignore the calendar.** They're measured against the coverage on the
  report's day, so they allow neither for the proving period nor for later failures. A district with an
  excused site counts as served, even for a next milestone that falls after the excuse.
- **Curing and relapsing can cost more than staying short.** Once a cure has held, a relapse is cut
  after its own notice and cure period, and doesn't wait for `repeat_days`. So a site that's added to
  the past can even end a license sooner.
- **Two ids that look alike can be different.** Ids are compared without regard to case or outer spaces,
  but ignoring case doesn't cover Turkish, so `Iğdır` and `IĞDIR` are different ids. So are two that
  differ by an invisible character. A district that's listed both ways counts twice.
- **Numbers have upper limits.** A period is a whole number of at most 3,652,425 days, which is the
  length of the calendar. An obligation can have at most some 922 trillion people.
- **Some sizes multiply.** An audit's time goes with a site's events times its districts, with the
  obligations of scope `"all"` times the districts, and with the days that have an event or an excuse's
  end times the obligations or milestones. A report also lists every further cut of every shortfall. A
  plan's time and memory go with the districts that the sites serve, times the obligations that each is
  in, and it too looks at each obligation on each day that follows an excuse.

## What's proved
`stet prove` checks these statements for all inputs, and not just for examples.

The first group holds for every `Dossier` that `License.new` accepts, and every `Report` that `audit`
returns. src/accuracy.stet says what a right report is, and src/guarantees.stet follows one back to its
dossier.

- **The dossier.** The audit uses its populations, scopes, histories, excuses, periods and milestones
  as they were given, with each percentage taken of the obligation's own people. No two districts
  share an id. An obligation's milestones have different dates, and targets that never fall and can
  be met.
- **Sites.** A site counts just when it's running or excused, and has completed a proving period. It
  needs a new one after a closure, or after being down without an excuse at the end of more than
  `repair_days` days in a row. So one that's reopened for a deadline gets nothing for its past. Its
  credit is discounted just when it's shared. It's called `credited` just when it's running and earns
  full credit, as a shared one does at 100%.
- **Excuses.** If a site counted the day before an excused failure, it goes on counting while it's
  down, until it's closed or the excuse runs out. If it's restored in that time, it counts at once. An
  excuse covers only its own outage, and gives no credit to a site that still has to prove itself. Even
  with no proving period, that takes running at the end of a day. A site is called `excused` just when
  it counts without running, and the report has its excuse's last day.
- **Figures.** On every day, an obligation is credited with each of its own districts once, at the
  best credit of the sites that serve it, and with no other district.
- **Standing.** An obligation is `met` only if its own districts reach every target that has fallen
  due, so city coverage never cures a rural one. It's `short`, `in_cure` or `in_breach` by the
  most days that an open shortfall has had below its target, and `pending` until a milestone is due.
- **Shortfalls.** Each one that has begun is listed once, with the right stage, dates, reopenings and
  further cuts, and with the whole size of a cut if it earned one, even where the term had less than
  that left. It reopens just if its target is missed at most `hold_days` days after its cure.
- **Cuts.** A shortfall is cut only on a day below its target, after a warning and a whole notice and
  cure period of such days. It's cut again just for each further `repeat_days` of them, and never if
  that's left out. Reaching the target for `hold_days` days or fewer at a time puts off a warning or a
  cut by just those days, and never escapes it.
- **The term.** The license lasts exactly as long as the cuts made so far allow, counting every
  shortfall's, even on one day. So it's never lengthened, and never shortened without a cut that was
  earned. A cut never ends it before the day of that cut.
- **Suggested districts.** For the milestone in force and for the next, a proven, unshared site in
  each of them would add just the gains that are shown, and would reach the target. Without the last
  of them it wouldn't. That's measured against the coverage on the report's day.

The second group holds for every `Plan` that `plan` returns. src/promises.stet defines their terms.

- **Its day and term.** It has the report's day, and the license's last day.
- **No milestone is left out.** Each one that's still to come within the term is an aim, with its due
  date as the deadline.
- **The jobs reach each target on its day.** If each job is done between the day after the report and
  its `by` date, and no site fails, closes or becomes shared, an audit on an aim's day finds its target
  reached, unless the license has ended. Each `by` date is after the report's day, and no later than
  its aim's. That there are enough jobs to choose from is checked on every call, and tested.
- **No target is lost.** If the jobs are done that way, a target that's due and reached on the report's
  day, or that an aim reaches, is still reached on every later day of the term, whichever excuses run
  out.
- **No aim is put off.** If an aim is late or has no deadline, no work could reach its target sooner.
  If it's out of reach, none could within the term. "Work" is any new sites, and any events at the
  dossier's sites after the report's day.

The proofs start at a `Dossier` and stop at a `Report` or a `Plan`. They take std's
`unicode.name_key` as the meaning of "the same id", and say nothing of a call that panics or runs out
of memory. Indexes and arithmetic that aren't proved safe are checked at run time, as is the order in
which a timeline's days are recorded.

## What's only tested
`stet test --scripts` runs the tests. Only they check the following.

- A dossier is read rightly from JSON, and a report or a plan is printed rightly, as a summary or as
  JSON.
- A sensible dossier is accepted, and others are refused for the reasons in NOTES.md.
- The suggested districts are in the right order. The function that chooses them is proved to prefer
  unserved and then larger ones, but its ties, and the order in the report, are only tested.
- A site without credit is rightly shown as `off`, `down` or `proving`, with the day that it would
  count from.
- Events after a report's day change neither the report nor a plan.
- Each open shortfall is an aim with the right deadline, and an excuse adds an aim only where a target
  would be lost. The aims are in order, and a deadline that can be met is the aim's day.
- Following a plan that meets every deadline costs no further cut, unless `repeat_days` is longer than
  notice and cure.
- An aim has the right `expected` figure, and the right jobs, in order and with their gains. Each job is
  possible, and its `by` date is the last day that would do.

Whole reports are compared with a separate day-by-day model, and whole plans with one that tries every
day and every job. Both run on random dossiers that include separate scopes, both kinds of target,
unsorted histories, reopened shortfalls, repeated cuts and excuses.

test/large.py audits 100,000 districts and 50,000 sites with a million events, and plans thousands of
jobs for them, both before a storm and after one. Each run takes one or two seconds and about 250 MB. It
also audits a shortfall that's cut on every day of the calendar. test/growth.py checks that the time of
an audit or a plan stays in proportion as the districts, obligations, sites, events, excuses, milestones
or reopenings grow, and that cuts after the license has ended add nothing to it. Another test holds a
plan to one limit on memory, with excuses and without, beside a site that serves a whole country.

## Finding your way in src/
- license.stet checks a dossier, and sites.stet says what one site earns on each day.
- replay.stet turns the sites' histories into each obligation's people on every day. obligations.stet
  and enforcement.stet find the shortfalls in those, and basis.stet works out the term and the day.
- audit.stet makes a report from that basis, and planning.stet makes a plan. For a plan, aims.stet finds
  the aims, order.stet orders them, draft.stet adds them one by one, and schedule.stet chooses the jobs.
- Most modules have their tests beside them. cases/ has whole runs of the command by topic,
  fixtures.tests builds their dossiers, and model.tests and plan_model.tests are the slow models.
