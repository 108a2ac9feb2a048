# Network Rollout Obligations

A library, and a small command, that audits a telecom license. It replays each transmitter's history
into the license's coverage milestones, and says when warnings, cure periods and shortened terms
apply. It reports how each obligation stands, and which districts would close its gap. It can also plan
what to do, and by when.

## The command

    stet build
    tmp/main examples/valley.json --on 2027-01-08

```text
As of 2027-01-08
The license ends on 2038-12-31, shortened from 2039-12-31

national: met
  Credited: 190,000 of 200,000 people
  Required since 2025-12-31: 140,000
  Required from 2027-12-31: 195,000, a gap of 5,000, which these districts would close:
    Birchdale +6,000 (unserved)
  Shortfall from 2026-03-10 (milestone 2025-12-31): no warning, cured on 2026-03-15

rural: warned, in its cure period
  Credited: 10,000 of 20,000 people
  Required since 2026-11-30: 15,000, a gap of 5,000, which these districts would close:
    Birchdale +6,000 (unserved)
  Shortfall from 2025-12-31 (milestone 2025-12-31): warned on 2026-01-30, term cut by 365 days on 2026-05-30, cured on 2026-06-30
  Shortfall from 2026-11-30 (milestone 2026-11-30): warned on 2026-12-30, cure period ending on 2027-04-29

Sites without full credit
  trailer: off
  ridge: shared
  birchdale-mast: proving, counts from 2027-03-01
```

`--json` writes the report as JSON, in the shape of src/report.stet
([an example](examples/valley.report.json)), and a file of `-` is standard input. The exit code is
0 for any report or plan, 1 for a dossier that's refused, 2 for a bad option or an unreadable file,
and 3 if the output couldn't be written.

## A plan
The report's suggestions ignore the calendar. `--plan` prints a work list for the whole license in
place of the report, and with `--json` it has the shape of src/work.stet.

    tmp/main examples/valley.json --on 2026-07-01 --plan

```text
As of 2026-07-01
The license ends on 2038-12-31, shortened from 2039-12-31

rural (milestone 2026-11-30): 15,000 by 2026-11-30
  Expected: 10,000
  Open trailer by 2026-09-01: +6,000

national (milestone 2027-12-31): 195,000 by 2027-12-31
  Expected: 196,000
```

It takes the report's day and term, ignores later events, and assumes that nothing else changes. Work
can start the next day.

- **Aims.** Each open shortfall is an aim, with its next cut as the deadline if one is to come within
  the term. So is every milestone that's still to come within the term, with its due date.
- **Keeping a target.** An obligation holds the target of its latest milestone that's due and reached on
  the report's day, or reached by an earlier aim. If it would be below that on the day after an excuse
  runs out, within the term, that milestone is an aim, with that day as its deadline.
- **An aim's day** is its deadline, if jobs can reach the target by then. Otherwise it's the first day
  on which they can, and the aim is marked "too late for" its deadline or "with no cut to come". If
  that's after the term, the aim is out of reach and has no jobs.
- **Their order** is by day, with those out of reach last. Aims that keep a target come after their
  day's other aims. Ties go to the obligation with fewer people, then to the dossier's order, then to
  the earlier milestone.
- **Expected** is the obligation's credit on the aim's day, with the sites that finish proving by then
  and the jobs of earlier aims. An excused site counts only if its excuse covers that day.
- **Jobs** are added until the target is reached. Restores come first and then the rest, each with the
  largest gain next. Ties go to `unshare`, `open` and `build`, then to the dossier's order. A job's
  gain is what it adds to that obligation after the jobs before it, and its `by` is the last day on
  which it can be done and still count, given proving and repair.

| Job | What it does |
|-|-|
| `restore` | Restores a site that's down, excused or not |
| `unshare` | Unshares a site that would be `shared` on the aim's day |
| `open` | Opens a site that's off |
| `restore_and_unshare`, `open_and_unshare` | The same for a shared site, unless shared sites earn 100% |
| `build` | Opens a new, unshared site for one district |

## The library
In another Stet project, run `stet add DIR acme/rollout` with this folder and a scope of your own.
rollout.stet lists what it offers.

```stet
import acme/rollout { Dossier, License, audit }
import time { Date }

pub fn is_in_breach(source: Str, on: Date) -> Bool {
  checked = License.new(Dossier.from_json(source))
  audit(checked, on).obligations.any(obligation => obligation.standing is :in_breach)
}
```

A `Dossier` can also be built in code. `License.new` fails with a `Problem` if it makes no sense.
`plan(checked, on)` returns a `Plan`. The library uses no files and no clock.

## The dossier
[examples/valley.json](examples/valley.json) has every field but `hold_days`, `repeat_days` and
`excused_through`. Only those three and `repair_days` may be left out.

| Field | Meaning |
|-|-|
| `license.ends` | The last day of the term, before any cuts |
| `license.proving_days` | How long a site has to run without a break. With 90, one opened on 1 June counts from 30 August |
| `license.repair_days` | The longest outage after which a proven site counts again at once (0 by default) |
| `license.shared_credit_percent` | How much of a district counts if only shared sites serve it |
| An obligation's `scope` | `"all"`, or `{"districts": [...]}` |
| A milestone's `target` | `{"percent": 97.5}` of the scope, or `{"people": 10000}`. It holds from `due` until the next milestone |
| `notice_days` | From the first day of a shortfall to its warning |
| `cure_days` | From the warning to the last day on which the shortfall can be cured |
| `term_cut_days` | What the term loses on that last day, if the target is still missed |
| `hold_days` | How long a cure has to hold (0 by default). With 30, a cure on 6 March is undone by a relapse on 5 April, and the same shortfall reopens |
| `repeat_days` | From each of a shortfall's cuts to its next (1 or more). If it's left out, a shortfall is cut once |
| A site's `history` | Dated events: `opened`, `failed`, `restored`, `closed`, `shared` and `unshared` |
| A failure's `excused_through` | The last day on which the regulator excuses that outage. It may be the failure's own day, or after the term |

`notice_days`, `cure_days` and `repeat_days` count only a shortfall's days below its target.

An obligation's standing is `pending`, `met`, `short`, `in_cure` or `in_breach`. Where they apply, a
shortfall also has the days on which it reopened (`reopened_on`), those of its further cuts
(`cut_again_on`), and the last day on which its cure could still be undone (`must_hold_through`):

```text
  Shortfall from 2026-03-01 (milestone 2026-01-01): warned on 2026-03-11, term cut by 365 days on 2026-03-31, cured on 2026-05-20 if it holds through 2026-06-19
    Reopened on 2026-04-15
    Cut again on 2026-04-25, 2026-05-15
```

A regulator may excuse an outage, such as one that a storm caused:

    {"on": "2026-03-01", "event": "failed", "excused_through": "2026-03-31"}

The site keeps its credit through that day, and doesn't have to prove itself again if it's restored by
then. Otherwise an ordinary outage begins the next day, so with a `repair_days` of 10 it can be restored
on 11 April and count at once. A failure on a day after it was restored needs its own excuse. While it's
down and keeps its credit, its status is `excused`, and the summary ends by listing it:

```text
Excused sites
  mast: through 2026-03-31
```

NOTES.md has the finer rules.

## What's proved
These hold for every `Dossier` that `License.new` accepts, and every `Report` that `audit` returns.
src/accuracy.stet says what a right report is, and src/guarantees.stet follows one back to its
dossier.

- **The dossier.** The audit uses its populations, scopes, histories, excuses, periods and milestones
  as they were given, with each percentage taken of the obligation's own people. No two districts
  share an id. An obligation's milestones have different dates, and targets that never fall and can
  be met.
- **Sites.** A site counts just when it's running or excused, and has completed a proving period. It
  needs a new one after a closure, or after being down without an excuse at the end of more than
  `repair_days` days in a row. So one that's reopened for a deadline gets nothing for its past. Its
  credit is discounted just when it's shared. It's called `credited` just when it's running and earns
  full credit, as a shared one does at 100%.
- **Excuses.** If a site counted the day before an excused failure, it goes on counting while it's
  down, until it's closed or the excuse runs out. If it's restored in that time, it counts at once. An
  excuse covers only its own outage, and gives no credit to a site that still has to prove itself. Even
  with no proving period, that takes running at the end of a day. A site is called `excused` just when
  it counts without running, and the report has its excuse's last day.
- **Figures.** On every day, an obligation is credited with each of its own districts once, at the
  best credit of the sites that serve it, and with no other district.
- **Standing.** An obligation is `met` only if its own districts reach every target that has fallen
  due, so city coverage never cures a rural one. It's `short`, `in_cure` or `in_breach` by the
  most days that an open shortfall has had below its target, and `pending` until a milestone is due.
- **Shortfalls.** Each one that has begun is listed once, with the right stage, dates, reopenings and
  further cuts, and with the whole size of a cut if it earned one, even where the term had less than
  that left. It reopens just if its target is missed at most `hold_days` days after its cure.
- **Cuts.** A shortfall is cut only on a day below its target, after a warning and a whole notice and
  cure period of such days. It's cut again just for each further `repeat_days` of them, and never if
  that's left out. Reaching the target for `hold_days` days or fewer at a time puts off a warning or a
  cut by just those days, and never escapes it.
- **The term.** The license lasts exactly as long as the cuts made so far allow, counting every
  shortfall's, even on one day. So it's never lengthened, and never shortened without a cut that was
  earned. A cut never ends it before the day of that cut.
- **Suggested districts.** For the milestone in force and for the next, a proven, unshared site in
  each of them would add just the gains that are shown, and would reach the target. Without the last
  of them it wouldn't. That's measured against the coverage on the report's day, so it allows
  neither for the proving period, nor for later failures or an excuse that runs out.

These hold for every `Plan` that `plan` returns. src/promises.stet defines their terms.

- **Its day and term.** It has the report's day, and the license's last day.
- **No milestone is left out.** Each one that's still to come within the term is an aim, with its due
  date as the deadline.
- **The jobs reach each target on its day.** If each job is done between the day after the report and
  its `by` date, and no site fails, closes or becomes shared, an audit on an aim's day finds its target
  reached, unless the license has ended. Each `by` date is after the report's day, and no later than
  its aim's. That there are enough jobs to choose from is checked on every call, and tested.
- **No target is lost.** If the jobs are done that way, a target that's due and reached on the report's
  day, or that an aim reaches, is still reached on every later day of the term, whichever excuses run
  out.
- **No aim is put off.** If an aim is late or has no deadline, no work could reach its target sooner.
  If it's out of reach, none could within the term. "Work" is any new sites, and any events at the
  dossier's sites after the report's day.

Doing every job doesn't rule out a cut. An aim may be late or out of reach. And a target that's reached
by itself before its aim's day isn't held. So if `repeat_days` is longer than notice and cure, the
shortfall can relapse when an excuse runs out, and be cut before that day. Planning again once the
shortfall is cured shows the job that keeps the target.

The proofs start at a `Dossier` and stop at a `Report` or a `Plan`. They take std's
`unicode.name_key` as the meaning of "the same id", and say nothing of a call that panics or runs out
of memory.

## What's only tested
- Reading a dossier from JSON, and printing a report or a plan as a summary or as JSON.
- That a sensible dossier is accepted, and that others are refused for the reasons in NOTES.md.
- The order of the suggested districts. The function that chooses them is proved to prefer unserved
  and then larger ones, but its ties, and the order in the report, are only tested.
- Whether a site without credit is shown as `off`, `down` or `proving`, and the day it would count.
- That events after a report's day don't change it, or a plan.
- That a dossier with no `excused_through` gets the answers that it did before there were excuses.
- That each open shortfall is an aim with the right deadline, and that an excuse adds an aim only where
  a target would be lost. The order of the aims, and that a deadline which can be met is the aim's day.
- That following a plan which meets every deadline costs no further cut, unless `repeat_days` is longer
  than notice and cure.
- An aim's `expected`, which jobs are chosen, their order and gains, that each is possible, and that
  its `by` is the last day that would do.

Whole reports are compared with a separate day-by-day model, on random dossiers that include
separate scopes, both kinds of target, unsorted histories, reopened shortfalls, repeated cuts and
excuses. A script audits 100,000 districts and 50,000 sites with a million events, which takes one or
two seconds and 250 MB, then the same after a storm, and then a shortfall that's cut on every day of the
calendar. Another checks that the time stays in proportion as the districts, obligations, sites, events,
excuses, milestones or reopenings grow, and that cuts after the license has ended add nothing to it.
Some pairs of them do multiply: a site's events and its districts, obligations of scope `"all"` and the
districts, and the days with an event or an excuse's end and the obligations or milestones. A report
also lists every further cut of every shortfall.

Whole plans are compared with a model that tries every day and every job. The first script also plans
some 6,000 jobs for its country, and 23,000 after the storm, in about two seconds each, and the second
checks how a plan's time grows. Its time and memory go with the districts that the sites serve, times
the obligations that each is in, however many excuses run out. A test holds it to one limit on memory,
with excuses and without, beside a site that serves a whole country. Like an audit, it looks at each
obligation on each day that follows an excuse.

Indexes and arithmetic that aren't proved safe are checked at run time, as is the order in which a
timeline's days are recorded.
