# Network Rollout Obligations

A library, and a small command, that audits a telecom license. It replays each transmitter's history
into the license's coverage milestones, and says when warnings, cure periods and shortened terms
apply. It reports how each obligation stands, and which districts would close its gap.

## The command

    stet build
    tmp/main examples/valley.json --on 2027-01-08

```text
As of 2027-01-08
The license ends on 2038-12-31, shortened from 2039-12-31

national: met
  Credited: 190,000 of 200,000 people
  Required since 2025-12-31: 140,000
  Required from 2027-12-31: 195,000, a gap of 5,000, which these districts would close:
    Birchdale +6,000 (unserved)
  Shortfall from 2026-03-10 (milestone 2025-12-31): no warning, cured on 2026-03-15

rural: warned, in its cure period
  Credited: 10,000 of 20,000 people
  Required since 2026-11-30: 15,000, a gap of 5,000, which these districts would close:
    Birchdale +6,000 (unserved)
  Shortfall from 2025-12-31 (milestone 2025-12-31): warned on 2026-01-30, term cut by 365 days on 2026-05-30, cured on 2026-06-30
  Shortfall from 2026-11-30 (milestone 2026-11-30): warned on 2026-12-30, cure period ending on 2027-04-29

Sites without full credit
  trailer: off
  ridge: shared
  birchdale-mast: proving, counts from 2027-03-01
```

`--json` writes the report as JSON, in the shape of src/report.stet, and a file of `-` is standard
input. The exit code is 0 for any report, 1 for a dossier that's refused, 2 for a bad option or an
unreadable file, and 3 if the output couldn't be written.

## The library
From a module in src/:

```stet
import time { Date }
import ./audit { audit }
import ./dossier { Dossier }
import ./license { License }

pub fn is_in_breach(source: Str, on: Date) -> Bool {
  checked = License.new(Dossier.from_json(source))
  audit(checked, on).obligations.any(obligation => obligation.standing is :in_breach)
}
```

A `Dossier` can also be built in code. `License.new` fails with a `Problem` if it makes no sense.
The library uses no files and no clock.

## The dossier
[examples/valley.json](examples/valley.json) has every field. Only `repair_days` may be left out.

| Field | Meaning |
|-|-|
| `license.ends` | The last day of the term, before any cuts |
| `license.proving_days` | How long a site has to run without a break. With 90, one opened on 1 June counts from 30 August |
| `license.repair_days` | The longest outage after which a proven site counts again at once (0 by default) |
| `license.shared_credit_percent` | How much of a district counts if only shared sites serve it |
| An obligation's `scope` | `"all"`, or `{"districts": [...]}` |
| A milestone's `target` | `{"percent": 97.5}` of the scope, or `{"people": 10000}`. It holds from `due` until the next milestone |
| `notice_days` | From the first day of a shortfall to its warning |
| `cure_days` | From the warning to the last day on which the shortfall can be cured |
| `term_cut_days` | What the term loses on that last day, if the target is still missed |
| A site's `history` | Dated events: `opened`, `failed`, `restored`, `closed`, `shared` and `unshared` |

An obligation's standing is `pending`, `met`, `short`, `in_cure` or `in_breach`. NOTES.md has the
finer rules, and the questions that the specification leaves open.

## What's proved
- A site earns nothing unless it's running and has completed a proving period. One that has been
  running for the whole period always counts, at the discount just when it's shared.
- On every day, an obligation is credited with each of its own districts once, at the best credit of
  the sites that serve it, and with no other district.
- Every day below the target in force is part of a shortfall, and every day of a shortfall is below
  that shortfall's target.
- Each cut comes at the end of a whole notice and cure period with no day at the target. Missing the
  target in force for that long always earns a cut.
- The license lasts exactly as long as the cuts made so far allow. So it's never lengthened, and a
  cut never ends it in the past.
- Given the districts with something to gain, the ones that are chosen close the gap if it can be
  closed, and none is used twice.

## What's only tested
- Reading and checking a dossier, linking its ids, and turning percentages into targets.
- When an outage or a closure makes a proven site prove itself again.
- That a shortfall earns only one cut, and which of `short`, `in_cure` and `in_breach` applies.
- Finding and ranking the districts with something to gain.
- Putting the proved parts together into a report, and printing it.

Whole reports are compared with a separate day-by-day model, on random dossiers. A script audits
100,000 districts and 50,000 sites with a million events, which takes about a second and 200 MB.
Indexes and arithmetic that aren't proved safe are checked at run time.
