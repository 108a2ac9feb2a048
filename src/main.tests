// These tests run the real main on a simulated machine.
import rollout {
  Action, District, Event, Milestone, Obligation, Population, Report, Sanctions, Site, Terms,
}
import server/scenarios { CommandResult, run_command }
import ./fixtures { date, district, dossier_of, opened, shared, valley }

const valley_summary: Str = embed "../examples/valley.txt"
const valley_report: Str = embed "../examples/valley.report.json"

pub fn with_tool(scene: fn()) {
  scenarios.run(main, autostart: false, files: [("valley.json", valley)], scene)
}

// Gives the command this dossier on its standard input.
pub fn run_on(given: Dossier, options: Str) -> CommandResult {
  run_command("- {options}", input: json.encode(given))
}

// The command succeeds on this dossier, and prints just this.
pub fn expect_output(given: Dossier, options: Str, stdout: Str) {
  with_tool(() => { expect run_on(given, options) == CommandResult { stdout } })
}

test "the example's summary, from a file or from standard input" with scenarios {
  with_tool(() => {
    expected = CommandResult { stdout: valley_summary }
    expect run_command("valley.json --on 2027-01-08") == expected
    expect run_command("- --on 2027-01-08", input: valley) == expected
  })
}

test "--json writes the library's whole report" with scenarios {
  with_tool(() => {
    on = date("2027-01-08")
    written = run_command("valley.json --on {on} --json").stdout
    expect json.decode_strict<Report>(written) == audit(License.new(Dossier.from_json(valley)), on)

    // A renamed field would still read back, but would break other people's programs.
    expect written == valley_report
  })
}

test "the summary tells of a coming warning, a fraction and an ended license" with scenarios {
  with_tool(() => {
    expect run_command("valley.json --on 2025-12-31").stdout.contains("warning due on 2026-01-30\n")
    expect run_command("- --on 2027-01-08", input: valley.replace("4000", "4001")).stdout
      .contains("Credited: 10,000.5 of 20,001 people\n")
    expect run_command("valley.json --on 2040-01-01").stdout
      .starts_with("As of 2038-12-31\nThe license ended on 2038-12-31, shortened from 2039-12-31\n")
    expect run_command("- --on 2027-01-08", input: valley.replace(`: 120,`, `: 9000,`)).stdout
      .contains("cure period ending after the term\n")
  })
}

test "the summary has its own words for each standing" with scenarios {
  (on, words) = each(
    ("2025-12-30", "not yet due"),
    ("2025-12-31", "short, not yet warned"),
    ("2026-01-30", "warned, in its cure period"),
    ("2026-05-30", "in breach"),
    ("2026-06-30", "met"),
  )

  with_tool(() => {
    expect run_command("valley.json --on {on}").stdout.contains("\nrural: {words}\n")
  })
}

test "the summary lists every suggested district, and says which are shared" with scenarios {
  with_tool(() => {
    strict = valley.replace(`"percent": 75`, `"percent": 100`)
    expect run_command("- --on 2027-04-29", input: strict).stdout.contains(
      "20,000, a gap of 4,000, which these districts would close:\n"
        + "    Dunmoor +2,000 (unserved)\n"
        + "    Coldwater +2,000 (shared sites only)\n"
    )
  })
}

test "the summary tells of no cut or uncredited site where there's none" with scenarios {
  with_tool(() => {
    expect run_command("valley.json --on 2026-05-29").stdout
      .starts_with("As of 2026-05-29\nThe license ends on 2039-12-31\n\n")

    var given = Dossier.from_json(valley)
    given.sites.truncate(3)
    expect run_command("- --on 2025-12-31", input: json.encode(given)).stdout
      .ends_with("warning due on 2026-01-30\n")
  })
}

test "the summary shows a gap of less than one person" with scenarios {
  with_tool(() => {
    narrow = valley.replace("4000", "4001").replace(`"percent": 75`, `"percent": 50.01`)
    expect run_command("- --on 2027-01-08", input: narrow.replace("2000}", "1998}")).stdout
      .contains("10,001.4999, a gap of 0.9999, which these districts would close:\n")
  })
}

test "an id can't forge a line of the summary" with scenarios {
  with_tool(() => {
    id = each("trailer", "Birchdale", "national")
    forged = valley.replace("\"{id}\"", `"x\nrural: met"`)
    expect run_command("- --on 2027-01-08", input: forged).stdout
      == valley_summary.replace(id, "x\u{fffd}rural: met")
  })
}

test "a bad dossier exits with 1" with scenarios {
  with_tool(() => {
    expect run_command("- --on 2027-01-08", input: "\{")
      == CommandResult { exit_code: 1, stderr: "rollout: must be JSON, but ends too soon\n" }
    expect run_command("- --on 2027-01-08", input: valley.replace("rooftop", "tower"))
      == CommandResult { exit_code: 1, stderr: "rollout: site \"tower\" is listed twice\n" }
  })
}

test "a bad command line or a missing file exits with 2" with scenarios {
  with_tool(() => {
    expect run_command("x --on 2027-01-08")
      == CommandResult { exit_code: 2, stderr: "rollout: \"x\": no such file or folder\n" }
    expect run_command("valley.json").exit_code == 2
    expect run_command("valley.json --on 2027-02-30").exit_code == 2
  })
}

test "a damaged dossier is refused, or audited and planned for, without a panic" (
  position: u16,
  byte: u8,
  on: Date,
) {
  var source = copy valley.bytes
  source[Int(position) % source.size] = byte
  checked = License.new(Dossier.from_json(source)) catch _ { return }
  expect summary(audit(checked, on)).starts_with("As of ")
  expect plan_summary(plan(checked, on)).starts_with("As of ")
}

test "a repeat_days of 0 is refused by name" with scenarios {
  with_tool(() => {
    source = valley.replace(`: 365`, `: 365, "repeat_days": 0`)
    found = run_command("- --on 2026-06-01", input: source)
    expect found.exit_code == 1 and found.stdout == "" and found.stderr.contains("repeat_days")
  })
}

test "a shared site isn't said to lack credit if the license gives it all" with scenarios {
  with_tool(() => {
    rural = fixtures.duty("rural", [("2026-01-01", :percent(100))])
    mast = fixtures.site("mast", ["Ashby"], [opened("2025-01-01"), shared("2025-06-01")])
    var given = dossier_of([district("Ashby", 1000)], [rural], [mast])
    given.license.shared_credit_percent = 100
    expect run_on(given, "--on 2026-06-01").stdout == """
      As of 2026-06-01
      The license ends on 2035-12-31

      rural: met
        Credited: 1,000 of 1,000 people
        Required since 2026-01-01: 1,000

      """

    given.license.shared_credit_percent = 99.99
    expect run_on(given, "--on 2026-06-01").stdout
      .ends_with("Sites without full credit\n  mast: shared\n")
  })
}

// The dossiers of the ticket on plans are built from these.
fn duty(id: rollout.Id, milestones: [(Str, Population)]) -> Obligation {
  Obligation {
    id,
    scope: :all,
    milestones: milestones.map(((due, people)) => Milestone {
      due: date(due),
      target: :people(people),
    }),
    sanctions: Sanctions { notice_days: 10, cure_days: 20, term_cut_days: 365 },
  }
}

fn site(id: rollout.Id, serves: List<rollout.Id>, events: [(Str, Action)]) -> Site {
  Site { id, serves, history: events.map(((on, event)) => Event { on: date(on), event }) }
}

// Its districts are Ashby, Birchdale and Cole, and then any others.
fn county(
  obligations: List<Obligation>,
  sites: List<Site>,
  others: [(rollout.Id, Population)] = [],
) -> Dossier {
  var districts: List<(rollout.Id, Population)> = [
    ("Ashby", 400),
    ("Birchdale", 350),
    ("Cole", 250),
  ]
  districts.extend(others)
  Dossier {
    license: Terms {
      ends: date("2035-12-31"),
      proving_days: 30,
      repair_days: 10,
      shared_credit_percent: 50,
      obligations,
    },
    districts: districts.map(((id, population)) => District { id, population }),
    sites,
  }
}

fn expect_plan(given: Dossier, options: Str, stdout: Str) {
  with_tool(() => {
    expect run_command("- --plan {options}", input: json.encode(given)) == CommandResult { stdout }
  })
}

test "a plan counts a site that's proving, and ignores a later failure" with scenarios {
  rural = duty("rural", [("2026-03-01", 750), ("2026-12-31", 1000)])
  sites: List<Site> = [
    site("mast", ["Ashby"], [("2025-01-01", :opened), ("2026-04-01", :failed)]),
    site("ridge", ["Birchdale"], [("2026-03-01", :opened)]),
  ]

  given = county([rural], sites)
  expect_plan(
    given,
    "--on 2026-03-12",
    """
      As of 2026-03-12
      The license ends on 2035-12-31

      rural (milestone 2026-03-01): 750 by 2026-03-31
        Expected: 750

      rural (milestone 2026-12-31): 1,000 by 2026-12-31
        Expected: 750
        Build in Cole by 2026-12-01: +250

      """,
  )
}

test "restores come first, each by the last day that proving or repair allows" with scenarios {
  rural = duty("rural", [("2026-04-05", 3500)])
  sites: List<Site> = [
    site("mast", ["Ashby"], [("2025-01-01", :opened), ("2026-02-01", :failed)]),
    site(
      "ridge",
      ["Ashby", "Cole"],
      [("2025-01-01", :opened), ("2025-01-01", :shared), ("2026-03-01", :failed)],
    ),
    site("tower", ["Birchdale"], [("2025-01-01", :opened), ("2026-02-01", :failed)]),
  ]

  given = county([rural], sites, [("Dale", 300), ("Eton", 2500)])
  expect_plan(
    given,
    "--on 2026-03-02",
    """
      As of 2026-03-02
      The license ends on 2035-12-31

      rural (milestone 2026-04-05): 3,500 by 2026-04-05
        Expected: 0
        Restore and unshare ridge by 2026-03-11: +650
        Restore tower by 2026-03-06: +350
        Build in Eton by 2026-03-06: +2,500

      """,
  )
}

test "a plan sees past the next milestone, in time to build for the one after" with scenarios {
  rural = duty("rural", [("2026-06-01", 400), ("2026-06-15", 650)])
  var given = county([rural], [site("mast", ["Ashby"], [("2025-01-01", :opened)])])
  given.districts.remove(1)
  given.license.proving_days = 90
  expect_plan(
    given,
    "--on 2026-01-01",
    """
      As of 2026-01-01
      The license ends on 2035-12-31

      rural (milestone 2026-06-01): 400 by 2026-06-01
        Expected: 400

      rural (milestone 2026-06-15): 650 by 2026-06-15
        Expected: 400
        Build in Cole by 2026-03-17: +250

      """,
  )
}

test "a job that couldn't count in time isn't used, however much it would add" with scenarios {
  rural = duty("rural", [("2026-03-01", 1000)])
  sites: List<Site> = [
    site("mast", ["Ashby"], [("2025-01-01", :opened), ("2025-01-01", :shared)]),
    site("ridge", ["Birchdale"], [("2025-01-01", :opened), ("2026-03-22", :failed)]),
    site("tower", ["Cole"], [("2025-01-01", :opened)]),
    site("trailer", ["Dale"], [("2025-01-01", :opened), ("2026-02-01", :failed)]),
  ]

  given = county([rural], sites, [("Dale", 5000)])
  expect_plan(
    given,
    "--on 2026-03-25",
    """
      As of 2026-03-25
      The license ends on 2035-12-31

      rural (milestone 2026-03-01): 1,000 by 2026-03-31
        Expected: 450
        Restore ridge by 2026-03-31: +350
        Unshare mast by 2026-03-31: +200

      """,
  )
}

test "a late aim has the first day on which it can be reached" with scenarios {
  rural = duty("rural", [("2026-03-01", 750), ("2026-04-15", 1000)])
  sites: List<Site> = [
    site("mast", ["Ashby"], [("2025-01-01", :opened)]),
    site("ridge", ["Birchdale"], [("2026-03-10", :opened)]),
  ]

  given = county([rural], sites)
  expect_plan(
    given,
    "--on 2026-03-20",
    """
      As of 2026-03-20
      The license ends on 2035-12-31

      rural (milestone 2026-03-01): 750 by 2026-04-09, too late for 2026-03-31
        Expected: 750

      rural (milestone 2026-04-15): 1,000 by 2026-04-20, too late for 2026-04-15
        Expected: 750
        Build in Cole by 2026-03-21: +250

      """,
  )
}

test "the smaller obligation goes first, and its jobs count for the larger" with scenarios {
  national = duty("national", [("2026-12-31", 3400)])
  var rural = duty("rural", [("2026-12-31", 1000)])
  rural.scope = :districts(["Ashby", "Birchdale", "Cole"])
  sites: List<Site> = [
    site("planned", ["Birchdale", "Cole", "Dale"], []),
    site(
      "spare",
      ["Ford"],
      [("2025-01-01", :opened), ("2025-01-01", :shared), ("2025-06-01", :closed)],
    ),
    site("city", ["Eton"], [("2025-01-01", :opened), ("2025-01-01", :shared)]),
  ]

  given = county([national, rural], sites, [("Dale", 600), ("Eton", 1200), ("Ford", 600)])
  expect_plan(
    given,
    "--on 2026-06-01",
    """
      As of 2026-06-01
      The license ends on 2035-12-31

      rural (milestone 2026-12-31): 1,000 by 2026-12-31
        Expected: 0
        Open planned by 2026-12-01: +600
        Build in Ashby by 2026-12-01: +400

      national (milestone 2026-12-31): 3,400 by 2026-12-31
        Expected: 2,200
        Unshare city by 2026-12-31: +600
        Open and unshare spare by 2026-12-01: +600

      """,
  )
}

test "a plan in JSON has a repeated cut as a deadline, and an aim that's out of reach"
    with scenarios {
  var rural = duty("rural", [("2026-01-01", 400)])
  rural.scope = :districts(["Ashby"])
  rural.sanctions.term_cut_days = 1
  rural.sanctions.hold_days = 30
  rural.sanctions.repeat_days = 20
  var national = duty("national", [("2026-05-10", 1000)])
  national.sanctions.term_cut_days = 1
  sites: List<Site> = [
    site(
      "mast",
      ["Ashby"],
      [
        ("2025-01-01", :opened),
        ("2026-03-01", :shared),
        ("2026-04-10", :unshared),
        ("2026-04-15", :shared),
      ],
    ),
  ]

  var given = county([rural, national], sites)
  given.license.ends = date("2026-05-15")
  expect_plan(
    given,
    "--on 2026-04-16 --json",
    """
      \{
        "on": "2026-04-16",
        "term": \{
          "granted_until": "2026-05-15",
          "ends": "2026-05-14",
          "has_ended": false
        },
        "aims": [
          \{
            "obligation": "rural",
            "milestone": "2026-01-01",
            "required": 400.0000,
            "deadline": "2026-04-25",
            "reached_by": "2026-04-25",
            "expected": 200.0000,
            "jobs": [
              \{
                "action": "unshare",
                "id": "mast",
                "by": "2026-04-25",
                "gain": 200.0000
              }
            ]
          },
          \{
            "obligation": "national",
            "milestone": "2026-05-10",
            "required": 1000.0000,
            "deadline": "2026-05-10",
            "jobs": []
          }
        ]
      }

      """,
  )
}

test "nothing is unshared if shared sites earn 100%, and a past cut is no deadline" with scenarios {
  rural = duty("rural", [("2026-01-01", 750)])
  sites: List<Site> = [
    site("mast", ["Ashby"], [("2025-01-01", :opened), ("2025-01-01", :shared)]),
    site(
      "ridge",
      ["Birchdale"],
      [("2025-01-01", :opened), ("2025-01-01", :shared), ("2026-03-01", :failed)],
    ),
  ]

  var given = county([rural], sites)
  given.license.shared_credit_percent = 100
  expect_plan(
    given,
    "--on 2026-06-01",
    """
      As of 2026-06-01
      The license ends on 2034-12-31, shortened from 2035-12-31

      rural (milestone 2026-01-01): 750 by 2026-07-02, with no cut to come
        Expected: 400
        Restore ridge by 2026-06-02: +350

      """,
  )
}

test "a cure that has yet to hold leaves nothing to plan" with scenarios {
  var rural = duty("rural", [("2026-01-01", 400)])
  rural.sanctions.hold_days = 30
  sites: List<Site> = [
    site(
      "mast",
      ["Ashby"],
      [("2025-01-01", :opened), ("2026-03-01", :failed), ("2026-03-06", :restored)],
    ),
  ]

  given = county([rural], sites)
  expect_plan(
    given,
    "--on 2026-03-10",
    """
      As of 2026-03-10
      The license ends on 2035-12-31

      Nothing to plan

      """,
  )
}

test "the summary gives one line to an aim that's out of reach" with scenarios {
  var given = county([duty("rural", [("2026-01-01", 1000)])], [])
  given.license.ends = date("2026-01-20")
  expect_plan(
    given,
    "--on 2026-01-05",
    """
      As of 2026-01-05
      The license ends on 2026-01-20

      rural (milestone 2026-01-01): 1,000 can't be reached within the term

      """,
  )
}

test "a plan in JSON names each action, and leaves out a deadline that isn't to come"
    with scenarios {
  sites: List<Site> = [
    site(
      "mast",
      ["Ashby"],
      [("2025-01-01", :opened), ("2025-01-01", :shared), ("2025-02-01", :failed)],
    ),
    site("ridge", ["Birchdale"], [("2025-01-01", :shared)]),
  ]

  given = json.encode(county([duty("rural", [("2026-01-01", 1000)])], sites))
  with_tool(() => {
    written = run_command("- --on 2026-06-01 --json --plan", input: given).stdout
    expect ["restore_and_unshare", "open_and_unshare", "build"].all(
      name => written.contains("\"action\": \"{name}\"")
    )
    expect written.contains(`"reached_by": "2026-07-02"`) and not written.contains("deadline")
  })
}

test "an id can't forge a line of a plan" with scenarios {
  with_tool(() => {
    strict = valley.replace(`"percent": 75`, `"percent": 100`)
    id = each("ridge", "Dunmoor", "rural")
    forged = strict.replace("\"{id}\"", `"x\nNothing to plan"`)
    honest = run_command("- --on 2027-01-08 --plan", input: strict).stdout
    expect honest.contains(id)
    expect run_command("- --on 2027-01-08 --plan", input: forged).stdout
      == honest.replace(id, "x\u{fffd}Nothing to plan")
  })
}
