// These tests run the real main on a simulated machine.
import rollout { Report }
import server/scenarios { CommandResult, run_command }
import ./fixtures { date, district, dossier_of, duty, proven_site, shared, valley }

const valley_summary: Str = embed "../examples/valley.txt"
const valley_report: Str = embed "../examples/valley.report.json"

pub fn with_tool(scene: fn()) {
  scenarios.run(main, autostart: false, files: [("valley.json", valley)], scene)
}

// Gives the command this dossier on its standard input.
pub fn run_on(given: Dossier, options: Str) -> CommandResult {
  run_command("- {options}", input: json.encode(given))
}

// The command succeeds on this dossier, and prints just this.
pub fn expect_output(given: Dossier, options: Str, stdout: Str) {
  with_tool(() => { expect run_on(given, options) == CommandResult { stdout } })
}

test "the example's summary, from a file or from standard input" with scenarios {
  with_tool(() => {
    expected = CommandResult { stdout: valley_summary }
    expect run_command("valley.json --on 2027-01-08") == expected
    expect run_command("- --on 2027-01-08", input: valley) == expected
  })
}

test "--json writes the library's whole report" with scenarios {
  with_tool(() => {
    on = date("2027-01-08")
    written = run_command("valley.json --on {on} --json").stdout
    expect json.decode_strict<Report>(written) == audit(License.new(Dossier.from_json(valley)), on)

    // A renamed field would still read back, but would break other people's programs.
    expect written == valley_report
  })
}

test "the summary tells of a coming warning, a fraction and an ended license" with scenarios {
  with_tool(() => {
    expect run_command("valley.json --on 2025-12-31").stdout.contains("warning due on 2026-01-30\n")
    expect run_command("- --on 2027-01-08", input: valley.replace("4000", "4001")).stdout
      .contains("Credited: 10,000.5 of 20,001 people\n")
    expect run_command("valley.json --on 2040-01-01").stdout
      .starts_with("As of 2038-12-31\nThe license ended on 2038-12-31, shortened from 2039-12-31\n")
    expect run_command("- --on 2027-01-08", input: valley.replace(`: 120,`, `: 9000,`)).stdout
      .contains("cure period ending after the term\n")
  })
}

test "the summary has its own words for each standing" with scenarios {
  (on, words) = each(
    ("2025-12-30", "not yet due"),
    ("2025-12-31", "short, not yet warned"),
    ("2026-01-30", "warned, in its cure period"),
    ("2026-05-30", "in breach"),
    ("2026-06-30", "met"),
  )

  with_tool(() => {
    expect run_command("valley.json --on {on}").stdout.contains("\nrural: {words}\n")
  })
}

test "the summary lists every suggested district, and says which are shared" with scenarios {
  with_tool(() => {
    strict = valley.replace(`"percent": 75`, `"percent": 100`)
    expect run_command("- --on 2027-04-29", input: strict).stdout.contains(
      "20,000, a gap of 4,000, which these districts would close:\n"
        + "    Dunmoor +2,000 (unserved)\n"
        + "    Coldwater +2,000 (shared sites only)\n"
    )
  })
}

test "the summary tells of no cut or uncredited site where there's none" with scenarios {
  with_tool(() => {
    expect run_command("valley.json --on 2026-05-29").stdout
      .starts_with("As of 2026-05-29\nThe license ends on 2039-12-31\n\n")

    var given = Dossier.from_json(valley)
    given.sites.truncate(3)
    expect run_command("- --on 2025-12-31", input: json.encode(given)).stdout
      .ends_with("warning due on 2026-01-30\n")
  })
}

test "the summary shows a gap of less than one person" with scenarios {
  with_tool(() => {
    narrow = valley.replace("4000", "4001").replace(`"percent": 75`, `"percent": 50.01`)
    expect run_command("- --on 2027-01-08", input: narrow.replace("2000}", "1998}")).stdout
      .contains("10,001.4999, a gap of 0.9999, which these districts would close:\n")
  })
}

test "an id can't forge a line of the summary" with scenarios {
  with_tool(() => {
    id = each("trailer", "Birchdale", "national")
    forged = valley.replace("\"{id}\"", `"x\nrural: met"`)
    expect run_command("- --on 2027-01-08", input: forged).stdout
      == valley_summary.replace(id, "x\u{fffd}rural: met")
  })
}

test "a bad dossier exits with 1" with scenarios {
  with_tool(() => {
    expect run_command("- --on 2027-01-08", input: "\{")
      == CommandResult { exit_code: 1, stderr: "rollout: must be JSON, but ends too soon\n" }
    expect run_command("- --on 2027-01-08", input: valley.replace("rooftop", "tower"))
      == CommandResult { exit_code: 1, stderr: "rollout: site \"tower\" is listed twice\n" }
  })
}

test "a bad command line or a missing file exits with 2" with scenarios {
  with_tool(() => {
    expect run_command("x --on 2027-01-08")
      == CommandResult { exit_code: 2, stderr: "rollout: \"x\": no such file or folder\n" }
    expect run_command("valley.json").exit_code == 2
    expect run_command("valley.json --on 2027-02-30").exit_code == 2
  })
}

test "a damaged dossier is refused, or audited and planned for, without a panic" (
  position: u16,
  byte: u8,
  on: Date,
) {
  var source = copy valley.bytes
  source[Int(position) % source.size] = byte
  checked = License.new(Dossier.from_json(source)) catch _ { return }
  expect summary(audit(checked, on)).starts_with("As of ")
  expect plan_summary(plan(checked, on)).starts_with("As of ")
}

test "a repeat_days of 0 is refused by name" with scenarios {
  with_tool(() => {
    source = valley.replace(`: 365`, `: 365, "repeat_days": 0`)
    found = run_command("- --on 2026-06-01", input: source)
    expect found.exit_code == 1 and found.stdout == "" and found.stderr.contains("repeat_days")
  })
}

test "a shared site isn't said to lack credit if the license gives it all" with scenarios {
  with_tool(() => {
    rural = duty("rural", [("2026-01-01", :percent(100))])
    mast = proven_site("mast", ["Ashby"], [shared("2025-06-01")])
    var given = dossier_of([district("Ashby", 1000)], [rural], [mast])
    given.license.shared_credit_percent = 100
    expect run_on(given, "--on 2026-06-01").stdout == """
      As of 2026-06-01
      The license ends on 2035-12-31

      rural: met
        Credited: 1,000 of 1,000 people
        Required since 2026-01-01: 1,000

      """

    given.license.shared_credit_percent = 99.99
    expect run_on(given, "--on 2026-06-01").stdout
      .ends_with("Sites without full credit\n  mast: shared\n")
  })
}

test "an id can't forge a line of a plan" with scenarios {
  with_tool(() => {
    strict = valley.replace(`"percent": 75`, `"percent": 100`)
    id = each("ridge", "Dunmoor", "rural")
    forged = strict.replace("\"{id}\"", `"x\nNothing to plan"`)
    honest = run_command("- --on 2027-01-08 --plan", input: strict).stdout
    expect honest.contains(id)
    expect run_command("- --on 2027-01-08 --plan", input: forged).stdout
      == honest.replace(id, "x\u{fffd}Nothing to plan")
  })
}
