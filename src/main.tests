// Tests the command's input, options and exit codes, by running the real main on a simulated
// machine. summary.tests and the files in cases/ run it the same way.
import rollout { Report }
import server/scenarios { CommandResult, run_command }
import ./fixtures { date, valley }

pub const valley_summary: Str = embed "../examples/valley.txt"
const valley_report: Str = embed "../examples/valley.report.json"

pub fn with_tool(scene: fn()) {
  scenarios.run(main, autostart: false, files: [("valley.json", valley)], scene)
}

// Gives the command this dossier on its standard input.
pub fn run_on(given: Dossier, options: Str) -> CommandResult {
  run_command("- {options}", input: json.encode(given))
}

// The command succeeds on this dossier, and prints just this.
pub fn expect_output(given: Dossier, options: Str, stdout: Str) {
  with_tool(() => { expect run_on(given, options) == CommandResult { stdout } })
}

test "the example's summary, from a file or from standard input" with scenarios {
  with_tool(() => {
    expected = CommandResult { stdout: valley_summary }
    expect run_command("valley.json --on 2027-01-08") == expected
    expect run_command("- --on 2027-01-08", input: valley) == expected
  })
}

test "--json writes the library's whole report" with scenarios {
  with_tool(() => {
    on = date("2027-01-08")
    written = run_command("valley.json --on {on} --json").stdout
    expect json.decode_strict<Report>(written) == audit(License.new(Dossier.from_json(valley)), on)

    // A renamed field would still read back, but would break other people's programs.
    expect written == valley_report
  })
}

test "a bad dossier exits with 1" with scenarios {
  with_tool(() => {
    expect run_command("- --on 2027-01-08", input: "\{")
      == CommandResult { exit_code: 1, stderr: "rollout: must be JSON, but ends too soon\n" }
    expect run_command("- --on 2027-01-08", input: valley.replace("rooftop", "tower"))
      == CommandResult { exit_code: 1, stderr: "rollout: site \"tower\" is listed twice\n" }
  })
}

test "a bad command line or a missing file exits with 2" with scenarios {
  with_tool(() => {
    expect run_command("x --on 2027-01-08")
      == CommandResult { exit_code: 2, stderr: "rollout: \"x\": no such file or folder\n" }
    expect run_command("valley.json").exit_code == 2
    expect run_command("valley.json --on 2027-02-30").exit_code == 2
  })
}

test "a damaged dossier is refused, or audited and planned for, without a panic" (
  position: u16,
  byte: u8,
  on: Date,
) {
  var source = copy valley.bytes
  source[Int(position) % source.size] = byte
  checked = License.new(Dossier.from_json(source)) catch _ { return }
  expect summary(audit(checked, on)).starts_with("As of ")
  expect plan_summary(plan(checked, on)).starts_with("As of ")
}

test "a repeat_days of 0 is refused by name" with scenarios {
  with_tool(() => {
    source = valley.replace(`: 365`, `: 365, "repeat_days": 0`)
    found = run_command("- --on 2026-06-01", input: source)
    expect found.exit_code == 1 and found.stdout == "" and found.stderr.contains("repeat_days")
  })
}
