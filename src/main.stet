// rollout FILE --on DATE [--plan] [--json]
import cli
import io
import json
import rollout { Dossier, License, audit, plan }
import system
import time { Date }
import ./summary { plan_summary, summary }

// Reports how a license's coverage obligations stand, from a dossier in JSON.
data Options {
  file: cli.FileOrDash,  // the dossier, or - for standard input
  on: Date,              // the day to report on, as in 2027-01-08
  is_plan: Bool,         // print what to do, and by when, in place of the report
  is_json: Bool,         // write the report as JSON
}

Options is cli.Cli {
  file as "FILE", on as "--on DATE", is_plan as "--plan", is_json as "--json"
}

fn report_error(exit_code: u8, message: Str) -> u8 {
  io.report(exit_code, "rollout: {system.unquoted_line(message)}")
}

fn read_license(file: cli.FileOrDash) -> License {
  License.new(Dossier.from_json(io.reader_or_stdin(file.path()).read_all()))
}

fn output_for(checked: License, options: Options) -> Text {
  match (options.is_plan, options.is_json) {
    (false, false) => summary(audit(checked, options.on))
    (false, true) => json.pretty(json.encode(audit(checked, options.on))) + "\n"
    (true, false) => plan_summary(plan(checked, options.on))
    (true, true) => json.pretty(json.encode(plan(checked, options.on))) + "\n"
  }
}

fn main() -> u8 {
  options = cli.read<Options>("rollout") catch e { return cli.report(e) }
  checked = read_license(options.file) catch e {
    return match e {
      io.Error(reason) => report_error(2, "{reason}")
      json.Error(reason) => report_error(1, "{reason}")
      rollout.Problem(problem) => report_error(1, "{problem}")
    }
  }

  output = output_for(checked, options)
  io.write_stdout(output) catch e { return report_error(3, "the output is incomplete: {e}") }

  0
}
