// rollout FILE --on DATE [--json]
import cli
import io
import json
import rollout { Dossier, License, audit }
import system
import time { Date }
import ./summary { summary }

// Reports how a license's coverage obligations stand, from a dossier in JSON.
data Options {
  file: cli.FileOrDash,  // the dossier, or - for standard input
  on: Date,              // the day to report on, as in 2027-01-08
  is_json: Bool,         // write the report as JSON
}

Options is cli.Cli { file as "FILE", on as "--on DATE", is_json as "--json" }

fn report_error(exit_code: u8, message: Str) -> u8 {
  io.report(exit_code, "rollout: {system.unquoted_line(message)}")
}

fn read_license(file: cli.FileOrDash) -> License {
  License.new(Dossier.from_json(io.reader_or_stdin(file.path()).read_all()))
}

fn main() -> u8 {
  options = cli.read<Options>("rollout") catch e { return cli.report(e) }
  checked = read_license(options.file) catch e {
    return match e {
      io.Error(reason) => report_error(2, "{reason}")
      json.Error(reason) => report_error(1, "{reason}")
      rollout.Problem(problem) => report_error(1, "{problem}")
    }
  }

  found = audit(checked, options.on)
  output = if options.is_json { json.pretty(json.encode(found)) + "\n" } else { summary(found) }
  io.write_stdout(output) catch e { return report_error(3, "the output is incomplete: {e}") }

  0
}
