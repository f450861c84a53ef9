// acceptance [--json] DRAWING MEASUREMENTS
//
// Reads the two JSON files, prints the library's report, and gives the verdict as the exit code.
// It imports the library by name, as other callers do, so it builds only if they can import it too.
import acceptance { Drawing, Measurements, Report, Verdict }
import cli
import io
import json { Json }
import system
import ./summary

// Judges a ring of measured holes against its drawing. Exits with 0 to accept the part, 3 for
// rework and 4 for engineering review.
data Options {
  drawing: cli.File,       // a JSON file, with lengths in whole micrometers
  measurements: cli.File,  // the same
  as_json: Bool,           // print the report as JSON
}

Options is cli.Cli {
  drawing as "DRAWING", measurements as "MEASUREMENTS", as_json as "--json"
}

// These skip 1 and 2, so that a script can't take a run that failed for a verdict.
table exit_code(verdict: Verdict) -> u8 {
  :accept             => 0
  :rework             => 3
  :engineering_review => 4
}

type BadInput { message: Text }

// An unknown field is refused, since a hole whose "callout" was misspelled would otherwise be
// judged by the pattern's limits.
fn read_json<T: Json + Owned>(file: cli.File) -> T {
  contents = io.read(file.path()) catch e { fail BadInput { message: "{e.unquoted()}" } }
  json.decode_strict<T>(contents) catch e { fail BadInput { message: "{file}: {e}" } }
}

fn inspect_files(options: Options) -> Report {
  drawing = read_json<Drawing>(options.drawing)
  measurements = read_json<Measurements>(options.measurements)
  acceptance.inspect(drawing, measurements) catch e { fail BadInput { message: "{e}" } }
}

fn main() -> u8 {
  options = cli.read<Options>("acceptance") catch e { return cli.report(e) }
  report = inspect_files(options) catch e {
    return io.report(2, "acceptance: {system.unquoted_line(e.message)}")
  }

  text = if options.as_json { json.encode(report) + "\n" } else { summary.write(report) }
  io.write_stdout(text) catch e {
    return io.report(1, "acceptance: the report is incomplete: {e}")
  }

  exit_code(report.verdict)
}
