// Files that are malformed, or that don't describe the same holes, get no verdict.
import server/scenarios
import /acceptance { Point }
import ./helpers/command {
  drawing_file, measurements_file, refusal, rewritten, run_on, run_on_files,
}
import ./helpers/samples { borable_with_least_cut, good, origin, ring }

test "a missing hole is reported before any fault in the clocking feature" with scenarios {
  var made = ring([good; 4], borable_with_least_cut)
  made.measurements.holes.truncate(3)
  made.measurements.datums.clocking = each(none, origin, Point { x: 0, y: 480_000 })
  expect run_on(made) == refusal("hole H4 wasn't measured")
}

test "a measured hole with an unknown field gets no verdict" with scenarios {
  made = ring([good; 4], borable_with_least_cut)
  with_depth = rewritten(measurements_file(made), `"id":"H1"`, `"id":"H1","depth":5`)
  expect run_on_files(drawing_file(made), with_depth)
    == refusal(`part: "holes[0]": line 1: the name at column 86 isn't allowed here`)
}
