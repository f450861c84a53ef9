// When the clocking feature gets a part no verdict, and when it's ignored.
import server/scenarios
import /acceptance { Point }
import ./helpers/command {
  drawing_file, measurements_file, refusal, rewritten, run_on, run_on_files,
}
import ./helpers/samples { borable_with_least_cut, good, ring }

test "a clocking feature that isn't drawn still has to be within 10 m" with scenarios {
  var made = ring([good; 4], borable_with_least_cut).unclocked()
  made.measurements.datums.clocking = Point { x: 0, y: 10_000_000 }
  expect run_on(made).exit_code == 0

  too_far = rewritten(measurements_file(made), `"y":10000000`, `"y":10000001`)
  expect run_on_files(drawing_file(made), too_far)
    == refusal(`part: "datums.clocking.y": must be -10000000 to 10000000`)
}
