// When a hole is bored off center, and where the bore is aimed.
import server/scenarios { CommandResult }
import /acceptance { Aim, DrawnHole, MeasuredHole, Point }
import ./helpers/command { run_on }
import ./helpers/samples { Made, borable_with_least_cut, bore_to, errors, findings, good, ring }

// Checks that the part goes to rework, with this finding and this last line.
fn expect_bore(outcome: CommandResult, finding: Str, last_line: Str) {
  expect outcome.exit_code == 3
  expect outcome.stdout.contains("  {finding}\n") and outcome.stdout.ends_with("\n\n{last_line}\n")
}

test "a hole that's drawn at the center is bored toward it, and doesn't turn the pattern" {
  var made = ring([good; 4], borable_with_least_cut, rotation: each(0.0, 180.0))
  made.drawing.holes.push(DrawnHole { id: "H5", x: 0, y: 0 })
  made.measurements.holes.push(MeasuredHole { id: "H5", x: 96, y: 128, diameter: 8020 })
  report = made.report()
  expect (report.verdict, report.alignment.pattern_rotation_degrees) == (:rework, 0.0)
  expect (errors(report)[4], findings(report)[4]) == (320, bore_to(20, 8090))
  expect report.holes[4].bore_as_measured == Aim { x: 84, y: 112 }
  expect report.holes[4].bore_on_datums == Aim { x: 84, y: 112 }
}

test "an aim that's beyond 10 m is printed as it is" with scenarios {
  pilot = Made { diameter: 5000, outward: -300 }
  made = ring([pilot, good, good, good], borable_with_least_cut, radius: 10_000_000)
  expect_bore(
    run_on(made.moved((x, y) => Point { x: x + 300, y })),
    "bore 300 off center to 8000..8100",
    "Bore H1 at (10000300, 0) as measured, or (10000000, 0) on the datums",
  )
}
