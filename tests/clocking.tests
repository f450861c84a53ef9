// When the clocking feature gets a part no verdict, and when it's ignored.
import random
import server/scenarios
import /acceptance {
  Datums, Drawing, DrawnHole, MeasuredHole, Measurements, Point, Tolerance, inspect,
}
import ./helpers/command {
  drawing_file, measurements_file, refusal, rewritten, run_on, run_on_files,
}
import ./helpers/random_parts { any_datums, clocking_distance }
import ./helpers/samples { bolt_hole, borable_with_least_cut, good, origin, ring, whole }

test "a clocking feature that isn't drawn still has to be within 10 m" with scenarios {
  var made = ring([good; 4], borable_with_least_cut).unclocked()
  made.measurements.datums.clocking = Point { x: 0, y: 10_000_000 }
  expect run_on(made).exit_code == 0

  too_far = rewritten(measurements_file(made), `"y":10000000`, `"y":10000001`)
  expect run_on_files(drawing_file(made), too_far)
    == refusal(`part: "datums.clocking.y": must be -10000000 to 10000000`)
}

test "a caller may put the clocking feature at the center, but it must then not be drawn" {
  var made = ring([good; 4], rotation: 180.0)
  made.drawing.clocking_distance_tolerance = 400_000
  made.measurements.datums.clocking = origin
  expect made.report() fails :clocking_at_center

  made = made.unclocked()
  report = made.report()
  made.measurements.datums.clocking = none
  expect report.verdict == :accept and report == made.report()
}

fn is_judged(drawn: Datums, measured: Datums, clocking_distance_tolerance: Tolerance) -> Bool {
  drawing = Drawing {
    datums: drawn,
    max_rotation_degrees: 180.0,
    clocking_distance_tolerance,
    callout: bolt_hole,
    holes: [DrawnHole { id: "1", x: 0, y: 0 }],
  }

  holes: List<MeasuredHole> = [MeasuredHole { id: "1", x: 0, y: 0, diameter: 8020 }]
  _ = inspect(drawing, Measurements { datums: measured, holes }) catch _ { return false }
  true
}

test "a part is judged just when its tolerance covers how far off its clocking feature is" (
  seed: u32,
) {
  var rng = random.new(seed)
  scale = 10.pow(each(1..=7))
  (drawn, measured) = (any_datums(edit rng, scale), any_datums(edit rng, scale))
  off = (clocking_distance(measured) - clocking_distance(drawn)).abs()

  // The nudge is more than the rounding in `off`.
  if Tolerance.of(whole((off + 1e-7).ceil())) is some(enough) {
    expect is_judged(drawn, measured, enough)
  }

  if Tolerance.of(whole((off - 1e-7).floor())) is some(too_little) {
    expect not is_judged(drawn, measured, too_little)
  }
}
