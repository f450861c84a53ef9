// When the clocking feature gets a part no verdict, and when it's ignored.
import random
import server/scenarios
import /acceptance {
  Datums, Drawing, DrawnHole, MeasuredHole, Measurements, Point, Tolerance, inspect,
}
import ./helpers/command {
  drawing_file, measurements_file, refusal, rewritten, run_on, run_on_files,
}
import ./helpers/random_parts { any_datums, clocking_distance }
import ./helpers/samples { Sample, bolt_hole, borable_with_least_cut, good, origin, ring, whole }

// A good ring, whose clocking feature is drawn at (0, 380000).
fn measured_with(clocking: Point?, center: Point = origin) -> Sample {
  var made = ring([good; 4], rotation: 1.0)
  made.measurements.datums = Datums { center, clocking }
  made
}

test "a clocking feature that's drawn has to be measured" with scenarios {
  expect run_on(measured_with(none)) == refusal("the clocking feature wasn't measured")
}

test "a clocking feature that's over a millimeter too far out or in gets no verdict"
    with scenarios {
  distance = each(480_000, 1, 381_001, 378_999)
  expect run_on(measured_with(Point { x: 0, y: distance })) == refusal(
    "the clocking feature was measured {distance} micrometers from the center, "
      + "but is drawn at 380000, with a tolerance of 1000"
  )
}

test "a clocking feature that's exactly a millimeter off is allowed" with scenarios {
  expect run_on(measured_with(Point { x: 0, y: each(381_000, 379_000) })).exit_code == 0
}

test "with no tolerance, the clocking feature may lie at any angle, but only at its distance"
    with scenarios {
  var made = ring([good; 4], rotation: 1.0)
  made.drawing.clocking_distance_tolerance = 0
  turned = made.moved((x, y) => Point { x: (4 * x + 3 * y) / 5, y: (4 * y - 3 * x) / 5 })
  expect run_on(turned).exit_code == 0

  made.measurements.datums.clocking = Point { x: 0, y: 380_001 }
  expect run_on(made) == refusal(
    "the clocking feature was measured 380001 micrometers from the center, "
      + "but is drawn at 380000, with a tolerance of 0"
  )
}

fn is_judged(drawn: Datums, measured: Datums, clocking_distance_tolerance: Tolerance) -> Bool {
  drawing = Drawing {
    datums: drawn,
    max_rotation_degrees: 180.0,
    clocking_distance_tolerance,
    callout: bolt_hole,
    holes: [DrawnHole { id: "1", x: 0, y: 0 }],
  }

  holes: List<MeasuredHole> = [MeasuredHole { id: "1", x: 0, y: 0, diameter: 8020 }]
  _ = inspect(drawing, Measurements { datums: measured, holes }) catch _ { return false }
  true
}

test "a part is judged just when its tolerance covers how far off its clocking feature is" (
  seed: u32,
) {
  var rng = random.new(seed)
  scale = 10.pow(each(1..=7))
  (drawn, measured) = (any_datums(edit rng, scale), any_datums(edit rng, scale))
  off = (clocking_distance(measured) - clocking_distance(drawn)).abs()

  // The nudge is more than the rounding in `off`.
  if Tolerance.of(whole((off + 1e-7).ceil())) is some(enough) {
    expect is_judged(drawn, measured, enough)
  }

  if Tolerance.of(whole((off - 1e-7).floor())) is some(too_little) {
    expect not is_judged(drawn, measured, too_little)
  }
}

test "a drawn clocking feature that's measured at the center gets no verdict, at any tolerance" (
  elsewhere: Point,
) with scenarios {
  center = each(origin, elsewhere)
  var made = measured_with(center, center)
  made.drawing.clocking_distance_tolerance = each(1000, 400_000, 10_000_000)
  expect run_on(made)
    == refusal("as measured, the clocking feature is at the center, so it gives no direction")
}

test "a caller may put the clocking feature at the center, but it must then not be drawn" {
  var made = ring([good; 4], rotation: 180.0)
  made.drawing.clocking_distance_tolerance = 400_000
  made.measurements.datums.clocking = origin
  expect made.report() fails :clocking_at_center

  made = made.unclocked()
  report = made.report()
  made.measurements.datums.clocking = none
  expect report.verdict == :accept and report == made.report()
}

test "a clocking feature that's measured at the center is ignored if it isn't drawn"
    with scenarios {
  outcome = run_on(measured_with(origin).unclocked())
  expect outcome.exit_code == 0 and outcome == run_on(measured_with(none).unclocked())
}

test "a clocking feature that isn't drawn is ignored, wherever it and the center are" (
  center: Point,
  other: Point,
) with scenarios {
  clocking = each(other, center, origin, Point { x: 400_000, y: 0 })
  without = run_on(measured_with(none, center).unclocked())
  expect without.stderr == ""
  expect run_on(measured_with(clocking, center).unclocked()) == without
}

test "a clocking feature that isn't drawn still has to be within 10 m" with scenarios {
  var made = ring([good; 4], borable_with_least_cut).unclocked()
  made.measurements.datums.clocking = Point { x: 0, y: 10_000_000 }
  expect run_on(made).exit_code == 0

  too_far = rewritten(measurements_file(made), `"y":10000000`, `"y":10000001`)
  expect run_on_files(drawing_file(made), too_far)
    == refusal(`part: "datums.clocking.y": must be -10000000 to 10000000`)
}
