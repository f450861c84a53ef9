// Where a bore is aimed, as the part lay and on its datums.
import server/scenarios
import /acceptance { Aim, Datums, Point, Report }
import ./helpers/command { expect_bore, run_on }
import ./helpers/model { margin_at, placed }
import ./helpers/random_parts { Extras, each_kind, random_part }
import ./helpers/samples {
  Made, Sample, borable, borable_with_least_cut, bore_to, findings, good, ring,
}

test "a bore's aim is given as the part lay, and on its datums" with scenarios {
  made = ring([Made { outward: 160 }, good, good, good], borable)
  quarter_turned = made.moved((x, y) => Point { x: 500_000 - y, y: 600_000 + x })
  expect_bore(
    run_on(quarter_turned),
    "bore 25 off center to 8080..8100",
    "Bore H1 at (500000, 1000135) as measured, or (400135, 0) on the datums",
  )

  printed = run_on(quarter_turned, "--json").stdout
  expect printed.contains(
    `{"id":"H1","bore_as_measured":{"x":500000,"y":1000135},"bore_on_datums":{"x":400135,"y":0},`
      + `"judgment":{"finding":{"type":"bore","move":25,"min_diameter":8080,"max_diameter":8100},`
  )
  expect printed.count("bore_") == 2
}

test "a drawing with no clocking feature gets no aim on the datums" with scenarios {
  made = ring([Made { outward: 160 }, good, good, good], borable).unclocked()
  expect_bore(
    run_on(made),
    "bore 25 off center to 8080..8100",
    "Bore H1 at (400135, 0) as measured",
  )

  printed = run_on(made, "--json").stdout
  expect printed.contains("bore_as_measured") and not printed.contains("bore_on_datums")
}

test "a bore is aimed at the turned pattern, and its aim on the datums leaves that turn out" {
  ahead = Made { ahead: 100 }
  pilot = Made { diameter: 5000, outward: 499, ahead: 100 }
  report = ring([pilot, ahead, ahead, ahead], borable, rotation: 1.0).report()
  expect findings(report) == [bore_to(500, 8000), :pass, :pass, :pass]
  expect report.holes[0].bore_as_measured == Aim { x: 400_000, y: 100 }
  expect report.holes[0].bore_on_datums == Aim { x: 400_000, y: 100 }
}

test "an aim that's beyond 10 m is printed as it is" with scenarios {
  pilot = Made { diameter: 5000, outward: -300 }
  made = ring([pilot, good, good, good], borable_with_least_cut, radius: 10_000_000)
  expect_bore(
    run_on(made.moved((x, y) => Point { x: x + 300, y })),
    "bore 300 off center to 8000..8100",
    "Bore H1 at (10000300, 0) as measured, or (10000000, 0) on the datums",
  )
}

// Checks one of the aims for hole `i`, which is given in the coordinates of `datums`.
fn expect_safe_aim(sample: Sample, report: Report, i: Int, aim: Aim, datums: Datums) {
  :bore(bore) = report.holes[i].judgment.finding else panic("only a bore has an aim")
  (callout, drawn, measured) =
    (sample.callout_of(i), sample.drawing.holes[i], sample.measurements.holes[i])
  accuracy = F64(callout.boring_accuracy else panic("only a callout permits a bore"))
  degrees = report.alignment.pattern_rotation_degrees
  wanted = placed(sample.drawing.datums, drawn.x, drawn.y, 0.0)
  actual = placed(sample.measurements.datums, measured.x, measured.y, degrees)
  aimed = placed(datums, aim.x, aim.y, degrees)

  // The worst landings are straight away from the old hole, and from the true position. The
  // smallest diameter is the worst for both.
  farthest_wall = (aimed - actual).length() + accuracy + F64(measured.diameter) / 2.0
  expect F64(bore.min_diameter) / 2.0 - farthest_wall >= F64(callout.min_cut) / 2.0
  expect 2.0 * ((aimed - wanted).length() + accuracy)
    <= F64(margin_at(callout, bore.min_diameter, 0))

  // No whole coordinates are nearer to the exact aim.
  toward = wanted - actual
  exact = actual + toward.scale(min(F64(bore.move) / toward.length(), 1.0))
  for (dx, dy) in [(1, 0), (-1, 0), (0, 1), (0, -1)] {
    neighbor = placed(datums, aim.x + dx, aim.y + dy, degrees)
    expect (aimed - exact).length() <= (neighbor - exact).length() + 1e-6
  }
}

test "wherever a bore lands near either aim, it takes half the least cut all around, and passes" {
  extras = Extras { boring: true, least_cuts: each(false, true) }
  made = random_part(each_kind(), u32(each(0..600)), extras)
  report = made.report()
  for i, reported in report.holes {
    is_bore = reported.judgment.finding is :bore(_)
    for (aim, datums) in [
      (reported.bore_as_measured, made.measurements.datums),
      (reported.bore_on_datums, made.drawing.datums),
    ] {
      expect (aim is not none) == is_bore
      expect_safe_aim(made, report, i, aim else continue, datums)
    }
  }
}
