// A part's verdict and its least margins. tests/ has a file for each other subject.
import /tests/helpers/random_parts { clocking_distance }
import /tests/helpers/samples { Made, bolt_hole, enlarge_to, findings, good, ring }

test "a part is accepted when every hole passes, and its least margins are reported" {
  report = ring([good, Made { diameter: 8093 }, Made { outward: 105 }, good]).report()
  expect report.verdict == :accept
  expect (report.size_margin, report.position_margin) == (7, 10)
}

test "a part is reworked when enlarging saves every hole that fails" {
  report = ring([good, Made { diameter: 7990 }, Made { outward: 130 }, good]).report()
  expect report.verdict == :rework
  expect findings(report) == [:pass, enlarge_to(8000), enlarge_to(8060), :pass]
  expect (report.size_margin, report.position_margin) == (-10, -40)
}

test "the least margins come from the worst holes, however far past their limits those are" {
  report =
    ring([Made { diameter: 7000 }, Made { outward: 900 }, Made { diameter: 9500 }, good]).report()
  expect (report.size_margin, report.position_margin) == (-1400, -1580)
}

test "one hole that can't be saved sends the part to review" {
  lost = each(Made { diameter: 8101 }, Made { ahead: 151 })
  expect ring([good, Made { diameter: 7990 }, good, lost]).report().verdict == :engineering_review
}

test "any part that matches its drawing is judged, however wild its numbers" (
  drawn_datums: DrawnDatums,
  measured_datums: Datums,
  limit: RotationLimit,
  holes: List<(Callout, Point, Point, hole.Diameter)>,
) {
  if holes.is_empty() or (drawn_datums.clocking is not none and measured_datums.clocking is none) {
    return
  }

  var drawn = List<DrawnHole>(), measured = List<MeasuredHole>()
  for i, (callout, wanted, actual, diameter) in holes {
    drawn.push(DrawnHole { id: "{i}", x: wanted.x, y: wanted.y, callout })
    measured.push(MeasuredHole { id: "{i}", x: actual.x, y: actual.y, diameter })
  }

  max_rotation_degrees = if drawn_datums.clocking is none { 180.0 } else { limit }
  drawing = Drawing {
    datums: drawn_datums,
    max_rotation_degrees,
    clocking_distance_tolerance: hole.max_length,
    callout: bolt_hole,
    holes: drawn,
  }

  report = inspect(drawing, Measurements { datums: measured_datums, holes: measured }) catch e {
    if drawn_datums.clocking is not none and measured_datums.clocking == measured_datums.center {
      expect e == :clocking_at_center
      return
    }

    expect e is :clocking_misplaced(_, _, _)
    expect (clocking_distance(measured_datums) - clocking_distance(drawn_datums)).abs() >= 1e7
    return
  }

  expect report.holes.size == holes.size
}
