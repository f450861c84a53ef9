import ./hole { Callout, Finding, Rework }
import ./part { Datums, DrawnHole, MeasuredHole, Point, RotationLimit }

const bolt_hole = Callout {
  min_diameter: 8000,
  max_diameter: 8100,
  position_tolerance: 200,
  earns_bonus: true,
}

// Four holes, 400 mm from the center, on the axes.
const directions = [(1, 0), (0, 1), (-1, 0), (0, -1)]
const radius = 400_000

// How a hole was made. It's `ahead` if it's too far counterclockwise.
data Made { diameter: Int = 8020, outward: Int = 0, ahead: Int = 0 }

const good = Made {}

fn inspect_ring(max_rotation_degrees: RotationLimit, made: [Made]) -> Report {
  var drawn = List<DrawnHole>(), measured = List<MeasuredHole>()
  for i, (x, y) in directions {
    Made { diameter, outward, ahead } = made[i]
    drawn.push(DrawnHole { id: "{i + 1}", x: x * radius, y: y * radius })
    measured.push(MeasuredHole {
      id: "{i + 1}",
      x: x * (radius + outward) - y * ahead,
      y: y * (radius + outward) + x * ahead,
      diameter,
    })
  }

  datums = Datums { center: Point { x: 0, y: 0 }, clocking: Point { x: 300_000, y: 0 } }
  drawing = Drawing { datums, max_rotation_degrees, callout: bolt_hole, holes: drawn }
  inspect(drawing, Measurements { datums, holes: measured })
}

fn Report.findings(self) -> List<Finding> { @holes.map(each => each.judgment.finding) }

fn enlarge_to(min_diameter: Int) -> Finding {
  :enlarge(Rework { min_diameter, max_diameter: 8100 })
}

test "a part is accepted when every hole passes, and its least margins are reported" {
  report = inspect_ring(0.0, [good, Made { diameter: 8093 }, Made { outward: 105 }, good])
  expect report.verdict == :accept
  expect (report.size_margin, report.position_margin) == (7, 10)
}

test "a part is reworked when enlarging saves every hole that fails" {
  report = inspect_ring(0.0, [good, Made { diameter: 7990 }, Made { outward: 130 }, good])
  expect report.verdict == :rework
  expect report.findings() == [:pass, enlarge_to(8000), enlarge_to(8060), :pass]
  expect (report.size_margin, report.position_margin) == (-10, -40)
}

test "one hole that can't be saved sends the part to review" {
  lost = each(Made { diameter: 8101 }, Made { ahead: 151 })
  expect inspect_ring(0.0, [good, Made { diameter: 7990 }, good, lost]).verdict
    == :engineering_review
}

// At this radius, 0.01 degrees moves a hole by 69.8 micrometers.
test "a pattern that's turned as a whole passes only if the drawing lets it turn far enough" {
  turned = [Made { ahead: 200 }; 4]
  expect inspect_ring(0.0, turned).verdict == :engineering_review

  partly = inspect_ring(0.01, turned)
  expect partly.alignment.pattern_rotation_degrees == -0.01
  expect partly.findings() == [enlarge_to(8061); 4]

  fully = inspect_ring(each(0.03, 180.0), turned)
  expect fully.verdict == :accept
  expect fully.alignment.pattern_rotation_degrees.is_near(-0.02865, 0.00001)
  expect fully.position_margin == 219
}

test "holes that need opposite turns don't each get their own" {
  expect inspect_ring(180.0, [Made { ahead: 160 }, good, good, good]).verdict == :accept
  expect inspect_ring(180.0, [good, good, Made { ahead: -160 }, good]).verdict == :accept
  expect inspect_ring(180.0, [Made { ahead: 160 }, good, Made { ahead: -160 }, good]).verdict
    == :engineering_review
}

test "the rotation favors a small hole, since a large one has more room" {
  small = Made { diameter: 8000, ahead: 240 }
  large = Made { diameter: 8100 }
  report = inspect_ring(1.0, [small, large, large, large])
  expect report.verdict == :accept
  expect report.position_margin == 9
}

test "a hole that fits at just one angle is found" {
  report = inspect_ring(180.0, [Made { outward: 110 }, Made { ahead: 50 }, good, good])
  expect (report.verdict, report.position_margin) == (:accept, 0)
}

test "one hole is reworked, when sharing its error out would cut all four" {
  report = inspect_ring(1.0, [Made { ahead: 250 }, good, good, good])

  // Errors of 210 and just over 290 leave the same margin on the uncut holes and on the cut one.
  expect report.findings() == [enlarge_to(8091), :pass, :pass, :pass]
}

test "all four holes are reworked, when that's what it takes to save the part" {
  report = inspect_ring(1.0, [Made { ahead: 290 }, good, good, good])
  expect report.verdict == :rework
  expect report.findings().all(finding => finding is :enlarge(_))
}

test "a stray hole doesn't drag the others out of position" {
  report = inspect_ring(1.0, [good, Made { ahead: 2000 }, good, good])
  expect report.findings() == [:pass, :out_of_position, :pass, :pass]
  expect report.alignment.pattern_rotation_degrees == 0.0
}

test "a ring of the wrong size is still turned into line, so that its errors make sense" {
  report = inspect_ring(180.0, [Made { outward: 500, ahead: 2000 }; 4])
  expect report.holes.map(each => each.judgment.position_error) == [1010; 4]
}

test "an oversized hole is fitted with the rest, and still sends the part to review" {
  report = inspect_ring(1.0, [Made { diameter: 8101, ahead: 200 }, good, good, good])

  // Errors of 240 and 160 leave the same margin, against the 300 and 220 that are allowed.
  expect (report.verdict, report.size_margin, report.position_margin)
    == (:engineering_review, -1, 60)
}

type Step = Int where -2000 <= it <= 2000

// As complex numbers, (a + bi)z and (a - bi)z differ by the same rotation for every z.
test "a perfect part with no tolerance at all is accepted at any angle" (
  a: Step,
  b: Step,
  first: (Step, Step),
  others: List<(Step, Step)>,
) {
  var drawn = List<DrawnHole>(), measured = List<MeasuredHole>()
  for i, (x, y) in others + [first] {
    drawn.push(DrawnHole { id: "{i}", x: a * x + b * y, y: a * y - b * x })
    measured.push(MeasuredHole { id: "{i}", x: a * x - b * y, y: a * y + b * x, diameter: 8000 })
  }

  datums = Datums { center: Point { x: 0, y: 0 } }
  callout = Callout { ..bolt_hole, position_tolerance: 0 }
  drawing = Drawing { datums, max_rotation_degrees: 180.0, callout, holes: drawn }
  report = inspect(drawing, Measurements { datums, holes: measured })
  expect (report.verdict, report.position_margin) == (:accept, 0)
}

test "any part that matches its drawing's ids is judged, however wild its numbers" (
  drawn_datums: Datums,
  measured_datums: Datums,
  limit: RotationLimit,
  holes: List<(Callout, Point, Point, hole.Diameter)>,
) {
  if holes.is_empty() or (drawn_datums.clocking is not none and measured_datums.clocking is none) {
    return
  }

  var drawn = List<DrawnHole>(), measured = List<MeasuredHole>()
  for i, (callout, wanted, actual, diameter) in holes {
    drawn.push(DrawnHole { id: "{i}", x: wanted.x, y: wanted.y, callout })
    measured.push(MeasuredHole { id: "{i}", x: actual.x, y: actual.y, diameter })
  }

  max_rotation_degrees = if drawn_datums.clocking is none { 180.0 } else { limit }
  drawing = Drawing { datums: drawn_datums, max_rotation_degrees, callout: bolt_hole, holes: drawn }
  report = inspect(drawing, Measurements { datums: measured_datums, holes: measured })
  expect report.holes.size == holes.size
}
