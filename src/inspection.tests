import ./hole { Finding, Rework }
import ./part { Datums, RotationLimit }

const bolt_hole = Callout {
  min_diameter: 8000,
  max_diameter: 8100,
  position_tolerance: 200,
  earns_bonus: true,
}

// Four holes, 400 mm from the center, on the axes.
const directions = [(1, 0), (0, 1), (-1, 0), (0, -1)]
const radius = 400_000

// How a hole was made. It's `ahead` if it's too far counterclockwise.
data Made { diameter: Int = 8020, outward: Int = 0, ahead: Int = 0 }

const good = Made {}

fn inspect_ring(max_rotation_degrees: RotationLimit, made: [Made]) -> Report {
  var drawn = List<DrawnHole>(), measured = List<MeasuredHole>()
  for i, (x, y) in directions {
    Made { diameter, outward, ahead } = made[i]
    drawn.push(DrawnHole { id: "{i + 1}", x: x * radius, y: y * radius })
    measured.push(MeasuredHole {
      id: "{i + 1}",
      x: x * (radius + outward) - y * ahead,
      y: y * (radius + outward) + x * ahead,
      diameter,
    })
  }

  datums = Datums { center: Point { x: 0, y: 0 }, clocking: Point { x: 300_000, y: 0 } }
  drawing = Drawing { datums, max_rotation_degrees, callout: bolt_hole, holes: drawn }
  inspect(drawing, Measurements { datums, holes: measured })
}

fn Report.findings(self) -> List<Finding> { @holes.map(each => each.judgment.finding) }

fn enlarge_to(min_diameter: Int) -> Finding {
  :enlarge(Rework { min_diameter, max_diameter: 8100 })
}

test "a part is accepted when every hole passes, and its least margins are reported" {
  report = inspect_ring(0.0, [good, Made { diameter: 8093 }, Made { outward: 105 }, good])
  expect report.verdict == :accept
  expect (report.size_margin, report.position_margin) == (7, 10)
}

test "a part is reworked when enlarging saves every hole that fails" {
  report = inspect_ring(0.0, [good, Made { diameter: 7990 }, Made { outward: 130 }, good])
  expect report.verdict == :rework
  expect report.findings() == [:pass, enlarge_to(8000), enlarge_to(8060), :pass]
  expect (report.size_margin, report.position_margin) == (-10, -40)
}

test "one hole that can't be saved sends the part to review" {
  lost = each(Made { diameter: 8101 }, Made { ahead: 151 })
  expect inspect_ring(0.0, [good, Made { diameter: 7990 }, good, lost]).verdict
    == :engineering_review
}
