// A part to test with, and the one way to build the ring that most tests use.
import math { tau }
import /acceptance {
  Bore, Callout, Datums, Drawing, DrawnHole, Finding, MeasuredHole, Measurements, Point, Report,
  Rework, RotationLimit, inspect,
}

pub data Sample { drawing: Drawing, measurements: Measurements }

pub fn Sample.report(self) -> Report { inspect(@drawing, @measurements) }

pub fn Sample.callout_of(self, i: Int) -> Callout {
  @drawing.holes[i].callout else @drawing.callout
}

pub const origin = Point { x: 0, y: 0 }

pub const bolt_hole = Callout {
  min_diameter: 8000,
  max_diameter: 8100,
  position_tolerance: 200,
  earns_bonus: true,
}

pub const borable = Callout { ..bolt_hole, boring_accuracy: 4 }
pub const borable_with_least_cut = Callout { ..borable, min_cut: 20 }

// How a hole was made. It's `ahead` if it's too far counterclockwise.
pub data Made { diameter: Int = 8020, outward: Int = 0, ahead: Int = 0 }

pub const good = Made {}

pub fn whole(length: F64) -> Int { length.round().to_int() else panic("a length is finite") }

fn turned_by(angle: F64, x: Int, y: Int) -> Point {
  Point {
    x: whole(F64(x) * angle.cos() - F64(y) * angle.sin()),
    y: whole(F64(y) * angle.cos() + F64(x) * angle.sin()),
  }
}

// The holes H1, H2 and so on are evenly spaced, counterclockwise from the x axis, so a ring of four
// has them on the axes. The center is at (0, 0), and the clocking feature at (0, 380000), both as
// drawn and as measured.
pub fn ring(
  holes: [Made],
  callout: Callout = bolt_hole,
  rotation: RotationLimit = 0.0,
  radius: Int = 400_000,
) -> Sample {
  var drawn = List<DrawnHole>(), measured = List<MeasuredHole>()
  for i, Made { diameter, outward, ahead } in holes {
    angle = tau * F64(i) / F64(holes.size)
    wanted = turned_by(angle, radius, 0)
    actual = turned_by(angle, radius + outward, ahead)
    drawn.push(DrawnHole { id: "H{i + 1}", x: wanted.x, y: wanted.y })
    measured.push(MeasuredHole { id: "H{i + 1}", x: actual.x, y: actual.y, diameter })
  }

  datums = Datums { center: origin, clocking: Point { x: 0, y: 380_000 } }
  Sample {
    drawing: Drawing { datums, max_rotation_degrees: rotation, callout, holes: drawn },
    measurements: Measurements { datums, holes: measured },
  }
}

// The same part, lying elsewhere on the table. `place` says where each measured point goes.
pub fn Sample.moved(take self, place: fn(Int, Int) -> Point) -> Sample {
  var sample = self
  edit datums = sample.measurements.datums
  datums.center = place(datums.center.x, datums.center.y)
  datums.clocking = datums.clocking.map(point => place(point.x, point.y))
  for edit hole in sample.measurements.holes {
    Point { x, y } = place(hole.x, hole.y)
    hole.x = x
    hole.y = y
  }

  sample
}

// The same part, where the drawing has no clocking feature, and so leaves the pattern free to turn.
pub fn Sample.unclocked(take self) -> Sample {
  var sample = self
  sample.drawing.max_rotation_degrees = 180.0
  sample.drawing.datums.clocking = none
  sample
}

pub fn findings(report: Report) -> List<Finding> { report.holes.map(each => each.judgment.finding) }

pub fn errors(report: Report) -> List<Int> {
  report.holes.map(each => Int(each.judgment.position_error))
}

// These two findings are for a hole with the size limits of `bolt_hole`.
pub fn enlarge_to(min_diameter: Int) -> Finding {
  :enlarge(Rework { min_diameter, max_diameter: 8100 })
}

pub fn bore_to(move: Size, min_diameter: Int) -> Finding {
  :bore(Bore { move, min_diameter, max_diameter: 8100 })
}
