import math { tau }
import random

const bolt_hole = Callout {
  min_diameter: 8000,
  max_diameter: 8100,
  position_tolerance: 200,
  earns_bonus: true,
}

const radius = 400_000

// How a hole was made. It's `ahead` if it's too far counterclockwise.
data Made { diameter: Int = 8020, outward: Int = 0, ahead: Int = 0 }

const good = Made {}

fn whole(length: F64) -> Int { length.round().to_int() else panic("a length is finite") }

fn turned_by(angle: F64, x: Int, y: Int) -> Point {
  Point {
    x: whole(F64(x) * angle.cos() - F64(y) * angle.sin()),
    y: whole(F64(y) * angle.cos() + F64(x) * angle.sin()),
  }
}

// The holes are evenly spaced, 400 mm from the center, so a ring of four has them on the axes.
fn inspect_ring(
  max_rotation_degrees: RotationLimit,
  made: [Made],
  min_rework_range: Tolerance = 0,
  boring_accuracy: Tolerance? = none,
  min_cut: Tolerance = 0,
) -> Report {
  var drawn = List<DrawnHole>(), measured = List<MeasuredHole>()
  for i, Made { diameter, outward, ahead } in made {
    angle = tau * F64(i) / F64(made.size)
    wanted = turned_by(angle, radius, 0)
    actual = turned_by(angle, radius + outward, ahead)
    drawn.push(DrawnHole { id: "{i + 1}", x: wanted.x, y: wanted.y })
    measured.push(MeasuredHole { id: "{i + 1}", x: actual.x, y: actual.y, diameter })
  }

  datums = Datums { center: Point { x: 0, y: 0 }, clocking: Point { x: 300_000, y: 0 } }
  callout = Callout { ..bolt_hole, min_rework_range, boring_accuracy, min_cut }
  drawing = Drawing { datums, max_rotation_degrees, callout, holes: drawn }
  inspect(drawing, Measurements { datums, holes: measured })
}

fn Report.findings(self) -> List<Finding> { @holes.map(each => each.judgment.finding) }

fn Report.errors(self) -> List<Int> { @holes.map(each => Int(each.judgment.position_error)) }

fn enlarge_to(min_diameter: Int) -> Finding {
  :enlarge(Rework { min_diameter, max_diameter: 8100 })
}

test "a part is accepted when every hole passes, and its least margins are reported" {
  report = inspect_ring(0.0, [good, Made { diameter: 8093 }, Made { outward: 105 }, good])
  expect report.verdict == :accept
  expect (report.size_margin, report.position_margin) == (7, 10)
}

test "a part is reworked when enlarging saves every hole that fails" {
  report = inspect_ring(0.0, [good, Made { diameter: 7990 }, Made { outward: 130 }, good])
  expect report.verdict == :rework
  expect report.findings() == [:pass, enlarge_to(8000), enlarge_to(8060), :pass]
  expect (report.size_margin, report.position_margin) == (-10, -40)
}

test "the least margins come from the worst holes, however far past their limits those are" {
  report = inspect_ring(0.0, [
    Made { diameter: 7000 },
    Made { outward: 900 },
    Made { diameter: 9500 },
    good,
  ])
  expect (report.size_margin, report.position_margin) == (-1400, -1580)
}

test "one hole that can't be saved sends the part to review" {
  lost = each(Made { diameter: 8101 }, Made { ahead: 151 })
  expect inspect_ring(0.0, [good, Made { diameter: 7990 }, good, lost]).verdict
    == :engineering_review
}

// At this radius, 0.01 degrees moves a hole by 69.8 micrometers.
test "a pattern that's turned as a whole passes only if the drawing lets it turn far enough" {
  turned = [Made { ahead: 200 }; 4]
  expect inspect_ring(0.0, turned).verdict == :engineering_review

  partly = inspect_ring(0.01, turned)
  expect partly.alignment.pattern_rotation_degrees == -0.01
  expect partly.findings() == [enlarge_to(8061); 4]

  fully = inspect_ring(each(0.03, 180.0), turned)
  expect fully.verdict == :accept
  expect fully.alignment.pattern_rotation_degrees.is_near(-0.02865, 0.00001)
  expect fully.position_margin == 219
}

test "holes that need opposite turns don't each get their own" {
  expect inspect_ring(180.0, [Made { ahead: 160 }, good, good, good]).verdict == :accept
  expect inspect_ring(180.0, [good, good, Made { ahead: -160 }, good]).verdict == :accept
  expect inspect_ring(180.0, [Made { ahead: 160 }, good, Made { ahead: -160 }, good]).verdict
    == :engineering_review
}

test "the rotation favors a small hole, since a large one has more room" {
  small = Made { diameter: 8000, ahead: 240 }
  large = Made { diameter: 8100 }
  report = inspect_ring(1.0, [small, large, large, large])
  expect report.verdict == :accept
  expect report.position_margin == 9
}

test "a hole that fits at just one angle is found" {
  report = inspect_ring(180.0, [Made { outward: 110 }, Made { ahead: 50 }, good, good])
  expect (report.verdict, report.position_margin) == (:accept, 0)
}

test "one hole is reworked, when sharing its error out would cut all four" {
  report = inspect_ring(1.0, [Made { ahead: 250 }, good, good, good])

  // Errors of 210 and just over 290 leave the same margin on the uncut holes and on the cut one.
  expect report.findings() == [enlarge_to(8091), :pass, :pass, :pass]
}

test "every hole is reworked, however many there are, when that's what it takes to save the part" {
  var made = List.filled(each(4, 8, 24, 200, 1000), good)
  made[0] = Made { ahead: 290 }
  report = inspect_ring(1.0, made)
  expect report.verdict == :rework
  expect report.findings().all(finding => finding is :enlarge(_))
}

test "more holes are cut, if cutting one would leave too little room for boring error" {
  made = [Made { ahead: 259 }, good, good, good]
  expect inspect_ring(1.0, made).findings() == [enlarge_to(8100), :pass, :pass, :pass]

  report = inspect_ring(1.0, made, min_rework_range: 20)
  expect report.verdict == :rework
  expect report.findings()
    .all(finding => finding == enlarge_to(8059) or finding == enlarge_to(8060))
}

// A turn shares the stray hole's error between it and the others. Their errors add up to just over
// twice its distance, since it's also a little too far out.
test "a part goes to review only if no sharing of the error leaves wide enough ranges" {
  (ahead, range) = (each(215..305), each(0, 1, 20, 79, 80, 81, 100))
  (if_uncut, if_cut) = (220, 300 - range)
  report = inspect_ring(1.0, [Made { ahead }, good, good, good], min_rework_range: range)
  cut = report.findings().count(finding => finding is :enlarge(_))
  if 2 * ahead < 2 * if_uncut {
    expect report.verdict == :accept
  } else if 2 * ahead < if_cut + if_uncut {
    expect (report.verdict, cut) == (:rework, 1)
  } else if 2 * ahead < 2 * if_cut {
    expect (report.verdict, cut) == (:rework, 4)
  } else {
    expect report.verdict == :engineering_review
  }
}

test "a range that's too narrow sends the part to review, unless the hole passes as it stands" {
  (first, error, finding, verdict) = each(
    (Made { outward: 140 }, 280, enlarge_to(8080), Verdict.rework),
    (Made { outward: 140, ahead: 5 }, 281, Finding.out_of_position, Verdict.engineering_review),
    (Made { diameter: 8095, outward: 147 }, 294, Finding.pass, Verdict.accept),
    (
      Made { diameter: 8095, outward: 148 },
      296,
      Finding.out_of_position,
      Verdict.engineering_review,
    ),
  )

  report = inspect_ring(0.0, [first, good, good, good], min_rework_range: 20)
  expect (report.errors()[0], report.findings()[0], report.verdict) == (error, finding, verdict)
}

test "a hole that's too large to rework is turned to pass at its own size" {
  large = Made { diameter: 8095, ahead: 255 }
  report = inspect_ring(1.0, [large, good, good, good], min_rework_range: 20)

  // Errors of 292.5 and 217.5 leave the same margin, against the 295 and 220 that are allowed.
  expect (report.verdict, report.position_margin) == (:accept, 2)
}

test "no good hole is cut to favor undersized ones, which have to be cut anyway" {
  small = Made { diameter: 7999, ahead: 240 }
  report = inspect_ring(1.0, [small, small, small, good])
  expect report.findings() == [enlarge_to(8081), enlarge_to(8081), enlarge_to(8081), :pass]
}

test "an undersized hole's margin counts at its largest size" {
  other = Made { diameter: 8021 }
  report = inspect_ring(1.0, [Made { diameter: 7999, ahead: 100 }, other, other, other])

  // Errors of 139.5 and 60.5 leave the same margin, against the 300 and 221 that are allowed.
  expect report.errors() == [140, 61, 61, 61]
}

test "with a least rework range, it counts at that much less" {
  other = Made { diameter: 8021 }
  made = [Made { diameter: 7999, ahead: 100 }, other, other, other]

  // Now 280 and 221 are allowed.
  expect inspect_ring(1.0, made, min_rework_range: 20).errors() == [130, 71, 71, 71]
}

test "a hole of exactly the smallest size is left uncut, if a turn can pass it" {
  report = inspect_ring(1.0, [Made { diameter: 8000, ahead: 200 }, good, good, good])
  expect (report.verdict, report.position_margin) == (:accept, 9)
}

fn bore_to(move: Size, min_diameter: Int) -> Finding {
  :bore(Bore { move, min_diameter, max_diameter: 8100 })
}

test "a bore is aimed at the turned pattern, and its aim on the datums leaves that turn out" {
  ahead = Made { ahead: 100 }
  pilot = Made { diameter: 5000, outward: 499, ahead: 100 }
  report = inspect_ring(1.0, [pilot, ahead, ahead, ahead], boring_accuracy: 4)
  expect report.findings() == [bore_to(500, 8000), :pass, :pass, :pass]
  expect report.holes[0].bore_as_measured == Aim { x: 400_000, y: 100 }
  expect report.holes[0].bore_on_datums == Aim { x: 400_000, y: 100 }
}

test "a hole keeps its center if that cuts no more holes, and is bored if that cuts fewer" {
  made = [Made { ahead: 259 }, good, good, good]
  expect inspect_ring(1.0, made, boring_accuracy: 4).findings()
    == [enlarge_to(8100), :pass, :pass, :pass]

  // Errors of just over 309 and 209 leave the same margin, against the 320 and 220 that are
  // allowed.
  report = inspect_ring(1.0, made, min_rework_range: 20, boring_accuracy: 4)
  expect report.findings() == [bore_to(23, 8076), :pass, :pass, :pass]
  expect report.errors() == [310, 210, 210, 210]
}

test "every other hole is bored, however many there are, to leave one uncut" {
  var made = List.filled(each(4, 200, 1000), Made { diameter: 7000, ahead: 500 })
  made[0] = good
  findings = inspect_ring(1.0, made, boring_accuracy: 4).findings()
  expect findings[0] == :pass and findings[1..].all(finding => finding is :bore(_))
}

test "every hole is bored, however many there are, when that's what it takes to save the part" {
  var made = List.filled(each(4, 200, 1000), good)
  made[0] = Made { ahead: 350 }
  expect inspect_ring(1.0, made).verdict == :engineering_review
  expect inspect_ring(1.0, made, boring_accuracy: 4).findings().all(finding => finding is :bore(_))
}

test "a hole that has no room for a cut is turned to pass, and the others are cut instead" {
  made = [Made { diameter: 8070, ahead: 250 }, good, good, good]
  accuracy: Tolerance? = each(none, 4)
  expect inspect_ring(1.0, made, boring_accuracy: accuracy, min_cut: 30).findings()
    == [enlarge_to(8100), :pass, :pass, :pass]

  report = inspect_ring(1.0, made, boring_accuracy: accuracy, min_cut: 31)
  expect report.findings() == [:pass, enlarge_to(8066), enlarge_to(8066), enlarge_to(8066)]
}

test "an undersized hole that has no room for a cut turns the others as the smallest size would" {
  made = [Made { diameter: 7999, ahead: 200 }, good, good, good]
  report = inspect_ring(1.0, made, min_cut: 102)
  expect report.findings() == [:undersized, :pass, :pass, :pass]

  // Errors of just over 190 and 210 leave the same margin, against the 200 and 220 that are
  // allowed.
  expect (report.verdict, report.position_margin) == (:engineering_review, 9)
}

test "a ring of such holes is still turned into line" {
  report = inspect_ring(1.0, [Made { diameter: 7999, ahead: 200 }; 4], min_cut: 102)
  expect report.findings() == [:undersized; 4]
  expect report.errors() == [1; 4]
}

test "a stray hole doesn't drag the others out of position" {
  report = inspect_ring(1.0, [good, Made { ahead: 2000 }, good, good])
  expect report.findings() == [:pass, :out_of_position, :pass, :pass]
  expect report.alignment.pattern_rotation_degrees == 0.0
}

test "a report for review gives the best margin that the drawing's rotation would allow" {
  stray = [Made { ahead: 1000 }, good, good, good]
  report = inspect_ring(1.0, stray)
  expect report.findings() == [:out_of_position, :pass, :pass, :pass]
  expect (report.position_margin, report.best_position_margin) == (-1780, -781)
  expect inspect_ring(0.0, stray).best_position_margin == -1780

  // This turn brings it 69.8 micrometers nearer.
  expect inspect_ring(0.01, stray).best_position_margin == -1641
}

test "the best margin takes each hole at its measured size, whatever rework might do" {
  oversized = inspect_ring(1.0, [Made { diameter: 8101 }, good, good, good])
  expect (oversized.verdict, oversized.best_position_margin) == (:engineering_review, 220)

  // Errors of just over 990 and 1010 leave the same margin, against the 200 and 220 that are
  // allowed.
  undersized = [Made { diameter: 7990, ahead: 1000 }, good, good, good]
  expect inspect_ring(1.0, undersized, each(0, 20)).best_position_margin == -791

  narrow = [Made { outward: 140, ahead: 5 }, good, good, good]
  expect inspect_ring(0.0, narrow, min_rework_range: 20).best_position_margin == -61
}

test "no other report has a best margin" {
  expect inspect_ring(1.0, [each(good, Made { diameter: 7990 }), good]).best_position_margin is none
}

test "a ring of the wrong size is still turned into line, so that its errors make sense" {
  report = inspect_ring(180.0, [Made { outward: 500, ahead: 2000 }; 4])
  expect report.errors() == [1010; 4]
}

test "a ring that's drawn in the wrong units is turned into line too" {
  report = inspect_ring(180.0, [Made { outward: 5_600_000, ahead: 4_500_000 }; 4])

  // The holes are 7.5 m from the center, and should be 0.4 m from it.
  expect report.errors() == [14_200_000; 4]
}

test "a hole that's as far off as any can be is still turned toward its place" {
  far = hole.max_length
  drawing = Drawing {
    datums: Datums { center: Point { x: -far, y: -far }, clocking: Point { x: 0, y: -far } },
    max_rotation_degrees: 1.0,
    clocking_distance_tolerance: far,
    callout: bolt_hole,
    holes: [DrawnHole { id: "1", x: far, y: far }],
  }

  report = inspect(drawing, Measurements {
    datums: Datums { center: Point { x: far - 1, y: far }, clocking: Point { x: far, y: far } },
    holes: [MeasuredHole { id: "1", x: -far, y: -far, diameter: 8020 }],
  })

  // It's straight across the center from its place, so either way is nearer.
  expect report.alignment.pattern_rotation_degrees.abs() == 1.0
  expect report.errors() == [113_132_776]
}

test "an oversized hole is fitted with the rest, and still sends the part to review" {
  report = inspect_ring(1.0, [Made { diameter: 8101, ahead: 200 }, good, good, good])

  // Errors of 240 and 160 leave the same margin, against the 300 and 220 that are allowed.
  expect (report.verdict, report.size_margin, report.position_margin)
    == (:engineering_review, -1, 60)
}

type Step = Int where -2000 <= it <= 2000

// As complex numbers, (a + bi)z and (a - bi)z differ by the same rotation for every z.
test "a perfect part with no tolerance at all is accepted at any angle" (
  a: Step,
  b: Step,
  first: (Step, Step),
  others: List<(Step, Step)>,
) {
  var drawn = List<DrawnHole>(), measured = List<MeasuredHole>()
  for i, (x, y) in others + [first] {
    drawn.push(DrawnHole { id: "{i}", x: a * x + b * y, y: a * y - b * x })
    measured.push(MeasuredHole { id: "{i}", x: a * x - b * y, y: a * y + b * x, diameter: 8000 })
  }

  datums = Datums { center: Point { x: 0, y: 0 } }
  callout = Callout { ..bolt_hole, position_tolerance: 0 }
  drawing = Drawing { datums, max_rotation_degrees: 180.0, callout, holes: drawn }
  report = inspect(drawing, Measurements { datums, holes: measured })
  expect (report.verdict, report.position_margin) == (:accept, 0)
}

test "any part that matches its drawing is judged, however wild its numbers" (
  drawn_datums: DrawnDatums,
  measured_datums: Datums,
  limit: RotationLimit,
  holes: List<(Callout, Point, Point, hole.Diameter)>,
) {
  if holes.is_empty() or (drawn_datums.clocking is not none and measured_datums.clocking is none) {
    return
  }

  var drawn = List<DrawnHole>(), measured = List<MeasuredHole>()
  for i, (callout, wanted, actual, diameter) in holes {
    drawn.push(DrawnHole { id: "{i}", x: wanted.x, y: wanted.y, callout })
    measured.push(MeasuredHole { id: "{i}", x: actual.x, y: actual.y, diameter })
  }

  max_rotation_degrees = if drawn_datums.clocking is none { 180.0 } else { limit }
  drawing = Drawing {
    datums: drawn_datums,
    max_rotation_degrees,
    clocking_distance_tolerance: hole.max_length,
    callout: bolt_hole,
    holes: drawn,
  }

  report = inspect(drawing, Measurements { datums: measured_datums, holes: measured }) catch e {
    if drawn_datums.clocking is not none and measured_datums.clocking == measured_datums.center {
      expect e == :clocking_at_center
      return
    }

    expect e is :clocking_misplaced(_, _, _)
    expect (clocking_distance(measured_datums) - clocking_distance(drawn_datums)).abs() >= 1e7
    return
  }

  expect report.holes.size == holes.size
}

test "a caller may put the clocking feature at the center, but it must then not be drawn" {
  var cross = Cross(400_000, 180.0, bolt_hole)
  cross.drawing.clocking_distance_tolerance = 400_000
  cross.measure((0, 0), [])
  expect cross.report() fails :clocking_at_center

  cross.drawing.datums.clocking = none
  report = cross.report()
  cross.measurements.datums.clocking = none
  expect report.verdict == :accept and report == cross.report()
}

fn is_judged(drawn: Datums, measured: Datums, clocking_distance_tolerance: Tolerance) -> Bool {
  drawing = Drawing {
    datums: drawn,
    max_rotation_degrees: 180.0,
    clocking_distance_tolerance,
    callout: bolt_hole,
    holes: [DrawnHole { id: "1", x: 0, y: 0 }],
  }

  holes: List<MeasuredHole> = [MeasuredHole { id: "1", x: 0, y: 0, diameter: 8020 }]
  _ = inspect(drawing, Measurements { datums: measured, holes }) catch _ { return false }
  true
}

fn clocking_distance(datums: Datums) -> F64 {
  clocking = datums.clocking else panic("these datums have a clocking feature")
  F64(clocking.x - datums.center.x).hypot(F64(clocking.y - datums.center.y))
}

fn any_datums(edit rng: random.Rng, scale: Int) -> Datums {
  center = Point { x: rng.between(-scale, scale), y: rng.between(-scale, scale) }
  clocking = Point { x: rng.between(-scale, scale), y: rng.between(-scale, scale) }
  if clocking == center { any_datums(edit rng, scale) } else { Datums { center, clocking } }
}

test "a part is judged just when its tolerance covers how far off its clocking feature is" (
  seed: u32,
) {
  var rng = random.new(seed)
  scale = 10.pow(each(1..=7))
  (drawn, measured) = (any_datums(edit rng, scale), any_datums(edit rng, scale))
  off = (clocking_distance(measured) - clocking_distance(drawn)).abs()

  // The nudge is more than the rounding in `off`.
  if Tolerance.of(whole((off + 1e-7).ceil())) is some(enough) {
    expect is_judged(drawn, measured, enough)
  }

  if Tolerance.of(whole((off - 1e-7).floor())) is some(too_little) {
    expect not is_judged(drawn, measured, too_little)
  }
}

// Four holes on the axes, and a clocking feature on the y axis.
data Cross { drawing: Drawing, measurements: Measurements }

// Everything is measured just as it's drawn.
fn Cross.new(span: Int, max_rotation_degrees: RotationLimit, callout: Callout) -> Cross {
  var drawn = List<DrawnHole>(), measured = List<MeasuredHole>()
  for i, (x, y) in [(span, 0), (0, span), (-span, 0), (0, -span)] {
    drawn.push(DrawnHole { id: "H{i + 1}", x, y })
    measured.push(MeasuredHole { id: "H{i + 1}", x, y, diameter: 8020 })
  }

  datums = Datums { center: Point { x: 0, y: 0 }, clocking: Point { x: 0, y: 380_000 } }
  Cross {
    drawing: Drawing { datums, max_rotation_degrees, callout, holes: drawn },
    measurements: Measurements { datums, holes: measured },
  }
}

// Says where the clocking feature and the first few holes were measured.
fn Cross.measure(edit self, clocking: (Int, Int), holes: [(Int, Int)]) {
  @measurements.datums.clocking = Point { x: clocking.0, y: clocking.1 }
  for i, (x, y) in holes {
    @measurements.holes[i].x = x
    @measurements.holes[i].y = y
  }
}

fn Cross.report(self) -> Report { inspect(@drawing, @measurements) }

fn Cross.enlarge_to_low_ends(edit self) {
  for i, finding in @report().findings() {
    if finding is :enlarge(rework) { @measurements.holes[i].diameter = rework.min_diameter }
  }
}

// At its best turn, H1's error is 290 and 0.83 picometers.
test "a part that's cut as told is accepted, though a hole needs most of the picometer" {
  var cross = Cross(1_200_000, 0.02, Callout { ..bolt_hole, min_cut: 20 })
  cross.measure((20, 380_000), [(1_200_145, 1), (20, 1_200_120)])
  expect cross.report().verdict == :rework
  expect cross.report().findings() is [:enlarge(_), :enlarge(_), :pass, :pass]

  cross.enlarge_to_low_ends()
  expect cross.report().verdict == :accept

  cross.measurements.holes[0].diameter = 8090
  cross.measurements.holes[1].diameter = 8044
  expect cross.report().verdict == :accept
}

// Here it's 244 and 0.9999 picometers, which only rounding tells from a whole one.
test "so is one with a hole that needs all of it" {
  var cross = Cross(1_000_000, 0.02, Callout { ..bolt_hole, min_cut: 20 })
  cross.measure((8, 380_000), [(1_000_122, 1), (-19, 1_000_115), (-1_000_000, 0), (21, -1_000_000)])
  expect cross.report().verdict == :rework

  cross.enlarge_to_low_ends()
  expect cross.report().verdict == :accept
}

test "a part that's accepted on its datums is still accepted when it may turn" {
  callout = Callout { ..bolt_hole, position_tolerance: 220, earns_bonus: false }
  var cross = Cross(1_200_000, each(0.0, 0.02, 180.0), callout)
  cross.drawing.datums.clocking = Point { x: 0, y: 1_200_000 }
  cross.measure((-1, 1_200_000), [
    (1_200_110, 1),
    (-11, 1_200_000),
    (-1_200_000, -11),
    (11, -1_200_000),
  ])
  expect cross.report().verdict == :accept
}

test "an undersized hole with no room for a cut is fitted with the rest" {
  var cross = Cross(400_000, 1.0, Callout { ..bolt_hole, max_diameter: 8015, min_cut: 20 })
  cross.measure((0, 380_000), [(400_000, 150)])
  for i in 0..4 {
    cross.measurements.holes[i].diameter = if i == 0 { 7999 } else { 8010 }
  }

  report = cross.report()
  expect report.verdict == :engineering_review
  expect report.findings() == [:undersized, :pass, :pass, :pass]
  expect report.errors() == [145, 155, 155, 155]
  expect report.holes.all(each => each.judgment.position_margin == 55)
  expect report.best_position_margin == 55
}
