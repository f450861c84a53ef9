// Which rotation is chosen, on rings that can be worked out by hand. src/best_fit.tests compares it
// with a model, on random parts.
import /acceptance {
  Callout, Datums, Drawing, DrawnHole, Finding, MeasuredHole, Measurements, Point, Verdict, inspect,
}
import ./helpers/samples {
  Made, bolt_hole, borable, borable_with_least_cut, bore_to, enlarge_to, errors, findings, good,
  ring,
}
import /src/hole

// Turning to pass a part.

// At this radius, 0.01 degrees moves a hole by 69.8 micrometers.
test "a pattern that's turned as a whole passes only if the drawing lets it turn far enough" {
  turned = [Made { ahead: 200 }; 4]
  expect ring(turned).report().verdict == :engineering_review

  partly = ring(turned, rotation: 0.01).report()
  expect partly.alignment.pattern_rotation_degrees == -0.01
  expect findings(partly) == [enlarge_to(8061); 4]

  fully = ring(turned, rotation: each(0.03, 180.0)).report()
  expect fully.verdict == :accept
  expect fully.alignment.pattern_rotation_degrees.is_near(-0.02865, 0.00001)
  expect fully.position_margin == 219
}

test "holes that need opposite turns don't each get their own" {
  (ahead, behind) = (Made { ahead: 160 }, Made { ahead: -160 })
  expect ring([ahead, good, good, good], rotation: 180.0).report().verdict == :accept
  expect ring([good, good, behind, good], rotation: 180.0).report().verdict == :accept
  expect ring([ahead, good, behind, good], rotation: 180.0).report().verdict == :engineering_review
}

test "the rotation favors a small hole, since a large one has more room" {
  small = Made { diameter: 8000, ahead: 240 }
  large = Made { diameter: 8100 }
  report = ring([small, large, large, large], rotation: 1.0).report()
  expect report.verdict == :accept
  expect report.position_margin == 9
}

test "a hole that fits at just one angle is found" {
  report = ring([Made { outward: 110 }, Made { ahead: 50 }, good, good], rotation: 180.0).report()
  expect (report.verdict, report.position_margin) == (:accept, 0)
}

test "a hole of exactly the smallest size is left uncut, if a turn can pass it" {
  report = ring([Made { diameter: 8000, ahead: 200 }, good, good, good], rotation: 1.0).report()
  expect (report.verdict, report.position_margin) == (:accept, 9)
}

test "a hole that's too large to rework is turned to pass at its own size" {
  large = Made { diameter: 8095, ahead: 255 }
  callout = Callout { ..bolt_hole, min_rework_range: 20 }
  report = ring([large, good, good, good], callout, rotation: 1.0).report()

  // Errors of 292.5 and 217.5 leave the same margin, against the 295 and 220 that are allowed.
  expect (report.verdict, report.position_margin) == (:accept, 2)
}

type Step = Int where -2000 <= it <= 2000

// As complex numbers, (a + bi)z and (a - bi)z differ by the same rotation for every z.
test "a perfect part with no tolerance at all is accepted at any angle" (
  a: Step,
  b: Step,
  first: (Step, Step),
  others: List<(Step, Step)>,
) {
  var drawn = List<DrawnHole>(), measured = List<MeasuredHole>()
  for i, (x, y) in others + [first] {
    drawn.push(DrawnHole { id: "{i}", x: a * x + b * y, y: a * y - b * x })
    measured.push(MeasuredHole { id: "{i}", x: a * x - b * y, y: a * y + b * x, diameter: 8000 })
  }

  datums = Datums { center: Point { x: 0, y: 0 } }
  callout = Callout { ..bolt_hole, position_tolerance: 0 }
  drawing = Drawing { datums, max_rotation_degrees: 180.0, callout, holes: drawn }
  report = inspect(drawing, Measurements { datums, holes: measured })
  expect (report.verdict, report.position_margin) == (:accept, 0)
}

test "a part that's accepted on its datums is still accepted when it may turn" {
  callout = Callout { ..bolt_hole, position_tolerance: 220, earns_bonus: false }
  ahead = Made { ahead: 11 }
  holes = [Made { outward: 110, ahead: 1 }, ahead, ahead, ahead]
  var made = ring(holes, callout, rotation: each(0.0, 0.02, 180.0), radius: 1_200_000)
  made.drawing.datums.clocking = Point { x: 0, y: 1_200_000 }
  made.measurements.datums.clocking = Point { x: -1, y: 1_200_000 }
  expect made.report().verdict == :accept
}

// Turning to save a part, with the fewest cuts.

test "one hole is reworked, when sharing its error out would cut all four" {
  report = ring([Made { ahead: 250 }, good, good, good], rotation: 1.0).report()

  // Errors of 210 and just over 290 leave the same margin on the uncut holes and on the cut one.
  expect findings(report) == [enlarge_to(8091), :pass, :pass, :pass]
}

test "every hole is reworked, however many there are, when that's what it takes to save the part" {
  var made = List.filled(each(4, 8, 24, 200, 1000), good)
  made[0] = Made { ahead: 290 }
  report = ring(made, rotation: 1.0).report()
  expect report.verdict == :rework
  expect findings(report).all(finding => finding is :enlarge(_))
}

test "more holes are cut, if cutting one would leave too narrow a range" {
  made = [Made { ahead: 259 }, good, good, good]
  expect findings(ring(made, rotation: 1.0).report()) == [enlarge_to(8100), :pass, :pass, :pass]

  report = ring(made, Callout { ..bolt_hole, min_rework_range: 20 }, rotation: 1.0).report()
  expect report.verdict == :rework
  expect findings(report).all(finding => finding == enlarge_to(8059) or finding == enlarge_to(8060))
}

// A turn shares the stray hole's error between it and the others. Their errors add up to just over
// twice its distance, since it's also a little too far out.
test "a part goes to review only if no sharing of the error leaves wide enough ranges" {
  (ahead, range) = (each(215..305), each(0, 1, 20, 79, 80, 81, 100))
  (if_uncut, if_cut) = (220, 300 - range)
  callout = Callout { ..bolt_hole, min_rework_range: range }
  report = ring([Made { ahead }, good, good, good], callout, rotation: 1.0).report()
  cut = findings(report).count(finding => finding is :enlarge(_))
  if 2 * ahead < 2 * if_uncut {
    expect report.verdict == :accept
  } else if 2 * ahead < if_cut + if_uncut {
    expect (report.verdict, cut) == (:rework, 1)
  } else if 2 * ahead < 2 * if_cut {
    expect (report.verdict, cut) == (:rework, 4)
  } else {
    expect report.verdict == :engineering_review
  }
}

test "no good hole is cut to favor undersized ones, which have to be cut anyway" {
  small = Made { diameter: 7999, ahead: 240 }
  report = ring([small, small, small, good], rotation: 1.0).report()
  expect findings(report) == [enlarge_to(8081), enlarge_to(8081), enlarge_to(8081), :pass]
}

test "an undersized hole's margin counts at its largest size" {
  other = Made { diameter: 8021 }
  report = ring([Made { diameter: 7999, ahead: 100 }, other, other, other], rotation: 1.0).report()

  // Errors of 139.5 and 60.5 leave the same margin, against the 300 and 221 that are allowed.
  expect errors(report) == [140, 61, 61, 61]
}

test "an undersized hole's margin counts at its largest size less its least rework range" {
  other = Made { diameter: 8021 }
  made = [Made { diameter: 7999, ahead: 100 }, other, other, other]
  callout = Callout { ..bolt_hole, min_rework_range: 20 }

  // Errors of 129.5 and 70.5 leave the same margin, against the 280 and 221 that are allowed.
  expect errors(ring(made, callout, rotation: 1.0).report()) == [130, 71, 71, 71]
}

test "a hole that has no room for a cut is turned to pass, and the others are cut instead" {
  made = [Made { diameter: 8070, ahead: 250 }, good, good, good]
  callout = each(bolt_hole, borable)
  with_room = ring(made, Callout { ..callout, min_cut: 30 }, rotation: 1.0).report()
  expect findings(with_room) == [enlarge_to(8100), :pass, :pass, :pass]

  report = ring(made, Callout { ..callout, min_cut: 31 }, rotation: 1.0).report()
  expect findings(report) == [:pass, enlarge_to(8066), enlarge_to(8066), enlarge_to(8066)]
}

test "the pattern is turned to pass a dowel hole, even if the bolt holes then have to be cut" {
  (ahead, verdict, bolt_finding) =
    each((100, Verdict.accept, Finding.pass), (140, Verdict.rework, enlarge_to(8080)))
  var made = ring([Made { ahead }, good, good, good], borable_with_least_cut, rotation: 1.0)
  made.drawing.holes[0].callout = Callout {
    ..bolt_hole,
    position_tolerance: 20,
    earns_bonus: false,
  }

  report = made.report()
  expect report.verdict == verdict
  expect findings(report) == [:pass, bolt_finding, bolt_finding, bolt_finding]
  expect report.holes[0].judgment.position_margin == 19
  if verdict == :accept { expect report.position_margin == 19 }
}

test "a hole keeps its center if that cuts no more holes, and is bored if that cuts fewer" {
  made = [Made { ahead: 259 }, good, good, good]
  expect findings(ring(made, borable, rotation: 1.0).report())
    == [enlarge_to(8100), :pass, :pass, :pass]

  // Errors of just over 309 and 209 leave the same margin, against the 320 and 220 that are
  // allowed.
  report = ring(made, Callout { ..borable, min_rework_range: 20 }, rotation: 1.0).report()
  expect findings(report) == [bore_to(23, 8076), :pass, :pass, :pass]
  expect errors(report) == [310, 210, 210, 210]
}

test "every other hole is bored, however many there are, to leave one uncut" {
  var made = List.filled(each(4, 200, 1000), Made { diameter: 7000, ahead: 500 })
  made[0] = good
  found = findings(ring(made, borable, rotation: 1.0).report())
  expect found[0] == :pass and found[1..].all(finding => finding is :bore(_))
}

test "every hole is bored, however many there are, when that's what it takes to save the part" {
  var made = List.filled(each(4, 200, 1000), good)
  made[0] = Made { ahead: 350 }
  expect ring(made, rotation: 1.0).report().verdict == :engineering_review
  expect findings(ring(made, borable, rotation: 1.0).report()).all(finding => finding is :bore(_))
}

// Turning a part that can't be saved.

test "a stray hole doesn't drag the others out of position" {
  report = ring([good, Made { ahead: 2000 }, good, good], rotation: 1.0).report()
  expect findings(report) == [:pass, :out_of_position, :pass, :pass]
  expect report.alignment.pattern_rotation_degrees == 0.0
}

test "an oversized hole is fitted with the rest, and still sends the part to review" {
  report = ring([Made { diameter: 8101, ahead: 200 }, good, good, good], rotation: 1.0).report()

  // Errors of 240 and 160 leave the same margin, against the 300 and 220 that are allowed.
  expect (report.verdict, report.size_margin, report.position_margin)
    == (:engineering_review, -1, 60)
}

test "an undersized hole that has no room for a cut turns the others as the smallest size would" {
  made = [Made { diameter: 7999, ahead: 200 }, good, good, good]
  report = ring(made, Callout { ..bolt_hole, min_cut: 102 }, rotation: 1.0).report()
  expect findings(report) == [:undersized, :pass, :pass, :pass]

  // Errors of just over 190 and 210 leave the same margin, against the 200 and 220 that are
  // allowed.
  expect (report.verdict, report.position_margin) == (:engineering_review, 9)
}

test "an undersized hole with no room for a cut is fitted with the rest" {
  callout = Callout { ..bolt_hole, max_diameter: 8015, min_cut: 20 }
  other = Made { diameter: 8010 }
  holes = [Made { diameter: 7999, ahead: 150 }, other, other, other]
  report = ring(holes, callout, rotation: 1.0).report()
  expect report.verdict == :engineering_review
  expect findings(report) == [:undersized, :pass, :pass, :pass]
  expect errors(report) == [145, 155, 155, 155]
  expect report.holes.all(each => each.judgment.position_margin == 55)
  expect report.best_position_margin == 55
}

test "a ring of undersized holes with no room for a cut is still turned into line" {
  callout = Callout { ..bolt_hole, min_cut: 102 }
  report = ring([Made { diameter: 7999, ahead: 200 }; 4], callout, rotation: 1.0).report()
  expect findings(report) == [:undersized; 4]
  expect errors(report) == [1; 4]
}

test "a ring of the wrong size is still turned into line, so that its errors make sense" {
  report = ring([Made { outward: 500, ahead: 2000 }; 4], rotation: 180.0).report()
  expect errors(report) == [1010; 4]
}

test "a ring that's drawn in the wrong units is still turned into line" {
  report = ring([Made { outward: 5_600_000, ahead: 4_500_000 }; 4], rotation: 180.0).report()

  // The holes are 7.5 m from the center, and should be 0.4 m from it.
  expect errors(report) == [14_200_000; 4]
}

test "a hole that's as far off as any can be is still turned toward its place" {
  far = hole.max_length
  drawing = Drawing {
    datums: Datums { center: Point { x: -far, y: -far }, clocking: Point { x: 0, y: -far } },
    max_rotation_degrees: 1.0,
    clocking_distance_tolerance: far,
    callout: bolt_hole,
    holes: [DrawnHole { id: "1", x: far, y: far }],
  }

  report = inspect(drawing, Measurements {
    datums: Datums { center: Point { x: far - 1, y: far }, clocking: Point { x: far, y: far } },
    holes: [MeasuredHole { id: "1", x: -far, y: -far, diameter: 8020 }],
  })

  // It's straight across the center from its place, so either way is nearer.
  expect report.alignment.pattern_rotation_degrees.abs() == 1.0
  expect errors(report) == [113_132_776]
}
