// When a hole is bored off center, how far, and to what size.
import server/scenarios
import /acceptance { Aim, Callout, DrawnHole, MeasuredHole }
import ./helpers/command { expect_bore, run_on }
import ./helpers/samples {
  Made, bolt_hole, borable, borable_with_least_cut, bore_to, errors, findings, good, ring,
}

// A ring where H1 is too far out for enlarging to save it.
const stray_h1 = [Made { outward: 160 }, good, good, good]

test "a hole keeps its center unless its own callout gives a boring accuracy" with scenarios {
  var not_inherited = ring(stray_h1, borable)
  not_inherited.drawing.holes[0].callout = bolt_hole
  held = run_on(each(ring(stray_h1), not_inherited))
  expect held.exit_code == 4 and held.stdout.contains("-100  out of position\n")

  var permitted = ring(stray_h1)
  permitted.drawing.holes[0].callout = Callout { ..bolt_hole, boring_accuracy: 0 }
  expect run_on(permitted).stdout.contains("25 off center to 8072..8100\n")
}

test "a boring accuracy may be from 0 to 10 m" with scenarios {
  (boring_accuracy, exit_code) = each((0, 3), (10_000_000, 4))
  expect run_on(ring(stray_h1, Callout { ..bolt_hole, boring_accuracy })).exit_code == exit_code
}

test "a rework that needs no bore reads as it would if none were permitted" with scenarios {
  holes = [Made { outward: 150 }, good, good, good]
  outcome = run_on(ring(holes, borable))
  expect outcome.stdout.starts_with("REWORK: enlarge the marked holes about their present")
  expect outcome.stdout.contains("enlarge to 8100..8100\n")
  expect outcome == run_on(ring(holes))
}

test "an oversized hole isn't bored" with scenarios {
  held = run_on(ring([Made { diameter: 8101, outward: 160 }, good, good, good], borable))
  expect held.exit_code == 4 and held.stdout.contains("-20  oversized\n")
  expect not held.stdout.lower_ascii().contains("bore")
}

// The ring lies just as it's drawn, so both aims are the same.
fn expect_h1_bored(h1: Made, callout: Callout, finding: Str, aim: Str) {
  outcome = run_on(ring([h1, good, good, good], callout))
  expect_bore(outcome, "bore {finding}", "Bore H1 at {aim} as measured, or {aim} on the datums")
}

test "a bore moves straight toward the true position" with scenarios {
  wide_range = Callout { ..borable, min_rework_range: 20 }
  no_bonus = Callout { ..borable, earns_bonus: false }
  pilot = Made { diameter: 5000, outward: 300, ahead: 400 }
  (h1, callout, finding, aim) = each(
    (Made { outward: 161 }, borable, "26 off center to 8082..8100", "(400135, 0)"),
    (Made { outward: 180 }, borable, "35 off center to 8100..8100", "(400145, 0)"),
    (Made { outward: -96, ahead: 128 }, borable, "25 off center to 8080..8100", "(399919, 108)"),
    (Made { outward: 150 }, wide_range, "20 off center to 8070..8100", "(400130, 0)"),
    (Made { outward: 120 }, no_bonus, "25 off center to 8080..8100", "(400095, 0)"),
    (pilot, no_bonus, "500 off center to 8000..8100", "(400000, 0)"),
  )

  expect_h1_bored(h1, callout, finding, aim)
}

test "a bore leaves the least cut on the wall that it moves away from" with scenarios {
  (min_cut, earns_bonus, outward, diameter, finding, aim) = each(
    (20, true, 160, 8020, "20 off center to 8090..8100", "(400140, 0)"),
    (0, true, 160, 8020, "25 off center to 8080..8100", "(400135, 0)"),
    (40, true, 160, 8020, "15 off center to 8100..8100", "(400145, 0)"),
    (20, false, 101, 8020, "6 off center to 8062..8100", "(400095, 0)"),
    (31, false, 101, 8020, "6 off center to 8073..8100", "(400095, 0)"),
    (20, true, 160, 5000, "160 off center to 8000..8100", "(400000, 0)"),
  )

  callout = Callout { ..borable, earns_bonus, min_cut }
  expect_h1_bored(Made { diameter, outward }, callout, finding, aim)
}

test "a part goes to review if no move leaves the least cut on the far wall" with scenarios {
  held = run_on(ring(stray_h1, Callout { ..borable, min_cut: each(41, 70) }))
  expect held.exit_code == 4 and held.stdout.contains("-100  out of position\nH2 ")
}

test "a hole that's drawn at the center is bored toward it, and doesn't turn the pattern" {
  var made = ring([good; 4], borable_with_least_cut, rotation: each(0.0, 180.0))
  made.drawing.holes.push(DrawnHole { id: "H5", x: 0, y: 0 })
  made.measurements.holes.push(MeasuredHole { id: "H5", x: 96, y: 128, diameter: 8020 })
  report = made.report()
  expect (report.verdict, report.alignment.pattern_rotation_degrees) == (:rework, 0.0)
  expect (errors(report)[4], findings(report)[4]) == (320, bore_to(20, 8090))
  expect report.holes[4].bore_as_measured == Aim { x: 84, y: 112 }
  expect report.holes[4].bore_on_datums == Aim { x: 84, y: 112 }
}
