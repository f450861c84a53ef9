// When a hole is bored off center, how far, and to what size.
import /acceptance { Aim, DrawnHole, MeasuredHole }
import ./helpers/samples { borable_with_least_cut, bore_to, errors, findings, good, ring }

test "a hole that's drawn at the center is bored toward it, and doesn't turn the pattern" {
  var made = ring([good; 4], borable_with_least_cut, rotation: each(0.0, 180.0))
  made.drawing.holes.push(DrawnHole { id: "H5", x: 0, y: 0 })
  made.measurements.holes.push(MeasuredHole { id: "H5", x: 96, y: 128, diameter: 8020 })
  report = made.report()
  expect (report.verdict, report.alignment.pattern_rotation_degrees) == (:rework, 0.0)
  expect (errors(report)[4], findings(report)[4]) == (320, bore_to(20, 8090))
  expect report.holes[4].bore_as_measured == Aim { x: 84, y: 112 }
  expect report.holes[4].bore_on_datums == Aim { x: 84, y: 112 }
}
