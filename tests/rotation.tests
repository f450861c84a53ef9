// Which rotation is chosen, on rings that can be worked out by hand. src/best_fit.tests compares it
// with a model, on random parts.
import /acceptance { Callout, Finding, Verdict }
import ./helpers/samples {
  Made, bolt_hole, borable_with_least_cut, enlarge_to, findings, good, ring,
}

test "the pattern is turned to pass a dowel hole, even if the bolt holes then have to be cut" {
  (ahead, verdict, bolt_finding) =
    each((100, Verdict.accept, Finding.pass), (140, Verdict.rework, enlarge_to(8080)))
  var made = ring([Made { ahead }, good, good, good], borable_with_least_cut, rotation: 1.0)
  made.drawing.holes[0].callout = Callout {
    ..bolt_hole,
    position_tolerance: 20,
    earns_bonus: false,
  }

  report = made.report()
  expect report.verdict == verdict
  expect findings(report) == [:pass, bolt_finding, bolt_finding, bolt_finding]
  expect report.holes[0].judgment.position_margin == 19
  if verdict == :accept { expect report.position_margin == 19 }
}
