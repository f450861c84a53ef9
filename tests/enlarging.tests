// The range to which a hole is enlarged, and what its callout's least rework range and least cut do
// to that.
import /acceptance { Callout, Finding, Verdict }
import ./helpers/samples { Made, bolt_hole, enlarge_to, errors, findings, good, ring }

test "a range that's too narrow sends the part to review, unless the hole passes as it stands" {
  (first, error, finding, verdict) = each(
    (Made { outward: 140 }, 280, enlarge_to(8080), Verdict.rework),
    (Made { outward: 140, ahead: 5 }, 281, Finding.out_of_position, Verdict.engineering_review),
    (Made { diameter: 8095, outward: 147 }, 294, Finding.pass, Verdict.accept),
    (
      Made { diameter: 8095, outward: 148 },
      296,
      Finding.out_of_position,
      Verdict.engineering_review,
    ),
  )

  report = ring([first, good, good, good], Callout { ..bolt_hole, min_rework_range: 20 }).report()
  expect (errors(report)[0], findings(report)[0], report.verdict) == (error, finding, verdict)
}
