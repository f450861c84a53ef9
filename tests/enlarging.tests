// The range to which a hole is enlarged, and what its callout's least rework range and least cut do
// to that.
import server/scenarios { CommandResult }
import /acceptance { Callout, Finding, Tolerance, Verdict }
import ./helpers/command {
  drawing_file, measurements_file, run_on, run_on_files, with_callout_field,
}
import ./helpers/samples { Made, bolt_hole, enlarge_to, errors, findings, good, ring }

// Checks that the part goes to rework, and that just H1 is cut, with a row that ends like this.
fn expect_h1_enlarged(outcome: CommandResult, row_end: Str) {
  expect outcome.exit_code == 3 and outcome.stdout.count("  pass\n") == 3
  expect outcome.stdout.contains("  {row_end}\nH2 ")
}

// The least rework range.

test "a range that's too narrow sends the part to review, unless the hole passes as it stands" {
  (first, error, finding, verdict) = each(
    (Made { outward: 140 }, 280, enlarge_to(8080), Verdict.rework),
    (Made { outward: 140, ahead: 5 }, 281, Finding.out_of_position, Verdict.engineering_review),
    (Made { diameter: 8095, outward: 147 }, 294, Finding.pass, Verdict.accept),
    (
      Made { diameter: 8095, outward: 148 },
      296,
      Finding.out_of_position,
      Verdict.engineering_review,
    ),
  )

  report = ring([first, good, good, good], Callout { ..bolt_hole, min_rework_range: 20 }).report()
  expect (errors(report)[0], findings(report)[0], report.verdict) == (error, finding, verdict)
}

test "a least rework range may be as wide as the size limits" with scenarios {
  callout = Callout { ..bolt_hole, min_rework_range: 100 }
  made = ring([Made { diameter: 7990 }, good, good, good], callout, rotation: 1.0)
  expect_h1_enlarged(run_on(made), "enlarge to 8000..8100")
}

test "a hole's own callout doesn't take the pattern's least rework range" with scenarios {
  callout = Callout { ..bolt_hole, min_rework_range: 20 }
  var made = ring([Made { outward: 150 }, good, good, good], callout, rotation: 1.0)
  expect run_on(made).exit_code == 4

  made.drawing.holes[0].callout = bolt_hole
  expect run_on(made).exit_code == 3
}

// The least cut.

fn with_least_cut(min_cut: Tolerance) -> Callout { Callout { ..bolt_hole, min_cut } }

// A ring where H1 would pass if it were 2 larger.
const marginal_h1 = [Made { outward: 111 }, good, good, good]

test "a range leaves the least cut, and the hole is still described as measured" with scenarios {
  expected = """
    REWORK: enlarge the marked holes about their present centers
    Least margins, in micrometers: size 20, position -2
    Rotation, in degrees: 0.000000 to the datums, then 0.000000 to fit the pattern

    hole  diameter  above min  below max  position  bonus  margin  finding
    H1        8020         20         80       222     20      -2  enlarge to 8040..8100
    H2        8020         20         80         0     20     220  pass
    H3        8020         20         80         0     20     220  pass
    H4        8020         20         80         0     20     220  pass

    """

  made = ring(marginal_h1, with_least_cut(20))
  expect run_on(made) == CommandResult { exit_code: 3, stdout: expected }
  expect run_on(made, "--json").stdout
    .contains(`{"type":"enlarge","min_diameter":8040,"max_diameter":8100}`)
}

test "there's no least cut unless a hole's own callout gives one" with scenarios {
  left_out = ring(marginal_h1)
  expect_h1_enlarged(run_on(left_out), "-2  enlarge to 8022..8100")

  zero = with_callout_field(drawing_file(left_out), `"min_cut": 0`)
  expect_h1_enlarged(run_on_files(zero, measurements_file(left_out)), "-2  enlarge to 8022..8100")

  var not_inherited = ring(marginal_h1, with_least_cut(20))
  not_inherited.drawing.holes[0].callout = bolt_hole
  expect_h1_enlarged(run_on(not_inherited), "-2  enlarge to 8022..8100")

  var given = ring(marginal_h1)
  given.drawing.holes[0].callout = with_least_cut(20)
  expect_h1_enlarged(run_on(given), "-2  enlarge to 8040..8100")
}

test "a hole that passes needs no cut" with scenarios {
  callout = with_least_cut(each(20, 10_000_000))
  outcome = run_on(ring([Made { outward: 110 }, good, good, good], callout))
  expect outcome.exit_code == 0 and outcome.stdout.starts_with("ACCEPT\n")
}

test "a least cut raises a range's start only if that's too low" with scenarios {
  (min_cut, h1, range) = each(
    (20, Made { outward: 120 }, "8040..8100"),
    (20, Made { outward: 130 }, "8060..8100"),
    (20, Made { diameter: 7999 }, "8019..8100"),
    (20, Made { diameter: 5000 }, "8000..8100"),
    (3050, Made { diameter: 5000 }, "8050..8100"),
  )

  outcome = run_on(ring([h1, good, good, good], with_least_cut(min_cut)))
  expect_h1_enlarged(outcome, "enlarge to {range}")
}

test "a turned pattern's range leaves the least cut" with scenarios {
  (min_cut, range) = each((60, "8080..8100"), (0, "8071..8100"))
  made = ring([Made { ahead: 230 }, good, good, good], with_least_cut(min_cut), rotation: 1.0)
  expect_h1_enlarged(run_on(made), "enlarge to {range}")
}

test "a range in a report for review leaves the least cut" with scenarios {
  holes = [Made { outward: 111 }, Made { diameter: 8101 }, good, good]
  held = run_on(ring(holes, with_least_cut(20)))
  expect held.exit_code == 4
  expect held.stdout.contains("222     20      -2  enlarge to 8040..8100\nH2 ")
}

test "a part goes to review if a hole that fails has no room for the least cut" with scenarios {
  expect_h1_enlarged(run_on(ring(marginal_h1, with_least_cut(80))), "enlarge to 8100..8100")
  held = run_on(ring(marginal_h1, with_least_cut(each(81, 10_000_000))))
  expect held.exit_code == 4 and held.stdout.contains("-2  out of position\nH2 ")
}

// An undersized hole, with size limits that leave room for a cut of 16.

const narrow_limits = Callout { ..bolt_hole, max_diameter: 8015 }
const within_limits = Made { diameter: 8010 }

test "an undersized hole with no room for a cut reads undersized, wherever it is" with scenarios {
  (outward, row_end) =
    each((0, "   0      0     200  undersized"), (200, " 400      0    -200  undersized"))
  holes = [Made { diameter: 7999, outward }, within_limits, within_limits, within_limits]
  made = ring(holes, Callout { ..narrow_limits, min_cut: 20 })
  held = run_on(made)
  expect held.exit_code == 4 and held.stdout.contains("{row_end}\nH2 ")
  expect run_on(made, "--json").stdout
    .contains(`{"id":"H1","judgment":{"finding":{"type":"undersized"},`)
}

test "an undersized hole with room for a cut is enlarged, or is out of position" with scenarios {
  callout = Callout { ..narrow_limits, min_cut: 16 }
  var holes = [Made { diameter: 7999 }, within_limits, within_limits, within_limits]
  expect_h1_enlarged(run_on(ring(holes, callout)), "200  enlarge to 8015..8015")

  holes[0].outward = 200
  held = run_on(ring(holes, callout))
  expect held.exit_code == 4 and held.stdout.contains("-200  out of position\nH2 ")
}
