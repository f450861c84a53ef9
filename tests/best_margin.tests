// The best position margin, which only a report for review has.
import server/scenarios
import /acceptance { Callout }
import ./helpers/command { run_on }
import ./helpers/samples { Made, bolt_hole, borable, findings, good, ring }

test "a report for review gives the best margin that the drawing's rotation would allow" {
  stray = [Made { ahead: 1000 }, good, good, good]
  report = ring(stray, rotation: 1.0).report()
  expect findings(report) == [:out_of_position, :pass, :pass, :pass]
  expect (report.position_margin, report.best_position_margin) == (-1780, -781)
  expect ring(stray).report().best_position_margin == -1780

  // This turn brings it 69.8 micrometers nearer.
  expect ring(stray, rotation: 0.01).report().best_position_margin == -1641
}

test "the best margin takes each hole at its measured size, whatever rework might do" {
  oversized = ring([Made { diameter: 8101 }, good, good, good], rotation: 1.0).report()
  expect (oversized.verdict, oversized.best_position_margin) == (:engineering_review, 220)

  // Errors of just over 990 and 1010 leave the same margin, against the 200 and 220 that are
  // allowed.
  undersized = [Made { diameter: 7990, ahead: 1000 }, good, good, good]
  expect ring(undersized, Callout { ..bolt_hole, min_rework_range: each(0, 20) }, rotation: 1.0)
      .report().best_position_margin
    == -791

  narrow = [Made { outward: 140, ahead: 5 }, good, good, good]
  expect ring(narrow, Callout { ..bolt_hole, min_rework_range: 20 }).report().best_position_margin
    == -61
}

test "a report for acceptance or rework has no best margin" {
  expect ring([each(good, Made { diameter: 7990 }), good], rotation: 1.0)
      .report().best_position_margin
    is none
}

test "a report for review prints the best position margin after the least margins" with scenarios {
  // Every hole is 160 too far along the x axis.
  holes = [Made { outward: 160 }, Made { ahead: -160 }, Made { outward: -160 }, Made { ahead: 160 }]
  off_center = ring(holes, rotation: 1.0)
  held = run_on(off_center)
  lines = held.stdout.lines()
  expect held.exit_code == 4
  expect lines[1] == "Least margins, in micrometers: size 20, position -420"
  expect lines[2] == "Best position margin at any permitted rotation, in micrometers: -100"
  expect lines[3].starts_with("Rotation")
  expect run_on(off_center, "--json").stdout
    .contains(`"position_margin":-420,"best_position_margin":-100,`)

  as_drawn = ring([good; 4], rotation: 1.0)
  expect not run_on(as_drawn).stdout.contains("Best")
  expect not run_on(as_drawn, "--json").stdout.contains("best")
}

test "a hole that's beyond a bore's reach has its best margin as measured" with scenarios {
  held = run_on(ring([Made { outward: 180, ahead: 5 }, good, good, good], borable))
  expect held.exit_code == 4 and held.stdout.contains("-141  out of position\n")
  expect held.stdout.contains("at any permitted rotation, in micrometers: -141\n")
}
