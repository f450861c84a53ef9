// A part that's cut as its report says is then accepted.
import server/scenarios
import /acceptance { MeasuredHole }
import ./helpers/command { run_on }
import ./helpers/samples { Made, borable_with_least_cut, good, ring }

test "a part is accepted once one hole is bored and another is enlarged, as told" with scenarios {
  var made =
    ring([Made { outward: 160 }, Made { outward: 111 }, good, good], borable_with_least_cut)
  told = run_on(made)
  expect told.exit_code == 3
  expect told.stdout.starts_with("REWORK: cut the marked holes, off center where shown\n")
  expect told.stdout.contains("  bore 20 off center to 8090..8100\nH2 ")
  expect told.stdout.contains("  enlarge to 8040..8100\nH3 ")
  expect told.stdout.ends_with(
    "\n\nBore H1 at (400140, 0) as measured, or (400140, 0) on the datums\n"
  )

  made.measurements.holes[0] = MeasuredHole { id: "H1", x: 400_140, y: 4, diameter: 8090 }
  made.measurements.holes[1].diameter = 8040
  cut = run_on(made)
  expect cut.exit_code == 0
  expect cut.stdout.starts_with("ACCEPT\nLeast margins, in micrometers: size 10, position 9\n")
}
