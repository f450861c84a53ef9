// What the command prints for each verdict, as text and as JSON, and its exit code.
import json
import server/scenarios { CommandResult }
import /acceptance { Drawing, Measurements, Report, inspect }
import ./helpers/command { run_on, run_on_files }
import ./helpers/examples { example_drawing, good_part, lost_part, reworkable_part }
import ./helpers/samples { Made, borable, borable_with_least_cut, good, ring }

test "the report gives the verdict, the margins and the holes to enlarge" with scenarios {
  expected = """
    REWORK: enlarge the marked holes about their present centers
    Least margins, in micrometers: size -12, position -36
    Rotation, in degrees: -1.299935 to the datums, then -0.013731 to fit the pattern

    hole  diameter  above min  below max  position  bonus  margin  finding
    H1        8031         31         69        25     31     206  pass
    H2        8044         44         56        46     44     198  pass
    H3        7988        -12        112        67      0     133  enlarge to 8000..8100
    H4        8052         52         48        41     52     211  pass
    H5        8038         38         62        52     38     186  pass
    H6        8021         21         79       257     21     -36  enlarge to 8057..8100
    H7        8035         35         65        56     35     179  pass
    H8        8029         29         71        36     29     193  pass

    """

  expect run_on_files(example_drawing, reworkable_part)
    == CommandResult { exit_code: 3, stdout: expected }
}

test "a rework with a bore has its own heading, and gives the hole as measured" with scenarios {
  expected = """
    REWORK: cut the marked holes, off center where shown
    Least margins, in micrometers: size 20, position -100
    Rotation, in degrees: 0.000000 to the datums, then 0.000000 to fit the pattern

    hole  diameter  above min  below max  position  bonus  margin  finding
    H1        8020         20         80       320     20    -100  bore 25 off center to 8080..8100
    H2        8020         20         80         0     20     220  pass
    H3        8020         20         80         0     20     220  pass
    H4        8020         20         80         0     20     220  pass

    Bore H1 at (400135, 0) as measured, or (400135, 0) on the datums

    """

  expect run_on(ring([Made { outward: 160 }, good, good, good], borable))
    == CommandResult { exit_code: 3, stdout: expected }
}

test "each verdict has its own exit code" with scenarios {
  accepted = run_on_files(example_drawing, good_part)
  expect accepted.exit_code == 0 and accepted.stdout.starts_with("ACCEPT\n")

  held = run_on_files(example_drawing, lost_part)
  expect held.exit_code == 4 and held.stdout.starts_with("ENGINEERING REVIEW: ")
  expect held.stdout.contains("257  oversized\n")
  expect held.stdout.contains("-145  out of position\n")
}

test "a report for review shows what could be enlarged, but says not to cut" with scenarios {
  lines = run_on_files(example_drawing, lost_part).stdout.lines().map(line => "{line}")
  expect lines[0] == "ENGINEERING REVIEW: enlarging can't save this part, so cut nothing yet"
  expect lines.any(line => line.starts_with("H3 ") and line.ends_with("enlarge to 8000..8100"))
}

test "a report for review keeps its heading, and shows its bores" with scenarios {
  held = run_on(ring([Made { outward: 160 }, Made { diameter: 8101 }, good, good], borable))
  expect held.exit_code == 4
  expect held.stdout.starts_with(
    "ENGINEERING REVIEW: enlarging can't save this part, so cut nothing yet\n"
  )
  expect held.stdout.contains("-100  bore 25 off center to 8080..8100\n")
  expect held.stdout.ends_with(
    "\n\nBore H1 at (400135, 0) as measured, or (400135, 0) on the datums\n"
  )
}

test "bores are listed in the drawing's order, one to a line, whatever their ids" with scenarios {
  stray = Made { outward: 160 }
  var made = ring([stray, good, good, stray], borable)
  for (i, id) in [(0, "H4\nA"), (3, "H1")] {
    made.drawing.holes[i].id = id
    made.measurements.holes[i].id = id
  }

  made.drawing.holes.swap(0, 3)
  expect run_on(made).stdout.ends_with(
    "\n\nBore H1 at (0, -400135) as measured, or (0, -400135) on the datums\n"
      + "Bore H4\u{FFFD}A at (400135, 0) as measured, or (400135, 0) on the datums\n"
  )
}

test "--json prints the library's whole report" with scenarios {
  report =
    inspect(json.decode<Drawing>(example_drawing), json.decode<Measurements>(reworkable_part))
  outcome = run_on_files(example_drawing, reworkable_part, "--json")
  expect outcome.exit_code == 3
  expect json.decode<Report>(outcome.stdout) == report
  expect outcome.stdout.starts_with(`{"verdict":"rework","size_margin":-12,"position_margin":-36,`)
  expect outcome.stdout.contains(`{"type":"enlarge","min_diameter":8057,"max_diameter":8100}`)
}

test "--json prints an accepted part on one line, with no aims or best margin" with scenarios {
  expected = `{"verdict":"accept","size_margin":20,"position_margin":220,`
    + `"alignment":{"measured_center":{"x":0,"y":0},"drawn_center":{"x":0,"y":0},`
    + `"datum_rotation_degrees":0,"pattern_rotation_degrees":0},`
    + `"holes":[{"id":"H1","judgment":{"finding":{"type":"pass"},"diameter":8020,`
    + `"margin_above_min":20,"margin_below_max":80,"position_error":0,"bonus":20,`
    + `"position_margin":220}}]}`

  expect run_on(ring([good], borable_with_least_cut), "--json")
    == CommandResult { exit_code: 0, stdout: expected + "\n" }
}

test "--json gives a review's margins, and the type of each finding" with scenarios {
  holes = [
    Made { outward: 160 },
    Made { outward: 111 },
    Made { diameter: 8101 },
    Made { outward: 200 },
  ]
  held = run_on(ring(holes, borable_with_least_cut), "--json")
  expect held.exit_code == 4
  expect held.stdout.starts_with(
    `{"verdict":"engineering_review","size_margin":-1,"position_margin":-180,`
      + `"best_position_margin":-180,`
  )

  printed = json.parse(held.stdout)
  expect printed.at("holes")
      .items()
      .map(hole => hole.at("judgment").at("finding").at("type").text())
    == ["bore", "enlarge", "oversized", "out_of_position"]
}
