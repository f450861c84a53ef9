// What the command prints for each verdict, as text and as JSON, and its exit code.
import json
import server/scenarios { CommandResult }
import ./helpers/command { run_on }
import ./helpers/samples { Made, borable_with_least_cut, good, ring }

test "--json prints an accepted part on one line, with no aims or best margin" with scenarios {
  expected = `{"verdict":"accept","size_margin":20,"position_margin":220,`
    + `"alignment":{"measured_center":{"x":0,"y":0},"drawn_center":{"x":0,"y":0},`
    + `"datum_rotation_degrees":0,"pattern_rotation_degrees":0},`
    + `"holes":[{"id":"H1","judgment":{"finding":{"type":"pass"},"diameter":8020,`
    + `"margin_above_min":20,"margin_below_max":80,"position_error":0,"bonus":20,`
    + `"position_margin":220}}]}`

  expect run_on(ring([good], borable_with_least_cut), "--json")
    == CommandResult { exit_code: 0, stdout: expected + "\n" }
}

test "--json gives a review's margins, and the type of each finding" with scenarios {
  holes = [
    Made { outward: 160 },
    Made { outward: 111 },
    Made { diameter: 8101 },
    Made { outward: 200 },
  ]
  held = run_on(ring(holes, borable_with_least_cut), "--json")
  expect held.exit_code == 4
  expect held.stdout.starts_with(
    `{"verdict":"engineering_review","size_margin":-1,"position_margin":-180,`
      + `"best_position_margin":-180,`
  )

  printed = json.parse(held.stdout)
  expect printed.at("holes")
      .items()
      .map(hole => hole.at("judgment").at("finding").at("type").text())
    == ["bore", "enlarge", "oversized", "out_of_position"]
}
