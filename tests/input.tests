// Files that are malformed, or that don't describe the same holes, get no verdict.
import server/scenarios
import /acceptance { Point }
import ./helpers/command {
  drawing_file, measurements_file, refusal, rewritten, run_on, run_on_files, with_callout_field,
}
import ./helpers/examples { example_drawing, good_part }
import ./helpers/samples { borable_with_least_cut, good, origin, ring }

test "a drawing that makes no sense gets no verdict" with scenarios {
  rotation = `"max_rotation_degrees": 0.02`
  tolerance = `"position_tolerance": 200`
  clocking = `"clocking": { "x": 0, "y": 380000 }`
  (written, mistake, message) = each(
    (
      `"min_diameter": 8000`,
      `"min_diameter": 8200`,
      `"callout": min_diameter is above max_diameter`,
    ),
    (rotation, `"max_rotation_degrees": -0.02`, `"max_rotation_degrees": must be 0.0 to 180.0`),
    (rotation, `"max_rotation_degrees": 180.5`, `"max_rotation_degrees": must be 0.0 to 180.0`),
    (rotation, `"max_rotation_degrees": "NaN"`, `"max_rotation_degrees": must be 0.0 to 180.0`),
    (`, "earns_bonus": true`, "", `"callout.earns_bonus": is needed`),
    (
      clocking,
      `"clocking": { "x": 0, "y": 0 }`,
      `"datums": the clocking feature is at the center, so it gives no direction`,
    ),
    (
      clocking,
      `"clocking": null`,
      "without a clocking feature, max_rotation_degrees has to be 180",
    ),
    (
      `"holes"`,
      `"clocking_distance_tolerance": -1, "holes"`,
      `"clocking_distance_tolerance": must be 0 to 10000000`,
    ),
    (
      `"holes"`,
      `"clocking_distance_tolerance": 10000001, "holes"`,
      `"clocking_distance_tolerance": must be 0 to 10000000`,
    ),
    (tolerance, `"position_tolerance": -1`, `"callout.position_tolerance": must be 0 to 10000000`),
    (
      tolerance,
      `"position_tolerance": 10000001`,
      `"callout.position_tolerance": must be 0 to 10000000`,
    ),
    (`"id": "H1"`, `"id": ""`, `"holes[0].id": can't be empty`),
    (`"x": 412000`, `"x": 10000001`, `"holes[0].x": must be -10000000 to 10000000`),
    (
      `"id": "H1"`,
      `"id": "H1", "calout": 1`,
      `"holes[0]": line 6: calout isn't allowed here. Did you mean callout?`,
    ),
  )

  expect run_on_files(rewritten(example_drawing, written, mistake), good_part)
    == refusal("drawing: {message}")
}

test "a callout's optional field gets no verdict if it's out of range" with scenarios {
  (field, message) = each(
    (`"min_rework_range": -1`, `"callout.min_rework_range": must be 0 to 10000000`),
    (
      `"min_rework_range": 101`,
      `"callout": min_rework_range is more than max_diameter less min_diameter`,
    ),
    (`"boring_accuracy": -1`, `"callout.boring_accuracy": must be 0 to 10000000`),
    (`"boring_accuracy": 10000001`, `"callout.boring_accuracy": must be 0 to 10000000`),
    (`"min_cut": -1`, `"callout.min_cut": must be 0 to 10000000`),
    (`"min_cut": 10000001`, `"callout.min_cut": must be 0 to 10000000`),
    (`"min_cut": 2.5`, `"callout.min_cut": must be a whole number`),
  )

  drawing = with_callout_field(example_drawing, field)
  expect run_on_files(drawing, good_part) == refusal("drawing: {message}")
}

test "a drawing with no holes isn't accepted by default" with scenarios {
  expect run_on_files(example_drawing.cut('[').0 + "[] }", good_part.cut('[').0 + "[] }")
    == refusal("drawing: the drawing has no holes")
}

test "a diameter that's inexact, ambiguous or impossible gets no verdict" with scenarios {
  (mistake, message) = each(
    (`"diameter": 8100.4`, "must be a whole number"),
    (`"diameter": 8031.0`, "must be a whole number, without a point"),
    (`"diameter": 8101, "diameter": 8031`, "appears twice"),
    (`"diameter": 0`, "must be 1 to 10000000"),
    (`"diameter": 10000001`, "must be 1 to 10000000"),
  )

  expect run_on_files(example_drawing, rewritten(good_part, `"diameter": 8031`, mistake))
    == refusal(`part: "holes[0].diameter": ` + message)
}

test "a measured hole with an unknown field gets no verdict" with scenarios {
  made = ring([good; 4], borable_with_least_cut)
  with_depth = rewritten(measurements_file(made), `"id":"H1"`, `"id":"H1","depth":5`)
  expect run_on_files(drawing_file(made), with_depth)
    == refusal(`part: "holes[0]": line 1: the name at column 86 isn't allowed here`)
}

test "a damaged file gets a verdict or a refusal, and never a crash" (position: u16, new_byte: u8?)
    with scenarios {
  var damaged = copy good_part.bytes
  index = Int(position) % damaged.size
  if new_byte is some(byte) { damaged[index] = byte } else { damaged.truncate(index) }
  outcome = run_on_files(example_drawing, damaged)
  expect outcome.exit_code is 0 | 2 | 3 | 4
  expect outcome.stdout.is_empty() == (outcome.exit_code == 2)
}

test "a hole that isn't drawn once and measured once is named in the refusal" with scenarios {
  expect run_on_files(rewritten(example_drawing, "H8", "H7"), good_part)
    == refusal("hole H7 is on the drawing twice")
  expect run_on_files(example_drawing, rewritten(good_part, "H8", "H7"))
    == refusal("hole H7 was measured twice")
  expect run_on_files(example_drawing, rewritten(good_part, "H8", "H9"))
    == refusal("hole H9 was measured, but isn't on the drawing")

  one_more = rewritten(example_drawing, `"holes": [`, `"holes": [{ "id": "H9", "x": 0, "y": 0 },`)
  expect run_on_files(one_more, good_part) == refusal("hole H9 wasn't measured")
}

test "a missing hole is reported before any fault in the clocking feature" with scenarios {
  var made = ring([good; 4], borable_with_least_cut)
  made.measurements.holes.truncate(3)
  made.measurements.datums.clocking = each(none, origin, Point { x: 0, y: 480_000 })
  expect run_on(made) == refusal("hole H4 wasn't measured")
}
