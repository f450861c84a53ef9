// These tests run the real main on a simulated machine.
import server/scenarios { CommandResult, run_command, write_file }

const drawing: Str = embed "../examples/drawing.json"
const good_part: Str = embed "../examples/accept.json"
const reworkable_part: Str = embed "../examples/rework.json"
const lost_part: Str = embed "../examples/review.json"

pub fn with_tool(scene: fn()) { scenarios.run(main, autostart: false, scene) }

fn run_on(drawing_json: [u8], measurements_json: [u8]) -> CommandResult {
  write_file("drawing", drawing_json)
  write_file("part", measurements_json)
  run_command("drawing part")
}

// Four holes on the axes, as a drawing and as a part that's measured just as it's drawn.
const ring_drawing = """
  \{
    "datums": \{ "center": \{ "x": 0, "y": 0 }, "clocking": \{ "x": 0, "y": 380000 } },
    "max_rotation_degrees": 1,
    "callout": \{
      "min_diameter": 8000, "max_diameter": 8100, "position_tolerance": 200, "earns_bonus": true
    },
    "holes": [
      \{ "id": "H1", "x": 400000, "y": 0 },
      \{ "id": "H2", "x": 0, "y": 400000 },
      \{ "id": "H3", "x": -400000, "y": 0 },
      \{ "id": "H4", "x": 0, "y": -400000 }
    ]
  }
  """

const ring_part = """
  \{
    "datums": \{ "center": \{ "x": 0, "y": 0 }, "clocking": \{ "x": 0, "y": 380000 } },
    "holes": [
      \{ "id": "H1", "x": 400000, "y": 0, "diameter": 8020 },
      \{ "id": "H2", "x": 0, "y": 400000, "diameter": 8020 },
      \{ "id": "H3", "x": -400000, "y": 0, "diameter": 8020 },
      \{ "id": "H4", "x": 0, "y": -400000, "diameter": 8020 }
    ]
  }
  """

fn refusal(message: Str) -> CommandResult {
  CommandResult { exit_code: 2, stderr: "acceptance: {message}\n" }
}

test "the report gives the verdict, the margins and the holes to enlarge" with scenarios {
  expected = """
    REWORK: enlarge the marked holes about their present centers
    Least margins, in micrometers: size -12, position -36
    Rotation, in degrees: -1.299935 to the datums, then -0.013731 to fit the pattern

    hole  diameter  above min  below max  position  bonus  margin  finding
    H1        8031         31         69        25     31     206  pass
    H2        8044         44         56        46     44     198  pass
    H3        7988        -12        112        67      0     133  enlarge to 8000..8100
    H4        8052         52         48        41     52     211  pass
    H5        8038         38         62        52     38     186  pass
    H6        8021         21         79       257     21     -36  enlarge to 8057..8100
    H7        8035         35         65        56     35     179  pass
    H8        8029         29         71        36     29     193  pass

    """

  with_tool(() => {
    expect run_on(drawing, reworkable_part) == CommandResult { exit_code: 3, stdout: expected }
  })
}

test "each verdict has its own exit code" with scenarios {
  with_tool(() => {
    accepted = run_on(drawing, good_part)
    expect accepted.exit_code == 0 and accepted.stdout.starts_with("ACCEPT\n")

    held = run_on(drawing, lost_part)
    expect held.exit_code == 4 and held.stdout.starts_with("ENGINEERING REVIEW: ")
    expect held.stdout.contains("257  oversized\n")
    expect held.stdout.contains("-145  out of position\n")
  })
}

test "a report for review shows what could be enlarged, but says not to cut" with scenarios {
  with_tool(() => {
    lines = run_on(drawing, lost_part).stdout.lines().map(line => "{line}")
    expect lines[0] == "ENGINEERING REVIEW: enlarging can't save this part, so cut nothing yet"
    expect lines.any(line => line.starts_with("H3 ") and line.ends_with("enlarge to 8000..8100"))
  })
}

test "a report for review gives the best position margin after the least margins" with scenarios {
  off_center = ring_part
    .replace(`"x": 400000`, `"x": 400160`)
    .replace(`"x": -400000`, `"x": -399840`)
    .replace(`"H2", "x": 0`, `"H2", "x": 160`)
    .replace(`"H4", "x": 0`, `"H4", "x": 160`)

  with_tool(() => {
    held = run_on(ring_drawing, off_center)
    lines = held.stdout.lines()
    expect held.exit_code == 4
    expect lines[1] == "Least margins, in micrometers: size 20, position -420"
    expect lines[2] == "Best position margin at any permitted rotation, in micrometers: -100"
    expect lines[3].starts_with("Rotation")
    expect run_command("--json drawing part").stdout
      .contains(`"position_margin":-420,"best_position_margin":-100,`)

    expect not run_on(ring_drawing, ring_part).stdout.contains("Best")
    expect not run_command("--json drawing part").stdout.contains("best")
  })
}

test "a wrong command line never looks like a verdict" with scenarios {
  with_tool(() => {
    write_file("drawing", drawing)
    write_file("part", good_part)
    outcome = run_command(each("", "drawing", "drawing part part", "--jsno drawing part"))
    expect (outcome.exit_code, outcome.stdout) == (2, "")
  })
}

test "a file that's missing gets no verdict" with scenarios {
  with_tool(() => {
    write_file("drawing", drawing)
    expect run_command("drawing absent") == refusal("absent: no such file or folder")
  })
}

test "--json prints the library's whole report" with scenarios {
  report =
    acceptance.inspect(json.decode<Drawing>(drawing), json.decode<Measurements>(reworkable_part))

  with_tool(() => {
    write_file("drawing", drawing)
    write_file("part", reworkable_part)
    outcome = run_command("--json drawing part")
    expect outcome.exit_code == 3
    expect json.decode<Report>(outcome.stdout) == report
    expect outcome.stdout.starts_with(
      `{"verdict":"rework","size_margin":-12,"position_margin":-36,`
    )
    expect outcome.stdout.contains(`{"type":"enlarge","min_diameter":8057,"max_diameter":8100}`)
  })
}

fn with_rework_range(range: Int) -> Text {
  ring_drawing.replace("true", `true, "min_rework_range": ` + "{range}")
}

test "a least rework range may be as wide as the size limits" with scenarios {
  undersized =
    ring_part.replace(` 400000, "y": 0, "diameter": 8020`, ` 400000, "y": 0, "diameter": 7990`)
  with_tool(() => {
    outcome = run_on(with_rework_range(100), undersized)
    expect outcome.exit_code == 3 and outcome.stdout.count("enlarge to 8000..8100\n") == 1
  })
}

test "a hole's own callout doesn't take the pattern's least rework range" with scenarios {
  own = `"H1", "callout": { "min_diameter": 8000, "max_diameter": 8100, `
    + `"position_tolerance": 200, "earns_bonus": true }`
  far_out = ring_part.replace(`"x": 400000`, `"x": 400150`)
  with_tool(() => {
    expect run_on(with_rework_range(20), far_out).exit_code == 4
    expect run_on(with_rework_range(20).replace(`"H1"`, own), far_out).exit_code == 3
  })
}

// The ring, fixed on its datums, where a bore lands within `accuracy` of its aim.
fn boring_drawing(accuracy: Int = 4) -> Text {
  ring_drawing
    .replace(`"max_rotation_degrees": 1`, `"max_rotation_degrees": 0`)
    .replace("true", `true, "boring_accuracy": ` + "{accuracy}")
}

fn with_h1(x: Int, y: Int, diameter: Int = 8020) -> Text {
  ring_part.replace(
    `"x": 400000, "y": 0, "diameter": 8020`,
    "\"x\": {x}, \"y\": {y}, \"diameter\": {diameter}",
  )
}

test "a rework with a bore has its own heading, and gives the hole as measured" with scenarios {
  expected = """
    REWORK: cut the marked holes, off center where shown
    Least margins, in micrometers: size 20, position -100
    Rotation, in degrees: 0.000000 to the datums, then 0.000000 to fit the pattern

    hole  diameter  above min  below max  position  bonus  margin  finding
    H1        8020         20         80       320     20    -100  bore 25 off center to 8080..8100
    H2        8020         20         80         0     20     220  pass
    H3        8020         20         80         0     20     220  pass
    H4        8020         20         80         0     20     220  pass

    Bore H1 at (400135, 0) as measured, or (400135, 0) on the datums

    """

  with_tool(() => {
    expect run_on(boring_drawing(), with_h1(400160, 0))
      == CommandResult { exit_code: 3, stdout: expected }
  })
}

test "a rework that needs no bore reads as it would if none were permitted" with scenarios {
  fixed = boring_drawing().replace(`, "boring_accuracy": 4`, "")
  with_tool(() => {
    outcome = run_on(boring_drawing(), with_h1(400150, 0))
    expect outcome.stdout.starts_with("REWORK: enlarge the marked holes about their present")
    expect outcome.stdout.contains("enlarge to 8100..8100\n")
    expect outcome == run_on(fixed, with_h1(400150, 0))
  })
}

test "a hole keeps its center unless its own callout gives a boring accuracy" with scenarios {
  own = `"H1", "callout": { "min_diameter": 8000, "max_diameter": 8100, `
    + `"position_tolerance": 200, "earns_bonus": true }`
  fixed = boring_drawing().replace(`, "boring_accuracy": 4`, "")
  with_tool(() => {
    held = run_on(each(fixed, boring_drawing().replace(`"H1"`, own)), with_h1(400160, 0))
    expect held.exit_code == 4 and held.stdout.contains("-100  out of position\n")

    permitted = fixed.replace(`"H1"`, own.replace("true", `true, "boring_accuracy": 0`))
    expect run_on(permitted, with_h1(400160, 0)).stdout.contains("25 off center to 8072..8100\n")
  })
}

test "a boring accuracy is from 0 to 10 m" with scenarios {
  with_tool(() => {
    expect run_on(boring_drawing(0), with_h1(400160, 0)).exit_code == 3
    expect run_on(boring_drawing(10_000_000), with_h1(400160, 0)).exit_code == 4
  })
}

test "a hole that's beyond a bore's reach has its best margin as measured" with scenarios {
  with_tool(() => {
    held = run_on(boring_drawing(), with_h1(400180, 5))
    expect held.exit_code == 4 and held.stdout.contains("-141  out of position\n")
    expect held.stdout.contains("at any permitted rotation, in micrometers: -141\n")
  })
}

// Checks that the part goes to rework, with this finding and this last line.
fn expect_bore(outcome: CommandResult, finding: Str, last_line: Str) {
  expect outcome.exit_code == 3
  expect outcome.stdout.contains("  {finding}\n") and outcome.stdout.ends_with("\n\n{last_line}\n")
}

test "a bore is aimed straight toward the true position" with scenarios {
  (written, changed, x, y, diameter, finding, aim) = each(
    ("true", "true", 400161, 0, 8020, "26 off center to 8082..8100", "(400135, 0)"),
    ("true", "true", 400180, 0, 8020, "35 off center to 8100..8100", "(400145, 0)"),
    ("true", "true", 399904, 128, 8020, "25 off center to 8080..8100", "(399919, 108)"),
    (
      "true",
      `true, "min_rework_range": 20`,
      400150,
      0,
      8020,
      "20 off center to 8070..8100",
      "(400130, 0)",
    ),
    ("true", "false", 400120, 0, 8020, "25 off center to 8080..8100", "(400095, 0)"),
    ("true", "false", 400300, 400, 5000, "500 off center to 8000..8100", "(400000, 0)"),
  )

  with_tool(
    () => expect_bore(
      run_on(boring_drawing().replace(written, changed), with_h1(x, y, diameter)),
      "bore {finding}",
      "Bore H1 at {aim} as measured, or {aim} on the datums",
    )
  )
}

const turned_part = """
  \{
    "datums": \{
      "center": \{ "x": 500000, "y": 600000 }, "clocking": \{ "x": 120000, "y": 600000 }
    },
    "holes": [
      \{ "id": "H1", "x": 500000, "y": 1000160, "diameter": 8020 },
      \{ "id": "H2", "x": 100000, "y": 600000, "diameter": 8020 },
      \{ "id": "H3", "x": 500000, "y": 200000, "diameter": 8020 },
      \{ "id": "H4", "x": 900000, "y": 600000, "diameter": 8020 }
    ]
  }
  """

test "a bore's aim is given as the part lay, and on its datums" with scenarios {
  with_tool(() => {
    expect_bore(
      run_on(boring_drawing(), turned_part),
      "bore 25 off center to 8080..8100",
      "Bore H1 at (500000, 1000135) as measured, or (400135, 0) on the datums",
    )

    printed = run_command("--json drawing part").stdout
    expect printed.contains(
      `{"id":"H1","bore_as_measured":{"x":500000,"y":1000135},"bore_on_datums":{"x":400135,"y":0},`
        + `"judgment":{"finding":{"type":"bore","move":25,"min_diameter":8080,"max_diameter":8100},`
    )
    expect printed.count("bore_") == 2
  })
}

test "a drawing with no clocking feature gets no aim on the datums" with scenarios {
  unclocked = boring_drawing()
    .replace(`, "clocking": { "x": 0, "y": 380000 }`, "")
    .replace(`"max_rotation_degrees": 0`, `"max_rotation_degrees": 180`)

  with_tool(() => {
    expect_bore(
      run_on(unclocked, with_h1(400160, 0)),
      "bore 25 off center to 8080..8100",
      "Bore H1 at (400135, 0) as measured",
    )

    printed = run_command("--json drawing part").stdout
    expect printed.contains("bore_as_measured") and not printed.contains("bore_on_datums")
  })
}

test "bores are listed in the drawing's order, one to a line, whatever their ids" with scenarios {
  measured = with_h1(400160, 0)
    .replace(`"y": -400000`, `"y": -400160`)
    .replace(`"H1"`, `"H4\nA"`)
    .replace(`"H4"`, `"H1"`)
  reordered = boring_drawing()
    .replace(`"H1", "x": 400000, "y": 0`, `"H1", "x": 0, "y": -400000`)
    .replace(`"H4", "x": 0, "y": -400000`, `"H4\nA", "x": 400000, "y": 0`)

  with_tool(() => {
    expect run_on(reordered, measured).stdout.ends_with(
      "\n\nBore H1 at (0, -400135) as measured, or (0, -400135) on the datums\n"
        + "Bore H4\u{FFFD}A at (400135, 0) as measured, or (400135, 0) on the datums\n"
    )
  })
}

test "a report for review keeps its heading, and shows its bores" with scenarios {
  oversized_h2 =
    with_h1(400160, 0).replace(`"y": 400000, "diameter": 8020`, `"y": 400000, "diameter": 8101`)

  with_tool(() => {
    held = run_on(boring_drawing(), oversized_h2)
    expect held.exit_code == 4
    expect held.stdout.starts_with(
      "ENGINEERING REVIEW: enlarging can't save this part, so cut nothing yet\n"
    )
    expect held.stdout.contains("-100  bore 25 off center to 8080..8100\n")
    expect held.stdout.ends_with(
      "\n\nBore H1 at (400135, 0) as measured, or (400135, 0) on the datums\n"
    )

    oversized_h1 = run_on(boring_drawing(), with_h1(400160, 0, 8101))
    expect oversized_h1.exit_code == 4 and oversized_h1.stdout.contains("-20  oversized\n")
    expect not oversized_h1.stdout.lower_ascii().contains("bore")
  })
}

// The ring, fixed on its datums, where a cut has to add `min_cut` to a diameter. `more` is any
// further fields for the callout.
fn cutting_drawing(min_cut: Str = "20", more: Str = "") -> Text {
  ring_drawing
    .replace(`"max_rotation_degrees": 1`, `"max_rotation_degrees": 0`)
    .replace("true", `true, "min_cut": ` + "{min_cut}{more}")
}

// Checks that the part goes to rework, and that just H1 is cut, with a row that ends like this.
fn expect_h1_enlarged(outcome: CommandResult, row_end: Str) {
  expect outcome.exit_code == 3 and outcome.stdout.count("  pass\n") == 3
  expect outcome.stdout.contains("  {row_end}\nH2 ")
}

test "a range leaves the least cut, and the hole is still described as measured" with scenarios {
  expected = """
    REWORK: enlarge the marked holes about their present centers
    Least margins, in micrometers: size 20, position -2
    Rotation, in degrees: 0.000000 to the datums, then 0.000000 to fit the pattern

    hole  diameter  above min  below max  position  bonus  margin  finding
    H1        8020         20         80       222     20      -2  enlarge to 8040..8100
    H2        8020         20         80         0     20     220  pass
    H3        8020         20         80         0     20     220  pass
    H4        8020         20         80         0     20     220  pass

    """

  with_tool(() => {
    expect run_on(cutting_drawing(), with_h1(400111, 0))
      == CommandResult { exit_code: 3, stdout: expected }
    expect run_command("--json drawing part").stdout
      .contains(`{"type":"enlarge","min_diameter":8040,"max_diameter":8100}`)
  })
}

test "there's no least cut unless a hole's own callout gives one" with scenarios {
  own = `"H1", "callout": { "min_diameter": 8000, "max_diameter": 8100, `
    + `"position_tolerance": 200, "earns_bonus": true }`
  left_out = cutting_drawing().replace(`, "min_cut": 20`, "")
  with_tool(() => {
    without = each(left_out, cutting_drawing("0"), cutting_drawing().replace(`"H1"`, own))
    expect_h1_enlarged(run_on(without, with_h1(400111, 0)), "-2  enlarge to 8022..8100")

    given = left_out.replace(`"H1"`, own.replace("true", `true, "min_cut": 20`))
    expect_h1_enlarged(run_on(given, with_h1(400111, 0)), "-2  enlarge to 8040..8100")
  })
}

test "a hole that passes needs no cut" with scenarios {
  with_tool(() => {
    outcome = run_on(cutting_drawing(each("20", "10000000")), with_h1(400110, 0))
    expect outcome.exit_code == 0 and outcome.stdout.starts_with("ACCEPT\n")
  })
}

test "a least cut raises a range's start only if that's too low" with scenarios {
  (min_cut, x, diameter, range) = each(
    ("20", 400120, 8020, "8040..8100"),
    ("20", 400130, 8020, "8060..8100"),
    ("20", 400000, 7999, "8019..8100"),
    ("20", 400000, 5000, "8000..8100"),
    ("3050", 400000, 5000, "8050..8100"),
  )

  with_tool(() => {
    outcome = run_on(cutting_drawing(min_cut), with_h1(x, 0, diameter))
    expect_h1_enlarged(outcome, "enlarge to {range}")
  })
}

test "a bore leaves the least cut on the wall that it moves away from" with scenarios {
  (min_cut, earns_bonus, x, diameter, finding, aim) = each(
    ("20", "true", 400160, 8020, "20 off center to 8090..8100", "(400140, 0)"),
    ("0", "true", 400160, 8020, "25 off center to 8080..8100", "(400135, 0)"),
    ("40", "true", 400160, 8020, "15 off center to 8100..8100", "(400145, 0)"),
    ("20", "false", 400101, 8020, "6 off center to 8062..8100", "(400095, 0)"),
    ("31", "false", 400101, 8020, "6 off center to 8073..8100", "(400095, 0)"),
    ("20", "true", 400160, 5000, "160 off center to 8000..8100", "(400000, 0)"),
  )

  boring = cutting_drawing(min_cut, `, "boring_accuracy": 4`).replace("true", earns_bonus)
  with_tool(() => {
    outcome = run_on(boring, with_h1(x, 0, diameter))
    expect_bore(outcome, "bore {finding}", "Bore H1 at {aim} as measured, or {aim} on the datums")
  })
}

test "a part goes to review if no move leaves the least cut on that wall" with scenarios {
  boring = cutting_drawing(each("41", "70"), `, "boring_accuracy": 4`)
  with_tool(() => {
    held = run_on(boring, with_h1(400160, 0))
    expect held.exit_code == 4 and held.stdout.contains("-100  out of position\nH2 ")
  })
}

test "a turned pattern's range leaves the least cut" with scenarios {
  (min_cut, range) = each(("60", "8080..8100"), ("0", "8071..8100"))
  turning = cutting_drawing(min_cut).replace(`degrees": 0`, `degrees": 1`)
  with_tool(() => expect_h1_enlarged(run_on(turning, with_h1(400000, 230)), "enlarge to {range}"))
}

test "so does a range in a report for review" with scenarios {
  oversized_h2 =
    with_h1(400111, 0).replace(`"y": 400000, "diameter": 8020`, `"y": 400000, "diameter": 8101`)

  with_tool(() => {
    held = run_on(cutting_drawing(), oversized_h2)
    expect held.exit_code == 4
    expect held.stdout.contains("222     20      -2  enlarge to 8040..8100\nH2 ")
  })
}

test "a part goes to review if a hole that fails has no room for the least cut" with scenarios {
  with_tool(() => {
    expect_h1_enlarged(run_on(cutting_drawing("80"), with_h1(400111, 0)), "enlarge to 8100..8100")
    held = run_on(cutting_drawing(each("81", "10000000")), with_h1(400111, 0))
    expect held.exit_code == 4 and held.stdout.contains("-2  out of position\nH2 ")
  })
}

// The limits are 8000..8015. H1 measures 7999, and the rest 8010.
fn run_with_small_h1(min_cut: Str, x: Int) -> CommandResult {
  narrow = cutting_drawing(min_cut).replace("8100", "8015")
  run_on(narrow, with_h1(x, 0, 7999).replace("8020", "8010"))
}

test "an undersized hole with no room for a cut reads undersized, wherever it is" with scenarios {
  (x, row_end) =
    each((400000, "   0      0     200  undersized"), (400200, " 400      0    -200  undersized"))

  with_tool(() => {
    held = run_with_small_h1("20", x)
    expect held.exit_code == 4 and held.stdout.contains("{row_end}\nH2 ")
    expect run_command("--json drawing part").stdout
      .contains(`{"id":"H1","judgment":{"finding":{"type":"undersized"},`)
  })
}

test "one that has room is enlarged, or is out of position" with scenarios {
  with_tool(() => {
    expect_h1_enlarged(run_with_small_h1("16", 400000), "200  enlarge to 8015..8015")
    held = run_with_small_h1("16", 400200)
    expect held.exit_code == 4 and held.stdout.contains("-200  out of position\nH2 ")
  })
}
