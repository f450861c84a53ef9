// Runs the real command on a simulated machine. A test that does so needs `with scenarios`.
import json
import server/scenarios { CommandResult, run_command, write_file }
import /acceptance { Callout, Datums, Point }
import /src/main { with_tool }
import ./samples { Sample }

// The command knows these two files as "drawing" and "part".
pub fn run_on_files(drawing: [u8], measurements: [u8], options: Str = "") -> CommandResult {
  var outcome = CommandResult {}
  with_tool(() => {
    write_file("drawing", drawing)
    write_file("part", measurements)
    outcome = run_command("{options} drawing part")
  })

  outcome
}

pub fn run_on(sample: Sample, options: Str = "") -> CommandResult {
  run_on_files(drawing_file(sample), measurements_file(sample), options)
}

pub fn refusal(message: Str) -> CommandResult {
  CommandResult { exit_code: 2, stderr: "acceptance: {message}\n" }
}

// Checks that the part goes to rework, with this finding and this last line.
pub fn expect_bore(outcome: CommandResult, finding: Str, last_line: Str) {
  expect outcome.exit_code == 3
  expect outcome.stdout.contains("  {finding}\n") and outcome.stdout.ends_with("\n\n{last_line}\n")
}

// For what a Sample can't hold, such as a value that's out of range. The test fails unless
// `written` is in the file exactly once.
pub fn rewritten(file: Str, written: Str, replacement: Str) -> Text {
  expect file.count(written) == 1
  file.replace(written, replacement)
}

// Adds a field, such as `"min_cut": -1`, to the only callout in a drawing's file.
pub fn with_callout_field(drawing: Str, field: Str) -> Text {
  rewritten(drawing, `"earns_bonus"`, field + `, "earns_bonus"`)
}

// As a user would, this leaves out each field that has its default. `json.encode` would write them
// all, and then no test would notice a wrong default.
pub fn drawing_file(sample: Sample) -> Text {
  drawing = sample.drawing
  holes = drawing.holes.map(hole => {
    var fields = json.object().text("id", hole.id).int("x", hole.x).int("y", hole.y)
    if hole.callout is some(own) { fields = fields.object("callout", callout_fields(own)) }
    fields.finish()
  })

  var fields = json
    .object()
    .object("datums", datums_fields(drawing.datums))
    .float("max_rotation_degrees", drawing.max_rotation_degrees)
    .object("callout", callout_fields(drawing.callout))
  if drawing.clocking_distance_tolerance != 1000 {
    fields = fields.int("clocking_distance_tolerance", drawing.clocking_distance_tolerance)
  }

  fields.raw_list("holes", holes).finish()
}

pub fn measurements_file(sample: Sample) -> Text {
  holes = sample.measurements.holes.map(hole => {
    fields = json.object().text("id", hole.id).int("x", hole.x).int("y", hole.y)
    fields.int("diameter", hole.diameter).finish()
  })

  datums = datums_fields(sample.measurements.datums)
  json.object().object("datums", datums).raw_list("holes", holes).finish()
}

fn callout_fields(callout: Callout) -> json.Writer {
  var fields = json.object()
    .int("min_diameter", callout.min_diameter)
    .int("max_diameter", callout.max_diameter)
    .int("position_tolerance", callout.position_tolerance)
    .bool("earns_bonus", callout.earns_bonus)
  if callout.min_rework_range != 0 {
    fields = fields.int("min_rework_range", callout.min_rework_range)
  }

  if callout.boring_accuracy is some(accuracy) { fields = fields.int("boring_accuracy", accuracy) }
  if callout.min_cut != 0 { fields = fields.int("min_cut", callout.min_cut) }
  fields
}

fn datums_fields(datums: Datums) -> json.Writer {
  fields = json.object().object("center", point_fields(datums.center))
  fields.object("clocking", point_fields(datums.clocking else return fields))
}

fn point_fields(point: Point) -> json.Writer { json.object().int("x", point.x).int("y", point.y) }
