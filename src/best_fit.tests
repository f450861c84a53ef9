// Tests the search through `inspect`, on random parts, against a model that tries many rotations.
import random
import /acceptance { Drawing, Report, inspect }
import /tests/helpers/model {
  Outcome, errors_at, least_margin_at, outcome_at, outcome_with, seen_from,
}
import /tests/helpers/random_parts { Extras, Kind, each_extras, each_kind, random_part }
import /tests/helpers/samples { Sample, errors }

// The rotations that the model tries, in even steps from `-reach` to `reach`.
data Sweep { reach: F64, steps: Int }

fn sweep_for(kind: Kind, sample: Sample) -> Sweep {
  limit = sample.drawing.max_rotation_degrees
  match kind {
    :small_ring => Sweep { reach: limit, steps: if limit == 180.0 { 4000 } else { 100 } }

    // No casing's best rotation is beyond 0.08 degrees, and each step moves a hole by half a
    // micrometer.
    :casing => Sweep { reach: min(limit, 0.08), steps: 1100 }
    :jumble => Sweep { reach: limit, steps: 1000 }
    :knife_edge => panic("no steps are fine enough for a part where rounding decides")
  }
}

fn Sweep.rotations(self) -> List<F64> {
  List.filled_by(2 * @steps + 1, step => @reach * (F64(step - @steps) / F64(@steps)))
}

// Checks the report against the model at the report's own rotation, and returns the model's outcome
// for the report's errors.
fn expect_true_report(sample: Sample, report: Report) -> Outcome {
  degrees = report.alignment.pattern_rotation_degrees
  expect degrees.abs() <= sample.drawing.max_rotation_degrees

  reported = errors(report)
  for i, error in errors_at(sample, degrees) {
    expect error - 1e-5 <= F64(reported[i]) < error + 1.0
  }

  // The model's own errors are rounded a little differently, but lose and cut as many holes.
  (found, modeled) = (outcome_with(sample, reported), outcome_at(sample, degrees))
  expect (found.lost, found.cut) == (modeled.lost, modeled.cut)
  expect report.verdict == modeled.verdict()
  found
}

test "the report is true of the one rotation that it gives" (seed: u32) {
  made = random_part(:small_ring, seed, each_extras())
  _ = expect_true_report(made, made.report())
}

// No permitted rotation comes earlier in the order of preference, whatever the verdict.
fn expect_best_rotation(kind: Kind, seed: Int) {
  made = random_part(kind, u32(seed), each_extras())
  report = made.report()
  found = expect_true_report(made, report)
  for degrees in sweep_for(kind, made).rotations() {
    rival = outcome_at(made, degrees)
    expect found.rank() >= rival.rank()
    if rival.verdict() == :accept { expect report.position_margin >= rival.margin }
  }

  // In a tie, the pattern stays on its datums.
  if report.alignment.pattern_rotation_degrees != 0.0 {
    expect found.rank() > outcome_at(made, 0.0).rank()
  }
}

test "no permitted rotation is better for a small ring" {
  expect_best_rotation(:small_ring, each(0..400))
}

test "no permitted rotation is better for a casing of real size" {
  expect_best_rotation(:casing, each(0..100))
}

test "no permitted rotation is better for a part that's nothing like its drawing" {
  expect_best_rotation(:jumble, each(0..600))
}

// The best position margin is no lower than at any rotation of a sweep, and no higher than one
// could be between two of its steps.
fn expect_best_margin(kind: Kind, seed: Int) {
  made = random_part(kind, u32(seed), each_extras())
  best = made.report().best_position_margin else return
  sweep = sweep_for(kind, made)
  swept = sweep.rotations().map(degrees => least_margin_at(made, degrees)).max()
    else panic("it has steps")
  radii = made.measurements.holes.map(each => seen_from(made.measurements.datums, each.x, each.y).0)
  step_length =
    (sweep.reach / F64(sweep.steps)).to_radians() * (radii.max() else panic("it has holes"))
  expect swept.floor() <= F64(best) <= swept + step_length + 1e-5
}

test "no permitted rotation beats the best position margin of a small ring" {
  expect_best_margin(:small_ring, each(0..400))
}

test "no permitted rotation beats the best position margin of a casing of real size" {
  expect_best_margin(:casing, each(0..100))
}

test "no permitted rotation beats the best position margin of a part that's nothing like its drawing" {
  expect_best_margin(:jumble, each(0..600))
}

test "a hole that's given up for its size turns the pattern as one of the nearest good size does" {
  extras = Extras { rework_ranges: true, boring: true, least_cuts: true }
  var made = random_part(each_kind(), u32(each(0..300)), extras)
  report = made.report()
  for i, reported in report.holes {
    if reported.judgment.finding is :oversized | :undersized {
      callout = made.callout_of(i)
      made.measurements.holes[i].diameter =
        reported.judgment.diameter.clamp(callout.min_diameter, callout.max_diameter)
    }
  }

  expect made.report().alignment == report.alignment
}

// The turn that a report gives is the least that its drawing needed to permit.
test "permitting more rotation never makes a verdict or a best margin worse" {
  seed = u32(each(0..1000))
  made =
    each(random_part(:knife_edge, seed), random_part(:small_ring, seed, Extras { boring: true }))
  needed = made.report().alignment.pattern_rotation_degrees.abs()
  reports = [0.0, needed, 0.02, 180.0].sorted_by(limit => limit).map(limit => {
    inspect(Drawing { ..made.drawing, max_rotation_degrees: limit }, made.measurements)
  })

  for i in 1..reports.size {
    expect Int(reports[i].verdict) <= Int(reports[i - 1].verdict)
    best = reports[i].best_position_margin else continue
    expect best >= reports[i - 1].position_margin
  }
}

test "the order of the measurements doesn't matter" (seed: u32) {
  var made = random_part(each_kind(), seed), rng = random.new(seed)
  report = made.report()
  rng.shuffle(edit made.measurements.holes)
  expect made.report() == report
}
