// Tests the search through `inspect`, on random parts, against a model that tries many rotations.
import random
import vectors { Vec2, vec2 }
import /acceptance {
  Aim, Callout, Coordinate, Datums, Drawing, MeasuredHole, Report, Verdict, inspect,
}
import /tests/helpers/random_parts { Extras, each_extras, each_kind, random_part }
import /tests/helpers/samples { Sample, whole }

// A point's distance from the center, and its angle from the clocking feature.
fn seen_from(datums: Datums, x: Int, y: Int) -> (F64, F64) {
  clocking = datums.clocking else panic("every sample has a clocking feature")
  (dx, dy) = (F64(x - datums.center.x), F64(y - datums.center.y))
  zero = F64(clocking.y - datums.center.y).atan2(F64(clocking.x - datums.center.x))
  (dx.hypot(dy), dy.atan2(dx) - zero)
}

// Each hole's position error, unrounded, when the pattern is turned by this many degrees.
fn Sample.errors_at(self, degrees: F64) -> List<F64> {
  List.filled_by(@drawing.holes.size, i => {
    (drawn, measured) = (@drawing.holes[i], @measurements.holes[i])
    (wanted_radius, wanted_angle) = seen_from(@drawing.datums, drawn.x, drawn.y)
    (radius, angle) = seen_from(@measurements.datums, measured.x, measured.y)
    apart = angle + degrees.to_radians() - wanted_angle
    2.0 * (radius * apart.cos() - wanted_radius).hypot(radius * apart.sin())
  })
}

// What NOTES.md makes of the part at one rotation. A hole that's the wrong size is also counted
// with the rest, as one of the nearest good size.
data Outcome {
  wrong_size: Int = 0,
  lost: Int = 0,
  cut: Int = 0,
  bored: Int = 0,

  // The tightest hole's margin, or the worst one's if they're all lost.
  margin: Int = 0,
}

fn outcome_with(sample: Sample, errors: [Int]) -> Outcome {
  var outcome = Outcome {}, tightest = Int.max_value(), worst_lost = Int.max_value()
  for i, error in errors {
    (callout, diameter) = (sample.callout_of(i), sample.measurements.holes[i].diameter)
    var size = min(diameter, callout.max_diameter)
    if not can_cut(callout, size) { size = max(size, callout.min_diameter) }
    if size != diameter { outcome.wrong_size += 1 }

    is_undersized = size < callout.min_diameter
    if_cut = margin_at(callout, callout.max_diameter - callout.min_rework_range, error)
    margin = if is_undersized { if_cut } else { margin_at(callout, size, error) }
    if not is_undersized and margin >= 0 {
      tightest = min(tightest, margin)
    } else if if_cut >= 0 and can_cut(callout, size) {
      outcome.cut += 1
      tightest = min(tightest, if_cut)
    } else if can_bore(callout, size, error) {
      outcome.cut += 1
      outcome.bored += 1
      tightest = min(tightest, spare_if_bored(callout, size, error))
    } else {
      outcome.lost += 1
      worst_lost = min(worst_lost, margin)
    }
  }

  Outcome { ..outcome, margin: if outcome.lost == errors.size { worst_lost } else { tightest } }
}

fn outcome_at(sample: Sample, degrees: F64) -> Outcome {
  outcome_with(sample, sample.errors_at(degrees).map(error => whole((error - 1e-9).ceil())))
}

fn Outcome.verdict(self) -> Verdict {
  if @wrong_size + @lost > 0 { :engineering_review } else if @cut > 0 { :rework } else { :accept }
}

// Of two rotations, the one with the greater rank comes earlier in the order of preference.
fn Outcome.rank(self) -> (Int, Int, Int, Int) { (-@lost, -@cut, -@bored, @margin) }

fn margin_at(callout: Callout, size: Int, error: Int) -> Int {
  bonus = if callout.earns_bonus { size - callout.min_diameter } else { 0 }
  callout.position_tolerance + bonus - error
}

// The range that the least cut leaves is wide enough.
fn can_cut(callout: Callout, size: Int) -> Bool {
  callout.max_diameter - (size + callout.min_cut) >= callout.min_rework_range
}

// Tries the longest move that the narrowest range could take in, since a shorter one gains nothing.
fn can_bore(callout: Callout, size: Int, error: Int) -> Bool {
  allowance = 2 * ((callout.boring_accuracy else return false) + 1)
  start = callout.max_diameter - callout.min_rework_range
  move = min((error + 1) / 2, (start - size - allowance - callout.min_cut) / 2)
  move >= 1 and margin_at(callout, start, max(error - 2 * move, 0) + allowance) >= 0
}

// How much more position error the hole could have, and still be saved.
fn spare_if_bored(callout: Callout, size: Int, error: Int) -> Int {
  var spare = 0
  for bit in reverse 0..26 {
    if can_bore(callout, size, error + spare + (1 << bit)) { spare += 1 << bit }
  }

  spare
}

// Checks the report against the model at the report's own rotation, and returns the model's outcome
// for the report's errors.
fn expect_true_report(sample: Sample, report: Report) -> Outcome {
  degrees = report.alignment.pattern_rotation_degrees
  expect degrees.abs() <= sample.drawing.max_rotation_degrees

  reported = report.holes.map(each => Int(each.judgment.position_error))
  for i, error in sample.errors_at(degrees) {
    expect error - 1e-5 <= F64(reported[i]) < error + 1.0
  }

  // The model's own errors are rounded a little differently, but lose and cut as many holes.
  (found, modeled) = (outcome_with(sample, reported), outcome_at(sample, degrees))
  expect (found.lost, found.cut) == (modeled.lost, modeled.cut)
  expect report.verdict == modeled.verdict()
  found
}

fn Sample.expect_best_rank(self, rivals: [F64]) {
  report = @report()
  found = expect_true_report(self, report)
  for degrees in rivals {
    rival = outcome_at(self, degrees)
    expect found.rank() >= rival.rank()
    if rival.verdict() == :accept { expect report.position_margin >= rival.margin }
  }

  // In a tie, the pattern stays on its datums.
  if report.alignment.pattern_rotation_degrees != 0.0 {
    expect found.rank() > outcome_at(self, 0.0).rank()
  }
}

// The least position margin at this rotation, unrounded, with every hole at its measured size.
fn Sample.least_margin_at(self, degrees: F64) -> F64 {
  var least = F64.infinity()
  for i, error in @errors_at(degrees) {
    callout = @callout_of(i)
    size = @measurements.holes[i].diameter.clamp(callout.min_diameter, callout.max_diameter)
    least = min(least, F64(margin_at(callout, size, 0)) - error)
  }

  least
}

// Evenly spaced rotations from `-reach` to `reach`.
fn sweep(reach: F64, steps: Int) -> List<F64> {
  List.filled_by(2 * steps + 1, step => reach * (F64(step - steps) / F64(steps)))
}

test "the report is true of the one rotation that it gives" (seed: u32) {
  made = random_part(:small_ring, seed, each_extras())
  _ = expect_true_report(made, made.report())
}

test "no permitted rotation comes earlier in the order of preference, whatever the verdict" {
  made = random_part(:small_ring, u32(each(0..400)), each_extras())
  limit = made.drawing.max_rotation_degrees
  made.expect_best_rank(sweep(limit, if limit == 180.0 { 4000 } else { 100 }))
}

// No casing's best rotation is beyond 0.08 degrees, and each step moves a hole by half a
// micrometer.
test "nor does one on a casing of real size" {
  made = random_part(:casing, u32(each(0..100)), each_extras())
  made.expect_best_rank(sweep(min(made.drawing.max_rotation_degrees, 0.08), 1100))
}

test "nor does one on a part that's nothing like its drawing" {
  made = random_part(:jumble, u32(each(0..600)), each_extras())
  made.expect_best_rank(sweep(made.drawing.max_rotation_degrees, 1000))
}

test "a hole that's given up for its size turns the pattern as one of the nearest good size does" {
  extras = Extras { rework_ranges: true, boring: true, least_cuts: true }
  var made = random_part(each_kind(), u32(each(0..300)), extras)
  report = made.report()
  for i, reported in report.holes {
    if reported.judgment.finding is :oversized | :undersized {
      callout = made.callout_of(i)
      made.measurements.holes[i].diameter =
        reported.judgment.diameter.clamp(callout.min_diameter, callout.max_diameter)
    }
  }

  expect made.report().alignment == report.alignment
}

// The margin is no lower than at any rotation of a sweep, and no higher than one could be between
// two of its steps.
fn Sample.expect_best_margin(self, reach: F64, steps: Int) {
  best = @report().best_position_margin else return
  swept =
    sweep(reach, steps).map(degrees => @least_margin_at(degrees)).max() else panic("it has steps")
  radii = @measurements.holes.map(each => seen_from(@measurements.datums, each.x, each.y).0)
  step_length = (reach / F64(steps)).to_radians() * (radii.max() else panic("it has holes"))
  expect swept.floor() <= F64(best) <= swept + step_length + 1e-5
}

test "the best position margin is the best at any permitted rotation" {
  made = random_part(:small_ring, u32(each(0..400)), each_extras())
  limit = made.drawing.max_rotation_degrees
  made.expect_best_margin(limit, if limit == 180.0 { 4000 } else { 100 })
}

test "so it is on a casing of real size" {
  made = random_part(:casing, u32(each(0..100)), each_extras())
  made.expect_best_margin(min(made.drawing.max_rotation_degrees, 0.08), 1100)
}

test "and on a part that's nothing like its drawing" {
  made = random_part(:jumble, u32(each(0..600)), each_extras())
  made.expect_best_margin(made.drawing.max_rotation_degrees, 1000)
}

// If the part is for rework, this cuts each hole to the size that's picked from its range, lands
// each bore anywhere within its accuracy, and inspects the part again.
fn Sample.expect_accepted_once_cut(self, seed: u32, pick: fn(Int, Int) -> Int) {
  report = @report()
  if report.verdict != :rework { return }

  var rng = random.new(seed), cut = copy @measurements
  for i, reported in report.holes {
    if reported.judgment.finding is :enlarge(rework) {
      cut.holes[i].diameter = pick(rework.min_diameter, rework.max_diameter)
    } else if reported.judgment.finding is :bore(bore) {
      aim = reported.bore_as_measured else panic("a bore has an aim")
      accuracy = @callout_of(i).boring_accuracy else panic("only a callout permits a bore")
      stray_x = rng.between(-accuracy, accuracy)
      stray_y = rng.between(-1, 1) * (accuracy * accuracy - stray_x * stray_x).isqrt()

      // A file couldn't describe a hole that's bored beyond the largest coordinate.
      x = Coordinate.of(aim.x + stray_x) else return
      y = Coordinate.of(aim.y + stray_y) else return
      diameter = pick(bore.min_diameter, bore.max_diameter)
      cut.holes[i] = MeasuredHole { id: reported.id, x, y, diameter }
    }
  }

  expect inspect(@drawing, cut).verdict == :accept
}

test "a part is accepted after its rework, anywhere in the suggested ranges" (seed: u32) {
  made = random_part(each_kind(), seed, each_extras())
  var rng = random.new(seed +% 3)
  made.expect_accepted_once_cut(seed, (low, high) => [low, high][rng.below(2)])
  made.expect_accepted_once_cut(seed, (low, high) => rng.between(low, high))
}

test "so is one where rounding decides" {
  seed = u32(each(0..2000))
  random_part(:knife_edge, seed).expect_accepted_once_cut(seed, (low, _) => low)
}

// The turn that a report gives is the least that its drawing needed to permit.
test "permitting more rotation never makes a verdict or a best margin worse" {
  seed = u32(each(0..1000))
  made =
    each(random_part(:knife_edge, seed), random_part(:small_ring, seed, Extras { boring: true }))
  needed = made.report().alignment.pattern_rotation_degrees.abs()
  reports = [0.0, needed, 0.02, 180.0].sorted_by(limit => limit).map(limit => {
    inspect(Drawing { ..made.drawing, max_rotation_degrees: limit }, made.measurements)
  })

  for i in 1..reports.size {
    expect Int(reports[i].verdict) <= Int(reports[i - 1].verdict)
    best = reports[i].best_position_margin else continue
    expect best >= reports[i - 1].position_margin
  }
}

// Where a point lies when the part is turned this far from its datums, with the clocking feature on
// the x axis.
fn placed(datums: Datums, x: Int, y: Int, degrees: F64) -> Vec2<F64> {
  (radius, angle) = seen_from(datums, x, y)
  vec2((angle + degrees.to_radians()).cos(), (angle + degrees.to_radians()).sin()).scale(radius)
}

// Checks one of the aims for hole `i`, which is given in the coordinates of `datums`.
fn Sample.expect_safe_aim(self, report: Report, i: Int, aim: Aim, datums: Datums) {
  :bore(bore) = report.holes[i].judgment.finding else panic("only a bore has an aim")
  (callout, drawn, measured) = (@callout_of(i), @drawing.holes[i], @measurements.holes[i])
  accuracy = F64(callout.boring_accuracy else panic("only a callout permits a bore"))
  degrees = report.alignment.pattern_rotation_degrees
  wanted = placed(@drawing.datums, drawn.x, drawn.y, 0.0)
  actual = placed(@measurements.datums, measured.x, measured.y, degrees)
  aimed = placed(datums, aim.x, aim.y, degrees)

  // The worst landings are straight away from the old hole, and from the true position. The
  // smallest diameter is the worst for both.
  farthest_wall = (aimed - actual).length() + accuracy + F64(measured.diameter) / 2.0
  expect F64(bore.min_diameter) / 2.0 - farthest_wall >= F64(callout.min_cut) / 2.0
  expect 2.0 * ((aimed - wanted).length() + accuracy)
    <= F64(margin_at(callout, bore.min_diameter, 0))

  // No whole coordinates are nearer to the exact aim.
  toward = wanted - actual
  exact = actual + toward.scale(min(F64(bore.move) / toward.length(), 1.0))
  for (dx, dy) in [(1, 0), (-1, 0), (0, 1), (0, -1)] {
    neighbor = placed(datums, aim.x + dx, aim.y + dy, degrees)
    expect (aimed - exact).length() <= (neighbor - exact).length() + 1e-6
  }
}

test "wherever a bore lands near either aim, it takes half the least cut all around, and passes" {
  extras = Extras { boring: true, least_cuts: each(false, true) }
  made = random_part(each_kind(), u32(each(0..600)), extras)
  report = made.report()
  for i, reported in report.holes {
    is_bore = reported.judgment.finding is :bore(_)
    for (aim, datums) in [
      (reported.bore_as_measured, made.measurements.datums),
      (reported.bore_on_datums, made.drawing.datums),
    ] {
      expect (aim is not none) == is_bore
      made.expect_safe_aim(report, i, aim else continue, datums)
    }
  }
}

test "the order of the measurements doesn't matter" (seed: u32) {
  var made = random_part(each_kind(), seed), rng = random.new(seed)
  report = made.report()
  rng.shuffle(edit made.measurements.holes)
  expect made.report() == report
}
