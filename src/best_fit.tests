// Tests the search through `inspect`, on random parts, against a model that tries many rotations.
import math { tau }
import random
import vectors { Vec2, vec2 }
import ./hole { Callout }
import ../acceptance { Aim, Report, Verdict, inspect }
import ./part { Coordinate, Datums, Drawing, DrawnHole, MeasuredHole, Measurements }

data Hole { callout: Callout, wanted: Point, actual: Point, diameter: Int }
data Sample { drawing: Drawing, measurements: Measurements }

// Each hole has its own callout, so the pattern's is one that would show if it were used. The
// clocking feature has all the room that a drawing can give it.
fn Sample.new(max_rotation_degrees: F64, drawn: Datums, measured: Datums, holes: [Hole]) -> Sample {
  callout = Callout { min_diameter: 1, max_diameter: 1, position_tolerance: 0, earns_bonus: false }
  var drawn_holes = List<DrawnHole>(), measured_holes = List<MeasuredHole>()
  for i, Hole { callout: own, wanted, actual, diameter } in holes {
    drawn_holes.push(DrawnHole { id: "{i}", x: wanted.x, y: wanted.y, callout: own })
    measured_holes.push(MeasuredHole { id: "{i}", x: actual.x, y: actual.y, diameter })
  }

  Sample {
    drawing: Drawing {
      datums: drawn,
      max_rotation_degrees,
      clocking_distance_tolerance: hole.max_length,
      callout,
      holes: drawn_holes,
    },
    measurements: Measurements { datums: measured, holes: measured_holes },
  }
}

fn whole(length: F64) -> Int { length.round().to_int() else panic("a length is finite") }

fn polar(center: Point, radius: F64, angle: F64) -> Point {
  Point { x: center.x + whole(radius * angle.cos()), y: center.y + whole(radius * angle.sin()) }
}

// A ring whose holes are near their limits, lying anywhere on the table. It's only 2 mm in radius,
// so that the model's steps are small beside its tolerances.
fn sample(seed: u32) -> Sample {
  var rng = random.new(seed)
  limit = [0.0, 0.1, 0.5, 180.0][rng.below(4)]
  drawn_center = Point { x: rng.between(-9000, 9000), y: rng.between(-9000, 9000) }
  center = Point { x: rng.between(-9000, 9000), y: rng.between(-9000, 9000) }
  seating = tau * rng.float()
  twist = if limit == 180.0 { tau * rng.float() } else { 0.004 * rng.normal() }
  scatter = 1.0 + 7.0 * rng.float()

  var holes = List<Hole>()
  count = rng.between(1, 8)
  for i in 0..count {
    callout = Callout {
      min_diameter: 500,
      max_diameter: 520,
      position_tolerance: rng.between(10, 30),
      earns_bonus: rng.chance(0.8),
    }

    angle = tau * F64(i) / F64(count)
    wanted = polar(drawn_center, 2000.0, angle)
    stray = scatter * rng.normal() / 2000.0
    actual = polar(center, 2000.0 + scatter * rng.normal(), seating + twist + angle + stray)
    holes.push(Hole { callout, wanted, actual, diameter: rng.between(498, 521) })
  }

  drawn = Datums { center: drawn_center, clocking: polar(drawn_center, 3000.0, 1.0) }
  measured = Datums { center, clocking: polar(center, 3010.0, 1.0 + seating) }
  Sample(limit, drawn, measured, holes)
}

// A casing of real size, with a few stray or undersized holes for the many good ones to outvote.
fn casing(seed: u32) -> Sample {
  var rng = random.new(seed)
  limit = [0.01, 0.03, 1.0, 180.0][rng.below(4)]
  origin = Point { x: 0, y: 0 }
  center = Point { x: rng.between(500_000, 900_000), y: rng.between(500_000, 900_000) }
  seating = tau * rng.float()
  twist = 60.0 * rng.normal()
  scatter = [0.0, 5.0, 20.0][rng.below(3)]
  callout = Callout {
    min_diameter: 8000,
    max_diameter: 8100,
    position_tolerance: 200,
    earns_bonus: true,
  }

  var holes = List<Hole>()
  count = [24, 36, 72, 200][rng.below(4)]
  for i in 0..count {
    is_stray = rng.below(count) < 2
    ahead = twist + if is_stray { F64(rng.between(-320, 320)) } else { scatter * rng.normal() }
    angle = tau * F64(i) / F64(count)
    holes.push(Hole {
      callout,
      wanted: polar(origin, 4e5, angle),
      actual: polar(center, 4e5 + scatter * rng.normal(), seating + angle + ahead / 4e5),
      diameter: if rng.below(count) < 2 {
        rng.between(7950, 8110)
      } else {
        rng.between(8000, 8040)
      },
    })
  }

  drawn = Datums { center: origin, clocking: polar(origin, 3e5, 0.0) }
  Sample(limit, drawn, Datums { center, clocking: polar(center, 3e5, seating) }, holes)
}

fn anywhere(edit rng: random.Rng, scale: Int) -> Point {
  Point { x: rng.between(-scale, scale), y: rng.between(-scale, scale) }
}

fn any_datums(edit rng: random.Rng, scale: Int) -> Datums {
  center = anywhere(edit rng, scale - 1)
  Datums { center, clocking: Point { x: center.x + 1, y: rng.between(-scale, scale) } }
}

// A part that has nothing to do with its drawing, at any scale from 10 micrometers to 10 meters.
// Its arcs are wide, and often no hole fits at all.
fn jumble(seed: u32) -> Sample {
  var rng = random.new(seed)
  limit = [5.0, 90.0, 179.0, 180.0][rng.below(4)]
  scale = 10.pow(rng.between(1, 7))
  largest_tolerance = scale / [1, 1, 10, 1000][rng.below(4)]
  spread = scale / [1, 4, 8][rng.below(3)]

  var holes = List<Hole>()
  for _ in 0..rng.between(1, 6) {
    min_diameter = rng.between(2, scale / 2)
    max_diameter = min_diameter + rng.between(0, largest_tolerance / 3)
    position_tolerance = rng.between(0, largest_tolerance)
    within_limits = rng.between(min_diameter, max_diameter)
    holes.push(Hole {
      callout: Callout {
        min_diameter,
        max_diameter,
        position_tolerance,
        earns_bonus: rng.chance(0.8),
      },
      wanted: anywhere(edit rng, spread),
      actual: anywhere(edit rng, spread),
      diameter: if rng.chance(0.7) { within_limits } else { rng.between(1, scale) },
    })
  }

  drawn = any_datums(edit rng, spread)
  loop {
    // No drawing lets the clocking feature be over 10 m from its drawn distance.
    measured = any_datums(edit rng, spread)
    if (clocking_distance(measured) - clocking_distance(drawn)).abs() < 1e7 {
      return Sample(limit, drawn, measured, holes)
    }
  }
}

// A ring of 1 to 10 m with holes on the axes, where rounding decides. A hole that's `aside` of its
// axis is further out by a tiny amount. That adds about a picometer to the least error of the first
// hole, and often so nearly one that floating point can't tell if it's more or less.
fn knife_edge(seed: u32) -> Sample {
  var rng = random.new(seed)
  aside = rng.between(1, 3)
  radius = aside * aside * [1_000_000, rng.between(900_000, 1_100_000)][rng.below(2)]
    + rng.between(-200, 200)
  callout = Callout {
    min_diameter: 8000,
    max_diameter: 8100,
    position_tolerance: 200,
    earns_bonus: true,
    min_cut: [0, 20][rng.below(2)],
  }

  var holes = List<Hole>()
  for i, (x, y) in [(1, 0), (0, 1), (-1, 0), (0, -1)] {
    outward = if i == 0 { [110, rng.between(111, 150)][rng.below(2)] } else { rng.below(125) }
    ahead = if i == 0 { aside } else { rng.between(-25, 25) }
    holes.push(Hole {
      callout,
      wanted: Point { x: radius * x, y: radius * y },
      actual: Point {
        x: (radius + outward) * x - ahead * y,
        y: (radius + outward) * y + ahead * x,
      },
      diameter: 8020,
    })
  }

  // Half of the time, the datums alone put the first hole at its best.
  center = Point { x: 0, y: 0 }
  askew = [aside, rng.between(-60, 60)][rng.below(2)]
  drawn = Datums { center, clocking: Point { x: radius, y: 0 } }
  measured = Datums { center, clocking: Point { x: radius, y: askew } }
  Sample([0.0, 0.02, 180.0][rng.below(3)], drawn, measured, holes)
}

fn clocking_distance(datums: Datums) -> F64 {
  clocking = datums.clocking else panic("every sample has a clocking feature")
  seen_from(datums, clocking.x, clocking.y).0
}

// The same part, where each callout asks for a least rework range, from none up to all there is.
fn Sample.with_rework_ranges(take self, seed: u32) -> Sample {
  var rng = random.new(seed), made = self
  for edit drawn in made.drawing.holes {
    callout = drawn.callout else panic("every sample hole has its own callout")
    widest = (callout.max_diameter - callout.min_diameter) / [1, 3][rng.below(2)]
    drawn.callout = Callout { ..callout, min_rework_range: rng.between(0, widest) }
  }

  made
}

// The same part, where most callouts permit boring off center. So that there's use for that, about
// one hole has a tighter tolerance, and is smaller.
fn Sample.with_boring(take self, seed: u32) -> Sample {
  var rng = random.new(seed +% 1), made = self
  for i in 0..made.drawing.holes.size {
    var callout = made.callout_of(i)
    if rng.chance(0.8) {
      callout.boring_accuracy = rng.between(0, (callout.max_diameter - callout.min_diameter) / 10)
    }

    if rng.below(made.drawing.holes.size) == 0 {
      callout.position_tolerance = rng.between(0, callout.position_tolerance)
      pilot = rng.between(1, callout.min_diameter)
      made.measurements.holes[i].diameter = [pilot, callout.min_diameter][rng.below(2)]
    }

    made.drawing.holes[i].callout = callout
  }

  made
}

// The same part, where each callout asks for a least cut that's light enough for a bore, or that
// its hole has room for, only just has room for, or only just hasn't.
fn Sample.with_least_cuts(take self, seed: u32) -> Sample {
  var rng = random.new(seed +% 2), made = self
  for i in 0..made.drawing.holes.size {
    callout = made.callout_of(i)
    highest_start = callout.max_diameter - callout.min_rework_range
    room = max(highest_start - made.measurements.holes[i].diameter, 0)
    min_cut = if rng.chance(0.5) {
      rng.between(1, 1 + room / 8)
    } else {
      [rng.between(0, room), room, room + 1][rng.below(3)]
    }

    made.drawing.holes[i].callout = Callout { ..callout, min_cut }
  }

  made
}

fn Sample.callout_of(self, i: Int) -> Callout {
  @drawing.holes[i].callout else panic("every sample hole has its own callout")
}

// Runs the test on the part with and without each of least rework ranges, boring and least cuts.
fn either_way(make: fn(u32) -> Sample, seed: u32) -> Sample {
  var made = make(seed)
  if each(false, true) { made = made.with_rework_ranges(seed) }
  if each(false, true) { made = made.with_boring(seed) }
  if each(false, true) { made = made.with_least_cuts(seed) }
  made
}

// A point's distance from the center, and its angle from the clocking feature.
fn seen_from(datums: Datums, x: Int, y: Int) -> (F64, F64) {
  clocking = datums.clocking else panic("every sample has a clocking feature")
  (dx, dy) = (F64(x - datums.center.x), F64(y - datums.center.y))
  zero = F64(clocking.y - datums.center.y).atan2(F64(clocking.x - datums.center.x))
  (dx.hypot(dy), dy.atan2(dx) - zero)
}

// Each hole's position error, unrounded, when the pattern is turned by this many degrees.
fn Sample.errors_at(self, degrees: F64) -> List<F64> {
  List.filled_by(@drawing.holes.size, i => {
    (drawn, measured) = (@drawing.holes[i], @measurements.holes[i])
    (wanted_radius, wanted_angle) = seen_from(@drawing.datums, drawn.x, drawn.y)
    (radius, angle) = seen_from(@measurements.datums, measured.x, measured.y)
    apart = angle + degrees.to_radians() - wanted_angle
    2.0 * (radius * apart.cos() - wanted_radius).hypot(radius * apart.sin())
  })
}

// What NOTES.md makes of the part at one rotation. A hole that's the wrong size is also counted
// with the rest, as one of the nearest good size.
data Outcome {
  wrong_size: Int = 0,
  lost: Int = 0,
  cut: Int = 0,
  bored: Int = 0,

  // The tightest hole's margin, or the worst one's if they're all lost.
  margin: Int = 0,
}

fn outcome_with(sample: Sample, errors: [Int]) -> Outcome {
  var outcome = Outcome {}, tightest = Int.max_value(), worst_lost = Int.max_value()
  for i, error in errors {
    (callout, diameter) = (sample.callout_of(i), sample.measurements.holes[i].diameter)
    var size = min(diameter, callout.max_diameter)
    if not can_cut(callout, size) { size = max(size, callout.min_diameter) }
    if size != diameter { outcome.wrong_size += 1 }

    is_undersized = size < callout.min_diameter
    if_cut = margin_at(callout, callout.max_diameter - callout.min_rework_range, error)
    margin = if is_undersized { if_cut } else { margin_at(callout, size, error) }
    if not is_undersized and margin >= 0 {
      tightest = min(tightest, margin)
    } else if if_cut >= 0 and can_cut(callout, size) {
      outcome.cut += 1
      tightest = min(tightest, if_cut)
    } else if can_bore(callout, size, error) {
      outcome.cut += 1
      outcome.bored += 1
      tightest = min(tightest, spare_if_bored(callout, size, error))
    } else {
      outcome.lost += 1
      worst_lost = min(worst_lost, margin)
    }
  }

  Outcome { ..outcome, margin: if outcome.lost == errors.size { worst_lost } else { tightest } }
}

fn outcome_at(sample: Sample, degrees: F64) -> Outcome {
  outcome_with(sample, sample.errors_at(degrees).map(error => whole((error - 1e-9).ceil())))
}

fn Outcome.verdict(self) -> Verdict {
  if @wrong_size + @lost > 0 { :engineering_review } else if @cut > 0 { :rework } else { :accept }
}

// Of two rotations, the one with the greater rank comes earlier in the order of preference.
fn Outcome.rank(self) -> (Int, Int, Int, Int) { (-@lost, -@cut, -@bored, @margin) }

fn margin_at(callout: Callout, size: Int, error: Int) -> Int {
  bonus = if callout.earns_bonus { size - callout.min_diameter } else { 0 }
  callout.position_tolerance + bonus - error
}

// The range that the least cut leaves is wide enough.
fn can_cut(callout: Callout, size: Int) -> Bool {
  callout.max_diameter - (size + callout.min_cut) >= callout.min_rework_range
}

// Tries the longest move that the narrowest range could take in, since a shorter one gains nothing.
fn can_bore(callout: Callout, size: Int, error: Int) -> Bool {
  allowance = 2 * ((callout.boring_accuracy else return false) + 1)
  start = callout.max_diameter - callout.min_rework_range
  move = min((error + 1) / 2, (start - size - allowance - callout.min_cut) / 2)
  move >= 1 and margin_at(callout, start, max(error - 2 * move, 0) + allowance) >= 0
}

// How much more position error the hole could have, and still be saved.
fn spare_if_bored(callout: Callout, size: Int, error: Int) -> Int {
  var spare = 0
  for bit in reverse 0..26 {
    if can_bore(callout, size, error + spare + (1 << bit)) { spare += 1 << bit }
  }

  spare
}

// Checks the report against the model at the report's own rotation, and returns the model's outcome
// for the report's errors.
fn expect_true_report(sample: Sample, report: Report) -> Outcome {
  degrees = report.alignment.pattern_rotation_degrees
  expect degrees.abs() <= sample.drawing.max_rotation_degrees

  reported = report.holes.map(each => Int(each.judgment.position_error))
  for i, error in sample.errors_at(degrees) {
    expect error - 1e-5 <= F64(reported[i]) < error + 1.0
  }

  // The model's own errors are rounded a little differently, but lose and cut as many holes.
  (found, modeled) = (outcome_with(sample, reported), outcome_at(sample, degrees))
  expect (found.lost, found.cut) == (modeled.lost, modeled.cut)
  expect report.verdict == modeled.verdict()
  found
}

fn Sample.expect_best_rank(self, rivals: [F64]) {
  report = @report()
  found = expect_true_report(self, report)
  for degrees in rivals {
    rival = outcome_at(self, degrees)
    expect found.rank() >= rival.rank()
    if rival.verdict() == :accept { expect report.position_margin >= rival.margin }
  }

  // In a tie, the pattern stays on its datums.
  if report.alignment.pattern_rotation_degrees != 0.0 {
    expect found.rank() > outcome_at(self, 0.0).rank()
  }
}

// The least position margin at this rotation, unrounded, with every hole at its measured size.
fn Sample.least_margin_at(self, degrees: F64) -> F64 {
  var least = F64.infinity()
  for i, error in @errors_at(degrees) {
    callout = @callout_of(i)
    size = @measurements.holes[i].diameter.clamp(callout.min_diameter, callout.max_diameter)
    least = min(least, F64(margin_at(callout, size, 0)) - error)
  }

  least
}

// Evenly spaced rotations from `-reach` to `reach`.
fn sweep(reach: F64, steps: Int) -> List<F64> {
  List.filled_by(2 * steps + 1, step => reach * (F64(step - steps) / F64(steps)))
}

fn Sample.report(self) -> Report { inspect(@drawing, @measurements) }

test "the report is true of the one rotation that it gives" (seed: u32) {
  made = either_way(sample, seed)
  _ = expect_true_report(made, made.report())
}

test "no permitted rotation comes earlier in the order of preference, whatever the verdict" {
  made = either_way(sample, u32(each(0..400)))
  limit = made.drawing.max_rotation_degrees
  made.expect_best_rank(sweep(limit, if limit == 180.0 { 4000 } else { 100 }))
}

// No casing's best rotation is beyond 0.08 degrees, and each step moves a hole by half a
// micrometer.
test "nor does one on a casing of real size" {
  made = either_way(casing, u32(each(0..100)))
  made.expect_best_rank(sweep(min(made.drawing.max_rotation_degrees, 0.08), 1100))
}

test "nor does one on a part that's nothing like its drawing" {
  made = either_way(jumble, u32(each(0..600)))
  made.expect_best_rank(sweep(made.drawing.max_rotation_degrees, 1000))
}

test "a hole that's given up for its size turns the pattern as one of the nearest good size does" {
  seed = u32(each(0..300))
  var made = each(sample(seed), casing(seed), jumble(seed)).with_rework_ranges(seed)
  made = made.with_boring(seed).with_least_cuts(seed)
  report = made.report()
  for i, reported in report.holes {
    if reported.judgment.finding is :oversized | :undersized {
      callout = made.callout_of(i)
      made.measurements.holes[i].diameter =
        reported.judgment.diameter.clamp(callout.min_diameter, callout.max_diameter)
    }
  }

  expect made.report().alignment == report.alignment
}

// The margin is no lower than at any rotation of a sweep, and no higher than one could be between
// two of its steps.
fn Sample.expect_best_margin(self, reach: F64, steps: Int) {
  best = @report().best_position_margin else return
  swept =
    sweep(reach, steps).map(degrees => @least_margin_at(degrees)).max() else panic("it has steps")
  radii = @measurements.holes.map(each => seen_from(@measurements.datums, each.x, each.y).0)
  step_length = (reach / F64(steps)).to_radians() * (radii.max() else panic("it has holes"))
  expect swept.floor() <= F64(best) <= swept + step_length + 1e-5
}

test "the best position margin is the best at any permitted rotation" {
  made = either_way(sample, u32(each(0..400)))
  limit = made.drawing.max_rotation_degrees
  made.expect_best_margin(limit, if limit == 180.0 { 4000 } else { 100 })
}

test "so it is on a casing of real size" {
  made = either_way(casing, u32(each(0..100)))
  made.expect_best_margin(min(made.drawing.max_rotation_degrees, 0.08), 1100)
}

test "and on a part that's nothing like its drawing" {
  made = either_way(jumble, u32(each(0..600)))
  made.expect_best_margin(made.drawing.max_rotation_degrees, 1000)
}

// If the part is for rework, this cuts each hole to the size that's picked from its range, lands
// each bore anywhere within its accuracy, and inspects the part again.
fn Sample.expect_accepted_once_cut(self, seed: u32, pick: fn(Int, Int) -> Int) {
  report = @report()
  if report.verdict != :rework { return }

  var rng = random.new(seed), cut = copy @measurements
  for i, reported in report.holes {
    if reported.judgment.finding is :enlarge(rework) {
      cut.holes[i].diameter = pick(rework.min_diameter, rework.max_diameter)
    } else if reported.judgment.finding is :bore(bore) {
      aim = reported.bore_as_measured else panic("a bore has an aim")
      accuracy = @callout_of(i).boring_accuracy else panic("only a callout permits a bore")
      stray_x = rng.between(-accuracy, accuracy)
      stray_y = rng.between(-1, 1) * (accuracy * accuracy - stray_x * stray_x).isqrt()

      // A file couldn't describe a hole that's bored beyond the largest coordinate.
      x = Coordinate.of(aim.x + stray_x) else return
      y = Coordinate.of(aim.y + stray_y) else return
      diameter = pick(bore.min_diameter, bore.max_diameter)
      cut.holes[i] = MeasuredHole { id: reported.id, x, y, diameter }
    }
  }

  expect inspect(@drawing, cut).verdict == :accept
}

test "a part is accepted after its rework, anywhere in the suggested ranges" (seed: u32) {
  made = either_way(_ => each(sample(seed), casing(seed), jumble(seed)), seed)
  var rng = random.new(seed +% 3)
  made.expect_accepted_once_cut(seed, (low, high) => [low, high][rng.below(2)])
  made.expect_accepted_once_cut(seed, (low, high) => rng.between(low, high))
}

test "so is one where rounding decides" {
  seed = u32(each(0..2000))
  knife_edge(seed).expect_accepted_once_cut(seed, (low, _) => low)
}

// The turn that a report gives is the least that its drawing needed to permit.
test "permitting more rotation never makes a verdict or a best margin worse" {
  seed = u32(each(0..1000))
  var made = each(knife_edge(seed), sample(seed).with_boring(seed))
  needed = made.report().alignment.pattern_rotation_degrees.abs()
  reports = [0.0, needed, 0.02, 180.0].sorted_by(limit => limit).map(limit => {
    inspect(Drawing { ..made.drawing, max_rotation_degrees: limit }, made.measurements)
  })

  for i in 1..reports.size {
    expect Int(reports[i].verdict) <= Int(reports[i - 1].verdict)
    best = reports[i].best_position_margin else continue
    expect best >= reports[i - 1].position_margin
  }
}

// Where a point lies when the part is turned this far from its datums, with the clocking feature on
// the x axis.
fn placed(datums: Datums, x: Int, y: Int, degrees: F64) -> Vec2<F64> {
  (radius, angle) = seen_from(datums, x, y)
  vec2((angle + degrees.to_radians()).cos(), (angle + degrees.to_radians()).sin()).scale(radius)
}

// Checks one of the aims for hole `i`, which is given in the coordinates of `datums`.
fn Sample.expect_safe_aim(self, report: Report, i: Int, aim: Aim, datums: Datums) {
  :bore(bore) = report.holes[i].judgment.finding else panic("only a bore has an aim")
  (callout, drawn, measured) = (@callout_of(i), @drawing.holes[i], @measurements.holes[i])
  accuracy = F64(callout.boring_accuracy else panic("only a callout permits a bore"))
  degrees = report.alignment.pattern_rotation_degrees
  wanted = placed(@drawing.datums, drawn.x, drawn.y, 0.0)
  actual = placed(@measurements.datums, measured.x, measured.y, degrees)
  aimed = placed(datums, aim.x, aim.y, degrees)

  // The worst landings are straight away from the old hole, and from the true position. The
  // smallest diameter is the worst for both.
  farthest_wall = (aimed - actual).length() + accuracy + F64(measured.diameter) / 2.0
  expect F64(bore.min_diameter) / 2.0 - farthest_wall >= F64(callout.min_cut) / 2.0
  expect 2.0 * ((aimed - wanted).length() + accuracy)
    <= F64(margin_at(callout, bore.min_diameter, 0))

  // No whole coordinates are nearer to the exact aim.
  toward = wanted - actual
  exact = actual + toward.scale(min(F64(bore.move) / toward.length(), 1.0))
  for (dx, dy) in [(1, 0), (-1, 0), (0, 1), (0, -1)] {
    neighbor = placed(datums, aim.x + dx, aim.y + dy, degrees)
    expect (aimed - exact).length() <= (neighbor - exact).length() + 1e-6
  }
}

test "wherever a bore lands near either aim, it takes half the least cut all around, and passes" {
  seed = u32(each(0..600))
  boring = each(sample(seed), casing(seed), jumble(seed)).with_boring(seed)
  made = if each(false, true) { boring.with_least_cuts(seed) } else { boring }
  report = made.report()
  for i, reported in report.holes {
    is_bore = reported.judgment.finding is :bore(_)
    for (aim, datums) in [
      (reported.bore_as_measured, made.measurements.datums),
      (reported.bore_on_datums, made.drawing.datums),
    ] {
      expect (aim is not none) == is_bore
      made.expect_safe_aim(report, i, aim else continue, datums)
    }
  }
}

test "the order of the measurements doesn't matter" (seed: u32) {
  var made = each(sample(seed), casing(seed), jumble(seed)), rng = random.new(seed)
  report = made.report()
  rng.shuffle(edit made.measurements.holes)
  expect made.report() == report
}

test "the samples reach every verdict often" {
  verdicts = List.filled_by(400, seed => sample(u32(seed)).report().verdict)
  for verdict in Verdict.all { expect verdicts.count(given => given == verdict) >= 60 }
}

test "the casings reach every verdict often" {
  verdicts = List.filled_by(100, seed => casing(u32(seed)).report().verdict)
  for verdict in Verdict.all { expect verdicts.count(given => given == verdict) >= 15 }
}

test "the jumbles often have no hole in position, some of them, and all of them" {
  reports = List.filled_by(600, seed => jumble(u32(seed)).report())
  counts = reports.map(report => {
    (report.holes.count(each => each.judgment.position_margin >= 0), report.holes.size)
  })

  expect counts.count(((placed, _)) => placed == 0) >= 100
  expect counts.count(((placed, size)) => 0 < placed < size) >= 100
  expect counts.count(((placed, size)) => placed == size) >= 30
}

test "with boring permitted, each kind of part often has a bore, and is often saved by it" {
  kind = each(0..3)
  reports = List.filled_by(400, i => {
    seed = u32(i)
    [sample(seed), casing(seed), jumble(seed)][kind].with_boring(seed).report()
  })

  bored = reports.filter(report => report.holes.any(each => each.judgment.finding is :bore(_)))
  expect bored.size >= 30
  expect bored.count(report => report.verdict == :rework) >= 10
}

test "with least cuts too, each kind of part often has a bore that must leave one" {
  kind = each(0..3)
  bored = List.filled_by(400, i => u32(i)).count(seed => {
    boring = [sample(seed), casing(seed), jumble(seed)][kind].with_boring(seed)
    made = boring.with_least_cuts(seed)
    holes = made.report().holes
    any i in 0..holes.size {
      holes[i].judgment.finding is :bore(_) and made.callout_of(i).min_cut > 0
    }
  })

  expect bored >= 15
}

test "least cuts often change a part's rotation, its verdict, and its ranges alone" {
  kind = each(0..3)
  var turned = 0, held = 0, raised = 0
  for i in 0..400 {
    seed = u32(i)
    made = [sample(seed), casing(seed), jumble(seed)][kind].with_boring(seed)
    (before, after) = (made.report(), made.with_least_cuts(seed).report())
    if after.alignment != before.alignment { turned += 1 }
    if after.verdict != before.verdict { held += 1 }
    if after.verdict == :rework and after.alignment == before.alignment and after != before {
      raised += 1
    }
  }

  expect turned >= 10 and held >= 10 and raised >= 3
}
