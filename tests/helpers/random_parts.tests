// Makes parts at random, from a seed. The tests at the end check that they're worth testing with.
import math { tau }
import random
import /acceptance {
  Callout, Datums, Drawing, DrawnHole, MeasuredHole, Measurements, Point, Verdict,
}
import /src/hole
import ./samples { Sample, bolt_hole, origin, whole }

// Each of these is described at the function of its name.
pub type Kind = small_ring | casing | jumble | knife_edge

// Runs the test on each kind but the knife edge, which is only for tests of rounding.
pub fn each_kind() -> Kind { each(Kind.small_ring, Kind.casing, Kind.jumble) }

// Which of their optional fields the callouts give.
pub data Extras { rework_ranges: Bool = false, boring: Bool = false, least_cuts: Bool = false }

// Runs the test with and without each of them.
pub fn each_extras() -> Extras {
  Extras {
    rework_ranges: each(false, true),
    boring: each(false, true),
    least_cuts: each(false, true),
  }
}

pub fn random_part(kind: Kind, seed: u32, extras: Extras = Extras {}) -> Sample {
  var made = match kind {
    :small_ring => small_ring(seed)
    :casing => casing(seed)
    :jumble => jumble(seed)
    :knife_edge => knife_edge(seed)
  }

  if extras.rework_ranges { made = made.with_rework_ranges(seed) }
  if extras.boring { made = made.with_boring(seed) }
  if extras.least_cuts { made = made.with_least_cuts(seed) }
  made
}

data Hole { callout: Callout, wanted: Point, actual: Point, diameter: Int }

// Each hole has its own callout, so the pattern's is one that would show if it were used. The
// clocking feature has all the room that a drawing can give it.
fn sample_of(max_rotation_degrees: F64, drawn: Datums, measured: Datums, holes: [Hole]) -> Sample {
  callout = Callout { min_diameter: 1, max_diameter: 1, position_tolerance: 0, earns_bonus: false }
  var drawn_holes = List<DrawnHole>(), measured_holes = List<MeasuredHole>()
  for i, Hole { callout: own, wanted, actual, diameter } in holes {
    drawn_holes.push(DrawnHole { id: "{i}", x: wanted.x, y: wanted.y, callout: own })
    measured_holes.push(MeasuredHole { id: "{i}", x: actual.x, y: actual.y, diameter })
  }

  Sample {
    drawing: Drawing {
      datums: drawn,
      max_rotation_degrees,
      clocking_distance_tolerance: hole.max_length,
      callout,
      holes: drawn_holes,
    },
    measurements: Measurements { datums: measured, holes: measured_holes },
  }
}

fn polar(center: Point, radius: F64, angle: F64) -> Point {
  Point { x: center.x + whole(radius * angle.cos()), y: center.y + whole(radius * angle.sin()) }
}

// A ring whose holes are near their limits, lying anywhere on the table. It's only 2 mm in radius,
// so that the model's steps are small beside its tolerances.
fn small_ring(seed: u32) -> Sample {
  var rng = random.new(seed)
  limit = [0.0, 0.1, 0.5, 180.0][rng.below(4)]
  drawn_center = Point { x: rng.between(-9000, 9000), y: rng.between(-9000, 9000) }
  center = Point { x: rng.between(-9000, 9000), y: rng.between(-9000, 9000) }
  seating = tau * rng.float()
  twist = if limit == 180.0 { tau * rng.float() } else { 0.004 * rng.normal() }
  scatter = 1.0 + 7.0 * rng.float()

  var holes = List<Hole>()
  count = rng.between(1, 8)
  for i in 0..count {
    callout = Callout {
      min_diameter: 500,
      max_diameter: 520,
      position_tolerance: rng.between(10, 30),
      earns_bonus: rng.chance(0.8),
    }

    angle = tau * F64(i) / F64(count)
    wanted = polar(drawn_center, 2000.0, angle)
    stray = scatter * rng.normal() / 2000.0
    actual = polar(center, 2000.0 + scatter * rng.normal(), seating + twist + angle + stray)
    holes.push(Hole { callout, wanted, actual, diameter: rng.between(498, 521) })
  }

  drawn = Datums { center: drawn_center, clocking: polar(drawn_center, 3000.0, 1.0) }
  measured = Datums { center, clocking: polar(center, 3010.0, 1.0 + seating) }
  sample_of(limit, drawn, measured, holes)
}

// A casing of real size, with a few stray or undersized holes for the many good ones to outvote.
fn casing(seed: u32) -> Sample {
  var rng = random.new(seed)
  limit = [0.01, 0.03, 1.0, 180.0][rng.below(4)]
  center = Point { x: rng.between(500_000, 900_000), y: rng.between(500_000, 900_000) }
  seating = tau * rng.float()
  twist = 60.0 * rng.normal()
  scatter = [0.0, 5.0, 20.0][rng.below(3)]

  var holes = List<Hole>()
  count = [24, 36, 72, 200][rng.below(4)]
  for i in 0..count {
    is_stray = rng.below(count) < 2
    ahead = twist + if is_stray { F64(rng.between(-320, 320)) } else { scatter * rng.normal() }
    angle = tau * F64(i) / F64(count)
    holes.push(Hole {
      callout: bolt_hole,
      wanted: polar(origin, 4e5, angle),
      actual: polar(center, 4e5 + scatter * rng.normal(), seating + angle + ahead / 4e5),
      diameter: if rng.below(count) < 2 {
        rng.between(7950, 8110)
      } else {
        rng.between(8000, 8040)
      },
    })
  }

  drawn = Datums { center: origin, clocking: polar(origin, 3e5, 0.0) }
  sample_of(limit, drawn, Datums { center, clocking: polar(center, 3e5, seating) }, holes)
}

fn anywhere(edit rng: random.Rng, scale: Int) -> Point {
  Point { x: rng.between(-scale, scale), y: rng.between(-scale, scale) }
}

pub fn any_datums(edit rng: random.Rng, scale: Int) -> Datums {
  (center, clocking) = (anywhere(edit rng, scale), anywhere(edit rng, scale))
  if clocking == center { any_datums(edit rng, scale) } else { Datums { center, clocking } }
}

pub fn clocking_distance(datums: Datums) -> F64 {
  clocking = datums.clocking else panic("these datums have a clocking feature")
  F64(clocking.x - datums.center.x).hypot(F64(clocking.y - datums.center.y))
}

// A part that has nothing to do with its drawing, at any scale from 10 micrometers to 10 meters.
// Its arcs are wide, and often no hole fits at all.
fn jumble(seed: u32) -> Sample {
  var rng = random.new(seed)
  limit = [5.0, 90.0, 179.0, 180.0][rng.below(4)]
  scale = 10.pow(rng.between(1, 7))
  largest_tolerance = scale / [1, 1, 10, 1000][rng.below(4)]
  spread = scale / [1, 4, 8][rng.below(3)]

  var holes = List<Hole>()
  for _ in 0..rng.between(1, 6) {
    min_diameter = rng.between(2, scale / 2)
    max_diameter = min_diameter + rng.between(0, largest_tolerance / 3)
    position_tolerance = rng.between(0, largest_tolerance)
    within_limits = rng.between(min_diameter, max_diameter)
    holes.push(Hole {
      callout: Callout {
        min_diameter,
        max_diameter,
        position_tolerance,
        earns_bonus: rng.chance(0.8),
      },
      wanted: anywhere(edit rng, spread),
      actual: anywhere(edit rng, spread),
      diameter: if rng.chance(0.7) { within_limits } else { rng.between(1, scale) },
    })
  }

  drawn = any_datums(edit rng, spread)
  loop {
    // No drawing lets the clocking feature be over 10 m from its drawn distance.
    measured = any_datums(edit rng, spread)
    if (clocking_distance(measured) - clocking_distance(drawn)).abs() < 1e7 {
      return sample_of(limit, drawn, measured, holes)
    }
  }
}

// A ring of 1 to 10 m with holes on the axes, where rounding decides. A hole that's `aside` of its
// axis is further out by a tiny amount. That adds about a picometer to the least error of the first
// hole, and often so nearly one that floating point can't tell if it's more or less.
fn knife_edge(seed: u32) -> Sample {
  var rng = random.new(seed)
  aside = rng.between(1, 3)
  radius = aside * aside * [1_000_000, rng.between(900_000, 1_100_000)][rng.below(2)]
    + rng.between(-200, 200)
  callout = Callout { ..bolt_hole, min_cut: [0, 20][rng.below(2)] }

  var holes = List<Hole>()
  for i, (x, y) in [(1, 0), (0, 1), (-1, 0), (0, -1)] {
    outward = if i == 0 { [110, rng.between(111, 150)][rng.below(2)] } else { rng.below(125) }
    ahead = if i == 0 { aside } else { rng.between(-25, 25) }
    holes.push(Hole {
      callout,
      wanted: Point { x: radius * x, y: radius * y },
      actual: Point {
        x: (radius + outward) * x - ahead * y,
        y: (radius + outward) * y + ahead * x,
      },
      diameter: 8020,
    })
  }

  // Half of the time, the datums alone put the first hole at its best.
  askew = [aside, rng.between(-60, 60)][rng.below(2)]
  drawn = Datums { center: origin, clocking: Point { x: radius, y: 0 } }
  measured = Datums { center: origin, clocking: Point { x: radius, y: askew } }
  sample_of([0.0, 0.02, 180.0][rng.below(3)], drawn, measured, holes)
}

// The same part, where each callout asks for a least rework range, from none up to all there is.
fn Sample.with_rework_ranges(take self, seed: u32) -> Sample {
  var rng = random.new(seed), made = self
  for i in 0..made.drawing.holes.size {
    callout = made.callout_of(i)
    widest = (callout.max_diameter - callout.min_diameter) / [1, 3][rng.below(2)]
    made.drawing.holes[i].callout = Callout { ..callout, min_rework_range: rng.between(0, widest) }
  }

  made
}

// The same part, where most callouts permit boring off center. So that there's use for that, about
// one hole has a tighter tolerance, and is smaller.
fn Sample.with_boring(take self, seed: u32) -> Sample {
  var rng = random.new(seed +% 1), made = self
  for i in 0..made.drawing.holes.size {
    var callout = made.callout_of(i)
    if rng.chance(0.8) {
      callout.boring_accuracy = rng.between(0, (callout.max_diameter - callout.min_diameter) / 10)
    }

    if rng.below(made.drawing.holes.size) == 0 {
      callout.position_tolerance = rng.between(0, callout.position_tolerance)
      pilot = rng.between(1, callout.min_diameter)
      made.measurements.holes[i].diameter = [pilot, callout.min_diameter][rng.below(2)]
    }

    made.drawing.holes[i].callout = callout
  }

  made
}

// The same part, where each callout asks for a least cut that's light enough for a bore, or that
// its hole has room for, only just has room for, or only just hasn't.
fn Sample.with_least_cuts(take self, seed: u32) -> Sample {
  var rng = random.new(seed +% 2), made = self
  for i in 0..made.drawing.holes.size {
    callout = made.callout_of(i)
    highest_start = callout.max_diameter - callout.min_rework_range
    room = max(highest_start - made.measurements.holes[i].diameter, 0)
    min_cut = if rng.chance(0.5) {
      rng.between(1, 1 + room / 8)
    } else {
      [rng.between(0, room), room, room + 1][rng.below(3)]
    }

    made.drawing.holes[i].callout = Callout { ..callout, min_cut }
  }

  made
}

test "the small rings reach every verdict often" {
  verdicts = List.filled_by(400, seed => random_part(:small_ring, u32(seed)).report().verdict)
  for verdict in Verdict.all { expect verdicts.count(given => given == verdict) >= 60 }
}

test "the casings reach every verdict often" {
  verdicts = List.filled_by(100, seed => random_part(:casing, u32(seed)).report().verdict)
  for verdict in Verdict.all { expect verdicts.count(given => given == verdict) >= 15 }
}

test "the jumbles often have no hole in position, some of them, and all of them" {
  reports = List.filled_by(600, seed => random_part(:jumble, u32(seed)).report())
  counts = reports.map(report => {
    (report.holes.count(each => each.judgment.position_margin >= 0), report.holes.size)
  })

  expect counts.count(((placed, _)) => placed == 0) >= 100
  expect counts.count(((placed, size)) => 0 < placed < size) >= 100
  expect counts.count(((placed, size)) => placed == size) >= 30
}

test "with boring permitted, each kind of part often has a bore, and is often saved by it" {
  kind = each_kind()
  reports =
    List.filled_by(400, seed => random_part(kind, u32(seed), Extras { boring: true }).report())
  bored = reports.filter(report => report.holes.any(each => each.judgment.finding is :bore(_)))
  expect bored.size >= 30
  expect bored.count(report => report.verdict == :rework) >= 10
}

test "with boring and least cuts, each kind of part often has a bore that must leave one" {
  kind = each_kind()
  bored = List.filled_by(400, i => u32(i)).count(seed => {
    made = random_part(kind, seed, Extras { boring: true, least_cuts: true })
    holes = made.report().holes
    any i in 0..holes.size {
      holes[i].judgment.finding is :bore(_) and made.callout_of(i).min_cut > 0
    }
  })

  expect bored >= 15
}

test "least cuts often change a part's rotation, its verdict, and its ranges alone" {
  kind = each_kind()
  var turned = 0, held = 0, raised = 0
  for seed in 0..400 {
    before = random_part(kind, u32(seed), Extras { boring: true }).report()
    after = random_part(kind, u32(seed), Extras { boring: true, least_cuts: true }).report()
    if after.alignment != before.alignment { turned += 1 }
    if after.verdict != before.verdict { held += 1 }
    if after.verdict == :rework and after.alignment == before.alignment and after != before {
      raised += 1
    }
  }

  expect turned >= 10 and held >= 10 and raised >= 3
}
