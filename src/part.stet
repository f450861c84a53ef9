// A part as it was drawn and as it was measured. Lengths are in whole micrometers.
import json { Json }
import ./hole { Callout, Diameter, Tolerance }

pub type Coordinate = Int where -hole.max_length <= it <= hole.max_length
pub data Point { x: Coordinate, y: Coordinate }

pub type HoleId = Text where not it.is_empty(), "can't be empty"

// How far the pattern may turn, either way, from where the clocking feature puts it.
pub type RotationLimit = F64 where 0.0 <= it <= 180.0

// The reference features. The center locates the part, and the direction from there to the clocking
// feature orients it.
pub data Datums { center: Point, clocking: Point? = none }

// Measured datums have no such rule, since their clocking feature counts only if it's drawn.
pub type DrawnDatums = Datums
  where it.clocking != it.center, "the clocking feature is at the center, so it gives no direction"

// A hole's own callout takes the place of the pattern's.
pub data DrawnHole { id: HoleId, x: Coordinate, y: Coordinate, callout: Callout? = none }

pub fn DrawnHole.position(self) -> Point { Point { x: @x, y: @y } }

pub data Drawing {
  datums: DrawnDatums,
  max_rotation_degrees: RotationLimit,
  callout: Callout,
  holes: List<DrawnHole>,

  // How far the clocking feature's distance from the center may be from the drawn one, either way.
  clocking_distance_tolerance: Tolerance = 1000,
}
  where not holes.is_empty(), "the drawing has no holes",
    datums.clocking is not none or max_rotation_degrees == 180.0,
    "without a clocking feature, max_rotation_degrees has to be 180"

pub data MeasuredHole { id: HoleId, x: Coordinate, y: Coordinate, diameter: Diameter }

pub fn MeasuredHole.position(self) -> Point { Point { x: @x, y: @y } }

// These are in the measuring machine's coordinates, wherever the part sat on its table.
pub data Measurements { datums: Datums, holes: List<MeasuredHole> }

pub Drawing is Json
pub Measurements is Json

// The ways in which measurements can fail to describe the drawing's part.
pub type Mismatch =
  | drawn_twice(Text)
  | measured_twice(Text)
  | not_drawn(Text)
  | not_measured(Text)
  | clocking_not_measured
  | clocking_at_center
  | clocking_misplaced(measured_distance: Int, drawn_distance: Int, tolerance: Tolerance)

Mismatch is Shown {
  fn text(self) -> Text {
    match self {
      :drawn_twice(id) => "hole {id} is on the drawing twice"
      :measured_twice(id) => "hole {id} was measured twice"
      :not_drawn(id) => "hole {id} was measured, but isn't on the drawing"
      :not_measured(id) => "hole {id} wasn't measured"
      :clocking_not_measured => "the clocking feature wasn't measured"
      :clocking_at_center =>
        "as measured, the clocking feature is at the center, so it gives no direction"
      :clocking_misplaced(measured, drawn, tolerance) =>
        "the clocking feature was measured {measured} micrometers from the center, "
          + "but is drawn at {drawn}, with a tolerance of {tolerance}"
    }
  }
}

// One hole, as it was drawn and as it was measured.
pub data Pair {
  id: HoleId,
  callout: Callout,
  true_position: Point,
  measured_position: Point,
  diameter: Diameter,
}

pub spec fn Pair.is_drawn_as(self, drawn: DrawnHole, drawing: Drawing) -> Bool {
  @id == drawn.id
    and @callout == (drawn.callout else drawing.callout)
    and @true_position == Point { x: drawn.x, y: drawn.y }
}

pub spec fn Pair.is_measured_as(self, measured: MeasuredHole) -> Bool {
  @id == measured.id
    and @diameter == measured.diameter
    and @measured_position == Point { x: measured.x, y: measured.y }
}

pub spec fn has_no_repeats(ids: [HoleId]) -> Bool {
  every i in 0..ids.size {
    every j in 0..i { ids[j] != ids[i] }
  }
}

// Each hole is drawn once and measured once.
pub spec fn holes_match(drawn: [DrawnHole], measured: [MeasuredHole]) -> Bool {
  drawn_ids = drawn.map(each => each.id)
  measured_ids = measured.map(each => each.id)
  has_no_repeats(drawn_ids)
    and has_no_repeats(measured_ids)
    and drawn_ids.all(id => measured_ids.has(id))
    and measured_ids.all(id => drawn_ids.has(id))
}

// There's a pair for each drawn hole, in order, and each has a measurement of that hole.
pub spec fn are_pairs_of(pairs: [Pair], drawing: Drawing, measurements: Measurements) -> Bool {
  pairs.size == drawing.holes.size and every i, pair in pairs {
    pair.is_drawn_as(drawing.holes[i], drawing)
      and any measured in measurements.holes { pair.is_measured_as(measured) }
  }
}

// Matches holes by their ids, and returns them in the drawing's order.
pub fn pair_holes(drawing: Drawing, measurements: Measurements) -> List<Pair> {
  claim succeeds == holes_match(drawing.holes, measurements.holes)
  claim if succeeds { are_pairs_of(result, drawing, measurements) }

  var drawn_ids = Set<Text>()
  for at, drawn in drawing.holes {
    invariant every i in 0..at { drawn_ids.has(drawing.holes[i].id) }
    invariant every id in drawn_ids {
      any i in 0..at { drawing.holes[i].id == id }
    }

    invariant every i in 0..at {
      every j in 0..i { drawing.holes[j].id != drawing.holes[i].id }
    }

    if drawn_ids.has(drawn.id) { fail Mismatch.drawn_twice(drawn.id) }
    drawn_ids.add(drawn.id)
  }

  var measured_by_id = Map<Text, MeasuredHole>()
  for at, measured in measurements.holes {
    invariant every id, found in measured_by_id {
      found.id == id and measurements.holes[..at].has(found)
    }

    invariant every i in 0..at {
      measured_by_id.has(measurements.holes[i].id) and drawn_ids.has(measurements.holes[i].id)
    }

    invariant every i in 0..at {
      every j in 0..i { measurements.holes[j].id != measurements.holes[i].id }
    }

    if not drawn_ids.has(measured.id) { fail Mismatch.not_drawn(measured.id) }
    if measured_by_id.has(measured.id) { fail Mismatch.measured_twice(measured.id) }
    measured_by_id[measured.id] = measured
  }

  var pairs = List<Pair>()
  for drawn in drawing.holes {
    measured = measured_by_id.get(drawn.id) else fail Mismatch.not_measured(drawn.id)
    pairs.push(Pair {
      id: drawn.id,
      callout: drawn.callout else drawing.callout,
      true_position: drawn.position(),
      measured_position: measured.position(),
      diameter: measured.diameter,
    })
  }

  pairs
}

// Says that √square ≤ √other + tolerance. Both sides are squared twice, so nothing is rounded.
spec fn root_is_at_most(square: Int, other: Int, tolerance: Int) -> Bool {
  excess = square - other - tolerance * tolerance
  excess <= 0 or excess * excess <= 4 * tolerance * tolerance * other
}

spec fn squared_length(x: Int, y: Int) -> Int { x * x + y * y }

// If the drawing has a clocking feature, it was measured off the center, and neither too far out
// nor too far in.
pub spec fn clocking_matches(drawing: Drawing, measured: Datums) -> Bool {
  wanted = drawing.datums.clocking else return true
  actual = measured.clocking else return false
  drawn = squared_length(wanted.x - drawing.datums.center.x, wanted.y - drawing.datums.center.y)
  found = squared_length(actual.x - measured.center.x, actual.y - measured.center.y)
  actual != measured.center
    and root_is_at_most(found, drawn, drawing.clocking_distance_tolerance)
    and root_is_at_most(drawn, found, drawing.clocking_distance_tolerance)
}

// A check on `root_is_at_most` itself. If one distance is at least `far`, the other is at most
// `near`, and those differ by more than the tolerance, the part never gets through.
pub proof fn too_far_is_refused(square: Int, other: Int, tolerance: Int, far: Int, near: Int) {
  require tolerance >= 0, other >= 0, near >= 0
  require far * far <= square, other <= near * near, far - near > tolerance
  claim not root_is_at_most(square, other, tolerance)

  excess = square - other - tolerance * tolerance
  square_grows(2 * near * tolerance, excess)
}

proof fn square_grows(small: Int, large: Int) {
  require 0 <= small < large
  claim small * small < large * large
}

// The square of the distance from the center to the clocking feature, which is a whole number.
fn Datums.squared_span(self) -> Size? {
  clocking = try @clocking
  (x, y) = (clocking.x - @center.x, clocking.y - @center.y)
  x * x + y * y
}

// The square root, to the nearest whole number.
fn nearest_root(square: Size) -> Int {
  claim result * (result - 1) <= square <= result * (result + 1)

  ((4 * square).isqrt() + 1) / 2
}

// Every hole's position rests on the clocking feature, so one that's out of place voids them all.
pub fn check_clocking(drawing: Drawing, measured: Datums) {
  claim succeeds == clocking_matches(drawing, measured)

  drawn = drawing.datums.squared_span() else return
  found = measured.squared_span() else fail Mismatch.clocking_not_measured
  if measured.clocking == measured.center { fail Mismatch.clocking_at_center }
  tolerance = drawing.clocking_distance_tolerance

  // (√found - √drawn)² > tolerance², with the roots squared away so that the limit is exact.
  excess = i128(found + drawn - tolerance * tolerance)
  if excess > 0 and excess * excess > 4 * i128(found) * drawn {
    fail Mismatch.clocking_misplaced(nearest_root(found), nearest_root(drawn), tolerance)
  }
}
