// Decides whether a part's measured clocking feature can be trusted to orient it. One that isn't on
// the drawing is ignored. Every refusal for the clocking feature is made here.

part proofs/clocking

import ./part { Datums, Drawing, Mismatch }

// Says that √square ≤ √other + tolerance. Both sides are squared twice, so nothing is rounded.
spec fn root_is_at_most(square: Int, other: Int, tolerance: Int) -> Bool {
  excess = square - other - tolerance * tolerance
  excess <= 0 or excess * excess <= 4 * tolerance * tolerance * other
}

spec fn squared_length(x: Int, y: Int) -> Int { x * x + y * y }

// If the drawing has a clocking feature, it was measured off the center, and neither too far out
// nor too far in.
pub spec fn matches(drawing: Drawing, measured: Datums) -> Bool {
  wanted = drawing.datums.clocking else return true
  actual = measured.clocking else return false
  drawn = squared_length(wanted.x - drawing.datums.center.x, wanted.y - drawing.datums.center.y)
  found = squared_length(actual.x - measured.center.x, actual.y - measured.center.y)
  actual != measured.center
    and root_is_at_most(found, drawn, drawing.clocking_distance_tolerance)
    and root_is_at_most(drawn, found, drawing.clocking_distance_tolerance)
}

// The square of the distance from the center to the clocking feature, which is a whole number.
fn squared_span(datums: Datums) -> Size? {
  clocking = try datums.clocking
  (x, y) = (clocking.x - datums.center.x, clocking.y - datums.center.y)
  x * x + y * y
}

// The square root, to the nearest whole number.
fn nearest_root(square: Size) -> Int {
  claim result * (result - 1) <= square <= result * (result + 1)

  ((4 * square).isqrt() + 1) / 2
}

// Every hole's position rests on the clocking feature, so one that's out of place voids them all.
pub fn check(drawing: Drawing, measured: Datums) {
  claim succeeds == matches(drawing, measured)

  drawn = squared_span(drawing.datums) else return
  found = squared_span(measured) else fail Mismatch.clocking_not_measured
  if measured.clocking == measured.center { fail Mismatch.clocking_at_center }
  tolerance = drawing.clocking_distance_tolerance

  // (√found - √drawn)² > tolerance², with the roots squared away so that the limit is exact.
  excess = i128(found + drawn - tolerance * tolerance)
  if excess > 0 and excess * excess > 4 * i128(found) * drawn {
    fail Mismatch.clocking_misplaced(nearest_root(found), nearest_root(drawn), tolerance)
  }
}
