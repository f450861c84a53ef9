// Proves that the exact comparison of distances really refuses a clocking feature that's too far
// off.

part of clocking

// A check on `root_is_at_most` itself. If one distance is at least `far`, the other is at most
// `near`, and those differ by more than the tolerance, the part never gets through.
pub proof fn too_far_is_refused(square: Int, other: Int, tolerance: Int, far: Int, near: Int) {
  require tolerance >= 0, other >= 0, near >= 0
  require far * far <= square, other <= near * near, far - near > tolerance
  claim not root_is_at_most(square, other, tolerance)

  excess = square - other - tolerance * tolerance
  square_grows(2 * near * tolerance, excess)
}

proof fn square_grows(small: Int, large: Int) {
  require 0 <= small < large
  claim small * small < large * large
}
