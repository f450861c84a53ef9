// A slow model of the geometry, and of NOTES.md's rules for a part at one rotation. It shares no
// code with the library, so that one slip can't change both.
import vectors { Vec2, vec2 }
import /acceptance { Callout, Datums, Verdict }
import ./samples { Sample, whole }

// A point's distance from the center, and its angle from the clocking feature.
pub fn seen_from(datums: Datums, x: Int, y: Int) -> (F64, F64) {
  clocking = datums.clocking else panic("every sample has a clocking feature")
  (dx, dy) = (F64(x - datums.center.x), F64(y - datums.center.y))
  zero = F64(clocking.y - datums.center.y).atan2(F64(clocking.x - datums.center.x))
  (dx.hypot(dy), dy.atan2(dx) - zero)
}

// Where a point lies when the part is turned this far from its datums, with the clocking feature on
// the x axis.
pub fn placed(datums: Datums, x: Int, y: Int, degrees: F64) -> Vec2<F64> {
  (radius, angle) = seen_from(datums, x, y)
  vec2((angle + degrees.to_radians()).cos(), (angle + degrees.to_radians()).sin()).scale(radius)
}

// Each hole's position error, unrounded, when the pattern is turned by this many degrees.
pub fn errors_at(sample: Sample, degrees: F64) -> List<F64> {
  List.filled_by(sample.drawing.holes.size, i => {
    (drawn, measured) = (sample.drawing.holes[i], sample.measurements.holes[i])
    (wanted_radius, wanted_angle) = seen_from(sample.drawing.datums, drawn.x, drawn.y)
    (radius, angle) = seen_from(sample.measurements.datums, measured.x, measured.y)
    apart = angle + degrees.to_radians() - wanted_angle
    2.0 * (radius * apart.cos() - wanted_radius).hypot(radius * apart.sin())
  })
}

// What NOTES.md makes of the part at one rotation. A hole that's the wrong size is also counted
// with the rest, as one of the nearest good size.
pub data Outcome {
  wrong_size: Int = 0,
  lost: Int = 0,
  cut: Int = 0,
  bored: Int = 0,

  // The tightest hole's margin, or the worst one's if they're all lost.
  margin: Int = 0,
}

pub fn outcome_with(sample: Sample, errors: [Int]) -> Outcome {
  var outcome = Outcome {}, tightest = Int.max_value(), worst_lost = Int.max_value()
  for i, error in errors {
    (callout, diameter) = (sample.callout_of(i), sample.measurements.holes[i].diameter)
    var size = min(diameter, callout.max_diameter)
    if not can_cut(callout, size) { size = max(size, callout.min_diameter) }
    if size != diameter { outcome.wrong_size += 1 }

    is_undersized = size < callout.min_diameter
    if_cut = margin_at(callout, callout.max_diameter - callout.min_rework_range, error)
    margin = if is_undersized { if_cut } else { margin_at(callout, size, error) }
    if not is_undersized and margin >= 0 {
      tightest = min(tightest, margin)
    } else if if_cut >= 0 and can_cut(callout, size) {
      outcome.cut += 1
      tightest = min(tightest, if_cut)
    } else if can_bore(callout, size, error) {
      outcome.cut += 1
      outcome.bored += 1
      tightest = min(tightest, spare_if_bored(callout, size, error))
    } else {
      outcome.lost += 1
      worst_lost = min(worst_lost, margin)
    }
  }

  Outcome { ..outcome, margin: if outcome.lost == errors.size { worst_lost } else { tightest } }
}

pub fn outcome_at(sample: Sample, degrees: F64) -> Outcome {
  outcome_with(sample, errors_at(sample, degrees).map(error => whole((error - 1e-9).ceil())))
}

pub fn Outcome.verdict(self) -> Verdict {
  if @wrong_size + @lost > 0 { :engineering_review } else if @cut > 0 { :rework } else { :accept }
}

// Of two rotations, the one with the greater rank comes earlier in the order of preference.
pub fn Outcome.rank(self) -> (Int, Int, Int, Int) { (-@lost, -@cut, -@bored, @margin) }

pub fn margin_at(callout: Callout, size: Int, error: Int) -> Int {
  bonus = if callout.earns_bonus { size - callout.min_diameter } else { 0 }
  callout.position_tolerance + bonus - error
}

// The range that the least cut leaves is wide enough.
fn can_cut(callout: Callout, size: Int) -> Bool {
  callout.max_diameter - (size + callout.min_cut) >= callout.min_rework_range
}

// Tries the longest move that the narrowest range could take in, since a shorter one gains nothing.
fn can_bore(callout: Callout, size: Int, error: Int) -> Bool {
  allowance = 2 * ((callout.boring_accuracy else return false) + 1)
  start = callout.max_diameter - callout.min_rework_range
  move = min((error + 1) / 2, (start - size - allowance - callout.min_cut) / 2)
  move >= 1 and margin_at(callout, start, max(error - 2 * move, 0) + allowance) >= 0
}

// How much more position error the hole could have, and still be saved.
fn spare_if_bored(callout: Callout, size: Int, error: Int) -> Int {
  var spare = 0
  for bit in reverse 0..26 {
    if can_bore(callout, size, error + spare + (1 << bit)) { spare += 1 << bit }
  }

  spare
}

// The least position margin at this rotation, unrounded, with every hole at its measured size.
pub fn least_margin_at(sample: Sample, degrees: F64) -> F64 {
  var least = F64.infinity()
  for i, error in errors_at(sample, degrees) {
    callout = sample.callout_of(i)
    size = sample.measurements.holes[i].diameter.clamp(callout.min_diameter, callout.max_diameter)
    least = min(least, F64(margin_at(callout, size, 0)) - error)
  }

  least
}
