// Lays the measurements over the drawing, and finds how far each hole is from its true position.
import vectors { Vec2, vec2 }
import ./arcs { Arc }
import ./hole { PositionError }
import ./part { Datums, Point }

// One picometer, in micrometers. A position error is rounded up to a whole micrometer, but this
// much is forgiven first, so that the rounding in a rotation can't fail a hole that's exactly on
// its limit. That rounding is several times smaller, even for the largest coordinates.
const forgiven_error = 1e-6

// A rigid motion. It slides the measured center onto the drawn one, and then turns the part about
// that point by the sum of the two angles. Positive angles turn the x axis toward the y axis.
pub data Alignment {
  measured_center: Point,
  drawn_center: Point,
  datum_rotation_degrees: F64,    // This brings the clocking feature into line.
  pattern_rotation_degrees: F64,  // This is the further turn that the drawing may permit.
}

// Where to aim a bore. Unlike a Point, it can lie beyond the limit on what a file may give.
pub data Aim { x: Int, y: Int }

fn offset(from: Point, to: Point) -> Vec2<F64> { vec2(F64(to.x - from.x), F64(to.y - from.y)) }

fn turned(vector: Vec2<F64>, degrees: F64) -> Vec2<F64> {
  angle = degrees.to_radians()
  vector.rotate(vec2(angle.cos(), angle.sin()))
}

// The angle that turns one direction into another, from -180 to 180.
fn degrees_between(from: Vec2<F64>, to: Vec2<F64>) -> F64 {
  from.cross(to).atan2(from.dot(to)).to_degrees()
}

// Aligns the part by its reference features alone. The clocking feature only gives a direction
// here, and has to have passed clocking.check.
pub fn to_datums(drawn: Datums, measured: Datums) -> Alignment {
  proved require drawn.clocking is none or measured.clocking is not none

  var datum_rotation_degrees = 0.0
  if drawn.clocking is some(drawn_clocking) {
    measured_clocking = measured.clocking else panic("a drawn clocking feature was measured")
    datum_rotation_degrees = degrees_between(
      offset(measured.center, measured_clocking),
      offset(drawn.center, drawn_clocking),
    )
  }

  Alignment {
    measured_center: measured.center,
    drawn_center: drawn.center,
    datum_rotation_degrees,
    pattern_rotation_degrees: 0.0,
  }
}

// Where the hole should be and where it is, as seen from the center along the drawing's axes.
fn Alignment.overlay(
  self,
  true_position: Point,
  measured_position: Point,
) -> (Vec2<F64>, Vec2<F64>) {
  degrees = @datum_rotation_degrees + @pattern_rotation_degrees
  actual = turned(offset(@measured_center, measured_position), degrees)
  (offset(@drawn_center, true_position), actual)
}

// The least whole error for which the pattern's turn is one of `turns_that_fit`. The search goes by
// those arcs too, so it finds every turn that passes a hole, however the rounding falls.
pub fn Alignment.position_error(
  self,
  true_position: Point,
  measured_position: Point,
) -> PositionError {
  (wanted, actual) = @overlay(true_position, measured_position)
  rounded_error = (2.0 * (actual - wanted).length()).round().to_int(0, 1 << 32)
    else panic("an alignment's angles are finite")

  turns = @turns_that_fit(true_position, measured_position, rounded_error)
  fits = turns is some(arc) and arc.has(@pattern_rotation_degrees)
  if fits { rounded_error } else { rounded_error + 1 }
}

// The point that's `move` from a hole's center toward its true position, and never past it, in the
// same terms as `overlay`.
fn Alignment.aim(self, true_position: Point, measured_position: Point, move: Size) -> Vec2<F64> {
  (wanted, actual) = @overlay(true_position, measured_position)
  distance = (wanted - actual).length()
  if F64(move) >= distance { wanted } else { actual.mix(wanted, F64(move) / distance) }
}

fn nearest_aim(center: Point, from_center: Vec2<F64>) -> Aim {
  Aim { x: center.x + nearest_whole(from_center.x), y: center.y + nearest_whole(from_center.y) }
}

fn nearest_whole(length: F64) -> Int {
  length.round().to_int(-(1 << 32), 1 << 32) else panic("an alignment's angles are finite")
}

// A bore's aim, in the measuring machine's coordinates.
pub fn Alignment.aim_as_measured(
  self,
  true_position: Point,
  measured_position: Point,
  move: Size,
) -> Aim {
  degrees = @datum_rotation_degrees + @pattern_rotation_degrees
  nearest_aim(@measured_center, turned(@aim(true_position, measured_position, move), -degrees))
}

// The same aim in the drawing's coordinates. A machinist sets the part up by its datums alone, so
// this undoes the pattern's further turn.
pub fn Alignment.aim_on_datums(
  self,
  true_position: Point,
  measured_position: Point,
  move: Size,
) -> Aim {
  aim = @aim(true_position, measured_position, move)
  nearest_aim(@drawn_center, turned(aim, -@pattern_rotation_degrees))
}

// The pattern's turns from its datums, in degrees, at which a hole's position error is at most
// `allowed_error`. There are none if it's too near the center or too far from it.
internal fn Alignment.turns_that_fit(
  self,
  true_position: Point,
  measured_position: Point,
  allowed_error: Int,
) -> Arc? {
  on_datums = Alignment { ..self, pattern_rotation_degrees: 0.0 }
  (wanted, actual) = on_datums.overlay(true_position, measured_position)
  reach = (F64(allowed_error) + forgiven_error) / 2.0

  // How near to its true position a turn can bring the hole, and how far from it.
  least_distance = (wanted.length() - actual.length()).abs()
  greatest_distance = wanted.length() + actual.length()
  if reach < least_distance { return none }
  if reach >= greatest_distance { return Arc { middle: 0.0, half_width: 180.0 } }

  // This is the half-angle form of the law of cosines. The usual form loses most of its digits at
  // the tiny angles that matter here.
  rise = ((reach - least_distance) * (reach + least_distance)).sqrt()
  run = ((greatest_distance - reach) * (greatest_distance + reach)).sqrt()
  Arc { middle: degrees_between(actual, wanted), half_width: 2.0 * rise.atan2(run).to_degrees() }
}
