// Finds where weighted arcs of a circle overlap most. Angles are in degrees.
import ./part { RotationLimit }

// An arc includes both of its ends. Its middle is from -180 to 180, and with a half width of 180
// it's the whole circle.
pub data Arc { middle: F64, half_width: F64 }

// An arc is on the line as it's given, and a whole turn to either side.
const laps = [-360.0, 0.0, 360.0]

fn Arc.ends(self, lap: F64) -> (F64, F64) {
  (@middle + lap - @half_width, @middle + lap + @half_width)
}

// This goes by the very ends that `heaviest_overlap` does, so rounding can't make them disagree.
pub fn Arc.has(self, angle: F64) -> Bool {
  @half_width >= 180.0 or laps.any(lap => {
    (start, end) = @ends(lap)
    start <= angle % 360.0 <= end
  })
}

pub type Weight = Int where it >= 0
pub data WeightedArc { arc: Arc, weight: Weight }

// An angle, and the total weight of the arcs that include it. With a few million holes, that total
// is too large for an Int.
pub data Overlap { angle: F64, weight: i128 }

// Where an arc starts or ends, and what that does to the total weight.
data Edge { angle: F64, change: Int }

// Unrolls the circle onto a line, in order. An arc that crosses 180 is there twice, a turn apart.
fn edges_of(arcs: [WeightedArc]) -> List<Edge> {
  var edges = List<Edge>()
  for WeightedArc { arc, weight } in arcs {
    // A copy of the whole circle would touch the original, and count twice there.
    if arc.half_width >= 180.0 {
      edges.extend([Edge { angle: -180.0, change: weight }, Edge { angle: 180.0, change: -weight }])
      continue
    }

    for lap in laps {
      (start, end) = arc.ends(lap)
      if start <= 180.0 and end >= -180.0 {
        edges.extend([Edge { angle: start, change: weight }, Edge { angle: end, change: -weight }])
      }
    }
  }

  // At the same angle, starts come before ends, so that arcs that only touch still overlap.
  edges.sort_by(edge => (edge.angle, -edge.change))
  edges
}

// Picks an angle from `start` to `end` that's within the limit: zero if it can, or else the nearest
// to their middle.
fn pick_angle(start: F64, end: F64, limit: RotationLimit) -> F64? {
  claim if result is some(angle) { -limit <= angle <= limit }

  middle = (start + end) / 2.0
  if start <= 0.0 <= end { return 0.0 }
  if -limit <= middle <= limit { return middle }
  if start <= limit <= end { return limit }
  if start <= -limit <= end { return -limit }
  none
}

// Returns an angle within the limit that has the greatest weight. If several stretches of the
// circle tie, it's from the one whose pick is nearest to zero.
pub fn heaviest_overlap(arcs: [WeightedArc], limit: RotationLimit) -> Overlap {
  claim -limit <= result.angle <= limit

  edges = edges_of(arcs)
  var best = Overlap { angle: 0.0, weight: 0 }, weight: i128 = 0
  for i in 1..edges.size {
    weight += edges[i - 1].change
    angle = pick_angle(edges[i - 1].angle, edges[i].angle, limit) else continue
    if weight > best.weight or (weight == best.weight and angle.abs() < best.angle.abs()) {
      best = Overlap { angle, weight }
    }
  }

  best
}
