fn arc(middle: F64, half_width: F64, weight: Size = 1) -> WeightedArc {
  WeightedArc { arc: Arc { middle, half_width }, weight }
}

test "the angle is zero if that's as good as any, and otherwise the middle of the overlap" {
  expect heaviest_overlap([], 180.0) == Overlap { angle: 0.0, weight: 0 }
  expect heaviest_overlap([arc(1.0, 5.0), arc(4.0, 5.0)], 180.0)
    == Overlap { angle: 0.0, weight: 2 }
  expect heaviest_overlap([arc(1.0, 5.0), arc(7.0, 5.0)], 180.0)
    == Overlap { angle: 4.0, weight: 2 }
}

test "zero wins a tie even at the very end of an arc" {
  expect heaviest_overlap([arc(each(-5.0, 5.0), 5.0)], 180.0) == Overlap { angle: 0.0, weight: 1 }
}

test "of two equal overlaps, the nearer wins" {
  expect heaviest_overlap([arc(-50.0, 1.0), arc(20.0, 1.0), arc(60.0, 1.0)], 180.0).angle == 20.0
}

test "arcs overlap across 180 degrees, and the whole circle counts once" {
  overlap = heaviest_overlap([arc(179.0, 2.0), arc(-177.0, 2.0), arc(1.0, 180.0)], 180.0)
  expect overlap == Overlap { angle: -179.0, weight: 3 }
}

test "an arc has its ends, and any angle that's whole turns from one that it has" {
  across = Arc { middle: 179.0, half_width: 2.0 }
  around = 360.0 * F64(each(-3..=3))
  expect across.has(each(177.0, 180.0, -179.0) + around)
  expect not across.has(each(176.5, 0.0, -178.5) + around)
}

test "a total that's too large for an Int is still exact" {
  arcs = List.filled(1000, arc(0.0, 90.0, 1 << 56)) + [arc(40.0, 1.0)]
  expect heaviest_overlap(arcs, 180.0) == Overlap { angle: 40.0, weight: (i128(1000) << 56) + 1 }
}

// With everything a multiple of 15 degrees, arcs often touch each other and the limit.
type Middle = Int where -12 <= it <= 12
type Reach = Int where 0 <= it <= 12

fn weight_at(angle: F64, arcs: [WeightedArc]) -> Int {
  arcs.sum(each => {
    apart = (angle - each.arc.middle).abs()
    if min(apart, 360.0 - apart) <= each.arc.half_width { each.weight } else { 0 }
  })
}

test "the heaviest overlap is the one that trying every angle gives" (
  steps: List<(Middle, Reach, u8)>,
  limit: Reach,
) {
  arcs = steps.map(((middle, reach, weight)) => arc(F64(15 * middle), F64(15 * reach), weight))
  var heaviest = 0
  for step in -limit..=limit { heaviest = max(heaviest, weight_at(F64(15 * step), arcs)) }

  overlap = heaviest_overlap(arcs, F64(15 * limit))
  expect overlap.weight == heaviest
  expect weight_at(overlap.angle, arcs) == heaviest
  if weight_at(0.0, arcs) == heaviest { expect overlap.angle == 0.0 }
}
