import random
import ./arcs { WeightedArc }

fn at(x: Int, y: Int) -> Point { Point { x, y } }

const clocked_on_x = Datums { center: Point { x: 0, y: 0 }, clocking: Point { x: 1000, y: 0 } }

test "position error is twice the distance, rounded up" {
  alignment = to_datums(clocked_on_x, clocked_on_x)
  expect alignment.position_error(at(500, 0), at(500, 0)) == 0
  expect alignment.position_error(at(500, 0), at(560, 80)) == 200
  expect alignment.position_error(at(500, 0), at(600, 1)) == 201
}

// These errors are 0.91 and 1.11 picometers above a whole number.
test "one picometer is forgiven, and no more" {
  alignment = to_datums(clocked_on_x, clocked_on_x)
  expect alignment.position_error(at(500, 0), at(500 + 1_100_000, 1)) == 2_200_000
  expect alignment.position_error(at(500, 0), at(500 + 900_000, 1)) == 1_800_001
}

test "the clocking feature gives a direction, whatever its distance" {
  alignment = to_datums(clocked_on_x, Datums { center: at(70, 30), clocking: at(70, 1234) })
  expect alignment.datum_rotation_degrees == -90.0
  expect alignment.position_error(at(500, 200), at(70 - 200, 30 + 500)) == 0
}

test "a clocking feature that isn't drawn doesn't turn the part" {
  unclocked = Datums { center: at(0, 0) }
  expect to_datums(unclocked, Datums { center: at(0, 0), clocking: at(0, 9) })
    == to_datums(unclocked, unclocked)
}

test "a hole on its limit stays there, at the largest coordinates" {
  far = 10_000_000
  drawn = Datums { center: at(-far, -far), clocking: at(far, -far) }
  measured = Datums { center: at(far, far), clocking: at(-far, far) }
  expect to_datums(drawn, measured).position_error(at(far - 60, far - 80), at(-far, -far)) == 200
}

type Step = Int where -2000 <= it <= 2000
type Shift = Int where -1_900_000 <= it <= 1_900_000

// As complex numbers, (a + bi)z and (a - bi)z differ by the same rotation for every z. That gives
// parts at almost any angle whose exact errors can be worked out in whole numbers.
test "position error matches exact arithmetic, however the part sat" (
  a: Step,
  b: Step,
  x: Step,
  y: Step,
  off_x: Step,
  off_y: Step,
  table_x: Shift,
  table_y: Shift,
) {
  if a == 0 and b == 0 { return }
  drawn = Datums { center: at(7, -9), clocking: at(7 + a, -9 - b) }
  measured = Datums { center: at(table_x, table_y), clocking: at(table_x + a, table_y + b) }
  true_position = at(7 + a * x + b * y + off_x, -9 + a * y - b * x + off_y)
  measured_position = at(table_x + a * x - b * y, table_y + a * y + b * x)

  error = to_datums(drawn, measured).position_error(true_position, measured_position)
  exact_square = 4 * (off_x * off_x + off_y * off_y)
  expect error * error >= exact_square
  expect error == 0 or (error - 1) * (error - 1) < exact_square
}

test "a hole fits at no turn if its radius is wrong, and at every turn if it's at the center" {
  alignment = to_datums(clocked_on_x, clocked_on_x)
  expect alignment.turns_that_fit(at(500, 0), at(0, 601), 200) is none
  expect alignment.turns_that_fit(at(0, 0), at(60, 80), 199) is none
  expect alignment.turns_that_fit(at(0, 0), at(60, 80), 200)?.half_width == 180.0
}

// Coordinates go up to their limits here, where rounding is worst.
test "a hole fits at both ends of its arc, and not just beyond them" (seed: u32) {
  var rng = random.new(seed)
  far = 9_999_000
  center = at(rng.between(-far, far), rng.between(-far, far))
  (x, y) = (rng.between(-far, far), rng.between(-far, far))
  if (x - center.x).abs() + (y - center.y).abs() < 5000 { return }

  // The part was measured half a turn around.
  measured_position = at(-x + rng.between(-50, 50), -y + rng.between(-50, 50))
  datum_alignment = Alignment {
    measured_center: at(-center.x, -center.y),
    drawn_center: center,
    datum_rotation_degrees: 360.0 * rng.float() - 180.0,
    pattern_rotation_degrees: 0.0,
  }

  arc = datum_alignment.turns_that_fit(at(x, y), measured_position, 200) else panic("it's near")
  for (share, error) in [(-1.0, 200), (1.0, 200), (-1.0001, 201), (1.0001, 201)] {
    turn = arc.middle + share * arc.half_width
    turned = Alignment { ..datum_alignment, pattern_rotation_degrees: turn }
    expect turned.position_error(at(x, y), measured_position) == error
  }
}

// Asks the search itself whether this arc includes this turn.
fn is_found_in(arc: Arc, turn: F64) -> Bool {
  just_there = Arc { middle: turn, half_width: 0.0 }
  both = [arc, just_there].map(each => WeightedArc { arc: each, weight: 1 })
  arcs.heaviest_overlap(both, 180.0).weight == 2
}

test "a hole is judged to fit at just the turns where the search finds it, to the last bit" {
  var rng = random.new(u32(each(0..2000)))
  scale = 10.pow(rng.between(1, 7))
  wanted = at(rng.between(-scale, scale), rng.between(-scale, scale))
  actual = at(rng.between(-scale, scale), rng.between(-scale, scale))
  on_datums = Alignment {
    ..to_datums(clocked_on_x, clocked_on_x),
    datum_rotation_degrees: 360.0 * rng.float() - 180.0,
  }

  // It's allowed the error that it has at some turn, which is often its best one.
  toward = on_datums.turns_that_fit(wanted, actual, 2 * scale)?.middle else 0.0
  somewhere = [toward, 360.0 * rng.float() - 180.0][rng.below(2)]
  allowed =
    Alignment { ..on_datums, pattern_rotation_degrees: somewhere }.position_error(wanted, actual)
  arc = on_datums.turns_that_fit(wanted, actual, allowed) else panic("it fits at that turn")
  expect is_found_in(arc, somewhere)

  for around in [-360.0, 0.0, 360.0] {
    for end in [arc.middle + around - arc.half_width, arc.middle + around + arc.half_width] {
      if end.abs() >= 180.0 { continue }
      for turn in [end.nextafter(-180.0), end, end.nextafter(180.0)] {
        turned = Alignment { ..on_datums, pattern_rotation_degrees: turn }
        expect (turned.position_error(wanted, actual) <= allowed) == is_found_in(arc, turn)
      }
    }
  }
}

test "an aim stops at the true position" {
  alignment = to_datums(clocked_on_x, clocked_on_x)
  expect alignment.aim_as_measured(at(500, 0), at(503, 4), 4) == Aim { x: 501, y: 1 }

  // The hole is 4.24 away, and a full move of 5 would end at (499.46, -0.54).
  expect alignment.aim_as_measured(at(500, 0), at(503, 3), 5) == Aim { x: 500, y: 0 }
}

test "an aim follows the pattern's turn, and is given without it" {
  on_datums = to_datums(
    Datums { center: at(7, -9), clocking: at(1007, -9) },
    Datums { center: at(70, 30), clocking: at(70, 1030) },
  )

  // The part lies a quarter turn around, and its pattern is another quarter turn ahead.
  shared = Alignment { ..on_datums, pattern_rotation_degrees: -90.0 }
  (wanted, actual) = (at(7 + 500, -9), at(70 - 560, 30 - 80))
  expect shared.aim_as_measured(wanted, actual, 25) == Aim { x: 70 - 545, y: 30 - 60 }
  expect shared.aim_on_datums(wanted, actual, 25) == Aim { x: 7 - 60, y: -9 + 545 }
}

test "an aim may lie beyond the largest coordinate" {
  far = 10_000_000
  alignment = to_datums(clocked_on_x, Datums { center: at(300, 0), clocking: at(1300, 0) })
  expect alignment.aim_as_measured(at(far, 0), at(far, 0), 200) == Aim { x: far + 200, y: 0 }
  expect alignment.aim_on_datums(at(-far, 0), at(-far, 0), 200) == Aim { x: -far - 100, y: 0 }
}
