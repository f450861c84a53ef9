import ./hole { Tolerance }
import ./part { Point }
import /tests/helpers/samples { good, origin, ring }

const unclocked = Datums { center: origin }

fn clocked_at(x: Int, y: Int) -> Datums { Datums { center: origin, clocking: Point { x, y } } }

fn drawing_with(drawn: Datums, clocking_distance_tolerance: Tolerance) -> Drawing {
  Drawing { ..ring([good], rotation: 180.0).drawing, datums: drawn, clocking_distance_tolerance }
}

test "a clocking feature has to be measured if it's drawn" {
  expect check(drawing_with(clocked_at(1000, 0), 1000), unclocked) fails :clocking_not_measured
}

test "the clocking distance is compared exactly, even where it isn't a whole number" {
  drawing = drawing_with(clocked_at(7_000_000, 1_000_000), 0)
  expect check(drawing, clocked_at(5_000_000, -5_000_000)) succeeds

  // The second is a twentieth of a picometer beyond the limit.
  tight = drawing_with(clocked_at(0, 9_999_000), 1000)
  expect check(tight, clocked_at(10_000_000, 0)) succeeds
  expect check(tight, clocked_at(10_000_000, 1)) fails :clocking_misplaced(
    10_000_000,
    9_999_000,
    1000,
  )
}

test "a refusal gives each distance to the nearest micrometer" {
  // These are 3.61 and 12.08, and then 12.53 and 4.47.
  expect check(drawing_with(clocked_at(-5, 11), 2), clocked_at(2, 3)) fails :clocking_misplaced(
    4,
    12,
    2,
  )
  expect check(drawing_with(clocked_at(2, 4), 2), clocked_at(6, -11)) fails :clocking_misplaced(
    13,
    4,
    2,
  )
}

test "a drawing with no clocking feature ignores its tolerance" {
  expect check(drawing_with(unclocked, 0), each(unclocked, clocked_at(0, 480_000))) succeeds
}
