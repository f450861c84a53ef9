import /tests/helpers/samples { bolt_hole, origin }

const datums = Datums { center: origin }

fn drawing_of(ids: [Str]) -> Drawing {
  holes = ids.map(id => DrawnHole { id, x: 1, y: 2 })
  Drawing { datums, max_rotation_degrees: 180.0, callout: bolt_hole, holes }
}

// The diameters are 8000, 8001 and so on.
fn measurements_of(ids: [Str]) -> Measurements {
  holes = List.filled_by(ids.size, i => MeasuredHole { id: ids[i], x: 3, y: 4, diameter: 8000 + i })
  Measurements { datums, holes }
}

test "holes are matched by id, whatever order they were measured in" {
  pairs = pair_holes(drawing_of(["a", "b"]), measurements_of(["b", "a"]))
  expect pairs.map(pair => "{pair.id} {pair.diameter}") == ["a 8001", "b 8000"]
  expect pairs[0].true_position == Point { x: 1, y: 2 }
  expect pairs[0].measured_position == Point { x: 3, y: 4 }
}

test "a hole's own callout replaces the pattern's" {
  dowel_hole = Callout { ..bolt_hole, position_tolerance: 20, earns_bonus: false }
  var drawing = drawing_of(["a", "b"])
  drawing.holes[1].callout = dowel_hole
  pairs = pair_holes(drawing, measurements_of(["a", "b"]))
  expect pairs.map(pair => pair.callout) == [bolt_hole, dowel_hole]
}

test "each hole has to be drawn once and measured once" {
  drawing = drawing_of(["a", "b"])
  expect pair_holes(drawing, measurements_of([])) fails :not_measured("a")
  expect pair_holes(drawing, measurements_of(["a"])) fails :not_measured("b")
  expect pair_holes(drawing, measurements_of(["a", "b", "c"])) fails :not_drawn("c")
  expect pair_holes(drawing, measurements_of(["a", "b", "a"])) fails :measured_twice("a")
  expect pair_holes(drawing_of(["a", "a"]), measurements_of(["a"])) fails :drawn_twice("a")
}

fn clocked_at(x: Int, y: Int) -> Datums { Datums { ..datums, clocking: Point { x, y } } }

fn drawing_with(drawn: Datums, clocking_distance_tolerance: Tolerance) -> Drawing {
  Drawing { ..drawing_of(["a"]), datums: drawn, clocking_distance_tolerance }
}

test "the clocking distance is compared exactly, even where it isn't a whole number" {
  drawing = drawing_with(clocked_at(7_000_000, 1_000_000), 0)
  expect check_clocking(drawing, clocked_at(5_000_000, -5_000_000)) succeeds

  // The second is a twentieth of a picometer beyond the limit.
  tight = drawing_with(clocked_at(0, 9_999_000), 1000)
  expect check_clocking(tight, clocked_at(10_000_000, 0)) succeeds
  expect check_clocking(tight, clocked_at(10_000_000, 1)) fails :clocking_misplaced(
    10_000_000,
    9_999_000,
    1000,
  )
}

test "a refusal gives each distance to the nearest micrometer" {
  // These are 3.61 and 12.08, and then 12.53 and 4.47.
  expect check_clocking(
    drawing_with(clocked_at(-5, 11), 2),
    clocked_at(2, 3),
  ) fails :clocking_misplaced(4, 12, 2)
  expect check_clocking(
    drawing_with(clocked_at(2, 4), 2),
    clocked_at(6, -11),
  ) fails :clocking_misplaced(13, 4, 2)
}

test "a drawing with no clocking feature ignores its tolerance" {
  expect check_clocking(drawing_with(datums, 0), each(datums, clocked_at(0, 480_000))) succeeds
}
