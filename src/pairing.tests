import ./part { Datums }
import /tests/helpers/samples { bolt_hole, origin }

const datums = Datums { center: origin }

fn drawing_of(ids: [Str]) -> Drawing {
  holes = ids.map(id => DrawnHole { id, x: 1, y: 2 })
  Drawing { datums, max_rotation_degrees: 180.0, callout: bolt_hole, holes }
}

// The diameters are 8000, 8001 and so on.
fn measurements_of(ids: [Str]) -> Measurements {
  holes = List.filled_by(ids.size, i => MeasuredHole { id: ids[i], x: 3, y: 4, diameter: 8000 + i })
  Measurements { datums, holes }
}

test "holes are matched by id, whatever order they were measured in" {
  pairs = pair_holes(drawing_of(["a", "b"]), measurements_of(["b", "a"]))
  expect pairs.map(pair => "{pair.id} {pair.diameter}") == ["a 8001", "b 8000"]
  expect pairs[0].true_position == Point { x: 1, y: 2 }
  expect pairs[0].measured_position == Point { x: 3, y: 4 }
}

test "a hole's own callout replaces the pattern's" {
  dowel_hole = Callout { ..bolt_hole, position_tolerance: 20, earns_bonus: false }
  var drawing = drawing_of(["a", "b"])
  drawing.holes[1].callout = dowel_hole
  pairs = pair_holes(drawing, measurements_of(["a", "b"]))
  expect pairs.map(pair => pair.callout) == [bolt_hole, dowel_hole]
}

test "each hole has to be drawn once and measured once" {
  drawing = drawing_of(["a", "b"])
  expect pair_holes(drawing, measurements_of([])) fails :not_measured("a")
  expect pair_holes(drawing, measurements_of(["a"])) fails :not_measured("b")
  expect pair_holes(drawing, measurements_of(["a", "b", "c"])) fails :not_drawn("c")
  expect pair_holes(drawing, measurements_of(["a", "b", "a"])) fails :measured_twice("a")
  expect pair_holes(drawing_of(["a", "a"]), measurements_of(["a"])) fails :drawn_twice("a")
}
