// A part as it was drawn and as it was measured, and the ways in which those can disagree. Lengths
// are in whole micrometers.
import json { Json }
import ./hole { Callout, Diameter, Tolerance }

pub type Coordinate = Int where -hole.max_length <= it <= hole.max_length
pub data Point { x: Coordinate, y: Coordinate }

pub type HoleId = Text where not it.is_empty(), "can't be empty"

// How far the pattern may turn, either way, from where the clocking feature puts it.
pub type RotationLimit = F64 where 0.0 <= it <= 180.0

// The reference features. The center locates the part, and the direction from there to the clocking
// feature orients it.
pub data Datums { center: Point, clocking: Point? = none }

// Measured datums have no such rule, since their clocking feature counts only if it's drawn.
pub type DrawnDatums = Datums
  where it.clocking != it.center, "the clocking feature is at the center, so it gives no direction"

// A hole's own callout takes the place of the pattern's.
pub data DrawnHole { id: HoleId, x: Coordinate, y: Coordinate, callout: Callout? = none }

pub fn DrawnHole.position(self) -> Point { Point { x: @x, y: @y } }

pub data Drawing {
  datums: DrawnDatums,
  max_rotation_degrees: RotationLimit,
  callout: Callout,
  holes: List<DrawnHole>,

  // How far the clocking feature's distance from the center may be from the drawn one, either way.
  clocking_distance_tolerance: Tolerance = 1000,
}
  where not holes.is_empty(), "the drawing has no holes",
    datums.clocking is not none or max_rotation_degrees == 180.0,
    "without a clocking feature, max_rotation_degrees has to be 180"

pub data MeasuredHole { id: HoleId, x: Coordinate, y: Coordinate, diameter: Diameter }

pub fn MeasuredHole.position(self) -> Point { Point { x: @x, y: @y } }

// These are in the measuring machine's coordinates, wherever the part sat on its table.
pub data Measurements { datums: Datums, holes: List<MeasuredHole> }

pub Drawing is Json
pub Measurements is Json

// The ways in which measurements can fail to describe the drawing's part.
pub type Mismatch =
  | drawn_twice(Text)
  | measured_twice(Text)
  | not_drawn(Text)
  | not_measured(Text)
  | clocking_not_measured
  | clocking_at_center
  | clocking_misplaced(measured_distance: Int, drawn_distance: Int, tolerance: Tolerance)

Mismatch is Shown {
  fn text(self) -> Text {
    match self {
      :drawn_twice(id) => "hole {id} is on the drawing twice"
      :measured_twice(id) => "hole {id} was measured twice"
      :not_drawn(id) => "hole {id} was measured, but isn't on the drawing"
      :not_measured(id) => "hole {id} wasn't measured"
      :clocking_not_measured => "the clocking feature wasn't measured"
      :clocking_at_center =>
        "as measured, the clocking feature is at the center, so it gives no direction"
      :clocking_misplaced(measured, drawn, tolerance) =>
        "the clocking feature was measured {measured} micrometers from the center, "
          + "but is drawn at {drawn}, with a tolerance of {tolerance}"
    }
  }
}
