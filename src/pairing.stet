// Matches each hole on the drawing with its measurement.
import ./hole { Callout, Diameter }
import ./part { Drawing, DrawnHole, HoleId, MeasuredHole, Measurements, Mismatch, Point }

// One hole, as it was drawn and as it was measured.
pub data Pair {
  id: HoleId,
  callout: Callout,
  true_position: Point,
  measured_position: Point,
  diameter: Diameter,
}

pub spec fn Pair.is_drawn_as(self, drawn: DrawnHole, drawing: Drawing) -> Bool {
  @id == drawn.id
    and @callout == (drawn.callout else drawing.callout)
    and @true_position == Point { x: drawn.x, y: drawn.y }
}

pub spec fn Pair.is_measured_as(self, measured: MeasuredHole) -> Bool {
  @id == measured.id
    and @diameter == measured.diameter
    and @measured_position == Point { x: measured.x, y: measured.y }
}

pub spec fn has_no_repeats(ids: [HoleId]) -> Bool {
  every i in 0..ids.size {
    every j in 0..i { ids[j] != ids[i] }
  }
}

// Each hole is drawn once and measured once.
pub spec fn holes_match(drawn: [DrawnHole], measured: [MeasuredHole]) -> Bool {
  drawn_ids = drawn.map(each => each.id)
  measured_ids = measured.map(each => each.id)
  has_no_repeats(drawn_ids)
    and has_no_repeats(measured_ids)
    and drawn_ids.all(id => measured_ids.has(id))
    and measured_ids.all(id => drawn_ids.has(id))
}

// There's a pair for each drawn hole, in order, and each has a measurement of that hole.
pub spec fn are_pairs_of(pairs: [Pair], drawing: Drawing, measurements: Measurements) -> Bool {
  pairs.size == drawing.holes.size and every i, pair in pairs {
    pair.is_drawn_as(drawing.holes[i], drawing)
      and any measured in measurements.holes { pair.is_measured_as(measured) }
  }
}

// Matches holes by their ids, and returns them in the drawing's order.
pub fn pair_holes(drawing: Drawing, measurements: Measurements) -> List<Pair> {
  claim succeeds == holes_match(drawing.holes, measurements.holes)
  claim if succeeds { are_pairs_of(result, drawing, measurements) }

  var drawn_ids = Set<Text>()
  for at, drawn in drawing.holes {
    invariant every i in 0..at { drawn_ids.has(drawing.holes[i].id) }
    invariant every id in drawn_ids {
      any i in 0..at { drawing.holes[i].id == id }
    }

    invariant every i in 0..at {
      every j in 0..i { drawing.holes[j].id != drawing.holes[i].id }
    }

    if drawn_ids.has(drawn.id) { fail Mismatch.drawn_twice(drawn.id) }
    drawn_ids.add(drawn.id)
  }

  var measured_by_id = Map<Text, MeasuredHole>()
  for at, measured in measurements.holes {
    invariant every id, found in measured_by_id {
      found.id == id and measurements.holes[..at].has(found)
    }

    invariant every i in 0..at {
      measured_by_id.has(measurements.holes[i].id) and drawn_ids.has(measurements.holes[i].id)
    }

    invariant every i in 0..at {
      every j in 0..i { measurements.holes[j].id != measurements.holes[i].id }
    }

    if not drawn_ids.has(measured.id) { fail Mismatch.not_drawn(measured.id) }
    if measured_by_id.has(measured.id) { fail Mismatch.measured_twice(measured.id) }
    measured_by_id[measured.id] = measured
  }

  var pairs = List<Pair>()
  for drawn in drawing.holes {
    measured = measured_by_id.get(drawn.id) else fail Mismatch.not_measured(drawn.id)
    pairs.push(Pair {
      id: drawn.id,
      callout: drawn.callout else drawing.callout,
      true_position: drawn.position(),
      measured_position: measured.position(),
      diameter: measured.diameter,
    })
  }

  pairs
}
