// Judges one hole, given its diameter and how far it is from its true position. Every length is in
// whole micrometers, so nothing here is rounded.

must not panic

part proofs/hole

import json { Json }

// Ten meters. Beyond that, an alignment's rounding could outgrow the picometer that it forgives.
pub const max_length = 10_000_000

pub type Diameter = Int where 1 <= it <= max_length
pub type Tolerance = Int where 0 <= it <= max_length

// As on a drawing, this is the diameter of a circle around the true position, so it's twice the
// distance by which the hole's center is off.
pub type PositionError = Size

// What the drawing asks of a hole.
pub data Callout {
  min_diameter: Diameter,
  max_diameter: Diameter,
  position_tolerance: Tolerance,
  earns_bonus: Bool,  // The tolerance applies at maximum material condition, the circled M.
  min_rework_range: Tolerance = 0,  // The least by which a range's ends must differ.

  // How far a bore's center may land from where it's aimed. Without this, a hole keeps its center.
  boring_accuracy: Tolerance? = none,

  min_cut: Tolerance = 0,  // The least by which a cut must increase a hole's diameter.
}
  where min_diameter <= max_diameter, "min_diameter is above max_diameter",
    min_rework_range <= max_diameter - min_diameter,
    "min_rework_range is more than max_diameter less min_diameter"

// Enlarging the hole about its present center, to any diameter in this range, makes it pass.
pub data Rework { min_diameter: Diameter, max_diameter: Diameter }

// A new hole of any diameter in this range, aimed `move` nearer to the true position, takes at
// least half of the least cut from every side of the old one, and passes.
pub data Bore { move: Size, min_diameter: Diameter, max_diameter: Diameter }

// Cutting can't save a hole that's `oversized`, or one that's `undersized` and has no room for its
// least cut, wherever they are. One that's `out_of_position` has no range of passing diameters
// that's as wide as its callout asks and leaves its least cut, about its own center or any that it
// may be moved to.
pub type Finding = pass | enlarge(Rework) | bore(Bore) | oversized | out_of_position | undersized

pub Finding is Json { tag = :member("type") }

// A margin is how much is left before a limit, and is negative past it.
pub data Judgment {
  finding: Finding,
  diameter: Diameter,
  margin_above_min: Int,
  margin_below_max: Int,
  position_error: PositionError,
  bonus: Int,
  position_margin: Int,
}

// What the drawing means by a good hole.
pub spec fn conforms(callout: Callout, diameter: Int, position_error: Int) -> Bool {
  extra_room = if callout.earns_bonus { diameter - callout.min_diameter } else { 0 }
  callout.min_diameter <= diameter <= callout.max_diameter
    and position_error <= callout.position_tolerance + extra_room
}

// Enlarged about its own center, the hole is good at both ends of a range that starts at `smallest`
// and is as wide as is asked.
pub spec fn can_enlarge_from(callout: Callout, smallest: Int, position_error: Int) -> Bool {
  conforms(callout, smallest, position_error)
    and conforms(callout, smallest + callout.min_rework_range, position_error)
}

// The callout permits a bore with this move, and `size` is in the move's range.
pub spec fn is_good_if_bored(
  callout: Callout,
  diameter: Int,
  position_error: Int,
  move: Int,
  size: Int,
) -> Bool {
  accuracy = callout.boring_accuracy else return false
  allowance = 2 * (accuracy + 1)
  1 <= move
    and 2 * move <= position_error + 1
    and size >= diameter + 2 * move + allowance + callout.min_cut
    and conforms(callout, size, max(position_error - 2 * move, 0) + allowance)
}

// Bored with this move, the hole is good at both ends of a range that starts at `smallest` and is
// as wide as is asked.
pub spec fn can_bore_from(
  callout: Callout,
  diameter: Int,
  position_error: Int,
  move: Int,
  smallest: Int,
) -> Bool {
  is_good_if_bored(callout, diameter, position_error, move, smallest)
    and is_good_if_bored(
      callout,
      diameter,
      position_error,
      move,
      smallest + callout.min_rework_range,
    )
}

// The extra position error that a hole earns by its size. Size beyond the limits earns nothing.
fn Callout.bonus(self, diameter: Diameter) -> Tolerance {
  if not @earns_bonus { return 0 }
  diameter.clamp(@min_diameter, @max_diameter) - @min_diameter
}

// The largest position error that a hole of this diameter may have.
pub fn Callout.allowed_error(self, diameter: Diameter) -> Int {
  @position_tolerance + @bonus(diameter)
}

// The largest diameter at which a range can start, and still be as wide as is asked.
fn Callout.highest_start(self) -> Int { @max_diameter - @min_rework_range }

// What any cut has to take in: the old hole, with the least cut all around it.
fn Callout.cleared_diameter(self, diameter: Diameter) -> Int { diameter + @min_cut }

// The largest position error at which a hole that has room for a cut can be enlarged.
pub fn Callout.enlargeable_error(self) -> Int { @allowed_error(@highest_start()) }

// The least cut still leaves a range that's as wide as is asked.
fn Callout.has_room_to_cut(self, diameter: Diameter) -> Bool {
  @cleared_diameter(diameter) <= @highest_start()
}

pub fn Callout.is_too_small_to_save(self, diameter: Diameter) -> Bool {
  diameter < @min_diameter and not @has_room_to_cut(diameter)
}

// The largest position error at which a hole of this diameter is in position, as it is or once it's
// enlarged.
pub fn Callout.centered_error(self, diameter: Diameter) -> Int {
  if @has_room_to_cut(diameter) { @enlargeable_error() } else { @allowed_error(diameter) }
}

// What a bore's landing may add to its position error, and to the diameter that takes in the old
// hole. The 1 covers rounding its aim to whole coordinates.
fn Callout.allowance(self) -> Size? { 2 * ((try @boring_accuracy) + 1) }

// The largest position error at which a bore off center saves a hole that enlarging can't. It's
// none if a bore would save no more than enlarging does.
pub fn Callout.borable_error(self, diameter: Diameter) -> Int? {
  allowance = try @allowance()
  longest_move = (@highest_start() - @cleared_diameter(diameter) - allowance) / 2
  room = @enlargeable_error() - allowance
  if room < 0 or 2 * longest_move <= allowance { return none }
  room + 2 * longest_move
}

// The move with the widest range, and in a tie the longest, for a hole that enlarging can't save.
fn Callout.bore(self, diameter: Diameter, position_error: PositionError) -> Bore? {
  proved require position_error > @centered_error(diameter)

  allowance = try @allowance()
  if position_error > try @borable_error(diameter) { return none }

  // Each micrometer of move needs two more of diameter to take in the old hole, and two fewer of
  // bonus. So the range is widest where those needs meet, or with no bonus, as soon as it passes.
  cleared = @cleared_diameter(diameter)
  full_move = position_error.ceil_div(2)
  excess = position_error - @position_tolerance
  best_move = if @earns_bonus {
    // The gap between the needs closes by 4 a step, and adding 2 rounds to the nearest whole move.
    min((@min_diameter + excess - cleared + 2) / 4, full_move)
  } else {
    (excess + allowance).ceil_div(2)
  }

  error_left = max(position_error - 2 * best_move, 0) + allowance
  smallest = max(@smallest_passing(error_left), cleared + 2 * best_move + allowance)

  // A longer move ties with it, so long as that diameter still leaves the least cut all around.
  move = min((smallest - cleared - allowance) / 2, full_move)
  Bore { move, min_diameter: smallest, max_diameter: @max_diameter }
}

// The smallest diameter that passes with this position error, if any does.
fn Callout.smallest_passing(self, position_error: PositionError) -> Int {
  @min_diameter + max(position_error - @position_tolerance, 0)
}

fn Callout.finding(self, diameter: Diameter, position_error: PositionError) -> Finding {
  if diameter > @max_diameter { return :oversized }
  if @is_too_small_to_save(diameter) { return :undersized }
  if position_error > @centered_error(diameter) {
    return :bore(@bore(diameter, position_error) else return :out_of_position)
  }

  smallest_passing = @smallest_passing(position_error)
  if diameter >= smallest_passing { return :pass }
  smallest = max(smallest_passing, @cleared_diameter(diameter))
  :enlarge(Rework { min_diameter: smallest, max_diameter: @max_diameter })
}

pub fn judge(callout: Callout, diameter: Diameter, position_error: PositionError) -> Judgment {
  claim (result.finding is :pass) == conforms(callout, diameter, position_error)
  claim (result.finding is :oversized) == (diameter > callout.max_diameter)
  claim (result.finding is :undersized)
    == (diameter < callout.min_diameter
      and callout.max_diameter - (diameter + callout.min_cut) < callout.min_rework_range)

  // Position is never blamed for a hole that's in position.
  claim if result.finding is :out_of_position { result.position_margin < 0 }

  // Rework only removes metal, and stays within the drawing's limits.
  claim if result.finding is :enlarge(rework) {
    diameter < rework.min_diameter
      and callout.min_diameter <= rework.min_diameter <= rework.max_diameter <= callout.max_diameter
  }

  // It offers exactly the diameters that leave the least cut, and at which the hole would pass.
  claim if result.finding is :enlarge(rework) {
    every size: Int {
      (size >= diameter + callout.min_cut and conforms(callout, size, position_error))
        == (rework.min_diameter <= size <= rework.max_diameter)
    }
  }

  // Its range is as wide as the callout asks.
  claim if result.finding is :enlarge(rework) {
    rework.max_diameter - rework.min_diameter >= callout.min_rework_range
  }

  // A hole is moved or given up only if no range that has that width and leaves the least cut would
  // save it about its own center.
  claim if result.finding is :bore(_) | :oversized | :out_of_position | :undersized {
    every size: Int {
      size < diameter + callout.min_cut or not can_enlarge_from(callout, size, position_error)
    }
  }

  // It's given up only if no move has such a range either.
  claim if result.finding is :oversized | :out_of_position | :undersized {
    every move: Int {
      every size: Int {
        not can_bore_from(callout, diameter, position_error, move, size)
      }
    }
  }

  // A bore offers exactly its move's range, which is as wide as the callout asks.
  claim if result.finding is :bore(bore) {
    bore.max_diameter - bore.min_diameter >= callout.min_rework_range and every size: Int {
      is_good_if_bored(callout, diameter, position_error, bore.move, size)
        == (bore.min_diameter <= size <= bore.max_diameter)
    }
  }

  // No other move has a diameter outside that range, and no longer one has all of it.
  claim if result.finding is :bore(bore) {
    every move: Int {
      every size: Int {
        if is_good_if_bored(callout, diameter, position_error, move, size) {
          bore.min_diameter <= size <= bore.max_diameter
            and (move <= bore.move or size > bore.min_diameter)
        }
      }
    }
  }

  // No hole is moved without permission, or cut beyond its limits. A bore that lands as far from
  // the true position as it can still takes the bolt. The extra micrometer is for the aim's
  // rounding.
  claim if result.finding is :bore(bore) {
    callout.boring_accuracy is some(accuracy)
      and callout.min_diameter <= bore.min_diameter <= bore.max_diameter <= callout.max_diameter
      and bore.min_diameter - max(position_error - 2 * bore.move, 0) - 2 * (accuracy + 1)
        >= callout.min_diameter - callout.position_tolerance
  }

  // The tool never rubs. However far a bore lands from the old center, its radius reaches half of
  // the least cut beyond the farthest of the old wall.
  claim if result.finding is :bore(bore) and callout.boring_accuracy is some(accuracy) {
    every offset in 0..=bore.move + accuracy + 1 {
      bore.min_diameter - (diameter + 2 * offset) >= callout.min_cut
    }
  }

  // A bolt that fits the worst hole that the drawing describes also fits any hole that passes.
  claim if result.finding is :pass {
    diameter - position_error >= callout.min_diameter - callout.position_tolerance
  }

  claim result.bonus
    == if callout.earns_bonus {
      max(min(diameter, callout.max_diameter) - callout.min_diameter, 0)
    } else {
      0
    }

  claim result.diameter == diameter and result.position_error == position_error
  claim result.margin_above_min == diameter - callout.min_diameter
  claim result.margin_below_max == callout.max_diameter - diameter
  claim result.position_margin == callout.position_tolerance + result.bonus - position_error

  Judgment {
    finding: callout.finding(diameter, position_error),
    diameter,
    margin_above_min: diameter - callout.min_diameter,
    margin_below_max: callout.max_diameter - diameter,
    position_error,
    bonus: callout.bonus(diameter),
    position_margin: callout.allowed_error(diameter) - position_error,
  }
}
