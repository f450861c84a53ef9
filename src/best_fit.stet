// Chooses the one rotation at which a whole pattern is judged. In order of importance, it wants:
// 1. the fewest holes that rework couldn't bring into position
// 2. the fewest holes to cut, in either way
// 3. the fewest holes to bore off center
// 4. the most position margin on the tightest hole, taking one that's enlarged at its largest size
//    less its `min_rework_range`, and one that's bored by how much more error a bore could save
//
// For a part that goes to review, it also finds the rotation that leaves the best position margin.
//
// Each hole is in position over one arc of rotations, so the search compares arcs. It takes no
// steps that could miss a narrow one.

part proofs/best_fit

import ./alignment { Alignment }
import ./arcs { Overlap, Weight, WeightedArc }
import ./hole { Diameter }
import ./pairing { Pair }
import ./part { Point, RotationLimit }

// No position error is larger than this. A point is at most the diagonal of the range, 2√2 times
// `max_length`, from its center. A hole and its true position can be that far to opposite sides,
// and the error is twice their distance. That makes 8√2, or 11.3.
const largest_error = 12 * hole.max_length

// Something that a rotation should achieve for one hole, and what that's worth.
data Goal { true_position: Point, measured_position: Point, allowed_error: Int, weight: Weight }

// A hole that's given up for its size counts as one of the nearest good size. The part goes to
// review anyway, but an engineer may allow that size, and then needs the pattern to fit.
fn counted_diameter(pair: Pair) -> Diameter {
  if pair.callout.is_too_small_to_save(pair.diameter) { return pair.callout.min_diameter }
  min(pair.diameter, pair.callout.max_diameter)
}

fn goals_for(pairs: [Pair]) -> List<Goal> {
  claim every errors: Errors {
    weight_met(result, errors) == score(pairs, pairs.size, errors)
  }

  // Leaving one hole uncut outweighs keeping every center, and saving one outweighs all of both.
  center_weight = 1
  uncut_weight = pairs.size + 1
  saved_weight = uncut_weight * uncut_weight

  var goals = List<Goal>()
  for at, pair in pairs {
    invariant every errors: Errors {
      weight_met(goals, errors) == score(pairs[..at], pairs.size, errors)
    }

    (callout, diameter) = (pair.callout, counted_diameter(pair))
    centered = Goal {
      true_position: pair.true_position,
      measured_position: pair.measured_position,
      allowed_error: callout.centered_error(diameter),
      weight: center_weight,
    }

    if callout.borable_error(diameter) is some(allowed_error) {
      goals.push(Goal { ..centered, allowed_error, weight: saved_weight })
      goals.push(centered)
    } else {
      // This hole is saved just when it keeps its center, so one arc does for both.
      goals.push(Goal { ..centered, weight: saved_weight + center_weight })
    }

    if diameter >= callout.min_diameter {
      allowed_error = callout.allowed_error(diameter)
      goals.push(Goal { ..centered, allowed_error, weight: uncut_weight })
    }
  }

  goals
}

// The rotation that meets the greatest weight of goals with `margin` micrometers to spare on each.
fn best_with_margin(start: Alignment, goals: [Goal], limit: RotationLimit, margin: Int) -> Overlap {
  fits = goals.filter_map(goal => {
    allowed_error = goal.allowed_error - margin
    arc = try start.turns_that_fit(goal.true_position, goal.measured_position, allowed_error)
    WeightedArc { arc, weight: goal.weight }
  })

  arcs.heaviest_overlap(fits, limit)
}

// Bisects for the widest margin that gives up no weight, and returns its rotation. `found` is the
// best with `found_margin` to spare.
fn widen_margin(
  start: Alignment,
  goals: [Goal],
  limit: RotationLimit,
  found_margin: Int,
  found: Overlap,
) -> F64 {
  var margin = found_margin, best = found, too_wide = largest_error
  while too_wide - margin > 1 {
    trial_margin = margin + (too_wide - margin) / 2
    trial = best_with_margin(start, goals, limit, trial_margin)
    if trial.weight == best.weight {
      margin = trial_margin
      best = trial
    } else {
      too_wide = trial_margin
    }
  }

  best.angle
}

// The rotation where the worst goal has the most to spare, or misses by the least. It starts from a
// margin so negative that they all fit.
fn minimize_worst_miss(start: Alignment, goals: [Goal], limit: RotationLimit) -> F64 {
  all_fit = best_with_margin(start, goals, limit, -largest_error)
  widen_margin(start, goals, limit, -largest_error, all_fit)
}

// How many degrees to turn the pattern from `start`, by the order of importance above.
pub fn preferred_rotation(start: Alignment, pairs: [Pair], limit: RotationLimit) -> F64 {
  claim -limit <= result <= limit

  goals = goals_for(pairs)
  best = best_with_margin(start, goals, limit, 0)

  // If no hole fits at any rotation, the most useful picture is the one where the worst hole misses
  // by the least.
  if best.weight == 0 { return minimize_worst_miss(start, goals, limit) }

  widen_margin(start, goals, limit, 0, best)
}

// The turn from `start` that leaves the highest least position margin, with no hole cut.
pub fn rotation_for_best_margin(start: Alignment, pairs: [Pair], limit: RotationLimit) -> F64 {
  claim -limit <= result <= limit

  goals = pairs.map(pair => Goal {
    true_position: pair.true_position,
    measured_position: pair.measured_position,
    allowed_error: pair.callout.allowed_error(pair.diameter),
    weight: 1,
  })

  minimize_worst_miss(start, goals, limit)
}
