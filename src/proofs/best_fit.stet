// Proves that the search's goals and weights put lost holes first, then holes to cut, and then
// holes to bore off center.

part of best_fit

// Stands for a rotation, by the position error that it leaves between each true position and
// measured position. So these proofs hold whatever the geometry computes.
type Errors = Map<(Point, Point), Int>

spec fn error_of(pair: Pair, errors: Errors) -> Int {
  errors.get((pair.true_position, pair.measured_position)) else 0
}

spec fn highest_start(pair: Pair) -> Int {
  pair.callout.max_diameter - pair.callout.min_rework_range
}

// It's too large, or too small with no room for a cut, so no rotation makes it good.
spec fn is_wrong_size(pair: Pair) -> Bool {
  pair.diameter > pair.callout.max_diameter
    or (pair.diameter < pair.callout.min_diameter
      and pair.diameter + pair.callout.min_cut > highest_start(pair))
}

// It's in position as it is, or throughout the highest range that it could be enlarged to.
spec fn keeps_center(pair: Pair, errors: Errors) -> Bool {
  is_uncut(pair, errors)
    or (highest_start(pair) >= pair.diameter + pair.callout.min_cut
      and hole.can_enlarge_from(pair.callout, highest_start(pair), error_of(pair, errors)))
}

// It can't keep its center, but the longest move that fits the highest range saves it.
spec fn is_bored(pair: Pair, errors: Errors) -> Bool {
  accuracy = pair.callout.boring_accuracy else return false
  error = error_of(pair, errors)
  spare = highest_start(pair) - pair.diameter - 2 * (accuracy + 1) - pair.callout.min_cut
  move = min(error + 1, spare) / 2
  not keeps_center(pair, errors)
    and hole.can_bore_from(pair.callout, pair.diameter, error, move, highest_start(pair))
}

spec fn is_lost(pair: Pair, errors: Errors) -> Bool {
  not keeps_center(pair, errors) and not is_bored(pair, errors)
}

// It passes as it is, or is the wrong size and would pass at the nearest good one.
spec fn is_uncut(pair: Pair, errors: Errors) -> Bool {
  nearest = max(min(pair.diameter, pair.callout.max_diameter), pair.callout.min_diameter)
  size = if is_wrong_size(pair) { nearest } else { pair.diameter }
  hole.conforms(pair.callout, size, error_of(pair, errors))
}

spec fn lost_count(pairs: [Pair], errors: Errors) -> Int {
  pairs.count(pair => is_lost(pair, errors))
}

spec fn cut_count(pairs: [Pair], errors: Errors) -> Int {
  pairs.count(pair => not is_lost(pair, errors) and not is_uncut(pair, errors))
}

spec fn bored_count(pairs: [Pair], errors: Errors) -> Int {
  pairs.count(pair => is_bored(pair, errors))
}

spec fn weight_met(goals: [Goal], errors: Errors) -> Int {
  goals.sum(goal => {
    error = errors.get((goal.true_position, goal.measured_position)) else 0
    if error <= goal.allowed_error { goal.weight } else { 0 }
  })
}

// What these holes are worth, in a pattern of `pattern_size`.
spec fn score(pairs: [Pair], pattern_size: Int, errors: Errors) -> Int {
  saved = pairs.size - lost_count(pairs, errors)
  (pattern_size + 1) * (pattern_size + 1) * saved
    + (pattern_size + 1) * (saved - cut_count(pairs, errors))
    + (saved - bored_count(pairs, errors))
}

// It loses fewer holes, or as many and cuts fewer, or as many of both and bores fewer off center.
spec fn is_preferred(pairs: [Pair], one: Errors, other: Errors) -> Bool {
  if lost_count(pairs, one) != lost_count(pairs, other) {
    lost_count(pairs, one) < lost_count(pairs, other)
  } else if cut_count(pairs, one) != cut_count(pairs, other) {
    cut_count(pairs, one) < cut_count(pairs, other)
  } else {
    bored_count(pairs, one) < bored_count(pairs, other)
  }
}

// However many holes there are, one rotation outscores another exactly when it's preferred.
pub proof fn higher_is_preferred(pairs: [Pair], one: Errors, other: Errors) {
  claim (score(pairs, pairs.size, one) > score(pairs, pairs.size, other))
    == is_preferred(pairs, one, other)
}

// So the same goes for the weights that the search adds up.
pub proof fn heavier_is_preferred(pairs: [Pair], one: Errors, other: Errors) {
  claim if goals_for(pairs) returns goals {
    (weight_met(goals, one) > weight_met(goals, other)) == is_preferred(pairs, one, other)
  }
}

spec fn is_good(pair: Pair, errors: Errors) -> Bool {
  hole.conforms(pair.callout, pair.diameter, error_of(pair, errors))
}

spec fn can_be_made_good(pair: Pair, errors: Errors) -> Bool {
  least = pair.diameter + pair.callout.min_cut
  is_good(pair, errors) or any size in least..=pair.callout.max_diameter {
    hole.can_enlarge_from(pair.callout, size, error_of(pair, errors))
      or any move in 1..=error_of(pair, errors) {
        hole.can_bore_from(pair.callout, pair.diameter, error_of(pair, errors), move, size)
      }
  }
}

// `is_bored` looks at one move, and this shows that no other could save a hole that it gives up.
proof fn lost_is_beyond_saving(pair: Pair, errors: Errors) {
  claim can_be_made_good(pair, errors) == (not is_wrong_size(pair) and not is_lost(pair, errors))
}

// Choosing the higher score never costs a part that the other rotation would have passed or saved.
pub proof fn higher_does_no_harm(pairs: [Pair], chosen: Errors, other: Errors) {
  require score(pairs, pairs.size, chosen) >= score(pairs, pairs.size, other)

  claim if pairs.all(pair => is_good(pair, other)) { pairs.all(pair => is_good(pair, chosen)) }
  claim if pairs.all(pair => can_be_made_good(pair, other)) {
    pairs.all(pair => can_be_made_good(pair, chosen))
  }

  higher_is_preferred(pairs, other, chosen)
  prove every pair in pairs {
    can_be_made_good(pair, other) == (not is_wrong_size(pair) and not is_lost(pair, other))
  } by {
    lost_is_beyond_saving(pair, other)
  }

  prove every pair in pairs {
    can_be_made_good(pair, chosen) == (not is_wrong_size(pair) and not is_lost(pair, chosen))
  } by {
    lost_is_beyond_saving(pair, chosen)
  }
}
