// Proves that the search's goals and weights put lost holes first, and then holes to cut.

part of best_fit

// Stands for a rotation, by the position error that it leaves between each true position and
// measured position. So these proofs hold whatever the geometry computes.
type Errors = Map<(Point, Point), Int>

spec fn error_of(pair: Pair, errors: Errors) -> Int {
  errors.get((pair.true_position, pair.measured_position)) else 0
}

// It's out of position as it is, and somewhere in even the highest range that it could be bored to.
spec fn is_lost(pair: Pair, errors: Errors) -> Bool {
  highest_start = pair.callout.max_diameter - pair.callout.min_rework_range
  not is_uncut(pair, errors)
    and not hole.can_bore_from(pair.callout, highest_start, error_of(pair, errors))
}

// It passes as it is, or would if it weren't oversized.
spec fn is_uncut(pair: Pair, errors: Errors) -> Bool {
  hole.conforms(pair.callout, min(pair.diameter, pair.callout.max_diameter), error_of(pair, errors))
}

spec fn lost_count(pairs: [Pair], errors: Errors) -> Int {
  pairs.count(pair => is_lost(pair, errors))
}

spec fn cut_count(pairs: [Pair], errors: Errors) -> Int {
  pairs.count(pair => not is_lost(pair, errors) and not is_uncut(pair, errors))
}

spec fn weight_met(goals: [Goal], errors: Errors) -> Int {
  goals.sum(goal => {
    error = errors.get((goal.true_position, goal.measured_position)) else 0
    if error <= goal.allowed_error { goal.weight } else { 0 }
  })
}

// What these holes are worth, in a pattern of `pattern_size`.
spec fn score(pairs: [Pair], pattern_size: Int, errors: Errors) -> Int {
  (pattern_size + 2) * (pairs.size - lost_count(pairs, errors)) - cut_count(pairs, errors)
}

// It loses fewer holes, or loses as many and cuts fewer.
spec fn is_preferred(pairs: [Pair], one: Errors, other: Errors) -> Bool {
  if lost_count(pairs, one) != lost_count(pairs, other) {
    lost_count(pairs, one) < lost_count(pairs, other)
  } else {
    cut_count(pairs, one) < cut_count(pairs, other)
  }
}

// However many holes there are, one rotation outweighs another exactly when it's preferred.
pub proof fn heavier_is_preferred(pairs: [Pair], one: Errors, other: Errors) {
  claim (weight_met(goals_for(pairs), one) > weight_met(goals_for(pairs), other))
    == is_preferred(pairs, one, other)
}

spec fn is_good(pair: Pair, errors: Errors) -> Bool {
  hole.conforms(pair.callout, pair.diameter, error_of(pair, errors))
}

spec fn can_be_made_good(pair: Pair, errors: Errors) -> Bool {
  is_good(pair, errors) or any size in pair.diameter..=pair.callout.max_diameter {
    hole.can_bore_from(pair.callout, size, error_of(pair, errors))
  }
}

// Choosing the heavier rotation never costs a part that the other would have passed or saved.
pub proof fn heavier_does_no_harm(pairs: [Pair], chosen: Errors, other: Errors) {
  require weight_met(goals_for(pairs), chosen) >= weight_met(goals_for(pairs), other)

  claim if pairs.all(pair => is_good(pair, other)) { pairs.all(pair => is_good(pair, chosen)) }
  claim if pairs.all(pair => can_be_made_good(pair, other)) {
    pairs.all(pair => can_be_made_good(pair, chosen))
  }

  heavier_is_preferred(pairs, other, chosen)
}
