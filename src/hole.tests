import /tests/helpers/samples { bolt_hole, borable, bore_to, enlarge_to }

const without_bonus = Callout { ..bolt_hole, earns_bonus: false }

test "size limits hold to the micrometer" {
  callout = each(bolt_hole, without_bonus)
  expect judge(callout, 7999, 0).finding == enlarge_to(8000)
  expect judge(callout, 8000, 0).finding == :pass
  expect judge(callout, 8100, 0).finding == :pass
  expect judge(callout, 8101, 0).finding == :oversized
}

test "a larger hole earns room only if the drawing says so" {
  expect judge(bolt_hole, 8040, 240).finding == :pass
  expect judge(without_bonus, 8040, 200).finding == :pass
  expect judge(without_bonus, 8040, 201).finding == :out_of_position
}

test "a hole is enlarged for position, but not past its largest size" {
  expect judge(bolt_hole, 8040, 241).finding == enlarge_to(8041)
  expect judge(bolt_hole, 7900, 300).finding == enlarge_to(8100)
  expect judge(bolt_hole, 8040, 301).finding == :out_of_position
}

test "an oversized hole doesn't pass on position credit, and earns none for its excess" {
  expect judge(bolt_hole, 8150, 320) == Judgment {
    finding: :oversized,
    diameter: 8150,
    margin_above_min: 150,
    margin_below_max: -50,
    position_error: 320,
    bonus: 100,
    position_margin: -20,
  }
}

test "with zero tolerance, a hole has only the room that it earns" {
  callout = Callout { ..bolt_hole, position_tolerance: 0 }
  expect judge(callout, 8000, 0).finding == :pass
  expect judge(callout, 8000, 1).finding == enlarge_to(8001)
}

test "a hole is offered rework only if the range is as wide as its callout asks" {
  callout = Callout { ..bolt_hole, min_rework_range: 20 }
  expect judge(callout, 8020, 241).finding == enlarge_to(8041)
  expect judge(callout, each(7990, 8020, 8079), 280).finding == enlarge_to(8080)
  expect judge(callout, each(7990, 8020, 8080), 281).finding == :out_of_position
}

test "an undersized hole that needs no bonus has the whole range" {
  callout = Callout { ..each(bolt_hole, without_bonus), min_rework_range: 100 }
  expect judge(callout, 7990, 200).finding == enlarge_to(8000)
  expect judge(callout, 7990, 201).finding == :out_of_position
}

test "a hole is bored off center only if its callout permits, and it would otherwise be lost" {
  expect judge(borable, 8020, 320).finding == bore_to(25, 8080)
  expect judge(Callout { ..borable, boring_accuracy: 0 }, 8020, 320).finding == bore_to(25, 8072)
  expect judge(bolt_hole, 8020, 320).finding == :out_of_position
  expect judge(borable, 8020, 220).finding == :pass
  expect judge(borable, 8020, 300).finding == enlarge_to(8100)
  expect judge(borable, 8101, 320).finding == :oversized
}

test "of two moves with the same range, the longer is taken" {
  expect judge(borable, 8020, 322).finding == bore_to(26, 8082)
}

test "a bore takes in the old hole without passing the largest size" {
  expect judge(borable, 8020, 360).finding == bore_to(35, 8100)
  expect judge(borable, 8020, 361).finding == :out_of_position
}

test "a bore's range is as wide as its callout asks" {
  callout = Callout { ..borable, min_rework_range: 20 }
  expect judge(callout, 8020, 300).finding == bore_to(20, 8070)
  expect judge(callout, 8020, 320).finding == bore_to(25, 8080)
  expect judge(Callout { ..borable, min_rework_range: 21 }, 8020, 320).finding == :out_of_position
}

test "with no bonus, a bore has to land within the tolerance itself" {
  callout = Callout { ..borable, earns_bonus: false }
  expect judge(callout, 8020, 240).finding == bore_to(25, 8080)
  expect judge(callout, 5000, 1000).finding == bore_to(500, 8000)
  expect judge(Callout { ..callout, position_tolerance: 10 }, 5000, 1000).finding
    == bore_to(500, 8000)
  expect judge(Callout { ..callout, position_tolerance: 9 }, 5000, 1000).finding == :out_of_position
}

test "a hole is cut only if the least cut leaves a range that's as wide as its callout asks" {
  range = each(0, 30)
  callout = Callout { ..each(bolt_hole, borable), min_rework_range: range, min_cut: 80 - range }
  expect judge(callout, 8020, 222).finding == enlarge_to(8100 - range)
  expect judge(callout, 8021, 222).finding == :out_of_position
  expect judge(callout, 8022, 222).finding == :pass
}

test "a bore needs room for the least cut and its range, beyond what its move takes" {
  callout = Callout { ..borable, min_rework_range: 10, min_cut: 20 }
  expect judge(callout, 8020, 320).finding == bore_to(20, 8090)
  expect judge(callout, 8021, 320).finding == :out_of_position
}

test "an undersized hole with no room for a cut is given up for its size, wherever it is" {
  callout = Callout { ..each(bolt_hole, without_bonus, borable), min_cut: 102 }
  expect judge(callout, 7998, 0).finding == enlarge_to(8100)
  expect judge(callout, 7999, each(0, 250, 5000)).finding == :undersized
  expect judge(callout, 8000, 0).finding == :pass
}

test "a least cut never moves a bore past the true position" {
  callout = Callout { ..borable, position_tolerance: 10, earns_bonus: false, min_cut: 48 }
  expect judge(callout, 8020, 21).finding == bore_to(11, 8100)
}

// Every diameter from `least` up that passes with this position error.
fn passing_sizes(callout: Callout, least: Int, error: Size) -> List<Int> {
  List.filled_by(callout.max_diameter, i => i + 1).filter(size => {
    size >= least and judge(callout, size, error).finding == :pass
  })
}

// The rule in NOTES.md, by trying every diameter.
fn enlargement_by_trial(callout: Callout, diameter: Diameter, error: Size) -> Finding {
  if diameter > callout.max_diameter { return :oversized }
  if passing_sizes(callout, diameter, error).has(diameter) { return :pass }

  // No position would help a small hole that couldn't be cut even at its true one.
  sizes_in_place = passing_sizes(callout, diameter + callout.min_cut, 0)
  if diameter < callout.min_diameter and sizes_in_place.size <= callout.min_rework_range {
    return :undersized
  }

  sizes = passing_sizes(callout, diameter + callout.min_cut, error)
  if sizes.size <= callout.min_rework_range { return :out_of_position }
  :enlarge(Rework { min_diameter: sizes[0], max_diameter: sizes[sizes.size - 1] })
}

// The rule in NOTES.md, by trying every move and every diameter.
fn finding_by_trial(callout: Callout, accuracy: Int, diameter: Diameter, error: Size) -> Finding {
  var finding = enlargement_by_trial(callout, diameter, error), widest = callout.min_rework_range
  if finding != :out_of_position { return finding }

  allowance = 2 * (accuracy + 1)
  for move in 1..=(error + 1) / 2 {
    error_left = max(error - 2 * move, 0) + allowance
    sizes = passing_sizes(callout, diameter + 2 * move + allowance + callout.min_cut, error_left)
    (low, high) = (sizes.first() else continue, sizes.last() else continue)
    if high - low >= widest {
      widest = high - low
      finding = :bore(Bore { move, min_diameter: low, max_diameter: high })
    }
  }

  finding
}

test "the finding is the one that trying every move and every diameter gives" {
  callout = Callout {
    min_diameter: 20,
    max_diameter: 33,
    position_tolerance: each(0, 3, 4, 9),
    earns_bonus: each(true, false),
    min_rework_range: each(0, 1, 6, 13),
    min_cut: each(0, 2, 9, 16),
  }

  accuracy = each(0, 1, 3)
  for diameter in 1..=34 {
    for error in 0..=55 {
      expect judge(Callout { ..callout, boring_accuracy: accuracy }, diameter, error).finding
        == finding_by_trial(callout, accuracy, diameter, error)
    }
  }
}
