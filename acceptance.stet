// The library's entry point: `inspect` judges a measured part against its drawing.

pub module

part promises

import json { Json }
import ./src/alignment
import ./src/best_fit
import ./src/clocking
import ./src/hole
import ./src/pairing { Pair }
import ./src/part

// What a caller passes in. Lengths are in whole micrometers.
pub type Drawing = part.Drawing
pub type DrawnHole = part.DrawnHole
pub type Callout = hole.Callout
pub type Measurements = part.Measurements
pub type MeasuredHole = part.MeasuredHole
pub type Datums = part.Datums
pub type DrawnDatums = part.DrawnDatums
pub type Point = part.Point
pub type HoleId = part.HoleId
pub type Coordinate = part.Coordinate
pub type Diameter = hole.Diameter
pub type Tolerance = hole.Tolerance
pub type RotationLimit = part.RotationLimit

// What a caller gets back, as part of a report or in place of one.
pub type Alignment = alignment.Alignment
pub type Judgment = hole.Judgment
pub type Finding = hole.Finding
pub type Rework = hole.Rework
pub type Bore = hole.Bore
pub type Aim = alignment.Aim
pub type PositionError = hole.PositionError
pub type Mismatch = part.Mismatch

pub type Verdict = accept | rework | engineering_review

pub data HoleReport {
  id: HoleId,

  // Only a hole that's to be bored off center has these. The first is in the measuring machine's
  // coordinates. The second is in the drawing's, with the part aligned by its center and clocking
  // feature alone, so it's left out if the drawing has no clocking feature.
  bore_as_measured: Aim? = none,
  bore_on_datums: Aim? = none,

  judgment: Judgment,
}

pub data Report {
  verdict: Verdict,

  // The least that any hole has left, as measured, in micrometers. Past a limit, it's negative.
  size_margin: Int,
  position_margin: Int,

  // Only a report for review has this. It's the highest that `position_margin` could be under any
  // one permitted rotation, which needn't be the one in `alignment`.
  best_position_margin: Int? = none,

  alignment: Alignment,
  holes: List<HoleReport>,  // in the drawing's order
}

pub Report is Json

// Fails with a Mismatch, and gives no verdict, unless the measurements cover exactly the
// drawing's holes, and its clocking feature if it has one, off the center and at the drawn distance
// within tolerance. promises.stet spells out the terms in these claims.
pub fn inspect(drawing: Drawing, measurements: Measurements) -> Report fails Mismatch {
  // Refusals: no part that matches its drawing is refused, and no other gets a verdict.
  claim succeeds
    == (pairing.holes_match(drawing.holes, measurements.holes)
      and clocking.matches(drawing, measurements.datums))

  // The alignment: it's the datums' own, turned no further than the drawing permits. Every hole is
  // judged under it, by its own callout and measurement.
  claim if succeeds {
    is_permitted_turn(
      result.alignment,
      alignment.to_datums(drawing.datums, measurements.datums),
      drawing,
    )
  }

  claim if succeeds { judges_every_hole(result, drawing, measurements) }

  // The verdict: it follows from the findings. A part with a bad hole is never accepted, and one
  // with an oversized hole isn't cut either.
  claim if succeeds { verdict_follows_findings(result) }
  claim if succeeds and result.verdict == :accept {
    all_conform(result.alignment, drawing, measurements)
  }

  claim if succeeds and result.verdict != :engineering_review {
    none_is_oversized(drawing, measurements)
  }

  // The least margins: they're the worst holes', and never disagree with the verdict.
  claim if succeeds { is_least(result.size_margin, size_margins(result.holes)) }
  claim if succeeds {
    is_least(result.position_margin, position_margins(result.holes))
  }

  claim if succeeds {
    (result.verdict == :accept) == (result.size_margin >= 0 and result.position_margin >= 0)
  }

  // The best position margin: just the reports for review have one. It never flatters the part,
  // since one permitted rotation really leaves that much on every hole.
  claim if succeeds {
    (result.best_position_margin is not none) == (result.verdict == :engineering_review)
  }

  claim if succeeds and result.best_position_margin is some(best) {
    best >= result.position_margin
      and some_turn_leaves_margin(result.alignment, best, drawing, measurements)
  }

  // Rework: it's never wasted on a part that would still have a bad hole. Whatever the verdict,
  // each range is as wide as its hole's callout asks, and leaves its least cut. A hole is bored off
  // center only if that callout permits it.
  claim if succeeds and result.verdict == :rework { all_are_good_after_rework(result, drawing) }
  claim if succeeds { all_cuts_are_permitted(result, drawing, measurements) }

  // Aims: just the bores have them, each for its own hole and move, under the shared alignment.
  claim if succeeds { just_bores_have_aims(result, drawing) }
  claim if succeeds { aims_follow_moves(result, drawing, measurements) }

  pairs = pairing.pair_holes(drawing, measurements)
  clocking.check(drawing, measurements.datums)
  on_datums = alignment.to_datums(drawing.datums, measurements.datums)
  pattern_rotation_degrees =
    best_fit.preferred_rotation(on_datums, pairs, drawing.max_rotation_degrees)
  shared = Alignment { ..on_datums, pattern_rotation_degrees }
  holes = pairs.map(pair => report_on(pair, shared, drawing.datums.clocking is not none))
  verdict = verdict_on(holes)
  position_margin = least_position_margin(holes)
  Report {
    verdict,
    size_margin: least_size_margin(holes),
    position_margin,
    best_position_margin: if verdict == :engineering_review {
      best_margin(drawing, measurements, pairs, shared, position_margin)
    } else {
      none
    },
    alignment: shared,
    holes,
  }
}

fn verdict_on(holes: [HoleReport]) -> Verdict {
  if holes.any(each => each.judgment.finding is :oversized | :out_of_position | :undersized) {
    :engineering_review
  } else if holes.any(each => each.judgment.finding is :enlarge(_) | :bore(_)) {
    :rework
  } else {
    :accept
  }
}

fn least(margins: [Int]) -> Int { margins.min() else panic("a drawing has at least one hole") }

fn least_size_margin(holes: [HoleReport]) -> Int {
  claim is_least(result, size_margins(holes))

  least(holes.map(each => min(each.judgment.margin_above_min, each.judgment.margin_below_max)))
}

fn least_position_margin(holes: [HoleReport]) -> Int {
  claim is_least(result, position_margins(holes))

  least(holes.map(each => each.judgment.position_margin))
}

fn judge_pair(pair: Pair, shared: Alignment) -> Judgment {
  error = shared.position_error(pair.true_position, pair.measured_position)
  hole.judge(pair.callout, pair.diameter, error)
}

fn report_on(pair: Pair, shared: Alignment, has_clocking: Bool) -> HoleReport {
  var reported = HoleReport { id: pair.id, judgment: judge_pair(pair, shared) }
  if reported.judgment.finding is :bore(bore) {
    (wanted, actual) = (pair.true_position, pair.measured_position)
    reported.bore_as_measured = shared.aim_as_measured(wanted, actual, bore.move)
    if has_clocking {
      reported.bore_on_datums = shared.aim_on_datums(wanted, actual, bore.move)
    }
  }

  reported
}

// The highest that the least position margin can be under any one permitted rotation.
// `shared_margin` is what it is under the report's. Only the claims use `measurements`.
fn best_margin(
  drawing: Drawing,
  measurements: Measurements,
  pairs: [Pair],
  shared: Alignment,
  shared_margin: Int,
) -> Int {
  proved require pairing.are_pairs_of(pairs, drawing, measurements)
  proved require shared.pattern_rotation_degrees.abs() <= drawing.max_rotation_degrees
  proved require leaves_margin(shared, shared_margin, drawing, measurements)
  claim result >= shared_margin and some_turn_leaves_margin(shared, result, drawing, measurements)

  on_datums = Alignment { ..shared, pattern_rotation_degrees: 0.0 }
  degrees = best_fit.rotation_for_best_margin(on_datums, pairs, drawing.max_rotation_degrees)
  found = Alignment { ..shared, pattern_rotation_degrees: degrees }
  found_margin = least(pairs.map(pair => judge_pair(pair, found).position_margin))
  prove leaves_margin(found, found_margin, drawing, measurements)

  // That the search finds the best is only tested, so this is what proves it's no worse.
  max(shared_margin, found_margin)
}
