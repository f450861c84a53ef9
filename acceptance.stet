// The library's entry point: `inspect` judges a measured part against its drawing.

pub module

import json { Json }
import ./src/alignment
import ./src/best_fit
import ./src/hole
import ./src/part

// What a caller passes in. Lengths are in whole micrometers.
pub type Drawing = part.Drawing
pub type DrawnHole = part.DrawnHole
pub type Callout = hole.Callout
pub type Measurements = part.Measurements
pub type MeasuredHole = part.MeasuredHole
pub type Datums = part.Datums
pub type DrawnDatums = part.DrawnDatums
pub type Point = part.Point
pub type HoleId = part.HoleId
pub type Coordinate = part.Coordinate
pub type Diameter = hole.Diameter
pub type Tolerance = hole.Tolerance
pub type RotationLimit = part.RotationLimit

// What a caller gets back, as part of a report or in place of one.
pub type Alignment = alignment.Alignment
pub type Judgment = hole.Judgment
pub type Finding = hole.Finding
pub type Rework = hole.Rework
pub type Bore = hole.Bore
pub type Aim = alignment.Aim
pub type PositionError = hole.PositionError
pub type Mismatch = part.Mismatch

pub type Verdict = accept | rework | engineering_review

pub data HoleReport {
  id: HoleId,

  // Only a hole that's to be bored off center has these. The first is in the measuring machine's
  // coordinates. The second is in the drawing's, with the part aligned by its center and clocking
  // feature alone, so it's left out if the drawing has no clocking feature.
  bore_as_measured: Aim? = none,
  bore_on_datums: Aim? = none,

  judgment: Judgment,
}

pub data Report {
  verdict: Verdict,

  // The least that any hole has left, as measured, in micrometers. Past a limit, it's negative.
  size_margin: Int,
  position_margin: Int,

  // Only a report for review has this. It's the highest that `position_margin` could be under any
  // one permitted rotation, which needn't be the one in `alignment`.
  best_position_margin: Int? = none,

  alignment: Alignment,
  holes: List<HoleReport>,  // in the drawing's order
}

pub Report is Json

fn verdict_on(holes: [HoleReport]) -> Verdict {
  if holes.any(each => each.judgment.finding is :oversized | :out_of_position | :undersized) {
    :engineering_review
  } else if holes.any(each => each.judgment.finding is :enlarge(_) | :bore(_)) {
    :rework
  } else {
    :accept
  }
}

fn least_margin(holes: [HoleReport], margin: fn(Judgment) -> Int) -> Int {
  holes.map(each => margin(each.judgment)).min() else panic("a drawing has at least one hole")
}

fn judge_pair(pair: part.Pair, shared: Alignment) -> Judgment {
  error = shared.position_error(pair.true_position, pair.measured_position)
  hole.judge(pair.callout, pair.diameter, error)
}

fn report_on(pair: part.Pair, shared: Alignment, has_clocking: Bool) -> HoleReport {
  var reported = HoleReport { id: pair.id, judgment: judge_pair(pair, shared) }
  if reported.judgment.finding is :bore(bore) {
    (wanted, actual) = (pair.true_position, pair.measured_position)
    reported.bore_as_measured = shared.aim_as_measured(wanted, actual, bore.move)
    if has_clocking {
      reported.bore_on_datums = shared.aim_on_datums(wanted, actual, bore.move)
    }
  }

  reported
}

spec fn is_least(least: Int, margins: [Int]) -> Bool {
  margins.has(least) and every margin in margins { least <= margin }
}

// The hole is good once it's cut to any size that's offered, or as it stands if none is.
spec fn is_good_after_rework(callout: Callout, judgment: Judgment) -> Bool {
  if judgment.finding is :enlarge(rework) {
    every size in rework.min_diameter..=rework.max_diameter {
      size > judgment.diameter and hole.conforms(callout, size, judgment.position_error)
    }
  } else if judgment.finding is :bore(bore) {
    every size in bore.min_diameter..=bore.max_diameter {
      hole.is_good_if_bored(callout, judgment.diameter, judgment.position_error, bore.move, size)
    }
  } else {
    hole.conforms(callout, judgment.diameter, judgment.position_error)
  }
}

spec fn offers_nothing_below(finding: Finding, size: Int) -> Bool {
  match finding {
    :enlarge(rework) => rework.min_diameter >= size
    :bore(bore) => bore.min_diameter >= size
    :pass | :oversized | :out_of_position | :undersized => true
  }
}

// Fails with a Mismatch, and gives no verdict, unless the measurements cover exactly the
// drawing's holes, and its clocking feature if it has one, off the center and at the drawn distance
// within tolerance.
pub fn inspect(drawing: Drawing, measurements: Measurements) -> Report fails Mismatch {
  // No part that matches its drawing is refused, and no other gets a verdict.
  claim succeeds
    == (part.holes_match(drawing.holes, measurements.holes)
      and part.clocking_matches(drawing, measurements.datums))

  // Every hole on the drawing is judged by its own callout and measurement, under one alignment.
  claim if succeeds {
    result.holes.size == drawing.holes.size and every i, drawn in drawing.holes {
      result.holes[i].id == drawn.id and any measured in measurements.holes {
        measured.id == drawn.id
          and result.holes[i].judgment == hole.judge(
            drawn.callout else drawing.callout,
            measured.diameter,
            result.alignment.position_error(drawn.position(), measured.position()),
          )
      }
    }
  }

  // That alignment is the datums' own, turned no further than the drawing permits.
  claim if succeeds {
    spec on_datums = Alignment { ..result.alignment, pattern_rotation_degrees: 0.0 }
    identical(on_datums, alignment.to_datums(drawing.datums, measurements.datums))
      and result.alignment.pattern_rotation_degrees.abs() <= drawing.max_rotation_degrees
  }

  claim if succeeds {
    (result.verdict == :accept) == every each in result.holes { each.judgment.finding is :pass }
  }

  claim if succeeds {
    (result.verdict == :engineering_review) == any each in result.holes {
      each.judgment.finding is :oversized | :out_of_position | :undersized
    }
  }

  // Each least margin is one that some hole has, and no hole has less.
  claim if succeeds {
    spec above_min = result.holes.map(each => each.judgment.margin_above_min)
    spec below_max = result.holes.map(each => each.judgment.margin_below_max)
    is_least(result.size_margin, above_min + below_max)
  }

  claim if succeeds {
    is_least(result.position_margin, result.holes.map(each => each.judgment.position_margin))
  }

  claim if succeeds {
    (result.best_position_margin is not none) == (result.verdict == :engineering_review)
  }

  claim if succeeds and result.best_position_margin is some(best) { best >= result.position_margin }

  // The best margin never flatters the part. One permitted rotation really leaves that much on
  // every hole, at its measured size.
  claim if succeeds and result.best_position_margin is some(best) {
    any turned: Alignment {
      identical(turned, Alignment {
        ..result.alignment,
        pattern_rotation_degrees: turned.pattern_rotation_degrees,
      })
        and turned.pattern_rotation_degrees.abs() <= drawing.max_rotation_degrees
        and every drawn in drawing.holes {
          any measured in measurements.holes {
            measured.id == drawn.id
              and best
                <= hole.judge(
                  drawn.callout else drawing.callout,
                  measured.diameter,
                  turned.position_error(drawn.position(), measured.position()),
                ).position_margin
          }
        }
    }
  }

  // The margins never disagree with the verdict.
  claim if succeeds {
    (result.verdict == :accept) == (result.size_margin >= 0 and result.position_margin >= 0)
  }

  // A part with a bad hole is never accepted.
  claim if succeeds and result.verdict == :accept {
    every drawn in drawing.holes {
      any measured in measurements.holes {
        measured.id == drawn.id
          and hole.conforms(
            drawn.callout else drawing.callout,
            measured.diameter,
            result.alignment.position_error(drawn.position(), measured.position()),
          )
      }
    }
  }

  // A part with an oversized hole is never accepted or cut.
  claim if succeeds and result.verdict != :engineering_review {
    every drawn in drawing.holes {
      every measured in measurements.holes {
        if measured.id == drawn.id {
          measured.diameter <= (drawn.callout else drawing.callout).max_diameter
        }
      }
    }
  }

  // Rework is never wasted on a part that would still have a bad hole afterward.
  claim if succeeds and result.verdict == :rework {
    every i, drawn in drawing.holes {
      is_good_after_rework(drawn.callout else drawing.callout, result.holes[i].judgment)
    }
  }

  // No rework range is narrower than its hole's callout asks.
  claim if succeeds {
    every i, drawn in drawing.holes {
      if result.holes[i].judgment.finding is :enlarge(rework) {
        rework.max_diameter - rework.min_diameter
          >= (drawn.callout else drawing.callout).min_rework_range
      }
    }
  }

  // Nor is a bore's, and a hole is bored only if its own callout permits that.
  claim if succeeds {
    every i, drawn in drawing.holes {
      if result.holes[i].judgment.finding is :bore(bore) {
        (drawn.callout else drawing.callout).boring_accuracy is not none
          and bore.max_diameter - bore.min_diameter
            >= (drawn.callout else drawing.callout).min_rework_range
      }
    }
  }

  // Whatever the verdict, no range asks for a lighter cut than its hole's own callout allows.
  claim if succeeds {
    every i, drawn in drawing.holes {
      every measured in measurements.holes {
        if measured.id == drawn.id {
          offers_nothing_below(
            result.holes[i].judgment.finding,
            measured.diameter + (drawn.callout else drawing.callout).min_cut,
          )
        }
      }
    }
  }

  // Just the bores have aims, and they have one on the datums if the drawing has a clocking
  // feature.
  claim if succeeds {
    every each in result.holes {
      (each.bore_as_measured is not none) == (each.judgment.finding is :bore(_))
        and (each.bore_on_datums is not none)
          == (each.judgment.finding is :bore(_) and drawing.datums.clocking is not none)
    }
  }

  // Each aim is for its own hole and move, under the alignment that every hole shares.
  claim if succeeds {
    every i, drawn in drawing.holes {
      if result.holes[i].judgment.finding is :bore(bore) {
        any measured in measurements.holes {
          measured.id == drawn.id
            and result.holes[i].bore_as_measured
              == result.alignment.aim_as_measured(drawn.position(), measured.position(), bore.move)
            and if result.holes[i].bore_on_datums is some(aim) {
              aim
                == result.alignment.aim_on_datums(drawn.position(), measured.position(), bore.move)
            }
        }
      }
    }
  }

  pairs = part.pair_holes(drawing, measurements)
  part.check_clocking(drawing, measurements.datums)
  on_datums = alignment.to_datums(drawing.datums, measurements.datums)
  pattern_rotation_degrees = best_fit.rotation(on_datums, pairs, drawing.max_rotation_degrees)
  shared = Alignment { ..on_datums, pattern_rotation_degrees }
  holes = pairs.map(pair => report_on(pair, shared, drawing.datums.clocking is not none))
  verdict = verdict_on(holes)
  position_margin = least_margin(holes, each => each.position_margin)

  var best_position_margin: Int? = none
  if verdict == :engineering_review {
    degrees = best_fit.closest_rotation(on_datums, pairs, drawing.max_rotation_degrees)
    closest = Alignment { ..on_datums, pattern_rotation_degrees: degrees }
    closest_margin = pairs.map(pair => judge_pair(pair, closest).position_margin).min()
      else panic("a drawing has at least one hole")

    // That the search finds the best is only tested, so this is what proves it's no worse.
    best_position_margin = max(position_margin, closest_margin)

    // This names the rotation that leaves that margin, for the claim that one does.
    spec turned = if closest_margin > position_margin { closest } else { shared }

    prove every drawn in drawing.holes {
      any measured in measurements.holes {
        measured.id == drawn.id
          and max(position_margin, closest_margin)
            <= hole.judge(
              drawn.callout else drawing.callout,
              measured.diameter,
              turned.position_error(drawn.position(), measured.position()),
            ).position_margin
      }
    }
  }

  Report {
    verdict,
    size_margin: least_margin(holes, each => min(each.margin_above_min, each.margin_below_max)),
    position_margin,
    best_position_margin,
    alignment: shared,
    holes,
  }
}
