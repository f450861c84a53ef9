// Says exactly what each of `inspect`'s claims means, in the same order. None of this runs, and it
// stays apart from the code that it checks, even where they look alike.

part of acceptance

spec fn callout_for(drawn: DrawnHole, drawing: Drawing) -> Callout {
  drawn.callout else drawing.callout
}

spec fn error_under(turned: Alignment, drawn: DrawnHole, measured: MeasuredHole) -> PositionError {
  turned.position_error(drawn.position(), measured.position())
}

// The alignment, and the holes under it.

// It differs from `start` only in the pattern's turn, which is one that the drawing permits.
spec fn is_permitted_turn(turned: Alignment, start: Alignment, drawing: Drawing) -> Bool {
  spec degrees = turned.pattern_rotation_degrees
  identical(turned, Alignment { ..start, pattern_rotation_degrees: degrees })
    and degrees.abs() <= drawing.max_rotation_degrees
}

spec fn judges_every_hole(report: Report, drawing: Drawing, measurements: Measurements) -> Bool {
  report.holes.size == drawing.holes.size and every i, drawn in drawing.holes {
    report.holes[i].id == drawn.id and any measured in measurements.holes {
      measured.id == drawn.id
        and report.holes[i].judgment == hole.judge(
          callout_for(drawn, drawing),
          measured.diameter,
          error_under(report.alignment, drawn, measured),
        )
    }
  }
}

// The verdict.

spec fn verdict_follows_findings(report: Report) -> Bool {
  all_pass = every each in report.holes { each.judgment.finding is :pass }
  any_is_lost = any each in report.holes {
    each.judgment.finding is :oversized | :out_of_position | :undersized
  }

  (report.verdict == :accept) == all_pass and (report.verdict == :engineering_review) == any_is_lost
}

spec fn all_conform(shared: Alignment, drawing: Drawing, measurements: Measurements) -> Bool {
  every drawn in drawing.holes {
    any measured in measurements.holes {
      measured.id == drawn.id
        and hole.conforms(
          callout_for(drawn, drawing),
          measured.diameter,
          error_under(shared, drawn, measured),
        )
    }
  }
}

spec fn none_is_oversized(drawing: Drawing, measurements: Measurements) -> Bool {
  every drawn in drawing.holes {
    every measured in measurements.holes {
      if measured.id == drawn.id {
        measured.diameter <= callout_for(drawn, drawing).max_diameter
      }
    }
  }
}

// The margins.

// Some hole has this margin, and no hole has less.
spec fn is_least(least: Int, margins: [Int]) -> Bool {
  margins.has(least) and every margin in margins { least <= margin }
}

spec fn size_margins(holes: [HoleReport]) -> [Int] {
  holes.map(each => each.judgment.margin_above_min)
    + holes.map(each => each.judgment.margin_below_max)
}

spec fn position_margins(holes: [HoleReport]) -> [Int] {
  holes.map(each => each.judgment.position_margin)
}

// Under this alignment, every hole has at least this much position margin, at its measured size.
spec fn leaves_margin(
  turned: Alignment,
  margin: Int,
  drawing: Drawing,
  measurements: Measurements,
) -> Bool {
  every drawn in drawing.holes {
    any measured in measurements.holes {
      measured.id == drawn.id
        and margin
          <= hole.judge(
            callout_for(drawn, drawing),
            measured.diameter,
            error_under(turned, drawn, measured),
          ).position_margin
    }
  }
}

spec fn some_turn_leaves_margin(
  start: Alignment,
  margin: Int,
  drawing: Drawing,
  measurements: Measurements,
) -> Bool {
  any turned: Alignment {
    is_permitted_turn(turned, start, drawing)
      and leaves_margin(turned, margin, drawing, measurements)
  }
}

// The rework.

// Each hole is good once it's cut to any size that's offered, or as it stands if none is.
spec fn all_are_good_after_rework(report: Report, drawing: Drawing) -> Bool {
  every i, drawn in drawing.holes {
    is_good_after_rework(callout_for(drawn, drawing), report.holes[i].judgment)
  }
}

spec fn is_good_after_rework(callout: Callout, judgment: Judgment) -> Bool {
  if judgment.finding is :enlarge(rework) {
    every size in rework.min_diameter..=rework.max_diameter {
      size > judgment.diameter and hole.conforms(callout, size, judgment.position_error)
    }
  } else if judgment.finding is :bore(bore) {
    every size in bore.min_diameter..=bore.max_diameter {
      hole.is_good_if_bored(callout, judgment.diameter, judgment.position_error, bore.move, size)
    }
  } else {
    hole.conforms(callout, judgment.diameter, judgment.position_error)
  }
}

spec fn all_cuts_are_permitted(
  report: Report,
  drawing: Drawing,
  measurements: Measurements,
) -> Bool {
  every i, drawn in drawing.holes {
    every measured in measurements.holes {
      if measured.id == drawn.id {
        is_permitted_cut(
          report.holes[i].judgment.finding,
          callout_for(drawn, drawing),
          measured.diameter,
        )
      }
    }
  }
}

spec fn is_permitted_cut(finding: Finding, callout: Callout, diameter: Int) -> Bool {
  (low, high) = match finding {
    :enlarge(rework) => (rework.min_diameter, rework.max_diameter)
    :bore(bore) => (bore.min_diameter, bore.max_diameter)
    :pass | :oversized | :out_of_position | :undersized => return true
  }

  high - low >= callout.min_rework_range
    and low >= diameter + callout.min_cut
    and if finding is :bore(_) { callout.boring_accuracy is not none }
}

// The aims.

spec fn just_bores_have_aims(report: Report, drawing: Drawing) -> Bool {
  every each in report.holes {
    (each.bore_as_measured is not none) == (each.judgment.finding is :bore(_))
      and (each.bore_on_datums is not none)
        == (each.judgment.finding is :bore(_) and drawing.datums.clocking is not none)
  }
}

spec fn aims_follow_moves(report: Report, drawing: Drawing, measurements: Measurements) -> Bool {
  every i, drawn in drawing.holes {
    if report.holes[i].judgment.finding is :bore(bore) {
      any measured in measurements.holes {
        measured.id == drawn.id
          and report.holes[i].bore_as_measured
            == report.alignment.aim_as_measured(drawn.position(), measured.position(), bore.move)
          and if report.holes[i].bore_on_datums is some(aim) {
            aim == report.alignment.aim_on_datums(drawn.position(), measured.position(), bore.move)
          }
      }
    }
  }
}
