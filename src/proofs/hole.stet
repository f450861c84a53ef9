// Proves what a least cut changes about a hole's judgment, and that it changes nothing else.

part of hole

// Only the finding can differ from the one without a least cut:
// - A hole that fails, and that the cut leaves no room, is given up. It reads undersized if it's
//   too small, even if it was out of position.
// - Any other range for enlarging starts no lower than the least cut reaches.
// - A bore is the one that a hole that much larger would get. So its move may change and its start
//   may rise, or it may be out of position.
pub proof fn effect_of_least_cut(callout: Callout, diameter: Diameter, error: PositionError) {
  spec judged = judge(callout, diameter, error)
  spec any_cut = Callout { ..callout, min_cut: 0 }
  spec without = judge(any_cut, diameter, error)
  spec least = diameter + callout.min_cut
  spec has_no_room = callout.max_diameter - least < callout.min_rework_range

  claim Judgment { ..judged, finding: without.finding } == without
  claim match without.finding {
    :enlarge(_) | :bore(_) | :out_of_position if has_no_room => judged.finding
      == if diameter < callout.min_diameter { :undersized } else { :out_of_position }
    :enlarge(before) =>
      judged.finding == :enlarge(Rework { ..before, min_diameter: max(before.min_diameter, least) })
    :bore(before) => judged.finding == judge(any_cut, least, error).finding
      and if judged.finding is :bore(after) {
        after.min_diameter >= before.min_diameter and after.max_diameter == before.max_diameter
      } else {
        judged.finding is :out_of_position
      }
    else => judged.finding == without.finding
  }
}
