# Notes

## Open questions about the spec
None.

## Rules that must always hold
1. A part is accepted only if every hole on its drawing was measured, and is within its size limits
   and its position tolerance.
2. One alignment serves every hole in the pattern, and it turns the pattern no further than the
   drawing permits.
3. Sizes are compared exactly, in whole micrometers. An oversized hole never passes and is never
   reworked, however well it's placed.
4. A hole earns extra room for position only if the drawing says so, and only as much as it's
   larger than its smallest size.
5. Suggested rework only removes metal, stays within the drawing's limits, and works: a part that's
   cut as its report for rework says, to any diameters in its ranges, is then accepted.
   - No range is narrower than its callout's `min_rework_range`, or starts below the hole's measured
     diameter plus its callout's `min_cut`. A range for enlarging has every diameter from there up
     that passes. A hole that passes as it stands needs no range.
   - Wherever a bore lands within its accuracy of either printed aim, it takes at least half of
     `min_cut` from every side of the old hole, and passes under the alignment that every hole
     shares.
6. A part isn't reworked if some permitted rotation would pass it, and isn't sent to review if some
   permitted rotation would let such ranges save it, with any bores off center that its callouts
   permit.
7. No part gets a verdict with its clocking feature further from its drawn distance than the
   drawing's tolerance, in or out.
8. A hole keeps its center unless its callout gives a `boring_accuracy`.
9. Permitting more rotation never makes a verdict worse.
10. A hole reads "out of position" only if its position margin is negative.

## Other rules
- A drawing has one pattern. Patterns that may turn separately are inspected separately.
- The reference features are a center and a clocking feature, seen in the plane of the flange. Their
  sizes earn the pattern no shift: it turns about the center, and never slides.
- The clocking feature's distance is compared exactly, and only the message rounds it. So one that's
  1000.4 off is refused, though its message shows 1000. If it's drawn, one that's measured exactly
  at the center gets the part no verdict, for giving no direction, whatever the tolerance.
- A bore's move is a whole number, from 1 to half of the position error, rounded up. Its aim is that
  far from the measured center, straight toward the true position under the shared alignment, and
  never past it.
- A bore's allowance is 2 × (`boring_accuracy` + 1), where the 1 covers rounding the aim. After a
  move, the error counts as the old one less twice the move (but no less than 0), plus the
  allowance.
- A move's range is every diameter that passes with that error, and is at least the measured
  diameter plus twice the move, plus the allowance, plus `min_cut`. The move with the widest range
  is taken, and in a tie the longest.
- Each of a bore's two aims is rounded from the exact one, and may lie beyond 10 m.
- A hole has no room for a cut, of either kind, if its diameter plus `min_cut` is above its largest
  size less `min_rework_range`.
- There's no limit on the metal that rework removes, since pilot holes are really bored out.
- There's no guard band for measurement uncertainty, so a value exactly on its limit passes.
- Among the permitted rotations, the one chosen leaves the fewest holes out of position, then the
  fewest to cut in either way, then the fewest to bore off center, then the widest position margin,
  in whole micrometers, on the tightest hole. For that margin, a hole to be enlarged counts at its
  largest size less `min_rework_range`, one to be bored off center counts by how much more position
  error it could have and still be saved, and one that's out of position is left out. In a tie, the
  pattern stays on its datums.
- If every hole is out of position at every permitted rotation, the one chosen is where the worst
  misses by least, or has the most to spare. The miss of an undersized hole that has room for a cut
  is taken at its largest size less `min_rework_range`, and any other's at its present size. Boring
  off center doesn't shorten a miss.
- In choosing the rotation, an oversized hole counts in every way as one of the largest size, and an
  undersized one with no room for a cut as one of the smallest. An engineer may allow its size, and
  then needs the pattern to fit.
- An undersized hole has no bonus, and an oversized one has only that of the largest size.
- A report for engineering review still shows which holes could be enlarged or bored, and where.
