# Notes

## Open questions about the spec
- **How narrow may a rework range be?** The spec says "safely enlarged", but gives no boring
  accuracy, so a range may be a single size. Cutting the fewest holes makes that likelier. Take four
  holes of 8020, drawn as 8000..8100 with a tolerance of 200 and a bonus, and free to turn. If one
  is 259 along the ring from its place, it's to be bored to exactly 8100, and a micrometer more
  loses the part. Cutting all four would leave about 40 to work in. The alternative is a least width
  of range on the drawing.
- **Which rotation should a report for review show?** It's the one that loses the fewest holes,
  which can make the others look far worse. If that ring is 160 off center, every hole has an error
  of 320 on the datums, 20 too much to save. The report turns it to pass one hole, and shows errors
  of up to 640. The alternative is the rotation where the worst hole misses by least.
- **May rework move a hole's center?** Boring off center also only removes metal, and would save
  some more parts. The spec speaks only of enlarging, so rework keeps the measured center, and
  those parts go to engineering review, even a pilot hole with a millimeter of metal left to cut.
- **Who scraps a part?** The spec's three answers don't include scrap. A part that enlarging can't
  save goes to engineering review, and a person decides.
- **Is there a guard band for measurement uncertainty?** None is given, so a value exactly on its
  limit passes.
- **Is there a limit to how much rework may remove?** None is given, so a diameter that's entered as
  8, in millimeters by mistake, gets "enlarge to 8000..8100". The alternative is engineering review.

## Rules that must always hold
1. A part is accepted only if every hole on its drawing was measured, and is within its size limits
   and its position tolerance.
2. One alignment serves every hole in the pattern, and it turns the pattern no further than the
   drawing permits.
3. Sizes are compared exactly, in whole micrometers. An oversized hole never passes and is never
   reworked, however well it's placed.
4. A hole earns extra room for position only if the drawing says so, and only as much as it's
   larger than its smallest size.
5. Suggested rework only removes metal, stays within the drawing's limits, and makes the hole pass.
6. A part isn't reworked if some permitted rotation would pass it, and isn't sent to review if
   enlarging holes would save it.
7. No part gets a verdict with its clocking feature further from its drawn distance than the
   drawing's tolerance, in or out.

## Other rules
- A drawing has one pattern. Patterns that may turn separately are inspected separately.
- The reference features are a center and a clocking feature, seen in the plane of the flange. Their
  sizes earn the pattern no shift: it turns about the center, and never slides.
- If the drawing has no clocking feature, a measured one is ignored.
- The clocking feature's distance is compared exactly, and only the message rounds it. So one that's
  1000.4 off is refused, though its message shows 1000. One that's measured exactly at the center is
  refused as the file is read, for giving no direction, whatever the tolerance.
- Among the permitted rotations, the one chosen leaves the fewest holes that enlarging can't bring
  into position, then the fewest to enlarge, then the widest position margin, in whole micrometers,
  on the tightest hole. For that margin, a hole to be enlarged counts at its largest size, and one
  that can't be brought into position is left out. In a tie, the pattern stays on its datums.
- If no hole can be brought into position, the rotation is the one where the worst misses by least.
  An undersized hole's miss is taken at its largest size, and any other's at its present size.
- In choosing the rotation, an oversized hole counts as one of the largest size.
- Position error is rounded up to a whole micrometer, after one picometer is forgiven for
  floating-point rounding. That's why lengths are limited to 10 m.
- An undersized hole has no bonus, and an oversized one has only that of the largest size.
- A report for engineering review still shows which holes could be enlarged, but says not to cut.
- Holes are matched by their exact ids. A hole that's missing, repeated or not on the drawing gets
  the part no verdict, and so does an unknown field in a file, or a length with a decimal point.
