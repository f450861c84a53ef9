# Reviews

## 2027-01-09, at ecda91f: no bug found

### What was tried
- 90,000 random parts, through the built command, against a model written from NOTES.md. They had 1
  to 12 holes, radii up to 9 m, rotations of 0 to 180 degrees, mixed callouts, stray holes, and
  sizes at the edge of `min_cut`. The model checked each finding, range, aim, verdict, rotation, tie
  and best margin. All 13,000 parts for rework were cut as told, inspected again, and accepted.
- The model differed on five parts. In each, it found a slightly better rotation by using the whole
  picometer that's forgiven for rounding, where the search uses half. None changed a verdict, and no
  owner would want that picometer counted on, so it isn't a bug.
- The ticket's eight cases, and the clocking distance on and just past each limit.
- Files that were cut short, doubled, swapped, nested, piped or not UTF-8, with repeated or
  misspelled fields, and with numbers in every form. Each was read rightly or refused with exit 2.
  Ids with line breaks, escapes and wide letters didn't break the report.
- 500,000 holes, as a ring, all in one place, and scattered: 11 s at most. Also the farthest
  coordinates, and README.md's sample and bad values from another project.

### For the owner to decide
Each of these follows NOTES.md, but could hurt a user. Lengths are in micrometers. The drawing has
its center at (0, 0), its clocking feature at (0, 380000), and a rotation of 0. The callout is
8000..8100, with a position tolerance of 200, a bonus, and a `min_cut` of 20. H1 is at (400000, 0),
and three more holes complete the ring. All are measured as drawn, at 8020, unless an item says
otherwise.

1. **Should a bore leave the least cut on every side?** With a `boring_accuracy` of 4, a `min_cut`
   of 70 and H1 measured at (400160, 0), it says "bore 30 off center to 8090..8100". At 8090, that
   takes 5 from the wall that it moves away from, and 1 if it lands 4 further on, where a centered
   cut takes 35. So the tool may still rub. A move of 20 has the same range and takes 15, but the
   tie goes to the longest.
2. **Should enlarging allow for `boring_accuracy` too?** It assumes that the cut keeps the center
   exactly. With an accuracy of 4, H1 at (400150, 0) gets "enlarge to 8100..8100". If that lands 1
   further out, the part goes to review, and can't be cut again. Yet a worse hole, at (400151, 0),
   gets "bore 21 off center to 8072..8100", which allows for the landing. A `min_rework_range` of 10
   gets the first hole a bore too, but the low end of a range for enlarging still allows nothing.
3. **Should a hole with no room for a cut have its own finding?** With limits of 8000..8015, H1 at
   7999 and the others at 8010, H1 reads "out of position", with an error of 0 and a margin of 200.
   The rotation ignores it too. If it's measured at (400000, 150) and may turn 1 degree, its margin
   is -100, though the best margin is 55. An engineer could blame its position, when only `min_cut`
   stands in the way: with 16, the part is reworked.
4. **Should a hole's own callout without `min_cut` be refused, if the pattern's has one?** The
   ticket says that it isn't inherited. So H1 at (400111, 0), with its own callout that leaves it
   out, gets "enlarge to 8022..8100", a cut of 2, with no warning.

Two more gaps are as the owner settled them. A diameter of 8, entered in millimeters by mistake,
gets "enlarge to 8000..8100". A report for review can show a margin of -420 where the best is -100,
and gives both.
