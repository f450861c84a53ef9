# Reviews

## 2027-01-09, at 560ec34: one bug

### The bug: a part that's cut just as told can then go to review
Lengths are in micrometers. The drawing has its center at (0, 0), its clocking feature at
(0, 380000), and a rotation of 0.02. The callout is 8000..8100, with a position tolerance of 200, a
bonus, and a `min_cut` of 20. H1 to H4 are at (1200000, 0), (0, 1200000), (-1200000, 0) and
(0, -1200000).

**Input.** The center is measured at (0, 0), the clocking feature at (20, 380000), H1 at
(1200145, 1), H2 at (20, 1200120), and H3 and H4 as drawn, all at 8020. That gets rework, at a turn
of -0.003063: H1 has an error of 290 and is enlarged to 8090..8100, and H2 has 244 and is enlarged
to 8044..8100. Now inspect it again, with H1 at 8090, H2 at 8044, and nothing else changed.

**The right answer** is accept. Both holes are in the ranges that were offered, and at the first
report's own turn, every hole passes. By NOTES.md's rule 5, suggested rework makes the hole pass,
and by rule 6, a part isn't held if a permitted rotation would pass it. (If the owner doesn't want
that turn to count, then the first report was wrong to offer 8090.)

**The program** says engineering review, with exit 4. It turns by -0.002061, calls H1 "out of
position" with an error of 294, and gives a best position margin of -1. With H1 at 8091, it accepts.

**It also shows without any cut.** Draw the clocking feature at (0, 1200000), and give a position
tolerance of 220, with no bonus or `min_cut`. Measure the clocking feature at (-1, 1200000), and H1
to H4 at (1200110, 1), (-11, 1200000), (-1200000, -11) and (11, -1200000). With a rotation of 0, the
part is accepted. With 0.02, which permits more, it goes to review, with H1 "out of position",
though that same report gives a best position margin of 0.

**It's rare, and I never saw it accept a bad part.** Of 35,698 simulated reworks on rings with a
radius of 1.2 or 1.7 m, each cut to the low end of its ranges, 3 then went to review. None of 17,897
did at 0.4 m, though a part built for it at that size was sent to rework twice. H1's least error
above is 290 and 0.83 picometers, so this is the difference that the last review saw in five parts.
It does change verdicts.

### What else was tried
- 20,000 random parts of 1 to 150 holes, each compared with itself after one change. Without
  `min_cut`, and then without `boring_accuracy`, each got the same report as from the program built
  before that field existed. Shuffling the holes changed nothing, and the text agreed with the JSON.
  More tolerance, more rotation, permission to bore or no `min_cut` never made a verdict worse, and
  nor did making only some of the cuts.
- The same parts turned a quarter on the table, and mirrored with their drawings. No verdict
  changed. Four best margins differed by 1, on rings of 1.2 and 1.7 m, as in the bug. Rows differed
  only where the drawing had no clocking feature, or two opposite turns tied.
- Files reached through links, slow pipes and odd names, with a byte-order mark, or in UTF-16, and
  `null`, "NaN" and other odd values in fields. Each was read rightly or refused with exit 2.
- Signals while reading, working and writing, too little memory, and a closed or limited output.
  None ended with a verdict's exit code.
- From another project: inputs and a report saved as JSON and read back, 200 calls as tasks, and
  values built directly at the limits.

### For the owner to decide
These follow NOTES.md, and use the last review's drawing, below. Its four questions are still open.

1. **Should an oversized hole have a say in the rotation?** With a rotation of 1, and H1 measured at
   (400000, 280) and 8101, the pattern turns to bring H1 into position, though no cut can save it.
   So H2 to H4, which are exactly as drawn, show a margin of -61 and "enlarge to 8081..8100". In a
   tie, another hole can even be called "out of position" for the oversized one's sake.
2. **Should a measured clocking feature at the center be ignored, if the drawing has none?**
   NOTES.md says both that it's ignored and that it's refused. The program refuses it, with exit 2,
   so an export that fills an unused clocking feature with (0, 0) can get a good part no verdict.

## 2027-01-09, at ecda91f: no bug found

### What was tried
- 90,000 random parts, through the built command, against a model written from NOTES.md. They had 1
  to 12 holes, radii up to 9 m, rotations of 0 to 180 degrees, mixed callouts, stray holes, and
  sizes at the edge of `min_cut`. The model checked each finding, range, aim, verdict, rotation, tie
  and best margin. All 13,000 parts for rework were cut as told, inspected again, and accepted.
- The model differed on five parts. In each, it found a slightly better rotation by using the whole
  picometer that's forgiven for rounding, where the search uses half. None changed a verdict, and no
  owner would want that picometer counted on, so it isn't a bug.
- The ticket's eight cases, and the clocking distance on and just past each limit.
- Files that were cut short, doubled, swapped, nested, piped or not UTF-8, with repeated or
  misspelled fields, and with numbers in every form. Each was read rightly or refused with exit 2.
  Ids with line breaks, escapes and wide letters didn't break the report.
- 500,000 holes, as a ring, all in one place, and scattered: 11 s at most. Also the farthest
  coordinates, and README.md's sample and bad values from another project.

### For the owner to decide
Each of these follows NOTES.md, but could hurt a user. Lengths are in micrometers. The drawing has
its center at (0, 0), its clocking feature at (0, 380000), and a rotation of 0. The callout is
8000..8100, with a position tolerance of 200, a bonus, and a `min_cut` of 20. H1 is at (400000, 0),
and three more holes complete the ring. All are measured as drawn, at 8020, unless an item says
otherwise.

1. **Should a bore leave the least cut on every side?** With a `boring_accuracy` of 4, a `min_cut`
   of 70 and H1 measured at (400160, 0), it says "bore 30 off center to 8090..8100". At 8090, that
   takes 5 from the wall that it moves away from, and 1 if it lands 4 further on, where a centered
   cut takes 35. So the tool may still rub. A move of 20 has the same range and takes 15, but the
   tie goes to the longest.
2. **Should enlarging allow for `boring_accuracy` too?** It assumes that the cut keeps the center
   exactly. With an accuracy of 4, H1 at (400150, 0) gets "enlarge to 8100..8100". If that lands 1
   further out, the part goes to review, and can't be cut again. Yet a worse hole, at (400151, 0),
   gets "bore 21 off center to 8072..8100", which allows for the landing. A `min_rework_range` of 10
   gets the first hole a bore too, but the low end of a range for enlarging still allows nothing.
3. **Should a hole with no room for a cut have its own finding?** With limits of 8000..8015, H1 at
   7999 and the others at 8010, H1 reads "out of position", with an error of 0 and a margin of 200.
   The rotation ignores it too. If it's measured at (400000, 150) and may turn 1 degree, its margin
   is -100, though the best margin is 55. An engineer could blame its position, when only `min_cut`
   stands in the way: with 16, the part is reworked.
4. **Should a hole's own callout without `min_cut` be refused, if the pattern's has one?** The
   ticket says that it isn't inherited. So H1 at (400111, 0), with its own callout that leaves it
   out, gets "enlarge to 8022..8100", a cut of 2, with no warning.

Two more gaps are as the owner settled them. A diameter of 8, entered in millimeters by mistake,
gets "enlarge to 8000..8100". A report for review can show a margin of -420 where the best is -100,
and gives both.
