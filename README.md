# Machined Part Acceptance

A library, with a small command, that judges a ring of measured holes against its drawing. It aligns
the measurements to the reference features, turns the whole pattern as far as the drawing permits,
and answers **accept**, **rework** or **engineering review**, with each hole's margins and the
diameters to which a failing hole can safely be enlarged. Where the drawing permits, a hole that
enlarging can't save is bored off center, and the report says where to aim.

## The command

    stet build -o tmp/acceptance
    tmp/acceptance examples/drawing.json examples/rework.json

```text
REWORK: enlarge the marked holes about their present centers
Least margins, in micrometers: size -12, position -36
Rotation, in degrees: -1.299935 to the datums, then -0.013731 to fit the pattern

hole  diameter  above min  below max  position  bonus  margin  finding
H1        8031         31         69        25     31     206  pass
H2        8044         44         56        46     44     198  pass
H3        7988        -12        112        67      0     133  enlarge to 8000..8100
H4        8052         52         48        41     52     211  pass
H5        8038         38         62        52     38     186  pass
H6        8021         21         79       257     21     -36  enlarge to 8057..8100
H7        8035         35         65        56     35     179  pass
H8        8029         29         71        36     29     193  pass
```

`position` is the hole's position error. As on a drawing, it's a diameter: twice the distance from
the true position. `margin` is the tolerance plus the bonus, less that error. `--json` prints the
same report as JSON.

A position error is rounded up to a whole micrometer, after a picometer is forgiven, so a hole
that's exactly on its limit passes. Lengths are limited to 10 m so that floating-point rounding
stays below that picometer. The rotation is chosen by those same rounded errors. So permitting more
of it never makes a verdict worse, and rounding leaves no exception to that.

A hole that rework can't save reads "oversized", "undersized" or "out of position", and sends the
part to review. It's "undersized", wherever it is, if it's too small and has no room for `min_cut`.
In JSON, those findings have the `type` "oversized", "undersized" and "out_of_position".

A report for review is turned to lose the fewest holes, which can make the others look worse than
they need to. So it has one more line, which is `best_position_margin` in JSON:

```text
Least margins, in micrometers: size 20, position -420
Best position margin at any permitted rotation, in micrometers: -100
```

That's the highest that the least position margin can be under any one permitted rotation, with
every hole at its measured size.

Enlarging is taken to be done by a tool that follows the hole, so its ranges take no account of
`boring_accuracy`. A shop whose tool may stray should set `min_rework_range`, and cut above the low
end of the range.

If a callout gives a `boring_accuracy`, a hole that would be out of position may be saved by a
larger one that's nearer its true position, and takes in all of the old one. NOTES.md has the rule.

```text
REWORK: cut the marked holes, off center where shown
Least margins, in micrometers: size 20, position -100
Rotation, in degrees: -90.000000 to the datums, then 0.000000 to fit the pattern

hole  diameter  above min  below max  position  bonus  margin  finding
H1        8020         20         80       320     20    -100  bore 25 off center to 8080..8100
H2        8020         20         80         0     20     220  pass
H3        8020         20         80         0     20     220  pass
H4        8020         20         80         0     20     220  pass

Bore H1 at (500000, 1000135) as measured, or (400135, 0) on the datums
```

The first aim is in the measuring machine's coordinates. The second is in the drawing's, with the
part aligned by its center and clocking feature alone, without the pattern's further turn. It's left
out if the drawing has no clocking feature. Errors, bonuses and margins still describe the holes as
measured. In JSON, the finding has the `type` "bore", with `move`, `min_diameter` and
`max_diameter`, and the aims are `bore_as_measured` and `bore_on_datums`, beside the hole's `id`.

The exit code is 0 for accept, 3 for rework and 4 for engineering review. It's 2 if the input can't
be judged, and 1 if the report couldn't be written.

## The input

Both files are JSON, and examples/ has samples. Every length is a whole number of micrometers, up to
10 m. The drawing has:

| Field | Meaning |
|-|-|
| `datums.center` | The `x` and `y` of the feature that locates the part, such as its pilot bore |
| `datums.clocking` | The feature that orients it, such as a dowel hole. Leave it out if there's none |
| `max_rotation_degrees` | How far the pattern may turn either way. 0 fixes it, and 180 frees it, as it must be if there's no clocking feature |
| `clocking_distance_tolerance` | How far the measured distance from center to clocking feature may be from the drawn one, either way. Beyond that, the part gets no verdict. It's 1000 if left out, and ignored if there's no clocking feature |
| `callout` | `min_diameter`, `max_diameter`, `position_tolerance` (a diameter) and `earns_bonus`, which is true for a tolerance at maximum material condition |
| `callout.min_rework_range` | The room to leave for error in the size of a cut. A hole is offered rework only if the range's upper end less its lower end is at least this. It can be up to `max_diameter` less `min_diameter`, and is 0 if left out, in a hole's own callout too |
| `callout.min_cut` | The least by which a cut must increase a hole's diameter. No range starts below the measured diameter plus this, and a bore off center takes at least half of it from every side. A hole that fails is given up if that leaves no range, or one narrower than `min_rework_range`. It's 0 if left out, in a hole's own callout too |
| `callout.boring_accuracy` | How far a bore's center may land from where it's aimed. If it's left out, holes keep their centers. A hole's own callout doesn't inherit it |
| `holes` | Each hole's `id`, `x` and `y`, and its own `callout` if it differs from the pattern's. That callout is whole, and inherits nothing |

The measurements have the same `datums`, and `holes` with an `id`, `x`, `y` and `diameter`. They're
in the measuring machine's own coordinates, seen from the same side as the drawing. If the drawing has
no clocking feature, a measured one is ignored, even at the center, but it still has to be a point
within 10 m.

## The library

Add it to a Stet project with `stet add DIR shop/acceptance`, where DIR is this folder and `shop` is
any scope that you like. Then call `inspect`, which uses no files. acceptance.stet lists its types.
Its inputs can be read from JSON or built directly. A bad value is a failure when it's read, and a
panic when it's built.

```stet
import json
import shop/acceptance { Drawing, Measurements }

pub fn print_rework(drawing: Str, measurements: Str) {
  report = acceptance.inspect(
    json.decode_strict<Drawing>(drawing),
    json.decode_strict<Measurements>(measurements),
  )

  if report.verdict != :rework { return }
  for hole in report.holes {
    if hole.judgment.finding is :enlarge(rework) {
      Console.print("{hole.id}: {rework.min_diameter} to {rework.max_diameter}")
    } else if hole.judgment.finding is :bore(bore) and hole.bore_as_measured is some(aim) {
      Console.print("{hole.id}: {bore.min_diameter} to {bore.max_diameter}, at {aim.x}, {aim.y}")
    }
  }
}
```

## What's proved, and what's tested

The proofs take the alignment to the datums and each hole's position error as given, since that
geometry is only tested. What they say of a hole holds at the rotation in its report. That no other
rotation would do better is proved only in part, as described below.

These are proved of the part:
- It gets a report exactly when each hole is drawn once and measured once, and any clocking feature
  on the drawing was measured off the center, at its drawn distance within the tolerance.
- Every hole is judged by its own limits and measurement, under one shared alignment. That turns the
  pattern no further from its datums than the drawing permits.
- It's accepted exactly when every hole passes, which is when neither least margin is negative. It
  goes to review exactly when a hole reads oversized, undersized or out of position.
- It's sent to rework only if the suggested cuts leave every hole good. For a bore off center, that
  goes by the error that NOTES.md says its move leaves.
- Each hole's bonus and margins follow exactly from its size and position error, and the part's two
  margins are the least of its holes'.
- Only reports for review have a best position margin, and they all do. It's never below the least
  position margin, and one permitted rotation really leaves that much on every hole. That none
  leaves more is only tested.

These are proved of each hole, whatever the verdict:
- It passes exactly when its size is within limits and its position error is within its tolerance
  plus any bonus. An oversized hole never passes, and is never offered a cut.
- Every rework range makes the hole larger, stays within the size limits, is at least
  `min_rework_range` wide, and starts at least `min_cut` above the measured diameter.
- A range for enlarging has exactly the diameters that leave `min_cut` and would pass, if the cut
  keeps the hole's center.
- It's bored off center only if its callout permits that, and enlarging has no range that's wide
  enough. The bore's range has exactly the diameters that meet NOTES.md's rule for its move. No
  other move has a wider range, and no longer move has one as wide.
- A bore that lands no further from the old center than its move and its accuracy, with a micrometer
  to spare for rounding its aim, takes at least half of `min_cut` from every side of the old hole.
- Every bore has its aims, worked out from its own hole and move, and no other hole has any. Where
  the aims come out is only tested.
- It's called out of position only if its position margin is negative, and no such range would save
  it, by enlarging or by any permitted bore.
- It's called undersized exactly when it's too small, and `min_cut` leaves it no range that's wide
  enough, wherever it is.
- At the same rotation, `min_cut` can only raise a range's start, change a bore's move, or give the
  hole up because its range is then too narrow or gone. A small hole that it leaves no room is then
  called undersized, even if it was out of position.

To choose the rotation, a search gives each one a score. For any number of holes, it's proved that a
higher score means fewer holes that rework can't bring into position, then fewer to cut, and then
fewer to bore off center. A hole that reads oversized or undersized counts there as one of the
nearest good size. So if any rotation would pass a part, or let rework save it, so does the one with
the highest score. That the search finds the highest score is only tested.

These are only tested:
- The geometry, which uses floating point: aligning to the datums, computing position errors, and
  finding the turns at which a hole fits. Errors are compared with exact arithmetic, at many angles,
  and a hole is judged to fit at just the turns that the search finds, to the last bit.
- That a part that's cut as told is then accepted, and that more rotation never hurts. Both are also
  tried on parts that pass or fail by less than a picometer.
- That each aim is the nearest whole point to the exact one, and that a bore that lands within its
  accuracy of either aim takes half of `min_cut` all around, and passes under the shared alignment.
- That the rotation is the best one, so that no part is reworked or held needlessly, and the widest
  margin is left. A model tries many rotations, and checks the order of preference in NOTES.md for
  every verdict. It's run on small rings, on casings of 24 to 200 holes, and on parts that are
  nothing like their drawings, up to 10 m, with and without each of least rework ranges, boring off
  center and least cuts. The best position margin is compared with the model's on the same parts.
- That an inspection never crashes or hangs. The proofs cover those that finish.
- Reading the files, the wording and the distances in a refusal, printing the report, and the exit
  codes.
- That another project can add the library and call it.

These are checked at run time, as a drawing or its measurements are read or built: that each number
is in range, no id is empty, the size limits are in order and at least `min_rework_range` apart, the
drawing has a hole, its clocking feature isn't at the center, and a drawing without one leaves the
pattern free to turn.
